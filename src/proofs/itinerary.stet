part of itinerary

spec fn Itinerary.as_rival(self) -> Rival { Rival { order: @order, clash: no_clash } }

proof fn is_a_rival(found: Itinerary, plan: Tour) {
  spec rival = found.as_rival()

  require found.keeps_rules(plan)

  claim rival.has_size(plan.cities.size)
    and rival.is_possible(plan)
    and rival.total(plan) == found.total.units

  prove rival.has_size(plan.cities.size)
  prove every concert, city in found.order {
    every earlier in 0..concert { found.order[earlier] != city }
  } by {
    count_of_repeated(found.order, earlier, concert)
    prove found.order.count_of(city) == found.order.count(each => each == city)
  }

  prove every concert, leg in found.legs { rival.leg(plan, concert) == leg.cost.units } by {
    leg_has_the_fare(leg, plan, concert, found.order[concert], found.order[concert + 1])
  }

  legs_make_the_cost(found.legs, rival, plan)
}

proof fn leg_has_the_fare(leg: Journey, plan: Tour, concert: Int, from: Int, to: Int) {
  require 0 <= concert < plan.cities.size - 1,
    0 <= from < plan.cities.size,
    0 <= to < plan.cities.size
  require tour.is_cheapest_in_time(leg, plan.journeys[from][to], plan.allowance(concert))
  claim rivals.fare(plan, concert, from, to) == leg.cost.units
}

proof fn legs_make_the_cost(legs: [Journey], rival: Rival, plan: Tour) {
  require every concert, leg in legs { rival.leg(plan, concert) == leg.cost.units }
  claim rival.cost_to(plan, legs.size) == legs.sum(leg => leg.cost).units

  if legs.size > 0 { legs_make_the_cost(legs[..legs.size - 1], rival, plan) }
}

proof fn neither_is_ahead(a: Rival, b: Rival, size: Int, concerts: Int) {
  require a.has_size(size), b.has_size(size), concerts <= size
  require answers.wins_tie(a.order, b), answers.wins_tie(b.order, a)
  decreases concerts
  claim a.matches(b, 0, concerts)

  if concerts > 0 { neither_is_ahead(a, b, size, concerts - 1) }
}
