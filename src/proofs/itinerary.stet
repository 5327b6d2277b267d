part of itinerary

pub spec fn Itinerary.as_rival(self) -> Rival { Rival { order: @order, clash: no_clash } }

pub proof fn is_a_rival(found: Itinerary, plan: Tour) {
  spec rival = found.as_rival()

  require found.keeps_rules(plan)

  claim rival.has_size(plan.cities.size)
    and rival.is_possible(plan)
    and rival.total(plan) == found.total.units

  prove every concert, city in found.order {
    every earlier in 0..concert { found.order[earlier] != city }
  } by {
    prove found.order.count_of(city) == found.order.count(each => each == city)
  }

  prove every concert, leg in found.legs { rival.leg(plan, concert) == leg.cost.units }
}

proof fn neither_is_ahead(a: Rival, b: Rival, size: Int, concerts: Int) {
  require a.has_size(size), b.has_size(size), concerts <= size
  require answers.wins_tie(a.order, b), answers.wins_tie(b.order, a)
  decreases concerts
  claim a.matches(b, 0, concerts)

  if concerts > 0 { neither_is_ahead(a, b, size, concerts - 1) }
}
