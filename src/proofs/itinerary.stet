part of itinerary

pub spec fn Itinerary.as_rival(self) -> Rival {
  Rival { order: @order.map(stop => stop.city), clash: no_clash }
}

pub proof fn is_a_rival(found: Itinerary, plan: Tour) {
  spec rival = found.as_rival()

  require found.keeps_rules(plan)

  claim rival.has_size(plan.cities.size)
    and rival.is_possible(plan)
    and rival.total(plan) == found.total.units

  prove every concert, city in rival.order {
    every earlier in 0..concert { rival.order[earlier] != city }
  } by {
    prove rival.order.count_of(city) == found.order.count(stop => stop.city == city)
  }

  prove every concert, leg in found.legs { rival.leg(plan, concert) == leg.cost.units }
}

proof fn neither_is_ahead(a: [Stop], b: [Stop], as_a: Rival, as_b: Rival, concerts: Int) {
  require answers.begins(a, as_a), answers.begins(b, as_b), concerts <= a.size == b.size
  require answers.wins_tie(a, as_b), answers.wins_tie(b, as_a)
  decreases concerts
  claim every concert in 0..concerts { a[concert] == b[concert] }

  if concerts > 0 { neither_is_ahead(a, b, as_a, as_b, concerts - 1) }
}
