part of itinerary

pub spec fn Itinerary.as_rival(self, plan: Tour) -> Rival {
  schedule = nights.schedule_on(@order.map(stop => stop.date), plan)
  Rival { order: @order.map(stop => stop.city), nights: schedule, clash: no_clash }
}

pub proof fn is_a_rival(found: Itinerary, plan: Tour) {
  spec rival = found.as_rival(plan)

  require found.keeps_rules(plan)

  claim rival.has_size(plan.cities.size)
    and answers.begins(found.order, rival)
    and rival.is_possible(plan)
    and rival.total(plan) == found.total.units

  prove every concert, city in rival.order {
    every earlier in 0..concert { rival.order[earlier] != city }
  } by {
    prove rival.order.count_of(city) == found.order.count(stop => stop.city == city)
  }

  nights.dates_have_a_schedule(found.order.map(stop => stop.date), plan)
  prove every concert, stop in found.order { rival.stop(concert) == stop }
  prove every concert, leg in found.legs { rival.leg(plan, concert) == leg.cost.units } by {
    prove nights.may_follow(plan, concert, rival.night(concert), rival.night(concert + 1))
  }
}

proof fn neither_is_ahead(a: [Stop], b: [Stop], as_a: Rival, as_b: Rival, concerts: Int) {
  require answers.begins(a, as_a), answers.begins(b, as_b), concerts <= a.size == b.size
  require answers.wins_tie(a, as_b), answers.wins_tie(b, as_a)
  decreases concerts
  claim every concert in 0..concerts { a[concert] == b[concert] }

  if concerts > 0 { neither_is_ahead(a, b, as_a, as_b, concerts - 1) }
}
