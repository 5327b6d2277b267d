part of itinerary

pub spec fn Itinerary.as_rival(self, plan: Tour) -> Rival {
  schedule = nights.schedule_on(@order.map(stop => stop.date), plan)
  Rival { order: @order.map(stop => stop.city), nights: schedule, clash: no_clash }
}

pub proof fn is_a_rival(found: Itinerary, plan: Tour) {
  spec rival = found.as_rival(plan)

  require found.keeps_rules(plan)

  claim rival.has_size(plan.cities.size)
    and answers.begins(found.order, rival)
    and rival.is_possible(plan)
    and rival.total(plan) == found.total.units

  prove every concert, city in rival.order {
    every earlier in 0..concert { rival.order[earlier] != city }
  } by {
    prove rival.order.count_of(city) == found.order.count(stop => stop.city == city)
  }

  prove every concert, stop in found.order { plan.may_host(stop.city, stop.date) } by {
    stop_suits_ours(found, plan, concert)
  }

  nights.dates_have_a_schedule(found.order.map(stop => stop.date), plan)
  prove every concert, leg in found.legs { rival.leg(plan, concert) == leg.cost.units }
}

// Each of the first legs is the right journey between its two concerts.
spec fn are_legs(legs: [Journey], order: [Stop], plan: Tour) -> Bool {
  require legs.size < order.size

  every concert, leg in legs {
    (from, to) = (order[concert], order[concert + 1])
    plan.journeys.get(from.city) is some(row)
      and row.get(to.city) is some(choices)
      and tour.is_cheapest_in_time(leg, choices, plan.allowance(from.date, to.date))
      and tour.wins_ties(leg, choices)
  }
}

// The other rules don't depend on the halls, so they can be checked with the real ones.
proof fn only_halls_are_left(found: Itinerary, plan: Tour, other: Tour) {
  require other.differs_only_in_halls(plan)
  require found.order.size == plan.cities.size == found.legs.size + 1
  require every city in 0..plan.cities.size { found.order.count(stop => stop.city == city) == 1 }
  require plan.may_play_on(found.order.map(stop => stop.date))
  require every stop in plan.ours { found.order.has(stop) }
  require are_legs(found.legs, found.order, plan)
  require (every stop in found.order { rivals.is_free(other, stop.city, stop.date) })
    or every row in other.halls {
      every hall in row { hall is :free }
    }

  claim found.keeps_rules(other)
}

// No other concert has the city or the date of one that's ours.
proof fn stop_suits_ours(found: Itinerary, plan: Tour, concert: Int) {
  require found.keeps_rules(plan), 0 <= concert < found.order.size
  require found.order.all_distinct(stop => stop.city)
  claim plan.may_host(found.order[concert].city, found.order[concert].date)

  dates_rise(found, plan)
}

proof fn neither_is_ahead(a: [Stop], b: [Stop], as_a: Rival, as_b: Rival, concerts: Int) {
  require answers.begins(a, as_a), answers.begins(b, as_b), concerts <= a.size == b.size
  require answers.wins_tie(a, as_b), answers.wins_tie(b, as_a)
  decreases concerts
  claim every concert in 0..concerts { a[concert] == b[concert] }

  if concerts > 0 { neither_is_ahead(a, b, as_a, as_b, concerts - 1) }
}

spec fn is_by_date(order: [Stop]) -> Bool {
  every concert, stop in order {
    every earlier in 0..concert { order[earlier].date < stop.date }
  }
}

proof fn dates_rise(found: Itinerary, plan: Tour) {
  require found.keeps_rules(plan)
  claim is_by_date(found.order) and found.order.size == plan.cities.size
}

proof fn same_until(ours: [Stop], theirs: [Stop], rival: Rival, date: Date, concert: Int) {
  require answers.begins(theirs, rival),
    answers.wins_tie(ours, rival),
    is_by_date(ours),
    is_by_date(theirs)
  require 0 <= concert < ours.size == theirs.size, theirs[concert].date <= date
  require every stop in ours { stop.date >= date or theirs.has(stop) }
  claim every earlier in 0..concert { ours[earlier] == theirs[earlier] }
  claim ours[concert].date == theirs[concert].date and ours[concert].city <= theirs[concert].city

  if concert > 0 { same_until(ours, theirs, rival, date, concert - 1) }
}
