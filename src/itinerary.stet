// An order for a tour that has been checked against the rules. Only this module can make one, so
// whatever the search proposes, nothing that breaks them is printed.
part proofs/itinerary

import ./answers
import ./fares { no_way }
import ./nights
import ./rivals { Rival, no_clash }
import ./tour { Constraint, Date, Journey, Money, Stop, Tour }

// `order` has each concert's date and city, and `legs[i]` is the journey after concert i.
pub type Itinerary {
  pub readonly order: List<Stop>,
  pub readonly legs: List<Journey>,
  pub readonly total: Money,
}
  claim @total == @legs.sum(leg => leg.cost)

// Rules 1 to 5 of NOTES.md, and the choice of each journey. An itinerary that was made with
// `all_free`, or for another tour, can't be shown to keep them.
pub spec fn Itinerary.keeps_rules(self, plan: Tour) -> Bool {
  opaque

  size = plan.cities.size
  @order.size == size
    and @legs.size == size - 1
    and (every city in 0..size { @order.count(stop => stop.city == city) == 1 })
    and plan.may_play_on(@order.map(stop => stop.date))
    and (every stop in plan.ours { @order.has(stop) })
    and (every stop in @order {
      0 <= stop.city < size
        and stop.date < plan.dates.size
        and plan.halls[stop.city][stop.date] is :free
    })
    and every concert, leg in @legs {
      (from, to) = (@order[concert], @order[concert + 1])
      choices = plan.journeys[from.city][to.city]
      tour.is_cheapest_in_time(leg, choices, plan.allowance(from.date, to.date))
        and tour.wins_ties(leg, choices)
    }
}

// It's the one right itinerary, or else there's none and the tour is impossible.
pub spec fn is_best(plan: Tour, best: Itinerary?) -> Bool {
  match best {
    some(found) =>
      found.keeps_rules(plan) and answers.is_cheapest(plan, found.order, found.total.units)
    none => answers.is_impossible(plan)
  }
}

// This says what `is_best` is for without a Rival, so it would fail if those left out a real tour.
// Given any itinerary that keeps the rules, we aren't told that the tour is impossible, or sent on
// a dearer one.
pub proof fn nobody_can_do_better(plan: Tour, best: Itinerary?, other: Itinerary) {
  require is_best(plan, best), other.keeps_rules(plan)
  claim best is some(found) and found.total <= other.total

  is_a_rival(other, plan)
}

// The rules leave no choice of order, so nor can threads or the kind of table.
pub proof fn only_one_is_best(plan: Tour, a: Itinerary, b: Itinerary) {
  require is_best(plan, a), is_best(plan, b)
  claim a.order == b.order and a.total == b.total

  is_a_rival(a, plan)
  is_a_rival(b, plan)  // Each is one of the orders that the other has to beat.
  neither_is_ahead(a.order, b.order, a.as_rival(plan), b.as_rival(plan), plan.cities.size)
}

// This is the rule for ties, date by date. If an equally cheap tour is the same as ours until one
// of its concerts, we have a concert on that date too, and its city is no lower in the halls sheet.
pub proof fn ties_go_by_date(plan: Tour, best: Itinerary, other: Itinerary, concert: Int) {
  spec theirs = other.order[concert]

  require is_best(plan, best), other.keeps_rules(plan), other.total == best.total
  require 0 <= concert < other.order.size
  require every ours in best.order { ours.date >= theirs.date or other.order.has(ours) }

  claim any ours in best.order { ours.date == theirs.date and ours.city <= theirs.city }

  is_a_rival(other, plan)
  dates_rise(best, plan)
  same_until(best.order, other.order, other.as_rival(plan), theirs.date, concert)
}

pub spec fn is_priced(plan: Tour, best: Itinerary?, constraints: [Constraint]) -> Bool {
  cents = if best is some(found) { found.total.units } else { no_way }
  is_best(plan, best)
    and answers.are_constraints(plan, cents, constraints)
    and answers.are_in_order(constraints)
}

// `constraints` has each booking that by itself makes the tour dearer or impossible. The costliest
// is first, and ties go by date and then by city.
pub data Priced { best: Itinerary?, constraints: List<Constraint> }

// Returns none if the order breaks a rule.
//
// With `all_free`, it's checked for `plan.without_bookings()`, but without making that tour. It
// would be a copy of every journey, which adds a tenth to the run's time if the sheet is long.
pub fn Itinerary.of(plan: Tour, order: [Stop], all_free: Bool = false) -> Itinerary? {
  claim if result is some(found) { found.order == order }
  claim if result is some(found) and not all_free { found.keeps_rules(plan) }
  claim if result is some(found) and all_free { found.keeps_rules(plan.without_bookings()) }

  if not are_playable(order.map(stop => stop.date), plan) { return none }
  for city in 0..plan.cities.size {
    if order.count(stop => stop.city == city) != 1 { return none }
  }

  if not plan.ours.all(stop => order.has(stop)) { return none }
  for stop in order {
    if not all_free and not plan.is_free(stop.city, stop.date) { return none }
  }

  var legs = List<Journey>()
  for concert in 0..order.size - 1 {
    invariant legs.size == concert and are_legs(legs, order, plan)

    legs.push(try plan.journey_between(order[concert], order[concert + 1]))
  }

  found = Itinerary { order: copy order, total: legs.sum(leg => leg.cost), legs }
  proof only_halls_are_left(found, plan, if all_free { plan.without_bookings() } else { plan })
  found
}

// Checks the order and the total in cents that a table found. Only a bug could make this panic.
pub fn Itinerary.checked(
  plan: Tour,
  order: [Stop],
  cents: Int,
  all_free: Bool = false,
) -> Itinerary {
  found = Itinerary.of(plan, order, all_free) else panic("the table's order keeps the rules")
  if found.total.units != cents { panic("the journeys add up to the table's minimum") }
  found
}

fn are_playable(dates: [Date], plan: Tour) -> Bool {
  claim if result { plan.may_play_on(dates) }

  if dates.size != plan.cities.size or dates.any(date => date >= plan.dates.size) { return false }
  var run = 1
  for concert in 1..dates.size {
    invariant run == nights.run_at(dates, plan, concert - 1)

    if dates[concert - 1] >= dates[concert] { return false }
    run = if plan.days_between(dates[concert - 1], dates[concert]) == 1 { run + 1 } else { 1 }
    if plan.in_a_row is some(most) and run > most { return false }
  }

  proof nights.short_runs_keep_the_limit(dates, plan)
  true
}
