// An order for a tour that has been checked against the rules. Only this module can make one, so
// whatever the search proposes, nothing that breaks them is printed.
part proofs/itinerary

import ./answers
import ./fares { no_way }
import ./rivals { Rival, no_clash }
import ./tour { City, Constraint, Journey, Money, Tour }

// `order` has each concert's city, and `legs[i]` is the journey after concert i.
pub type Itinerary {
  pub readonly order: List<City>,
  pub readonly legs: List<Journey>,
  pub readonly total: Money,
}
  claim @total == @legs.sum(leg => leg.cost)

// Rules 1 to 3 of NOTES.md, and the choice of each journey. An itinerary that was made with
// `all_free`, or for another tour, can't be shown to keep them.
pub spec fn Itinerary.keeps_rules(self, plan: Tour) -> Bool {
  opaque

  size = plan.cities.size
  @order.size == size
    and @legs.size == size - 1
    and (every city in 0..size { @order.count(each => each == city) == 1 })
    and (every concert, city in @order { 0 <= city < size and plan.halls[city][concert] is :free })
    and every concert, leg in @legs {
      choices = plan.journeys[@order[concert]][@order[concert + 1]]
      tour.is_cheapest_in_time(leg, choices, plan.allowance(concert))
        and tour.wins_ties(leg, choices)
    }
}

// It's the one right itinerary, or else there's none and the tour is impossible.
pub spec fn is_best(plan: Tour, best: Itinerary?) -> Bool {
  match best {
    some(found) =>
      found.keeps_rules(plan) and answers.is_cheapest(plan, found.order, found.total.units)
    none => answers.is_impossible(plan)
  }
}

// This says what `is_best` is for without a Rival, so it would fail if those left out a real tour.
// Given any itinerary that keeps the rules, we aren't told that the tour is impossible, or sent on
// a dearer one.
pub proof fn nobody_can_do_better(plan: Tour, best: Itinerary?, other: Itinerary) {
  require is_best(plan, best), other.keeps_rules(plan)
  claim best is some(found) and found.total <= other.total

  is_a_rival(other, plan)
}

// The rules leave no choice of order, so nor can threads or the kind of table.
pub proof fn only_one_is_best(plan: Tour, a: Itinerary, b: Itinerary) {
  require is_best(plan, a), is_best(plan, b)
  claim a.order == b.order and a.total == b.total

  is_a_rival(a, plan)
  is_a_rival(b, plan)  // Each is one of the orders that the other has to beat.
  neither_is_ahead(a.as_rival(), b.as_rival(), plan.cities.size, plan.cities.size)
}

pub spec fn is_priced(plan: Tour, best: Itinerary?, constraints: [Constraint]) -> Bool {
  cents = if best is some(found) { found.total.units } else { no_way }
  is_best(plan, best)
    and answers.are_constraints(plan, cents, constraints)
    and answers.are_in_order(constraints)
}

// `constraints` has each booking that by itself makes the tour dearer or impossible. The costliest
// is first, and ties go by date and then by city.
pub data Priced { best: Itinerary?, constraints: List<Constraint> }

// Returns none if the order breaks a rule. With `all_free`, it's as if no hall were booked.
pub fn Itinerary.of(plan: Tour, order: [City], all_free: Bool = false) -> Itinerary? {
  claim if result is some(found) { found.order == order and found.legs.size == order.size - 1 }

  // There's a concert on every date, and every city has exactly one.
  claim if result is not none {
    order.size == plan.dates.size
      and every city in 0..plan.cities.size { order.count(each => each == city) == 1 }
  }

  // Nobody else has the hall.
  claim if result is not none and not all_free {
    every concert in 0..order.size { plan.halls[order[concert]][concert] is :free }
  }

  // Each leg is a listed journey between its two cities, and the cheapest that arrives in time.
  claim if result is some(found) {
    every concert in 0..found.legs.size {
      tour.is_cheapest_in_time(
        found.legs[concert],
        plan.journeys[order[concert]][order[concert + 1]],
        plan.allowance(concert),
      )
    }
  }

  // Of those that cost the same, it's the quickest, and then the first listed.
  claim if result is some(found) {
    every concert in 0..found.legs.size {
      tour.wins_ties(found.legs[concert], plan.journeys[order[concert]][order[concert + 1]])
    }
  }

  claim if result is some(found) and not all_free { found.keeps_rules(plan) }
  claim if result is some(found) and all_free { found.keeps_rules(plan.without_bookings()) }

  if order.size != plan.dates.size { return none }
  for city in 0..plan.cities.size {
    if order.count(each => each == city) != 1 { return none }
  }

  for concert, city in order {
    if not all_free and not plan.is_free(city, concert) { return none }
  }

  var legs = List<Journey>()
  for concert in 0..order.size - 1 {
    legs.push(try plan.journey_after(concert, order[concert], order[concert + 1]))
  }

  Itinerary { order: copy order, total: legs.sum(leg => leg.cost), legs }
}
