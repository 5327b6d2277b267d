// Finds the bookings to move, when no one of them would help by itself.
part proofs/together

import ./itinerary { Itinerary }
import ./rivals { Rival, no_clash }
import ./search
import ./tour { Money, Stop, Tour }

// `bookings` is in order of date, and `total` is the minimum with just those moved.
pub data Together { bookings: List<Stop>, total: Money }

// Rule 9 of NOTES.md, where a tour will do if it costs at most `goal` cents.
pub spec fn Together.is_right_for(self, plan: Tour, goal: Int) -> Bool {
  @total.units <= goal
    and is_minimum(@total.units, plan, @bookings)
    and every booking in @bookings { is_needed(booking, plan, @bookings, goal) }
}

// With these bookings moved, some tour costs just this much, and none costs less.
spec fn is_minimum(cents: Int, plan: Tour, moved: [Stop]) -> Bool {
  opaque

  (any rival: Rival {
    rival.is_possible_without(plan, moved) and rival.total(plan) == cents
  })
    and every rival: Rival {
      if rival.is_possible_without(plan, moved) { cents <= rival.total(plan) }
    }
}

// The hall really is booked, and every tour that would do plays there on that date.
spec fn is_needed(booking: Stop, plan: Tour, moved: [Stop], goal: Int) -> Bool {
  opaque

  not rivals.is_free(plan, booking.city, booking.date) and every rival: Rival {
    if rival.is_possible_without(plan, moved) and rival.total(plan) <= goal {
      any concert in 0..plan.cities.size {
        rival.date(concert) == booking.date and rival.city(concert) == booking.city
      }
    }
  }
}

// Starts with the bookings in the way of the ideal tour, and strikes off each in turn if moving the
// others would bring the tour to at most `goal` cents. Each search may take `room` bytes.
pub fn needed(plan: Tour, ideal: Itinerary, goal: Int, room: Int) -> Together {
  proved require itinerary.is_best(plan.without_bookings(), ideal), ideal.total.units <= goal
  claim if succeeds {
    result.is_right_for(plan, goal) and result.total >= ideal.total
  }

  candidates = clashes(plan, ideal)
  var listed = Together { bookings: candidates, total: ideal.total }
  proof clashes_allow_the_ideal(plan, ideal, candidates)
  for at, candidate in candidates {
    // Moving those that are still listed would do.
    invariant listed.total.units <= goal and is_minimum(listed.total.units, plan, listed.bookings)

    // A booking that was needed stays needed as the list shrinks, so one pass is enough.
    invariant every booking in listed.bookings {
      is_needed(booking, plan, listed.bookings, goal)
        or any later in at..candidates.size { candidates[later] == booking }
    }

    others = listed.bookings.filter(booking => booking != candidate)
    if minimum_without(plan, others, room) is some(total) and total.units <= goal {
      proof fewer_stay_needed(plan, listed.bookings, others, goal)
      listed = Together { bookings: others, total }
    } else {
      proof kept_is_needed(candidate, plan, listed.bookings, others, goal)
    }
  }

  proof nothing_beats_the_ideal(plan, ideal, listed.bookings)
  listed
}

// Returns none if the tour is impossible even with these bookings moved.
fn minimum_without(plan: Tour, moved: [Stop], room: Int) -> Money? {
  claim if succeeds {
    match result {
      some(total) => is_minimum(total.units, plan, moved)
      none => every rival: Rival { not rival.is_possible_without(plan, moved) }
    }
  }

  freed = plan.without(moved)
  best = search.cheapest(freed, room)
  proof freed_answer(plan, moved, freed, best)
  best?.total
}

spec fn are_clashes(bookings: [Stop], plan: Tour, order: [Stop]) -> Bool {
  (every booking in bookings { not rivals.is_free(plan, booking.city, booking.date) })
    and every stop in order {
      rivals.is_free(plan, stop.city, stop.date) or tour.is_listed(bookings, stop.city, stop.date)
    }
}

fn clashes(plan: Tour, wanted: Itinerary) -> List<Stop> {
  claim are_clashes(result, plan, wanted.order)

  wanted.order.filter(stop => not plan.is_free(stop.city, stop.date))
}
