// What makes an answer the right one: rules 6 to 8 of NOTES.md, as the searches claim them.
part proofs/answers

import ./rivals { Rival, no_clash }
import ./tour { Constraint, Stop, Tour }

// No tour costs less than `cents`, and none that costs the same is ahead of `order`.
pub spec fn is_cheapest(plan: Tour, order: [Stop], cents: Int) -> Bool {
  opaque

  every rival: Rival {
    if rival.is_possible(plan) and rival.clash == no_clash {
      cents < rival.total(plan) or (cents == rival.total(plan) and wins_tie(order, rival))
    }
  }
}

// At the first concert where the two differ, if any, `order` plays on an earlier date, which the
// other leaves unused, or else plays a lower city on the same date.
pub spec fn wins_tie(order: [Stop], rival: Rival) -> Bool {
  opaque

  every concert, stop in order {
    is_no_later(stop, rival.stop(concert))
      or any earlier in 0..concert { order[earlier] != rival.stop(earlier) }
  }
}

pub spec fn is_no_later(a: Stop, b: Stop) -> Bool {
  a.date < b.date or (a.date == b.date and a.city <= b.city)
}

pub spec fn is_impossible(plan: Tour) -> Bool {
  opaque

  every rival: Rival { not (rival.is_possible(plan) and rival.clash == no_clash) }
}

// `best` is the minimum in cents, or `no_way` if the tour is impossible.
pub spec fn are_constraints(plan: Tour, best: Int, listed: [Constraint]) -> Bool {
  opaque

  misses_no_saving(plan, best, listed)
    and (every booking in listed {
      booking.total_without.units < best and can_be_had(plan, booking)
    })
    and listed.all_distinct(booking => (booking.date, booking.city))
}

// The costliest booking is first, and ties go by date and then by city.
pub spec fn are_in_order(listed: [Constraint]) -> Bool {
  every at in 1..listed.size { may_precede(listed[at - 1], listed[at]) }
}

spec fn may_precede(a: Constraint, b: Constraint) -> Bool {
  (a.total_without.units, a.date, a.city) <= (b.total_without.units, b.date, b.city)
}

// If moving one booking allows a cheaper tour, it's listed with that total or a lower one.
pub spec fn misses_no_saving(plan: Tour, best: Int, listed: [Constraint]) -> Bool {
  every rival: Rival {
    if rival.is_possible(plan) and rival.clash != no_clash and rival.total(plan) < best {
      any booking in listed {
        is_moved_by(booking, rival) and booking.total_without.units <= rival.total(plan)
      }
    }
  }
}

// It's a real booking, and moving it alone allows a tour of just the total that's promised.
pub spec fn can_be_had(plan: Tour, booking: Constraint) -> Bool {
  opaque

  any rival: Rival {
    rival.is_possible(plan)
      and is_moved_by(booking, rival)
      and rival.total(plan) == booking.total_without.units
  }
}

pub spec fn is_moved_by(booking: Constraint, rival: Rival) -> Bool {
  rival.clash != no_clash
    and booking.date == rival.date(rival.clash)
    and booking.city == rival.city(rival.clash)
}

pub spec fn moves_any(rival: Rival, bookings: [Constraint]) -> Bool {
  any booking in bookings { is_moved_by(booking, rival) }
}
