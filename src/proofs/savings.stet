part of savings

// This is `answers.are_constraints`, in terms of fares. `limit` leaves out their base.
pub spec fn are_savings(listed: [Constraint], fares: Fares, limit: Int) -> Bool {
  (every rival: Rival {
    if fares.allow(rival) and rival.clash != no_clash and fares.cost(rival) < limit {
      lists(listed, fares, rival)
    }
  })
    and (every booking in listed {
      booking.total_without.units < fares.base + limit and can_be_had(booking, fares)
    })
    and listed.all_distinct(booking => (booking.date, booking.city))
}

spec fn lists(listed: [Constraint], fares: Fares, rival: Rival) -> Bool {
  any booking in listed {
    answers.is_moved_by(booking, rival)
      and booking.total_without.units <= fares.base + fares.cost(rival)
  }
}

spec fn can_be_had(booking: Constraint, fares: Fares) -> Bool {
  opaque

  any rival: Rival {
    fares.allow(rival)
      and answers.is_moved_by(booking, rival)
      and fares.base + fares.cost(rival) == booking.total_without.units
  }
}

pub proof fn are_the_answer(listed: [Constraint], fares: Fares, best: Int, plan: Tour) {
  require are_savings(listed, fares, best - fares.base), fares.stand_for(plan)
  claim answers.are_constraints(plan, best, listed)
}

// Each booking is listed once, with the least that moving it gives, and that's below `goal`.
spec fn are_priced(listed: [Constraint], fares: Fares, goal: Int) -> Bool {
  opaque

  (every rival: Rival {
    if fares.allow(rival) and answers.moves_any(rival, listed) { lists(listed, fares, rival) }
  })
    and (every booking in listed {
      booking.total_without.units < goal and can_be_had(booking, fares)
    })
    and listed.all_distinct(booking => (booking.date, booking.city))
}

// A pass over the orders that are left prices more of the bookings.
proof fn more_are_priced(
  priced: [Constraint],
  found: [Constraint],
  left: Fares,
  fares: Fares,
  limit: Int,
  goal: Int,
) {
  require are_priced(priced, fares, goal), left.leave_out(fares, priced)
  require are_savings(found, left, limit), left.base + limit <= goal or cost_at_most(left, goal - 1)
  claim are_priced(priced + found, fares, goal)
}

// No order that's left is below the goal, but for those that move a booking that was just found.
proof fn all_are_priced(
  sorted: [Constraint],
  priced: [Constraint],
  found: [Constraint],
  left: Fares,
  fares: Fares,
  goal: Int,
) {
  require are_priced(priced + found, fares, goal), is_permutation(sorted, priced + found)
  require left.leave_out(fares, priced), are_savings(found, left, goal - left.base)
  claim are_savings(sorted, fares, goal - fares.base)
}

proof fn nothing_to_move(fares: Fares) {
  require every free in fares.free { free == fares.cities() }
  claim every rival: Rival {
    if fares.allow(rival) { rival.clash == no_clash }
  }
}

proof fn sorting_keeps_a_layer(cells: [Finish], tours: [Finish], fares: Fares, limit: Int) {
  require is_layer(cells, fares, 0, 1, limit), is_permutation(tours, cells)
  claim is_layer(tours, fares, 0, 1, limit)
}

spec fn is_numbered(booking: Constraint, moved: Int) -> Bool {
  0 <= booking.city < subsets.max_items and moved == booking.date * subsets.max_items + booking.city
}

// Of the first `count` tours, the cheapest for each booking is listed, if it's below the limit.
spec fn are_firsts(
  listed: [Constraint],
  tours: [Finish],
  count: Int,
  base: Int,
  limit: Int,
) -> Bool {
  require count <= tours.size

  (every at in 0..count {
    tours[at].cents >= limit or any booking in listed {
      is_numbered(booking, tours[at].moved)
        and booking.total_without.units <= base + tours[at].cents
    }
  })
    and (every booking in listed {
      any at in 0..count {
        is_numbered(booking, tours[at].moved)
          and tours[at].cents < limit
          and booking.total_without.units == base + tours[at].cents
      }
    })
    and listed.all_distinct(booking => (booking.date, booking.city))
}

proof fn firsts_are_savings(listed: [Constraint], tours: [Finish], fares: Fares, limit: Int) {
  require are_firsts(listed, tours, tours.size, fares.base, limit),
    is_layer(tours, fares, 0, 1, limit)
  require every cell in tours { cell.moved != no_booking or cell.cents >= limit }
  claim are_savings(listed, fares, limit)

  prove every booking in listed {
    every cell in tours {
      if is_numbered(booking, cell.moved)
          and cell.cents < limit
          and booking.total_without.units == fares.base + cell.cents {
        can_be_had(booking, fares)
      }
    }
  } by {
    frontier.whole_tour(cell, fares)
  }
}
