part of savings

// This is `answers.are_constraints`, in terms of fares. `limit` leaves out their base.
pub spec fn are_savings(listed: [Constraint], legs: Fares, limit: Int) -> Bool {
  (every rival: Rival {
    if legs.allow(rival) and rival.clash != no_clash and legs.cost(rival) < limit {
      lists(listed, legs, rival)
    }
  })
    and (every booking in listed {
      booking.total_without.units < legs.base + limit and can_be_had(booking, legs)
    })
    and listed.all_distinct(booking => (booking.date, booking.city))
}

spec fn lists(listed: [Constraint], legs: Fares, rival: Rival) -> Bool {
  any booking in listed {
    answers.is_moved_by(booking, rival)
      and booking.total_without.units <= legs.base + legs.cost(rival)
  }
}

spec fn can_be_had(booking: Constraint, legs: Fares) -> Bool {
  opaque

  any rival: Rival {
    legs.allow(rival)
      and answers.is_moved_by(booking, rival)
      and legs.base + legs.cost(rival) == booking.total_without.units
  }
}

pub proof fn are_the_answer(listed: [Constraint], legs: Fares, best: Int, plan: Tour) {
  require are_savings(listed, legs, best - legs.base), legs.stand_for(plan)
  claim answers.are_constraints(plan, best, listed)
}

// Each booking is listed once, with the least that moving it gives, and that's below `goal`.
spec fn are_priced(listed: [Constraint], legs: Fares, goal: Int) -> Bool {
  opaque

  (every rival: Rival {
    if legs.allow(rival) and answers.moves_any(rival, listed) { lists(listed, legs, rival) }
  })
    and (every booking in listed {
      booking.total_without.units < goal and can_be_had(booking, legs)
    })
    and listed.all_distinct(booking => (booking.date, booking.city))
}

// A pass over the orders that are left prices more of the bookings.
proof fn more_are_priced(
  priced: [Constraint],
  found: [Constraint],
  left: Fares,
  legs: Fares,
  limit: Int,
  goal: Int,
) {
  require are_priced(priced, legs, goal), left.leave_out(legs, priced)
  require are_savings(found, left, limit), left.base + limit <= goal or cost_at_most(left, goal - 1)
  claim are_priced(priced + found, legs, goal)
}

// No order that's left is below the goal, but for those that move a booking that was just found.
proof fn all_are_priced(
  sorted: [Constraint],
  priced: [Constraint],
  found: [Constraint],
  left: Fares,
  legs: Fares,
  goal: Int,
) {
  require are_priced(priced + found, legs, goal), is_permutation(sorted, priced + found)
  require left.leave_out(legs, priced), are_savings(found, left, goal - left.base)
  claim are_savings(sorted, legs, goal - legs.base)
}

proof fn nothing_to_move(legs: Fares) {
  require every free in legs.free { free == legs.cities() }
  claim every rival: Rival {
    if legs.allow(rival) { rival.clash == no_clash }
  } by {
    subsets.members_of_first(legs.size)
  }
}

proof fn sorting_keeps_a_layer(cells: [Finish], tours: [Finish], legs: Fares, limit: Int) {
  require is_layer(cells, legs, 0, 1, limit), is_permutation(tours, cells)
  claim is_layer(tours, legs, 0, 1, limit)
}

spec fn is_numbered(booking: Constraint, moved: Int) -> Bool {
  0 <= booking.city < subsets.max_items and moved == booking.date * subsets.max_items + booking.city
}

// Of the first `count` tours, the cheapest for each booking is listed, if it's below the limit.
spec fn are_firsts(
  listed: [Constraint],
  tours: [Finish],
  count: Int,
  base: Int,
  limit: Int,
) -> Bool {
  require count <= tours.size

  (every at in 0..count {
    tours[at].cents >= limit or any booking in listed {
      is_numbered(booking, tours[at].moved)
        and booking.total_without.units <= base + tours[at].cents
    }
  })
    and (every booking in listed {
      any at in 0..count {
        is_numbered(booking, tours[at].moved)
          and tours[at].cents < limit
          and booking.total_without.units == base + tours[at].cents
      }
    })
    and listed.all_distinct(booking => (booking.date, booking.city))
}

proof fn firsts_are_savings(listed: [Constraint], tours: [Finish], legs: Fares, limit: Int) {
  require are_firsts(listed, tours, tours.size, legs.base, limit),
    is_layer(tours, legs, 0, 1, limit)
  require every cell in tours { cell.moved != no_booking or cell.cents >= limit }
  claim are_savings(listed, legs, limit)

  prove every booking in listed {
    every cell in tours {
      if is_numbered(booking, cell.moved)
          and cell.cents < limit
          and booking.total_without.units == legs.base + cell.cents {
        can_be_had(booking, legs)
      }
    }
  } by {
    frontier.whole_tour(cell, legs)
  }
}
