part of pruned

pub spec fn is_best(best: Route?, legs: Fares) -> Bool {
  match best {
    some(route) => route.is_cheapest(legs)
    none => every rival: Rival { not (legs.allow(rival) and rival.clash == no_clash) }
  }
}

spec fn none_is_within(legs: Fares, limit: Int) -> Bool {
  opaque

  every rival: Rival { not frontier.is_wanted(rival, legs, 0, limit) }
}

pub spec fn Route.is_cheapest(self, legs: Fares) -> Bool {
  opaque

  every rival: Rival {
    if frontier.is_wanted(rival, legs, 0, @cents - legs.base) {
      legs.base + legs.cost(rival) == @cents and wins_tie(@order, rival)
    }
  }
}

pub proof fn route_is_the_answer(route: Route, legs: Fares, plan: Tour) {
  require route.is_cheapest(legs), legs.stand_for(plan)
  claim answers.is_cheapest(plan, route.order, route.cents)
}

// No order is cheaper than `cents`, or ties and is ahead so far. One that's level has played
// the same cities, up to the cell `last`, and has `left` to spend.
spec fn is_read(
  order: [Stop],
  legs: Fares,
  cents: Int,
  last: Finish,
  played: Subset,
  left: Int,
) -> Bool {
  opaque

  every rival: Rival {
    if frontier.is_wanted(rival, legs, 0, cents) {
      is_behind_or_level(rival, order, legs, cents, last, played, left)
    }
  }
}

spec fn is_behind_or_level(
  rival: Rival,
  order: [Stop],
  legs: Fares,
  cents: Int,
  last: Finish,
  played: Subset,
  left: Int,
) -> Bool {
  concert = order.size - 1
  legs.cost(rival) == cents
    and wins_tie(order, rival)
    and (not begins(order, rival)
      or (last.city == rival.city(concert)
        and last.pick == legs.calendar.pick(rival, concert)
        and played == rival.opening(order.size)
        and left == cents - legs.cost_to(rival, concert)))
}

spec fn stop_of(legs: Fares, concert: Int, cell: Finish) -> Stop {
  Stop { date: legs.calendar.night(concert, cell.pick).date, city: cell.city }
}

proof fn reading_starts(legs: Fares, cells: [Finish], limit: Int, first: Finish) {
  spec stop = stop_of(legs, 0, first)

  require is_layer(cells, legs, 0, 0, limit), cells.has(first), legs.calendar.has(0, first.pick)
  require every cell in cells {
    first.cents < cell.cents
      or (first.cents == cell.cents and answers.is_no_later(stop, stop_of(legs, 0, cell)))
  }

  claim is_read([stop], legs, first.cents, first, subsets.only(first.city), first.cents)
}

proof fn reading_goes_on(
  order: [Stop],
  legs: Fares,
  cents: Int,
  last: Finish,
  played: Subset,
  left: Int,
  cells: [Finish],
  limit: Int,
  next: Finish,
) {
  spec concert = order.size
  spec stop = stop_of(legs, concert, next)
  spec fare = legs.fare(concert - 1, last.pick, next.pick, last.city, next.city)
  spec more = played | subsets.only(next.city)

  require is_read(order, legs, cents, last, played, left), 1 <= concert < legs.size
  require is_layer(cells, legs, concert, 0, limit), cents <= limit
  require legs.calendar.has(concert, next.pick), fare != no_way
  require every cell in cells {
    if cell.opening == played
        and legs.fare(concert - 1, last.pick, cell.pick, last.city, cell.city)
          <= min(left - cell.cents, no_way - 1) {
      answers.is_no_later(stop, stop_of(legs, concert, cell))
    }
  }

  claim is_read(order + [stop], legs, cents, next, more, left - fare)

  prove every rival: Rival {
    if frontier.is_wanted(rival, legs, 0, cents) {
      is_behind_or_level(rival, order + [stop], legs, cents, next, more, left - fare)
    }
  } by {
    prove is_behind_or_level(rival, order, legs, cents, last, played, left)
    fares.follows_the_calendar(legs, rival, concert - 1)
    if begins(order, rival) {
      pick = legs.calendar.pick(rival, concert)
      calendar.date_decides_pick(legs.calendar, concert, last.pick, next.pick, pick)
    }

    answers.tie_with_one_more(order, stop, rival)
  }
}

// This is `answers.are_constraints`, in terms of fares. `limit` leaves out their base.
pub spec fn are_savings(listed: [Constraint], legs: Fares, limit: Int) -> Bool {
  (every rival: Rival {
    if legs.allow(rival) and rival.clash != no_clash and legs.cost(rival) < limit {
      lists(listed, legs, rival)
    }
  })
    and (every booking in listed {
      booking.total_without.units < legs.base + limit and can_be_had(booking, legs)
    })
    and listed.all_distinct(booking => (booking.date, booking.city))
}

spec fn lists(listed: [Constraint], legs: Fares, rival: Rival) -> Bool {
  any booking in listed {
    answers.is_moved_by(booking, rival)
      and booking.total_without.units <= legs.base + legs.cost(rival)
  }
}

spec fn can_be_had(booking: Constraint, legs: Fares) -> Bool {
  opaque

  any rival: Rival {
    legs.allow(rival)
      and answers.is_moved_by(booking, rival)
      and legs.base + legs.cost(rival) == booking.total_without.units
  }
}

pub proof fn savings_are_the_answer(listed: [Constraint], legs: Fares, best: Int, plan: Tour) {
  require are_savings(listed, legs, best - legs.base), legs.stand_for(plan)
  claim answers.are_constraints(plan, best, listed)
}

// Each booking is listed once, with the least that moving it gives, and that's below `goal`.
spec fn are_priced(listed: [Constraint], legs: Fares, goal: Int) -> Bool {
  opaque

  (every rival: Rival {
    if legs.allow(rival) and answers.moves_any(rival, listed) { lists(listed, legs, rival) }
  })
    and (every booking in listed {
      booking.total_without.units < goal and can_be_had(booking, legs)
    })
    and listed.all_distinct(booking => (booking.date, booking.city))
}

// A pass over the orders that are left prices more of the bookings.
proof fn more_are_priced(
  priced: [Constraint],
  found: [Constraint],
  left: Fares,
  legs: Fares,
  limit: Int,
  goal: Int,
) {
  require are_priced(priced, legs, goal), left.leave_out(legs, priced)
  require are_savings(found, left, limit), left.base + limit <= goal or cost_at_most(left, goal - 1)
  claim are_priced(priced + found, legs, goal)
}

// No order that's left is below the goal, but for those that move a booking that was just found.
proof fn all_are_priced(
  sorted: [Constraint],
  priced: [Constraint],
  found: [Constraint],
  left: Fares,
  legs: Fares,
  goal: Int,
) {
  require are_priced(priced + found, legs, goal), is_permutation(sorted, priced + found)
  require left.leave_out(legs, priced), are_savings(found, left, goal - left.base)
  claim are_savings(sorted, legs, goal - legs.base)
}

proof fn nothing_to_move(legs: Fares) {
  require every free in legs.free { free == legs.cities() }
  claim every rival: Rival {
    if legs.allow(rival) { rival.clash == no_clash }
  } by {
    subsets.members_of_first(legs.size)
  }
}

proof fn sorting_keeps_a_layer(cells: [Finish], tours: [Finish], legs: Fares, limit: Int) {
  require is_layer(cells, legs, 0, 1, limit), is_permutation(tours, cells)
  claim is_layer(tours, legs, 0, 1, limit)
}

spec fn is_numbered(booking: Constraint, moved: Int) -> Bool {
  0 <= booking.city < subsets.max_items and moved == booking.date * subsets.max_items + booking.city
}

// Of the first `count` tours, the cheapest for each booking is listed, if it's below the limit.
spec fn are_firsts(
  listed: [Constraint],
  tours: [Finish],
  count: Int,
  base: Int,
  limit: Int,
) -> Bool {
  require count <= tours.size

  (every at in 0..count {
    tours[at].cents >= limit or any booking in listed {
      is_numbered(booking, tours[at].moved)
        and booking.total_without.units <= base + tours[at].cents
    }
  })
    and (every booking in listed {
      any at in 0..count {
        is_numbered(booking, tours[at].moved)
          and tours[at].cents < limit
          and booking.total_without.units == base + tours[at].cents
      }
    })
    and listed.all_distinct(booking => (booking.date, booking.city))
}

proof fn firsts_are_savings(listed: [Constraint], tours: [Finish], legs: Fares, limit: Int) {
  require are_firsts(listed, tours, tours.size, legs.base, limit),
    is_layer(tours, legs, 0, 1, limit)
  require every cell in tours { cell.moved != no_booking or cell.cents >= limit }
  claim are_savings(listed, legs, limit)

  prove every booking in listed {
    every cell in tours {
      if is_numbered(booking, cell.moved)
          and cell.cents < limit
          and booking.total_without.units == legs.base + cell.cents {
        can_be_had(booking, legs)
      }
    }
  } by {
    frontier.whole_tour(cell, legs)
  }
}
