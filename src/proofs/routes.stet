part of routes

pub spec fn is_best(best: Route?, legs: Fares) -> Bool {
  match best {
    some(route) => route.is_cheapest(legs)
    none => every rival: Rival { not (legs.allow(rival) and rival.clash == no_clash) }
  }
}

spec fn none_is_within(legs: Fares, limit: Int) -> Bool {
  opaque

  every rival: Rival { not frontier.is_wanted(rival, legs, 0, limit) }
}

pub spec fn Route.is_cheapest(self, legs: Fares) -> Bool {
  opaque

  every rival: Rival {
    if frontier.is_wanted(rival, legs, 0, @cents - legs.base) {
      legs.base + legs.cost(rival) == @cents and wins_tie(@order, rival)
    }
  }
}

pub proof fn route_is_the_answer(route: Route, legs: Fares, plan: Tour) {
  require route.is_cheapest(legs), legs.stand_for(plan)
  claim answers.is_cheapest(plan, route.order, route.cents)
}

// No order is cheaper than `cents`, or ties and is ahead so far. One that's level has played
// the same cities, up to the cell `last`, and has `left` to spend.
spec fn is_read(
  order: [Stop],
  legs: Fares,
  cents: Int,
  last: Finish,
  played: Subset,
  left: Int,
) -> Bool {
  opaque

  every rival: Rival {
    if frontier.is_wanted(rival, legs, 0, cents) {
      is_behind_or_level(rival, order, legs, cents, last, played, left)
    }
  }
}

spec fn is_behind_or_level(
  rival: Rival,
  order: [Stop],
  legs: Fares,
  cents: Int,
  last: Finish,
  played: Subset,
  left: Int,
) -> Bool {
  concert = order.size - 1
  legs.cost(rival) == cents
    and wins_tie(order, rival)
    and (not begins(order, rival)
      or (last.city == rival.city(concert)
        and last.pick == legs.calendar.pick(rival, concert)
        and played == rival.opening(order.size)
        and left == cents - legs.cost_to(rival, concert)))
}

spec fn stop_of(legs: Fares, concert: Int, cell: Finish) -> Stop {
  Stop { date: legs.calendar.night(concert, cell.pick).date, city: cell.city }
}

proof fn reading_starts(legs: Fares, cells: [Finish], limit: Int, first: Finish) {
  spec stop = stop_of(legs, 0, first)

  require is_layer(cells, legs, 0, 0, limit), cells.has(first), legs.calendar.has(0, first.pick)
  require every cell in cells {
    first.cents < cell.cents
      or (first.cents == cell.cents and answers.is_no_later(stop, stop_of(legs, 0, cell)))
  }

  claim is_read([stop], legs, first.cents, first, subsets.only(first.city), first.cents)
}

proof fn reading_goes_on(
  order: [Stop],
  legs: Fares,
  cents: Int,
  last: Finish,
  played: Subset,
  left: Int,
  cells: [Finish],
  limit: Int,
  next: Finish,
) {
  spec concert = order.size
  spec stop = stop_of(legs, concert, next)
  spec fare = legs.fare(concert - 1, last.pick, next.pick, last.city, next.city)
  spec more = played | subsets.only(next.city)

  require is_read(order, legs, cents, last, played, left), 1 <= concert < legs.size
  require is_layer(cells, legs, concert, 0, limit), cents <= limit
  require legs.calendar.has(concert, next.pick), fare != no_way
  require every cell in cells {
    if cell.opening == played
        and legs.fare(concert - 1, last.pick, cell.pick, last.city, cell.city)
          <= min(left - cell.cents, no_way - 1) {
      answers.is_no_later(stop, stop_of(legs, concert, cell))
    }
  }

  claim is_read(order + [stop], legs, cents, next, more, left - fare)

  prove every rival: Rival {
    if frontier.is_wanted(rival, legs, 0, cents) {
      is_behind_or_level(rival, order + [stop], legs, cents, next, more, left - fare)
    }
  } by {
    prove is_behind_or_level(rival, order, legs, cents, last, played, left)
    fares.follows_the_calendar(legs, rival, concert - 1)
    if begins(order, rival) {
      pick = legs.calendar.pick(rival, concert)
      calendar.date_decides_pick(legs.calendar, concert, last.pick, next.pick, pick)
    }

    answers.tie_with_one_more(order, stop, rival)
  }
}
