part of routes

pub spec fn is_best(best: Route?, fares: Fares) -> Bool {
  match best {
    some(route) => route.is_cheapest(fares)
    none => every rival: Rival { not (fares.allow(rival) and rival.clash == no_clash) }
  }
}

spec fn none_is_within(fares: Fares, limit: Int) -> Bool {
  opaque

  every rival: Rival { not frontier.is_wanted(rival, fares, 0, limit) }
}

pub spec fn Route.is_cheapest(self, fares: Fares) -> Bool {
  opaque

  every rival: Rival {
    if frontier.is_wanted(rival, fares, 0, @cents - fares.base) {
      fares.base + fares.cost(rival) == @cents and wins_tie(@order, rival)
    }
  }
}

pub proof fn route_is_the_answer(route: Route, fares: Fares, plan: Tour) {
  require route.is_cheapest(fares), fares.stand_for(plan)
  claim answers.is_cheapest(plan, route.order, route.cents)
}

// No order is cheaper than `cents`, or ties and is ahead so far. One that's level has played
// the same cities, up to the cell `last`, and has `left` to spend.
spec fn is_read(
  order: [Stop],
  fares: Fares,
  cents: Int,
  last: Finish,
  played: Subset,
  left: Int,
) -> Bool {
  opaque

  every rival: Rival {
    if frontier.is_wanted(rival, fares, 0, cents) {
      is_behind_or_level(rival, order, fares, cents, last, played, left)
    }
  }
}

spec fn is_behind_or_level(
  rival: Rival,
  order: [Stop],
  fares: Fares,
  cents: Int,
  last: Finish,
  played: Subset,
  left: Int,
) -> Bool {
  concert = order.size - 1
  fares.cost(rival) == cents
    and wins_tie(order, rival)
    and (not begins(order, rival)
      or (last.city == rival.city(concert)
        and last.pick == fares.calendar.pick(rival, concert)
        and played == rival.opening(order.size)
        and left == cents - fares.cost_to(rival, concert)))
}

spec fn stop_of(fares: Fares, concert: Int, cell: Finish) -> Stop {
  Stop { date: fares.calendar.night(concert, cell.pick).date, city: cell.city }
}

proof fn reading_starts(fares: Fares, cells: [Finish], limit: Int, first: Finish) {
  spec stop = stop_of(fares, 0, first)

  require is_layer(cells, fares, 0, 0, limit), cells.has(first), fares.calendar.has(0, first.pick)
  require every cell in cells {
    first.cents < cell.cents
      or (first.cents == cell.cents and answers.is_no_later(stop, stop_of(fares, 0, cell)))
  }

  claim is_read([stop], fares, first.cents, first, subsets.only(first.city), first.cents)
}

proof fn reading_goes_on(
  order: [Stop],
  fares: Fares,
  cents: Int,
  last: Finish,
  played: Subset,
  left: Int,
  cells: [Finish],
  limit: Int,
  next: Finish,
) {
  spec concert = order.size
  spec stop = stop_of(fares, concert, next)
  spec fare = fares.fare(concert - 1, last.pick, next.pick, last.city, next.city)
  spec more = played | subsets.only(next.city)

  require is_read(order, fares, cents, last, played, left), 1 <= concert < fares.size
  require is_layer(cells, fares, concert, 0, limit), cents <= limit
  require fares.calendar.has(concert, next.pick), fare != no_way
  require every cell in cells {
    if cell.opening == played
        and fares.fare(concert - 1, last.pick, cell.pick, last.city, cell.city)
          <= min(left - cell.cents, no_way - 1) {
      answers.is_no_later(stop, stop_of(fares, concert, cell))
    }
  }

  claim is_read(order + [stop], fares, cents, next, more, left - fare)

  prove every rival: Rival {
    if frontier.is_wanted(rival, fares, 0, cents) {
      is_behind_or_level(rival, order + [stop], fares, cents, next, more, left - fare)
    }
  } by {
    prove is_behind_or_level(rival, order, fares, cents, last, played, left)
    follows_the_calendar(fares, rival, concert - 1)
    if begins(order, rival) {
      pick = fares.calendar.pick(rival, concert)
      calendar.date_decides_pick(fares.calendar, concert, last.pick, next.pick, pick)
    }

    answers.tie_with_one_more(order, stop, rival)
  }
}
