// A pruned layer has the ending of every order that's within the limit, and only real endings.
part of frontier

// The booking that an order moves, if it's at this concert or a later one.
pub spec fn moved_from(rival: Rival, concert: Int) -> Int {
  if rival.clash >= max(concert, 0) {
    rival.date(rival.clash) * max_items + rival.city(rival.clash)
  } else {
    no_booking
  }
}

// It's at least as good as the way that an order ends, from this concert on.
pub spec fn Finish.stands_for(self, fares: Fares, concert: Int, rival: Rival) -> Bool {
  @opening == rival.opening(concert)
    and @city == rival.city(concert)
    and @pick == fares.calendar.pick(rival, concert)
    and @cents <= fares.cost(rival) - fares.cost_to(rival, concert)
    and (@moved == no_booking or @moved == moved_from(rival, concert))
}

// It's just the way that `ending` ends. What that has for the earlier concerts doesn't matter.
pub spec fn Finish.is_ending(self, fares: Fares, concert: Int, ending: Rival) -> Bool {
  opaque

  ending.has_size(fares.size)
    and ending.plays(concert, fares.size, fares.cities() & ~@opening)
    and @city == ending.city(concert)
    and @pick == fares.calendar.pick(ending, concert)
    and @moved == moved_from(ending, concert)
    and @cents >= 0
    and @cents == fares.cost(ending) - fares.cost_to(ending, concert)
    and (ending.clash == no_clash or concert <= ending.clash < fares.size)
    and every later in concert..fares.size {
      fares.is_free(ending.city(later), ending.date(later)) == (later != ending.clash)
        and (later != ending.clash or fares.is_movable(ending.city(later), ending.date(later)))
        and fares.leg(ending, later) != no_way
    }
}

pub spec fn Finish.is_real(self, fares: Fares, concert: Int) -> Bool {
  opaque

  any ending: Rival { @is_ending(fares, concert, ending) }
}

pub spec fn is_wanted(rival: Rival, fares: Fares, moves: Moves, limit: Int) -> Bool {
  fares.allow(rival) and (moves == 1 or rival.clash == no_clash) and fares.cost(rival) <= limit
}

pub spec fn is_layer(
  cells: [Finish],
  fares: Fares,
  concert: Int,
  moves: Moves,
  limit: Int,
) -> Bool {
  opaque

  (every cell in cells {
    cell.is_real(fares, concert) and (concert == fares.size or cell.cents <= limit)
  })
    and every rival: Rival {
      if is_wanted(rival, fares, moves, limit) {
        any cell in cells { cell.stands_for(fares, concert, rival) }
      }
    }
}

proof fn last_layer(cells: [Finish], fares: Fares, moves: Moves, limit: Int) {
  require cells.size == 1, cells[0] == Finish { ..blank, opening: fares.cities() }
  claim is_layer(cells, fares, fares.size, moves, limit)

  prove cells[0].is_ending(fares, fares.size, Rival {
    order: range_list(0, fares.size),
    nights: [],
    clash: no_clash,
  })

  prove every rival: Rival {
    if fares.allow(rival) { cells[0].stands_for(fares, fares.size, rival) }
  } by {
    rivals.opening_ends_whole(rival, fares.size)
  }
}

proof fn ending_grows(step: Step, later: Finish, cell: Finish, ending: Rival) {
  require step.is_valid(),
    step.extends(later, cell),
    later.is_ending(step.fares, step.concert + 1, ending)
  claim cell.is_real(step.fares, step.concert)

  (fares, concert) = (step.fares, step.concert)
  night = fares.calendar.night(concert, step.pick)
  clash = if fares.is_free(cell.city, night.date) { ending.clash } else { concert }
  longer = rivals.spliced(ending, concert, night, cell.city, ending, fares.size, clash)
  calendar.pick_is_found(fares.calendar, longer, concert, step.pick)
  same_cities_cost_the_same(fares, longer, ending, concert + 1, fares.size)
  rivals.plays_one_earlier(longer, ending, concert, fares.size, fares.cities() & ~later.opening)
  prove cell.moved == moved_from(longer, concert)
  prove cell.is_ending(fares, concert, longer)
}

proof fn rival_is_kept(step: Step, later: Finish, next: [Finish], rival: Rival) {
  require step.is_valid(),
    step.bounds.hold(step.fares, step.concert + 1),
    step.moves <= step.bounds.max_moves
  require is_wanted(rival, step.fares, step.moves, step.limit),
    later.stands_for(step.fares, step.concert + 1, rival)
  require step.keeps(later, rival.city(step.concert), next)
  require step.pick == step.fares.calendar.pick(rival, step.concert)
  claim any cell in next { cell.stands_for(step.fares, step.concert, rival) }

  (fares, concert, shift) = (step.fares, step.concert, step.bounds.shift)
  (city, spent) = (rival.city(concert), fares.cost_to(rival, concert))
  rivals.opening_grows(rival, fares.size, concert)
  walks.rounding_loses(spent, fares.leg(rival, concert), step.limit - later.cents, shift)
}

// There's one for each of a concert's nights.
pub spec fn are_steps(steps: [Step], fares: Fares, concert: Int, moves: Moves, limit: Int) -> Bool {
  0 <= concert < fares.size
    and steps.size == fares.calendar.nights[concert].size
    and every pick, step in steps {
      step.is_valid()
        and step.fares == fares
        and step.concert == concert
        and step.pick == pick
        and step.moves == moves
        and step.limit == limit
        and step.bounds.hold(fares, concert + 1)
        and moves <= step.bounds.max_moves
    }
}

pub proof fn next_layer(
  steps: [Step],
  cells: [Finish],
  next: [Finish],
  fares: Fares,
  concert: Int,
  moves: Moves,
  limit: Int,
) {
  require are_steps(steps, fares, concert, moves, limit), all_make(steps, cells, next)
  require is_layer(cells, fares, concert + 1, moves, limit)
  claim is_layer(next, fares, concert, moves, limit)

  prove every cell in next { cell.is_real(fares, concert) and cell.cents <= limit } by {
    if steps.find_where(step => step.gives(cells, cell)) is some(pick)
        and cells.first_where(later => steps[pick].extends(later, cell)) is some(later) {
      prove every ending: Rival {
        if later.is_ending(fares, concert + 1, ending) { cell.is_real(fares, concert) }
      } by {
        ending_grows(steps[pick], later, cell, ending)
      }
    }
  }

  prove every rival: Rival {
    if is_wanted(rival, fares, moves, limit) {
      any cell in next { cell.stands_for(fares, concert, rival) }
    }
  } by {
    follows_the_calendar(fares, rival, concert)
    if cells.first_where(later => later.stands_for(fares, concert + 1, rival)) is some(later) {
      rival_is_kept(steps[fares.calendar.pick(rival, concert)], later, next, rival)
    }
  }
}

// A cell of the first concert's layer is a whole tour.
pub proof fn whole_tour(cell: Finish, fares: Fares) {
  require cell.is_real(fares, 0)
  claim any rival: Rival {
    fares.allow(rival) and fares.cost(rival) == cell.cents and cell.moved == moved_from(rival, 0)
  }

  prove every rival: Rival {
    if cell.is_ending(fares, 0, rival) { fares.allow(rival) }
  }
}
