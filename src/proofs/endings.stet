// A pruned layer has the ending of every order that's within the limit, and only real endings.
part of frontier

// The booking that an order moves, if it's at this concert or a later one.
pub spec fn moved_from(rival: Rival, concert: Int) -> Int {
  if rival.clash >= max(concert, 0) {
    rival.date(rival.clash) * max_items + rival.city(rival.clash)
  } else {
    no_booking
  }
}

// It's at least as good as the way that an order ends, from this concert on.
pub spec fn Finish.stands_for(self, legs: Fares, concert: Int, rival: Rival) -> Bool {
  @opening == rival.opening(concert)
    and @city == rival.city(concert)
    and @pick == legs.calendar.pick(rival, concert)
    and @cents <= legs.cost(rival) - legs.cost_to(rival, concert)
    and (@moved == no_booking or @moved == moved_from(rival, concert))
}

// It's just the way that `ending` ends. What that has for the earlier concerts doesn't matter.
pub spec fn Finish.is_ending(self, legs: Fares, concert: Int, ending: Rival) -> Bool {
  opaque

  ending.has_size(legs.size)
    and ending.plays(concert, legs.size, legs.cities() & ~@opening)
    and @city == ending.city(concert)
    and @pick == legs.calendar.pick(ending, concert)
    and @moved == moved_from(ending, concert)
    and @cents >= 0
    and @cents == legs.cost(ending) - legs.cost_to(ending, concert)
    and (ending.clash == no_clash or concert <= ending.clash < legs.size)
    and every later in concert..legs.size {
      legs.is_free(ending.city(later), ending.date(later)) == (later != ending.clash)
        and (later != ending.clash or legs.is_movable(ending.city(later), ending.date(later)))
        and legs.leg(ending, later) != no_way
    }
}

pub spec fn Finish.is_real(self, legs: Fares, concert: Int) -> Bool {
  opaque

  any ending: Rival { @is_ending(legs, concert, ending) }
}

pub spec fn is_wanted(rival: Rival, legs: Fares, moves: Moves, limit: Int) -> Bool {
  legs.allow(rival) and (moves == 1 or rival.clash == no_clash) and legs.cost(rival) <= limit
}

pub spec fn is_layer(cells: [Finish], legs: Fares, concert: Int, moves: Moves, limit: Int) -> Bool {
  opaque

  (every cell in cells {
    cell.is_real(legs, concert) and (concert == legs.size or cell.cents <= limit)
  })
    and every rival: Rival {
      if is_wanted(rival, legs, moves, limit) {
        any cell in cells { cell.stands_for(legs, concert, rival) }
      }
    }
}

proof fn last_layer(cells: [Finish], legs: Fares, moves: Moves, limit: Int) {
  require cells.size == 1, cells[0] == Finish { ..blank, opening: legs.cities() }
  claim is_layer(cells, legs, legs.size, moves, limit)

  prove cells[0].is_ending(legs, legs.size, Rival {
    order: range_list(0, legs.size),
    nights: [],
    clash: no_clash,
  })

  prove every rival: Rival {
    if legs.allow(rival) { cells[0].stands_for(legs, legs.size, rival) }
  } by {
    rivals.opening_ends_whole(rival, legs.size)
  }
}

proof fn ending_grows(step: Step, later: Finish, cell: Finish, ending: Rival) {
  require step.is_valid(),
    step.extends(later, cell),
    later.is_ending(step.legs, step.concert + 1, ending)
  claim cell.is_real(step.legs, step.concert)

  (legs, concert) = (step.legs, step.concert)
  night = legs.calendar.night(concert, step.pick)
  clash = if legs.is_free(cell.city, night.date) { ending.clash } else { concert }
  longer = rivals.spliced(ending, concert, night, cell.city, ending, legs.size, clash)
  calendar.pick_is_found(legs.calendar, longer, concert, step.pick)
  fares.same_cities_cost_the_same(legs, longer, ending, concert + 1, legs.size)
  rivals.plays_one_earlier(longer, ending, concert, legs.size, legs.cities() & ~later.opening)
  prove cell.moved == moved_from(longer, concert)
  prove cell.is_ending(legs, concert, longer)
}

proof fn rival_is_kept(step: Step, later: Finish, next: [Finish], rival: Rival) {
  require step.is_valid(),
    step.bounds.hold(step.legs, step.concert + 1),
    step.moves <= step.bounds.max_moves
  require is_wanted(rival, step.legs, step.moves, step.limit),
    later.stands_for(step.legs, step.concert + 1, rival)
  require step.keeps(later, rival.city(step.concert), next)
  require step.pick == step.legs.calendar.pick(rival, step.concert)
  claim any cell in next { cell.stands_for(step.legs, step.concert, rival) }

  (legs, concert, shift) = (step.legs, step.concert, step.bounds.shift)
  (city, spent) = (rival.city(concert), legs.cost_to(rival, concert))
  rivals.opening_grows(rival, legs.size, concert)
  walks.rounding_loses(spent, legs.leg(rival, concert), step.limit - later.cents, shift)
}

// There's one for each of a concert's nights.
pub spec fn are_steps(steps: [Step], legs: Fares, concert: Int, moves: Moves, limit: Int) -> Bool {
  0 <= concert < legs.size
    and steps.size == legs.calendar.nights[concert].size
    and every pick, step in steps {
      step.is_valid()
        and step.legs == legs
        and step.concert == concert
        and step.pick == pick
        and step.moves == moves
        and step.limit == limit
        and step.bounds.hold(legs, concert + 1)
        and moves <= step.bounds.max_moves
    }
}

pub proof fn next_layer(
  steps: [Step],
  cells: [Finish],
  next: [Finish],
  legs: Fares,
  concert: Int,
  moves: Moves,
  limit: Int,
) {
  require are_steps(steps, legs, concert, moves, limit), all_make(steps, cells, next)
  require is_layer(cells, legs, concert + 1, moves, limit)
  claim is_layer(next, legs, concert, moves, limit)

  prove every cell in next { cell.is_real(legs, concert) and cell.cents <= limit } by {
    if steps.find_where(step => step.gives(cells, cell)) is some(pick)
        and cells.first_where(later => steps[pick].extends(later, cell)) is some(later) {
      prove every ending: Rival {
        if later.is_ending(legs, concert + 1, ending) { cell.is_real(legs, concert) }
      } by {
        ending_grows(steps[pick], later, cell, ending)
      }
    }
  }

  prove every rival: Rival {
    if is_wanted(rival, legs, moves, limit) {
      any cell in next { cell.stands_for(legs, concert, rival) }
    }
  } by {
    fares.follows_the_calendar(legs, rival, concert)
    if cells.first_where(later => later.stands_for(legs, concert + 1, rival)) is some(later) {
      rival_is_kept(steps[legs.calendar.pick(rival, concert)], later, next, rival)
    }
  }
}

// A cell of the first concert's layer is a whole tour.
pub proof fn whole_tour(cell: Finish, legs: Fares) {
  require cell.is_real(legs, 0)
  claim any rival: Rival {
    legs.allow(rival) and legs.cost(rival) == cell.cents and cell.moved == moved_from(rival, 0)
  }

  prove every rival: Rival {
    if cell.is_ending(legs, 0, rival) { legs.allow(rival) }
  }
}
