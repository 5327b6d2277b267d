// A pruned layer has the ending of every order that's within the limit, and only real endings.
part of frontier

// The booking that an order moves, if it's at this concert or a later one.
pub spec fn moved_from(rival: Rival, concert: Int) -> Int {
  if rival.clash >= max(concert, 0) {
    rival.clash * max_items + rival.city(rival.clash)
  } else {
    no_booking
  }
}

// It's at least as good as the way that an order ends, from this concert on.
pub spec fn Finish.stands_for(self, legs: Fares, concert: Int, rival: Rival) -> Bool {
  @opening == rival.opening(concert)
    and @city == rival.city(concert)
    and @cents <= legs.cost(rival) - legs.cost_to(rival, concert)
    and (@moved == no_booking or @moved == moved_from(rival, concert))
}

// It's just the way that `ending` ends. What that has for the earlier concerts doesn't matter.
pub spec fn Finish.is_ending(self, legs: Fares, concert: Int, ending: Rival) -> Bool {
  opaque

  ending.has_size(legs.size)
    and ending.plays(concert, legs.size, legs.cities() & ~@opening)
    and @city == ending.city(concert)
    and @moved == moved_from(ending, concert)
    and @cents >= 0
    and @cents == legs.cost(ending) - legs.cost_to(ending, concert)
    and (ending.clash == no_clash or concert <= ending.clash < legs.size)
    and every later in concert..legs.size {
      legs.is_free(ending.city(later), later) == (later != ending.clash)
        and legs.leg(ending, later) != no_way
    }
}

pub spec fn Finish.is_real(self, legs: Fares, concert: Int) -> Bool {
  opaque

  any ending: Rival { @is_ending(legs, concert, ending) }
}

pub spec fn is_wanted(rival: Rival, legs: Fares, moves: Moves, limit: Int) -> Bool {
  legs.allow(rival) and (moves == 1 or rival.clash == no_clash) and legs.cost(rival) <= limit
}

pub spec fn is_layer(cells: [Finish], legs: Fares, concert: Int, moves: Moves, limit: Int) -> Bool {
  opaque

  (every cell in cells {
    cell.is_real(legs, concert) and (concert == legs.size or cell.cents <= limit)
  })
    and every rival: Rival {
      if is_wanted(rival, legs, moves, limit) {
        any cell in cells { cell.stands_for(legs, concert, rival) }
      }
    }
}

proof fn last_layer(cells: [Finish], legs: Fares, moves: Moves, limit: Int) {
  require cells.size == 1, cells[0] == Finish { ..blank, opening: legs.cities() }
  claim is_layer(cells, legs, legs.size, moves, limit)

  prove cells[0].is_ending(legs, legs.size, Rival {
    order: range_list(0, legs.size),
    clash: no_clash,
  })

  prove every rival: Rival {
    if legs.allow(rival) { cells[0].stands_for(legs, legs.size, rival) }
  } by {
    rivals.opening_ends_whole(rival, legs.size)
  }
}

proof fn ending_grows(step: Step, later: Finish, cell: Finish, ending: Rival) {
  require step.is_valid(),
    step.extends(later, cell),
    later.is_ending(step.legs, step.concert + 1, ending)
  claim cell.is_real(step.legs, step.concert)

  (legs, concert) = (step.legs, step.concert)
  clash = if legs.is_free(cell.city, concert) { ending.clash } else { concert }
  longer =
    rivals.spliced(ending, concert, ending.night(concert), cell.city, ending, legs.size, clash)
  fares.same_cities_cost_the_same(legs, longer, ending, concert + 1, legs.size)
  rivals.plays_one_earlier(longer, ending, concert, legs.size, legs.cities() & ~later.opening)
  prove cell.moved == moved_from(longer, concert)
  prove cell.is_ending(legs, concert, longer)
}

proof fn rival_is_kept(step: Step, later: Finish, next: [Finish], rival: Rival) {
  require step.is_valid(),
    step.bounds.hold(step.legs, step.concert + 1),
    step.moves <= step.bounds.max_moves
  require is_wanted(rival, step.legs, step.moves, step.limit),
    later.stands_for(step.legs, step.concert + 1, rival)
  require step.keeps(later, rival.city(step.concert), next)
  claim any cell in next { cell.stands_for(step.legs, step.concert, rival) }

  (legs, concert, shift) = (step.legs, step.concert, step.bounds.shift)
  (city, spent) = (rival.city(concert), legs.cost_to(rival, concert))
  rivals.opening_grows(rival, legs.size, concert)
  walks.rounding_loses(spent, legs.leg(rival, concert), step.limit - later.cents, shift)
}

pub proof fn next_layer(step: Step, cells: [Finish], next: [Finish]) {
  require step.is_valid(),
    step.bounds.hold(step.legs, step.concert + 1),
    step.moves <= step.bounds.max_moves
  require is_layer(cells, step.legs, step.concert + 1, step.moves, step.limit)
  require step.makes(cells, next, step.legs.size)
  claim is_layer(next, step.legs, step.concert, step.moves, step.limit)

  (legs, concert) = (step.legs, step.concert)
  prove every cell in next { cell.is_real(legs, concert) and cell.cents <= step.limit } by {
    if cells.first_where(later => step.extends(later, cell)) is some(later) {
      prove every ending: Rival {
        if later.is_ending(legs, concert + 1, ending) { cell.is_real(legs, concert) }
      } by {
        ending_grows(step, later, cell, ending)
      }
    }
  }

  prove every rival: Rival {
    if is_wanted(rival, legs, step.moves, step.limit) {
      any cell in next { cell.stands_for(legs, concert, rival) }
    }
  } by {
    if cells.first_where(later => later.stands_for(legs, concert + 1, rival)) is some(later) {
      rival_is_kept(step, later, next, rival)
    }
  }
}

// A cell of the first concert's layer is a whole tour.
pub proof fn whole_tour(cell: Finish, legs: Fares) {
  require cell.is_real(legs, 0)
  claim any rival: Rival {
    legs.allow(rival) and legs.cost(rival) == cell.cents and cell.moved == moved_from(rival, 0)
  }

  prove every rival: Rival {
    if cell.is_ending(legs, 0, rival) { legs.allow(rival) }
  }
}
