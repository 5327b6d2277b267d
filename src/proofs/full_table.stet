// No order finishes for less than the table says, so the one that's read from it is the best.
part of full_table

// No total can be mistaken for an unreachable cell.
spec fn has_room(plan: Tour, unreachable: Int) -> Bool {
  opaque

  every rival: Rival {
    not rival.is_possible(plan) or rival.total(plan) < unreachable
  }
}

proof fn journeys_leave_room(plan: Tour, unreachable: Int) {
  spec legs = plan.cities.size - 1

  require unreachable > 0
  require every row in plan.journeys {
    every choices in row {
      every journey in choices { journey.cost.units * legs < unreachable }
    }
  }

  claim has_room(plan, unreachable)

  prove every rival: Rival {
    if rival.is_possible(plan) and legs > 0 { rival.total(plan) < unreachable }
  } by {
    legs_add_up(plan, rival, legs, legs, unreachable - 1)
  }
}

proof fn legs_add_up(plan: Tour, rival: Rival, concert: Int, legs: Int, most: Int) {
  require concert >= 0, every earlier in 0..concert { rival.leg(plan, earlier) * legs <= most }
  decreases concert
  claim rival.cost_to(plan, concert) * legs <= most * concert

  if concert > 0 { legs_add_up(plan, rival, concert - 1, legs, most) }
}

spec fn is_row<C: Cell + Plain>(
  row: [C; max_items],
  plan: Tour,
  concert: Int,
  is_backward: Bool,
  city: Int,
  count: subsets.Count,
) -> Bool {
  every other in 0..count {
    fare = if is_backward {
      rivals.fare(plan, concert - 1, other, city)
    } else {
      rivals.fare(plan, concert, city, other)
    }

    row[other].number()
      == if fare != no_way and rivals.is_free(plan, city, concert) {
        fare
      } else {
        C.unreachable().number()
      }
  }
}

spec fn are_fares<C: Cell + Plain>(
  step: Fares<C>,
  plan: Tour,
  concert: Int,
  is_backward: Bool,
) -> Bool {
  every city in 0..plan.cities.size {
    is_row(step[city], plan, concert, is_backward, city, plan.cities.size)
  }
}

// From a concert in `city`, it plays `later` for this much. The rest of it doesn't matter.
spec fn is_ending(
  ending: Rival,
  plan: Tour,
  concert: Int,
  city: Item,
  later: Subset,
  cents: Int,
) -> Bool {
  opaque

  size = plan.cities.size
  ending.city(concert) == city
    and ending.plays(concert + 1, size, later)
    and ending.finds_halls_free(plan, concert + 1, size)
    and ending.travels(plan, concert, size - 1, cents)
}

spec fn has_ending(plan: Tour, concert: Int, city: Item, later: Subset, cents: Int) -> Bool {
  opaque

  any ending: Rival { is_ending(ending, plan, concert, city, later, cents) }
}

spec fn bounds_ending<C: Cell + Plain>(cells: Layer<C>, plan: Tour, rival: Rival) -> Bool {
  opaque

  concert = plan.cities.size - 1 - cells.played
  not (rival.is_possible(plan) and rival.clash <= concert)
    or cells.at(rival.closing(plan.cities.size, concert + 1), rival.city(concert))
      <= rival.total(plan) - rival.cost_to(plan, concert)
}

spec fn is_real_ending<C: Cell + Plain>(
  cells: Layer<C>,
  plan: Tour,
  later: Subset,
  city: Item,
) -> Bool {
  opaque

  cents = cells.at(later, city)
  not cells.has_cell(later, city)
    or cents == C.unreachable().number()
    or has_ending(plan, plan.cities.size - 1 - cells.played, city, later, cents)
}

spec fn is_finishing<C: Cell + Plain>(cells: Layer<C>, plan: Tour) -> Bool {
  opaque

  cells.city_count == plan.cities.size
    and (every rival: Rival { bounds_ending(cells, plan, rival) })
    and every later: Subset {
      every city in 0..max_items { is_real_ending(cells, plan, later, city) }
    }
}

spec fn are_finishing<C: Cell + Plain>(layers: [Layer<C>], plan: Tour) -> Bool {
  every played, cells in layers { cells.played == played and is_finishing(cells, plan) }
}

proof fn nothing_is_left<C: Cell + Plain>(cells: Layer<C>, plan: Tour) {
  require cells.city_count == plan.cities.size, cells.played == 0
  require every later: Subset {
    every city in 0..max_items { cells.at(later, city) == 0 }
  }

  claim is_finishing(cells, plan)

  (size, blank) = (plan.cities.size, Rival { order: [], clash: no_clash })
  prove every later: Subset {
    every city in 0..max_items { is_real_ending(cells, plan, later, city) }
  } by {
    prove is_ending(
      rivals.spliced(blank, size - 1, city, blank, size, no_clash),
      plan,
      size - 1,
      city,
      later,
      0,
    )
  }
}

spec fn steps_back<C: Cell + Plain>(
  next: Layer<C>,
  cells: Layer<C>,
  step: Fares<C>,
  plan: Tour,
) -> Bool {
  is_finishing(cells, plan)
    and next.follows(cells, step)
    and next.city_count == plan.cities.size
    and next.played == cells.played + 1
    and are_fares(step, plan, plan.cities.size - 1 - cells.played, true)
}

proof fn ending_is_bounded<C: Cell + Plain>(
  next: Layer<C>,
  cells: Layer<C>,
  step: Fares<C>,
  plan: Tour,
  rival: Rival,
) {
  require steps_back(next, cells, step, plan)
  claim bounds_ending(next, plan, rival)

  size = plan.cities.size
  concert = size - 1 - cells.played
  (later, city, last) = (rival.closing(size, concert), rival.city(concert - 1), rival.city(concert))
  if rival.is_possible(plan) and rival.clash < concert {
    rivals.opening_has_a_size(rival, size, concert - 1)
    rivals.closing_shrinks(rival, size, concert - 1)
    rivals.closing_shrinks(rival, size, concert)
    subsets.one_fewer(rival.closing(size, concert - 1), city, size)
    prove bounds_ending(cells, plan, rival)
    prove rivals.is_free(plan, last, concert) and rival.leg(plan, concert - 1) != no_way
    prove step[last][city].number() == rival.leg(plan, concert - 1)
    prove cells.is_least(step, later, city, next.at(later, city))
    prove next.at(later, city) <= cells.via(step, later, last, city)
  }
}

proof fn ending_grows(
  ending: Rival,
  plan: Tour,
  concert: Int,
  city: Item,
  last: Item,
  later: Subset,
  cents: Int,
) {
  require is_ending(ending, plan, concert, last, later ^ subsets.only(last), cents),
    1 <= concert < plan.cities.size
  require subsets.has(later, last),
    rivals.is_free(plan, last, concert),
    rivals.fare(plan, concert - 1, city, last) != no_way
  claim has_ending(
    plan,
    concert - 1,
    city,
    later,
    cents + rivals.fare(plan, concert - 1, city, last),
  )

  size = plan.cities.size
  longer = rivals.spliced(ending, concert - 1, city, ending, size, no_clash)
  rivals.same_cities_travel_alike(plan, longer, ending, concert, size - 1, cents)
  subsets.without_member(later, last)
  prove is_ending(
    longer,
    plan,
    concert - 1,
    city,
    later,
    cents + rivals.fare(plan, concert - 1, city, last),
  )
}

proof fn ending_is_real<C: Cell + Plain>(
  next: Layer<C>,
  cells: Layer<C>,
  step: Fares<C>,
  plan: Tour,
  later: Subset,
  city: Item,
) {
  require steps_back(next, cells, step, plan)
  claim is_real_ending(next, plan, later, city)

  (concert, cents) = (plan.cities.size - 1 - cells.played, next.at(later, city))
  if next.has_cell(later, city) and cents != C.unreachable().number() {
    prove cells.is_least(step, later, city, cents)
    prove every last in 0..max_items {
      if subsets.has(later, last) and cents == cells.via(step, later, last, city) {
        has_ending(plan, concert - 1, city, later, cents)
      }
    } by {
      rest = later ^ subsets.only(last)
      subsets.one_fewer(later, last, plan.cities.size)
      prove is_real_ending(cells, plan, rest, last)
      prove every ending: Rival {
        if is_ending(ending, plan, concert, last, rest, cells.at(rest, last)) {
          has_ending(plan, concert - 1, city, later, cents)
        }
      } by {
        ending_grows(ending, plan, concert, city, last, later, cells.at(rest, last))
      }
    }
  }
}

proof fn finishing_goes_on<C: Cell + Plain>(
  next: Layer<C>,
  cells: Layer<C>,
  step: Fares<C>,
  plan: Tour,
) {
  require steps_back(next, cells, step, plan)
  claim is_finishing(next, plan)

  prove every rival: Rival { bounds_ending(next, plan, rival) } by {
    ending_is_bounded(next, cells, step, plan, rival)
  }

  prove every later: Subset {
    every city in 0..max_items { is_real_ending(next, plan, later, city) }
  } by {
    ending_is_real(next, cells, step, plan, later, city)
  }
}

// It's a tour that has these cities left for this concert, and comes to it from `last`.
spec fn is_level(rival: Rival, plan: Tour, concert: Int, last: Item, unplayed: Subset) -> Bool {
  rival.is_possible(plan)
    and rival.clash == no_clash
    and 0 <= concert < plan.cities.size
    and rival.closing(plan.cities.size, concert) == unplayed
    and (concert == 0 or rival.city(concert - 1) == last)
}

spec fn beats(best: Choice?, rival: Rival, plan: Tour, concert: Int) -> Bool {
  left = rival.total(plan) - rival.cost_to(plan, concert - 1)
  best is some(choice)
    and (choice.cents < left or (choice.cents == left and choice.city <= rival.city(concert)))
}

spec fn Choice.adds_up(self, plan: Tour, concert: Int, last: Item) -> Bool {
  @cents == @onward + if concert == 0 { 0 } else { rivals.fare(plan, concert - 1, last, @city) }
}

spec fn is_best_choice(
  best: Choice?,
  plan: Tour,
  concert: Int,
  last: Item,
  unplayed: Subset,
) -> Bool {
  opaque

  (if best is some(choice) { choice.adds_up(plan, concert, last) } else { true })
    and every rival: Rival {
      if is_level(rival, plan, concert, last, unplayed) { beats(best, rival, plan, concert) }
    }
}

proof fn level_rival_can_go_on<C: Cell + Plain>(
  rival: Rival,
  plan: Tour,
  finishing: [Layer<C>],
  concert: Int,
  last: Item,
  unplayed: Subset,
) {
  spec city = rival.city(concert)

  require is_level(rival, plan, concert, last, unplayed),
    are_finishing(finishing, plan),
    has_room(plan, C.unreachable().number())

  claim subsets.has(unplayed, city) and rivals.is_free(plan, city, concert)
  claim concert == 0 or rival.leg(plan, concert - 1) != no_way
  claim rival.total(plan) < C.unreachable().number()
  claim if finishing.get(plan.cities.size - 1 - concert) is some(cells) {
    cells.at(unplayed ^ subsets.only(city), city)
      <= rival.total(plan) - rival.cost_to(plan, concert)
  }

  rivals.closing_shrinks(rival, plan.cities.size, concert)
  if finishing.get(plan.cities.size - 1 - concert) is some(cells) {
    prove bounds_ending(cells, plan, rival)
  }
}

// No tour is below the minimum, or ties and is ahead so far. One that's level has `left` to spend.
spec fn is_read(
  plan: Tour,
  minimum: Int,
  order: [Stop],
  last: Item,
  unplayed: Subset,
  left: Int,
) -> Bool {
  opaque

  every rival: Rival {
    is_behind_or_level(rival, plan, minimum, order, last, unplayed, left)
  }
}

spec fn is_behind_or_level(
  rival: Rival,
  plan: Tour,
  minimum: Int,
  order: [Stop],
  last: Item,
  unplayed: Subset,
  left: Int,
) -> Bool {
  if not rival.is_possible(plan) or rival.clash != no_clash or rival.total(plan) > minimum {
    return true
  }

  rival.total(plan) == minimum
    and wins_tie(order, rival)
    and (not begins(order, rival)
      or order.size == plan.cities.size
      or (is_level(rival, plan, order.size, last, unplayed)
        and left == minimum - rival.cost_to(plan, order.size - 1)))
}

proof fn reading_goes_on(
  plan: Tour,
  minimum: Int,
  order: [Stop],
  last: Item,
  unplayed: Subset,
  choice: Choice,
) {
  spec later = unplayed ^ subsets.only(choice.city)

  require is_read(plan, minimum, order, last, unplayed, choice.cents), order.size < plan.cities.size
  require is_best_choice(choice, plan, order.size, last, unplayed)

  claim is_read(
    plan,
    minimum,
    order + [Stop { date: order.size, city: choice.city }],
    choice.city,
    later,
    choice.onward,
  )

  prove every rival: Rival {
    is_behind_or_level(
      rival,
      plan,
      minimum,
      order + [Stop { date: order.size, city: choice.city }],
      choice.city,
      later,
      choice.onward,
    )
  } by {
    prove is_behind_or_level(rival, plan, minimum, order, last, unplayed, choice.cents)
    rivals.closing_shrinks(rival, plan.cities.size, order.size)
  }
}
