// No order finishes for less than the table says, so the one that's read from it is the best.
part of full_table

// No total can be mistaken for an unreachable cell.
spec fn has_room(plan: Tour, unreachable: Int) -> Bool {
  opaque

  every rival: Rival {
    not rival.is_possible(plan) or rival.total(plan) < unreachable
  }
}

proof fn journeys_leave_room(plan: Tour, unreachable: Int) {
  spec legs = plan.cities.size - 1

  require unreachable > 0
  require every row in plan.journeys {
    every choices in row {
      every journey in choices { journey.cost.units * legs < unreachable }
    }
  }

  claim has_room(plan, unreachable)

  prove every rival: Rival {
    if rival.is_possible(plan) and legs > 0 { rival.total(plan) < unreachable }
  } by {
    legs_add_up(plan, rival, legs, legs, unreachable - 1)
  }
}

proof fn legs_add_up(plan: Tour, rival: Rival, concert: Int, legs: Int, most: Int) {
  require concert >= 0, every earlier in 0..concert { rival.leg(plan, earlier) * legs <= most }
  decreases concert
  claim rival.cost_to(plan, concert) * legs <= most * concert

  if concert > 0 { legs_add_up(plan, rival, concert - 1, legs, most) }
}

// From a concert in `city`, it plays `later` for this much. The rest of it doesn't matter.
spec fn is_ending(
  ending: Rival,
  plan: Tour,
  concert: Int,
  night: Night,
  city: Item,
  later: Subset,
  cents: Int,
) -> Bool {
  opaque

  size = plan.cities.size
  ending.city(concert) == city
    and ending.night(concert) == night
    and ending.plays(concert + 1, size, later)
    and ending.finds_halls_free(plan, concert + 1, size)
    and ending.travels(plan, concert, size - 1, cents)
}

spec fn has_ending(
  plan: Tour,
  concert: Int,
  night: Night,
  city: Item,
  later: Subset,
  cents: Int,
) -> Bool {
  opaque

  any ending: Rival { is_ending(ending, plan, concert, night, city, later, cents) }
}

spec fn bounds_ending<C: Cell + Plain>(cells: Layer<C>, plan: Tour, rival: Rival) -> Bool {
  opaque

  concert = plan.cities.size - 1 - cells.played
  not (rival.is_possible(plan) and rival.clash <= concert)
    or cells.at(rival.closing(plan.cities.size, concert + 1), rival.city(concert))
      <= rival.total(plan) - rival.cost_to(plan, concert)
}

spec fn is_real_ending<C: Cell + Plain>(
  cells: Layer<C>,
  plan: Tour,
  night: Night,
  later: Subset,
  city: Item,
) -> Bool {
  opaque

  cents = cells.at(later, city)
  not cells.has_cell(later, city)
    or cents == C.unreachable().number()
    or has_ending(plan, plan.cities.size - 1 - cells.played, night, city, later, cents)
}

spec fn is_finishing<C: Cell + Plain>(cells: Layer<C>, plan: Tour, night: Night) -> Bool {
  opaque

  cells.city_count == plan.cities.size
    and (every rival: Rival {
      rival.night(plan.cities.size - 1 - cells.played) != night or bounds_ending(cells, plan, rival)
    })
    and every later: Subset {
      every city in 0..max_items { is_real_ending(cells, plan, night, later, city) }
    }
}

spec fn are_finishing_on<C: Cell + Plain>(
  choices: [Night],
  layers: [Layer<C>],
  plan: Tour,
  played: Int,
) -> Bool {
  opaque

  layers.size == choices.size and every pick, cells in layers {
    cells.city_count == plan.cities.size
      and cells.played == played
      and is_finishing(cells, plan, choices[pick])
  }
}

spec fn are_finishing<C: Cell + Plain>(
  layers: [List<Layer<C>>],
  choices: [List<Night>],
  plan: Tour,
) -> Bool {
  layers.size <= choices.size and every played, each in layers {
    are_finishing_on(choices[choices.size - 1 - played], each, plan, played)
  }
}

spec fn Finishing.is_for<C: Cell + Plain>(self, plan: Tour) -> Bool {
  nights.are_choices(@choices, plan)
    and @layers.size == plan.cities.size
    and are_finishing(@layers, @choices, plan)
}

proof fn nothing_is_left<C: Cell + Plain>(cells: Layer<C>, plan: Tour, night: Night) {
  require cells.city_count == plan.cities.size, cells.played == 0
  require every later: Subset {
    every city in 0..max_items { cells.at(later, city) == 0 }
  }

  claim is_finishing(cells, plan, night)

  (size, blank) = (plan.cities.size, Rival { order: [], nights: [], clash: no_clash })
  prove every later: Subset {
    every city in 0..max_items { is_real_ending(cells, plan, night, later, city) }
  } by {
    prove is_ending(
      rivals.spliced(blank, size - 1, night, city, blank, size, no_clash),
      plan,
      size - 1,
      night,
      city,
      later,
      0,
    )
  }
}

spec fn steps_back<C: Cell + Plain>(
  next: Layer<C>,
  layers: [Layer<C>],
  step: Step,
  target: Night,
) -> Bool {
  step.is_backward
    and are_finishing_on(step.nights, layers, step.plan, step.played())
    and step.is_least(next, layers, target, step.nights.size)
    and next.city_count == step.plan.cities.size
    and next.played == step.played() + 1
    and step.concert < step.plan.cities.size
}

proof fn ending_is_bounded<C: Cell + Plain>(
  next: Layer<C>,
  layers: [Layer<C>],
  step: Step,
  rival: Rival,
  pick: Int,
) {
  require steps_back(next, layers, step, rival.night(step.concert - 1))
  require 0 <= pick < step.nights.size, step.nights[pick] == rival.night(step.concert)
  claim bounds_ending(next, step.plan, rival)

  (plan, concert) = (step.plan, step.concert)
  (size, target) = (plan.cities.size, rival.night(concert - 1))
  (later, city, last) = (rival.closing(size, concert), rival.city(concert - 1), rival.city(concert))
  if rival.is_possible(plan) and rival.clash < concert {
    rivals.opening_has_a_size(rival, size, concert - 1)
    rivals.closing_shrinks(rival, size, concert - 1)
    rivals.closing_shrinks(rival, size, concert)
    subsets.one_fewer(rival.closing(size, concert - 1), city, size)
    prove bounds_ending(layers[pick], plan, rival)
    prove rivals.is_free(plan, last, rival.date(concert)) and rival.leg(plan, concert - 1) != no_way
    prove step.is_least_cell(next.at(later, city), layers, target, later, city, step.nights.size)
    cents = layers[pick].at(later ^ subsets.only(last), last) + rival.leg(plan, concert - 1)
    prove step.via(layers, target, later, city, pick, last) == cents
  }
}

proof fn ending_grows(
  ending: Rival,
  step: Step,
  night: Night,
  target: Night,
  city: Item,
  last: Item,
  later: Subset,
  cents: Int,
) {
  spec fare = step.fare(night, target, last, city)

  require is_ending(ending, step.plan, step.concert, night, last, later ^ subsets.only(last), cents)
  require step.is_backward, 1 <= step.concert < step.plan.cities.size
  require subsets.has(later, last), fare != no_way

  claim has_ending(step.plan, step.concert - 1, target, city, later, cents + fare)

  (plan, concert) = (step.plan, step.concert)
  longer = rivals.spliced(ending, concert - 1, target, city, ending, plan.cities.size, no_clash)
  rivals.same_cities_travel_alike(plan, longer, ending, concert, plan.cities.size - 1, cents)
  subsets.without_member(later, last)
  prove longer.leg(plan, concert - 1) == fare
  prove is_ending(longer, plan, concert - 1, target, city, later, cents + fare)
}

proof fn ending_is_real<C: Cell + Plain>(
  next: Layer<C>,
  layers: [Layer<C>],
  step: Step,
  target: Night,
  later: Subset,
  city: Item,
) {
  require steps_back(next, layers, step, target)
  claim is_real_ending(next, step.plan, target, later, city)

  (plan, concert, cents) = (step.plan, step.concert, next.at(later, city))
  if next.has_cell(later, city) and cents != C.unreachable().number() {
    prove step.is_least_cell(cents, layers, target, later, city, step.nights.size)
    prove every pick, night in step.nights {
      every last in 0..max_items {
        if step.via(layers, target, later, city, pick, last) == cents {
          has_ending(plan, concert - 1, target, city, later, cents)
        }
      }
    } by {
      (cells, rest) = (layers[pick], later ^ subsets.only(last))
      subsets.one_fewer(later, last, plan.cities.size)
      prove is_real_ending(cells, plan, night, rest, last)
      prove cents == cells.at(rest, last) + step.fare(night, target, last, city)
      prove has_ending(plan, concert, night, last, rest, cells.at(rest, last))
      prove every ending: Rival {
        if is_ending(ending, plan, concert, night, last, rest, cells.at(rest, last)) {
          has_ending(plan, concert - 1, target, city, later, cents)
        }
      } by {
        ending_grows(ending, step, night, target, city, last, later, cells.at(rest, last))
      }
    }
  }
}

proof fn finishing_goes_on<C: Cell + Plain>(
  next: [Layer<C>],
  layers: [Layer<C>],
  step: Step,
  targets: [Night],
) {
  require step.is_backward, step.concert < step.plan.cities.size, step.makes(next, layers, targets)
  require are_finishing_on(step.nights, layers, step.plan, step.played())
  require nights.are_choices_for(step.concert, step.nights, step.plan)
  claim are_finishing_on(targets, next, step.plan, step.played() + 1)

  prove every pick, cells in next { is_finishing(cells, step.plan, targets[pick]) } by {
    layer_is_finishing(cells, layers, step, targets[pick])
  }
}

proof fn layer_is_finishing<C: Cell + Plain>(
  next: Layer<C>,
  layers: [Layer<C>],
  step: Step,
  target: Night,
) {
  require steps_back(next, layers, step, target)
  require nights.are_choices_for(step.concert, step.nights, step.plan)
  claim is_finishing(next, step.plan, target)

  prove every rival: Rival {
    if rival.night(step.concert - 1) == target { bounds_ending(next, step.plan, rival) }
  } by {
    if rival.is_possible(step.plan) {
      rivals.night_is_listed(step.nights, step.plan, rival, step.concert)
    }

    if step.nights.find(rival.night(step.concert)) is some(pick) {
      ending_is_bounded(next, layers, step, rival, pick)
    }
  }

  prove every later: Subset {
    every city in 0..max_items { is_real_ending(next, step.plan, target, later, city) }
  } by {
    ending_is_real(next, layers, step, target, later, city)
  }
}

// It's a tour that has these cities left for the next concert, and comes to it from the last
// choice.
spec fn is_level(rival: Rival, plan: Tour, progress: Progress) -> Bool {
  concert = progress.concert
  rival.is_possible(plan)
    and rival.clash == no_clash
    and 0 <= concert < plan.cities.size
    and rival.closing(plan.cities.size, concert) == progress.unplayed
    and match progress.last {
      none => concert == 0
      some(last) => concert > 0
        and rival.city(concert - 1) == last.city
        and rival.night(concert - 1) == last.night
    }
}

spec fn Choice.stop(self) -> Stop { Stop { date: @night.date, city: @city } }

spec fn beats(best: Choice?, rival: Rival, plan: Tour, concert: Int) -> Bool {
  left = rival.total(plan) - rival.cost_to(plan, concert - 1)
  best is some(choice)
    and (choice.cents < left
      or (choice.cents == left and answers.is_no_later(choice.stop(), rival.stop(concert))))
}

spec fn Choice.adds_up(self, plan: Tour, progress: Progress) -> Bool {
  opaque

  last = progress.last else return nights.may_open(plan, @night) and @cents == @onward
  nights.may_follow(plan, progress.concert - 1, last.night, @night)
    and @cents
      == @onward + rivals.fare(plan, progress.concert - 1, last.night, @night, last.city, @city)
}

spec fn is_best_choice(best: Choice?, plan: Tour, progress: Progress) -> Bool {
  opaque

  (if best is some(choice) { choice.adds_up(plan, progress) } else { true })
    and every rival: Rival {
      if is_level(rival, plan, progress) { beats(best, rival, plan, progress.concert) }
    }
}

// It's the finishing layer for playing the next concert on `night`.
spec fn can_read<C: Cell + Plain>(
  cells: Layer<C>,
  plan: Tour,
  progress: Progress,
  night: Night,
) -> Bool {
  is_finishing(cells, plan, night)
    and cells.played == plan.cities.size - 1 - progress.concert
    and has_room(plan, C.unreachable().number())
    and (progress.last is not none or nights.may_open(plan, night))
}

proof fn level_rival_can_go_on<C: Cell + Plain>(
  rival: Rival,
  plan: Tour,
  cells: Layer<C>,
  progress: Progress,
) {
  spec concert = progress.concert
  spec city = rival.city(concert)

  require is_level(rival, plan, progress), can_read(cells, plan, progress, rival.night(concert))

  claim subsets.has(progress.unplayed, city) and rivals.is_free(plan, city, rival.date(concert))
  claim concert == 0 or rival.leg(plan, concert - 1) != no_way
  claim rival.total(plan) < C.unreachable().number()
  claim cells.at(progress.unplayed ^ subsets.only(city), city)
    <= rival.total(plan) - rival.cost_to(plan, concert)

  rivals.closing_shrinks(rival, plan.cities.size, concert)
  prove bounds_ending(cells, plan, rival)
}

// No tour is below the minimum, or ties and is ahead so far. One that's level has `left` to spend.
spec fn is_read(plan: Tour, minimum: Int, order: [Stop], progress: Progress, left: Int) -> Bool {
  opaque

  every rival: Rival {
    is_behind_or_level(rival, plan, minimum, order, progress, left)
  }
}

spec fn is_behind_or_level(
  rival: Rival,
  plan: Tour,
  minimum: Int,
  order: [Stop],
  progress: Progress,
  left: Int,
) -> Bool {
  if not rival.is_possible(plan) or rival.clash != no_clash or rival.total(plan) > minimum {
    return true
  }

  rival.total(plan) == minimum
    and wins_tie(order, rival)
    and (not begins(order, rival)
      or order.size == plan.cities.size
      or (is_level(rival, plan, progress)
        and left == minimum - rival.cost_to(plan, order.size - 1)))
}

proof fn reading_goes_on(
  plan: Tour,
  minimum: Int,
  order: [Stop],
  progress: Progress,
  choice: Choice,
  next: Progress,
) {
  require is_read(plan, minimum, order, progress, choice.cents),
    is_best_choice(choice, plan, progress)
  require order.size == progress.concert < plan.cities.size, next.concert == order.size + 1
  require next.last == choice, next.unplayed == progress.unplayed ^ subsets.only(choice.city)
  claim is_read(plan, minimum, order + [choice.stop()], next, choice.onward)

  prove every rival: Rival {
    is_behind_or_level(rival, plan, minimum, order + [choice.stop()], next, choice.onward)
  } by {
    prove is_behind_or_level(rival, plan, minimum, order, progress, choice.cents)
    rivals.closing_shrinks(rival, plan.cities.size, order.size)
    answers.tie_with_one_more(order, choice.stop(), rival)
  }
}
