// Where the tables from both ends meet, they give just what moving each booking would save.
part of full_table

// It plays `played`, and arrives in `city` for a concert, for this much.
spec fn is_beginning(
  beginning: Rival,
  plan: Tour,
  concert: Int,
  night: Night,
  city: Item,
  played: Subset,
  cents: Int,
) -> Bool {
  opaque

  beginning.city(concert) == city
    and beginning.night(concert) == night
    and nights.may_open(plan, beginning.night(0))
    and beginning.plays(0, concert, played)
    and beginning.finds_halls_free(plan, 0, concert)
    and beginning.travels(plan, 0, concert, cents)
}

spec fn has_beginning(
  plan: Tour,
  concert: Int,
  night: Night,
  city: Item,
  played: Subset,
  cents: Int,
) -> Bool {
  opaque

  any beginning: Rival {
    is_beginning(beginning, plan, concert, night, city, played, cents)
  }
}

spec fn bounds_beginning<C: Cell + Plain>(cells: Layer<C>, plan: Tour, rival: Rival) -> Bool {
  opaque

  concert = cells.played
  not (rival.is_possible(plan) and rival.moves_before(concert) == 0)
    or cells.at(rival.opening(concert), rival.city(concert)) <= rival.cost_to(plan, concert)
}

spec fn is_real_beginning<C: Cell + Plain>(
  cells: Layer<C>,
  plan: Tour,
  night: Night,
  played: Subset,
  city: Item,
) -> Bool {
  opaque

  cents = cells.at(played, city)
  not cells.has_cell(played, city)
    or cents == C.unreachable().number()
    or has_beginning(plan, cells.played, night, city, played, cents)
}

spec fn is_starting<C: Cell + Plain>(cells: Layer<C>, plan: Tour, night: Night) -> Bool {
  opaque

  cells.city_count == plan.cities.size
    and (every rival: Rival {
      rival.night(cells.played) != night or bounds_beginning(cells, plan, rival)
    })
    and every played: Subset {
      every city in 0..max_items { is_real_beginning(cells, plan, night, played, city) }
    }
}

spec fn are_starting_on<C: Cell + Plain>(
  choices: [Night],
  layers: [Layer<C>],
  plan: Tour,
  played: Int,
) -> Bool {
  opaque

  layers.size == choices.size and every pick, cells in layers {
    cells.city_count == plan.cities.size
      and cells.played == played
      and is_starting(cells, plan, choices[pick])
  }
}

proof fn nothing_is_played<C: Cell + Plain>(cells: Layer<C>, plan: Tour, night: Night) {
  require cells.city_count == plan.cities.size, cells.played == 0, nights.may_open(plan, night)
  require every played: Subset {
    every city in 0..max_items { cells.at(played, city) == 0 }
  }

  claim is_starting(cells, plan, night)

  prove every played: Subset {
    every city in 0..max_items { is_real_beginning(cells, plan, night, played, city) }
  } by {
    prove is_beginning(
      Rival { order: [city], nights: [night], clash: no_clash },
      plan,
      0,
      night,
      city,
      played,
      0,
    )
  }
}

spec fn steps_on<C: Cell + Plain>(
  next: Layer<C>,
  layers: [Layer<C>],
  step: Step,
  target: Night,
) -> Bool {
  not step.is_backward
    and are_starting_on(step.nights, layers, step.plan, step.concert)
    and step.is_least(next, layers, target, step.nights.size)
    and next.city_count == step.plan.cities.size
    and next.played == step.concert + 1
}

proof fn beginning_is_bounded<C: Cell + Plain>(
  next: Layer<C>,
  layers: [Layer<C>],
  step: Step,
  rival: Rival,
  pick: Int,
) {
  require steps_on(next, layers, step, rival.night(step.concert + 1))
  require 0 <= pick < step.nights.size, step.nights[pick] == rival.night(step.concert)
  claim bounds_beginning(next, step.plan, rival)

  (plan, concert) = (step.plan, step.concert)
  (size, target) = (plan.cities.size, rival.night(concert + 1))
  (played, last, city) = (rival.opening(concert + 1), rival.city(concert), rival.city(concert + 1))
  if rival.is_possible(plan) and rival.moves_before(concert + 1) == 0 {
    rivals.opening_has_a_size(rival, size, concert + 1)
    rivals.opening_grows(rival, size, concert)
    rivals.opening_grows(rival, size, concert + 1)
    prove bounds_beginning(layers[pick], plan, rival)
    prove rivals.is_free(plan, last, rival.date(concert)) and rival.leg(plan, concert) != no_way
    prove step.is_least_cell(next.at(played, city), layers, target, played, city, step.nights.size)
    cents = layers[pick].at(played ^ subsets.only(last), last) + rival.leg(plan, concert)
    prove step.via(layers, target, played, city, pick, last) == cents
  }
}

proof fn beginning_grows(
  beginning: Rival,
  step: Step,
  night: Night,
  target: Night,
  last: Item,
  city: Item,
  played: Subset,
  cents: Int,
) {
  spec fare = step.fare(night, target, last, city)

  require is_beginning(
    beginning,
    step.plan,
    step.concert,
    night,
    last,
    played ^ subsets.only(last),
    cents,
  )
  require not step.is_backward, step.concert < step.plan.cities.size - 1
  require subsets.has(played, last), fare != no_way

  claim has_beginning(step.plan, step.concert + 1, target, city, played, cents + fare)

  (plan, concert) = (step.plan, step.concert)
  longer =
    rivals.spliced(beginning, concert + 1, target, city, beginning, plan.cities.size, no_clash)
  rivals.same_cities_travel_alike(plan, longer, beginning, 0, concert, cents)
  subsets.without_member(played, last)
  prove longer.leg(plan, concert) == fare
  prove is_beginning(longer, plan, concert + 1, target, city, played, cents + fare)
}

proof fn beginning_is_real<C: Cell + Plain>(
  next: Layer<C>,
  layers: [Layer<C>],
  step: Step,
  target: Night,
  played: Subset,
  city: Item,
) {
  require steps_on(next, layers, step, target)
  claim is_real_beginning(next, step.plan, target, played, city)

  (plan, concert, cents) = (step.plan, step.concert, next.at(played, city))
  if next.has_cell(played, city) and cents != C.unreachable().number() {
    prove step.is_least_cell(cents, layers, target, played, city, step.nights.size)
    prove every pick, night in step.nights {
      every last in 0..max_items {
        if step.via(layers, target, played, city, pick, last) == cents {
          has_beginning(plan, concert + 1, target, city, played, cents)
        }
      }
    } by {
      (cells, rest) = (layers[pick], played ^ subsets.only(last))
      subsets.one_fewer(played, last, plan.cities.size)
      prove is_real_beginning(cells, plan, night, rest, last)
      prove cents == cells.at(rest, last) + step.fare(night, target, last, city)
      prove has_beginning(plan, concert, night, last, rest, cells.at(rest, last))
      prove every beginning: Rival {
        if is_beginning(beginning, plan, concert, night, last, rest, cells.at(rest, last)) {
          has_beginning(plan, concert + 1, target, city, played, cents)
        }
      } by {
        beginning_grows(beginning, step, night, target, last, city, played, cells.at(rest, last))
      }
    }
  }
}

proof fn starting_goes_on<C: Cell + Plain>(
  next: [Layer<C>],
  layers: [Layer<C>],
  step: Step,
  targets: [Night],
) {
  require not step.is_backward, step.makes(next, layers, targets)
  require are_starting_on(step.nights, layers, step.plan, step.concert)
  require nights.are_choices_for(step.concert, step.nights, step.plan)
  claim are_starting_on(targets, next, step.plan, step.concert + 1)

  prove every pick, cells in next { is_starting(cells, step.plan, targets[pick]) } by {
    layer_is_starting(cells, layers, step, targets[pick])
  }
}

proof fn layer_is_starting<C: Cell + Plain>(
  next: Layer<C>,
  layers: [Layer<C>],
  step: Step,
  target: Night,
) {
  require steps_on(next, layers, step, target)
  require nights.are_choices_for(step.concert, step.nights, step.plan)
  claim is_starting(next, step.plan, target)

  prove every rival: Rival {
    if rival.night(step.concert + 1) == target { bounds_beginning(next, step.plan, rival) }
  } by {
    if rival.is_possible(step.plan) {
      rivals.night_is_listed(step.nights, step.plan, rival, step.concert)
    }

    if step.nights.find(rival.night(step.concert)) is some(pick) {
      beginning_is_bounded(next, layers, step, rival, pick)
    }
  }

  prove every played: Subset {
    every city in 0..max_items { is_real_beginning(next, step.plan, target, played, city) }
  } by {
    beginning_is_real(next, layers, step, target, played, city)
  }
}

// It plays a concert in `city`, and needs no other booking to be moved.
spec fn goes_through(rival: Rival, plan: Tour, concert: Int, night: Night, city: Int) -> Bool {
  rival.is_possible(plan)
    and rival.city(concert) == city
    and rival.night(concert) == night
    and rival.clash == if rivals.is_free(plan, city, night.date) { no_clash } else { concert }
}

spec fn has_tour_through(plan: Tour, concert: Int, night: Night, city: Int, cents: Int) -> Bool {
  opaque

  any rival: Rival {
    goes_through(rival, plan, concert, night, city) and rival.total(plan) == cents
  }
}

spec fn is_least_with(total: Int?, plan: Tour, concert: Int, night: Night, city: Int) -> Bool {
  opaque

  (if total is some(cents) { has_tour_through(plan, concert, night, city, cents) } else { true })
    and every rival: Rival {
      if goes_through(rival, plan, concert, night, city) {
        total is some(cents) and cents <= rival.total(plan)
      }
    }
}

proof fn halves_join(
  beginning: Rival,
  ending: Rival,
  plan: Tour,
  concert: Int,
  night: Night,
  city: Item,
  unplayed: Subset,
  before: Int,
  after: Int,
) {
  spec size = plan.cities.size

  require 0 <= concert < size, subsets.is_within(unplayed, size), subsets.has(unplayed, city)
  require is_beginning(
    beginning,
    plan,
    concert,
    night,
    city,
    subsets.first_items(size) ^ unplayed,
    before,
  )
  require is_ending(ending, plan, concert, night, city, unplayed ^ subsets.only(city), after)

  claim has_tour_through(plan, concert, night, city, before + after)

  clash = if rivals.is_free(plan, city, night.date) { no_clash } else { concert }
  whole = rivals.spliced(beginning, concert, night, city, ending, size, clash)
  rivals.same_cities_travel_alike(plan, whole, beginning, 0, concert, before)
  rivals.same_cities_travel_alike(plan, whole, ending, concert, size - 1, after)
  prove every at in 0..size {
    whole.city(at) < size
      and subsets.has(unplayed, whole.city(at)) == (at >= concert)
      and (whole.city(at) == city) == (at == concert)
  }

  prove every at in 0..size {
    every earlier in 0..at { whole.city(earlier) != whole.city(at) }
  }

  prove goes_through(whole, plan, concert, night, city)
}

proof fn layers_meet<C: Cell + Plain>(
  starting: Layer<C>,
  finishing: Layer<C>,
  plan: Tour,
  night: Night,
  city: Item,
  total: Int?,
) {
  spec size = plan.cities.size
  spec concert = starting.played

  require is_starting(starting, plan, night),
    is_finishing(finishing, plan, night),
    finishing.played == size - 1 - concert
  require has_room(plan, C.unreachable().number()),
    starting.is_least_through(finishing, city, total)

  claim is_least_with(total, plan, concert, night, city)

  prove every rival: Rival {
    if goes_through(rival, plan, concert, night, city) {
      total is some(cents) and cents <= rival.total(plan)
    }
  } by {
    rivals.opening_has_a_size(rival, size, concert)
    rivals.closing_shrinks(rival, size, concert)
    subsets.complement(rival.opening(concert), size)
    prove bounds_beginning(starting, plan, rival) and bounds_ending(finishing, plan, rival)
    prove starting.through(finishing, rival.closing(size, concert), city) <= rival.total(plan)
  }

  if total is some(cents) {
    prove every unplayed: Subset {
      if starting.could_leave(unplayed) and cents == starting.through(finishing, unplayed, city) {
        has_tour_through(plan, concert, night, city, cents)
      }
    } by {
      meeting_is_real(starting, finishing, plan, night, city, unplayed)
    }
  }
}

proof fn meeting_is_real<C: Cell + Plain>(
  starting: Layer<C>,
  finishing: Layer<C>,
  plan: Tour,
  night: Night,
  city: Item,
  unplayed: Subset,
) {
  spec size = plan.cities.size
  spec concert = starting.played
  spec cents = starting.through(finishing, unplayed, city)

  require is_starting(starting, plan, night),
    is_finishing(finishing, plan, night),
    finishing.played == size - 1 - concert
  require starting.could_leave(unplayed), cents < C.unreachable().number()

  claim has_tour_through(plan, concert, night, city, cents)

  (played, later) = (subsets.first_items(size) ^ unplayed, unplayed ^ subsets.only(city))
  (before, after) = (starting.at(played, city), finishing.at(later, city))
  subsets.complement(unplayed, size)
  subsets.one_fewer(unplayed, city, size)
  prove is_real_beginning(starting, plan, night, played, city)
    and is_real_ending(finishing, plan, night, later, city)
  prove has_beginning(plan, concert, night, city, played, before)
    and has_ending(plan, concert, night, city, later, after)
  prove every beginning: Rival {
    every ending: Rival {
      if is_beginning(beginning, plan, concert, night, city, played, before)
          and is_ending(ending, plan, concert, night, city, later, after) {
        has_tour_through(plan, concert, night, city, cents)
      }
    }
  } by {
    halves_join(beginning, ending, plan, concert, night, city, unplayed, before, after)
  }
}

spec fn are_distinct(listed: [Constraint]) -> Bool {
  listed.all_distinct(booking => (booking.date, booking.city))
}

// The booking is listed, with this total or a lower one.
spec fn promises(listed: [Constraint], date: Int, city: Int, cents: Int) -> Bool {
  any booking in listed {
    booking.date == date and booking.city == city and booking.total_without.units <= cents
  }
}

spec fn keeps_promises(listed: [Constraint], before: [Constraint]) -> Bool {
  before.size <= listed.size and every at, booking in before {
    listed[at].date == booking.date
      and listed[at].city == booking.city
      and listed[at].total_without <= booking.total_without
  }
}

// The first `count` cities' bookings have been added, if their totals are below `best`.
spec fn are_added(
  listed: [Constraint],
  before: [Constraint],
  plan: Tour,
  best: Int,
  date: Int,
  totals: [Int?],
  count: Int,
) -> Bool {
  are_distinct(listed)
    and keeps_promises(listed, before)
    and (every city, total in totals {
      if city < count and total is some(cents) and cents < best {
        rivals.is_free(plan, city, date) or promises(listed, date, city, cents)
      }
    })
    and every booking in listed {
      before.has(booking)
        or (booking.date == date
          and not rivals.is_free(plan, booking.city, date)
          and 0 <= booking.city < totals.size
          and totals[booking.city] == booking.total_without.units
          and booking.total_without.units < best)
    }
}

// `done` has the nights of this concert that have been priced too.
spec fn are_listed_before(
  listed: [Constraint],
  plan: Tour,
  best: Int,
  concert: Int,
  done: [Night],
) -> Bool {
  opaque

  (every rival: Rival {
    if rival.is_possible(plan)
        and rival.total(plan) < best
        and clashes_before(rival, concert, done) {
      promises(listed, rival.date(rival.clash), rival.city(rival.clash), rival.total(plan))
    }
  })
    and (every booking in listed {
      booking.total_without.units < best and answers.can_be_had(plan, booking)
    })
    and are_distinct(listed)
}

spec fn clashes_before(rival: Rival, concert: Int, done: [Night]) -> Bool {
  0 <= rival.clash < concert or (rival.clash == concert and done.has(rival.night(concert)))
}

proof fn night_is_priced(
  listed: [Constraint],
  before: [Constraint],
  plan: Tour,
  best: Int,
  concert: Int,
  choices: [Night],
  pick: Int,
  totals: [Int?],
) {
  require 0 <= pick < choices.size, 0 <= concert < plan.cities.size, totals.size == plan.cities.size
  require are_listed_before(before, plan, best, concert, choices[..pick])
  require every city, total in totals { is_least_with(total, plan, concert, choices[pick], city) }
  require are_added(listed, before, plan, best, choices[pick].date, totals, totals.size)
  claim are_listed_before(listed, plan, best, concert, choices[..pick + 1])
}

proof fn concert_is_priced(
  listed: [Constraint],
  plan: Tour,
  best: Int,
  concert: Int,
  choices: [List<Night>],
) {
  require nights.are_choices(choices, plan), 0 <= concert < plan.cities.size
  require are_listed_before(listed, plan, best, concert, choices[concert])
  claim are_listed_before(listed, plan, best, concert + 1, [])

  prove every rival: Rival {
    if rival.is_possible(plan) { choices[concert].has(rival.night(concert)) }
  } by {
    rivals.night_is_listed(choices[concert], plan, rival, concert)
  }
}

proof fn all_are_listed(in_order: [Constraint], listed: [Constraint], plan: Tour, best: Int) {
  require are_listed_before(listed, plan, best, plan.cities.size, []),
    is_permutation(in_order, listed)
  claim answers.are_constraints(plan, best, in_order)
}
