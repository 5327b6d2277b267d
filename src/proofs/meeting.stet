// Where the tables from both ends meet, they give just what moving each booking would save.
part of full_table

// It plays `played`, and arrives in `city` for a concert, for this much.
spec fn is_beginning(
  beginning: Rival,
  plan: Tour,
  concert: Int,
  city: Item,
  played: Subset,
  cents: Int,
) -> Bool {
  opaque

  beginning.city(concert) == city
    and beginning.plays(0, concert, played)
    and beginning.finds_halls_free(plan, 0, concert)
    and beginning.travels(plan, 0, concert, cents)
}

spec fn has_beginning(plan: Tour, concert: Int, city: Item, played: Subset, cents: Int) -> Bool {
  opaque

  any beginning: Rival { is_beginning(beginning, plan, concert, city, played, cents) }
}

spec fn bounds_beginning<C: Cell + Plain>(cells: Layer<C>, plan: Tour, rival: Rival) -> Bool {
  opaque

  concert = cells.played
  not (rival.is_possible(plan) and rival.moves_before(concert) == 0)
    or cells.at(rival.opening(concert), rival.city(concert)) <= rival.cost_to(plan, concert)
}

spec fn is_real_beginning<C: Cell + Plain>(
  cells: Layer<C>,
  plan: Tour,
  played: Subset,
  city: Item,
) -> Bool {
  opaque

  cents = cells.at(played, city)
  not cells.has_cell(played, city)
    or cents == C.unreachable().number()
    or has_beginning(plan, cells.played, city, played, cents)
}

spec fn is_starting<C: Cell + Plain>(cells: Layer<C>, plan: Tour) -> Bool {
  opaque

  cells.city_count == plan.cities.size
    and (every rival: Rival { bounds_beginning(cells, plan, rival) })
    and every played: Subset {
      every city in 0..max_items { is_real_beginning(cells, plan, played, city) }
    }
}

proof fn nothing_is_played<C: Cell + Plain>(cells: Layer<C>, plan: Tour) {
  require cells.city_count == plan.cities.size, cells.played == 0
  require every played: Subset {
    every city in 0..max_items { cells.at(played, city) == 0 }
  }

  claim is_starting(cells, plan)

  prove every played: Subset {
    every city in 0..max_items { is_real_beginning(cells, plan, played, city) }
  } by {
    prove is_beginning(Rival { order: [city], clash: no_clash }, plan, 0, city, played, 0)
  }
}

spec fn steps_on<C: Cell + Plain>(
  next: Layer<C>,
  cells: Layer<C>,
  step: Fares<C>,
  plan: Tour,
) -> Bool {
  is_starting(cells, plan)
    and next.follows(cells, step)
    and next.city_count == plan.cities.size
    and next.played == cells.played + 1
    and are_fares(step, plan, cells.played, false)
}

proof fn beginning_is_bounded<C: Cell + Plain>(
  next: Layer<C>,
  cells: Layer<C>,
  step: Fares<C>,
  plan: Tour,
  rival: Rival,
) {
  require steps_on(next, cells, step, plan)
  claim bounds_beginning(next, plan, rival)

  (size, concert) = (plan.cities.size, cells.played)
  (played, last, city) = (rival.opening(concert + 1), rival.city(concert), rival.city(concert + 1))
  if rival.is_possible(plan) and rival.moves_before(concert + 1) == 0 {
    rivals.opening_has_a_size(rival, size, concert + 1)
    rivals.opening_grows(rival, size, concert)
    rivals.opening_grows(rival, size, concert + 1)
    prove bounds_beginning(cells, plan, rival)
    prove step[last][city].number() == rival.leg(plan, concert)
    prove cells.is_least(step, played, city, next.at(played, city))
    prove next.at(played, city) <= cells.via(step, played, last, city)
  }
}

proof fn beginning_grows(
  beginning: Rival,
  plan: Tour,
  concert: Int,
  last: Item,
  city: Item,
  played: Subset,
  cents: Int,
) {
  require is_beginning(beginning, plan, concert, last, played ^ subsets.only(last), cents),
    0 <= concert < plan.cities.size - 1
  require subsets.has(played, last),
    rivals.is_free(plan, last, concert),
    rivals.fare(plan, concert, last, city) != no_way
  claim has_beginning(
    plan,
    concert + 1,
    city,
    played,
    cents + rivals.fare(plan, concert, last, city),
  )

  longer = rivals.spliced(beginning, concert + 1, city, beginning, plan.cities.size, no_clash)
  rivals.same_cities_travel_alike(plan, longer, beginning, 0, concert, cents)
  subsets.without_member(played, last)
  prove is_beginning(
    longer,
    plan,
    concert + 1,
    city,
    played,
    cents + rivals.fare(plan, concert, last, city),
  )
}

proof fn beginning_is_real<C: Cell + Plain>(
  next: Layer<C>,
  cells: Layer<C>,
  step: Fares<C>,
  plan: Tour,
  played: Subset,
  city: Item,
) {
  require steps_on(next, cells, step, plan)
  claim is_real_beginning(next, plan, played, city)

  (concert, cents) = (cells.played, next.at(played, city))
  if next.has_cell(played, city) and cents != C.unreachable().number() {
    prove cells.is_least(step, played, city, cents)
    prove every last in 0..max_items {
      if subsets.has(played, last) and cents == cells.via(step, played, last, city) {
        has_beginning(plan, concert + 1, city, played, cents)
      }
    } by {
      rest = played ^ subsets.only(last)
      subsets.one_fewer(played, last, plan.cities.size)
      prove is_real_beginning(cells, plan, rest, last)
      prove every beginning: Rival {
        if is_beginning(beginning, plan, concert, last, rest, cells.at(rest, last)) {
          has_beginning(plan, concert + 1, city, played, cents)
        }
      } by {
        beginning_grows(beginning, plan, concert, last, city, played, cells.at(rest, last))
      }
    }
  }
}

proof fn starting_goes_on<C: Cell + Plain>(
  next: Layer<C>,
  cells: Layer<C>,
  step: Fares<C>,
  plan: Tour,
) {
  require steps_on(next, cells, step, plan)
  claim is_starting(next, plan)

  prove every rival: Rival { bounds_beginning(next, plan, rival) } by {
    beginning_is_bounded(next, cells, step, plan, rival)
  }

  prove every played: Subset {
    every city in 0..max_items { is_real_beginning(next, plan, played, city) }
  } by {
    beginning_is_real(next, cells, step, plan, played, city)
  }
}

// It plays a concert in `city`, and needs no other booking to be moved.
spec fn goes_through(rival: Rival, plan: Tour, concert: Int, city: Int) -> Bool {
  rival.is_possible(plan)
    and rival.city(concert) == city
    and rival.clash == if rivals.is_free(plan, city, concert) { no_clash } else { concert }
}

spec fn has_tour_through(plan: Tour, concert: Int, city: Int, cents: Int) -> Bool {
  opaque

  any rival: Rival {
    goes_through(rival, plan, concert, city) and rival.total(plan) == cents
  }
}

spec fn is_least_with(total: Int?, plan: Tour, concert: Int, city: Int) -> Bool {
  opaque

  (if total is some(cents) { has_tour_through(plan, concert, city, cents) } else { true })
    and every rival: Rival {
      if goes_through(rival, plan, concert, city) {
        total is some(cents) and cents <= rival.total(plan)
      }
    }
}

proof fn halves_join(
  beginning: Rival,
  ending: Rival,
  plan: Tour,
  concert: Int,
  city: Item,
  unplayed: Subset,
  before: Int,
  after: Int,
) {
  spec size = plan.cities.size

  require 0 <= concert < size, subsets.is_within(unplayed, size), subsets.has(unplayed, city)
  require is_beginning(beginning, plan, concert, city, subsets.first_items(size) ^ unplayed, before)
  require is_ending(ending, plan, concert, city, unplayed ^ subsets.only(city), after)

  claim has_tour_through(plan, concert, city, before + after)

  clash = if rivals.is_free(plan, city, concert) { no_clash } else { concert }
  whole = rivals.spliced(beginning, concert, city, ending, size, clash)
  rivals.same_cities_travel_alike(plan, whole, beginning, 0, concert, before)
  rivals.same_cities_travel_alike(plan, whole, ending, concert, size - 1, after)
  prove every at in 0..size {
    whole.city(at) < size
      and subsets.has(unplayed, whole.city(at)) == (at >= concert)
      and (whole.city(at) == city) == (at == concert)
  }

  prove every at in 0..size {
    every earlier in 0..at { whole.city(earlier) != whole.city(at) }
  }

  prove goes_through(whole, plan, concert, city)
}

proof fn layers_meet<C: Cell + Plain>(
  starting: Layer<C>,
  finishing: Layer<C>,
  plan: Tour,
  city: Item,
  total: Int?,
) {
  spec size = plan.cities.size
  spec concert = starting.played

  require is_starting(starting, plan),
    is_finishing(finishing, plan),
    finishing.played == size - 1 - concert
  require has_room(plan, C.unreachable().number()),
    starting.is_least_through(finishing, city, total)

  claim is_least_with(total, plan, concert, city)

  prove every rival: Rival {
    if goes_through(rival, plan, concert, city) {
      total is some(cents) and cents <= rival.total(plan)
    }
  } by {
    rivals.opening_has_a_size(rival, size, concert)
    rivals.closing_shrinks(rival, size, concert)
    subsets.complement(rival.opening(concert), size)
    prove bounds_beginning(starting, plan, rival) and bounds_ending(finishing, plan, rival)
    prove starting.through(finishing, rival.closing(size, concert), city) <= rival.total(plan)
    prove starting.could_leave(rival.closing(size, concert))
  }

  if total is some(cents) {
    prove every unplayed: Subset {
      if starting.could_leave(unplayed) and cents == starting.through(finishing, unplayed, city) {
        has_tour_through(plan, concert, city, cents)
      }
    } by {
      meeting_is_real(starting, finishing, plan, city, unplayed)
    }
  }
}

proof fn meeting_is_real<C: Cell + Plain>(
  starting: Layer<C>,
  finishing: Layer<C>,
  plan: Tour,
  city: Item,
  unplayed: Subset,
) {
  spec size = plan.cities.size
  spec concert = starting.played
  spec cents = starting.through(finishing, unplayed, city)

  require is_starting(starting, plan),
    is_finishing(finishing, plan),
    finishing.played == size - 1 - concert
  require starting.could_leave(unplayed), cents < C.unreachable().number()

  claim has_tour_through(plan, concert, city, cents)

  (played, later) = (subsets.first_items(size) ^ unplayed, unplayed ^ subsets.only(city))
  (before, after) = (starting.at(played, city), finishing.at(later, city))
  subsets.complement(unplayed, size)
  subsets.one_fewer(unplayed, city, size)
  prove is_real_beginning(starting, plan, played, city)
    and is_real_ending(finishing, plan, later, city)
  prove has_beginning(plan, concert, city, played, before)
    and has_ending(plan, concert, city, later, after)
  prove every beginning: Rival {
    every ending: Rival {
      if is_beginning(beginning, plan, concert, city, played, before)
          and is_ending(ending, plan, concert, city, later, after) {
        has_tour_through(plan, concert, city, cents)
      }
    }
  } by {
    halves_join(beginning, ending, plan, concert, city, unplayed, before, after)
  }
}

spec fn are_listed_before(
  listed: [Constraint],
  plan: Tour,
  best: Int,
  concert: Int,
  city: Int,
) -> Bool {
  opaque

  (every rival: Rival {
    if rival.is_possible(plan)
        and rival.clash >= 0
        and rival.total(plan) < best
        and is_before(rival.clash, rival.city(rival.clash), concert, city) {
      any booking in listed {
        answers.is_moved_by(booking, rival) and booking.total_without.units <= rival.total(plan)
      }
    }
  })
    and (every booking in listed {
      booking.total_without.units < best
        and answers.can_be_had(plan, booking)
        and is_before(booking.date, booking.city, concert, city)
    })
    and listed.all_distinct(booking => (booking.date, booking.city))
}

spec fn is_before(concert: Int, city: Int, next_concert: Int, next_city: Int) -> Bool {
  concert < next_concert or (concert == next_concert and city < next_city)
}

proof fn all_are_listed(in_order: [Constraint], listed: [Constraint], plan: Tour, best: Int) {
  require are_listed_before(listed, plan, best, plan.cities.size, 0),
    is_permutation(in_order, listed)
  claim answers.are_constraints(plan, best, in_order)
}
