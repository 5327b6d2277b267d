// Finds the cheapest order for a tour by the Held-Karp method, with a cell for every subset.
//
// The table is built from the last concert back to the first, so that it gives the cost of
// finishing the tour from any point. The order is then read off from the first concert on, by one
// thread, which is the only place where a tie is broken.
//
// A second table, built from the first concert on, meets the first at each concert. That gives the
// cost of the best tour with any city on any date, and so the worth of every booking at once.
part proofs/full_table, proofs/meeting

import ./answers { begins, wins_tie }
import ./cell { Cell, Narrow, Wide }
import ./fares { no_way }
import ./itinerary { Itinerary, Priced }
import ./layer { Fares, Layer }
import ./rivals { Rival, no_clash }
import ./subsets { Item, Subset, max_items }
import ./tour { City, Constraint, Money, Stop, Tour }

// A range of this many rows is enough work to hand to a thread, and small enough to keep them all
// busy.
const default_rows_per_range = 2048

pub fn cheapest(plan: Tour, rows_per_range: Int = default_rows_per_range) -> Itinerary? {
  claim itinerary.is_best(plan, result)

  if fits_narrow_cells(plan) {
    read_itinerary(plan, finishing_layers<Narrow>(plan, rows_per_range))
  } else {
    read_itinerary(plan, finishing_layers<Wide>(plan, rows_per_range))
  }
}

pub fn solve(plan: Tour, rows_per_range: Int = default_rows_per_range) -> Priced {
  claim itinerary.is_priced(plan, result.best, result.constraints)

  if fits_narrow_cells(plan) {
    solve_in<Narrow>(plan, rows_per_range)
  } else {
    solve_in<Wide>(plan, rows_per_range)
  }
}

// A search also holds a starting layer, and pages that it has freed. Past this much, they fit in
// the share of memory that the runtime keeps back. slow/peak_memory.py measures that.
const max_working_bytes = 16 << 20

// Returns true if a search would stay within `room` bytes.
pub fn fits(plan: Tour, room: Int) -> Bool {
  layers = table_bytes(plan)
  layers + min(layers / 2, max_working_bytes) <= room
}

// Returns the size of the finishing layers, which have a cell for each city and each subset of the
// others.
fn table_bytes(plan: Tour) -> Size {
  bytes_per_cell = if fits_narrow_cells(plan) { 4 } else { 8 }
  (plan.cities.size << (plan.cities.size - 1)) * bytes_per_cell
}

// Returns true if no total can be mistaken for an unreachable narrow cell, even if it takes the
// dearest journey that fits every time.
fn fits_narrow_cells(plan: Tour) -> Bool {
  claim has_room(
    plan,
    if result { Narrow.unreachable().number() } else { Wide.unreachable().number() },
  ) by {
    journeys_leave_room(plan, Wide.unreachable().number())
  }

  fares.Fares.of(plan).max_total() < cell.narrow_limit
}

fn solve_in<C: Cell + Plain>(plan: Tour, rows_per_range: Int) -> Priced {
  proved require has_room(plan, C.unreachable().number())
  claim itinerary.is_priced(plan, result.best, result.constraints)

  finishing = finishing_layers<C>(plan, rows_per_range)
  best = read_itinerary(plan, finishing)
  best_cents = best.map(found => found.total.units)
  Priced { best, constraints: find_constraints(plan, take finishing, best_cents, rows_per_range) }
}

// Layer i has the cost of going from a city to the last i concerts, for each subset that plays
// them.
fn finishing_layers<C: Cell + Plain>(plan: Tour, rows_per_range: Int) -> List<Layer<C>> {
  claim result.size == plan.cities.size and are_finishing(result, plan)

  size = plan.cities.size
  var layers: List<Layer<C>> = [Layer<C>.first(size)]
  proof nothing_is_left(layers[0], plan)
  for played in 0..size - 1 {
    invariant layers.size == played + 1 and are_finishing(layers, plan)

    concert = size - 1 - played
    step = step_fares<C>(plan, concert, is_backward: true)
    next = layers[played].next(step, rows_per_range)
    proof finishing_goes_on(next, layers[played], step, plan)
    layers.push(next)
  }

  layers
}

// Returns the fares for a step that plays this concert. A city whose hall is booked leads nowhere.
fn step_fares<C: Cell + Plain>(plan: Tour, concert: Int, is_backward: Bool) -> Fares<C> {
  claim are_fares(result, plan, concert, is_backward)

  var step = [[C.unreachable(); max_items]; max_items]
  for city in 0..plan.cities.size {
    var row = [C.unreachable(); max_items]
    for other in 0..plan.cities.size {
      invariant is_row(row, plan, concert, is_backward, city, other)

      cents = if is_backward {
        leg_cents(plan, concert - 1, other, city)
      } else {
        leg_cents(plan, concert, city, other)
      }

      row[other] = if plan.is_free(city, concert) and cents is some(fare) {
        C.of_cents(fare)
      } else {
        C.unreachable()
      }
    }

    step[city] = row
  }

  step
}

fn leg_cents(plan: Tour, concert: Int, from: City, to: City) -> Int? {
  claim (result else no_way) == rivals.fare(plan, concert, from, to) and result != no_way

  plan.journey_between(Stop { date: concert, city: from }, Stop { date: concert + 1, city: to })
    .map(journey => journey.cost.units)
}

// One way to fill the next concert, and the least that the tour costs from the concert before it,
// and `onward` from this one.
data Choice { city: Item, cents: Int, onward: Int }

// Returns the cheapest itinerary, or none if the tour is impossible. Of those that tie, it's the
// one that has the lower city at the first concert where they differ.
fn read_itinerary<C: Cell + Plain>(plan: Tour, finishing: [Layer<C>]) -> Itinerary? {
  proved require are_finishing(finishing, plan), has_room(plan, C.unreachable().number())
  claim itinerary.is_best(plan, result)

  var unplayed = subsets.first_items(plan.cities.size), order = List<Stop>()
  opening = best_choice(plan, finishing, 0, 0, unplayed)
  minimum = (try opening).cents
  var left = minimum, last: Item = 0
  for concert in 0..plan.cities.size {
    // No tour that ties is ahead of the order so far.
    invariant order.size == concert and is_read(plan, minimum, order, last, unplayed, left)

    choice = best_choice(plan, finishing, concert, last, unplayed)
      else panic("the table has a way to finish")
    if choice.cents != left { panic("each layer agrees with the one before") }
    proof reading_goes_on(plan, minimum, order, last, unplayed, choice)
    order.push(Stop { date: concert, city: choice.city })
    unplayed ^= subsets.only(choice.city)
    (last, left) = (choice.city, choice.onward)
  }

  found = Itinerary.of(plan, order) else panic("the table's order keeps the rules")
  if found.total.units != minimum { panic("the journeys add up to the table's minimum") }
  found
}

// Returns the lowest of the cities that can play a concert most cheaply. `last` played the one
// before, if there was one.
fn best_choice<C: Cell + Plain>(
  plan: Tour,
  finishing: [Layer<C>],
  concert: Int,
  last: Item,
  unplayed: Subset,
) -> Choice? {
  proved require are_finishing(finishing, plan), has_room(plan, C.unreachable().number())
  claim is_best_choice(result, plan, concert, last, unplayed)

  var best: Choice? = none
  for city in 0..plan.cities.size {
    invariant if best is some(choice) { choice.city < city and choice.adds_up(plan, concert, last) }
    invariant every rival: Rival {
      if is_level(rival, plan, concert, last, unplayed) and rival.city(concert) < city {
        beats(best, rival, plan, concert)
      }
    }

    choice = choice_of(plan, finishing, concert, last, unplayed, city) else continue
    if not (best is some(earlier) and earlier.cents <= choice.cents) { best = choice }
  }

  prove every rival: Rival {
    if is_level(rival, plan, concert, last, unplayed) { rival.city(concert) < plan.cities.size }
  }

  best
}

fn choice_of<C: Cell + Plain>(
  plan: Tour,
  finishing: [Layer<C>],
  concert: Int,
  last: Item,
  unplayed: Subset,
  city: Item,
) -> Choice? {
  proved require are_finishing(finishing, plan), has_room(plan, C.unreachable().number())
  claim if result is some(choice) { choice.city == city and choice.adds_up(plan, concert, last) }
  claim every rival: Rival {
    if is_level(rival, plan, concert, last, unplayed) and rival.city(concert) == city {
      beats(result, rival, plan, concert)
    }
  } by {
    level_rival_can_go_on(rival, plan, finishing, concert, last, unplayed)
  }

  if not subsets.has(unplayed, city) or not plan.is_free(city, concert) { return none }
  onward = try finishing[plan.cities.size - 1 - concert].cents(unplayed ^ subsets.only(city), city)
  arrival = if concert == 0 { 0 } else { try leg_cents(plan, concert - 1, last, city) }
  Choice { city, cents: arrival + onward, onward }
}

// Only the latest layer from the start is kept, and each finishing layer is dropped once it's met.
fn find_constraints<C: Cell + Plain>(
  plan: Tour,
  take finishing: List<Layer<C>>,
  best_cents: Int?,
  rows_per_range: Int,
) -> List<Constraint> {
  proved require finishing.size == plan.cities.size,
    are_finishing(finishing, plan),
    has_room(plan, C.unreachable().number())
  claim answers.are_constraints(plan, best_cents else no_way, result)
  claim answers.are_in_order(result)

  size = plan.cities.size
  var constraints = List<Constraint>(), starting = Layer<C>.first(size)
  proof nothing_is_played(starting, plan)
  for concert in 0..size {
    // The bookings of the earlier concerts are all priced.
    invariant are_listed_before(constraints, plan, best_cents else no_way, concert, 0)

    opposite = finishing.pop() else panic("there's a layer for each concert")
    totals = starting.meet(opposite, rows_per_range)
    prove every city, total in totals { is_least_with(total, plan, concert, city) } by {
      layers_meet(starting, opposite, plan, city, total)
    }

    add_constraints(edit constraints, plan, best_cents, concert, totals)
    if concert + 1 < size {
      step = step_fares<C>(plan, concert, is_backward: false)
      next = starting.next(step, rows_per_range)
      proof starting_goes_on(next, starting, step, plan)
      starting = next
    }
  }

  spec listed = constraints
  in_order = constraints.sorted_by(found => (found.total_without, found.date, found.city))
  proof all_are_listed(in_order, listed, plan, best_cents else no_way)
  in_order
}

// `totals` has the least that a tour costs with each city at this concert, booked or not.
fn add_constraints(
  edit constraints: List<Constraint>,
  plan: Tour,
  best_cents: Int?,
  concert: Size,
  totals: [Int?],
) {
  spec best = best_cents else no_way
  proved require totals.size == plan.cities.size,
    concert < plan.cities.size,
    are_listed_before(constraints, plan, best, concert, 0)
  proved require every city, total in totals { is_least_with(total, plan, concert, city) }
  claim are_listed_before(constraints, plan, best, concert + 1, 0)

  var cheapest_free: Int? = none
  for city, total in totals {
    invariant are_listed_before(constraints, plan, best, concert, city)

    if total is some(cents) {
      if plan.is_free(city, concert) {
        cheapest_free = min(cents, cheapest_free else cents)
      } else if cents < (best_cents else no_way) {
        constraints.push(Constraint { city, date: concert, total_without: Money.units(cents) })
      }
    }
  }

  if cheapest_free != best_cents { panic("the tables from both ends agree on the minimum") }
}
