// Finds the cheapest order for a tour by the Held-Karp method, with a cell for every subset.
//
// The table is built from the last concert back to the first, so that it gives the cost of
// finishing the tour from any point. The order is then read off from the first concert on, by one
// thread, which is the only place where a tie is broken.
//
// A second table, built from the first concert on, meets the first at each concert. That gives the
// cost of the best tour with any city on any date, and so the worth of every booking at once.
//
// Each concert has a layer for each night on which it could be played.
part proofs/full_table, proofs/meeting, proofs/steps

import ./answers { begins, wins_tie }
import ./cell { Cell, Narrow, Wide }
import ./fares { Fares, no_way }
import ./itinerary { Itinerary, Priced }
import ./layer { Layer, StepCosts }
import ./nights { Night }
import ./rivals { Rival, no_clash }
import ./subsets { Item, Subset, max_items }
import ./tour { City, Constraint, Money, Stop, Tour }

// A range of this many rows is enough work to hand to a thread, and small enough to keep them all
// busy.
const default_rows_per_range = 2048

pub fn cheapest(plan: Tour, rows_per_range: Int = default_rows_per_range) -> Itinerary? {
  claim itinerary.is_best(plan, result)

  if fits_narrow_cells(plan) {
    read_itinerary(plan, finishing_layers<Narrow>(plan, rows_per_range))
  } else {
    read_itinerary(plan, finishing_layers<Wide>(plan, rows_per_range))
  }
}

pub fn solve(plan: Tour, rows_per_range: Int = default_rows_per_range) -> Priced {
  claim itinerary.is_priced(plan, result.best, result.constraints)

  if fits_narrow_cells(plan) {
    solve_in<Narrow>(plan, rows_per_range)
  } else {
    solve_in<Wide>(plan, rows_per_range)
  }
}

// A search also holds a starting layer, and pages that it has freed. Past this much, they fit in
// the share of memory that the runtime keeps back. slow/peak_memory.py measures that.
const max_working_bytes = 16 << 20

// Returns true if a search would stay within `room` bytes.
pub fn fits(plan: Tour, room: Int) -> Bool {
  (layers, extra) = table_bytes(plan)
  layers + extra + min(layers / 2, max_working_bytes) <= room
}

// Returns the size of the finishing layers, which have a cell for each night, each city and each
// subset of the others. It also returns the most that a choice of nights adds to one concert's
// starting layers.
fn table_bytes(plan: Tour) -> (Int, Int) {
  bytes_per_cell = if fits_narrow_cells(plan) { 4 } else { 8 }
  size = plan.cities.size
  var layers = 0, extra = 0
  for concert, choices in nights.by_concert(plan) {
    bytes = size * subsets.choose(size - 1, concert) * bytes_per_cell
    layers += choices.size * bytes
    extra = max(extra, (choices.size - 1) * bytes)
  }

  (layers, extra)
}

// Returns true if no total can be mistaken for an unreachable narrow cell, even if it takes the
// dearest journey that fits every time.
fn fits_narrow_cells(plan: Tour) -> Bool {
  claim has_room(
    plan,
    if result { Narrow.unreachable().number() } else { Wide.unreachable().number() },
  ) by {
    journeys_leave_room(plan, Wide.unreachable().number())
  }

  Fares.of(plan).max_total() < cell.narrow_limit
}

fn solve_in<C: Cell + Plain>(plan: Tour, rows_per_range: Int) -> Priced {
  proved require has_room(plan, C.unreachable().number())
  claim itinerary.is_priced(plan, result.best, result.constraints)

  finishing = finishing_layers<C>(plan, rows_per_range)
  best = read_itinerary(plan, finishing)
  best_cents = best.map(found => found.total.units)
  Priced { best, constraints: find_constraints(plan, take finishing, best_cents, rows_per_range) }
}

// `choices` has each concert's nights. `layers[i]` has the cost of going from a city to the last i
// concerts, for each subset that plays them, by the position of that city's night in its choices.
data Finishing<C> { choices: List<List<Night>>, layers: List<List<Layer<C>>> }

fn finishing_layers<C: Cell + Plain>(plan: Tour, rows_per_range: Int) -> Finishing<C> {
  claim result.is_for(plan)

  size = plan.cities.size
  choices = nights.by_concert(plan)
  first = Layer<C>.first(size)
  prove every night in choices[size - 1] { is_finishing(first, plan, night) } by {
    nothing_is_left(first, plan, night)
  }

  var layers: List<List<Layer<C>>> = [List.filled(choices[size - 1].size, first)]
  for played in 0..size - 1 {
    invariant layers.size == played + 1 and are_finishing(layers, choices, plan)

    concert = size - 1 - played
    step = Step { plan, concert, nights: choices[concert], is_backward: true }
    next = step.next_layers(layers[played], choices[concert - 1], rows_per_range)
    proof finishing_goes_on(next, layers[played], step, choices[concert - 1])
    layers.push(next)
  }

  Finishing { choices, layers }
}

// Playing a concert on one of its `nights`, and traveling to the next, or from the one before.
data Step { plan: read Tour, concert: Item, nights: [Night], is_backward: Bool }

// Returns a layer for each night of the concert that the step leads to.
fn Step.next_layers<C: Cell + Plain>(
  self,
  layers: [Layer<C>],
  targets: [Night],
  rows_per_range: Int,
) -> List<Layer<C>> {
  proved require @starts_from(layers)
  claim @makes(result, layers, targets)

  targets.map(target => @next_layer(layers, target, rows_per_range))
}

fn Step.next_layer<C: Cell + Plain>(
  self,
  layers: [Layer<C>],
  target: Night,
  rows_per_range: Int,
) -> Layer<C> {
  proved require @starts_from(layers)
  claim @is_least(result, layers, target, @nights.size)

  var least: Layer<C>? = none
  for pick, night in @nights {
    // Each cell is the least over the nights so far.
    invariant match least {
      some(cells) => @is_least(cells, layers, target, pick)
      none => every earlier in 0..pick { not @may_link(@nights[earlier], target) }
    }

    if not @links(night, target) {
      proof if least is some(cells) { night_is_skipped(self, cells, layers, target, pick) }
      continue
    }

    costs = @costs<C>(night, target)
    var next = layers[pick].next(costs, rows_per_range)
    spec alone = next
    if least is some(earlier) { next.lower_to(earlier, rows_per_range) }
    proof night_is_added(self, next, least, alone, costs, layers, target, pick)
    least = next
  }

  least else panic("each night is in some schedule")
}

fn Step.links(self, night: Night, target: Night) -> Bool {
  claim result == @may_link(night, target)

  if @is_backward {
    target.leads_to(@plan, @concert - 1, night)
  } else {
    night.leads_to(@plan, @concert, target)
  }
}

// A city whose hall is booked on `night` leads nowhere.
fn Step.costs<C: Cell + Plain>(self, night: Night, target: Night) -> StepCosts<C> {
  claim @are_costs(result, night, target)

  var costs = [[C.unreachable(); max_items]; max_items]
  for city in 0..@plan.cities.size {
    var row = [C.unreachable(); max_items]
    for other in 0..@plan.cities.size {
      invariant @is_row(row, night, target, city, other)

      cents = if @is_backward {
        leg_cents(@plan, @concert - 1, target, night, other, city)
      } else {
        leg_cents(@plan, @concert, night, target, city, other)
      }

      row[other] = if @plan.is_free(city, night.date) and cents is some(fare) {
        C.of_cents(fare)
      } else {
        C.unreachable()
      }
    }

    costs[city] = row
  }

  costs
}

fn leg_cents(plan: Tour, concert: Int, night: Night, next: Night, from: City, to: City) -> Int? {
  claim (result else no_way) == rivals.fare(plan, concert, night, next, from, to)
    and result != no_way

  if not night.leads_to(plan, concert, next) { return none }
  if not subsets.has(plan.hosts_on(night.date), from) { return none }
  if not subsets.has(plan.hosts_on(next.date), to) { return none }
  (start, end) = (Stop { date: night.date, city: from }, Stop { date: next.date, city: to })
  plan.journey_between(start, end).map(journey => journey.cost.units)
}

// One way to fill the next concert, and the least that the tour costs from the concert before it,
// and `onward` from this one.
data Choice { night: Night, city: Item, cents: Int, onward: Int }

// How far an order has been read. `last` was the choice for the concert before, if there was one.
data Progress { concert: Int, last: Choice?, unplayed: Subset }

// Returns the cheapest itinerary, or none if the tour is impossible. Of those that tie, it's the
// one that has the earlier date, or else the lower city, at the first concert where they differ.
fn read_itinerary<C: Cell + Plain>(plan: Tour, finishing: Finishing<C>) -> Itinerary? {
  proved require finishing.is_for(plan), has_room(plan, C.unreachable().number())
  claim itinerary.is_best(plan, result)

  var progress = Progress {
    concert: 0,
    last: none,
    unplayed: subsets.first_items(plan.cities.size),
  }

  opening = best_choice(plan, finishing, progress)
  minimum = (try opening).cents
  var left = minimum, order = List<Stop>()
  for concert in 0..plan.cities.size {
    // No tour that ties is ahead of the order so far.
    invariant order.size == concert == progress.concert
      and is_read(plan, minimum, order, progress, left)

    choice = best_choice(plan, finishing, progress) else panic("the table has a way to finish")
    if choice.cents != left { panic("each layer agrees with the one before") }
    unplayed = progress.unplayed ^ subsets.only(choice.city)
    next = Progress { concert: concert + 1, last: choice, unplayed }
    proof reading_goes_on(plan, minimum, order, progress, choice, next)
    order.push(Stop { date: choice.night.date, city: choice.city })
    (progress, left) = (next, choice.onward)
  }

  Itinerary.checked(plan, order, minimum)
}

// Returns the earliest of the cheapest ways to play the next concert.
fn best_choice<C: Cell + Plain>(
  plan: Tour,
  finishing: Finishing<C>,
  progress: Progress,
) -> Choice? {
  proved require finishing.is_for(plan), has_room(plan, C.unreachable().number())
  proved require 0 <= progress.concert < plan.cities.size,
    (progress.last is none) == (progress.concert == 0)
  claim is_best_choice(result, plan, progress)

  choices = finishing.choices[progress.concert]
  layers = finishing.layers[plan.cities.size - 1 - progress.concert]
  var best: Choice? = none
  for pick, night in choices {
    invariant every rival: Rival {
      every done in 0..pick {
        if is_level(rival, plan, progress) and rival.night(progress.concert) == choices[done] {
          beats(best, rival, plan, progress.concert)
        }
      }
    }

    choice = best_city(plan, layers[pick], progress, night) else continue
    if not (best is some(earlier) and earlier.rank() <= choice.rank()) { best = choice }
  }

  prove every rival: Rival {
    if is_level(rival, plan, progress) { beats(best, rival, plan, progress.concert) }
  } by {
    rivals.night_is_listed(choices, plan, rival, progress.concert)
  }

  best
}

fn Choice.rank(self) -> (Int, Int, Int) { (@cents, @night.date, @city) }

// Returns the lowest of the cities that can play the next concert most cheaply on `night`.
fn best_city<C: Cell + Plain>(
  plan: Tour,
  cells: Layer<C>,
  progress: Progress,
  night: Night,
) -> Choice? {
  proved require can_read(cells, plan, progress, night)
  claim if result is some(choice) { choice.adds_up(plan, progress) }
  claim every rival: Rival {
    if is_level(rival, plan, progress) and rival.night(progress.concert) == night {
      beats(result, rival, plan, progress.concert)
    }
  }

  var best: Choice? = none
  for city in 0..plan.cities.size {
    invariant if best is some(choice) {
      choice.night == night and choice.city < city and choice.adds_up(plan, progress)
    }

    invariant every rival: Rival {
      if is_level(rival, plan, progress)
          and rival.night(progress.concert) == night
          and rival.city(progress.concert) < city {
        beats(best, rival, plan, progress.concert)
      }
    }

    choice = choice_of(plan, cells, progress, night, city) else continue
    if not (best is some(earlier) and earlier.cents <= choice.cents) { best = choice }
  }

  best
}

fn choice_of<C: Cell + Plain>(
  plan: Tour,
  cells: Layer<C>,
  progress: Progress,
  night: Night,
  city: Item,
) -> Choice? {
  proved require can_read(cells, plan, progress, night)
  claim if result is some(choice) {
    choice.night == night and choice.city == city and choice.adds_up(plan, progress)
  }

  claim every rival: Rival {
    if is_level(rival, plan, progress)
        and rival.night(progress.concert) == night
        and rival.city(progress.concert) == city {
      beats(result, rival, plan, progress.concert)
    }
  } by {
    level_rival_can_go_on(rival, plan, cells, progress)
  }

  if not subsets.has(progress.unplayed, city) or not plan.is_free(city, night.date) { return none }
  onward = try cells.cents(progress.unplayed ^ subsets.only(city), city)
  arrival = match progress.last {
    none => 0
    some(last) => try leg_cents(plan, progress.concert - 1, last.night, night, last.city, city)
  }

  Choice { night, city, cents: arrival + onward, onward }
}

// Only the latest layers from the start are kept, and finishing layers are dropped once they're
// met.
fn find_constraints<C: Cell + Plain>(
  plan: Tour,
  take finishing: Finishing<C>,
  best_cents: Int?,
  rows_per_range: Int,
) -> List<Constraint> {
  proved require finishing.is_for(plan), has_room(plan, C.unreachable().number())
  claim answers.are_constraints(plan, best_cents else no_way, result)
  claim answers.are_in_order(result)

  size = plan.cities.size
  choices = take finishing.choices
  first = Layer<C>.first(size)
  prove every night in choices[0] { is_starting(first, plan, night) } by {
    nothing_is_played(first, plan, night)
  }

  var unmet = take finishing.layers
  var constraints = List<Constraint>(), starting = List.filled(choices[0].size, first)
  for concert in 0..size {
    // The bookings of the earlier concerts are all priced.
    invariant are_listed_before(constraints, plan, best_cents else no_way, concert, [])
    invariant unmet.size == size - concert and are_finishing(unmet, choices, plan)
    invariant concert == size or are_starting_on(choices[concert], starting, plan, concert)

    opposite = unmet.pop() else panic("there are layers for each concert")
    var cheapest_free = no_way
    for pick, night in choices[concert] {
      invariant are_listed_before(
        constraints,
        plan,
        best_cents else no_way,
        concert,
        choices[concert][..pick],
      )

      totals = starting[pick].meet(opposite[pick], rows_per_range)
      prove every city, total in totals { is_least_with(total, plan, concert, night, city) } by {
        layers_meet(starting[pick], opposite[pick], plan, night, city, total)
      }

      spec before = constraints
      cents = add_constraints(edit constraints, plan, best_cents else no_way, night.date, totals)
      proof night_is_priced(
        constraints,
        before,
        plan,
        best_cents else no_way,
        concert,
        choices[concert],
        pick,
        totals,
      )
      cheapest_free = min(cheapest_free, cents)
    }

    if cheapest_free != (best_cents else no_way) {
      panic("the tables from both ends agree on the minimum")
    }

    proof concert_is_priced(constraints, plan, best_cents else no_way, concert, choices)
    if concert + 1 < size {
      step = Step { plan, concert, nights: choices[concert], is_backward: false }
      next = step.next_layers(starting, choices[concert + 1], rows_per_range)
      proof starting_goes_on(next, starting, step, choices[concert + 1])
      starting = next
    }
  }

  spec listed = constraints
  in_order = constraints.sorted_by(found => (found.total_without, found.date, found.city))
  proof all_are_listed(in_order, listed, plan, best_cents else no_way)
  in_order
}

// `totals` has the least that a tour costs with each city at some concert on this date, booked or
// not. Returns the least for a free hall, or `no_way`.
fn add_constraints(
  edit constraints: List<Constraint>,
  plan: Tour,
  best: Int,
  date: Int,
  totals: [Int?],
) -> Int {
  proved require are_distinct(constraints)
  claim are_added(constraints, old constraints, plan, best, date, totals, totals.size)

  var cheapest_free = no_way
  for city, total in totals {
    cents = total else continue
    if plan.is_free(city, date) {
      cheapest_free = min(cheapest_free, cents)
    } else if cents < best {
      keep_lower(edit constraints, Constraint { date, city, total_without: Money.units(cents) })
    }
  }

  cheapest_free
}

// A booking can be in the way of several concerts, and is listed once.
fn keep_lower(edit constraints: List<Constraint>, found: Constraint) {
  proved require are_distinct(constraints)
  claim are_distinct(constraints)
    and promises(constraints, found.date, found.city, found.total_without.units)
  claim every booking in constraints { booking == found or (old constraints).has(booking) }
  claim keeps_promises(constraints, old constraints)

  match constraints.find_where(listed => listed.date == found.date and listed.city == found.city) {
    none => constraints.push(found)
    some(at) => if found.total_without < constraints[at].total_without { constraints[at] = found }
  }
}
