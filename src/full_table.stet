// Finds the cheapest order for a tour by the Held-Karp method, with a cell for every subset.
//
// The table is built from the last concert back to the first, so that it gives the cost of
// finishing the tour from any point. The order is then read off from the first concert on, by one
// thread, which is the only place where a tie is broken.
//
// A second table, built from the first concert on, meets the first at each concert. That gives the
// cost of the best tour with any city on any date, and so the worth of every booking at once.
import ./cell { Cell, Narrow, Wide }
import ./itinerary { Itinerary, Priced }
import ./layer { Fares, Layer }
import ./subsets
import ./tour { City, Constraint, Money, Tour }

// A range of this many rows is enough work to hand to a thread, and small enough to keep them all
// busy.
const default_rows_per_range = 2048

pub fn cheapest(plan: Tour, rows_per_range: Int = default_rows_per_range) -> Itinerary? {
  if fits_narrow_cells(plan) {
    read_itinerary(plan, finishing_layers<Narrow>(plan, rows_per_range))
  } else {
    read_itinerary(plan, finishing_layers<Wide>(plan, rows_per_range))
  }
}

pub fn solve(plan: Tour, rows_per_range: Int = default_rows_per_range) -> Priced {
  claim if result.best is some(found) { found.keeps_rules(plan) }

  if fits_narrow_cells(plan) {
    solve_in<Narrow>(plan, rows_per_range)
  } else {
    solve_in<Wide>(plan, rows_per_range)
  }
}

// Returns the size of the finishing layers, which is nearly all the memory that `solve` needs. They
// have a cell for each city and each subset of the others.
pub fn table_bytes(plan: Tour) -> Size {
  bytes_per_cell = if fits_narrow_cells(plan) { 4 } else { 8 }
  (plan.cities.size << (plan.cities.size - 1)) * bytes_per_cell
}

// Returns true if no total can be mistaken for an unreachable narrow cell, even if it takes the
// dearest journey every time.
fn fits_narrow_cells(plan: Tour) -> Bool {
  legs = plan.cities.size - 1
  plan.journeys.all(
    row => row.all(choices => choices.all(journey => journey.cost.units * legs < cell.narrow_limit))
  )
}

fn solve_in<C: Cell + Plain>(plan: Tour, rows_per_range: Int) -> Priced {
  finishing = finishing_layers<C>(plan, rows_per_range)
  best = read_itinerary(plan, finishing)
  best_cents = best.map(found => found.total.units)
  Priced { best, constraints: find_constraints(plan, take finishing, best_cents, rows_per_range) }
}

// Layer i has the cost of going from a city to the last i concerts, for each subset that plays
// them.
fn finishing_layers<C: Cell + Plain>(plan: Tour, rows_per_range: Int) -> List<Layer<C>> {
  size = plan.cities.size
  var layers: List<Layer<C>> = [Layer<C>.first(size)]
  for played in 0..size - 1 {
    concert = size - 1 - played
    step = fares<C>(plan, concert, (city, earlier) => leg_cents(plan, concert - 1, earlier, city))
    layers.push(layers[played].next(step, rows_per_range))
  }

  layers
}

// Returns the fares for a step that plays this concert. A city whose hall is booked leads nowhere.
fn fares<C: Cell + Plain>(plan: Tour, concert: Int, cents: fn(City, City) -> Int?) -> Fares<C> {
  var step = [[C.unreachable(); tour.max_cities]; tour.max_cities]
  for city in 0..plan.cities.size {
    if not plan.is_free(city, concert) { continue }
    for other in 0..plan.cities.size {
      if cents(city, other) is some(fare) { step[city][other] = C.of_cents(fare) }
    }
  }

  step
}

fn leg_cents(plan: Tour, concert: Int, from: City, to: City) -> Int? {
  plan.journey_after(concert, from, to).map(journey => journey.cost.units)
}

// One way to fill the next concert, and the least that the tour costs from the concert before it.
data Choice { city: City, cents: Int }

// Returns the cheapest itinerary, or none if the tour is impossible. Of those that tie, it's the
// one that has the lower city at the first concert where they differ.
fn read_itinerary<C: Cell + Plain>(plan: Tour, finishing: [Layer<C>]) -> Itinerary? {
  claim if result is some(found) { found.keeps_rules(plan) }

  opening = try best_choice(plan, finishing, [])
  var order: List<City> = [opening.city]
  while order.size < plan.cities.size {
    choice = best_choice(plan, finishing, order) else panic("the table has a way to finish")
    order.push(choice.city)
  }

  found = Itinerary.of(plan, order) else panic("the table's order keeps the rules")
  if found.total.units != opening.cents { panic("the journeys add up to the table's minimum") }
  found
}

// Returns the lowest of the cities that can follow `order` most cheaply.
fn best_choice<C: Cell + Plain>(plan: Tour, finishing: [Layer<C>], order: [City]) -> Choice? {
  concert = order.size
  var unplayed = subsets.first_items(plan.cities.size)
  for city in order { unplayed ^= u32(1) << city }

  var choices = List<Choice>()
  subsets.each_member(unplayed, (_, city) => {
    if not plan.is_free(city, concert) { return }
    later = unplayed ^ (u32(1) << city)
    onward = finishing[later.count_ones()].cents(later, city) else return
    arrival = if order.last() is some(from) { leg_cents(plan, concert - 1, from, city) } else { 0 }
    if arrival is some(cents) { choices.push(Choice { city, cents: cents + onward }) }
  })

  choices.min_by(choice => (choice.cents, choice.city))
}

// Only the latest layer from the start is kept, and each finishing layer is dropped once it's met.
fn find_constraints<C: Cell + Plain>(
  plan: Tour,
  take finishing: List<Layer<C>>,
  best_cents: Int?,
  rows_per_range: Int,
) -> List<Constraint> {
  size = plan.cities.size
  var constraints = List<Constraint>(), starting = Layer<C>.first(size)
  for concert in 0..size {
    opposite = finishing.pop() else panic("there's a layer for each concert")
    var cheapest_free: Int? = none
    for city, through in starting.meet(opposite, rows_per_range) {
      cents = through else continue
      if plan.is_free(city, concert) {
        cheapest_free = min(cents, cheapest_free else cents)
      } else if not (best_cents is some(limit) and cents >= limit) {
        constraints.push(Constraint { city, concert, total_without: Money.units(cents) })
      }
    }

    if cheapest_free != best_cents { panic("the tables from both ends agree on the minimum") }
    if concert + 1 < size {
      step = fares<C>(plan, concert, (city, later) => leg_cents(plan, concert, city, later))
      starting = starting.next(step, rows_per_range)
    }
  }

  constraints.sorted_by(found => (found.total_without, found.concert, found.city))
}
