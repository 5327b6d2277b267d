// The cheapest walks, which are quick to find and never cost more than the cheapest tour.
//
// A walk has a night and a city for each concert, like a tour, but it may skip some cities and
// repeat others. It just can't go straight back to the city that it came from.
import cpu/simd512
import ./fares { Fares }
import ./subsets { Item, Subset, max_items }

// A number for each city, which together fill one or two vectors.
pub type Row = [u16; max_items]

// Sums stop here, so this stands for any larger cost, and for no way at all.
pub const ceiling: u16 = 65_535

// A unit is 2^shift cents.
pub type Shift = Int where 0 <= it < 47

// Returns the finest unit in which `cents` is within the ceiling.
pub fn shift_for(cents: Int) -> Shift { max(cents.bit_width() - 16, 0) }

// This rounds down, so a lower bound in cents is still one in units.
pub inline fn in_units(cents: Int, shift: Shift) -> u16 { u16(min(cents >> shift, Int(ceiling))) }

pub proof fn rounding_loses(a: Int, b: Int, total: Int, shift: Shift) {
  require a >= 0, b >= 0, a + b <= total
  claim (a >> shift) + (b >> shift) <= total >> shift
}

// Units, by the city that's left and then the one that's reached.
pub type Departures = [Row; max_items]

// No departure is more than its fare.
pub spec fn are_departures(kinds: [Departures], fares: Fares, shift: Shift) -> Bool {
  opaque

  kinds.size == fares.prices.size and every kind, units in kinds {
    every from in 0..fares.size {
      every to in 0..max_items { units[from][to] <= fares.prices[kind][from][to] >> shift }
    }
  }
}

// Returns the departures for each kind of leg.
pub simd fn departures(fares: Fares, shift: Shift) -> List<Departures> {
  claim are_departures(result, fares, shift)

  var kinds = List.filled(fares.prices.size, [[ceiling; max_items]; max_items])
  for kind, edit units in kinds {
    prices = fares.prices[kind]
    for from in 0..fares.size {
      for to in 0..max_items { units[from][to] = in_units(prices[from][to], shift) }
    }
  }

  kinds
}

// For each city, the cheapest walk that arrives there for some concert, the city that it comes
// from, and the cheapest that comes from any other.
pub data Arrivals { best: Row, previous: Row, second: Row }

// A bound for the walks that arrive at `to` from one city.
pub spec fn Arrivals.via(self, from: Int, to: Item) -> Int {
  if @previous[to] == from { @best[to] } else { max(@best[to], @second[to]) }
}

// A bound for the walks that arrive at `from`, and may go on to `to`.
pub spec fn Arrivals.onward(self, from: Item, to: Item) -> Int {
  if @previous[from] == to { @second[from] } else { @best[from] }
}

// They're bounds for all the walks in `before` that play `from`, and then travel on.
pub spec fn Arrivals.cover(self, from: Item, before: Arrivals, leg: Departures) -> Bool {
  opaque

  every to in 0..max_items { @via(from, to) <= before.onward(from, to) + leg[from][to] }
}

pub spec fn Arrivals.are_within(self, earlier: Arrivals) -> Bool {
  opaque

  every from in 0..max_items {
    every to in 0..max_items { @via(from, to) <= earlier.via(from, to) }
  }
}

proof fn lower_arrivals_still_cover(
  later: Arrivals,
  earlier: Arrivals,
  from: Item,
  before: Arrivals,
  leg: Departures,
) {
  about later.are_within(earlier), earlier.cover(from, before, leg)
  claim if later.are_within(earlier) and earlier.cover(from, before, leg) {
    later.cover(from, before, leg)
  }
}

const nowhere = [u16(max_items); max_items]

pub inline fn Arrivals.at_start() -> Arrivals {
  Arrivals { best: [0; max_items], previous: nowhere, second: [0; max_items] }
}

pub inline fn Arrivals.unreachable() -> Arrivals {
  Arrivals { best: [ceiling; max_items], previous: nowhere, second: [ceiling; max_items] }
}

// Adds the walks that play the concert before in `from`, and then travel on. It's quicker without
// `may_repeat`, which says that walks from that city on another night may have been added already.
pub inline fn Arrivals.add_from(
  edit self,
  from: Item,
  before: Arrivals,
  leg: Departures,
  may_repeat: Bool = true,
) {
  claim @cover(from, before, leg) and @are_within(old self)

  simd512.enable()
  (best, previous, second) = (before.best[from], before.previous[from], before.second[from])
  for to in 0..max_items {
    units = leg[from][to].saturating_add(if u16(to) == previous { second } else { best })
    runner_up = if may_repeat and @previous[to] == u16(from) {
      ceiling
    } else {
      max(@best[to], units)
    }

    @second[to] = min(@second[to], runner_up)
    @previous[to] = if units < @best[to] { u16(from) } else { @previous[to] }
    @best[to] = min(@best[to], units)
  }
}

pub inline fn Arrivals.add_from_each(
  edit self,
  cities: Subset,
  before: Arrivals,
  leg: Departures,
  may_repeat: Bool = true,
) {
  claim every from in 0..max_items {
    if subsets.has(cities, from) { @cover(from, before, leg) }
  }

  claim @are_within(old self)

  var rest = cities
  while rest != 0 {
    @add_from(rest.trailing_zeros(), before, leg, may_repeat)
    rest &= rest - 1
  }
}

// Returns what the cheapest of these walks has cost, once it has played `from` and reached `to`.
pub inline fn Arrivals.units_via(self, from: Item, leg: Departures, to: Item) -> Int {
  Int(max(@best[from], @second[from] * u16(@previous[from] == to))) + leg[from][to]
}
