// A tour reduced to what the search needs: which halls are free, and what each leg costs.
part proofs/fares

import ./answers
import ./calendar { Calendar, Terms }
import ./nights
import ./rivals { Rival, no_clash }
import ./subsets { Count, Item, Subset, max_items }
import ./tour { Constraint, Hours, Journey, Tour }

// This is more than any tour costs, and small enough to add to one.
pub const no_way = 1 << 62

// Cents, by the city that's left and then the one that's reached.
pub type Prices = [[Price; max_items]; max_items]
pub type Price = Int where 0 <= it <= no_way

// Each concert has a leg after it. The last one stands for the end of the tour, and leads to any
// city at no cost.
pub type Fares {
  pub readonly size: Count,
  pub readonly calendar: Calendar,
  pub readonly free: List<Subset>,     // The cities whose halls are free, by date.
  pub readonly movable: List<Subset>,  // Those whose bookings may be moved, by date.
  pub readonly prices: List<Prices>,   // By the kind of leg.
  pub readonly base: Int = 0,          // What every tour costs on top of its legs.
}
  claim @size >= 1 and @calendar.nights.size == @size
  claim @prices.size == @calendar.terms.size + 1 and @movable.size == @free.size
  claim every choices in @calendar.nights {
    every night in choices { night.date < @free.size }
  }

pub spec fn Fares.fare(self, concert: Int, pick: Int, next: Int, from: Item, to: Item) -> Price {
  if not 0 <= concert < @size { return 0 }
  kind = @calendar.link(concert, pick, next) else return no_way
  if kind < @prices.size { @prices[kind][from][to] } else { no_way }
}

pub spec fn Fares.is_free(self, city: Item, date: Int) -> Bool {
  0 <= date < @free.size and subsets.has(@free[date], city)
}

pub spec fn Fares.is_movable(self, city: Item, date: Int) -> Bool {
  0 <= date < @movable.size and subsets.has(@movable[date], city)
}

// They have the tour's nights and bookings, and the cost of each journey that it would take.
pub spec fn Fares.are_of(self, plan: Tour) -> Bool {
  opaque

  @size == plan.cities.size
    and @free.size == plan.dates.size
    and @calendar.is_of(plan)
    and (every date in 0..plan.dates.size {
      every city in 0..@size {
        @is_free(city, date) == rivals.is_free(plan, city, date)
          and @is_movable(city, date) != @is_free(city, date)
      }
    })
    and every kind, prices in @prices {
      every from in 0..@size {
        every to in 0..@size {
          prices[from][to] == match @calendar.terms.get(kind) {
            some(terms) => price_on(terms, plan, from, to)
            none => 0
          }
        }
      }
    }
}

spec fn price_on(terms: Terms, plan: Tour, from: Item, to: Item) -> Int {
  require from < plan.cities.size, to < plan.cities.size

  if not (subsets.has(terms.from, from) and subsets.has(terms.to, to)) { return no_way }
  rivals.least_cost(plan.journeys[from][to], terms.allowed.units)
}

pub spec fn Fares.leg(self, rival: Rival, concert: Int) -> Price {
  (pick, next) = (@calendar.pick(rival, concert), @calendar.pick(rival, concert + 1))
  @fare(concert, pick, next, rival.city(concert), rival.city(concert + 1))
}

pub spec fn Fares.cost_to(self, rival: Rival, concert: Int) -> Int {
  claim result >= 0

  if concert <= 0 { 0 } else { @cost_to(rival, concert - 1) + @leg(rival, concert - 1) }
}

// This leaves out `base`.
pub spec fn Fares.cost(self, rival: Rival) -> Int { @cost_to(rival, @size) }

pub spec fn Fares.allow(self, rival: Rival) -> Bool {
  opaque

  rival.plays_each_once(@size) and no_clash <= rival.clash < @size and every concert in 0..@size {
    @is_free(rival.city(concert), rival.date(concert)) == (concert != rival.clash)
      and (concert != rival.clash or @is_movable(rival.city(concert), rival.date(concert)))
      and @leg(rival, concert) != no_way
  }
}

// They allow the same orders as the tour does, at the same totals.
pub spec fn Fares.stand_for(self, plan: Tour) -> Bool {
  opaque

  @size == plan.cities.size and every rival: Rival {
    @allow(rival) == rival.is_possible(plan)
      and (not @allow(rival) or @base + @cost(rival) == rival.total(plan))
  }
}

// They allow the same orders as the others do, at the same totals.
pub spec fn Fares.agree_with(self, others: Fares) -> Bool {
  opaque

  @size == others.size and every rival: Rival {
    @allow(rival) == others.allow(rival)
      and (not @allow(rival) or @base + @cost(rival) == others.base + others.cost(rival))
  }
}

// The same, but for the orders that move one of these bookings.
pub spec fn Fares.leave_out(self, others: Fares, bookings: [Constraint]) -> Bool {
  opaque

  @size == others.size and every rival: Rival {
    @allow(rival) == (others.allow(rival) and not answers.moves_any(rival, bookings))
      and (not @allow(rival) or @base + @cost(rival) == others.base + others.cost(rival))
  }
}

pub fn Fares.of(plan: Tour) -> Fares {
  claim result.are_of(plan) and result.base == 0
  claim result.stand_for(plan) by { same_fares_give_same_totals(result, plan) }

  size = plan.cities.size
  dates = Calendar.of(plan)
  var prices = dates.terms.map(terms => prices_within(plan, terms))
  prices.push(ending_prices(size))
  free = List.filled_by(plan.dates.size, date => free_cities(plan, date))
  movable = free.map(cities => subsets.first_items(size) & ~cities)
  Fares { size, calendar: dates, free, movable, prices }
}

fn prices_within(plan: Tour, terms: Terms) -> Prices {
  claim every from in 0..plan.cities.size {
    every to in 0..plan.cities.size { result[from][to] == price_on(terms, plan, from, to) }
  }

  var prices: Prices = [[no_way; max_items]; max_items]
  for from, row in plan.journeys {
    for to, choices in row {
      may_go = subsets.has(terms.from, from) and subsets.has(terms.to, to)
      prices[from][to] = if may_go { cheapest_within(choices, terms.allowed) } else { no_way }
    }
  }

  prices
}

inline fn cheapest_within(choices: [Journey], allowed: Hours) -> Int {
  claim result == rivals.least_cost(choices, allowed.units)

  var cents = no_way
  for journey in choices {
    if journey.hours <= allowed { cents = min(cents, journey.cost.units) }
  }

  cents
}

fn ending_prices(size: Count) -> Prices {
  claim every from in 0..size {
    every to in 0..size { result[from][to] == 0 }
  }

  var prices: Prices = [[no_way; max_items]; max_items]
  for from in 0..size {
    for to in 0..size { prices[from][to] = 0 }
  }

  prices
}

fn free_cities(plan: Tour, date: Int) -> Subset {
  claim every city in 0..plan.cities.size {
    subsets.has(result, city) == rivals.is_free(plan, city, date)
  }

  var free: Subset = 0
  for city in 0..plan.cities.size {
    invariant every other in 0..max_items {
      subsets.has(free, other) == (other < city and rivals.is_free(plan, other, date))
    }

    free |= u32(plan.is_free(city, date)) << city
  }

  free
}

pub fn Fares.cities(self) -> Subset { subsets.first_items(@size) }

// Returns roughly the memory that they hold, and that a search holds for each kind and night.
pub fn Fares.bytes(self) -> Int {
  (per_kind, per_night, per_link) = (12 * max_items * max_items, 1024, 4)
  @prices.size * per_kind
    + @calendar.kinds.sum(rows => rows.sum(links => per_night + links.size * per_link))
}

pub fn Fares.without_bookings(take self) -> Fares {
  Fares {
    ..self,
    free: List.filled(@free.size, @cities()),
    movable: List.filled(@free.size, u32(0)),
  }
}

// Rules out the tours that move any of these bookings.
pub fn Fares.leave_in_place(edit self, bookings: [Constraint]) {
  claim @leave_out(old self, bookings)

  for booking in bookings { @movable[booking.date] &= ~subsets.only(booking.city) }
}

pub inline fn Fares.free_on(self, concert: Int, pick: Int) -> Subset {
  @free[@calendar.date(concert, pick)]
}

pub inline fn Fares.movable_on(self, concert: Int, pick: Int) -> Subset {
  @movable[@calendar.date(concert, pick)]
}

// What it costs to end the tour in a city.
pub fn Fares.ending(self, city: Item) -> Int { @prices[@prices.size - 1][city][0] }

pub fn Fares.cents(self, concert: Int, pick: Int, next: Int, from: Item, to: Item) -> Int? {
  claim (result else no_way) == @fare(concert, pick, next, from, to) and result != no_way

  cents = @prices[try @calendar.kinds[concert][pick][next]][from][to]
  if cents == no_way { none } else { cents }
}

// Calls `visit(from, cents)` for each fare between two cities.
pub inline fn Fares.each_fare(self, visit: fn(Item, Int)) {
  for prices in @prices[..@prices.size - 1] {
    for from in 0..@size {
      for to in 0..@size {
        if prices[from][to] != no_way { visit(from, prices[from][to]) }
      }
    }
  }
}

// Returns a total that no tour exceeds, by taking the dearest fare on every leg.
pub fn Fares.max_total(self) -> Int {
  claim every rival: Rival {
    if @allow(rival) { @base + @cost(rival) <= result }
  }

  dearest = @prices.map(prices => dearest_of(prices))
  var cents = 0
  for concert in 0..@size {
    invariant every rival: Rival {
      if @allow(rival) { @cost_to(rival, concert) <= cents }
    }

    cents += @calendar.kinds_after(concert).map(kind => dearest[kind]).max() else 0
  }

  @base + cents
}

fn dearest_of(prices: Prices) -> Int {
  claim every row in prices {
    every cents in row { cents == no_way or cents <= result }
  }

  var dearest = 0
  for row in prices {
    for cents in row {
      if cents != no_way { dearest = max(dearest, cents) }
    }
  }

  dearest
}

// Charges a toll for leaving each city, and then lowers each leg's fares by the cheapest. Every
// tour leaves each city once, so `base` can make up the difference, and no total changes.
pub fn Fares.add_tolls(edit self, tolls: [Int; max_items]) {
  claim @agree_with(old self)

  spec before = self
  cuts = choose_cuts(@calendar, @prices.map(prices => cheapest_tolled(prices, @size, tolls)))
  for kind in 0..@prices.size {
    toll_and_cut(edit @prices[kind], @size, tolls, cuts.by_kind[kind])
  }

  @base += cuts.by_concert.sum() - tolls[..@size].sum()
  proof tolls_keep_totals(self, before, tolls, cuts)
}

// Takes the tolls off again, so that new ones don't pile up on them.
pub fn Fares.remove_tolls(edit self) {
  claim @agree_with(old self)

  // Ending the tour costs just a city's tolls, less a cut that's the same for all.
  var refunds = [0; max_items]
  for city in 0..@size { refunds[city] = -@ending(city) }
  @add_tolls(refunds)
}

// What's taken off the fares of each kind, and so off the leg after each concert.
data Cuts { by_kind: List<Int>, by_concert: List<Int> }

// `cheapest` is by kind. If tours differ in their kinds of leg, all but the last have to share a
// cut.
fn choose_cuts(dates: Calendar, cheapest: [Int?]) -> Cuts {
  proved require cheapest.size == dates.terms.size + 1
  claim result.suit(dates)

  kinds = List.filled_by(dates.nights.size, concert => dates.kinds_after(concert))
  if kinds.all(choices => choices.size == 1) {
    by_kind = cheapest.map(cents => cents else 0)
    return Cuts { by_concert: kinds.map(choices => by_kind[choices[0]]), by_kind }
  }

  last_kind = dates.terms.size
  common = cheapest[..last_kind].filter_map(cents => cents).min() else 0
  ending = cheapest[last_kind] else 0
  Cuts {
    by_kind: List.filled(last_kind, common) + [ending],
    by_concert: List.filled(kinds.size - 1, common) + [ending],
  }
}

fn cheapest_tolled(prices: Prices, size: Count, tolls: [Int; max_items]) -> Int? {
  var cheapest = no_way
  for from in 0..size {
    for to in 0..size {
      if prices[from][to] != no_way { cheapest = min(cheapest, prices[from][to] + tolls[from]) }
    }
  }

  if cheapest == no_way { none } else { cheapest }
}

// A leg that can be made mustn't come to look like one that can't.
type Payable = Int where 0 <= it < no_way

fn toll_and_cut(edit prices: Prices, size: Count, tolls: [Int; max_items], cut: Int) {
  claim is_tolled(prices, old prices, size, tolls, cut)

  for from in 0..size { raise(edit prices[from], size, tolls[from] - cut) }
}

inline fn raise(edit row: [Price; max_items], size: Count, rise: Int) {
  claim is_raised(row, old row, size, rise)

  for to in 0..size {
    if row[to] != no_way { row[to] = Payable(row[to] + rise) }
  }
}

// A toll is under 256 typical fares. With this limit, 32 of the dearest fares and tolls still come
// to less than `no_way`.
pub const max_typical = 1 << 46

// Returns roughly the geometric mean of the fares that aren't 0, which a few huge ones barely move.
// It only sets the scale of the search's steps, so limiting it changes no answer.
pub fn Fares.typical(self) -> Int {
  var bits = 0, count = 0
  @each_fare((_, cents) => {
    bits += cents.bit_width()
    count += Int(cents > 0)
  })

  // This is a straight line between two powers of two.
  count = max(count, 1)
  power = 1 << (bits / count)
  min((power + power / count * (bits % count)).ceil_div(2), max_typical)
}
