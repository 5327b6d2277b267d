// One layer of the Held-Karp table, and the step from each layer to the next.
//
// A layer has a row for each subset of `played` cities, at that subset's rank. The row has a cell
// for each city outside the subset, with the least that it costs to play all of the subset and then
// travel to that city. Whether that last city's hall is free is left to the next step.
part proofs/layer

import ./cell { Cell, cents_in }
import ./subsets { Count, Item, Subset, max_items, rank_of, size_of }

// What one step costs, by the city that's played and then the city that comes next. The rows have
// the same width for any tour, so that each one is a few vectors.
pub type StepCosts<C> = [[C; max_items]; max_items]

pub type Layer<C> { pub readonly city_count: Count, pub readonly played: Count, cells: List<C> }
  where played < city_count

pub spec fn Layer.has_cell<C: Cell + Plain>(self, played: Subset, city: Item) -> Bool {
  subsets.is_within(played, @city_count)
    and size_of(played) == @played
    and city < @city_count
    and not subsets.has(played, city)
}

// The number in the cell for a subset and a city outside it.
pub spec fn Layer.at<C: Cell + Plain>(self, played: Subset, city: Item) -> Int {
  opaque

  claim 0 <= result <= C.unreachable().number()

  index = rank_of(played) * (@city_count - @played) + city - subsets.count_below(played, city)
  if 0 <= index < @cells.size { @cells[index].number() } else { 0 }
}

// The cost of playing a subset with `last` at the end, and going on to `city`.
pub spec fn Layer.via<C: Cell + Plain>(
  self,
  costs: StepCosts<C>,
  played: Subset,
  last: Item,
  city: Item,
) -> Int {
  @at(played ^ subsets.only(last), last) + costs[last][city].number()
}

// This is Held-Karp's recurrence.
pub spec fn Layer.is_least<C: Cell + Plain>(
  self,
  costs: StepCosts<C>,
  played: Subset,
  city: Item,
  cents: Int,
) -> Bool {
  opaque

  (every last in 0..max_items {
    not subsets.has(played, last) or cents <= @via(costs, played, last, city)
  })
    and (cents == C.unreachable().number() or any last in 0..max_items {
      subsets.has(played, last) and cents == @via(costs, played, last, city)
    })
}

pub spec fn Layer.follows<C: Cell + Plain>(self, before: Layer<C>, costs: StepCosts<C>) -> Bool {
  opaque

  @city_count == before.city_count and @played == before.played + 1 and every played: Subset {
    every city in 0..max_items {
      if @has_cell(played, city) { before.is_least(costs, played, city, @at(played, city)) }
    }
  }
}

// The cost of a tour whose cities from this concert on are `unplayed`, starting with `city`.
pub spec fn Layer.through<C: Cell + Plain>(
  self,
  other: Layer<C>,
  unplayed: Subset,
  city: Item,
) -> Int {
  opaque

  if not subsets.has(unplayed, city) { return C.unreachable().number() }
  @at(subsets.first_items(@city_count) ^ unplayed, city)
    + other.at(unplayed ^ subsets.only(city), city)
}

pub spec fn Layer.could_leave<C: Cell + Plain>(self, unplayed: Subset) -> Bool {
  subsets.is_within(unplayed, @city_count) and size_of(unplayed) == @city_count - @played
}

pub spec fn Layer.is_least_through<C: Cell + Plain>(
  self,
  other: Layer<C>,
  city: Item,
  least: Int?,
) -> Bool {
  opaque

  cents = least else C.unreachable().number()
  (every unplayed: Subset {
    not @could_leave(unplayed) or cents <= @through(other, unplayed, city)
  })
    and (least is none
      or (cents < C.unreachable().number() and any unplayed: Subset {
        @could_leave(unplayed) and cents == @through(other, unplayed, city)
      }))
}

// Returns the layer in which nothing has been played. A tour can start anywhere, at no cost.
pub fn Layer.first<C: Cell + Plain>(city_count: Count) -> Layer<C> {
  claim result.city_count == city_count and result.played == 0
  claim every played: Subset {
    every city in 0..max_items { result.at(played, city) == 0 }
  }

  Layer { city_count, played: 0, cells: List.filled(city_count, C.of_cents(0)) }
}

// Returns the least cost in cents of playing a subset and going on to a city outside it.
pub fn Layer.cents<C: Cell + Plain>(self, played: Subset, city: Item) -> Int? {
  require played.count_ones() == @played, (played >> city) & 1 == 0
  claim (result else C.unreachable().number()) == @at(played, city)

  proof subsets.counted_by_bits(played, city)
  played_below = (played & subsets.first_items(city)).count_ones()
  cents_in(@cell(subsets.rank(played), city, played_below))
}

// A row leaves out the cities that were played, so a city's column is lower by those below it.
inline fn Layer.cell<C: Cell + Plain>(self, rank: Int, city: Item, played_below: Int) -> C {
  @cells[rank * (@city_count - @played) + city - played_below]
}

// Returns the layer in which one more city has been played. Threads take equal ranges of its rows.
// A cell is a minimum over this layer, which none of them changes, so their order doesn't matter.
pub fn Layer.next<C: Cell + Plain>(self, costs: StepCosts<C>, rows_per_range: Int) -> Layer<C> {
  require @played + 1 < @city_count, rows_per_range > 0
  claim result.follows(self, costs) by { cells_follow(result, self, costs) }

  played = @played + 1
  width = @city_count - played
  var cells = List<C>.filled(subsets.choose(@city_count, played) * width, C.of_cents(0))
  cells.parallel_chunks(rows_per_range * width, (start, edit range) => {
    invariant every index in 0..min(start, cells.size) {
      cells[index].number() == @next_cell(costs, index)
    }

    proof starts_a_row(start, rows_per_range, width)
    @fill_next(costs, start / width, edit range)
  })

  Layer { city_count: @city_count, played, cells }
}

// Fills consecutive rows of the next layer, starting with row number `first`.
simd fn Layer.fill_next<C: Cell + Plain>(self, costs: StepCosts<C>, first: Size, edit rows: [C]) {
  spec offset = first * (@city_count - @played - 1)
  proved require @played + 1 < @city_count
  proved require offset + rows.size
    <= subsets.binomial(@city_count, @played + 1) * (@city_count - @played - 1)
  claim every index, cell in rows { cell.number() == @next_cell(costs, offset + index) }

  width = @city_count - @played - 1
  var subset = subsets.at_rank(@played + 1, first), start: Size = 0
  spec var rank: Int = first
  while start < rows.size {
    invariant offset + start == rank * width and start <= rows.size and rank >= 0
    invariant size_of(subset) == @played + 1
      and rank_of(subset) == if start > 0 { rank - 1 } else { rank }

    if start > 0 {
      subset = subsets.next(subset) else panic("each row has a subset")
    }

    prove rank < subsets.binomial(@city_count, @played + 1)
    proof subsets.ranks_are_dense(subset, @city_count)
    @fill_row(costs, subset, edit rows[start..start + width])
    start += width
    spec rank += 1
  }
}

inline fn Layer.fill_row<C: Cell + Plain>(
  self,
  costs: StepCosts<C>,
  subset: Subset,
  edit row: [C],
) {
  proved require subsets.is_within(subset, @city_count), size_of(subset) == @played + 1
  proved require row.size == @city_count - @played - 1
  claim every column, cell in row {
    cell.number() == @next_cell(costs, rank_of(subset) * row.size + column)
  } by {
    cell_of_a_row(self, costs, subset, column)
  }

  // Try each member as the last one played, for all destinations at once.
  var best = [C.unreachable(); max_items]
  subsets.each_removal(subset, (position, last, rank_before) => {
    invariant every city in 0..max_items {
      best[city].number() == @least(costs, subset, city, position)
    }

    arrival = @cell(rank_before, last, position)
    prove arrival.number() == @at(subset ^ subsets.only(last), last)

    for city in 0..max_items { best[city] = best[city].or_sum(arrival, costs[last][city]) }
  })

  outside = subsets.first_items(@city_count) ^ subset
  proof subsets.complement(subset, @city_count)
  subsets.each_member(outside, (column, city) => {
    invariant every done in 0..min(column, row.size) {
      row[done].number() == best[subsets.member_at(outside, done)].number()
    }

    row[column] = best[city]
  })
}

// Keeps the smaller of each cell and the other layer's.
pub fn Layer.lower_to<C: Cell + Plain>(edit self, other: Layer<C>, rows_per_range: Int) {
  require other.city_count == @city_count, other.played == @played, other.cells.size == @cells.size
  require rows_per_range > 0
  claim @city_count == other.city_count and @played == other.played
  claim every played: Subset {
    every city in 0..max_items {
      @at(played, city) == min((old self).at(played, city), other.at(played, city))
    }
  }

  spec before = @cells
  @cells.parallel_chunks(rows_per_range * (@city_count - @played), (start, edit range) => {
    invariant @cells.size == before.size and every index, cell in @cells {
      cents = before[index].number()
      cell.number() == if index < start { min(cents, other.cells[index].number()) } else { cents }
    }

    lower_range(edit range, other.cells[start..start + range.size])
  })
}

simd fn lower_range<C: Cell + Plain>(edit cells: [C], others: [C]) {
  require others.size == cells.size
  claim every index, cell in cells {
    cell.number() == min((old cells)[index].number(), others[index].number())
  }

  for index, edit cell in cells { cell = cell.or_sum(others[index], C.of_cents(0)) }
}

// Joins a layer that was built from one end of the tour to one from the other, with a single
// concert between them. Returns the least cost of a whole tour with each city at that concert.
pub fn Layer.meet<C: Cell + Plain>(self, other: Layer<C>, rows_per_range: Int) -> List<Int?> {
  require other.city_count == @city_count, @played + 1 + other.played == @city_count
  require rows_per_range > 0
  claim result.size == @city_count
  claim every city, least in result { @is_least_through(other, city, least) }

  rows = subsets.choose(@city_count, @played)
  var by_range = List.filled(rows.ceil_div(rows_per_range), [C.unreachable(); max_items])
  by_range.parallel_each((range, edit best) => {
    invariant every done in 0..range {
      @is_range_met(other, rows, rows_per_range, done, by_range[done])
    }

    start = range * rows_per_range
    best = @meet_range(other, start, min(start + rows_per_range, rows))
  })

  var least = [C.unreachable(); max_items]
  for range, best in by_range {
    invariant every city in 0..max_items {
      least[city].number() == @least_through(other, city, 0, min(range * rows_per_range, rows))
    }

    proof ranges_join(self, other, rows, rows_per_range, range, best)
    for city in 0..max_items { least[city] = least[city].or_sum(best[city], C.of_cents(0)) }
  }

  prove by_range.size * rows_per_range >= rows
  prove every city in 0..@city_count { @is_least_through(other, city, cents_in(least[city])) } by {
    all_ranks_are_met(self, other, city, cents_in(least[city]))
  }

  List.filled_by(@city_count, city => cents_in(least[city]))
}

// The range is of the ranks of the subsets that this layer has left to play.
simd fn Layer.meet_range<C: Cell + Plain>(
  self,
  other: Layer<C>,
  start: Size,
  end: Int,
) -> [C; max_items] {
  proved require other.city_count == @city_count, @played + 1 + other.played == @city_count
  proved require end <= subsets.binomial(@city_count, @played)
  claim every city in 0..max_items {
    result[city].number() == @least_through(other, city, start, end)
  }

  width = @city_count - @played
  last_row = subsets.choose(@city_count, @played) - 1
  var best = [C.unreachable(); max_items]
  var unplayed = subsets.at_rank(width, start)
  for rank in start..end {
    invariant size_of(unplayed) == width and rank_of(unplayed) == max(rank - 1, start)

    if rank > start {
      unplayed = subsets.next(unplayed) else panic("each row has a subset")
    }

    // Complements are ranked in reverse order.
    proof row_of_the_played(self, unplayed)
    @meet_row(other, unplayed, last_row - rank, edit best)
  }

  best
}

inline fn Layer.meet_row<C: Cell + Plain>(
  self,
  other: Layer<C>,
  unplayed: Subset,
  row_number: Int,
  edit best: [C; max_items],
) {
  spec played = subsets.first_items(@city_count) ^ unplayed
  proved require @could_leave(unplayed), row_number == rank_of(played)
  claim every city in 0..max_items {
    best[city].number() == min((old best)[city].number(), @through(other, unplayed, city))
  } by {
    if subsets.has(unplayed, city) { subsets.position_of(unplayed, city) }
  }

  row = @cells.chunk(row_number, @city_count - @played)
  spec before = best
  subsets.each_removal(unplayed, (column, city, rank_beyond) => {
    invariant every each in 0..max_items {
      best[each].number()
        == if is_among_first(unplayed, column, each) {
          min(before[each].number(), @through(other, unplayed, each))
        } else {
          before[each].number()
        }
    }

    proof one_more_member(unplayed, city)
    beyond = other.cell(rank_beyond, city, column)
    prove beyond.number() == other.at(unplayed ^ subsets.only(city), city) by {
      subsets.one_fewer(unplayed, city, @city_count)
    }

    here = row[column]
    prove here.number() == @at(played, city) by { subsets.complement(unplayed, @city_count) }

    best[city] = best[city].or_sum(here, beyond)
  })
}
