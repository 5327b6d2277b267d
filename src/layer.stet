// One layer of the Held-Karp table, and the step from each layer to the next.
//
// A layer has a row for each subset of `played` cities, at that subset's rank. The row has a cell
// for each city outside the subset, with the least that it costs to play all of the subset and then
// travel to that city. Whether that last city's hall is free is left to the next step.
import parallel
import ./cell { Cell, cents_in }
import ./subsets { Count, Item, Subset, max_items }

// What one step costs, by the city that's played and then the city that comes next. The rows have
// the same width for any tour, so that each one is a few vectors.
pub type Fares<C> = [[C; max_items]; max_items]

pub type Layer<C> { city_count: Count, played: Count, cells: List<C> } where played < city_count

// Returns the layer in which nothing has been played. A tour can start anywhere, at no cost.
pub fn Layer.first<C: Cell + Plain>(city_count: Count) -> Layer<C> {
  Layer { city_count, played: 0, cells: List.filled(city_count, C.of_cents(0)) }
}

// Returns the least cost in cents of playing a subset and going on to a city outside it.
pub fn Layer.cents<C: Cell + Plain>(self, played: Subset, city: Item) -> Int? {
  require played.count_ones() == @played, (played >> city) & 1 == 0

  played_below = (played & subsets.first_items(city)).count_ones()
  cents_in(@cell(subsets.rank(played), city, played_below))
}

// A row leaves out the cities that were played, so a city's column is lower by those below it.
inline fn Layer.cell<C: Cell + Plain>(self, rank: Int, city: Item, played_below: Int) -> C {
  @cells[rank * (@city_count - @played) + city - played_below]
}

// Returns the layer in which one more city has been played. Threads take equal ranges of its rows.
// A cell is a minimum over this layer, which none of them changes, so their order doesn't matter.
pub fn Layer.next<C: Cell + Plain>(self, fares: Fares<C>, rows_per_range: Int) -> Layer<C> {
  require @played + 1 < @city_count, rows_per_range > 0

  played = @played + 1
  width = @city_count - played
  var cells = List<C>.filled(subsets.choose(@city_count, played) * width, C.of_cents(0))
  cells.parallel_chunks(rows_per_range * width, (start, edit range) => {
    @fill_next(fares, subsets.at_rank(played, start / width), edit range)
  })

  Layer { city_count: @city_count, played, cells }
}

// Fills consecutive rows of the next layer, starting with the row for `first`.
simd fn Layer.fill_next<C: Cell + Plain>(self, fares: Fares<C>, first: Subset, edit rows: [C]) {
  everywhere = subsets.first_items(@city_count)
  width = @city_count - @played - 1
  var subset = first
  for start in 0..rows.size by width {
    if start > 0 {
      subset = subsets.next(subset) else panic("each row has a subset")
    }

    // Try each member as the last one played, for all destinations at once.
    var best = [C.unreachable(); max_items]
    subsets.each_removal(subset, (position, last, rank_before) => {
      arrival = @cell(rank_before, last, position)
      for city in 0..max_items { best[city] = best[city].or_sum(arrival, fares[last][city]) }
    })

    edit row = rows[start..start + width]
    subsets.each_member(everywhere ^ subset, (column, city) => { row[column] = best[city] })
  }
}

// Joins a layer that was built from one end of the tour to one from the other, with a single
// concert between them. Returns the least cost of a whole tour with each city at that concert.
pub fn Layer.meet<C: Cell + Plain>(self, other: Layer<C>, rows_per_range: Int) -> List<Int?> {
  require other.city_count == @city_count, @played + 1 + other.played == @city_count
  require rows_per_range > 0

  rows = subsets.choose(@city_count, @played)
  by_range = parallel.filled_by(rows.ceil_div(rows_per_range), range => {
    start = range * rows_per_range
    @meet_range(other, start, min(start + rows_per_range, rows))
  })

  List.filled_by(@city_count, city => by_range.filter_map(best => cents_in(best[city])).min())
}

// The range is of the ranks of the subsets that this layer has left to play.
simd fn Layer.meet_range<C: Cell + Plain>(
  self,
  other: Layer<C>,
  start: Int,
  end: Int,
) -> [C; max_items] {
  width = @city_count - @played
  last_row = subsets.choose(@city_count, @played) - 1
  var best = [C.unreachable(); max_items]
  var unplayed = subsets.at_rank(width, start)
  for rank in start..end {
    if rank > start {
      unplayed = subsets.next(unplayed) else panic("each row has a subset")
    }

    // Complements are ranked in reverse order.
    row = @cells.chunk(last_row - rank, width)
    subsets.each_removal(unplayed, (column, city, rank_beyond) => {
      best[city] = best[city].or_sum(row[column], other.cell(rank_beyond, city, column))
    })
  }

  best
}
