// Lower bounds on the cost of a tour's opening: playing a subset of the cities on the first dates,
// up to the arrival at the last of them.
import parallel
import ./fares { Fares }
import ./landmarks { GroupSize, Landmarks, groups }
import ./subsets { Item, Subset, max_items }
import ./walks { Arrivals, Departures, Row, Shift, ceiling }

// How many bookings an opening may move.
pub type Moves = Int where 0 <= it <= 1

// Smaller tables are made faster than threads can be woken.
const min_rows_for_threads = 768

pub type Bounds {
  pub readonly shift: Shift,
  pub readonly max_moves: Moves,
  pub readonly marks: Landmarks,
  // Fares in units, by kind, city reached and city left.
  pub readonly fares_to: List<[Row; max_items]>,
  tables: List<List<Row>>,  // By group, and then by concert, moves and the subset's landmarks.
}

// Returns bounds for openings of up to `concerts` concerts.
pub fn Bounds.new(
  legs: Fares,
  concerts: Int,
  per_group: GroupSize,
  max_moves: Moves,
  shift: Shift,
) -> Bounds {
  marks = Landmarks.choose(legs, per_group)
  kinds = walks.departures(legs, shift)
  tables = if (concerts * (max_moves + 1)) << per_group < min_rows_for_threads {
    marks.cities.map(cities => table_for(legs, kinds, cities, concerts, max_moves))
  } else {
    parallel.map(marks.cities, cities => table_for(legs, kinds, cities, concerts, max_moves))
  }

  Bounds { shift, max_moves, marks, fares_to: kinds.map(transposed), tables }
}

fn transposed(leg: Departures) -> [Row; max_items] {
  var rows = leg
  for from in 0..max_items {
    for to in 0..max_items { rows[to][from] = leg[from][to] }
  }

  rows
}

// Returns a bound in units for each city of `opening`, as the one that's played last, at `concert`.
pub inline fn Bounds.row(self, concert: Item, opening: Subset, moves: Moves) -> Row {
  codes = @marks.codes(opening)
  start = (concert * (@max_moves + 1) + moves) << @marks.per_group
  var highest: Row = [0; max_items]
  for group in 0..groups {
    row = @tables[group][start + codes.of_group(group)]
    for city in 0..max_items { highest[city] = max(highest[city], row[city]) }
  }

  highest
}

// Finds the cheapest walks that play each subset of one group's landmarks.
simd fn table_for(
  legs: Fares,
  kinds: [Departures],
  marks: [Item],
  concerts: Int,
  max_moves: Moves,
) -> List<Row> {
  codes = 1 << marks.size

  // These are by moves, and then by the landmarks that were played before the concert.
  var arrivals = List.filled((max_moves + 1) * codes, Arrivals.unreachable())
  var before = copy arrivals, rows = List<Row>()
  for moves in 0..=max_moves { arrivals[moves * codes] = Arrivals.at_start() }
  rows.reserve_exact(concerts * arrivals.size)
  push_rows(edit rows, arrivals, marks)
  for concert in 1..concerts {
    swap(edit arrivals, edit before)
    free = Origins(legs.free[concert - 1], marks)
    booked = Origins(legs.cities() ^ legs.free[concert - 1], marks)
    leg = kinds[legs.kinds[concert - 1]]
    for index, edit slot in arrivals {
      code = index & (codes - 1)
      var next = Arrivals.unreachable()
      if marks.size - (legs.size - concert) <= code.count_ones() <= concert {
        add_walks(edit next, free, marks, before, index, leg)
        if index != code { add_walks(edit next, booked, marks, before, code, leg) }
      }

      slot = next
    }

    push_rows(edit rows, arrivals, marks)
  }

  rows
}

// Some cities, as the landmarks among them and the rest.
data Origins { code: u32, unmarked: Subset }

fn Origins.new(cities: Subset, marks: [Item]) -> Origins {
  var origins = Origins { code: 0, unmarked: cities }
  for position, city in marks {
    origins.code |= u32(subsets.has(cities, city)) << position
    origins.unmarked &= ~subsets.only(city)
  }

  origins
}

// Adds the walks that come from `origins`, and have then played just the landmarks in `index`.
inline fn add_walks(
  edit next: Arrivals,
  origins: Origins,
  marks: [Item],
  before: [Arrivals],
  index: Int,
  leg: Departures,
) {
  var rest = index & Int(origins.code)
  while rest != 0 {
    next.add_from(marks[rest.trailing_zeros()], before[index ^ (rest & -rest)], leg)
    rest &= rest - 1
  }

  next.add_from_each(origins.unmarked, before[index], leg)
}

// A row's landmarks include the city that's arrived at, which the arrivals' don't.
inline fn push_rows(edit rows: List<Row>, arrivals: [Arrivals], marks: [Item]) {
  start = rows.size
  for each in arrivals { rows.push(each.best) }
  edit added = rows[start..]
  for position, city in marks {
    for index, edit row in added { row[city] = arrivals[index ^ (1 << position)].best[city] }
  }
}
