// Lower bounds on the cost of a tour's opening: playing a subset of the cities at the first
// concerts, up to the arrival at the last of them on some night.
part proofs/bounds

import parallel
import ./fares { Fares, follows_the_calendar }
import ./landmarks { GroupSize, Landmarks, code_of, groups }
import ./rivals { Rival }
import ./subsets { Item, Subset, max_items }
import ./walks { Arrivals, Departures, Row, Shift, ceiling }

// How many bookings an opening may move.
pub type Moves = Int where 0 <= it <= 1

// Smaller tables are made faster than threads can be woken.
const min_rows_for_threads = 768

pub type Bounds {
  pub readonly shift: Shift,
  pub readonly max_moves: Moves,
  pub readonly marks: Landmarks,
  // Fares in units, by kind, city reached and city left.
  pub readonly fares_to: List<[Row; max_items]>,
  tables: List<Table>,  // By group.
  row_count: Int,
}

// By concert, by pick, and then by moves and the subset's landmarks.
type Table = List<List<List<Row>>>

// The row at an index of one night's, in a group's table.
spec fn row_in(rows: [List<List<Row>>], concert: Int, pick: Int, index: Int) -> Row? {
  if not (0 <= concert < rows.size and 0 <= pick < rows[concert].size) { return none }
  rows[concert][pick].get(index)
}

// In units, for playing `opening` with `city` last.
pub spec fn Bounds.is_within(
  self,
  concert: Int,
  pick: Int,
  opening: Subset,
  moves: Moves,
  city: Item,
  units: Int,
) -> Bool {
  opaque

  every group, marks in @marks.cities {
    @tables.get(group) is some(rows)
      and row_in(rows, concert, pick, slot(marks, moves, opening)) is some(row)
      and row[city] <= units
  }
}

// No bound is too high: no order arrives for any of the first `concerts` for less.
pub spec fn Bounds.hold(self, fares: Fares, concerts: Int) -> Bool {
  opaque

  @have_fares(fares) and every rival: Rival {
    every concert in 0..concerts {
      every moves in 0..=@max_moves {
        if fares.allow(rival) and rival.moves_before(concert) <= moves {
          @is_within(
            concert,
            fares.calendar.pick(rival, concert),
            rival.opening(concert + 1),
            moves,
            rival.city(concert),
            fares.cost_to(rival, concert) >> @shift,
          )
        }
      }
    }
  }
}

pub spec fn Bounds.have_fares(self, fares: Fares) -> Bool {
  opaque

  @fares_to.size == fares.prices.size and every kind, units in @fares_to {
    every from in 0..fares.size {
      every to in 0..max_items { units[to][from] <= fares.prices[kind][from][to] >> @shift }
    }
  }
}

// Returns bounds for openings of up to `concerts` concerts.
pub fn Bounds.new(
  fares: Fares,
  concerts: Int,
  per_group: GroupSize,
  max_moves: Moves,
  shift: Shift,
  anchors: Subset = 0,
) -> Bounds {
  require 1 <= concerts <= fares.size
  claim result.hold(fares, concerts) and result.max_moves == max_moves

  marks = Landmarks.choose(fares, per_group, anchors)
  kinds = walks.departures(fares, shift)
  tables = if (fares.calendar.night_count(concerts) * (max_moves + 1)) << per_group
      < min_rows_for_threads {
    marks.cities.map(cities => table_for(fares, kinds, cities, concerts, max_moves))
  } else {
    parallel.map(marks.cities, cities => table_for(fares, kinds, cities, concerts, max_moves))
  }

  row_count = tables.sum(each => each.sum(picks => picks.sum(rows => rows.size)))
  made = Bounds { shift, max_moves, marks, fares_to: kinds.map(transposed), tables, row_count }
  proof tables_make_bounds(made, fares, kinds, concerts)
  made
}

const bytes_per_row = 2 * max_items

pub fn Bounds.bytes(self) -> Int { @row_count * bytes_per_row }

// Returns the most memory that `Bounds.new` holds. Its two lists of arrivals count as six concerts.
pub fn bytes_to_make(fares: Fares, concerts: Int, per_group: GroupSize, max_moves: Moves) -> Int {
  widest = fares.calendar.nights[..concerts].map(choices => choices.size).max() else 0
  nights = fares.calendar.night_count(concerts) + 6 * widest
  (groups * nights * (max_moves + 1) * bytes_per_row) << per_group
}

fn transposed(leg: Departures) -> [Row; max_items] {
  claim every from in 0..max_items {
    every to in 0..max_items { result[to][from] == leg[from][to] }
  }

  var rows = leg
  for from in 0..max_items {
    for to in 0..max_items { rows[to][from] = leg[from][to] }
  }

  rows
}

// The bounds for one night of a concert. Each group's rows are found once, and not for every cell.
pub type NightBounds {
  pub readonly whole: read Bounds,
  pub readonly concert: Int,
  pub readonly pick: Int,
  rows: [[Row]; groups],
}

pub spec fn NightBounds.is_valid(self) -> Bool {
  every group in 0..groups {
    @whole.tables.get(group) is some(rows)
      and 0 <= @concert < rows.size
      and 0 <= @pick < rows[@concert].size
      and @rows[group] == rows[@concert][@pick]
  }
}

pub inline fn Bounds.on(self, concert: Int, pick: Int) -> NightBounds {
  claim result.is_valid()

  rows: [[Row]; groups] = [
    @tables[0][concert][pick],
    @tables[1][concert][pick],
    @tables[2][concert][pick],
    @tables[3][concert][pick],
  ]

  NightBounds { whole: self, concert, pick, rows }
}

// Returns a bound in units for each city of `opening`, as the one that's played last.
pub inline fn NightBounds.row(self, opening: Subset, moves: Moves) -> Row {
  proved require @is_valid()
  claim every city in 0..max_items {
    result[city] == 0
      or not @whole.is_within(@concert, @pick, opening, moves, city, result[city] - 1)
  }

  codes = @whole.marks.codes(opening)
  start = moves << @whole.marks.per_group
  var highest: Row = [0; max_items]
  for group in 0..groups {
    invariant every city in 0..max_items {
      highest[city] == 0
        or not @whole.is_within(@concert, @pick, opening, moves, city, highest[city] - 1)
    }

    proof slot_splits(@whole.marks.cities[group], moves, opening)
    row = @rows[group][start + codes.of_group(group)]
    for city in 0..max_items { highest[city] = max(highest[city], row[city]) }
  }

  highest
}

// Finds the cheapest walks that play each subset of one group's landmarks.
simd fn table_for(
  fares: Fares,
  kinds: [Departures],
  marks: [Item],
  concerts: Int,
  max_moves: Moves,
) -> Table {
  spec group = Group { fares, kinds, marks, max_moves }
  proved require group.is_valid(), 1 <= concerts <= fares.size
  claim group.table_holds(result, concerts)

  codes = 1 << marks.size

  // A night's arrivals are by moves, and then by the landmarks that were played before the concert.
  var first = List.filled((max_moves + 1) * codes, Arrivals.unreachable())
  first[0] = Arrivals.at_start()
  first[max_moves * codes] = Arrivals.at_start()
  prove every pick in 0..fares.calendar.picks(0) { group.arrivals_hold(first, 0, pick) } by {
    first_arrivals_hold(group, first, pick)
  }

  var arrivals = List.filled(fares.calendar.picks(0), take first)
  var before = List<List<Arrivals>>(), rows: Table = []
  for concert in 0..concerts {
    invariant group.all_arrivals_hold(arrivals, max(concert - 1, 0))

    picks = fares.calendar.picks(concert)
    if concert > 0 {
      swap(edit arrivals, edit before)
      arrivals.grow_to(picks, [])
      for pick in 0..picks {
        invariant every done in 0..pick { group.arrivals_hold(arrivals[done], concert, done) }

        arrive(fares, kinds, marks, max_moves, concert, pick, before, edit arrivals[pick])
      }
    }

    made = arrivals[..picks].map(each => rows_for(each, marks))
    prove every pick, each in made { group.rows_hold(each, concert, pick) } by {
      new_rows_hold(group, concert, pick, arrivals[pick], each)
    }

    rows.push(made)
  }

  rows
}

// Finds the arrivals for one night of a concert, from those for each night of the one before.
inline fn arrive(
  fares: Fares,
  kinds: [Departures],
  marks: [Item],
  max_moves: Moves,
  concert: Int,
  pick: Int,
  before: [List<Arrivals>],
  edit arrivals: List<Arrivals>,
) {
  spec group = Group { fares, kinds, marks, max_moves }
  proved require group.is_valid(), 1 <= concert < fares.size
  proved require group.all_arrivals_hold(before, concert - 1)
  claim group.arrivals_hold(arrivals, concert, pick)

  arrivals.clear()
  arrivals.grow_to((max_moves + 1) << marks.size, Arrivals.unreachable())
  for earlier, links in fares.calendar.kinds[concert - 1] {
    kind = links[pick] else continue
    spec fewer = arrivals
    free = fares.free_on(concert - 1, earlier)
    movable = fares.movable_on(concert - 1, earlier)
    travel(fares, marks, concert, free, movable, kinds[kind], before[earlier], edit arrivals)
    prove every done in 0..earlier { group.are_next(concert, done, pick, before, arrivals) } by {
      are_still_next(group, concert, done, pick, before, fewer, arrivals)
    }
  }

  proof next_arrivals_hold(group, concert, pick, before, arrivals)
}

// Adds the walks from one night of the concert before, on which `free_halls` are free, and
// the bookings of `movable` may be moved.
pub inline fn travel(
  fares: Fares,
  marks: [Item],
  concert: Int,
  free_halls: Subset,
  movable: Subset,
  leg: Departures,
  before: [Arrivals],
  edit arrivals: [Arrivals],
) {
  proved require marks.size <= landmarks.max_per_group, 1 <= concert < fares.size
  proved require arrivals.size <= 1 << 17
  claim every index, next in arrivals {
    is_next(next, fares, marks, concert, free_halls, movable, leg, before, index)
  }

  claim every index, next in arrivals { next.are_within((old arrivals)[index]) }

  may_repeat = fares.calendar.picks(concert - 1) > 1
  free = Origins(free_halls, marks)
  booked = Origins(movable, marks)
  for index, edit arrival in arrivals {
    invariant every done in 0..index {
      is_next(arrivals[done], fares, marks, concert, free_halls, movable, leg, before, done)
    }

    code = index & ((1 << marks.size) - 1)
    if marks.size - (fares.size - concert) <= code.count_ones() <= concert {
      var next = arrival
      add_walks(edit next, free, marks, before, index, leg, may_repeat)
      spec without_moving = next
      if index != code {
        add_walks(edit next, booked, marks, before, code, leg, may_repeat)
        proof keeps_walks(next, without_moving, free, marks, before, index, leg)
      }

      arrival = next
    }
  }
}

// Some cities, as the landmarks among them and the rest.
data Origins { code: u32, unmarked: Subset }

fn Origins.new(cities: Subset, marks: [Item]) -> Origins {
  proved require marks.size <= landmarks.max_per_group
  claim result == origins_of(cities, marks)

  var origins = Origins { code: 0, unmarked: cities }
  for position, city in marks {
    invariant origins == origins_of(cities, marks[..position])

    origins.code |= u32(subsets.has(cities, city)) << position
    origins.unmarked &= ~subsets.only(city)
  }

  origins
}

// Adds the walks that come from `origins`, and have then played just the landmarks in `index`.
inline fn add_walks(
  edit next: Arrivals,
  origins: Origins,
  marks: [Item],
  before: [Arrivals],
  index: Int,
  leg: Departures,
  may_repeat: Bool,
) {
  proved require 0 <= index < 1 << 17
  claim has_walks(next, origins, marks, before, index, leg) and next.are_within(old next)

  var rest = u32(index) & origins.code
  while rest != 0 {
    invariant every position in 0..max_items {
      if subsets.has(u32(index), position)
          and subsets.has(origins.code, position)
          and not subsets.has(rest, position) {
        has_walks_from(next, marks, before, index, leg, position)
      }
    }

    position = rest.trailing_zeros()
    next.add_from(marks[position], before[u32(index) ^ subsets.only(position)], leg, may_repeat)
    rest &= rest - 1
  }

  next.add_from_each(origins.unmarked, before[index], leg, may_repeat)
}

// A row's landmarks include the city that's arrived at, which the arrivals' don't.
inline fn rows_for(arrivals: [Arrivals], marks: [Item]) -> List<Row> {
  proved require landmarks.is_group(marks, max_items), arrivals.size <= 1 << 17
  claim are_rows(result, arrivals, marks)

  var rows = arrivals.map(each => each.best)
  for position, city in marks { count_landmark(edit rows, arrivals, position, city) }
  rows
}

inline fn count_landmark(edit rows: [Row], arrivals: [Arrivals], position: Item, city: Item) {
  proved require rows.size <= 1 << 17
  claim every index, row in rows {
    if subsets.has(u32(index), position) {
      arrivals.get(u32(index) ^ subsets.only(position)) is some(other)
        and row[city] == other.best[city]
    }
  }

  claim every index, row in rows {
    every other in 0..max_items { other == city or row[other] == (old rows)[index][other] }
  }

  for index, edit row in rows {
    if subsets.has(u32(index), position) {
      row[city] = arrivals[u32(index) ^ subsets.only(position)].best[city]
    }
  }
}
