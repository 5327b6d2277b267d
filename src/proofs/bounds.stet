// Every order is one of the walks that a group's table takes the cheapest of.
part of bounds

// What one group's table is made from.
spec data Group { fares: Fares, kinds: List<Departures>, marks: List<Item>, max_moves: Moves }

spec fn Group.is_valid(self) -> Bool {
  landmarks.is_group(@marks, @fares.size) and @kinds.size == @fares.prices.size
}

spec fn Group.pick(self, rival: Rival, concert: Int) -> Int { @fares.calendar.pick(rival, concert) }

spec fn Group.leg(self, concert: Int, pick: Int, next: Int) -> Departures? {
  kind = @fares.calendar.link(concert, pick, next) else return none
  @kinds.get(kind)
}

// What an order has cost by a concert, if each fare is rounded down to whole units.
spec fn Group.units_to(self, rival: Rival, concert: Int) -> Int {
  claim result >= 0

  if not (@is_valid() and 0 < concert <= @fares.size) { return 0 }
  (earlier, pick) = (@pick(rival, concert - 1), @pick(rival, concert))
  leg = @leg(concert - 1, earlier, pick) else return 0
  @units_to(rival, concert - 1) + leg[rival.city(concert - 1)][rival.city(concert)]
}

spec fn slot_count(marks: [Item], max_moves: Moves) -> Int {
  codes = 1 << min(marks.size, landmarks.max_per_group)
  if max_moves == 0 { codes } else { 2 * codes }
}

// A position among one concert's arrivals or rows.
spec fn slot(marks: [Item], moves: Moves, subset: Subset) -> u32 {
  opaque

  code = code_of(marks, subset)
  if moves == 0 {
    code
  } else {
    code | subsets.only(min(marks.size, landmarks.max_per_group))
  }
}

spec fn origins_of(cities: Subset, marks: [Item]) -> Origins {
  Origins { code: code_of(marks, cities), unmarked: without(cities, marks) }
}

spec fn without(cities: Subset, marks: [Item]) -> Subset {
  claim every city in 0..max_items {
    subsets.has(result, city) == (subsets.has(cities, city) and not marks.has(city))
  }

  last = marks.last() else return cities
  without(cities, marks[..marks.size - 1]) & ~subsets.only(last)
}

spec fn has_walks_from(
  next: Arrivals,
  marks: [Item],
  before: [Arrivals],
  index: Int,
  leg: Departures,
  position: Item,
) -> Bool {
  0 <= index < 1 << 17
    and position < marks.size
    and before.get(u32(index) ^ subsets.only(position)) is some(earlier)
    and next.cover(marks[position], earlier, leg)
}

spec fn has_walks(
  next: Arrivals,
  origins: Origins,
  marks: [Item],
  before: [Arrivals],
  index: Int,
  leg: Departures,
) -> Bool {
  opaque

  0 <= index < min(before.size, 1 << 17)
    and (every position in 0..max_items {
      if subsets.has(u32(index), position) and subsets.has(origins.code, position) {
        has_walks_from(next, marks, before, index, leg, position)
      }
    })
    and every city in 0..max_items {
      if subsets.has(origins.unmarked, city) { next.cover(city, before[index], leg) }
    }
}

proof fn keeps_walks(
  next: Arrivals,
  earlier: Arrivals,
  origins: Origins,
  marks: [Item],
  before: [Arrivals],
  index: Int,
  leg: Departures,
) {
  require next.are_within(earlier), has_walks(earlier, origins, marks, before, index, leg)
  claim has_walks(next, origins, marks, before, index, leg)
}

spec fn is_next(
  next: Arrivals,
  fares: Fares,
  marks: [Item],
  concert: Int,
  free: Subset,
  movable: Subset,
  leg: Departures,
  before: [Arrivals],
  index: Int,
) -> Bool {
  opaque

  require 1 <= concert < fares.size, marks.size <= landmarks.max_per_group, 0 <= index < 1 << 17

  code = index & ((1 << marks.size) - 1)
  not (marks.size - (fares.size - concert) <= code.count_ones() <= concert)
    or (has_walks(next, origins_of(free, marks), marks, before, index, leg)
      and (index == code or has_walks(next, origins_of(movable, marks), marks, before, code, leg)))
}

spec fn are_rows(rows: [Row], arrivals: [Arrivals], marks: [Item]) -> Bool {
  require marks.size <= landmarks.max_per_group, arrivals.size <= 1 << 17

  rows.size == arrivals.size and every index, row in rows {
    (every city in 0..max_items { marks.has(city) or row[city] == arrivals[index].best[city] })
      and every position, city in marks {
        not subsets.has(u32(index), position)
          or (arrivals.get(u32(index) ^ subsets.only(position)) is some(other)
            and row[city] == other.best[city])
      }
  }
}

spec fn Group.admits(self, rival: Rival, concert: Int, pick: Int, moves: Moves) -> Bool {
  @fares.allow(rival)
    and @pick(rival, concert) == pick
    and rival.moves_before(concert) <= moves <= @max_moves
}

spec fn Group.arrival_holds(
  self,
  arrivals: [Arrivals],
  concert: Int,
  rival: Rival,
  moves: Moves,
) -> Bool {
  opaque

  from = if concert == 0 { -1 } else { rival.city(concert - 1) }
  arrivals.get(slot(@marks, moves, rival.opening(concert))) is some(arrival)
    and arrival.via(from, rival.city(concert)) <= @units_to(rival, concert)
}

spec fn Group.arrivals_hold(self, arrivals: [Arrivals], concert: Int, pick: Int) -> Bool {
  opaque

  arrivals.size == slot_count(@marks, @max_moves) and every rival: Rival {
    every moves in 0..2 {
      if @admits(rival, concert, pick, moves) { @arrival_holds(arrivals, concert, rival, moves) }
    }
  }
}

spec fn Group.all_arrivals_hold(self, arrivals: [List<Arrivals>], concert: Int) -> Bool {
  @fares.calendar.nights.get(concert) is some(choices)
    and choices.size <= arrivals.size
    and every pick in 0..choices.size { @arrivals_hold(arrivals[pick], concert, pick) }
}

spec fn Group.row_holds(self, rows: [Row], concert: Int, rival: Rival, moves: Moves) -> Bool {
  opaque

  rows.get(slot(@marks, moves, rival.opening(concert + 1))) is some(row)
    and row[rival.city(concert)] <= @units_to(rival, concert)
}

spec fn Group.rows_hold(self, rows: [Row], concert: Int, pick: Int) -> Bool {
  opaque

  every rival: Rival {
    every moves in 0..2 {
      if @admits(rival, concert, pick, moves) { @row_holds(rows, concert, rival, moves) }
    }
  }
}

spec fn Group.table_holds(self, rows: [List<List<Row>>], concerts: Int) -> Bool {
  rows.size == concerts <= @fares.size and every concert, picks in rows {
    picks.size == @fares.calendar.nights[concert].size
      and every pick, each in picks { @rows_hold(each, concert, pick) }
  }
}

proof fn slot_splits(marks: [Item], moves: Moves, subset: Subset) {
  spec code = code_of(marks, subset)

  require marks.size <= landmarks.max_per_group

  claim code < 1 << marks.size and slot(marks, 0, subset) == code
  claim slot(marks, moves, subset) == code + if moves == 0 { 0 } else { 1 << marks.size }
  claim Int(slot(marks, moves, subset)) & ((1 << marks.size) - 1) == code
}

proof fn slot_with_other_city(marks: [Item], moves: Moves, subset: Subset, city: Item) {
  require not marks.has(city), not subsets.has(subset, city)
  claim code_of(marks, subset | subsets.only(city)) == code_of(marks, subset)
  claim slot(marks, moves, subset | subsets.only(city)) == slot(marks, moves, subset)

  subsets.same_members(code_of(marks, subset | subsets.only(city)), code_of(marks, subset))
}

proof fn slot_with_landmark(marks: [Item], moves: Moves, subset: Subset, position: Item) {
  spec more = subset | subsets.only(marks[position])

  require landmarks.is_group(marks, max_items),
    position < marks.size,
    not subsets.has(subset, marks[position])

  claim code_of(marks, more).count_ones() == code_of(marks, subset).count_ones() + 1
  claim subsets.has(slot(marks, moves, more), position)
  claim slot(marks, moves, more) ^ subsets.only(position) == slot(marks, moves, subset)

  subsets.with_member(code_of(marks, subset), position)
  subsets.same_members(code_of(marks, more), code_of(marks, subset) | subsets.only(position))
}

// Each concert plays at most one more landmark.
proof fn landmarks_played(marks: [Item], rival: Rival, size: subsets.Count, from: Int, to: Int) {
  require landmarks.is_group(marks, size), rival.plays_each_once(size), 0 <= from <= to <= size
  decreases to
  claim code_of(marks, rival.opening(to)).count_ones()
    <= code_of(marks, rival.opening(from)).count_ones() + to - from

  if from < to {
    landmarks_played(marks, rival, size, from, to - 1)
    rivals.opening_grows(rival, size, to - 1)
    if marks.find(rival.city(to - 1)) is some(position) {
      slot_with_landmark(marks, 0, rival.opening(to - 1), position)
    } else {
      slot_with_other_city(marks, 0, rival.opening(to - 1), rival.city(to - 1))
    }
  }
}

// No order has one of the codes that `travel` skips.
proof fn code_is_not_skipped(marks: [Item], rival: Rival, size: subsets.Count, concert: Int) {
  require landmarks.is_group(marks, size), rival.plays_each_once(size), 0 <= concert <= size
  claim marks.size - (size - concert)
    <= Int(code_of(marks, rival.opening(concert))).count_ones()
    <= concert

  landmarks_played(marks, rival, size, 0, concert)
  landmarks_played(marks, rival, size, concert, size)
  rivals.opening_ends_whole(rival, size)
  subsets.members_of_first(size)
  subsets.members_of_first(marks.size)
  subsets.same_members(code_of(marks, rival.opening(0)), 0)
  subsets.same_members(code_of(marks, rival.opening(size)), subsets.first_items(marks.size))
}

proof fn first_arrivals_hold(group: Group, arrivals: [Arrivals], pick: Int) {
  require group.is_valid(), arrivals.size == slot_count(group.marks, group.max_moves)
  require arrivals[0] == Arrivals.at_start()
  require group.max_moves == 0 or arrivals[1 << group.marks.size] == Arrivals.at_start()
  claim group.arrivals_hold(arrivals, 0, pick)

  subsets.same_members(code_of(group.marks, 0), 0)
}

// The walks that were added from some cities include those that play `from` after `subset`.
proof fn walk_is_added(
  next: Arrivals,
  cities: Subset,
  marks: [Item],
  before: [Arrivals],
  leg: Departures,
  moves: Moves,
  subset: Subset,
  from: Item,
) {
  require landmarks.is_group(marks, max_items),
    subsets.has(cities, from),
    not subsets.has(subset, from)
  require has_walks(
    next,
    origins_of(cities, marks),
    marks,
    before,
    slot(marks, moves, subset | subsets.only(from)),
    leg,
  )
  claim before.get(slot(marks, moves, subset)) is some(earlier) and next.cover(from, earlier, leg)

  if marks.find(from) is some(position) {
    slot_with_landmark(marks, moves, subset, position)
    prove subsets.has(code_of(marks, cities), position)
  } else {
    slot_with_other_city(marks, moves, subset, from)
  }
}

// The arrivals on one night have the walks from an earlier one, if it may come just before.
spec fn Group.are_next(
  self,
  concert: Int,
  earlier: Int,
  pick: Int,
  before: [List<Arrivals>],
  arrivals: [Arrivals],
) -> Bool {
  opaque

  leg = @leg(concert - 1, earlier, pick) else return true
  date = @fares.calendar.night(concert - 1, earlier).date
  free = @fares.free.get(date) else return false
  movable = @fares.movable.get(date) else return false
  @is_valid()
    and 1 <= concert < @fares.size
    and 0 <= earlier < before.size
    and arrivals.size == slot_count(@marks, @max_moves)
    and every index, next in arrivals {
      is_next(next, @fares, @marks, concert, free, movable, leg, before[earlier], index)
    }
}

proof fn are_still_next(
  group: Group,
  concert: Int,
  earlier: Int,
  pick: Int,
  before: [List<Arrivals>],
  fewer: [Arrivals],
  arrivals: [Arrivals],
) {
  require group.are_next(concert, earlier, pick, before, fewer), arrivals.size == fewer.size
  require every index, next in arrivals { next.are_within(fewer[index]) }
  claim group.are_next(concert, earlier, pick, before, arrivals)

  (fares, date) = (group.fares, group.fares.calendar.night(concert - 1, earlier).date)
  if group.leg(concert - 1, earlier, pick) is some(leg)
      and fares.free.get(date) is some(free)
      and fares.movable.get(date) is some(movable) {
    prove every index, next in arrivals {
      is_next(next, fares, group.marks, concert, free, movable, leg, before[earlier], index)
    } by {
      is_still_next(
        next,
        fewer[index],
        fares,
        group.marks,
        concert,
        free,
        movable,
        leg,
        before[earlier],
        index,
      )
    }
  }
}

proof fn is_still_next(
  next: Arrivals,
  fewer: Arrivals,
  fares: Fares,
  marks: [Item],
  concert: Int,
  free: Subset,
  movable: Subset,
  leg: Departures,
  before: [Arrivals],
  index: Int,
) {
  require 1 <= concert < fares.size, marks.size <= landmarks.max_per_group, 0 <= index < 1 << 17
  require is_next(fewer, fares, marks, concert, free, movable, leg, before, index),
    next.are_within(fewer)
  claim is_next(next, fares, marks, concert, free, movable, leg, before, index)
}

proof fn next_arrival_holds(
  group: Group,
  concert: Int,
  nightly: [List<Arrivals>],
  arrivals: [Arrivals],
  rival: Rival,
  moves: Moves,
) {
  spec earlier = group.pick(rival, concert - 1)
  spec pick = group.pick(rival, concert)

  require group.is_valid(),
    1 <= concert < group.fares.size,
    group.admits(rival, concert, pick, moves)
  require group.are_next(concert, earlier, pick, nightly, arrivals),
    group.all_arrivals_hold(nightly, concert - 1)

  claim group.arrival_holds(arrivals, concert, rival, moves)

  (fares, marks) = (group.fares, group.marks)
  (played, from) = (rival.opening(concert - 1), rival.city(concert - 1))
  follows_the_calendar(fares, rival, concert - 1)
  rivals.opening_grows(rival, fares.size, concert - 1)
  code_is_not_skipped(marks, rival, fares.size, concert)
  slot_splits(marks, moves, rival.opening(concert))
  index = slot(marks, moves, rival.opening(concert))
  if concert > 1 {
    rivals.cities_differ(rival, fares.size, concert - 2, concert)
  }

  if group.leg(concert - 1, earlier, pick) is some(leg)
      and fares.free.get(rival.date(concert - 1)) is some(free)
      and fares.movable.get(rival.date(concert - 1)) is some(movable) {
    before = nightly[earlier]
    prove group.arrivals_hold(before, concert - 1, earlier)
    prove arrivals.size == slot_count(marks, group.max_moves)
    prove is_next(arrivals[index], fares, marks, concert, free, movable, leg, before, index)
    prove subsets.has(free, from) == (rival.clash != concert - 1)
    if rival.clash == concert - 1 {
      walk_is_added(arrivals[index], movable, marks, before, leg, 0, played, from)
      prove group.arrival_holds(before, concert - 1, rival, 0)
    } else {
      walk_is_added(arrivals[index], free, marks, before, leg, moves, played, from)
      prove group.arrival_holds(before, concert - 1, rival, moves)
    }

    prove group.arrival_holds(arrivals, concert, rival, moves)
  }
}

proof fn next_arrivals_hold(
  group: Group,
  concert: Int,
  pick: Int,
  before: [List<Arrivals>],
  arrivals: [Arrivals],
) {
  require group.is_valid(),
    1 <= concert < group.fares.size,
    group.all_arrivals_hold(before, concert - 1)
  require arrivals.size == slot_count(group.marks, group.max_moves)
  require every earlier in 0..group.fares.calendar.kinds[concert - 1].size {
    group.are_next(concert, earlier, pick, before, arrivals)
  }

  claim group.arrivals_hold(arrivals, concert, pick)

  prove every rival: Rival {
    every moves in 0..2 {
      if group.admits(rival, concert, pick, moves) {
        group.arrival_holds(arrivals, concert, rival, moves)
      }
    }
  } by {
    next_arrival_holds(group, concert, before, arrivals, rival, moves)
  }
}

spec fn Group.gain_rows(self, concert: Int, pick: Int, arrivals: [Arrivals], rows: [Row]) -> Bool {
  @is_valid()
    and 0 <= concert < @fares.size
    and arrivals.size == slot_count(@marks, @max_moves)
    and @arrivals_hold(arrivals, concert, pick)
    and are_rows(rows, arrivals, @marks)
}

proof fn new_row_holds(
  group: Group,
  concert: Int,
  pick: Int,
  arrivals: [Arrivals],
  rows: [Row],
  rival: Rival,
  moves: Moves,
) {
  require group.gain_rows(concert, pick, arrivals, rows), group.admits(rival, concert, pick, moves)
  claim group.row_holds(rows, concert, rival, moves)

  (marks, city) = (group.marks, rival.city(concert))
  rivals.opening_grows(rival, group.fares.size, concert)
  slot_splits(marks, moves, rival.opening(concert + 1))
  prove group.arrival_holds(arrivals, concert, rival, moves)
  row = rows[slot(marks, moves, rival.opening(concert + 1))]
  prove row[city] == arrivals[slot(marks, moves, rival.opening(concert))].best[city] by {
    if marks.find(city) is some(position) {
      slot_with_landmark(marks, moves, rival.opening(concert), position)
    } else {
      slot_with_other_city(marks, moves, rival.opening(concert), city)
    }
  }
}

proof fn new_rows_hold(group: Group, concert: Int, pick: Int, arrivals: [Arrivals], rows: [Row]) {
  require group.gain_rows(concert, pick, arrivals, rows)
  claim group.rows_hold(rows, concert, pick)

  prove every rival: Rival {
    every moves in 0..2 {
      if group.admits(rival, concert, pick, moves) { group.row_holds(rows, concert, rival, moves) }
    }
  } by {
    new_row_holds(group, concert, pick, arrivals, rows, rival, moves)
  }
}

proof fn units_are_at_most_cents(group: Group, shift: Shift, rival: Rival, concert: Int) {
  require group.is_valid(), walks.are_departures(group.kinds, group.fares, shift)
  require group.fares.allow(rival), 0 <= concert <= group.fares.size
  claim group.units_to(rival, concert) <= group.fares.cost_to(rival, concert) >> shift

  if concert > 0 { units_are_at_most_cents(group, shift, rival, concert - 1) }
}

proof fn tables_make_bounds(made: Bounds, fares: Fares, kinds: [Departures], concerts: Int) {
  require walks.are_departures(kinds, fares, made.shift),
    made.have_fares(fares),
    concerts <= fares.size
  require made.tables.size == groups
  require every number, marks in made.marks.cities {
    group = Group { fares, kinds, marks, max_moves: made.max_moves }
    group.is_valid() and group.table_holds(made.tables[number], concerts)
  }

  claim made.hold(fares, concerts)

  prove every rival: Rival {
    every concert in 0..concerts {
      every moves in 0..=made.max_moves {
        if fares.allow(rival) and rival.moves_before(concert) <= moves {
          made.is_within(
            concert,
            fares.calendar.pick(rival, concert),
            rival.opening(concert + 1),
            moves,
            rival.city(concert),
            fares.cost_to(rival, concert) >> made.shift,
          )
        }
      }
    }
  } by {
    pick = fares.calendar.pick(rival, concert)
    follows_the_calendar(fares, rival, concert)
    prove every number, marks in made.marks.cities {
      index = slot(marks, moves, rival.opening(concert + 1))
      row_in(made.tables[number], concert, pick, index) is some(row)
        and row[rival.city(concert)] <= fares.cost_to(rival, concert) >> made.shift
    } by {
      group = Group { fares, kinds, marks, max_moves: made.max_moves }
      units_are_at_most_cents(group, made.shift, rival, concert)
      prove group.rows_hold(made.tables[number][concert][pick], concert, pick)
      prove group.row_holds(made.tables[number][concert][pick], concert, rival, moves)
    }
  }
}
