// What one step does to a layer's cells, whichever threads do it.
part of frontier

pub spec fn Step.is_valid(self) -> Bool {
  @concert < @fares.size and @fares.calendar.has(@concert, @pick) and @bounds.have_fares(@fares)
}

spec fn Step.date(self) -> tour.Date { @fares.calendar.night(@concert, @pick).date }

spec fn Step.moves_left(self, later: Finish) -> Moves {
  if later.moved == no_booking { @moves } else { 0 }
}

spec fn Step.fare_to(self, later: Finish, city: Item) -> Int {
  @fares.fare(@concert, @pick, later.pick, city, later.city)
}

spec fn Step.booking(self, later: Finish, city: Item) -> Int {
  min(
    Int(later.moved),
    if @fares.is_free(city, @date()) { Int(no_booking) } else { @date() * max_items + city },
  )
}

spec fn Step.may_precede(self, later: Finish, city: Item) -> Bool {
  @fares.calendar.link(@concert, @pick, later.pick) is not none
    and subsets.has(later.opening, city)
    and (@fares.is_free(city, @date())
      or (@fares.is_movable(city, @date()) and @moves_left(later) == 1))
}

spec fn Step.can_afford(self, later: Finish, city: Item) -> Bool {
  units = ((@limit - later.cents) >> @bounds.shift) - (@fare_to(later, city) >> @bounds.shift)
  later.cents + @fare_to(later, city) <= @limit
    and units >= 0
    and @bounds.is_within(@concert, @pick, later.opening, @moves_left(later), city, units)
}

spec fn Step.is_mark(self, later: Finish, city: Item, is_set: Bool) -> Bool {
  opaque

  if is_set {
    @may_precede(later, city)
  } else {
    not (@may_precede(later, city) and @can_afford(later, city))
  }
}

spec fn Step.is_block(self, cells: [Finish], index: Int, block: Block) -> Bool {
  opaque

  every number, later in cells {
    every city in 0..@fares.size {
      if 0 <= number - index * block_size < block_size {
        @is_mark(later, city, has_bit(block[city], number - index * block_size))
      }
    }
  }
}

spec fn Step.are_marks(self, cells: [Finish], blocks: [Block]) -> Bool {
  cells.size <= blocks.size * block_size
    and every index, block in blocks { @is_block(cells, index, block) }
}

// It makes the other cell needless.
spec fn Finish.covers(self, other: Finish) -> Bool {
  @city == other.city
    and @pick == other.pick
    and @opening == other.opening
    and @cents <= other.cents
    and (@moved == other.moved or @moved == no_booking)
}

// The cell is what comes of playing its city before `later`.
spec fn Step.extends(self, later: Finish, cell: Finish) -> Bool {
  opaque

  cell.city < @fares.size
    and cell.pick == @pick
    and @may_precede(later, cell.city)
    and cell.cents == later.cents + @fare_to(later, cell.city)
    and cell.cents <= @limit
    and cell.opening == later.opening ^ subsets.only(cell.city)
    and cell.moved == @booking(later, cell.city)
}

spec fn Step.only_extends(self, cells: [Finish], next: [Finish]) -> Bool {
  opaque

  every cell in next {
    any later in cells { @extends(later, cell) }
  }
}

// Unless the bounds rule it out, some cell is as good as playing `city` before `later`.
spec fn Step.keeps(self, later: Finish, city: Item, next: [Finish]) -> Bool {
  opaque

  not (@may_precede(later, city) and @can_afford(later, city)) or any cell in next {
    cell.city == city
      and cell.pick == @pick
      and cell.opening == later.opening ^ subsets.only(city)
      and cell.cents <= later.cents + @fare_to(later, city)
      and (cell.moved == @booking(later, city) or cell.moved == no_booking)
  }
}

spec fn Step.makes_for(self, city: Item, cells: [Finish], next: [Finish]) -> Bool {
  opaque

  @only_extends(cells, next) and every later in cells { @keeps(later, city, next) }
}

// `next` is the next layer, for the first few cities.
pub spec fn Step.makes(self, cells: [Finish], next: [Finish], cities: subsets.Count) -> Bool {
  opaque

  @only_extends(cells, next) and every later in cells {
    every city in 0..cities { @keeps(later, city, next) }
  }
}

// `next` is the next layer, for these steps' nights.
pub spec fn all_make(steps: [Step], cells: [Finish], next: [Finish]) -> Bool {
  opaque

  (every cell in next {
    any step in steps { step.gives(cells, cell) }
  }) and every step in steps { step.keeps_all(cells, next) }
}

spec fn Step.gives(self, cells: [Finish], cell: Finish) -> Bool {
  opaque

  any later in cells { @extends(later, cell) }
}

spec fn Step.keeps_all(self, cells: [Finish], next: [Finish]) -> Bool {
  opaque

  every later in cells {
    every city in 0..@fares.size { @keeps(later, city, next) }
  }
}

spec fn Step.is_part(
  self,
  cells: [Finish],
  city: Item,
  parts: [Finish],
  starts: [Int],
  count: Int,
) -> Bool {
  city + 1 < starts.size
    and 0 <= starts[city] <= starts[city] + count <= starts[city + 1] <= parts.size
    and @makes_for(city, cells, parts[starts[city]..starts[city + 1]][..count])
}

spec fn is_table(slots: [u32], out: [Finish], count: Int, pick: Int, city: Int) -> Bool {
  count <= out.size
    and (every slot in slots { slot <= count })
    and every at in 0..count { out[at].pick == pick and out[at].city == city }
}

spec fn is_inserted(cell: Finish, before: [Finish], next: [Finish]) -> Bool {
  next.size >= before.size
    and (any kept in next { kept.covers(cell) })
    and (every at, earlier in before { next[at].covers(earlier) })
    and every at, kept in next { kept == cell or (at < before.size and kept == before[at]) }
}

proof fn lowest_bit_goes(bits: u64) {
  require bits != 0
  claim every bit in 0..64 {
    has_bit(bits & (bits - 1), bit) == (has_bit(bits, bit) and bit != bits.trailing_zeros())
  }
}

proof fn one_more_cell(
  step: Step,
  cells: [Finish],
  later: Finish,
  cell: Finish,
  before: [Finish],
  next: [Finish],
) {
  require is_inserted(cell, before, next),
    step.only_extends(cells, before),
    cells.has(later),
    step.extends(later, cell)
  claim step.only_extends(cells, next) and step.keeps(later, cell.city, next)
  claim every other in cells {
    if step.keeps(other, cell.city, before) { step.keeps(other, cell.city, next) }
  }
}

proof fn one_more_city(
  step: Step,
  cells: [Finish],
  city: Item,
  made: [Finish],
  more: [Finish],
  next: [Finish],
) {
  require step.makes(cells, made, city), step.makes_for(city, cells, more), next == made + more
  claim step.makes(cells, next, city + 1)
}

proof fn one_more_night(
  steps: [Step],
  done: Int,
  cells: [Finish],
  made: [Finish],
  more: [Finish],
  next: [Finish],
) {
  require 0 <= done < steps.size, all_make(steps[..done], cells, made), next == made + more
  require steps[done].makes(cells, more, steps[done].fares.size)
  claim all_make(steps[..done + 1], cells, next)

  prove every cell in more { steps[done].gives(cells, cell) }
  prove every step in steps[..done] { step.keeps_all(cells, next) } by {
    prove step.keeps_all(cells, made)
  }
}
