// A layer of the Held-Karp table that has only the cells which could be part of a cheap enough
// tour.
//
// The cells are numbered with no gaps. Threads first take equal ranges of them, and mark the cities
// that each could be reached from. They then take a city each, and make its cells of the next
// layer. That's done for each night on which the concert could be played.
part proofs/frontier, proofs/endings

import masks
import parallel
import cpu/simd512
import ./bounds { Bounds, Moves }
import ./budget { Budget, Shortage }
import ./calendar { Pick }
import ./fares { Fares, follows_the_calendar, no_way, same_cities_cost_the_same }
import ./rivals { Rival, no_clash }
import ./subsets { Item, Subset, max_items }
import ./tour
import ./walks

// A booking's date and city in one number.
pub type BookingNumber = u16
pub const no_booking: BookingNumber = tour.max_dates * max_items

pub fn date_and_city(booking: BookingNumber) -> (Int, Int) {
  (booking / max_items, booking % max_items)
}

// The least that it costs to play `city` on the night `pick`, and then every other city that isn't
// in `opening`, if the booking `moved` is moved.
pub data Finish {
  cents: Int,
  opening: Subset,
  moved: BookingNumber,
  pick: u8,
  city: u8 where it < max_items,
}

const blank = Finish { cents: 0, opening: 0, moved: no_booking, pick: 0, city: 0 }

// For each city, a bit for each of 64 cells, which is set if it's worth coming from that city.
type Block = [u64; max_items]
const block_size = 64

pub const bytes_per_cell = 16
const bytes_per_block = 8 * max_items
const bytes_per_slot = 4

// What a layer's cells for one night are made by. `limit` is the most that a tour's legs may cost.
pub data Step {
  fares: read Fares,
  bounds: read Bounds,
  concert: Item,
  pick: Pick,
  moves: Moves,
  limit: Int where it < no_way,
}

// The lists are longer than `size`, since each layer reuses the memory of those before it.
pub type Frontier {
  pub readonly size: Size = 0,
  current: List<Finish> = [],
  spare: List<Finish> = [],
  blocks: List<Block> = [],
}
  claim @size <= @current.size

pub fn Frontier.new() -> Frontier { Frontier {} }

// Goes back to the end of the tour, where nothing is left to play.
pub fn Frontier.restart(edit self, fares: Fares) {
  claim every moves: Moves {
    every limit: Int { is_layer(@cells(), fares, fares.size, moves, limit) }
  } by {
    last_layer(@cells(), fares, moves, limit)
  }

  @current.grow_to(1, blank)
  @current[0] = Finish { ..blank, opening: fares.cities() }
  @size = 1
}

pub fn Frontier.cells(self) -> [Finish] { @current[..@size] }

// Returns the memory that it holds, once it has room for this many blocks and new cells.
pub fn Frontier.bytes(self, blocks: Int = 0, new_cells: Int = 0) -> Int {
  (@current.size + max(@spare.size, new_cells)) * bytes_per_cell
    + max(@blocks.size, blocks) * bytes_per_block
}

// Becomes the layer for one concert earlier, given a step for each of its nights, and pays for the
// cells that it tries. It fails, and keeps its cells, if it can't pay or would hold more than
// `room` bytes.
pub fn Frontier.advance(
  edit self,
  steps: [Step],
  blocks_per_range: Int,
  edit budget: Budget,
  room: Int,
) {
  proved require every step in steps { step.is_valid() }
  claim if succeeds { all_make(steps, (old self).cells(), @cells()) }

  var size: Size = 0
  for done, step in steps {
    // The next layer has the cells of the nights that are done.
    invariant size <= @spare.size and all_make(steps[..done], @cells(), @spare[..size])

    spec made = @spare[..size]
    count = @add_night(step, size, blocks_per_range, edit budget, room)
    proof one_more_night(
      steps,
      done,
      @cells(),
      made,
      @spare[size..][..count],
      @spare[..size + count],
    )
    size += count
  }

  swap(edit @current, edit @spare)
  @size = size
}

// Writes one night's cells after the `made` that the next layer already has, and returns how many.
fn Frontier.add_night(
  edit self,
  step: Step,
  made: Size,
  blocks_per_range: Int,
  edit budget: Budget,
  room: Int,
) -> Size {
  proved require step.is_valid(), made <= @spare.size
  claim @size == old @size and @current == old @current
  claim if succeeds {
    made + result <= @spare.size
      and @spare[..made] == (old @spare)[..made]
      and step.makes(@cells(), @spare[made..][..result], step.fares.size)
  }

  cells = @current[..@size]
  block_count = cells.size.ceil_div(block_size)
  if @bytes(block_count) > room { fail Shortage.room }
  @blocks.grow_to(block_count, [0; max_items])
  step.mark_on_threads(cells, edit @blocks[..block_count], blocks_per_range)

  blocks = @blocks[..block_count]
  starts = starts_by_city(blocks)
  tried = starts[max_items]
  room_for_slots = room - @bytes(block_count, made + tried)
  (largest_slots, all_slots) = slot_bytes(starts)
  budget.spend(tried)
  if largest_slots > room_for_slots { fail Shortage.room }

  // Cities take turns if memory is short, so the number of threads can't decide whether it fits.
  @spare.grow_to(made + tried, blank)
  if block_count <= blocks_per_range or all_slots > room_for_slots {
    step.extend_in_turn(cells, blocks, starts, edit @spare[made..])
  } else {
    step.extend_on_threads(cells, blocks, starts[..=step.fares.size], edit @spare[made..])
  }
}

fn Step.mark_on_threads(self, cells: [Finish], edit blocks: [Block], blocks_per_range: Int) {
  proved require @is_valid(), cells.size <= blocks.size * block_size
  claim @are_marks(cells, blocks)

  blocks.parallel_chunks(blocks_per_range, (start, edit range) => {
    @mark(cells, start, edit range)
  })
}

// Fills a range of the blocks, from number `start`.
simd fn Step.mark(self, cells: [Finish], start: Size, edit blocks: [Block]) {
  proved require @is_valid()
  claim every index, block in blocks { @is_block(cells, start + index, block) }

  simd512.enable()
  for index, edit block in blocks {
    origins = @origins(cells.chunk_up_to(start + index, block_size))

    // In a function of its own, this loop is vectorized across cities, which is slower.
    for city in 0..@fares.size {
      invariant every done in 0..city {
        every position in 0..block_size {
          has_bit(block[done], position) == subsets.has(origins[position], done)
        }
      }

      bit = subsets.only(city)
      block[city] = masks.bitmask_x64(position => origins[position] & bit != 0)
    }
  }
}

// Returns the cities that it's worth coming from, for each of a block's cells.
inline fn Step.origins(self, cells: [Finish]) -> [Subset; block_size] {
  proved require @is_valid(), cells.size <= block_size
  claim every position, cell in cells {
    every city in 0..@fares.size { @is_mark(cell, city, subsets.has(result[position], city)) }
  }

  links = @fares.calendar.kinds[@concert][@pick]
  free = @fares.free_on(@concert, @pick)
  movable = @fares.movable_on(@concert, @pick)
  tonight = @bounds.on(@concert, @pick)
  var origins = [u32(0); block_size]
  for position, cell in cells {
    kind = links[cell.pick] else continue
    moves: Moves = @moves & Int(cell.moved == no_booking)
    least = tonight.row(cell.opening, moves)
    fare = @bounds.fares_to[kind][cell.city]
    slack = walks.in_units(@limit - cell.cents, @bounds.shift)
    affordable = masks.bitmask_x32(city => least[city].saturating_add(fare[city]) <= slack)
    origins[position] = affordable & cell.opening & (free | (movable * u32(moves)))
    prove every city in 0..@fares.size {
      @is_mark(cell, city, subsets.has(origins[position], city))
    } by {
      prove moves == @moves_left(cell)
    }
  }

  origins
}

// Returns where each city's marks start, if they're listed by city, and then their total.
simd fn starts_by_city(blocks: [Block]) -> [Int; max_items + 1] {
  var starts = [0; max_items + 1]
  for block in blocks {
    for city in 0..max_items { starts[city + 1] += block[city].count_ones() }
  }

  for city in 0..max_items { starts[city + 1] += starts[city] }
  starts
}

// A hash table for this many cells has 2^result slots.
inline fn slot_bits(cells: Int) -> Int { cells.bit_width() + 2 }

// Returns the memory for the largest of the cities' hash tables, and for all of them.
fn slot_bytes(starts: [Int; max_items + 1]) -> (Int, Int) {
  var largest = 0, all = 0
  for city in 0..max_items {
    bytes = bytes_per_slot << slot_bits(starts[city + 1] - starts[city])
    (largest, all) = (max(largest, bytes), all + bytes)
  }

  (largest, all)
}

// Writes the next layer at the start of `out`, and returns its size.
fn Step.extend_in_turn(
  self,
  cells: [Finish],
  blocks: [Block],
  starts: [Int],
  edit out: [Finish],
) -> Size {
  proved require @is_valid(), @are_marks(cells, blocks)
  claim result <= out.size and @makes(cells, out[..result], @fares.size)

  var size: Size = 0
  for city in 0..@fares.size {
    end = size + starts[city + 1] - starts[city]
    spec made = out[..size]
    count = @extend(cells, blocks, city, edit out[size..end])
    proof one_more_city(self, cells, city, made, out[size..end][..count], out[..size + count])
    size += count
  }

  size
}

// The same, but each city has its own part of `out`, and the gaps are closed afterward.
fn Step.extend_on_threads(
  self,
  cells: [Finish],
  blocks: [Block],
  starts: [Int],
  edit out: [Finish],
) -> Size {
  proved require @is_valid(), @are_marks(cells, blocks), starts.size == @fares.size + 1
  claim result <= out.size and @makes(cells, out[..result], @fares.size)

  counts = parallel.map_parts(
    edit out,
    starts,
    (city, edit part) => @extend(cells, blocks, city, edit part),
  )
  spec parts = out
  prove every city, count in counts { @is_part(cells, city, parts, starts, count) }

  var size: Size = 0
  for city, count in counts {
    invariant size <= starts[city] <= out.size and out[starts[city]..] == parts[starts[city]..]

    spec made = out[..size]
    out.copy_items(starts[city], size, count)
    proof one_more_city(
      self,
      cells,
      city,
      made,
      parts[starts[city]..starts[city + 1]][..count],
      out[..size + count],
    )
    size += count
  }

  size
}

// Puts `city` before each cell that's marked for it, and keeps the cheapest for each subset. `out`
// has room for them all, and the result is how many were kept.
simd fn Step.extend(
  self,
  cells: [Finish],
  blocks: [Block],
  city: Item,
  edit out: [Finish],
) -> Size {
  proved require @is_valid(), @are_marks(cells, blocks), city < @fares.size
  claim result <= out.size and @makes_for(city, cells, out[..result])

  links = @fares.calendar.kinds[@concert][@pick]
  date = @fares.calendar.date(@concert, @pick)
  is_free = subsets.has(@fares.free_on(@concert, @pick), city)
  booking = if is_free { no_booking } else { u16(date * max_items + city) }

  // This is a hash table by subset. A slot has 0, or 1 more than a position in `out`.
  bits = slot_bits(out.size)
  var slots = List.filled(if out.is_empty() { 0 } else { 1 << bits }, u32(0)), count: Size = 0
  for index, block in blocks {
    invariant is_table(slots, out, count, @pick, city) and @only_extends(cells, out[..count])
    invariant every done in 0..min(index * block_size, cells.size) {
      @keeps(cells[done], city, out[..count])
    }

    var marked = block[city]
    prove @is_block(cells, index, block)
    while marked != 0 {
      invariant marked & ~block[city] == 0
      invariant every done in 0..min((index + 1) * block_size, cells.size) {
        has_bit(marked, done - index * block_size) or @keeps(cells[done], city, out[..count])
      }

      later = cells[index * block_size + marked.trailing_zeros()]
      prove has_bit(block[city], marked.trailing_zeros()) and @may_precede(later, city)
      proof lowest_bit_goes(marked)
      marked &= marked - 1
      kind = links[later.pick] else panic("only nights that may follow are marked")
      cell = Finish {
        cents: later.cents + @fares.prices[kind][city][later.city],
        opening: later.opening ^ subsets.only(city),
        moved: min(later.moved, booking),
        pick: u8(@pick),
        city: u8(city),
      }

      if cell.cents > @limit { continue }
      spec before = out[..count]
      count = insert(cell, edit slots, bits, edit out, count)
      proof one_more_cell(self, cells, later, cell, before, out[..count])
    }
  }

  count
}

// Returns the new count of the cells in `out`.
inline fn insert(
  cell: Finish,
  edit slots: [u32],
  bits: Int,
  edit out: [Finish],
  count: Size,
) -> Size {
  proved require is_table(slots, out, count, cell.pick, cell.city)
  claim is_table(slots, out, result, cell.pick, cell.city)
    and is_inserted(cell, (old out)[..count], out[..result])

  var slot = Int((u64(cell.opening) *% 0x9e37_79b9_7f4a_7c15) >> (64 - bits))
  while slots[slot] != 0 {
    if out[slots[slot] - 1].absorb(cell) { return count }

    slot = (slot + 1) & (slots.size - 1)
  }

  out[count] = cell
  slots[slot] = u32(count + 1)
  count + 1
}

// If one of two cells for a city makes the other needless, this becomes that one and returns true.
// A booking is only worth moving if that's cheaper than moving none.
inline fn Finish.absorb(edit self, other: Finish) -> Bool {
  proved require @city == other.city, @pick == other.pick
  claim self == old self or (result and self == other)
  claim if result { @covers(old self) and @covers(other) }

  if @opening != other.opening { return false }
  if @moved == other.moved {
    @cents = min(@cents, other.cents)
    true
  } else if other.moved == no_booking and other.cents <= @cents {
    self = other
    true
  } else {
    @moved == no_booking and @cents <= other.cents
  }
}
