// A layer of the Held-Karp table that has only the cells which could be part of a cheap enough
// tour.
//
// The cells are numbered with no gaps. Threads first take equal ranges of them, and mark the cities
// that each could be reached from. They then take a city each, and make its cells of the next
// layer.
import masks
import parallel
import cpu/simd512
import ./bounds { Bounds, Moves }
import ./fares { Fares }
import ./subsets { Item, Subset, max_items }
import ./walks

// A concert and a city in one number.
pub type Booking = u16
pub const no_booking: Booking = max_items * max_items

pub fn concert_and_city(booking: Booking) -> (Int, Int) {
  (booking / max_items, booking % max_items)
}

// The least that it costs to play `city`, and then every other city that isn't in `opening`, if
// the booking `moved` is moved.
pub data Finish { cents: Int, opening: Subset, moved: Booking, city: u8 where it < max_items }

const blank = Finish { cents: 0, opening: 0, moved: no_booking, city: 0 }

// For each city, a bit for each of 64 cells, which is set if it's worth coming from that city.
type Block = [u64; max_items]
const block_size = 64

// What one layer is made by. `limit` is the most that a tour's legs may cost.
pub data Step { legs: read Fares, bounds: read Bounds, concert: Item, moves: Moves, limit: Int }

// The lists are longer than `size`, since each layer reuses the memory of those before it.
pub type Frontier {
  pub readonly size: Size = 0,
  current: List<Finish> = [],
  spare: List<Finish> = [],
  blocks: List<Block> = [],
}

pub fn Frontier.new() -> Frontier { Frontier {} }

// Goes back to the end of the tour, where nothing is left to play.
pub fn Frontier.restart(edit self, cities: Subset) {
  @current.grow_to(1, blank)
  @current[0] = Finish { ..blank, opening: cities }
  @size = 1
}

pub fn Frontier.cells(self) -> [Finish] { @current[..@size] }

// Becomes the layer for one concert earlier, and takes the cells that it tried from `budget`.
// Returns false, and stays as it was, if that would be more than the budget.
pub fn Frontier.advance(edit self, step: Step, blocks_per_range: Int, edit budget: Int) -> Bool {
  cells = @current[..@size]
  block_count = cells.size.ceil_div(block_size)
  @blocks.grow_to(block_count, [0; max_items])
  edit blocks = @blocks[..block_count]
  blocks.parallel_chunks(blocks_per_range, (start, edit range) => {
    step.mark(cells[start * block_size..], edit range)
  })

  starts = starts_by_city(blocks)
  tried = starts[max_items]
  if tried > budget { return false }
  budget -= tried

  @spare.grow_to(tried, blank)
  var size = 0
  if block_count <= blocks_per_range {
    for city in 0..step.legs.size {
      end = size + starts[city + 1] - starts[city]
      size += step.extend(cells, blocks, city, edit @spare[size..end])
    }
  } else {
    counts = parallel.map_parts(edit @spare, starts[..=step.legs.size], (city, edit part) => {
      step.extend(cells, blocks, city, edit part)
    })

    for city, count in counts {
      @spare.copy_items(starts[city], size, count)
      size += count
    }
  }

  swap(edit @current, edit @spare)
  @size = size
  true
}

// Fills the blocks for the first of `cells`.
simd fn Step.mark(self, cells: [Finish], edit blocks: [Block]) {
  simd512.enable()
  fares_to = @bounds.fares_to[@legs.kinds[@concert]]
  free = @legs.free[@concert]
  for index, edit block in blocks {
    var origins = [u32(0); block_size]
    for position, cell in cells.chunk_up_to(index, block_size) {
      moves: Moves = @moves & Int(cell.moved == no_booking)
      least = @bounds.row(@concert, cell.opening, moves)
      fare = fares_to[cell.city]
      slack = walks.in_units(@limit - cell.cents, @bounds.shift)
      affordable = masks.bitmask_x32(city => least[city].saturating_add(fare[city]) <= slack)
      origins[position] = affordable & cell.opening & (free | (u32.max_value() * u32(moves)))
    }

    for city in 0..@legs.size {
      bit = subsets.only(city)
      block[city] = masks.bitmask_x64(position => origins[position] & bit != 0)
    }
  }
}

// Returns where each city's marks start, if they're listed by city, and then their total.
simd fn starts_by_city(blocks: [Block]) -> [Int; max_items + 1] {
  var starts = [0; max_items + 1]
  for block in blocks {
    for city in 0..max_items { starts[city + 1] += block[city].count_ones() }
  }

  for city in 0..max_items { starts[city + 1] += starts[city] }
  starts
}

// Puts `city` before each cell that's marked for it, and keeps the cheapest for each subset. `out`
// has room for them all, and the result is how many were kept.
simd fn Step.extend(self, cells: [Finish], blocks: [Block], city: Item, edit out: [Finish]) -> Int {
  if out.is_empty() { return 0 }
  prices = @legs.after(@concert)[city]
  is_free = subsets.has(@legs.free[@concert], city)
  booking = if is_free { no_booking } else { u16(@concert * max_items + city) }

  // This is a hash table by subset. A slot has 0, or 1 more than a position in `out`.
  bits = out.size.bit_width() + 2
  var slots = List.filled(1 << bits, u32(0)), count = 0
  for index, block in blocks {
    var marked = block[city]
    while marked != 0 {
      later = cells[index * block_size + marked.trailing_zeros()]
      marked &= marked - 1
      cell = Finish {
        cents: later.cents + prices[later.city],
        opening: later.opening ^ subsets.only(city),
        moved: min(later.moved, booking),
        city: u8(city),
      }

      if cell.cents > @limit { continue }
      var slot = Int((u64(cell.opening) *% 0x9e37_79b9_7f4a_7c15) >> (64 - bits))
      loop {
        if slots[slot] == 0 {
          out[count] = cell
          count += 1
          slots[slot] = u32(count)
          break
        }

        if out[slots[slot] - 1].absorb(cell) { break }
        slot = (slot + 1) & (slots.size - 1)
      }
    }
  }

  count
}

// If one of two cells for a city makes the other needless, this becomes that one and returns true.
// A booking is only worth moving if that's cheaper than moving none.
inline fn Finish.absorb(edit self, other: Finish) -> Bool {
  if @opening != other.opening { return false }
  if @moved == other.moved {
    @cents = min(@cents, other.cents)
    true
  } else if other.moved == no_booking and other.cents <= @cents {
    self = other
    true
  } else {
    @moved == no_booking and @cents <= other.cents
  }
}
