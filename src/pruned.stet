// Held-Karp without the cells that can't matter.
//
// A pass builds the table from the last concert back to the first, and drops each cell whose cost
// and lower bound come to more than a limit. So it finds every tour within the limit, exactly.
// routes.stet uses passes to find the cheapest tour, and savings.stet to price the bookings.
import ./bounds { Moves }
import ./budget { Budget }
import ./fares { Fares }
import ./frontier { Frontier, Step, is_layer }
import ./guide { Guide }
import ./pace { Pace }

// A setup is the work of making tolls and bounds, counted in cells, so that passes can be weighed
// against it. Some of it is the same for any tour, and the rest grows with the calendar's links,
// since the walks follow each one. These are rough figures, and no answer depends on them.
const setup_cells = 32_768
const setup_cells_per_link = 128

// What a search keeps from one pass to the next.
pub data Search {
  guide: Guide,
  layer: Frontier,
  budget: Budget,
  room: Int,  // How many bytes its bounds and layers may hold.
  blocks_per_range: Int,
  setup: Int,
}

pub fn Search.new(take fares: Fares, cells: Int, room: Int, blocks_per_range: Int) -> Search {
  claim if succeeds {
    result.guide.is_ready() and result.guide.fares.agree_with(fares)
  }

  Search {
    setup: setup_cells + setup_cells_per_link * fares.calendar.link_count(),
    guide: Guide(fares, room),
    layer: Frontier(),
    budget: Budget(cells),
    room,
    blocks_per_range,
  }
}

pub fn Search.pace(self) -> Pace { Pace(@guide.fares.typical(), @setup) }

// Raises the limit for the next pass, gets the bounds and the budget ready for it, and returns it.
// `lowest` is a lower bound on the costs that are sought.
pub fn Search.begin_pass(edit self, edit limits: Pace, lowest: Int, highest: Int) -> Int {
  proved require @guide.is_ready()
  claim @guide.is_ready()
    and @guide.fares == old @guide.fares
    and @guide.bounds.max_moves == old @guide.bounds.max_moves
  claim if succeeds { result <= highest }

  base = @guide.fares.base
  limit = limits.next_limit(base + lowest, base + highest) - base
  @guide.coarsen(limit, @room_left())
  @budget.begin_pass(limits.allowance(@budget.left))
  limit
}

pub fn Search.bytes(self) -> Int { @guide.bounds.bytes() + @layer.bytes() }

// Returns how many more bytes it may hold.
pub fn Search.room_left(self) -> Int { @room - @bytes() }

// `kept_bytes` is what the caller holds of earlier layers, here and in `advance`.
pub fn Search.sharpen(edit self, concerts: Int, kept_bytes: Int = 0) {
  proved require @guide.bounds.hold(@guide.fares, concerts)
  claim @guide.bounds.hold(@guide.fares, concerts)
    and @guide.bounds.max_moves == old @guide.bounds.max_moves

  @guide.sharpen(concerts, @layer.size, @budget, @room_left() - kept_bytes)
}

// Makes the layer for a concert from the one after it, over tours that move up to `moves` bookings.
pub fn Search.advance(edit self, concert: Int, moves: Moves, limit: Int, kept_bytes: Int = 0) {
  proved require 0 <= concert < @guide.fares.size,
    @guide.bounds.hold(@guide.fares, concert + 1),
    moves <= @guide.bounds.max_moves
  proved require is_layer(@layer.cells(), @guide.fares, concert + 1, moves, limit)
  claim if succeeds {
    is_layer(@layer.cells(), @guide.fares, concert, moves, limit)
  }

  spec later = @layer.cells()
  var steps = List<Step>()
  for pick in 0..@guide.fares.calendar.picks(concert) {
    steps.push(Step { fares: @guide.fares, bounds: @guide.bounds, concert, pick, moves, limit })
  }

  @layer.advance(steps, @blocks_per_range, edit @budget, @room - kept_bytes - @guide.bounds.bytes())
  proof frontier.next_layer(steps, later, @layer.cells(), @guide.fares, concert, moves, limit)
}
