// What tells a pruned search which cells can't matter: the fares with their tolls, and lower bounds
// on them. The bounds are made again whenever the search needs others.
//
// Wherever `room_left` is given, it's how many more bytes the search may hold than it does now.
import ./bounds { Bounds, Moves }
import ./budget { Budget, Shortage }
import ./fares { Fares, no_way }
import ./landmarks { GroupSize }
import ./rivals { Rival }
import ./subsets { Subset }
import ./tolls
import ./tour { Constraint }
import ./walks { Shift, ceiling }

// These were chosen by timing. A group gets more landmarks whenever a layer has this many cells for
// each night and each subset of them.
pub const first_landmarks = 4
pub const more_landmarks = 2
pub const default_cells_per_code = 192

pub type Guide {
  pub readonly fares: Fares,
  pub readonly bounds: Bounds,
  pub readonly max_total: Int where it < no_way,  // No tour costs more.
  anchors: Subset,
  // They were set for moving the bookings that are still movable.
  tolls_suit_pricing: Bool = false,
  pub cells_per_code: Size = default_cells_per_code,  // Tests lower this, to sharpen small tours.
}

// Its bounds hold for every concert, and allow for moving a booking if there is one. No tour
// costs more than its `max_total`.
pub spec fn Guide.is_ready(self) -> Bool {
  @bounds.hold(@fares, @fares.size)
    and (@bounds.max_moves == 1 or every free in @fares.free { free == @fares.cities() })
    and cost_at_most(@fares, @max_total)
}

pub spec fn cost_at_most(fares: Fares, cents: Int) -> Bool {
  every rival: Rival {
    if fares.allow(rival) { fares.base + fares.cost(rival) <= cents }
  }
}

pub fn Guide.new(take fares: Fares, room_left: Int) -> Guide {
  claim if succeeds { result.is_ready() and result.fares.agree_with(fares) }

  max_total = fares.max_total()
  max_moves = Int(fares.free.any(free => free != fares.cities()))
  recipe = Recipe.first(fares, max_moves).with_new_tolls(edit fares, 0, room_left)
  Guide { bounds: recipe.make(fares, room_left), fares, max_total, anchors: recipe.anchors }
}

// Makes the first bounds again, for pricing the bookings that can still be moved.
pub fn Guide.start_again(edit self, room_left: Int) {
  claim if succeeds {
    @fares.agree_with(old @fares) and @bounds.hold(@fares, @fares.size) and @bounds.max_moves == 1
  }

  var recipe = Recipe { ..Recipe.first(@fares, 1), shift: @bounds.shift, anchors: @anchors }
  if not @tolls_suit_pricing {
    @fares.remove_tolls()
    recipe = recipe.with_new_tolls(edit @fares, 1, room_left)
    (@anchors, @tolls_suit_pricing) = (recipe.anchors, true)
  }

  @bounds = recipe.make(@fares, room_left)
}

// Rules out the tours that move any of these bookings.
pub fn Guide.leave_in_place(edit self, bookings: [Constraint]) {
  claim @fares.leave_out(old @fares, bookings)

  @fares.leave_in_place(bookings)
  if not bookings.is_empty() { @tolls_suit_pricing = false }
}

// Remakes the bounds in a larger unit, if they can't count as far as the limit.
pub fn Guide.coarsen(edit self, limit: Int, room_left: Int) {
  proved require @is_ready()
  claim @is_ready() and @bounds.max_moves == old @bounds.max_moves

  if limit >> @bounds.shift < ceiling { return }
  shift = walks.shift_for(min(2 * limit, no_way - 1))
  @bounds = Recipe { ..@recipe(), shift }.make(@fares, room_left)
}

// Makes tighter bounds for the first `concerts`, if a layer of this size would repay that, and
// there's room.
pub fn Guide.sharpen(edit self, concerts: Int, layer_size: Size, budget: Budget, room_left: Int) {
  proved require @bounds.hold(@fares, concerts)
  claim @bounds.hold(@fares, concerts) and @bounds.max_moves == old @bounds.max_moves

  nights = @fares.calendar.night_count(concerts)
  if layer_size * concerts < (@cells_per_code * nights) << @bounds.marks.per_group { return }
  per_group = @bounds.marks.per_group + more_landmarks
  if per_group > min(@fares.size, landmarks.max_per_group) { return }

  // A row of bounds takes about the time and the memory of four cells.
  rows = (landmarks.groups * nights * (@bounds.max_moves + 1)) << per_group
  if 4 * rows > budget.left { return }

  // Half of the room that's left is for the layers to grow in.
  @bounds = Recipe { ..@recipe(), concerts, per_group }.make(@fares, room_left / 2) catch :room {
    return
  }
}

// Every tour costs less. An impossible tour's base can be above its `max_total`.
pub fn Guide.highest_limit(self) -> Int { max(@max_total - @fares.base, 0) + 1 }

// Returns the bound for the whole tour, in units that can count as far as that.
pub fn Guide.lowest_possible(edit self, moves: Moves, room_left: Int) -> Int {
  proved require @is_ready()
  claim @is_ready() and @fares == old @fares and @bounds.max_moves == old @bounds.max_moves

  loop {
    lowest = @lowest_bound(moves)
    if lowest == @highest_limit() or lowest >> @bounds.shift < ceiling { return lowest }
    @coarsen(lowest, room_left)
  }
}

fn Guide.lowest_bound(self, moves: Moves) -> Int {
  last = @fares.size - 1
  var lowest = @highest_limit()
  for pick in 0..@fares.calendar.picks(last) {
    for earlier_moves in 0..=moves {
      least = @bounds.on(last, pick).row(@fares.cities(), earlier_moves)
      halls = if earlier_moves < moves {
        @fares.movable_on(last, pick)
      } else {
        @fares.free_on(last, pick)
      }

      subsets.each_member(halls, (_, city) => {
        lowest = min(lowest, (Int(least[city]) << @bounds.shift) + @fares.ending(city))
      })
    }
  }

  lowest
}

// What a set of bounds is made from, besides the fares. The last two depend on the tolls.
data Recipe {
  concerts: Int,
  per_group: GroupSize,
  max_moves: Moves,
  shift: Shift = 0,
  anchors: Subset = 0,
}

fn Recipe.first(fares: Fares, max_moves: Moves) -> Recipe {
  Recipe { concerts: fares.size, per_group: min(first_landmarks, fares.size), max_moves }
}

// This would make bounds like the present ones, for the whole tour.
fn Guide.recipe(self) -> Recipe {
  Recipe {
    concerts: @fares.size,
    per_group: @bounds.marks.per_group,
    max_moves: @bounds.max_moves,
    shift: @bounds.shift,
    anchors: @anchors,
  }
}

// Sets tolls for the tours that may move this many bookings, and returns the recipe to suit them.
fn Recipe.with_new_tolls(self, edit fares: Fares, moves: Moves, room_left: Int) -> Recipe {
  claim if succeeds { fares.agree_with(old fares) }

  @check_room(fares, room_left)  // Setting the tolls takes memory too, though less than the bounds.
  anchors = tolls.balance(edit fares, moves)
  Recipe { ..self, anchors, shift: walks.shift_for((fares.size + 8) * fares.typical()) }
}

fn Recipe.make(self, fares: Fares, room_left: Int) -> Bounds {
  claim if succeeds {
    result.hold(fares, @concerts) and result.max_moves == @max_moves
  }

  @check_room(fares, room_left)
  Bounds(fares, @concerts, @per_group, @max_moves, @shift, @anchors)
}

fn Recipe.check_room(self, fares: Fares, room_left: Int) {
  if bounds.bytes_to_make(fares, @concerts, @per_group, @max_moves) > room_left {
    fail Shortage.room
  }
}
