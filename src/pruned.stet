// Held-Karp without the cells that can't matter.
//
// A pass builds the table from the last concert back to the first, and drops each cell whose cost
// and lower bound come to more than a limit. So it finds every tour within the limit, exactly. The
// limit starts at the bound for the whole tour, and rises until a pass finds one. If it reaches the
// most that any tour could cost, and still none is found, the tour is impossible.
//
// Bookings are priced by the same passes, over tours that move one of them.
part proofs/pruned

import ./answers { begins, wins_tie }
import ./bounds { Bounds, Moves }
import ./budget { Budget, Shortage }
import ./calendar
import ./fares { Fares, no_way }
import ./frontier { Finish, Frontier, Step, is_layer, no_booking }
import ./guide { Guide, cost_at_most }
import ./pace { Pace }
import ./rivals { Rival, no_clash }
import ./subsets { Item, Subset }
import ./tolls
import ./tour { Constraint, Money, Stop, Tour }
import ./walks { Shift, ceiling }

// A setup is the work of making tolls and bounds, counted in cells, so that passes can be weighed
// against it. Some of it is the same for any tour, and the rest grows with the calendar's links,
// since the walks follow each one. These are rough figures, and no answer depends on them.
const setup_cells = 32_768
const setup_cells_per_link = 128

// Pricing every booking in one pass may take as long as this many setups.
const one_pass_setups = 32

pub type Search {
  pub readonly guide: Guide,
  layer: Frontier,
  budget: Budget,
  room: Int,  // How many bytes its bounds and layers may hold.
  blocks_per_range: Int,
  setup: Int,
}

pub fn Search.new(take legs: Fares, cells: Int, room: Int, blocks_per_range: Int) -> Search {
  claim if succeeds {
    result.guide.is_ready() and result.guide.legs.agree_with(legs)
  }

  Search {
    setup: setup_cells + setup_cells_per_link * legs.calendar.link_count(),
    guide: Guide(legs, room),
    layer: Frontier(),
    budget: Budget(cells),
    room,
    blocks_per_range,
  }
}

pub data Route { order: List<Stop>, cents: Int }

// Returns none if the tour is impossible. Of the routes that tie, it returns the one that has the
// earlier date, or else the lower city, at the first concert where they differ.
pub fn Search.cheapest(edit self) -> Route? {
  proved require @guide.is_ready()
  claim @guide.legs == old @guide.legs
  claim if succeeds { @guide.is_ready() and is_best(result, @guide.legs) }

  lowest = @guide.lowest_possible(0, @spare())
  highest = @guide.highest_limit()
  var limits = Pace(@guide.legs.typical(), @setup)
  loop {
    limit = @begin_pass(edit limits, lowest, highest)
    found = @route_within(limit) catch :allowance {
      limits.fall_back()
      continue
    }

    if found is not none or limit == highest { return found }
    limits.go_on(@budget.tried)
  }
}

// Raises the limit for the next pass, gets the bounds and the budget ready for it, and returns it.
// `lowest` is a lower bound on the costs that are sought.
fn Search.begin_pass(edit self, edit limits: Pace, lowest: Int, highest: Int) -> Int {
  proved require @guide.is_ready()
  claim @guide.is_ready()
    and @guide.legs == old @guide.legs
    and @guide.bounds.max_moves == old @guide.bounds.max_moves
  claim if succeeds { result <= highest }

  limit =
    limits.next_limit(@guide.legs.base + lowest, @guide.legs.base + highest) - @guide.legs.base
  @guide.coarsen(limit, @spare())
  @budget.begin_pass(limits.allowance(@budget.left))
  limit
}

fn Search.route_within(edit self, limit: Int) -> Route? {
  proved require @guide.is_ready()
  claim @guide.legs == old @guide.legs
  claim @guide.is_ready()
  claim if succeeds and result is some(route) { route.is_cheapest(@guide.legs) }
  claim if succeeds and result is none { none_is_within(@guide.legs, limit) }

  var layers = List<List<Finish>>(), kept_bytes = 0
  @layer.restart(@guide.legs)
  for concert in reverse 0..@guide.legs.size {
    // The layer has the ending of every tour that's within the limit.
    invariant is_layer(@layer.cells(), @guide.legs, concert, 0, limit)
    invariant layers.size == @guide.legs.size - concert
    invariant every done, cells in layers {
      is_layer(cells, @guide.legs, @guide.legs.size - 1 - done, 0, limit)
    }

    @guide.sharpen(@guide.legs.size, @layer.size, @budget, @spare() - kept_bytes)
    @advance(concert, 0, limit, kept_bytes)
    if @layer.size == 0 { return none }
    kept_bytes += @layer.size * frontier.bytes_per_cell
    if kept_bytes > @spare() { fail Shortage.room }
    layers.push(copy @layer.cells())
  }

  layers.reverse()
  read_route(@guide.legs, layers, proof_only(limit))
}

// Takes the earliest of the cheapest dates for each concert in turn, and then the lowest city. No
// tie is broken anywhere else.
fn read_route(legs: Fares, layers: [List<Finish>], limit: ProofOnly<Int>) -> Route {
  proved require layers.size == legs.size
  proved require every concert, cells in layers { is_layer(cells, legs, concert, 0, limit) }
  claim result.is_cheapest(legs)

  first = layers[0].min_by(cell => (cell.cents, legs.calendar.date(0, cell.pick), cell.city))
    else panic("no layer is empty")
  var order: List<Stop> = [stop_at(legs, 0, first)]
  var last = first, played = subsets.only(first.city), left = first.cents
  proof reading_starts(legs, layers[0], limit, first)
  for concert in 1..legs.size {
    // No tour that ties is ahead of the order so far.
    invariant order.size == concert and is_read(order, legs, first.cents, last, played, left)

    onward = layers[concert].filter(
      cell => cell.opening == played
        and fare_between(legs, concert - 1, last, cell) is some(fare)
        and fare + cell.cents <= left
    )
    next = onward.min_by(cell => (legs.calendar.date(concert, cell.pick), cell.city))
      else panic("each cell was made from a later one")
    paid = fare_between(legs, concert - 1, last, next) else panic("an onward cell has a fare")
    stop = stop_at(legs, concert, next)
    proof reading_goes_on(
      order,
      legs,
      first.cents,
      last,
      played,
      left,
      layers[concert],
      limit,
      next,
    )
    order.push(stop)
    played |= subsets.only(next.city)
    (last, left) = (next, left - paid)
  }

  Route { order, cents: legs.base + first.cents }
}

fn stop_at(legs: Fares, concert: Int, cell: Finish) -> Stop {
  claim legs.calendar.has(concert, cell.pick) and result == stop_of(legs, concert, cell)

  Stop { date: legs.calendar.date(concert, cell.pick), city: cell.city }
}

fn fare_between(legs: Fares, concert: Int, from: Finish, to: Finish) -> Int? {
  legs.cents(concert, from.pick, to.pick, from.city, to.city)
}

// Returns each booking that alone stands in the way of a tour that's cheaper than the best route,
// or of any tour if there's none. Call it last, since it uses up the fares and the bounds.
pub fn Search.constraints(edit self, best: Route?) -> List<Constraint> {
  proved require @guide.is_ready()
  claim if succeeds {
    are_savings(result, old @guide.legs, (best?.cents else no_way) - old @guide.legs.base)
  }

  claim if succeeds { answers.are_in_order(result) }

  if @guide.bounds.max_moves == 0 {
    proof nothing_to_move(@guide.legs)
    return []
  }

  // One pass will do, unless some booking saves so much that very many tours are within the limit.
  allowance = one_pass_setups * @setup
  @budget.begin_pass(allowance)
  if allowance >= @budget.left { return @savings_below(@goal(best), best) }

  // The budget will outlast that pass. Pricing in turn makes smaller layers, so it may need less
  // room as well as fewer cells.
  @savings_below(@goal(best), best) catch Shortage(_) { @savings_in_turn(best) }
}

// Returns the limit that a tour has to be below, for the booking that it moves to be listed.
fn Search.goal(self, best: Route?) -> Int {
  best.map(route => route.cents - @guide.legs.base) else @guide.highest_limit()
}

// Prices the costliest bookings first, under a rising limit. Each that's priced is then left in
// place, so no pass has to go through the dearer tours that move it.
fn Search.savings_in_turn(edit self, best: Route?) -> List<Constraint> {
  spec legs = old @guide.legs
  spec cents = best?.cents else no_way
  proved require cost_at_most(@guide.legs, @guide.max_total)
  claim if succeeds {
    are_savings(result, legs, cents - legs.base) and answers.are_in_order(result)
  }

  var priced = List<Constraint>(), limits = Pace(@guide.legs.typical(), @setup)
  loop {
    // The fares allow just the tours whose bookings are still to be priced.
    invariant are_priced(priced, legs, cents) and @guide.legs.leave_out(legs, priced)

    @layer = Frontier()
    @guide.start_again(@spare())
    (lowest, goal) = (@guide.lowest_possible(1, @spare()), @goal(best))
    limit = @begin_pass(edit limits, lowest, goal)
    found = @savings_below(limit, best) catch :allowance {
      limits.fall_back()
      continue
    }

    // Each pass has a setup too, so the limit should rise quickly while passes take less than that.
    limits.go_on(max(@budget.tried, @setup / 4))
    spec earlier = priced
    spec left = @guide.legs
    proof more_are_priced(priced, found, left, legs, limit, cents)
    priced.extend(found)
    if limit == goal {
      sorted = priced.sorted_by(each => (each.total_without, each.date, each.city))
      proof all_are_priced(sorted, earlier, found, left, legs, cents)
      return sorted
    }

    @guide.leave_in_place(found)
  }
}

// Returns each booking whose move allows a tour below the limit, which is at most the goal. It may
// leave bounds for only the first concerts.
fn Search.savings_below(edit self, limit: Int, best: Route?) -> List<Constraint> {
  proved require @guide.bounds.hold(@guide.legs, @guide.legs.size), @guide.bounds.max_moves == 1
  claim @guide.legs == old @guide.legs
  claim if succeeds {
    are_savings(result, @guide.legs, limit) and answers.are_in_order(result)
  }

  @layer.restart(@guide.legs)
  for concert in reverse 0..@guide.legs.size {
    // The bounds only have to hold for the concerts that are left.
    invariant @guide.legs == old @guide.legs
      and @guide.bounds.hold(@guide.legs, concert)
      and @guide.bounds.max_moves == 1

    // The layer now has the endings of tours that move one booking too.
    invariant is_layer(@layer.cells(), @guide.legs, concert, 1, limit)

    @guide.sharpen(concert + 1, @layer.size, @budget, @spare())
    @advance(concert, 1, limit)
  }

  tours = @layer.cells().sorted_by(cell => (cell.cents, cell.moved))
  proof sorting_keeps_a_layer(@layer.cells(), tours, @guide.legs, limit)
  minimum: Int? = if best?.cents == @guide.legs.base + limit { limit } else { none }
  if tours.first_where(cell => cell.moved == no_booking)?.cents != minimum {
    panic("both passes agree on the minimum")
  }

  found = first_of_each_booking(tours, @guide.legs.base, limit)
  proof firsts_are_savings(found, tours, @guide.legs, limit)

  found
}

// Lists each booking with the first of the tours that move it, if that's below the limit.
fn first_of_each_booking(tours: [Finish], base: Int, limit: Int) -> List<Constraint> {
  proved require every at, cell in tours {
    every earlier in 0..at {
      (tours[earlier].cents, tours[earlier].moved) <= (cell.cents, cell.moved)
    }
  }

  claim are_firsts(result, tours, tours.size, base, limit)
  claim answers.are_in_order(result)

  var found = List<Constraint>(), is_listed = [false; no_booking]
  for cell in tours {
    invariant every moved, is_set in is_listed {
      is_set == any booking in found { is_numbered(booking, moved) }
    }

    if cell.cents >= limit or is_listed[cell.moved] { continue }
    is_listed[cell.moved] = true
    (date, city) = frontier.date_and_city(cell.moved)
    found.push(Constraint { city, date, total_without: Money.units(base + cell.cents) })
  }

  found
}

fn Search.bytes(self) -> Int { @guide.bounds.bytes() + @layer.bytes() }

fn Search.spare(self) -> Int { @room - @bytes() }

fn Search.advance(edit self, concert: Int, moves: Moves, limit: Int, kept_bytes: Int = 0) {
  proved require 0 <= concert < @guide.legs.size,
    @guide.bounds.hold(@guide.legs, concert + 1),
    moves <= @guide.bounds.max_moves
  proved require is_layer(@layer.cells(), @guide.legs, concert + 1, moves, limit)
  claim if succeeds { is_layer(@layer.cells(), @guide.legs, concert, moves, limit) }

  spec later = @layer.cells()
  var steps = List<Step>()
  for pick in 0..@guide.legs.calendar.picks(concert) {
    steps.push(Step { legs: @guide.legs, bounds: @guide.bounds, concert, pick, moves, limit })
  }

  @layer.advance(steps, @blocks_per_range, edit @budget, @room - kept_bytes - @guide.bounds.bytes())
  proof frontier.next_layer(steps, later, @layer.cells(), @guide.legs, concert, moves, limit)
}
