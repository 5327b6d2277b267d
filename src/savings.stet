// Prices the bookings with a pruned search, by passes over the tours that move one of them.
part proofs/savings

import ./answers
import ./budget { Shortage }
import ./fares { Fares, no_way }
import ./frontier { Finish, Frontier, is_layer, no_booking }
import ./guide { cost_at_most }
import ./pruned { Search }
import ./rivals { Rival, no_clash }
import ./routes { Route }
import ./subsets
import ./tour { Constraint, Money, Tour }

// Pricing every booking in one pass may take as long as this many setups.
const one_pass_setups = 32

// Returns each booking that alone stands in the way of a tour that's cheaper than the best route,
// or of any tour if there's none. Call it last, since it uses up the fares and the bounds.
pub fn constraints(edit search: Search, best: Route?) -> List<Constraint> {
  spec fares = old search.guide.fares
  proved require search.guide.is_ready()
  claim if succeeds {
    are_savings(result, fares, (best?.cents else no_way) - fares.base)
  }

  claim if succeeds { answers.are_in_order(result) }

  if search.guide.bounds.max_moves == 0 {
    proof nothing_to_move(fares)
    return []
  }

  // One pass will do, unless some booking saves so much that very many tours are within the limit.
  (goal, allowance) = (goal_for(search, best), one_pass_setups * search.setup)
  search.budget.begin_pass(allowance)
  if allowance >= search.budget.left { return found_below(edit search, goal, best) }

  // The budget will outlast that pass. Pricing in turn makes smaller layers, so it may need less
  // room as well as fewer cells.
  found_below(edit search, goal, best) catch Shortage(_) { in_turn(edit search, best) }
}

// Returns the limit that a tour has to be below, for the booking that it moves to be listed.
fn goal_for(search: Search, best: Route?) -> Int {
  best.map(route => route.cents - search.guide.fares.base) else search.guide.highest_limit()
}

// Prices the costliest bookings first, under a rising limit. Each that's priced is then left in
// place, so no pass has to go through the dearer tours that move it.
pub fn in_turn(edit search: Search, best: Route?) -> List<Constraint> {
  spec fares = old search.guide.fares
  spec cents = best?.cents else no_way
  proved require cost_at_most(search.guide.fares, search.guide.max_total)
  claim if succeeds {
    are_savings(result, fares, cents - fares.base) and answers.are_in_order(result)
  }

  var priced = List<Constraint>(), limits = search.pace()
  loop {
    // The fares allow just the tours whose bookings are still to be priced.
    invariant are_priced(priced, fares, cents) and search.guide.fares.leave_out(fares, priced)

    search.layer = Frontier()
    search.guide.start_again(search.room_left())
    (lowest, goal) = (search.guide.lowest_possible(1, search.room_left()), goal_for(search, best))
    limit = search.begin_pass(edit limits, lowest, goal)
    found = found_below(edit search, limit, best) catch :allowance {
      limits.fall_back()
      continue
    }

    // Each pass has a setup too, so the limit should rise quickly while passes take less than that.
    limits.go_on(max(search.budget.tried, search.setup / 4))
    spec earlier = priced
    spec left = search.guide.fares
    proof more_are_priced(priced, found, left, fares, limit, cents)
    priced.extend(found)
    if limit == goal {
      sorted = priced.sorted_by(each => (each.total_without, each.date, each.city))
      proof all_are_priced(sorted, earlier, found, left, fares, cents)
      return sorted
    }

    search.guide.leave_in_place(found)
  }
}

// Returns each booking whose move allows a tour below the limit, which is at most the goal. It may
// leave bounds for only the first concerts.
fn found_below(edit search: Search, limit: Int, best: Route?) -> List<Constraint> {
  spec fares = old search.guide.fares
  proved require search.guide.bounds.hold(fares, fares.size), search.guide.bounds.max_moves == 1
  claim search.guide.fares == fares
  claim if succeeds {
    are_savings(result, fares, limit) and answers.are_in_order(result)
  }

  (size, base) = (search.guide.fares.size, search.guide.fares.base)
  search.layer.restart(search.guide.fares)
  for concert in reverse 0..size {
    // The bounds only have to hold for the concerts that are left.
    invariant search.guide.bounds.hold(fares, concert) and search.guide.bounds.max_moves == 1

    // The layer now has the endings of tours that move one booking too.
    invariant search.guide.fares == fares
      and is_layer(search.layer.cells(), fares, concert, 1, limit)

    search.sharpen(concert + 1)
    search.advance(concert, 1, limit)
  }

  tours = search.layer.cells().sorted_by(cell => (cell.cents, cell.moved))
  proof sorting_keeps_a_layer(search.layer.cells(), tours, fares, limit)
  minimum: Int? = if best?.cents == base + limit { limit } else { none }
  if tours.first_where(cell => cell.moved == no_booking)?.cents != minimum {
    panic("both passes agree on the minimum")
  }

  found = first_of_each_booking(tours, base, limit)
  proof firsts_are_savings(found, tours, fares, limit)

  found
}

// Lists each booking with the first of the tours that move it, if that's below the limit.
fn first_of_each_booking(tours: [Finish], base: Int, limit: Int) -> List<Constraint> {
  proved require every at, cell in tours {
    every earlier in 0..at {
      (tours[earlier].cents, tours[earlier].moved) <= (cell.cents, cell.moved)
    }
  }

  claim are_firsts(result, tours, tours.size, base, limit)
  claim answers.are_in_order(result)

  var found = List<Constraint>(), is_listed = [false; no_booking]
  for cell in tours {
    invariant every moved, is_set in is_listed {
      is_set == any booking in found { is_numbered(booking, moved) }
    }

    if cell.cents >= limit or is_listed[cell.moved] { continue }
    is_listed[cell.moved] = true
    (date, city) = frontier.date_and_city(cell.moved)
    found.push(Constraint { date, city, total_without: Money.units(base + cell.cents) })
  }

  found
}
