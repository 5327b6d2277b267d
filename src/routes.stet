// Finds the cheapest route with a pruned search.
//
// The limit starts at the bound for the whole tour, and rises until a pass finds a route. If it
// reaches the most that any tour could cost, and still none is found, the tour is impossible.
part proofs/routes

import ./answers { begins, wins_tie }
import ./budget { Shortage }
import ./calendar
import ./fares { Fares, follows_the_calendar, no_way }
import ./frontier { Finish, is_layer }
import ./pruned { Search }
import ./rivals { Rival, no_clash }
import ./subsets { Subset }
import ./tour { Stop, Tour }

pub data Route { order: List<Stop>, cents: Int }

// Returns none if the tour is impossible. Of the routes that tie, it returns the one that has the
// earlier date, or else the lower city, at the first concert where they differ.
pub fn cheapest(edit search: Search) -> Route? {
  proved require search.guide.is_ready()
  claim search.guide.fares == old search.guide.fares
  claim if succeeds {
    search.guide.is_ready() and is_best(result, search.guide.fares)
  }

  lowest = search.guide.lowest_possible(0, search.room_left())
  highest = search.guide.highest_limit()
  var limits = search.pace()
  loop {
    limit = search.begin_pass(edit limits, lowest, highest)
    found = route_within(edit search, limit) catch :allowance {
      limits.fall_back()
      continue
    }

    if found is not none or limit == highest { return found }
    limits.go_on(search.budget.tried)
  }
}

fn route_within(edit search: Search, limit: Int) -> Route? {
  spec fares = old search.guide.fares
  proved require search.guide.is_ready()
  claim search.guide.fares == fares and search.guide.is_ready()
  claim if succeeds and result is some(route) { route.is_cheapest(fares) }
  claim if succeeds and result is none { none_is_within(fares, limit) }

  size = search.guide.fares.size
  var layers = List<List<Finish>>(), kept_bytes = 0
  search.layer.restart(search.guide.fares)
  for concert in reverse 0..size {
    // The layer has the ending of every tour that's within the limit.
    invariant is_layer(search.layer.cells(), fares, concert, 0, limit)
    invariant layers.size == size - concert
    invariant every done, cells in layers { is_layer(cells, fares, size - 1 - done, 0, limit) }

    search.sharpen(size, kept_bytes)
    search.advance(concert, 0, limit, kept_bytes)
    if search.layer.size == 0 { return none }
    kept_bytes += search.layer.size * frontier.bytes_per_cell
    if kept_bytes > search.room_left() { fail Shortage.room }
    layers.push(copy search.layer.cells())
  }

  layers.reverse()
  read_route(search.guide.fares, layers, proof_only(limit))
}

// Takes the earliest of the cheapest dates for each concert in turn, and then the lowest city. No
// tie is broken anywhere else.
fn read_route(fares: Fares, layers: [List<Finish>], limit: ProofOnly<Int>) -> Route {
  proved require layers.size == fares.size
  proved require every concert, cells in layers { is_layer(cells, fares, concert, 0, limit) }
  claim result.is_cheapest(fares)

  first = layers[0].min_by(cell => (cell.cents, fares.calendar.date(0, cell.pick), cell.city))
    else panic("no layer is empty")
  var order: List<Stop> = [stop_at(fares, 0, first)]
  var last = first, played = subsets.only(first.city), left = first.cents
  proof reading_starts(fares, layers[0], limit, first)
  for concert in 1..fares.size {
    // No tour that ties is ahead of the order so far.
    invariant order.size == concert and is_read(order, fares, first.cents, last, played, left)

    onward = layers[concert].filter(
      cell => cell.opening == played
        and fare_between(fares, concert - 1, last, cell) is some(fare)
        and fare + cell.cents <= left
    )
    next = onward.min_by(cell => (fares.calendar.date(concert, cell.pick), cell.city))
      else panic("each cell was made from a later one")
    paid = fare_between(fares, concert - 1, last, next) else panic("an onward cell has a fare")
    stop = stop_at(fares, concert, next)
    proof reading_goes_on(
      order,
      fares,
      first.cents,
      last,
      played,
      left,
      layers[concert],
      limit,
      next,
    )
    order.push(stop)
    played |= subsets.only(next.city)
    (last, left) = (next, left - paid)
  }

  Route { order, cents: fares.base + first.cents }
}

fn stop_at(fares: Fares, concert: Int, cell: Finish) -> Stop {
  claim fares.calendar.has(concert, cell.pick) and result == stop_of(fares, concert, cell)

  Stop { date: fares.calendar.date(concert, cell.pick), city: cell.city }
}

fn fare_between(fares: Fares, concert: Int, from: Finish, to: Finish) -> Int? {
  fares.cents(concert, from.pick, to.pick, from.city, to.city)
}
