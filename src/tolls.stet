// Sets tolls on the cities, so that the cheapest walk is as much like a tour as it can be.
//
// This is Lagrangian relaxation. Tolls rise where the cheapest walk plays twice, and fall where it
// doesn't play. Any tolls give the same answers, and good ones only make the search shorter.
import ./fares { Fares, no_way }
import ./subsets { Item, max_items }
import ./walks { Arrivals, Departures, Row, ceiling }

// These were chosen by timing. The first stride is a share of the typical fare.
const rounds = 50
const first_stride: F32 = 0.25
const stride_decay: F32 = 0.935
const momentum: F32 = 0.7

pub fn balance(edit legs: Fares) {
  claim legs.agree_with(old legs)

  // Start by making each city's cheapest departure cost the same.
  var tolls = [no_way; max_items]
  legs.each_fare((from, cents) => { tolls[from] = min(tolls[from], cents) })
  for edit toll in tolls {
    toll = if toll == no_way { 0 } else { -toll }
  }

  legs.add_tolls(tolls)

  typical = legs.typical()
  shift = walks.shift_for(4 * legs.size * typical)
  units = best_tolls(legs, walks.departures(legs, shift), first_stride * F32(typical >> shift))
  for city, edit toll in tolls { toll = Int(units[city]) << shift }
  legs.add_tolls(tolls)
}

// Returns the tolls, of those tried, under which the cheapest walk gives the highest bound.
fn best_tolls(legs: Fares, kinds: [Departures], initial_stride: F32) -> Row {
  var arrivals = List.filled(legs.size, Arrivals.at_start())
  var levels = [F32(0); max_items], drift = [F32(0); max_items], stride = initial_stride
  var tolls: Row = [0; max_items], best: Row = [0; max_items], best_bound = 0
  for _ in 0..rounds {
    fill_arrivals(legs, kinds, tolls, edit arrivals)
    walk = cheapest_walk(legs, kinds, arrivals) else break
    bound = walk.units - tolls.sum(toll => Int(toll))
    if bound > best_bound { (best, best_bound) = (tolls, bound) }
    if walk.visits.all(count => count <= 1) { break }

    var lowest = F32.max_value()
    for city in 0..legs.size {
      drift[city] = momentum * drift[city] + (1.0 - momentum) * F32(walk.visits[city] - 1)
      levels[city] += stride * drift[city]
      if levels[city] < lowest { lowest = levels[city] }
    }

    for city in 0..legs.size {
      tolls[city] = u16((levels[city] - lowest).to_int_clamped(0, ceiling))
    }

    stride *= stride_decay
  }

  best
}

// Finds each concert's arrivals. They include the toll of the city that they arrive at.
simd fn fill_arrivals(legs: Fares, kinds: [Departures], tolls: Row, edit arrivals: [Arrivals]) {
  for concert in 0..arrivals.size {
    var next = Arrivals.at_start()
    if concert > 0 {
      next = Arrivals.unreachable()
      next.add_from_each(
        legs.free[concert - 1],
        arrivals[concert - 1],
        kinds[legs.only_kind(concert - 1)],
      )
    }

    for city in 0..max_items {
      next.best[city] = next.best[city].saturating_add(tolls[city])
      next.second[city] = next.second[city].saturating_add(tolls[city])
    }

    arrivals[concert] = next
  }
}

data Walk { units: Int, visits: [Int; max_items] }

// Follows the cheapest walk back from its end. Returns none if its cost reaches the ceiling.
fn cheapest_walk(legs: Fares, kinds: [Departures], arrivals: [Arrivals]) -> Walk? {
  last = legs.size - 1
  var units = Int(ceiling), city: Item = 0
  subsets.each_member(legs.free[last], (_, end) => {
    total = Int(arrivals[last].best[end]) + kinds[legs.only_kind(last)][end][0]
    if total < units { (units, city) = (total, end) }
  })

  if units == ceiling { return none }
  var visits = [0; max_items], later = city
  for concert in reverse 1..=last {
    visits[city] += 1
    var earlier: Item = arrivals[concert].previous[city]
    if earlier == later {
      others = legs.free[concert - 1] & ~subsets.only(later)
      earlier =
        arrivals[concert - 1].cheapest_origin(others, kinds[legs.only_kind(concert - 1)], city)
    }

    (later, city) = (city, earlier)
  }

  visits[city] += 1
  Walk { units, visits }
}
