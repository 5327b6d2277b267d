// Sets tolls on the cities, so that the cheapest walk is as much like a tour as it can be.
//
// This is Lagrangian relaxation. Tolls rise where the cheapest walk plays twice, and fall where it
// doesn't play. Any tolls give the same answers, and good ones only make the search shorter.
import ./fares { Fares, no_way }
import ./subsets { Item, max_items }
import ./walks { Arrivals, Departures, Row, ceiling }

// These were chosen by timing. The first stride is a share of the typical fare.
const rounds = 50
const first_stride: F32 = 0.25
const stride_decay: F32 = 0.935
const momentum: F32 = 0.7

pub fn balance(edit legs: Fares) {
  claim legs.agree_with(old legs)

  // Start by making each city's cheapest departure cost the same.
  var tolls = [no_way; max_items]
  legs.each_fare((from, cents) => { tolls[from] = min(tolls[from], cents) })
  for edit toll in tolls {
    toll = if toll == no_way { 0 } else { -toll }
  }

  legs.add_tolls(tolls)

  typical = legs.typical()
  shift = walks.shift_for(4 * legs.size * typical)
  units = best_tolls(legs, walks.departures(legs, shift), first_stride * F32(typical >> shift))
  for city, edit toll in tolls { toll = Int(units[city]) << shift }
  legs.add_tolls(tolls)
}

// Returns the tolls, of those tried, under which the cheapest walk gives the highest bound.
fn best_tolls(legs: Fares, kinds: [Departures], initial_stride: F32) -> Row {
  var arrivals = blank_arrivals(legs)
  var levels = [F32(0); max_items], drift = [F32(0); max_items], stride = initial_stride
  var tolls: Row = [0; max_items], best: Row = [0; max_items], best_bound = 0
  for _ in 0..rounds {
    fill_arrivals(legs, kinds, tolls, edit arrivals)
    walk = cheapest_walk(legs, kinds, arrivals) else break
    bound = walk.units - tolls.sum(toll => Int(toll))
    if bound > best_bound { (best, best_bound) = (tolls, bound) }
    if walk.visits.all(count => count <= 1) { break }

    var lowest = F32.max_value()
    for city in 0..legs.size {
      drift[city] = momentum * drift[city] + (1.0 - momentum) * F32(walk.visits[city] - 1)
      levels[city] += stride * drift[city]
      if levels[city] < lowest { lowest = levels[city] }
    }

    for city in 0..legs.size {
      tolls[city] = u16((levels[city] - lowest).to_int_clamped(0, ceiling))
    }

    stride *= stride_decay
  }

  best
}

// These are by concert, and then by pick.
fn blank_arrivals(legs: Fares) -> List<List<Arrivals>> {
  legs.calendar.nights.map(choices => List.filled(choices.size, Arrivals.at_start()))
}

// Finds each night's arrivals. They include the toll of the city that they arrive at.
simd fn fill_arrivals(
  legs: Fares,
  kinds: [Departures],
  tolls: Row,
  edit arrivals: [List<Arrivals>],
) {
  for concert in 0..arrivals.size {
    for pick in 0..arrivals[concert].size {
      var next = Arrivals.at_start()
      if concert > 0 {
        next = Arrivals.unreachable()
        for earlier, links in legs.calendar.kinds[concert - 1] {
          kind = links[pick] else continue
          free = legs.free_on(concert - 1, earlier)
          next.add_from_each(free, arrivals[concert - 1][earlier], kinds[kind])
        }
      }

      for city in 0..max_items {
        next.best[city] = next.best[city].saturating_add(tolls[city])
        next.second[city] = next.second[city].saturating_add(tolls[city])
      }

      arrivals[concert][pick] = next
    }
  }
}

data Walk { units: Int, visits: [Int; max_items] }

// Where a walk plays one concert, and what it has cost by the next.
data Visit { pick: Int, city: Item, units: Int }

// Follows the cheapest walk back from its end. Returns none if its cost reaches the ceiling.
fn cheapest_walk(legs: Fares, kinds: [Departures], arrivals: [List<Arrivals>]) -> Walk? {
  last = legs.size - 1
  var end = Visit { pick: 0, city: 0, units: ceiling }
  for pick, arrival in arrivals[last] {
    subsets.each_member(legs.free_on(last, pick), (_, city) => {
      units = Int(arrival.best[city]) + kinds[kinds.size - 1][city][0]
      if units < end.units { end = Visit { pick, city, units } }
    })
  }

  if end.units == ceiling { return none }
  var visits = [0; max_items], visit = end, later = end.city
  for concert in reverse 1..=last {
    visits[visit.city] += 1
    (later, visit) = (visit.city, visit_before(legs, kinds, arrivals, concert, visit, later))
  }

  visits[visit.city] += 1
  Walk { units: end.units, visits }
}

// The walk goes on to `later`, so it can't have come from there.
fn visit_before(
  legs: Fares,
  kinds: [Departures],
  arrivals: [List<Arrivals>],
  concert: Int,
  visit: Visit,
  later: Item,
) -> Visit {
  previous: Item = arrivals[concert][visit.pick].previous[visit.city]
  origins = if previous == later { ~subsets.only(later) } else { subsets.only(previous) }
  var best = Visit { pick: 0, city: previous, units: Int.max_value() }
  for pick, links in legs.calendar.kinds[concert - 1] {
    kind = links[visit.pick] else continue
    cities = origins & legs.free_on(concert - 1, pick)
    (city, units) = arrivals[concert - 1][pick].cheapest_origin(cities, kinds[kind], visit.city)
    if units < best.units { best = Visit { pick, city, units } }
  }

  best
}
