// Sets tolls on the cities, so that the cheapest walk is as much like a tour as it can be.
//
// This is Lagrangian relaxation. Tolls rise where the cheapest walk plays twice, and fall where it
// doesn't play. Any tolls give the same answers, and good ones only make the search shorter.
//
// Tolls can't make up for a city that's overseas, or whose hall is seldom or never free. Such a
// city becomes an anchor, which every walk has to play exactly once.
import ./bounds { Moves }
import ./fares { Fares, no_way }
import ./subsets { Item, Subset, max_items }
import ./walks { Arrivals, Departures, Row, ceiling }

// These were chosen by timing. The first stride is a share of the typical fare.
const rounds = 50
const first_stride: F32 = 0.25
const stride_decay: F32 = 0.935
const momentum: F32 = 0.7

// A city needs to be an anchor if its toll is this many typical fares from the median. Each one
// doubles the time that a round takes.
const max_drift: F32 = 1.5
const max_anchors = 3

// Sets the tolls for tours that may move this many bookings, and returns the anchors.
pub fn balance(edit fares: Fares, moves: Moves = 0) -> Subset {
  claim fares.agree_with(old fares)

  // Start by making each city's cheapest departure cost the same.
  var tolls = [no_way; max_items]
  fares.each_fare((from, cents) => { tolls[from] = min(tolls[from], cents) })
  for edit toll in tolls {
    toll = if toll == no_way { 0 } else { -toll }
  }

  fares.add_tolls(tolls)

  typical = fares.typical()
  shift = walks.shift_for(4 * fares.size * typical)
  kinds = walks.departures(fares, shift)
  (units, anchors) = tolls_and_anchors(fares, kinds, moves, F32(typical >> shift))
  for city, edit toll in tolls { toll = Int(units[city]) << shift }
  fares.add_tolls(tolls)
  anchors
}

// `typical` is a fare in units.
fn tolls_and_anchors(
  fares: Fares,
  kinds: [Departures],
  moves: Moves,
  typical: F32,
) -> (Row, Subset) {
  var tolls: Row = [0; max_items], anchors = List<Item>(), anchored: Subset = 0
  loop {
    course = Course { fares, kinds, anchors, moves }
    tolls = course.best_tolls(first_stride * typical) else break
    median = Int(tolls[..fares.size].sorted()[fares.size / 2])
    var worst: Item = 0, most = 0
    subsets.each_member(fares.cities() ^ anchored, (_, city) => {
      drift = (tolls[city] - median).abs()
      if drift > most { (worst, most) = (city, drift) }
    })

    if F32(most) <= max_drift * typical or anchors.size == max_anchors { break }
    anchors.push(worst)
    anchored |= subsets.only(worst)
  }

  (tolls, anchored)
}

// What the walks have to keep to. A walk's state has a bit for each anchor that it has played, and
// then one that's set if it may have moved a booking.
data Course { fares: read Fares, kinds: [Departures], anchors: [Item], moves: Moves }

fn Course.states(self) -> Int { (@moves + 1) << @anchors.size }

// Returns the tolls, of those tried, under which the cheapest walk gives the highest bound. Returns
// none if there's no walk below the ceiling.
fn Course.best_tolls(self, initial_stride: F32) -> Row? {
  var arrivals = @blank_arrivals()
  var levels = [F32(0); max_items], velocity = [F32(0); max_items], stride = initial_stride
  var tolls: Row = [0; max_items], best: Row? = none, best_bound = -1
  for _ in 0..rounds {
    @fill_arrivals(tolls, edit arrivals)
    walk = @cheapest_walk(arrivals) else break
    bound = walk.units - tolls.sum(toll => Int(toll))
    if bound > best_bound { (best, best_bound) = (tolls, bound) }
    if walk.visits.all(count => count <= 1) { break }

    var lowest = F32.max_value()
    for city in 0..@fares.size {
      velocity[city] = momentum * velocity[city] + (1.0 - momentum) * F32(walk.visits[city] - 1)
      levels[city] += stride * velocity[city]
      if levels[city] < lowest { lowest = levels[city] }
    }

    for city in 0..@fares.size {
      tolls[city] = u16((levels[city] - lowest).to_int_clamped(0, ceiling))
    }

    stride *= stride_decay
  }

  best
}

// By concert, by pick, and then by the state before that concert.
type Table = List<List<List<Arrivals>>>

fn Course.blank_arrivals(self) -> Table {
  night = List.filled(@states(), Arrivals.unreachable())
  @fares.calendar.nights.map(choices => List.filled(choices.size, night))
}

// Finds each night's arrivals. They include the toll of the city that they arrive at.
simd fn Course.fill_arrivals(self, tolls: Row, edit arrivals: Table) {
  for concert in 0..arrivals.size {
    for pick in 0..arrivals[concert].size {
      if concert > 0 and @states() == 1 {
        arrivals[concert][pick][0] = @plain_arrivals(concert, pick, arrivals[concert - 1])
      } else {
        arrivals[concert][pick].fill(Arrivals.unreachable())
        if concert > 0 {
          @arrive(concert, pick, arrivals[concert - 1], edit arrivals[concert][pick])
        } else {
          arrivals[concert][pick][0] = Arrivals.at_start()
          arrivals[concert][pick][@moves << @anchors.size] = Arrivals.at_start()
        }
      }

      for edit next in arrivals[concert][pick] {
        for city in 0..max_items {
          next.best[city] = next.best[city].saturating_add(tolls[city])
          next.second[city] = next.second[city].saturating_add(tolls[city])
        }
      }
    }
  }
}

// This is `arrive` for the usual course, which has one state. That's quicker, since its
// arrivals stay in registers.
inline fn Course.plain_arrivals(
  self,
  concert: Int,
  pick: Int,
  before: [List<Arrivals>],
) -> Arrivals {
  var next = Arrivals.unreachable()
  for earlier, links in @fares.calendar.kinds[concert - 1] {
    kind = links[pick] else continue
    next.add_from_each(@fares.free_on(concert - 1, earlier), before[earlier][0], @kinds[kind])
  }

  next
}

inline fn Course.arrive(
  self,
  concert: Int,
  pick: Int,
  before: [List<Arrivals>],
  edit arrivals: [Arrivals],
) {
  require 1 <= concert < @fares.size,
    @anchors.size <= max_anchors,
    arrivals.size <= 2 << max_anchors

  for earlier, links in @fares.calendar.kinds[concert - 1] {
    kind = links[pick] else continue
    free = @fares.free_on(concert - 1, earlier)
    (movable, leg) = (@fares.movable_on(concert - 1, earlier), @kinds[kind])
    bounds.travel(@fares, @anchors, concert, free, movable, leg, before[earlier], edit arrivals)
  }
}

data Walk { units: Int, visits: [Int; max_items] }

// Where a walk plays one concert, its state before that, and what it has cost by the next.
data Visit { pick: Int, state: Int, city: Item, units: Int }

// Follows the cheapest walk back from its end. Returns none if its cost reaches the ceiling.
fn Course.cheapest_walk(self, arrivals: Table) -> Walk? {
  last = @fares.size - 1
  var end = Visit { pick: 0, state: 0, city: 0, units: ceiling }
  for pick, night in arrivals[last] {
    for city in 0..@fares.size {
      state = @state_before(@states() - 1, last, pick, city) else continue
      units = Int(night[state].best[city]) + @kinds[@kinds.size - 1][city][0]
      if units < end.units { end = Visit { pick, state, city, units } }
    }
  }

  if end.units == ceiling { return none }
  var visits = [0; max_items], visit = end, later = end.city
  for concert in reverse 1..=last {
    visits[visit.city] += 1
    (later, visit) = (visit.city, @visit_before(arrivals, concert, visit, later))
  }

  visits[visit.city] += 1
  Walk { units: end.units, visits }
}

// The walk goes on to `later`, so it can't have come from there.
fn Course.visit_before(self, arrivals: Table, concert: Int, visit: Visit, later: Item) -> Visit {
  previous: Item = arrivals[concert][visit.pick][visit.state].previous[visit.city]
  origins = if previous == later { ~subsets.only(later) } else { subsets.only(previous) }
  var best = Visit { pick: 0, state: 0, city: previous, units: Int.max_value() }
  for pick, links in @fares.calendar.kinds[concert - 1] {
    kind = links[visit.pick] else continue
    subsets.each_member(origins & @fares.cities(), (_, city) => {
      state = @state_before(visit.state, concert - 1, pick, city) else return
      units = arrivals[concert - 1][pick][state].units_via(city, @kinds[kind], visit.city)
      if units < best.units { best = Visit { pick, state, city, units } }
    })
  }

  best
}

// Returns none if no walk can come to be in `state` by playing this city on this night.
inline fn Course.state_before(self, state: Int, concert: Int, pick: Int, city: Item) -> Int? {
  var used = if @anchors.find(city) is some(position) { 1 << position } else { 0 }
  if not subsets.has(@fares.free_on(concert, pick), city) {
    if not subsets.has(@fares.movable_on(concert, pick), city) { return none }
    used |= 1 << @anchors.size
  }

  if state & used == used { state ^ used } else { none }
}
