import random
import ./samples
import ./tour

fn total(fares: Fares, order: [Int], picks: [Int]) -> Int? {
  var cents = fares.base
  for concert, city in order {
    cents += try fares.cents(
      concert,
      picks[concert],
      picks[concert + 1],
      city,
      order.get(concert + 1) else 0,
    )
  }

  cents
}

test "tolls don't change what any order costs" (seed: u64) {
  size = each(1, 2, 5)
  var plan = samples.drawn(size, seed, each(0.01, 2_000_000_000))
  if each(false, true) { plan = samples.with_rest(plan, 4, seed) }
  plain = Fares.of(plan)
  var tolled = copy plain, order = List.filled_by(size, city => city), rng = random.new(seed)
  _ = balance(edit tolled)
  if each(false, true) {
    tolled.remove_tolls()
    _ = balance(edit tolled, moves: 1)
  }

  for _ in 0..20 {
    rng.shuffle(edit order)
    picks = samples.drawn_picks(plain.calendar, edit rng) else panic("there are enough dates")
    expect total(tolled, order, picks) == total(plain, order, picks)
  }
}

fn bound(fares: Fares, moves: Moves = 0) -> Int {
  kinds = walks.departures(fares, 0)
  course = Course { fares, kinds, anchors: [], moves }
  var arrivals = course.blank_arrivals()
  course.fill_arrivals([0; max_items], edit arrivals)
  walk = course.cheapest_walk(arrivals) else panic("there's a walk")
  fares.base + walk.units
}

test "tolls stop a walk from circling three cheap cities" {
  var fares = Fares.of(samples.connected(8, (from, to) => if from < 3 and to < 3 { 1 } else { 10 }))
  expect bound(fares) == 700
  _ = balance(edit fares)

  // No tolls can beat 3/8 of that walk and 5/8 of one that circles the rest, for 7,000.
  expect 4600 <= bound(fares) <= 4637
}

test "they do that with spare dates too" {
  journeys = samples.connected(8, (from, to) => if from < 3 and to < 3 { 1 } else { 10 }).journeys
  var fares = Fares.of(tour.Tour { ..samples.without_journeys(8, spare: 5), journeys, in_a_row: 2 })
  expect bound(fares) == 700
  _ = balance(edit fares)
  expect 4600 <= bound(fares) <= 4637
}

test "they do that for walks that have to move a booking" {
  var plan = samples.connected(8, (from, to) => if from < 3 and to < 3 { 1 } else { 10 })
  date = each(0, 4, 7)
  for edit row in plan.halls { row[date] = :booked("holiday") }
  var fares = Fares.of(plan)
  expect bound(fares, moves: 1) == 700
  _ = balance(edit fares, moves: 1)
  expect 4600 <= bound(fares, moves: 1) <= 4637
}

test "tolls that are removed leave nothing behind" (seed: u64) {
  var plain = Fares.of(samples.drawn(6, seed, 12.34))
  var tolled = copy plain
  _ = balance(edit tolled)
  tolled.remove_tolls()
  plain.remove_tolls()
  expect tolled.prices == plain.prices
}

test "a city that the walks won't play becomes an anchor" {
  var plan = samples.on_a_map(20, u64(each(0..4)))
  city = each(0, 7, 19)
  plan.halls[city].fill(:booked("repairs"))
  var fares = Fares.of(plan)
  expect subsets.has(balance(edit fares), city)
}

test "so does one that's overseas, but no city on the map does" {
  seed = u64(each(0..4))
  plan = samples.on_a_map(20, seed)
  var near = Fares.of(plan).without_bookings()
  var far = Fares.of(samples.with_obstacle(plan, :overseas, seed))
  expect balance(edit near) == 0
  expect balance(edit far) != 0
}
