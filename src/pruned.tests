import random
import ./budget { Shortage }
import ./full_table
import ./guide { default_cells_per_code, first_landmarks, more_landmarks }
import ./model
import ./routes { Route }
import ./samples { FewCities, FewSpare, SmallSize, plenty, units }
import ./savings
import ./tour { Constraint, Money, Tour }

// There are enough cities for the bounds to be sharpened twice.
type SharpenedSize = Int where 8 <= it <= 10

fn expect_agreement(plan: Tour) {
  var search = Search(Fares.of(plan), plenty, plenty, 1)
  route = routes.cheapest(edit search)
  expect model.cheapest(plan)
    == route.map(found => model.Best { total: Money.units(found.cents), order: found.order })

  var in_turn = copy search
  constraints = savings.constraints(edit search, route)
  expect constraints.map(found => (found.total_without, found.date, found.city))
    == model.constraints(plan)
  expect savings.in_turn(edit in_turn, route) == constraints
}

test "it agrees with trying every order, even if there's none" (size: SmallSize, seed: u64) {
  expect_agreement(samples.drawn(size, seed, each(units)))
}

test "it agrees with trying every choice of dates and order" (
  size: FewCities,
  spare: FewSpare,
  seed: u64,
) {
  expect_agreement(samples.drawn_with_rest(size, spare, seed, each(units)))
}

test "it agrees when some concerts are ours" (size: FewCities, spare: FewSpare, seed: u64) {
  expect_agreement(samples.drawn_with_ours(size, spare, seed, each(units)))
}

test "it agrees when a leg could skip twelve dates" (seed: u64) {
  expect_agreement(samples.drawn_with_rest(each(1..=3), 12, seed))
}

test "it still agrees when many journeys are missing" (size: SmallSize, seed: u64) {
  var plan = samples.drawn(size, seed, 12.34), rng = random.new(~seed)
  for edit row in plan.journeys {
    missing_in_four = rng.below(5)
    for edit choices in row {
      if rng.below(4) < missing_in_four { choices.clear() }
    }
  }

  expect_agreement(plan)
}

test "on these drawn tours, it tells which are impossible" {
  plan = samples.drawn(6, u64(each(0..60)), 12.34)
  var search = Search(Fares.of(plan), plenty, plenty, 1)
  expect routes.cheapest(edit search)?.order == model.cheapest(plan)?.order
}

test "a booking that's left in place isn't priced, and changes no other's total" (seed: u64) {
  plan = samples.with_rest(samples.on_a_map(7, seed), each(0, 2), seed)
  all = full_table.solve(plan).constraints
  var rng = random.new(seed), fares = Fares.of(plan)
  left = all.filter(_ => rng.below(2) == 0)
  fares.leave_in_place(left)
  var search = Search(fares, plenty, plenty, 1)
  route = routes.cheapest(edit search)
  expect savings.constraints(edit search, route) == all.filter(booking => not left.has(booking))
}

test "it gives up when its budget is spent" {
  var search = Search(Fares.of(samples.connected(8, (_, _) => 10)), 1000, plenty, 1)
  expect routes.cheapest(edit search) fails :budget
}

test "in any room, it gives the same answer or gives up, and holds no more" (seed: u64) {
  fares = Fares.of(samples.on_a_map(12, seed))
  var roomy = Search(fares, plenty, plenty, 1)
  roomy.guide.cells_per_code = each(1, default_cells_per_code)
  if each(false, true) { roomy.setup = 1 }
  var cramped = copy roomy
  best = routes.cheapest(edit roomy)
  constraints = savings.constraints(edit roomy, best)

  cramped.room = cramped.bytes() + (1 << each(8, 12, 15, 18, 20))
  {
    found = (routes.cheapest(edit cramped), savings.constraints(edit cramped, best))
    expect found == (best, constraints)
  } catch Shortage(_) {}

  expect cramped.bytes() <= cramped.room
}

test "it gives up when its room is full" {
  fares = Fares.of(samples.connected(12, (_, _) => 10))
  var cramped = Search(fares, plenty, 300_000, 1), roomy = Search(fares, plenty, 3_000_000, 1)
  expect routes.cheapest(edit cramped) fails :room
  expect routes.cheapest(edit roomy)?.cents == 11_000
}

test "it gives up at once if there's no room for its first bounds" {
  fares = Fares.of(Tour { ..samples.without_journeys(32, spare: 12), in_a_row: 16 })
  expect Search(fares, plenty, 8 << 20, 1) fails :room
}

test "a tour can need a journey that costs far more than the rest" {
  var plan = samples.connected(7, (from, to) => {
    if (from < 3) == (to < 3) { Money.units(from + to) } else { 500_000_000_000 }
  })

  plan.halls[0][0] = :booked("opera")
  var search = Search(Fares.of(plan), plenty, plenty, 1)
  expect routes.cheapest(edit search)?.order == model.cheapest(plan)?.order
}

test "the limit doesn't overshoot when a tour costs far more than its typical fares" {
  var plan = samples.on_a_map(24, u64(each(0..3)))
  flight = tour.Journey { cost: each(150_000, 300_000, 999_999), hours: 1 }
  for city in 1..24 {
    plan.journeys[0][city] = [flight]
    plan.journeys[city][0] = [flight]
  }

  plan.halls[0][0] = :booked("opera")
  plan.halls[0][23] = :booked("opera")
  var search = Search(Fares.of(plan), 3_000_000, plenty, 1)
  expect routes.cheapest(edit search) is not none
}

test "the largest fares don't overflow" (seed: u64) {
  most = fares.max_typical - 1
  unit = each(most, most / 4, most / 999, 100 * tour.max_cost / 999)
  expect_agreement(samples.drawn(7, seed, Money.units(unit)))
}

test "the answers hold when the bounds are sharpened partway through" {
  set_time_limit(120s)

  // Only the journeys out of cities 0 and 1 differ, so the layers are large.
  var plan = samples.connected(13, (from, to) => Money.units(1000 + Int(from < 2) * (7 + to % 2)))
  plan.halls[0][12] = :booked("opera")
  plan.halls[1][12] = :booked("opera")
  expected = full_table.solve(plan)
  expect expected.constraints.size == 2

  var finder = Search(Fares.of(plan), plenty, plenty, 3), pricer = copy finder
  route = routes.cheapest(edit finder)
  expect route?.order == expected.best?.order
  expect savings.constraints(edit pricer, route) == expected.constraints
  for search in [finder, pricer] { expect search.guide.bounds.marks.per_group > first_landmarks }
}

test "it can use all 32 bits of a subset" {
  var plan = samples.connected(32, (from, to) => if to == (from + 31) % 32 {
    1 + Money.units(from)
  } else {
    9
  })

  plan.halls[31][31] = :booked("opera")
  var search = Search(Fares.of(plan), plenty, plenty, 1)
  route = routes.cheapest(edit search)
  expect route?.order == samples.daily(List.filled_by(32, concert => (61 - concert) % 32))
  expect savings.constraints(edit search, route)
    == [Constraint { date: 31, city: 31, total_without: 35.65 }]
}

test "a tour's tolls alone can show that it's impossible" {
  var plan = samples.connected(6, (_, _) => 100)
  for edit row in plan.journeys {
    for edit choices in row {
      for edit journey in choices { journey.hours = 30 }
    }
  }

  plan.dates[5] = samples.day(6)
  plan.journeys[0][1] = [tour.Journey { cost: 0, hours: 30 }, tour.Journey { cost: 100, hours: 1 }]
  var search = Search(Fares.of(plan), plenty, plenty, 1)
  expect routes.cheapest(edit search) is none
}

test "the answers hold when the bounds are sharpened at every chance" (
  size: SharpenedSize,
  seed: u64,
) {
  plan = match each(0..3) {
    0 => samples.on_a_map(size, seed)
    1 => samples.drawn(size, seed)
    else => samples.drawn(size, seed, 30_000_000.01)
  }

  expected = full_table.solve(plan)
  var finder = Search(Fares.of(plan), plenty, plenty, 1)
  finder.guide.cells_per_code = 0
  var pricer = copy finder
  best = expected.best else {
    expect routes.cheapest(edit finder) is none
    expect savings.constraints(edit pricer, none) == expected.constraints
    return
  }

  route = routes.cheapest(edit finder)
  expect route == Route { order: best.order, cents: best.total.units }
  expect savings.constraints(edit pricer, route) == expected.constraints

  // Each layer sharpens them once at most, so the second time was partway through.
  twice = first_landmarks + 2 * more_landmarks
  expect finder.guide.bounds.marks.per_group >= twice
  if plan != plan.without_bookings() { expect pricer.guide.bounds.marks.per_group >= twice }
}

test "the answers hold with spare dates, when the bounds are sharpened" (
  spare: FewSpare,
  seed: u64,
) {
  plan = samples.with_rest(samples.on_a_map(8, seed), spare + 2, seed)
  expected = full_table.solve(plan)
  var search = Search(Fares.of(plan), plenty, plenty, 1)
  search.guide.cells_per_code = each(0, 1)
  route = routes.cheapest(edit search)
  expect route?.order == expected.best?.order
  expect savings.constraints(edit search, route) == expected.constraints
}

test "the answers hold around an obstacle, when passes are stopped at every chance" (
  spare: FewSpare,
  seed: u64,
) {
  set_time_limit(120s)
  plan = samples.drawn_with_obstacle(9, spare, seed)
  expected = full_table.solve(plan)
  var search = Search(Fares.of(plan), plenty, plenty, 1)
  search.setup = 1
  search.guide.cells_per_code = each(1, default_cells_per_code)
  route = routes.cheapest(edit search)
  expect route?.order == expected.best?.order
  expect savings.constraints(edit search, route) == expected.constraints
}

test "32 cities can have the dearest fare on nearly every leg" {
  var plan = samples.without_journeys(32)
  cheap_legs = each(0, 1, 16, 30)
  for city in 0..31 {
    plan.journeys[city][city + 1] = [tour.Journey { cost: tour.max_cost, hours: 1 }]
    if city < cheap_legs {
      plan.journeys[city + 1][city] = [tour.Journey { cost: 0, hours: 1 }]
    }
  }

  plan.halls[5][5] = :booked("opera")
  var search = Search(Fares.of(plan), plenty, plenty, 1)
  expect routes.cheapest(edit search) is none
  expect savings.constraints(edit search, none)
    == [Constraint { date: 5, city: 5, total_without: Money.units(3100 * tour.max_cost) }]
}
