import ./model { Best }
import ./samples { FewCities, FewSpare, SmallSize, daily, units }
import ./tour { Money }

type RangeRows = Int where 1 <= it <= 12

fn summary(found: Itinerary?) -> Best? {
  found.map(it => Best { total: it.total, order: it.order })
}

test "it agrees with trying every order, however the layers are divided" (
  size: SmallSize,
  seed: u64,
  rows_per_range: RangeRows,
) {
  plan = samples.drawn(size, seed, each(units))
  expect summary(cheapest(plan, rows_per_range)) == model.cheapest(plan)
}

test "the drawn tours include both possible and impossible ones" {
  possible = List
    .filled_by(60, seed => samples.drawn(5, u64(seed)))
    .count(plan => cheapest(plan) is not none)
  expect 15 <= possible <= 55
}

test "when every order ties, the cities keep their own order" {
  found = cheapest(samples.connected(6, (_, _) => 10), each(1, 2, 7, 2048))
  expect summary(found) == Best { total: 50, order: daily([0, 1, 2, 3, 4, 5]) }
}

test "one city needs only a free hall" {
  var plan = samples.without_journeys(1)
  expect summary(cheapest(plan)) == Best { total: 0, order: daily([0]) }
  plan.halls[0][0] = :booked("opera")
  expect cheapest(plan) is none
}

test "a cent decides between the dearest tours" {
  plan = samples.connected(5, (from, to) => Money.units(100 * tour.max_cost - Int(from == to + 1)))
  expect summary(cheapest(plan))
    == Best { total: 3_999_999_999_999_999.96, order: daily([4, 3, 2, 1, 0]) }
}

fn constraints_in(solution: Priced) -> List<(Money, Int, City)> {
  solution.constraints.map(found => (found.total_without, found.date, found.city))
}

test "the constraints are the bookings that help when each is freed in turn" (
  size: SmallSize,
  seed: u64,
  rows_per_range: RangeRows,
) {
  plan = samples.drawn(size, seed, each(units))
  solution = solve(plan, rows_per_range)
  expect summary(solution.best) == model.cheapest(plan)
  expect constraints_in(solution) == model.constraints(plan)

  var all_free = copy plan
  for edit row in all_free.halls { row.fill(:free) }
  expect summary(cheapest(plan.without_bookings(), rows_per_range)) == model.cheapest(all_free)
}

test "a booking that only stands in the way of a tie isn't a constraint" {
  var plan = samples.connected(3, (_, _) => 10)
  plan.halls[0][0] = :booked("opera")
  expect solve(plan).constraints.is_empty()
}

test "when a hall is never free, each of its bookings is a constraint" {
  var plan = samples.connected(3, (from, _) => if from == 1 { 50 } else { 10 })
  plan.halls[1] = List.filled(3, tour.Hall.booked("repairs"))
  solution = solve(plan)
  expect solution.best is none
  expect constraints_in(solution) == [(20, 2, 1), (60, 0, 1), (60, 1, 1)]
}

test "totals are exact on both sides of the narrow cells' limit" {
  (size, fare) = each((2, cell.narrow_limit), (5, cell.narrow_limit / 4))
  cents = fare + each(-1, 0, 1)
  found = cheapest(samples.connected(size, (_, _) => Money.units(cents)))
  expect found?.total == Money.units(cents * (size - 1))
}

test "both widths of cell give the same solution" (seed: u64) {
  plan = samples.drawn(9, seed)
  expect solve_in<Narrow>(plan, 16) == solve_in<Wide>(plan, 16)
}

test "the table's size is known in advance" {
  size = each(1, 2, 8)
  plan = samples.connected(size, (_, _) => 1)
  cells = List.filled_by(size, played => subsets.choose(size, played) * (size - played)).sum()
  expect table_bytes(plan) == (4 * cells, 0)
  expect table_bytes(samples.connected(32, (_, _) => tour.max_cost)) == (1 << 39, 0)
}

test "a dear journey only doubles the table if there's time to take it" {
  var plan = samples.connected(26, (_, _) => 1)
  plan.journeys[0][1] = [tour.Journey { cost: 999_999, hours: 999 }]
  expect fits(plan, 3_600_000_000)
  plan.journeys[0][1] = [tour.Journey { cost: 999_999, hours: 24 }]
  expect not fits(plan, 3_600_000_000)
}

test "narrow cells needn't hold the cost of a journey that's too slow" {
  var plan = samples.connected(3, (_, _) => 1)
  plan.journeys[0][1] = [tour.Journey { cost: tour.max_cost, hours: 25 }]
  expect summary(solve(plan).best) == Best { total: 2, order: daily([0, 2, 1]) }
}

test "it agrees with trying every choice of dates and order" (
  size: FewCities,
  spare: FewSpare,
  seed: u64,
  rows_per_range: RangeRows,
) {
  plan = samples.drawn_with_rest(size, spare, seed, each(units))
  solution = solve(plan, rows_per_range)
  expect summary(solution.best) == model.cheapest(plan)
  expect constraints_in(solution) == model.constraints(plan)
}

test "it agrees when some concerts are ours" (size: FewCities, spare: FewSpare, seed: u64) {
  plan = samples.drawn_with_ours(size, spare, seed, each(units))
  solution = solve(plan)
  expect summary(solution.best) == model.cheapest(plan)
  expect constraints_in(solution) == model.constraints(plan)
}

test "the table's size is known in advance with spare dates too" (spare: FewSpare, seed: u64) {
  plan = samples.with_rest(samples.connected(6, (_, _) => tour.max_cost), spare, seed)
  cells = finishing_layers<Wide>(plan, 16).layers
    .sum(layers => layers.sum(layer => subsets.choose(6, layer.played) * (6 - layer.played)))
  expect table_bytes(plan).0 == 8 * cells
}
