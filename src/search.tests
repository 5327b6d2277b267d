import random
import ./samples { FewSpare, plenty }
import ./tour { Money }

type MediumSize = Int where min_cities_to_prune <= it <= 12
type Spare = Int where 0 <= it <= tour.max_spare_dates

fn plain_solve(plan: Tour) -> Solution { complete(plan, plenty, none, none) }

// Asks the pruned table, as if the full one could take over.
fn pruned_answer(plan: Tour, question: Question, pruned_room: Int = plenty) -> Priced? {
  Tables {
    full_one_fits: true,
    fares: Fares.of(plan),
    pruned_room,
    blocks_per_range: 1,
  }.try_pruned(plan, question)
}

const no_tour = Priced { best: none, constraints: [] }

fn with_dates_to_choose(spare: Spare, seed: u64) -> Tour {
  fixed = match seed % 3 {
    0 => samples.on_a_map(9, seed)
    1 => samples.drawn(9, seed)
    else => samples.drawn(9, seed, 1_000_000_000_000)
  }

  samples.with_rest(fixed, spare, seed)
}

fn expect_agreement(plan: Tour) {
  expected = Solution { ..plain_solve(plan), has_enough_dates: nights.are_enough(plan) }
  expect solve(plan, plenty, 1) == expected
  expect cheapest(plan, plenty) == expected.best
}

test "it agrees with the full table on drawn tours" (size: MediumSize, seed: u64) {
  // Costs in the last unit are too large for the tolls to keep up with.
  plan = samples.drawn(size, seed, each(0.01, 12.34, 30_000_000.01, 1_000_000_000_000))
  expected = plain_solve(plan)
  expect solve(plan, plenty, 1) == expected
  expect cheapest(plan, plenty) == expected.best
}

test "it agrees with the full table on a map, however the layers are divided" (
  size: MediumSize,
  seed: u64,
) {
  plan = samples.on_a_map(size, seed)
  expected = plain_solve(plan)
  for blocks_per_range in [1, 2, default_blocks_per_range] {
    expect solve(plan, plenty, blocks_per_range) == expected
  }
}

test "it agrees with the full table when there are dates to choose" (spare: Spare, seed: u64) {
  set_time_limit(120s)
  expect_agreement(with_dates_to_choose(spare, seed))
}

test "it agrees with the full table when some concerts are ours" (spare: Spare, seed: u64) {
  set_time_limit(120s)
  expect_agreement(samples.with_ours(with_dates_to_choose(spare, seed), seed))
}

test "signing for the cheapest tour's concerts, one at a time, never changes it" (
  spare: Spare,
  seed: u64,
) {
  set_time_limit(120s)
  var plan = with_dates_to_choose(spare, seed), rng = random.new(seed)
  best = cheapest(plan, plenty) else return
  var unsigned = copy best.order
  rng.shuffle(edit unsigned)
  for stop in unsigned {
    plan.ours.push(stop)
    expect cheapest(plan, plenty) == best
  }
}

test "it agrees with the full table when there's an obstacle" (spare: FewSpare, seed: u64) {
  set_time_limit(120s)
  expect_agreement(samples.drawn_with_obstacle(9, spare, seed))
}

test "halls that can't all be played are found out without the full table" {
  obstacle = each(samples.Obstacle.never_free, :date_taken, :date_shared)
  seed = u64(each(0..3))
  plan = samples.with_obstacle(samples.on_a_map(32, seed), obstacle, seed)
  expect pruned_answer(plan, :best, 16 << 20) == no_tour
}

test "a tour on a map needs no full table" {
  plan = samples.on_a_map(16, u64(each(0..4)))
  expect pruned_answer(plan, :priced) is not none
  expect pruned_answer(plan, :ideal)?.best is not none
}

test "the full table takes over when every order ties, whether or not the tour is possible" {
  var plan = samples.connected(11, (_, _) => 10)
  if each(false, true) { plan.halls[3].fill(:booked("repairs")) }
  expect pruned_answer(plan, :priced) is none
  expect solve(plan, plenty) == plain_solve(plan)
}

test "a city with no journeys, or a date with no free hall, needs no full table" {
  var plan = samples.on_a_map(32, 1)
  missing = each(0, 13, 31)
  if each(false, true) {
    for edit choices in plan.journeys[missing] { choices.clear() }
    for edit row in plan.journeys { row[missing].clear() }
    expect pruned_answer(plan, :priced) == no_tour
  } else {
    for edit row in plan.halls { row[missing] = :booked("holiday") }
  }

  expect pruned_answer(plan, :best) == no_tour
}

test "a tour with no journeys is impossible" {
  expect solve(samples.without_journeys(10), plenty)
    == Solution { best: none, constraints: [], ideal: none, together: none }
}

// No proof rules out an overflow in the tolls or the limits.
test "it doesn't panic when costs are far apart, up to the largest that's allowed" (
  size: MediumSize,
  seed: u64,
) {
  var plan = samples.drawn(size, seed), rng = random.new(~seed)
  (spread, most) = (each(0..4), each(fares.max_typical - 1, 100 * tour.max_cost))
  for from, edit row in plan.journeys {
    for to, edit choices in row {
      for edit journey in choices {
        journey.cost = Money.units(match spread {
          0 => most * rng.below(2)
          1 => most >> rng.below(most.bit_width())
          2 => most - rng.below(50)
          else => if from % 3 == to % 3 { rng.below(10) } else { most }
        })
      }
    }
  }

  expect solve(plan, plenty, 1) == plain_solve(plan)
  signed = samples.with_ours(plan, seed)
  expect solve(signed, plenty, 1) == plain_solve(signed)
}

test "in any room, a tour gets its whole answer or is refused" (seed: u64) {
  plan = if each(false, true) { samples.drawn(12, seed) } else { samples.on_a_map(12, seed) }
  room = each(-1, 0, 100_000, 200_000, (uncounted_bytes + 120_000) * 8 / 7)
  solution = solve(plan, room) catch TooLarge(_) {
    expect not full_table.fits(plan, room)
    return
  }

  expect solution == plain_solve(plan)
}

test "a tour is tried when its full table wouldn't fit" {
  (plan, room) = (samples.on_a_map(20, 1), 10 << 20)
  expect not full_table.fits(plan, room)
  expect solve(plan, room) == solve(plan, plenty)
}

test "a tour is refused if any part of its answer runs short of memory" {
  var plan = samples.connected(32, (_, _) => 10)
  room = 8 << 20
  expect solve(plan, room) fails TooLarge {}
  expect cheapest(plan, room) fails TooLarge {}

  // Now there's one order, but they still all tie with every hall free.
  for city, edit row in plan.halls {
    row.fill(:booked("opera"))
    row[city] = :free
  }

  expect cheapest(plan, room)?.total == 310
  expect solve(plan, room) fails TooLarge {}
}
