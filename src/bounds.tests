import random
import ./samples
import ./tolls
import ./tour { Journey, Money }

// Tries every order of an opening that ends in `last`.
fn cheapest_opening(legs: Fares, opening: Subset, last: Item, moves: Int) -> Int? {
  earlier = opening ^ subsets.only(last)
  if earlier == 0 { return 0 }
  concert = earlier.count_ones() - 1
  var totals = List<Int>()
  subsets.each_member(earlier, (_, from) => {
    moves_left = moves - Int(not subsets.has(legs.free[concert], from))
    if moves_left < 0 { return }
    fare = legs.cents(concert, 0, 0, from, last) else return
    if cheapest_opening(legs, earlier, from, moves_left) is some(cents) {
      totals.push(cents + fare)
    }
  })

  totals.min()
}

test "no opening costs less than its bound, which is exact if every city is a landmark" (
  seed: u64,
) {
  legs = Fares.of(samples.drawn(5, seed))
  (per_group, shift) = each((1, 0), (3, 2), (5, 0))
  found = Bounds(legs, 5, per_group, 1, shift)
  for opening in u32(1)..32 {
    for moves in 0..=1 {
      row = found.row(opening.count_ones() - 1, opening, moves)
      subsets.each_member(opening, (_, last) => {
        cents = cheapest_opening(legs, opening, last, moves)
        if cents is some(least) { expect Int(row[last]) << shift <= least }
        if per_group == 5 { expect Int(row[last]) == (cents else ceiling) }
      })
    }
  }
}

type AnySize = Int where 1 <= it <= max_items

// The proof doesn't say that the bounds are made without a panic, or that they're any use.
test "an order's bounds hold at any size and cost, and lose only rounding with enough landmarks" (
  size: AnySize,
  seed: u64,
) {
  var rng = random.new(seed), order = List.filled_by(size, city => city)
  rng.shuffle(edit order)
  dearest = each(1000, 5_000_000, fares.max_typical, 100 * tour.max_cost)
  var plan = samples.without_journeys(size)
  for from in 0..size {
    for to in 0..size {
      if from != to {
        plan.journeys[from][to] = [Journey { cost: Money.units(rng.below(dearest)), hours: 1 }]
      }

      if order[to] != from and rng.below(3) == 0 { plan.halls[from][to] = :booked("opera") }
    }
  }

  (moves, clash) = (rng.below(2), rng.below(size))
  if moves == 1 { plan.halls[order[clash]][clash] = :booked("opera") }
  var legs = Fares.of(plan), cents = 0, opening: Subset = 0
  tolls.balance(edit legs)

  // The finer units make sums reach the ceiling.
  shift = max(walks.shift_for(size * dearest) - rng.below(5), 0)
  (concerts, per_group) = (1 + rng.below(size), min(1 + rng.below(7), size))
  found = Bounds(legs, concerts, per_group, moves, shift)
  for concert, city in order[..concerts] {
    if concert > 0 {
      cents += legs.prices[legs.only_kind(concert - 1)][order[concert - 1]][city]
    }

    opening |= subsets.only(city)
    units = Int(found.row(concert, opening, moves)[city])
    expect units << shift <= cents
    if per_group == size and cheapest_opening(legs, opening, city, moves) is some(least) {
      expect min((least >> shift) - concert, Int(ceiling)) <= units <= least >> shift
    }
  }
}
