import random
import ./samples
import ./tolls
import ./tour { Journey, Money }

// Tries every order and every choice of nights, for an opening that ends in `last` on one night.
fn cheapest_opening(fares: Fares, opening: Subset, pick: Int, last: Item, moves: Int) -> Int? {
  earlier = opening ^ subsets.only(last)
  if earlier == 0 { return 0 }
  concert = earlier.count_ones() - 1
  var totals = List<Int>()
  for before in 0..fares.calendar.picks(concert) {
    subsets.each_member(earlier, (_, from) => {
      moves_left = moves - Int(not subsets.has(fares.free_on(concert, before), from))
      if moves_left < 0 { return }
      fare = fares.cents(concert, before, pick, from, last) else return
      if cheapest_opening(fares, earlier, before, from, moves_left) is some(cents) {
        totals.push(cents + fare)
      }
    })
  }

  totals.min()
}

test "no opening costs less than its bound, which is exact if every city is a landmark" (
  seed: u64,
) {
  plan = samples.drawn(5, seed)
  fares = Fares.of(if each(false, true) { samples.with_rest(plan, 2, seed) } else { plan })
  (per_group, shift) = each((1, 0), (3, 2), (5, 0))
  found = Bounds(fares, 5, per_group, 1, shift)
  for opening in u32(1)..32 {
    concert = opening.count_ones() - 1
    for pick in 0..fares.calendar.picks(concert) {
      for moves in 0..=1 {
        row = found.on(concert, pick).row(opening, moves)
        subsets.each_member(opening, (_, last) => {
          cents = cheapest_opening(fares, opening, pick, last, moves)
          if cents is some(least) { expect Int(row[last]) << shift <= least }
          if per_group == 5 { expect Int(row[last]) == (cents else ceiling) }
        })
      }
    }
  }
}

type AnySize = Int where 1 <= it <= max_items

// The proof doesn't say that the bounds are made without a panic, or that they're any use.
test "an order's bounds hold at any size and cost, and lose only rounding with enough landmarks" (
  size: AnySize,
  seed: u64,
) {
  var rng = random.new(seed), order = List.filled_by(size, city => city)
  rng.shuffle(edit order)
  dearest = each(1000, 5_000_000, fares.max_typical, 100 * tour.max_cost)
  var plan = samples.without_journeys(size)
  for from in 0..size {
    for to in 0..size {
      if from != to {
        plan.journeys[from][to] = [Journey { cost: Money.units(rng.below(dearest)), hours: 1 }]
      }

      if order[to] != from and rng.below(3) == 0 { plan.halls[from][to] = :booked("opera") }
    }
  }

  (moves, clash) = (rng.below(2), rng.below(size))
  if moves == 1 { plan.halls[order[clash]][clash] = :booked("opera") }
  var fares = Fares.of(plan), cents = 0, opening: Subset = 0
  anchors = tolls.balance(edit fares)

  // The finer units make sums reach the ceiling.
  shift = max(walks.shift_for(size * dearest) - rng.below(5), 0)
  (concerts, per_group) = (1 + rng.below(size), min(1 + rng.below(7), size))
  found = Bounds(fares, concerts, per_group, moves, shift, anchors)
  for concert, city in order[..concerts] {
    if concert > 0 {
      cents += fares.prices[fares.calendar.kinds_after(concert - 1)[0]][order[concert - 1]][city]
    }

    opening |= subsets.only(city)
    units = Int(found.on(concert, 0).row(opening, moves)[city])
    expect units << shift <= cents
    if per_group == size and cheapest_opening(fares, opening, 0, city, moves) is some(least) {
      expect min((least >> shift) - concert, Int(ceiling)) <= units <= least >> shift
    }
  }
}
