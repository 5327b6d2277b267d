import ./samples

// Tries every order of an opening that ends in `last`.
fn cheapest_opening(legs: Fares, opening: Subset, last: Item, moves: Int) -> Int? {
  earlier = opening ^ subsets.only(last)
  if earlier == 0 { return 0 }
  concert = earlier.count_ones() - 1
  var totals = List<Int>()
  subsets.each_member(earlier, (_, from) => {
    moves_left = moves - Int(not subsets.has(legs.free[concert], from))
    if moves_left < 0 { return }
    fare = legs.cents(concert, from, last) else return
    if cheapest_opening(legs, earlier, from, moves_left) is some(cents) {
      totals.push(cents + fare)
    }
  })

  totals.min()
}

test "no opening costs less than its bound, which is exact if every city is a landmark" (
  seed: u64,
) {
  legs = Fares.of(samples.drawn(5, seed))
  (per_group, shift) = each((1, 0), (3, 2), (5, 0))
  found = Bounds(legs, 5, per_group, 1, shift)
  for opening in u32(1)..32 {
    for moves in 0..=1 {
      row = found.row(opening.count_ones() - 1, opening, moves)
      subsets.each_member(opening, (_, last) => {
        cents = cheapest_opening(legs, opening, last, moves)
        if cents is some(least) { expect Int(row[last]) << shift <= least }
        if per_group == 5 { expect Int(row[last]) == (cents else ceiling) }
      })
    }
  }
}
