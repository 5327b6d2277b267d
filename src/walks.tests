import ./samples

// Tries every walk that arrives at `city` for a concert, and isn't coming from `banned`.
fn plain_walk(legs: Fares, concert: Int, city: Item, banned: Int) -> Int {
  if concert == 0 { return 0 }
  var least = Int(ceiling)
  for from in 0..legs.size {
    if from == banned or not subsets.has(legs.free[concert - 1], from) { continue }
    fare = legs.cents(concert - 1, 0, 0, from, city) else continue
    least = min(least, plain_walk(legs, concert - 1, from, city) + fare)
  }

  least
}

test "arrivals are the cheapest walks that never turn straight back" (seed: u64) {
  legs = Fares.of(samples.drawn(5, seed, each(0.01, 0.9)))
  kinds = departures(legs, 0)
  var arrivals = Arrivals.at_start()
  for concert in 1..5 {
    var next = Arrivals.unreachable()
    leg = kinds[legs.calendar.kinds_after(concert - 1)[0]]
    next.add_from_each(legs.free[concert - 1], arrivals, leg)
    for city in 0..5 {
      expect Int(next.best[city]) == plain_walk(legs, concert, city, -1)
      expect Int(next.second[city]) == plain_walk(legs, concert, city, next.previous[city])
    }

    arrivals = next
  }
}

test "the second walk comes from another city, and not just another night" {
  var arrivals = Arrivals.unreachable()
  for (from, units) in [(0, 5), (0, 4), (1, 9), (0, 6)] {
    arrivals.add_from(from, Arrivals.at_start(), [[u16(units); max_items]; max_items])
  }

  expect (arrivals.best[2], arrivals.previous[2], arrivals.second[2]) == (4, 0, 9)
}
