import ./samples

// Tries every walk that arrives at `city` for a concert, and isn't coming from `banned`.
fn plain_walk(fares: Fares, concert: Int, city: Item, banned: Int) -> Int {
  if concert == 0 { return 0 }
  var least = Int(ceiling)
  for from in 0..fares.size {
    if from == banned or not subsets.has(fares.free[concert - 1], from) { continue }
    fare = fares.cents(concert - 1, 0, 0, from, city) else continue
    least = min(least, plain_walk(fares, concert - 1, from, city) + fare)
  }

  least
}

test "arrivals are the cheapest walks that never turn straight back" (seed: u64) {
  fares = Fares.of(samples.drawn(5, seed, each(0.01, 0.9)))
  kinds = departures(fares, 0)
  var arrivals = Arrivals.at_start()
  for concert in 1..5 {
    var next = Arrivals.unreachable()
    leg = kinds[fares.calendar.kinds_after(concert - 1)[0]]
    next.add_from_each(fares.free[concert - 1], arrivals, leg)
    for city in 0..5 {
      expect Int(next.best[city]) == plain_walk(fares, concert, city, -1)
      expect Int(next.second[city]) == plain_walk(fares, concert, city, next.previous[city])
    }

    arrivals = next
  }
}

test "the second walk comes from another city, and not just another night" {
  var arrivals = Arrivals.unreachable()
  for (from, units) in [(0, 5), (0, 4), (1, 9), (0, 6)] {
    arrivals.add_from(from, Arrivals.at_start(), [[u16(units); max_items]; max_items])
  }

  expect (arrivals.best[2], arrivals.previous[2], arrivals.second[2]) == (4, 0, 9)
}
