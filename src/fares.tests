import ./samples

test "each fare is the cost of the journey that the tour would take" (seed: u64) {
  plan = samples.drawn(6, seed)
  fares = Fares.of(plan)
  for concert in 0..6 {
    for from in 0..6 {
      expect subsets.has(fares.free[concert], from) == plan.is_free(from, concert)
      for to in 0..6 {
        expected: Int? = if concert == 5 {
          0
        } else {
          plan.journey_between(
            tour.Stop { date: concert, city: from },
            tour.Stop { date: concert + 1, city: to },
          ).map(it => it.cost.units)
        }

        expect fares.cents(concert, from, to) == expected
      }
    }
  }
}
