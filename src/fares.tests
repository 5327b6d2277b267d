import ./samples
import ./tour { Stop }

fn expected_fare(
  plan: Tour,
  dates: Calendar,
  concert: Int,
  pick: Int,
  next: Int,
  from: Item,
  to: Item,
) -> Int? {
  if concert == plan.cities.size - 1 { return 0 }
  (night, later) = (dates.nights[concert][pick], dates.nights[concert + 1][next])
  if not night.leads_to(plan, concert, later) { return none }
  (start, end) = (Stop { date: night.date, city: from }, Stop { date: later.date, city: to })
  plan.journey_between(start, end).map(it => it.cost.units)
}

test "each fare is the cost of the journey that the tour would take" (seed: u64) {
  var plan = samples.drawn(6, seed)
  if each(false, true) { plan = samples.with_rest(plan, 2, seed) }
  fares = Fares.of(plan)
  for concert, rows in fares.calendar.kinds {
    for pick, row in rows {
      date = fares.calendar.date(concert, pick)
      for from in 0..6 {
        expect subsets.has(fares.free_on(concert, pick), from) == plan.is_free(from, date)
        for next in 0..row.size {
          for to in 0..6 {
            expect fares.cents(concert, pick, next, from, to)
              == expected_fare(plan, fares.calendar, concert, pick, next, from, to)
          }
        }
      }
    }
  }
}
