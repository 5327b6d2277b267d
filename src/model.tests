// The spec, worked out the slow and obvious way. It uses a Tour's fields and none of its methods.
import time
import ./tour { City, Money, Stop, Tour }

pub data Best { total: Money, order: List<Stop> }

// Tries every subset of the dates.
pub fn choices_of_dates(plan: Tour) -> List<List<Int>> {
  var choices: List<List<Int>> = [[]]
  for date in 0..plan.dates.size {
    shorter = choices.filter(dates => dates.size < plan.cities.size)
    choices.append(shorter.map(dates => dates + [date]))
  }

  choices.filter(dates => dates.size == plan.cities.size and lets_us_rest(plan, dates)).sorted()
}

// The same, but just those that have every date that we've signed for.
pub fn choices_around_ours(plan: Tour) -> List<List<Int>> {
  choices_of_dates(plan).filter(dates => plan.ours.all(stop => dates.has(stop.date)))
}

fn lets_us_rest(plan: Tour, dates: [Int]) -> Bool {
  most = plan.in_a_row else return true
  days = dates.map(date => plan.dates[date].day_number())
  days.all(first => days.count(day => 0 <= day - first <= most) <= most)
}

// Tries each city on each date, lowest first, and then no concert. It keeps the first of the
// cheapest.
pub fn cheapest(plan: Tour) -> Best? { best_completion(plan, Best { total: 0, order: [] }, 0) }

fn best_completion(plan: Tour, start: Best, date: Int) -> Best? {
  if start.order.size == plan.cities.size {
    return if plan.ours.all(stop => start.order.has(stop)) { start } else { none }
  }

  if plan.dates.size - date < plan.cities.size - start.order.size { return none }

  var best: Best? = none
  for city in 0..=plan.cities.size {
    next = if city == plan.cities.size {
      start
    } else {
      with_concert(plan, start, Stop { date, city }) else continue
    }

    found = best_completion(plan, next, date + 1) else continue
    if best is some(earlier) and earlier.total <= found.total { continue }
    best = found
  }

  best
}

fn with_concert(plan: Tour, start: Best, stop: Stop) -> Best? {
  if start.order.any(earlier => earlier.city == stop.city) { return none }
  if plan.halls[stop.city][stop.date] is :booked(_) { return none }
  order = start.order + [stop]
  if not lets_us_rest(plan, order.map(it => Int(it.date))) { return none }
  Best { total: start.total + try cost_to_reach(plan, start.order, stop), order }
}

fn cost_to_reach(plan: Tour, order: [Stop], to: Stop) -> Money? {
  from = order.last() else return 0
  days = time.days_between(plan.dates[from.date], plan.dates[to.date])
  var costs = List<Money>()
  for journey in plan.journeys[from.city][to.city] {
    if journey.hours.units + plan.reserve.units <= days * 2400 { costs.push(journey.cost) }
  }

  costs.min()
}

// Frees each booked hall in turn and starts again. Returns the total, the date and the city for
// those that help, in that order.
pub fn constraints(plan: Tour) -> List<(Money, Int, City)> {
  best = cheapest(plan)
  var helpful = List<(Money, Int, City)>()
  for city, row in plan.halls {
    for date, hall in row {
      if hall is :free { continue }
      var freed = copy plan
      freed.halls[city][date] = :free
      found = cheapest(freed) else continue
      if best is some(before) and before.total <= found.total { continue }
      helpful.push((found.total, date, city))
    }
  }

  helpful.sorted()
}

// Returns the date and the city of each booking that's needed, if they matter only together, and
// the total with those moved. It frees the ideal tour's halls, and tries to book each one again.
pub fn needed_together(plan: Tour) -> (List<(Int, City)>, Money)? {
  var all_free = copy plan
  for edit row in all_free.halls { row.fill(:free) }
  (best, ideal) = (cheapest(plan), try cheapest(all_free))
  if best?.total == ideal.total or not constraints(plan).is_empty() { return none }

  var freed = copy plan, needed = List<(Int, City)>()
  for Stop { date, city } in ideal.order { freed.halls[city][date] = :free }
  for Stop { date, city } in ideal.order {
    freed.halls[city][date] = plan.halls[city][date]
    if cheapest(freed) is some(found) and (best is none or found.total == ideal.total) { continue }
    freed.halls[city][date] = :free
    needed.push((date, city))
  }

  (needed, (try cheapest(freed)).total)
}
