// The spec, worked out the slow and obvious way. It uses a Tour's fields and none of its methods.
import time
import ./tour { City, Money, Tour }

pub data Best { total: Money, order: List<City> }

// Tries every subset of the dates.
pub fn choices_of_dates(plan: Tour) -> List<List<Int>> {
  var choices: List<List<Int>> = [[]]
  for date in 0..plan.dates.size {
    shorter = choices.filter(dates => dates.size < plan.cities.size)
    choices.append(shorter.map(dates => dates + [date]))
  }

  choices.filter(dates => dates.size == plan.cities.size and lets_us_rest(plan, dates)).sorted()
}

fn lets_us_rest(plan: Tour, dates: [Int]) -> Bool {
  most = plan.in_a_row else return true
  days = dates.map(date => plan.dates[date].day_number())
  days.all(first => days.count(day => 0 <= day - first <= most) <= most)
}

// Tries every order, lowest cities first, and keeps the first of the cheapest.
pub fn cheapest(plan: Tour) -> Best? { best_completion(plan, Best { total: 0, order: [] }) }

fn best_completion(plan: Tour, start: Best) -> Best? {
  if start.order.size == plan.cities.size { return start }

  var best: Best? = none
  for city in 0..plan.cities.size {
    if start.order.has(city) or plan.halls[city][start.order.size] is :booked(_) { continue }
    cost = cost_to_reach(plan, start.order, city) else continue
    longer = Best { total: start.total + cost, order: start.order + [city] }
    found = best_completion(plan, longer) else continue
    if best is some(earlier) and earlier.total <= found.total { continue }
    best = found
  }

  best
}

fn cost_to_reach(plan: Tour, order: [City], city: City) -> Money? {
  from = order.last() else return 0
  days = time.days_between(plan.dates[order.size - 1], plan.dates[order.size])
  var costs = List<Money>()
  for journey in plan.journeys[from][city] {
    if journey.hours.units + plan.reserve.units <= days * 2400 { costs.push(journey.cost) }
  }

  costs.min()
}

// Frees each booked hall in turn and starts again. Returns the total, the concert and the city for
// those that help, in that order.
pub fn constraints(plan: Tour) -> List<(Money, Int, City)> {
  best = cheapest(plan)
  var helpful = List<(Money, Int, City)>()
  for city, row in plan.halls {
    for concert, hall in row {
      if hall is :free { continue }
      var freed = copy plan
      freed.halls[city][concert] = :free
      found = cheapest(freed) else continue
      if best is some(before) and before.total <= found.total { continue }
      helpful.push((found.total, concert, city))
    }
  }

  helpful.sorted()
}

// Returns the concert and the city of each booking that's needed, if they matter only together, and
// the total with those moved. It frees the ideal tour's halls, and tries to book each one again.
pub fn needed_together(plan: Tour) -> (List<(Int, City)>, Money)? {
  var all_free = copy plan
  for edit row in all_free.halls { row.fill(:free) }
  (best, ideal) = (cheapest(plan), try cheapest(all_free))
  if best?.total == ideal.total or not constraints(plan).is_empty() { return none }

  var freed = copy plan, needed = List<(Int, City)>()
  for concert, city in ideal.order { freed.halls[city][concert] = :free }
  for concert, city in ideal.order {
    freed.halls[city][concert] = plan.halls[city][concert]
    if cheapest(freed) is some(found) and (best is none or found.total == ideal.total) { continue }
    freed.halls[city][concert] = :free
    needed.push((concert, city))
  }

  (needed, (try cheapest(freed)).total)
}
