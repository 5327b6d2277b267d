// Tours, and the sizes of them, that the tests share.
import random
import time
import ./calendar { Calendar }
import ./tour { City, Cost, Hours, Journey, Money, Stop, Tour }

// The model can try every order of this many cities.
pub type SmallSize = Int where 1 <= it <= 7

// It can try every choice of dates too, for this many cities and spare dates.
pub type FewCities = Int where 1 <= it <= 5
pub type FewSpare = Int where 0 <= it <= 3

// Units of cost for `drawn`. The second is large enough to need wide cells.
pub const units: [Money; 2] = [0.01, 30_000_000.01]

// More cells, or more bytes, than a test's search should need.
pub const plenty = 1 << 30

pub fn day(offset: Int) -> time.Date {
  time.Date { year: 2027, month: 5, day: 1 }.plus_days(offset) else panic("it's before 9999")
}

// Returns an order that plays these cities on the first dates.
pub fn daily(cities: [City]) -> List<Stop> {
  List.filled_by(cities.size, date => Stop { date, city: cities[date] })
}

// Returns a tour on consecutive days, with every hall free and no journeys.
pub fn without_journeys(size: Int, spare: Int = 0) -> Tour {
  Tour {
    cities: List.filled_by(size, city => "City {city}"),
    dates: List.filled_by(size + spare, day),
    halls: List.filled(size, List.filled(size + spare, tour.Hall.free)),
    journeys: List.filled(size, List.filled(size, List<Journey>())),
  }
}

// The same, with a journey of an hour from each city to each other.
pub fn connected(size: Int, cost: fn(City, City) -> Cost) -> Tour {
  var plan = without_journeys(size)
  for from in 0..size {
    for to in 0..size {
      if from != to {
        plan.journeys[from][to].push(Journey { cost: cost(from, to), hours: 1 })
      }
    }
  }

  plan
}

// Returns a tour in which bookings, missing journeys and the time between concerts all matter.
// Costs are a few multiples of `unit`, so ties are common.
pub fn drawn(size: Int, seed: u64, unit: Cost = 0.01) -> Tour {
  var rng = random.new(seed), plan = without_journeys(size), days = 0
  booked_in_eight = rng.below(5)
  prices = [2, 5, 1000][rng.below(3)]
  plan.reserve = Hours.units(1200 * rng.below(2))
  for city in 0..size {
    days += 1 + rng.below(3)
    plan.dates[city] = day(days)
    for other in 0..size {
      if rng.below(8) < booked_in_eight { plan.halls[city][other] = :booked("opera") }
      if other == city { continue }
      for _ in 0..rng.below(4) {
        hours = Hours.units(1200 * rng.below(5))
        plan.journeys[city][other].push(Journey { cost: unit * rng.below(prices), hours })
      }
    }
  }

  plan
}

// Returns a tour with a third of its halls booked, and a coach and a flight between any two cities,
// whose costs and hours grow with the distance. They're the same both ways.
pub fn on_a_map(size: Int, seed: u64) -> Tour {
  var rng = random.new(seed), plan = without_journeys(size), days = 0
  places = List.filled_by(size, _ => (rng.below(2000), rng.below(2000)))
  plan.reserve = 16
  for city, (x, y) in places {
    days += 1 + rng.below(3)
    plan.dates[city] = day(days)
    for other, place in places {
      if rng.below(3) == 0 { plan.halls[city][other] = :booked("opera") }
      if other == city { continue }
      km = ((place.0 - x).pow(2) + (place.1 - y).pow(2)).isqrt()
      plan.journeys[city][other] = [
        Journey { cost: Money.units(280_000 + 601 * km), hours: Hours.units(km * 10 / 7) },
        Journey { cost: Money.units(1_300_000 + 751 * km), hours: Hours.units(300 + km / 7) },
      ]
    }
  }

  plan
}

// Returns the tour with new bookings and dates, most of them consecutive, and usually with a limit
// on concerts in a row.
pub fn with_rest(plan: Tour, spare: Int, seed: u64) -> Tour {
  var rng = random.new(~seed), dates = List<time.Date>(), days = 0
  for _ in 0..plan.cities.size + spare {
    days += [1, 1, 1, 1, 2, 3][rng.below(6)]
    dates.push(day(days))
  }

  booked_in_eight = rng.below(7)
  var halls = List.filled(plan.cities.size, List.filled(dates.size, tour.Hall.free))
  for edit row in halls {
    for edit hall in row {
      if rng.below(8) < booked_in_eight { hall = :booked("opera") }
    }
  }

  limits: List<tour.RunLength?> = [none, 1, 2, 2, 3, 3, 4, 1 + rng.below(plan.cities.size)]
  Tour { ..plan, dates, halls, in_a_row: limits[rng.below(limits.size)] }
}

// Returns the tour with one or more concerts signed for. Now and then, two share a city or a date.
pub fn with_ours(take plan: Tour, seed: u64) -> Tour {
  var rng = random.new(seed ^ 0x5167), size = plan.cities.size
  var cities = List.filled_by(size, city => city)
  var dates = List.filled_by(plan.dates.size, date => date)
  rng.shuffle(edit cities)
  rng.shuffle(edit dates)
  count = 1 + min(rng.below(size), rng.below(size))
  plan.ours = List.filled_by(count, at => Stop { date: dates[at], city: cities[at] })
  if rng.below(8) == 0 {
    plan.ours.push_unique(Stop { date: rng.below(dates.size), city: rng.below(size) })
  }

  for stop in plan.ours { plan.halls[stop.city][stop.date] = :free }
  plan
}

pub fn drawn_with_rest(size: Int, spare: Int, seed: u64, unit: Cost = 0.01) -> Tour {
  with_rest(drawn(size, seed, unit), spare, seed)
}

// The same, with contracts too.
pub fn drawn_with_ours(size: Int, spare: Int, seed: u64, unit: Cost = 0.01) -> Tour {
  with_ours(drawn_with_rest(size, spare, seed, unit), seed)
}

// Each makes some bookings cost far more than any others, or makes the tour impossible.
pub type Obstacle = overseas | never_free | holidays | date_taken | date_shared | date_hemmed_in

// Returns the tour with an obstacle at a drawn city and date. It needs at least five cities.
pub fn with_obstacle(take plan: Tour, obstacle: Obstacle, seed: u64) -> Tour {
  var rng = random.new(seed ^ 0x0b57), cities = List.filled_by(plan.cities.size, city => city)
  rng.shuffle(edit cities)
  (city, date, spare) = (cities[0], 2 + rng.below(plan.cities.size - 3), plan.spare_dates())
  match obstacle {
    :overseas => {
      flight = Journey { cost: Money.units(4_000_000 + rng.below(12_000_000)), hours: 7 }
      for other in cities[1..] {
        plan.journeys[city][other] = [flight]
        plan.journeys[other][city] = [flight]
      }

      // It would save a flight to play there first or last.
      for day in 0..=spare {
        plan.halls[city][day] = :booked("opera")
        plan.halls[city][plan.dates.size - 1 - day] = :booked("opera")
      }
    }
    :never_free => plan.halls[city].fill(:booked("repairs"))
    :holidays => for edit row in plan.halls { row[date..=date + spare].fill(:booked("holiday")) }
    :date_taken => {
      free_only(edit plan, city, date)
      sign(edit plan, cities[1], date)
    }
    :date_shared => for each in cities[..2] { free_only(edit plan, each, date) }
    :date_hemmed_in => {
      free_only(edit plan, city, date)
      sign(edit plan, cities[1], date - 2)
      sign(edit plan, cities[2], date + 1)
    }
  }

  plan
}

// Returns a tour on a map with a drawn obstacle, and with rest days if any dates are spare.
pub fn drawn_with_obstacle(size: Int, spare: Int, seed: u64) -> Tour {
  plan = on_a_map(size, seed)
  obstacle = Obstacle.all[seed % u64(Obstacle.all.size)]
  with_obstacle(if spare == 0 { plan } else { with_rest(plan, spare, seed) }, obstacle, seed)
}

fn free_only(edit plan: Tour, city: City, date: Int) {
  plan.halls[city].fill(:booked("opera"))
  plan.halls[city][date] = :free
}

fn sign(edit plan: Tour, city: City, date: Int) {
  plan.halls[city][date] = :free
  plan.ours.push(Stop { date, city })
}

// Returns a pick for each concert and one for the end, each of which may follow the one before.
pub fn drawn_picks(dates: Calendar, edit rng: random.Rng) -> List<Int>? {
  if dates.picks(0) == 0 { return none }
  var picks: List<Int> = [rng.below(dates.picks(0))]
  for concert, rows in dates.kinds {
    row = rows[picks[concert]]
    linked = List.filled_by(row.size, next => next).filter(next => row[next] is not none)
    picks.push(linked[rng.below(linked.size)])
  }

  picks
}
