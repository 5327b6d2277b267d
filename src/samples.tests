// Tours for the tests.
import time
import ./tour { City, Cost, Journey, Tour }

pub fn day(offset: Int) -> time.Date {
  time.Date { year: 2027, month: 5, day: 1 }.plus_days(offset) else panic("it's before 9999")
}

// Returns a tour on consecutive days, with every hall free and no journeys.
pub fn without_journeys(size: Int) -> Tour {
  Tour {
    cities: List.filled_by(size, city => "City {city}"),
    dates: List.filled_by(size, day),
    halls: List.filled(size, List.filled(size, tour.Hall.free)),
    journeys: List.filled(size, List.filled(size, List<Journey>())),
  }
}

// The same, with a journey of an hour from each city to each other.
pub fn connected(size: Int, cost: fn(City, City) -> Cost) -> Tour {
  var plan = without_journeys(size)
  for from in 0..size {
    for to in 0..size {
      if from != to {
        plan.journeys[from][to].push(Journey { cost: cost(from, to), hours: 1 })
      }
    }
  }

  plan
}
