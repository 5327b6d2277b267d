import ./samples

const coach = Journey { cost: 100, hours: 30, by: "coach" }
const train = Journey { cost: 400, hours: 24, by: "train" }
const flight = Journey { cost: 900, hours: 5, by: "air" }

fn two_cities(days_apart: Int, reserve: Span, journeys: [Journey]) -> Tour {
  var plan = samples.without_journeys(2)
  plan.dates[1] = samples.day(days_apart)
  plan.journeys[0][1] = copy journeys
  plan.reserve = reserve
  plan
}

fn chosen(days_apart: Int, reserve: Span) -> Journey? {
  two_cities(days_apart, reserve, [flight, coach, train])
    .journey_between(Stop { date: 0, city: 0 }, Stop { date: 1, city: 1 })
}

test "it takes the cheapest journey that arrives in time, even with none to spare" {
  expect chosen(2, 0) == coach
  expect chosen(1, 0) == train
  expect chosen(1, 0.01) == flight
  expect chosen(1, 19) == flight
  expect chosen(1, 19.01) is none
  expect chosen(1, 1000) is none
  expect chosen(2_900_000, 1000) == coach
}

test "of journeys that cost the same, it takes the quickest and then the first" {
  express = Journey { ..train, hours: 20, by: "express" }
  sleeper = Journey { ..express, by: "sleeper" }
  expect two_cities(1, 0, [train, express, sleeper])
      .journey_between(Stop { date: 0, city: 0 }, Stop { date: 1, city: 1 })
    == express
}

test "a journey goes one way" {
  expect two_cities(1, 0, [flight])
      .journey_between(Stop { date: 0, city: 1 }, Stop { date: 1, city: 0 })
    is none
}

test "skipping a date adds a day for travel, and the reserve is taken off once" {
  var plan = Tour { ..samples.without_journeys(2, spare: 1), reserve: 18 }
  plan.journeys[0][1] = [flight, coach]
  start = Stop { date: 0, city: 0 }
  expect plan.journey_between(start, Stop { date: 1, city: 1 }) == flight
  expect plan.journey_between(start, Stop { date: 2, city: 1 }) == coach
}
