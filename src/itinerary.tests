import ./samples { daily }
import ./tour { City }

fn three_cities() -> Tour {
  samples.connected(3, (from, to) => Money.units(1000 * from + to))
}

test "an order that keeps the rules has its journeys and their total" {
  found = Itinerary.of(three_cities(), daily([2, 0, 1])) else panic("it keeps the rules")
  expect found.order == daily([2, 0, 1])
  expect found.legs.map(leg => leg.cost.text()) == ["20.00", "0.01"]
  expect found.total == 20.01
}

test "every city has to be played once" {
  orders: List<List<City>> = [[], [0, 1], [0, 1, 0], [0, 1, 3], [-1, 0, 1], [0, 1, 2, 0]]
  for order in orders { expect Itinerary.of(three_cities(), daily(order)) is none }
}

test "a booked hall can't be played" {
  concert = each(0..3)
  order = [2, 0, 1]
  var plan = three_cities()
  plan.halls[order[concert]][concert] = :booked("opera")
  expect Itinerary.of(plan, daily(order)) is none
  expect Itinerary.of(plan, daily([0, 1, 2])) is not none
}

test "a journey has to arrive in time" {
  var plan = three_cities()
  plan.journeys[1][2][0].hours = 24.01
  expect Itinerary.of(plan, daily([0, 1, 2])) is none
  expect Itinerary.of(plan, daily([2, 1, 0])) is not none
}

test "with every hall free, the other rules still hold" {
  var plan = three_cities()
  plan.halls[0][0] = :booked("opera")
  expect Itinerary.of(plan, daily([0, 1, 2]), all_free: true)
    == Itinerary.of(three_cities(), daily([0, 1, 2]))
  expect Itinerary.of(plan, daily([0, 1, 0]), all_free: true) is none
}

test "a concert that's ours can't be moved, even with every hall free" {
  (plan, all_free) =
    (Tour { ..three_cities(), ours: [Stop { date: 1, city: 2 }] }, each(false, true))
  expect Itinerary.of(plan, daily([0, 1, 2]), all_free) is none
  expect Itinerary.of(plan, daily([0, 2, 1]), all_free) is not none
}

fn is_accepted(dates: [Date], in_a_row: tour.RunLength?) -> Bool {
  plan = Tour {
    ..samples.without_journeys(3, spare: 2),
    journeys: three_cities().journeys,
    in_a_row,
  }

  Itinerary.of(plan, List.filled_by(3, city => Stop { date: dates[city], city })) is not none
}

test "the dates have to be the tour's, and rise" {
  expect is_accepted([1, 2, 4], none)
  expect not is_accepted([1, 1, 4], none)
  expect not is_accepted([2, 1, 4], none)
  expect not is_accepted([1, 2, 5], none)
}

test "no run may be longer than the limit" {
  expect is_accepted([2, 3, 4], 3) and not is_accepted([2, 3, 4], 2)
  expect is_accepted([0, 2, 3], 2) and not is_accepted([0, 2, 3], 1)
  expect is_accepted([0, 2, 4], 1)
}
