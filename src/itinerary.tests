import ./samples

fn three_cities() -> Tour {
  samples.connected(3, (from, to) => Money.units(1000 * from + to))
}

test "an order that keeps the rules has its journeys and their total" {
  found = Itinerary.of(three_cities(), [2, 0, 1]) else panic("it keeps the rules")
  expect found.order == [2, 0, 1]
  expect found.legs.map(leg => leg.cost.text()) == ["20.00", "0.01"]
  expect found.total == 20.01
}

test "every city has to be played once" {
  orders: List<List<City>> = [[], [0, 1], [0, 1, 0], [0, 1, 3], [-1, 0, 1], [0, 1, 2, 0]]
  for order in orders { expect Itinerary.of(three_cities(), order) is none }
}

test "a booked hall can't be played" {
  concert = each(0..3)
  order = [2, 0, 1]
  var plan = three_cities()
  plan.halls[order[concert]][concert] = :booked("opera")
  expect Itinerary.of(plan, order) is none
  expect Itinerary.of(plan, [0, 1, 2]) is not none
}

test "a journey has to arrive in time" {
  var plan = three_cities()
  plan.journeys[1][2][0].hours = 24.01
  expect Itinerary.of(plan, [0, 1, 2]) is none
  expect Itinerary.of(plan, [2, 1, 0]) is not none
}

test "with every hall free, the other rules still hold" {
  var plan = three_cities()
  plan.halls[0][0] = :booked("opera")
  expect Itinerary.of(plan, [0, 1, 2], all_free: true) == Itinerary.of(three_cities(), [0, 1, 2])
  expect Itinerary.of(plan, [0, 1, 0], all_free: true) is none
}
