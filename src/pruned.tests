import ./model
import ./samples

type SmallSize = Int where 1 <= it <= 7

const plenty = 1 << 30

test "it agrees with trying every order, unless it gives up" (size: SmallSize, seed: u64) {
  plan = samples.drawn(size, seed, each(0.01, 30_000_000.01))
  var search = Search(Fares.of(plan), plenty, 1)
  route = search.cheapest() catch _ { return }
  expect model.cheapest(plan) == model.Best { total: Money.units(route.cents), order: route.order }
  expect search.constraints(route).map(found => (found.total_without, found.concert, found.city))
    == model.constraints(plan)
}

test "on these drawn tours, it only gives up on the impossible ones" {
  plan = samples.drawn(6, u64(each(0..60)), 12.34)
  var search = Search(Fares.of(plan), plenty, 1)
  if model.cheapest(plan) is some(best) {
    expect search.cheapest().order == best.order
  } else {
    expect search.cheapest() fails Ineffective {}
  }
}

test "it gives up when its budget is spent" {
  var search = Search(Fares.of(samples.connected(8, (_, _) => 10)), 1000, 1)
  expect search.cheapest() fails Ineffective {}
}
