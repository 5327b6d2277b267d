import random
import ./model
import ./samples { plenty }

// It takes two cities for bookings to matter together.
type CrowdedSize = Int where 2 <= it <= 6

// Returns a drawn tour with so many more bookings that they often matter only together.
fn crowded(size: Int, seed: u64) -> Tour {
  var plan = samples.drawn(size, seed), rng = random.new(~seed)
  for edit row in plan.halls {
    for edit hall in row {
      if rng.below(2) == 0 { hall = :booked("gala") }
    }
  }

  plan
}

fn expect_agreement(plan: Tour) {
  found = search.solve(plan, plenty).together
  expect found.map(it => (it.bookings.map(booking => (Int(booking.date), booking.city)), it.total))
    == model.needed_together(plan)
}

test "the list and its total agree with trying every order" (size: CrowdedSize, seed: u64) {
  expect_agreement(crowded(size, seed))
}

test "they agree when some concerts are ours" (size: CrowdedSize, seed: u64) {
  expect_agreement(samples.with_ours(crowded(size, seed), seed))
}

test "the crowded tours include possible and impossible ones with a booking to strike off" {
  is_possible = each(false, true)
  expect List.filled_by(300, seed => crowded(6, u64(seed))).any(plan => {
    solution = search.solve(plan, plenty)
    (solution.best is not none) == is_possible
      and solution.together is some(listed)
      and solution.ideal is some(ideal)
      and listed.bookings.size < clashes(plan, ideal).size
  })
}

test "when every hall is booked on every date, none can be struck off" {
  var plan = samples.connected(10, (_, _) => 0)
  for edit row in plan.halls { row.fill(:booked("repairs")) }
  bookings = List.filled_by(10, city => Stop { date: city, city })
  expect search.solve(plan, plenty).together == Together { bookings, total: 0 }
}
