const no_limit = 1 << 40

test "the limit starts near the bound, rises faster while passes stay small, and stops at the top" {
  var limits = Pace(typical: 1599, setup: 1000), seen = List<Int>()
  for _ in 0..6 {
    seen.push(limits.next_limit(5000, 6400))
    limits.go_on(0)
  }

  expect seen == [5300, 5450, 5675, 6013, 6400, 6400]
}

test "the first pass gets a small share of the budget, and has nothing to fall back on" {
  var limits = Pace(typical: 1599, setup: 1000)
  _ = limits.next_limit(5000, no_limit)
  expect limits.allowance(1_600_000) == 100_000 + small_pass
  expect limits.fall_back() fails :allowance
}

test "a pass that's stopped is tried with lower limits, and the lowest gets the whole budget" {
  var limits = Pace(typical: 1599, setup: 1000), searched = 0
  for _ in 0..each(2..20) {
    searched = limits.next_limit(5000, no_limit)
    limits.go_on(2000)
  }

  var limit = limits.next_limit(5000, no_limit)
  expect limits.allowance(no_limit) == 16_000
  loop {
    limits.fall_back() catch :allowance { break }
    lower = limits.next_limit(5000, no_limit)
    expect searched < lower < limit
    limit = lower
  }

  expect limit == searched + 100 and limits.allowance(no_limit) == no_limit
}
