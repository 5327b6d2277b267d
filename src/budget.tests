test "a pass stops at its allowance, and the next has what's left" {
  var cells = Budget(100)
  cells.begin_pass(30)
  cells.spend(29)
  expect cells.spend(each(1, 500)) fails :allowance
  expect (cells.tried, cells.left) == (30, 70)

  cells.begin_pass(30)
  cells.spend(5)
  expect (cells.tried, cells.left) == (5, 65)
}

test "a budget that's spent isn't mistaken for a pass's allowance" {
  var cells = Budget(100)
  cells.begin_pass(each(100, 101, Int.max_value()))
  cells.spend(99)
  expect cells.spend(each(1, 500)) fails :budget
}
