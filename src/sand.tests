test "currents take their share, and the beach takes the rest until it's full" {
  var budget = Budget.new(1000, 400)
  budget.erode(400, 2500)
  expect (budget.removed, budget.deposited, budget.lost) == (400, 300, 100)
  expect budget.beach_fill() == 0.75

  budget.erode(400, 2500)
  expect (budget.removed, budget.deposited, budget.lost) == (800, 400, 400)
}

test "a dune can't give more than it has" {
  var budget = Budget.new(1000, 5000)
  budget.erode(1500, 0)
  expect (budget.removed, budget.deposited, budget.lost) == (1000, 1000, 0)
}

expect Budget.new(10, 0).beach_fill() == 0.0
expect from_cubic_meters(1.5) == 1_500_000
expect from_cubic_meters(-1.0) is none
expect from_cubic_meters(F64.nan()) is none
