test "each step pays once, and what's left over is saved" {
  var budget = Budget.new()
  expect not budget.try_to_pay(10, timed_steps: 639)
  expect budget.try_to_pay(10, timed_steps: 1000)
  expect not budget.try_to_pay(10, timed_steps: 1279)
  expect budget.try_to_pay(10, timed_steps: 1280)
}
