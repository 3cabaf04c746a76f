const a = 0
const b = 1

fn Recoster.leave_with(edit self, size: Int, cost: Int) -> Int {
  @leave(Measurement { size, cost, own_cost: 1 }).cost
}

test "recursion alone changes no cost" {
  var recoster = Recoster.new(2)
  recoster.enter(a, 5)
  recoster.enter(a, 10)
  expect recoster.leave(Measurement { size: 7, cost: 100, own_cost: 100 })
    == Recosted { began_at: 10, cost: 100 }
  expect recoster.leave_with(size: 9, cost: 120) == 120
}

test "a call of another steep routine costs its size" {
  var recoster = Recoster.new(2)
  recoster.enter(a, 0)
  recoster.enter(b, 10)
  expect recoster.leave_with(size: 7, cost: 100) == 100
  expect recoster.leave_with(size: 9, cost: 120) == 20 + 7
}

test "a routine's steps count again when the other one calls it back" {
  var recoster = Recoster.new(2)
  recoster.enter(a, 0)
  recoster.enter(b, 10)
  recoster.enter(a, 30)
  expect recoster.leave_with(size: 3, cost: 1000) == 1000
  expect recoster.leave_with(size: 7, cost: 1100) == 100 + 3
  expect recoster.leave_with(size: 9, cost: 1120) == 20 + 7 + 1000
}

test "sizes that take a cost past the highest step limit don't overflow" {
  most = Int.max_value()
  var recoster = Recoster.new(2)
  recoster.enter(a, 1)
  recoster.enter(b, 2)
  recoster.enter(a, 3)
  expect recoster.leave_with(size: 99, cost: most - 5) == most - 5
  expect recoster.leave_with(size: 99, cost: most - 3) == 2 + 99
  expect recoster.leave_with(size: 99, cost: most - 1) == most
}
