test "a line leaves a range where exact arithmetic says" (line: Line, low: Int, high: Int) {
  var passes = 0
  while passes < 20 and low <= i128(line.start) + i128(line.step) * passes <= high { passes += 1 }
  expect line.passes_between(low, high, 20) == passes
}

test "a line leaves the whole range where it wraps" {
  (least, most) = (Int.min_value(), Int.max_value())
  expect Line { start: most - 4, step: 2 }.passes_between(least, most, most) == 3
  expect Line { start: most, step: least }.passes_between(least, most, most) == 2
  expect Line { start: least, step: 1 }.passes_between(least, most, most) == most
}
