type Shift = Int where 0 <= it <= 40

test "a tally agrees with a plain list of the calls" (calls: List<(u16, Shift, Size)>) {
  // Each size is drawn twice, so that calls share sizes, and once more with high bits added.
  all = calls.flat_map(((size, shift, cost)) => [
    Measurement { size, cost, own_cost: 1 },
    Measurement { size: Int(size) + (1 << shift), cost, own_cost: 4 },
    Measurement { size, cost: size, own_cost: 2 },
  ])
  var tally = Tally {}
  for call in all { tally.record(call) }

  expected = Set.of(all.map(call => call.size)).keys().sorted().map(size => {
    costs = all.filter(call => call.size == size).map(call => call.cost).sorted()
    Sample { size, calls: costs.size, least_cost: costs[0], worst_cost: costs[costs.size - 1] }
  })

  expect tally.own_cost == 7 * calls.size
  expect tally.into_samples() == expected
}

// Sizes that differ only in their high bits all want the same slot, so each has to probe past the
// others, and be found again after the table has grown.
test "large sizes that share their low bits are kept apart" {
  (shift, low_bits) = (each(5, 16, 17, 31, 32, 40), each(0, 31))
  sizes = List.filled_by(100, i => (i << shift) + low_bits)
  var tally = Tally {}
  for size in sizes {
    tally.record(Measurement { size, cost: size + 1, own_cost: 1 })
  }

  for size in reverse sizes {
    tally.record(Measurement { size, cost: size + 9, own_cost: 1 })
  }

  expect tally.into_samples()
    == sizes.map(size => Sample { size, calls: 2, least_cost: size + 1, worst_cost: size + 9 })
}
