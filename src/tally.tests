test "a tally agrees with a plain list of the calls" (calls: List<(u16, u16)>) {
  // Each size is drawn twice, so that calls share sizes.
  all = calls.flat_map(((size, cost)) => [
    Measurement { size, cost, own_cost: 1 },
    Measurement { size, cost: size, own_cost: 2 },
  ])
  var tally = Tally {}
  for call in all { tally.record(call) }

  expected = Set.of(all.map(call => call.size)).keys().sorted().map(size => {
    costs = all.filter(call => call.size == size).map(call => call.cost).sorted()
    Sample { size, calls: costs.size, least_cost: costs[0], worst_cost: costs[costs.size - 1] }
  })

  expect tally.own_cost == 3 * calls.size
  expect tally.into_samples() == expected
}
