// Why the tally's hash table never loses a size.
part of tally

// The slot that a search for a size looks at, after it has passed over `probes` others.
spec fn slot_at(size: Int, mask: Int, probes: Int) -> Int {
  opaque
  if probes <= 0 {
    size & mask
  } else {
    (5 * slot_at(size, mask, probes - 1) + bits_at(size, probes) + 1) & mask
  }
}

spec fn bits_at(size: Int, probes: Int) -> Int {
  opaque
  if probes <= 0 { size } else { bits_at(size, probes - 1) >> 5 }
}

spec fn found_at(slots: [Int], size: Int, probes: Int) -> Int {
  slots.get(slot_at(size, slots.size - 1, probes)) else empty
}

// A number of probes, which has no limit.
spec data Probes { count: Int }

// A search for the size meets this position before any empty slot.
spec fn is_findable(slots: [Int], size: Int, position: Int) -> Bool {
  any probes: Probes {
    probes.count >= 0
      and found_at(slots, size, probes.count) == position
      and every earlier in 0..probes.count { found_at(slots, size, earlier) != empty }
  }
}

// The slots have the positions of the first `count` samples, and no others.
spec fn is_table(slots: [Int], samples: [Sample], count: Int) -> Bool {
  0 <= count <= samples.size
    and (every slot in slots { slot == empty or 0 <= slot < count })
    and every position in 0..count { is_findable(slots, samples[position].size, position) }
}

// A search for the size passes only slots that are full, and ends at this one.
spec fn leads_to(slots: [Int], size: Int, slot: Int) -> Bool {
  any probes: Probes {
    probes.count >= 0
      and slot_at(size, slots.size - 1, probes.count) == slot
      and every earlier in 0..probes.count { found_at(slots, size, earlier) != empty }
  }
}

proof fn one_more_call(
  before: [Sample],
  after: [Sample],
  calls: [Measurement],
  call: Measurement,
  position: Int,
) {
  require sum_up(before, calls), 0 <= position <= before.size
  require if position < before.size {
    sample = before[position]
    sample.size == call.size
      and after.size == before.size
      and (every i in 0..after.size { i == position or after[i] == before[i] })
      and after[position].size == call.size
      and after[position].calls == sample.calls + 1
      and after[position].least_cost == min(sample.least_cost, call.cost)
      and after[position].worst_cost == max(sample.worst_cost, call.cost)
  } else {
    (every sample in before { sample.size != call.size })
      and after
        == before
          + [Sample { size: call.size, calls: 1, least_cost: call.cost, worst_cost: call.cost }]
  }

  claim sum_up(after, calls + [call])
}
