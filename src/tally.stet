// Sums up one routine's calls by input size. It's told of every call, so it has a hash table of its
// own, which is quicker than a Map.
part proofs/tally

import ./meter { Measurement }

// The calls of one routine that had the same input size.
pub data Sample { size: Int, calls: Int, least_cost: Int, worst_cost: Int }

pub spec fn is_in_order(samples: [Sample]) -> Bool {
  every j in 0..samples.size {
    every i in 0..j { samples[i].size <= samples[j].size }
  }
}

// There's exactly one sample for each size that the calls had, and it's true to those calls.
pub spec fn sum_up(samples: [Sample], calls: [Measurement]) -> Bool {
  opaque
  have_different_sizes(samples)
    and (every sample in samples { sample.sums_up(calls) })
    and every call in calls {
      any sample in samples { sample.size == call.size }
    }
}

spec fn have_different_sizes(samples: [Sample]) -> Bool {
  every j in 0..samples.size {
    every i in 0..j { samples[i].size != samples[j].size }
  }
}

spec fn Sample.sums_up(self, calls: [Measurement]) -> Bool {
  @calls == calls.count(call => call.size == @size)
    and (every call in calls {
      call.size != @size or @least_cost <= call.cost <= @worst_cost
    })
    and (any call in calls { call.size == @size and call.cost == @least_cost })
    and any call in calls { call.size == @size and call.cost == @worst_cost }
}

const empty = -1

pub type Tally {
  pub readonly own_cost: Int = 0,
  samples: List<Sample> = [],
  // positions in `samples`. Its size is a power of two, and a third is empty.
  slots: List<Int> = [],
  pub readonly calls: ProofOnly<List<Measurement>> = proof_only([]),
}
  claim sum_up(@samples, @calls) and @own_cost == @calls.sum(call => call.own_cost)
  claim is_table(@slots, @samples, @samples.size)

pub fn Tally.new() -> Tally {
  claim result.calls.is_empty()

  Tally {}
}

pub inline fn Tally.record(edit self, call: Measurement) {
  claim @calls == old @calls + [call]

  if @slots.get(call.size & (@slots.size - 1)) is some(position)
      and edit @samples.get(position) is some(sample)
      and sample.size == call.size {
    sample.add(call.cost)
  } else {
    add_by_probing(edit @slots, edit @samples, call, @calls)
  }

  @own_cost += call.own_cost
  @calls = proof_only(@calls + [call])
}

inline fn Sample.add(edit self, cost: Int) {
  @calls += 1
  if cost < @least_cost { @least_cost = cost }
  if cost > @worst_cost { @worst_cost = cost }
}

// Returns the samples in order of size.
pub fn Tally.into_samples(take self) -> List<Sample> {
  claim is_in_order(result) and sum_up(result, old @calls)

  var samples = take @samples
  if not samples.is_sorted_by(sample => sample.size) { samples.sort_by(sample => sample.size) }
  samples
}

fn add_by_probing(
  edit slots: List<Int>,
  edit samples: List<Sample>,
  call: Measurement,
  calls: ProofOnly<List<Measurement>>,
) {
  proved require sum_up(samples, calls) and is_table(slots, samples, samples.size)
  claim sum_up(samples, calls + [call]) and is_table(slots, samples, samples.size)

  if 3 * (samples.size + 1) > 2 * slots.size {
    slots = List.filled(max(2 * slots.size, 4), empty)
    for position in 0..samples.size {
      invariant is_table(slots, samples, position)

      slot = slot_of(slots, samples, samples[position].size)
      slots[slot] = position
    }
  }

  Measurement { size, cost, .. } = call
  slot = slot_of(slots, samples, size)
  if slots[slot] == empty {
    samples.push(Sample { size, calls: 0, least_cost: cost, worst_cost: cost })
    slots[slot] = samples.size - 1
  }

  samples[slots[slot]].add(cost)
  proof one_more_call(old samples, samples, calls, call, slots[slot])
}

// Returns the slot that has this size, or else the empty one where it belongs. As in Python's dict,
// the probes bring in the size's higher bits, and in the end visit every slot.
fn slot_of(slots: [Int], samples: [Sample], size: Int) -> Int {
  claim 0 <= result < slots.size and leads_to(slots, size, result)
  claim if slots[result] == empty {
    every position, sample in samples {
      sample.size != size or not is_findable(slots, size, position)
    }
  } else {
    samples.get(slots[result])?.size == size
  }

  mask = slots.size - 1
  var slot = size & mask, higher_bits = size
  spec var probes = Probes { count: 0 }
  while slots[slot] != empty and samples[slots[slot]].size != size {
    invariant probes.count >= 0
      and slot == slot_at(size, mask, probes.count)
      and higher_bits == bits_at(size, probes.count)
    invariant every earlier in 0..probes.count {
      samples.get(found_at(slots, size, earlier)) is some(sample) and sample.size != size
    }

    higher_bits >>= 5
    slot = (5 * slot + higher_bits + 1) & mask
    spec probes = Probes { count: probes.count + 1 }
  }

  slot
}
