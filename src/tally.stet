// Sums up one routine's calls by input size. It's told of every call, so it has a hash table of its
// own, which is quicker than a Map.
import ./meter { Measurement }

// The calls of one routine that had the same input size.
pub data Sample { size: Int, calls: Int, least_cost: Int, worst_cost: Int }

pub spec fn is_in_order(samples: [Sample]) -> Bool {
  every j in 0..samples.size {
    every i in 0..j { samples[i].size <= samples[j].size }
  }
}

const empty = -1

pub type Tally {
  pub readonly own_cost: Int = 0,
  samples: List<Sample> = [],
  // positions in `samples`. Its size is a power of two, and a third is empty.
  slots: List<Int> = [],
}

pub fn Tally.new() -> Tally { Tally {} }

pub inline fn Tally.record(edit self, call: Measurement) {
  @own_cost += call.own_cost
  if @slots.get(call.size & (@slots.size - 1)) is some(position)
      and edit @samples.get(position) is some(sample)
      and sample.size == call.size {
    sample.add(call.cost)
  } else {
    @record_by_probing(call.size, call.cost)
  }
}

inline fn Sample.add(edit self, cost: Int) {
  @calls += 1
  if cost < @least_cost { @least_cost = cost }
  if cost > @worst_cost { @worst_cost = cost }
}

// Returns the samples in order of size.
pub fn Tally.into_samples(take self) -> List<Sample> {
  claim is_in_order(result)

  var samples = take @samples
  if not samples.is_sorted_by(sample => sample.size) { samples.sort_by(sample => sample.size) }
  samples
}

fn Tally.record_by_probing(edit self, size: Int, cost: Int) {
  if 3 * (@samples.size + 1) > 2 * @slots.size {
    @slots = List.filled(max(2 * @slots.size, 4), empty)
    for position in 0..@samples.size { @slots[@slot_of(@samples[position].size)] = position }
  }

  slot = @slot_of(size)
  if @slots[slot] == empty {
    @slots[slot] = @samples.size
    @samples.push(Sample { size, calls: 0, least_cost: cost, worst_cost: cost })
  }

  @samples[@slots[slot]].add(cost)
}

// Returns the slot that has this size, or else the empty one where it belongs. As in Python's dict,
// the probes bring in the size's higher bits, and in the end visit every slot.
fn Tally.slot_of(self, size: Int) -> Int {
  mask = @slots.size - 1
  var slot = size & mask, higher_bits = size
  while @slots[slot] != empty and @samples[@slots[slot]].size != size {
    higher_bits >>= 5
    slot = (5 * slot + higher_bits + 1) & mask
  }

  slot
}
