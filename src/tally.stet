// Sums up one routine's calls by input size. It's told of every call, so it has a hash table of its
// own, which is quicker than a Map and about half the size.
import hint
import ./meter { Measurement }

// The calls of one routine that had the same input size.
pub data Sample { size: Int, calls: Int, least_cost: Int, worst_cost: Int }

const empty = -1

pub type Tally {
  pub readonly own_cost: Int = 0,
  samples: List<Sample> = [],
  slots: List<Int> = [],  // positions in `samples`, by linear probing, and at most half full
}

pub fn Tally.new() -> Tally { Tally {} }

pub inline fn Tally.record(edit self, call: Measurement) {
  @own_cost += call.own_cost
  var position = @slots.get(@home_of(call.size)) else empty
  if not (0 <= position < @samples.size and @samples[position].size == call.size) {
    position = @find_or_add(call.size)
  }

  edit sample = @samples[position]
  sample.calls += 1
  sample.least_cost = min(sample.least_cost, call.cost)
  sample.worst_cost = max(sample.worst_cost, call.cost)
}

// Returns the samples in order of size.
pub fn Tally.into_samples(take self) -> List<Sample> {
  var samples = take @samples
  if not samples.is_sorted_by(sample => sample.size) { samples.sort_by(sample => sample.size) }
  samples
}

// This is Fibonacci hashing, which spreads out evenly spaced sizes.
inline fn Tally.home_of(self, size: Int) -> Int {
  Int.wrap((u64.wrap(size) *% 0x9e37_79b9_7f4a_7c15).mul_high(u64(@slots.size)))
}

fn Tally.find_or_add(edit self, size: Int) -> Int {
  hint.no_inline()
  if 2 * @samples.size >= @slots.size {
    @slots = List.filled(max(2 * @slots.size, 4), empty)
    for position in 0..@samples.size { @slots[@slot_of(@samples[position].size)] = position }
  }

  slot = @slot_of(size)
  if @slots[slot] == empty {
    @slots[slot] = @samples.size
    @samples.push(Sample { size, calls: 0, least_cost: Int.max_value(), worst_cost: 0 })
  }

  @slots[slot]
}

// Returns the slot that has this size, or else the empty one where it belongs.
fn Tally.slot_of(self, size: Int) -> Int {
  var slot = @home_of(size)
  while @slots[slot] != empty and @samples[@slots[slot]].size != size {
    slot = if slot + 1 < @slots.size { slot + 1 } else { 0 }
  }

  slot
}
