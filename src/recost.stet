// Costs each call of a steep routine again, as if the other steep routines were linear. It's only
// told of the steep routines' calls.
//
// What counts for one open call counts for all that are open of the same routine. So each routine
// has one running count, and a call's new cost is how much that grew while it was open.
import ./meter { Measurement }

type OpenCall { routine: Int, began_at: Int, count_before: i128 }

pub type Recoster {
  counts: List<i128>,  // for each routine. Added sizes can take one past the highest step limit.
  open: List<OpenCall> = [],
  now: Int = 0,

  // For each open call, whether it has yet to lead to another steep routine. It's only for proofs.
  is_alone: ProofOnly<List<Bool>> = proof_only([]),
}
  claim @is_alone.size == @open.size and every call in @open { 0 <= call.routine < @counts.size }
  claim every call in 0..@open.size {
    if @is_alone[call] {
      @cost_of(call) == @now - @open[call].began_at
        and every inner in call..@open.size { @open[inner].routine == @open[call].routine }
    }
  }

// The new cost so far of the open call at a depth.
spec fn Recoster.cost_of(self, call: Int) -> Int {
  Int(@counts[@open[call].routine]) - Int(@open[call].count_before)
}

// A step counts for a call just when the innermost open one is of the same routine.
spec fn Recoster.counts_for(self, call: Int) -> Bool {
  @open[call].routine == @open[@open.size - 1].routine
}

// Its new cost later on, if no call has begun or ended since.
spec fn Recoster.cost_at(self, call: Int, now: Int) -> Int {
  @cost_of(call) + if @counts_for(call) { now - @now } else { 0 }
}

pub data Recosted { began_at: Int, cost: Int }

pub fn Recoster.new(routine_count: Size) -> Recoster {
  Recoster { counts: List.filled(routine_count, i128(0)) }
}

// Begins a call, when the machine has run `now` steps.
pub fn Recoster.enter(edit self, routine: Int, now: Int) {
  spec depth = old @open.size
  claim @open.size == depth + 1 and @now == now
  claim @open[depth].routine == routine and @cost_of(depth) == 0 and @is_alone[depth]
  claim every caller in 0..depth {
    @open[caller] == (old @open)[caller]
      and @cost_of(caller) == (old self).cost_at(caller, now)
      and @is_alone[caller] == ((old @is_alone)[caller] and @open[caller].routine == routine)
  }

  @count_steps(now)
  @is_alone = proof_only(
    range_list(0, depth).map(caller => @is_alone[caller] and @open[caller].routine == routine)
      + [true]
  )
  @open.push(OpenCall { routine, began_at: now, count_before: @counts[routine] })
}

// Ends the innermost call, which was measured as `call`.
pub fn Recoster.leave(edit self, call: Measurement) -> Recosted {
  spec depth = old @open.size - 1
  claim @open == (old @open)[..depth] and @is_alone == (old @is_alone)[..depth]
  claim result.began_at == (old @open)[depth].began_at and @now == result.began_at + call.cost
  claim result.cost == min((old self).cost_at(depth, @now), Int.max_value())

  // A counted step that called another steep routine also adds that call's size.
  claim every caller in 0..depth {
    adds_size = @counts_for(caller) and @open[caller].routine != (old @open)[depth].routine
    @cost_of(caller) == (old self).cost_at(caller, @now) + if adds_size { call.size } else { 0 }
  }

  // A call that never led to another steep routine has nothing to blame, and keeps its whole cost.
  claim if (old @is_alone)[depth] { result.cost == call.cost }

  OpenCall { routine, began_at, count_before } = @open[@open.size - 1]
  @count_steps(began_at + call.cost)
  cost = @counts[routine] - count_before
  _ = @open.pop()
  @is_alone = proof_only(@is_alone[..depth])
  if @open.last() is some(caller) and caller.routine != routine {
    @counts[caller.routine] += call.size
  }

  // Only a call that ends close to step 2^63 can pass an Int, and by too little to show in a fit.
  Recosted { began_at, cost: Int(min(cost, Int.max_value())) }
}

// The steps since a call last began or ended count for the innermost call's routine.
fn Recoster.count_steps(edit self, now: Int) {
  if @open.last() is some(innermost) { @counts[innermost.routine] += now - @now }
  @now = now
}
