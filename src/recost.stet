// Costs each call of a steep routine again, as if the other steep routines were linear. It's only
// told of the steep routines' calls.
//
// What counts for one open call counts for all that are open of the same routine. So each routine
// has one running count, and a call's new cost is how much that grew while it was open.
import ./meter { Measurement }

type OpenCall { routine: Int, began_at: Int, count_before: i128 }

pub type Recoster {
  counts: List<i128>,  // for each routine. Added sizes can take one past the highest step limit.
  open: List<OpenCall> = [],
  now: Int = 0,
}

pub data Recosted { began_at: Int, cost: Int }

pub fn Recoster.new(routine_count: Size) -> Recoster {
  Recoster { counts: List.filled(routine_count, i128(0)) }
}

// Begins a call, when the machine has run `now` steps.
pub fn Recoster.enter(edit self, routine: Int, now: Int) {
  @count_steps(now)
  @open.push(OpenCall { routine, began_at: now, count_before: @counts[routine] })
}

// Ends the innermost call, which was measured as `call`.
pub fn Recoster.leave(edit self, call: Measurement) -> Recosted {
  OpenCall { routine, began_at, count_before } = @open[@open.size - 1]
  @count_steps(began_at + call.cost)
  cost = @counts[routine] - count_before
  _ = @open.pop()
  if @open.last() is some(caller) and caller.routine != routine {
    @counts[caller.routine] += call.size
  }

  // Only a call that ends close to step 2^63 can pass an Int, and by too little to show in a fit.
  Recosted { began_at, cost: Int(min(cost, Int.max_value())) }
}

// The steps since a call last began or ended count for the innermost call's routine.
fn Recoster.count_steps(edit self, now: Int) {
  if @open.last() is some(innermost) { @counts[innermost.routine] += now - @now }
  @now = now
}
