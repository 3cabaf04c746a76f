// Adds up the cost of each routine's finished calls, with each step counted once. The program is
// run again for this, in silence, so that a run without --totals pays nothing for it.
part totals_meaning

import ./job { Job }
import ./meter { Measurement }

// Returns a total for each of the program's routines.
pub fn total_steps(job: Job) -> List<Int> uses nothing {
  var totals = Totals.new(job.program.routines.size)
  job.rerun(event => match event {
    :began(routine, _, _) => totals.enter(routine)
    :finished(routine, call) => totals.leave(routine, call)
  })

  totals.steps
}

type Totals {
  steps: List<Int>,              // for each routine
  steps_before: List<Int> = [],  // for each open call, its routine's total when it began
  history: ProofOnly<History>,
}
  claim @steps.size == @history.own_steps.size == @history.has_called.size

  // A total is never below the routine's own steps, and is the same if it has called nothing. Nor
  // is it above the steps that the finished calls took between them, even in recursion.
  claim if @history.is_possible {
    every routine, total in @steps {
      @history.own_steps[routine] <= total <= @history.finished_steps
        and (@history.has_called[routine] or total == @history.own_steps[routine])
    }
  }

  claim if @history.is_possible { @history.bounds_open_calls(@steps_before) }

fn Totals.new(routine_count: Size) -> Totals {
  Totals { steps: List.filled(routine_count, 0), history: proof_only(History.new(routine_count)) }
}

fn Totals.enter(edit self, routine: Int) {
  claim @steps == old @steps and @steps_before == old @steps_before + [@steps[routine]]

  @steps_before.push(@steps[routine])
  @history = proof_only(@history.entered(routine))
}

// A call's cost includes its recursive calls, so it replaces what they added. They do have to be
// added in the meantime, since the program may be stopped before the outer call finishes.
fn Totals.leave(edit self, routine: Int, call: Measurement) {
  spec depth = old @steps_before.size - 1
  claim @steps_before == (old @steps_before)[..depth]
  claim @steps == (old @steps).with_item_at(routine, (old @steps_before)[depth] + call.cost)

  before = @steps_before.pop() else panic("a call is open")
  @steps[routine] = before + call.cost
  @history = proof_only(@history.left(routine, call))
}
