// Adds up the cost of each routine's finished calls, with each step counted once. The program is
// run again for this, in silence, so that a run without --totals pays nothing for it.
import ./assembler { Program }
import ./machine { Limits }
import ./meter { Measurement }

// Returns a total for each of the program's routines.
pub fn total_steps(program: Program, arguments: [Int], limits: Limits) -> List<Int> uses nothing {
  proved require program.is_well_formed()

  var totals = Totals.new(program.routines.size)
  totals.enter(program.main)
  _ = machine.run(
    program,
    arguments,
    limits,
    _ => {},
    event => match event {
      :began(site, _) => totals.enter(program.callee_at(site))
      :finished(routine, call) => totals.leave(routine, call)
    },
  )

  totals.steps
}

type Totals {
  steps: List<Int>,              // for each routine
  steps_before: List<Int> = [],  // for each open call, its routine's total when it began
}

fn Totals.new(routine_count: Size) -> Totals { Totals { steps: List.filled(routine_count, 0) } }

fn Totals.enter(edit self, routine: Int) { @steps_before.push(@steps[routine]) }

// A call's cost includes its recursive calls, so it replaces what they added. They do have to be
// added in the meantime, since the program may be stopped before the outer call finishes.
fn Totals.leave(edit self, routine: Int, call: Measurement) {
  before = @steps_before.pop() else panic("a call is open")
  @steps[routine] = before + call.cost
}
