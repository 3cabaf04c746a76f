// The routines' own steps, which only claims use, to say what their totals are held to.
part of totals

spec data OpenCall { routine: Int, finished_before: Int }

spec data History {
  own_steps: List<Int>,     // of each routine's finished calls
  has_called: List<Bool>,   // whether each routine has made a call
  finished_steps: Int = 0,  // the own steps of all finished calls
  open: List<OpenCall> = [],

  // Whether the calls so far could be a run's. Each finished as the innermost, and cost its own
  // steps and those of the calls inside it.
  is_possible: Bool = true,
}

spec fn History.new(routine_count: Int) -> History {
  routines = range_list(0, routine_count)
  History { own_steps: routines.map(_ => 0), has_called: routines.map(_ => false) }
}

spec fn History.entered(self, routine: Int) -> History {
  History {
    ..self,
    has_called: range_list(0, @has_called.size)
      .map(i => @has_called[i] or @open.last()?.routine == i),
    open: @open + [OpenCall { routine, finished_before: @finished_steps }],
  }
}

spec fn History.left(self, routine: Int, call: Measurement) -> History {
  innermost = @open.last() else return History { ..self, is_possible: false }
  History {
    ..self,
    own_steps: range_list(0, @own_steps.size)
      .map(i => @own_steps[i] + if i == routine { call.own_cost } else { 0 }),
    finished_steps: @finished_steps + call.own_cost,
    open: @open[..@open.size - 1],
    is_possible: @is_possible
      and innermost.routine == routine
      and call.own_cost >= 0
      and call.cost == call.own_cost + @steps_inside(innermost),
  }
}

// The steps of the calls that have finished inside an open one.
spec fn History.steps_inside(self, call: OpenCall) -> Int { @finished_steps - call.finished_before }

// Whether each open call, when it finishes, will leave its routine's total within its bounds.
spec fn History.bounds_open_calls(self, steps_before: [Int]) -> Bool {
  steps_before.size == @open.size
    and @has_called.size == @own_steps.size
    and every depth, call in @open {
      before = steps_before[depth]
      0 <= call.routine < @own_steps.size
        and @own_steps[call.routine] <= before + @steps_inside(call) <= @finished_steps
        and (@has_called[call.routine]
          or (depth == @open.size - 1
            and @steps_inside(call) == 0
            and before == @own_steps[call.routine]))
    }
}
