// How the machine's fields stand for a state of the model, for claims.
part of machine

// All of a machine that matters, whatever the widths of its cells and timestamps.
spec data View {
  position: Int,
  steps: Int,
  max_steps: Int,
  free_cells: Int,
  registers: List<Int>,
  base: Int,
  cells: List<Int>,
  records: List<List<Use>>,
  ledger: Ledger,
  shown: List<Event>,
}

spec fn Machine.view(self) -> View {
  View {
    position: @position,
    steps: @steps,
    max_steps: @max_steps,
    free_cells: @free_cells,
    registers: @registers,
    base: @base,
    cells: word.values(@memory),
    records: @meter.records,
    ledger: @meter.ledger,
    shown: @shown,
  }
}

// The core that has `width` registers from the innermost call's first.
spec fn View.core(self, width: Int) -> Core {
  registers = if 0 <= @base <= @base + width <= @registers.size {
    @registers[@base..@base + width]
  } else {
    []
  }

  Core { position: @position, steps: @steps, registers, cells: @cells, records: @records }
}

spec fn View.state(self, program: Program) -> State {
  opaque
  State {
    core: @core(program.register_count(@position)),
    stack: @registers.first_items(max(@base, 0)),
    costs: @ledger.at(@steps),
    free_cells: @free_cells,
    shown: @shown,
  }
}

spec fn View.is_sound(self, program: Program) -> Bool {
  program.is_well_formed()
    and 0 <= @position < program.code.size
    and 0 <= @steps <= @max_steps
    and 0 <= @base
    and @base + program.register_count(@position) <= @registers.size
    and is_stack(program, @registers[..@base])
}

// Each caller's registers are followed by the position of its call.
spec fn is_stack(program: Program, stack: [Int]) -> Bool {
  opaque

  decreases stack.size

  called_at = stack.last() else return true
  call = program.code.get(called_at) else return false
  base = stack.size - 1 - program.register_count(called_at)
  call.opcode is :call and base >= 0 and is_stack(program, stack[..base])
}

// Whether the model goes from this view's state to the later one's.
spec fn View.leads_to(self, program: Program, later: View) -> Bool {
  later.is_sound(program)
    and later.max_steps == @max_steps
    and @state(program).leads_to(program, @max_steps, later.state(program))
}

spec fn View.ends_in(self, program: Program, end: End) -> Bool {
  @state(program).ends_in(program, @max_steps, end)
}

// How a run ends if the instruction before `position` has a problem.
spec fn View.stopped(self, program: Program, problem: Problem) -> End {
  End {
    steps: @steps,
    status: :stopped(program.lines.get(@position - 1) else 0, problem),
    shown: @shown,
  }
}

spec fn View.returned(self, value: Int) -> End {
  End { steps: @steps, status: :returned(value), shown: @shown }
}

// The outer loop counts an instruction before it runs it. This is the view from before that.
spec fn View.uncounted(self) -> View { View { ..self, position: @position - 1, steps: @steps - 1 } }

spec fn View.value_of(self, operand: Operand) -> Int {
  match operand {
    :register(register) => core.get(@registers, @base + register)
    :number(number) => number
  }
}

// Whether the model's next step is to run this instruction.
spec fn View.is_at(self, program: Program, instruction: Instruction) -> Bool {
  @is_sound(program) and @steps < @max_steps and program.code[@position] == instruction
}

spec fn Outcome.status(self) -> Status {
  match @ending {
    :returned(value) => :returned(value)
    :stopped(line, problem) => :stopped(line, problem)
  }
}
