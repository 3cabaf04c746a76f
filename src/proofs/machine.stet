// Shows that each kind of change to a machine is one that the model makes. These lemmas are about
// views, so they serve both loops and every width.
part of machine

proof fn View.leads_to_itself(self, program: Program) {
  require @is_sound(program)
  claim @leads_to(program, self)
}

// Whatever the middle view leads to or ends in, so does this one.
proof fn View.goes_through(self, program: Program, middle: View) {
  require @leads_to(program, middle)
  claim every last: View {
    if middle.leads_to(program, last) { @leads_to(program, last) }
  } by {
    @state(program).leads_on(program, @max_steps, middle.state(program), last.state(program))
  }

  claim every end: End {
    if middle.ends_in(program, end) { @ends_in(program, end) }
  } by {
    @state(program).ends_later(program, @max_steps, middle.state(program), end)
  }
}

spec fn passes_own_registers(program: Program, call: Instruction, register_count: Int) -> Bool {
  callee = program.routines.get(call.callee) else return false
  register_count >= 0
    and callee.parameter_count <= callee.registers.size
    and call.first_argument + callee.parameter_count <= program.arguments.size
    and every i in 0..callee.parameter_count {
      program.arguments[call.first_argument + i].is_within(register_count)
    }
}

// What a well-formed program says of the instruction at a position.
proof fn instruction_is_sound(program: Program, position: Int) {
  require program.is_well_formed(), 0 <= position < program.code.size

  spec (instruction, count) = (program.code[position], program.register_count(position))
  claim position < program.owners.size and program.owners[position] < program.routines.size
  claim count == program.routines[program.owners[position]].registers.size
  claim instruction.opcode is :leave
    or (position + 1 < program.code.size and program.register_count(position + 1) == count)
  claim if instruction.opcode is :allocate | :call { instruction.a < count }
  claim instruction.b.is_within(count)
  claim if instruction.opcode is :call {
    passes_own_registers(program, instruction, count)
      and program.routines.get(instruction.callee) is some(callee)
      and 0 <= callee.entry < program.code.size
      and callee.registers.size == program.register_count(callee.entry)
  }
}

// Only the innermost call's core has changed, by taking its steps.
spec fn View.runs_to(self, code: [Instruction], width: Int, later: View) -> Bool {
  later == View {
    ..self,
    position: later.position,
    steps: later.steps,
    registers: later.registers,
    cells: later.cells,
    records: later.records,
  }
    and later.registers.size == @registers.size
    and 0 <= @base <= @base + width <= @registers.size
    and later.registers[..@base] == @registers[..@base]
    and later.steps <= @max_steps
    and core.reaches(code, @core(width), later.core(width))
}

proof fn View.runs(self, program: Program, width: Int, later: View) {
  require @is_sound(program),
    program.register_count(@position) <= width,
    @runs_to(program.code, width, later)
  claim @leads_to(program, later) and program.register_count(later.position) <= width

  @state(program).follows_core(program, @max_steps, @core(width), later.core(width))
  cost.charges_add(@ledger.costs, @steps - @ledger.now, later.steps - @steps)
}

proof fn View.has_more_registers(self, program: Program, later: View) {
  require @is_sound(program),
    @registers.is_prefix_of(later.registers),
    later == View { ..self, registers: later.registers }
  claim @leads_to(program, later)

  prove later.state(program) == @state(program)
}

// What's needed to work out the model's next step.
proof fn View.steps_once(self, program: Program) {
  require @is_sound(program)

  spec next = @state(program).next(program, @max_steps)
  claim @state(program).leads_to(program, @max_steps, next)
  claim next.status is :running or @ends_in(program, next.end())
  claim cost.charged(@ledger.at(@steps), 1) == @ledger.at(@steps + 1)

  @state(program).takes_a_step(program, @max_steps)
}

// The problem that stops the model at an instruction, once it has been counted.
spec fn View.problem(self, program: Program, width: Int) -> Problem? {
  instruction = try program.code.get(@position)
  count = @value_of(instruction.b)
  match instruction.opcode {
    :allocate if count < 0 => :negative_allocation(Int.wrap(count))
    :allocate if count > @free_cells => :out_of_memory
    :allocate if @steps + 1 + count > @max_steps => :out_of_steps
    :call
      if program.routines.get(instruction.callee) is some(callee)
        and model.cells_of_call(callee.footprint) > @free_cells => :out_of_stack
    else => if core.step(program.code, @core(width)) is none {
      core.fault(instruction, @core(width).registers)
    } else {
      none
    }
  }
}

proof fn View.stops(self, program: Program, width: Int) {
  require @is_sound(program), program.register_count(@position) <= width <= @registers.size - @base
  claim if @steps == @max_steps {
    @ends_in(program, View { ..self, position: @position + 1 }.stopped(program, :out_of_steps))
  }

  claim if @steps < @max_steps and @problem(program, width) is some(problem) {
    @ends_in(
      program,
      View { ..self, position: @position + 1, steps: @steps + 1 }.stopped(program, problem),
    )
  }

  @steps_once(program)
  instruction_is_sound(program, @position)
  model.spares_are_ignored(program, @core(width))
  prove model.without_spares(program, @core(width)) == @core(program.register_count(@position))
  unfold @state(program).next(program, @max_steps)
}

// The innermost call has run up to an instruction that has this problem.
spec fn View.runs_into(self, code: [Instruction], later: View, problem: Problem) -> Bool {
  width = @registers.size - @base
  if problem is :out_of_steps {
    later.steps == @max_steps
      and @runs_to(code, width, View { ..later, position: later.position - 1 })
  } else {
    at = later.uncounted()
    @runs_to(code, width, at)
      and at.steps < @max_steps
      and core.step(code, at.core(width)) is none
      and code.get(at.position) is some(instruction)
      and core.fault(instruction, at.core(width).registers) == problem
  }
}

proof fn View.fails_with(self, program: Program, later: View, problem: Problem) {
  require @is_sound(program), @runs_into(program.code, later, problem)
  claim @ends_in(program, later.stopped(program, problem))

  width = @registers.size - @base
  at = if problem is :out_of_steps {
    View { ..later, position: later.position - 1 }
  } else {
    later.uncounted()
  }

  @runs(program, width, at)
  @goes_through(program, at)
  at.stops(program, width)
}

proof fn View.prints(self, program: Program, instruction: Instruction) {
  require @is_at(program, instruction), instruction.opcode is :print

  spec later = View {
    ..self,
    position: @position + 1,
    steps: @steps + 1,
    shown: @shown + [Event.printed(@value_of(instruction.b))],
  }

  claim @leads_to(program, later)

  @steps_once(program)
}

spec fn View.with_cells(self, target: Int, count: Int) -> View {
  require count >= 0

  View {
    ..self,
    free_cells: @free_cells - count,
    registers: core.set(@registers, @base + target, @cells.size + 1),
    cells: @cells + model.zeros(count),
    records: first_use.with_new_cells(@records, count),
  }
}

proof fn View.allocates(self, program: Program, instruction: Instruction) {
  spec count = @value_of(instruction.b)

  require @is_at(program, instruction),
    instruction.opcode is :allocate,
    0 <= count <= @free_cells,
    @steps + 1 + count <= @max_steps

  spec later = View { ..self, position: @position + 1, steps: @steps + 1 + count }.with_cells(
    instruction.a, count,
  )
  claim @leads_to(program, later)

  @steps_once(program)
  instruction_is_sound(program, @position)
  cost.charges_add(@ledger.costs, @steps + 1 - @ledger.now, count)
  prove later.registers[..@base] == @registers[..@base]
}

// The callee's registers begin at `offset`, and those before it are as they were.
spec fn are_set_up(
  before: [Int],
  after: [Int],
  offset: Int,
  program: Program,
  call: Instruction,
) -> Bool {
  callee = program.routines.get(call.callee) else return false
  0 < offset <= before.size + 1
    and offset + callee.registers.size <= after.size
    and (every i in 0..offset - 1 { after[i] == before[i] })
    and every i in 0..callee.registers.size {
      after[offset + i]
        == if i < callee.parameter_count {
          core.value_of(before, program.arguments.get(call.first_argument + i) else :number(0))
        } else {
          callee.registers[i]
        }
    }
}

proof fn View.calls(self, program: Program, instruction: Instruction, later: View) {
  require @is_at(program, instruction),
    instruction.opcode is :call,
    instruction.callee < program.routines.size

  spec callee = program.routines[instruction.callee]
  spec width = program.register_count(@position)

  require later == View {
    ..self,
    position: callee.entry,
    steps: @steps + 1,
    free_cells: @free_cells - model.cells_of_call(callee.footprint),
    registers: later.registers,
    base: @base + width + 1,
    records: @records + [first_use.unused_cells(@cells.size)],
    ledger: Ledger { now: @steps + 1, costs: @ledger.at(@steps + 1) + [Cost {}] },
    shown: @shown + [Event.began(@position, @steps + 1)],
  }

  require later.free_cells >= 0,
    later.base <= later.registers.size,
    later.registers[..@base] == @registers[..@base]
  require later.registers[later.base - 1] == @position
  require are_set_up(@registers[@base..], later.registers[@base..], width + 1, program, instruction)

  claim @leads_to(program, later)

  @steps_once(program)
  instruction_is_sound(program, @position)
  cost.charges_add(later.ledger.costs, 0, 0)
  stack = later.registers[..later.base]
  prove stack == @registers[..@base] + @core(width).registers + [@position]
  prove is_stack(program, stack)

  unfold later.state(program)
  unfold @state(program).next(program, @max_steps)
  prove @state(program).next(program, @max_steps).core.registers
    == later.state(program).core.registers
}

// The meter has ended the innermost call, and its measurement has been shown.
spec fn View.has_finished(self, before: View, routine: Int) -> Bool {
  costs = before.ledger.at(before.steps)
  (some(record), some(cost)) = (before.records.last(), costs.last()) else return false
  self == View {
    ..before,
    records: before.records[..before.records.size - 1],
    ledger: Ledger { now: before.steps, costs: costs[..costs.size - 1] },
    shown: before.shown + [Event.finished(routine, first_use.size_of(record), cost)],
  }
}

// The view after a return, but for the meter's part.
spec fn View.resumed(self, program: Program, value: Int, footprint: Int) -> View {
  called_at = core.get(@registers, @base - 1)
  call = program.code.get(called_at) else return self
  base = @base - 1 - program.register_count(called_at)
  View {
    ..self,
    position: called_at + 1,
    free_cells: @free_cells + model.cells_of_call(footprint),
    registers: core.set(@registers, base + call.a, value),
    base,
  }
}

proof fn View.has_a_caller(self, program: Program) {
  require @is_sound(program), @base > 0

  spec called_at = @registers[@base - 1]
  spec base = @base - 1 - program.register_count(called_at)
  claim 0 <= called_at < program.code.size and program.code[called_at].opcode is :call
  claim base >= 0 and is_stack(program, @registers[..base])
}

proof fn View.returns(self, program: Program, instruction: Instruction, finished: View) {
  require @is_at(program, instruction),
    instruction.opcode is :leave,
    @position < program.owners.size
  require finished.has_finished(
    View { ..self, position: finished.position, steps: @steps + 1 },
    program.owners[@position],
  )

  spec value = @value_of(instruction.b)
  spec later = finished.resumed(program, value, program.footprint(@position))
  claim if @base == 0 {
    @ends_in(program, finished.returned(value))
  } else {
    @leads_to(program, later)
  }

  @steps_once(program)
  instruction_is_sound(program, @position)
  if @base > 0 {
    @has_a_caller(program)
    called_at = @registers[@base - 1]
    prove later.core(program.register_count(called_at)).registers
      == core.set(@registers[later.base..@base - 1], program.code[called_at].a, value)
  }
}

proof fn View.starts(self, program: Program, arguments: [Int], limits: Limits) {
  require program.is_well_formed(), 0 <= program.main < program.routines.size

  spec main = program.routines[program.main]

  require arguments.size == main.parameter_count, @free_cells >= 0
  require self == View {
    position: main.entry,
    steps: 0,
    max_steps: limits.steps,
    free_cells: limits.memory - model.cells_of_call(main.footprint),
    registers: model.passed(arguments, main.registers),
    base: 0,
    cells: [],
    records: [[]],
    ledger: Ledger { now: 0, costs: [Cost {}] },
    shown: [],
  }

  claim @is_sound(program) and @state(program) == model.start(program, arguments, limits)
}
