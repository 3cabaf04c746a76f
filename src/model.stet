// The whole machine as README.md describes it, for claims. It takes one instruction at a time, and
// measures each call by the definitions. The real machine is proved to end as this one does.
part proofs/model

import ./assembler { Instruction, Operand, Program }
import ./core { Core }
import ./cost { Cost }
import ./first_use
import ./machine { Limits, Problem }

pub spec type Event =
  | printed(Int)
  | began(site: Int, now: Int)
  | finished(routine: Int, size: Int, cost: Cost)

pub spec type Status = running | returned(Int) | stopped(line: Int, problem: Problem)

pub spec data State {
  core: Core,
  stack: List<Int>,  // each waiting caller's registers, and then the position of its call
  costs: List<Cost>,
  free_cells: Int,
  shown: List<Event>,
  status: Status = :running,
}

// All that a run shows.
pub spec data End { steps: Int, status: Status, shown: List<Event> }

pub spec fn State.end(self) -> End { End { steps: @core.steps, status: @status, shown: @shown } }

// What an open call takes of the memory.
pub spec fn cells_of_call(footprint: Int) -> Int { footprint + 8 }

pub spec fn start(program: Program, arguments: [Int], limits: Limits) -> State {
  require 0 <= program.main < program.routines.size

  main = program.routines[program.main]
  free_cells = limits.memory - cells_of_call(main.footprint)
  State {
    core: Core {
      position: main.entry,
      steps: 0,
      registers: passed(arguments, main.registers),
      cells: [],
      records: [[]],
    },
    stack: [],
    costs: [Cost {}],
    free_cells,
    shown: [],
    status: if free_cells < 0 { :stopped(main.line, :out_of_stack) } else { :running },
  }
}

// A call's registers start as its routine's, with the arguments in place of the first few.
pub spec fn passed(arguments: [Int], registers: [Int]) -> [Int] {
  arguments + registers[min(arguments.size, registers.size)..]
}

// Runs one instruction. A machine that has ended stays as it is.
pub spec fn State.next(self, program: Program, max_steps: Int) -> State {
  opaque
  if @status is not :running { return self }
  instruction = program.code.get(@core.position) else return self
  if @core.steps >= max_steps { return @stopped(program, :out_of_steps) }
  counted = @charged(1)
  match instruction.opcode {
    :print => State {
      ..counted.at(@core.position + 1),
      shown: @shown + [Event.printed(@get(instruction.b))],
    }
    :allocate => counted.allocated(program, instruction, max_steps)
    :call => counted.called(program, instruction)
    :leave => counted.left(program, @get(instruction.b))
    else => if core.step(program.code, @core) is some(stepped) {
      State { ..counted, core: stepped }
    } else if core.fault(instruction, @core.registers) is some(problem) {
      counted.stopped(program, problem)
    } else {
      self
    }
  }
}

spec fn State.get(self, operand: Operand) -> Int { core.value_of(@core.registers, operand) }

spec fn State.at(self, position: Int) -> State {
  State { ..self, core: Core { ..@core, position } }
}

spec fn State.charged(self, steps: Int) -> State {
  State {
    ..self,
    core: Core { ..@core, steps: @core.steps + steps },
    costs: cost.charged(@costs, steps),
  }
}

spec fn State.stopped(self, program: Program, problem: Problem) -> State {
  State { ..self, status: :stopped(program.lines.get(@core.position) else 0, problem) }
}

spec fn State.allocated(self, program: Program, instruction: Instruction, max_steps: Int) -> State {
  count = @get(instruction.b)
  if count < 0 {
    return @stopped(program, :negative_allocation(Int.wrap(count)))
  }

  if count > @free_cells { return @stopped(program, :out_of_memory) }
  if @core.steps + count > max_steps { return @stopped(program, :out_of_steps) }
  State {
    ..@charged(count),
    core: Core {
      position: @core.position + 1,
      steps: @core.steps + count,
      registers: core.set(@core.registers, instruction.a, @core.cells.size + 1),
      cells: @core.cells + zeros(count),
      records: first_use.with_new_cells(@core.records, count),
    },
    free_cells: @free_cells - count,
  }
}

pub spec fn zeros(count: Int) -> [Int] { range_list(0, count).map(_ => 0) }

spec fn State.called(self, program: Program, instruction: Instruction) -> State {
  callee = program.routines.get(instruction.callee) else return self
  cells = cells_of_call(callee.footprint)
  if cells > @free_cells { return @stopped(program, :out_of_stack) }
  arguments = range_list(0, callee.parameter_count)
    .map(i => @get(program.arguments.get(instruction.first_argument + i) else :number(0)))
  State {
    ..self,
    core: Core {
      ..@core,
      position: callee.entry,
      registers: passed(arguments, callee.registers),
      records: @core.records + [first_use.unused_cells(@core.cells.size)],
    },
    stack: @stack + @core.registers + [@core.position],
    costs: @costs + [Cost {}],
    free_cells: @free_cells - cells,
    shown: @shown + [Event.began(@core.position, @core.steps)],
  }
}

spec fn State.left(self, program: Program, value: Int) -> State {
  routine = program.owners.get(@core.position) else return self
  (some(record), some(cost)) = (@core.records.last(), @costs.last()) else return self
  shown = @shown + [Event.finished(routine, first_use.size_of(record), cost)]
  called_at = @stack.last() else return State { ..self, shown, status: :returned(value) }
  call = program.code.get(called_at) else return self
  base = max(@stack.size - 1 - program.register_count(called_at), 0)
  State {
    core: Core {
      ..@core,
      position: called_at + 1,
      registers: core.set(@stack[base..@stack.size - 1], call.a, value),
      records: @core.records[..@core.records.size - 1],
    },
    stack: @stack[..base],
    costs: @costs[..@costs.size - 1],
    free_cells: @free_cells + cells_of_call(program.footprint(@core.position)),
    shown,
  }
}

pub spec fn State.after(self, program: Program, max_steps: Int, instructions: Int) -> State {
  opaque
  if instructions <= 0 {
    self
  } else {
    @after(program, max_steps, instructions - 1).next(program, max_steps)
  }
}

// A number of instructions, which has no limit.
spec data Count { value: Int }

pub spec fn State.leads_to(self, program: Program, max_steps: Int, later: State) -> Bool {
  opaque
  any count: Count {
    count.value >= 0 and @after(program, max_steps, count.value) == later
  }
}

pub spec fn State.ends_in(self, program: Program, max_steps: Int, end: End) -> Bool {
  opaque
  end.status is not :running and any count: Count {
    count.value >= 0 and @after(program, max_steps, count.value).end() == end
  }
}

// So a claim that the real machine ends as this one does leaves it no choice.
pub proof fn State.has_one_end(self, program: Program, max_steps: Int, a: End, b: End) {
  require @ends_in(program, max_steps, a), @ends_in(program, max_steps, b)
  claim a == b

  prove every m: Count {
    every n: Count {
      if 0 <= m.value <= n.value and @after(program, max_steps, m.value).status is not :running {
        @after(program, max_steps, n.value) == @after(program, max_steps, m.value)
      }
    }
  } by {
    @stays_ended(program, max_steps, m.value, n.value)
  }
}
