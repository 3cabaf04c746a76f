// The plain machine, which the real one has to agree with. It takes one instruction at a time, and
// has 64 bits for each cell and each timestamp. It shares no code with the real machine or meter.
import ./assembler { Instruction, Operand, Program }
import ./machine { CallEvent, Limits, Outcome, Problem }
import ./meter { Measurement }
import ./snippet

// All that a run shows.
pub data Run { outcome: Outcome, printed: List<Int>, events: List<CallEvent> }

// A call is listed with its routine's index, in the order that they finished.
pub fn Run.calls(self) -> List<(Int, Measurement)> {
  @events.filter_map(event => if event is :finished(routine, call) {
    (routine, call)
  } else {
    none
  })
}

type Call {
  routine: Int,
  position: Int,
  registers: List<Int>,
  stamp: Int,
  started_at: Int,
  share: Int = 0,
  callee_cost: Int = 0,
}

type Machine {
  limits: Limits,
  used_cells: Int = 0,
  steps: Int = 0,
  line: Int,
  open: List<Call> = [],
  last_stamp: Int = 0,
  cells: List<Int> = [],
  stamps: List<Int> = [],
  printed: List<Int> = [],
  events: List<CallEvent> = [],
}

// Runs a program on both machines. It may be a snippet.
pub fn expect_plain_results(text: Str, arguments: [Int], limits: Limits) {
  program = snippet.assemble(text)
  var printed = List<Int>(), events = List<CallEvent>()
  outcome =
    machine.run(program, arguments, limits, n => printed.push(n), event => events.push(event))
  expect Run { outcome, printed, events } == run(program, arguments, limits)
}

pub fn run(program: Program, arguments: [Int], limits: Limits) -> Run {
  var plain = Machine { limits, line: program.routines[program.main].line }
  ending = plain.run_main(program, arguments) catch problem { :stopped(plain.line, problem) }
  Run {
    outcome: Outcome { steps: plain.steps, ending },
    printed: plain.printed,
    events: plain.events,
  }
}

fn Machine.run_main(edit self, program: Program, arguments: [Int]) -> machine.Ending {
  @enter(program, program.main, arguments)
  loop {
    position = @open[@top()].position
    @open[@top()].position += 1
    @line = program.lines[position]
    if @steps >= @limits.steps { fail Problem.out_of_steps }
    @steps += 1
    if @step(program, program.code[position]) is some(value) { return :returned(value) }
  }
}

// Returns main's result once it has one.
fn Machine.step(edit self, program: Program, instruction: Instruction) -> Int? {
  Instruction { opcode, a, b, c, stored, callee, first_argument } = instruction
  match opcode {
    :move => @set(a, @get(b))
    :add => @set(a, @get(b) +% @get(c))
    :subtract => @set(a, @get(b) -% @get(c))
    :multiply => @set(a, @get(b) *% @get(c))
    :divide => @set(a, Int.wrap(i128(@get(b)) / @divisor(c)))
    :remainder => @set(a, Int.wrap(i128(@get(b)) % @divisor(c)))
    :bit_and => @set(a, @get(b) & @get(c))
    :bit_or => @set(a, @get(b) | @get(c))
    :bit_xor => @set(a, @get(b) ^ @get(c))
    :shift_left => @set(a, @get(b) <<% @shift_count(c))
    :shift_right => @set(a, @get(b) >> @shift_count(c))
    :load => @set(a, @load(@cell_at(b, c)))
    :store => @store(@cell_at(b, c), @get(stored))
    :allocate => @set(a, @allocate(@get(b)))
    :jump => @jump_if(true, a)
    :if_equal => @jump_if(@get(b) == @get(c), a)
    :if_unequal => @jump_if(@get(b) != @get(c), a)
    :if_at_most => @jump_if(@get(b) <= @get(c), a)
    :if_at_least => @jump_if(@get(b) >= @get(c), a)
    :if_less => @jump_if(@get(b) < @get(c), a)
    :if_greater => @jump_if(@get(b) > @get(c), a)
    :print => @printed.push(@get(b))
    :call => {
      sources = program.arguments[first_argument..][..program.routines[callee].parameter_count]
      site = @open[@top()].position - 1
      @enter(program, callee, sources.map(source => @get(source)))
      @events.push(:began(site, @steps))
    }
    :leave => {
      value = @get(b)
      @leave(program)
      if @open.is_empty() { return value }
      @set(program.code[@open[@top()].position - 1].a, value)
    }
  }

  none
}

fn Machine.top(self) -> Int { @open.size - 1 }

fn Machine.get(self, operand: Operand) -> Int {
  match operand {
    :register(register) => @open[@top()].registers[register]
    :number(number) => number
  }
}

fn Machine.set(edit self, register: u32, value: Int) { @open[@top()].registers[register] = value }

fn Machine.jump_if(edit self, holds: Bool, target: u32) {
  if holds { @open[@top()].position = target }
}

fn Machine.divisor(self, operand: Operand) -> i128 {
  if @get(operand) == 0 { fail Problem.division_by_zero }
  @get(operand)
}

fn Machine.shift_count(self, operand: Operand) -> Int {
  if not 0 <= @get(operand) <= 63 { fail Problem.bad_shift(@get(operand)) }
  @get(operand)
}

fn Machine.cell_at(self, base: Operand, offset: Operand) -> Int {
  address = @get(base) +% @get(offset)
  if not 1 <= address <= @cells.size { fail Problem.bad_address(address) }
  address - 1
}

fn Machine.load(edit self, cell: Int) -> Int {
  @open[@top()].share += 1
  if @open.find_last_where(call => call.stamp <= @stamps[cell]) is some(toucher) {
    @open[toucher].share -= 1
  }

  @stamps[cell] = @open[@top()].stamp
  @cells[cell]
}

fn Machine.store(edit self, cell: Int, value: Int) {
  @stamps[cell] = @open[@top()].stamp
  @cells[cell] = value
}

fn Machine.allocate(edit self, count: Int) -> Int {
  if count < 0 { fail Problem.negative_allocation(count) }
  if count > @limits.memory - @used_cells { fail Problem.out_of_memory }
  if count > @limits.steps - @steps { fail Problem.out_of_steps }
  @used_cells += count
  @steps += count
  @cells.grow_by(count, 0)
  @stamps.grow_by(count, @open[@top()].stamp)
  @cells.size - count + 1
}

fn Machine.enter(edit self, program: Program, routine: Int, arguments: [Int]) {
  callee = program.routines[routine]
  @used_cells += callee.footprint + 8
  if @used_cells > @limits.memory { fail Problem.out_of_stack }
  @last_stamp += 1
  @open.push(Call {
    routine,
    position: callee.entry,
    registers: arguments + callee.registers[arguments.size..],
    stamp: @last_stamp,
    started_at: @steps,
  })
}

fn Machine.leave(edit self, program: Program) {
  call = @open.pop() else panic("a call is open")
  @used_cells -= program.routines[call.routine].footprint + 8
  cost = @steps - call.started_at
  own_cost = cost - call.callee_cost
  @events.push(:finished(call.routine, Measurement { size: call.share, cost, own_cost }))
  if @open.is_empty() { return }
  @open[@top()].share += call.share
  @open[@top()].callee_cost += cost
}
