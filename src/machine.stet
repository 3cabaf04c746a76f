// The invented machine. It runs a program, and tells the meter of each call and each memory access.
// This file has the outer loop, which can run any instruction, and hands over to the inner loop
// whenever it can.
part inner_loop, machine_meaning, proofs/inner_loop, proofs/machine

import ./assembler { Instruction, Opcode, Operand, Program }
import ./batch
import ./core { Core, Trail }
import ./cost { Cost, Ledger }
import ./first_use { Use }
import ./meter { Measurement, Meter }
import ./model { End, Event, State, Status }
import ./pass { Irregular, Pass, Relation }
import ./quick_code { Kind, Op, QuickCode, Site }
import ./renumbering { Budget }
import ./word { Word }

// An open call takes up this many cells besides its routine's footprint, for the records that are
// kept of it.
const cells_per_call = 8

pub type Cells = Int where 1 <= it <= 1 << 40
pub type Steps = Int where it >= 1

pub const default_memory = 1 << 26

pub data Limits { memory: Cells = default_memory, steps: Steps = Int.max_value() }

pub type Problem =
  | division_by_zero
  | bad_shift(Int)
  | bad_address(Int)
  | negative_allocation(Int)
  | out_of_memory
  | out_of_stack
  | out_of_steps

pub type Ending = returned(Int) | stopped(line: Int, problem: Problem)

pub data Outcome { steps: Int, ending: Ending }

pub type CallEvent =
  // the position of its `call`, and the steps up to and including that
  | began(site: Int, now: Int)
  | finished(routine: Int, call: Measurement)

// Its cells are Cs, and their timestamps are Ss.
type Machine<C: Word, S: Word> {
  position: Size,  // the next instruction
  steps: Int = 0,
  instant_steps: Int = 0,  // those of the steps that a batch took in no time
  max_steps: Int,
  free_cells: Int,

  // The open calls' registers lie end to end, and the innermost call's begin at `base`. After each
  // caller's comes the position of its call. What lies past the innermost call's means nothing.
  registers: List<Int>,
  base: Size = 0,
  memory: List<C>,
  meter: Meter<S>,
  renumbering_budget: Budget = Budget.new(),

  // What `on_print` and `on_call` have been given. It only exists in proofs.
  shown: ProofOnly<List<Event>> = proof_only([]),
}
  claim @meter.cell_count() == @memory.size

// Runs main with the given arguments. Each instruction is one step, and an allocation takes one
// more for each cell. `on_call` is told as each call begins, but for the first, and as it finishes.
pub fn run(
  program: Program,
  arguments: [Int],
  limits: Limits,
  on_print: fn(Int),
  on_call: fn(CallEvent),
) -> Outcome {
  require arguments.size == program.routines[program.main].parameter_count
  proved require program.is_well_formed()

  // The outcome is the model's. `run_main` claims the same of what's printed and measured.
  claim any end: End {
    model.start(program, arguments, limits).ends_in(program, limits.steps, end)
      and end.steps == result.steps
      and end.status == result.status()
  }

  run_main(program, arguments, limits, on_print, on_call).outcome
}

fn run_main(
  program: Program,
  arguments: [Int],
  limits: Limits,
  on_print: fn(Int),
  on_call: fn(CallEvent),
) -> Finish {
  proved require program.is_well_formed()
    and arguments.size == program.routines[program.main].parameter_count

  // The model takes as many steps, ends in the same way, and prints and measures the same.
  claim model.start(program, arguments, limits).ends_in(program, limits.steps, result.end())

  spec start = model.start(program, arguments, limits)
  proof start.takes_a_step(program, limits.steps)
  var machine = Machine<i8, u16>.new(program, arguments, limits)
  if machine.free_cells < 0 {
    ending = Ending.stopped(program.routines[program.main].line, :out_of_stack)
    return Finish { outcome: Outcome { steps: 0, ending }, shown: machine.shown }
  }

  machine.meter.enter(0)
  proof machine.view().starts(program, arguments, limits)
  machine.run_to_end(program, quick_code.prepare(program), on_print, on_call)
}

// Returns a machine that's about to call main.
fn Machine.new(program: Program, arguments: [Int], limits: Limits) -> Machine<C, S> {
  main = program.routines[program.main]
  Machine {
    position: main.entry,
    max_steps: limits.steps,
    free_cells: limits.memory - main.footprint - cells_per_call,
    registers: arguments + main.registers[arguments.size..],
    memory: [],
    meter: Meter.new(),
  }
}

// Why the machine can't go on as it is.
type Pause = ended(Ending) | narrow_cells | narrow_stamps

// An outcome, with all that was shown on the way to it.
type Finish { outcome: Outcome, shown: ProofOnly<List<Event>> }

spec fn Finish.end(self) -> End {
  End { steps: @outcome.steps, status: @outcome.status(), shown: @shown }
}

fn Machine.run_to_end(
  take self,
  program: Program,
  code: QuickCode,
  on_print: fn(Int),
  on_call: fn(CallEvent),
) -> Finish {
  proved require @view().is_sound(program) and code.is_for(program)
  claim (old self).view().ends_in(program, result.end())

  var machine = take self
  spec first = machine.view()
  pause = machine.run_until_pause(program, code, on_print, on_call) catch problem {
    :ended(:stopped(program.lines[machine.position - 1], problem))
  }

  spec paused = machine.view()
  proof if pause is not :ended(_) { first.goes_through(program, paused) }
  match pause {
    :ended(ending) => Finish {
      outcome: Outcome { steps: machine.steps, ending },
      shown: machine.shown,
    }
    :narrow_cells => machine
      .converted(memory => word.widened(memory), meter => meter)
      .run_to_end(program, code, on_print, on_call)
    :narrow_stamps => machine
      .converted(memory => memory, meter => meter.widened())
      .run_to_end(program, code, on_print, on_call)
  }
}

// Moves a machine to other widths. That changes its type, so `..self` can't copy the other fields.
inline fn Machine.converted<C: Word, S: Word, D: Word, T: Word>(
  take self,
  convert_memory: fn(take List<C>) -> List<D>,
  convert_meter: fn(take Meter<S>) -> Meter<T>,
) -> Machine<D, T> {
  claim result.view() == (old self).view()

  Machine {
    position: @position,
    steps: @steps,
    instant_steps: @instant_steps,
    max_steps: @max_steps,
    free_cells: @free_cells,
    registers: take @registers,
    base: @base,
    memory: convert_memory(take @memory),
    meter: convert_meter(take @meter),
    renumbering_budget: @renumbering_budget,
    shown: @shown,
  }
}

// Whether the model does what has happened between two views.
spec fn View.pauses_at(self, program: Program, later: View, pause: Pause?) -> Bool {
  match pause {
    some(:ended(ending)) => ending is :returned(value) and @ends_in(program, later.returned(value))
    else => @leads_to(program, later)
  }
}

// Takes turns at single steps and a batch.
fn Machine.run_until_pause(
  edit self,
  program: Program,
  code: QuickCode,
  on_print: fn(Int),
  on_call: fn(CallEvent),
) -> Pause {
  spec first = (old self).view()
  proved require first.is_sound(program) and code.is_for(program)
  claim if succeeds { first.pauses_at(program, @view(), result) }
  claim if fails Problem(problem) { first.ends_in(program, @view().stopped(program, problem)) }

  var pass = Pass.new(), wait = min_wait
  loop {
    // The model can follow all that the machine has done so far.
    invariant first.leads_to(program, @view())

    proof first.goes_through(program, @view())
    if @take_steps(program, code, wait, on_print, on_call) is some(pause) { return pause }
    wait = next_wait(wait, @run_batch(edit pass, program))
  }
}

// The machine waits for so many steps before it tries a batch. It waits longer while they don't pay
// off, so code that has no use for them loses almost nothing.
const min_wait = 16
const max_wait = 1 << 16
const min_useful_batch = 128

fn next_wait(wait: Int, batched_steps: Int) -> Int {
  if batched_steps >= min_useful_batch { max(wait / 16, min_wait) } else { min(wait * 2, max_wait) }
}

// Takes about `count` single steps, in the inner loop wherever that can run them. Returns none if
// it took them all.
fn Machine.take_steps(
  edit self,
  program: Program,
  code: QuickCode,
  count: Int,
  on_print: fn(Int),
  on_call: fn(CallEvent),
) -> Pause? {
  spec first = (old self).view()
  proved require first.is_sound(program) and code.is_for(program)
  claim if succeeds { first.pauses_at(program, @view(), result) }
  claim if fails Problem(problem) { first.ends_in(program, @view().stopped(program, problem)) }

  var left = count
  loop {
    invariant first.leads_to(program, @view())

    // The inner loop can overrun its allowance, so it doesn't get the last steps before the limit.
    allowance = min(@max_steps - @steps - program.code.size, left)
    before = @steps
    if allowance > 0 and code.ops[@position].kind is not :slow {
      if @run_quickly(program, code, allowance, on_call) { return none }
      left = max(left - (@steps - before), 1)
      proof first.goes_through(program, @view())
      if @get_unstuck(program, on_print, on_call) is some(pause) { return pause }
    } else {
      if @run_slowly(program, left, on_print, on_call) is some(pause) { return pause }
      if @steps - before > left { return none }
      left = max(left - (@steps - before), 1)
    }
  }
}

// Runs the instruction that the inner loop stopped at. With no allowance, this goes no further than
// the first jump, so that the inner loop soon takes over again.
inline fn Machine.get_unstuck(
  edit self,
  program: Program,
  on_print: fn(Int),
  on_call: fn(CallEvent),
) -> Pause? {
  spec first = (old self).view()
  proved require first.is_sound(program)
  claim if succeeds { first.pauses_at(program, @view(), result) }
  claim if fails Problem(problem) { first.ends_in(program, @view().stopped(program, problem)) }

  @run_slowly(program, allowance: 0, on_print, on_call)
}

// Takes steps without the inner loop, up to the first request, and carries that out.
fn Machine.run_slowly(
  edit self,
  program: Program,
  allowance: Int,
  on_print: fn(Int),
  on_call: fn(CallEvent),
) -> Pause? {
  spec first = (old self).view()
  spec width = first.registers.size - first.base
  proved require first.is_sound(program)
  claim if succeeds { first.pauses_at(program, @view(), result) }
  claim if fails Problem(problem) { first.ends_in(program, @view().stopped(program, problem)) }

  request = @interpret(program.code, allowance) catch problem {
    proof first.fails_with(program, @view(), problem)
    fail problem
  }

  spec at = if request.is_counted() { @view().uncounted() } else { @view() }
  proof first.runs(program, width, at)
  proof first.goes_through(program, at)
  match request {
    :go_on => {}
    :allocate(target, count) => @allocate(proof_only(program), target, count)
    :print(value) => {
      @print(value, on_print)
      proof at.prints(program, program.code[at.position])
    }
    :call(instruction) => @call(program, instruction, on_call)
    :leave(value) => {
      routine = program.owners[@position - 1]
      @finish_call(routine, @steps, on_call)
      proof at.returns(program, program.code[at.position], @view())
      if @base == 0 { return :ended(:returned(value)) }
      @resume(program, routine, value)
    }
    :widen_cells => return :narrow_cells
    :free_a_stamp => if not @try_renumbering() { return :narrow_stamps }
  }

  none
}

// These three are the only callers of `on_print` and `on_call`.
inline fn Machine.print(edit self, value: Int, on_print: fn(Int)) {
  claim @view() == View { ..(old self).view(), shown: old @shown + [Event.printed(value)] }

  on_print(value)
  @shown = proof_only(@shown + [Event.printed(value)])
}

inline fn Machine.begin_call(edit self, site: Int, now: Int, on_call: fn(CallEvent)) {
  claim @view() == View {
    ..(old self).view(),
    records: old @meter.records + [first_use.unused_cells(@memory.size)],
    ledger: Ledger { now, costs: (old @meter.ledger).at(now) + [Cost {}] },
    shown: old @shown + [Event.began(site, now)],
  }

  @meter.enter(now)
  on_call(:began(site, now))
  @shown = proof_only(@shown + [Event.began(site, now)])
}

inline fn Machine.finish_call(edit self, routine: Int, now: Int, on_call: fn(CallEvent)) {
  claim View { ..@view(), steps: now }.has_finished(
    View { ..(old self).view(), steps: now },
    routine,
  )
  claim @steps == old @steps

  call = @meter.leave(now)
  on_call(:finished(routine, call))
  @shown = proof_only(
    @shown + [Event.finished(routine, call.size, Cost { total: call.cost, own: call.own_cost })]
  )
}

// Returns whether there's now a stamp for another call.
fn Machine.try_renumbering(edit self) -> Bool {
  claim @view() == (old self).view()

  if @meter.depth() >= S.most { return false }
  stamp_count = @memory.size + @meter.depth()
  if not @renumbering_budget.try_to_pay(stamp_count, @steps - @instant_steps) { return false }
  @meter.renumber()
  true
}

// Each try at a batch visits all of the routine's registers, so it isn't made with more than these.
// A routine that isn't small may still have few, since its numbers take none.
const max_batched_registers = 255

// Returns the steps that it took, which are 0 unless the machine is in a suitable loop.
fn Machine.run_batch(edit self, edit pass: Pass, program: Program) -> Int {
  spec first = (old self).view()
  proved require first.is_sound(program)
  claim first.leads_to(program, @view()) and @steps == old @steps + result

  register_count = program.routines[program.owners[@position]].registers.size
  if register_count > max_batched_registers { return 0 }
  edit registers = @registers[@base..][..register_count]
  pass.describe(program.code, @position, registers, @memory) catch Irregular {} { return 0 }
  limit = (@max_steps - @steps) / pass.length
  count = batch.run(pass, limit, edit registers, edit @memory, edit @meter)
  steps = pass.length * count
  @steps += steps

  // A pass that moves through memory is worth one step, and any others may take no time at all.
  @instant_steps += steps - if pass.moves_through_memory() { count } else { 0 }
  proof pass.is_its_steps(
    program.code,
    count,
    first.core(register_count),
    @view().core(register_count),
  )
  proof first.runs(program, register_count, @view())
  steps
}

// What `interpret` leaves to its caller. The first four are instructions that it has counted. The
// next two have to be done before the next instruction can run.
type Request =
  | allocate(target: u32, count: Int)
  | print(Int)
  | call(Instruction)
  | leave(Int)
  | widen_cells
  | free_a_stamp
  | go_on

spec fn Request.is_counted(self) -> Bool { self is not :widen_cells | :free_a_stamp | :go_on }

// Whether a request is what the instruction at a view's position needs.
spec fn Request.is_for(self, code: [Instruction], at: View) -> Bool {
  instruction = code.get(at.position) else return false
  at.steps < at.max_steps and match self {
    :allocate(target, count) => instruction.opcode is :allocate
      and target == instruction.a
      and count == at.value_of(instruction.b)
    :print(value) => instruction.opcode is :print and value == at.value_of(instruction.b)
    :call(call) => instruction.opcode is :call and call == instruction
    :leave(value) => instruction.opcode is :leave and value == at.value_of(instruction.b)
    else => false
  }
}

// Runs instructions in their original form, up to the first that needs a request. Once it has taken
// more than `allowance` steps, it also stops after a jump, which is a good place to try a batch.
fn Machine.interpret(edit self, code: [Instruction], allowance: Int) -> Request {
  spec first = (old self).view()
  spec width = first.registers.size - first.base
  proved require @steps <= @max_steps
  claim if succeeds and not result.is_counted() { first.runs_to(code, width, @view()) }
  claim if succeeds and result.is_counted() {
    first.runs_to(code, width, @view().uncounted()) and result.is_for(code, @view().uncounted())
  }

  claim if fails Problem(problem) { first.runs_into(code, @view(), problem) }

  edit registers = @registers[@base..]
  deadline = @steps + min(allowance, @max_steps - @steps)
  proof core.reaches_itself(code, first.core(width))
  loop {
    spec at = Core {
      position: @position,
      steps: @steps,
      registers,
      cells: word.values(@memory),
      records: @meter.records,
    }

    invariant core.reaches(code, first.core(width), at) and @steps <= @max_steps
    invariant @meter.cell_count() == @memory.size and @meter.ledger == first.ledger

    proof core.reaches_next(code, first.core(width), at)
    proof unfold core.step(code, at)
    instruction = code[@position]
    @position += 1
    if @steps >= @max_steps { fail Problem.out_of_steps }
    @steps += 1
    Instruction { opcode, a, b, c, stored, .. } = instruction
    var jumps = false
    match opcode {
      :move => registers[a] = fetch(registers, b)
      :add => registers[a] = fetch(registers, b) +% fetch(registers, c)
      :subtract => registers[a] = fetch(registers, b) -% fetch(registers, c)
      :multiply => registers[a] = fetch(registers, b) *% fetch(registers, c)
      :divide => registers[a] = quotient(fetch(registers, b), fetch(registers, c))
      :remainder => registers[a] = remainder(fetch(registers, b), fetch(registers, c))
      :bit_and => registers[a] = fetch(registers, b) & fetch(registers, c)
      :bit_or => registers[a] = fetch(registers, b) | fetch(registers, c)
      :bit_xor => registers[a] = fetch(registers, b) ^ fetch(registers, c)
      :shift_left => registers[a] = fetch(registers, b) <<% shift_count(fetch(registers, c))
      :shift_right => registers[a] = fetch(registers, b) >> shift_count(fetch(registers, c))
      :load => {
        cell = cell_at(fetch(registers, b), fetch(registers, c), @memory.size)
        @meter.read(cell)
        registers[a] = @memory[cell].value()
      }
      :store => {
        cell = cell_at(fetch(registers, b), fetch(registers, c), @memory.size)
        value = fetch(registers, stored)
        if not word.fits<C>(value) { break }
        @meter.write(cell)
        @memory[cell] = C.from_int(value)
        prove word.values(@memory) == at.cells.with_item_at(cell, value)
      }
      :jump => jumps = true
      :if_equal => jumps = fetch(registers, b) == fetch(registers, c)
      :if_unequal => jumps = fetch(registers, b) != fetch(registers, c)
      :if_at_most => jumps = fetch(registers, b) <= fetch(registers, c)
      :if_at_least => jumps = fetch(registers, b) >= fetch(registers, c)
      :if_less => jumps = fetch(registers, b) < fetch(registers, c)
      :if_greater => jumps = fetch(registers, b) > fetch(registers, c)
      :allocate => return :allocate(a, fetch(registers, b))
      :print => return :print(fetch(registers, b))
      :call => if @meter.can_enter() { return :call(instruction) } else { break }
      :leave => return :leave(fetch(registers, b))
    }

    if jumps { @position = a }
    prove core.step(code, at) == Core {
      position: @position,
      steps: @steps,
      registers,
      cells: word.values(@memory),
      records: @meter.records,
    }

    if jumps and @steps > deadline { return :go_on }
  }

  // The instruction will be tried again.
  @position -= 1
  @steps -= 1
  if code[@position].opcode is :call { :free_a_stamp } else { :widen_cells }
}

fn Machine.allocate(edit self, program: ProofOnly<Program>, target: u32, count: Int) {
  spec at = (old self).view().uncounted()
  proved require at.is_sound(program) and Request.allocate(target, count).is_for(program.code, at)
  claim if succeeds { at.leads_to(program, @view()) }
  claim if fails Problem(problem) { at.ends_in(program, @view().stopped(program, problem)) }

  proof at.stops(program, program.register_count(at.position))
  if count < 0 { fail Problem.negative_allocation(count) }
  if count > @free_cells { fail Problem.out_of_memory }
  if count > @max_steps - @steps { fail Problem.out_of_steps }
  @steps += count
  @add_cells(target, count)
  proof at.allocates(program, program.code[at.position])
}

fn Machine.add_cells(edit self, target: u32, count: Size) {
  claim @view() == (old self).view().with_cells(target, count)

  @free_cells -= count
  @registers[@base + target] = @memory.size + 1
  @memory.grow_by(count, C.from_int(0))
  @meter.allocate(count)
}

fn Machine.call(edit self, program: Program, instruction: Instruction, on_call: fn(CallEvent)) {
  spec at = (old self).view().uncounted()
  proved require at.is_at(program, instruction) and instruction.opcode is :call
  claim if succeeds { at.leads_to(program, @view()) }
  claim if fails Problem(problem) { at.ends_in(program, @view().stopped(program, problem)) }

  proof at.stops(program, program.register_count(at.position))
  callee = program.routines[instruction.callee]
  cells = callee.footprint + cells_per_call
  if cells > @free_cells { fail Problem.out_of_stack }
  @free_cells -= cells
  called_at = @position - 1
  offset = program.routines[program.owners[called_at]].registers.size + 1
  @registers.grow_to(@base + offset + callee.registers.size, 0)
  set_up_registers(edit @registers[@base..], offset, program, instruction)
  @base += offset
  @registers[@base - 1] = called_at
  @position = callee.entry
  @begin_call(called_at, @steps, on_call)
  proof at.calls(program, instruction, @view())
}

// The caller's registers come first, and the callee's begin at `offset`.
fn set_up_registers(edit registers: [Int], offset: Size, program: Program, call: Instruction) {
  proved require passes_own_registers(program, call, offset - 1)
  claim are_set_up(old registers, registers, offset, program, call)
    and registers[offset - 1] == (old registers)[offset - 1]

  callee = program.routines[call.callee]
  registers[offset..][..callee.registers.size].copy_from(callee.registers)
  for i, source in program.arguments[call.first_argument..][..callee.parameter_count] {
    registers[offset + i] = fetch(registers, source)
  }
}

// Goes back to the caller of a routine.
fn Machine.resume(edit self, program: Program, routine: Int, value: Int) {
  claim @view() == (old self).view().resumed(program, value, program.routines[routine].footprint)

  @free_cells += program.routines[routine].footprint + cells_per_call
  called_at = @registers[@base - 1]
  @position = called_at + 1
  @base -= program.routines[program.owners[called_at]].registers.size + 1
  @registers[@base + program.code[called_at].a] = value
}

inline fn fetch(registers: [Int], operand: Operand) -> Int {
  claim result == core.value_of(registers, operand)

  // With the arms in this order, the outer loop is about an eighth quicker.
  match operand {
    :number(number) => number
    :register(register) => registers[register]
  }
}

// Addresses begin at 1, so that a program can use 0 for the end of a linked list.
fn cell_at(base: Int, offset: Int, cell_count: Size) -> Int {
  address = base +% offset
  if not 1 <= address <= cell_count { fail Problem.bad_address(address) }
  address - 1
}

fn quotient(dividend: Int, divisor: Int) -> Int {
  if divisor == 0 { fail Problem.division_by_zero }
  if divisor == -1 { 0 -% dividend } else { dividend / divisor }
}

fn remainder(dividend: Int, divisor: Int) -> Int {
  if divisor == 0 { fail Problem.division_by_zero }
  if divisor == -1 { 0 } else { dividend % divisor }
}

fn shift_count(count: Int) -> Int {
  if not 0 <= count <= 63 { fail Problem.bad_shift(count) }
  count
}
