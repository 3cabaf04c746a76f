// The invented machine. It runs a program, and tells the meter of each call and each memory access.
// This file has the outer loop, which can run any instruction, and hands over to the inner loop
// whenever it can.
part inner_loop

import ./assembler { Instruction, Program }
import ./batch
import ./meter { Measurement, Meter }
import ./pass { Irregular, Pass, Relation }
import ./quick_code { Op, QuickCode, Site }
import ./word { Word }

// An open call takes up this many cells besides its registers, for the records that are kept of it.
const cells_per_call = 8

pub type Cells = Int where 1 <= it <= 1 << 40
pub type Steps = Int where it >= 1

pub const default_memory = 1 << 26

pub data Limits { memory: Cells = default_memory, steps: Steps = Int.max_value() }

pub type Problem =
  | division_by_zero
  | bad_shift(Int)
  | bad_address(Int)
  | negative_allocation(Int)
  | out_of_memory
  | out_of_stack
  | out_of_steps

pub type Ending = returned(Int) | stopped(line: Int, problem: Problem)

pub data Outcome { steps: Int, ending: Ending }

// Its cells are Cs, and their timestamps are Ss.
type Machine<C: Word, S: Word> {
  position: Size,  // the next instruction
  steps: Int = 0,
  max_steps: Int,
  free_cells: Int,

  // The open calls' registers lie end to end, and the innermost call's begin at `base`. After each
  // caller's comes the position of its call. What lies past the innermost call's means nothing.
  registers: List<Int>,
  base: Size = 0,
  memory: List<C>,
  meter: Meter<S>,
}

// Runs main with the given arguments. Each instruction is one step, and an allocation takes one
// more for each cell. `on_return` gets the routine and the measurement of each call that finishes.
pub fn run(
  program: Program,
  arguments: [Int],
  limits: Limits,
  on_print: fn(Int),
  on_return: fn(Int, Measurement),
) -> Outcome {
  require arguments.size == program.routines[program.main].parameter_count

  var machine = Machine<i8, u16>.new(program, arguments, limits)
  if machine.free_cells < 0 {
    return Outcome {
      steps: 0,
      ending: :stopped(program.routines[program.main].line, :out_of_stack),
    }
  }

  machine.meter.enter(0)
  machine.run_to_end(program, quick_code.prepare(program), on_print, on_return)
}

// Returns a machine that's about to call main.
fn Machine.new(program: Program, arguments: [Int], limits: Limits) -> Machine<C, S> {
  main = program.routines[program.main]
  Machine {
    position: main.entry,
    max_steps: limits.steps,
    free_cells: limits.memory - main.registers.size - cells_per_call,
    registers: arguments + main.registers[arguments.size..],
    memory: [],
    meter: Meter.new(),
  }
}

// Why the machine can't go on as it is.
type Pause = ended(Ending) | narrow_cells | narrow_stamps

fn Machine.run_to_end(
  take self,
  program: Program,
  code: QuickCode,
  on_print: fn(Int),
  on_return: fn(Int, Measurement),
) -> Outcome {
  var machine = take self
  pause = machine.run_until_pause(program, code, on_print, on_return) catch problem {
    :ended(:stopped(program.lines[machine.position - 1], problem))
  }

  Machine { position, steps, max_steps, free_cells, registers, base, memory, meter } = take machine
  match pause {
    :ended(ending) => Outcome { steps, ending }
    :narrow_cells => {
      wider = word.widened(memory)
      Machine {
        position,
        steps,
        max_steps,
        free_cells,
        registers,
        base,
        memory: wider,
        meter,
      }.run_to_end(program, code, on_print, on_return)
    }
    :narrow_stamps => {
      wider = meter.widened()
      Machine {
        position,
        steps,
        max_steps,
        free_cells,
        registers,
        base,
        memory,
        meter: wider,
      }.run_to_end(program, code, on_print, on_return)
    }
  }
}

fn Machine.run_until_pause(
  edit self,
  program: Program,
  code: QuickCode,
  on_print: fn(Int),
  on_return: fn(Int, Measurement),
) -> Pause {
  var pass = Pass.new(), wait = min_wait, until_batch = wait
  loop {
    // The inner loop can overrun its allowance, so the last steps before the limit are taken here.
    allowance = min(@max_steps - @steps - program.code.size, until_batch)
    is_quick = allowance > 0 and code.ops[@position].kind is not :slow
    if is_quick {
      before = @steps
      is_spent = @run_quickly(program, code, allowance, on_return)
      until_batch = max(until_batch - (@steps - before), 1)
      if is_spent {
        paid_off = @run_batch(edit pass, program) >= min_useful_batch
        wait = if paid_off { max(wait / 16, min_wait) } else { min(wait * 2, max_wait) }
        until_batch = wait
        continue
      }
    }

    match @run_plainly(program.code, just_one: is_quick) {
      :resume_quickly => {}
      :allocate(target, count) => @allocate(target, count)
      :print(value) => on_print(value)
      :call(instruction) => @call(program, instruction)
      :leave(value) => {
        routine = program.owners[@position - 1]
        on_return(routine, @meter.leave(@steps))
        if @base == 0 { return :ended(:returned(value)) }
        @free_cells += program.routines[routine].registers.size + cells_per_call
        @resume(program, value)
      }
      :widen_cells => return :narrow_cells
      :free_a_stamp => if not @try_renumbering() { return :narrow_stamps }
    }
  }
}

// Renumbering the timestamps keeps them narrow, but visits them all. So it's only done while that's
// a small part of the run's work.
const steps_per_renumbered_stamp = 256

// Returns whether there's now a stamp for another call.
fn Machine.try_renumbering(edit self) -> Bool {
  total = @meter.renumbered + @memory.size + @meter.depth()
  if @meter.depth() >= S.most or total > @steps / steps_per_renumbered_stamp { return false }
  @meter.renumber()
  true
}

// The machine tries a batch every so many steps. It waits longer while they don't pay off, so code
// that has no use for them loses almost nothing.
const min_wait = 16
const max_wait = 1 << 16
const min_useful_batch = 128

// Returns the steps that it took, which are 0 unless the machine is in a suitable loop.
fn Machine.run_batch(edit self, edit pass: Pass, program: Program) -> Int {
  register_count = program.routines[program.owners[@position]].registers.size
  edit registers = @registers[@base..][..register_count]
  pass.describe(program.code, @position, registers, @memory) catch Irregular {} { return 0 }
  limit = (@max_steps - @steps) / pass.length
  steps = pass.length * batch.run(pass, limit, edit registers, edit @memory, edit @meter)
  @steps += steps
  steps
}

// What `run_plainly` leaves to its caller. The first four are instructions that it has counted. The
// next two have to be done before the next instruction can run.
type Request =
  | allocate(target: u32, count: Int)
  | print(Int)
  | call(Instruction)
  | leave(Int)
  | widen_cells
  | free_a_stamp
  | resume_quickly

// Runs instructions in their original form, up to the first that needs a request.
fn Machine.run_plainly(edit self, code: [Instruction], just_one: Bool) -> Request {
  edit registers = @registers[@base..]
  loop {
    instruction = code[@position]
    @position += 1
    if @steps >= @max_steps { fail Problem.out_of_steps }
    @steps += 1
    Instruction { opcode, a, b, c } = instruction
    match opcode {
      :move => registers[a] = registers[b]
      :add => registers[a] = registers[b] +% registers[c]
      :subtract => registers[a] = registers[b] -% registers[c]
      :multiply => registers[a] = registers[b] *% registers[c]
      :divide => registers[a] = quotient(registers[b], registers[c])
      :remainder => registers[a] = remainder(registers[b], registers[c])
      :bit_and => registers[a] = registers[b] & registers[c]
      :bit_or => registers[a] = registers[b] | registers[c]
      :bit_xor => registers[a] = registers[b] ^ registers[c]
      :shift_left => registers[a] = registers[b] <<% shift_count(registers[c])
      :shift_right => registers[a] = registers[b] >> shift_count(registers[c])
      :load => {
        cell = cell_at(registers[b], registers[c], @memory.size)
        @meter.read(cell)
        registers[a] = @memory[cell].value()
      }
      :store => {
        cell = cell_at(registers[b], registers[c], @memory.size)
        if not word.fits<C>(registers[a]) { break }
        @meter.write(cell)
        @memory[cell] = C.from_int(registers[a])
      }
      :jump => @position = a
      :if_equal => if registers[b] == registers[c] { @position = a }
      :if_unequal => if registers[b] != registers[c] { @position = a }
      :if_at_most => if registers[b] <= registers[c] { @position = a }
      :if_at_least => if registers[b] >= registers[c] { @position = a }
      :if_less => if registers[b] < registers[c] { @position = a }
      :if_greater => if registers[b] > registers[c] { @position = a }
      :allocate => return :allocate(a, registers[b])
      :print => return :print(registers[a])
      :call => if @meter.can_enter() { return :call(instruction) } else { break }
      :leave => return :leave(registers[a])
    }

    if just_one { return :resume_quickly }
  }

  // The instruction will be tried again.
  @position -= 1
  @steps -= 1
  if code[@position].opcode is :call { :free_a_stamp } else { :widen_cells }
}

fn Machine.allocate(edit self, target: u32, count: Int) {
  if count < 0 { fail Problem.negative_allocation(count) }
  if count > @free_cells { fail Problem.out_of_memory }
  if count > @max_steps - @steps { fail Problem.out_of_steps }
  @steps += count
  @add_cells(target, count)
}

fn Machine.add_cells(edit self, target: u32, count: Size) {
  @free_cells -= count
  @registers[@base + target] = @memory.size + 1
  @memory.grow_by(count, C.from_int(0))
  @meter.allocate(count)
}

fn Machine.call(edit self, program: Program, instruction: Instruction) {
  callee = program.routines[instruction.b]
  cells = callee.registers.size + cells_per_call
  if cells > @free_cells { fail Problem.out_of_stack }
  @free_cells -= cells
  called_at = @position - 1
  offset = program.routines[program.owners[called_at]].registers.size + 1
  @registers.grow_to(@base + offset + callee.registers.size, 0)
  set_up_registers(edit @registers[@base..], offset, program, instruction)
  @base += offset
  @registers[@base - 1] = called_at
  @position = callee.entry
  @meter.enter(@steps)
}

// The caller's registers come first, and the callee's begin at `offset`.
fn set_up_registers(edit registers: [Int], offset: Size, program: Program, call: Instruction) {
  callee = program.routines[call.b]
  registers[offset..][..callee.registers.size].copy_from(callee.registers)
  for i, source in program.arguments[call.c..][..callee.parameter_count] {
    registers[offset + i] = registers[source]
  }
}

fn Machine.resume(edit self, program: Program, value: Int) {
  called_at = @registers[@base - 1]
  @position = called_at + 1
  @base -= program.routines[program.owners[called_at]].registers.size + 1
  @registers[@base + program.code[called_at].a] = value
}

// Addresses begin at 1, so that a program can use 0 for the end of a linked list.
fn cell_at(base: Int, offset: Int, cell_count: Size) -> Int {
  address = base +% offset
  if not 1 <= address <= cell_count { fail Problem.bad_address(address) }
  address - 1
}

fn quotient(dividend: Int, divisor: Int) -> Int {
  if divisor == 0 { fail Problem.division_by_zero }
  if divisor == -1 { 0 -% dividend } else { dividend / divisor }
}

fn remainder(dividend: Int, divisor: Int) -> Int {
  if divisor == 0 { fail Problem.division_by_zero }
  if divisor == -1 { 0 } else { dividend % divisor }
}

fn shift_count(count: Int) -> Int {
  if not 0 <= count <= 63 { fail Problem.bad_shift(count) }
  count
}
