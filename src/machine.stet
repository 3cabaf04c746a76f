// The invented machine. It runs a program, and tells the meter of each call and each memory access.
import ./assembler { Instruction, Program }
import ./meter { Measurement, Meter }

// An open call takes up this many cells besides its registers, for the records that are kept of it.
const cells_per_call = 8

pub type Cells = Int where 1 <= it <= 1 << 40
pub type Steps = Int where it >= 1

pub const default_memory = 1 << 26

pub data Limits { memory: Cells = default_memory, steps: Steps = Int.max_value() }

pub type Problem =
  | division_by_zero
  | bad_shift(Int)
  | bad_address(Int)
  | negative_allocation(Int)
  | out_of_memory
  | out_of_stack
  | out_of_steps

pub type Ending = returned(Int) | stopped(line: Int, problem: Problem)

pub data Outcome { steps: Int, ending: Ending }

// Where a caller goes on when its callee returns.
type Resume { routine: Int, position: Int, base: Int, target: u32 }

type Machine {
  routine: Int,
  position: Int,  // the next instruction
  steps: Int = 0,
  max_steps: Int,
  free_cells: Int,

  // The open calls' registers lie end to end, and the innermost call's begin at `base`.
  registers: List<Int>,
  base: Int = 0,
  callers: List<Resume> = [],
  memory: List<Int> = [],
  meter: Meter = Meter.new(),
}

// Runs main with the given arguments. Each instruction is one step, and an allocation takes one
// more for each cell. `on_return` gets the routine and the measurement of each call that finishes.
pub fn run(
  program: Program,
  arguments: [Int],
  limits: Limits,
  on_print: fn(Int),
  on_return: fn(Int, Measurement),
) -> Outcome {
  require arguments.size == program.routines[program.main].parameter_count

  main = program.routines[program.main]
  var machine = Machine {
    routine: program.main,
    position: main.entry,
    max_steps: limits.steps,
    free_cells: limits.memory - main.registers.size - cells_per_call,
    registers: arguments + main.registers[arguments.size..],
  }

  if machine.free_cells < 0 {
    return Outcome { steps: 0, ending: :stopped(main.line, :out_of_stack) }
  }

  value = machine.run_to_end(program, on_print, on_return) catch problem {
    line = program.lines[machine.position - 1]
    return Outcome { steps: machine.steps, ending: :stopped(line, problem) }
  }

  Outcome { steps: machine.steps, ending: :returned(value) }
}

fn Machine.run_to_end(
  edit self,
  program: Program,
  on_print: fn(Int),
  on_return: fn(Int, Measurement),
) -> Int {
  @meter.enter(@steps)
  loop {
    match @run_within_call(program.code) {
      :allocate(target, count) => @allocate(target, count)
      :print(value) => on_print(value)
      :call(instruction) => @call(program, instruction)
      :leave(value) => {
        on_return(@routine, @meter.leave(@steps))
        caller = @callers.pop() else return value
        @resume(caller, value)
      }
    }
  }
}

// An instruction that the inner loop has counted, but leaves for its caller to carry out.
type Request = allocate(target: u32, count: Int) | print(Int) | call(Instruction) | leave(Int)

// This is the inner loop. It stays in one call, so it only has to find that call's registers once.
inline fn Machine.run_within_call(edit self, code: [Instruction]) -> Request {
  edit registers = @registers[@base..]
  loop {
    instruction = code[@position]
    @position += 1
    if @steps >= @max_steps { fail Problem.out_of_steps }
    @steps += 1
    Instruction { opcode, a, b, c } = instruction
    match opcode {
      :move => registers[a] = registers[b]
      :add => registers[a] = registers[b] +% registers[c]
      :subtract => registers[a] = registers[b] -% registers[c]
      :multiply => registers[a] = registers[b] *% registers[c]
      :divide => registers[a] = quotient(registers[b], registers[c])
      :remainder => registers[a] = remainder(registers[b], registers[c])
      :bit_and => registers[a] = registers[b] & registers[c]
      :bit_or => registers[a] = registers[b] | registers[c]
      :bit_xor => registers[a] = registers[b] ^ registers[c]
      :shift_left => registers[a] = registers[b] <<% shift_count(registers[c])
      :shift_right => registers[a] = registers[b] >> shift_count(registers[c])
      :load => {
        cell = cell_at(registers[b], registers[c], @memory.size)
        @meter.read(cell)
        registers[a] = @memory[cell]
      }
      :store => {
        cell = cell_at(registers[b], registers[c], @memory.size)
        @meter.write(cell)
        @memory[cell] = registers[a]
      }
      :jump => @position = a
      :if_equal => if registers[b] == registers[c] { @position = a }
      :if_unequal => if registers[b] != registers[c] { @position = a }
      :if_at_most => if registers[b] <= registers[c] { @position = a }
      :if_at_least => if registers[b] >= registers[c] { @position = a }
      :if_less => if registers[b] < registers[c] { @position = a }
      :if_greater => if registers[b] > registers[c] { @position = a }
      :allocate => return :allocate(a, registers[b])
      :print => return :print(registers[a])
      :call => return :call(instruction)
      :leave => return :leave(registers[a])
    }
  }
}

fn Machine.allocate(edit self, target: u32, count: Int) {
  if count < 0 { fail Problem.negative_allocation(count) }
  if count > @free_cells { fail Problem.out_of_memory }
  if count > @max_steps - @steps { fail Problem.out_of_steps }
  @free_cells -= count
  @steps += count
  @registers[@base + target] = @memory.size + 1
  @memory.grow_by(count, 0)
  @meter.allocate(count)
}

fn Machine.call(edit self, program: Program, instruction: Instruction) {
  callee = program.routines[instruction.b]
  cells = callee.registers.size + cells_per_call
  if cells > @free_cells { fail Problem.out_of_stack }
  @free_cells -= cells
  @callers.push(Resume {
    routine: @routine,
    position: @position,
    base: @base,
    target: instruction.a,
  })

  callee_base = @registers.size
  @registers.extend(callee.registers)
  for i, source in program.arguments[instruction.c..][..callee.parameter_count] {
    @registers[callee_base + i] = @registers[@base + source]
  }

  @routine = instruction.b
  @position = callee.entry
  @base = callee_base
  @meter.enter(@steps)
}

fn Machine.resume(edit self, caller: Resume, value: Int) {
  @free_cells += @registers.size - @base + cells_per_call
  @registers.truncate(@base)
  @routine = caller.routine
  @position = caller.position
  @base = caller.base
  @registers[@base + caller.target] = value
}

// Addresses begin at 1, so that a program can use 0 for the end of a linked list.
fn cell_at(base: Int, offset: Int, cell_count: Size) -> Int {
  address = base +% offset
  if not 1 <= address <= cell_count { fail Problem.bad_address(address) }
  address - 1
}

fn quotient(dividend: Int, divisor: Int) -> Int {
  if divisor == 0 { fail Problem.division_by_zero }
  if divisor == -1 { 0 -% dividend } else { dividend / divisor }
}

fn remainder(dividend: Int, divisor: Int) -> Int {
  if divisor == 0 { fail Problem.division_by_zero }
  if divisor == -1 { 0 } else { dividend % divisor }
}

fn shift_count(count: Int) -> Int {
  if not 0 <= count <= 63 { fail Problem.bad_shift(count) }
  count
}
