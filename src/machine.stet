// The invented machine. It runs a program, and tells the meter of each call and each memory access.
import ./assembler { Program }
import ./meter { Measurement, Meter }

// An open call takes up this many cells besides its registers, for the records that are kept of it.
const cells_per_call = 8

pub type Cells = Int where 1 <= it <= 1 << 40
pub type Steps = Int where it >= 1

pub const default_memory = 1 << 26

pub data Limits { memory: Cells = default_memory, steps: Steps = Int.max_value() }

pub type Problem =
  | division_by_zero
  | bad_shift(Int)
  | bad_address(Int)
  | negative_allocation(Int)
  | out_of_memory
  | out_of_stack
  | out_of_steps

pub type Ending = returned(Int) | stopped(line: Int, problem: Problem)

pub data Outcome { steps: Int, ending: Ending }

// Where a caller goes on when its callee returns.
type Resume { routine: Int, position: Int, base: Int, target: Int }

// Runs main with the given arguments. Each instruction is one step, and an allocation takes one
// more for each cell. `on_return` gets the routine and the measurement of each call that finishes.
pub fn run(
  program: Program,
  arguments: [Int],
  limits: Limits,
  on_print: fn(Int),
  on_return: fn(Int, Measurement),
) -> Outcome {
  require arguments.size == program.routines[program.main].parameter_count

  main = program.routines[program.main]

  // The open calls' registers lie end to end, and the innermost call's begin at `base`.
  var registers = arguments + main.registers[arguments.size..], base = 0
  var memory = List<Int>(), callers = List<Resume>(), meter = Meter.new()
  var free_cells = limits.memory - registers.size - cells_per_call
  var routine = program.main, position = main.entry, steps = 0
  if free_cells < 0 {
    return Outcome { steps, ending: :stopped(main.line, :out_of_stack) }
  }

  meter.enter(steps)
  {
    loop {
      instruction = program.code[position]
      position += 1
      if steps >= limits.steps { fail Problem.out_of_steps }
      steps += 1
      a = base + instruction.a
      b = base + instruction.b
      c = base + instruction.c
      match instruction.opcode {
        :move => registers[a] = registers[b]
        :add => registers[a] = registers[b] +% registers[c]
        :subtract => registers[a] = registers[b] -% registers[c]
        :multiply => registers[a] = registers[b] *% registers[c]
        :divide => registers[a] = quotient(registers[b], registers[c])
        :remainder => registers[a] = remainder(registers[b], registers[c])
        :bit_and => registers[a] = registers[b] & registers[c]
        :bit_or => registers[a] = registers[b] | registers[c]
        :bit_xor => registers[a] = registers[b] ^ registers[c]
        :shift_left => registers[a] = registers[b] <<% shift_count(registers[c])
        :shift_right => registers[a] = registers[b] >> shift_count(registers[c])
        :load => {
          cell = cell_at(registers[b], registers[c], memory.size)
          meter.read(cell)
          registers[a] = memory[cell]
        }
        :store => {
          cell = cell_at(registers[b], registers[c], memory.size)
          meter.write(cell)
          memory[cell] = registers[a]
        }
        :allocate => {
          count = registers[b]
          if count < 0 { fail Problem.negative_allocation(count) }
          if count > free_cells { fail Problem.out_of_memory }
          if count > limits.steps - steps { fail Problem.out_of_steps }
          free_cells -= count
          steps += count
          registers[a] = memory.size + 1
          memory.grow_by(count, 0)
          meter.allocate(count)
        }
        :jump => position = instruction.a
        :if_equal => if registers[b] == registers[c] { position = instruction.a }
        :if_unequal => if registers[b] != registers[c] { position = instruction.a }
        :if_at_most => if registers[b] <= registers[c] { position = instruction.a }
        :if_at_least => if registers[b] >= registers[c] { position = instruction.a }
        :if_less => if registers[b] < registers[c] { position = instruction.a }
        :if_greater => if registers[b] > registers[c] { position = instruction.a }
        :call => {
          callee = program.routines[instruction.b]
          free_cells -= callee.registers.size + cells_per_call
          if free_cells < 0 { fail Problem.out_of_stack }
          callers.push(Resume { routine, position, base, target: a })
          callee_base = registers.size
          registers.extend(callee.registers)
          for i in 0..callee.parameter_count {
            registers[callee_base + i] = registers[base + program.arguments[instruction.c + i]]
          }

          routine = instruction.b
          base = callee_base
          position = callee.entry
          meter.enter(steps)
        }
        :leave => {
          value = registers[a]
          on_return(routine, meter.leave(steps))
          caller = callers.pop() else return Outcome { steps, ending: :returned(value) }
          free_cells += registers.size - base + cells_per_call
          registers.truncate(base)
          registers[caller.target] = value
          routine = caller.routine
          base = caller.base
          position = caller.position
        }
        :print => on_print(registers[a])
      }
    }
  } catch problem {
    Outcome { steps, ending: :stopped(program.lines[position - 1], problem) }
  }
}

// Addresses begin at 1, so that a program can use 0 for the end of a linked list.
fn cell_at(base: Int, offset: Int, cell_count: Size) -> Int {
  address = base +% offset
  if not 1 <= address <= cell_count { fail Problem.bad_address(address) }
  address - 1
}

fn quotient(dividend: Int, divisor: Int) -> Int {
  if divisor == 0 { fail Problem.division_by_zero }
  if divisor == -1 { 0 -% dividend } else { dividend / divisor }
}

fn remainder(dividend: Int, divisor: Int) -> Int {
  if divisor == 0 { fail Problem.division_by_zero }
  if divisor == -1 { 0 } else { dividend % divisor }
}

fn shift_count(count: Int) -> Int {
  if not 0 <= count <= 63 { fail Problem.bad_shift(count) }
  count
}
