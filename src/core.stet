// What the instructions that stay within a call do, one at a time and on 64-bit cells. Only claims
// use this. The outer loop, the inner loop and the batches are each proved to take these steps.
import ./assembler { Instruction, Opcode, Operand }
import ./first_use { Use }
import ./machine { Problem }

// The part of a machine that those instructions see.
pub spec data Core {
  position: Int,
  steps: Int,
  registers: List<Int>,  // the innermost call's
  cells: List<Int>,
  records: List<List<Use>>,
}

pub spec fn get(registers: [Int], register: Int) -> Int { registers.get(register) else 0 }

pub spec fn value_of(registers: [Int], operand: Operand) -> Int {
  match operand {
    :register(register) => get(registers, register)
    :number(number) => number
  }
}

pub spec fn set(registers: [Int], register: Int, value: Int) -> [Int] {
  if 0 <= register < registers.size { registers.with_item_at(register, value) } else { registers }
}

// Returns none if the opcode isn't one that computes, or can't take these operands.
pub spec fn computed(opcode: Opcode, x: Int, y: Int) -> Int? {
  match opcode {
    :move => x
    :add => Int.wrap(x + y)
    :subtract => Int.wrap(x - y)
    :multiply => Int.wrap(x * y)
    :divide if y != 0 => Int.wrap(x / y)
    :remainder if y != 0 => x % y
    :bit_and => x & y
    :bit_or => x | y
    :bit_xor => x ^ y
    :shift_left if 0 <= y <= 63 => Int.wrap(x << y)
    :shift_right if 0 <= y <= 63 => x >> y
    else => none
  }
}

// Returns none if the opcode isn't one that may jump.
pub spec fn jumps(opcode: Opcode, x: Int, y: Int) -> Bool? {
  match opcode {
    :jump => true
    :if_equal => x == y
    :if_unequal => x != y
    :if_at_most => x <= y
    :if_at_least => x >= y
    :if_less => x < y
    :if_greater => x > y
    else => none
  }
}

// Addresses begin at 1.
pub spec fn cell_at(x: Int, y: Int) -> Int { Int.wrap(x + y) - 1 }

// Returns none for a fault, and for an instruction that allocates, calls, returns or prints.
pub spec fn step(code: [Instruction], core: Core) -> Core? {
  opaque
  Instruction { opcode, a, b, c, stored, .. } = try code.get(core.position)
  (x, y) = (value_of(core.registers, b), value_of(core.registers, c))
  next = Core { ..core, position: core.position + 1, steps: core.steps + 1 }
  cell = cell_at(x, y)
  if computed(opcode, x, y) is some(value) {
    Core { ..next, registers: set(core.registers, a, value) }
  } else if jumps(opcode, x, y) is some(is_taken) {
    if is_taken { Core { ..next, position: a } } else { next }
  } else if opcode is :load and 0 <= cell < core.cells.size {
    Core {
      ..next,
      registers: set(core.registers, a, core.cells[cell]),
      records: first_use.noted(core.records, :loaded, cell),
    }
  } else if opcode is :store and 0 <= cell < core.cells.size {
    Core {
      ..next,
      cells: core.cells.with_item_at(cell, value_of(core.registers, stored)),
      records: first_use.noted(core.records, :stored, cell),
    }
  } else {
    none
  }
}

// What's wrong with one of those instructions that `step` can't take.
pub spec fn fault(instruction: Instruction, registers: [Int]) -> Problem? {
  (x, y) = (value_of(registers, instruction.b), value_of(registers, instruction.c))
  match instruction.opcode {
    :divide | :remainder => :division_by_zero
    :shift_left | :shift_right => :bad_shift(Int.wrap(y))
    :load | :store => :bad_address(Int.wrap(x + y))
    else => none
  }
}

pub spec fn after(code: [Instruction], core: Core, steps: Int) -> Core? {
  opaque

  claim if steps >= 0 and result is some(later) { later.steps == core.steps + steps }

  if steps <= 0 { core } else { step(code, try after(code, core, steps - 1)) }
}

// Whether taking one instruction at a time leads from one core to the other, and so to its step
// count.
pub spec fn reaches(code: [Instruction], from: Core, to: Core) -> Bool {
  opaque

  claim if result { to.steps >= from.steps }

  to.steps >= from.steps and after(code, from, to.steps - from.steps) == to
}

pub proof fn reaches_itself(code: [Instruction], core: Core) { claim reaches(code, core, core) }

pub proof fn reaches_next(code: [Instruction], from: Core, middle: Core) {
  require reaches(code, from, middle)
  claim if step(code, middle) is some(to) { reaches(code, from, to) }
}

// Returns the core that's one step before `to`.
pub spec fn last_before(code: [Instruction], from: Core, to: Core) -> Core {
  opaque

  require reaches(code, from, to)
  claim if to.steps == from.steps {
    to == from
  } else {
    result.steps == to.steps - 1 and reaches(code, from, result) and step(code, result) == to
  }

  proof unfold reaches(code, from, to)
  proof unfold after(code, from, to.steps - from.steps)

  after(code, from, to.steps - from.steps - 1) else from
}

pub proof fn after_joins(code: [Instruction], from: Core, middle: Core, first: Int, second: Int) {
  require first >= 0, second >= 0, after(code, from, first) == middle
  decreases second
  claim after(code, from, first + second) == after(code, middle, second)

  if second > 0 { after_joins(code, from, middle, first, second - 1) }
}

// A run that a fast loop carries along, in proofs only, to show that it's taking these steps.
pub spec type Trail {
  pub readonly code: List<Instruction>,
  pub readonly from: Core,
  pub readonly to: Core,
}
  claim reaches(@code, @from, @to)

pub spec fn Trail.new(code: [Instruction], from: Core) -> Trail {
  proof reaches_itself(code, from)

  Trail { code, from, to: from }
}

pub spec fn Trail.next(self) -> Trail {
  opaque

  claim result.code == @code and result.from == @from
  claim if step(@code, @to) is some(to) { result.to == to }

  proof reaches_next(@code, @from, @to)

  Trail { ..self, to: step(@code, @to) else @to }
}
