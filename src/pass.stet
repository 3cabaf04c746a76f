// Describes one pass around a loop, in terms that also hold for the passes after it, for as long as
// they take the same branches. It changes nothing in the machine.
//
// It follows the pass twice. The first time shows how much each register changes. The second time
// assumes that every pass changes them by that much, and checks that this agrees with itself.
part pass_meaning, proofs/pass

import ./assembler { Instruction, Opcode, Operand }
import ./core { Core }
import ./first_use { Use }
import ./line { Line }
import ./word { Word }

const max_length = 48

// What a register holds in each pass: a line, or what's in a line of cells, beginning with `first`.
pub type Value = line(Line) | loaded(cells: Line, first: Int)

pub type Relation = equal | unequal | at_most | less

// What has to hold for a pass to go the same way as the first.
pub data Test { left: Value, relation: Relation, right: Value }

pub data Store { cells: Line, value: Value, earlier_loads: Size }

type Register {
  step: Int = 0,
  value: Value,
  is_set: Bool = false,
  is_carried: Bool = false,  // whether it's read before it's set
}

// One of these is used over and over, to keep its lists.
pub type Pass {
  pub readonly length: Size = 0,  // in steps
  pub readonly loads: List<Line> = [],
  pub readonly stores: List<Store> = [],
  pub readonly tests: List<Test> = [],
  registers: List<Register> = [],
}

// The code doesn't come back soon, or does something that lines can't describe.
pub type Irregular {}

pub fn Pass.new() -> Pass { Pass {} }

pub fn Pass.describe<C: Word>(
  edit self,
  code: [Instruction],
  start: Size,
  registers: [Int],
  memory: [C],
) {
  claim if succeeds {
    @is_consistent()
      and @length > 0
      and @register_count() == registers.size
      and @describes(code, start, registers, word.values(memory))
  }

  @registers.clear()
  for value in registers { @registers.push(fresh(value, 0)) }

  @follow(code, start, proof_only(registers), memory)
  for i, value in registers {
    @registers[i] = fresh(value, @registers[i].value.first() -% value)
  }

  @follow(code, start, proof_only(registers), memory)
  spec followed = self
  @check_carried(registers)
  proof predicts_with_more_tests(
    followed,
    self,
    code,
    Path { start, position: start, length: @length },
    registers,
    word.values(memory),
  )
}

inline fn fresh(start: Int, step: Int) -> Register {
  Register { step, value: :line(Line { start, step }) }
}

// Checks that what's carried into the next pass has changed by as much as was assumed.
fn Pass.check_carried(edit self, registers: [Int]) {
  proved require @is_consistent() and registers.size == @registers.size
  claim (old @tests).is_prefix_of(@tests)
  claim if succeeds {
    @is_consistent() and every i in 0..@registers.size { @carries(registers, i) }
  }

  for i, register in @registers {
    if not register.is_carried { continue }
    assumed = Line { start: registers[i], step: register.step }.after(1)
    match register.value {
      :line(line) => if line != assumed { fail Irregular {} }

      // This is a linked list's pointer, if the guess is right that its nodes are evenly spaced.
      :loaded(_, _) =>
        @tests.push(Test { left: register.value, relation: :equal, right: :line(assumed) })
    }
  }
}

pub fn Pass.moves_through_memory(self) -> Bool {
  @loads.any(cells => cells.step != 0) or @stores.any(store => store.cells.step != 0)
}

// Such a store changes neither the cell nor its timestamp, since the pass has just read it.
pub fn Store.puts_back(self) -> Bool { @value is :loaded(cells, _) and cells == @cells }

// Gives the registers the values that they have at the end of a pass, counting from 0.
pub fn Pass.set_registers<C: Word>(self, edit registers: [Int], pass: Int, memory: [C]) {
  proved require @is_consistent() and @is_inside(memory.size, pass + 1) and pass >= 0
  proved require registers.size == @register_count()
  claim @are_set(pass + 1, word.values(memory), old registers, registers)

  for i, register in @registers {
    if register.is_set { registers[i] = register.value.at(pass, memory) }
  }
}

pub inline fn Value.at<C: Word>(self, pass: Int, memory: [C]) -> Int {
  proved require pass >= 0 and @is_inside(memory.size, pass + 1)
  claim result == @in_pass(pass, word.values(memory))

  match self {
    :line(line) => line.at(pass)
    :loaded(cells, _) => memory[cells.at(pass)].value()
  }
}

fn Value.first(self) -> Int {
  match self {
    :line(line) => line.start
    :loaded(_, first) => first
  }
}

pub inline fn Relation.holds(self, left: Int, right: Int) -> Bool {
  match self {
    :equal => left == right
    :unequal => left != right
    :at_most => left <= right
    :less => left < right
  }
}

// Loads don't see the pass's own stores, so the caller has to rule out any that would.
fn Pass.follow<C: Word>(
  edit self,
  code: [Instruction],
  start: Size,
  starts: ProofOnly<[Int]>,
  memory: [C],
) {
  spec cells = word.values(memory)
  proved require @starts_from(starts) and every register in @registers { not register.is_set }
  claim if succeeds {
    @starts_from(starts)
      and @is_consistent()
      and @length > 0
      and @predicts(code, Path { start, position: start, length: @length }, starts, cells)
  }

  @loads.clear()
  @stores.clear()
  @tests.clear()
  var position = start
  for length in 0..max_length {
    // In every pass that meets its conditions, the instructions so far do what the description
    // says.
    spec path = Path { start, position, length }

    invariant @starts_from(starts) and @is_consistent() and @predicts(code, path, starts, cells)

    spec before = self
    instruction = code[position]
    jumps = @run(instruction, memory)
    proof one_more_instruction(before, self, code, path, jumps, starts, cells)
    position = if jumps { instruction.a } else { position + 1 }
    if position == start {
      spec whole = self
      @length = length + 1
      proof predicts_with_more_tests(
        whole,
        self,
        code,
        Path { start, position, length: @length },
        starts,
        cells,
      )
      return
    }
  }

  fail Irregular {}
}

// Returns whether the instruction jumps.
inline fn Pass.run<C: Word>(edit self, instruction: Instruction, memory: [C]) -> Bool {
  claim if succeeds {
    @has_followed(old self, instruction, result, word.values(memory))
  }

  Instruction { opcode, a, b, c, stored, .. } = instruction
  match opcode {
    :move => @set(a, @get(b))
    :add | :subtract | :multiply | :shift_left =>
      @set(a, :line(compute(opcode, @line_in(b), @line_in(c))))
    :load => {
      cells = @cells_at(b, c)
      first = (memory.get(cells.start) else fail Irregular {}).value()
      @loads.push(cells)
      @set(a, if cells.step == 0 { :line(Line { start: first }) } else { :loaded(cells, first) })
    }
    :store => {
      store = Store { cells: @cells_at(b, c), value: @get(stored), earlier_loads: @loads.size }
      @stores.push(store)
    }
    :jump => return true
    :if_equal => return @branch(b, :equal, c)
    :if_unequal => return @branch(b, :unequal, c)
    :if_at_most => return @branch(b, :at_most, c)
    :if_at_least => return @branch(c, :at_most, b)
    :if_less => return @branch(b, :less, c)
    :if_greater => return @branch(c, :less, b)
    :divide | :remainder | :bit_and | :bit_or | :bit_xor | :shift_right => fail Irregular {}
    :allocate | :call | :leave | :print => fail Irregular {}
  }

  false
}

inline fn Pass.get(edit self, operand: Operand) -> Value {
  match operand {
    :register(register) => {
      edit known = @registers[register]
      known.is_carried |= not known.is_set
      known.value
    }
    :number(number) => :line(Line { start: number })
  }
}

inline fn Pass.set(edit self, register: u32, value: Value) {
  edit known = @registers[register]
  known.value = value
  known.is_set = true
}

inline fn Pass.line_in(edit self, operand: Operand) -> Line {
  :line(line) = @get(operand) else fail Irregular {}
  line
}

inline fn Pass.cells_at(edit self, base: Operand, offset: Operand) -> Line {
  cells_of(@line_in(base), @line_in(offset))
}

inline fn cells_of(bases: Line, offsets: Line) -> Line {
  claim every pass: Int {
    is_cell_at(result, pass, bases.wrapped(pass), offsets.wrapped(pass))
  }

  Line { start: bases.start +% offsets.start -% 1, step: bases.step +% offsets.step }
}

inline fn Pass.branch(edit self, b: Operand, relation: Relation, c: Operand) -> Bool {
  (left, right) = (@get(b), @get(c))
  jumps = relation.holds(left.first(), right.first())
  @tests.push(
    if jumps {
      Test { left, relation, right }
    } else {
      Test { left: right, relation: negated_and_swapped(relation), right: left }
    }
  )

  jumps
}

table negated_and_swapped(relation: Relation) -> Relation {
  :equal   => :unequal
  :unequal => :equal
  :at_most => :less
  :less    => :at_most
}

// These are exact even where the machine's arithmetic wraps.
inline fn compute(opcode: Opcode, x: Line, y: Line) -> Line {
  claim if succeeds {
    every pass: Int {
      core.computed(opcode, x.wrapped(pass), y.wrapped(pass)) == result.wrapped(pass)
    }
  }

  match opcode {
    :add => Line { start: x.start +% y.start, step: x.step +% y.step }
    :subtract => Line { start: x.start -% y.start, step: x.step -% y.step }
    :multiply if x.step == 0 or y.step == 0 => Line {
      start: x.start *% y.start,
      step: x.step *% y.start +% y.step *% x.start,
    }
    :shift_left if y.step == 0 and 0 <= y.start <= 63 => Line {
      start: x.start <<% y.start,
      step: x.step <<% y.start,
    }
    else => fail Irregular {}
  }
}
