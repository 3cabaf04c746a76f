// Shows that a description is right: running the instructions does what it says, first for one pass
// and then for any number.
part of pass

// What a register that's read before it's set is assumed to hold when a pass begins.
spec fn Pass.assumed(self, starts: [Int], register: Int, pass: Int) -> Int {
  require 0 <= register < @registers.size

  Int.wrap(core.get(starts, register) + @registers[register].step * pass)
}

spec fn Pass.has_assumed_registers(self, starts: [Int], pass: Int, registers: [Int]) -> Bool {
  registers.size == @registers.size and every i in 0..registers.size {
    not @registers[i].is_carried or registers[i] == @assumed(starts, i, pass)
  }
}

// The registers that haven't been set hold what's assumed.
spec fn Pass.starts_from(self, starts: [Int]) -> Bool {
  starts.size == @registers.size and every i, register in @registers {
    register.is_set
      or (register.value is :line(line) and line.start == starts[i] and line.step == register.step)
  }
}

// All that the description so far relies on, for one pass that begins with the core `from`.
spec fn Pass.suits(self, starts: [Int], memory: [Int], pass: Int, from: Core) -> Bool {
  opaque
  @has_assumed_registers(starts, pass, from.registers)
    and from.cells.size == memory.size
    and memory.size <= 1 << 56
    and (every test in @tests {
      test.relation.is_true_of(test.left.in_pass(pass, memory), test.right.in_pass(pass, memory))
    })
    and (every j, cells in @loads {
      0 <= cells.exact(pass) < memory.size
        and from.cells[cells.exact(pass)] == memory[cells.exact(pass)]
        and every store in @stores {
          j < store.earlier_loads or not store.changes(cells.exact(pass), pass)
        }
    })
    and every j, other in @stores {
      0 <= other.cells.exact(pass) < memory.size
        and every i, store in @stores { i == j or not store.changes(other.cells.exact(pass), pass) }
    }
}

spec fn Store.changes(self, cell: Int, pass: Int) -> Bool {
  not @puts_back() and @cells.exact(pass) == cell
}

// These three say what the description so far makes of that one pass.
spec fn Pass.sets_once(self, memory: [Int], pass: Int, before: [Int], after: [Int]) -> Bool {
  before.size == @registers.size and after.size == before.size and every i in 0..after.size {
    after[i]
      == if @registers[i].is_set { @registers[i].value.in_pass(pass, memory) } else { before[i] }
  }
}

spec fn store_once(stores: [Store], memory: [Int], pass: Int, before: [Int], after: [Int]) -> Bool {
  after.size == before.size
    and (every store in stores {
      store.puts_back() or after.get(store.cells.exact(pass)) == store.value.in_pass(pass, memory)
    })
    and every cell in 0..after.size {
      (any store in stores { store.changes(cell, pass) }) or after[cell] == before[cell]
    }
}

spec fn note_once(
  loads: [Line],
  stores: [Store],
  pass: Int,
  before: [[Use]],
  after: [[Use]],
) -> Bool {
  first_use.have_same_shape(after, before) and every call in 0..after.size {
    every cell in 0..after[call].size {
      after[call][cell] == first_use.first_of(before[call][cell], use_in(loads, stores, pass, cell))
    }
  }
}

spec fn use_in(loads: [Line], stores: [Store], pass: Int, cell: Int) -> Use {
  if any cells in loads { cells.exact(pass) == cell } {
    :loaded
  } else if any store in stores { store.changes(cell, pass) } {
    :stored
  } else {
    :unused
  }
}

spec fn Pass.runs_once(self, memory: [Int], pass: Int, from: Core, to: Core) -> Bool {
  opaque
  @sets_once(memory, pass, from.registers, to.registers)
    and store_once(@stores, memory, pass, from.cells, to.cells)
    and note_once(@loads, @stores, pass, from.records, to.records)
}

// The instructions that have been followed: `length` of them, from `start` up to `position`.
spec data Path { start: Int, position: Int, length: Int }

spec fn Pass.predicts_one(
  self,
  code: [Instruction],
  path: Path,
  starts: [Int],
  memory: [Int],
  pass: Int,
  from: Core,
) -> Bool {
  if from.position == path.start and @suits(starts, memory, pass, from) {
    core.after(code, from, path.length) is some(to)
      and to.position == path.position
      and @runs_once(memory, pass, from, to)
  }
}

spec fn Pass.predicts(self, code: [Instruction], path: Path, starts: [Int], memory: [Int]) -> Bool {
  opaque
  every pass: Int {
    every from: Core { @predicts_one(code, path, starts, memory, pass, from) }
  }
}

// The registers that a pass carries end up as the next one assumes, if its tests hold.
spec fn Pass.carries(self, starts: [Int], i: Int) -> Bool {
  require 0 <= i < @registers.size

  not @registers[i].is_carried or match @registers[i].value {
    :line(line) => @is_next_line(starts, i, line)
    :loaded(_, _) => any test in @tests {
      test.left == @registers[i].value
        and test.relation is :equal
        and test.right is :line(line)
        and @is_next_line(starts, i, line)
    }
  }
}

spec fn Pass.is_next_line(self, starts: [Int], i: Int, line: Line) -> Bool {
  require 0 <= i < @registers.size

  line.start == @assumed(starts, i, 1) and line.step == @registers[i].step
}

// How following one instruction changes a description.
spec fn Pass.has_followed(
  self,
  before: Pass,
  instruction: Instruction,
  jumps: Bool,
  memory: [Int],
) -> Bool {
  opaque
  match instruction.opcode {
    :move | :add | :subtract | :multiply | :shift_left =>
      not jumps and @has_computed(before, instruction, memory)
    :load => not jumps and @has_loaded(before, instruction, memory)
    :store => not jumps and @has_stored(before, instruction, memory)
    :jump => jumps and self == before
    else => @has_branched(before, instruction, jumps)
  }
}

spec fn Pass.keeps_registers(self, before: Pass, except: Int) -> Bool {
  @registers.size == before.registers.size and every i, register in @registers {
    register.step == before.registers[i].step
      and (register.is_carried or not before.registers[i].is_carried)
      and if i == except {
        register.is_set
      } else {
        register.value == before.registers[i].value
          and register.is_set == before.registers[i].is_set
      }
  }
}

spec fn Pass.has_read(self, before: Pass, operand: Operand) -> Bool {
  :register(register) = operand else return true
  0 <= register < @registers.size
    and register < before.registers.size
    and (before.registers[register].is_set or @registers[register].is_carried)
}

spec fn Pass.value_of(self, operand: Operand) -> Value {
  match operand {
    :register(register) => @registers.get(register)?.value else :line(Line { start: 0 })
    :number(number) => :line(Line { start: number })
  }
}

spec fn Pass.held(self, operand: Operand, pass: Int, memory: [Int]) -> Int {
  @value_of(operand).in_pass(pass, memory)
}

spec fn Pass.has_computed(self, before: Pass, instruction: Instruction, memory: [Int]) -> Bool {
  Instruction { opcode, a, b, c, .. } = instruction
  @keeps_registers(before, a)
    and a < @registers.size
    and @loads == before.loads
    and @stores == before.stores
    and @tests == before.tests
    and @has_read(before, b)
    and (opcode is :move or @has_read(before, c))
    and (@registers[a].value is :line(_) or @registers[a].value == before.value_of(b))
    and every pass: Int {
      core.computed(opcode, before.held(b, pass, memory), before.held(c, pass, memory))
        == @held(:register(a), pass, memory)
    }
}

spec fn Pass.has_addressed(
  self,
  before: Pass,
  instruction: Instruction,
  cells: Line,
  memory: [Int],
) -> Bool {
  @has_read(before, instruction.b) and @has_read(before, instruction.c) and every pass: Int {
    is_cell_at(
      cells,
      pass,
      before.held(instruction.b, pass, memory),
      before.held(instruction.c, pass, memory),
    )
  }
}

spec fn is_cell_at(cells: Line, pass: Int, x: Int, y: Int) -> Bool {
  if 0 <= cells.exact(pass) <= 1 << 56 { cells.exact(pass) == core.cell_at(x, y) }
}

spec fn Pass.has_loaded(self, before: Pass, instruction: Instruction, memory: [Int]) -> Bool {
  cells = @loads.last() else return false
  @keeps_registers(before, instruction.a)
    and instruction.a < @registers.size
    and @loads == before.loads + [cells]
    and @stores == before.stores
    and @tests == before.tests
    and @has_addressed(before, instruction, cells, memory)
    and match @registers[instruction.a].value {
      :line(line) => cells.step == 0 and line.step == 0 and memory.get(cells.start) == line.start
      :loaded(sources, _) => sources == cells
    }
}

spec fn Pass.has_stored(self, before: Pass, instruction: Instruction, memory: [Int]) -> Bool {
  store = @stores.last() else return false
  @keeps_registers(before, -1)
    and @has_read(before, instruction.stored)
    and @loads == before.loads
    and @stores == before.stores + [store]
    and @tests == before.tests
    and @has_addressed(before, instruction, store.cells, memory)
    and store.value == before.value_of(instruction.stored)
    and store.earlier_loads == @loads.size
}

spec fn Pass.has_branched(self, before: Pass, instruction: Instruction, jumps: Bool) -> Bool {
  test = @tests.last() else return false
  Instruction { opcode, b, c, .. } = instruction
  @keeps_registers(before, -1)
    and @has_read(before, b)
    and @has_read(before, c)
    and @loads == before.loads
    and @stores == before.stores
    and @tests == before.tests + [test]
    and test.relation.is_true_of(test.left.first(), test.right.first())
    and ((test.left == before.value_of(b)
        and test.right == before.value_of(c)
        and decides(test.relation, opcode, jumps, false))
      or (test.left == before.value_of(c)
        and test.right == before.value_of(b)
        and decides(test.relation, opcode, jumps, true)))
}

// Whether a relation between a branch's operands says which way it goes.
spec fn decides(relation: Relation, opcode: Opcode, jumps: Bool, is_swapped: Bool) -> Bool {
  match relation {
    :equal => if jumps { opcode is :if_equal } else { opcode is :if_unequal }
    :unequal => if jumps { opcode is :if_unequal } else { opcode is :if_equal }
    :at_most => (opcode, jumps, is_swapped) is (:if_at_most, true, false)
      | (:if_at_least, true, true)
      | (:if_less, false, true)
      | (:if_greater, false, false)
    :less => (opcode, jumps, is_swapped) is (:if_less, true, false)
      | (:if_greater, true, true)
      | (:if_at_most, false, true)
      | (:if_at_least, false, false)
  }
}

// A longer description only relies on more.
proof fn suits_less(
  before: Pass,
  after: Pass,
  starts: [Int],
  memory: [Int],
  pass: Int,
  from: Core,
  except: Int,
) {
  require after.suits(starts, memory, pass, from), after.keeps_registers(before, except)
  require before.loads.is_prefix_of(after.loads),
    before.stores.is_prefix_of(after.stores),
    before.tests.is_prefix_of(after.tests)
  claim before.suits(starts, memory, pass, from)
}

// One pass has got from `from` to `at`, as the description `before` says, and suits `after` too.
spec data Trial {
  before: Pass,
  after: Pass,
  starts: List<Int>,
  memory: List<Int>,
  pass: Int,
  from: Core,
  at: Core,
}

spec fn Trial.is_valid(self) -> Bool {
  @before.starts_from(@starts)
    and @before.is_consistent()
    and @after.suits(@starts, @memory, @pass, @from)
    and @before.runs_once(@memory, @pass, @from, @at)
    and line.is_int(@pass)
}

spec fn Trial.goes_on(self, code: [Instruction], position: Int) -> Bool {
  core.step(code, @at) is some(to)
    and to.position == position
    and @after.runs_once(@memory, @pass, @from, to)
}

proof fn Trial.operand_is_held(self, operand: Operand, except: Int) {
  require @is_valid(), @after.keeps_registers(@before, except), @after.has_read(@before, operand)
  claim core.value_of(@at.registers, operand) == @before.held(operand, @pass, @memory)
}

proof fn Trial.computes(self, code: [Instruction], instruction: Instruction) {
  require @is_valid(),
    code.get(@at.position) == instruction,
    @after.has_computed(@before, instruction, @memory)
  claim @goes_on(code, @at.position + 1)

  @operand_is_held(instruction.b, instruction.a)
}

proof fn Trial.loads(self, code: [Instruction], instruction: Instruction) {
  require @is_valid(),
    code.get(@at.position) == instruction,
    instruction.opcode is :load,
    @after.has_loaded(@before, instruction, @memory)
  claim @goes_on(code, @at.position + 1)

  @operand_is_held(instruction.b, instruction.a)
  cell = @after.loads[@before.loads.size].exact(@pass)
  prove @at.cells[cell] == @after.held(:register(instruction.a), @pass, @memory)
  to = Core {
    ..@at,
    position: @at.position + 1,
    steps: @at.steps + 1,
    registers: core.set(@at.registers, instruction.a, @at.cells[cell]),
    records: first_use.noted(@at.records, :loaded, cell),
  }

  prove core.step(code, @at) == to
  prove every other in 0..1 << 64 {
    use_in(@after.loads, @after.stores, @pass, other) == first_use.first_of(
      use_in(@before.loads, @before.stores, @pass, other),
      if other == cell { :loaded } else { :unused },
    )
  }
}

proof fn Trial.stores(self, code: [Instruction], instruction: Instruction) {
  require @is_valid(),
    code.get(@at.position) == instruction,
    instruction.opcode is :store,
    @after.has_stored(@before, instruction, @memory)
  claim @goes_on(code, @at.position + 1)

  @operand_is_held(instruction.stored, -1)
  unfold @before.runs_once(@memory, @pass, @from, @at)
  store = @after.stores[@before.stores.size]
  cell = store.cells.exact(@pass)
  prove every earlier in @before.stores { not earlier.changes(cell, @pass) }
  prove if store.puts_back() {
    @before.loads.has(store.cells) and @at.cells[cell] == store.value.in_pass(@pass, @memory)
  }

  to = Core {
    ..@at,
    position: @at.position + 1,
    steps: @at.steps + 1,
    cells: @at.cells.with_item_at(cell, store.value.in_pass(@pass, @memory)),
    records: first_use.noted(@at.records, :stored, cell),
  }

  prove core.step(code, @at) == to
  prove store_once(@after.stores, @memory, @pass, @from.cells, to.cells)
  prove note_once(@after.loads, @after.stores, @pass, @from.records, to.records)
}

proof fn Trial.branches(self, code: [Instruction], instruction: Instruction, jumps: Bool) {
  require @is_valid(),
    code.get(@at.position) == instruction,
    @after.has_branched(@before, instruction, jumps)

  spec position = if jumps { Int(instruction.a) } else { @at.position + 1 }
  claim @goes_on(code, position)

  @operand_is_held(instruction.b, -1)
  @operand_is_held(instruction.c, -1)
}

proof fn one_more_instruction(
  before: Pass,
  after: Pass,
  code: [Instruction],
  path: Path,
  jumps: Bool,
  starts: [Int],
  memory: [Int],
) {
  require 0 <= path.position < code.size, path.length >= 0

  spec instruction = code[path.position]

  require before.starts_from(starts),
    before.is_consistent(),
    before.predicts(code, path, starts, memory)
  require after.has_followed(before, instruction, jumps, memory)

  spec position = if jumps { Int(instruction.a) } else { path.position + 1 }
  spec longer = Path { start: path.start, position, length: path.length + 1 }
  claim after.starts_from(starts)
    and after.is_consistent()
    and after.predicts(code, longer, starts, memory)

  prove every pass: Int {
    every from: Core { after.predicts_one(code, longer, starts, memory, pass, from) }
  } by {
    one_more_in_a_pass(before, after, code, path, jumps, starts, memory, pass, from)
  }
}

proof fn one_more_in_a_pass(
  before: Pass,
  after: Pass,
  code: [Instruction],
  path: Path,
  jumps: Bool,
  starts: [Int],
  memory: [Int],
  pass: Int,
  from: Core,
) {
  require 0 <= path.position < code.size, path.length >= 0, line.is_int(pass)

  spec instruction = code[path.position]

  require before.starts_from(starts),
    before.is_consistent(),
    before.predicts_one(code, path, starts, memory, pass, from)
  require after.has_followed(before, instruction, jumps, memory)

  spec position = if jumps { Int(instruction.a) } else { path.position + 1 }
  claim after.predicts_one(
    code,
    Path { start: path.start, position, length: path.length + 1 },
    starts,
    memory,
    pass,
    from,
  )

  if from.position == path.start and after.suits(starts, memory, pass, from) {
    sets = instruction.opcode is :move | :add | :subtract | :multiply | :shift_left | :load
    suits_less(before, after, starts, memory, pass, from, if sets { instruction.a } else { -1 })
    at = core.after(code, from, path.length) else from
    trial = Trial { before, after, starts, memory, pass, from, at }
    if instruction.opcode is :load {
      trial.loads(code, instruction)
    } else if sets {
      trial.computes(code, instruction)
    } else if instruction.opcode is :store {
      trial.stores(code, instruction)
    } else if instruction.opcode is :jump {} else {
      trial.branches(code, instruction, jumps)
    }
  }
}

proof fn predicts_with_more_tests(
  before: Pass,
  after: Pass,
  code: [Instruction],
  path: Path,
  starts: [Int],
  memory: [Int],
) {
  require after.registers == before.registers,
    after.loads == before.loads,
    after.stores == before.stores
  require before.tests.is_prefix_of(after.tests), before.predicts(code, path, starts, memory)
  claim after.predicts(code, path, starts, memory)
}

// The first `done` passes lead to `at`, which is as the next one assumes.
spec fn Pass.has_run(self, done: Int, from: Core, at: Core) -> Bool {
  at.position == from.position
    and @runs(done, from, at)
    and @has_assumed_registers(from.registers, done, at.registers)
}

proof fn Pass.runs_passes(self, code: [Instruction], count: Int, from: Core, done: Int) {
  require @is_ready(code, count, from), 0 <= done <= count
  decreases done
  claim core.after(code, from, done * @length) is some(at) and @has_run(done, from, at)

  if done == 0 {} else {
    pass = done - 1
    @runs_passes(code, count, from, pass)
    at = core.after(code, from, pass * @length) else from
    @next_pass_suits(count, from, pass, at)
    to = core.after(code, at, @length) else at
    core.after_joins(code, from, at, pass * @length, @length)
    @registers_go_on(count, from, pass, at, to)
    @cells_go_on(count, from, pass, at, to)
    @records_go_on(count, from, pass, at, to)
  }
}

proof fn Pass.next_pass_suits(self, count: Int, from: Core, pass: Int, at: Core) {
  require @is_regular(from.cells, count),
    0 <= pass < count,
    from.cells.size <= 1 << 56,
    @has_run(pass, from, at)
  claim @suits(from.registers, from.cells, pass, at)
}

proof fn Pass.registers_go_on(self, count: Int, from: Core, pass: Int, at: Core, to: Core) {
  require @is_regular(from.cells, count),
    0 <= pass < count,
    @has_run(pass, from, at),
    @runs_once(from.cells, pass, at, to)
  require @starts_from(from.registers),
    every i in 0..@registers.size { @carries(from.registers, i) }
  claim @are_set(pass + 1, from.cells, from.registers, to.registers)
  claim @has_assumed_registers(from.registers, pass + 1, to.registers)
}

proof fn Pass.cells_go_on(self, count: Int, from: Core, pass: Int, at: Core, to: Core) {
  require @is_regular(from.cells, count), 0 <= pass < count, @runs_once(from.cells, pass, at, to)
  require are_stored(@stores, pass, from.cells, at.cells)
  claim are_stored(@stores, pass + 1, from.cells, to.cells)

  prove every store in @stores {
    store.puts_back() or store.is_done(pass + 1, from.cells, to.cells)
  }
}

proof fn Pass.records_go_on(self, count: Int, from: Core, pass: Int, at: Core, to: Core) {
  require @is_regular(from.cells, count), 0 <= pass < count, @runs_once(from.cells, pass, at, to)
  require are_noted(@loads, @stores, pass, from.records, at.records)
  claim are_noted(@loads, @stores, pass + 1, from.records, to.records)

  prove every cells in @loads { not is_changed(@stores, pass, cells.exact(pass)) }
}

proof fn Pass.has_one_effect(self, count: Int, from: Core, a: Core, b: Core) {
  require @runs(count, from, a), @runs(count, from, b)
  claim a.registers == b.registers and a.cells == b.cells and a.records == b.records
}
