// Turns a program's text into the instructions that the machine runs.
part proofs/assembler

import ./syntax { Comparison, Line, Mistake, Operator, Statement, Value }

// The comments say what each opcode does with an instruction's fields.
pub type Opcode =
  | move  // a = b
  | add   // a = b + c, and likewise down to shift_right
  | subtract
  | multiply
  | divide
  | remainder
  | bit_and
  | bit_or
  | bit_xor
  | shift_left
  | shift_right
  | load      // a = [b + c]
  | store     // [b + c] = stored
  | allocate  // a = alloc b
  | jump      // goto a
  | if_equal  // if b == c goto a, and likewise down to if_greater
  | if_unequal
  | if_at_most
  | if_at_least
  | if_less
  | if_greater
  | call   // a = call callee, with the arguments from first_argument on
  | leave  // return b
  | print  // print b

pub type Operand = register(u32) | number(Int)

pub data Instruction {
  opcode: Opcode,
  a: u32 = 0,
  b: Operand = :number(0),
  c: Operand = :number(0),
  stored: Operand = :number(0),
  callee: u32 = 0,
  first_argument: u32 = 0,  // in Program.arguments
}

// A routine is small if it has at most this many registers and different numbers, so that a byte
// can name each of them.
pub const max_small_footprint = 255

// Where a routine's numbers live depends on whether it's small, which `Scope.declare_numbers`
// decides.
// - In a small routine, each number has a register after the named ones, and is used as a
//   `:register` operand. The machine's inner loop relies on that, and only runs small routines.
// - In any other, a number stays in its instructions as a `:number` operand, since every call would
//   have to copy it into a register.
pub type Routine {
  pub readonly name: Text,
  pub readonly line: Int,
  pub readonly entry: Int,
  pub readonly parameter_count: Size,
  // its registers and different numbers, which take a cell each in an open call
  pub readonly footprint: Size,
  pub readonly is_small: Bool,
  pub readonly registers: List<Int>,  // their values when a call begins, with the parameters first
}
  claim if @is_small { @registers.size == @footprint <= max_small_footprint }

pub type Program {
  pub readonly code: List<Instruction> = [],
  pub readonly lines: List<Int> = [],          // the line that each instruction came from
  pub readonly owners: List<u32> = [],         // the routine that each instruction is in
  pub readonly arguments: List<Operand> = [],  // what the calls pass
  pub readonly routines: List<Routine> = [],
  pub readonly main: Int,
}

// The routine that the `call` at a position calls.
pub fn Program.callee_at(self, site: Int) -> Int { @code[site].callee }

// No instruction names a register that its routine hasn't got, or leads out of it but by a call or
// a return.
pub spec fn Program.is_well_formed(self) -> Bool {
  opaque
  @lines.size == @code.size
    and @owners.size == @code.size
    and 0 <= @main < @routines.size
    and (every i in 0..@routines.size { @has_routine(i) })
    and every position in 0..@code.size { @has_instruction(position, @parameter_counts()) }
}

pub spec fn Program.parameter_counts(self) -> [Int] {
  @routines.map(routine => Int(routine.parameter_count))
}

pub spec fn Program.has_routine(self, i: Int) -> Bool {
  routine = @routines.get(i) else return false
  @owners.get(routine.entry) is some(owner)
    and owner == i
    and routine.parameter_count <= routine.registers.size
}

// How many registers the routine at a position has.
pub spec fn Program.register_count(self, position: Int) -> Int {
  claim result >= 0

  owner = @owners.get(position) else return 0
  routine = @routines.get(owner) else return 0
  routine.registers.size
}

// The footprint of the routine at a position.
pub spec fn Program.footprint(self, position: Int) -> Int {
  owner = @owners.get(position) else return 0
  @routines.get(owner)?.footprint else 0
}

pub spec fn Program.has_instruction(self, position: Int, parameter_counts: [Int]) -> Bool {
  instruction = @code.get(position) else return false
  owner = @owners.get(position) else return false
  owner < @routines.size
    and instruction.has_operands(@register_count(position), @arguments, parameter_counts)
    and (instruction.opcode is :leave or @owners.get(position + 1) == owner)
    and (not may_jump(instruction.opcode) or @owners.get(instruction.a) == owner)
}

pub spec fn may_jump(opcode: Opcode) -> Bool {
  opcode is :jump | :if_equal | :if_unequal | :if_at_most | :if_at_least | :if_less | :if_greater
}

pub spec fn Instruction.has_operands(
  self,
  register_count: Int,
  arguments: [Operand],
  parameter_counts: [Int],
) -> Bool {
  opaque
  (may_jump(@opcode) or @opcode is :store | :leave | :print or @a < register_count)
    and @b.is_within(register_count)
    and @c.is_within(register_count)
    and @stored.is_within(register_count)
    and if @opcode is :call {
      @callee < parameter_counts.size
        and @first_argument + parameter_counts[@callee] <= arguments.size
        and every i in @first_argument..@first_argument + parameter_counts[@callee] {
          arguments[i].is_within(register_count)
        }
    }
}

pub spec fn Operand.is_within(self, register_count: Int) -> Bool {
  if self is :register(register) { register < register_count }
}

// A routine as it was written. Its body's last line is its `end`.
type Definition { index: Size, line: Int, parameters: List<Str>, body: List<Line> = [] }

// What the names and numbers in one routine refer to.
type Scope {
  named: Map<Text, u32> = Map(),
  numbers: Map<Int, u32> = Map(),  // those that have registers
  labels: Map<Text, u32> = Map(),
  registers: List<Int> = [],
  footprint: Size = 0,
  is_small: Bool = false,
}
  claim every _, register in @named { register < @registers.size }
  claim every _, register in @numbers { register < @registers.size }

pub fn assemble(source: Str) -> Program {
  claim if succeeds { result.is_well_formed() }

  definitions = find_definitions(syntax.parse(source))
  main = definitions.get("main") else fail Mistake { line: 1, message: "there's no routine main" }
  var program = Program { main: main.index }
  spec counts = parameter_counts(definitions)
  for name, definition in definitions {
    invariant program.routines.size == definitions.size - _rest.size()

    program.add_routine(name, definition, definitions)
  }

  prove program.parameter_counts() == counts
  program
}

fn Program.add_routine(
  edit self,
  name: Str,
  definition: Definition,
  definitions: Map<Text, Definition>,
) {
  spec counts = parameter_counts(definitions)
  proved require @is_sound_so_far(counts)
    and are_numbered(definitions)
    and is_whole(definition.body)
  proved require definition.index == @routines.size
    and counts.get(definition.index) == Int(definition.parameters.size)
  claim if succeeds {
    @is_sound_so_far(counts) and @routines.size == old @routines.size + 1
  }

  entry = @code.size
  spec end = entry + instruction_count(definition.body)
  scope = scope_of(definition, entry)
  for i, line in definition.body {
    invariant @extends(old self) and @code.size == entry + instruction_count(definition.body[..i])
    invariant @has_body(entry, end, definition.index, scope.registers.size, counts)
    invariant if i == definition.body.size {
      @code.size > entry and @code[@code.size - 1].opcode is :leave
    }

    translated = translate(line, scope, definitions, edit @arguments)
    prove every position in entry..@code.size {
      @code[position].has_operands(scope.registers.size, @arguments, counts)
    }

    if translated is some(instruction) {
      @code.push(instruction)
      @lines.push(line.number)
      @owners.push(u32(definition.index))
    }
  }

  @routines.push(Routine {
    name,
    line: definition.line,
    entry,
    parameter_count: definition.parameters.size,
    footprint: scope.footprint,
    is_small: scope.is_small,
    registers: scope.registers,
  })

  proof one_more_routine(old self, self, counts)
}

fn mistake(line: Int, message: Str) -> Mistake { Mistake { line, message } }

fn find_definitions(take lines: List<Line>) -> Map<Text, Definition> {
  claim if succeeds { are_numbered(result) }

  var definitions = Map<Text, Definition>(), open: (Str, Definition)? = none
  for line in take lines {
    invariant if open is some((name, definition)) {
      not definitions.has(name)
        and definition.index == definitions.size
        and has_no_routine(definition.body)
    }

    if line.statement is :routine(name, parameters) {
      if open is not none { break }
      if definitions.has(name) {
        fail mistake(line.number, "there's already a routine {name}")
      }

      open = (name, Definition { index: definitions.size, line: line.number, parameters })
      continue
    }

    var current = open.take() else fail mistake(line.number, "this is outside any routine")
    current.1.body.push(line)
    if line.statement is :end { definitions[current.0] = current.1 } else { open = current }
  }

  if open is some((name, definition)) { fail mistake(definition.line, "{name} has no end") }
  definitions
}

// Finds a routine's registers and labels, since a line may name one that comes further down.
fn scope_of(definition: Definition, entry: Size) -> Scope {
  proved require is_whole(definition.body)
  claim if succeeds {
    result.registers.size >= definition.parameters.size
      and result.has_labels_in(entry, entry + instruction_count(definition.body))
  }

  claim if succeeds and result.is_small {
    result.registers.size == result.footprint <= max_small_footprint
  }

  var scope = Scope {}, position = entry
  for i, name in definition.parameters {
    invariant scope.registers.size == i and scope.labels.is_empty()

    if scope.named.has(name) {
      fail mistake(definition.line, "two parameters are named {name}")
    }

    scope.declare(name)
  }

  for i, line in definition.body {
    invariant position == entry + instruction_count(definition.body[..i])
      and scope.registers.size >= definition.parameters.size

    if line.statement is :label(name) {
      if scope.labels.has(name) { fail mistake(line.number, "there's already a label {name}") }
      scope.labels[name] = u32(position)
    } else {
      position += 1
    }

    if target_of(line.statement) is some(name) { scope.declare(name) }
  }

  scope.declare_numbers(numbers_in(definition.body))
  scope
}

// A call that doesn't want its result puts it in this register, which no program can name.
const discarded = ""

fn target_of(statement: Statement) -> Str? {
  match statement {
    :move(target, _) | :compute(target, _, _, _) | :load(target, _) | :allocate(target, _) => target
    :call(target, _, _) => target else discarded
    :routine(_, _) | :end | :label(_) | :store(_, _) | :jump(_) | :branch(_, _, _, _) => none
    :leave(_) | :print(_) => none
  }
}

fn numbers_in(body: [Line]) -> Set<Int> {
  var numbers = Set<Int>()
  for line in body {
    for value in values_of(line.statement) {
      if value is :number(number) { numbers.add(number) }
    }
  }

  numbers
}

fn values_of(statement: Statement) -> List<Value> {
  match statement {
    :routine(_, _) | :label(_) | :jump(_) => []
    :end => [:number(0)]
    :move(_, value) | :allocate(_, value) | :leave(value) | :print(value) => [value]
    :compute(_, left, _, right) | :branch(left, _, right, _) => [left, right]
    :load(_, address) => [address.base, address.offset]
    :store(address, source) => [source, address.base, address.offset]
    :call(_, _, values) => values
  }
}

fn Scope.declare(edit self, name: Str) {
  if @named.has(name) { return }
  @named[name] = u32(@registers.size)
  @registers.push(0)
}

// Decides whether the routine is small, and if so gives its numbers registers. Its names have all
// been declared.
fn Scope.declare_numbers(edit self, numbers: Set<Int>) {
  claim if @is_small { @registers.size == @footprint <= max_small_footprint }

  @footprint = @registers.size + numbers.size
  @is_small = @footprint <= max_small_footprint
  if not @is_small { return }
  for number in numbers {
    @numbers[number] = u32(@registers.size)
    @registers.push(number)
  }
}

fn Scope.register(self, name: Str, line: Int) -> u32 {
  claim if succeeds { result < @registers.size }

  @named.get(name) else fail mistake(line, "{name} is never given a value")
}

fn Scope.operand(self, value: Value, line: Int) -> Operand {
  claim if succeeds { result.is_within(@registers.size) }

  match value {
    :register(name) => :register(@register(name, line))
    :number(number) if @numbers.get(number) is some(register) => :register(register)
    :number(number) => :number(number)
  }
}

// Returns none for a line that only names a place.
fn translate(
  line: Line,
  scope: Scope,
  definitions: Map<Text, Definition>,
  edit arguments: List<Operand>,
) -> Instruction? {
  proved require are_numbered(definitions)
  claim (old arguments).is_prefix_of(arguments)
  claim if succeeds {
    (result is none) == (line.statement is :routine(_, _) | :label(_))
  }

  claim if succeeds and result is some(instruction) {
    instruction.has_operands(scope.registers.size, arguments, parameter_counts(definitions))
      and (line.statement is not :end or instruction.opcode is :leave)
      and (not may_jump(instruction.opcode)
        or any _, position in scope.labels { position == instruction.a })
  }

  at = line.number
  match line.statement {
    :routine(_, _) | :label(_) => none
    :end => Instruction { opcode: :leave, b: scope.operand(:number(0), at) }
    :leave(value) => Instruction { opcode: :leave, b: scope.operand(value, at) }
    :print(value) => Instruction { opcode: :print, b: scope.operand(value, at) }
    :move(target, source) => scope.assignment(:move, target, source, none, at)
    :allocate(target, count) => scope.assignment(:allocate, target, count, none, at)
    :compute(target, left, operator, right) =>
      scope.assignment(operator_opcode(operator), target, left, right, at)
    :load(target, address) => scope.assignment(:load, target, address.base, address.offset, at)
    :store(address, source) => Instruction {
      opcode: :store,
      stored: scope.operand(source, at),
      b: scope.operand(address.base, at),
      c: scope.operand(address.offset, at),
    }
    :jump(label) => Instruction { opcode: :jump, a: scope.position_of(label, at) }
    :branch(left, comparison, right, label) => Instruction {
      opcode: comparison_opcode(comparison),
      a: scope.position_of(label, at),
      b: scope.operand(left, at),
      c: scope.operand(right, at),
    }
    :call(target, name, values) => {
      callee = definitions.get(name) else fail mistake(at, "there's no routine {name}")
      if values.size != callee.parameters.size {
        wanted = callee.parameters.size.with_noun("argument")
        fail mistake(at, "{name} takes {wanted}, not {values.size}")
      }

      first_argument = u32(arguments.size)
      for i, value in values {
        invariant arguments.size == first_argument + i
          and every j in first_argument..arguments.size {
            arguments[j].is_within(scope.registers.size)
          }

        arguments.push(scope.operand(value, at))
      }

      result = scope.register(target else discarded, at)
      Instruction { opcode: :call, a: result, callee: u32(callee.index), first_argument }
    }
  }
}

// Makes an instruction that sets a register from one or two values.
fn Scope.assignment(
  self,
  opcode: Opcode,
  target: Str,
  b: Value,
  c: Value?,
  line: Int,
) -> Instruction {
  claim if succeeds {
    result.opcode == opcode
      and result.a < @registers.size
      and result.b.is_within(@registers.size)
      and result.c.is_within(@registers.size)
  }

  Instruction {
    opcode,
    a: @register(target, line),
    b: @operand(b, line),
    c: if c is some(value) { @operand(value, line) } else { :number(0) },
  }
}

fn Scope.position_of(self, label: Str, line: Int) -> u32 {
  @labels.get(label) else fail mistake(line, "there's no label {label} in this routine")
}

table operator_opcode(operator: Operator) -> Opcode {
  :add         => :add
  :subtract    => :subtract
  :multiply    => :multiply
  :divide      => :divide
  :remainder   => :remainder
  :bit_and     => :bit_and
  :bit_or      => :bit_or
  :bit_xor     => :bit_xor
  :shift_left  => :shift_left
  :shift_right => :shift_right
}

table comparison_opcode(comparison: Comparison) -> Opcode {
  :equal    => :if_equal
  :unequal  => :if_unequal
  :at_most  => :if_at_most
  :at_least => :if_at_least
  :less     => :if_less
  :greater  => :if_greater
}
