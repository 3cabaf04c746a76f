// Turns a program's text into the instructions that the machine runs.
part proofs/assembler

import ./syntax { Comparison, Line, Mistake, Operator, Statement, Value }

// The comments say what each opcode does with an instruction's fields.
pub type Opcode =
  | move  // a = b
  | add   // a = b + c, and likewise down to shift_right
  | subtract
  | multiply
  | divide
  | remainder
  | bit_and
  | bit_or
  | bit_xor
  | shift_left
  | shift_right
  | load      // a = [b + c]
  | store     // [b + c] = a
  | allocate  // a = alloc b
  | jump      // goto a
  | if_equal  // if b == c goto a, and likewise down to if_greater
  | if_unequal
  | if_at_most
  | if_at_least
  | if_less
  | if_greater
  | call   // a = call routine b, with the arguments that begin at c in Program.arguments
  | leave  // return a
  | print  // print a

pub data Instruction { opcode: Opcode, a: u32, b: u32 = 0, c: u32 = 0 }

pub data Routine {
  name: Text,
  line: Int,
  entry: Int,
  parameter_count: Size,

  // What a call's registers start as, with the parameters first. Each number in the routine's text
  // has a register too, so the machine never has to ask what kind an operand is.
  registers: List<Int>,
}

pub type Program {
  pub readonly code: List<Instruction> = [],
  pub readonly lines: List<Int> = [],      // the line that each instruction came from
  pub readonly owners: List<u32> = [],     // the routine that each instruction is in
  pub readonly arguments: List<u32> = [],  // the registers that calls pass
  pub readonly routines: List<Routine> = [],
  pub readonly main: Int,
}

// The routine that the `call` at a position calls.
pub fn Program.callee_at(self, site: Int) -> Int { @code[site].b }

// No instruction names a register that its routine hasn't got, or leads out of it but by a call or
// a return.
pub spec fn Program.is_well_formed(self) -> Bool {
  opaque
  @lines.size == @code.size
    and @owners.size == @code.size
    and 0 <= @main < @routines.size
    and (every i in 0..@routines.size { @has_routine(i) })
    and every position in 0..@code.size { @has_instruction(position, @parameter_counts()) }
}

pub spec fn Program.parameter_counts(self) -> [Int] {
  @routines.map(routine => Int(routine.parameter_count))
}

pub spec fn Program.has_routine(self, i: Int) -> Bool {
  routine = @routines.get(i) else return false
  @owners.get(routine.entry) is some(owner)
    and owner == i
    and routine.parameter_count <= routine.registers.size
}

// How many registers the routine at a position has.
pub spec fn Program.register_count(self, position: Int) -> Int {
  claim result >= 0

  owner = @owners.get(position) else return 0
  routine = @routines.get(owner) else return 0
  routine.registers.size
}

pub spec fn Program.has_instruction(self, position: Int, parameter_counts: [Int]) -> Bool {
  instruction = @code.get(position) else return false
  owner = @owners.get(position) else return false
  owner < @routines.size
    and instruction.has_operands(@register_count(position), @arguments, parameter_counts)
    and (instruction.opcode is :leave or @owners.get(position + 1) == owner)
    and (not may_jump(instruction.opcode) or @owners.get(instruction.a) == owner)
}

pub spec fn may_jump(opcode: Opcode) -> Bool {
  opcode is :jump | :if_equal | :if_unequal | :if_at_most | :if_at_least | :if_less | :if_greater
}

pub spec fn Instruction.has_operands(
  self,
  register_count: Int,
  arguments: [u32],
  parameter_counts: [Int],
) -> Bool {
  opaque
  if @opcode is :call {
    @a < register_count
      and @b < parameter_counts.size
      and @c + parameter_counts[@b] <= arguments.size
      and every i in @c..@c + parameter_counts[@b] { arguments[i] < register_count }
  } else if @opcode is :jump {
    @b == 0 and @c == 0
  } else {
    (may_jump(@opcode) or @a < register_count) and @b < register_count and @c < register_count
  }
}

// A routine as it was written. Its body's last line is its `end`.
type Definition { index: Size, line: Int, parameters: List<Str>, body: List<Line> = [] }

// What the names and numbers in one routine refer to.
type Scope {
  named: Map<Text, u32> = Map(),
  numbers: Map<Int, u32> = Map(),
  labels: Map<Text, u32> = Map(),
  registers: List<Int> = [],
}
  claim every _, register in @named { register < @registers.size }
  claim every _, register in @numbers { register < @registers.size }

pub fn assemble(source: Str) -> Program {
  claim if succeeds { result.is_well_formed() }

  definitions = find_definitions(syntax.parse(source))
  main = definitions.get("main") else fail Mistake { line: 1, message: "there's no routine main" }
  var program = Program { main: main.index }
  spec counts = parameter_counts(definitions)
  for name, definition in definitions {
    invariant program.routines.size == definitions.size - _rest.size()

    program.add_routine(name, definition, definitions)
  }

  prove program.parameter_counts() == counts
  program
}

fn Program.add_routine(
  edit self,
  name: Str,
  definition: Definition,
  definitions: Map<Text, Definition>,
) {
  spec counts = parameter_counts(definitions)
  proved require @is_sound_so_far(counts)
    and are_numbered(definitions)
    and is_whole(definition.body)
  proved require definition.index == @routines.size
    and counts.get(definition.index) == Int(definition.parameters.size)
  claim if succeeds {
    @is_sound_so_far(counts) and @routines.size == old @routines.size + 1
  }

  entry = @code.size
  spec end = entry + instruction_count(definition.body)
  var scope = scope_of(definition, entry)
  for i, line in definition.body {
    invariant @extends(old self) and @code.size == entry + instruction_count(definition.body[..i])
    invariant @has_body(entry, end, definition.index, scope.registers.size, counts)
    invariant if i == definition.body.size {
      @code.size > entry and @code[@code.size - 1].opcode is :leave
    }

    translated = translate(line, edit scope, definitions, edit @arguments)
    prove every position in entry..@code.size {
      @code[position].has_operands(scope.registers.size, @arguments, counts)
    }

    if translated is some(instruction) {
      @code.push(instruction)
      @lines.push(line.number)
      @owners.push(u32(definition.index))
    }
  }

  @routines.push(Routine {
    name,
    line: definition.line,
    entry,
    parameter_count: definition.parameters.size,
    registers: scope.registers,
  })

  proof one_more_routine(old self, self, counts)
}

fn mistake(line: Int, message: Str) -> Mistake { Mistake { line, message } }

fn find_definitions(take lines: List<Line>) -> Map<Text, Definition> {
  claim if succeeds { are_numbered(result) }

  var definitions = Map<Text, Definition>(), open: (Str, Definition)? = none
  for line in take lines {
    invariant if open is some((name, definition)) {
      not definitions.has(name)
        and definition.index == definitions.size
        and has_no_routine(definition.body)
    }

    if line.statement is :routine(name, parameters) {
      if open is not none { break }
      if definitions.has(name) {
        fail mistake(line.number, "there's already a routine {name}")
      }

      open = (name, Definition { index: definitions.size, line: line.number, parameters })
      continue
    }

    var current = open.take() else fail mistake(line.number, "this is outside any routine")
    current.1.body.push(line)
    if line.statement is :end { definitions[current.0] = current.1 } else { open = current }
  }

  if open is some((name, definition)) { fail mistake(definition.line, "{name} has no end") }
  definitions
}

// Finds a routine's registers and labels, since a line may name one that comes further down.
fn scope_of(definition: Definition, entry: Size) -> Scope {
  proved require is_whole(definition.body)
  claim if succeeds {
    result.registers.size >= definition.parameters.size
      and result.has_labels_in(entry, entry + instruction_count(definition.body))
  }

  var scope = Scope {}, position = entry
  for i, name in definition.parameters {
    invariant scope.registers.size == i and scope.labels.is_empty()

    if scope.named.has(name) {
      fail mistake(definition.line, "two parameters are named {name}")
    }

    scope.declare(name)
  }

  for i, line in definition.body {
    invariant position == entry + instruction_count(definition.body[..i])
      and scope.registers.size >= definition.parameters.size

    if line.statement is :label(name) {
      if scope.labels.has(name) { fail mistake(line.number, "there's already a label {name}") }
      scope.labels[name] = u32(position)
    } else {
      position += 1
    }

    if target_of(line.statement) is some(name) { scope.declare(name) }
  }

  scope
}

// A call that doesn't want its result puts it in this register, which no program can name.
const discarded = ""

fn target_of(statement: Statement) -> Str? {
  match statement {
    :move(target, _) | :compute(target, _, _, _) | :load(target, _) | :allocate(target, _) => target
    :call(target, _, _) => target else discarded
    :routine(_, _) | :end | :label(_) | :store(_, _) | :jump(_) | :branch(_, _, _, _) => none
    :leave(_) | :print(_) => none
  }
}

fn Scope.declare(edit self, name: Str) {
  if @named.has(name) { return }
  @named[name] = u32(@registers.size)
  @registers.push(0)
}

fn Scope.register(edit self, value: Value, line: Int) -> u32 {
  claim @registers.size >= old @registers.size and if succeeds { result < @registers.size }

  match value {
    :register(name) => @named.get(name) else fail mistake(line, "{name} is never given a value")
    :number(number) => {
      if @numbers.get(number) is some(known) { return known }
      register = u32(@registers.size)
      @numbers[number] = register
      @registers.push(number)
      register
    }
  }
}

// Returns none for a line that only names a place.
fn translate(
  line: Line,
  edit scope: Scope,
  definitions: Map<Text, Definition>,
  edit arguments: List<u32>,
) -> Instruction? {
  proved require are_numbered(definitions)
  claim scope.registers.size >= (old scope).registers.size
    and (old arguments).is_prefix_of(arguments)
  claim if succeeds {
    (result is none) == (line.statement is :routine(_, _) | :label(_))
  }

  claim if succeeds and result is some(instruction) {
    instruction.has_operands(scope.registers.size, arguments, parameter_counts(definitions))
      and (line.statement is not :end or instruction.opcode is :leave)
      and (not may_jump(instruction.opcode)
        or any _, position in scope.labels { position == instruction.a })
  }

  at = line.number
  match line.statement {
    :routine(_, _) | :label(_) => none
    :end => scope.on_registers(:leave, [:number(0)], at)
    :leave(value) => scope.on_registers(:leave, [value], at)
    :print(value) => scope.on_registers(:print, [value], at)
    :move(target, source) => scope.on_registers(:move, [:register(target), source], at)
    :allocate(target, count) => scope.on_registers(:allocate, [:register(target), count], at)
    :compute(target, left, operator, right) =>
      scope.on_registers(operator_opcode(operator), [:register(target), left, right], at)
    :load(target, address) =>
      scope.on_registers(:load, [:register(target), address.base, address.offset], at)
    :store(address, source) =>
      scope.on_registers(:store, [source, address.base, address.offset], at)
    :jump(label) => Instruction { opcode: :jump, a: scope.position_of(label, at) }
    :branch(left, comparison, right, label) => Instruction {
      opcode: comparison_opcode(comparison),
      a: scope.position_of(label, at),
      b: scope.register(left, at),
      c: scope.register(right, at),
    }
    :call(target, name, values) => {
      callee = definitions.get(name) else fail mistake(at, "there's no routine {name}")
      if values.size != callee.parameters.size {
        wanted = callee.parameters.size.with_noun("argument")
        fail mistake(at, "{name} takes {wanted}, not {values.size}")
      }

      first_argument = u32(arguments.size)
      for i, value in values {
        invariant arguments.size == first_argument + i
          and every j in first_argument..arguments.size { arguments[j] < scope.registers.size }

        arguments.push(scope.register(value, at))
      }

      result = scope.register(:register(target else discarded), at)
      Instruction { opcode: :call, a: result, b: u32(callee.index), c: first_argument }
    }
  }
}

// Makes an instruction whose fields are all registers.
fn Scope.on_registers(edit self, opcode: Opcode, operands: [Value], line: Int) -> Instruction {
  proved require 1 <= operands.size <= 3
  claim @registers.size >= old @registers.size
  claim if succeeds {
    result.opcode == opcode and max(result.a, max(result.b, result.c)) < @registers.size
  }

  var fields = [u32(0); 3]
  for i, operand in operands {
    invariant every field in fields {
      if i == 0 { field == 0 } else { field < @registers.size }
    }

    fields[i] = @register(operand, line)
  }

  Instruction { opcode, a: fields[0], b: fields[1], c: fields[2] }
}

fn Scope.position_of(self, label: Str, line: Int) -> u32 {
  @labels.get(label) else fail mistake(line, "there's no label {label} in this routine")
}

table operator_opcode(operator: Operator) -> Opcode {
  :add         => :add
  :subtract    => :subtract
  :multiply    => :multiply
  :divide      => :divide
  :remainder   => :remainder
  :bit_and     => :bit_and
  :bit_or      => :bit_or
  :bit_xor     => :bit_xor
  :shift_left  => :shift_left
  :shift_right => :shift_right
}

table comparison_opcode(comparison: Comparison) -> Opcode {
  :equal    => :if_equal
  :unequal  => :if_unequal
  :at_most  => :if_at_most
  :at_least => :if_at_least
  :less     => :if_less
  :greater  => :if_greater
}
