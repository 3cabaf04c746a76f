// Turns a program's text into the instructions that the machine runs.
import ./syntax { Comparison, Line, Mistake, Operator, Statement, Value }

// The comments say what each opcode does with an instruction's fields.
pub type Opcode =
  | move  // a = b
  | add   // a = b + c, and likewise down to shift_right
  | subtract
  | multiply
  | divide
  | remainder
  | bit_and
  | bit_or
  | bit_xor
  | shift_left
  | shift_right
  | load      // a = [b + c]
  | store     // [b + c] = a
  | allocate  // a = alloc b
  | jump      // goto a
  | if_equal  // if b == c goto a, and likewise down to if_greater
  | if_unequal
  | if_at_most
  | if_at_least
  | if_less
  | if_greater
  | call   // a = call routine b, with the arguments that begin at c in Program.arguments
  | leave  // return a
  | print  // print a

pub data Instruction { opcode: Opcode, a: u32, b: u32 = 0, c: u32 = 0 }

pub data Routine {
  name: Text,
  line: Int,
  entry: Int,
  parameter_count: Size,

  // What a call's registers start as, with the parameters first. Each number in the routine's text
  // has a register too, so the machine never has to ask what kind an operand is.
  registers: List<Int>,
}

pub type Program {
  pub readonly code: List<Instruction> = [],
  pub readonly lines: List<Int> = [],      // the line that each instruction came from
  pub readonly owners: List<u32> = [],     // the routine that each instruction is in
  pub readonly arguments: List<u32> = [],  // the registers that calls pass
  pub readonly routines: List<Routine> = [],
  pub readonly main: Int,
}

// A routine as it was written. Its body's last line is its `end`.
type Definition { index: Size, line: Int, parameters: List<Str>, body: List<Line> = [] }

// What the names and numbers in one routine refer to.
type Scope {
  named: Map<Text, u32> = Map(),
  numbers: Map<Int, u32> = Map(),
  labels: Map<Text, u32> = Map(),
  registers: List<Int> = [],
}

pub fn assemble(source: Str) -> Program {
  definitions = find_definitions(syntax.parse(source))
  main = definitions.get("main") else fail Mistake { line: 1, message: "there's no routine main" }
  var program = Program { main: main.index }
  for name, definition in definitions {
    entry = program.code.size
    var scope = scope_of(definition, entry)
    for line in definition.body {
      if translate(line, edit scope, definitions, edit program.arguments) is some(instruction) {
        program.code.push(instruction)
        program.lines.push(line.number)
        program.owners.push(u32(definition.index))
      }
    }

    program.routines.push(Routine {
      name,
      line: definition.line,
      entry,
      parameter_count: definition.parameters.size,
      registers: scope.registers,
    })
  }

  program
}

fn mistake(line: Int, message: Str) -> Mistake { Mistake { line, message } }

fn find_definitions(take lines: List<Line>) -> Map<Text, Definition> {
  var definitions = Map<Text, Definition>(), open: (Str, Definition)? = none
  for line in take lines {
    if line.statement is :routine(name, parameters) {
      if open is not none { break }
      if definitions.has(name) {
        fail mistake(line.number, "there's already a routine {name}")
      }

      open = (name, Definition { index: definitions.size, line: line.number, parameters })
      continue
    }

    var current = open.take() else fail mistake(line.number, "this is outside any routine")
    current.1.body.push(line)
    if line.statement is :end { definitions[current.0] = current.1 } else { open = current }
  }

  if open is some((name, definition)) { fail mistake(definition.line, "{name} has no end") }
  definitions
}

// Finds a routine's registers and labels, since a line may name one that comes further down.
fn scope_of(definition: Definition, entry: Size) -> Scope {
  var scope = Scope {}, position = entry
  for name in definition.parameters {
    if scope.named.has(name) {
      fail mistake(definition.line, "two parameters are named {name}")
    }

    scope.declare(name)
  }

  for line in definition.body {
    if line.statement is :label(name) {
      if scope.labels.has(name) { fail mistake(line.number, "there's already a label {name}") }
      scope.labels[name] = u32(position)
    } else {
      position += 1
    }

    if target_of(line.statement) is some(name) { scope.declare(name) }
  }

  scope
}

// A call that doesn't want its result puts it in this register, which no program can name.
const discarded = ""

fn target_of(statement: Statement) -> Str? {
  match statement {
    :move(target, _) | :compute(target, _, _, _) | :load(target, _) | :allocate(target, _) => target
    :call(target, _, _) => target else discarded
    :routine(_, _) | :end | :label(_) | :store(_, _) | :jump(_) | :branch(_, _, _, _) => none
    :leave(_) | :print(_) => none
  }
}

fn Scope.declare(edit self, name: Str) {
  if @named.has(name) { return }
  @named[name] = u32(@registers.size)
  @registers.push(0)
}

fn Scope.register(edit self, value: Value, line: Int) -> u32 {
  match value {
    :register(name) => @named.get(name) else fail mistake(line, "{name} is never given a value")
    :number(number) => {
      if @numbers.get(number) is some(known) { return known }
      register = u32(@registers.size)
      @numbers[number] = register
      @registers.push(number)
      register
    }
  }
}

// Returns none for a line that only names a place.
fn translate(
  line: Line,
  edit scope: Scope,
  definitions: Map<Text, Definition>,
  edit arguments: List<u32>,
) -> Instruction? {
  at = line.number
  match line.statement {
    :routine(_, _) | :label(_) => none
    :end => scope.on_registers(:leave, [:number(0)], at)
    :leave(value) => scope.on_registers(:leave, [value], at)
    :print(value) => scope.on_registers(:print, [value], at)
    :move(target, source) => scope.on_registers(:move, [:register(target), source], at)
    :allocate(target, count) => scope.on_registers(:allocate, [:register(target), count], at)
    :compute(target, left, operator, right) =>
      scope.on_registers(operator_opcode(operator), [:register(target), left, right], at)
    :load(target, address) =>
      scope.on_registers(:load, [:register(target), address.base, address.offset], at)
    :store(address, source) =>
      scope.on_registers(:store, [source, address.base, address.offset], at)
    :jump(label) => Instruction { opcode: :jump, a: scope.position_of(label, at) }
    :branch(left, comparison, right, label) => Instruction {
      opcode: comparison_opcode(comparison),
      a: scope.position_of(label, at),
      b: scope.register(left, at),
      c: scope.register(right, at),
    }
    :call(target, name, values) => {
      callee = definitions.get(name) else fail mistake(at, "there's no routine {name}")
      if values.size != callee.parameters.size {
        wanted = callee.parameters.size.with_noun("argument")
        fail mistake(at, "{name} takes {wanted}, not {values.size}")
      }

      first_argument = u32(arguments.size)
      for value in values { arguments.push(scope.register(value, at)) }
      result = scope.register(:register(target else discarded), at)
      Instruction { opcode: :call, a: result, b: u32(callee.index), c: first_argument }
    }
  }
}

// Makes an instruction whose fields are all registers.
fn Scope.on_registers(edit self, opcode: Opcode, operands: [Value], line: Int) -> Instruction {
  var fields = [u32(0); 3]
  for i, operand in operands { fields[i] = @register(operand, line) }
  Instruction { opcode, a: fields[0], b: fields[1], c: fields[2] }
}

fn Scope.position_of(self, label: Str, line: Int) -> u32 {
  @labels.get(label) else fail mistake(line, "there's no label {label} in this routine")
}

table operator_opcode(operator: Operator) -> Opcode {
  :add         => :add
  :subtract    => :subtract
  :multiply    => :multiply
  :divide      => :divide
  :remainder   => :remainder
  :bit_and     => :bit_and
  :bit_or      => :bit_or
  :bit_xor     => :bit_xor
  :shift_left  => :shift_left
  :shift_right => :shift_right
}

table comparison_opcode(comparison: Comparison) -> Opcode {
  :equal    => :if_equal
  :unequal  => :if_unequal
  :at_most  => :if_at_most
  :at_least => :if_at_least
  :less     => :if_less
  :greater  => :if_greater
}
