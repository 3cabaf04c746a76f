// Prepares a program for the machine's inner loop. There's an op for each instruction, at the same
// position, so the machine can change between the two forms anywhere.
part quick_code_meaning

import ./assembler { Instruction, Opcode, Operand, Program, Routine }

// A call always copies this many arguments and other registers, which is quicker than counting.
pub const short_arguments = 4
pub const short_locals = 8

pub type Kind =
  | slow  // The inner loop leaves this to the outer one.
  | move
  | add
  | subtract
  | multiply
  | divide
  | remainder
  | bit_and
  | bit_or
  | bit_xor
  | shift_left
  | shift_right
  | load
  | store  // [b + c] = a
  | allocate
  | jump  // This and the ifs skip `operand` ops, which is negative in a loop.
  | if_equal
  | if_unequal
  | if_at_most
  | if_less
  | call   // a = the call that `operand` is the site of, from a routine with b registers
  | leave  // return a from the routine `operand`, which has b registers
  // Each of the rest also runs the op after it, unless it jumps, which saves a dispatch.
  | if_equal_load
  | if_unequal_load
  | if_at_most_load
  | if_less_load
  | load_if_equal
  | load_if_unequal
  | load_if_at_most
  | load_if_less
  | load_add
  | load_store
  | load_call
  | store_add
  | store_leave
  | add_if_equal
  | add_if_unequal
  | add_if_at_most
  | add_if_less
  | add_add
  | add_jump

// Only a small routine has ops that aren't slow, so each operand is a register that a byte can
// name, and the inner loop needs no bounds checks on them. Unless a kind says otherwise, a is the
// register that's set, and b and c are those that are read. An `if` with >= or > has b and c
// swapped.
pub data Op { kind: Kind, a: u8 = 0, b: u8 = 0, c: u8 = 0, operand: i32 = 0 }

// What a call instruction needs to know of its callee.
pub data Site {
  entry: u32,
  register_count: u8,
  parameter_count: u8,
  is_short: Bool,  // whether the two arrays are enough to set up the callee's registers
  arguments: [u8; short_arguments],
  locals: [Int; short_locals],
}

pub type QuickCode { pub readonly ops: List<Op> = [], pub readonly sites: List<Site> = [] }

pub fn prepare(program: Program) -> QuickCode {
  claim result.is_for(program)

  var code = QuickCode {}
  for position in 0..program.code.size {
    invariant code.ops.size == position
    invariant every done in 0..position {
      is_translation(code.ops[done], code.sites, program, done)
    }

    op = code.translate(program, position) else slow
    code.ops.push(op)
  }

  spec single = code.ops
  for position in 1..code.ops.size {
    invariant code.ops.size == single.size and every i in 0..single.size {
      Op { ..code.ops[i], kind: code.ops[i].kind.first() } == single[i]
    }

    invariant every i in 0..single.size {
      if i < position - 1 { is_paired(code.ops, i) } else { code.ops[i] == single[i] }
    }

    if pair_of(code.ops[position - 1].kind, code.ops[position].kind) is some(pair) {
      code.ops[position - 1].kind = pair
    }
  }

  code
}

spec fn is_translation(op: Op, sites: [Site], program: Program, position: Int) -> Bool {
  program.code.get(position) is some(instruction)
    and op.kind.halves() is none
    and op.stands_for(op.kind, instruction, position)
    and op.has_routines(op.kind, sites, program, position)
}

const slow = Op { kind: :slow }

// Returns none if the instruction doesn't fit in an op.
fn QuickCode.translate(edit self, program: Program, position: Int) -> Op? {
  claim (old @sites).is_prefix_of(@sites) and @ops == old @ops
  claim if result is some(op) { is_translation(op, @sites, program, position) }

  routine = program.owners[position]
  if not program.routines[routine].is_small { return none }
  register_count = u8(program.routines[routine].registers.size)
  instruction = program.code[position]
  Instruction { opcode, a, b, c, stored, .. } = instruction
  kind = kind_of(opcode)
  match opcode {
    :jump => Op { kind, operand: try i32.of(a - position - 1) }
    :if_equal | :if_unequal | :if_at_most | :if_less => Op {
      kind,
      b: try register_of(b),
      c: try register_of(c),
      operand: try i32.of(a - position - 1),
    }
    :if_at_least | :if_greater => Op {
      kind,
      b: try register_of(c),
      c: try register_of(b),
      operand: try i32.of(a - position - 1),
    }
    :leave => Op { kind, a: try register_of(b), b: register_count, operand: try i32.of(routine) }
    :call => {
      callee = program.routines[instruction.callee]
      if not callee.is_small { return none }
      arguments = program.arguments[instruction.first_argument..][..callee.parameter_count]
      @sites.push(try site_of(callee, arguments))
      Op { kind, a: u8(a), b: register_count, operand: try i32.of(@sites.size - 1) }
    }
    :print => slow
    :move | :allocate => Op { kind, a: u8(a), b: try register_of(b) }
    :store => Op { kind, a: try register_of(stored), b: try register_of(b), c: try register_of(c) }
    else => Op { kind, a: u8(a), b: try register_of(b), c: try register_of(c) }
  }
}

fn register_of(operand: Operand) -> u8? {
  :register(register) = operand else return none
  u8(register)
}

fn site_of(callee: Routine, arguments: [Operand]) -> Site? {
  locals = callee.registers[arguments.size..]
  var site = Site {
    entry: u32(callee.entry),
    register_count: u8(callee.registers.size),
    parameter_count: u8(arguments.size),
    is_short: arguments.size <= short_arguments and locals.size <= short_locals,
    arguments: [0; short_arguments],
    locals: [0; short_locals],
  }

  for i, source in arguments.first_items(short_arguments) {
    site.arguments[i] = try register_of(source)
  }

  for i, value in locals.first_items(short_locals) { site.locals[i] = value }
  site
}

table kind_of(opcode: Opcode) -> Kind {
  :move                       => :move
  :add                        => :add
  :subtract                   => :subtract
  :multiply                   => :multiply
  :divide                     => :divide
  :remainder                  => :remainder
  :bit_and                    => :bit_and
  :bit_or                     => :bit_or
  :bit_xor                    => :bit_xor
  :shift_left                 => :shift_left
  :shift_right                => :shift_right
  :load                       => :load
  :store                      => :store
  :jump                       => :jump
  :if_equal                   => :if_equal
  :if_unequal                 => :if_unequal
  :if_at_most or :if_at_least => :if_at_most
  :if_less or :if_greater     => :if_less
  :call                       => :call
  :leave                      => :leave
  :allocate                   => :allocate
  :print                      => :slow
}

table pair_of(first: Kind, second: Kind) -> Kind? {
  :if_equal   | :load       => :if_equal_load
  :if_unequal | :load       => :if_unequal_load
  :if_at_most | :load       => :if_at_most_load
  :if_less    | :load       => :if_less_load
  :load       | :if_equal   => :load_if_equal
  :load       | :if_unequal => :load_if_unequal
  :load       | :if_at_most => :load_if_at_most
  :load       | :if_less    => :load_if_less
  :load       | :add        => :load_add
  :load       | :store      => :load_store
  :load       | :call       => :load_call
  :store      | :add        => :store_add
  :store      | :leave      => :store_leave
  :add        | :if_equal   => :add_if_equal
  :add        | :if_unequal => :add_if_unequal
  :add        | :if_at_most => :add_if_at_most
  :add        | :if_less    => :add_if_less
  :add        | :add        => :add_add
  :add        | :jump       => :add_jump
  _           | _           => none
}
