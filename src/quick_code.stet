// Prepares a program for the machine's inner loop. There's an op for each instruction, at the same
// position, so the machine can change between the two forms anywhere.
import ./assembler { Instruction, Opcode, Program, Routine }

// An op names a register by a byte, so that the inner loop needs no bounds checks on them.
pub const max_registers = 255

// A call always copies this many arguments and other registers, which is quicker than counting.
pub const short_arguments = 4
pub const short_locals = 8

pub type Kind =
  | slow  // The inner loop leaves this to the outer one.
  | move
  | add
  | subtract
  | multiply
  | divide
  | remainder
  | bit_and
  | bit_or
  | bit_xor
  | shift_left
  | shift_right
  | load
  | store
  | jump
  | if_equal
  | if_unequal
  | if_at_most
  | if_less
  | call   // a = the call that `target` is the site of, from a routine with b registers
  | leave  // return a from the routine `target`, which has b registers

// Unless a kind says otherwise, a, b and c are the instruction's registers.
pub data Op { kind: Kind, a: u8 = 0, b: u8 = 0, c: u8 = 0, target: u32 = 0 }

// What a call instruction needs to know of its callee.
pub data Site {
  entry: u32,
  register_count: u8,
  parameter_count: u8,
  is_short: Bool,  // whether the two arrays are enough to set up the callee's registers
  arguments: [u8; short_arguments],
  locals: [Int; short_locals],
}

pub type QuickCode { pub readonly ops: List<Op> = [], pub readonly sites: List<Site> = [] }

pub fn prepare(program: Program) -> QuickCode {
  var code = QuickCode {}
  for position, instruction in program.code {
    op = code.translate(program, program.owners[position], instruction)
    code.ops.push(op)
  }

  code
}

const slow = Op { kind: :slow }

fn is_small(routine: Routine) -> Bool { routine.registers.size <= max_registers }

fn QuickCode.translate(edit self, program: Program, routine: Int, instruction: Instruction) -> Op {
  if not is_small(program.routines[routine]) { return slow }
  Instruction { opcode, a, b, c } = instruction
  kind = kind_of(opcode)
  register_count = u8(program.routines[routine].registers.size)
  match opcode {
    :allocate | :print => slow
    :jump | :if_equal | :if_unequal | :if_at_most | :if_less => Op {
      kind,
      b: u8(b),
      c: u8(c),
      target: a,
    }
    :if_at_least | :if_greater => Op { kind, b: u8(c), c: u8(b), target: a }
    :leave => Op { kind, a: u8(a), b: register_count, target: u32(routine) }
    :call => {
      callee = program.routines[b]
      if not is_small(callee) { return slow }
      @sites.push(site_of(callee, program.arguments[c..][..callee.parameter_count]))
      Op { kind, a: u8(a), b: register_count, target: u32(@sites.size - 1) }
    }
    else => Op { kind, a: u8(a), b: u8(b), c: u8(c) }
  }
}

fn site_of(callee: Routine, arguments: [u32]) -> Site {
  locals = callee.registers[arguments.size..]
  var site = Site {
    entry: u32(callee.entry),
    register_count: u8(callee.registers.size),
    parameter_count: u8(arguments.size),
    is_short: arguments.size <= short_arguments and locals.size <= short_locals,
    arguments: [0; short_arguments],
    locals: [0; short_locals],
  }

  for i, source in arguments.first_items(short_arguments) { site.arguments[i] = u8(source) }
  for i, value in locals.first_items(short_locals) { site.locals[i] = value }
  site
}

table kind_of(opcode: Opcode) -> Kind {
  :move                       => :move
  :add                        => :add
  :subtract                   => :subtract
  :multiply                   => :multiply
  :divide                     => :divide
  :remainder                  => :remainder
  :bit_and                    => :bit_and
  :bit_or                     => :bit_or
  :bit_xor                    => :bit_xor
  :shift_left                 => :shift_left
  :shift_right                => :shift_right
  :load                       => :load
  :store                      => :store
  :jump                       => :jump
  :if_equal                   => :if_equal
  :if_unequal                 => :if_unequal
  :if_at_most or :if_at_least => :if_at_most
  :if_less or :if_greater     => :if_less
  :call                       => :call
  :leave                      => :leave
  :allocate or :print         => :slow
}
