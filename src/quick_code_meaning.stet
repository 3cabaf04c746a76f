// What it means for ops to stand for a program's instructions, for claims.
part of quick_code

pub spec fn QuickCode.is_for(self, program: Program) -> Bool {
  are_for(@ops, program.code) and have_routines(@ops, @sites, program)
}

// The two ops that a pair runs.
pub spec fn Kind.halves(self) -> (Kind, Kind)? {
  match self {
    :if_equal_load => (:if_equal, :load)
    :if_unequal_load => (:if_unequal, :load)
    :if_at_most_load => (:if_at_most, :load)
    :if_less_load => (:if_less, :load)
    :load_if_equal => (:load, :if_equal)
    :load_if_unequal => (:load, :if_unequal)
    :load_if_at_most => (:load, :if_at_most)
    :load_if_less => (:load, :if_less)
    :load_add => (:load, :add)
    :load_store => (:load, :store)
    :load_call => (:load, :call)
    :store_add => (:store, :add)
    :store_leave => (:store, :leave)
    :add_if_equal => (:add, :if_equal)
    :add_if_unequal => (:add, :if_unequal)
    :add_if_at_most => (:add, :if_at_most)
    :add_if_less => (:add, :if_less)
    :add_add => (:add, :add)
    :add_jump => (:add, :jump)
    else => none
  }
}

pub spec fn Kind.first(self) -> Kind {
  if @halves() is some((first, _)) { first } else { self }
}

// Whether the op at a position does this, and perhaps more.
pub spec fn begins_with(ops: [Op], position: Int, kind: Kind) -> Bool {
  ops.get(position) is some(op) and op.kind.first() == kind
}

pub spec fn is_paired(ops: [Op], position: Int) -> Bool {
  if ops.get(position) is some(op) and op.kind.halves() is some((_, second)) {
    begins_with(ops, position + 1, second)
  }
}

// All that the ops which stay within a call rely on.
pub spec fn are_for(ops: [Op], code: [Instruction]) -> Bool {
  opaque
  ops.size == code.size and every position in 0..ops.size {
    is_paired(ops, position)
      and ops[position].stands_for(ops[position].kind.first(), code[position], position)
  }
}

pub spec fn Op.stands_for(self, kind: Kind, instruction: Instruction, position: Int) -> Bool {
  Instruction { opcode, a, b, c, stored, .. } = instruction
  kind is :slow
    or kind == kind_of(opcode) and match opcode {
      :jump => position + 1 + @operand == a
      :if_equal | :if_unequal | :if_at_most | :if_less =>
        position + 1 + @operand == a and names(@b, b) and names(@c, c)
      :if_at_least | :if_greater => position + 1 + @operand == a and names(@b, c) and names(@c, b)
      :call => @a == a
      :leave => names(@a, b)
      :move | :allocate => @a == a and names(@b, b)
      :store => names(@a, stored) and names(@b, b) and names(@c, c)
      else => @a == a and names(@b, b) and names(@c, c)
    }
}

spec fn names(register: u8, operand: Operand) -> Bool { operand == :register(register) }

// What calls and returns rely on besides. Any op that isn't slow is in a small routine.
pub spec fn have_routines(ops: [Op], sites: [Site], program: Program) -> Bool {
  opaque
  every position in 0..ops.size {
    ops[position].has_routines(ops[position].kind.first(), sites, program, position)
  }
}

pub spec fn Op.has_routines(
  self,
  kind: Kind,
  sites: [Site],
  program: Program,
  position: Int,
) -> Bool {
  instruction = program.code.get(position) else return false
  kind is :slow
    or program.footprint(position)
        == program.register_count(position)
        <= assembler.max_small_footprint
      and match kind {
        :leave => @b == program.register_count(position)
          and program.owners.get(position) is some(owner)
          and owner == @operand
        :call => @b == program.register_count(position)
          and sites.get(@operand) is some(site)
          and site.is_for(program, instruction)
        else => true
      }
}

pub spec fn Site.is_for(self, program: Program, call: Instruction) -> Bool {
  callee = program.routines.get(call.callee) else return false
  count = callee.parameter_count
  @entry == callee.entry
    and @register_count == callee.registers.size == callee.footprint
    and @parameter_count == count
    and (not @is_short
      or (count <= short_arguments
        and callee.registers.size <= count + short_locals
        and (every i in 0..count {
          program.arguments.get(call.first_argument + i) is some(source)
            and names(@arguments[i], source)
        })
        and every i in count..callee.registers.size { @locals[i - count] == callee.registers[i] }))
}

pub proof fn op_is_sound(ops: [Op], code: [Instruction], position: Int) {
  require are_for(ops, code)
  claim ops.size == code.size and is_paired(ops, position)
  claim if 0 <= position < ops.size {
    ops[position].stands_for(ops[position].kind.first(), code[position], position)
  }
}

pub proof fn op_has_routines(ops: [Op], sites: [Site], program: Program, position: Int) {
  require have_routines(ops, sites, program), 0 <= position < ops.size
  claim ops[position].has_routines(ops[position].kind.first(), sites, program, position)
}
