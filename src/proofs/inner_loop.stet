// The terms that the inner loop's claims use, and its lemmas.
part of machine

spec fn Cursor.steps_taken(self) -> Int { @deadline - @fuel + (@position - @anchor) }

// While the inner loop runs, the cursor has the machine's position and steps.
spec fn Machine.view_at(self, cursor: Cursor) -> View {
  View { ..@view(), position: cursor.position, steps: cursor.steps_taken() }
}

// The cursor can't pass the step limit before it's out of fuel.
spec fn Cursor.ends_by(self, max_steps: Int) -> Bool {
  @anchor >= 0 and @deadline + @ops.size <= max_steps
}

spec fn Cursor.can_run(self, program: Program, sites: [Site], max_steps: Int) -> Bool {
  @fuel >= 0
    and @ends_by(max_steps)
    and quick_code.are_for(@ops, program.code)
    and quick_code.have_routines(@ops, sites, program)
}

// Whether the window covers all the registers of the routine that the cursor is in.
spec fn Cursor.has_registers_in_window(self, program: Program) -> Bool {
  program.register_count(@position) <= window_size
}

spec fn Cursor.goes_on_from(self, before: Cursor) -> Bool {
  @ops == before.ops and @deadline == before.deadline and @anchor >= 0
}

spec fn Cursor.is_at(self, kind: Kind) -> Bool { quick_code.begins_with(@ops, @position, kind) }

spec fn Break.kind(self) -> Kind {
  match self {
    :call => :call
    :leave => :leave
    :allocate => :allocate
  }
}

spec fn kind_of_branch(relation: Relation) -> Kind {
  match relation {
    :equal => :if_equal
    :unequal => :if_unequal
    :at_most => :if_at_most
    :less => :if_less
  }
}

// The trail has got to where the cursor is, with these registers.
spec fn Cursor.is_on(self, registers: [Int]) -> Bool {
  quick_code.are_for(@ops, @trail.code)
    and @trail.to.position == @position
    and @trail.to.steps == @steps_taken()
    and @trail.to.registers == registers
    and @anchor >= 0
    and @steps_taken() <= @deadline + @ops.size
}

spec fn Cursor.is_on_all<C: Word, S: Word>(
  self,
  registers: [Int],
  memory: [C],
  meter: Meter<S>,
) -> Bool {
  @is_on(registers)
    and @trail.to.cells == word.values(memory)
    and @trail.to.records == meter.records
    and meter.cell_count() == memory.size
}

// It's on the same trail as before, and has fuel unless it has stopped.
spec fn Cursor.keeps_to(self, before: Cursor, has_stopped: Bool) -> Bool {
  @goes_on_from(before)
    and @trail.code == before.trail.code
    and @trail.from == before.trail.from
    and (has_stopped or @fuel >= 0)
}

spec fn Cursor.keeps_memory(self, before: Cursor) -> Bool {
  @trail.to.cells == before.trail.to.cells and @trail.to.records == before.trail.to.records
}

// Whether the op at the cursor is one that puts this value in a register.
spec fn Cursor.computes(self, registers: [Int], value: Int) -> Bool {
  op = @ops.get(@position) else return false
  opcode: Opcode? = match op.kind.first() {
    :move => :move
    :add => :add
    :subtract => :subtract
    :multiply => :multiply
    :divide => :divide
    :remainder => :remainder
    :bit_and => :bit_and
    :bit_or => :bit_or
    :bit_xor => :bit_xor
    :shift_left => :shift_left
    :shift_right => :shift_right
    else => none
  }

  opcode is some(known)
    and core.computed(known, core.get(registers, op.b), core.get(registers, op.c)) == value
}

spec fn Cursor.is_jumping(self) -> Bool {
  op = @ops.get(@position) else return false
  (x, y) = (core.get(@trail.to.registers, op.b), core.get(@trail.to.registers, op.c))
  match op.kind.first() {
    :jump => true
    :if_equal => x == y
    :if_unequal => x != y
    :if_at_most => x <= y
    :if_less => x < y
    else => false
  }
}

proof fn View.is_at_op(self, program: Program, cursor: Cursor, sites: [Site]) {
  require @is_sound(program),
    cursor.can_run(program, sites, @max_steps),
    @position == cursor.position,
    @steps == cursor.steps_taken()
  claim cursor.ops.size == program.code.size
    and @is_at(program, program.code[@position])
    and @leads_to(program, self)

  spec op = cursor.ops[@position]
  claim op.stands_for(op.kind.first(), program.code[@position], @position)
  claim op.has_routines(op.kind.first(), sites, program, @position)

  @leads_to_itself(program)
}
