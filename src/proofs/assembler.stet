// What the assembler's proofs use.
part of assembler

// Whether the definitions are numbered in order, and each has a body that stops at its `end`.
spec fn are_numbered(definitions: Map<Text, Definition>) -> Bool {
  every i, entry in definitions.entry_list() {
    entry.value.index == i and is_whole(entry.value.body)
  }
}

spec fn is_whole(body: [Line]) -> Bool {
  body.size > 0 and body[body.size - 1].statement is :end and has_no_routine(body)
}

spec fn has_no_routine(body: [Line]) -> Bool {
  every line in body { line.statement is not :routine(_, _) }
}

spec fn instruction_count(body: [Line]) -> Int {
  body.count(line => line.statement is not :label(_))
}

spec fn parameter_counts(definitions: Map<Text, Definition>) -> [Int] {
  definitions.entry_list().map(entry => Int(entry.value.parameters.size))
}

spec fn Scope.has_labels_in(self, first: Int, end: Int) -> Bool {
  every _, position in @labels { first <= position < end }
}

// The routines so far are well formed, if those to come have these numbers of parameters.
spec fn Program.is_sound_so_far(self, counts: [Int]) -> Bool {
  opaque
  @lines.size == @code.size
    and @owners.size == @code.size
    and @routines.size <= counts.size
    and (every i in 0..@routines.size {
      @has_routine(i) and @routines[i].parameter_count == counts[i]
    })
    and every position in 0..@code.size { @has_instruction(position, counts) }
}

// The instructions from `first` on belong to a routine whose code ends at `end`.
spec fn Program.has_body(
  self,
  first: Int,
  end: Int,
  owner: Int,
  register_count: Int,
  counts: [Int],
) -> Bool {
  0 <= first
    and @lines.size == @code.size
    and @owners.size == @code.size
    and every position in first..@code.size {
      @owners[position] == owner
        and @code[position].has_operands(register_count, @arguments, counts)
        and (not may_jump(@code[position].opcode) or first <= @code[position].a < end)
    }
}

spec fn Program.extends(self, before: Program) -> Bool {
  before.code.is_prefix_of(@code)
    and before.owners.is_prefix_of(@owners)
    and before.arguments.is_prefix_of(@arguments)
}

proof fn one_more_routine(before: Program, after: Program, counts: [Int]) {
  spec owner = before.routines.size

  require before.is_sound_so_far(counts), after.extends(before), owner < counts.size
  require after.routines.size == owner + 1, before.routines.is_prefix_of(after.routines)

  spec routine = after.routines[owner]

  require routine.entry == before.code.size < after.code.size,
    after.code[after.code.size - 1].opcode is :leave
  require routine.parameter_count == counts[owner] <= routine.registers.size
  require after.has_body(before.code.size, after.code.size, owner, routine.registers.size, counts)

  claim after.is_sound_so_far(counts)
}
