// The machine's inner loop, which runs the usual case of each op. It stops before anything else,
// such as a fault, and leaves that instruction to the outer loop.
part of machine

// The inner loop sees this many registers from the start of a call's, which is room for its own and
// a callee's.
const window_size = 2 * (assembler.max_small_footprint + 1) + quick_code.short_locals

// The inner loop doesn't count each step, since only a jump breaks the tie between steps and
// positions. The machine has taken `deadline - fuel` steps, and one more for each op from `anchor`
// to `position`. The loop stops at the first jump that leaves no fuel.
type Cursor {
  ops: [Op],
  position: Int,
  anchor: Int,
  deadline: Int,
  fuel: Int,
  trail: ProofOnly<Trail>,  // the instructions' steps since the last call, return or allocation
}

type Stop {}

type Break = call | leave | allocate

// Takes about `allowance` steps at most, and never more than the program's length over that.
// Returns whether it stopped because the allowance was spent.
fn Machine.run_quickly(
  edit self,
  program: Program,
  code: QuickCode,
  allowance: Int,
  on_call: fn(CallEvent),
) -> Bool {
  spec first = (old self).view()
  proved require first.is_sound(program)
    and code.is_for(program)
    and not quick_code.begins_with(code.ops, @position, :slow)
  proved require 0 < allowance <= @max_steps - @steps - program.code.size
  claim first.leads_to(program, @view())

  if @base + window_size > @registers.size { @registers.grow_to(@base + 2 * window_size, 0) }
  proof first.has_more_registers(program, @view())
  var cursor = Cursor {
    ops: code.ops,
    position: @position,
    anchor: @position,
    deadline: @steps + allowance,
    fuel: allowance,
    trail: proof_only(Trail.new(program.code, first.core(0))),
  }

  {
    while cursor.fuel >= 0 and @base + window_size <= @registers.size {
      invariant cursor.ops == code.ops
        and cursor.ends_by(@max_steps)
        and first.leads_to(program, @view_at(cursor))

      reached = @run_to_break(edit cursor, proof_only(program), proof_only(code.sites))
      proof first.goes_through(program, @view_at(cursor))
      match reached {
        :call => @call_quickly(edit cursor, program, code.sites, on_call)
        :allocate => @allocate_quickly(edit cursor, proof_only(program), proof_only(code.sites))
        :leave => @leave_quickly(edit cursor, proof_only(program), proof_only(code.sites), on_call)
      }
    }
  } catch Stop {} {}

  @position = cursor.position
  @steps = cursor.steps()
  cursor.fuel < 0
}

// Runs `run_within_call` on the innermost call's window.
inline fn Machine.run_to_break(
  edit self,
  edit cursor: Cursor,
  program: ProofOnly<Program>,
  sites: ProofOnly<[Site]>,
) -> Break {
  spec first = (old self).view_at(old cursor)
  proved require first.is_sound(program)
    and cursor.can_run(program, sites, @max_steps)
    and cursor.has_registers_in_window(program)
  claim first.leads_to(program, @view_at(cursor)) and cursor.goes_on_from(old cursor)
  claim if succeeds { cursor.fuel >= 0 and cursor.is_at(result.kind()) }

  cursor.trail = proof_only(Trail.new(program.code, first.core(window_size)))
  edit registers = @registers[@base..][..window_size]
  reached = cursor.run_within_call(edit registers, edit @memory, edit @meter) catch Stop {} {
    proof first.runs(program, window_size, @view_at(cursor))
    fail Stop {}
  }

  proof first.runs(program, window_size, @view_at(cursor))
  reached
}

// Runs up to the next call, return or allocation, any of which may move the registers or the
// memory.
inline fn Cursor.run_within_call<C: Word, S: Word>(
  edit self,
  edit r: [Int],
  edit memory: [C],
  edit meter: Meter<S>,
) -> Break {
  proved require @fuel >= 0 and @is_on_all(r, memory, meter)
  claim @keeps_to(old self, fails) and @is_on_all(r, memory, meter)
  claim meter.ledger == (old meter).ledger
  claim if succeeds { @is_at(result.kind()) }

  loop {
    invariant @keeps_to(old self, false)
      and @is_on_all(r, memory, meter)
      and meter.ledger == (old meter).ledger

    proof quick_code.op_is_sound(@ops, @trail.code, @position)
    op = @op()
    match op.kind {
      :slow => fail Stop {}
      :move => @set(edit r, r[op.b])
      :add => @add(edit r)
      :subtract => @set(edit r, r[op.b] -% r[op.c])
      :multiply => @set(edit r, r[op.b] *% r[op.c])
      :divide => @set(edit r, r[op.b] / usual_divisor(r[op.c]))
      :remainder => @set(edit r, r[op.b] % usual_divisor(r[op.c]))
      :bit_and => @set(edit r, r[op.b] & r[op.c])
      :bit_or => @set(edit r, r[op.b] | r[op.c])
      :bit_xor => @set(edit r, r[op.b] ^ r[op.c])
      :shift_left => @set(edit r, r[op.b] <<% usual_shift(r[op.c]))
      :shift_right => @set(edit r, r[op.b] >> usual_shift(r[op.c]))
      :load => @load(edit r, memory, edit meter)
      :store => @store(r, edit memory, edit meter)
      :jump => @jump()
      :if_equal => _ = @branch(r, :equal)
      :if_unequal => _ = @branch(r, :unequal)
      :if_at_most => _ = @branch(r, :at_most)
      :if_less => _ = @branch(r, :less)
      :call => return :call
      :leave => return :leave
      :allocate => return :allocate
      :if_equal_load => if not @branch(r, :equal) { @load(edit r, memory, edit meter) }
      :if_unequal_load => if not @branch(r, :unequal) { @load(edit r, memory, edit meter) }
      :if_at_most_load => if not @branch(r, :at_most) { @load(edit r, memory, edit meter) }
      :if_less_load => if not @branch(r, :less) { @load(edit r, memory, edit meter) }
      :load_if_equal => {
        @load(edit r, memory, edit meter)
        _ = @branch(r, :equal)
      }
      :load_if_unequal => {
        @load(edit r, memory, edit meter)
        _ = @branch(r, :unequal)
      }
      :load_if_at_most => {
        @load(edit r, memory, edit meter)
        _ = @branch(r, :at_most)
      }
      :load_if_less => {
        @load(edit r, memory, edit meter)
        _ = @branch(r, :less)
      }
      :load_add => {
        @load(edit r, memory, edit meter)
        @add(edit r)
      }
      :load_store => {
        @load(edit r, memory, edit meter)
        @store(r, edit memory, edit meter)
      }
      :load_call => {
        @load(edit r, memory, edit meter)
        return :call
      }
      :store_add => {
        @store(r, edit memory, edit meter)
        @add(edit r)
      }
      :store_leave => {
        @store(r, edit memory, edit meter)
        return :leave
      }
      :add_if_equal => {
        @add(edit r)
        _ = @branch(r, :equal)
      }
      :add_if_unequal => {
        @add(edit r)
        _ = @branch(r, :unequal)
      }
      :add_if_at_most => {
        @add(edit r)
        _ = @branch(r, :at_most)
      }
      :add_if_less => {
        @add(edit r)
        _ = @branch(r, :less)
      }
      :add_add => {
        @add(edit r)
        @add(edit r)
      }
      :add_jump => {
        @add(edit r)
        @jump()
      }
    }
  }
}

inline fn Cursor.op(self) -> read Op { @ops[@position] }

inline fn Cursor.steps(self) -> Int { @deadline - @fuel + (@position - @anchor) }

inline fn Cursor.set(edit self, edit registers: [Int], value: Int) {
  proved require @fuel >= 0 and @is_on(registers) and @computes(registers, value)
  claim @keeps_to(old self, false) and @is_on(registers) and @keeps_memory(old self)
  claim @position == old @position + 1

  registers[@op().a] = value
  @trail = proof_only(@trail.next())
  @position += 1
}

inline fn Cursor.add(edit self, edit registers: [Int]) {
  proved require @fuel >= 0 and @is_on(registers) and @is_at(:add)
  claim @keeps_to(old self, false) and @is_on(registers) and @keeps_memory(old self)
  claim @position == old @position + 1

  @set(edit registers, registers[@op().b] +% registers[@op().c])
}

inline fn Cursor.cell(self, registers: [Int], cell_count: Size) -> Int {
  claim if succeeds {
    result == core.cell_at(registers[@op().b], registers[@op().c])
  }

  cell = registers[@op().b] +% registers[@op().c] -% 1
  if not 0 <= cell < cell_count { fail Stop {} }
  cell
}

inline fn Cursor.load<C: Word, S: Word>(
  edit self,
  edit registers: [Int],
  memory: [C],
  edit meter: Meter<S>,
) {
  proved require @fuel >= 0 and @is_on_all(registers, memory, meter) and @is_at(:load)
  claim @keeps_to(old self, false)
    and @is_on_all(registers, memory, meter)
    and meter.ledger == (old meter).ledger
  claim if succeeds { @position == old @position + 1 }

  cell = @cell(registers, memory.size)
  registers[@op().a] = memory[cell].value()
  @position += 1
  meter.read(cell)
  @trail = proof_only(@trail.next())
}

inline fn Cursor.store<C: Word, S: Word>(
  edit self,
  registers: [Int],
  edit memory: [C],
  edit meter: Meter<S>,
) {
  proved require @fuel >= 0 and @is_on_all(registers, memory, meter) and @is_at(:store)
  claim @keeps_to(old self, false)
    and @is_on_all(registers, memory, meter)
    and meter.ledger == (old meter).ledger
  claim if succeeds { @position == old @position + 1 }

  cell = @cell(registers, memory.size)
  value = registers[@op().a]
  if not word.fits<C>(value) { fail Stop {} }
  memory[cell] = C.from_int(value)
  meter.write(cell)
  @position += 1
  @trail = proof_only(@trail.next())
}

// Returns whether it jumped.
inline fn Cursor.branch(edit self, registers: [Int], relation: Relation) -> Bool {
  proved require @fuel >= 0 and @is_on(registers) and @is_at(kind_of_branch(relation))
  claim @keeps_to(old self, fails) and @is_on(registers) and @keeps_memory(old self)
  claim if succeeds and not result { @position == old @position + 1 }

  if relation.holds(registers[@op().b], registers[@op().c]) {
    @jump()
    return true
  }

  @position += 1
  @trail = proof_only(@trail.next())
  false
}

inline fn Cursor.jump(edit self) {
  proved require @fuel >= 0 and @is_on(@trail.to.registers) and @is_jumping()
  claim @keeps_to(old self, fails)
    and @is_on((old self).trail.to.registers)
    and @keeps_memory(old self)

  @trail = proof_only(@trail.next())
  skipped = @op().operand
  @fuel += skipped
  if @fuel < 0 {
    @position += Int(skipped) + 1
    fail Stop {}
  }

  @position += Int(skipped) + 1
}

// Takes one step, which ends at the target.
inline fn Cursor.move_to(edit self, target: Int) {
  @fuel -= @position + 1 - @anchor
  @position = target
  @anchor = target
}

inline fn usual_divisor(divisor: Int) -> Int {
  if divisor is 0 | -1 { fail Stop {} }
  divisor
}

inline fn usual_shift(count: Int) -> Int {
  if not 0 <= count <= 63 { fail Stop {} }
  count
}

inline fn Machine.call_quickly(
  edit self,
  edit cursor: Cursor,
  program: Program,
  sites: [Site],
  on_call: fn(CallEvent),
) {
  spec at = (old self).view_at(old cursor)
  proved require at.is_sound(program)
    and cursor.can_run(program, sites, @max_steps)
    and cursor.is_at(:call)
  claim at.leads_to(program, @view_at(cursor)) and cursor.goes_on_from(old cursor)
  claim if succeeds { cursor.has_registers_in_window(program) }

  proof at.is_at_op(program, cursor, sites)
  proof instruction_is_sound(program, at.position)
  op = cursor.op()
  site = sites[op.operand]
  cells = Int(site.register_count) + cells_per_call
  if cells > @free_cells or not @meter.can_enter() { fail Stop {} }
  @free_cells -= cells

  edit registers = @registers[@base..][..window_size]
  offset = Int(op.b) + 1
  registers[op.b] = cursor.position
  if site.is_short {
    set_up_short_call(edit registers, offset, site)
  } else {
    set_up_registers(edit registers, offset, program, program.code[cursor.position])
  }

  @base += offset
  called_at = cursor.position
  cursor.move_to(site.entry)
  @begin_call(called_at, cursor.steps(), on_call)
  proof at.calls(program, program.code[at.position], @view_at(cursor))
}

// Any arguments past the callee's last are overwritten by its other registers.
inline fn set_up_short_call(edit registers: [Int], offset: Int, site: Site) {
  claim every i in 0..offset { registers[i] == (old registers)[i] }
  claim every i in 0..min(site.parameter_count, quick_code.short_arguments) {
    site.arguments[i] >= offset or registers[offset + i] == (old registers)[site.arguments[i]]
  }

  claim every i in 0..quick_code.short_locals {
    registers[offset + site.parameter_count + i] == site.locals[i]
  }

  for i in 0..quick_code.short_arguments { registers[offset + i] = registers[site.arguments[i]] }
  registers[offset + site.parameter_count..][..quick_code.short_locals].copy_from(site.locals)
}

inline fn Machine.leave_quickly(
  edit self,
  edit cursor: Cursor,
  program: ProofOnly<Program>,
  sites: ProofOnly<[Site]>,
  on_call: fn(CallEvent),
) {
  spec at = (old self).view_at(old cursor)
  proved require at.is_sound(program)
    and cursor.can_run(program, sites, @max_steps)
    and cursor.is_at(:leave)
  claim at.leads_to(program, @view_at(cursor)) and cursor.goes_on_from(old cursor)
  claim if succeeds { cursor.has_registers_in_window(program) }

  proof at.is_at_op(program, cursor, sites)
  proof instruction_is_sound(program, at.position)
  if @base == 0 { fail Stop {} }
  Op { a: result, b: register_count, operand: routine, .. } = cursor.op()
  called_at = @registers[@base - 1]
  call = cursor.ops[called_at]
  if call.kind is not :call { fail Stop {} }

  proof at.has_a_caller(program)
  proof quick_code.op_has_routines(cursor.ops, sites, program, called_at)
  value = @registers[@base + result]
  @free_cells += Int(register_count) + cells_per_call
  @base -= Int(call.b) + 1
  @registers[@base + call.a] = value
  cursor.move_to(called_at + 1)
  @finish_call(routine, cursor.steps(), on_call)
  proof at.returns(program, program.code[at.position], View {
    ..at,
    steps: at.steps + 1,
    records: @meter.records,
    ledger: @meter.ledger,
    shown: @shown,
  })
}

inline fn Machine.allocate_quickly(
  edit self,
  edit cursor: Cursor,
  program: ProofOnly<Program>,
  sites: ProofOnly<[Site]>,
) {
  spec at = (old self).view_at(old cursor)
  proved require at.is_sound(program)
    and cursor.can_run(program, sites, @max_steps)
    and cursor.is_at(:allocate)
  claim at.leads_to(program, @view_at(cursor)) and cursor.goes_on_from(old cursor)
  claim if succeeds { cursor.has_registers_in_window(program) }

  proof at.is_at_op(program, cursor, sites)
  op = cursor.op()
  count = @registers[@base + op.b]
  if not 0 <= count <= min(@free_cells, cursor.fuel) { fail Stop {} }
  cursor.fuel -= count
  cursor.position += 1
  @add_cells(op.a, count)
  proof at.allocates(program, program.code[at.position])
}
