// The machine's inner loop, which runs the usual case of each op. It stops before anything else,
// such as a fault, and leaves that instruction to the outer loop.
part of machine

// The inner loop sees this many registers from the start of a call's, which is room for its own and
// a callee's.
const window_size = 2 * (quick_code.max_registers + 1) + quick_code.short_locals

// The inner loop doesn't count each step, since only a jump breaks the tie between steps and
// positions. The machine has taken `deadline - fuel` steps, and one more for each op from `anchor`
// to `position`. The loop stops at the first jump that leaves no fuel.
type Cursor { ops: [Op], position: Int, anchor: Int, deadline: Int, fuel: Int }

type Stop {}

type Break = call | leave | allocate

// Takes about `allowance` steps at most, and never more than the program's length over that.
// Returns whether it stopped because the allowance was spent.
fn Machine.run_quickly(
  edit self,
  program: Program,
  code: QuickCode,
  allowance: Int,
  on_return: fn(Int, Measurement),
) -> Bool {
  spec first = (old self).view()
  proved require first.is_sound(program) and code.is_for(program)
  proved require 0 < allowance <= @max_steps - @steps - program.code.size
  claim first.leads_to(program, @view())

  if @base + window_size > @registers.size { @registers.grow_to(@base + 2 * window_size, 0) }
  var cursor = Cursor {
    ops: code.ops,
    position: @position,
    anchor: @position,
    deadline: @steps + allowance,
    fuel: allowance,
  }

  {
    while cursor.fuel >= 0 and @base + window_size <= @registers.size {
      edit registers = @registers[@base..][..window_size]
      match cursor.run_within_call(edit registers, edit @memory, edit @meter) {
        :call => @call_quickly(edit cursor, program, code.sites)
        :allocate => @allocate_quickly(edit cursor)
        :leave => @leave_quickly(edit cursor, on_return)
      }
    }
  } catch Stop {} {}

  @position = cursor.position
  @steps = cursor.steps()
  cursor.fuel < 0
}

// Runs up to the next call, return or allocation, any of which may move the registers or the
// memory.
inline fn Cursor.run_within_call<C: Word, S: Word>(
  edit self,
  edit r: [Int],
  edit memory: [C],
  edit meter: Meter<S>,
) -> Break {
  loop {
    op = @op()
    match op.kind {
      :slow => fail Stop {}
      :move => @set(edit r, r[op.b])
      :add => @add(edit r)
      :subtract => @set(edit r, r[op.b] -% r[op.c])
      :multiply => @set(edit r, r[op.b] *% r[op.c])
      :divide => @set(edit r, r[op.b] / usual_divisor(r[op.c]))
      :remainder => @set(edit r, r[op.b] % usual_divisor(r[op.c]))
      :bit_and => @set(edit r, r[op.b] & r[op.c])
      :bit_or => @set(edit r, r[op.b] | r[op.c])
      :bit_xor => @set(edit r, r[op.b] ^ r[op.c])
      :shift_left => @set(edit r, r[op.b] <<% usual_shift(r[op.c]))
      :shift_right => @set(edit r, r[op.b] >> usual_shift(r[op.c]))
      :load => @load(edit r, memory, edit meter)
      :store => @store(r, edit memory, edit meter)
      :jump => @jump()
      :if_equal => _ = @branch(r, :equal)
      :if_unequal => _ = @branch(r, :unequal)
      :if_at_most => _ = @branch(r, :at_most)
      :if_less => _ = @branch(r, :less)
      :call => return :call
      :leave => return :leave
      :allocate => return :allocate
      :if_equal_load => if not @branch(r, :equal) { @load(edit r, memory, edit meter) }
      :if_unequal_load => if not @branch(r, :unequal) { @load(edit r, memory, edit meter) }
      :if_at_most_load => if not @branch(r, :at_most) { @load(edit r, memory, edit meter) }
      :if_less_load => if not @branch(r, :less) { @load(edit r, memory, edit meter) }
      :load_if_equal => {
        @load(edit r, memory, edit meter)
        _ = @branch(r, :equal)
      }
      :load_if_unequal => {
        @load(edit r, memory, edit meter)
        _ = @branch(r, :unequal)
      }
      :load_if_at_most => {
        @load(edit r, memory, edit meter)
        _ = @branch(r, :at_most)
      }
      :load_if_less => {
        @load(edit r, memory, edit meter)
        _ = @branch(r, :less)
      }
      :load_add => {
        @load(edit r, memory, edit meter)
        @add(edit r)
      }
      :load_store => {
        @load(edit r, memory, edit meter)
        @store(r, edit memory, edit meter)
      }
      :load_call => {
        @load(edit r, memory, edit meter)
        return :call
      }
      :store_add => {
        @store(r, edit memory, edit meter)
        @add(edit r)
      }
      :store_leave => {
        @store(r, edit memory, edit meter)
        return :leave
      }
      :add_if_equal => {
        @add(edit r)
        _ = @branch(r, :equal)
      }
      :add_if_unequal => {
        @add(edit r)
        _ = @branch(r, :unequal)
      }
      :add_if_at_most => {
        @add(edit r)
        _ = @branch(r, :at_most)
      }
      :add_if_less => {
        @add(edit r)
        _ = @branch(r, :less)
      }
      :add_add => {
        @add(edit r)
        @add(edit r)
      }
      :add_jump => {
        @add(edit r)
        @jump()
      }
    }
  }
}

inline fn Cursor.op(self) -> read Op { @ops[@position] }

inline fn Cursor.steps(self) -> Int { @deadline - @fuel + (@position - @anchor) }

inline fn Cursor.set(edit self, edit registers: [Int], value: Int) {
  registers[@op().a] = value
  @position += 1
}

inline fn Cursor.add(edit self, edit registers: [Int]) {
  @set(edit registers, registers[@op().b] +% registers[@op().c])
}

inline fn Cursor.cell(self, registers: [Int], cell_count: Size) -> Int {
  cell = registers[@op().b] +% registers[@op().c] -% 1
  if not 0 <= cell < cell_count { fail Stop {} }
  cell
}

inline fn Cursor.load<C: Word, S: Word>(
  edit self,
  edit registers: [Int],
  memory: [C],
  edit meter: Meter<S>,
) {
  cell = @cell(registers, memory.size)
  @set(edit registers, memory[cell].value())
  meter.read(cell)
}

inline fn Cursor.store<C: Word, S: Word>(
  edit self,
  registers: [Int],
  edit memory: [C],
  edit meter: Meter<S>,
) {
  cell = @cell(registers, memory.size)
  value = registers[@op().a]
  if not word.fits<C>(value) { fail Stop {} }
  memory[cell] = C.from_int(value)
  meter.write(cell)
  @position += 1
}

// Returns whether it jumped.
inline fn Cursor.branch(edit self, registers: [Int], relation: Relation) -> Bool {
  if relation.holds(registers[@op().b], registers[@op().c]) {
    @jump()
    return true
  }

  @position += 1
  false
}

inline fn Cursor.jump(edit self) {
  skipped = @op().operand
  @fuel += skipped
  if @fuel < 0 {
    @position += Int(skipped) + 1
    fail Stop {}
  }

  @position += Int(skipped) + 1
}

// Takes one step, which ends at the target.
inline fn Cursor.move_to(edit self, target: Int) {
  @fuel -= @position + 1 - @anchor
  @position = target
  @anchor = target
}

inline fn usual_divisor(divisor: Int) -> Int {
  if divisor is 0 | -1 { fail Stop {} }
  divisor
}

inline fn usual_shift(count: Int) -> Int {
  if not 0 <= count <= 63 { fail Stop {} }
  count
}

inline fn Machine.call_quickly(edit self, edit cursor: Cursor, program: Program, sites: [Site]) {
  op = cursor.op()
  site = sites[op.operand]
  cells = Int(site.register_count) + cells_per_call
  if cells > @free_cells or not @meter.can_enter() { fail Stop {} }
  @free_cells -= cells

  edit registers = @registers[@base..][..window_size]
  offset = Int(op.b) + 1
  registers[op.b] = cursor.position
  if site.is_short {
    // Any arguments past the callee's last are overwritten by its other registers.
    for i in 0..quick_code.short_arguments { registers[offset + i] = registers[site.arguments[i]] }
    registers[offset + site.parameter_count..][..quick_code.short_locals].copy_from(site.locals)
  } else {
    set_up_registers(edit registers, offset, program, program.code[cursor.position])
  }

  @base += offset
  cursor.move_to(site.entry)
  @meter.enter(cursor.steps())
}

inline fn Machine.leave_quickly(edit self, edit cursor: Cursor, on_return: fn(Int, Measurement)) {
  if @base == 0 { fail Stop {} }
  Op { a: result, b: register_count, operand: routine, .. } = cursor.op()
  called_at = @registers[@base - 1]
  call = cursor.ops[called_at]
  if call.kind is not :call { fail Stop {} }

  value = @registers[@base + result]
  @free_cells += Int(register_count) + cells_per_call
  @base -= Int(call.b) + 1
  @registers[@base + call.a] = value
  cursor.move_to(called_at + 1)
  @finish_call(routine, cursor.steps(), on_return)
}

inline fn Machine.allocate_quickly(edit self, edit cursor: Cursor) {
  op = cursor.op()
  count = @registers[@base + op.b]
  if not 0 <= count <= min(@free_cells, cursor.fuel) { fail Stop {} }
  cursor.fuel -= count
  cursor.position += 1
  @add_cells(op.a, count)
}
