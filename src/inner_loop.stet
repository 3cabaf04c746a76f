// The machine's inner loop, which runs the usual case of each op. It stops before anything else,
// such as a fault, and leaves that instruction to the outer loop.
part of machine

// The inner loop sees this many registers from the start of a call's, which is room for its own and
// a callee's.
const window_size = 2 * (quick_code.max_registers + 1) + quick_code.short_locals

// The inner loop doesn't count each step. It has taken `position - fuel` steps, plus a constant, so
// only a jump changes the fuel. It stops at the first jump that leaves none.
type Cursor { position: Size, fuel: Int }

type Stop {}

// Takes about `allowance` steps at most, and never more than the program's length over that.
// Returns whether it stopped because the allowance was spent.
fn Machine.run_quickly(
  edit self,
  program: Program,
  code: QuickCode,
  allowance: Int,
  on_return: fn(Int, Measurement),
) -> Bool {
  hint.no_inline()
  if @base + window_size > @registers.size { @registers.grow_to(@base + 2 * window_size, 0) }
  var cursor = Cursor { position: @position, fuel: allowance }
  origin = @steps - cursor.position + cursor.fuel
  @run_calls(edit cursor, origin, program, code, on_return) catch Stop {} {}
  @position = cursor.position
  @steps = cursor.steps(origin)
  cursor.fuel < 0
}

inline fn Cursor.steps(self, origin: Int) -> Int { origin - @fuel + @position }

inline fn Machine.run_calls(
  edit self,
  edit cursor: Cursor,
  origin: Int,
  program: Program,
  code: QuickCode,
  on_return: fn(Int, Measurement),
) {
  ops = code.ops[..]
  while cursor.fuel >= 0 and @base + window_size <= @registers.size {
    edit registers = @registers[@base..][..window_size]
    loop {
      op = ops[cursor.position]
      match op.kind {
        :slow => return
        :move => cursor.set(edit registers, op, registers[op.b])
        :add => cursor.set(edit registers, op, registers[op.b] +% registers[op.c])
        :subtract => cursor.set(edit registers, op, registers[op.b] -% registers[op.c])
        :multiply => cursor.set(edit registers, op, registers[op.b] *% registers[op.c])
        :divide => cursor.set(edit registers, op, registers[op.b] / divisor(registers, op))
        :remainder => cursor.set(edit registers, op, registers[op.b] % divisor(registers, op))
        :bit_and => cursor.set(edit registers, op, registers[op.b] & registers[op.c])
        :bit_or => cursor.set(edit registers, op, registers[op.b] | registers[op.c])
        :bit_xor => cursor.set(edit registers, op, registers[op.b] ^ registers[op.c])
        :shift_left => cursor.set(edit registers, op, registers[op.b] <<% shift(registers, op))
        :shift_right => cursor.set(edit registers, op, registers[op.b] >> shift(registers, op))
        :load => cursor.load(edit registers, op, @memory, edit @meter)
        :store => cursor.store(registers, op, edit @memory, edit @meter)
        :jump => cursor.jump_if(true, op)
        :if_equal => cursor.jump_if(registers[op.b] == registers[op.c], op)
        :if_unequal => cursor.jump_if(registers[op.b] != registers[op.c], op)
        :if_at_most => cursor.jump_if(registers[op.b] <= registers[op.c], op)
        :if_less => cursor.jump_if(registers[op.b] < registers[op.c], op)
        :call => {
          site = code.sites[op.target]
          cells = Int(site.register_count) + cells_per_call
          if cells > @free_cells or not @meter.can_enter() { return }
          @free_cells -= cells
          callee = Int(op.b) + 1
          if site.is_short {
            for i in 0..quick_code.short_arguments {
              registers[callee + i] = registers[site.arguments[i]]
            }

            registers[callee + site.parameter_count..][..quick_code.short_locals].copy_from(
              site.locals
            )
          } else {
            set_up_registers(edit registers, callee, program, program.code[cursor.position])
          }

          registers[op.b] = cursor.position
          @base += callee
          cursor.move_to(site.entry)
          @meter.enter(cursor.steps(origin))
          break
        }
        :leave => {
          if @base == 0 { return }
          value = registers[op.a]
          called_at = @registers[@base - 1]
          call = ops[called_at]
          if call.kind is not :call { return }
          cursor.move_to(called_at + 1)
          on_return(op.target, @meter.leave(cursor.steps(origin)))
          @free_cells += Int(op.b) + cells_per_call
          @base -= Int(call.b) + 1
          @registers[@base + call.a] = value
          break
        }
      }
    }
  }
}

inline fn Cursor.set(edit self, edit registers: [Int], op: Op, value: Int) {
  registers[op.a] = value
  @position += 1
}

inline fn Cursor.load<C: Word, S: Word>(
  edit self,
  edit registers: [Int],
  op: Op,
  memory: [C],
  edit meter: Meter<S>,
) {
  cell = registers[op.b] +% registers[op.c] -% 1
  if not 0 <= cell < memory.size { fail Stop {} }
  @set(edit registers, op, memory[cell].value())
  meter.read(cell)
}

inline fn Cursor.store<C: Word, S: Word>(
  edit self,
  registers: [Int],
  op: Op,
  edit memory: [C],
  edit meter: Meter<S>,
) {
  cell = registers[op.b] +% registers[op.c] -% 1
  if not 0 <= cell < memory.size or not word.fits<C>(registers[op.a]) { fail Stop {} }
  memory[cell] = C.from_int(registers[op.a])
  meter.write(cell)
  @position += 1
}

inline fn Cursor.jump_if(edit self, holds: Bool, op: Op) {
  if holds {
    @move_to(op.target)
    if @fuel < 0 { fail Stop {} }
  } else {
    @position += 1
  }
}

// Takes one step, which ends at the target.
inline fn Cursor.move_to(edit self, target: Size) {
  @fuel += target - @position - 1
  @position = target
}

inline fn divisor(registers: [Int], op: Op) -> Int {
  if registers[op.c] is 0 | -1 { fail Stop {} }
  registers[op.c]
}

inline fn shift(registers: [Int], op: Op) -> Int {
  if not 0 <= registers[op.c] <= 63 { fail Stop {} }
  registers[op.c]
}
