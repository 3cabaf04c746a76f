// What a description of a pass means, for claims: when its first `count` passes can be run as a
// batch, and what they then do. Here `memory` is always the cells as they were before the batch.
part of pass

pub spec fn Value.in_pass(self, pass: Int, memory: [Int]) -> Int {
  match self {
    :line(line) => line.wrapped(pass)
    :loaded(cells, _) => memory.get(cells.exact(pass)) else 0
  }
}

pub spec fn Relation.is_true_of(self, left: Int, right: Int) -> Bool {
  match self {
    :equal => left == right
    :unequal => left != right
    :at_most => left <= right
    :less => left < right
  }
}

pub spec fn Test.holds_in(self, from: Int, to: Int, memory: [Int]) -> Bool {
  every pass in from..to {
    @relation.is_true_of(@left.in_pass(pass, memory), @right.in_pass(pass, memory))
  }
}

// The passes take the same branches, have no bad address, and don't depend on each other's stores.
pub spec fn Pass.is_regular(self, memory: [Int], count: Int) -> Bool {
  opaque
  (every test in @tests { test.holds_in(0, count, memory) })
    and @is_inside(memory.size, count)
    and @has_no_conflict(count)
}

pub spec fn Pass.is_inside(self, cell_count: Int, count: Int) -> Bool {
  (every cells in @loads { cells.stays_between(0, cell_count - 1, count) })
    and every store in @stores { store.cells.stays_between(0, cell_count - 1, count) }
}

pub spec fn Value.is_inside(self, cell_count: Int, count: Int) -> Bool {
  if self is :loaded(cells, _) { cells.stays_between(0, cell_count - 1, count) }
}

pub spec fn Test.is_inside(self, cell_count: Int, count: Int) -> Bool {
  @left.is_inside(cell_count, count) and @right.is_inside(cell_count, count)
}

pub spec fn Pass.has_no_conflict(self, count: Int) -> Bool {
  every i in 0..@stores.size { @store_has_no_conflict(i, count) }
}

pub spec fn Pass.store_has_no_conflict(self, i: Int, count: Int) -> Bool {
  require 0 <= i < @stores.size

  @stores[i].puts_back()
    or ((every j in 0..@loads.size { @stores[i].comes_after(@loads[j], j, count) })
      and every j in 0..@stores.size { j == i or @stores[i].leaves_alone(@stores[j], count) })
}

// Wherever the store meets the cells of the pass's load number `j`, it has been read already.
pub spec fn Store.comes_after(self, loads: Line, j: Int, count: Int) -> Bool {
  every load in 0..count {
    every store in 0..count {
      if loads.exact(load) == @cells.exact(store) {
        load < store or (load == store and j < @earlier_loads)
      }
    }
  }
}

pub spec fn Store.leaves_alone(self, other: Store, count: Int) -> Bool {
  other.cells.is_apart_from(@cells, count)
    and if other.value is :loaded(sources, _) { sources.is_apart_from(@cells, count) }
}

// Every value that's loaded comes from one of the pass's loads, and its tests are true of the first
// pass.
pub spec fn Pass.is_consistent(self) -> Bool {
  opaque
  (every register in @registers { register.value.comes_from(@loads) })
    and (every store in @stores {
      store.earlier_loads <= @loads.size and store.value.comes_from(@loads[..store.earlier_loads])
    })
    and every test in @tests {
      test.left.comes_from(@loads)
        and test.right.comes_from(@loads)
        and if (test.left, test.right) is (:line(left), :line(right)) {
          test.relation.is_true_of(left.start, right.start)
        }
    }
}

pub spec fn Value.comes_from(self, loads: [Line]) -> Bool {
  if self is :loaded(cells, _) { loads.has(cells) }
}

pub spec fn Pass.register_count(self) -> Int { @registers.size }

// The next three say what the passes do to the registers, the cells and the calls' records.
pub spec fn Pass.are_set(self, count: Int, memory: [Int], before: [Int], after: [Int]) -> Bool {
  before.size == @registers.size
    and after.size == before.size
    and every i in 0..after.size { after[i] == @registers[i].after(count, memory, before[i]) }
}

spec fn Register.after(self, count: Int, memory: [Int], before: Int) -> Int {
  if @is_set and count > 0 { @value.in_pass(count - 1, memory) } else { before }
}

pub spec fn are_stored(stores: [Store], count: Int, memory: [Int], after: [Int]) -> Bool {
  after.size == memory.size
    and (every store in stores { store.puts_back() or store.is_done(count, memory, after) })
    and every cell in 0..after.size {
      is_changed(stores, count, cell) or after[cell] == memory[cell]
    }
}

pub spec fn Store.is_done(self, count: Int, memory: [Int], after: [Int]) -> Bool {
  every pass in 0..count {
    not @cells.is_last_visit(pass, count)
      or after.get(@cells.exact(pass)) == @value.in_pass(pass, memory)
  }
}

pub spec fn is_changed(stores: [Store], count: Int, cell: Int) -> Bool {
  any store in stores { not store.puts_back() and store.cells.visits(cell, count) }
}

pub spec fn are_noted(
  loads: [Line],
  stores: [Store],
  count: Int,
  before: [[Use]],
  after: [[Use]],
) -> Bool {
  first_use.have_same_shape(after, before) and every call in 0..after.size {
    every cell in 0..after[call].size {
      after[call][cell]
        == first_use.first_of(before[call][cell], use_of(loads, stores, count, cell))
    }
  }
}

pub spec fn use_of(loads: [Line], stores: [Store], count: Int, cell: Int) -> Use {
  if any cells in loads { cells.visits(cell, count) } {
    :loaded
  } else if is_changed(stores, count, cell) {
    :stored
  } else {
    :unused
  }
}

// Whether this describes the loop at `start`, in a machine that has these registers and cells.
pub spec fn Pass.describes(
  self,
  code: [Instruction],
  start: Int,
  registers: [Int],
  memory: [Int],
) -> Bool {
  opaque
  @starts_from(registers)
    and (every value in registers { line.is_int(value) })
    and @predicts(code, Path { start, position: start, length: @length }, registers, memory)
    and every i in 0..@registers.size { @carries(registers, i) }
}

// What the claims of a batch add up to: running the instructions one at a time does the same.
pub proof fn Pass.is_its_steps(self, code: [Instruction], count: Int, from: Core, to: Core) {
  require @is_ready(code, count, from), @runs(count, from, to)
  require to.position == from.position, to.steps == from.steps + count * @length
  claim core.reaches(code, from, to)

  @runs_passes(code, count, from, count)
  stepped = core.after(code, from, count * @length) else from
  @has_one_effect(count, from, to, stepped)
}

pub spec fn Pass.is_ready(self, code: [Instruction], count: Int, from: Core) -> Bool {
  @is_consistent()
    and @describes(code, from.position, from.registers, from.cells)
    and 0 <= count <= Int.max_value()
    and @is_regular(from.cells, count)
    and from.cells.size <= 1 << 56
}

pub spec fn Pass.runs(self, count: Int, from: Core, to: Core) -> Bool {
  @are_set(count, from.cells, from.registers, to.registers)
    and are_stored(@stores, count, from.cells, to.cells)
    and are_noted(@loads, @stores, count, from.records, to.records)
}
