// Runs many passes of a loop at once. It finds how many will take the same branches as the first,
// and then does each load and store for all of them in one sweep. That's only right if none of them
// reads what another wrote, so a batch ends before that could happen, and before any fault.
import ./line { Line }
import ./meter { Meter }
import ./pass { Pass, Relation, Store, Test }
import ./sweep
import ./word { Word }

// Runs as many passes as it can, up to a limit, and returns how many that was.
pub fn run<C: Word, S: Word>(
  pass: Pass,
  limit: Int,
  edit registers: [Int],
  edit memory: [C],
  edit meter: Meter<S>,
) -> Int {
  var count = limit
  for test in pass.tests {
    if (test.left, test.right) is (:line(left), :line(right)) {
      count = passes_of_lines(left, test.relation, right, count)
    }
  }

  for cells in pass.loads { count = cells.passes_between(0, memory.size - 1, count) }
  for store in pass.stores {
    count = store.cells.passes_between(0, memory.size - 1, count)
    if store.value is :line(line) { count = line.passes_between(C.least, C.most, count) }
  }

  count = passes_without_conflict(pass, count)
  count = passes_of_cells(pass.tests, memory, count)
  if count == 0 { return 0 }

  // Every load comes before every store to its cell, so the meter hears of the loads first.
  pass.set_registers(edit registers, count - 1, memory)
  for i, cells in pass.loads {
    if pass.loads[..i].has(cells) { continue }
    meter.read_all(cells, if cells.step == 0 { 1 } else { count })
  }

  for store in pass.stores {
    if puts_back(store) { continue }
    meter.write_all(store.cells, count)
    match store.value {
      :line(values) => sweep.fill(edit memory, store.cells, count, values)
      :loaded(sources, _) => sweep.copy_words(edit memory, store.cells, count, sources)
    }
  }

  count
}

// Such a store changes neither the cell nor its timestamp, since the pass has just read it.
fn puts_back(store: Store) -> Bool { store.value is :loaded(cells, _) and cells == store.cells }

// The functions below each return how many of the first `count` passes meet some condition. They
// may return too few, which only ends a batch early.

fn passes_of_lines(left: Line, relation: Relation, right: Line, count: Int) -> Int {
  (least, most) = (Int.min_value(), Int.max_value())
  unwrapped = right.passes_between(least, most, left.passes_between(least, most, count))
  if left.step == right.step { return unwrapped }

  start = left.start.checked_sub(right.start) else return min(unwrapped, 1)
  step = left.step.checked_sub(right.step) else return min(unwrapped, 1)
  (low, high) = match relation {
    :equal => (0, 0)
    :unequal => if start < 0 { (least, -1) } else { (1, most) }
    :at_most => (least, 0)
    :less => (least, -1)
  }

  Line { start, step }.passes_between(low, high, unwrapped)
}

fn passes_without_conflict(pass: Pass, limit: Int) -> Int {
  var count = limit
  for i, store in pass.stores {
    if puts_back(store) { continue }
    for j, cells in pass.loads {
      is_earlier = j < store.earlier_loads
      if not is_read_first(cells, store.cells, is_earlier) {
        count = passes_apart(cells, store.cells, count)
      }
    }

    // Stores are swept one after another, so none may change another's cells or its source.
    for j, other in pass.stores {
      if i == j { continue }
      count = passes_apart(other.cells, store.cells, count)
      if other.value is :loaded(sources, _) { count = passes_apart(sources, store.cells, count) }
    }
  }

  count
}

// Whether a load gets to each cell before a store does, by keeping level with it or ahead of it.
fn is_read_first(loads: Line, stores: Line, load_is_earlier: Bool) -> Bool {
  if loads.step != stores.step or loads.step == 0 { return false }
  if loads.start == stores.start { return load_is_earlier }
  (loads.start > stores.start) == (loads.step > 0)
}

// The two have no cell in common in those passes. Both stay inside the memory for `limit` passes.
fn passes_apart(x: Line, y: Line, limit: Int) -> Int {
  if limit == 0 { return 0 }
  if x.step == y.step and x.step != 0 and (x.start - y.start) % x.step != 0 { return limit }
  var count = limit
  while count > 0 and spans_overlap(x, y, count - 1) { count /= 2 }
  count
}

fn spans_overlap(x: Line, y: Line, last: Int) -> Bool {
  min(x.start, x.at(last)) <= max(y.start, y.at(last))
    and min(y.start, y.at(last)) <= max(x.start, x.at(last))
}

// With several tests, it looks ahead a little at a time, so that none goes far past where another
// fails.
fn passes_of_cells<C: Word>(tests: [Test], memory: [C], count: Int) -> Int {
  var done = 0, reach = if tests.count(test => reads_cells(test)) > 1 { 32 } else { count }
  while done < count {
    wanted = min(reach, count - done)
    var found = wanted
    for test in tests {
      if reads_cells(test) { found = passes_of_test(test, memory, done, found) }
    }

    done += found
    if found < wanted { break }
    reach = done
  }

  done
}

fn reads_cells(test: Test) -> Bool { test.left is :loaded(_, _) or test.right is :loaded(_, _) }

// This one counts from the pass `first`.
fn passes_of_test<C: Word>(test: Test, memory: [C], first: Int, count: Int) -> Int {
  match (test.left, test.relation, test.right) {
    (:loaded(cells, _), :equal, :line(line)) | (:line(line), :equal, :loaded(cells, _)) =>
      sweep.count_equal(memory, cells.after(first), count, line.after(first))
    (:loaded(cells, _), :unequal, :line(line)) | (:line(line), :unequal, :loaded(cells, _))
      if line.step == 0 => sweep.count_unequal(memory, cells.after(first), count, line.start)
    (:loaded(cells, _), relation, :line(line)) if line.step == 0 => {
      high = line.start - Int(relation is :less)
      sweep.count_between(memory, cells.after(first), count, C.least, high)
    }
    (:line(line), relation, :loaded(cells, _)) if line.step == 0 => {
      low = line.start + Int(relation is :less)
      sweep.count_between(memory, cells.after(first), count, low, C.most)
    }
    (left, relation, right) => {
      var pass = first
      while pass < first + count and relation.holds(left.at(pass, memory), right.at(pass, memory)) {
        pass += 1
      }

      pass - first
    }
  }
}
