// Runs many passes of a loop at once. It finds how many will take the same branches as the first,
// and then does each load and store for all of them in one sweep. That's only right if none of them
// reads what another wrote, so a batch ends before that could happen, and before any fault.
part proofs/batch

import ./first_use { Use }
import ./line { Line, is_int }
import ./meter { Meter }
import ./pass { Pass, Relation, Test, Value, are_noted, are_stored }
import ./sweep
import ./word { Word }

// Runs as many passes as it can, up to a limit, and returns how many that was.
pub fn run<C: Word, S: Word>(
  pass: Pass,
  limit: Int,
  edit registers: [Int],
  edit memory: [C],
  edit meter: Meter<S>,
) -> Int {
  spec before = word.values(old memory)
  proved require pass.is_consistent() and limit >= 0
  proved require registers.size == pass.register_count() and meter.cell_count() == memory.size
  claim 0 <= result <= limit and pass.is_regular(before, result)
  claim pass.are_set(result, before, old registers, registers)
  claim are_stored(pass.stores, result, before, word.values(memory))
  claim are_noted(pass.loads, pass.stores, result, (old meter).records, meter.records)
  claim meter.cell_count() == memory.size and meter.ledger == (old meter).ledger

  count = regular_passes(pass, limit, memory)
  if count == 0 { return 0 }

  pass.set_registers(edit registers, count - 1, memory)
  tell_meter(pass, count, edit meter)
  sweep_stores(pass, count, edit memory)
  count
}

// Every load comes before every store to its cell, so the meter hears of the loads first.
fn tell_meter<S: Word>(pass: Pass, count: Int, edit meter: Meter<S>) {
  proved require count > 0 and pass.is_inside(meter.cell_count(), count)
  claim are_noted(pass.loads, pass.stores, count, (old meter).records, meter.records)
  claim meter.cell_count() == (old meter).cell_count() and meter.ledger == (old meter).ledger

  for i, cells in pass.loads {
    spec records = meter.records
    if not pass.loads[..i].has(cells) {
      meter.read_all(cells, if cells.step == 0 { 1 } else { count })
    }

    proof one_more_load(pass, i, count, (old meter).records, records, meter.records)
  }

  for i, store in pass.stores {
    invariant are_noted(pass.loads, pass.stores[..i], count, (old meter).records, meter.records)

    spec records = meter.records
    if not store.puts_back() { meter.write_all(store.cells, count) }
    proof one_more_store_is_noted(pass, i, count, (old meter).records, records, meter.records)
  }
}

fn sweep_stores<C: Word>(pass: Pass, count: Int, edit memory: [C]) {
  spec first = word.values(old memory)
  proved require count > 0 and pass.is_consistent() and pass.is_inside(memory.size, count)
  proved require pass.is_regular(first, count) and stored_values_fit(pass, C.least, C.most, count)
  claim are_stored(pass.stores, count, first, word.values(memory))

  for i, store in pass.stores {
    // The stores before this one have been done for all the passes, and the rest for none.
    invariant are_stored(pass.stores[..i], count, first, word.values(memory))

    spec before = word.values(memory)
    if not store.puts_back() {
      proof source_is_intact(pass, i, count, first, before)
      match store.value {
        :line(values) => sweep.fill(edit memory, store.cells, count, values)
        :loaded(sources, _) => sweep.copy_words(edit memory, store.cells, count, sources)
      }
    }

    proof one_more_store(pass, i, count, first, before, word.values(memory))
  }
}

spec fn stored_values_fit(pass: Pass, least: Int, most: Int, count: Int) -> Bool {
  every store in pass.stores {
    if store.value is :line(line) { line.stays_between(least, most, count) }
  }
}

// The functions below each return how many of the first `count` passes meet some condition. They
// may return too few, which only ends a batch early.

// Those passes meet all the conditions, and so can be run as a batch.
fn regular_passes<C: Word>(pass: Pass, limit: Int, memory: [C]) -> Int {
  proved require pass.is_consistent() and limit >= 0
  claim 0 <= result <= limit and pass.is_inside(memory.size, result)
  claim pass.is_regular(word.values(memory), result)
    and stored_values_fit(pass, C.least, C.most, result)

  by_lines = passes_of_line_tests(pass, limit)
  inside = passes_inside(pass, memory.size, C.least, C.most, by_lines)
  apart = passes_without_conflict(pass, inside)
  passes_of_cells(pass.tests, memory, apart)
}

fn passes_of_line_tests(pass: Pass, limit: Int) -> Int {
  proved require pass.is_consistent() and limit >= 0
  claim 0 <= result <= limit and line_tests_hold(pass.tests, result)

  var count = limit
  for test in pass.tests {
    if (test.left, test.right) is (:line(left), :line(right)) {
      count = passes_of_lines(left, test.relation, right, count)
    }
  }

  count
}

spec fn line_tests_hold(tests: [Test], count: Int) -> Bool {
  every test in tests {
    if (test.left, test.right) is (:line(left), :line(right)) {
      lines_hold(left, test.relation, right, count)
    }
  }
}

spec fn lines_hold(left: Line, relation: Relation, right: Line, count: Int) -> Bool {
  every pass in 0..count { relation.is_true_of(left.wrapped(pass), right.wrapped(pass)) }
}

// Those passes use only cells that exist, and store only numbers from `least` to `most`.
fn passes_inside(pass: Pass, cell_count: Size, least: Int, most: Int, limit: Int) -> Int {
  proved require limit >= 0
  claim 0 <= result <= limit
    and pass.is_inside(cell_count, result)
    and stored_values_fit(pass, least, most, result)

  var count = limit
  for cells in pass.loads { count = cells.passes_between(0, cell_count - 1, count) }
  for store in pass.stores {
    count = store.cells.passes_between(0, cell_count - 1, count)
    if store.value is :line(line) { count = line.passes_between(least, most, count) }
  }

  count
}

fn passes_of_lines(left: Line, relation: Relation, right: Line, count: Int) -> Int {
  proved require count >= 0 and relation.is_true_of(left.start, right.start)
  claim 0 <= result <= count and lines_hold(left, relation, right, result)

  (least, most) = (Int.min_value(), Int.max_value())
  unwrapped = right.passes_between(least, most, left.passes_between(least, most, count))
  if left.step == right.step { return unwrapped }

  start = left.start.checked_sub(right.start) else return min(unwrapped, 1)
  step = left.step.checked_sub(right.step) else return min(unwrapped, 1)
  (low, high) = match relation {
    :equal => (0, 0)
    :unequal => if start < 0 { (least, -1) } else { (1, most) }
    :at_most => (least, 0)
    :less => (least, -1)
  }

  Line { start, step }.passes_between(low, high, unwrapped)
}

fn passes_without_conflict(pass: Pass, limit: Int) -> Int {
  proved require limit >= 0 and pass.is_consistent() and pass.is_inside(1 << 56, limit)
  claim 0 <= result <= limit and pass.has_no_conflict(result)

  var count = limit
  for i, store in pass.stores {
    invariant 0 <= count <= limit and every done in 0..i { pass.store_has_no_conflict(done, count) }

    if store.puts_back() { continue }
    spec count_before = count
    for j, cells in pass.loads {
      invariant 0 <= count <= count_before
        and every done in 0..j { store.comes_after(pass.loads[done], done, count) }

      is_earlier = j < store.earlier_loads
      if not is_read_first(cells, store.cells, is_earlier) {
        count = passes_apart(cells, store.cells, count)
      }
    }

    // Stores are swept one after another, so none may change another's cells or its source.
    spec count_after_loads = count
    for j, other in pass.stores {
      invariant 0 <= count <= count_after_loads
        and every done in 0..j { done == i or store.leaves_alone(pass.stores[done], count) }

      if i == j { continue }
      count = passes_apart(other.cells, store.cells, count)
      if other.value is :loaded(sources, _) { count = passes_apart(sources, store.cells, count) }
    }
  }

  count
}

// Whether a load gets to each cell before a store does, by keeping level with it or ahead of it.
fn is_read_first(loads: Line, stores: Line, load_is_earlier: Bool) -> Bool {
  claim if result {
    every load: Int {
      every store: Int {
        if loads.exact(load) == stores.exact(store) {
          load < store or (load == store and load_is_earlier)
        }
      }
    }
  }

  if loads.step != stores.step or loads.step == 0 { return false }
  if loads.start == stores.start { return load_is_earlier }
  (loads.start > stores.start) == (loads.step > 0)
}

// The two have no cell in common in those passes.
fn passes_apart(x: Line, y: Line, limit: Int) -> Int {
  proved require limit >= 0
    and x.stays_between(0, 1 << 56, limit)
    and y.stays_between(0, 1 << 56, limit)
  claim 0 <= result <= limit and x.is_apart_from(y, result)

  if limit == 0 { return 0 }
  if x.step == y.step and x.step != 0 and (x.start - y.start) % x.step != 0 {
    proof interleaved_lines_are_apart(x, y, limit)
    return limit
  }

  var count = limit
  while count > 0 and spans_overlap(x, y, count - 1) { count /= 2 }
  count
}

fn spans_overlap(x: Line, y: Line, last: Int) -> Bool {
  min(x.start, x.at(last)) <= max(y.start, y.at(last))
    and min(y.start, y.at(last)) <= max(x.start, x.at(last))
}

// With several tests, it looks ahead a little at a time, so that none goes far past where another
// fails.
fn passes_of_cells<C: Word>(tests: [Test], memory: [C], count: Int) -> Int {
  proved require count >= 0 and every test in tests { test.is_inside(memory.size, count) }
  claim 0 <= result <= count
  claim every test in tests {
    not reads_cells(test) or test.holds_in(0, result, word.values(memory))
  }

  var done = 0, reach = if tests.count(test => reads_cells(test)) > 1 { 32 } else { count }
  while done < count {
    invariant 0 <= done <= count and reach >= 0

    wanted = min(reach, count - done)
    var found = wanted
    for i, test in tests {
      invariant every tried in tests[..i] {
        not reads_cells(tried) or tried.holds_in(done, done + found, word.values(memory))
      }

      if reads_cells(test) { found = passes_of_test(test, memory, done, found) }
    }

    done += found
    if found < wanted { break }
    reach = done
  }

  done
}

fn reads_cells(test: Test) -> Bool { test.left is :loaded(_, _) or test.right is :loaded(_, _) }

// This one counts from the pass `first`.
fn passes_of_test<C: Word>(test: Test, memory: [C], first: Int, count: Int) -> Int {
  proved require first >= 0
    and count >= 0
    and is_int(first + count)
    and test.is_inside(memory.size, first + count)
  claim 0 <= result <= count and test.holds_in(first, first + result, word.values(memory))

  proof {
    from_pass(test.left, first, count, memory.size)
    from_pass(test.right, first, count, memory.size)
  }

  match (test.left, test.relation, test.right) {
    (:loaded(cells, _), :equal, :line(line)) | (:line(line), :equal, :loaded(cells, _)) =>
      sweep.count_equal(memory, cells.after(first), count, line.after(first))
    (:loaded(cells, _), :unequal, :line(line)) | (:line(line), :unequal, :loaded(cells, _))
      if line.step == 0 => sweep.count_unequal(memory, cells.after(first), count, line.start)
    (:loaded(cells, _), relation, :line(line)) if line.step == 0 => {
      high = line.start - Int(relation is :less)
      sweep.count_between(memory, cells.after(first), count, C.least, high)
    }
    (:line(line), relation, :loaded(cells, _)) if line.step == 0 => {
      low = line.start + Int(relation is :less)
      sweep.count_between(memory, cells.after(first), count, low, C.most)
    }
    (left, relation, right) => {
      var pass = first
      while pass < first + count and relation.holds(left.at(pass, memory), right.at(pass, memory)) {
        pass += 1
      }

      pass - first
    }
  }
}
