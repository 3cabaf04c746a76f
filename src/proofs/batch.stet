// The lemmas that a batch's proofs use.
part of batch

proof fn interleaved_lines_are_apart(x: Line, y: Line, count: Int) {
  require x.step == y.step, x.step != 0, (x.start - y.start) % x.step != 0
  claim x.is_apart_from(y, count)
}

proof fn one_more_load(
  pass: Pass,
  done: Int,
  count: Int,
  first: [[Use]],
  before: [[Use]],
  after: [[Use]],
) {
  require 0 <= done < pass.loads.size,
    count > 0,
    are_noted(pass.loads[..done], [], count, first, before)

  spec cells = pass.loads[done]

  require if pass.loads[..done].has(cells) {
    after == before
  } else {
    after == first_use.all_noted(before, :loaded, cells, if cells.step == 0 { 1 } else { count })
  }

  claim are_noted(pass.loads[..done + 1], [], count, first, after)
}

proof fn one_more_store_is_noted(
  pass: Pass,
  done: Int,
  count: Int,
  first: [[Use]],
  before: [[Use]],
  after: [[Use]],
) {
  require 0 <= done < pass.stores.size,
    are_noted(pass.loads, pass.stores[..done], count, first, before)

  spec store = pass.stores[done]

  require after
    == if store.puts_back() {
      before
    } else {
      first_use.all_noted(before, :stored, store.cells, count)
    }

  claim are_noted(pass.loads, pass.stores[..done + 1], count, first, after)
}

// The stores that have been swept haven't changed the next one's source.
proof fn source_is_intact(pass: Pass, done: Int, count: Int, first: [Int], before: [Int]) {
  require 0 <= done < pass.stores.size, pass.is_consistent(), pass.is_regular(first, count)
  require are_stored(pass.stores[..done], count, first, before), not pass.stores[done].puts_back()

  spec store = pass.stores[done]
  claim if store.value is :loaded(sources, _) {
    sources.stays_between(0, first.size - 1, count) and every k in 0..count {
      before[sources.exact(k)] == first[sources.exact(k)]
        and not store.cells.visits(sources.exact(k), k)
    }
  }
}

proof fn one_more_store(
  pass: Pass,
  done: Int,
  count: Int,
  first: [Int],
  before: [Int],
  after: [Int],
) {
  require 0 <= done < pass.stores.size, pass.is_regular(first, count)
  require are_stored(pass.stores[..done], count, first, before), after.size == before.size

  spec store = pass.stores[done]

  require if store.puts_back() {
    after == before
  } else {
    store.is_done(count, first, after) and every cell in 0..after.size {
      store.cells.visits(cell, count) or after[cell] == before[cell]
    }
  }

  claim are_stored(pass.stores[..done + 1], count, first, after)

  unfold pass.is_regular(first, count)
}

// How a value's line looks when its passes are counted from `first`.
proof fn from_pass(value: Value, first: Int, count: Int, cell_count: Size) {
  require first >= 0, count >= 0, is_int(first + count), value.is_inside(cell_count, first + count)
  claim match value {
    :line(values) => every pass in first..first + count {
      values.wrapped(pass) == values.after(first).wrapped(pass - first)
    }
    :loaded(cells, _) => sweep.are_inside(cells.after(first), count, cell_count)
      and every pass in first..first + count {
        cells.exact(pass) == cells.after(first).exact(pass - first)
      }
  }
}
