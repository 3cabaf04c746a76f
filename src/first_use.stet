// The definition of input size, which only claims use. Each open call has a record of how it first
// used each cell, itself or through a callee. Its size is the number of cells that it first read.
import ./line { Line }

pub spec type Use = unused | loaded | stored

pub spec fn size_of(record: [Use]) -> Int { record.count(use => use is :loaded) }

// There's a record for each open call, with the outermost first.
pub spec fn have_cells(records: [[Use]], cell_count: Int) -> Bool {
  every record in records { record.size == cell_count }
}

pub spec fn have_same_shape(a: [[Use]], b: [[Use]]) -> Bool {
  a.size == b.size and every call in 0..a.size { a[call].size == b[call].size }
}

pub spec fn first_of(earlier: Use, later: Use) -> Use {
  if earlier is :unused { later } else { earlier }
}

// Tells every open call of an access.
pub spec fn noted(records: [[Use]], use: Use, cell: Int) -> [[Use]] {
  opaque

  claim have_same_shape(result, records)
  claim every call in 0..records.size {
    every other in 0..records[call].size {
      result[call][other]
        == first_of(records[call][other], if other == cell { use } else { :unused })
    }
  }

  claim every call in 0..records.size {
    size_of(result[call])
      == size_of(records[call]) + Int(use is :loaded and records[call].get(cell) == Use.unused)
  }

  records.map(record => if record.get(cell) == Use.unused {
    record.with_item_at(cell, use)
  } else {
    record
  })
}

// Reading a cell that a call has already read or written never increases its size, whatever was
// accessed in between.
pub proof fn only_a_first_use_counts(first: [[Use]], use: Use, cell: Int, between: [(Use, Int)]) {
  require use is not :unused

  spec later = noted_in_turn(noted(first, use, cell), between)
  claim every call in 0..first.size {
    size_of(noted(later, :loaded, cell)[call]) == size_of(later[call])
  }
}

spec fn noted_in_turn(records: [[Use]], accesses: [(Use, Int)]) -> [[Use]] {
  claim have_same_shape(result, records)
  claim every call in 0..records.size {
    every cell in 0..records[call].size {
      records[call][cell] is :unused or result[call][cell] == records[call][cell]
    }
  }

  (use, cell) = accesses.last() else return records
  noted(noted_in_turn(records, accesses[..accesses.size - 1]), use, cell)
}

// Tells them of an access to each of the first `count` cells of a line, one after another.
pub spec fn all_noted(records: [[Use]], use: Use, cells: Line, count: Int) -> [[Use]] {
  opaque

  claim have_same_shape(result, records)
  claim every call in 0..records.size {
    every cell in 0..records[call].size {
      result[call][cell]
        == first_of(records[call][cell], if cells.visits(cell, count) { use } else { :unused })
    }
  }

  claim if use is :stored {
    every call in 0..records.size { size_of(result[call]) == size_of(records[call]) }
  }

  if count <= 0 { return records }
  proof cells.visits_one_more(count - 1)
  noted(all_noted(records, use, cells, count - 1), use, cells.exact(count - 1))
}

pub spec fn unused_cells(count: Int) -> [Use] {
  require count >= 0
  claim result.size == count and size_of(result) == 0 and every use in result { use is :unused }

  range_list(0, count).map(_ => Use.unused)
}

// New cells count as written.
pub spec fn with_new_cells(records: [[Use]], count: Int) -> [[Use]] {
  opaque

  require count >= 0
  claim result.size == records.size
  claim every call in 0..records.size {
    result[call].size == records[call].size + count
      and size_of(result[call]) == size_of(records[call])
      and every cell in 0..result[call].size {
        result[call][cell] == (records[call].get(cell) else :stored)
      }
  }

  records.map(record => record + range_list(0, count).map(_ => Use.stored))
}

pub proof fn all_noted_joins(records: [[Use]], use: Use, cells: Line, done: Int, more: Int) {
  require done >= 0, more >= 0, line.is_int(done), line.is_int(cells.exact(done))
  claim all_noted(all_noted(records, use, cells, done), use, cells.after(done), more)
    == all_noted(records, use, cells, done + more)

  if more > 0 { all_noted_joins(records, use, cells, done, more - 1) }
}

// Reading different cells adds them all to the size of a call that had used none, and none to one
// that had used all.
pub proof fn size_after_run(records: [[Use]], call: Int, cells: Line, count: Int, is_new: Bool) {
  require 0 <= call < records.size, count >= 0, cells.step != 0 or count <= 1
  require every pass in 0..count {
    (records[call].get(cells.exact(pass)) == Use.unused) == is_new
  }

  claim size_of(all_noted(records, :loaded, cells, count)[call])
    == size_of(records[call]) + if is_new { count } else { 0 }

  if count > 0 { size_after_run(records, call, cells, count - 1, is_new) }
}
