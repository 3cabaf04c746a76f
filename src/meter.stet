// Measures the input size and the cost of every call, with one timestamp for each memory cell and a
// shadow stack. The method is from "Input-Sensitive Profiling" (Coppa, Demetrescu and Finocchi).
//
// Each call is stamped with a number higher than any before it, and a cell bears the stamp of the
// last call that touched it. So an open call has touched a cell, itself or through a callee,
// exactly when the cell's stamp is at least its own.
//
// A read is new input for the calls that haven't touched the cell, which are always the innermost
// ones. To avoid visiting them all, the meter has one running count of reads, and a call's size is
// how much that grew while it was open. The innermost call that had already touched the cell gets a
// refund, which comes off the count when it ends. That cancels the read for it and all its callers.
import ./cost { Cost, Ledger }
import ./first_use { Use }
import ./line { Line }
import ./sweep
import ./word { Word }

// What one finished call did.
pub data Measurement {
  size: Int,      // the distinct cells that it read before writing them
  cost: Int,      // its steps, with those of its callees
  own_cost: Int,  // its steps, without those of its callees
}

type Frame { stamp: Int, reads_before: Int, refund: Int = 0, started_at: Int, callee_cost: Int = 0 }

// The cells of one list tend to have been touched by the same calls, so the meter remembers its
// last search. The outermost `touchers` calls have touched a cell whose stamp is in `low..high`.
// The latest `reads` were all of such cells, and aren't yet in the meter's count or in a refund.
type Streak { touchers: Size = 0, low: Int = 0, high: Int = 0, reads: Int = 0 }

pub type Meter<S: Word> {
  stamps: List<S> = [],
  frames: List<Frame> = [],
  stamp: S,  // the innermost call's
  last_stamp: Int = 0,
  reads: Int = 0,
  streak: Streak = Streak {},
  pub readonly renumbered: Int = 0,  // how many stamps `renumber` has visited, for tests

  // What the model keeps. These only exist in proofs.
  pub readonly records: ProofOnly<List<List<Use>>> = proof_only([]),
  pub readonly ledger: ProofOnly<Ledger> = proof_only(Ledger {}),
}
  claim @ledger.costs.size == @frames.size
  claim every call in 0..@frames.size { @ledger.costs[call] == @cost_of(call, @ledger.now) }

  // Each open call's size is the number of distinct cells that it read before it had written them.
  claim @records.size == @frames.size and first_use.have_cells(@records, @stamps.size)
  claim every call in 0..@frames.size { @size_of(call) == first_use.size_of(@records[call]) }
  claim every call in 0..@frames.size {
    every cell in 0..@stamps.size {
      @has_touched(call, cell) == (@records[call][cell] is not :unused)
    }
  }

  claim is_rising(@frames)
  claim every frame in @frames { 1 <= frame.stamp <= @last_stamp }
  claim every stamp in @stamps { stamp.value() <= @last_stamp }

  claim 0 <= @stamp.value() <= @last_stamp
  claim @frames.is_empty() or @stamp.value() == @frames[@frames.size - 1].stamp
  claim @streak.touchers <= @frames.size
  claim @streak.high <= @last_stamp + 1
  claim if @streak.low < @streak.high {
    every call in 0..@frames.size {
      if call < @streak.touchers {
        @frames[call].stamp <= @streak.low
      } else {
        @streak.high <= @frames[call].stamp
      }
    }
  }

  // A size is never negative.
  claim every call in 0..@frames.size { @size_of(call) >= 0 }

spec fn is_rising(frames: [Frame]) -> Bool {
  every j in 0..frames.size {
    every i in 0..j { frames[i].stamp < frames[j].stamp }
  }
}

// The claims below say that the meter acts as if each open call had a count and a set of the cells
// that it has touched. These are that count and that set, for the call at a depth.
spec fn Meter.size_of(self, call: Int) -> Int {
  reads = @reads + if call < @streak.touchers { 0 } else { @streak.reads }
  reads - @frames[call].reads_before - @frames[call..].sum(frame => frame.refund)
}

spec fn Meter.has_touched(self, call: Int, cell: Int) -> Bool {
  0 <= cell < @stamps.size and @stamps[cell].value() >= @frames[call].stamp
}

// A call's own steps stop counting while it has a callee.
spec fn Meter.cost_of(self, call: Int, now: Int) -> Cost {
  frame = @frames[call]
  paused_at = if call + 1 < @frames.size { @frames[call + 1].started_at } else { now }
  Cost { total: now - frame.started_at, own: paused_at - frame.started_at - frame.callee_cost }
}

// Whether an open call has the same size, start and touched cells in both meters.
spec fn is_unchanged<S: Word>(before: Meter<S>, after: Meter<S>, call: Int) -> Bool {
  after.size_of(call) == before.size_of(call)
    and after.frames[call].started_at == before.frames[call].started_at
    and every cell: Int {
      after.has_touched(call, cell) == before.has_touched(call, cell)
    }
}

// Whether the same calls are open, with the same costs, and each has now also touched these cells.
spec fn all_touch<S: Word>(
  before: Meter<S>,
  after: Meter<S>,
  cells_from: Int,
  cells_to: Int,
) -> Bool {
  after.frames.size == before.frames.size and every call in 0..after.frames.size {
    after.frames[call].started_at == before.frames[call].started_at
      and after.frames[call].callee_cost == before.frames[call].callee_cost
      and every cell: Int {
        after.has_touched(call, cell)
          == (before.has_touched(call, cell) or cells_from <= cell < cells_to)
      }
  }
}

pub spec fn Meter.cell_count(self) -> Int { @stamps.size }

pub fn Meter.new() -> Meter<S> {
  claim result.frames.is_empty()
    and result.stamps.is_empty()
    and result.records.is_empty()
    and result.ledger == Ledger {}

  Meter { stamp: S.from_int(0) }
}

// Whether there's a stamp left for another call.
pub fn Meter.can_enter(self) -> Bool { @last_stamp < S.most }

pub fn Meter.depth(self) -> Size { @frames.size }

// Frees the stamps of the calls that have ended. Each open call is stamped with its depth, and each
// cell with the depth of the innermost open call that has touched it.
pub fn Meter.renumber(edit self) {
  require @frames.size <= S.most
  claim @frames.size == old @frames.size and @last_stamp == @frames.size
  claim every call in 0..@frames.size { is_unchanged(old self, self, call) }
  claim @records == old @records and @ledger == old @ledger

  @streak.end(edit @frames, edit @reads)
  spec before = self
  var touchers: Size = 0
  for cell in 0..@stamps.size {
    invariant @stamps.size == before.stamps.size
    invariant every later in cell..@stamps.size { @stamps[later] == before.stamps[later] }
    invariant every done in 0..cell {
      @stamps[done].value() <= @frames.size and every call in 0..@frames.size {
        (call < @stamps[done].value()) == before.has_touched(call, done)
      }
    }

    touchers = count_touchers(@frames, @stamps[cell].value(), touchers)
    @stamps[cell] = S.from_int(touchers)
  }

  for depth, edit frame in @frames { frame.stamp = depth + 1 }
  @renumbered += @stamps.size + @frames.size
  @last_stamp = @frames.size
  @stamp = S.from_int(@last_stamp)
}

pub fn Meter.widened(take self) -> Meter<S.Wider> {
  claim result.cell_count() == (old self).cell_count()
  claim result.frames == old @frames
    and result.records == old @records
    and result.ledger == old @ledger
  claim every call in 0..result.frames.size {
    result.size_of(call) == (old self).size_of(call) and every cell: Int {
      result.has_touched(call, cell) == (old self).has_touched(call, cell)
    }
  }

  Meter {
    stamps: word.widened(@stamps),
    frames: take @frames,
    stamp: S.Wider.from_int(@stamp.value()),
    last_stamp: @last_stamp,
    reads: @reads,
    streak: @streak,
    renumbered: @renumbered,
    records: @records,
    ledger: @ledger,
  }
}

// Begins a call, when the machine has run `now` steps.
pub inline fn Meter.enter(edit self, now: Int) {
  require @can_enter()
  spec call = old @frames.size
  claim @frames.size == call + 1
  claim @size_of(call) == 0 and every cell: Int { not @has_touched(call, cell) }
  claim @frames[call].started_at == now
  claim every caller in 0..call { is_unchanged(old self, self, caller) }
  claim @records == old @records + [first_use.unused_cells(@stamps.size)]
  claim @ledger == Ledger { now, costs: (old @ledger).at(now) + [Cost {}] }

  @ledger = proof_only(Ledger { now, costs: @ledger.at(now) + [Cost {}] })
  @records = proof_only(@records + [first_use.unused_cells(@stamps.size)])
  @last_stamp += 1
  @stamp = S.from_int(@last_stamp)
  @frames.push(Frame { stamp: @last_stamp, reads_before: @reads + @streak.reads, started_at: now })
}

// Ends the innermost call, when the machine has run `now` steps.
pub inline fn Meter.leave(edit self, now: Int) -> Measurement {
  spec call = old @frames.size - 1
  claim @frames.size == call
  claim result.size == (old self).size_of(call)
  claim result.size == first_use.size_of((old @records)[call])
    and @records == (old @records)[..call]

  // The cost is the steps from the call's start to its end, so each step in a callee counts once.
  claim result.cost == now - (old self).frames[call].started_at
  claim Cost { total: result.cost, own: result.own_cost } == (old @ledger).at(now)[call]
  claim @ledger == Ledger { now, costs: (old @ledger).at(now)[..call] }

  // A callee's reads have already reached its callers, and don't count for them again.
  claim every caller in 0..call { is_unchanged(old self, self, caller) }

  if @streak.touchers == @frames.size { @streak.end(edit @frames, edit @reads) }
  frame = @frames.pop() else panic("no call is open")
  @records = proof_only(@records[..@frames.size])
  @ledger = proof_only(Ledger { now, costs: @ledger.at(now)[..@frames.size] })
  @reads -= frame.refund
  cost = now - frame.started_at
  if not @frames.is_empty() {
    edit caller = @frames[@frames.size - 1]
    @stamp = S.from_int(caller.stamp)
    caller.callee_cost += cost
  }

  Measurement {
    size: @reads + @streak.reads - frame.reads_before,
    cost,
    own_cost: cost - frame.callee_cost,
  }
}

// Adds cells after the existing ones. They count as written by the innermost call, so that a table
// which a call makes for itself isn't mistaken for its input.
pub fn Meter.allocate(edit self, count: Size) {
  claim @stamps.size == old @stamps.size + count
  claim all_touch(old self, self, old @stamps.size, @stamps.size)
  claim every call in 0..@frames.size { @size_of(call) == (old self).size_of(call) }
  claim @records == first_use.with_new_cells(old @records, count)

  @records = proof_only(first_use.with_new_cells(@records, count))
  @stamps.grow_by(count, @stamp)
}

pub inline fn Meter.write(edit self, cell: Int) {
  claim all_touch(old self, self, cell, cell + 1)
  claim every call in 0..@frames.size { @size_of(call) == (old self).size_of(call) }
  claim @records == first_use.noted(old @records, :stored, cell)

  @records = proof_only(first_use.noted(@records, :stored, cell))
  @stamps[cell] = @stamp
}

pub inline fn Meter.read(edit self, cell: Int) {
  claim all_touch(old self, self, cell, cell + 1)

  // The cell is one more input for just those calls that hadn't read or written it.
  claim every call in 0..@frames.size {
    @size_of(call)
      == (old self).size_of(call) + if (old self).has_touched(call, cell) { 0 } else { 1 }
  }

  claim @records == first_use.noted(old @records, :loaded, cell)

  @records = proof_only(first_use.noted(@records, :loaded, cell))
  touched_at = @stamps[cell]
  if touched_at >= @stamp { return }

  @stamps[cell] = @stamp
  if not @streak.low <= touched_at.value() < @streak.high {
    @streak.start<S>(touched_at.value(), edit @frames, edit @reads)
  }

  @streak.reads += 1
}

// The stamp is below the innermost call's. These two take the meter's fields and not the meter,
// since they're called partway through a change to it.
fn Streak.start<S: Word>(edit self, stamp: Int, edit frames: [Frame], edit reads: Int) {
  proved require is_rising(frames)

  touchers = count_touchers(frames, stamp, @touchers)
  @end(edit frames, edit reads)
  self = Streak {
    touchers,
    low: if touchers > 0 { frames[touchers - 1].stamp } else { S.least },
    high: frames[touchers].stamp,
  }
}

inline fn Streak.end(edit self, edit frames: [Frame], edit reads: Int) {
  if @touchers > 0 { frames[@touchers - 1].refund += @reads }
  reads += @reads
  self = Streak {}
}

// Does what `write` would do to each of the cells.
pub fn Meter.write_all(edit self, cells: Line, count: Int) {
  proved require sweep.are_inside(cells, count, @cell_count())
  claim @records == first_use.all_noted(old @records, :stored, cells, count)
  claim every call in 0..@frames.size { @size_of(call) == (old self).size_of(call) }

  @records = proof_only(first_use.all_noted(@records, :stored, cells, count))
  sweep.fill(edit @stamps, cells, count, Line { start: @stamp.value() })
  prove every cell in 0..@stamps.size {
    not cells.visits(cell, count) or @stamps[cell].value() == @stamp.value()
  }
}

// Does what `read` would do to each of the cells, which are all different. It takes them in runs
// that the same open calls have touched.
pub fn Meter.read_all(edit self, cells: Line, count: Int) {
  proved require sweep.are_inside(cells, count, @cell_count()) and (cells.step != 0 or count <= 1)
  claim @records == first_use.all_noted(old @records, :loaded, cells, count)
  claim @cell_count() == (old self).cell_count()

  var done = 0
  while done < count {
    invariant 0 <= done <= count and @cell_count() == (old self).cell_count()
    invariant @records == first_use.all_noted(old @records, :loaded, cells, done)

    run = @read_run(cells.after(done), count - done)
    proof first_use.all_noted_joins(old @records, :loaded, cells, done, run)
    done += run

    // Where the runs are short, it's quicker not to look for them.
    if run < short_run {
      end = min(done + 8 * short_run, count)
      for pass in done..end {
        invariant @records == first_use.all_noted(old @records, :loaded, cells, pass)

        @read(cells.at(pass))
      }

      done = end
    }
  }
}

const short_run = 8

// Returns the length of the first run.
fn Meter.read_run(edit self, cells: Line, count: Int) -> Int {
  proved require sweep.are_inside(cells, count, @cell_count()) and (cells.step != 0 or count <= 1)
  claim 0 <= result <= count and @cell_count() == (old self).cell_count()
  claim @records == first_use.all_noted(old @records, :loaded, cells, result)

  touched_at = @stamps[cells.start]
  if touched_at >= @stamp {
    run = sweep.count_between(@stamps, cells, count, @stamp.value(), S.most)
    prove every call in 0..@frames.size {
      first_use.size_of(first_use.all_noted(@records, :loaded, cells, run)[call]) == @size_of(call)
    } by {
      first_use.size_after_run(@records, call, cells, run, false)
    }

    @records = proof_only(first_use.all_noted(@records, :loaded, cells, run))
    return run
  }

  @streak.start<S>(touched_at.value(), edit @frames, edit @reads)
  run = sweep.replace_between(edit @stamps, cells, count, @streak.low, @streak.high - 1, @stamp)
  prove every call in 0..@frames.size {
    first_use.size_of(first_use.all_noted(@records, :loaded, cells, run)[call])
      == first_use.size_of(@records[call]) + if call < @streak.touchers { 0 } else { run }
  } by {
    first_use.size_after_run(@records, call, cells, run, call >= @streak.touchers)
  }

  @records = proof_only(first_use.all_noted(@records, :loaded, cells, run))
  @streak.reads += run
  run
}

// Returns how many of the open calls have touched a cell with this stamp. A good guess saves the
// search.
fn count_touchers(frames: [Frame], stamp: Int, guess: Size) -> Size {
  proved require is_rising(frames)
  claim result <= frames.size
  claim every call in 0..frames.size { (frames[call].stamp <= stamp) == (call < result) }

  if 0 < guess < frames.size and frames[guess - 1].stamp <= stamp < frames[guess].stamp {
    return guess
  }

  frames.partition_point(frame => frame.stamp <= stamp)
}
