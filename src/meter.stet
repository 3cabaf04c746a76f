// Measures the input size and the cost of every call, with one timestamp for each memory cell and a
// shadow stack. The method is from "Input-Sensitive Profiling" (Coppa, Demetrescu and Finocchi).
//
// Each call is stamped with a number higher than any before it, and a cell bears the stamp of the
// last call that touched it. So an open call has touched a cell, itself or through a callee,
// exactly when the cell's stamp is at least its own.
//
// A read is new input for the calls that haven't touched the cell, which are always the innermost
// ones. To avoid visiting them all, a frame holds only a share, and a call's size is the sum of the
// shares from its frame to the top. A read adds 1 to the top share, and takes 1 from the innermost
// call that has already touched the cell, which cancels it for that call and all of its callers.
import ./line { Line }
import ./sweep
import ./word { Word }

// What one finished call did.
pub data Measurement {
  size: Int,      // the distinct cells that it read before writing them
  cost: Int,      // its steps, with those of its callees
  own_cost: Int,  // its steps, without those of its callees
}

type Frame { stamp: Int, share: Int = 0, started_at: Int, callee_cost: Int = 0 }

pub type Meter<S: Word> {
  stamps: List<S> = [],
  frames: List<Frame> = [],
  last_stamp: Int = 0,
  last_touchers: Size = 0,  // only a guess at what `count_touchers` will find next
}
  tested claim is_rising(@frames)
  tested claim every frame in @frames { frame.stamp <= @last_stamp }
  tested claim every stamp in @stamps { stamp.value() <= @last_stamp }

  // A share can be negative, but a size can't.
  tested claim every call in 0..@frames.size { @size_of(call) >= 0 }

spec fn is_rising(frames: [Frame]) -> Bool {
  every j in 0..frames.size {
    every i in 0..j { frames[i].stamp < frames[j].stamp }
  }
}

// The claims below say that the meter acts as if each open call had a count and a set of the cells
// that it has touched. These are that count and that set, for the call at a depth.
spec fn Meter.size_of(self, call: Int) -> Int { @frames[call..].sum(frame => frame.share) }

spec fn Meter.has_touched(self, call: Int, cell: Int) -> Bool {
  0 <= cell < @stamps.size and @stamps[cell].value() >= @frames[call].stamp
}

// Whether an open call has the same size, start and touched cells in both meters.
spec fn is_unchanged<S: Word>(before: Meter<S>, after: Meter<S>, call: Int) -> Bool {
  after.size_of(call) == before.size_of(call)
    and after.frames[call].started_at == before.frames[call].started_at
    and every cell: Int {
      after.has_touched(call, cell) == before.has_touched(call, cell)
    }
}

// Whether the same calls are open, with the same costs, and each has now also touched these cells.
spec fn all_touch<S: Word>(
  before: Meter<S>,
  after: Meter<S>,
  cells_from: Int,
  cells_to: Int,
) -> Bool {
  after.frames.size == before.frames.size and every call in 0..after.frames.size {
    after.frames[call].started_at == before.frames[call].started_at
      and after.frames[call].callee_cost == before.frames[call].callee_cost
      and every cell: Int {
        after.has_touched(call, cell)
          == (before.has_touched(call, cell) or cells_from <= cell < cells_to)
      }
  }
}

pub fn Meter.new() -> Meter<S> {
  tested claim result.frames.is_empty() and result.stamps.is_empty()

  Meter {}
}

// Whether there's a stamp left for another call.
pub fn Meter.can_enter(self) -> Bool { @last_stamp < S.most }

pub fn Meter.widened(take self) -> Meter<S.Wider> {
  Meter {
    stamps: word.widened(@stamps),
    frames: take @frames,
    last_stamp: @last_stamp,
    last_touchers: @last_touchers,
  }
}

// Begins a call, when the machine has run `now` steps.
pub fn Meter.enter(edit self, now: Int) {
  require @can_enter()
  spec call = old @frames.size
  tested claim @frames.size == call + 1
  tested claim @size_of(call) == 0 and every cell: Int { not @has_touched(call, cell) }
  tested claim @frames[call].started_at == now
  tested claim every caller in 0..call { is_unchanged(old self, self, caller) }

  @last_stamp += 1
  @frames.push(Frame { stamp: @last_stamp, started_at: now })
}

// Ends the innermost call, when the machine has run `now` steps.
pub fn Meter.leave(edit self, now: Int) -> Measurement {
  spec call = old @frames.size - 1
  tested claim @frames.size == call
  tested claim result.size == (old self).size_of(call)

  // The cost is the steps from the call's start to its end, so each step in a callee counts once.
  tested claim result.cost == now - (old self).frames[call].started_at

  // A callee's reads have already reached its callers, and don't count for them again.
  tested claim every caller in 0..call { is_unchanged(old self, self, caller) }

  frame = @frames.pop() else panic("no call is open")
  cost = now - frame.started_at
  if not @frames.is_empty() {
    edit caller = @frames[@frames.size - 1]
    caller.share += frame.share
    caller.callee_cost += cost
  }

  Measurement { size: frame.share, cost, own_cost: cost - frame.callee_cost }
}

// Adds cells after the existing ones. They count as written by the innermost call, so that a table
// which a call makes for itself isn't mistaken for its input.
pub fn Meter.allocate(edit self, count: Size) {
  tested claim @stamps.size == old @stamps.size + count
  tested claim all_touch(old self, self, old @stamps.size, @stamps.size)
  tested claim every call in 0..@frames.size { @size_of(call) == (old self).size_of(call) }

  @stamps.grow_by(count, S.from_int(@frames[@frames.size - 1].stamp))
}

pub fn Meter.write(edit self, cell: Int) {
  tested claim all_touch(old self, self, cell, cell + 1)
  tested claim every call in 0..@frames.size { @size_of(call) == (old self).size_of(call) }

  @stamps[cell] = S.from_int(@frames[@frames.size - 1].stamp)
}

pub fn Meter.read(edit self, cell: Int) {
  tested claim all_touch(old self, self, cell, cell + 1)

  // The cell is one more input for just those calls that hadn't read or written it.
  tested claim every call in 0..@frames.size {
    @size_of(call)
      == (old self).size_of(call) + if (old self).has_touched(call, cell) { 0 } else { 1 }
  }

  top = @frames.size - 1
  touched_at = @stamps[cell].value()
  if touched_at >= @frames[top].stamp { return }

  @stamps[cell] = S.from_int(@frames[top].stamp)
  @frames[top].share += 1
  touchers = count_touchers(@frames, touched_at, @last_touchers)
  @last_touchers = touchers
  if touchers > 0 { @frames[touchers - 1].share -= 1 }
}

// Does what `write` would do to each of the cells.
pub fn Meter.write_all(edit self, cells: Line, count: Int) {
  sweep.fill(edit @stamps, cells, count, Line { start: @frames[@frames.size - 1].stamp })
}

// Does what `read` would do to each of the cells, which are all different. It takes them in runs
// that the same open calls have touched.
pub fn Meter.read_all(edit self, cells: Line, count: Int) {
  var done = 0
  while done < count {
    run = @read_run(cells.after(done), count - done)
    done += run

    // Where the runs are short, it's quicker not to look for them.
    if run < short_run {
      end = min(done + 8 * short_run, count)
      for pass in done..end { @read(cells.at(pass)) }
      done = end
    }
  }
}

const short_run = 8

// Returns the length of the first run.
fn Meter.read_run(edit self, cells: Line, count: Int) -> Int {
  top = @frames.size - 1
  stamp = @frames[top].stamp
  touched_at = @stamps[cells.start].value()
  if touched_at >= stamp {
    return sweep.count_between(@stamps, cells, count, stamp, S.most)
  }

  touchers = count_touchers(@frames, touched_at, @last_touchers)
  low = if touchers > 0 { @frames[touchers - 1].stamp } else { S.least }
  high = @frames[touchers].stamp - 1
  run = sweep.replace_between(edit @stamps, cells, count, low, high, S.from_int(stamp))
  @frames[top].share += run
  if touchers > 0 { @frames[touchers - 1].share -= run }
  run
}

// Returns how many of the open calls have touched a cell with this stamp. The cells of one list
// tend to have the same answer, so a guess usually saves the search.
fn count_touchers(frames: [Frame], stamp: Int, guess: Size) -> Size {
  proved require is_rising(frames)
  tested claim result <= frames.size
  tested claim every call in 0..frames.size { (frames[call].stamp <= stamp) == (call < result) }

  if 0 < guess < frames.size and frames[guess - 1].stamp <= stamp < frames[guess].stamp {
    return guess
  }

  frames.partition_point(frame => frame.stamp <= stamp)
}
