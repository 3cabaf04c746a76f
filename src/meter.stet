// Measures the input size and the cost of every call, with one timestamp for each memory cell and a
// shadow stack. The method is from "Input-Sensitive Profiling" (Coppa, Demetrescu and Finocchi).
//
// Each call is stamped with a number higher than any before it, and a cell bears the stamp of the
// last call that touched it. So an open call has touched a cell, itself or through a callee,
// exactly when the cell's stamp is at least its own.
//
// A read is new input for the calls that haven't touched the cell, which are always the innermost
// ones. To avoid visiting them all, a frame holds only a share, and a call's size is the sum of the
// shares from its frame to the top. A read adds 1 to the top share, and takes 1 from the innermost
// call that has already touched the cell, which cancels it for that call and all of its callers.

// What one finished call did.
pub data Measurement {
  size: Int,      // the distinct cells that it read before writing them
  cost: Int,      // its steps, with those of its callees
  own_cost: Int,  // its steps, without those of its callees
}

type Frame { stamp: Int, share: Int = 0, started_at: Int, callee_cost: Int = 0 }

pub type Meter {
  stamps: List<Int> = [],
  frames: List<Frame> = [],
  last_stamp: Int = 0,
  last_touchers: Size = 0,  // only a guess at what `count_touchers` will find next
}

pub fn Meter.new() -> Meter { Meter {} }

// Begins a call, when the machine has run `now` steps.
pub fn Meter.enter(edit self, now: Int) {
  @last_stamp += 1
  @frames.push(Frame { stamp: @last_stamp, started_at: now })
}

// Ends the innermost call, when the machine has run `now` steps.
pub fn Meter.leave(edit self, now: Int) -> Measurement {
  frame = @frames.pop() else panic("no call is open")
  cost = now - frame.started_at
  if not @frames.is_empty() {
    edit caller = @frames[@frames.size - 1]
    caller.share += frame.share
    caller.callee_cost += cost
  }

  Measurement { size: frame.share, cost, own_cost: cost - frame.callee_cost }
}

// Adds cells after the existing ones. They count as written by the innermost call, so that a table
// which a call makes for itself isn't mistaken for its input.
pub fn Meter.allocate(edit self, count: Size) {
  @stamps.grow_by(count, @frames[@frames.size - 1].stamp)
}

pub fn Meter.write(edit self, cell: Int) { @stamps[cell] = @frames[@frames.size - 1].stamp }

pub fn Meter.read(edit self, cell: Int) {
  top = @frames.size - 1
  touched_at = @stamps[cell]
  if touched_at >= @frames[top].stamp { return }

  @stamps[cell] = @frames[top].stamp
  @frames[top].share += 1
  touchers = count_touchers(@frames, touched_at, @last_touchers)
  @last_touchers = touchers
  if touchers > 0 { @frames[touchers - 1].share -= 1 }
}

// Returns how many of the open calls have touched a cell with this stamp. The cells of one list
// tend to have the same answer, so a guess usually saves the search.
fn count_touchers(frames: [Frame], stamp: Int, guess: Size) -> Size {
  if 0 < guess < frames.size and frames[guess - 1].stamp <= stamp < frames[guess].stamp {
    return guess
  }

  frames.partition_point(frame => frame.stamp <= stamp)
}
