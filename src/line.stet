// A number that changes by the same amount in each pass of a loop. It wraps as a register does.
pub data Line { start: Int, step: Int = 0 }

pub fn Line.at(self, pass: Int) -> Int { @start +% @step *% pass }

// Returns the same line, with its passes counted from a later one.
pub fn Line.after(self, passes: Int) -> Line { Line { start: @at(passes), step: @step } }

// Returns how many of the first `count` passes come before the line leaves a range, or wraps.
pub fn Line.passes_between(self, low: Int, high: Int, count: Int) -> Int {
  require count >= 0

  if not low <= @start <= high { return 0 }
  if @step == 0 { return count }
  (room, speed) = if @step > 0 {
    (distance(@start, high), distance(0, @step))
  } else {
    (distance(low, @start), distance(@step, 0))
  }

  moves = room / speed
  if moves < u64(count) { Int(moves) + 1 } else { count }
}

fn distance(low: Int, high: Int) -> u64 { u64(i128(high) - low) }
