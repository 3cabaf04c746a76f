// A number that changes by the same amount in each pass of a loop. It wraps as a register does.
pub data Line { start: Int, step: Int = 0 }

// What it would be if it never wrapped.
pub spec fn Line.exact(self, pass: Int) -> Int { @start + @step * pass }

// Whether it's in a range for the first `count` passes, without wrapping.
pub spec fn Line.stays_between(self, low: Int, high: Int, count: Int) -> Bool {
  every pass in 0..count { low <= @exact(pass) <= high }
}

// Whether it's equal to a number in any of the first `count` passes.
pub spec fn Line.visits(self, number: Int, count: Int) -> Bool {
  any pass in 0..count { @exact(pass) == number }
}

pub spec fn is_int(number: Int) -> Bool { Int.min_value() <= number <= Int.max_value() }

pub fn Line.at(self, pass: Int) -> Int {
  claim (result - @exact(pass)) % (1 << 64) == 0
  claim if is_int(@exact(pass)) { result == @exact(pass) }

  @start +% @step *% pass
}

// Returns the same line, with its passes counted from a later one.
pub fn Line.after(self, passes: Int) -> Line {
  claim result.step == @step and result.start == @at(passes)
  claim if is_int(@exact(passes)) {
    every pass: Int { result.exact(pass) == @exact(passes + pass) }
  }

  Line { start: @at(passes), step: @step }
}

pub proof fn after_at(line: Line, passes: Int, pass: Int) {
  require is_int(passes), is_int(pass), is_int(passes + pass)
  claim line.after(passes).at(pass) == line.at(passes + pass)
}

// Returns how many of the first `count` passes come before the line leaves a range, or wraps.
pub fn Line.passes_between(self, low: Int, high: Int, count: Int) -> Int {
  require count >= 0
  claim 0 <= result <= count and @stays_between(low, high, result)
  claim result == count or not low <= @exact(result) <= high

  if not low <= @start <= high { return 0 }
  if @step == 0 { return count }
  (room, speed) = if @step > 0 {
    (distance(@start, high), distance(0, @step))
  } else {
    (distance(low, @start), distance(@step, 0))
  }

  moves = room / speed
  if moves < u64(count) { Int(moves) + 1 } else { count }
}

fn distance(low: Int, high: Int) -> u64 { u64(i128(high) - low) }
