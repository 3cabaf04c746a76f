// A number that changes by the same amount in each pass of a loop. It wraps as a register does.
pub data Line { start: Int, step: Int = 0 }

// What it would be if it never wrapped.
pub spec fn Line.exact(self, pass: Int) -> Int { @start + @step * pass }

pub spec fn Line.wrapped(self, pass: Int) -> Int { Int.wrap(@exact(pass)) }

// Whether it's in a range for the first `count` passes, without wrapping.
pub spec fn Line.stays_between(self, low: Int, high: Int, count: Int) -> Bool {
  every pass in 0..count { low <= @exact(pass) <= high }
}

// Whether it's equal to a number in any of the first `count` passes.
pub spec fn Line.visits(self, number: Int, count: Int) -> Bool {
  any pass in 0..count { @exact(pass) == number }
}

// Whether the two have no number in common in the first `count` passes.
pub spec fn Line.is_apart_from(self, other: Line, count: Int) -> Bool {
  every i in 0..count {
    every j in 0..count { @exact(i) != other.exact(j) }
  }
}

// Whether no later one of the first `count` passes has the same number.
pub spec fn Line.is_last_visit(self, pass: Int, count: Int) -> Bool {
  @step != 0 or pass == count - 1
}

pub spec fn is_int(number: Int) -> Bool { Int.min_value() <= number <= Int.max_value() }

pub fn Line.at(self, pass: Int) -> Int {
  claim result == @wrapped(pass)
  claim if is_int(@exact(pass)) { result == @exact(pass) }

  @start +% @step *% pass
}

// Returns the same line, with its passes counted from a later one.
pub fn Line.after(self, passes: Int) -> Line {
  claim result.step == @step and result.start == @at(passes)
  claim if is_int(@exact(passes)) {
    every pass: Int { result.exact(pass) == @exact(passes + pass) }
  }

  Line { start: @at(passes), step: @step }
}

pub proof fn after_at(line: Line, passes: Int, pass: Int) {
  require is_int(passes), is_int(pass), is_int(passes + pass)
  claim line.after(passes).at(pass) == line.at(passes + pass)
}

pub proof fn Line.visits_join(self, done: Int, count: Int) {
  require 0 <= done <= count, is_int(count), is_int(@exact(done))
  claim every number: Int {
    @visits(number, count) == (@visits(number, done) or @after(done).visits(number, count - done))
  }
}

pub proof fn Line.visits_one_more(self, pass: Int) {
  require pass >= 0
  claim every number: Int {
    @visits(number, pass + 1) == (@visits(number, pass) or number == @exact(pass))
  }

  claim if @step != 0 {
    every done in 0..pass { @exact(done) != @exact(pass) }
  }
}

pub proof fn Line.visits_once(self, pass: Int, count: Int) {
  require @step != 0, count <= pass
  claim not @visits(@exact(pass), count)
}

// Returns how many of the first `count` passes come before the line leaves a range, or wraps.
pub fn Line.passes_between(self, low: Int, high: Int, count: Int) -> Int {
  require count >= 0
  claim 0 <= result <= count and @stays_between(low, high, result)
  claim result == count or not low <= @exact(result) <= high

  if not low <= @start <= high { return 0 }
  if @step == 0 { return count }
  (room, speed) = if @step > 0 {
    (distance(@start, high), distance(0, @step))
  } else {
    (distance(low, @start), distance(@step, 0))
  }

  moves = room / speed
  if moves < u64(count) { Int(moves) + 1 } else { count }
}

fn distance(low: Int, high: Int) -> u64 { u64(i128(high) - low) }
