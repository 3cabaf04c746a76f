// Fits cost = scale * size^exponent to a routine's worst costs.
import ./tally { Sample }

// A fit needs this many sizes, of which the largest is at least `min_span` times the smallest.
// Without either of those they still span `min_inner_span`, since one far size isn't a spread.
const min_sizes = 5
const min_span = 4
const min_inner_span = 2

// Below this size, even n log n climbs like a square.
const min_size = 4

// On tiny inputs a good sort looks steep. So a fit only counts if two of its sizes are large, or
// its exponent leaves no doubt, as that of a routine which is too slow for large sizes does.
const min_large_size = 32
const sure_exponent = 2.5

// A jump is a size of `min_jump_size` or more, whose next is `jump_factor` times as large or more.
// Below that size, many good routines use a simple method.
const min_jump_size = 100
const jump_factor = 16

pub data Point { size: Int, cost: Int } where size >= min_size

pub type Fit {
  pub readonly exponent: F64,  // rounded to hundredths, so that what's judged is what's shown
  pub readonly scale: F64,
  pub readonly points: List<Point>,  // what it rests on, from the largest size down
  pub readonly jump: Int? = none,    // the size that it stops at, if it's a jump's fit
} where not exponent.is_nan()
  claim is_enough(@points) and (@points[1].size >= 32 or @exponent >= 2.5)

// There are five sizes or more, each at least a tenth below the one before and none below 4. They
// span a factor of four, and of two without the smallest, and without the largest.
spec fn is_enough(points: [Point]) -> Bool {
  points.size >= 5
    and are_apart(points)
    and points[0].size >= 4 * points[points.size - 1].size
    and points[0].size >= 2 * points[points.size - 2].size
    and points[1].size >= 2 * points[points.size - 1].size
}

spec fn are_apart(points: [Point]) -> Bool {
  (every point in points { point.size >= 4 })
    and every i in 1..points.size { points[i].size * 10 <= points[i - 1].size * 9 }
}

spec fn has_only_sizes_of(part: [Point], whole: [Point]) -> Bool {
  every point in part {
    any other in whole { other.size == point.size }
  }
}

// Five of the samples have sizes of 4 or more, each at least a tenth below the next. They span a
// factor of four, and of two without the smallest, and without the largest. Two are `two_from` or
// more.
pub spec fn has_five_sizes(samples: [Sample], two_from: Int) -> Bool {
  any a in samples {
    any b in samples {
      any c in samples {
        any d in samples {
          any e in samples {
            are_five_sizes(a.size, b.size, c.size, d.size, e.size) and d.size >= two_from
          }
        }
      }
    }
  }
}

// The same of points, which are in order of size.
spec fn has_five_points(points: [Point], two_from: Int) -> Bool {
  is_ascending(points) and any a in points {
    any b in points {
      any c in points {
        any d in points {
          any e in points {
            are_five_sizes(a.size, b.size, c.size, d.size, e.size) and d.size >= two_from
          }
        }
      }
    }
  }
}

spec fn are_five_sizes(a: Int, b: Int, c: Int, d: Int, e: Int) -> Bool {
  a >= 4
    and a * 10 <= b * 9
    and b * 10 <= c * 9
    and c * 10 <= d * 9
    and d * 10 <= e * 9
    and e >= 4 * a
    and e >= 2 * b
    and d >= 2 * a
}

// Some size is small enough to be the last in a fit that begins with these points.
spec fn top_reaches_down(merged: [Point], all: [Point]) -> Bool {
  merged.size >= 2 and any point in all {
    merged[0].size >= 4 * point.size and merged[1].size >= 2 * point.size
  }
}

spec fn has_two_up_to(points: [Point], limit: Int) -> Bool {
  any a in points {
    any b in points { a.size * 10 <= b.size * 9 and b.size <= limit }
  }
}

// The size is the same as one of the merged points', or less than a tenth below it.
spec fn is_merged_into(size: Int, merged: [Point]) -> Bool {
  any point in merged { size <= point.size and size * 10 > point.size * 9 }
}

spec fn are_merged_into(points: [Point], merged: [Point]) -> Bool {
  every point in points { is_merged_into(point.size, merged) }
}

spec fn is_ascending(points: [Point]) -> Bool {
  every j in 0..points.size {
    every i in 0..j { points[i].size <= points[j].size }
  }
}

// There's a point for each sample of size 4 or more, and they keep their order.
spec fn stand_for(points: [Point], samples: [Sample]) -> Bool {
  (not tally.is_in_order(samples) or is_ascending(points)) and every sample in samples {
    sample.size < 4 or any point in points { point.size == sample.size }
  }
}

spec fn records_of(points: [Point]) -> [Point] {
  last = points.last() else return []
  before = records_of(points[..points.size - 1])
  if last.cost > (before.last()?.cost else 0) { before + [last] } else { before }
}

// After `count` records there are no more, or there's a jump.
spec fn ends_or_jumps(records: [Point], count: Int) -> Bool {
  count == records.size
    or (0 < count < records.size
      and records[count - 1].size >= 100
      and records[count].size >= 16 * records[count - 1].size)
}

spec fn is_as_steep(found: Fit?, other: Fit?) -> Bool {
  if other is some(b) { found is some(a) and a.exponent >= b.exponent } else { true }
}

// A fit's range is from the smallest size that it rests on, or less than a tenth below that, up to
// the largest. This is the check on `covers`, so the two share no code.
pub spec fn Fit.has_in_range(self, size: Int) -> Bool {
  (any point in @points { 10 * (point.size - size) < point.size })
    and any point in @points { size <= point.size }
}

pub fn Fit.smallest_size(self) -> Int { @points[@points.size - 1].size }

pub fn Fit.largest_size(self) -> Int { @points[0].size }

// Whether a size is in the fit's range, which includes those that would merge with its smallest.
pub fn Fit.covers(self, size: Int) -> Bool {
  claim result == @has_in_range(size)

  size <= @largest_size() and not is_a_tenth_below(size, @smallest_size())
}

// Whether a size is a tenth or more below another, and so isn't merged with it.
fn is_a_tenth_below(size: Int, other: Int) -> Bool { size * 10 <= other * 9 }

pub fn Fit.cost_at(self, size: F64) -> F64 { @scale * size.pow(@exponent) }

pub fn Fit.is_steep(self, threshold: F64) -> Bool { @exponent >= threshold }

// Returns the steepest of a routine's fits, or none if no fit counts. The samples are in order of
// size.
pub fn fit(samples: [Sample]) -> Fit? {
  // Every size that a fit rests on was really measured.
  claim if result is some(found) {
    every point in found.points {
      any sample in samples { sample.size == point.size }
    }
  }

  claim if result is not none { has_five_sizes(samples, two_from: 4) }
  claim if result is some(found) {
    has_five_sizes(samples, two_from: 32) or found.exponent >= 2.5
  }

  claim if tally.is_in_order(samples) and has_five_sizes(samples, two_from: 32) {
    result is not none
  }

  points = points_of(samples)
  found = try steepest_fit(points)
  proof enough_has_five(found.points, samples)
  found
}

// Calls that read fewer than 4 cells have no say in a fit, whatever they cost.
pub proof fn small_sizes_are_ignored(a: [Sample], b: [Sample]) {
  require a.filter(sample => sample.size >= 4) == b.filter(sample => sample.size >= 4)
  claim identical(fit(a), fit(b))
}

// Growth up to a jump isn't hidden by later calls. Those that are 16 times as large may cost
// anything. Any nearer ones set no record, or it wouldn't be a jump.
pub proof fn growth_up_to_a_jump_shows(early: [Sample], later: [Sample], samples: [Sample]) {
  require samples == early + later
  require records_of(points_of(early)).last() is some(jump)
    and jump.size >= 100
    and every sample in later {
      sample.size >= 16 * jump.size or sample.worst_cost <= jump.cost
    }

  claim if fit(samples) returns whole and fit_points(records_of(points_of(early))) returns part {
    is_as_steep(whole, part)
  }

  points_follow(early, later, samples)
  records_follow(points_of(early), points_of(later))
}

fn points_of(samples: [Sample]) -> List<Point> {
  claim stand_for(result, samples)

  samples.filter_map(sample => if sample.size >= min_size {
    Point { size: sample.size, cost: sample.worst_cost }
  } else {
    none
  })
}

// Large but easy inputs, such as lists that are already sorted, can hide how the hard ones grow. So
// there's a second fit of just the records. Easy inputs that are far larger set records too, so the
// records up to each jump are also fitted. The steepest fit decides, or the first of those that
// tie.
fn steepest_fit(points: [Point]) -> Fit? {
  claim if result is some(found) { has_only_sizes_of(found.points, points) }
  claim if has_five_points(points, two_from: 32) { result is not none }
  claim every count in 1..=record_costs(points).size {
    if ends_or_jumps(record_costs(points), count) {
      is_as_steep(result, fit_points(record_costs(points)[..count]))
    }
  }

  records = record_costs(points)
  var steepest = steeper(fit_points(points), fit_points(records))
  for count in reverse 1..records.size {
    invariant every done in count..=records.size {
      if ends_or_jumps(records, done) { is_as_steep(steepest, fit_points(records[..done])) }
    }

    size = records[count - 1].size
    is_jump = size >= min_jump_size and records[count].size >= jump_factor * size
    if is_jump and fit_points(records[..count]) is some(found) {
      steepest = steeper(steepest, Fit { ..found, jump: size })
    }
  }

  steepest
}

fn steeper(take first: Fit?, take second: Fit?) -> Fit? {
  if first is some(a) and second is some(b) and b.exponent > a.exponent { return second }
  first else second
}

// Returns the points that cost more than every smaller one.
fn record_costs(points: [Point]) -> List<Point> {
  claim has_only_sizes_of(result, points)
  claim result == records_of(points)

  var records = List<Point>(), highest = 0
  for at, point in points {
    invariant records == records_of(points[..at]) and highest == (records.last()?.cost else 0)

    if point.cost > highest {
      records.push(point)
      highest = point.cost
    }
  }

  records
}

// This is the Theil-Sen estimate on logarithms: the median slope between two points. Unlike least
// squares, it isn't thrown by one odd point. Returns none if there's no fit that counts.
fn fit_points(all: [Point]) -> Fit? {
  claim if result is some(found) { has_only_sizes_of(found.points, all) }
  claim if has_five_points(all, two_from: 32) { result is not none }

  points = try choose_points(all)
  var slopes = List<F64>()
  for i, larger in points {
    for smaller in points[i + 1..] {
      slopes.push(log_ratio(larger.cost, smaller.cost) / log_ratio(larger.size, smaller.size))
    }
  }

  exponent = (median(slopes) * 100.0).round() / 100.0
  if points[1].size < min_large_size and exponent < sure_exponent { return none }
  scale = median(points.map(point => F64(point.cost) / F64(point.size).pow(exponent)))
  Fit { exponent, scale, points }
}

// Returns the points that a fit rests on, from the largest size down.
fn choose_points(all: [Point]) -> List<Point>? {
  claim if result is some(points) { is_enough(points) and has_only_sizes_of(points, all) }
  claim if has_five_points(all, two_from: 4) { result is not none }
  claim if has_five_points(all, two_from: 32) { result is some(points) and points[1].size >= 32 }

  prove if has_five_points(all, two_from: 32) { has_five_points(all, two_from: 4) }
  var merged = merge_keeping_inner_span(all)
  if largest_enough(merged) is some(points) { return points }

  // The spans may need the smallest size itself, and not the one that it was merged into.
  smallest = try all.min_by(point => point.size)
  merged[merged.size - 1] = smallest
  largest_enough(merged)
}

// A fit needs two sizes of at most half the largest. If merging has taken one of them above that
// half, the last two points are merged again from there down.
fn merge_keeping_inner_span(all: [Point]) -> List<Point> {
  claim are_apart(result) and has_only_sizes_of(result, all)
  claim result.is_empty() == all.is_empty()
  claim if has_five_points(all, two_from: 4) {
    result.size >= 5
      and top_reaches_down(result, all)
      and result[0].size >= 2 * result[result.size - 2].size
  }

  claim if has_five_points(all, two_from: 32) { result[1].size >= 32 }

  merged = merge_close_sizes(all)
  proof five_stay_five(all, merged)
  if merged.size < min_sizes { return merged }
  half = merged[0].size / min_inner_span
  kept = merged.size - 2
  if merged[kept].size <= half { return merged }

  small = all.filter(point => point.size <= half)
  prove if is_ascending(all) { is_ascending(small) }
  lower = merge_close_sizes(small)
  prove if has_five_points(all, two_from: 4) { has_two_up_to(small, half) }
  prove if has_five_points(all, two_from: 4) { lower.size >= 2 }
  merged[..kept] + lower
}

// Works down from the largest size. Sizes less than a tenth below another count as that one, which
// gets the worst of their costs.
fn merge_close_sizes(points: [Point]) -> List<Point> {
  claim are_apart(result) and has_only_sizes_of(result, points)
  claim if is_ascending(points) { are_merged_into(points, result) }
  claim result.is_empty() == points.is_empty()

  var merged = List<Point>()
  for at, point in reverse points {
    invariant are_apart(merged) and has_only_sizes_of(merged, points[at..])

    // No size is dropped.
    invariant if is_ascending(points) {
      every i in at..points.size { is_merged_into(points[i].size, merged) }
    }

    last = merged.size - 1
    if last >= 0 and not is_a_tenth_below(point.size, merged[last].size) {
      merged[last].cost = max(merged[last].cost, point.cost)
    } else {
      merged.push(point)
    }
  }

  merged
}

// Returns as few of the largest points as are enough for a fit. Smaller ones are left out, because
// there a routine's fixed and linear costs drown a square.
fn largest_enough(descending: [Point]) -> List<Point>? {
  proved require are_apart(descending)
  claim if result is some(points) { is_enough(points) and has_only_sizes_of(points, descending) }
  claim (result is not none) == is_enough(descending)

  proof apart_is_descending(descending)
  for count in min_sizes..=descending.size {
    if descending[0].size >= min_span * descending[count - 1].size
        and descending[0].size >= min_inner_span * descending[count - 2].size
        and descending[1].size >= min_inner_span * descending[count - 1].size {
      return descending[..count]
    }
  }

  none
}

fn log_ratio(a: Int, b: Int) -> F64 { (F64(a) / F64(b)).ln() }

fn median(take numbers: List<F64>) -> F64 {
  numbers.sort_by(number => number)
  (numbers[(numbers.size - 1) / 2] + numbers[numbers.size / 2]) / 2.0
}

proof fn apart_is_descending(points: [Point]) {
  require are_apart(points)
  claim every j in 0..points.size {
    every i in 0..j { points[j].size * 10 <= points[i].size * 9 }
  }

  if points.size > 0 { apart_is_descending(points[..points.size - 1]) }
}

proof fn enough_has_five(points: [Point], samples: [Sample]) {
  require is_enough(points)
  require every point in points {
    any sample in samples { sample.size == point.size }
  }

  claim has_five_sizes(samples, two_from: 4)
  claim if points[1].size >= 32 { has_five_sizes(samples, two_from: 32) }

  apart_is_descending(points)
}

// Sizes that are a tenth apart are merged into different points, and the largest is kept.
proof fn five_stay_five(all: [Point], merged: [Point]) {
  require are_apart(merged), not is_ascending(all) or are_merged_into(all, merged)
  claim if has_five_points(all, two_from: 4) {
    merged.size >= 5 and top_reaches_down(merged, all) and has_two_up_to(all, merged[0].size / 2)
  }

  claim if has_five_points(all, two_from: 32) { merged[1].size >= 32 }

  apart_is_descending(merged)
}

proof fn points_follow(early: [Sample], later: [Sample], samples: [Sample]) {
  require samples == early + later
  claim points_of(samples) == points_of(early) + points_of(later)
  claim every point in points_of(later) {
    any sample in later {
      sample.size == point.size and sample.worst_cost == point.cost
    }
  }
}

// Later points leave the earlier records alone, and only add costlier ones.
proof fn records_follow(early: [Point], later: [Point]) {
  spec before = records_of(early)
  spec after = records_of(early + later)
  claim before.size <= after.size and after[..before.size] == before
  claim if after.get(before.size) is some(next) {
    later.has(next) and next.cost > (before.last()?.cost else 0)
  }

  if later.size > 0 { records_follow(early, later[..later.size - 1]) }
}
