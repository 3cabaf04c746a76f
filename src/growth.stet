// Fits cost = scale * size^exponent to a routine's worst costs.
import ./tally { Sample }

// A fit needs this many sizes, of which the largest is at least `min_span` times the smallest.
pub const min_sizes = 5
pub const min_span = 4

// Below this size, even n log n climbs like a square.
pub const min_size = 4

pub data Point { size: Int, cost: Int }

pub type Fit {
  pub readonly exponent: F64,  // rounded to hundredths, so that what's judged is what's shown
  pub readonly scale: F64,
  pub readonly points: List<Point>,  // what it rests on, from the largest size down
}
  claim is_enough(@points)

// There are five sizes or more, each at least a tenth below the one before and none below 4, and
// the largest is at least four times the smallest.
spec fn is_enough(points: [Point]) -> Bool {
  points.size >= 5 and are_apart(points) and points[0].size >= 4 * points[points.size - 1].size
}

spec fn are_apart(points: [Point]) -> Bool {
  (every point in points { point.size >= 4 })
    and every i in 1..points.size { points[i].size * 10 <= points[i - 1].size * 9 }
}

spec fn has_only_sizes_of(part: [Point], whole: [Point]) -> Bool {
  every point in part {
    any other in whole { other.size == point.size }
  }
}

pub fn Fit.cost_at(self, size: F64) -> F64 { @scale * size.pow(@exponent) }

pub fn Fit.is_steep(self, threshold: F64) -> Bool { @exponent >= threshold }

// Returns none if there aren't enough different sizes. The samples are in order of size.
//
// Large but easy inputs, such as lists that are already sorted, can hide how the hard ones grow. So
// there's a second fit without them, and the steeper one counts.
pub fn fit(samples: [Sample]) -> Fit? {
  // Every size that a fit rests on was really measured.
  claim if result is some(found) {
    every point in found.points {
      any sample in samples { sample.size == point.size }
    }
  }

  points = samples.map(sample => Point { size: sample.size, cost: sample.worst_cost })
  of_all = try fit_points(points)
  if fit_points(record_costs(points)) is some(of_records)
      and of_records.exponent > of_all.exponent {
    return of_records
  }

  of_all
}

// Returns the points that cost more than every smaller one.
fn record_costs(points: [Point]) -> List<Point> {
  claim has_only_sizes_of(result, points)

  var records = List<Point>(), highest = 0
  for point in points {
    if point.cost > highest {
      records.push(point)
      highest = point.cost
    }
  }

  records
}

// This is the Theil-Sen estimate on logarithms: the median slope between two points. Unlike least
// squares, it isn't thrown by one odd point.
fn fit_points(all: [Point]) -> Fit? {
  claim if result is some(found) { has_only_sizes_of(found.points, all) }

  points = try largest_enough(merge_close_sizes(all))
  var slopes = List<F64>()
  for i, larger in points {
    for smaller in points[i + 1..] {
      slopes.push(log_ratio(larger.cost, smaller.cost) / log_ratio(larger.size, smaller.size))
    }
  }

  exponent = (median(slopes) * 100.0).round() / 100.0
  scale = median(points.map(point => F64(point.cost) / F64(point.size).pow(exponent)))
  Fit { exponent, scale, points }
}

// Works down from the largest size. Sizes less than a tenth below another count as that one, which
// gets the worst of their costs.
fn merge_close_sizes(points: [Point]) -> List<Point> {
  claim are_apart(result) and has_only_sizes_of(result, points)

  var merged = List<Point>()
  for point in reverse points {
    if point.size < min_size { continue }
    last = merged.size - 1
    if last >= 0 and point.size * 10 > merged[last].size * 9 {
      merged[last].cost = max(merged[last].cost, point.cost)
    } else {
      merged.push(point)
    }
  }

  merged
}

// Returns as few of the largest points as are enough for a fit. Smaller ones are left out, because
// there a routine's fixed and linear costs drown a square.
fn largest_enough(descending: [Point]) -> List<Point>? {
  proved require are_apart(descending)
  claim if result is some(points) { is_enough(points) and has_only_sizes_of(points, descending) }

  for count in min_sizes..=descending.size {
    if descending[0].size >= min_span * descending[count - 1].size { return descending[..count] }
  }

  none
}

fn log_ratio(a: Int, b: Int) -> F64 { (F64(a) / F64(b)).ln() }

fn median(take numbers: List<F64>) -> F64 {
  numbers.sort_by(number => number)
  (numbers[(numbers.size - 1) / 2] + numbers[numbers.size / 2]) / 2.0
}
