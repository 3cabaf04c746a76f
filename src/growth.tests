const threshold = 1.5

fn samples_of(sizes: [Int], cost: fn(Int) -> Int) -> List<Sample> {
  Set.of(sizes)
    .keys()
    .sorted()
    .map(size => Sample { size, calls: 1, least_cost: 1, worst_cost: cost(size) })
}

fn exponent_of(sizes: [Int], cost: fn(Int) -> Int) -> F64? {
  fit(samples_of(sizes, cost))?.exponent
}

fn is_flagged(sizes: [Int], cost: fn(Int) -> Int) -> Bool? {
  (try fit(samples_of(sizes, cost))).is_steep(threshold)
}

fn up_to(largest: Int) -> List<Int> { List.filled_by(largest, i => i + 1) }

fn doubling(largest: Int) -> List<Int> { up_to(largest).filter(size => size.is_power_of_two()) }

test "a pure power is found exactly" {
  power = each(0..4)
  sizes = if each(true, false) { up_to(256) } else { doubling(256) }
  found = fit(samples_of(sizes, n => 7 * n.pow(power))) else panic("there are enough sizes")
  expect found.exponent == F64(power) and found.scale == 7.0
}

test "too few sizes give no verdict, however steep they look" {
  expect exponent_of([], n => n * n) is none
  expect exponent_of([10, 100, 1000, 10_000], n => n * n) is none
  expect exponent_of([0, 1, 2, 3, 10, 100, 1000, 10_000], n => n * n + 1) is none
}

test "sizes that are close together give no verdict" {
  expect exponent_of([10, 1000, 1001, 1002, 1003, 1004], n => n * n) is none
  expect exponent_of([100, 150, 200, 300, 399], n => n * n) is none
  expect exponent_of([100, 150, 200, 300, 400], n => n * n) == 2.0
  expect exponent_of([4, 6, 8, 91, 100], n => n * n) is none
  expect exponent_of([4, 6, 8, 90, 100], n => n * n) == 2.0
}

test "one far size and any number of near ones give no verdict" (near: List<u8>) {
  far = each(4, 128, 2048, 1_000_000)
  expect exponent_of([far] + near.map(extra => 256 + Int(extra)), n => n * n) is none
}

test "one more size doesn't take a verdict away" {
  expect exponent_of([100, 111, 150, 200, 300, 400], n => n * n) == 2.0
  expect exponent_of([100, 111, 150, 200, 300, 443], n => n * n) == 2.0
  expect exponent_of([100, 111, 150, 200, 300, 444], n => n * n) == 2.0
  expect exponent_of([100, 111, 150, 200, 300, 399], n => n * n) is none
}

test "merging doesn't spoil five sizes that are only just spread" {
  five = each([100, 200, 250, 300, 400], [100, 120, 150, 200, 400])
  more = [each(100, 111), each(200, 201, 222), each(250, 260), each(400, 440)]
  expect exponent_of(five[..] + more, n => n * n) == 2.0
}

test "a size that's needed for the spread gets the worst cost of those just below it" {
  sizes = [95, 100, 195, 200, 210, 250, 300, 400]
  found =
    fit(samples_of(sizes, n => if n == 195 { 205 } else { n })) else panic("there are enough sizes")
  expect found.points.map(point => (point.size, point.cost))
    == [(400, 400), (300, 300), (250, 250), (200, 205), (100, 100)]
}

test "a fit rests on the largest sizes" {
  found = fit(samples_of(doubling(1024), n => n)) else panic("there are enough sizes")
  expect found.points.map(point => point.size) == [1024, 512, 256, 128, 64]
  spread = fit(samples_of([5, 10, 20, 700, 800, 900, 1000], n => n)) else panic("these are spread")
  expect spread.points.map(point => point.size) == [1000, 900, 800, 700, 20, 10]
}

test "a fit covers its own sizes, and those less than a tenth below the smallest" {
  found = fit(samples_of([10, 100, 150, 200, 300, 400], n => n)) else panic("these are spread")
  expect found.smallest_size() == 100 and found.largest_size() == 400
  expect up_to(500).filter(size => found.covers(size)) == up_to(400)[90..]
}

test "a square shows through large fixed and linear costs" {
  expect is_flagged(up_to(1000), n => 10_000 + 100 * n + n * n) == true
  expect is_flagged(doubling(2048), n => 10_000 + 100 * n + n * n) == true
}

test "a good sort isn't flagged at any size" {
  for largest in 16..300 {
    // 32 and 36 are the first two large sizes that are a tenth apart.
    expected: Bool? = if largest < 36 { none } else { false }
    expect is_flagged(up_to(largest), n => n + n * (n - 1).bit_width()) == expected
  }
}

test "an exponential is flagged" { expect is_flagged(up_to(20), n => 1 << n) == true }

fn power_cost(size: Int, exponent: F64) -> Int {
  (1000.0 * F64(size).pow(exponent)).round().to_int() else panic("the cost fits")
}

test "a fit of tiny sizes counts from a rounded exponent of 2.5" {
  expect exponent_of(up_to(16), n => power_cost(n, 2.494)) is none
  expect exponent_of(up_to(16), n => power_cost(n, 2.496)) == 2.5
}

test "the second fit can count when the first doesn't" {
  expect exponent_of([4, 5, 6, 8, 16, 20, 24, 28, 32], n => if n <= 16 { n.pow(3) } else { n })
    == 3.0
}

test "a fit that doesn't count doesn't compete" {
  expect exponent_of(up_to(1000), n => if n <= 20 { 9 * n * n } else { n }) == 1.0

  // There's a jump at 100, which is the only large size of its fit.
  sizes = [4, 8, 16, 31, 100, 2000, 4000, 8000, 16_000, 32_000]
  expect exponent_of(sizes, n => if n <= 100 { n.pow(2) } else { 1000 * n }) == 1.0
  expect exponent_of(sizes, n => if n <= 100 { n.pow(3) } else { 1000 * n }) == 3.0
}

test "one odd call doesn't change the verdict" {
  sizes = doubling(1024)
  odd = each(sizes)
  odd_cost = each(1, 1 << 40)
  expect is_flagged(sizes, n => if n == odd { odd_cost } else { 9 * n }) == false
  expect is_flagged(sizes, n => if n == odd { odd_cost } else { n * n }) == true
}

test "easy inputs don't hide hard ones" {
  expect is_flagged(up_to(500), n => if n % 5 == 0 { n * n } else { n }) == true
  expect is_flagged(doubling(16_384), n => if n <= 512 { n * n } else { n }) == true
}

test "a costly call that reads nothing doesn't hide a square" {
  sizes = [0] + doubling(16_384)
  expect is_flagged(sizes, n => if n == 0 { 1_000_000 } else if n <= 512 { n * n } else { n })
    == true
}

test "a square up to a jump is flagged, whatever comes after" (extra: u8, rounds: [u16; 6]) {
  jump = 100 + Int(extra)
  var costs = Map.of([10, 20, 40, 70, jump], n => (n, n * n))
  for i in 0..each(0..=6) {
    size = (16 * jump) << i
    costs[size] = 1 + size * rounds[i]
  }

  expect is_flagged(costs.keys(), n => costs[n]) == true
}

// Fits three stretches of sizes, with jumps at 128 and 32,768. Each grows by its own power.
fn exponent_and_jump(powers: [Int; 3]) -> (F64, Int?) {
  var costs = Map<Int, Int>()
  for stretch, power in powers {
    for i in 0..5 {
      costs[8 << (8 * stretch + i)] = 1 << (16 * stretch + power * i)
    }
  }

  found = fit(samples_of(costs.keys(), n => costs[n])) else panic("there are enough sizes")
  (found.exponent, found.jump)
}

test "the steepest fit decides" {
  expect exponent_and_jump([3, 2, 1]) == (3.0, 128)
  expect exponent_and_jump([2, 3, 1]) == (3.0, 32_768)
  expect exponent_and_jump([2, 1, 3]) == (3.0, none)

  // The records are linear and end at 64, so only the first fit sees the square.
  expect exponent_of(doubling(2048), n => if n <= 64 { 100_000 * n } else { n * n }) == 2.0
}

test "a tie goes to a fit without a jump, and then to the highest jump" {
  expect exponent_and_jump([2, 2, 2]) == (2.0, none)
  expect exponent_and_jump([2, 2, 1]) == (2.0, 32_768)
}

test "a linear cost is never flagged, and a square always is" (sizes: List<u16>, fixed: u16) {
  all = sizes.map(size => Int(size))
  expect is_flagged(all, n => 1 + fixed + 6 * n) != true
  expect is_flagged(all, n => 1 + n * (n + 1) / 2) != false
}

// Real costs depend on the data. Here each is up to 40% above its formula.
type Percent = Int where 0 <= it <= 40

test "uneven costs don't change the verdict on sizes that double" (extras: [Percent; 13]) {
  sizes = doubling(each(64, 512, 4096))
  expect is_flagged(sizes, n => n * (100 + extras[n.trailing_zeros()])) == false
  expect is_flagged(sizes, n => n * n * (100 + extras[n.trailing_zeros()])) == true
}

test "the threshold itself counts as steep" {
  found = fit(samples_of(doubling(64), n => n * n)) else panic("there are enough sizes")
  expect found.is_steep(2.0) and not found.is_steep(2.01)
}
