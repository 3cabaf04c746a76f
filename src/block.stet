// The vector code takes words in blocks, and masks out the lanes that aren't among a sweep's cells.
// Blocks begin at multiples of their size, since a load that crosses cache lines is much slower.
import ./line { Line }

pub const lanes = 64
pub const all_lanes: u64 = 0xffff_ffff_ffff_ffff

pub inline fn suits_vectors(cells: Line, count: Int, word_count: Size) -> Bool {
  count > 8
    and cells.step is 1 | -1 | 2 | -2 | 4 | -4 | 8 | -8
    and (cells.start | (lanes - 1)) < word_count
}

// The block that a sweep has reached.
pub type Block {
  pub readonly cells: Line,
  shift: Int,               // The cells are 2^shift apart.
  pub readonly first: Int,  // where it begins
  last: Int,                // where the last block that can be taken begins
  pub readonly mask: u64,   // the lanes that have cells
  pattern: u64,             // the mask of each later block
}
  claim 0 <= @shift <= 3 and @cells.step.abs() == 1 << @shift
  claim 0 <= @cells.start <= 1 << 56 and 0 <= @first <= 1 << 56 and 0 <= @last <= 1 << 56
  claim @first % lanes == 0 and @last % lanes == 0
  claim if @cells.step > 0 {
    @cells.start < @first + lanes and @first <= @last
  } else {
    @cells.start >= @first >= @last
  }
  claim is_pattern(@pattern, @cells.start, @shift)
  claim every lane in 0..lanes {
    has_bit(@mask, lane)
      == (has_bit(@pattern, lane) and not is_before(@cells, @first + lane, @cells.start))
  }

spec fn is_pattern(pattern: u64, start: Int, shift: Int) -> Bool {
  require 0 <= shift <= 3

  every lane in 0..lanes {
    has_bit(pattern, lane) == ((lane - start) % (1 << shift) == 0)
  }
}

spec fn is_before(cells: Line, a: Int, b: Int) -> Bool {
  if cells.step > 0 { a < b } else { a > b }
}

// A block has the cells of the passes from `begin()` up to `end()`.
pub spec fn Block.end(self) -> Int {
  opaque
  (if @cells.step > 0 { @first + lanes - 1 - @cells.start } else { @cells.start - @first })
      / (1 << @shift)
    + 1
}

pub spec fn Block.begin(self) -> Int {
  opaque
  max(@end() - (lanes >> @shift), 0)
}

pub spec fn Block.lane_of(self, pass: Int) -> Int { @cells.exact(pass) - @first }

// The blocks from this one to the last are all among the words, and each has one of the cells.
pub spec fn Block.is_within(self, count: Int, word_count: Int) -> Bool {
  max(@first, @last) + lanes <= word_count
    and if @cells.step > 0 {
      @last <= @cells.exact(count - 1)
    } else {
      @cells.exact(count - 1) < @last + lanes
    }
}

pub proof fn Block.mask_has_its_passes(self) {
  claim 0 <= @begin() < @end() <= 1 << 57
  claim every pass in @begin()..@end() {
    0 <= @lane_of(pass) < lanes
      and has_bit(@mask, @lane_of(pass))
      and @pass_at(@lane_of(pass)) == pass
  }

  claim every lane in 0..lanes {
    if has_bit(@mask, lane) {
      @begin() <= @pass_at(lane) < @end() and @lane_of(@pass_at(lane)) == lane
    }
  }
}

// What the passes up to `done` add to the cells that have been visited.
pub proof fn Block.lanes_are_visits(self, done: Int) {
  require @begin() <= done <= @end()
  claim every lane in 0..lanes { not has_bit(@mask, lane) or @pass_at(lane) < @end() }
  claim every cell in 0..1 << 57 {
    @cells.visits(cell, done)
      == (@cells.visits(cell, @begin())
        or (has_bit(@mask, cell - @first) and @pass_at(cell - @first) < done))
  }

  @mask_has_its_passes()
}

pub inline fn Block.new(cells: Line, count: Int, word_count: Size) -> Block {
  proved require cells.stays_between(0, word_count - 1, count)
    and suits_vectors(cells, count, word_count)
  claim result.cells == cells and result.begin() == 0 and result.is_within(count, word_count)

  prove 0 <= cells.exact(0) < word_count and 0 <= cells.exact(count - 1) < word_count
  shift = cells.step.abs().trailing_zeros() & 3
  lane = cells.start & (lanes - 1)
  pattern = pattern_of(cells.start, shift)
  prove (cells.start | (lanes - 1)) == cells.start - lane + 63
  prove (word_count & -lanes) == word_count - word_count % lanes
  prove (cells.at(count - 1) & -lanes) == cells.exact(count - 1) - cells.exact(count - 1) % lanes
  Block {
    cells,
    shift,
    first: cells.start - lane,
    last: min(cells.at(count - 1) & -lanes, (word_count & -lanes) - lanes),
    mask: without_lanes_before(pattern, cells, lane),
    pattern,
  }
}

inline fn pattern_of(start: Int, shift: Int) -> u64 {
  proved require 0 <= shift <= 3 and start >= 0
  claim is_pattern(result, start, shift)

  every_nth_lane[shift] <<% (start & ((1 << shift) - 1))
}

const every_nth_lane: [u64; 4] = [
  all_lanes,
  0x5555_5555_5555_5555,
  0x1111_1111_1111_1111,
  0x0101_0101_0101_0101,
]

// Returns the lanes that a sweep meets before this one.
inline fn lanes_before(cells: Line, lane: Int) -> u64 {
  proved require 0 <= lane < lanes
  claim every other in 0..lanes { has_bit(result, other) == is_before(cells, other, lane) }

  if cells.step > 0 { ~(~u64(0) <<% lane) } else { ~u64(1) <<% lane }
}

inline fn without_lanes_before(mask: u64, cells: Line, lane: Int) -> u64 {
  proved require 0 <= lane < lanes
  claim every other in 0..lanes {
    has_bit(result, other) == (has_bit(mask, other) and not is_before(cells, other, lane))
  }

  mask & ~lanes_before(cells, lane)
}

pub inline fn Block.is_last(self) -> Bool { @first == @last }

// How many passes a whole block has.
pub inline fn Block.passes(self) -> Int { lanes >> @shift }

pub inline fn Block.pass_at(self, lane: Int) -> Int {
  ((@first + lane - @cells.start) * @cells.step.sign()) >> @shift
}

pub inline fn Block.advance(edit self) {
  proved require not @is_last()
  claim @cells == old @cells and @begin() == (old self).end() and @passes() == (old self).passes()
  claim every lane in 0..lanes { @pass_at(lane) == (old self).pass_at(lane) + @passes() }
  claim every count: Int {
    every word_count: Int {
      if (old self).is_within(count, word_count) {
        @is_within(count, word_count) and @begin() < count
      }
    }
  }

  @first += lanes * @cells.step.sign()
  @mask = @pattern
}

// Returns the number of cells that come before the first lane in `outside`, or the block's end.
pub inline fn Block.cells_before(self, outside: u64) -> Int {
  proved require every lane in 0..lanes { has_bit(@mask, lane) or not has_bit(outside, lane) }
  claim @begin() <= result <= @end()
  claim every pass in @begin()..result { not has_bit(outside, @lane_of(pass)) }

  proof @mask_has_its_passes()
  goes_up = @cells.step > 0
  if outside != 0 {
    @pass_at(first_lane(@cells, outside))
  } else {
    @pass_at(if goes_up { lanes - 1 } else { 0 }) + 1
  }
}

inline fn first_lane(cells: Line, mask: u64) -> Int {
  proved require mask != 0
  claim has_bit(mask, result)
  claim every lane in 0..lanes { not (has_bit(mask, lane) and is_before(cells, lane, result)) }

  if cells.step > 0 { mask.trailing_zeros() } else { 63 - mask.leading_zeros() }
}

// Returns the lanes of the passes that come before this one.
pub inline fn Block.mask_before(self, pass: Int) -> u64 {
  proved require @begin() <= pass <= @end()
  claim every lane in 0..lanes {
    has_bit(result, lane) == (has_bit(@mask, lane) and @pass_at(lane) < pass)
  }

  proof @mask_has_its_passes()
  end = @cells.at(pass) - @first
  prove end == @lane_of(pass)
  if 0 <= end < lanes { @mask & lanes_before(@cells, end) } else { @mask }
}
