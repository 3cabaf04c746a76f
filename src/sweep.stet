// Tests or changes many evenly spaced words at once, with vector instructions where it can. Each
// function visits the words at `cells.at(0)` to `cells.at(count - 1)`, in that order.
import masks
import cpu/simd512
import ./line { Line }
import ./word { Word }

// Returns how many come before the first that's outside a range.
pub fn count_between<W: Word>(words: [W], cells: Line, count: Int, low: Int, high: Int) -> Int {
  band = between<W>(low, high) else return 0
  count_in(words, cells, count, band)
}

// Returns how many come before the first that's equal to a number.
pub fn count_unequal<W: Word>(words: [W], cells: Line, count: Int, number: Int) -> Int {
  if not word.fits<W>(number) { return count }
  count_in(words, cells, count, Band { low: Line { start: number +% 1 }, top: W.wrap(W.most - 1) })
}

// Returns how many come before the first that differs from a line.
pub fn count_equal<W: Word>(words: [W], cells: Line, count: Int, line: Line) -> Int {
  fitting = line.passes_between(W.least, W.most, count)
  count_in(words, cells, fitting, Band { low: line, top: W.wrap(W.least) })
}

// Replaces those that come before the first that's outside a range, and returns how many they were.
pub fn replace_between<W: Word>(
  edit words: [W],
  cells: Line,
  count: Int,
  low: Int,
  high: Int,
  replacement: W,
) -> Int {
  claim result >= 0
  claim is_only_replaced(old words, words, replacement)

  band = between<W>(low, high) else return 0
  var done = 0
  while done < count and band.has(words[cells.at(done)], done) {
    if suits_vectors(cells.after(done), count - done, words.size) {
      done += replace_blocks(edit words, cells.after(done), count - done, band, replacement)
    } else {
      words[cells.at(done)] = replacement
      done += 1
    }
  }

  done
}

spec fn is_only_replaced<W: Word>(before: [W], after: [W], replacement: W) -> Bool {
  after.size == before.size
    and every i in 0..after.size { after[i] == before[i] or after[i] == replacement }
}

pub fn fill<W: Word>(edit words: [W], cells: Line, count: Int, values: Line) {
  require count > 0

  if values.step != 0 {
    for pass in 0..count { words[cells.at(pass)] = W.from_int(values.at(pass)) }
  } else if cells.step is 1 | -1 {
    fill_slice(edit words[lowest(cells, count)..][..count], W.from_int(values.start))
  } else {
    _ = replace_between(edit words, cells, count, W.least, W.most, W.from_int(values.start))
  }
}

simd fn fill_slice<W: Word>(edit words: [W], value: W) {
  simd512.enable()
  words.fill(value)
}

// No word may be written before it's read.
pub fn copy_words<W: Word>(edit words: [W], cells: Line, count: Int, sources: Line) {
  require count > 0

  if cells.step is 1 | -1 and sources.step == cells.step {
    words.copy_items(lowest(sources, count), lowest(cells, count), count)
  } else {
    for pass in 0..count { words[cells.at(pass)] = words[sources.at(pass)] }
  }
}

fn lowest(cells: Line, count: Int) -> Int { min(cells.start, cells.at(count - 1)) }

// A range of words that may move with each pass, and may wrap around. It's tested with one
// subtraction, which slides `low` down to the least word, and one comparison with `top`.
type Band<W: Word> { low: Line, top: W }

fn between<W: Word>(low: Int, high: Int) -> Band<W>? {
  (least, most) = (max(low, W.least), min(high, W.most))
  if least > most { return none }
  Band { low: Line { start: least }, top: W.wrap(most -% least +% W.least) }
}

inline fn Band.slide(self, pass: Int) -> W { W.wrap(@low.at(pass) -% W.least) }

inline fn Band.has(self, value: W, pass: Int) -> Bool { value.minus(@slide(pass)) <= @top }

fn count_in<W: Word>(words: [W], cells: Line, count: Int, band: Band<W>) -> Int {
  var done = 0
  while done < count and band.has(words[cells.at(done)], done) {
    if suits_vectors(cells.after(done), count - done, words.size) {
      rest = Band { ..band, low: band.low.after(done) }
      done += count_blocks(words, cells.after(done), count - done, rest)
    } else {
      done += 1
    }
  }

  done
}

// The vector code takes the words in blocks of this many, and masks out those that aren't among the
// cells. Blocks begin at its multiples, since a load that crosses cache lines is much slower.
const lanes = 64

inline fn suits_vectors(cells: Line, count: Int, word_count: Size) -> Bool {
  count > 8
    and cells.step is 1 | -1 | 2 | -2 | 4 | -4 | 8 | -8
    and (cells.start | (lanes - 1)) < word_count
}

// The block that a sweep has reached.
type Block<W: Word> {
  cells: Line,
  shift: Int,    // The cells are 2^shift apart.
  first: Int,    // where it begins
  last: Int,     // where the last block that can be taken begins
  mask: u64,     // the lanes that have cells
  pattern: u64,  // the mask of each later block
  slides: [W; lanes],
  drift: W,  // what each block takes from the slides
  top: W,
}

inline fn Block.new(cells: Line, count: Int, band: Band<W>, word_count: Size) -> Block<W> {
  shift = cells.step.abs().trailing_zeros() & 3
  lane = cells.start & (lanes - 1)
  pattern = every_nth_lane[shift] <<% (lane & ((1 << shift) - 1))
  var block = Block {
    cells,
    shift,
    first: cells.start - lane,
    last: min(cells.at(count - 1) & -lanes, (word_count & -lanes) - lanes),
    mask: pattern & ~lanes_before(cells, lane),
    pattern,
    slides: [band.slide(0); lanes],
    drift: W.wrap(0 -% band.low.step *% (lanes >> shift)),
    top: band.top,
  }

  if band.low.step != 0 {
    for i in 0..lanes { block.slides[i] = band.slide(block.pass_at(i)) }
  }

  block
}

const every_nth_lane: [u64; 4] = [
  0xffff_ffff_ffff_ffff, 0x5555_5555_5555_5555, 0x1111_1111_1111_1111, 0x0101_0101_0101_0101,
]

// Returns the lanes that a sweep meets before this one.
inline fn lanes_before(cells: Line, lane: Int) -> u64 {
  if cells.step > 0 { ~(~u64(0) <<% lane) } else { ~u64(1) <<% lane }
}

inline fn Block.pass_at(self, lane: Int) -> Int {
  ((@first + lane - @cells.start) * @cells.step.sign()) >> @shift
}

inline fn Block.outside(self, words: [W]) -> u64 {
  block = words[@first..][..lanes]
  if W.most <= 0xffff {
    return @mask & masks.bitmask_x64(lane => block[lane].minus(@slides[lane]) > @top)
  }

  // For wider words, one mask of 64 lanes takes three times the instructions.
  var outside: u64 = 0
  for at in 0..lanes by 16 {
    quarter = masks.bitmask_x16(lane => block[at + lane].minus(@slides[at + lane]) > @top)
    outside |= u64(quarter) << at
  }

  @mask & outside
}

inline fn Block.advance(edit self) {
  @first += lanes * @cells.step.sign()
  @mask = @pattern
}

// Returns the number of cells that come before the first lane in `outside`, or the block's end.
inline fn Block.cells_before(self, outside: u64) -> Int {
  goes_up = @cells.step > 0
  if outside != 0 {
    @pass_at(if goes_up { outside.trailing_zeros() } else { 63 - outside.leading_zeros() })
  } else {
    @pass_at(if goes_up { lanes - 1 } else { 0 }) + 1
  }
}

// These two may stop early, where the words end in part of a block.
simd fn count_blocks<W: Word>(words: [W], cells: Line, count: Int, band: Band<W>) -> Int {
  simd512.enable()
  var block = Block<W>.new(cells, count, band, words.size)
  loop {
    outside = block.outside(words)
    if outside != 0 or block.first == block.last { return min(block.cells_before(outside), count) }
    for lane in 0..lanes { block.slides[lane] = block.slides[lane].minus(block.drift) }
    block.advance()
  }
}

simd fn replace_blocks<W: Word>(
  edit words: [W],
  cells: Line,
  count: Int,
  band: Band<W>,
  replacement: W,
) -> Size {
  require band.low.step == 0
  claim is_only_replaced(old words, words, replacement)

  simd512.enable()
  var block = Block<W>.new(cells, count, band, words.size)
  loop {
    invariant is_only_replaced(old words, words, replacement)

    outside = block.outside(words)
    if outside != 0 or block.first == block.last {
      done = min(block.cells_before(outside), count)
      end = cells.at(done) - block.first
      mask = if 0 <= end < lanes { block.mask & lanes_before(cells, end) } else { block.mask }
      replace_lanes(edit words[block.first..][..lanes], mask, replacement)
      return done
    }

    replace_lanes(edit words[block.first..][..lanes], block.mask, replacement)
    block.advance()
  }
}

inline fn replace_lanes<W: Word>(edit block: [W], mask: u64, replacement: W) {
  claim is_only_replaced(old block, block, replacement)

  if mask == every_nth_lane[0] {
    for lane in 0..lanes { block[lane] = replacement }
    return
  }

  for lane in 0..lanes {
    block[lane] = if (mask >> lane) & 1 != 0 { replacement } else { block[lane] }
  }
}
