// Tests or changes many evenly spaced words at once, with vector instructions where it can. Each
// function visits the words at `cells.at(0)` to `cells.at(count - 1)`, in that order.
import masks
import cpu/simd512
import ./block { Block, all_lanes, lanes, suits_vectors }
import ./line { Line, is_int }
import ./word { Word }

pub spec fn are_inside(cells: Line, count: Int, word_count: Int) -> Bool {
  count >= 0 and cells.stays_between(0, word_count - 1, count)
}

// Returns how many come before the first that's outside a range.
pub fn count_between<W: Word>(words: [W], cells: Line, count: Int, low: Int, high: Int) -> Int {
  proved require are_inside(cells, count, words.size)
  claim 0 <= result <= count
  claim every pass in 0..result { low <= words[cells.exact(pass)].value() <= high }
  claim result == count or not low <= words[cells.exact(result)].value() <= high

  band = between<W>(low, high) else return 0
  count_in(words, cells, count, band)
}

// Returns how many come before the first that's equal to a number.
pub fn count_unequal<W: Word>(words: [W], cells: Line, count: Int, number: Int) -> Int {
  proved require are_inside(cells, count, words.size)
  claim 0 <= result <= count
  claim every pass in 0..result { words[cells.exact(pass)].value() != number }
  claim result == count or words[cells.exact(result)].value() == number

  if not word.fits<W>(number) { return count }
  count_in(words, cells, count, Band { low: Line { start: number +% 1 }, top: W.wrap(W.most - 1) })
}

// Returns how many come before the first that differs from a line.
pub fn count_equal<W: Word>(words: [W], cells: Line, count: Int, line: Line) -> Int {
  proved require are_inside(cells, count, words.size)
  claim 0 <= result <= count
  claim every pass in 0..result { words[cells.exact(pass)].value() == line.exact(pass) }
  claim result == count or words[cells.exact(result)].value() != line.exact(result)

  fitting = line.passes_between(W.least, W.most, count)
  count_in(words, cells, fitting, Band { low: line, top: W.wrap(W.least) })
}

// Replaces those that come before the first that's outside a range, and returns how many they were.
pub fn replace_between<W: Word>(
  edit words: [W],
  cells: Line,
  count: Int,
  low: Int,
  high: Int,
  replacement: W,
) -> Int {
  proved require are_inside(cells, count, words.size)
  claim 0 <= result <= count and is_replaced(old words, words, cells, result, replacement)
  claim every pass in 0..result { low <= (old words)[cells.exact(pass)].value() <= high }
  claim result == count or not low <= words[cells.exact(result)].value() <= high

  band = between<W>(low, high) else return 0
  var done = 0
  while done < count and band.has(words[cells.at(done)], done) {
    invariant 0 <= done <= count and is_replaced(old words, words, cells, done, replacement)

    spec before = words
    spec from = done
    if suits_vectors(cells.after(done), count - done, words.size) {
      done += replace_blocks(edit words, cells.after(done), count - done, band, replacement)
    } else {
      words[cells.at(done)] = replacement
      done += 1
    }

    proof cells.visits_join(from, done)
    prove every pass in from..done { low <= before[cells.exact(pass)].value() <= high }
  }

  done
}

// The words in the first `count` cells have been replaced, and no others.
pub spec fn is_replaced<W: Word>(
  before: [W],
  after: [W],
  cells: Line,
  count: Int,
  replacement: W,
) -> Bool {
  after.size == before.size and every i in 0..after.size {
    after[i] == if cells.visits(i, count) { replacement } else { before[i] }
  }
}

pub fn fill<W: Word>(edit words: [W], cells: Line, count: Int, values: Line) {
  require count > 0
  proved require are_inside(cells, count, words.size)
    and values.stays_between(W.least, W.most, count)
  claim keeps_others(old words, words, cells, count)
  claim every pass in 0..count {
    not cells.is_last_visit(pass, count) or words[cells.exact(pass)].value() == values.exact(pass)
  }

  if values.step != 0 {
    for pass in 0..count { words[cells.at(pass)] = W.from_int(values.at(pass)) }
  } else if cells.step is 1 | -1 {
    proof neighbours_are_a_range(cells, count)
    fill_slice(edit words[lowest(cells, count)..][..count], W.from_int(values.start))
  } else {
    _ = replace_between(edit words, cells, count, W.least, W.most, W.from_int(values.start))
  }
}

pub spec fn keeps_others<W: Word>(before: [W], after: [W], cells: Line, count: Int) -> Bool {
  after.size == before.size
    and every i in 0..after.size { cells.visits(i, count) or after[i] == before[i] }
}

proof fn neighbours_are_a_range(cells: Line, count: Int) {
  require cells.step is 1 | -1, count > 0

  spec low = min(cells.start, cells.exact(count - 1))
  claim every i: Int { cells.visits(i, count) == (low <= i < low + count) } by {
    prove cells.exact((i - cells.start) * cells.step) == i
  }
}

simd fn fill_slice<W: Word>(edit words: [W], value: W) {
  simd512.enable()
  words.fill(value)
}

pub fn copy_words<W: Word>(edit words: [W], cells: Line, count: Int, sources: Line) {
  require count > 0
  proved require are_inside(cells, count, words.size) and are_inside(sources, count, words.size)

  // No word may be written before it's read.
  proved require every pass in 0..count { not cells.visits(sources.exact(pass), pass) }
  claim keeps_others(old words, words, cells, count)
  claim every pass in 0..count {
    not cells.is_last_visit(pass, count)
      or words[cells.exact(pass)] == (old words)[sources.exact(pass)]
  }

  if cells.step is 1 | -1 and sources.step == cells.step {
    proof neighbours_are_a_range(cells, count)
    words.copy_items(lowest(sources, count), lowest(cells, count), count)
  } else {
    for pass in 0..count {
      invariant keeps_others(old words, words, cells, pass)

      words[cells.at(pass)] = words[sources.at(pass)]
    }
  }
}

fn lowest(cells: Line, count: Int) -> Int { min(cells.start, cells.at(count - 1)) }

// A range of words that may move with each pass, and may wrap around. It's tested with one
// subtraction, which slides `low` down to the least word, and one comparison with `top`.
type Band<W: Word> { low: Line, top: W }

fn between<W: Word>(low: Int, high: Int) -> Band<W>? {
  claim if result is some(band) { band.low.step == 0 }
  claim every value: W {
    every pass: Int {
      (result is some(band) and band.has(value, pass)) == (low <= value.value() <= high)
    }
  }

  (least, most) = (max(low, W.least), min(high, W.most))
  if least > most { return none }
  Band { low: Line { start: least }, top: W.wrap(most -% least +% W.least) }
}

inline fn Band.slide(self, pass: Int) -> W { W.wrap(@low.at(pass) -% W.least) }

inline fn Band.has(self, value: W, pass: Int) -> Bool { value.minus(@slide(pass)) <= @top }

inline fn Band.after(self, passes: Int) -> Band<W> { Band { low: @low.after(passes), top: @top } }

spec fn Band.has_first(self, words: [W], cells: Line, count: Int) -> Bool {
  require is_int(count), are_inside(cells, count, words.size)

  every pass in 0..count { @has(words[cells.exact(pass)], pass) }
}

fn count_in<W: Word>(words: [W], cells: Line, count: Int, band: Band<W>) -> Int {
  proved require are_inside(cells, count, words.size)
  claim 0 <= result <= count and band.has_first(words, cells, result)
  claim result == count or not band.has(words[cells.exact(result)], result)

  var done = 0
  while done < count and band.has(words[cells.at(done)], done) {
    invariant 0 <= done <= count and band.has_first(words, cells, done)

    if suits_vectors(cells.after(done), count - done, words.size) {
      found = count_blocks(words, cells.after(done), count - done, band.after(done))
      proof has_first_joins(band, words, cells, done, found)
      done += found
    } else {
      done += 1
    }
  }

  done
}

proof fn has_first_joins<W: Word>(band: Band<W>, words: [W], cells: Line, done: Int, more: Int) {
  require 0 <= done, 0 <= more, is_int(done + more), is_int(cells.exact(done))
  require are_inside(cells, done + more, words.size),
    are_inside(cells.after(done), more, words.size)
  require band.has_first(words, cells, done),
    band.after(done).has_first(words, cells.after(done), more)
  claim band.has_first(words, cells, done + more)

  prove every pass in done..done + more { band.has(words[cells.exact(pass)], pass) } by {
    line.after_at(band.low, done, pass - done)
  }
}

// A band, laid out to test all the lanes of a block at once.
type Probe<W: Word> {
  slides: [W; lanes],
  drift: W,  // what each block takes from the slides
  top: W,
}

spec fn Probe.is_for(self, band: Band<W>, block: Block) -> Bool {
  @top == band.top
    and @drift == W.wrap(0 -% band.low.step *% block.passes())
    and every lane in 0..lanes { @slides[lane] == band.slide(block.pass_at(lane)) }
}

inline fn Probe.new(band: Band<W>, block: Block) -> Probe<W> {
  claim result.is_for(band, block)

  var probe = Probe {
    slides: [band.slide(0); lanes],
    drift: W.wrap(0 -% band.low.step *% block.passes()),
    top: band.top,
  }

  if band.low.step != 0 {
    for lane in 0..lanes { probe.slides[lane] = band.slide(block.pass_at(lane)) }
  }

  probe
}

inline fn Probe.advance(edit self) {
  claim @top == old @top and @drift == old @drift
  claim every lane in 0..lanes { @slides[lane] == (old @slides)[lane].minus(@drift) }

  for lane in 0..lanes { @slides[lane] = @slides[lane].minus(@drift) }
}

proof fn slide_drifts<W: Word>(band: Band<W>, pass: Int, passes: Int) {
  require is_int(pass), is_int(passes), is_int(pass + passes)
  claim band.slide(pass + passes) == band.slide(pass).minus(W.wrap(0 -% band.low.step *% passes))
}

// Returns the lanes whose words are outside the band.
inline fn Probe.outside(self, words: [W]) -> u64 {
  claim every lane in 0..lanes {
    has_bit(result, lane) == (words[lane].minus(@slides[lane]) > @top)
  }

  if W.most <= 0xffff {
    return masks.bitmask_x64(lane => words[lane].minus(@slides[lane]) > @top)
  }

  // For wider words, one mask of 64 lanes takes three times the instructions.
  var outside: u64 = 0
  for at in 0..lanes by 16 {
    quarter = masks.bitmask_x16(lane => words[at + lane].minus(@slides[at + lane]) > @top)
    outside |= u64(quarter) << at
  }

  outside
}

// Returns the lanes of a block's cells whose words are outside the band.
inline fn Probe.outside_in(self, block: Block, words: [W], band: ProofOnly<Band<W>>) -> u64 {
  proved require @is_for(band, block) and block.first + lanes <= words.size
  claim every lane in 0..lanes { has_bit(block.mask, lane) or not has_bit(result, lane) }
  claim every pass in block.begin()..block.end() {
    0 <= block.lane_of(pass) < lanes
      and (has_bit(result, block.lane_of(pass)) or band.has(words[block.cells.exact(pass)], pass))
  }

  proof block.mask_has_its_passes()
  block.mask & @outside(words[block.first..][..lanes])
}

// These two may stop early, where the words end in part of a block.
simd fn count_blocks<W: Word>(words: [W], cells: Line, count: Int, band: Band<W>) -> Int {
  proved require are_inside(cells, count, words.size) and suits_vectors(cells, count, words.size)
  claim 0 <= result <= count and band.has_first(words, cells, result)

  simd512.enable()
  var block = Block.new(cells, count, words.size), probe = Probe.new(band, block)
  loop {
    invariant block.cells == cells
      and block.is_within(count, words.size)
      and 0 <= block.begin() < count
    invariant band.has_first(words, cells, block.begin())

    outside = probe.outside_in(block, words, proof_only(band))
    if outside != 0 or block.is_last() { return min(block.cells_before(outside), count) }
    spec before = block
    probe.advance()
    block.advance()
    prove every lane in 0..lanes { probe.slides[lane] == band.slide(block.pass_at(lane)) } by {
      slide_drifts(band, before.pass_at(lane), block.passes())
    }
  }
}

simd fn replace_blocks<W: Word>(
  edit words: [W],
  cells: Line,
  count: Int,
  band: Band<W>,
  replacement: W,
) -> Size {
  require band.low.step == 0
  proved require are_inside(cells, count, words.size) and suits_vectors(cells, count, words.size)
  claim result <= count and is_replaced(old words, words, cells, result, replacement)
  claim band.has_first(old words, cells, result)

  simd512.enable()
  var block = Block.new(cells, count, words.size)
  probe = Probe.new(band, block)
  loop {
    invariant block.cells == cells
      and block.is_within(count, words.size)
      and 0 <= block.begin() < count
    invariant is_replaced(old words, words, cells, block.begin(), replacement)
    invariant band.has_first(old words, cells, block.begin())

    outside = probe.outside_in(block, words, proof_only(band))
    prove every pass in block.begin()..block.end() {
      words[cells.exact(pass)] == (old words)[cells.exact(pass)]
    } by {
      cells.visits_once(pass, block.begin())
    }

    if outside != 0 or block.is_last() {
      done = min(block.cells_before(outside), count)
      proof block.lanes_are_visits(done)
      replace_lanes(edit words[block.first..][..lanes], block.mask_before(done), replacement)
      return done
    }

    proof block.lanes_are_visits(block.end())
    replace_lanes(edit words[block.first..][..lanes], block.mask, replacement)
    block.advance()
  }
}

inline fn replace_lanes<W: Word>(edit words: [W], mask: u64, replacement: W) {
  proved require words.size == lanes
  claim every lane in 0..lanes {
    words[lane] == if has_bit(mask, lane) { replacement } else { (old words)[lane] }
  }

  if mask == all_lanes {
    for lane in 0..lanes { words[lane] = replacement }
    return
  }

  for lane in 0..lanes {
    words[lane] = if (mask >> lane) & 1 != 0 { replacement } else { words[lane] }
  }
}
