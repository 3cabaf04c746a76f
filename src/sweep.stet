// Tests or changes many evenly spaced words at once, with vector instructions where it can. Each
// function visits the words at `cells.at(0)` to `cells.at(count - 1)`, in that order.
import cpu/simd512
import ./line { Line }
import ./word { Word }

// Returns how many come before the first that's outside a range.
pub fn count_between<W: Word>(words: [W], cells: Line, count: Int, low: Int, high: Int) -> Int {
  band = between<W>(low, high) else return 0
  count_in(words, cells, count, band)
}

// Returns how many come before the first that's equal to a number.
pub fn count_unequal<W: Word>(words: [W], cells: Line, count: Int, number: Int) -> Int {
  if not word.fits<W>(number) { return count }
  count_in(words, cells, count, Band { low: Line { start: number +% 1 }, top: W.wrap(W.most - 1) })
}

// Returns how many come before the first that differs from a line.
pub fn count_equal<W: Word>(words: [W], cells: Line, count: Int, line: Line) -> Int {
  fitting = line.passes_between(W.least, W.most, count)
  count_in(words, cells, fitting, Band { low: line, top: W.wrap(W.least) })
}

// Replaces those that come before the first that's outside a range, and returns how many they were.
pub fn replace_between<W: Word>(
  edit words: [W],
  cells: Line,
  count: Int,
  low: Int,
  high: Int,
  replacement: W,
) -> Int {
  band = between<W>(low, high) else return 0
  var done = if suits_vectors(cells, count) {
    replace_blocks(edit words, cells, count, band, replacement)
  } else {
    0
  }

  while done < count and band.has(words[cells.at(done)], done) {
    words[cells.at(done)] = replacement
    done += 1
  }

  done
}

pub fn fill<W: Word>(edit words: [W], cells: Line, count: Int, values: Line) {
  require count > 0

  if values.step != 0 {
    for pass in 0..count { words[cells.at(pass)] = W.from_int(values.at(pass)) }
  } else if cells.step is 1 | -1 {
    words[lowest(cells, count)..][..count].fill(W.from_int(values.start))
  } else {
    _ = replace_between(edit words, cells, count, W.least, W.most, W.from_int(values.start))
  }
}

// No word may be written before it's read.
pub fn copy_words<W: Word>(edit words: [W], cells: Line, count: Int, sources: Line) {
  require count > 0

  if cells.step is 1 | -1 and sources.step == cells.step {
    words.copy_items(lowest(sources, count), lowest(cells, count), count)
  } else {
    for pass in 0..count { words[cells.at(pass)] = words[sources.at(pass)] }
  }
}

fn lowest(cells: Line, count: Int) -> Int { min(cells.start, cells.at(count - 1)) }

// A range of words that may move with each pass, and may wrap around. It's tested with one
// subtraction, which slides `low` down to the least word, and one comparison with `top`.
type Band<W: Word> { low: Line, top: W }

fn between<W: Word>(low: Int, high: Int) -> Band<W>? {
  (least, most) = (max(low, W.least), min(high, W.most))
  if least > most { return none }
  Band { low: Line { start: least }, top: W.wrap(most -% least +% W.least) }
}

inline fn Band.slide(self, pass: Int) -> W { W.wrap(@low.at(pass) -% W.least) }

inline fn Band.has(self, value: W, pass: Int) -> Bool { value.minus(@slide(pass)) <= @top }

fn count_in<W: Word>(words: [W], cells: Line, count: Int, band: Band<W>) -> Int {
  var done = if suits_vectors(cells, count) { count_blocks(words, cells, count, band) } else { 0 }
  while done < count and band.has(words[cells.at(done)], done) { done += 1 }
  done
}

// The vector code takes blocks of this many neighboring words, and skips those between the cells.
const lanes = 64

fn suits_vectors(cells: Line, count: Int) -> Bool {
  count > lanes and cells.step is 1 | -1 | 2 | -2 | 4 | -4 | 8 | -8
}

// What to do in each lane of the next block.
type Lanes<W: Word> {
  first: Int,   // where the block begins
  stride: Int,  // how far it is to the one after
  passes: Int,  // how many of the cells it has
  slides: [W; lanes],
  tops: [W; lanes],  // A skipped lane's is the greatest word, so that anything passes.
  are_skipped: [W; lanes],
  drift: W,  // what each block takes from the slides
}

inline fn Lanes.new(cells: Line, band: Band<W>) -> Lanes<W> {
  gap = cells.step.abs()
  shift = gap.trailing_zeros() & 3
  passes = lanes >> shift
  zeros = [W.wrap(0); lanes]
  var slides = [band.slide(0); lanes], tops = zeros, are_skipped = zeros

  // A sweep that goes down meets a block's last lane first.
  flip = if cells.step < 0 { lanes - 1 } else { 0 }
  for lane in 0..lanes {
    is_skipped = (u8(lane) ^ u8(flip)) & u8(gap - 1) != 0
    tops[lane] = if is_skipped { W.wrap(W.most) } else { band.top }
    are_skipped[lane] = W.wrap(Int(is_skipped))
  }

  if band.low.step != 0 {
    for lane in 0..lanes { slides[lane] = band.slide((lane ^ flip) >> shift) }
  }

  Lanes {
    first: cells.start - flip,
    stride: cells.step * passes,
    passes,
    slides,
    tops,
    are_skipped,
    drift: W.wrap(0 -% band.low.step *% passes),
  }
}

inline fn Lanes.accept(self, block: [W]) -> Bool {
  var is_outside = false
  for lane in 0..lanes { is_outside |= block[lane].minus(@slides[lane]) > @tops[lane] }
  not is_outside
}

// These two stop at a block that has a word outside the band. They also leave the last cell, since
// its block might run past the end of the words.
simd fn count_blocks<W: Word>(words: [W], cells: Line, count: Int, band: Band<W>) -> Int {
  simd512.enable()
  var next = Lanes<W>.new(cells, band), done = 0
  while done + next.passes < count and next.accept(words[next.first..][..lanes]) {
    for lane in 0..lanes { next.slides[lane] = next.slides[lane].minus(next.drift) }
    next.first += next.stride
    done += next.passes
  }

  done
}

simd fn replace_blocks<W: Word>(
  edit words: [W],
  cells: Line,
  count: Int,
  band: Band<W>,
  replacement: W,
) -> Int {
  require band.low.step == 0

  simd512.enable()
  var next = Lanes<W>.new(cells, band), done = 0
  while done + next.passes < count {
    edit block = words[next.first..][..lanes]
    if not next.accept(block) { break }
    for lane in 0..lanes {
      block[lane] = if next.are_skipped[lane] == W.wrap(0) { replacement } else { block[lane] }
    }

    next.first += next.stride
    done += next.passes
  }

  done
}
