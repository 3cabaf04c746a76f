import sim

const word_count = 1400

// Picks a sweep that touches one end of the words, where a block is most likely to run past it.
fn any_sweep() -> (Line, Int) {
  step = sim.one_of([1, -1, 2, -2, 3, 4, -4, 8, -8, 9])
  count = sim.one_of([1, 64, 65, 128, 129, 1 + Sim.below(150)])
  span = (count - 1) * step.abs()
  low = sim.one_of([0, word_count - 1 - span])
  (Line { start: if step > 0 { low } else { low + span }, step }, count)
}

fn any_number<W: Word>() -> Int {
  sim.one_of([0, W.least, W.most]) +% sim.one_of([0, 0, 1, -1, Sim.below(200) - 100])
}

fn check_sweeps<W: Word>() {
  (cells, count) = any_sweep()
  line = Line { start: any_number<W>(), step: sim.one_of([0, 0, 1, -2]) }
  var words = List.filled(word_count, W.wrap(any_number<W>()))
  for pass in 0..count { words[cells.at(pass)] = W.wrap(line.at(pass)) }
  (low, high) = (any_number<W>(), any_number<W>())
  words[cells.at(Sim.below(count))] = W.wrap(sim.one_of([low, low -% 1, high +% 1, line.start]))
  values = List.filled_by(count, pass => words[cells.at(pass)].value())

  inside = values.find_where(value => not low <= value <= high) else count
  expect count_between(words, cells, count, low, high) == inside
  expect count_unequal(words, cells, count, low) == (values.find(low) else count)

  var equal = 0
  while equal < count and values[equal] == i128(line.start) + line.step * equal { equal += 1 }
  expect count_equal(words, cells, count, line) == equal

  var expected = copy words
  for pass in 0..inside { expected[cells.at(pass)] = W.wrap(7) }
  expect replace_between(edit words, cells, count, low, high, W.wrap(7)) == inside
  expect words == expected

  for pass in 0..count { expected[cells.at(pass)] = W.wrap(9) }
  fill(edit words, cells, count, Line { start: 9 })
  expect words == expected
}

test "sweeps agree with visiting one word at a time" (_seed: u32) {
  for _ in 0..4 {
    check_sweeps<i8>()
    check_sweeps<u16>()
    check_sweeps<i32>()
    check_sweeps<Int>()
  }
}

test "a copy may trail its source, in either direction" {
  var words: List<i8> = [1, 2, 3, 4, 5]
  copy_words(edit words, Line { start: 4, step: -1 }, 3, Line { start: 3, step: -1 })
  expect words == [1, 2, 2, 3, 4]
  copy_words(edit words, Line { start: 0, step: 2 }, 2, Line { start: 2, step: 2 })
  expect words == [2, 2, 4, 3, 4]
}
