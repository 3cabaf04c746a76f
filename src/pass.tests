import ./snippet

// Describes a loop that's all of main's body. Main's parameters start as p = 2 and i = 1.
fn pass_of(body: Str, memory: [Int]) -> Pass {
  program = snippet.assemble("routine main(p, i);again:;{body};end")
  var pass = Pass.new()
  pass.describe(program.code, 0, [2, 1] + program.routines[0].registers[2..], memory)
  pass
}

test "a search, worked by hand" {
  pass = pass_of("x = [p + i];i = i + 1;if x < 9 goto again", [0, 0, 5, 6])
  cells = Line { start: 2, step: 1 }
  expect pass.length == 3 and pass.loads == [cells] and pass.stores == []
  expect pass.tests
    == [Test { left: :loaded(cells, 5), relation: :less, right: :line(Line { start: 9 }) }]
}

test "a linked list's nodes are guessed to be evenly spaced" {
  pass = pass_of("p = [p];goto again", [0, 4, 0, 6])
  expect pass.tests == [
    Test {
      left: :loaded(Line { start: 1, step: 2 }, 4),
      relation: :equal,
      right: :line(Line { start: 4, step: 2 }),
    },
  ]
}

test "a pass that lines can't describe is refused" {
  body = each("p = p * 2", "p = p + i;i = i + 1", "x = [p + 9]", "print p", "x = i * i;i = i + 1")
  expect pass_of("{body};goto again", [0, 0]) fails Irregular {}
}
