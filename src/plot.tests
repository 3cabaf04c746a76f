import ./growth

fn sample(size: Int, cost: Int) -> Sample {
  Sample { size, calls: 1, least_cost: 1, worst_cost: cost }
}

test "a plot without a fit, worked by hand" {
  expect draw([sample(0, 1), sample(1, 12), sample(3, 6)], none) == """
    12 +                    *
       |
       |
       |
       |
       |
     6 +                                                            *
       |
       |
       |
       |
       |*
     0 +
        +-----------------------------+-----------------------------+
        0                           1.5                             3

    """
}

test "the fitted curve passes through a square's samples, and covers only their sizes" {
  samples = [15, 20, 30, 45, 60].map(size => sample(size, size * size))
  lines = draw(samples, growth.fit(samples)).lines().map(line => copy line)
  margin = "3,600 +".size
  for column in 0..columns {
    marks = List.filled_by(rows, row => lines[rows - 1 - row].get(margin + column) else ' ')
    if column < 15 {
      expect marks.all(mark => mark == ' ')
    } else {
      is_measured = samples.any(each => each.size == column)
      expect marks[(column * column + 150) / 300] == if is_measured { '*' } else { '.' }
      expect marks.count(mark => mark != ' ') == 1
    }
  }
}

test "any samples can be drawn, with the costliest at the top and the largest at the right" (
  costs: List<u32>,
  stride: u16,
) {
  var samples: List<Sample> = [sample(0, 1), sample(1, 1)]
  for i, cost in costs { samples.push(sample(2 + i * (1 + stride), 1 + Int(cost))) }
  lines = draw(samples, growth.fit(samples)).lines().map(line => copy line)
  expect lines.size == rows + 2 and lines[0].has('*')
  expect lines.any(line => line.size == lines[rows].size and line.ends_with("*"))
}
