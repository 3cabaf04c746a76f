// Draws a routine's worst costs against their sizes, in plain text. Both axes are linear and begin
// at 0, so a linear cost is a straight line and a square bends upward.
import ./growth { Fit }
import ./tally { Sample }

const columns = 61
const rows = 13  // This is odd, so that there's a middle row to label.

const sample_mark: Ascii = '*'
const fit_mark: Ascii = '.'

pub const legend = "Worst cost in steps, by input size in cells: * is measured and . is fitted."

type Canvas { top_size: Int, top_cost: Int, marks: [[Ascii; columns]; rows] }

// The samples are in order of size, and there are at least two.
pub fn draw(samples: [Sample], fit: Fit?) -> Text {
  require samples.size >= 2

  var canvas = Canvas {
    top_size: samples[samples.size - 1].size,
    top_cost: samples.map(sample => sample.worst_cost).max() else panic("there are samples"),
    marks: [[' '; columns]; rows],
  }

  if fit is some(curve) { canvas.draw_curve(curve) }
  for sample in samples {
    canvas.mark(F64(sample.size), F64(sample.worst_cost), sample_mark)
  }

  canvas.text()
}

// The curve covers only the sizes that it was fitted to.
fn Canvas.draw_curve(edit self, fit: Fit) {
  largest = F64(fit.largest_size())
  smallest = F64(fit.smallest_size())
  for column in 0..columns {
    size = F64(@top_size) * F64(column) / F64(columns - 1)
    if smallest <= size <= largest { @mark(size, fit.cost_at(size), fit_mark) }
  }
}

// A curve may rise above the highest sample, and that part isn't drawn.
fn Canvas.mark(edit self, size: F64, cost: F64, mark: Ascii) {
  column = (size / F64(@top_size) * F64(columns - 1)).round().to_int(0, columns - 1)
    else panic("no size is above the largest")
  row = (cost / F64(@top_cost) * F64(rows - 1)).round().to_int(0, rows - 1) else return
  @marks[row][column] = mark
}

fn Canvas.text(self) -> Text {
  cost_labels = axis_labels(@top_cost)
  margin = max(cost_labels[1].size, cost_labels[2].size)
  var text = ""
  for row, marks in reverse @marks {
    var line = if row % (rows / 2) == 0 {
      "{cost_labels[row / (rows / 2)].pad_start(margin)} +"
    } else {
      "{" ".repeat(margin)} |"
    }

    for mark in marks { line.push(mark) }
    text.add("{line.trim_end()}\n")
  }

  indent = " ".repeat(margin + 2)
  half = columns / 2
  dashes = "-".repeat(half - 1)
  [start, middle, end] = axis_labels(@top_size)
  text.add("{indent}+{dashes}+{dashes}+\n")
  text.add("{indent}{start}{middle.pad_start(half)}{end.pad_start(half)}\n")
  text
}

// Labels an axis's start, middle and end. A half is only shown where it's large enough to see.
fn axis_labels(top: Int) -> [Text; 3] {
  middle = if top < 100 { "{F64(top) / 2.0}" } else { (top / 2).with_commas() }
  ["0", middle, top.with_commas()]
}
