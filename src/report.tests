import ./assembler
import ./job { Job }
import ./machine { Limits }
import ./plain

// A call of `outer`, which passes its work on to `inner`, or of `inner` itself.
type Task { is_outer: Bool, cells: u8, doublings: Doublings }
type Doublings = Int where 0 <= it <= 14

const workers = """
  routine outer(cells, work)
    call inner(cells, work)
  end
  routine inner(cells, work)
  spin:
    work = work - 1
    if work > 0 goto spin
  read:
    if cells == 0 goto done
    x = [cells]
    cells = cells - 1
    goto read
  done:
  end
  """

fn Task.line(self) -> Text {
  "call {if @is_outer { "outer" } else { "inner" }}({@cells}, {1 << @doublings})\n"
}

fn is_unjudged(report: Str, name: Str) -> Bool {
  report.lines().any(line => line.starts_with(name) and line.ends_with("too few sizes"))
}

test "a call that takes most of a run is pointed out just when its routine has five and no verdict" (
  tasks: List<Task>,
  is_stopped: Bool,
) {
  body = tasks.map(task => task.line()).join("") + if is_stopped { "x = 1 / 0\n" } else { "" }
  program = assembler.assemble("{workers}\nroutine main()\np = alloc 255\n{body}end")
  run = plain.run(program, [], Limits {})
  measured = profile.measure(Job.new(program), _ => {})
  text = Report.new(measured, 1.5).text()

  // `inner` has more steps of its own, so it comes first in the table.
  var expected = List<Text>()
  for index in [1, 0] {
    routine = program.routines[index]
    costs = run.calls().filter(call => call.0 == index).map(call => call.1.cost).sorted()
    if costs.size < 5 or not is_unjudged(text, routine.name) { continue }
    cost = costs[costs.size - 1]
    if 2 * cost > run.outcome.steps {
      expected.push(
        "{routine.name} (line {routine.line}) couldn't be judged, but one of its calls took "
          + "{100 * cost / run.outcome.steps}% of the run."
      )
    }
  }

  expect text.lines().filter(line => line.contains("couldn't")).join("\n") == expected.join("\n")
}
