// Compares explanations with a slow model, which follows the words of README.md and visits every
// open call at every turn. It shares only the fit with the real code.
import ./assembler
import ./machine { Limits }
import ./plain
import ./profile
import ./random_programs
import ./report { Report }
import ./tally { Sample }

type SlowCall {
  routine: Int,
  site: Int?,
  began_at: Int,
  size: Int = 0,
  cost: Int = 0,
  new_cost: Int = 0,
  rows: Map<Int?, Row> = Map(),
}

fn SlowCall.row(edit self, site: Int?) -> edit Row { @rows.get_or_insert(site, Row { site }) }

// Returns the steep routines' finished calls, in the order that they finished.
fn slow_calls(program: Program, limits: Limits, steep: [Int]) -> List<SlowCall> {
  var open: List<SlowCall> = [SlowCall { routine: program.main, site: none, began_at: 0 }]
  var finished = List<SlowCall>(), now = 0
  for event in plain.run(program, [], limits).events {
    match event {
      :began(site, began_at) => {
        take_steps(edit open, began_at - now, steep)
        now = began_at
        open.push(SlowCall { routine: program.code[site].callee, site, began_at })
      }
      :finished(_, measured) => {
        ended_at = open[open.size - 1].began_at + measured.cost
        take_steps(edit open, ended_at - now, steep)
        now = ended_at
        call = open.pop() else panic("a call is open")
        count_call(edit open, call, measured.size, steep)
        if steep.has(call.routine) {
          finished.push(SlowCall { ..call, size: measured.size, cost: measured.cost })
        }
      }
    }
  }

  finished
}

fn innermost_steep(open: [SlowCall], steep: [Int]) -> Int? {
  open.last_where(call => steep.has(call.routine))?.routine
}

fn take_steps(edit open: [SlowCall], steps: Int, steep: [Int]) {
  for depth in 0..open.size {
    routine = open[depth].routine
    if innermost_steep(open, steep) == routine { open[depth].new_cost += steps }
    innermost = open.find_last_where(call => call.routine == routine) else panic("one is open")
    site = if innermost == open.size - 1 { none } else { open[innermost + 1].site }
    open[depth].row(site).steps += steps
  }
}

fn count_call(edit open: [SlowCall], callee: SlowCall, size: Int, steep: [Int]) {
  for depth in 0..open.size {
    routine = open[depth].routine
    calls_another = steep.has(callee.routine) and callee.routine != routine
    if calls_another and innermost_steep(open, steep) == routine { open[depth].new_cost += size }
    if routine == open[open.size - 1].routine {
      edit row = open[depth].row(callee.site)
      row.calls += 1
      row.largest = max(row.largest, size)
    }
  }
}

data SlowBlock { name: Text, is_culprit: Bool, call: Call, rows: List<Row> }

fn slow_block(
  program: Program,
  steep: SteepRoutine,
  calls: [SlowCall],
  threshold: F64,
) -> SlowBlock {
  samples = steep.routine.samples.map(sample => {
    costs = calls.filter(call => call.size == sample.size).map(call => call.new_cost).sorted()
    Sample { ..sample, least_cost: costs[0], worst_cost: costs[costs.size - 1] }
  })

  sizes = steep.fit.points.map(point => point.size).sorted()
  (smallest, largest) = (sizes[0], sizes[sizes.size - 1])
  in_range = calls.filter(call => 10 * (smallest - call.size) < smallest and call.size <= largest)
  shown = in_range.sorted_by(call => -call.cost)[0]

  // Whatever the rule, a block mustn't show an easier call than those that made the routine steep.
  expect steep.fit.points.all(point => point.cost <= shown.cost)
  SlowBlock {
    name: steep.routine.name,
    is_culprit: growth.fit(samples) is some(fit) and fit.exponent >= threshold,
    call: Call {
      routine: shown.routine,
      began_at: shown.began_at,
      size: shown.size,
      cost: shown.cost,
    },
    rows: shown.rows.values().sorted_by(row => {
      (-row.steps, row.site is none, program.lines[row.site else 0])
    }),
  }
}

test "random programs are explained as the slow model explains them" (seed: u32) {
  set_time_limit(120s)
  program = assembler.assemble(random_programs.growing_program(seed))
  limits = Limits { steps: if seed % 4 == 0 { 100_000 } else { Int.max_value() } }
  threshold = [1.5, 1.5, 0.9, 2.2, 1.2][seed % 5]
  job = Job.new(program, [], limits)
  measured = profile.measure(job, _ => {})
  report = Report.new(measured, threshold)
  steep = report.steep_routines()

  calls = slow_calls(program, limits, steep.map(steep_routine => steep_routine.routine.index))
  blocks = steep.map(steep_routine => {
    own_calls =
      calls.filter(call => program.routines[call.routine].name == steep_routine.routine.name)
    slow_block(program, steep_routine, own_calls, threshold)
  })

  culprits = blocks.filter(block => block.is_culprit)
  expected = if culprits.is_empty() {
    blocks.map(block => SlowBlock { ..block, is_culprit: true })
  } else {
    culprits + blocks.filter(block => not block.is_culprit)
  }

  expect expected == explain(job, steep, threshold).blocks.map(block => SlowBlock {
    name: block.name,
    is_culprit: block.is_culprit,
    call: block.breakdown.call,
    rows: block.breakdown.rows,
  })
}
