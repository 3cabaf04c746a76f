import ./assembler { Program }
import ./machine { Limits }
import ./plain
import ./profile
import ./random_programs
import ./snippet

fn totals_of(text: Str, limits: Limits = Limits {}) -> List<Int> {
  total_steps(Job.new(snippet.assemble(text), [], limits))
}

// down(n) takes 4n + 2 steps.
const down = "routine down(n);if n == 0 goto done;n = n - 1;call down(n);done:;end;"

test "a recursion's steps are counted once" {
  expect totals_of(down + "routine main();call down(3);call down(1);end") == [14 + 6, 23]
}

test "a recursion through another routine is counted once for each" {
  expect totals_of(
    "routine ping(n);if n == 0 goto done;n = n - 1;call pong(n);done:;end;"
      + "routine pong(n);call ping(n);end;routine main();call ping(2);end"
  ) == [14, 10, 16]
}

test "a main that calls itself accounts for the run once" {
  expect totals_of("routine main();p = alloc 1;if p == 3 goto done;call main();done:;end") == [14]
}

test "the calls that finished inside a stopped recursion are counted, once" {
  // down(1) finishes. Then down(3) gets to the bottom, and its two innermost calls return.
  program = down + "routine main();call down(1);call down(3);end"
  expect totals_of(program, Limits { steps: 18 }) == [6, 0]
  expect totals_of(program, Limits { steps: 19 }) == [6 + 2, 0]
  expect totals_of(program, Limits { steps: 20 }) == [6 + 6, 0]
}

// The slow model marks every step of every finished call, and counts each routine's marks.
fn slow_totals(program: Program, limits: Limits) -> List<Int> {
  run = plain.run(program, [], limits)
  var marks = List.filled(program.routines.size, List.filled(run.outcome.steps, false))
  var starts: List<Int> = [0]
  for event in run.events {
    match event {
      :began(_, now) => starts.push(now)
      :finished(routine, call) => {
        start = starts.pop() else panic("a call is open")
        for step in start..start + call.cost { marks[routine][step] = true }
      }
    }
  }

  marks.map(steps => steps.count(is_marked => is_marked))
}

fn calls_nothing(program: Program, routine: Int) -> Bool {
  for position, instruction in program.code {
    if program.owners[position] == routine and instruction.opcode is :call { return false }
  }

  true
}

test "random programs have the slow model's totals, which cover their own steps" (seed: u32) {
  set_time_limit(120s)
  (text, most_steps) = match seed % 3 {
    0 => (random_programs.program(seed), 50_000)  // Some of these never end.
    1 => (random_programs.long_program(seed, first_calls: 0), Int.max_value())
    else => (random_programs.growing_program(seed), Int.max_value())
  }

  program = assembler.assemble(text)
  limits = Limits { steps: each(4000 + Int(seed) * 61 % 20_000, most_steps) }
  job = Job.new(program, [], limits)
  totals = total_steps(job)
  expect totals == slow_totals(program, limits)

  measured = profile.measure(job, _ => {})
  for i, routine in measured.routines {
    expect routine.own_cost <= totals[i] <= measured.outcome.steps
    if calls_nothing(program, i) { expect totals[i] == routine.own_cost }
  }
}

test "a random program that loops until it's stopped has the slow model's totals" {
  program = assembler.assemble(random_programs.program(120))
  limits = Limits { steps: 50_000 }
  expect total_steps(Job.new(program, [], limits)) == slow_totals(program, limits)
}
