import ./assembler
import ./plain { expect_plain_results }
import ./random_programs
import ./snippet

type Run { outcome: Outcome, printed: List<Int>, calls: List<(Text, Int, Int)> }

// A call is listed as its routine, its size and its cost.
fn run_text(text: Str, arguments: [Int] = [], limits: Limits = Limits {}) -> Run {
  program = snippet.assemble(text)
  var printed = List<Int>(), calls = List<(Text, Int, Int)>()
  outcome = run(
    program,
    arguments,
    limits,
    n => printed.push(n),
    event => if event is :finished(routine, call) {
      calls.push((program.routines[routine].name, call.size, call.cost))
    },
  )

  Run { outcome, printed, calls }
}

// The body begins on line 2.
fn ending_of(body: Str, limits: Limits = Limits {}) -> Ending {
  run_text("routine main();{body};end", limits: limits).outcome.ending
}

fn value_of(expression: Str) -> Ending { ending_of("x = {expression};return x") }

test "arithmetic" {
  cases = [
    ("12 + 10", 22),
    ("12 - 10", 2),
    ("12 * 10", 120),
    ("-12 / 10", -1),
    ("-12 % 10", -2),
    ("12 & 10", 8),
    ("12 | 10", 14),
    ("12 ^ 10", 6),
    ("12 << 2", 48),
    ("-12 >> 3", -2),
  ]
  for (expression, value) in cases { expect value_of(expression) == :returned(value) }
}

test "arithmetic wraps at 64 bits" {
  least = Int.min_value()
  expect value_of("{Int.max_value()} + 1") == :returned(least)
  expect value_of("{least} - 1") == :returned(Int.max_value())
  expect value_of("{least} * 2") == :returned(0)
  expect value_of("{least} / -1") == :returned(least)
  expect value_of("{least} % -1") == :returned(0)
  expect value_of("3 << 63") == :returned(least)
}

test "comparisons" {
  x = each(-1, 0, 1)
  cases = [
    ("==", x == 0),
    ("!=", x != 0),
    ("<=", x <= 0),
    (">=", x >= 0),
    ("<", x < 0),
    (">", x > 0),
  ]
  for (symbol, holds) in cases {
    expect ending_of("if {x} {symbol} 0 goto yes;return 0;yes:;return 1") == :returned(Int(holds))
  }
}

test "each call has its own registers, which start at 0" {
  text = "routine f(a);b = b + a;a = 9;return b;end;"
    + "routine main(a, b);x = call f(a);y = call f(b);print x;print y;print a;end"
  expect run_text(text, [3, 4]).printed == [3, 4, 3]
}

test "cells start at 0 and keep what's stored" {
  text = "routine main();p = alloc 2;q = alloc 1;[p + 1] = 7;x = [p + 1];y = [q];"
    + "print p;print q;print x;print y;end"
  expect run_text(text).printed == [1, 3, 7, 0]
}

test "sizes and costs in a recursion, worked by hand" {
  // A call costs 2 steps if n is 0, and otherwise 6 and its callee's.
  text = "routine sum(p, n);if n == 0 goto done;n = n - 1;x = [p + n];rest = call sum(p, n);"
    + "x = x + rest;done:;return x;end;"
    + "routine main();p = alloc 2;call sum(p, 2);end"
  result = run_text(text)
  expect result.calls == [("sum", 0, 2), ("sum", 1, 8), ("sum", 2, 14), ("main", 0, 19)]
  expect result.outcome.steps == 19
}

test "a fault stops the program at its line" {
  expect value_of("1 / 0") == :stopped(2, :division_by_zero)
  expect value_of("1 % 0") == :stopped(2, :division_by_zero)
  expect value_of("1 << 64") == :stopped(2, :bad_shift(64))
  expect value_of("1 >> -1") == :stopped(2, :bad_shift(-1))
  expect value_of("alloc -1") == :stopped(2, :negative_allocation(-1))
  expect value_of("alloc {Int.max_value()}") == :stopped(2, :out_of_memory)
  expect ending_of("p = alloc 2;x = [0]") == :stopped(3, :bad_address(0))
  expect ending_of("p = alloc 2;[p + 2] = 1") == :stopped(3, :bad_address(3))
}

test "calls and allocations share the memory" {
  // Here main has 3 registers.
  expect ending_of("p = alloc 9", Limits { memory: 20 }) == :returned(0)
  expect ending_of("p = alloc 9", Limits { memory: 19 }) == :stopped(2, :out_of_memory)
  expect ending_of("p = alloc 9", Limits { memory: 10 }) == :stopped(1, :out_of_stack)
  expect ending_of("call main()", Limits { memory: 1000 }) == :stopped(2, :out_of_stack)
}

test "a call gives its memory back" {
  text = "routine f();end;routine main();again:;call f();n = n + 1;if n < 99 goto again;end"
  expect run_text(text, limits: Limits { memory: 22 }).outcome.ending == :returned(0)
}

test "the step limit is exact" {
  expect ending_of("p = alloc 3", Limits { steps: 5 }) == :returned(0)
  expect ending_of("p = alloc 3", Limits { steps: 4 }) == :stopped(3, :out_of_steps)
  expect ending_of("p = alloc 3", Limits { steps: 3 }) == :stopped(2, :out_of_steps)
  expect run_text("routine main();a:;goto a;end", limits: Limits { steps: 50 }).outcome.steps == 50
}

// Generated programs have these two routines besides main. Both take (p, depth), where p is the
// address of some cells, and do nothing at depth 0, so that they can call each other freely.
type Callee = f | g
type Slot = Int where 0 <= it < 4
type Action = load(Slot) | store(Slot) | invoke(Callee) | invoke_on_new_cells(Callee) | work

const first_depth = 3
const max_actions = 8

fn routine_text(callee: Callee, actions: [Action]) -> Text {
  lines = actions.map(action => match action {
    :load(slot) => "x = [p + {slot}]"
    :store(slot) => "[p + {slot}] = depth"
    :invoke(other) => "call {other.name}(p, depth)"
    :invoke_on_new_cells(other) => "q = alloc 4;call {other.name}(q, depth)"
    :work => "x = 1"
  })

  "routine {callee.name}(p, depth);if depth == 0 goto done;depth = depth - 1;{lines.join(";")};"
    + "done:;end;"
}

// The slow model writes down every step, and then measures a call from its part of that record.
type Step = read_of(Int) | write_of(Int) | other
type Model { trace: List<Step> = [], calls: List<(Text, Int, Int)> = [], cells: Int = 4 }

fn Model.invoke(edit self, bodies: [List<Action>], callee: Callee, p: Int, depth: Int) {
  start = @trace.size
  @trace.push(:other)  // the test of depth
  if depth > 0 {
    @trace.push(:other)  // the subtraction
    for action in bodies[Int(callee)] {
      @trace.push(match action {
        :load(slot) => :read_of(p + slot)
        :store(slot) => :write_of(p + slot)
        else => :other
      })

      if action is :invoke(other) { @invoke(bodies, other, p, depth - 1) }
      if action is :invoke_on_new_cells(other) {
        q = @cells
        @cells += 4
        for cell in q..@cells { @trace.push(:write_of(cell)) }
        @trace.push(:other)  // the call
        @invoke(bodies, other, q, depth - 1)
      }
    }
  }

  @trace.push(:other)  // the return
  var inputs = Set<Int>(), written = Set<Int>()
  for step in @trace[start..] {
    if step is :write_of(cell) { written.add(cell) }
    if step is :read_of(cell) and not written.has(cell) { inputs.add(cell) }
  }

  @calls.push((callee.name, inputs.size, @trace.size - start))
}

test "every call measures the same as in a full trace" (in_f: List<Action>, in_g: List<Action>) {
  bodies: List<List<Action>> = [in_f.first_items(max_actions), in_g.first_items(max_actions)]
  var model = Model {}
  model.invoke(bodies, :f, 0, first_depth)
  main_steps = 7
  model.calls.push(("main", 0, model.trace.size + main_steps))

  main = "routine main();p = alloc 4;call f(p, {first_depth});end"
  expect run_text(routine_text(:f, bodies[0]) + routine_text(:g, bodies[1]) + main).calls
    == model.calls
}

const examples = embed "../examples/"

test "the examples run as on the plain machine" {
  (_, bytes) = examples[each(0..examples.size)]
  expect_plain_results(bytes.utf8_lossy(), [each(40, 300)], Limits {})
}

test "an example that's cut short stops where it does on the plain machine" (steps: u16) {
  for (_, bytes) in examples {
    expect_plain_results(bytes.utf8_lossy(), [300], Limits { steps: 1 + Int(steps) })
    expect_plain_results(bytes.utf8_lossy(), [100], Limits { memory: 1 + Int(steps) % 1000 })
  }
}

test "random programs run as on the plain machine" (seed: u32) {
  text = random_programs.program(seed)
  expect_plain_results(text, [], Limits { memory: 5000, steps: 50_000 })
  expect_plain_results(text, [], Limits { steps: 1500 + Int(seed) % 10_000 })
}

// Runs a program with 8-bit timestamps, which run out every hundred calls or so. The machine only
// renumbers them if its steps can pay for that, so it starts with `earlier_steps`, which count as
// having taken time but aren't reported.
fn run_with_tiny_stamps(program: Program, earlier_steps: Int) -> plain.Run {
  var machine = Machine<i8, i8>.new(program, [], Limits {})
  machine.steps = earlier_steps
  machine.meter.enter(earlier_steps)
  var events = List<CallEvent>(), printed = List<Int>()
  outcome = machine.run_to_end(
    program,
    quick_code.prepare(program),
    n => printed.push(n),
    event => events.push(match event {
      :began(site, now) => :began(site, now - earlier_steps)
      :finished(_, _) => event
    }),
  ).outcome

  plain.Run {
    outcome: Outcome { ..outcome, steps: outcome.steps - earlier_steps },
    printed,
    events,
  }
}

test "long recursive programs run as on the plain machine, as timestamps run out" (seed: u32) {
  set_time_limit(120s)
  program = assembler.assemble(random_programs.long_program(seed, first_calls: 0))
  expected = plain.run(program, [], Limits {})
  expect expected.outcome.ending is :returned(_) and expected.calls().size > 300

  // The timestamps are widened at once, or renumbered once and then widened, or never widened.
  for earlier_steps in [0, 100_000, 1 << 40] {
    expect run_with_tiny_stamps(program, earlier_steps) == expected
  }
}

// A loop that only counts can take a real program this far.
test "no count overflows in a run that ends at the highest step limit" (seed: u32) {
  set_time_limit(120s)
  program = assembler.assemble(random_programs.long_program(seed, first_calls: 0))
  expected = plain.run(program, [], Limits {})
  expect run_with_tiny_stamps(program, Int.max_value() - expected.outcome.steps) == expected
}

// They're renumbered if the memory is small, and widened if it's large.
test "batches stay right when the machine's own 16-bit timestamps run out" {
  set_time_limit(120s)
  text =
    random_programs.long_program(each(1, 2, 3), first_calls: 65_400, spare_cells: each(0, 9000))
  expect_plain_results(text, [], Limits {})
}

test "a cell keeps any number, and so do the cells that were written before it" {
  bits = each(7, 15, 31, 62)
  number = each((1 << bits) - 1, 1 << bits, -(1 << bits), -(1 << bits) - 1)
  text = "routine main(n);p = alloc 2;[p] = -5;[p + 1] = n;x = [p];y = [p + 1];print x;print y;end"
  expect run_text(text, [number]).printed == [-5, number]
}

// The timestamps are renumbered if the memory is small, and widened if it's large.
test "sizes stay right when there are more calls than a narrow timestamp can number" {
  text = "routine get(p);x = [p];end;"
    + "routine many(p, n);a:;q = n % 3;q = q + p;call get(q);n = n - 1;if n > 0 goto a;"
    + "x = [p + 3];end;"
    + "routine main(n, cells);p = alloc cells;call many(p, n);call many(p, 2);end"
  expect_plain_results(text, [70_000, each(4, 10_000)], Limits {})
}

// Returns lines that give a routine this many more registers, and prints the last of them.
fn spare_registers(count: Int) -> Text {
  "{List.filled_by(count, i => "r{i} = r{i} + a").join(";")};print r{count - 1}"
}

test "calls work between routines with few registers and with many" {
  (in_caller, in_callee) = (each(1, 7, 248, 249, 250, 300), each(1, 8, 9, 252, 253, 300))
  (parameters, arguments) = each(("a, b", "i, a"), ("a, c, d, e, b", "i, 1, 1, i, a"))
  text = "routine f({parameters});{spare_registers(in_callee)};return b;end;"
    + "routine main(a);again:;x = call f({arguments});print x;{spare_registers(in_caller)};"
    + "i = i + 1;if i < 3 goto again;end"
  expect_plain_results(text, [7], Limits {})
}

test "numbers that are never used change no result, and give a call little to set up" (seed: u32) {
  set_time_limit(120s)
  text = each(random_programs.program(seed), random_programs.long_program(seed, first_calls: 0))
  padded = random_programs.with_unused_numbers(text, seed)
  limits = Limits { steps: 50_000 }
  expect_plain_results(padded, [], limits)
  (result, expected) = (run_text(padded, [], limits), run_text(text, [], limits))
  expect result.calls == expected.calls and result.printed == expected.printed

  usual = assembler.assemble(text)
  for i, routine in assembler.assemble(padded).routines {
    expect routine.registers.size <= max(usual.routines[i].registers.size, 255)
  }
}

// Each # stands for a number.
const numbered_statements: List<Text> = [
  "x = #",
  "x = # + #",
  "x = alloc #",
  "x = [# + #]",
  "[# + #] = #",
  "if # < # goto done",
  "x = call f(#, #)",
  "print #",
  "return #",
]

test "an open call takes a cell for each different number, wherever it's written" (copies: u8) {
  var body = "", numbers = Set.of([7, 0])  // `end` returns 0.
  statement = numbered_statements[each(0..numbered_statements.size)]
  for i, byte in "{statement};".repeat(2 * Int(copies)).bytes {
    if byte == '#' {
      numbers.add(i % 401)
      body.add_int(i % 401)
    } else {
      body.push(byte)
    }
  }

  // Here main has two registers and one number, and f has two registers.
  text = "routine main(a);x = call f(a, a);return x;end;routine f(x, y);return 7;{body}done:;end"
  memory = (8 + 2 + 1) + (8 + 2 + numbers.size)
  expect run_text(text, [0], Limits { memory }).outcome.ending == :returned(7)
  expect run_text(text, [0], Limits { memory: memory - 1 }).outcome.ending
    == :stopped(2, :out_of_stack)
}

// Runs a program until it ends, or its 8-bit timestamps have to be widened.
fn calls_and_renumbered(text: Str) -> (Int, Int) {
  program = snippet.assemble(text)
  var machine = Machine<i8, i8>.new(program, [], Limits {}), calls = 0
  machine.meter.enter(0)
  _ = machine.run_until_pause(
    program,
    quick_code.prepare(program),
    _ => {},
    event => if event is :began(_, _) { calls += 1 },
  )

  (calls, machine.meter.renumbered)
}

// Loops whose steps take no time, since each of their passes reads the same cells, if any.
const instant_bodies: List<Text> = ["", "x = [1];", "x = [2];y = i * 3;if y < x goto again;"]

test "steps that take no time don't make calls renumber more stamps" (depth: u8, cells: u16) {
  (before, between) = each((1 << 50, 1), (1, 1 << 40))
  text = "routine spin(n);again:;{instant_bodies[each(0..instant_bodies.size)]}i = i + 1;"
    + "if i < n goto again;end;"
    + "routine down(depth);if depth == 0 goto bottom;depth = depth - 1;call down(depth);return;"
    + "bottom:;call spin({between});i = i + 1;if i < 500 goto bottom;end;"
    + "routine main();p = alloc {2 + Int(cells)};call spin({before});call down({depth / 2});end"
  (calls, renumbered) = calls_and_renumbered(text)
  expect calls > 100 and renumbered <= 4 * calls
}

test "batches that sweep the memory do pay for renumbering" {
  text = "routine main();p = alloc 9000;again:;call sweep();i = i + 1;if i < 500 goto again;end;"
    + "routine sweep();again:;i = i + 1;{each("x = [i]", "[i] = 1")};if i < 9000 goto again;end"
  expect calls_and_renumbered(text) == (500, 3 * 9001)
}

test "only so much renumbering can be saved up, however many steps came before" {
  set_time_limit(120s)
  var machine = Machine<i8, u16>.new(snippet.assemble("routine main();end"), [], Limits {})
  machine.steps = 1 << 60
  machine.add_cells(0, 1 << 20)
  for _ in 0..64 { expect machine.try_renumbering() }
  expect not machine.try_renumbering()
}
