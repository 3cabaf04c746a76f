import ./assembler

type Run { outcome: Outcome, printed: List<Int>, calls: List<(Text, Int, Int)> }

// Each ";" stands for a line break. A call is listed as its routine, its size and its cost.
fn run_text(text: Str, arguments: [Int] = [], limits: Limits = Limits {}) -> Run {
  program = assembler.assemble(text.replace(";", "\n"))
  var printed = List<Int>(), calls = List<(Text, Int, Int)>()
  outcome = run(
    program,
    arguments,
    limits,
    n => printed.push(n),
    (routine, call) => {
      calls.push((program.routines[routine].name, call.size, call.cost))
    },
  )

  Run { outcome, printed, calls }
}

// The body begins on line 2.
fn ending_of(body: Str, limits: Limits = Limits {}) -> Ending {
  run_text("routine main();{body};end", limits: limits).outcome.ending
}

fn value_of(expression: Str) -> Ending { ending_of("x = {expression};return x") }

test "arithmetic" {
  cases = [
    ("12 + 10", 22),
    ("12 - 10", 2),
    ("12 * 10", 120),
    ("-12 / 10", -1),
    ("-12 % 10", -2),
    ("12 & 10", 8),
    ("12 | 10", 14),
    ("12 ^ 10", 6),
    ("12 << 2", 48),
    ("-12 >> 3", -2),
  ]
  for (expression, value) in cases { expect value_of(expression) == :returned(value) }
}

test "arithmetic wraps at 64 bits" {
  least = Int.min_value()
  expect value_of("{Int.max_value()} + 1") == :returned(least)
  expect value_of("{least} - 1") == :returned(Int.max_value())
  expect value_of("{least} * 2") == :returned(0)
  expect value_of("{least} / -1") == :returned(least)
  expect value_of("{least} % -1") == :returned(0)
  expect value_of("3 << 63") == :returned(least)
}

test "comparisons" {
  x = each(-1, 0, 1)
  cases = [
    ("==", x == 0),
    ("!=", x != 0),
    ("<=", x <= 0),
    (">=", x >= 0),
    ("<", x < 0),
    (">", x > 0),
  ]
  for (symbol, holds) in cases {
    expect ending_of("if {x} {symbol} 0 goto yes;return 0;yes:;return 1") == :returned(Int(holds))
  }
}

test "each call has its own registers, which start at 0" {
  text = "routine f(a);b = b + a;a = 9;return b;end;"
    + "routine main(a, b);x = call f(a);y = call f(b);print x;print y;print a;end"
  expect run_text(text, [3, 4]).printed == [3, 4, 3]
}

test "cells start at 0 and keep what's stored" {
  text = "routine main();p = alloc 2;q = alloc 1;[p + 1] = 7;x = [p + 1];y = [q];"
    + "print p;print q;print x;print y;end"
  expect run_text(text).printed == [1, 3, 7, 0]
}

test "sizes and costs in a recursion, worked by hand" {
  // A call costs 2 steps if n is 0, and otherwise 6 and its callee's.
  text = "routine sum(p, n);if n == 0 goto done;n = n - 1;x = [p + n];rest = call sum(p, n);"
    + "x = x + rest;done:;return x;end;"
    + "routine main();p = alloc 2;call sum(p, 2);end"
  result = run_text(text)
  expect result.calls == [("sum", 0, 2), ("sum", 1, 8), ("sum", 2, 14), ("main", 0, 19)]
  expect result.outcome.steps == 19
}

test "a fault stops the program at its line" {
  expect value_of("1 / 0") == :stopped(2, :division_by_zero)
  expect value_of("1 % 0") == :stopped(2, :division_by_zero)
  expect value_of("1 << 64") == :stopped(2, :bad_shift(64))
  expect value_of("1 >> -1") == :stopped(2, :bad_shift(-1))
  expect value_of("alloc -1") == :stopped(2, :negative_allocation(-1))
  expect value_of("alloc {Int.max_value()}") == :stopped(2, :out_of_memory)
  expect ending_of("p = alloc 2;x = [0]") == :stopped(3, :bad_address(0))
  expect ending_of("p = alloc 2;[p + 2] = 1") == :stopped(3, :bad_address(3))
}

test "calls and allocations share the memory" {
  // Here main has 3 registers.
  expect ending_of("p = alloc 9", Limits { memory: 20 }) == :returned(0)
  expect ending_of("p = alloc 9", Limits { memory: 19 }) == :stopped(2, :out_of_memory)
  expect ending_of("p = alloc 9", Limits { memory: 10 }) == :stopped(1, :out_of_stack)
  expect ending_of("call main()", Limits { memory: 1000 }) == :stopped(2, :out_of_stack)
}

test "a call gives its memory back" {
  text = "routine f();end;routine main();again:;call f();n = n + 1;if n < 99 goto again;end"
  expect run_text(text, limits: Limits { memory: 22 }).outcome.ending == :returned(0)
}

test "the step limit is exact" {
  expect ending_of("p = alloc 3", Limits { steps: 5 }) == :returned(0)
  expect ending_of("p = alloc 3", Limits { steps: 4 }) == :stopped(3, :out_of_steps)
  expect ending_of("p = alloc 3", Limits { steps: 3 }) == :stopped(2, :out_of_steps)
  expect run_text("routine main();a:;goto a;end", limits: Limits { steps: 50 }).outcome.steps == 50
}
