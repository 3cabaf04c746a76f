import ./machine { Limits }
import ./plain { expect_plain_results }
import ./snippet

// Runs a loop's body 100 times as `f`, with i counting by `step`, and p and q pointing into 700
// cells that hold 1, 2, 3 and so on. The cells are hashed afterward.
fn expect_plain_loop(body: Str, p: Int, q: Int, step: Int) {
  text = "routine f(p, q, step);x = 0;again:;{body};i = i + step;n = n + 1;if n < 100 goto again;"
    + "done:;print x;print i;end;"
    + "routine main(p, q, step);start = alloc 700;fill:;i = i + 1;[i] = i;if i < 700 goto fill;"
    + "call f(p, q, step);call show(700);end;"
    + "routine show(i);next:;x = [i];hash = hash * 31;hash = hash + x;i = i - 1;"
    + "if i > 0 goto next;print hash;end"
  expect_plain_results(text, [p, q, step], Limits {})
}

test "loads and stores that overlap happen in the program's order" {
  body = each(
    "x = [p + i];[q + i] = x",
    "[q + i] = n;x = [p + i];if x < 0 goto done",
    "x = [p + i];y = [q + i];[q + i] = x;[p + i] = y",
    "[p + i] = 5;[q + i] = n",
    "x = [p + i];[p + i] = 0;[q + i] = x",
    "x = [p];[q + i] = x;[p + i] = 1",
    "x = [p + i];[q + n] = x",
  )
  expect_plain_loop(body, 350, 350 + each(0, 1, -1, 2, -2, 30, -30), each(1, -1, 2))
}

test "a loop ends in the right pass, whatever it compares" {
  (left, right) = each(("x", "q"), ("q", "x"), ("x", "y"), ("x", "z"), ("z", "q"))
  symbol = each("==", "!=", "<", "<=", ">", ">=")
  body = "x = [p + i];y = [q + n];z = p + i;if {left} {symbol} {right} goto done"
  (q, step) = each((420, 1), (280, -1), (280, -2))
  expect_plain_loop(body, 350, q, step)
}

test "a loop stops at the first cell that's outside the memory" {
  (p, step) = each((650, 1), (50, -1), (600, 3))
  expect_plain_loop(each("x = [p + i]", "[p + i] = 1"), p, 0, step)
}

test "a count that outgrows its cells, or wraps, stays exact" {
  expect_plain_loop("x = q + i;[p + i] = x", 1, each(32_700, 2_147_483_600), 1)
  expect_plain_loop("x = q + i;if x < p goto done", each(0, -5), Int.max_value() - 70, 1)
  expect_plain_loop("x = q + i;y = p + i;if x < y goto done", 0, Int.max_value() - 70, 1)
}

test "a linked list is followed past a node that's out of line" {
  expect_plain_loop("p = [p + 2]", 1, 0, 1)
  expect_plain_loop("[q] = 7;p = [p + 2]", 1, 121, 1)
}

test "a loop that only counts takes no time, even if it never ends" {
  program = snippet.assemble("routine main(n);again:;i = i + 2;if i != n goto again;end")
  ended = machine.run(program, [1 << 60], Limits {}, _ => {}, _ => {})
  expect ended == machine.Outcome { steps: (1 << 60) + 1, ending: :returned(0) }
  endless = machine.run(program, [1], Limits {}, _ => {}, _ => {})
  expect endless == machine.Outcome { steps: Int.max_value(), ending: :stopped(4, :out_of_steps) }
}
