import ./snippet

// A row is listed as its line, calls, largest size and steps.
fn rows_of(text: Str, calls: [Call]) -> List<List<(Int?, Int, Int, Int)>> {
  program = snippet.assemble(text)
  break_down(Job.new(program), calls).map(breakdown => breakdown.rows.map(row => {
    (row.site.map(site => program.lines[site]), row.calls, row.largest, row.steps)
  }))
}

test "only the steps within the call are divided, and ties go by line with own steps last" {
  text = "routine f();goto late;early:;call g();return;late:;call g();goto early;end;"
    + "routine g();x = [1];x = 0;x = 0;x = 0;end;"
    + "routine main();p = alloc 1;call f();call f();call f();end"
  expect rows_of(text, [Call { routine: 0, began_at: 19, size: 1, cost: 15 }])
    == [[(4, 1, 1, 5), (7, 1, 1, 5), (none, 0, 0, 5)]]
}

test "direct recursion is folded in, and its line has a row of no steps" {
  text = "routine f(n);x = [n];n = n - 1;if n == 0 goto done;call f(n);done:;end;"
    + "routine main();p = alloc 3;call f(3);end"
  expect rows_of(text, [Call { routine: 0, began_at: 5, size: 3, cost: 14 }])
    == [[(none, 0, 0, 14), (5, 2, 2, 0)]]
}

test "recursion through another routine is folded in, for each of the two" {
  text = "routine f(n);if n == 0 goto done;call g(n);done:;end;"
    + "routine g(n);x = [n];n = n - 1;call f(n);end;"
    + "routine main();p = alloc 2;call f(2);end"
  calls = [
    Call { routine: 1, began_at: 6, size: 2, cost: 13 },
    Call { routine: 0, began_at: 4, size: 2, cost: 16 },
  ]
  expect rows_of(text, calls) == [[(none, 0, 0, 8), (9, 2, 1, 5)], [(3, 2, 2, 8), (none, 0, 0, 8)]]
}
