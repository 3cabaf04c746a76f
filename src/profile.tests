import ./assembler

fn profile_of(text: Str) -> Profile {
  measure(assembler.assemble(text.replace(";", "\n")), [], Limits {}, _ => {})
}

test "in a recursion, own costs add up to the run's steps" {
  profile = profile_of(
    "routine down(n);if n == 0 goto done;n = n - 1;call down(n);done:;end;"
      + "routine main();call down(3);end"
  )
  expect profile.routines.map(routine => routine.own_cost) == [14, 2]
  expect profile.outcome.steps == 16
  expect profile.csv()
    == "routine,size,calls,least_cost,worst_cost\ndown,0,4,2,14\nmain,0,1,16,16\n"
}

test "a call that's cut short isn't counted" {
  profile = profile_of("routine f(n);x = 1 / n;end;routine main();call f(1);call f(0);end")
  expect profile.routines[0].samples == [Sample { size: 0, calls: 1, least_cost: 2, worst_cost: 2 }]
  expect profile.routines[1].samples == []
}
