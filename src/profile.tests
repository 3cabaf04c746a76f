import ./assembler
import ./machine { Limits }
import ./plain
import ./random_programs
import ./snippet

fn profile_of(text: Str) -> Profile {
  measure(Job.new(snippet.assemble(text)), _ => {})
}

test "in a recursion, own costs add up to the run's steps" {
  profile = profile_of(
    "routine down(n);if n == 0 goto done;n = n - 1;call down(n);done:;end;"
      + "routine main();call down(3);end"
  )
  expect profile.routines.map(routine => routine.own_cost) == [14, 2]
  expect profile.outcome.steps == 16
  expect profile.csv()
    == "routine,size,calls,least_cost,worst_cost\ndown,0,4,2,14\nmain,0,1,16,16\n"
}

test "a call that's cut short isn't counted" {
  profile = profile_of("routine f(n);x = 1 / n;end;routine main();call f(1);call f(0);end")
  expect profile.routines[0].samples == [Sample { size: 0, calls: 1, least_cost: 2, worst_cost: 2 }]
  expect profile.routines[1].samples == []
}

// The machine and the tally are each proved. This tests that one's calls get to the other.
test "each routine's profile sums up its calls on the plain machine" (seed: u32) {
  program = assembler.assemble(random_programs.long_program(seed, first_calls: 0))
  limits = Limits { steps: each(5000, Int.max_value()) }
  expected = plain.run(program, [], limits)
  profile = measure(Job.new(program, [], limits), _ => {})
  expect profile.outcome == expected.outcome
  expect profile.routines.map(routine => (routine.name, routine.line))
    == program.routines.map(routine => (routine.name, routine.line))
  for i, routine in profile.routines {
    calls = expected.calls().filter(call => call.0 == i).map(call => call.1)
    expect routine.own_cost == calls.sum(call => call.own_cost)
    expect routine.samples == Set.of(calls.map(call => call.size)).keys().sorted().map(size => {
      costs = calls.filter(call => call.size == size).map(call => call.cost).sorted()
      Sample { size, calls: costs.size, least_cost: costs[0], worst_cost: costs[costs.size - 1] }
    })
  }
}
