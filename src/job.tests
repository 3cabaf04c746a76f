import ./snippet

fn events_of(text: Str, limits: Limits = Limits {}) -> List<Event> {
  var events = List<Event>()
  Job.new(snippet.assemble(text), [], limits).rerun(event => events.push(event))
  events
}

const two_routines = "routine f();print 1;end;routine main();call f();end"

test "a rerun tells of every call, even main's first" {
  expect events_of(two_routines) == [
    :began(1, none, 0),
    :began(0, 2, 1),
    :finished(0, Measurement { size: 0, cost: 2, own_cost: 2 }),
    :finished(1, Measurement { size: 0, cost: 4, own_cost: 2 }),
  ]
}

test "a rerun stops at the job's limits" {
  expect events_of(two_routines, Limits { steps: 2 }) == [:began(1, none, 0), :began(0, 2, 1)]
  expect events_of(two_routines, Limits { memory: 1 }) == [:began(1, none, 0)]
}
