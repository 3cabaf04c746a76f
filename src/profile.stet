// Sums up a run's calls, by routine and by input size.
import ./job { Job }
import ./machine { Outcome }
import ./tally { Sample, Tally }

pub data RoutineProfile {
  index: Int,  // in the program's routines
  name: Text,
  line: Int,
  own_cost: Int,
  samples: List<Sample>,  // in order of size
}

pub fn RoutineProfile.call_count(self) -> Int { @samples.sum(sample => sample.calls) }

// Only finished calls are counted, since one that was cut short has no true size or cost.
pub data Profile { outcome: Outcome, routines: List<RoutineProfile> }

pub fn measure(job: Job, on_print: fn(Int)) -> Profile {
  claim every routine in result.routines { tally.is_in_order(routine.samples) }

  program = job.program
  var tallies = List.filled(program.routines.size, Tally.new())
  outcome = machine.run(program, job.arguments, job.limits, on_print, event => {
    if event is :finished(routine, call) { tallies[routine].record(call) }
  })

  var routines = List<RoutineProfile>()
  for i, tallied in take tallies {
    routines.push(RoutineProfile {
      index: i,
      name: program.routines[i].name,
      line: program.routines[i].line,
      own_cost: tallied.own_cost,
      samples: tallied.into_samples(),
    })
  }

  Profile { outcome, routines }
}

// A routine's name has only letters, digits and underscores, so no field needs quotes.
pub fn Profile.csv(self) -> Text {
  var text = "routine,size,calls,least_cost,worst_cost\n"
  for routine in @routines {
    for sample in routine.samples {
      text.add(
        "{routine.name},{sample.size},{sample.calls},{sample.least_cost},{sample.worst_cost}\n"
      )
    }
  }

  text
}
