// Sums up a run's calls, by routine and by input size.
import ./assembler { Program }
import ./machine { Limits, Outcome }
import ./meter { Measurement }

// The calls of one routine that had the same input size.
pub data Sample { size: Int, calls: Int, least_cost: Int, worst_cost: Int }

pub data RoutineProfile {
  name: Text,
  line: Int,
  own_cost: Int,
  samples: List<Sample>,  // in order of size
}

// Only finished calls are counted, since one that was cut short has no true size or cost.
pub data Profile { outcome: Outcome, routines: List<RoutineProfile> }

type Tally { own_cost: Int = 0, by_size: Map<Int, Sample> = Map() }

fn Tally.record(edit self, call: Measurement) {
  @own_cost += call.own_cost
  first = Sample { size: call.size, calls: 0, least_cost: call.cost, worst_cost: call.cost }
  edit sample = @by_size.get_or_insert(call.size, first)
  sample.calls += 1
  sample.least_cost = min(sample.least_cost, call.cost)
  sample.worst_cost = max(sample.worst_cost, call.cost)
}

fn Tally.samples(self) -> List<Sample> { @by_size.values().sorted_by(sample => sample.size) }

pub fn measure(program: Program, arguments: [Int], limits: Limits, on_print: fn(Int)) -> Profile {
  var tallies = List.filled(program.routines.size, Tally {})
  outcome = machine.run(program, arguments, limits, on_print, (routine, call) => {
    tallies[routine].record(call)
  })

  routines = List.filled_by(tallies.size, i => RoutineProfile {
    name: program.routines[i].name,
    line: program.routines[i].line,
    own_cost: tallies[i].own_cost,
    samples: tallies[i].samples(),
  })

  Profile { outcome, routines }
}

// A routine's name has only letters, digits and underscores, so no field needs quotes.
pub fn Profile.csv(self) -> Text {
  var text = "routine,size,calls,least_cost,worst_cost\n"
  for routine in @routines {
    for sample in routine.samples {
      text.add(
        "{routine.name},{sample.size},{sample.calls},{sample.least_cost},{sample.worst_cost}\n"
      )
    }
  }

  text
}
