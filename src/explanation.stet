// Says which of the steep routines to mend. What's steep isn't known until a run has ended, and a
// run has too many calls to keep. So the program is run again, in silence, and does just the same.
import ./assembler { Program }
import ./growth
import ./machine { Limits }
import ./meter { Measurement }
import ./recost { Recosted, Recoster }
import ./report { SteepRoutine }
import ./tally { Tally }

type Block { name: Str, is_culprit: Bool }

pub type Explanation { blocks: List<Block> }

// `steep` are the steep routines of a run with these arguments and limits, in the table's order.
pub fn explain(
  program: Program,
  arguments: [Int],
  limits: Limits,
  steep: [SteepRoutine],
  threshold: F64,
) -> Explanation uses nothing {
  proved require program.is_well_formed()

  if steep.is_empty() { return Explanation { blocks: [] } }
  var blocks = List<Block>()
  for i, review in take review_calls(program, arguments, limits, steep) {
    is_culprit = growth.fit(review.recosted.into_samples()) is some(fit) and fit.is_steep(threshold)
    blocks.push(Block { name: steep[i].routine.name, is_culprit })
  }

  Explanation.new(blocks)
}

// The culprits come first. If there's none, they all are.
fn Explanation.new(take blocks: List<Block>) -> Explanation {
  if not blocks.any(block => block.is_culprit) {
    for edit block in blocks { block.is_culprit = true }
  }

  blocks.sort_by(block => not block.is_culprit)
  Explanation { blocks }
}

// What the second run finds out about one steep routine.
type Review { recosted: Tally = Tally.new() }

fn Review.record(edit self, call: Measurement, recosted: Recosted) {
  @recosted.record(Measurement { ..call, cost: recosted.cost })
}

fn review_calls(
  program: Program,
  arguments: [Int],
  limits: Limits,
  steep: [SteepRoutine],
) -> List<Review> {
  proved require program.is_well_formed()

  var places = List<Int?>.filled(program.routines.size, none)  // each routine's in `steep`
  for place, suspect in steep { places[suspect.routine.index] = place }

  var reviews = steep.map(_ => Review {}), recoster = Recoster.new(steep.size)
  if places[program.main] is some(place) { recoster.enter(place, 0) }
  _ = machine.run(
    program,
    arguments,
    limits,
    _ => {},
    event => match event {
      :began(site, now) => if places[program.callee_at(site)] is some(place) {
        recoster.enter(place, now)
      }
      :finished(routine, call) => if places[routine] is some(place) {
        reviews[place].record(call, recoster.leave(call))
      }
    },
  )

  reviews
}

fn Explanation.culprits(self) -> List<Str> {
  @blocks.filter(block => block.is_culprit).map(block => block.name)
}

pub fn Explanation.text(self) -> Text {
  if @blocks.is_empty() { return "" }
  "\nTo mend: {@culprits().join(", ")}.\n"
}
