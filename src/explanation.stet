// Says which of the steep routines to mend, and where their steps go. What's steep isn't known
// until a run has ended, and a run has too many calls to keep. So the program is run twice more, in
// silence, and does just the same: once to cost the calls again and choose those to show, and once
// to break those down.
import unicode
import ./assembler { Program }
import ./breakdown { Breakdown, Call, Row }
import ./growth { Fit }
import ./job { Job }
import ./meter { Measurement }
import ./recost { Recosted, Recoster }
import ./report { SteepRoutine }
import ./tally { Tally }

type Block { name: Str, is_culprit: Bool, breakdown: Breakdown }

pub type Explanation { blocks: List<Block> }

// `steep` are the steep routines of a run of this job, in the table's order.
pub fn explain(job: Job, steep: [SteepRoutine], threshold: F64) -> Explanation uses nothing {
  // If anything is steep, something is named to mend, and only steep routines are.
  claim result.culprits().is_empty() == steep.is_empty()
  claim every name in result.culprits() {
    any steep_routine in steep { steep_routine.routine.name == name }
  }

  if steep.is_empty() { return Explanation { blocks: [] } }
  reviews = review_calls(job, steep)
  shown = reviews.map(review => review.shown else panic("a fit rests on sizes that calls had"))
  breakdowns = breakdown.break_down(job, shown)

  var blocks = List<Block>()
  for i, review in take reviews {
    is_culprit = growth.fit(review.recosted.into_samples()) is some(fit) and fit.is_steep(threshold)
    blocks.push(Block { name: steep[i].routine.name, is_culprit, breakdown: breakdowns[i] })
  }

  Explanation.new(blocks)
}

// The culprits come first. If there's none, they all are.
fn Explanation.new(take blocks: List<Block>) -> Explanation {
  claim result.blocks.size == (old blocks).size
  claim every given in old blocks { not given.is_culprit or result.blocks.has(given) }
  claim result.blocks.is_empty() or any block in result.blocks { block.is_culprit }
  claim every block in result.blocks {
    any given in old blocks { given.name == block.name }
  }

  if not blocks.any(block => block.is_culprit) {
    for edit block in blocks { block.is_culprit = true }
  }

  blocks.sort_by(block => not block.is_culprit)
  Explanation { blocks }
}

// What the second run finds out about one steep routine.
type Review {
  fit: read Fit,  // the deciding one
  shown: Call? = none,
  recosted: Tally = Tally.new(),
  calls: ProofOnly<List<Measurement>> = proof_only([]),
}
  // The call that's shown is within the fit's range, and no call within that range costs more.
  claim if @shown is some(shown) {
    @fit.has_in_range(shown.size)
      and any call in @calls { call.size == shown.size and call.cost == shown.cost }
  }

  claim every call in @calls {
    if @fit.has_in_range(call.size) { call.cost <= (@shown?.cost else 0) }
  }

fn Review.record(edit self, routine: Int, call: Measurement, recosted: Recosted) {
  claim @calls == old @calls + [call]

  @calls = proof_only(@calls + [call])
  @recosted.record(Measurement { ..call, cost: recosted.cost })

  if @fit.covers(call.size) and call.cost > (@shown?.cost else 0) {
    @shown = Call { routine, began_at: recosted.began_at, size: call.size, cost: call.cost }
  }
}

fn review_calls(job: Job, steep: [SteepRoutine]) -> List<Review> {
  var places = List<Int?>.filled(job.program.routines.size, none)  // each routine's in `steep`
  for place, steep_routine in steep { places[steep_routine.routine.index] = place }

  var reviews = steep.map(steep_routine => Review { fit: steep_routine.fit })
  var recoster = Recoster.new(steep.size)
  job.rerun(event => match event {
    :began(routine, _, now) => if places[routine] is some(place) { recoster.enter(place, now) }
    :finished(routine, call) => if places[routine] is some(place) {
      reviews[place].record(routine, call, recoster.leave(call))
    }
  })

  reviews
}

fn Explanation.culprits(self) -> List<Str> {
  @blocks.filter(block => block.is_culprit).map(block => block.name)
}

pub fn Explanation.text(self, program: Program) -> Text {
  if @blocks.is_empty() { return "" }
  blocks = @blocks.map(block => "\n{block.heading()}\n{block.table(program)}")
  "{blocks.join("")}\nTo mend: {@culprits().join(", ")}.\n"
}

fn Block.heading(self) -> Text {
  role = if @is_culprit { "is a culprit" } else { "only inherits its growth" }
  call = @breakdown.call
  "{@name} {role}. It took {call.cost.with_commas()} steps on {call.size.with_commas()} cells:"
}

fn Block.table(self, program: Program) -> Text {
  heading: List<Text> = ["line", "callee", "calls", "largest", "steps", "share"]
  rows = @breakdown.rows.map(row => cells_of(row, @breakdown.call.cost, program))
  unicode.format_table([heading] + rows, [:right, :left, :right, :right, :right, :right])
}

fn cells_of(row: Row, cost: Int, program: Program) -> List<Text> {
  steps = row.steps.with_commas()
  share = report.share(row.steps, cost)
  site = row.site else return ["-", "own steps", "-", "-", steps, share]
  callee = program.routines[program.callee_at(site)].name
  [
    "{program.lines[site]}",
    callee,
    row.calls.with_commas(),
    row.largest.with_commas(),
    steps,
    share,
  ]
}
