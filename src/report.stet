// Writes up a profile for a person to read.
import unicode
import ./growth { Fit }
import ./machine { Outcome, Problem }
import ./plot
import ./profile { Profile, RoutineProfile }
import ./tally

type Verdict = steep(Fit) | fine(Fit) | too_few_sizes

type Finding { routine: read RoutineProfile, verdict: Verdict }
  // A routine is only judged if five of its own sizes are spread.
  claim if @verdict is not :too_few_sizes { growth.has_five_sizes(@routine.samples, two_from: 4) }

  // If two of those are 32 or more it always is, and otherwise only from an exponent of 2.5 up.
  claim if tally.is_in_order(@routine.samples)
      and growth.has_five_sizes(@routine.samples, two_from: 32) {
        @verdict is not :too_few_sizes
      }

  claim if @verdict is :steep(fit) | :fine(fit) {
    growth.has_five_sizes(@routine.samples, two_from: 32) or fit.exponent >= 2.5
  }

pub type Report { outcome: Outcome, findings: List<Finding> }

// The steep routines come first, and then those that took the most steps themselves.
pub fn Report.new(profile: Profile, threshold: F64) -> Report {
  claim result.findings.size == profile.routines.size
  claim every routine in profile.routines {
    any finding in result.findings { finding.routine == routine }
  }

  claim every finding in result.findings {
    finding.is_steep() == is_steep(finding.routine, threshold)
  }

  claim result.has_steep_routine()
    == any routine in profile.routines { is_steep(routine, threshold) }

  var findings =
    profile.routines.map(routine => Finding { routine, verdict: judge(routine, threshold) })
  findings.sort_by(finding => (not finding.is_steep(), -finding.routine.own_cost))
  Report { outcome: profile.outcome, findings }
}

pub spec fn is_steep(routine: RoutineProfile, threshold: F64) -> Bool {
  growth.fit(routine.samples) is some(fit) and fit.exponent >= threshold
}

fn judge(routine: RoutineProfile, threshold: F64) -> Verdict {
  claim match result {
    :steep(fit) | :fine(fit) => identical(growth.fit(routine.samples), fit)
    :too_few_sizes => growth.fit(routine.samples) is none
  }

  claim (result is :steep(_)) == is_steep(routine, threshold)

  fit = growth.fit(routine.samples) else return :too_few_sizes
  if fit.is_steep(threshold) { :steep(fit) } else { :fine(fit) }
}

fn Finding.is_steep(self) -> Bool { @verdict is :steep(_) }

pub fn Report.has_steep_routine(self) -> Bool { @findings.any(finding => finding.is_steep()) }

pub data SteepRoutine { routine: read RoutineProfile, fit: Fit }

// They're in the table's order.
pub fn Report.steep_routines(self) -> List<SteepRoutine> {
  claim result.is_empty() == not @has_steep_routine()
  claim every steep in result {
    any finding in @findings { finding.is_steep() and finding.routine == steep.routine }
  }

  @findings.filter_map(finding => if finding.verdict is :steep(fit) {
    SteepRoutine { routine: finding.routine, fit }
  } else {
    none
  })
}

// With `totals`, which are in the order of the program's routines, the table has two more columns.
pub fn Report.text(self, totals: List<Int>?) -> Text {
  "{ending_line(@outcome)}\n\n{@overview(totals)}\n{@conclusion()}{@warnings()}"
}

fn ending_line(outcome: Outcome) -> Text {
  steps = counted(outcome.steps, "step")
  match outcome.ending {
    :returned(value) => "main returned {value} after {steps}."
    :stopped(_, _) => "The program stopped after {steps}. Only its finished calls are counted."
  }
}

fn Report.overview(self, totals: List<Int>?) -> Text {
  var heading: List<Text> = [
    "routine", "calls", "own steps", "sizes", "largest", "its cost", "growth", "verdict",
  ]
  var alignments: List<unicode.Align> = [
    :left,
    :right,
    :right,
    :right,
    :right,
    :right,
    :left,
    :left,
  ]
  if totals is not none {
    heading = with_totals(heading, ["total steps", "share"])
    alignments = with_totals(alignments, [:right, :right])
  }

  unicode.format_table([heading] + @rows(totals), alignments)
}

fn Report.rows(self, totals: List<Int>?) -> List<List<Text>> {
  // The totals add two cells to each row, and leave its other cells and its place as they were.
  claim result.size == @findings.size
  claim every i, row in result {
    if totals is none {
      row == @findings[i].row()
    } else {
      row.size == 10 and row[..3] + row[5..] == @findings[i].row()
    }
  }

  @findings.map(finding => {
    steps = totals else return finding.row()
    with_totals(finding.row(), finding.total_cells(steps[finding.routine.index], @outcome.steps))
  })
}

// They come just after the own steps.
fn with_totals<T: Copy>(columns: [T], totals: [T]) -> List<T> {
  columns[..3] + totals + columns[3..]
}

fn Finding.total_cells(self, total: Int, run_steps: Int) -> List<Text> {
  if @routine.samples.is_empty() { return ["-", "-"] }
  [total.with_commas(), share(total, run_steps)]
}

// It's rounded down.
pub fn share(steps: Int, whole: Int) -> Text { "{i128(steps) * 100 / whole}%" }

fn Finding.row(self) -> List<Text> {
  // The last two columns are the growth and the verdict.
  claim result.size == 8 and result[0] == @routine.name
  claim (result[7] == "STEEP") == (@verdict is :steep(_))
  claim (result[7] == "fine") == (@verdict is :fine(_))
  claim if @verdict is :too_few_sizes { result[6] == "-" }

  samples = @routine.samples
  largest =
    samples.last() else return [@routine.name, "0", "-", "-", "-", "-", "-", "no finished calls"]
  measured: List<Text> = [
    @routine.name,
    samples.sum(sample => sample.calls).with_commas(),
    @routine.own_cost.with_commas(),
    samples.size.with_commas(),
    largest.size.with_commas(),
    largest.worst_cost.with_commas(),
  ]
  judged: List<Text> = match @verdict {
    :steep(fit) => [formula(fit), "STEEP"]
    :fine(fit) => [formula(fit), "fine"]
    :too_few_sizes => ["-", "too few sizes"]
  }

  measured + judged
}

fn formula(fit: Fit) -> Text { "n^{fit.exponent.to_fixed(2)}" }

fn Report.conclusion(self) -> Text {
  var text = ""
  for finding in @findings {
    if finding.verdict is :steep(fit) {
      factor = F64(2).pow(fit.exponent).to_fixed(1)
      reach = if fit.jump is some(size) { ", up to {size.with_commas()} cells" } else { "" }
      text.add("{finding.routine.name} (line {finding.routine.line}) is steep: ")
      text.add("twice the input costs about {factor} times as much{reach}.\n")
    }
  }

  if not text.is_empty() { return text }
  judged = @findings.count(finding => finding.verdict is :fine(_))
  if judged > 0 {
    return "Nothing is steep in the {counted(judged, "routine")} that could be judged.\n"
  }

  "Nothing could be judged. Try five input sizes that keep doubling, from 4 cells or more.\n"
}

// A square that builds its own data has size 0, so it can't be judged. These lines point it out if
// it takes most of the run, but they're no verdict.
fn Report.warnings(self) -> Text {
  var text = ""
  for finding in @findings {
    if finding.cost_to_warn_of(@outcome.steps) is some(cost) {
      text.add("{finding.routine.name} (line {finding.routine.line}) couldn't be judged, ")
      text.add("but one of its calls took {share(cost, @outcome.steps)} of the run.\n")
    }
  }

  text
}

// A routine with fewer calls probably just drives the run, as main does.
const min_calls_to_warn = 5

fn Finding.cost_to_warn_of(self, run_steps: Int) -> Int? {
  claim (result is not none)
    == (@verdict is :too_few_sizes
      and @routine.samples.sum(sample => sample.calls) >= 5
      and any sample in @routine.samples { 2 * sample.worst_cost > run_steps })
  claim if result is some(cost) {
    (any sample in @routine.samples { sample.worst_cost == cost })
      and every sample in @routine.samples { sample.worst_cost <= cost }
  }

  if @verdict is not :too_few_sizes { return none }
  if @routine.samples.sum(sample => sample.calls) < min_calls_to_warn { return none }
  costliest = try @routine.samples.max_by(sample => sample.worst_cost)
  if 2 * i128(costliest.worst_cost) > run_steps { costliest.worst_cost } else { none }
}

fn counted(count: Int, noun: Str) -> Text {
  "{count.with_commas()} {noun}{if count == 1 { "" } else { "s" }}"
}

// A routine that had only one size has no growth to show.
pub fn Report.plots(self) -> Text {
  var text = ""
  for finding in @findings {
    if finding.routine.samples.size < 2 { continue }
    if text.is_empty() { text.add("\n{plot.legend}\n") }
    (fit, title): (Fit?, Text) = match finding.verdict {
      :steep(fit) => (fit, "{formula(fit)}, steep")
      :fine(fit) => (fit, formula(fit))
      :too_few_sizes => (none, "too few sizes")
    }

    text.add("\n{finding.routine.name}: {title}\n{plot.draw(finding.routine.samples, fit)}")
  }

  text
}

pub fn describe(problem: Problem) -> Text {
  match problem {
    :division_by_zero => "division by zero"
    :bad_shift(count) => "a shift by {count}, which isn't from 0 to 63"
    :bad_address(address) => "address {address} hasn't been allocated"
    :negative_allocation(count) => "can't allocate {count} cells"
    :out_of_memory => "the machine has no room for this allocation (see --memory)"
    :out_of_stack => "the machine has no room for another call (see --memory)"
    :out_of_steps => "the step limit was reached (see --max-steps)"
  }
}
