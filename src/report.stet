// Writes up a profile for a person to read.
import unicode
import ./growth { Fit }
import ./machine { Outcome, Problem }
import ./plot
import ./profile { Profile, RoutineProfile }
import ./tally

type Verdict = steep(Fit) | fine(Fit) | too_few_sizes

type Finding {
  routine: read RoutineProfile,
  verdict: Verdict,
  total_steps: Int? = none,  // until they're added, and for a routine with no finished calls
}
  // A routine is only judged if five of its own sizes are spread.
  claim if @verdict is not :too_few_sizes { growth.has_five_sizes(@routine.samples, two_from: 4) }

  // If two of those are 32 or more it always is, and otherwise only from an exponent of 2.5 up.
  claim if tally.is_in_order(@routine.samples)
      and growth.has_five_sizes(@routine.samples, two_from: 32) {
        @verdict is not :too_few_sizes
      }

  claim if @verdict is :steep(fit) | :fine(fit) {
    growth.has_five_sizes(@routine.samples, two_from: 32) or fit.exponent >= 2.5
  }

// The table's columns, in order.
table Column  | heading: Str  | alignment: unicode.Align {
  routine     | "routine"     | :left
  calls       | "calls"       | :right
  own_steps   | "own steps"   | :right
  total_steps | "total steps" | :right
  share       | "share"       | :right
  sizes       | "sizes"       | :right
  largest     | "largest"     | :right
  its_cost    | "its cost"    | :right
  growth      | "growth"      | :left
  verdict     | "verdict"     | :left
}

pub type Report { outcome: Outcome, findings: List<Finding>, has_totals: Bool = false }

// The steep routines come first, and then those that took the most steps themselves.
pub fn Report.new(profile: Profile, threshold: F64) -> Report {
  claim result.findings.size == profile.routines.size
  claim every routine in profile.routines {
    any finding in result.findings { finding.routine == routine }
  }

  claim every finding in result.findings {
    finding.is_steep() == is_steep(finding.routine, threshold)
  }

  claim result.has_steep_routine()
    == any routine in profile.routines { is_steep(routine, threshold) }

  var findings =
    profile.routines.map(routine => Finding { routine, verdict: judge(routine, threshold) })
  findings.sort_by(finding => (not finding.is_steep(), -finding.routine.own_cost))
  Report { outcome: profile.outcome, findings }
}

pub spec fn is_steep(routine: RoutineProfile, threshold: F64) -> Bool {
  growth.fit(routine.samples) is some(fit) and fit.exponent >= threshold
}

fn judge(routine: RoutineProfile, threshold: F64) -> Verdict {
  claim match result {
    :steep(fit) | :fine(fit) => identical(growth.fit(routine.samples), fit)
    :too_few_sizes => growth.fit(routine.samples) is none
  }

  claim (result is :steep(_)) == is_steep(routine, threshold)

  fit = growth.fit(routine.samples) else return :too_few_sizes
  if fit.is_steep(threshold) { :steep(fit) } else { :fine(fit) }
}

fn Finding.is_steep(self) -> Bool { @verdict is :steep(_) }

pub fn Report.has_steep_routine(self) -> Bool { @findings.any(finding => finding.is_steep()) }

pub data SteepRoutine { routine: read RoutineProfile, fit: Fit }

// They're in the table's order.
pub fn Report.steep_routines(self) -> List<SteepRoutine> {
  claim result.is_empty() == not @has_steep_routine()
  claim every steep in result {
    any finding in @findings { finding.is_steep() and finding.routine == steep.routine }
  }

  @findings.filter_map(finding => if finding.verdict is :steep(fit) {
    SteepRoutine { routine: finding.routine, fit }
  } else {
    none
  })
}

// Gives the table two more columns. `totals` are in the order of the program's routines.
pub fn Report.add_totals(edit self, totals: [Int]) {
  // Each routine keeps its place, its figures and its verdict.
  claim @has_totals and @outcome == old @outcome and @findings.size == old @findings.size
  claim every i, finding in @findings {
    identical(finding, Finding { ..(old @findings)[i], total_steps: finding.total_steps })
  }

  @has_totals = true
  for edit finding in @findings {
    if not finding.routine.samples.is_empty() {
      finding.total_steps = totals[finding.routine.index]
    }
  }
}

pub fn Report.text(self) -> Text {
  "{ending_line(@outcome)}\n\n{@overview()}\n{@conclusion()}{@warnings()}"
}

fn ending_line(outcome: Outcome) -> Text {
  steps = counted(outcome.steps, "step")
  match outcome.ending {
    :returned(value) => "main returned {value} after {steps}."
    :stopped(_, _) => "The program stopped after {steps}. Only its finished calls are counted."
  }
}

fn Report.overview(self) -> Text {
  shown = columns(@has_totals)
  heading: List<Text> = shown.map(column => "{column.heading}")
  unicode.format_table([heading] + @rows(), shown.map(column => column.alignment))
}

fn columns(has_totals: Bool) -> List<Column> {
  Column.all.filter(column => has_totals or column is not :total_steps | :share)
}

fn Report.rows(self) -> List<List<Text>> {
  claim result.size == @findings.size
  claim every i, row in result { row == @findings[i].row(@has_totals, @outcome.steps) }

  @findings.map(finding => finding.row(@has_totals, @outcome.steps))
}

fn Finding.row(self, has_totals: Bool, run_steps: Int) -> List<Text> {
  // The last two columns are the growth and the verdict.
  spec last = if has_totals { 9 } else { 7 }
  claim result.size == last + 1 and result[0] == @routine.name
  claim (result[last] == "STEEP") == (@verdict is :steep(_))
  claim (result[last] == "fine") == (@verdict is :fine(_))
  claim if @verdict is :too_few_sizes { result[last - 1] == "-" }

  columns(has_totals).map(column => @cell(column, run_steps) else "-")
}

// The totals add two cells to a row, and leave its other cells as they were.
pub proof fn totals_only_add_two_cells(finding: Finding, total_steps: Int?, run_steps: Int) {
  claim if finding.row(false, run_steps) returns usual
      and Finding { ..finding, total_steps }.row(true, run_steps) returns row {
    row.size == 10 and row[..3] + row[5..] == usual
  }
}

// Returns none if the routine has nothing to show in this column.
fn Finding.cell(self, column: Column, run_steps: Int) -> Text? {
  samples = @routine.samples
  match column {
    :routine => @routine.name
    :calls => @routine.call_count().with_commas()
    :own_steps | :sizes if samples.is_empty() => none
    :own_steps => @routine.own_cost.with_commas()
    :total_steps => (try @total_steps).with_commas()
    :share => share(try @total_steps, run_steps)
    :sizes => samples.size.with_commas()
    :largest => (try samples.last()).size.with_commas()
    :its_cost => (try samples.last()).worst_cost.with_commas()
    :growth => if @verdict is :steep(fit) | :fine(fit) { formula(fit) } else { none }
    :verdict => match @verdict {
      :steep(_) => "STEEP"
      :fine(_) => "fine"
      :too_few_sizes => if samples.is_empty() { "no finished calls" } else { "too few sizes" }
    }
  }
}

// It's rounded down.
pub fn share(steps: Int, whole: Int) -> Text { "{i128(steps) * 100 / whole}%" }

fn formula(fit: Fit) -> Text { "n^{fit.exponent.to_fixed(2)}" }

fn Report.conclusion(self) -> Text {
  var text = ""
  for finding in @findings {
    if finding.verdict is :steep(fit) {
      factor = F64(2).pow(fit.exponent).to_fixed(1)
      reach = if fit.jump is some(size) { ", up to {size.with_commas()} cells" } else { "" }
      text.add("{finding.routine.name} (line {finding.routine.line}) is steep: ")
      text.add("twice the input costs about {factor} times as much{reach}.\n")
    }
  }

  if not text.is_empty() { return text }
  judged = @findings.count(finding => finding.verdict is :fine(_))
  if judged > 0 {
    return "Nothing is steep in the {counted(judged, "routine")} that could be judged.\n"
  }

  "Nothing could be judged. Try five input sizes that keep doubling, from 4 cells or more.\n"
}

// A square that builds its own data has size 0, so it can't be judged. These lines point it out if
// it takes most of the run, but they're no verdict.
fn Report.warnings(self) -> Text {
  var text = ""
  for finding in @findings {
    if finding.cost_to_warn_of(@outcome.steps) is some(cost) {
      text.add("{finding.routine.name} (line {finding.routine.line}) couldn't be judged, ")
      text.add("but one of its calls took {share(cost, @outcome.steps)} of the run.\n")
    }
  }

  text
}

// A routine with fewer calls probably just drives the run, as main does.
const min_calls_to_warn = 5

fn Finding.cost_to_warn_of(self, run_steps: Int) -> Int? {
  claim (result is not none)
    == (@verdict is :too_few_sizes
      and @routine.samples.sum(sample => sample.calls) >= 5
      and any sample in @routine.samples { 2 * sample.worst_cost > run_steps })
  claim if result is some(cost) {
    (any sample in @routine.samples { sample.worst_cost == cost })
      and every sample in @routine.samples { sample.worst_cost <= cost }
  }

  if @verdict is not :too_few_sizes { return none }
  if @routine.call_count() < min_calls_to_warn { return none }
  costliest = try @routine.samples.max_by(sample => sample.worst_cost)
  if 2 * i128(costliest.worst_cost) > run_steps { costliest.worst_cost } else { none }
}

fn counted(count: Int, noun: Str) -> Text {
  "{count.with_commas()} {noun}{if count == 1 { "" } else { "s" }}"
}

// A routine that had only one size has no growth to show.
pub fn Report.plots(self) -> Text {
  var text = ""
  for finding in @findings {
    if finding.routine.samples.size < 2 { continue }
    if text.is_empty() { text.add("\n{plot.legend}\n") }
    (fit, title): (Fit?, Text) = match finding.verdict {
      :steep(fit) => (fit, "{formula(fit)}, steep")
      :fine(fit) => (fit, formula(fit))
      :too_few_sizes => (none, "too few sizes")
    }

    text.add("\n{finding.routine.name}: {title}\n{plot.draw(finding.routine.samples, fit)}")
  }

  text
}

pub fn describe(problem: Problem) -> Text {
  match problem {
    :division_by_zero => "division by zero"
    :bad_shift(count) => "a shift by {count}, which isn't from 0 to 63"
    :bad_address(address) => "address {address} hasn't been allocated"
    :negative_allocation(count) => "can't allocate {count} cells"
    :out_of_memory => "the machine has no room for this allocation (see --memory)"
    :out_of_stack => "the machine has no room for another call (see --memory)"
    :out_of_steps => "the step limit was reached (see --max-steps)"
  }
}
