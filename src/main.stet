// The command: reads a program, runs it, and prints the report.
import cli
import io
import system
import ./assembler
import ./explanation
import ./job { Job }
import ./machine { Cells, Ending, Limits, Steps }
import ./profile
import ./report { Report, describe, is_steep }
import ./syntax
import ./totals

type Threshold = F64 where 0.0 < it < F64.infinity(), "has to be a number above 0"

// Runs a program on an invented machine, and flags the routines whose cost grows much faster than
// their input. Exits with 1 if it flags any.
data Options {
  file: cli.File,                          // the program, in the machine's assembly language
  arguments: List<Int>,                    // the numbers to pass to its routine main
  threshold: Threshold = 1.5,              // flag a cost that grows like size^EXPONENT or faster
  max_steps: Steps?,                       // stop the program after this many steps
  memory: Cells = machine.default_memory,  // the size of the machine
  no_plots: Bool,                          // leave the plots out of the report
  csv: Bool,                               // print the measurements in place of the report
  explain: Bool,                           // say what to mend, and where its steps go
  totals: Bool,                            // show each routine's total steps and share of the run
}
  where not (explain and totals and csv), "--explain and --totals can't be used with --csv",
    not (explain and csv), "--explain can't be used with --csv",
    not (totals and csv), "--totals can't be used with --csv"

Options is cli.Cli {
  file as "FILE",
  arguments as "NUMBER",
  threshold as "--threshold EXPONENT",
  memory as "--memory CELLS"
}

table Exit      | code: u8 {
  nothing_steep | 0
  steep         | 1
  bad_input     | 2
  stopped       | 3
  output_lost   | 4
}

type Failure { exit: Exit, message: Text }

spec fn verdict_on(measured: profile.Profile, threshold: F64) -> Exit {
  if any routine in measured.routines { is_steep(routine, threshold) } {
    :steep
  } else {
    :nothing_steep
  }
}

fn run(options: Options) -> Exit {
  // The program runs with the user's numbers and limits.
  claim before profile.measure(job, _) {
    job.arguments == options.arguments
      and job.limits.memory == options.memory
      and job.limits.steps == (options.max_steps else Int.max_value())
  }

  // It's only run once aloud. An explanation is of the same run, and of just what's steep in it.
  claim profile.measure.calls.size <= 1
  claim before explanation.explain(job, steep, threshold) {
    threshold == options.threshold
      and last profile.measure(job, _) returned measured
      and steep.is_empty() == (verdict_on(measured, threshold) is :nothing_steep)
      and every steep_routine in steep { is_steep(steep_routine.routine, threshold) }
  }

  // The totals are of the same run too, and are only worked out if they were asked for.
  claim before totals.total_steps(job) {
    options.totals and last profile.measure(job, _) returned _
  }

  // Only a program that ran to its end is passed or flagged, and by the user's threshold.
  claim if succeeds {
    last profile.measure returned measured
      and measured.outcome.ending is :returned(_)
      and result == verdict_on(measured, options.threshold)
      and io.with_stdout returned _
  }

  // Nothing else keeps a program from being passed or flagged.
  claim if fails Failure(failure) {
    match failure.exit {
      :bad_input => profile.measure never called
      :output_lost => io.with_stdout failed _
      :stopped =>
        last profile.measure returned measured and measured.outcome.ending is :stopped(_, _)
      :nothing_steep | :steep => false
    }
  }

  job = load_job(options)

  // What the program prints goes to standard error, so that it can't end up in the CSV.
  measured = profile.measure(job, n => io.print_error("{n}"))
  report = Report.new(measured, options.threshold)
  exit = if report.has_steep_routine() { Exit.steep } else { Exit.nothing_steep }
  write_output(if options.csv { measured.csv() } else { write_up(report, job, options) })
  fail_if_stopped(measured.outcome.ending, options.file)
  exit
}

fn load_job(options: Options) -> Job {
  program = load_program(options.file)
  wanted = program.routines[program.main].parameter_count
  if options.arguments.size != wanted {
    message =
      "main takes {wanted.with_noun("number")} after the file's name, not {options.arguments.size}"
    fail Failure { exit: :bad_input, message }
  }

  limits = Limits { memory: options.memory, steps: options.max_steps else Int.max_value() }
  Job.new(program, options.arguments, limits)
}

fn load_program(file: cli.File) -> assembler.Program {
  bytes = io.read(file.path()) catch e { fail Failure { exit: :bad_input, message: "{e}" } }
  assembler.assemble(syntax.decode(bytes)) catch e {
    fail Failure { exit: :bad_input, message: "{file.text()}:{e.line}: {e.message}" }
  }
}

// Returns the report with the parts that the options ask for, some of which rerun the job.
fn write_up(take report: Report, job: Job, options: Options) -> Text {
  if options.totals { report.add_totals(totals.total_steps(job)) }
  var text = report.text()
  if options.explain {
    explained = explanation.explain(job, report.steep_routines(), options.threshold)
    text.add(explained.text(job.program))
  }

  if not options.no_plots { text.add(report.plots()) }
  text
}

fn write_output(text: Str) {
  io.with_stdout(add => add(text)) catch e {
    fail Failure { exit: :output_lost, message: "the output is incomplete: {e}" }
  }
}

fn fail_if_stopped(ending: Ending, file: cli.File) {
  if ending is :stopped(line, problem) {
    fail Failure { exit: :stopped, message: "{file.text()}:{line}: {describe(problem)}" }
  }
}

fn main() -> u8 {
  options = cli.read<Options>("quadratic") catch e { return cli.report(e) }
  exit = run(options) catch failure {
    return io.report(failure.exit.code, "quadratic: {system.unquoted_line(failure.message)}")
  }

  exit.code
}
