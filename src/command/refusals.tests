// A bad command line or program is refused with exit code 2, and never crashes the detector.
import server/scenarios { CommandResult, run_command }
import /src/assembler
import /src/explanation
import /src/job { Job }
import /src/machine { Limits }
import /src/main { with_program }
import /src/profile
import /src/report { Report }
import /src/totals
import ./programs { mailing_list }

fn refusal(message: Str) -> CommandResult {
  CommandResult { exit_code: 2, stderr: "quadratic: {message}\n" }
}

test "bad input is refused before anything runs" with scenarios {
  with_program("routine main(n)\nend", () => {
    expect run_command("p") == refusal("main takes 1 number after the file's name, not 0")
    expect run_command("q") == refusal("\"q\": no such file or folder")
    scenarios.write_file("q", "routine main()\nprint 1\ngoto out\nend")
    expect run_command("q") == refusal("q:3: there's no label out in this routine")
    for option in ["--threshold 0", "--threshold nan", "--max-steps 0", "--memory 0"] {
      expect run_command("p 1 {option}").exit_code == 2
    }
  })
}

test "a mistake in a later routine is refused before main prints anything" with scenarios {
  program = """
    routine main()
      print 1
      call f()
    end
    routine f()

      # total is never set
      return total
    end

    """
  with_program(program, () => {
    expect run_command("p") == refusal("p:8: total is never given a value")
  })
}

test "--explain is refused with --csv" with scenarios {
  with_program(mailing_list, () => {
    result = run_command("p 200 --csv --explain")
    expect result.exit_code == 2 and result.stdout == ""
    expect result.stderr.contains("--explain can't be used with --csv")
  })
}

test "--totals is refused with --csv, and each option at fault is named" with scenarios {
  (options, named) =
    each(("--totals", "--totals"), ("--totals --explain", "--explain and --totals"))
  with_program(mailing_list, () => {
    result = run_command("p 200 {options} --csv")
    expect result.exit_code == 2 and result.stdout == ""
    expect result.stderr.contains("{named} can't be used with --csv")
  })
}

test "a byte that isn't UTF-8 is reported with its line" with scenarios {
  with_program(concat(["routine main()\n# caf", [0xe9], "\nend"]), () => {
    expect run_command("p") == refusal("p:2: this line isn't UTF-8 text")
  })
}

test "whatever bytes spoil a line, the message names that line" (bytes: List<u8>) with scenarios {
  junk = bytes.filter(byte => byte != '\n')
  (start, number) = (each("?", "#"), each(1, 2, 4))
  var lines = ["routine main()", "# café\r", "end"].map(line => copy line.bytes)
  lines.insert(number - 1, concat([start, junk]))
  with_program(lines.join("\n"), () => {
    result = run_command("p")
    if start == "#" and junk.utf8() is not none {
      expect result.exit_code == 0
    } else {
      expect result.exit_code == 2 and result.stderr.starts_with("quadratic: p:{number}: ")
    }
  })
}

// Changes one byte of a valid program to another of its own, or cuts the program short there.
test "a damaged program never crashes the detector" (position: u16, source: u16?) {
  var damaged = copy mailing_list
  index = Int(position) * 61 % damaged.size
  if source is some(from) {
    damaged[index] = damaged[Int(from) * 67 % damaged.size]
  } else {
    damaged.truncate(index)
  }

  text = damaged.utf8_lossy()
  program = assembler.assemble(text) catch mistake {
    expect 1 <= mistake.line <= max(text.lines().size, 1)
    return
  }

  arguments = List.filled(program.routines[program.main].parameter_count, 60)
  job = Job.new(program, arguments, Limits { memory: 10_000, steps: 20_000 })
  measured = profile.measure(job, _ => {})
  var report = Report.new(measured, 1.5)
  expect measured.outcome.steps <= 20_000
  expect (report.text() + report.plots()).ends_with("\n")
  report.add_totals(totals.total_steps(job))
  expect report.text().contains("total steps")

  explained = explanation.explain(job, report.steep_routines(), 1.5)
  expect explained.text(program).contains("To mend: ") == report.has_steep_routine()
}
