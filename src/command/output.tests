// What a run prints: the report, its plots and the CSV.
import server/scenarios { CommandResult, run_command }
import /src/main { with_program }
import ./programs { mailing_list }

test "the mailing list's hidden square is flagged, and nothing else" with scenarios {
  with_program(mailing_list, () => {
    result = run_command("p 200")
    expect result.exit_code == 1 and result.stderr == ""
    expect result.stdout.starts_with("""
      main returned 0 after 72,837 steps.

      routine        calls  own steps  sizes  largest  its cost  growth  verdict
      dedupe             8      3,025      8      135    34,056  n^1.93  STEEP
      contains         390     58,023    124      123       494  n^0.99  fine
      make_list          8      4,322      1        0     1,489  -       too few sizes
      dedupe_hashed      8      3,821      8      135     2,418  n^1.00  fine
      set_add          390      3,190      6        6        37  -       too few sizes
      main               1        456      1        0    72,837  -       too few sizes

      dedupe (line 39) is steep: twice the input costs about 3.8 times as much.
      """)
  })
}

test "the square is flagged whatever is printed" with scenarios {
  option = each("--no-plots", "--csv")
  with_program(mailing_list, () => {
    expect run_command("p 200 {option}").exit_code == 1
    expect run_command("p 200 {option} --threshold 2.5").exit_code == 0
  })
}

test "each routine with several sizes is plotted, unless that's turned off" with scenarios {
  with_program(mailing_list, () => {
    brief = run_command("p 200 --no-plots").stdout
    expect brief.ends_with("as much.\n")
    full = run_command("p 200").stdout
    plots = full.strip_prefix(brief) else panic("the plots come last")
    expect plots.lines().filter(line => line.has(':')).join("\n") == """
      Worst cost in steps, by input size in cells: * is measured and . is fitted.
      dedupe: n^1.93, steep
      contains: n^0.99
      dedupe_hashed: n^1.00
      set_add: too few sizes
      """
  })
}

test "the CSV has standard output to itself" with scenarios {
  with_program("routine main(a, b)\nprint a\nprint b\nend", () => {
    expect run_command("p 5 -3 --csv") == CommandResult {
      stdout: "routine,size,calls,least_cost,worst_cost\nmain,0,1,3,3\n",
      stderr: "5\n-3\n",
    }
  })
}
