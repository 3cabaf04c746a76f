// The two columns that --totals adds.
import server/scenarios { CommandResult, run_command }
import /src/main { expect_report, with_program }
import ./programs { doubling, mailing_list, scan_routine, square_routine }

// Cuts what's between the own steps and the end of the shares out of each line of the table.
fn without_totals(stdout: Str) -> Text {
  var parts = stdout.split_text("\n\n").map(part => "{part}")
  rows = parts[1].lines()
  start = rows[0].cut_text("own steps").0.size + "own steps".size
  end = rows[0].cut_text("share").0.size + "share".size
  parts[1] = rows.map(row => row[..start] + row[end..]).join("\n")
  parts.join("\n\n")
}

test "--totals adds its two columns, and changes nothing else" with scenarios {
  // With one cell, the program is stopped before its first step.
  ending = each("", " --threshold 2.5", " --max-steps 200000", " --memory 1")
  command = "p 500{ending}{each("", " --explain")}"
  with_program(mailing_list.replace("next_list:", "next_list:\nprint n"), () => {
    result = run_command("{command} --totals")
    expect CommandResult { ..result, stdout: without_totals(result.stdout) } == run_command(command)
  })
}

test "--totals credits a routine with its helper's steps" with scenarios {
  program = doubling("p = call build(n);call scan(p, n)") + """
    routine build(n)
      p = alloc n
    next:
      call append(p)
      i = i + 1
      if i < n goto next
      return p
    end
    routine append(p)
    next:
      x = [p]
      if x == 0 goto found
      p = p + 1
      goto next
    found:
      [p] = 1
    end

    """
  expect_report(program + scan_routine, "p 256 --totals", 0, """
    main returned 0 after 179,300 steps.

    routine  calls  own steps  total steps  share  sizes  largest  its cost  growth  verdict
    append     504    175,728      175,728    98%    256      256     1,024  n^1.00  fine
    build        6      2,028      177,756    99%      1        0   132,610  -       too few sizes
    scan         6      1,518        1,518     0%      6      256       769  n^0.99  fine
    main         1         26      179,300   100%      1        0   179,300  -       too few sizes

    Nothing is steep in the 2 routines that could be judged.
    build (line 9) couldn't be judged, but one of its calls took 73% of the run.

    """)
}

test "--totals adds up calls from several callers, and has dashes for an unused routine"
    with scenarios {
  program = """
    routine main()
      call a()
      call b()
      call b()
      call leaf()
    end
    routine a()
      call b()
      call leaf()
    end
    routine b()
      call leaf()
    end
    routine leaf()
      p = alloc 3
    end
    routine unused()
    end

    """
  expect_report(program, "p --totals", 0, """
    main returned 0 after 39 steps.

    routine  calls  own steps  total steps  share  sizes  largest  its cost  growth  verdict
    leaf         5         25           25    64%      1        0         5  -       too few sizes
    b            3          6           21    53%      1        0         7  -       too few sizes
    main         1          5           39   100%      1        0        39  -       too few sizes
    a            1          3           15    38%      1        0        15  -       too few sizes
    unused       0          -            -      -      -        -         -  -       no finished calls

    Nothing could be judged. Try five input sizes that keep doubling, from 4 cells or more.

    """)
}

test "--totals can be used with --explain" with scenarios {
  program = doubling("p = alloc n;call outer(p, n)") + """
    routine outer(p, n)
      call scan(p, n)
      call square(p, n)
    end

    """
  expect_report(program + square_routine + scan_routine, "p 128 --explain --totals", 1, """
    main returned 0 after 67,503 steps.

    routine  calls  own steps  total steps  share  sizes  largest  its cost  growth  verdict
    square       5        749       66,469    98%      5      128    49,665  n^1.95  STEEP
    outer        5         15       67,233    99%      5      128    50,053  n^1.92  STEEP
    scan       253     66,469       66,469    98%      5      128       385  n^0.99  fine
    main         1        270       67,503   100%      1        0    67,503  -       too few sizes

    square (line 13) is steep: twice the input costs about 3.9 times as much.
    outer (line 9) is steep: twice the input costs about 3.8 times as much.

    square is a culprit. It took 49,665 steps on 128 cells:
    line  callee     calls  largest   steps  share
      15  scan         128      128  49,280    99%
       -  own steps      -        -     385     0%

    outer only inherits its growth. It took 50,053 steps on 128 cells:
    line  callee     calls  largest   steps  share
      11  square         1      128  49,665    99%
      10  scan           1      128     385     0%
       -  own steps      -        -       3     0%

    To mend: square.

    """)
}

test "a stopped program has totals from its finished calls" with scenarios {
  program = """
    routine main()
      call divide(2)
      call divide(1)
      call divide(0)
    end
    routine divide(d)
      call leaf()
      x = 10 / d
    end
    routine leaf()
      p = alloc 3
    end

    """
  stdout = """
    The program stopped after 26 steps. Only its finished calls are counted.

    routine  calls  own steps  total steps  share  sizes  largest  its cost  growth  verdict
    leaf         3         15           15    57%      1        0         5  -       too few sizes
    divide       2          6           16    61%      1        0         8  -       too few sizes
    main         0          -            -      -      -        -         -  -       no finished calls

    Nothing could be judged. Try five input sizes that keep doubling, from 4 cells or more.

    """
  stderr = "quadratic: p:8: division by zero\n"
  with_program(program, () => {
    expect run_command("p --no-plots --totals") == CommandResult { exit_code: 3, stdout, stderr }
  })
}

test "the totals are of a run with the same memory" with scenarios {
  with_program(
    "routine main()\nagain:\ncall grow()\ngoto again\nend\nroutine grow()\np = alloc 100\nend",
    () => {
      expect run_command("p --memory 350 --totals").stdout
        .contains("grow         3        306          306    97%")
    },
  )
}

test "a total of over 2^62 steps has an exact share" with scenarios {
  program = """
    routine main(n)
      call twice(n)
      call count(n)
    end
    routine twice(n)
      call count(n)
      call count(n)
    end
    routine count(n)
    next:
      i = i + 1
      if i < n goto next
    end

    """
  expect_report(program, "p 1000000000000000000 --totals", 0, """
    main returned 0 after 6,000,000,000,000,000,009 steps.

    routine  calls                  own steps                total steps  share  sizes  largest                   its cost  growth  verdict
    count        3  6,000,000,000,000,000,003  6,000,000,000,000,000,003    99%      1        0  2,000,000,000,000,000,001  -       too few sizes
    main         1                          3  6,000,000,000,000,000,009   100%      1        0  6,000,000,000,000,000,009  -       too few sizes
    twice        1                          3  4,000,000,000,000,000,005    66%      1        0  4,000,000,000,000,000,005  -       too few sizes

    Nothing could be judged. Try five input sizes that keep doubling, from 4 cells or more.

    """)
}

test "a recursion's share counts each step once, even near 2^63 or if it's stopped" with scenarios {
  program = """
    routine main(n)
      call down(9, n)
    end
    routine down(depth, n)
      if depth == 0 goto spin
      depth = depth - 1
      call down(depth, n)
    spin:
      i = i + 1
      if i < n goto spin
    end
    """
  with_program(program, () => {
    expect run_command("p 400000000000000000 --totals").stdout
      .contains("down        10  8,000,000,000,000,000,038  8,000,000,000,000,000,038    99%")

    // Three calls have finished, one inside another, and seven are still open.
    expect run_command("p 100 --max-steps 700 --totals").stdout
      .contains("down         3        610          610    87%")
  })
}
