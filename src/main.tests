// These tests run the real main on a simulated machine.
import server/scenarios { CommandResult, run_command }
import ./command/programs { linear, mailing_list, scan_routine, scanning, square, square_routine }

// Runs a test's commands on a machine that has the program in the file p.
pub fn with_program(program: [u8], scene: fn()) {
  scenarios.run(main, autostart: false, () => {
    scenarios.write_file("p", program)
    scene()
  })
}

// Checks all that a command prints, but for the plots.
pub fn expect_report(program: Str, command: Str, exit_code: u8, stdout: Str) {
  with_program(program, () => {
    expect run_command("{command} --no-plots") == CommandResult { exit_code, stdout }
  })
}

test "--explain adds its part between the sentences and the plots, and changes nothing else"
    with scenarios {
  limit = each("", " --max-steps 200000")
  with_program(mailing_list.replace("next_list:", "next_list:\nprint n"), () => {
    brief = run_command("p 500 --no-plots{limit}").stdout
    usual = run_command("p 500{limit}")
    explained = run_command("p 500 --explain{limit}")
    expect usual.stderr.starts_with("8\n12\n")
    expect CommandResult { ..explained, stdout: usual.stdout } == usual

    plots = usual.stdout[brief.size..]
    expect explained.stdout.starts_with(brief)
    expect explained.stdout.ends_with("\nTo mend: dedupe.\n{plots}")
  })
}

test "--explain adds nothing if nothing is steep" with scenarios {
  command = each("p 8", "p 200 --threshold 2.5", "p 200 --memory 1")
  with_program(mailing_list, () => {
    expect run_command("{command} --explain") == run_command(command)
  })
}

test "callers only inherit a square, even through a routine that isn't steep" with scenarios {
  program = """
    routine main(top)
      n = 8
    again:
      p = alloc n
      call handle(p, n)
      n = n * 2
      if n <= top goto again
    end
    routine handle(p, n)
      call scan(p, n)
      call prepare(p, n)
      call scan(p, n)
      if n > 0 goto done
      call square(p, n)
    done:
    end
    routine prepare(p, n)
      call square(p, n)
      call copy_and_check(n)
    end
    routine copy_and_check(n)
      q = alloc n
      call square(q, n)
    end

    """
  stdout = """
    main returned 0 after 532,340 steps.

    routine         calls  own steps  sizes  largest  its cost  growth  verdict
    square             12      3,036      6      256   197,633  n^1.98  STEEP
    handle              6         30      6      256   397,071  n^1.95  STEEP
    prepare             6         18      6      256   395,528  n^1.97  STEEP
    scan            1,020    528,204      6      256       769  n^0.99  fine
    main                1        530      1        0   532,340  -       too few sizes
    copy_and_check      6        522      1        0   197,892  -       too few sizes

    square (line 25) is steep: twice the input costs about 3.9 times as much.
    handle (line 9) is steep: twice the input costs about 3.9 times as much.
    prepare (line 17) is steep: twice the input costs about 3.9 times as much.

    square is a culprit. It took 197,633 steps on 256 cells:
    line  callee     calls  largest    steps  share
      27  scan         256      256  196,864    99%
       -  own steps      -        -      769     0%

    handle only inherits its growth. It took 397,071 steps on 256 cells:
    line  callee     calls  largest    steps  share
      11  prepare        1      256  395,528    99%
      10  scan           1      256      769     0%
      12  scan           1      256      769     0%
       -  own steps      -        -        5     0%

    prepare only inherits its growth. It took 395,528 steps on 256 cells:
    line  callee          calls  largest    steps  share
      19  copy_and_check      1        0  197,892    50%
      18  square              1      256  197,633    49%
       -  own steps           -        -        3     0%

    To mend: square.

    """
  with_program(program + square_routine + scan_routine, () => {
    expect run_command("p 256 --no-plots --explain") == CommandResult { exit_code: 1, stdout }
  })
}

test "a caller of a square is a culprit too if it would be steep without that" with scenarios {
  program = """
    routine main(top)
      n = 4
    again:
      p = alloc n
      call cube(p, n)
      call both(p, n)
      call small_squares(p, n)
      call thrice(p, n)
      n = n * 2
      if n <= top goto again
    end
    routine cube(p, n)
    next:
      call square(p, n)
      i = i + 1
      if i < n goto next
    end
    routine both(p, n)
      call square(p, n)
      m = n * n
    spin:
      i = i + 1
      if i < m goto spin
    end
    routine small_squares(p, n)
      call scan(p, n)
      m = n * n
    next:
      call square(p, 2)
      i = i + 1
      if i < m goto next
    end
    routine thrice(p, n)
    next:
      call square(p, n)
      i = i + 1
      if i < 3 goto next
    end

    """
  stdout = """
    main returned 0 after 1,131,027 steps.

    routine         calls  own steps  sizes  largest   its cost  growth  verdict
    square          5,600     56,192      6       64     12,545  n^1.91  STEEP
    small_squares       5     16,383      5       64     98,500  n^1.99  STEEP
    both                5     10,927      5       64     20,740  n^1.93  STEEP
    cube                5        377      5       64    803,073  n^2.89  STEEP
    thrice              5         50      5       64     37,645  n^1.89  STEEP
    scan           16,869  1,046,937      6       64        193  n^0.98  fine
    main                1        161      1        0  1,131,027  -       too few sizes

    square (line 39) is steep: twice the input costs about 3.8 times as much.
    small_squares (line 25) is steep: twice the input costs about 4.0 times as much.
    both (line 18) is steep: twice the input costs about 3.8 times as much.
    cube (line 12) is steep: twice the input costs about 7.4 times as much.
    thrice (line 33) is steep: twice the input costs about 3.7 times as much.

    square is a culprit. It took 12,545 steps on 64 cells:
    line  callee     calls  largest   steps  share
      41  scan          64       64  12,352    98%
       -  own steps      -        -     193     1%

    small_squares is a culprit. It took 98,500 steps on 64 cells:
    line  callee     calls  largest   steps  share
      29  square     4,096        2  86,016    87%
       -  own steps      -        -  12,291    12%
      26  scan           1       64     193     0%

    both is a culprit. It took 20,740 steps on 64 cells:
    line  callee     calls  largest   steps  share
      19  square         1       64  12,545    60%
       -  own steps      -        -   8,195    39%

    cube is a culprit. It took 803,073 steps on 64 cells:
    line  callee     calls  largest    steps  share
      14  square        64       64  802,880    99%
       -  own steps      -        -      193     0%

    thrice only inherits its growth. It took 37,645 steps on 64 cells:
    line  callee     calls  largest   steps  share
      35  square         3       64  37,635    99%
       -  own steps      -        -      10     0%

    To mend: square, small_squares, both, cube.

    """
  with_program(program + square_routine + scan_routine, () => {
    expect run_command("p 64 --no-plots --explain") == CommandResult { exit_code: 1, stdout }
  })
}

test "recursion is folded into a block, whether it's direct or through another routine"
    with scenarios {
  program = """
    routine main(top)
      n = 8
    again:
      p = alloc n
      call peel(p, n)
      call value(p, n, 2)
      n = n * 2
      if n <= top goto again
    end
    routine peel(p, n)
      call scan(p, n)
      n = n - 1
      if n == 0 goto done
      call peel(p, n)
    done:
    end
    routine value(p, n, depth)
      if depth == 0 goto leaf
      depth = depth - 1
      call array(p, n, depth)
      return
    leaf:
      call scan(p, n)
    end
    routine array(p, n, depth)
    next:
      call scan(p, n)
      i = i + 1
      if i < n goto next
      call value(p, n, depth)
    end

    """
  stdout = """
    main returned 0 after 168,618 steps.

    routine  calls  own steps  sizes  largest  its cost  growth  verdict
    array       10      1,508      5      128    99,724  n^1.93  STEEP
    peel       248      1,235    128      128    25,535  n^1.93  STEEP
    value       15         55      5      128    99,728  n^1.93  STEEP
    scan       749    165,545    128      128       385  n^0.99  fine
    main         1        275      1        0   168,618  -       too few sizes

    array (line 25) is steep: twice the input costs about 3.8 times as much.
    peel (line 10) is steep: twice the input costs about 3.8 times as much.
    value (line 17) is steep: twice the input costs about 3.8 times as much.

    array is a culprit. It took 99,724 steps on 128 cells:
    line  callee     calls  largest   steps  share
      27  scan         256      128  98,560    98%
       -  own steps      -        -     772     0%
      30  value          2      128     392     0%

    peel is a culprit. It took 25,535 steps on 128 cells:
    line  callee     calls  largest   steps  share
      11  scan         128      128  24,896    97%
       -  own steps      -        -     639     2%
      14  peel         127      127       0     0%

    value only inherits its growth. It took 99,728 steps on 128 cells:
    line  callee     calls  largest   steps  share
      20  array          2      128  99,332    99%
      23  scan           1      128     385     0%
       -  own steps      -        -      11     0%

    To mend: array, peel.

    """
  with_program(program + scan_routine, () => {
    expect run_command("p 128 --no-plots --explain") == CommandResult { exit_code: 1, stdout }
  })
}

test "a block shows the costliest call in the deciding fit's range, or the first that ties"
    with scenarios {
  program = """
    routine main()
      p = alloc 4096
      n = 8
    again:
      call jumpy(p, n, n)
      call close(p, n, n)
      n = n * 2
      if n <= 128 goto again
      call jumpy(p, 2048, 20)
      call jumpy(p, 4096, 20)
      call close(p, 130, 1)
      call close(p, 128, -128)
    end
    routine jumpy(p, n, passes)
    next:
      call scan(p, n)
      i = i + 1
      if i < passes goto next
    end
    routine close(p, n, passes)
      if passes < 0 goto other
      passes = passes + 0
    next:
      call scan(p, n)
      i = i + 1
      if i < passes goto next
      return
    other:
      passes = 0 - passes
    more:
      call scan(p, n)
      i = i + 1
      if i < passes goto more
    end

    """
  stdout = """
    main returned 0 after 555,937 steps.

    routine  calls  own steps  sizes  largest  its cost  growth  verdict
    close        7      1,152      6      130       397  n^1.95  STEEP
    jumpy        7        871      7    4,096   245,841  n^1.95  STEEP
    scan       665    549,791      8    4,096    12,289  n^1.00  fine
    main         1      4,123      1        0   555,937  -       too few sizes

    close (line 20) is steep: twice the input costs about 3.9 times as much.
    jumpy (line 14) is steep: twice the input costs about 3.9 times as much, up to 128 cells.

    close is a culprit. It took 49,667 steps on 128 cells:
    line  callee     calls  largest   steps  share
      24  scan         128      128  49,280    99%
       -  own steps      -        -     387     0%

    jumpy is a culprit. It took 49,665 steps on 128 cells:
    line  callee     calls  largest   steps  share
      16  scan         128      128  49,280    99%
       -  own steps      -        -     385     0%

    To mend: close, jumpy.

    """
  with_program(program + scan_routine, () => {
    expect run_command("p --no-plots --explain") == CommandResult { exit_code: 1, stdout }
  })
}

test "a stopped program is explained from its finished calls" with scenarios {
  program = """
    routine main(top)
      n = 8
    again:
      p = alloc n
      call outer(p, n)
      n = n * 2
      if n <= top goto again
    end
    routine outer(p, n)
      call square(p, n)
      call square(p, n)
    end

    """
  stdout = """
    The program stopped after 400,000 steps. Only its finished calls are counted.

    routine  calls  own steps  sizes  largest  its cost  growth  verdict
    square      11      2,267      6      256   197,633  n^1.98  STEEP
    outer        5         15      5      128    99,333  n^1.95  STEEP
    scan       841    396,745      6      256       769  n^0.99  fine
    main         0          -      -        -         -  -       no finished calls

    square (line 13) is steep: twice the input costs about 3.9 times as much.
    outer (line 9) is steep: twice the input costs about 3.9 times as much.

    square is a culprit. It took 197,633 steps on 256 cells:
    line  callee     calls  largest    steps  share
      15  scan         256      256  196,864    99%
       -  own steps      -        -      769     0%

    outer only inherits its growth. It took 99,333 steps on 128 cells:
    line  callee     calls  largest   steps  share
      10  square         1      128  49,665    49%
      11  square         1      128  49,665    49%
       -  own steps      -        -       3     0%

    To mend: square.

    """
  with_program(program + square_routine + scan_routine, () => {
    expect run_command("p 1024 --no-plots --max-steps 400000 --explain") == CommandResult {
      exit_code: 3,
      stdout,
      stderr: "quadratic: p:23: the step limit was reached (see --max-steps)\n",
    }
  })
}

test "the threshold decides which routines are taken as linear" with scenarios {
  program = """
    routine main(top)
      n = 4
    again:
      p = alloc n
      call outer(p, n)
      n = n * 2
      if n <= top goto again
    end
    routine outer(p, n)
      call cube(p, n)
    end
    routine cube(p, n)
    next:
      call square(p, n)
      i = i + 1
      if i < n goto next
    end

    """
  stdout = """
    main returned 0 after 921,233 steps.

    routine  calls  own steps  sizes  largest  its cost  growth  verdict
    cube         5        377      5       64   803,073  n^2.89  STEEP
    outer        5         10      5       64   803,075  n^2.89  STEEP
    scan     5,456    904,208      5       64       193  n^0.98  fine
    square     124     16,492      5       64    12,545  n^1.91  fine
    main         1        146      1        0   921,233  -       too few sizes

    cube (line 12) is steep: twice the input costs about 7.4 times as much.
    outer (line 9) is steep: twice the input costs about 7.4 times as much.

    cube is a culprit. It took 803,073 steps on 64 cells:
    line  callee     calls  largest    steps  share
      14  square        64       64  802,880    99%
       -  own steps      -        -      193     0%

    outer only inherits its growth. It took 803,075 steps on 64 cells:
    line  callee     calls  largest    steps  share
      10  cube           1       64  803,073    99%
       -  own steps      -        -        2     0%

    To mend: cube.

    """
  with_program(program + square_routine + scan_routine, () => {
    expect run_command("p 64 --no-plots --threshold 2.5 --explain")
      == CommandResult { exit_code: 1, stdout }
  })
}

test "a linear program has nothing to explain" with scenarios {
  program = """
    routine main(top)
      n = 8
    again:
      p = alloc n
      call scan(p, n)
      n = n * 2
      if n <= top goto again
    end

    """
  stdout = """
    main returned 0 after 1,019 steps.

    routine  calls  own steps  sizes  largest  its cost  growth  verdict
    scan         5        749      5      128       385  n^0.99  fine
    main         1        270      1        0     1,019  -       too few sizes

    Nothing is steep in the 1 routine that could be judged.

    """
  with_program(program + scan_routine, () => {
    expect run_command("p 128 --no-plots --explain") == CommandResult { exit_code: 0, stdout }
  })
}

// Checks what --explain adds to the report of a program that has something steep.
fn expect_explanation(program: Str, text: Str) {
  with_program(program, () => {
    usual = run_command("p --no-plots")
    expect usual.exit_code == 1
    expect run_command("p --no-plots --explain")
      == CommandResult { ..usual, stdout: "{usual.stdout}\n{text}\n" }
  })
}

// Writes a main that runs a statement with p and n, for five sizes.
fn doubling(statement: Str) -> Text {
  "routine main()\np = alloc 128\nn = 8\nagain:\n{statement}\nn = n * 2\nif n <= 128 goto again\nend\n"
}

test "if each steep routine only inherits from another, they're all culprits" with scenarios {
  // Each is steep through n calls of the other, which read nothing and take about n steps.
  routines = [("a", "b"), ("b", "a")].map(((name, other)) => """
    routine {name}(p, n)
      if p == 0 goto spin
      call scan(p, n)
    next:
      call {other}(0, n)
      i = i + 1
      if i < n goto next
      return
    spin:
      n = n - 1
      if n > 0 goto spin
    end

    """)
  expect_explanation(doubling("call b(p, n)\ncall a(p, n)") + routines.join("") + scan_routine, """
    a is a culprit. It took 33,796 steps on 128 cells:
    line  callee     calls  largest   steps  share
      14  b            128        0  33,024    97%
       -  own steps      -        -     387     1%
      12  scan           1      128     385     1%

    b is a culprit. It took 33,796 steps on 128 cells:
    line  callee     calls  largest   steps  share
      26  a            128        0  33,024    97%
       -  own steps      -        -     387     1%
      24  scan           1      128     385     1%

    To mend: a, b.
    """)
}

test "a costlier call is shown whether or not it's near the fit's top" with scenarios {
  sizes = square([10, 20, 40, 70, 100])
  expect_explanation(
    scanning([("near", sizes + linear([91], 120)), ("far", sizes + linear([90], 120))]),
    """
      near is a culprit. It took 33,121 steps on 91 cells:
      line  callee     calls  largest   steps  share
         -  own steps      -        -  33,121   100%

      far is a culprit. It took 32,761 steps on 90 cells:
      line  callee     calls  largest   steps  share
         -  own steps      -        -  32,761   100%

      To mend: near, far.
      """,
  )
}

test "a costlier call is shown if it's less than a tenth below the fit's bottom" with scenarios {
  sizes = square([100, 150, 200, 300, 400])
  expect_explanation(
    scanning([("near", sizes + linear([91], 2000)), ("far", sizes + linear([90], 2000))]),
    """
      near is a culprit. It took 552,001 steps on 91 cells:
      line  callee     calls  largest    steps  share
         -  own steps      -        -  552,001   100%

      far is a culprit. It took 481,201 steps on 400 cells:
      line  callee     calls  largest    steps  share
         -  own steps      -        -  481,201   100%

      To mend: near, far.
      """,
  )
}

test "one easy call at the largest size isn't the one that a block shows" with scenarios {
  program = """
    routine main(top, easy)
      list = alloc 400
      n = 8
    again:
      call tidy(list, n, n)
      n = n * 2
      if n <= top goto again
      call tidy(list, easy, 0)
    end
    routine tidy(list, n, rounds)
      call scan(list, n)
    next:
      if i >= rounds goto done
      call scan(list, n)
      i = i + 1
      goto next
    done:
    end
    routine scan(list, n)
    next:
      x = [list + i]
      i = i + 1
      if i < n goto next
    end
    """
  stdout = """
    main returned 0 after 267,522 steps.

    routine  calls  own steps  sizes  largest  its cost  growth  verdict
    tidy         7      2,037      7      320       964  n^1.95  STEEP
    scan       511    265,063      7      320       961  n^1.00  fine
    main         1        422      1        0   267,522  -       too few sizes

    tidy (line 10) is steep: twice the input costs about 3.9 times as much.

    tidy is a culprit. It took 198,660 steps on 256 cells:
    line  callee     calls  largest    steps  share
      14  scan         256      256  196,864    99%
       -  own steps      -        -    1,027     0%
      11  scan           1      256      769     0%

    To mend: tidy.

    """
  with_program(program, () => {
    expect run_command("p 256 320 --no-plots --explain") == CommandResult { exit_code: 1, stdout }
  })
}

test "a call below the deciding fit's range isn't shown, however costly" with scenarios {
  program = """
    routine main()
      list = alloc 400
      call tidy(list, 4, 4, 150000)
      n = 8
    again:
      call tidy(list, n, n, 0)
      n = n * 2
      if n <= 256 goto again
    end
    routine tidy(list, n, rounds, setup)
      call prepare(setup)
    next:
      call scan(list, n)
      i = i + 1
      if i < rounds goto next
    end
    routine prepare(work)
    next:
      i = i + 1
      if i < work goto next
    end
    routine scan(list, n)
    next:
      x = [list + i]
      i = i + 1
      if i < n goto next
    end
    """
  stdout = """
    main returned 0 after 564,615 steps.

    routine  calls  own steps  sizes  largest  its cost  growth  verdict
    tidy         7      1,538      7      256   197,637  n^1.97  STEEP
    prepare      7    300,019      1        0   300,001  -       too few sizes
    scan       508    262,636      7      256       769  n^0.99  fine
    main         1        422      1        0   564,615  -       too few sizes

    tidy (line 10) is steep: twice the input costs about 3.9 times as much.
    prepare (line 17) couldn't be judged, but one of its calls took 53% of the run.

    tidy is a culprit. It took 197,637 steps on 256 cells:
    line  callee     calls  largest    steps  share
      13  scan         256      256  196,864    99%
       -  own steps      -        -      770     0%
      11  prepare        1        0        3     0%

    To mend: tidy.

    """
  with_program(program, () => {
    expect run_command("p --no-plots --explain") == CommandResult { exit_code: 1, stdout }
  })
}

test "a share of nearly 2^63 steps is exact, and a line's number has no commas" with scenarios {
  routines = """
    routine slow(p, n)
      call scan(p, n)
      m = n * n
      m = m << 47
      call spin(m)
    end
    routine spin(m)
    next:
      i = i + 1
      if i != m goto next
    end

    """
  expect_explanation("\n".repeat(1000) + doubling("call slow(p, n)") + routines + scan_routine, """
    slow is a culprit. It took 4,611,686,018,427,388,295 steps on 128 cells:
    line  callee     calls  largest                      steps  share
    1013  spin           1        0  4,611,686,018,427,387,905    99%
    1010  scan           1      128                        385     0%
       -  own steps      -        -                          5     0%

    To mend: slow.
    """)
}

test "a main that calls itself can be a culprit" with scenarios {
  program = """
    routine main()
      p = alloc 0
      if p > 1 goto inner
      p = alloc 129
      n = 8
    again:
      [129] = n
      call main()
      n = n * 2
      if n <= 128 goto again
      return
    inner:
      n = [129]
    next:
      call scan(1, n)
      i = i + 1
      if i < n goto next
    end

    """
  expect_explanation(program + scan_routine, """
    main is a culprit. It took 49,668 steps on 129 cells:
    line  callee     calls  largest   steps  share
      15  scan         128      128  49,280    99%
       -  own steps      -        -     388     0%

    To mend: main.
    """)
}
