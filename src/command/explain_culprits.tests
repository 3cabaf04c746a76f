// When --explain adds to the report, and which routines it says to mend.
import server/scenarios { CommandResult, run_command }
import /src/main { expect_explanation, expect_report, with_program }
import /src/snippet
import ./programs { doubling, mailing_list, scan_routine, square_routine }

test "--explain adds its part between the sentences and the plots, and changes nothing else"
    with scenarios {
  limit = each("", " --max-steps 200000")
  with_program(mailing_list.replace("next_list:", "next_list:\nprint n"), () => {
    brief = run_command("p 500 --no-plots{limit}").stdout
    usual = run_command("p 500{limit}")
    explained = run_command("p 500 --explain{limit}")
    expect usual.stderr.starts_with("8\n12\n")
    expect CommandResult { ..explained, stdout: usual.stdout } == usual

    plots = usual.stdout[brief.size..]
    expect explained.stdout.starts_with(brief)
    expect explained.stdout.ends_with("\nTo mend: dedupe.\n{plots}")
  })
}

test "--explain adds nothing if nothing is steep" with scenarios {
  command = each("p 8", "p 200 --threshold 2.5", "p 200 --memory 1")
  with_program(mailing_list, () => {
    expect run_command("{command} --explain") == run_command(command)
  })
}

test "a linear program has nothing to explain" with scenarios {
  program = doubling("p = alloc n;call scan(p, n)")
  expect_report(program + scan_routine, "p 128 --explain", 0, """
    main returned 0 after 1,019 steps.

    routine  calls  own steps  sizes  largest  its cost  growth  verdict
    scan         5        749      5      128       385  n^0.99  fine
    main         1        270      1        0     1,019  -       too few sizes

    Nothing is steep in the 1 routine that could be judged.

    """)
}

test "callers only inherit a square, even through a routine that isn't steep" with scenarios {
  program = doubling("p = alloc n;call handle(p, n)") + """
    routine handle(p, n)
      call scan(p, n)
      call prepare(p, n)
      call scan(p, n)
      if n > 0 goto done
      call square(p, n)
    done:
    end
    routine prepare(p, n)
      call square(p, n)
      call copy_and_check(n)
    end
    routine copy_and_check(n)
      q = alloc n
      call square(q, n)
    end

    """
  expect_report(program + square_routine + scan_routine, "p 256 --explain", 1, """
    main returned 0 after 532,340 steps.

    routine         calls  own steps  sizes  largest  its cost  growth  verdict
    square             12      3,036      6      256   197,633  n^1.98  STEEP
    handle              6         30      6      256   397,071  n^1.95  STEEP
    prepare             6         18      6      256   395,528  n^1.97  STEEP
    scan            1,020    528,204      6      256       769  n^0.99  fine
    main                1        530      1        0   532,340  -       too few sizes
    copy_and_check      6        522      1        0   197,892  -       too few sizes

    square (line 25) is steep: twice the input costs about 3.9 times as much.
    handle (line 9) is steep: twice the input costs about 3.9 times as much.
    prepare (line 17) is steep: twice the input costs about 3.9 times as much.

    square is a culprit. It took 197,633 steps on 256 cells:
    line  callee     calls  largest    steps  share
      27  scan         256      256  196,864    99%
       -  own steps      -        -      769     0%

    handle only inherits its growth. It took 397,071 steps on 256 cells:
    line  callee     calls  largest    steps  share
      11  prepare        1      256  395,528    99%
      10  scan           1      256      769     0%
      12  scan           1      256      769     0%
       -  own steps      -        -        5     0%

    prepare only inherits its growth. It took 395,528 steps on 256 cells:
    line  callee          calls  largest    steps  share
      19  copy_and_check      1        0  197,892    50%
      18  square              1      256  197,633    49%
       -  own steps           -        -        3     0%

    To mend: square.

    """)
}

test "a caller of a square is a culprit too if it would be steep without that" with scenarios {
  driver = doubling(
    "p = alloc n;call cube(p, n);call both(p, n);call small_squares(p, n);call thrice(p, n)",
    from: 4,
  )
  program = driver + """
    routine cube(p, n)
    next:
      call square(p, n)
      i = i + 1
      if i < n goto next
    end
    routine both(p, n)
      call square(p, n)
      m = n * n
    spin:
      i = i + 1
      if i < m goto spin
    end
    routine small_squares(p, n)
      call scan(p, n)
      m = n * n
    next:
      call square(p, 2)
      i = i + 1
      if i < m goto next
    end
    routine thrice(p, n)
    next:
      call square(p, n)
      i = i + 1
      if i < 3 goto next
    end

    """
  expect_report(program + square_routine + scan_routine, "p 64 --explain", 1, """
    main returned 0 after 1,131,027 steps.

    routine         calls  own steps  sizes  largest   its cost  growth  verdict
    square          5,600     56,192      6       64     12,545  n^1.91  STEEP
    small_squares       5     16,383      5       64     98,500  n^1.99  STEEP
    both                5     10,927      5       64     20,740  n^1.93  STEEP
    cube                5        377      5       64    803,073  n^2.89  STEEP
    thrice              5         50      5       64     37,645  n^1.89  STEEP
    scan           16,869  1,046,937      6       64        193  n^0.98  fine
    main                1        161      1        0  1,131,027  -       too few sizes

    square (line 39) is steep: twice the input costs about 3.8 times as much.
    small_squares (line 25) is steep: twice the input costs about 4.0 times as much.
    both (line 18) is steep: twice the input costs about 3.8 times as much.
    cube (line 12) is steep: twice the input costs about 7.4 times as much.
    thrice (line 33) is steep: twice the input costs about 3.7 times as much.

    square is a culprit. It took 12,545 steps on 64 cells:
    line  callee     calls  largest   steps  share
      41  scan          64       64  12,352    98%
       -  own steps      -        -     193     1%

    small_squares is a culprit. It took 98,500 steps on 64 cells:
    line  callee     calls  largest   steps  share
      29  square     4,096        2  86,016    87%
       -  own steps      -        -  12,291    12%
      26  scan           1       64     193     0%

    both is a culprit. It took 20,740 steps on 64 cells:
    line  callee     calls  largest   steps  share
      19  square         1       64  12,545    60%
       -  own steps      -        -   8,195    39%

    cube is a culprit. It took 803,073 steps on 64 cells:
    line  callee     calls  largest    steps  share
      14  square        64       64  802,880    99%
       -  own steps      -        -      193     0%

    thrice only inherits its growth. It took 37,645 steps on 64 cells:
    line  callee     calls  largest   steps  share
      35  square         3       64  37,635    99%
       -  own steps      -        -      10     0%

    To mend: square, small_squares, both, cube.

    """)
}

test "the threshold decides which routines are taken as linear" with scenarios {
  program = doubling("p = alloc n;call outer(p, n)", from: 4) + """
    routine outer(p, n)
      call cube(p, n)
    end
    routine cube(p, n)
    next:
      call square(p, n)
      i = i + 1
      if i < n goto next
    end

    """
  expect_report(program + square_routine + scan_routine, "p 64 --threshold 2.5 --explain", 1, """
    main returned 0 after 921,233 steps.

    routine  calls  own steps  sizes  largest  its cost  growth  verdict
    cube         5        377      5       64   803,073  n^2.89  STEEP
    outer        5         10      5       64   803,075  n^2.89  STEEP
    scan     5,456    904,208      5       64       193  n^0.98  fine
    square     124     16,492      5       64    12,545  n^1.91  fine
    main         1        146      1        0   921,233  -       too few sizes

    cube (line 12) is steep: twice the input costs about 7.4 times as much.
    outer (line 9) is steep: twice the input costs about 7.4 times as much.

    cube is a culprit. It took 803,073 steps on 64 cells:
    line  callee     calls  largest    steps  share
      14  square        64       64  802,880    99%
       -  own steps      -        -      193     0%

    outer only inherits its growth. It took 803,075 steps on 64 cells:
    line  callee     calls  largest    steps  share
      10  cube           1       64  803,073    99%
       -  own steps      -        -        2     0%

    To mend: cube.

    """)
}

test "if each steep routine only inherits from another, they're all culprits" with scenarios {
  // Each is steep through n calls of the other, which read nothing and take about n steps.
  routines = [("a", "b"), ("b", "a")].map(((name, other)) => """
    routine {name}(p, n)
      if p == 0 goto spin
      call scan(p, n)
    next:
      call {other}(0, n)
      i = i + 1
      if i < n goto next
      return
    spin:
      n = n - 1
      if n > 0 goto spin
    end

    """)
  driver = doubling("call b(p, n);call a(p, n)", before: "p = alloc 128")
  expect_explanation(
    driver + routines.join("") + scan_routine,
    "p 128",
    """
      a is a culprit. It took 33,796 steps on 128 cells:
      line  callee     calls  largest   steps  share
        14  b            128        0  33,024    97%
         -  own steps      -        -     387     1%
        12  scan           1      128     385     1%

      b is a culprit. It took 33,796 steps on 128 cells:
      line  callee     calls  largest   steps  share
        26  a            128        0  33,024    97%
         -  own steps      -        -     387     1%
        24  scan           1      128     385     1%

      To mend: a, b.
      """,
  )
}

// Writes a main whose first call makes five more, each of which runs a snippet with a larger n.
fn main_calling_itself(inner: Str) -> Text {
  snippet.expand(
    "routine main();p = alloc 0;if p > 1 goto inner;p = alloc 129;"
      + "n = 8;again:;[129] = n;call main();n = n * 2;if n <= 128 goto again;return;"
      + "inner:;n = [129];{inner};end;"
  )
}

test "a main that calls itself can be a culprit" with scenarios {
  program = main_calling_itself("next:;call scan(1, n);i = i + 1;if i < n goto next")
  expect_explanation(
    program + scan_routine,
    "p",
    """
      main is a culprit. It took 49,668 steps on 129 cells:
      line  callee     calls  largest   steps  share
        15  scan         128      128  49,280    99%
         -  own steps      -        -     388     0%

      To mend: main.
      """,
  )
}

test "a main that calls itself can inherit, and its total counts the run once" with scenarios {
  program = main_calling_itself("call square(1, n)") + square_routine + scan_routine
  expect_report(program, "p --explain --totals", 1, """
    main returned 0 after 66,648 steps.

    routine  calls  own steps  total steps  share  sizes  largest  its cost  growth  verdict
    square       5        749       66,469    99%      5      128    49,665  n^1.95  STEEP
    main         6        179       66,648   100%      6      129    49,670  n^2.02  STEEP
    scan       248     65,720       65,720    98%      5      128       385  n^0.99  fine

    square (line 16) is steep: twice the input costs about 3.9 times as much.
    main (line 1) is steep: twice the input costs about 4.1 times as much.

    square is a culprit. It took 49,665 steps on 128 cells:
    line  callee     calls  largest   steps  share
      18  scan         128      128  49,280    99%
       -  own steps      -        -     385     0%

    main only inherits its growth. It took 49,670 steps on 129 cells:
    line  callee     calls  largest   steps  share
      14  square         1      128  49,665    99%
       -  own steps      -        -       5     0%

    To mend: square.

    """)
}

test "a stopped program is explained from its finished calls" with scenarios {
  program = doubling("p = alloc n;call outer(p, n)") + """
    routine outer(p, n)
      call square(p, n)
      call square(p, n)
    end

    """
  stdout = """
    The program stopped after 400,000 steps. Only its finished calls are counted.

    routine  calls  own steps  sizes  largest  its cost  growth  verdict
    square      11      2,267      6      256   197,633  n^1.98  STEEP
    outer        5         15      5      128    99,333  n^1.95  STEEP
    scan       841    396,745      6      256       769  n^0.99  fine
    main         0          -      -        -         -  -       no finished calls

    square (line 13) is steep: twice the input costs about 3.9 times as much.
    outer (line 9) is steep: twice the input costs about 3.9 times as much.

    square is a culprit. It took 197,633 steps on 256 cells:
    line  callee     calls  largest    steps  share
      15  scan         256      256  196,864    99%
       -  own steps      -        -      769     0%

    outer only inherits its growth. It took 99,333 steps on 128 cells:
    line  callee     calls  largest   steps  share
      10  square         1      128  49,665    49%
      11  square         1      128  49,665    49%
       -  own steps      -        -       3     0%

    To mend: square.

    """
  with_program(program + square_routine + scan_routine, () => {
    expect run_command("p 1024 --no-plots --max-steps 400000 --explain") == CommandResult {
      exit_code: 3,
      stdout,
      stderr: "quadratic: p:23: the step limit was reached (see --max-steps)\n",
    }
  })
}
