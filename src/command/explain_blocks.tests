// Which call a block of --explain shows, and how it divides that call's steps.
import server/scenarios
import /src/main { expect_explanation, expect_report }
import ./programs { doubling, linear, scan_routine, scanning, square, tidy_routine }

test "a block shows the costliest call in the deciding fit's range, or the first that ties"
    with scenarios {
  driver = doubling(
    "call jumpy(p, n, n);call close(p, n, n)",
    before: "p = alloc 4096",
    after: "call jumpy(p, 2048, 20);call jumpy(p, 4096, 20);"
      + "call close(p, 130, 1);call close(p, 128, -128)",
  )
  program = driver + """
    routine jumpy(p, n, passes)
    next:
      call scan(p, n)
      i = i + 1
      if i < passes goto next
    end
    routine close(p, n, passes)
      if passes < 0 goto other
      passes = passes + 0
    next:
      call scan(p, n)
      i = i + 1
      if i < passes goto next
      return
    other:
      passes = 0 - passes
    more:
      call scan(p, n)
      i = i + 1
      if i < passes goto more
    end

    """
  expect_report(program + scan_routine, "p 128 --explain", 1, """
    main returned 0 after 555,937 steps.

    routine  calls  own steps  sizes  largest  its cost  growth  verdict
    close        7      1,152      6      130       397  n^1.95  STEEP
    jumpy        7        871      7    4,096   245,841  n^1.95  STEEP
    scan       665    549,791      8    4,096    12,289  n^1.00  fine
    main         1      4,123      1        0   555,937  -       too few sizes

    close (line 20) is steep: twice the input costs about 3.9 times as much.
    jumpy (line 14) is steep: twice the input costs about 3.9 times as much, up to 128 cells.

    close is a culprit. It took 49,667 steps on 128 cells:
    line  callee     calls  largest   steps  share
      24  scan         128      128  49,280    99%
       -  own steps      -        -     387     0%

    jumpy is a culprit. It took 49,665 steps on 128 cells:
    line  callee     calls  largest   steps  share
      16  scan         128      128  49,280    99%
       -  own steps      -        -     385     0%

    To mend: close, jumpy.

    """)
}

test "one easy call at the largest size isn't the one that a block shows" with scenarios {
  driver = doubling(
    "call tidy(list, n, n)",
    before: "list = alloc 400",
    after: "call tidy(list, easy, 0)",
    parameters: "top, easy",
  )
  expect_report(driver + tidy_routine + scan_routine, "p 256 320 --explain", 1, """
    main returned 0 after 267,522 steps.

    routine  calls  own steps  sizes  largest  its cost  growth  verdict
    tidy         7      2,037      7      320       964  n^1.95  STEEP
    scan       511    265,063      7      320       961  n^1.00  fine
    main         1        422      1        0   267,522  -       too few sizes

    tidy (line 10) is steep: twice the input costs about 3.9 times as much.

    tidy is a culprit. It took 198,660 steps on 256 cells:
    line  callee     calls  largest    steps  share
      14  scan         256      256  196,864    99%
       -  own steps      -        -    1,027     0%
      11  scan           1      256      769     0%

    To mend: tidy.

    """)
}

test "the costliest call is shown though the fit rests on a larger one" with scenarios {
  sizes = square([10, 20, 40, 70, 100])
  expect_explanation(
    scanning([("f", sizes + linear([91], 120)), ("g", sizes + linear([90], 120))]),
    "p",
    """
      f is a culprit. It took 33,121 steps on 91 cells:
      line  callee     calls  largest   steps  share
         -  own steps      -        -  33,121   100%

      g is a culprit. It took 32,761 steps on 90 cells:
      line  callee     calls  largest   steps  share
         -  own steps      -        -  32,761   100%

      To mend: f, g.
      """,
  )
}

test "a costlier call is shown if it's less than a tenth below the fit's bottom" with scenarios {
  sizes = square([100, 150, 200, 300, 400])
  expect_explanation(
    scanning([("near", sizes + linear([91], 2000)), ("far", sizes + linear([90], 2000))]),
    "p",
    """
      near is a culprit. It took 552,001 steps on 91 cells:
      line  callee     calls  largest    steps  share
         -  own steps      -        -  552,001   100%

      far is a culprit. It took 481,201 steps on 400 cells:
      line  callee     calls  largest    steps  share
         -  own steps      -        -  481,201   100%

      To mend: near, far.
      """,
  )
}

test "a call below the deciding fit's range isn't shown, however costly" with scenarios {
  driver =
    doubling("call tidy(list, n, n, 0)", before: "list = alloc 400;call tidy(list, 4, 4, 150000)")
  program = driver + """
    routine tidy(list, n, rounds, setup)
      call prepare(setup)
    next:
      call scan(list, n)
      i = i + 1
      if i < rounds goto next
    end
    routine prepare(work)
    next:
      i = i + 1
      if i < work goto next
    end

    """
  expect_report(program + scan_routine, "p 256 --explain", 1, """
    main returned 0 after 564,615 steps.

    routine  calls  own steps  sizes  largest  its cost  growth  verdict
    tidy         7      1,538      7      256   197,637  n^1.97  STEEP
    prepare      7    300,019      1        0   300,001  -       too few sizes
    scan       508    262,636      7      256       769  n^0.99  fine
    main         1        422      1        0   564,615  -       too few sizes

    tidy (line 10) is steep: twice the input costs about 3.9 times as much.
    prepare (line 17) couldn't be judged, but one of its calls took 53% of the run.

    tidy is a culprit. It took 197,637 steps on 256 cells:
    line  callee     calls  largest    steps  share
      13  scan         256      256  196,864    99%
       -  own steps      -        -      770     0%
      11  prepare        1        0        3     0%

    To mend: tidy.

    """)
}

test "recursion is folded into a block, whether it's direct or through another routine"
    with scenarios {
  program = doubling("p = alloc n;call peel(p, n);call value(p, n, 2)") + """
    routine peel(p, n)
      call scan(p, n)
      n = n - 1
      if n == 0 goto done
      call peel(p, n)
    done:
    end
    routine value(p, n, depth)
      if depth == 0 goto leaf
      depth = depth - 1
      call array(p, n, depth)
      return
    leaf:
      call scan(p, n)
    end
    routine array(p, n, depth)
    next:
      call scan(p, n)
      i = i + 1
      if i < n goto next
      call value(p, n, depth)
    end

    """
  expect_report(program + scan_routine, "p 128 --explain", 1, """
    main returned 0 after 168,618 steps.

    routine  calls  own steps  sizes  largest  its cost  growth  verdict
    array       10      1,508      5      128    99,724  n^1.93  STEEP
    peel       248      1,235    128      128    25,535  n^1.93  STEEP
    value       15         55      5      128    99,728  n^1.93  STEEP
    scan       749    165,545    128      128       385  n^0.99  fine
    main         1        275      1        0   168,618  -       too few sizes

    array (line 25) is steep: twice the input costs about 3.8 times as much.
    peel (line 10) is steep: twice the input costs about 3.8 times as much.
    value (line 17) is steep: twice the input costs about 3.8 times as much.

    array is a culprit. It took 99,724 steps on 128 cells:
    line  callee     calls  largest   steps  share
      27  scan         256      128  98,560    98%
       -  own steps      -        -     772     0%
      30  value          2      128     392     0%

    peel is a culprit. It took 25,535 steps on 128 cells:
    line  callee     calls  largest   steps  share
      11  scan         128      128  24,896    97%
       -  own steps      -        -     639     2%
      14  peel         127      127       0     0%

    value only inherits its growth. It took 99,728 steps on 128 cells:
    line  callee     calls  largest   steps  share
      20  array          2      128  99,332    99%
      23  scan           1      128     385     0%
       -  own steps      -        -      11     0%

    To mend: array, peel.

    """)
}

test "a share of nearly 2^63 steps is exact, and a line's number has no commas" with scenarios {
  routines = """
    routine slow(p, n)
      call scan(p, n)
      m = n * n
      m = m << 47
      call spin(m)
    end
    routine spin(m)
    next:
      i = i + 1
      if i != m goto next
    end

    """
  driver = doubling("call slow(p, n)", before: "p = alloc 128")
  expect_explanation(
    "\n".repeat(1000) + driver + routines + scan_routine,
    "p 128",
    """
      slow is a culprit. It took 4,611,686,018,427,388,295 steps on 128 cells:
      line  callee     calls  largest                      steps  share
      1013  spin           1        0  4,611,686,018,427,387,905    99%
      1010  scan           1      128                        385     0%
         -  own steps      -        -                          5     0%

      To mend: slow.
      """,
  )
}
