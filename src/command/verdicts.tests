// Which routines are judged, and which are flagged.
import server/scenarios { run_command }
import /src/main { expect_report, with_program }
import ./programs { Scan, doubling, linear, mailing_list, scanning, shuffled_routine, square }

test "a higher threshold lets the square pass" with scenarios {
  with_program(mailing_list, () => {
    result = run_command("p 200 --threshold 2.5")
    expect result.exit_code == 0 and not result.stdout.contains("STEEP")
    expect result.stdout.contains("Nothing is steep in the 3 routines that could be judged.")
  })
}

test "a run with one short list gets no verdict" with scenarios {
  with_program(mailing_list, () => {
    result = run_command("p 8")
    expect result.exit_code == 0 and not result.stdout.contains("n^")
    expect result.stdout.contains("Nothing could be judged.")
  })
}

test "five sizes that double from 4 are enough, and a jump doesn't flag a linear routine"
    with scenarios {
  program = scanning([
    ("square", square([4, 8, 16, 32, 64])),
    ("linear", linear([10, 200, 4000, 20_000, 100_000], 1)),
  ])
  expect_report(program, "p", 1, """
    main returned 0 after 489,407 steps.

    routine  calls  own steps  sizes  largest  its cost  growth  verdict
    square       5     16,745      5       64    12,481  n^1.93  STEEP
    linear       5    372,650      5  100,000   300,004  n^1.00  fine
    main         1    100,012      1        0   489,407  -       too few sizes

    square (line 14) is steep: twice the input costs about 3.8 times as much.

    """)
}

test "one far size isn't taken for a spread" with scenarios {
  program = scanning([
    ("uneven", linear([10, 700], 4) + linear([800], 5) + linear([900], 6) + linear([1000], 7)),
  ])
  expect_report(program, "p", 0, """
    main returned 0 after 58,810 steps.

    routine  calls  own steps  sizes  largest  its cost  growth  verdict
    uneven       5     57,803      5    1,000    21,022  -       too few sizes
    main         1      1,007      1        0    58,810  -       too few sizes

    Nothing could be judged. Try five input sizes that keep doubling, from 4 cells or more.

    """)
}

test "five sizes have to span 2 without the smallest, and without the largest" with scenarios {
  program = scanning([
    ("top_spans_2", square([100, 200, 250, 300, 400])),
    ("top_too_close", square([100, 201, 250, 300, 400])),
    ("bottom_spans_2", square([100, 120, 150, 200, 400])),
    ("bottom_too_close", square([100, 120, 150, 199, 400])),
  ])
  expect_report(program, "p", 1, """
    main returned 0 after 3,670,168 steps.

    routine           calls  own steps  sizes  largest   its cost  growth  verdict
    top_spans_2           5  1,091,255      5      400    481,201  n^2.00  STEEP
    bottom_spans_2        5    743,615      5      400    481,201  n^1.99  STEEP
    top_too_close         5  1,092,461      5      400    481,201  -       too few sizes
    bottom_too_close      5    742,415      5      400    481,201  -       too few sizes
    main                  1        422      1        0  3,670,168  -       too few sizes

    top_spans_2 (line 24) is steep: twice the input costs about 4.0 times as much.
    bottom_spans_2 (line 44) is steep: twice the input costs about 4.0 times as much.

    """)
}

test "a fit needs two sizes of 32, unless it's far steeper than a square" with scenarios {
  program = scanning([
    ("two_of_32", square([8, 12, 16, 32, 64])),
    ("one_of_32", square([8, 12, 16, 31, 64])),
    ("exponential", [4, 6, 8, 12, 16].map(size => Scan { size, rounds: 1 << size })),
  ])
  expect_report(program, "p", 1, """
    main returned 0 after 3,544,776 steps.

    routine      calls  own steps  sizes  largest   its cost  growth  verdict
    exponential      5  3,510,581      5       16  3,342,337  n^6.89  STEEP
    two_of_32        5     17,153      5       64     12,481  n^1.95  STEEP
    one_of_32        5     16,961      5       64     12,481  -       too few sizes
    main             1         81      1        0  3,544,776  -       too few sizes

    exponential (line 39) is steep: twice the input costs about 118.6 times as much.
    two_of_32 (line 19) is steep: twice the input costs about 3.9 times as much.

    """)
}

test "a heap sort isn't judged on tiny lists" with scenarios {
  sorting = """
    routine main()
      n = 4
    again:
      seed = n + 2
      p = call shuffled(n, seed)
      call heap_sort(p, n)
      n = n + 1
      if n <= 16 goto again
    end
    routine heap_sort(p, n)
      i = n / 2
    build:
      i = i - 1
      call sift(p, i, n)
      if i > 0 goto build
    next:
      n = n - 1
      x = [p]
      y = [p + n]
      [p] = y
      [p + n] = x
      call sift(p, 0, n)
      if n > 1 goto next
    end
    routine sift(p, i, n)
      x = [p + i]
    down:
      c = i * 2
      c = c + 1
      if c >= n goto done
      y = [p + c]
      d = c + 1
      if d >= n goto chosen
      z = [p + d]
      if z <= y goto chosen
      c = d
      y = z
    chosen:
      if x >= y goto done
      [p + i] = y
      [p + c] = x
      i = c
      goto down
    done:
    end

    """
  expect_report(sorting + shuffled_routine, "p", 0, """
    main returned 0 after 6,457 steps.

    routine    calls  own steps  sizes  largest  its cost  growth  verdict
    sift         179      4,423      7        7        48  -       too few sizes
    heap_sort     13      1,031     13       16       800  -       too few sizes
    shuffled      13        936      1        0       114  -       too few sizes
    main           1         67      1        0     6,457  -       too few sizes

    Nothing could be judged. Try five input sizes that keep doubling, from 4 cells or more.

    """)
}

test "the threshold has no say in which fits count" with scenarios {
  sizes = [4, 6, 8, 12, 16]
  cube = sizes.map(size => Scan { size, rounds: size * size })
  (threshold, verdict) = each(("0.5", "STEEP"), ("9", "fine"))
  with_program(scanning([("cube", cube), ("square", square(sizes))]), () => {
    result = run_command("p --threshold {threshold}")
    rows = result.stdout.lines()
    expect rows[3].starts_with("cube") and rows[3].ends_with(verdict)
    expect rows[4].starts_with("square") and rows[4].ends_with("too few sizes")
  })
}

test "an insertion sort is flagged though it also had far longer lists that were sorted"
    with scenarios {
  driver = doubling(
    "p = call shuffled(n, n);call insertion_sort(p, n)",
    after: "p = alloc 1000000;call insertion_sort(p, 500000);call insertion_sort(p, 1000000)",
  )
  sorting = """
    routine insertion_sort(p, n)
      i = 1
    next:
      x = [p + i]
      j = i
    shift:
      k = j - 1
      y = [p + k]
      if y <= x goto place
      [p + j] = y
      j = k
      if j > 0 goto shift
    place:
      [p + j] = x
      i = i + 1
      if i < n goto next
    end

    """
  expect_report(driver + sorting + shuffled_routine, "p 512", 1, """
    main returned 0 after 13,526,355 steps.

    routine         calls   own steps  sizes    largest    its cost  growth  verdict
    insertion_sort      9  12,519,196      9  1,000,000   7,999,994  n^1.96  STEEP
    main                1   1,000,033      1          0  13,526,355  -       too few sizes
    shuffled            7       7,126      1          0       3,586  -       too few sizes

    insertion_sort (line 12) is steep: twice the input costs about 3.9 times as much, up to 512 cells.

    """)
}

test "a jump starts at 100 cells, and goes to 16 times as many" with scenarios {
  program = scanning([
    ("jump_of_16", square([10, 20, 40, 70, 100]) + linear([1600, 3200, 6400, 12_800, 25_600], 10)),
    (
      "smaller_jump",
      square([10, 20, 40, 70, 100]) + linear([1599, 3198, 6396, 12_792, 25_584], 10),
    ),
    (
      "simple_when_short",
      square([10, 20, 40, 70, 99]) + linear([1600, 3200, 6400, 12_800, 25_600], 10),
    ),
    (
      "easy_between",
      square([10, 20, 40, 70, 100]) + linear([200, 400, 800, 1600, 3200, 6400, 12_800, 25_600], 10),
    ),
  ])
  expect_report(program, "p", 1, """
    main returned 0 after 6,225,728 steps.

    routine            calls  own steps  sizes  largest   its cost  growth  verdict
    easy_between          13  1,581,973     13   25,600    768,031  n^1.97  STEEP
    jump_of_16            10  1,539,880     10   25,600    768,031  n^1.97  STEEP
    simple_when_short     10  1,539,280     10   25,600    768,031  n^1.00  fine
    smaller_jump          10  1,538,950     10   25,584    767,551  n^1.00  fine
    main                   1     25,645      1        0  6,225,728  -       too few sizes

    easy_between (line 77) is steep: twice the input costs about 3.9 times as much, up to 100 cells.
    jump_of_16 (line 47) is steep: twice the input costs about 3.9 times as much, up to 100 cells.

    """)
}

test "a jump's size has commas, and only a steep routine's is given" with scenarios {
  scans = square([64, 128, 256, 512, 1024]) + linear([20_000, 40_000, 80_000], 60)
  with_program(scanning([("f", scans)]), () => {
    flagged = run_command("p")
    expect flagged.exit_code == 1 and flagged.stdout.contains("as much, up to 1,024 cells.\n")
    passed = run_command("p --threshold 2.1")
    expect passed.exit_code == 0 and passed.stdout.contains("n^2.00  fine")
    expect not passed.stdout.contains("up to")
  })
}

// These two are limits that README.md gives, with the signs that it says to look for.
test "a linear routine that uses up a fixed table is flagged, however far n doubles"
    with scenarios {
  program = doubling("call count(p, n)", before: "p = alloc 256") + """
    routine count(p, n)
    next:
      seed = seed * 6364136223846793005
      seed = seed + 1442695040888963407
      k = seed >> 33
      k = k & 255
      x = [p + k]
      x = x + 1
      [p + k] = x
      i = i + 1
      if i < n goto next
    end
    """
  with_program(program, () => {
    result = run_command("p 2048 --csv")
    expect result.exit_code == 1
    expect result.stdout.ends_with("count,251,1,9217,9217\ncount,256,1,18433,18433\n")
    expect run_command("p 32768").exit_code == 1
  })
}

test "a switch to a dearer method is flagged, until the sizes are well past it" with scenarios {
  scans = linear([256, 512, 1024], 1) + linear([2048, 4096, 8192], 6)
  (more, exit_code) = each((0, 1), (2, 0))
  with_program(scanning([("scan", scans + linear([16_384, 32_768][..more], 6))]), () => {
    expect run_command("p").exit_code == exit_code
  })
}
