// These tests run the real main on a simulated machine.
import server/scenarios { CommandResult, run_command }

const mailing_list: [u8] = embed "../examples/mailing_list.asm"

// Runs a test's commands on a machine that has the program in the file p.
fn with_program(program: [u8], scene: fn()) {
  scenarios.run(main, autostart: false, () => {
    scenarios.write_file("p", program)
    scene()
  })
}

fn refusal(exit_code: u8, message: Str) -> CommandResult {
  CommandResult { exit_code, stderr: "quadratic: {message}\n" }
}

test "the mailing list's hidden square is flagged, and nothing else" with scenarios {
  with_program(mailing_list, () => {
    result = run_command("p 200")
    expect result.exit_code == 1 and result.stderr == ""
    expect result.stdout.starts_with("""
      main returned 0 after 72,837 steps.

      routine        calls  own steps  sizes  largest  its cost  growth  verdict
      dedupe             8      3,025      8      135    34,056  n^1.93  STEEP
      contains         390     58,023    124      123       494  n^0.99  fine
      make_list          8      4,322      1        0     1,489  -       too few sizes
      dedupe_hashed      8      3,821      8      135     2,418  n^1.00  fine
      set_add          390      3,190      6        6        37  -       too few sizes
      main               1        456      1        0    72,837  -       too few sizes

      dedupe (line 39) is steep: twice the input costs about 3.8 times as much.
      """)
  })
}

test "the square is flagged whatever is printed" with scenarios {
  option = each("--no-plots", "--csv")
  with_program(mailing_list, () => {
    expect run_command("p 200 {option}").exit_code == 1
    expect run_command("p 200 {option} --threshold 2.5").exit_code == 0
  })
}

test "a higher threshold lets the square pass" with scenarios {
  with_program(mailing_list, () => {
    result = run_command("p 200 --threshold 2.5")
    expect result.exit_code == 0 and not result.stdout.contains("STEEP")
    expect result.stdout.contains("Nothing is steep in the 3 routines that could be judged.")
  })
}

test "a run with one short list gets no verdict" with scenarios {
  with_program(mailing_list, () => {
    result = run_command("p 8")
    expect result.exit_code == 0 and not result.stdout.contains("n^")
    expect result.stdout.contains("Nothing could be judged.")
  })
}

test "a run that's cut short still reports its finished calls" with scenarios {
  with_program(mailing_list, () => {
    result = run_command("p 1000000 --max-steps 200000")
    expect result.exit_code == 3
    expect result.stderr.ends_with(": the step limit was reached (see --max-steps)\n")
    expect result.stdout.starts_with("The program stopped after 200,000 steps.")
    expect result.stdout.contains("dedupe (line 39) is steep")
    expect result.stdout.contains("no finished calls")
  })
}

test "the CSV has standard output to itself" with scenarios {
  with_program("routine main(a, b)\nprint a\nprint b\nend", () => {
    expect run_command("p 5 -3 --csv") == CommandResult {
      stdout: "routine,size,calls,least_cost,worst_cost\nmain,0,1,3,3\n",
      stderr: "5\n-3\n",
    }
  })
}

test "a fault is reported with its line" with scenarios {
  with_program("routine main(n)\np = alloc n\nx = [0]\nend", () => {
    expect run_command("p 1").stderr == "quadratic: p:3: address 0 hasn't been allocated\n"
    result = run_command("p 99 --memory 99")
    expect result.exit_code == 3
      and result.stderr.starts_with("quadratic: p:2: the machine has no room")
  })
}

test "every other kind of fault has its own message" with scenarios {
  (statement, message) = each(
    ("x = 1 / 0", "division by zero"),
    ("x = 1 << 64", "a shift by 64, which isn't from 0 to 63"),
    ("x = alloc -2", "can't allocate -2 cells"),
    ("call main()", "the machine has no room for another call (see --memory)"),
  )

  // The blank line and the comment count as lines, though they aren't instructions.
  with_program("routine main()\n\n# fails\n{statement}\nend", () => {
    result = run_command("p --memory 99")
    expect result.exit_code == 3 and result.stderr == "quadratic: p:4: {message}\n"
  })
}

test "bad input is refused before anything runs" with scenarios {
  with_program("routine main(n)\nend", () => {
    expect run_command("p") == refusal(2, "main takes 1 number after the file's name, not 0")
    expect run_command("q") == refusal(2, "\"q\": no such file or folder")
    scenarios.write_file("q", "routine main()\nprint 1\ngoto out\nend")
    expect run_command("q") == refusal(2, "q:3: there's no label out in this routine")
    for option in ["--threshold 0", "--threshold nan", "--max-steps 0", "--memory 0"] {
      expect run_command("p 1 {option}").exit_code == 2
    }
  })
}

test "a byte that isn't UTF-8 is reported with its line" with scenarios {
  with_program(concat(["routine main()\n# caf", [0xe9], "\nend"]), () => {
    expect run_command("p") == refusal(2, "p:2: this line isn't UTF-8 text")
  })
}

test "whatever bytes spoil a line, the message names that line" (bytes: List<u8>) with scenarios {
  junk = bytes.filter(byte => byte != '\n')
  (start, number) = (each("?", "#"), each(1, 2, 4))
  var lines = ["routine main()", "# café\r", "end"].map(line => copy line.bytes)
  lines.insert(number - 1, concat([start, junk]))
  with_program(lines.join("\n"), () => {
    result = run_command("p")
    if start == "#" and junk.utf8() is not none {
      expect result.exit_code == 0
    } else {
      expect result.exit_code == 2 and result.stderr.starts_with("quadratic: p:{number}: ")
    }
  })
}

test "each routine with several sizes is plotted, unless that's turned off" with scenarios {
  with_program(mailing_list, () => {
    brief = run_command("p 200 --no-plots").stdout
    expect brief.ends_with("as much.\n")
    full = run_command("p 200").stdout
    plots = full.strip_prefix(brief) else panic("the plots come last")
    expect plots.lines().filter(line => line.has(':')).join("\n") == """
      Worst cost in steps, by input size in cells: * is measured and . is fitted.
      dedupe: n^1.93, steep
      contains: n^0.99
      dedupe_hashed: n^1.00
      set_add: too few sizes
      """
  })
}

// Changes one byte of a valid program to another of its own, or cuts the program short there.
test "a damaged program never crashes the detector" (position: u16, source: u16?) {
  var damaged = copy mailing_list
  index = Int(position) * 61 % damaged.size
  if source is some(from) {
    damaged[index] = damaged[Int(from) * 67 % damaged.size]
  } else {
    damaged.truncate(index)
  }

  text = damaged.utf8_lossy()
  program = assembler.assemble(text) catch mistake {
    expect 1 <= mistake.line <= max(text.lines().size, 1)
    return
  }

  arguments = List.filled(program.routines[program.main].parameter_count, 60)
  measured = profile.measure(program, arguments, Limits { memory: 10_000, steps: 20_000 }, _ => {})
  findings = Report.new(measured, 1.5)
  expect measured.outcome.steps <= 20_000
  expect (findings.text() + findings.plots()).ends_with("\n")
}

fn expect_report(program: Str, exit_code: u8, stdout: Str) {
  with_program(program, () => {
    expect run_command("p --no-plots") == CommandResult { exit_code, stdout }
  })
}

// A call that reads `size` cells, `rounds` times over.
data Scan { size: Int, rounds: Int }

fn square(sizes: [Int]) -> List<Scan> { sizes.map(size => Scan { size, rounds: size }) }

fn linear(sizes: [Int], rounds: Int) -> List<Scan> { sizes.map(size => Scan { size, rounds }) }

// Writes a program that makes these calls of routines with these names.
fn scanning(routines: [(Str, List<Scan>)]) -> Text {
  var calls = "", bodies = "", cells = 0
  for (name, scans) in routines {
    for scan in scans {
      calls.add("call {name}(p, {scan.size}, {scan.rounds})\n")
      cells = max(cells, scan.size)
    }

    bodies.add("""
      routine {name}(p, n, rounds)
      round:
        i = 0
      cell:
        x = [p + i]
        i = i + 1
        if i < n goto cell
        rounds = rounds - 1
        if rounds > 0 goto round
      end

      """)
  }

  "routine main()\np = alloc {cells}\n{calls}end\n{bodies}"
}

const shuffled = """
  routine shuffled(n, seed)
    p = alloc n
  again:
    seed = seed * 6364136223846793005
    seed = seed + 1442695040888963407
    x = seed >> 40
    [p + i] = x
    i = i + 1
    if i < n goto again
    return p
  end
  """

test "an insertion sort is flagged though it also had far longer lists that were sorted"
    with scenarios {
  sorting = """
    routine main()
      n = 8
    again:
      p = call shuffled(n, n)
      call insertion_sort(p, n)
      n = n * 2
      if n <= 512 goto again
      p = alloc 1000000
      call insertion_sort(p, 500000)
      call insertion_sort(p, 1000000)
    end
    routine insertion_sort(p, n)
      i = 1
    next:
      x = [p + i]
      j = i
    shift:
      k = j - 1
      y = [p + k]
      if y <= x goto place
      [p + j] = y
      j = k
      if j > 0 goto shift
    place:
      [p + j] = x
      i = i + 1
      if i < n goto next
    end

    """
  expect_report(sorting + shuffled, 1, """
    main returned 0 after 13,526,355 steps.

    routine         calls   own steps  sizes    largest    its cost  growth  verdict
    insertion_sort      9  12,519,196      9  1,000,000   7,999,994  n^1.96  STEEP
    main                1   1,000,033      1          0  13,526,355  -       too few sizes
    shuffled            7       7,126      1          0       3,586  -       too few sizes

    insertion_sort (line 12) is steep: twice the input costs about 3.9 times as much, up to 512 cells.

    """)
}

test "a jump starts at 100 cells, and goes to 16 times as many" with scenarios {
  program = scanning([
    ("jump_of_16", square([10, 20, 40, 70, 100]) + linear([1600, 3200, 6400, 12_800, 25_600], 10)),
    (
      "smaller_jump",
      square([10, 20, 40, 70, 100]) + linear([1599, 3198, 6396, 12_792, 25_584], 10),
    ),
    (
      "simple_when_short",
      square([10, 20, 40, 70, 99]) + linear([1600, 3200, 6400, 12_800, 25_600], 10),
    ),
    (
      "easy_between",
      square([10, 20, 40, 70, 100]) + linear([200, 400, 800, 1600, 3200, 6400, 12_800, 25_600], 10),
    ),
  ])
  expect_report(program, 1, """
    main returned 0 after 6,225,728 steps.

    routine            calls  own steps  sizes  largest   its cost  growth  verdict
    easy_between          13  1,581,973     13   25,600    768,031  n^1.97  STEEP
    jump_of_16            10  1,539,880     10   25,600    768,031  n^1.97  STEEP
    simple_when_short     10  1,539,280     10   25,600    768,031  n^1.00  fine
    smaller_jump          10  1,538,950     10   25,584    767,551  n^1.00  fine
    main                   1     25,645      1        0  6,225,728  -       too few sizes

    easy_between (line 77) is steep: twice the input costs about 3.9 times as much, up to 100 cells.
    jump_of_16 (line 47) is steep: twice the input costs about 3.9 times as much, up to 100 cells.

    """)
}

test "five sizes that double from 4 are enough, and a jump doesn't flag a linear routine"
    with scenarios {
  program = scanning([
    ("square", square([4, 8, 16, 32, 64])),
    ("linear", linear([10, 200, 4000, 20_000, 100_000], 1)),
  ])
  expect_report(program, 1, """
    main returned 0 after 489,407 steps.

    routine  calls  own steps  sizes  largest  its cost  growth  verdict
    square       5     16,745      5       64    12,481  n^1.93  STEEP
    linear       5    372,650      5  100,000   300,004  n^1.00  fine
    main         1    100,012      1        0   489,407  -       too few sizes

    square (line 14) is steep: twice the input costs about 3.8 times as much.

    """)
}

test "a jump's size has commas, and only a steep routine's is given" with scenarios {
  scans = square([64, 128, 256, 512, 1024]) + linear([20_000, 40_000, 80_000], 60)
  with_program(scanning([("f", scans)]), () => {
    flagged = run_command("p")
    expect flagged.exit_code == 1 and flagged.stdout.contains("as much, up to 1,024 cells.\n")
    passed = run_command("p --threshold 2.1")
    expect passed.exit_code == 0 and passed.stdout.contains("n^2.00  fine")
    expect not passed.stdout.contains("up to")
  })
}

test "one far size isn't taken for a spread" with scenarios {
  program = scanning([
    ("uneven", linear([10, 700], 4) + linear([800], 5) + linear([900], 6) + linear([1000], 7)),
  ])
  expect_report(program, 0, """
    main returned 0 after 58,810 steps.

    routine  calls  own steps  sizes  largest  its cost  growth  verdict
    uneven       5     57,803      5    1,000    21,022  -       too few sizes
    main         1      1,007      1        0    58,810  -       too few sizes

    Nothing could be judged. Try five input sizes that keep doubling, from 4 cells or more.

    """)
}

test "five sizes have to span 2 without the smallest, and without the largest" with scenarios {
  program = scanning([
    ("top_spans_2", square([100, 200, 250, 300, 400])),
    ("top_too_close", square([100, 201, 250, 300, 400])),
    ("bottom_spans_2", square([100, 120, 150, 200, 400])),
    ("bottom_too_close", square([100, 120, 150, 199, 400])),
  ])
  expect_report(program, 1, """
    main returned 0 after 3,670,168 steps.

    routine           calls  own steps  sizes  largest   its cost  growth  verdict
    top_spans_2           5  1,091,255      5      400    481,201  n^2.00  STEEP
    bottom_spans_2        5    743,615      5      400    481,201  n^1.99  STEEP
    top_too_close         5  1,092,461      5      400    481,201  -       too few sizes
    bottom_too_close      5    742,415      5      400    481,201  -       too few sizes
    main                  1        422      1        0  3,670,168  -       too few sizes

    top_spans_2 (line 24) is steep: twice the input costs about 4.0 times as much.
    bottom_spans_2 (line 44) is steep: twice the input costs about 4.0 times as much.

    """)
}

test "a heap sort isn't judged on tiny lists" with scenarios {
  sorting = """
    routine main()
      n = 4
    again:
      seed = n + 2
      p = call shuffled(n, seed)
      call heap_sort(p, n)
      n = n + 1
      if n <= 16 goto again
    end
    routine heap_sort(p, n)
      i = n / 2
    build:
      i = i - 1
      call sift(p, i, n)
      if i > 0 goto build
    next:
      n = n - 1
      x = [p]
      y = [p + n]
      [p] = y
      [p + n] = x
      call sift(p, 0, n)
      if n > 1 goto next
    end
    routine sift(p, i, n)
      x = [p + i]
    down:
      c = i * 2
      c = c + 1
      if c >= n goto done
      y = [p + c]
      d = c + 1
      if d >= n goto chosen
      z = [p + d]
      if z <= y goto chosen
      c = d
      y = z
    chosen:
      if x >= y goto done
      [p + i] = y
      [p + c] = x
      i = c
      goto down
    done:
    end

    """
  expect_report(sorting + shuffled, 0, """
    main returned 0 after 6,457 steps.

    routine    calls  own steps  sizes  largest  its cost  growth  verdict
    sift         179      4,423      7        7        48  -       too few sizes
    heap_sort     13      1,031     13       16       800  -       too few sizes
    shuffled      13        936      1        0       114  -       too few sizes
    main           1         67      1        0     6,457  -       too few sizes

    Nothing could be judged. Try five input sizes that keep doubling, from 4 cells or more.

    """)
}

test "a fit needs two sizes of 32, unless it's far steeper than a square" with scenarios {
  program = scanning([
    ("two_of_32", square([8, 12, 16, 32, 64])),
    ("one_of_32", square([8, 12, 16, 31, 64])),
    ("exponential", [4, 6, 8, 12, 16].map(size => Scan { size, rounds: 1 << size })),
  ])
  expect_report(program, 1, """
    main returned 0 after 3,544,776 steps.

    routine      calls  own steps  sizes  largest   its cost  growth  verdict
    exponential      5  3,510,581      5       16  3,342,337  n^6.89  STEEP
    two_of_32        5     17,153      5       64     12,481  n^1.95  STEEP
    one_of_32        5     16,961      5       64     12,481  -       too few sizes
    main             1         81      1        0  3,544,776  -       too few sizes

    exponential (line 39) is steep: twice the input costs about 118.6 times as much.
    two_of_32 (line 19) is steep: twice the input costs about 3.9 times as much.

    """)
}

test "the threshold has no say in which fits count" with scenarios {
  sizes = [4, 6, 8, 12, 16]
  cube = sizes.map(size => Scan { size, rounds: size * size })
  (threshold, verdict) = each(("0.5", "STEEP"), ("9", "fine"))
  with_program(scanning([("cube", cube), ("square", square(sizes))]), () => {
    result = run_command("p --threshold {threshold}")
    rows = result.stdout.lines()
    expect rows[3].starts_with("cube") and rows[3].ends_with(verdict)
    expect rows[4].starts_with("square") and rows[4].ends_with("too few sizes")
  })
}

test "--explain adds its part between the sentences and the plots, and changes nothing else"
    with scenarios {
  limit = each("", " --max-steps 200000")
  with_program(mailing_list.replace("next_list:", "next_list:\nprint n"), () => {
    brief = run_command("p 500 --no-plots{limit}").stdout
    usual = run_command("p 500{limit}")
    explained = run_command("p 500 --explain{limit}")
    expect usual.stderr.starts_with("8\n12\n")
    expect CommandResult { ..explained, stdout: usual.stdout } == usual

    plots = usual.stdout[brief.size..]
    expect explained.stdout.starts_with(brief)
    expect explained.stdout.ends_with("\nTo mend: dedupe.\n{plots}")
  })
}

test "--explain adds nothing if nothing is steep" with scenarios {
  command = each("p 8", "p 200 --threshold 2.5", "p 200 --memory 1")
  with_program(mailing_list, () => {
    expect run_command("{command} --explain") == run_command(command)
  })
}

test "--explain is refused with --csv" with scenarios {
  with_program(mailing_list, () => {
    result = run_command("p 200 --csv --explain")
    expect result.exit_code == 2 and result.stdout == ""
    expect result.stderr.contains("--explain can't be used with --csv")
  })
}
