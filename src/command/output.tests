// What a run prints: the report, its plots and the CSV.
import server/scenarios { CommandResult, run_command }
import /src/main { with_program }
import ./programs { doubling, mailing_list, scan_routine, square_routine }

// It has a steep routine, a fine one, one with two sizes and one with a single size.
fn mixed_program() -> Text {
  driver = doubling(
    "call square(p, n);print n",
    before: "p = alloc top",
    after: "call peek(p, 1);call peek(p, 3)",
  )
  driver + square_routine + scan_routine.replace("scan", "peek") + scan_routine
}

const mixed_prints = "8\n16\n32\n64\n128\n256\n"

test "the mailing list's hidden square is flagged, and nothing else" with scenarios {
  with_program(mailing_list, () => {
    result = run_command("p 200")
    expect result.exit_code == 1 and result.stderr == ""
    expect result.stdout.starts_with("""
      main returned 0 after 72,837 steps.

      routine        calls  own steps  sizes  largest  its cost  growth  verdict
      dedupe             8      3,025      8      135    34,056  n^1.93  STEEP
      contains         390     58,023    124      123       494  n^0.99  fine
      make_list          8      4,322      1        0     1,489  -       too few sizes
      dedupe_hashed      8      3,821      8      135     2,418  n^1.00  fine
      set_add          390      3,190      6        6        37  -       too few sizes
      main               1        456      1        0    72,837  -       too few sizes

      dedupe (line 39) is steep: twice the input costs about 3.8 times as much.
      """)
  })
}

test "the square is flagged whatever is printed" with scenarios {
  option = each("--no-plots", "--csv")
  with_program(mailing_list, () => {
    expect run_command("p 200 {option}").exit_code == 1
    expect run_command("p 200 {option} --threshold 2.5").exit_code == 0
  })
}

test "each routine with several sizes is plotted, unless that's turned off" with scenarios {
  with_program(mailing_list, () => {
    brief = run_command("p 200 --no-plots").stdout
    expect brief.ends_with("as much.\n")
    full = run_command("p 200").stdout
    plots = full.strip_prefix(brief) else panic("the plots come last")
    expect plots.lines().filter(line => line.has(':')).join("\n") == """
      Worst cost in steps, by input size in cells: * is measured and . is fitted.
      dedupe: n^1.93, steep
      contains: n^0.99
      dedupe_hashed: n^1.00
      set_add: too few sizes
      """
  })
}

test "a whole report, with a plot for each kind of verdict" with scenarios {
  stdout = """
    main returned 0 after 264,401 steps.

    routine  calls  own steps  sizes  largest  its cost  growth  verdict
    square       6      1,518      6      256   197,633  n^1.98  STEEP
    scan       504    262,584      6      256       769  n^0.99  fine
    main         1        285      1        0   264,401  -       too few sizes
    peek         2         14      2        3        10  -       too few sizes

    square (line 12) is steep: twice the input costs about 3.9 times as much.

    Worst cost in steps, by input size in cells: * is measured and . is fitted.

    square: n^1.98, steep
    197,633 +                                                           .*
            |                                                         ..
            |                                                      ...
            |                                                   ...
            |                                                ...
            |                                             ...
     98,816 +                                         ....
            |                                     ....
            |                                 ....
            |                            ..*..
            |                      ......
            |             ..*......
          0 +  * *...*....
             +-----------------------------+-----------------------------+
             0                           128                           256

    scan: n^0.99
    769 +                                                          ..*
        |                                                     .....
        |                                                .....
        |                                           .....
        |                                      .....
        |                                 .....
    384 +                            ..*..
        |                       .....
        |                  .....
        |             ..*..
        |        *....
        |    *...
      0 +  *
         +-----------------------------+-----------------------------+
         0                           128                           256

    peek: too few sizes
    10 +                                                            *
       |
       |
       |
       |
       |
     5 +
       |                    *
       |
       |
       |
       |
     0 +
        +-----------------------------+-----------------------------+
        0                           1.5                             3

    """
  with_program(mixed_program(), () => {
    expect run_command("p 256") == CommandResult { exit_code: 1, stdout, stderr: mixed_prints }
  })
}

test "the CSV has a row for each size, with the routines in the program's order" with scenarios {
  stdout = """
    routine,size,calls,least_cost,worst_cost
    main,0,1,264401,264401
    square,8,1,225,225
    square,16,1,833,833
    square,32,1,3201,3201
    square,64,1,12545,12545
    square,128,1,49665,49665
    square,256,1,197633,197633
    peek,1,1,4,4
    peek,3,1,10,10
    scan,8,8,25,25
    scan,16,16,49,49
    scan,32,32,97,97
    scan,64,64,193,193
    scan,128,128,385,385
    scan,256,256,769,769

    """
  with_program(mixed_program(), () => {
    expect run_command("p 256 --csv")
      == CommandResult { exit_code: 1, stdout, stderr: mixed_prints }
  })
}

test "a stopped program's CSV has its finished calls, sized by what they read first"
    with scenarios {
  program = """
    routine main()
      p = alloc 4
      call touch(p, 0, 1)
      call touch(p, 1, 1)
      call touch(p, 2, 3)
      call touch(p, 3, 4)
    end
    routine touch(p, written, read)
      [p + written] = 7
      x = [p + read]
      x = [p + read]
      if read < 3 goto done
      call scan(p, 4)
    done:
    end

    """
  stdout = """
    routine,size,calls,least_cost,worst_cost
    touch,0,1,5,5
    touch,1,1,5,5
    touch,3,1,19,19
    scan,4,1,13,13

    """
  stderr = "quadratic: p:10: address 5 hasn't been allocated\n"
  with_program(program + scan_routine, () => {
    expect run_command("p --csv") == CommandResult { exit_code: 3, stdout, stderr }
  })
}

test "main's result is shown, from negative numbers, wrapping sums and Windows line ends"
    with scenarios {
  program = """
    # Saved with Windows line ends.
    routine main(a, b)
      q = a / b    # rounds toward 0
      r = a % b
      s = a >> 1   # keeps the sign
      w = 9223372036854775807 + b
      x = q * 10000
      r = r * 100
      x = x + r
      x = x + s
      x = w - x
      return x
    end

    """
  stdout = """
    main returned -9223372036854745703 after 10 steps.

    routine  calls  own steps  sizes  largest  its cost  growth  verdict
    main         1         10      1        0        10  -       too few sizes

    Nothing could be judged. Try five input sizes that keep doubling, from 4 cells or more.

    """
  with_program(program.replace("\n", "\r\n"), () => {
    expect run_command("p -7 2") == CommandResult { stdout }
  })
}

test "the CSV has standard output to itself" with scenarios {
  with_program("routine main(a, b)\nprint a\nprint b\nend", () => {
    expect run_command("p 5 -3 --csv") == CommandResult {
      stdout: "routine,size,calls,least_cost,worst_cost\nmain,0,1,3,3\n",
      stderr: "5\n-3\n",
    }
  })
}
