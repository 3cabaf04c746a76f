// The lines that point out a costly routine which couldn't be judged.
import server/scenarios { CommandResult, run_command }
import /src/main { with_program }
import ./programs { doubling, scan_routine, tidy_routine }

// `build` is a square of size 0, since it walks to the end of its own list for each node.
const list_routines = """
  routine build(n)
    head = alloc 1
  next:
    call append(head)
    i = i + 1
    if i < n goto next
  end
  routine append(node)
  walk:
    last = node
    node = [last]
    if node != 0 goto walk
    node = alloc 1
    [last] = node
  end

  """

test "a square that builds its own data is pointed out, before the plots" with scenarios {
  program = doubling("call build(n)") + list_routines
  stdout = """
    main returned 0 after 135,362 steps.

    routine  calls  own steps  sizes  largest  its cost  growth  verdict
    append     504    133,812    256      256       772  n^0.99  fine
    build        6      1,530      1        0   100,483  -       too few sizes
    main         1         20      1        0   135,362  -       too few sizes

    Nothing is steep in the 1 routine that could be judged.
    build (line 8) couldn't be judged, but one of its calls took 74% of the run.

    """
  with_program(program, () => {
    expect run_command("p 256 --no-plots") == CommandResult { exit_code: 0, stdout }
    expect run_command("p 256").stdout.starts_with("{stdout}\nWorst cost in steps")

    csv = run_command("p 256 --csv")
    expect csv.exit_code == 0 and not csv.stdout.contains("judged")
  })
}

test "a warning takes five calls, and one of over half of the run" with scenarios {
  program = """
    routine main(work)
      call four(work)
      call four(1)
      call four(1)
      call four(1)
      one = 1
      call five(one)
    end
    routine four(work)
      call five(work)
    end
    routine five(work)
      call spin(work)
    end
    routine spin(work)
    next:
      i = i + 1
      if i < work goto next
    end
    """
  stdout = """
    main returned 0 after 74 steps.

    routine  calls  own steps  sizes  largest  its cost  growth  verdict
    spin         5         49      1        0        37  -       too few sizes
    five         5         10      1        0        39  -       too few sizes
    four         4          8      1        0        41  -       too few sizes
    main         1          7      1        0        74  -       too few sizes

    Nothing could be judged. Try five input sizes that keep doubling, from 4 cells or more.
    five (line 12) couldn't be judged, but one of its calls took 52% of the run.

    """
  with_program(program, () => {
    expect run_command("p 18 --no-plots") == CommandResult { exit_code: 0, stdout }

    // This call takes exactly half, 35 steps of 70.
    expect not run_command("p 16").stdout.contains("couldn't be judged")
    expect run_command("p 17").stdout.ends_with("took 51% of the run.\n")
    expect run_command("p 4000000000000000000").stdout.ends_with("""
      spin (line 15) couldn't be judged, but one of its calls took 99% of the run.
      five (line 12) couldn't be judged, but one of its calls took 99% of the run.

      """)
  })
}

test "a stopped program gets its warnings too, before the blocks" with scenarios {
  driver = doubling(
    "call tidy(list, n, n);m = n * 4;call build(m)",
    before: "list = alloc 400",
    after: "x = 1 / 0",
  )
  program = driver + tidy_routine + scan_routine + list_routines
  stdout = """
    The program stopped after 600,127 steps. Only its finished calls are counted.

    routine  calls  own steps  sizes  largest  its cost  growth  verdict
    tidy         5      1,007      5      128    50,180  n^1.91  STEEP
    append     992    529,232    512      512     1,540  n^0.99  fine
    scan       253     66,469      5      128       385  n^0.99  fine
    build        5      2,991      1        0   397,571  -       too few sizes
    main         0          -      -        -         -  -       no finished calls

    tidy (line 12) is steep: twice the input costs about 3.8 times as much.
    build (line 27) couldn't be judged, but one of its calls took 66% of the run.

    tidy is a culprit. It took 50,180 steps on 128 cells:
    line  callee     calls  largest   steps  share
      16  scan         128      128  49,280    98%
       -  own steps      -        -     515     1%
      13  scan           1      128     385     0%

    To mend: tidy.

    """
  with_program(program, () => {
    expect run_command("p 128 --no-plots --explain")
      == CommandResult { exit_code: 3, stdout, stderr: "quadratic: p:10: division by zero\n" }
  })
}
