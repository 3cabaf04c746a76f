// How the machine stops a program, for a fault or at a limit, and how far it lets one go.
import server/scenarios { CommandResult, run_command }
import /src/main { with_program }
import /src/snippet
import ./programs { mailing_list }

test "a fault is reported with its line" with scenarios {
  with_program("routine main(n)\np = alloc n\nx = [0]\nend", () => {
    expect run_command("p 1").stderr == "quadratic: p:3: address 0 hasn't been allocated\n"
    result = run_command("p 99 --memory 99")
    expect result.exit_code == 3
      and result.stderr.starts_with("quadratic: p:2: the machine has no room")
  })
}

test "every other kind of fault has its own message" with scenarios {
  (statement, message) = each(
    ("x = 1 / 0", "division by zero"),
    ("x = 1 << 64", "a shift by 64, which isn't from 0 to 63"),
    ("x = alloc -2", "can't allocate -2 cells"),
    ("call main()", "the machine has no room for another call (see --memory)"),
  )

  // The blank line and the comment count as lines, though they aren't instructions.
  with_program("routine main()\n\n# fails\n{statement}\nend", () => {
    result = run_command("p --memory 99")
    expect result.exit_code == 3 and result.stderr == "quadratic: p:4: {message}\n"
  })
}

test "a run that's cut short still reports its finished calls" with scenarios {
  with_program(mailing_list, () => {
    result = run_command("p 1000000 --max-steps 200000")
    expect result.exit_code == 3
    expect result.stderr.ends_with(": the step limit was reached (see --max-steps)\n")
    expect result.stdout.starts_with("The program stopped after 200,000 steps.")
    expect result.stdout.contains("dedupe (line 39) is steep")
    expect result.stdout.contains("no finished calls")
  })
}

test "open calls count against --memory, with their numbers" with scenarios {
  program = """
    routine main()
      x = call pick(2)
      y = call other(x)
      z = call pick(0)
      x = y + z
      return x
    end
    routine pick(k)
      sum = sum + 1000
      if k == 0 goto done
      k = k - 1
      x = call pick(k)
      x = call other(x)
      sum = sum + x
    done:
      return sum
    end
    routine other(k)
      sum = sum + 70000
      sum = sum + k
      return sum
    end
    """
  stdout = """
    main returned 214000 after 34 steps.

    routine  calls  own steps  sizes  largest  its cost  growth  verdict
    pick         4         20      1        0        23  -       too few sizes
    other        3          9      1        0         3  -       too few sizes
    main         1          5      1        0        34  -       too few sizes

    Nothing could be judged. Try five input sizes that keep doubling, from 4 cells or more.

    """
  stopped = """
    The program stopped after 9 steps. Only its finished calls are counted.

    routine  calls  own steps  sizes  largest  its cost  growth  verdict
    main         0          -      -        -         -  -       no finished calls
    pick         0          -      -        -         -  -       no finished calls
    other        0          -      -        -         -  -       no finished calls

    Nothing could be judged. Try five input sizes that keep doubling, from 4 cells or more.

    """
  with_program(program, () => {
    expect run_command("p --no-plots --memory 55") == CommandResult { exit_code: 0, stdout }
    expect run_command("p --no-plots --memory 54") == CommandResult {
      exit_code: 3,
      stdout: stopped,
      stderr: "quadratic: p:12: the machine has no room for another call (see --memory)\n",
    }
  })
}

// Writes a routine with two registers and this many numbers, which calls another if k isn't 0.
fn alternating(name: Str, other: Str, adds: Int, number_count: Int) -> Text {
  unused = List.filled_by(number_count - 3, i => "print {1000 + i};").join("")
  snippet.expand(
    "routine {name}(k);if k == 0 goto done;k = k - 1;x = call {other}(k);x = x + {adds};"
      + "done:;return x;{unused}end;"
  )
}

test "memory is counted alike on either side of 255 registers and numbers" with scenarios {
  driver = """
    routine main()
      x = call narrow(3)
      x = call wide(2)
      y = call narrow(4)
      x = x + y
      return x
    end

    """
  program = driver
    + alternating("narrow", "wide", adds: 255, number_count: 253)
    + alternating("wide", "narrow", adds: 256, number_count: 254)
  stdout = """
    main returned 1533 after 56 steps.

    routine  calls  own steps  sizes  largest  its cost  growth  verdict
    narrow       6         27      1        0        22  -       too few sizes
    wide         6         24      1        0        17  -       too few sizes
    main         1          5      1        0        56  -       too few sizes

    Nothing could be judged. Try five input sizes that keep doubling, from 4 cells or more.

    """
  stopped = """
    The program stopped after 44 steps. Only its finished calls are counted.

    routine  calls  own steps  sizes  largest  its cost  growth  verdict
    narrow       3         15      1        0        17  -       too few sizes
    wide         4         14      1        0        12  -       too few sizes
    main         0          -      -        -         -  -       no finished calls

    Nothing could be judged. Try five input sizes that keep doubling, from 4 cells or more.

    """
  with_program(program, () => {
    expect run_command("p --memory 1331") == CommandResult { stdout }
    expect run_command("p --memory 1330") == CommandResult {
      exit_code: 3,
      stdout: stopped,
      stderr: "quadratic: p:269: the machine has no room for another call (see --memory)\n",
    }
  })
}

test "a million deep calls follow a long counting loop" with scenarios {
  set_time_limit(120s)
  program = """
    routine main(count, depth, calls)
      cells = alloc 1000000
    spin:
      i = i + 1
      if i < count goto spin
      call down(depth, calls)
    end
    routine down(depth, calls)
      if depth <= 1 goto bottom
      depth = depth - 1
      call down(depth, calls)
      return
    bottom:
      call leaf()
      i = i + 1
      if i < calls goto bottom
    end
    routine leaf()
    end
    """
  stdout = """
    main returned 0 after 20,000,005,262,133 steps.

    routine      calls           own steps  sizes  largest            its cost  growth  verdict
    main             1  20,000,001,000,003      1        0  20,000,005,262,133  -       too few sizes
    down        65,533           3,262,130      1        0           4,262,130  -       too few sizes
    leaf     1,000,000           1,000,000      1        0                   1  -       too few sizes

    Nothing could be judged. Try five input sizes that keep doubling, from 4 cells or more.

    """
  with_program(program, () => {
    expect run_command("p 10000000000000 65533 1000000 --no-plots")
      == CommandResult { exit_code: 0, stdout }
  })
}
