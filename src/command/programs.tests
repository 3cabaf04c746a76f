// Programs, and parts of them, that the command's tests share.
import /src/snippet

pub const mailing_list: [u8] = embed "../../examples/mailing_list.asm"

pub const scan_routine = """
  routine scan(p, n)
  next:
    x = [p + i]
    i = i + 1
    if i < n goto next
  end

  """

pub const square_routine = """
  routine square(p, n)
  next:
    call scan(p, n)
    i = i + 1
    if i < n goto next
  end

  """

// It scans once, and then `rounds` times more from another line.
pub const tidy_routine = """
  routine tidy(list, n, rounds)
    call scan(list, n)
  next:
    if i >= rounds goto done
    call scan(list, n)
    i = i + 1
    goto next
  done:
  end

  """

pub const shuffled_routine = """
  routine shuffled(n, seed)
    p = alloc n
  again:
    seed = seed * 6364136223846793005
    seed = seed + 1442695040888963407
    x = seed >> 40
    [p + i] = x
    i = i + 1
    if i < n goto again
    return p
  end
  """

// A call that reads `size` cells, `rounds` times over.
pub data Scan { size: Int, rounds: Int }

pub fn square(sizes: [Int]) -> List<Scan> { sizes.map(size => Scan { size, rounds: size }) }

pub fn linear(sizes: [Int], rounds: Int) -> List<Scan> { sizes.map(size => Scan { size, rounds }) }

// Writes a program that makes these calls of routines with these names.
pub fn scanning(routines: [(Str, List<Scan>)]) -> Text {
  var calls = "", bodies = "", cells = 0
  for (name, scans) in routines {
    for scan in scans {
      calls.add("call {name}(p, {scan.size}, {scan.rounds})\n")
      cells = max(cells, scan.size)
    }

    bodies.add("""
      routine {name}(p, n, rounds)
      round:
        i = 0
      cell:
        x = [p + i]
        i = i + 1
        if i < n goto cell
        rounds = rounds - 1
        if rounds > 0 goto round
      end

      """)
  }

  "routine main()\np = alloc {cells}\n{calls}end\n{bodies}"
}

// Writes a main(top) that runs `body` for each n that doubles up to top. It runs `before` first and
// `after` last. Those three are snippets.
pub fn doubling(
  body: Str,
  from: Int = 8,
  before: Str = "",
  after: Str = "",
  parameters: Str = "top",
) -> Text {
  repeated = "n = {from};again:;{body};n = n * 2;if n <= top goto again"
  parts: List<Text> = ["routine main({parameters})", before, repeated, after, "end;"]
  snippet.expand(parts.filter(part => not part.is_empty()).join(";"))
}
