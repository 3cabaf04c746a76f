// Makes programs for comparing the two machines. Their loops step through memory in both
// directions, over ranges that overlap, and some of them overflow or run off the end.
import random { Rng }

// Memory has this many cells, and the routines are pointed at its middle.
const cell_count = 1500
const routine_count = 3

const small = [0, 1, 1, 1, 1, -1, -1, 2, -2, 3, 4]
const edges = [127, -128, 32_767, -32_768, 2_147_483_647, -2_147_483_648, 1 << 62, Int.max_value()]

fn one_of<T: Copy>(edit rng: Rng, choices: [T]) -> T { choices[rng.below(choices.size)] }

fn number(edit rng: Rng) -> Int {
  match rng.below(8) {
    0 => one_of(edit rng, edges) -% rng.below(200) *% one_of(edit rng, small)
    1 | 2 => rng.below(cell_count)
    3 | 4 => rng.below(120)
    else => one_of(edit rng, small)
  }
}

fn value(edit rng: Rng) -> Text {
  if rng.below(4) == 0 { "{number(edit rng)}" } else { register(edit rng) }
}

fn register(edit rng: Rng) -> Text { one_of(edit rng, ["x", "x", "y", "y", "i", "n", "p", "q"]) }

fn address(edit rng: Rng) -> Text {
  "[{one_of(edit rng, ["p", "q"])} + {one_of(edit rng, ["i", "i", "i", "0", "1", "-1"])}]"
}

fn condition(edit rng: Rng) -> Text {
  "{register(edit rng)} {one_of(edit rng, ["==", "!=", "<", "<=", ">", ">="])} {value(edit rng)}"
}

// A routine only calls those after it, so that most programs end.
fn statement(edit rng: Rng, routine: Int, skip: Str) -> Text {
  target = one_of(edit rng, ["x", "y"])
  stepped = one_of(edit rng, ["p", "q", "x"])
  operator = one_of(edit rng, ["+", "+", "-", "-", "*", "*", "/", "%", "&", "|", "^", "<<", ">>"])
  match rng.below(24) {
    0..=6 => "{target} = {address(edit rng)}"
    7..=10 => "{address(edit rng)} = {value(edit rng)}"
    11..=13 => "{stepped} = {stepped} {one_of(edit rng, ["+", "-"])} {one_of(edit rng, small)}"
    14..=16 => "if {condition(edit rng)} goto {one_of(edit rng, [skip, "done"])}"
    17 => "p = [p + {rng.below(2)}]"
    18 => "{target} = {value(edit rng)}"
    19 | 20 => "{target} = {register(edit rng)} {operator} {value(edit rng)}"
    21 => one_of(edit rng, ["print x", "y = alloc 2", "y = alloc x", "return y"])
    else => if routine + 1 < routine_count { "y = call f{routine + 1}(q, p, 3)" } else { "x = y" }
  }
}

fn counted_loop(edit rng: Rng, routine: Int, label: Str) -> Text {
  var body = List.filled_by(1 + rng.below(5), _ => statement(edit rng, routine, "{label}_skip"))
  body.insert(rng.below(body.size + 1), "{label}_skip:")
  step = one_of(edit rng, [1, 1, 1, 1, -1, -1, 2, -2, 3, 4])
  body.insert(rng.below(body.size + 1), "i = i + {step}")
  (end, before, past) = if step > 0 { ("n", "<", ">=") } else { ("back", ">", "<=") }
  lines = body.join("\n")
  "i = 0\n{label}:\n"
    + if rng.below(2) == 0 {
      "{lines}\nif i {before} {end} goto {label}\n"
    } else {
      "if i {past} {end} goto {label}_end\n{lines}\ngoto {label}\n{label}_end:\n"
    }
}

fn routine_text(edit rng: Rng, routine: Int) -> Text {
  var text = "routine f{routine}(p, q, n)\nback = 0 - n\nx = {number(edit rng)}\ny = 0\n"

  // Some routines have more registers than a byte can number.
  if rng.below(20) == 0 {
    text.add("goto after_spares\n")
    for spare in 0..235 + rng.below(30) { text.add("spare{spare} = 0\n") }
    text.add("after_spares:\n")
  }

  for i in 0..1 + rng.below(2) { text.add(counted_loop(edit rng, routine, "loop{i}")) }
  text + "done:\nreturn {register(edit rng)}\nend\n"
}

// `fill` makes cells equal, rising or linked. `show` prints a hash of them all.
const helpers = """
  routine fill(p, n, x, step)
  next:
    [p + i] = x
    x = x + step
    i = i + 1
    if i < n goto next
  end
  routine show(n)
  next:
    x = [i + 1]
    hash = hash * 1000003
    hash = hash + x
    i = i + 1
    if i < n goto next
    print hash
  end
  """

pub fn program(seed: Int) -> Text {
  var rng = random.new(seed), text = "{helpers}\n"
  for routine in 0..routine_count { text.add(routine_text(edit rng, routine)) }

  // The calls are made from two depths, so that the cells' timestamps belong to different calls.
  for name in ["inner", "main"] {
    text.add("routine {name}()\n")
    if name == "main" { text.add("p = alloc {cell_count}\n") }
    for _ in 0..1 + rng.below(4) {
      p = cell_count / 2 - rng.below(300)
      start = one_of(edit rng, [p + one_of(edit rng, small), number(edit rng)])
      step = one_of(edit rng, [0, 0, 1, 1, 1, -1])
      text.add("call fill({p}, {1 + rng.below(700)}, {start}, {step})\n")
      if name == "main" and rng.below(2) == 0 { text.add("call inner()\n") }

      first = p + rng.below(400)
      second = first + one_of(edit rng, [one_of(edit rng, small), rng.below(600) - 300])
      text.add(
        "x = call f{rng.below(routine_count)}({first}, {second}, {rng.below(300)})\nprint x\n"
      )
    }

    if name == "main" { text.add("call show({cell_count})\n") }
    text.add("end\n")
  }

  text
}

// The programs above are short, and many end in a fault. Those below always run to their end. Their
// routines call each other and themselves, and nearly all of their loops can be batched.
const long_cell_count = 900
const strides = [1, 1, 1, -1, -1, 2, -2, 3, 4, 0]

// Its cells are at most 4 * 60 + 20 from p.
fn batchable_loop(edit rng: Rng, label: Str) -> Text {
  var text = "i = 0\nj = {rng.below(41) - 20}\nk = {rng.below(41) - 20}\n{label}:\n"
  for _ in 0..1 + rng.below(3) {
    cell = "[p + {one_of(edit rng, ["j", "k"])}]"
    comparison = one_of(edit rng, ["==", "<", ">="])
    text.add(match rng.below(8) {
      0..=4 => "{one_of(edit rng, ["x", "y"])} = {cell}\n"
      5 | 6 => "{cell} = {one_of(edit rng, ["x", "y", "i", "depth", "{number(edit rng)}"])}\n"
      else =>
        "x = {cell}\nif x {comparison} {one_of(edit rng, ["y", "i", "50"])} goto {label}_end\n"
    })
  }

  text.add("j = j + {one_of(edit rng, strides)}\nk = k + {one_of(edit rng, strides)}\ni = i + 1\n")
  text + "if i < {10 + rng.below(51)} goto {label}\n{label}_end:\n"
}

// Each call moves p by at most 30, and they go 4 deep.
fn recursive_routine(edit rng: Rng, routine: Int) -> Text {
  var parts = List.filled_by(1 + rng.below(3), i => batchable_loop(edit rng, "loop{i}"))
  parts.insert(
    rng.below(parts.size + 1),
    "q = p + {rng.below(40)}\ncall peek(q, {8 + rng.below(8)})\n",
  )
  for i in 0..1 + rng.below(2) {
    call = "q = p + {rng.below(61) - 30}\ncall g{rng.below(routine_count)}(q, depth)\n"
    parts.insert(rng.below(parts.size + 1), "if depth == 0 goto skip{i}\n{call}skip{i}:\n")
  }

  "routine g{routine}(p, depth)\ndepth = depth - 1\nx = 0\ny = 0\n{parts.join("")}end\n"
}

// These two use up timestamps. `peek` also leaves a different one on every third cell.
const callers = """
  routine pause(n)
    if n == 0 goto done
  next:
    call nothing()
    n = n - 1
    if n > 0 goto next
  done:
  end
  routine nothing()
  end
  routine peek(p, n)
  next:
    call get(p)
    p = p + 3
    n = n - 1
    if n > 0 goto next
  end
  routine get(p)
    x = [p]
  end
  """

// It makes `first_calls` that do nothing, and then over 300 more.
pub fn long_program(seed: Int, first_calls: Int, spare_cells: Int = 0) -> Text {
  var rng = random.new(seed), text = "{helpers}\n{callers}\n"
  for routine in 0..routine_count { text.add(recursive_routine(edit rng, routine)) }
  text.add("routine outer(p)\n")
  for _ in 0..8 { text.add("call g{rng.below(routine_count)}(p, 4)\n") }
  text.add("end\nroutine main()\np = alloc {long_cell_count + spare_cells}\n")
  text.add("call fill(1, {long_cell_count}, {rng.below(50)}, {rng.below(2)})\n")
  text.add("call pause({first_calls})\ncall outer({long_cell_count / 2})\n")
  text + "call show({long_cell_count})\nend\n"
}

// The programs below grow in all sorts of ways. Their routines call each other and themselves, to a
// limited depth. Only one loop of calls runs in full at a time, so that they stay short.
const growing_routine_count = 4

fn growing_call(edit rng: Rng, may_loop: Str) -> Text {
  (callee, size) = (rng.below(growing_routine_count), one_of(edit rng, ["n", "n", "half", "2"]))
  if rng.below(4) == 0 {
    "call scan(p, {size})"
  } else {
    "call h{callee}(p, {size}, depth, {may_loop})"
  }
}

fn growing_part(edit rng: Rng, label: Str) -> Text {
  counted = "i = 0\n{label}:\ni = i + 1\n"
  match rng.below(8) {
    0 => "{counted}if i < square goto {label}\n"
    1 => "p = alloc n\n"
    2 => "call scan(p, n)\n"
    3 => "if depth < 0 goto done\n{counted}{growing_call(edit rng, "0")}\n"
      + "if may_loop == 0 goto done\nif i < n goto {label}\n"
    else => "if depth < 0 goto done\n{growing_call(edit rng, "may_loop")}\n"
  }
}

// After the sizes that double come some near a tenth below the largest, and that one again.
pub fn growing_program(seed: Int) -> Text {
  var rng = random.new(seed), text = ""
  for routine in 0..growing_routine_count {
    text.add("routine h{routine}(p, n, depth, may_loop)\ndepth = depth - 1\nsquare = n * n\n")
    text.add("half = n + 1\nhalf = half / 2\n")
    if rng.below(3) > 0 { text.add("call scan(p, n)\n") }
    for part in 0..1 + rng.below(3) { text.add(growing_part(edit rng, "part{part}")) }
    text.add("done:\nend\n")
  }

  text.add("routine scan(p, n)\nnext:\nx = [p + i]\ni = i + 1\nif i < n goto next\nend\n")
  text.add("routine main()\np = alloc 60\n")
  for size in [4, 8, 16, 32, 60, 54, 55, 60] {
    for routine in 0..growing_routine_count {
      (depth, may_loop) = if size > 32 { (1 + rng.below(2), rng.below(2)) } else { (2, 1) }
      text.add("call h{routine}(p, {size}, {depth}, {may_loop})\n")
    }
  }

  text + "end\n"
}

// Gives about half of a program's routines more numbers, in lines that they never reach. That takes
// some of them just past what a byte can number, and some far past it.
pub fn with_unused_numbers(text: Str, seed: Int) -> Text {
  var rng = random.new(seed), padded = ""
  for line in text.lines() {
    if line == "end" and rng.below(2) == 0 {
      padded.add("return\n")
      for i in 0..one_of(edit rng, [225 + rng.below(30), 600]) { padded.add("print {5000 + i}\n") }
    }

    padded.add("{line}\n")
  }

  padded
}
