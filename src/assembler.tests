import ./snippet

fn mistake_in(text: Str) -> Text {
  _ = snippet.assemble(text) catch e { return "{e.line}: {e.message}" }
  "none"
}

test "a small program, worked by hand" {
  program = assemble("""
    routine twice(n)
      n = n * 2
      return n
    end
    routine main()
    again:
      x = call twice(7)
      if x < 7 goto again
    end
    """)
  expect program.code == [
    Instruction { opcode: :multiply, a: 0, b: :register(0), c: :register(1) },
    Instruction { opcode: :leave, b: :register(0) },
    Instruction { opcode: :leave, b: :register(2) },
    Instruction { opcode: :call, a: 0, callee: 0, first_argument: 0 },
    Instruction { opcode: :if_less, a: 3, b: :register(0), c: :register(1) },
    Instruction { opcode: :leave, b: :register(2) },
  ]
  expect program.lines == [2, 3, 4, 7, 8, 9]
  expect program.owners == [0, 0, 0, 1, 1, 1]
  expect program.arguments == [:register(1)] and program.main == 1
  expect program.routines == [
    Routine {
      name: "twice",
      line: 1,
      entry: 0,
      parameter_count: 1,
      footprint: 3,
      is_small: true,
      registers: [0, 2, 0],
    },
    Routine {
      name: "main",
      line: 5,
      entry: 3,
      parameter_count: 0,
      footprint: 3,
      is_small: true,
      registers: [0, 7, 0],
    },
  ]
}

test "a routine is small up to 255 registers and numbers, and only then has registers for numbers" {
  (number_count, is_small, register_count) = each((254, true, 255), (255, false, 1))
  prints = List.filled_by(number_count, i => "print {i}").join(";")
  program = snippet.assemble("routine main(x);{prints};end")
  routine = program.routines[0]
  expect routine.is_small == is_small and routine.registers.size == register_count
  expect program.code[7].b == if is_small { :register(8) } else { :number(7) }
}

test "routines have to be whole and have different names" {
  expect mistake_in("") == "1: there's no routine main"
  expect mistake_in("routine main();end;x = 1") == "3: this is outside any routine"
  expect mistake_in("routine main();x = 1") == "1: main has no end"
  expect mistake_in("routine f();routine main();end") == "1: f has no end"
  expect mistake_in("routine main();end;routine main();end") == "3: there's already a routine main"
  expect mistake_in("routine main(a, a);end") == "1: two parameters are named a"
}

test "every name has to refer to something" {
  expect mistake_in("routine main();x = y;end") == "2: y is never given a value"
  expect mistake_in("routine main();call f();end") == "2: there's no routine f"
  expect mistake_in("routine main(n);call main();end") == "2: main takes 1 argument, not 0"
  expect mistake_in("routine main();a:;a:;end") == "3: there's already a label a"
  expect mistake_in("routine f();a:;end;routine main();goto a;end")
    == "5: there's no label a in this routine"
}

test "a name may be used above the line that defines it" {
  expect mistake_in("routine main();goto a;print x;a:;x = call f();end;routine f();end") == "none"
}
