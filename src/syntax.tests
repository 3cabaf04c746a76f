fn statement_of(text: Str) -> Statement { parse(text)[0].statement }

fn mistake_in(text: Str) -> Text {
  _ = parse(text) catch mistake { return "{mistake.line}: {mistake.message}" }
  "none"
}

test "each kind of statement" {
  a = Value.register("a")
  expect statement_of("routine f(a, b)") == :routine("f", ["a", "b"])
  expect statement_of("routine f()") == :routine("f", [])
  expect statement_of("end") == :end
  expect statement_of("again:") == :label("again")
  expect statement_of("x = a") == :move("x", a)
  expect statement_of("x = [a]") == :load("x", Address { base: a, offset: :number(0) })
  expect statement_of("[a + 1] = a") == :store(Address { base: a, offset: :number(1) }, a)
  expect statement_of("x = alloc a") == :allocate("x", a)
  expect statement_of("goto again") == :jump("again")
  expect statement_of("call f()") == :call(none, "f", [])
  expect statement_of("x = call f(a, 2)") == :call("x", "f", [a, :number(2)])
  expect statement_of("return") == :leave(:number(0))
  expect statement_of("return a") == :leave(a)
  expect statement_of("print a") == :print(a)
}

test "each operator and comparison" {
  operator = each(Operator.all)
  expect statement_of("x=1{operator.symbol}2") == :compute("x", :number(1), operator, :number(2))
  comparison = each(Comparison.all)
  expect statement_of("if 1{comparison.symbol}2 goto x")
    == :branch(:number(1), comparison, :number(2), "x")
}

test "any 64-bit number can be written" (n: Int) {
  expect statement_of("x = {n} -{n}") == :compute("x", :number(n), :subtract, :number(n))
}

test "a name may begin with a keyword" {
  expect statement_of("ending = caller") == :move("ending", :register("caller"))
}

test "blank lines, comments and a Windows editor's marks are skipped" {
  lines = parse("\u{FEFF}# one\r\n\r\n  end  # three\r\n\treturn # four")
  expect lines.map(line => line.number) == [3, 4]
}

test "a mistake has its line and says what was expected" {
  expect mistake_in("end\nx = 1 + 2 + 3") == "2: expected the end of the line"
  expect mistake_in("jump away") == "1: expected = or : after jump"
  expect mistake_in("x =") == "1: expected a register or a number"
  expect mistake_in("1x = 2") == "1: expected a statement"
  expect mistake_in("x = end") == "1: expected a register or a number, but end is a keyword"
  expect mistake_in("if x goto y") == "1: expected a comparison"
  expect mistake_in("if x < 1 y") == "1: expected goto"
  expect mistake_in("call f(1 2)") == "1: expected , or )"
  expect mistake_in("call f(1,)") == "1: expected a register or a number"
  expect mistake_in("x = 9223372036854775808")
    == "1: 9223372036854775808 isn't a whole number of 64 bits"
}
