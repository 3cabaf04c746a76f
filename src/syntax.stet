// Reads the machine's assembly language, which has one statement on each line. README.md lists the
// statements. Names are only collected here, and the assembler finds what they refer to.
import scan

// Something that's wrong with a program's text.
pub data Mistake { line: Int, message: Text }

pub type Value = register(Str) | number(Int)

pub table Operator | symbol: Str {
  add              | "+"
  subtract         | "-"
  multiply         | "*"
  divide           | "/"
  remainder        | "%"
  bit_and          | "&"
  bit_or           | "|"
  bit_xor          | "^"
  shift_left       | "<<"
  shift_right      | ">>"
}

// These are tried in order, so "<=" has to come before "<".
pub table Comparison | symbol: Str {
  equal              | "=="
  unequal            | "!="
  at_most            | "<="
  at_least           | ">="
  less               | "<"
  greater            | ">"
}

pub data Address { base: Value, offset: Value }

pub type Statement =
  | routine(name: Str, parameters: List<Str>)
  | end
  | label(Str)
  | move(target: Str, source: Value)
  | compute(target: Str, left: Value, operator: Operator, right: Value)
  | load(target: Str, address: Address)
  | store(address: Address, source: Value)
  | allocate(target: Str, count: Value)
  | jump(label: Str)
  | branch(left: Value, comparison: Comparison, right: Value, label: Str)
  | call(target: Str?, routine: Str, arguments: List<Value>)
  | leave(Value)
  | print(Value)

pub data Line { number: Int, statement: Statement }

const word_bytes = ascii_set_where(c => c is 'a'..='z' | 'A'..='Z' | '0'..='9' | '_')
const keywords: List<Text> = ["routine", "end", "alloc", "goto", "if", "call", "return", "print"]

// Returns a file's bytes as text.
pub fn decode(bytes: [u8]) -> Str {
  if bytes.utf8() is some(text) { return text }
  index = bytes.split('\n').list().find_where(line => line.utf8() is none)
    else panic("no character has a line break inside it")
  fail Mistake { line: index + 1, message: "this line isn't UTF-8 text" }
}

// Returns the statements, without the blank lines and the comments.
pub fn parse(source: Str) -> List<Line> {
  var lines = List<Line>()
  for index, text in source.trim_prefix("\u{FEFF}").lines() {
    number = index + 1
    var input = scan.new(text, scan.Comments { line: "#" })
    if input.skip_to_token() is none { continue }
    statement = parse_line(edit input) catch e { fail Mistake { line: number, message: e.message } }
    lines.push(Line { number, statement })
  }

  lines
}

fn parse_line(edit input: scan.Scanner) -> Statement {
  statement = parse_statement(edit input)
  if input.skip_to_token() is not none { fail input.error("expected the end of the line") }
  statement
}

fn parse_statement(edit input: scan.Scanner) -> Statement {
  if input.eat_keyword("routine", word_bytes) { return parse_heading(edit input) }
  if input.eat_keyword("end", word_bytes) { return :end }
  if input.eat_keyword("goto", word_bytes) { return :jump(parse_name(edit input, "a label")) }
  if input.eat_keyword("if", word_bytes) { return parse_branch(edit input) }
  if input.eat_keyword("call", word_bytes) { return parse_call(edit input, none) }
  if input.eat_keyword("print", word_bytes) { return :print(parse_value(edit input)) }
  if input.eat_keyword("return", word_bytes) {
    return :leave(if input.skip_to_token() is none { :number(0) } else { parse_value(edit input) })
  }

  if input.eat_token("[") {
    address = parse_address(edit input)
    input.expect_token("=")
    return :store(address, parse_value(edit input))
  }

  name = parse_name(edit input, "a statement")
  if input.eat_token(":") { return :label(name) }
  if not input.eat_token("=") { fail input.error("expected = or : after {name}") }
  parse_assignment(edit input, name)
}

fn parse_assignment(edit input: scan.Scanner, target: Str) -> Statement {
  if input.eat_token("[") { return :load(target, parse_address(edit input)) }
  if input.eat_keyword("alloc", word_bytes) { return :allocate(target, parse_value(edit input)) }
  if input.eat_keyword("call", word_bytes) { return parse_call(edit input, target) }

  left = parse_value(edit input)
  for operator in Operator.all {
    if input.eat_token(operator.symbol) {
      return :compute(target, left, operator, parse_value(edit input))
    }
  }

  :move(target, left)
}

fn parse_branch(edit input: scan.Scanner) -> Statement {
  left = parse_value(edit input)
  for comparison in Comparison.all {
    if input.eat_token(comparison.symbol) {
      right = parse_value(edit input)
      if not input.eat_keyword("goto", word_bytes) { fail input.error("expected goto") }
      return :branch(left, comparison, right, parse_name(edit input, "a label"))
    }
  }

  fail input.error("expected a comparison")
}

fn parse_heading(edit input: scan.Scanner) -> Statement {
  name = parse_name(edit input, "a routine's name")
  var parameters = List<Str>()
  while has_next_item(edit input, parameters.size) {
    parameters.push(parse_name(edit input, "a parameter"))
  }

  :routine(name, parameters)
}

fn parse_call(edit input: scan.Scanner, target: Str?) -> Statement {
  name = parse_name(edit input, "a routine's name")
  var arguments = List<Value>()
  while has_next_item(edit input, arguments.size) { arguments.push(parse_value(edit input)) }
  :call(target, name, arguments)
}

// Reads the punctuation of a list in parentheses, up to its next item or past its end.
fn has_next_item(edit input: scan.Scanner, items_so_far: Size) -> Bool {
  if items_so_far == 0 { input.expect_token("(") }
  if input.eat_token(")") { return false }
  if items_so_far > 0 and not input.eat_token(",") { fail input.error("expected , or )") }
  true
}

// Reads what follows an opening bracket.
fn parse_address(edit input: scan.Scanner) -> Address {
  base = parse_value(edit input)
  offset: Value = if input.eat_token("+") { parse_value(edit input) } else { :number(0) }
  input.expect_token("]")
  Address { base, offset }
}

fn parse_value(edit input: scan.Scanner) -> Value {
  if input.skip_to_token() is not some('0'..='9' | '-') {
    return :register(parse_name(edit input, "a register or a number"))
  }

  start = input.offset()
  _ = input.eat("-")
  input.skip_while(word_bytes)
  digits = input.text_since(start)
  :number(digits.to_int() else fail input.error("{digits} isn't a whole number of 64 bits"))
}

fn parse_name(edit input: scan.Scanner, wanted: Str) -> Str {
  name = input.eat_word(word_bytes)
  if name.is_empty() or name[0].is_digit() { fail input.error("expected {wanted}") }
  if keywords.any(keyword => keyword == name) {
    fail input.error("expected {wanted}, but {name} is a keyword")
  }

  name
}
