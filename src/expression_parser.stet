// Reads expressions, by recursive descent.
import json
import scan { Scanner }
import ./expression { Binary, Expression, Function, Level, Member, Named, name_bytes }
import ./number { Number }
import ./value { text_value }

// Everything that walks an expression recurses, so its height has to fit on the stack.
const max_height = 1000

const digits = ascii_set("0123456789")

pub fn scanner(text: Str) -> Scanner { scan.new(text, scan.Comments { line: "#" }) }

// Returns where the next token starts, for an error about it.
pub fn next_offset(edit input: Scanner) -> Size {
  _ = input.skip_to_token()
  input.offset()
}

pub fn eat_keyword(edit input: Scanner, word: Str) -> Bool { input.eat_keyword(word, name_bytes) }

pub fn expect_keyword(edit input: Scanner, word: Str) {
  if not eat_keyword(edit input, word) { fail input.error("expected \"{word}\"") }
}

// Reads items with commas between them, up to `closer`. A comma may follow the last one.
pub fn parse_items<T, E>(
  edit input: Scanner,
  closer: Str,
  parse_item: fn(edit Scanner) -> T fails E | scan.ParseError,
) -> List<T> {
  var items = List<T>()
  while not input.eat_token(closer) {
    items.push(parse_item(edit input))
    if input.eat_token(closer) { break }
    if not input.eat_token(",") { fail input.error("expected \",\" or \"{closer}\"") }
  }

  items
}

pub fn parse_expression(edit input: Scanner) -> Expression {
  start = next_offset(edit input)
  parse_at(edit input, :choice) catch TooDeep(_) {
    fail input.error_at(start, "this expression is nested too deeply")
  }
}

// Reads an expression whose operators bind at least as tightly as `level`.
fn parse_at(edit input: Scanner, level: Level) -> Expression {
  max_depth 200

  var left = parse_operand(edit input, level), is_comparison = false
  while eat_binary(edit input, level) is some(operator) {
    if is_comparison and operator.level is :comparison {
      fail input.error("comparisons can't be chained: join them with \"and\"")
    }

    is_comparison = operator.level is :comparison
    left = :binary(operator, left, parse_at(edit input, operator.level.tighter()))
    if left.height() > max_height { fail TooDeep {} }
  }

  if level is not :choice or not eat_keyword(edit input, "if") { return left }
  condition = parse_at(edit input, :either)
  expect_keyword(edit input, "else")
  :choice(condition, left, parse_at(edit input, :choice))
}

fn eat_binary(edit input: Scanner, level: Level) -> Binary? {
  for operator in Binary.all {
    if Int(operator.level) < Int(level) { continue }
    is_next = if operator is :either | :both {
      eat_keyword(edit input, operator.symbol)
    } else {
      input.eat_token(operator.symbol)
    }

    if is_next { return operator }
  }

  none
}

fn parse_operand(edit input: Scanner, level: Level) -> Expression {
  if Int(level) <= Int(Level.inverse) and eat_keyword(edit input, "not") {
    return :inverse(parse_at(edit input, :inverse))
  }

  if input.eat_token("-") { return :negative(parse_at(edit input, :negative)) }

  var operand = parse_atom(edit input)
  loop {
    if input.eat_token(".") {
      name = input.eat_word(name_bytes)
      if name.is_empty() { fail input.error("expected a field's name") }
      operand = :field(operand, name)
    } else if input.eat_token("[") {
      operand = :index(operand, parse_at(edit input, :choice))
      input.expect_token("]")
    } else {
      return operand
    }

    if operand.height() > max_height { fail TooDeep {} }
  }
}

fn parse_atom(edit input: Scanner) -> Expression {
  if input.eat_token("(") {
    inner = parse_at(edit input, :choice)
    input.expect_token(")")
    return inner
  }

  if input.eat_token("[") { return :list(parse_list(edit input, "]")) }
  match input.skip_to_token() {
    some('{') => :record(parse_members(edit input))
    some('"') => :constant(text_value(parse_text(edit input)))
    some('0'..='9') => :constant(:number(parse_number(edit input)))
    else => parse_word(edit input)
  }
}

fn parse_list(edit input: Scanner, closer: Str) -> List<Expression> {
  parse_items(edit input, closer, (edit rest) => parse_at(edit rest, :choice))
}

fn parse_word(edit input: Scanner) -> Expression {
  start = next_offset(edit input)
  word = input.eat_word(name_bytes)
  match word {
    "null" => return :constant(:null)
    "true" | "false" => return :constant(:bool(word == "true"))
    "it" => return :current
    else => if not expression.is_plain_name(word) { fail input.error_at(start, "expected a value") }
  }

  if not input.eat_token("(") {
    // As a field, True would be missing, and so `==` to any other that's missing.
    lower = word.lower_ascii()
    if lower is "true" | "false" {
      fail input.error_at(
        start,
        "write {lower} in lower case, or it.{word} for a field of that name",
      )
    }

    return :field(:current, word)
  }

  function = Function.from_name(word) else {
    names = Function.all.map(known => known.name).join(", ")
    fail input.error_at(start, "there's no function \"{word}\" here, only {names}")
  }

  arguments = parse_list(edit input, ")")
  if arguments.size != function.arity {
    fail input.error_at(start, "{word} takes {function.arity.with_noun("argument", "arguments")}")
  }

  :call(function, arguments)
}

fn parse_number(edit input: Scanner) -> Number {
  start = input.offset()
  input.skip_while(digits)
  if input.eat(".") and input.eat_while(digits).is_empty() { fail input.error("expected a digit") }
  Number.parse(input.text_since(start))
    else fail input.error_at(start, "this number has too many digits")
}

// Text is written as in JSON.
fn parse_text(edit input: Scanner) -> Text {
  start = input.offset()
  _ = input.next()
  while input.next() is some(c) and c is not '"' | '\n' {
    if c == '\\' { _ = input.next() }
  }

  json.unquote(input.text_since(start))
    else fail input.error_at(start, "this text isn't closed, or has a bad escape")
}

// A field may replace one that `**` brings in, but not one that's written beside it.
fn parse_members(edit input: Scanner) -> List<Member> {
  start = input.offset()
  input.expect_token("\{")
  members = parse_items(edit input, "}", (edit rest) => parse_member(edit rest))
  names: List<Text> =
    members.filter_map(member => if member is :named(named) { named.name } else { none })
  check_names_differ(names, input, start)
  members
}

pub fn check_names_differ(names: [Text], input: Scanner, start: Size) {
  var seen = Set<Text>()
  for name in names {
    if seen.has(name) {
      fail input.error_at(start, "two fields are named \"{name}\"")
    }

    seen.add(name)
  }
}

fn parse_member(edit input: Scanner) -> Member {
  if input.eat_token("**") { return :spread(parse_at(edit input, :choice)) }
  :named(parse_named(edit input))
}

// A field that isn't given a name keeps its own.
pub fn parse_named(edit input: Scanner) -> Named {
  if eat_label(edit input) is some(name) {
    return Named { name, value: parse_expression(edit input) }
  }

  start = next_offset(edit input)
  value = parse_expression(edit input)
  :field(_, name) =
    value else fail input.error_at(start, "this needs a name, as in total: {value.text()}")
  Named { name, value }
}

// Reads `name:` or `"name":`, if that's next.
pub fn eat_label(edit input: Scanner) -> Text? {
  var ahead = copy input
  name = if ahead.skip_to_token() == '"' {
    parse_text(edit ahead)
  } else {
    word = ahead.eat_word(name_bytes)
    if word.is_empty() { return none }
    copy word
  }

  if not ahead.eat_token(":") { return none }
  input = ahead
  name
}
