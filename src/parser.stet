// Reads a pipeline file, and hands each step to precompute.stet once it has been read.
import scan { Scanner }
import ./expression { Named, name_bytes }
import ./expression_parser {
  check_names_differ, eat_keyword, expect_keyword, next_offset, parse_expression,
}
import ./pipeline {
  Aggregate, Flatten, Grouping, Output, Pipeline, SortKey, Step, StreamId, Total, WrittenStep,
}
import ./precompute

// Fused steps nest, so the longest chain has to fit on the stack.
const max_chain_steps = 1000

// So does the deepest value, and each step can wrap a value as deeply as its expressions nest.
const max_chain_height = 10_000

// The end of a chain, how many steps lead to it from the source, and the sum of their heights.
type Chain { stream: StreamId, length: Int = 0, height: Int = 0 }

type Parser {
  input: Scanner,
  lines: scan.LineIndex,
  chains: Map<Text, Chain> = Map(),
  steps: List<WrittenStep> = [],
  outputs: List<Output> = [],
}

pub fn parse(text: Str) -> Pipeline {
  var parser = Parser { input: expression_parser.scanner(text), lines: scan.LineIndex.new(text) }
  expect_keyword(edit parser.input, "source")
  source = parse_name(edit parser.input)
  parser.chains[source] = Chain { stream: 0 }
  while parser.input.skip_to_token() is not none { parser.parse_statement() }
  if parser.outputs.is_empty() { fail parser.input.error("the pipeline has no output") }

  Pipeline { source, steps: parser.steps, outputs: parser.outputs }
}

fn parse_name(edit input: Scanner) -> Text {
  start = next_offset(edit input)
  name = input.eat_word(name_bytes)
  if not expression.is_plain_name(name) { fail input.error_at(start, "expected a name") }
  name
}

// Reads `NAME = CHAIN`, `output NAME = CHAIN` or `output NAME`.
fn Parser.parse_statement(edit self) {
  start = next_offset(edit @input)
  if eat_keyword(edit @input, "source") { fail @input.error_at(start, "a file has one source") }
  if swallowed_output(@input.text[..start]) is some(at) {
    fail @input.error_at(at, "the statement before this output isn't finished")
  }

  is_output = eat_keyword(edit @input, "output")
  name_start = next_offset(edit @input)
  name = parse_name(edit @input)
  if @input.eat_token("=") {
    if @chains.has(name) {
      fail @input.error_at(name_start, "\"{name}\" is already defined")
    }

    chain = @parse_chain()
    @chains[name] = chain
  } else if not is_output {
    fail @input.error_at(start, "expected \"|\" and a step, or a definition such as {name} = ...")
  }

  if not is_output { return }
  if @outputs.any(output => output.name == name) {
    fail @input.error_at(name_start, "\"{name}\" is already an output")
  }

  @outputs.push(Output { name, stream: @chain_named(name, name_start).stream })
}

// A statement that isn't finished reads the next one's `output` as a field or a name. Given the
// text before a statement, this finds an `output` that's just ahead of it on the same line.
fn swallowed_output(before: Str) -> Size? {
  front = try before.trim_end().strip_suffix("output")
  if before[front.size..].has('\n') { return none }
  if front.bytes.last() is some(byte) and name_bytes.has(byte) { none } else { front.size }
}

// Reads a word that a step can end without, unless it's the name that the next statement defines.
fn eat_optional_word(edit input: Scanner, word: Str) -> Bool {
  var ahead = copy input
  if eat_keyword(edit ahead, word) and ahead.eat_token("=") { return false }
  eat_keyword(edit input, word)
}

fn Parser.chain_named(self, name: Str, start: Size) -> Chain {
  @chains.get(name) else fail @input.error_at(start, "\"{name}\" isn't defined above")
}

fn Parser.parse_chain(edit self) -> Chain {
  name_start = next_offset(edit @input)
  name = parse_name(edit @input)
  var chain = @chain_named(name, name_start)
  while @input.eat_token("|") {
    start = next_offset(edit @input)
    if chain.length == max_chain_steps {
      fail @input.error_at(start, "a chain can't have more than {max_chain_steps} steps")
    }

    var step = parse_step(edit @input)
    precompute.in_step(edit step)
    @steps.push(WrittenStep { step, input: chain.stream, line: @lines.line_at(start) })
    chain = Chain {
      stream: @steps.size,
      length: chain.length + 1,
      height: chain.height + step.height(),
    }

    if chain.height > max_chain_height {
      fail @input.error_at(start, "together, this chain's expressions are nested too deeply")
    }
  }

  chain
}

fn parse_step(edit input: Scanner) -> Step {
  start = next_offset(edit input)
  match input.eat_word(name_bytes) {
    "filter" => :filter(parse_expression(edit input))
    "map" => :map(parse_expression(edit input))
    "flatten" => :flatten(parse_flatten(edit input))
    "limit" => :limit(parse_count(edit input))
    "skip" => :skip(parse_count(edit input))
    "running" => :running(parse_running(edit input))
    "sort" => :sort(parse_sort_keys(edit input))
    "group" => :group(parse_grouping(edit input))
    else => fail input.error_at(
      start,
      "expected filter, map, flatten, limit, skip, running, sort or group",
    )
  }
}

fn parse_flatten(edit input: Scanner) -> Flatten {
  items = parse_expression(edit input)
  if eat_optional_word(edit input, "as") { return Flatten { items, name: parse_name(edit input) } }

  // The last name of a deeper path could be that of another field, which the items would overwrite.
  :field(:current, name) = items else fail input.error("expected \"as\" and a name for each item")
  Flatten { items, name }
}

fn parse_count(edit input: Scanner) -> Size {
  start = next_offset(edit input)
  count = input.eat_word(name_bytes).to_int()
    else fail input.error_at(start, "expected a whole number of records")
  Size.of(count) else fail input.error_at(start, "this count is too large")
}

fn parse_sort_keys(edit input: Scanner) -> List<SortKey> {
  expect_keyword(edit input, "by")
  var keys = List<SortKey>()
  loop {
    start = next_offset(edit input)
    value = parse_expression(edit input)
    if not value.reads_record() {
      fail input.error_at(
        start,
        `this sort key reads nothing from the record: a field is written as name or it["odd name"]`,
      )
    }

    is_descending =
      not eat_optional_word(edit input, "asc") and eat_optional_word(edit input, "desc")
    keys.push(SortKey { value, is_descending })
    if not input.eat_token(",") { return keys }
  }
}

fn parse_running(edit input: Scanner) -> List<Total> {
  start = next_offset(edit input)
  totals = parse_totals(edit input)
  check_names_differ(totals.map(total => total.name), input, start)
  if totals.any(total => total.aggregate is :collect) {
    fail input.error_at(start, "collect holds a list, so only a group can use it")
  }

  totals
}

// Reads `by KEYS`, `{TOTALS}` or both.
fn parse_grouping(edit input: Scanner) -> Grouping {
  start = next_offset(edit input)
  var keys = List<Named>()
  if eat_keyword(edit input, "by") {
    keys.push(expression_parser.parse_named(edit input))
    while input.eat_token(",") { keys.push(expression_parser.parse_named(edit input)) }
  }

  has_totals = input.skip_to_token() == '{'
  if keys.is_empty() and not has_totals { fail input.error("expected \"by\" or \"\{\"") }
  totals = if has_totals { parse_totals(edit input) } else { List<Total>() }
  check_names_differ(keys.map(key => key.name) + totals.map(total => total.name), input, start)
  Grouping { keys, totals }
}

fn parse_totals(edit input: Scanner) -> List<Total> {
  input.expect_token("\{")
  expression_parser.parse_items(edit input, "}", (edit rest) => parse_total(edit rest))
}

fn parse_total(edit input: Scanner) -> Total {
  name = expression_parser.eat_label(edit input)
    else fail input.error("expected a named total, such as spent: sum(price)")
  start = next_offset(edit input)
  aggregate = Aggregate.from_name(input.eat_word(name_bytes)) else {
    names = Aggregate.all.map(known => known.name).join(", ")
    fail input.error_at(start, "expected one of {names}")
  }

  input.expect_token("(")
  if aggregate is :count and input.eat_token(")") { return Total { name, aggregate, of: :current } }
  of = parse_expression(edit input)
  input.expect_token(")")
  Total { name, aggregate, of }
}
