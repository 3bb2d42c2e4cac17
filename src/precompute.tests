import ./expression_parser

// Each has a _ for a part. Some read the record, some don't, and some fail.
const forms: List<Text> = [
  "_",
  "[_, 2]",
  `{a: _, **{b: 1}}[k]`,
  `{a: [_]}.a`,
  "-len([_]) + 1",
  "contains(_, n)",
  "contains([3, 1, [1]], _)",
  "([_] if not [true][0] else [1 / 0])",
  "coalesce(_, [1 / 0])",
]

// Returns the value as JSON, or the reason for the failure.
fn answer(expression: Expression) -> Text {
  record = Record.parse(`{"n":1,"k":"a"}`)
  evaluate(expression, record).json() catch e { e.reason }
}

test "working out an expression's tables changes neither its answer nor how it's printed" {
  text = each(forms).replace("_", each(forms)).replace("_", each("1", "n", `"a"`, "null", "1 / 0"))
  var input = expression_parser.scanner(text)
  written = expression_parser.parse_expression(edit input)
  input.expect_end()
  var precomputed = copy written
  in_expression(edit precomputed)

  expect answer(precomputed) == answer(written)
  expect precomputed.text() == written.text()
  expect precomputed.text(:loops("r")) == written.text(:loops("r"))
  expect precomputed.height() == written.height()
  expect precomputed.reads_record() == written.reads_record()
}
