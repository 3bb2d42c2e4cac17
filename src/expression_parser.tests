fn parse(text: Str) -> Expression {
  var input = scanner(text)
  parsed = parse_expression(edit input)
  input.expect_end()
  parsed
}

fn mistake(text: Str) -> Text {
  _ = parse(text) catch e { return "{e.column}: {e.message}" }
  "no mistake"
}

test "an expression is printed as it was written" {
  text = each(
    `a.b.c + d["e f"][0] * -2.5`,
    `a - (b - c) - d % (e / f)`,
    `(1).5 + (2).a`,
    `not (a or b) and not c == null or (d < e) == true`,
    `"x\n\"" if a else (b if c else d) if e else it.if`,
    `{**it, id, "a b": [1, len(order)], nothing: {}, name: user.name}`,
  )
  expect parse(text).text() == text
}

test "operators bind as they do in Python" {
  expect parse("a or b and not c < d + e * -f.g")
    == parse("a or (b and (not (c < (d + (e * (-(f.g)))))))")
  expect parse("a - b - c") == parse("(a - b) - c")
  expect parse("\{user.name, # a comment\n id,}") == parse("\{name: user.name, id: id}")
}

test "the loop program names the record" {
  expect parse(`{**it, id, n: a.b + 1}`).text(:loops("r2"))
    == `{**r2, "id": r2.id, "n": r2.a.b + 1}`
}

test "a mistake is explained, with its place" {
  expect mistake("a + ") == "5: expected a value"
  expect mistake("1 < a < 3") == "8: comparisons can't be chained: join them with \"and\""
  expect mistake("a if b") == "7: expected \"else\""
  expect mistake("[a b]") == "4: expected \",\" or \"]\""
  expect mistake("1.") == "3: expected a digit"
  expect mistake(`"abc`) == "1: this text isn't closed, or has a bad escape"
  expect mistake("len(a, b)") == "1: len takes 1 argument"
  expect mistake("\{a * b}") == "2: this needs a name, as in total: a * b"
  expect mistake("sum(a)")
    == "1: there's no function \"sum\" here, only len, lower, split, contains, round, coalesce"
}

test "an expression that could overflow the stack is refused" {
  text = each("(".repeat(500), "-".repeat(500), "a" + "+a".repeat(1100), "a" + ".a".repeat(1100))
  expect mistake(text) == "1: this expression is nested too deeply"
  expect mistake("\{a:".repeat(500)).ends_with(": this expression is nested too deeply")
}
