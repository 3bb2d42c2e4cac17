fn mistake(text: Str) -> Text {
  _ = parse(text) catch e { return "{e.line}:{e.column}: {e.message}" }
  "no mistake"
}

test "each step reads the one before it, or the name that its chain starts from" {
  parsed = parse("""
    source orders  # one on each line
    paid = orders
      | filter is_paid
      | flatten items
    output first = paid | limit 3
    output rest = paid | skip 3 | map \{id}
    output orders
    """)
  expect parsed.source == "orders"
  expect parsed.steps.map(written => "{written.line} {written.input} {written.step.text()}") == [
    "3 0 filter is_paid",
    "4 1 flatten items as items",
    "5 2 limit 3",
    "6 2 skip 3",
    "6 4 map \{id}",
  ]
  expect parsed.outputs.map(output => "{output.name} {output.stream}")
    == ["first 3", "rest 5", "orders 0"]
}

test "a mistake in a definition is explained, with its place" {
  expect mistake("") == "1:1: expected \"source\""
  expect mistake("source s") == "1:9: the pipeline has no output"
  expect mistake("source s\nsource t") == "2:1: a file has one source"
  expect mistake("source s\na = a") == "2:5: \"a\" isn't defined above"
  expect mistake("source s\noutput a") == "2:8: \"a\" isn't defined above"
  expect mistake("source s\ns = s") == "2:1: \"s\" is already defined"
  expect mistake("source s\noutput s\noutput s") == "3:8: \"s\" is already an output"
  expect mistake("source s\na = s limit 1")
    == "2:7: expected \"|\" and a step, or a definition such as limit = ..."
}

test "a mistake in a step is explained, with its place" {
  expect mistake("source s\na = s | take 1").starts_with("2:9: expected filter, map")
  expect mistake("source s\na = s | limit -1") == "2:15: expected a whole number of records"
  expect mistake("source s\na = s | flatten [1]")
    == "2:20: expected \"as\" and a name for each item"
}

test "a chain has up to 1,000 steps, however many names it goes through" {
  longest = "source s\noutput a = s{" | skip 1".repeat(1000)}"
  expect parse(longest).steps.size == 1000
  expect mistake("{longest}\nb = a | skip 1") == "3:9: a chain can't have more than 1000 steps"
}

test "a mistake in a total is explained, with its place" {
  expect mistake("source s\na = s | running \{sum(x)}")
    == "2:18: expected a named total, such as spent: sum(price)"
  expect mistake("source s\na = s | running \{t: x}")
    .starts_with("2:21: expected one of count, sum")
  expect mistake("source s\na = s | running \{t: count(), t: sum(x)}")
    == "2:17: two fields are named \"t\""
}

test "a mistake in a group is explained, with its place" {
  expect mistake("source s\na = s | group x") == "2:15: expected \"by\" or \"\{\""
  expect mistake("source s\na = s | group by x \{x: count()}") == "2:15: two fields are named \"x\""
  expect mistake("source s\na = s | running \{all: collect(x)}")
    == "2:17: collect holds a list, so only a group can use it"
}

test "a step is printed as it was written" {
  step = each(
    "running \{n: count(), known: count(x)}",
    "sort by a desc, b + 1",
    "group by a, day: lower(b) \{all: collect(it)}",
    "group by a",
    "group \{\"in all\": sum(x)}",
  )
  expect parse("source s output a = s | {step}").steps[0].step.text() == step
}

test "a chain is refused if its values could nest too deeply for the stack" {
  wrap = "\n| map \{a: {"[".repeat(190)} it {"]".repeat(190)}}"
  expect mistake("source s output a = s{wrap.repeat(52)}") == "no mistake"
  expect mistake("source s output a = s{wrap.repeat(999)}")
    == "54:3: together, this chain's expressions are nested too deeply"
}

test "a step that isn't finished can't take the next output's keyword for a field" {
  expect mistake("source s\noutput a = s | sort by x,\noutput b = s | limit 1")
    == "3:1: the statement before this output isn't finished"
}

test "a stream can be named desc, even after a sort" {
  parsed = parse("source s\nasc = s | sort by x\ndesc = s | sort by x desc\noutput desc")
  expect parsed.steps.map(written => written.step.text()) == ["sort by x", "sort by x desc"]
}

fn parsed_or_none(text: Str) -> Pipeline? {
  parse(text) catch _ { return none }
}

// Each chain is cut off at every character, so most of them aren't finished.
test "the next statement never changes a chain, or whether it's accepted" {
  chain = each(
    "s | filter not a.b and c or -d < 1 | limit 10",
    "s | map a if b else \{c, **d} | skip 1",
    "s | flatten a | flatten b[0] as c",
    "s | running \{n: count()} | sort by a, b desc, c asc",
    "s | group by a, b: c + 1 \{n: sum(d)}",
  )
  first = "source s output first = {chain.first_bytes(each(0..=chain.size))}"
  name = each("next", "as", "asc", "desc", "by", "limit")
  (next, outputs) =
    each(("output {name} = s", ["first", name]), ("{name} = s output {name}", ["first", name]))

  together = parsed_or_none(first + each(" ", "\n", "  # a comment\n\n  ") + next)
  expect together?.steps == parsed_or_none(first)?.steps
  if together is some(both) {
    expect both.outputs.map(output => output.name[..]) == outputs
  }
}

test "a chain can end in a field named output" {
  ending = each("output\n", "output  # the output\n", "(output) ", "last_output ")
  parsed = parse("source s a = s | sort by {ending}b = a output b")
  expect parsed.outputs == [Output { name: "b", stream: 1 }]
}

test "a map can't lose a field to another of the same name" {
  expect mistake("source s\noutput a = s | map \{customer.name, product.name}")
    == "2:20: two fields are named \"name\""
}

test "wherever fields are listed, they're accepted just when their names all differ" {
  spellings: List<(Str, Str)> = [
    ("a", "a"),
    ("a", "x.a"),
    ("a", `"\u0061": 1`),
    ("b", "b: a"),
    ("c", "it.c"),
    ("A", "A"),
  ]
  fields = [each(spellings), each(spellings), each(spellings)]
  written = fields.map(field => field.1)
  step = each(
    "map \{{written.join(", ")}}",
    "map \{{written.join(", **it, ")}}",
    "filter x == [\{inner: \{{written.join(", ")}}}]",
    "group by {written.join(", ")}",
    "group by {written[..2].join(", ")} \{{fields[2].0}: count()}",
    "running \{{fields.map(field => "{field.0}: count()").join(", ")}}",
  )
  found = mistake("source s output a = s | {step}")
  if Set.of(fields.map(field => copy field.0)).size == 3 {
    expect found == "no mistake"
  } else {
    expect found.contains(": two fields are named ")
  }
}

test "with no name, a flatten is accepted just when it replaces the list that it reads" {
  parts = ["", ".a", ".b", "[0]", `["a"]`]
  root = each("it", "(it)", "a", "(a)", "[it]", `{a: b}`, "coalesce(a, it)", "-a", "b + a")
  items = root + each(parts) + each(parts)
  bare = "source s output x = s | flatten {items}"
  expect mistake("{bare} as item") == "no mistake"

  field = items.replace("(it)", "it").replace("(a)", "a").trim_prefix("it.")
  if field is "a" | "b" {
    expect parse(bare).steps[0].step.text() == "flatten {field} as {field}"
  } else {
    expect mistake(bare).ends_with(": expected \"as\" and a name for each item")
  }
}

// Each place where a step takes an expression, with _ for that.
const places_in_steps: List<Text> = [
  "filter _",
  "map _",
  "flatten _ as x",
  `running {t: sum(_)}`,
  "sort by a, [a, _] desc",
  "group by k: _",
  `group {t: collect(_)}`,
]

// Each place where an expression holds another. The rest of it reads nothing from the record.
const places_in_expressions: List<Text> = [
  "_",
  "(_).a",
  "(_)[0]",
  "[1][_]",
  "-(_)",
  "(not _)",
  "(_ + 1)",
  "(1 == _)",
  "(_ if true else 1)",
  "(1 if _ else 2)",
  "(1 if false else _)",
  "len(_)",
  "contains(_, 1)",
  "contains([1], _)",
  "[1, _]",
  `{a: 1, b: _}`,
  `{**_}`,
]

test "wherever it stands, a bare true or false is accepted only in lower case" {
  word = each("true", "false")
  capitals = each(0..1 << word.size)
  var spelled = ""
  for at, letter in word.bytes {
    spelled.push(if ((capitals >> at) & 1) == 1 { letter.upper_ascii() } else { letter })
  }

  for step in places_in_steps {
    for place in places_in_expressions {
      text = "source s output a = s | {step.replace("_", place)}"
      found = mistake(text.replace("_", spelled))
      if spelled == word {
        expect found == "no mistake"
      } else {
        expect found.starts_with("1:{text.find_or_end('_') + 1}: write {word} in lower case")
      }
    }
  }
}

test "a field's name can't be left to a bare True" {
  step = each(`map {True}`, "group by True", "flatten True", "sort by True")
  expect mistake("source s output a = s | {step}").contains(": write true in lower case")
}

test "True is still a name where it can't be taken for a value, and so are other words" {
  step = each(
    `map {True: 1, a: it.True, b: it["FALSE"], c: user.False, it.TRUE}`,
    "flatten it.True",
    "flatten items as True",
    `group by True: a {False: count()}`,
    "sort by NULL, None, Truer, is_True, IT",
  )
  expect mistake("source True output False = True | {step}") == "no mistake"
}

test "a sort key is accepted just when some part of it reads the record" {
  (readers, constants) =
    (["a", "it", `it["a b"]`], ["1", `"a"`, "null", "true", "[]", `{}`, "1 / 0"])
  (before, after) = each(("", ""), ("a, ", " desc"), ("", " asc, a"))
  start = "source s output a = s | sort by {before}"
  for outer in places_in_expressions {
    for inner in places_in_expressions {
      text = start + outer.replace("_", inner) + after
      for part in readers { expect mistake(text.replace("_", part)) == "no mistake" }
      for part in constants {
        expect mistake(text.replace("_", part))
          .starts_with("1:{start.size + 1}: this sort key reads nothing from the record")
      }
    }
  }
}
