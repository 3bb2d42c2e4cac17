import ./expression_parser
import ./precompute

const sample = `{"price":19.99,"count":3,"name":"Émile","tags":["a","b"],"user":{"id":7},"a b":1}`

// The expression as a step would have it.
fn compiled(text: Str) -> Expression {
  var input = expression_parser.scanner(text)
  var expression = expression_parser.parse_expression(edit input)
  input.expect_end()
  precompute.in_expression(edit expression)
  expression
}

// Returns the value as JSON, or the reason for the failure.
fn answer(text: Str) -> Text {
  expression = compiled(text)
  record = Record.parse(sample)
  evaluate(expression, record).json() catch e { e.reason }
}

test "operators" {
  expect answer("[price * count, 1 - 2 - 3, 7 / 2, -7 % 3]") == "[59.97,-4,3.5,2]"
  expect answer(`name + "!"`) == `"Émile!"`
  expect answer("[1 < 2, 2 < 2, 2 <= 2, 3 <= 2, 3 > 2, 2 > 2, 2 >= 2, 1 >= 2]")
    == "[true,false,true,false,true,false,true,false]"
  expect answer(`[1 == 1.0, 1 == "1", user != {id: 7}, "a" < "b"]`) == "[true,false,false,true]"
}

test "fields, items and new records" {
  expect answer(`[user.id, it["a b"], tags[0], tags[-1], tags[2], tags[-3]]`)
    == `[7,1,"a","b",null,null]`
  expect answer("\{id: 0, count, **user, **absent}") == `{"id":7,"count":3}`
}

test "functions" {
  expect answer("[len(name), len(tags), lower(name), round(price, 1), coalesce(absent, 0)]")
    == `[5,2,"émile",20,0]`
  expect answer(`[split("a--b--", "--"), contains(tags, "b"), contains(name, "x")]`)
    == `[["a","b",""],true,false]`
}

test "a position or a count of places can be any whole number" {
  huge = "12345678901234567890"
  expect answer("[round(price, {huge}), tags[{huge}], tags[-{huge}]]") == "[19.99,null,null]"
  expect answer("round(price, -{huge})").ends_with("needs a whole number of places, from 0 up")
  expect answer("tags[0.5]") == "tags[0.5] can't be worked out from a list and a number"
}

test "null is passed along, and only == and != take it as a value" {
  expect answer(each("absent + 1", "-absent", "absent < 1", "absent.x", "len(absent)")) == "null"
  expect answer("[absent == null, absent != 1, not absent]") == "[true,true,null]"
  expect answer("[absent or true, absent or false, absent and false, absent and true]")
    == "[true,null,false,null]"
  expect answer("1 if absent else 2") == "2"
}

test "a part that can't matter isn't worked out" {
  expect answer("[false and 1 / 0, true or 1 / 0, 1 if true else 1 / 0]") == "[false,true,1]"
}

test "a fallback counts just when what's before it is null, whether or not either fails" {
  parts = [
    "null",
    "absent",
    "false",
    "true",
    "0",
    "price",
    `""`,
    "name",
    "[]",
    "[null]",
    `{}`,
    "1 / 0",
    "-name",
    "coalesce(absent, null)",
    "coalesce(0, 1 / 0)",
  ]
  (first, second) = (each(parts), each(parts))
  expect answer("coalesce({first}, {second})")
    == answer(if answer(first) == "null" { second } else { first })
}

test "a value of the wrong kind is a failure" {
  expect answer("name * count") == "name * count can't be worked out from text and a number"
  expect answer("name < 1") == "name < 1 can't be worked out from text and a number"
  expect answer("count.x") == "count.x can't be worked out from a number and text"
  expect answer("len(count)") == "len(count) can't be worked out from a number"
  expect answer("count and true") == "count is a number, not true or false"
  expect answer("\{**tags}") == "tags is a list, not a record"
  expect answer("1 / (count - 3)") == "1 / (count - 3) divides by zero"
  expect answer("round(price, -1)") == "round(price, -1) needs a whole number of places, from 0 up"
  expect answer(`split(name, "")`) == `split(name, "") has an empty separator`
  expect answer("{"9".repeat(1000)} + 1").ends_with("+ 1 has too many digits")
}

test "a table of any size has just the keys that were put in it" {
  size = each(0, 1, 2, 127, 128, 129, 130, 300)
  entries = List.filled_by(size, at => "\"k{at * 2}\": {at}").join(", ")
  owner = each("\{{entries}}", "\{key, {entries}}", "table", `{key, **table}`)
  lookup = compiled("{owner}[key]")
  record = Record.parse("\{\"table\": \{{entries}}}")
  for n in -1..=size * 2 {
    found = evaluate(lookup, record.with_field("key", text_value("k{n}"))).json()
    expect found == if n >= 0 and n % 2 == 0 and n < size * 2 { "{n / 2}" } else { "null" }
  }
}

// Some of these are `==` to others, and some only look alike.
const items: List<Text> = [
  "null",
  "false",
  "true",
  "0",
  "-1",
  "1",
  "1.0",
  "2.50",
  "2.5",
  "10",
  `""`,
  `"1"`,
  `"a"`,
  `"B"`,
  `"é"`,
  "[]",
  "[1]",
  "[1.00]",
  "[1, null]",
  `{}`,
  `{a: 1, b: 2}`,
  `{b: 2.0, a: 1}`,
  `{a: 1}`,
  "count",
  "absent",
  "user",
  `{id: 7}`,
]

test "a list contains just what's == to one of its items, in any order" (picks: List<u8>) {
  listed = picks.first_items(40).map(pick => items[Int(pick) % items.size])
  for wanted in items {
    comparisons = listed.map(item => " or {item} == {wanted}").join("")
    expect answer("contains([{listed.join(", ")}], {wanted})") == answer("false{comparisons}")
  }
}

test "a table is quoted as it was written, and fails only when it's worked out" {
  expect answer(`{b: -1, a: [2 + 1]}[count]`)
    == `{b: -1, a: [2 + 1]}[count] can't be worked out from a record and a number`
  expect answer(`-contains([3, 1 + 1], count)`)
    == "contains([3, 1 + 1], count) is true or false, not a number"
  expect answer(each(`{a: 1, b: 1 / 0}["a"]`, "contains([3, 1 / 0], count)"))
    == "1 / 0 divides by zero"
  expect answer("contains([1], -name)") == "name is text, not a number"
  expect answer("true or contains([1 / 0], count)") == "true"
}
