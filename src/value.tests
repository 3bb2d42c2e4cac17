import ./group_keys { key_of }

fn value(text: Str) -> Value { Record.parse("\{\"v\":{text}}").get("v") }

test "a record reads back, with its fields in order" {
  line = `{"z":null,"a":[true,-1.5,{"é\n":"\"x\""}],"id":12345678901234567890}`
  expect Record.parse(line).json() == line
  expect Record.parse(` { "n" : 1.50e1 } `).json() == `{"n":15}`
}

test "half of a surrogate pair is read as U+FFFD" {
  expect value(each(`"a\ud800"`, `"a\udc00"`)) == text_value("a\u{fffd}")
}

test "a line that isn't one record is refused" {
  line = each("[1]", "3", "\{", `{"a":1}{"a":2}`, `{"a":1,"a":2}`, `{"a":1e9999}`)
  expect Record.parse(line) fails BadRecord { .. }
  expect value("[".repeat(200) + "]".repeat(200)) fails BadRecord { .. }
}

test "a missing field is null, and a replaced one keeps its place" {
  record = Record.parse(`{"a":1,"b":2}`)
  expect record.get("c") == :null
  expect record.with_field("a", :null).with_field("c", :bool(true)).json()
    == `{"a":null,"b":2,"c":true}`
}

test "all values are in one order, and only equal ones share a key" {
  rising =
    `null false true -1 2 10 "10" "B" "a" [] [1] [1,0] [2] {} {"a":1} {"a":2} {"b":0}`.words()
      .map(word => value(word))
  for i, a in rising {
    for j, b in rising {
      expect a.compare(b).sign() == (i - j).sign()
      expect (key_of([a]) == key_of([b])) == (i == j)
    }
  }
}

test "neither the order of fields nor the spelling of a number matters" {
  a = Record.parse(`{"x":1.0,"y":[{"p":1,"q":2}]}`)
  b = Record.parse(`{"y":[{"q":2,"p":1}],"x":1}`)
  expect Value.record(a).compare(:record(b)) == 0
  expect key_of([:record(a)]) == key_of([:record(b)])
}

// There are few names, so that the two records often have some in common.
fn record_from(pairs: [(u8, Bool)]) -> Record {
  var fields = List<Field>()
  for (name, is_true) in pairs { set_field(edit fields, "f{name % 8}", :bool(is_true)) }
  Record.of(fields)
}

test "setting a record's fields together is the same as one at a time" (
  first: List<(u8, Bool)>,
  second: List<(u8, Bool)>,
) {
  added = record_from(second)
  var together = copy record_from(first).fields.value, one_by_one = copy together
  set_fields(edit together, added)
  for field in added.fields.value { set_field(edit one_by_one, field.name, field.value) }
  expect together == one_by_one
}

test "a wide record has the same fields once it's indexed" (numbers: List<u8>) {
  var fields = List<Field>()
  for at in 0..=max_unindexed_fields { set_field(edit fields, "f{at * 3}", text_value("{at}")) }
  for number in numbers { set_field(edit fields, "f{number}", :bool(true)) }
  plain = Record.of(fields)
  :record(indexed) = Value.record(plain).indexed() else panic("it's no longer a record")
  expect indexed.index is not none and indexed.fields == plain.fields
  for number in 0..400 { expect indexed.get("f{number}") == plain.get("f{number}") }
}
