import ./helpers { numbered, records, show }
import ./parser

fn result_of(steps: Str, input: [Record]) -> Text {
  pipeline = parser.parse("source s output out = s | {steps}")
  show(run(pipeline, input)[pipeline.steps.size])
}

test "filter keeps the records whose condition is true" {
  expect result_of("filter n > 1", records(`{"n":1} {"n":2} {} {"n":3}`)) == `{"n":2} {"n":3}`
}

test "map makes a new record" {
  expect result_of("map \{**it, twice: n * 2}", numbered(1)) == `{"n":1,"twice":2}`
  expect result_of("map n", numbered(1)) == "! n is a number, not a record"
}

test "flatten makes a record for each item, and none for null" {
  input = records(`{"a":[1,2],"b":0} {"a":[]} {} {"a":[3]} {"a":4}`)
  expect result_of("flatten a", input)
    == `{"a":1,"b":0} {"a":2,"b":0} {"a":3} ! a is a number, not a list`
  expect result_of("flatten [n, 0] as m", numbered(1)) == `{"n":1,"m":1} {"n":1,"m":0}`
}

test "limit and skip count from the start" {
  expect result_of("skip 1 | limit 2", numbered(5)) == `{"n":2} {"n":3}`
  expect result_of("limit 9", numbered(1)) == `{"n":1}`
  expect result_of(each("limit 0", "skip 9"), numbered(5)) == ""
}

test "a failure keeps the records before it, and can't get past a full limit" {
  failing = "map \{q: 6 / (3 - n)}"
  expect result_of("{failing} | limit 3", numbered(5))
    == `{"q":3} {"q":6} ! 6 / (3 - n) divides by zero`
  expect result_of("{failing} | limit 2", numbered(5)) == `{"q":3} {"q":6}`
}

test "running totals include the current record, and leave out nulls" {
  totals = "running \{n: count(), k: count(x), s: sum(x), a: avg(x), lo: min(x), hi: max(x)}"
  expect result_of("{totals} | map \{t: [n, k, s, a, lo, hi]}", records(`{} {"x":4} {} {"x":-1}`))
    == `{"t":[1,0,0,null,null,null]} {"t":[2,1,4,4,4,4]} {"t":[3,1,4,4,4,4]} {"t":[4,2,3,1.5,-1,4]}`
  expect result_of("running \{x: sum(x)}", records(`{"x":1} {"x":2} {"x":"3"}`))
    == `{"x":1} {"x":3} ! x is text, not a number`
}

test "sort is stable in both directions, and null is the least value" {
  input = records(`{"k":1,"n":1} {"k":2,"n":2} {"n":3} {"k":1,"n":4}`)
  expect result_of("sort by k | map \{n}", input) == `{"n":3} {"n":1} {"n":4} {"n":2}`
  expect result_of("sort by k desc | map \{n}", input) == `{"n":2} {"n":1} {"n":4} {"n":3}`
  expect result_of("sort by k asc, n desc | map \{n}", input) == `{"n":3} {"n":4} {"n":1} {"n":2}`
}

test "a sort passes on nothing if its input was cut short" {
  expect result_of("filter 1 / (3 - n) > 0 | sort by n | limit 1", numbered(5))
    == "! 1 / (3 - n) divides by zero"
}

test "groups come in the order of their first records" {
  input = records(`{"k":"b","n":1} {"k":"a","n":2} {"n":3} {"k":"b","n":4} {"k":null}`)
  expect result_of("group by k \{c: count(), all: collect(n)}", input)
    == `{"k":"b","c":2,"all":[1,4]} {"k":"a","c":1,"all":[2]} {"k":null,"c":2,"all":[3]}`
  expect result_of("group by odd: n % 2 == 1, big: n > 2", numbered(6))
    == `{"odd":true,"big":false} {"odd":false,"big":false} {"odd":true,"big":true} {"odd":false,"big":true}`
}

test "a group with no keys always makes one record" {
  expect result_of("group \{c: count(), s: sum(n)}", numbered(3)) == `{"c":3,"s":6}`
  expect result_of("limit 0 | group \{c: count()}", numbered(3)) == `{"c":0}`
  expect result_of("group by n \{c: count()}", []) == ""
}
