// The text that a group is looked up by. Each value in it shows where it ends, so two lists of
// values have the same key just when they're `==`.
import ./number
import ./ordering { list_order, order, parts_of, weight }
import ./value { Value }

pub fn key_of(values: [Value]) -> Text {
  claim result == list_key(values)

  var out = ""
  write_list(edit out, values)
  out
}

fn write_list(edit out: Text, values: [Value]) {
  claim out == old out + list_key(values)

  for value in values { write(edit out, value) }

  out.push(']')
}

fn write(edit out: Text, value: Value) {
  claim out == old out + value_key(value)

  match value {
    :null => out.push('n')
    :bool(is_true) => out.push(if is_true { 't' } else { 'f' })
    :number(number) => {
      out.push('#')
      out.add(number.units.decimal())
      out.push(';')
      write_int(edit out, number.places)
    }
    :text(text) => {
      out.push('\'')
      write_int(edit out, text.value.size)
      out.add(text.value)
    }
    :list(items) => {
      out.push('[')
      write_list(edit out, items.value)
    }
    :record(record) => {
      out.push('(')
      write_list(edit out, record.names_and_values())
    }
  }
}

fn write_int(edit out: Text, n: Int) {
  claim out == old out + int_key(n)

  out.add_int(n)
  out.push(';')
}

pub spec fn list_key(values: [Value]) -> [u8] {
  decreases (values.sum(value => weight(value)), 1)

  if values.size == 0 { [']'] } else { value_key(values[0]) + list_key(values[1..]) }
}

spec fn value_key(value: Value) -> [u8] {
  decreases (weight(value), 0)
  claim result.size > 0 and result[0] != ']'

  match value {
    :null => ['n']
    :bool(is_true) => if is_true { ['t'] } else { ['f'] }
    :number(number) => ['#'] + int_key(number.units.value()) + int_key(number.places)
    :text(text) => ['\''] + int_key(text.value.size) + text.value.bytes
    :list(items) => ['['] + list_key(items.value)
    :record(record) => ['('] + list_key(parts_of(record))
  }
}

spec fn int_key(n: Int) -> [u8] { signed_decimal(n) + [';'] }

pub proof fn same_key_just_when_equal(a: [Value], b: [Value]) {
  claim (list_key(a) == list_key(b)) == (list_order(a, b) == 0)

  list_keys_match(a, [], b, [])
}

// These are about keys with anything after them, since that's how one stands inside another.
proof fn list_keys_match(a: [Value], after_a: [u8], b: [Value], after_b: [u8]) {
  decreases (a.sum(value => weight(value)), 1)
  claim (list_key(a) + after_a == list_key(b) + after_b)
    == (list_order(a, b) == 0 and after_a == after_b)

  if a.size > 0 and b.size > 0 {
    value_keys_match(a[0], list_key(a[1..]) + after_a, b[0], list_key(b[1..]) + after_b)
    list_keys_match(a[1..], after_a, b[1..], after_b)
  }
}

proof fn value_keys_match(a: Value, after_a: [u8], b: Value, after_b: [u8]) {
  decreases (weight(a), 0)
  claim (value_key(a) + after_a == value_key(b) + after_b)
    == (order(a, b) == 0 and after_a == after_b)

  if a is :number(x) and b is :number(y) {
    number.only_equal_numbers_tie(x, y)
    x.units.equals_by_value(y.units)
    int_keys_match(
      x.units.value(),
      int_key(x.places) + after_a,
      y.units.value(),
      int_key(y.places) + after_b,
    )
    int_keys_match(x.places, after_a, y.places, after_b)
  }

  // A text starts with its size, so nothing in it can pass for its end.
  if a is :text(x) and b is :text(y) {
    int_keys_match(x.value.size, x.value.bytes + after_a, y.value.size, y.value.bytes + after_b)
  }

  if a is :list(x) and b is :list(y) { list_keys_match(x.value, after_a, y.value, after_b) }
  if a is :record(x) and b is :record(y) {
    list_keys_match(parts_of(x), after_a, parts_of(y), after_b)
  }
}

proof fn int_keys_match(a: Int, after_a: [u8], b: Int, after_b: [u8]) {
  claim (int_key(a) + after_a == int_key(b) + after_b) == (a == b and after_a == after_b)
}
