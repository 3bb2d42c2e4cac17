// What each step has to do, stated for whole lists and without the steps' code. Only an
// expression's value is taken from the code.
import ./buffers
import ./evaluate { evaluate }
import ./expression { Expression }
import ./number { Number }
import ./ordering { order }
import ./pipeline { Aggregate, SortKey, Total }
import ./value { Field, Record, Value }

// This is none if working it out fails.
pub fn known_value(expression: Expression, record: Record) -> Value? {
  evaluate(expression, record) catch _ { return none }
}

pub spec fn value_of(expression: Expression, record: Record) -> Value {
  known_value(expression, record) else :null
}

pub spec fn has_value(expression: Expression, record: Record) -> Bool {
  known_value(expression, record) is not none
}

pub spec fn field_in(fields: [Field], name: Str) -> Value? {
  field = fields.first_where(field => field.name == name) else return none
  field.value
}

// Whether a record can go into these totals without a failure.
pub spec fn can_total(totals: [Total], record: Record) -> Bool {
  every total in totals {
    has_value(total.of, record)
      and (total.aggregate is not :sum | :avg or value_of(total.of, record) is :null | :number(_))
  }
}

// The values that go into a total, which leaves out nulls.
pub spec fn amounts(total: Total, records: [Record]) -> [Value] {
  records.map(record => value_of(total.of, record)).filter(value => value is not :null)
}

pub spec fn is_total(found: Value, aggregate: Aggregate, values: [Value]) -> Bool {
  if values.size == 0 and aggregate is :avg | :min | :max { return found is :null }
  match aggregate {
    :count => found is :number(count) and is_size_of(count, values)
    :sum => found is :number(sum) and is_sum_of(sum, values)
    :avg => found is :number(mean) and any sum: Number, count: Number {
      is_sum_of(sum, values) and is_size_of(count, values) and known_quotient(sum, count) == mean
    }
    :min => values.has(found) and every value in values { order(found, value) <= 0 }
    :max => values.has(found) and every value in values { order(value, found) <= 0 }
    :collect => found is :list(items) and items.value == values
  }
}

// Division is taken from the code, and is only tested.
pub fn known_quotient(dividend: Number, divisor: Number) -> Number? { dividend.divided_by(divisor) }

pub spec fn is_size_of(count: Number, values: [Value]) -> Bool {
  count.places == 0 and count.units.value() == values.size
}

// The sum is exact, in any number of places that's enough for all of the values.
pub spec fn is_sum_of(sum: Number, values: [Value]) -> Bool {
  every places: Size {
    if every value in values { value is :number(number) and number.places <= places } {
      sum.places <= places
        and sum.scaled(places)
          == values.sum(value => if value is :number(number) { number.scaled(places) } else { 0 })
    }
  }
}

// Whether `found` has each total of the records, and otherwise just the fields of `base`. The
// parser refuses two totals of one name, and without that the last would count.
pub spec fn has_totals(found: Record, base: [Field], totals: [Total], records: [Record]) -> Bool {
  (every at, total in totals {
    if every later in at + 1..totals.size { totals[later].name != total.name } {
      field_in(found.fields.value, total.name) is some(value)
        and is_total(value, total.aggregate, amounts(total, records))
    }
  })
    and every name: Text {
      if every total in totals { total.name != name } {
        field_in(found.fields.value, name) == field_in(base, name)
      }
    }
}

// The first key on which two records differ decides their order.
pub spec fn sorts_before(keys: [SortKey], a: Record, b: Record) -> Bool {
  key = keys.first() else return false
  difference = order(value_of(key.value, a), value_of(key.value, b))
  if difference == 0 { return sorts_before(keys[1..], a, b) }
  if key.is_descending { difference > 0 } else { difference < 0 }
}

// No record is lost or repeated, none is after one that it sorts before, and ties keep their order.
pub spec fn is_sort_of(keys: [SortKey], input: [Record], output: [Record]) -> Bool {
  is_permutation(output, input)
    and if buffers.comparisons_finish(keys, input) {
      output.sorted((a, b) => sorts_before(keys, a, b))
        and keeps_ties(output, input, (a, b) => sorts_before(keys, a, b))
    }
}

pub proof fn sort_keys_give_an_order(keys: [SortKey], a: Record, b: Record, c: Record) {
  about sorts_before(keys, a, c), sorts_before(keys, a, b)
  claim not (sorts_before(keys, a, b) and sorts_before(keys, b, a))
  claim if sorts_before(keys, a, c) { sorts_before(keys, a, b) or sorts_before(keys, b, c) }

  if keys.first() is some(key) {
    (x, y, z) = (value_of(key.value, a), value_of(key.value, b), value_of(key.value, c))
    ordering.order_reverses(x, y)
    ordering.order_reverses(y, z)
    ordering.order_reverses(x, z)
    ordering.order_carries_over(x, y, z)
    ordering.order_carries_over(z, y, x)
    sort_keys_give_an_order(keys[1..], a, b, c)
  }
}
