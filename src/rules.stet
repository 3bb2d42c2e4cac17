// What each step has to do, stated for whole lists and without the steps' code. Only an
// expression's value is taken from the code.
import ./buffers
import ./evaluate { evaluate }
import ./expression { Expression }
import ./group_keys
import ./number { Number }
import ./operator { Stream }
import ./ordering { list_order, order }
import ./pipeline { Aggregate, Flatten, Grouping, SortKey, Step, Total, WrittenStep }
import ./value { Field, Record, Value }

// A step takes records up to the first that it fails on. A full limit takes no more, and so hides
// any later failure, and a sort or a group passes on nothing after one.
pub spec fn obeys(step: Step, input: Stream, output: Stream) -> Bool {
  if step is :limit(count) and count <= input.records.size {
    return output.fault is none and output.records == input.records[..count]
  }

  taken = input.records.find_where(record => not can_take(step, record)) else input.records.size
  ends_rightly = if taken == input.records.size {
    output.fault == input.fault
  } else {
    output.fault is some(:step(_, record)) and record == input.records[taken]
  }

  ends_rightly
    and if output.fault is none {
      makes(step, input.records, output.records)
    } else {
      has_passed_on(step, input.records[..taken], output.records)
    }
}

// `streams` has each stream by its id.
pub spec fn all_obey(steps: [WrittenStep], streams: [Stream]) -> Bool {
  streams.size == steps.size + 1 and every at, written in steps {
    written.input <= at and obeys(written.step, streams[written.input], streams[at + 1])
  }
}

// A stream has no more records than this, and if it has that many, nothing cut it short.
pub spec fn is_within(stream: Stream, most: Int) -> Bool {
  stream.records.size < most or (stream.records.size == most and stream.fault is none)
}

pub spec fn can_take(step: Step, record: Record) -> Bool {
  match step {
    :filter(condition) => known_value(condition, record) is some(:null | :bool(_))
    :map(result) => known_value(result, record) is some(:record(_))
    :flatten(flatten) => known_value(flatten.items, record) is some(:null | :list(_))
    :limit(_) | :skip(_) => true
    :running(totals) => can_total(totals, record)
    :sort(keys) => every key in keys { has_value(key.value, record) }
    :group(grouping) => can_group(grouping, record)
  }
}

// What a step makes of a whole list, if it can take every record.
pub spec fn makes(step: Step, input: [Record], output: [Record]) -> Bool {
  match step {
    :filter(condition) =>
      output == input.filter(record => value_of(condition, record) == :bool(true))
    :map(result) => output.size == input.size
      and every at, record in input { value_of(result, record) == :record(output[at]) }
    :flatten(flatten) => output.map(record => fields_of(record))
      == input.flat_map(record => flattened(flatten, record))
    :limit(count) => output == input[..min(count, input.size)]
    :skip(count) => output == input[min(count, input.size)..]
    :running(totals) => output.size == input.size and every at, record in input {
      has_totals(output[at], fields_of(record), totals, input[..=at])
    }
    :sort(keys) => is_sort_of(keys, input, output)
    :group(grouping) => is_grouping_of(grouping, input, output)
  }
}

// What a step has passed on from these records, before its input ends.
pub spec fn has_passed_on(step: Step, input: [Record], output: [Record]) -> Bool {
  if step is :sort(_) | :group(_) { output.size == 0 } else { makes(step, input, output) }
}

pub spec fn flattened(flatten: Flatten, record: Record) -> [[Field]] {
  :list(items) = value_of(flatten.items, record) else return []
  items.value.map(item => with_field(fields_of(record), flatten.name, item))
}

pub spec fn fields_of(record: Record) -> [Field] { record.fields.value }

pub spec fn with_field(fields: [Field], name: Text, value: Value) -> [Field] {
  at = fields.find_where(field => field.name == name) else return fields + [Field { name, value }]
  fields.with_item_at(at, Field { name, value })
}

// This is none if working it out fails.
pub fn known_value(expression: Expression, record: Record) -> Value? {
  evaluate(expression, record) catch _ { return none }
}

pub spec fn value_of(expression: Expression, record: Record) -> Value {
  known_value(expression, record) else :null
}

pub spec fn has_value(expression: Expression, record: Record) -> Bool {
  known_value(expression, record) is not none
}

pub spec fn field_in(fields: [Field], name: Str) -> Value? {
  field = fields.first_where(field => field.name == name) else return none
  field.value
}

// Whether a record can go into these totals without a failure.
pub spec fn can_total(totals: [Total], record: Record) -> Bool {
  every total in totals {
    has_value(total.of, record)
      and (total.aggregate is not :sum | :avg or value_of(total.of, record) is :null | :number(_))
  }
}

// The values that go into a total, which leaves out nulls.
pub spec fn amounts(total: Total, records: [Record]) -> [Value] {
  records.map(record => value_of(total.of, record)).filter(value => value is not :null)
}

pub spec fn is_total(found: Value, aggregate: Aggregate, values: [Value]) -> Bool {
  if values.size == 0 and aggregate is :avg | :min | :max { return found is :null }
  match aggregate {
    :count => found is :number(count) and is_size_of(count, values)
    :sum => found is :number(sum) and is_sum_of(sum, values)
    :avg => found is :number(mean) and any sum: Number, count: Number {
      is_sum_of(sum, values) and is_size_of(count, values) and known_quotient(sum, count) == mean
    }
    :min => values.has(found) and every value in values { order(found, value) <= 0 }
    :max => values.has(found) and every value in values { order(value, found) <= 0 }
    :collect => found is :list(items) and items.value == values
  }
}

// Division is taken from the code, and is only tested.
pub fn known_quotient(dividend: Number, divisor: Number) -> Number? { dividend.divided_by(divisor) }

pub spec fn is_size_of(count: Number, values: [Value]) -> Bool {
  count.places == 0 and count.units.value() == values.size
}

// The sum is exact, in any number of places that's enough for all of the values.
pub spec fn is_sum_of(sum: Number, values: [Value]) -> Bool {
  every places: Size {
    if every value in values { value is :number(number) and number.places <= places } {
      sum.places <= places
        and sum.scaled(places)
          == values.sum(value => if value is :number(number) { number.scaled(places) } else { 0 })
    }
  }
}

// Whether `found` has each total of the records, and otherwise just the fields of `base`. The
// parser refuses two totals of one name, and without that the last would count.
pub spec fn has_totals(found: Record, base: [Field], totals: [Total], records: [Record]) -> Bool {
  opaque

  (every at, total in totals {
    if every later in at + 1..totals.size { totals[later].name != total.name } {
      field_in(found.fields.value, total.name) is some(value)
        and is_total(value, total.aggregate, amounts(total, records))
    }
  })
    and every name: Text {
      if every total in totals { total.name != name } {
        field_in(found.fields.value, name) == field_in(base, name)
      }
    }
}

// The first key on which two records differ decides their order.
pub spec fn sorts_before(keys: [SortKey], a: Record, b: Record) -> Bool {
  key = keys.first() else return false
  difference = order(value_of(key.value, a), value_of(key.value, b))
  if difference == 0 { return sorts_before(keys[1..], a, b) }
  if key.is_descending { difference > 0 } else { difference < 0 }
}

// No record is lost or repeated, none is after one that it sorts before, and ties keep their order.
pub spec fn is_sort_of(keys: [SortKey], input: [Record], output: [Record]) -> Bool {
  opaque

  is_permutation(output, input)
    and if buffers.comparisons_finish(keys, input) {
      output.sorted((a, b) => sorts_before(keys, a, b))
        and keeps_ties(output, input, (a, b) => sorts_before(keys, a, b))
    }
}

pub proof fn sort_keys_give_an_order(keys: [SortKey], a: Record, b: Record, c: Record) {
  about sorts_before(keys, a, c), sorts_before(keys, a, b)
  claim not (sorts_before(keys, a, b) and sorts_before(keys, b, a))
  claim if sorts_before(keys, a, c) { sorts_before(keys, a, b) or sorts_before(keys, b, c) }

  if keys.first() is some(key) {
    (x, y, z) = (value_of(key.value, a), value_of(key.value, b), value_of(key.value, c))
    ordering.order_reverses(x, y)
    ordering.order_carries_over(x, y, z)
    ordering.order_carries_over(z, y, x)
    sort_keys_give_an_order(keys[1..], a, b, c)
  }
}

pub spec fn can_group(grouping: Grouping, record: Record) -> Bool {
  (every key in grouping.keys { has_value(key.value, record) })
    and can_total(grouping.totals, record)
}

pub spec fn key_in(grouping: Grouping, record: Record) -> [Value] {
  grouping.keys.map(key => value_of(key.value, record))
}

// A record belongs to a group if each part of its key is `==` to the group's.
pub spec fn belongs_to(grouping: Grouping, record: Record, key: [Value]) -> Bool {
  list_order(key_in(grouping, record), key) == 0
}

pub spec fn members(grouping: Grouping, records: [Record], key: [Value]) -> [Record] {
  records.filter(record => belongs_to(grouping, record, key))
}

// The groups' keys, in order of first appearance. With no `by`, there's one even for no records.
pub spec fn distinct_keys(grouping: Grouping, records: [Record]) -> [[Value]] {
  claim every key in result { key.size == grouping.keys.size }
  claim if grouping.keys.size == 0 { result.size == 1 } else { result.size <= records.size }

  last = records.last() else return if grouping.keys.size == 0 { [[]] } else { [] }
  earlier = distinct_keys(grouping, records[..records.size - 1])
  if any key in earlier { belongs_to(grouping, last, key) } {
    earlier
  } else {
    earlier + [key_in(grouping, last)]
  }
}

pub spec fn key_fields(grouping: Grouping, key: [Value]) -> [Field] {
  range_list(0, key.size)
    .map(at => Field { name: grouping.keys.get(at)?.name else "", value: key[at] })
}

// There's a record for each distinct key, with that key and the totals of just its members.
pub spec fn is_grouping_of(grouping: Grouping, input: [Record], output: [Record]) -> Bool {
  opaque

  keys = distinct_keys(grouping, input)
  output.size == keys.size and every at, key in keys {
    has_totals(
      output[at],
      key_fields(grouping, key),
      grouping.totals,
      members(grouping, input, key),
    )
  }
}

// No record is left out of the groups, or counted in two.
pub proof fn each_record_is_in_one_group(grouping: Grouping, records: [Record]) {
  keys = distinct_keys(grouping, records)
  claim every record in records {
    any key in keys { belongs_to(grouping, record, key) }
  }

  claim every record: Record, i: Size, j: Size {
    if i < j < keys.size and belongs_to(grouping, record, keys[i]) {
      not belongs_to(grouping, record, keys[j])
    }
  } by {
    // Two keys that were both `==` to the record's would have the same text, but no two keys do.
    keys_differ(grouping, records)
    group_keys.same_key_just_when_equal(keys[j], keys[i])
    group_keys.same_key_just_when_equal(key_in(grouping, record), keys[i])
    group_keys.same_key_just_when_equal(key_in(grouping, record), keys[j])
  }

  if records.last() is some(last) {
    each_record_is_in_one_group(grouping, records[..records.size - 1])
  }
}

proof fn keys_differ(grouping: Grouping, records: [Record]) {
  keys = distinct_keys(grouping, records)
  claim every j in 0..keys.size {
    every i in 0..j { list_order(keys[j], keys[i]) != 0 }
  }

  if records.size > 0 { keys_differ(grouping, records[..records.size - 1]) }
}
