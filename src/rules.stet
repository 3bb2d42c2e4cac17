// What each step has to do, stated for whole lists and without the steps' code. Only an
// expression's value is taken from the code.
import ./buffers
import ./evaluate { evaluate }
import ./expression { Expression }
import ./ordering { order }
import ./pipeline { SortKey }
import ./value { Record, Value }

// This is none if working it out fails.
pub fn known_value(expression: Expression, record: Record) -> Value? {
  evaluate(expression, record) catch _ { return none }
}

pub spec fn value_of(expression: Expression, record: Record) -> Value {
  known_value(expression, record) else :null
}

pub spec fn has_value(expression: Expression, record: Record) -> Bool {
  known_value(expression, record) is not none
}

// The first key on which two records differ decides their order.
pub spec fn sorts_before(keys: [SortKey], a: Record, b: Record) -> Bool {
  key = keys.first() else return false
  difference = order(value_of(key.value, a), value_of(key.value, b))
  if difference == 0 { return sorts_before(keys[1..], a, b) }
  if key.is_descending { difference > 0 } else { difference < 0 }
}

// No record is lost or repeated, none is after one that it sorts before, and ties keep their order.
pub spec fn is_sort_of(keys: [SortKey], input: [Record], output: [Record]) -> Bool {
  is_permutation(output, input)
    and if buffers.comparisons_finish(keys, input) {
      output.sorted((a, b) => sorts_before(keys, a, b))
        and keeps_ties(output, input, (a, b) => sorts_before(keys, a, b))
    }
}

pub proof fn sort_keys_give_an_order(keys: [SortKey], a: Record, b: Record, c: Record) {
  about sorts_before(keys, a, c), sorts_before(keys, a, b)
  claim not (sorts_before(keys, a, b) and sorts_before(keys, b, a))
  claim if sorts_before(keys, a, c) { sorts_before(keys, a, b) or sorts_before(keys, b, c) }

  if keys.first() is some(key) {
    (x, y, z) = (value_of(key.value, a), value_of(key.value, b), value_of(key.value, c))
    ordering.order_reverses(x, y)
    ordering.order_reverses(y, z)
    ordering.order_reverses(x, z)
    ordering.order_carries_over(x, y, z)
    ordering.order_carries_over(z, y, x)
    sort_keys_give_an_order(keys[1..], a, b, c)
  }
}
