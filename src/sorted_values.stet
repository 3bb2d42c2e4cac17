// A list's items in order, so that a search takes just a few comparisons.
import ./ordering { order }
import ./value { Value }

pub type SortedValues { items: Frozen<List<Value>> }

pub SortedValues is Equal

spec fn SortedValues.is_in_order(self) -> Bool { @items.value.sorted((a, b) => order(a, b) < 0) }

// As for a sort step, a proof can't know that there's memory enough for these.
spec fn comparisons_finish(values: [Value]) -> Bool {
  every a in values {
    every b in values { a.compare(b) returns _ }
  }
}

pub fn SortedValues.new(values: [Value]) -> SortedValues {
  claim is_permutation(result.items.value, values)
  claim if comparisons_finish(values) { result.is_in_order() }

  // The order of values is one that a sort can use.
  prove every a: Value, b: Value, c: Value {
    not (order(a, b) < 0 and order(b, a) < 0)
      and if order(a, c) < 0 { order(a, b) < 0 or order(b, c) < 0 }
  } by {
    ordering.order_reverses(a, b)
    ordering.order_carries_over(c, b, a)
  }

  var items = copy values
  prove if comparisons_finish(values) { is_strict_weak_order(items, (a, b) => a.compare(b) < 0) }
  items.sort_with((a, b) => a.compare(b) < 0)
  SortedValues { items: Frozen.of(items) }
}

// Whether any item is `==` to this value.
pub fn SortedValues.has(self, wanted: Value) -> Bool {
  spec can_search = @is_in_order() and every item in @items.value { item.compare(wanted) returns _ }
  claim if can_search {
    result == any item in @items.value { order(item, wanted) == 0 }
  }

  items = @items.value
  at = items.partition_point(item => item.compare(wanted) < 0)

  // If any item is `==` to it, so is the first that doesn't sort before it.
  prove every other, item in items {
    if can_search and order(item, wanted) == 0 { at <= other and order(items[at], wanted) == 0 }
  } by {
    if at > 0 { ordering.order_carries_over(item, items[at - 1], wanted) }

    if at < items.size {
      ordering.order_reverses(item, items[at])
      ordering.order_carries_over(items[at], item, wanted)
    }
  }

  items.get(at) is some(item) and item.compare(wanted) == 0
}
