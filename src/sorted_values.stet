// A list's items in order, so that a search takes just a few comparisons.
import ./value { Value }

pub type SortedValues { items: Frozen<List<Value>> }

pub SortedValues is Equal

pub fn SortedValues.new(values: [Value]) -> SortedValues {
  var items = copy values
  items.sort_with((a, b) => a.compare(b) < 0)
  SortedValues { items: Frozen.of(items) }
}

// Whether any item is `==` to this value.
pub fn SortedValues.has(self, wanted: Value) -> Bool {
  at = @items.value.partition_point(item => item.compare(wanted) < 0)
  @items.value.get(at) is some(item) and item.compare(wanted) == 0
}
