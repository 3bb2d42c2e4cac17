// The records that a sort or a group holds until its input ends.
import ./evaluate { evaluate }
import ./group_keys { key_of, list_key }
import ./meaning
import ./pipeline { Grouping, SortKey }
import ./rules {
  can_group, distinct_keys, has_value, is_grouping_of, is_sort_of, key_fields, key_in, members,
  sorts_before, value_of,
}
import ./totals { Tally }
import ./value { Field, Record, Value }

type Row { keys: List<Value>, record: Record }

spec fn values_of(keys: [SortKey], record: Record) -> [Value] {
  keys.map(key => value_of(key.value, record))
}

pub type SortBuffer { pub readonly keys: List<SortKey>, rows: List<Row> }
  claim every row in @rows { row.keys == values_of(@keys, row.record) }

pub spec fn SortBuffer.added(self) -> [Record] { @rows.map(row => row.record) }

pub fn SortBuffer.new(keys: [SortKey]) -> SortBuffer { SortBuffer { keys, rows: [] } }

pub fn SortBuffer.add(edit self, record: Record) {
  claim @keys == old @keys
  claim succeeds == every key in @keys { has_value(key.value, record) }
  claim if succeeds { @added() == (old self).added() + [record] }

  values = @keys.map(key => evaluate(key.value, record))

  // Each call that has just returned gave the value that the rules name.
  prove every at, key in @keys { rules.known_value(key.value, record) == values[at] }
  @rows.push(Row { keys: values, record })
}

pub fn SortBuffer.count(self) -> Size { @rows.size }

// Records that tie stay in the order that they came, even when the sort is descending.
pub fn SortBuffer.records(self) -> List<Record> {
  claim is_sort_of(@keys, @added(), result)

  order = @positions_in_order()
  spec records = order.map(at => @rows[at].record)
  prove is_gathered(records, @added(), order)
  prove is_permutation(records, @added())
  proof if comparisons_finish(@keys, @added()) {
    keeps_ties_by_indexes(records, @added(), order, (a, b) => sorts_before(@keys, a, b))
  }

  order.map(at => @rows[at].record)
}

spec fn SortBuffer.is_before(self, a: Int, b: Int) -> Bool {
  0 <= a < @rows.size
    and 0 <= b < @rows.size
    and sorts_before(@keys, @rows[a].record, @rows[b].record)
}

fn SortBuffer.positions_in_order(self) -> List<Int> {
  spec can_compare = comparisons_finish(@keys, @added())
  claim is_permutation(result, range_list(0, @rows.size))
  claim if can_compare { result.sorted((a, b) => @is_before(a, b)) }
  claim if can_compare {
    every j in 0..result.size {
      every i in 0..j { result[i] < result[j] or @is_before(result[i], result[j]) }
    }
  }

  var order = List.filled_by(@rows.size, at => at)
  prove order == range_list(0, @rows.size)

  prove if can_compare {
    is_strict_weak_order(order, (a, b) => comes_before(@rows[a].keys, @rows[b].keys, @keys))
  }

  order.sort_with((a, b) => comes_before(@rows[a].keys, @rows[b].keys, @keys))

  order
}

// What std claims of its sort needs this of every pair of records, and not just of those that it
// compares. Comparing two numbers takes memory, so a proof can't know it.
pub spec fn comparisons_finish(keys: [SortKey], records: [Record]) -> Bool {
  every a in records {
    every b in records {
      comes_before(values_of(keys, a), values_of(keys, b), keys) returns _
    }
  }
}

fn comes_before(a: [Value], b: [Value], keys: [SortKey]) -> Bool {
  claim every first: Record, second: Record {
    if a == values_of(keys, first) and b == values_of(keys, second) {
      result == sorts_before(keys, first, second)
    }
  }

  for at, key in keys {
    invariant every first: Record, second: Record {
      if a == values_of(keys, first) and b == values_of(keys, second) {
        sorts_before(keys, first, second) == sorts_before(keys[at..], first, second)
      }
    }

    order = a[at].compare(b[at])
    if order != 0 { return (order < 0) != key.is_descending }
  }

  false
}

type Group { key: Record, tally: Tally }

fn Group.new(grouping: Grouping, values: [Value]) -> Group {
  claim result.key.fields.value == key_fields(grouping, values)
    and result.tally.is_of(grouping.totals, [])

  fields =
    List.filled_by(values.size, at => Field { name: grouping.keys[at].name, value: values[at] })
  Group { key: Record.of(fields), tally: Tally(grouping.totals) }
}

// A group keeps its totals, and not the records that went into them.
pub type Groups { grouping: Grouping, by_key: Map<Text, Group> }

// Whether these are the groups of just these records.
pub spec fn Groups.are_of(self, grouping: Grouping, records: [Record]) -> Bool {
  (keys, entries) = (distinct_keys(grouping, records), @by_key.entry_list())
  @grouping == grouping and entries.size == keys.size and every at, key in keys {
    entries[at].key == list_key(key)
      and entries[at].value.key.fields.value == key_fields(grouping, key)
      and entries[at].value.tally.is_of(grouping.totals, members(grouping, records, key))
  }
}

// What one more record does to the groups, in terms of the text that they're looked up by.
proof fn one_more_record(grouping: Grouping, seen: [Record], record: Record) {
  own = key_in(grouping, record)
  keys = distinct_keys(grouping, seen)
  is_known = any key in keys { list_key(key) == list_key(own) }
  claim distinct_keys(grouping, seen + [record]) == if is_known { keys } else { keys + [own] }
  claim is_known or members(grouping, seen + [record], own) == [record]
  claim every key in keys {
    members(grouping, seen + [record], key)
      == members(grouping, seen, key) + if list_key(key) == list_key(own) { [record] } else { [] }
  }

  prove every key in keys {
    rules.belongs_to(grouping, record, key) == (list_key(key) == list_key(own))
  } by {
    group_keys.same_key_just_when_equal(own, key)
  }

  group_keys.same_key_just_when_equal(own, own)
  rules.each_record_is_in_one_group(grouping, seen)
  prove every earlier in seen { is_known or not rules.belongs_to(grouping, earlier, own) } by {
    group_keys.same_key_just_when_equal(key_in(grouping, earlier), own)
    prove every key in keys {
      rules.belongs_to(grouping, earlier, key)
        == (list_key(key) == list_key(key_in(grouping, earlier)))
    } by {
      group_keys.same_key_just_when_equal(key_in(grouping, earlier), key)
    }
  }
}

pub fn Groups.new(grouping: Grouping) -> Groups {
  claim result.are_of(grouping, [])

  var groups = Groups { grouping, by_key: Map() }

  // With no keys there's one group even if no record comes, so that a count of nothing is 0.
  if grouping.keys.is_empty() { groups.by_key[key_of([])] = Group.new(grouping, []) }

  groups
}

pub fn Groups.add(edit self, record: Record) {
  spec grouping = old @grouping
  claim every seen: List<Record> {
    if (old self).are_of(grouping, seen) {
      succeeds == can_group(grouping, record) and if succeeds { @are_of(grouping, seen + [record]) }
    }
  } by {
    one_more_record(grouping, seen, record)
  }

  values = @grouping.keys.map(part => evaluate(part.value, record))
  prove values == key_in(grouping, record)
  edit group = @by_key.get_or_insert_by(key_of(values), () => Group.new(@grouping, values))
  group.tally.add(@grouping.totals, record)
}

pub fn Groups.count(self) -> Size { @by_key.size }

// Groups come in the order of their first records.
pub fn Groups.records(self) -> List<Record> {
  claim every seen: List<Record> {
    if @are_of(@grouping, seen) { is_grouping_of(@grouping, seen, result) }
  }

  claim result == meaning.records_of(self)

  List.filled_by(@count(), at => @record_at(at))
}

pub fn Groups.record_at(self, at: Size) -> Record {
  require at < @count()

  group = @by_key.value_at(at)
  group.tally.added_to(group.key, @grouping.totals)
}
