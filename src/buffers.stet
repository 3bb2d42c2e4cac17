// The records that a sort or a group holds until its input ends.
import ./evaluate { evaluate }
import ./pipeline { Grouping, SortKey }
import ./totals { Tally }
import ./value { Field, Record, Value }

type Row { keys: List<Value>, record: Record }

pub type SortBuffer { keys: List<SortKey>, rows: List<Row> }

pub fn SortBuffer.new(keys: [SortKey]) -> SortBuffer { SortBuffer { keys, rows: [] } }

pub fn SortBuffer.add(edit self, record: Record) {
  @rows.push(Row { keys: @keys.map(key => evaluate(key.value, record)), record })
}

pub fn SortBuffer.count(self) -> Size { @rows.size }

// Records that tie stay in the order that they came, even when the sort is descending.
pub fn SortBuffer.records(self) -> List<Record> {
  var order = List.filled_by(@rows.size, at => at)
  order.sort_with((a, b) => comes_before(@rows[a], @rows[b], @keys))
  order.map(at => @rows[at].record)
}

fn comes_before(a: Row, b: Row, keys: [SortKey]) -> Bool {
  for at, key in keys {
    order = a.keys[at].compare(b.keys[at])
    if order != 0 { return (order < 0) != key.is_descending }
  }

  false
}

type Group { key: Record, tally: Tally }

// A group keeps its totals, and not the records that went into them.
pub type Groups { grouping: Grouping, by_key: Map<Text, Group> }

pub fn Groups.new(grouping: Grouping) -> Groups {
  var groups = Groups { grouping, by_key: Map() }

  // With no keys there's one group even if no record comes, so that a count of nothing is 0.
  if grouping.keys.is_empty() {
    key = Record.of([])
    groups.by_key[key.key()] = Group { key, tally: Tally(grouping.totals) }
  }

  groups
}

pub fn Groups.add(edit self, record: Record) {
  key = Record.of(@grouping.keys.map(part => Field {
    name: part.name,
    value: evaluate(part.value, record),
  }))

  edit group =
    @by_key.get_or_insert_by(key.key(), () => Group { key, tally: Tally(@grouping.totals) })
  group.tally.add(@grouping.totals, record)
}

pub fn Groups.count(self) -> Size { @by_key.size }

// Groups come in the order of their first records.
pub fn Groups.records(self) -> List<Record> {
  @by_key.map((_, group) => group.tally.added_to(group.key, @grouping.totals))
}
