// The records that a sort or a group holds until its input ends.
import ./evaluate { evaluate }
import ./pipeline { SortKey }
import ./value { Record, Value }

type Row { keys: List<Value>, record: Record }

pub type SortBuffer { keys: List<SortKey>, rows: List<Row> }

pub fn SortBuffer.new(keys: [SortKey]) -> SortBuffer { SortBuffer { keys, rows: [] } }

pub fn SortBuffer.add(edit self, record: Record) {
  @rows.push(Row { keys: @keys.map(key => evaluate(key.value, record)), record })
}

// Records that tie stay in the order that they came, even when the sort is descending.
pub fn SortBuffer.records(self) -> List<Record> {
  var order = List.filled_by(@rows.size, at => at)
  order.sort_with((a, b) => comes_before(@rows[a], @rows[b], @keys))
  order.map(at => @rows[at].record)
}

fn comes_before(a: Row, b: Row, keys: [SortKey]) -> Bool {
  for at, key in keys {
    order = a.keys[at].compare(b.keys[at])
    if order != 0 { return (order < 0) != key.is_descending }
  }

  false
}
