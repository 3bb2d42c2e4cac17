// The records that a flatten makes of one record, or that a buffer has at its end. Each is only
// asked for when its turn comes, so copies and groups' records are never all held.
import ./buffers { Groups }
import ./meaning { copies_of, records_of }
import ./operator { Copies }
import ./value { Record }

pub trait Batch {
  spec contents(self) -> [Record]

  length(self) -> Size

  nth(self, at: Size) -> Record
}

Copies is Batch {
  spec fn contents(self) -> [Record] { copies_of(self, @items.value) }
  fn length(self) -> Size { @items.value.size }
  fn nth(self, at: Size) -> Record { @with_item(@items.value[at]) }
}

Groups is Batch {
  spec fn contents(self) -> [Record] { records_of(self) }
  fn length(self) -> Size { @count() }
  fn nth(self, at: Size) -> Record { @record_at(at) }
}

// Records that are already made, as a sort's are.
pub data Listed { records: List<Record> }

pub Listed is Batch {
  spec fn contents(self) -> [Record] { @records }
  fn length(self) -> Size { @records.size }
  fn nth(self, at: Size) -> Record { @records[at] }
}
