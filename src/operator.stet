// What each step does with one record. Both versions of a pipeline use this, and differ only in
// when they hand a step its records.
import ./buffers { Groups, SortBuffer }
import ./evaluate { BadValue, evaluate, holds, wrong_kind }
import ./expression { Expression }
import ./pipeline { Flatten, Step, Total }
import ./totals { Tally }
import ./value { Record, Value }

// Why a step couldn't go on, and the record that it was given.
pub data Fault { reason: Text, record: Record }

// All that a step passed on. A fault, whether its own or an earlier step's, ends the records early.
pub data Stream { records: List<Record>, fault: Fault? = none }

// A step, and what it remembers from the records so far.
pub type Operator =
  | filter(Expression)
  | map(Expression)
  | flatten(Flatten)
  | limit(left: Size)
  | skip(left: Size)
  | running(List<Total>, Tally)
  | sort(SortBuffer)
  | group(Groups)

pub type Effect = nothing | one(Record) | each(Copies) | failed(Fault)

// A flattened record. The copies are made one at a time, so that a limit can stop them early.
pub data Copies { record: Record, name: Text, items: Frozen<List<Value>> }

pub fn Copies.with_item(self, item: Value) -> Record { @record.with_field(@name, item) }

pub fn Operator.new(step: Step) -> Operator {
  match step {
    :filter(condition) => :filter(condition)
    :map(result) => :map(result)
    :flatten(flatten) => :flatten(flatten)
    :limit(count) => :limit(count)
    :skip(count) => :skip(count)
    :running(totals) => :running(totals, Tally(totals))
    :sort(keys) => :sort(SortBuffer(keys))
    :group(grouping) => :group(Groups(grouping))
  }
}

// A full limit takes no more records, and what happens before it no longer matters.
pub fn Operator.is_full(self) -> Bool { self is :limit(0) }

pub fn Operator.accept(edit self, record: Record) -> Effect {
  require not @is_full()

  @try_accept(record) catch e { :failed(Fault { reason: e.reason, record }) }
}

fn Operator.try_accept(edit self, record: Record) -> Effect {
  match edit self {
    :filter(condition) => if holds(condition, record) { :one(record) } else { :nothing }
    :map(result) => match evaluate(result, record) {
      :record(mapped) => :one(mapped)
      other => fail wrong_kind(result, other, "a record")
    }
    :flatten(flatten) => match evaluate(flatten.items, record) {
      :list(items) => :each(Copies { record, name: flatten.name, items })
      :null => :nothing
      other => fail wrong_kind(flatten.items, other, "a list")
    }
    :limit(left) => {
      left -= 1
      :one(record)
    }
    :skip(left) => {
      if left == 0 { return :one(record) }
      left -= 1
      :nothing
    }
    :running(totals, tally) => {
      tally.add(totals, record)
      :one(tally.added_to(record, totals))
    }
    :sort(buffer) => {
      buffer.add(record)
      :nothing
    }
    :group(groups) => {
      groups.add(record)
      :nothing
    }
  }
}

// The records to pass on once the input has ended without a fault.
pub fn Operator.release(self) -> List<Record> {
  match self {
    :sort(buffer) => buffer.records()
    :group(groups) => groups.records()
    :filter(_) | :map(_) | :flatten(_) | :limit(_) | :skip(_) | :running(_, _) => []
  }
}

// How many records or groups the step is holding.
pub fn Operator.held_count(self) -> Size {
  match self {
    :sort(buffer) => buffer.count()
    :group(groups) => groups.count()
    :filter(_) | :map(_) | :flatten(_) | :limit(_) | :skip(_) | :running(_, _) => 0
  }
}
