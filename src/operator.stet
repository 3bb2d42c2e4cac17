// What each step does with one record. Both versions of a pipeline use this, and differ only in
// when they hand a step its records.
import ./buffers { Groups, SortBuffer }
import ./evaluate { BadValue, evaluate, holds, wrong_kind }
import ./expression { Expression }
import ./pipeline { Flatten, Step, Total }
import ./rules { can_take, fields_of, has_totals, makes, value_of, with_field }
import ./totals { Tally }
import ./value { Record, Value }

pub type Fault =
  | step(reason: Text, record: Record)  // A step couldn't work on this record.
  | source(message: Text)               // The source has a bad line here, or couldn't be read.

// All that a step passed on. A fault, whether its own or from before it, ends the records early.
pub data Stream { records: List<Record>, fault: Fault? = none }

// How many records a stream had, and what cut it short, if anything did.
pub data Ending { count: Size, fault: Fault? }

pub fn Stream.ending(self) -> Ending { Ending { count: @records.size, fault: @fault } }

// A step, and what it remembers from the records so far.
pub type Operator =
  | filter(Expression)
  | map(Expression)
  | flatten(Flatten)
  | limit(left: Size)
  | skip(left: Size)
  | running(List<Total>, Tally)
  | sort(SortBuffer)
  | group(Groups)

pub type Effect = nothing | one(Record) | each(Copies) | failed(Fault)

// A flattened record. The copies are made one at a time, so that a limit can stop them early.
pub data Copies { record: Record, name: Text, items: Frozen<List<Value>> }

pub fn Copies.with_item(self, item: Value) -> Record {
  claim fields_of(result) == with_field(fields_of(@record), @name, item)

  @record.with_field(@name, item)
}

// Whether this is the step's operator, once it has taken just these records.
pub spec fn Operator.is_after(self, step: Step, seen: [Record]) -> Bool {
  match self {
    :filter(condition) => step == :filter(condition)
    :map(result) => step == :map(result)
    :flatten(flatten) => step == :flatten(flatten)
    :limit(left) => step is :limit(count) and left == count - seen.size
    :skip(left) => step is :skip(count) and left == max(count - seen.size, 0)
    :running(totals, tally) => step == :running(totals) and tally.is_of(totals, seen)
    :sort(buffer) => step == :sort(buffer.keys) and buffer.added() == seen
    :group(groups) => step is :group(grouping) and groups.are_of(grouping, seen)
  }
}

// Whether the effect is what the step has to do with a record, after those that it has seen.
pub spec fn Effect.is_right(self, step: Step, seen: [Record], record: Record) -> Bool {
  if self is :failed(fault) {
    return fault is :step(_, given) and given == record and not can_take(step, record)
  }

  can_take(step, record) and match step {
    :filter(condition) => self
      == if value_of(condition, record) == :bool(true) { :one(record) } else { :nothing }
    :map(result) => self is :one(mapped) and value_of(result, record) == :record(mapped)
    :flatten(flatten) => if value_of(flatten.items, record) is :list(items) {
      self == :each(Copies { record, name: flatten.name, items })
    } else {
      self is :nothing
    }
    :limit(_) => self == :one(record)
    :skip(count) => self == if seen.size < count { :nothing } else { :one(record) }
    :running(totals) =>
      self is :one(passed) and has_totals(passed, fields_of(record), totals, seen + [record])
    :sort(_) | :group(_) => self is :nothing
  }
}

pub fn Operator.new(step: Step) -> Operator {
  claim result.is_after(step, [])

  match step {
    :filter(condition) => :filter(condition)
    :map(result) => :map(result)
    :flatten(flatten) => :flatten(flatten)
    :limit(count) => :limit(count)
    :skip(count) => :skip(count)
    :running(totals) => :running(totals, Tally(totals))
    :sort(keys) => :sort(SortBuffer(keys))
    :group(grouping) => :group(Groups(grouping))
  }
}

// A full limit takes no more records, and what happens before it no longer matters.
pub fn Operator.is_full(self) -> Bool { self is :limit(0) }

pub fn Operator.accept(edit self, record: Record) -> Effect {
  require not @is_full()
  claim every step: Step, seen: List<Record> {
    if (old self).is_after(step, seen) {
      result.is_right(step, seen, record)
        and (result is :failed(_) or @is_after(step, seen + [record]))
    }
  }

  @try_accept(record) catch e { :failed(:step(e.reason, record)) }
}

fn Operator.try_accept(edit self, record: Record) -> Effect {
  match edit self {
    :filter(condition) => if holds(condition, record) { :one(record) } else { :nothing }
    :map(result) => match evaluate(result, record) {
      :record(mapped) => :one(mapped)
      other => fail wrong_kind(result, other, "a record")
    }
    :flatten(flatten) => match evaluate(flatten.items, record) {
      :list(items) => :each(Copies { record, name: flatten.name, items })
      :null => :nothing
      other => fail wrong_kind(flatten.items, other, "a list")
    }
    :limit(left) => {
      left -= 1
      :one(record)
    }
    :skip(left) => {
      if left == 0 { return :one(record) }
      left -= 1
      :nothing
    }
    :running(totals, tally) => {
      tally.add(totals, record)
      :one(tally.added_to(record, totals))
    }
    :sort(buffer) => {
      buffer.add(record)
      :nothing
    }
    :group(groups) => {
      groups.add(record)
      :nothing
    }
  }
}

// The records to pass on once the input has ended without a fault.
pub fn Operator.release(self) -> List<Record> {
  claim every step: Step, seen: List<Record> {
    if @is_after(step, seen) {
      if step is :sort(_) | :group(_) { makes(step, seen, result) } else { result.is_empty() }
    }
  }

  match self {
    :sort(buffer) => buffer.records()
    :group(groups) => groups.records()
    :filter(_) | :map(_) | :flatten(_) | :limit(_) | :skip(_) | :running(_, _) => []
  }
}

// How many records or groups the step is holding.
pub fn Operator.held_count(self) -> Size {
  match self {
    :sort(buffer) => buffer.count()
    :group(groups) => groups.count()
    :filter(_) | :map(_) | :flatten(_) | :limit(_) | :skip(_) | :running(_, _) => 0
  }
}
