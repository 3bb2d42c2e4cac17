// Counts, sums and other totals, which take their records one at a time.
import ./evaluate { evaluate, wrong_kind }
import ./expression { Expression }
import ./number { Number }
import ./ordering
import ./pipeline { Aggregate, Total }
import ./rules { amounts, can_total, field_in, has_totals, is_size_of, is_sum_of, is_total }
import ./value { Record, Value, set_field }

type Accumulator =
  | count(Int)
  | sum(Number)
  | avg(sum: Number, count: Int)
  | min(Value)
  | max(Value)
  | collect(List<Value>)

// One accumulator for each of a step's totals, in the same order.
pub type Tally { accumulators: List<Accumulator> }

// Lists of any length, for claims to range over.
pub spec data Records { items: List<Record> }
spec data Values { items: List<Value> }

// Whether these are the totals of just these records.
pub spec fn Tally.is_of(self, totals: [Total], records: [Record]) -> Bool {
  @accumulators.size == totals.size and every at, total in totals {
    @accumulators[at].is_of(total.aggregate, amounts(total, records))
  }
}

spec fn Accumulator.is_of(self, aggregate: Aggregate, values: [Value]) -> Bool {
  match self {
    :count(count) => aggregate is :count and count == values.size
    :sum(sum) => aggregate is :sum and is_sum_of(sum, values)
    :avg(sum, count) => aggregate is :avg and is_sum_of(sum, values) and count == values.size
    :min(least) =>
      aggregate is :min and is_total(least, :min, values) and (least is :null) == (values.size == 0)
    :max(most) =>
      aggregate is :max and is_total(most, :max, values) and (most is :null) == (values.size == 0)
    :collect(items) => aggregate is :collect and items == values
  }
}

pub fn Tally.new(totals: [Total]) -> Tally {
  claim result.is_of(totals, [])

  Tally { accumulators: totals.map(total => Accumulator.new(total.aggregate)) }
}

// As in SQL, every total leaves out nulls.
pub fn Tally.add(edit self, totals: [Total], record: Record) {
  claim every seen: List<Record> {
    if (old self).is_of(totals, seen) {
      succeeds == can_total(totals, record) and if succeeds { @is_of(totals, seen + [record]) }
    }
  }

  for at, total in totals {
    invariant every seen: List<Record> {
      if (old self).is_of(totals, seen) {
        can_total(totals[..at], record) and every done in 0..at {
          @accumulators[done].is_of(totals[done].aggregate, amounts(totals[done], seen + [record]))
        }
      }
    }

    value = evaluate(total.of, record)
    if value is not :null { @accumulators[at].add(value, total.of) }
  }
}

// Returns the record with a field for each total.
pub fn Tally.added_to(self, record: Record, totals: [Total]) -> Record {
  claim every seen: Records {
    if @is_of(totals, seen.items) { has_totals(result, record.fields.value, totals, seen.items) }
  }

  var fields = copy record.fields.value
  for at, total in totals {
    invariant every name: Text {
      if every done in 0..at { totals[done].name != name } {
        field_in(fields, name) == field_in(record.fields.value, name)
      }
    }

    invariant every seen: Records {
      if @is_of(totals, seen.items) {
        every done in 0..at {
          if every later in done + 1..at { totals[later].name != totals[done].name } {
            field_in(fields, totals[done].name) is some(value)
              and is_total(value, totals[done].aggregate, amounts(totals[done], seen.items))
          }
        }
      }
    }

    set_field(edit fields, total.name, @accumulators[at].value())
  }

  Record.of(fields)
}

fn Accumulator.new(aggregate: Aggregate) -> Accumulator {
  claim result.is_of(aggregate, [])

  match aggregate {
    :count => :count(0)
    :sum => :sum(Number.from_int(0))
    :avg => :avg(Number.from_int(0), 0)
    :min => :min(:null)
    :max => :max(:null)
    :collect => :collect([])
  }
}

fn Accumulator.add(edit self, value: Value, origin: Expression) {
  claim fails == ((old self) is :sum(_) | :avg(_, _) and value is not :number(_))
  claim every aggregate: Aggregate, values: List<Value> {
    if succeeds and value is not :null and (old self).is_of(aggregate, values) {
      @is_of(aggregate, values + [value])
    }
  }

  proof if self is :min(best) | :max(best) { ordering.replaces_the_best(value, best) }
  match edit self {
    :count(count) => count += 1
    :sum(sum) => sum = sum.plus(as_number(value, origin))
    :avg(sum, count) => {
      sum = sum.plus(as_number(value, origin))
      count += 1
    }
    :min(least) => if least is :null or value.compare(least) < 0 { least = value }
    :max(most) => if most is :null or value.compare(most) > 0 { most = value }
    :collect(values) => values.push(value)
  }
}

fn as_number(value: Value, origin: Expression) -> Number {
  :number(number) = value else fail wrong_kind(origin, value, "a number")
  number
}

fn Accumulator.value(self) -> Value {
  claim every aggregate: Aggregate, values: Values {
    if @is_of(aggregate, values.items) { is_total(result, aggregate, values.items) }
  }

  match self {
    :count(count) => :number(Number.from_int(count))
    :sum(sum) => :number(sum)
    :avg(sum, count) => :number(sum.divided_by(Number.from_int(count)) else return :null)
    :min(value) | :max(value) => value
    :collect(values) => :list(Frozen.of(values))
  }
}
