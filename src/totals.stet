// Counts, sums and other totals, which take their records one at a time.
import ./evaluate { evaluate, wrong_kind }
import ./expression { Expression }
import ./number { Number }
import ./pipeline { Aggregate, Total }
import ./value { Record, Value, set_field }

type Accumulator =
  | count(Int)
  | sum(Number)
  | avg(sum: Number, count: Int)
  | min(Value)
  | max(Value)
  | collect(List<Value>)

// One accumulator for each of a step's totals, in the same order.
pub type Tally { accumulators: List<Accumulator> }

pub fn Tally.new(totals: [Total]) -> Tally {
  Tally { accumulators: totals.map(total => Accumulator.new(total.aggregate)) }
}

// As in SQL, every total leaves out nulls.
pub fn Tally.add(edit self, totals: [Total], record: Record) {
  for at, total in totals {
    value = evaluate(total.of, record)
    if value is not :null { @accumulators[at].add(value, total.of) }
  }
}

// Returns the record with a field for each total.
pub fn Tally.added_to(self, record: Record, totals: [Total]) -> Record {
  var fields = copy record.fields.value
  for at, total in totals {
    set_field(edit fields, total.name, @accumulators[at].value())
  }

  Record.of(fields)
}

fn Accumulator.new(aggregate: Aggregate) -> Accumulator {
  match aggregate {
    :count => :count(0)
    :sum => :sum(Number.from_int(0))
    :avg => :avg(Number.from_int(0), 0)
    :min => :min(:null)
    :max => :max(:null)
    :collect => :collect([])
  }
}

fn Accumulator.add(edit self, value: Value, origin: Expression) {
  match edit self {
    :count(count) => count += 1
    :sum(sum) => sum = sum.plus(as_number(value, origin))
    :avg(sum, count) => {
      sum = sum.plus(as_number(value, origin))
      count += 1
    }
    :min(least) => if least is :null or value.compare(least) < 0 { least = value }
    :max(most) => if most is :null or value.compare(most) > 0 { most = value }
    :collect(values) => values.push(value)
  }
}

fn as_number(value: Value, origin: Expression) -> Number {
  :number(number) = value else fail wrong_kind(origin, value, "a number")
  number
}

fn Accumulator.value(self) -> Value {
  match self {
    :count(count) => :number(Number.from_int(count))
    :sum(sum) => :number(sum)
    :avg(sum, count) => :number(sum.divided_by(Number.from_int(count)) else return :null)
    :min(value) | :max(value) => value
    :collect(values) => :list(Frozen.of(values))
  }
}
