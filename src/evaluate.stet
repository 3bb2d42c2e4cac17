// Works out an expression's value for one record. Null is passed along as it is in SQL, and any
// other value of the wrong kind is a failure.
import unicode
import ./expression { Binary, Expression, Function, Member }
import ./number { Number }
import ./ordering
import ./value { Field, Record, Value, set_field, set_fields, text_value }

pub data BadValue { reason: Text }

pub fn evaluate(expression: Expression, record: Record) -> Value {
  match expression {
    :constant(value) => value
    :precomputed(_, table) => table.value
    :current => :record(record)
    :field(:current, name) => record.get(name)
    :field(owner, name) => look_up(evaluate(owner, record), text_value(name), expression)
    :index(owner, key) => look_up(evaluate(owner, record), evaluate(key, record), expression)
    :negative(inner) => match evaluate(inner, record) {
      :null => :null
      :number(number) => :number(number.negated())
      other => fail wrong_kind(inner, other, "a number")
    }
    :inverse(inner) => :bool(not (truth(inner, record) else return :null))
    :binary(:either, left, right) => connect(left, right, record, deciding: true)
    :binary(:both, left, right) => connect(left, right, record, deciding: false)
    :binary(operator, left, right) =>
      combine(operator, evaluate(left, record), evaluate(right, record), expression)
    :choice(condition, if_true, otherwise) => if holds(condition, record) {
      evaluate(if_true, record)
    } else {
      evaluate(otherwise, record)
    }
    :call(:coalesce, [first, fallback]) => match evaluate(first, record) {
      :null => evaluate(fallback, record)
      value => value
    }
    :call(:contains, [:precomputed(_, table), wanted]) if table.sorted is some(items) =>
      :bool(items.has(evaluate(wanted, record)))
    :call(function, arguments) =>
      call(function, arguments.map(argument => evaluate(argument, record)), expression)
    :list(items) => :list(Frozen.of(items.map(item => evaluate(item, record))))
    :record(members) => :record(build_record(members, record))
  }
}

pub fn wrong_kind(expression: Expression, found: Value, wanted: Str) -> BadValue {
  BadValue { reason: "{expression.text()} is {found.kind().noun}, not {wanted}" }
}

fn unusable(whole: Expression, operands: [Value]) -> BadValue {
  kinds = operands.map(operand => operand.kind().noun).join(" and ")
  BadValue { reason: "{whole.text()} can't be worked out from {kinds}" }
}

// A condition that's null doesn't hold.
pub fn holds(condition: Expression, record: Record) -> Bool { truth(condition, record) == true }

fn truth(condition: Expression, record: Record) -> Bool? {
  match evaluate(condition, record) {
    :null => none
    :bool(is_true) => is_true
    other => fail wrong_kind(condition, other, "true or false")
  }
}

// Works out `or`, which true decides, or `and`, which false decides.
fn connect(left: Expression, right: Expression, record: Record, deciding: Bool) -> Value {
  first = truth(left, record)
  if first == deciding { return :bool(deciding) }
  second = truth(right, record)
  if second == deciding { return :bool(deciding) }
  if first is none or second is none { :null } else { :bool(not deciding) }
}

fn look_up(owner: Value, key: Value, whole: Expression) -> Value {
  match (owner, key) {
    (:null, _) | (_, :null) => :null
    (:record(record), :text(name)) => record.get(name.value)
    (:list(items), :number(number)) if number.to_nearest_int() is some(position) =>
      items.value.get(if position < 0 { position + items.value.size } else { position }) else :null
    else => fail unusable(whole, [owner, key])
  }
}

fn combine(operator: Binary, left: Value, right: Value, whole: Expression) -> Value {
  // `==` and `!=` go by the order that sorts and groups use, and never fail.
  claim if operator is :equal | :unequal {
    succeeds and result == :bool((ordering.order(left, right) == 0) == (operator is :equal))
  }

  if operator is :equal | :unequal {
    return :bool((left.compare(right) == 0) == (operator is :equal))
  }

  if left is :null or right is :null { return :null }
  if left.kind() != right.kind() { fail unusable(whole, [left, right]) }
  match (operator, left, right) {
    (:less, _, _) => :bool(left.compare(right) < 0)
    (:at_most, _, _) => :bool(left.compare(right) <= 0)
    (:greater, _, _) => :bool(left.compare(right) > 0)
    (:at_least, _, _) => :bool(left.compare(right) >= 0)
    (:plus, :text(a), :text(b)) => text_value(a.value + b.value)
    (:plus, :number(a), :number(b)) => checked(a.plus(b), whole)
    (:minus, :number(a), :number(b)) => checked(a.minus(b), whole)
    (:times, :number(a), :number(b)) => checked(a.times(b), whole)
    (:divide, :number(a), :number(b)) => checked(a.divided_by(b) else fail by_zero(whole), whole)
    (:modulo, :number(a), :number(b)) => checked(a.modulo(b) else fail by_zero(whole), whole)
    else => fail unusable(whole, [left, right])
  }
}

fn by_zero(whole: Expression) -> BadValue { BadValue { reason: "{whole.text()} divides by zero" } }

fn checked(take number: Number, whole: Expression) -> Value {
  if number.is_too_long() {
    fail BadValue { reason: "{whole.text()} has too many digits" }
  }

  :number(number)
}

fn call(function: Function, arguments: [Value], whole: Expression) -> Value {
  match (function, arguments) {
    (:contains, [:list(items), wanted]) => :bool(items.value.any(item => item.compare(wanted) == 0))
    _ if arguments.has(:null) => :null
    (:contains, [:text(text), :text(part)]) => :bool(text.value.contains(part.value))
    (:len, [:text(text)]) => :number(Number.from_int(text.value.char_count()))
    (:len, [:list(items)]) => :number(Number.from_int(items.value.size))
    (:lower, [:text(text)]) => text_value(unicode.lower(text.value))
    (:split, [:text(text), :text(separator)]) => {
      if separator.value.is_empty() {
        fail BadValue { reason: "{whole.text()} has an empty separator" }
      }

      :list(Frozen.of(text.value.split_text(separator.value).map(part => text_value(part))))
    }
    (:round, [:number(number), :number(places)]) => {
      count = places.to_nearest_int() else fail bad_places(whole)
      if count < 0 { fail bad_places(whole) }
      :number(number.rounded(count))
    }
    else => fail unusable(whole, arguments)
  }
}

fn bad_places(whole: Expression) -> BadValue {
  BadValue { reason: "{whole.text()} needs a whole number of places, from 0 up" }
}

fn build_record(members: [Member], record: Record) -> Record {
  var fields = List<Field>(), has_spread = false
  for member in members {
    match member {
      :named(named) => {
        // The names that are written all differ, so only `**` can have brought this one in.
        value = evaluate(named.value, record).indexed()
        if has_spread {
          set_field(edit fields, named.name, value)
        } else {
          fields.push(Field { name: named.name, value })
        }
      }
      :spread(inner) => match evaluate(inner, record) {
        :null => {}
        :record(other) => {
          set_fields(edit fields, other)
          has_spread = true
        }
        other => fail wrong_kind(inner, other, "a record")
      }
    }
  }

  Record.of(fields)
}
