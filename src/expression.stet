// The expressions inside steps. They hold no positions, so two that are written alike are equal.
import json
import ./sorted_values { SortedValues }
import ./value { Value }

pub type Expression =
  | constant(Value)
  | current  // `it`, the whole record
  | field(Expression, Text)
  | index(Expression, Expression)
  | negative(Expression)
  | inverse(Expression)
  | binary(Binary, Expression, Expression)
  | choice(condition: Expression, if_true: Expression, otherwise: Expression)
  | call(Function, List<Expression>)
  | list(List<Expression>)
  | record(List<Member>)
  // This is the same for every record. It keeps what was written, since that's what is printed.
  | precomputed(written: Expression, table: Table)

// A value that was worked out once. If it's a list that `contains` looks in, `sorted` has its
// items.
pub data Table { value: Value, sorted: SortedValues? = none }

pub type Member = named(Named) | spread(Expression)
pub data Named { name: Text, value: Expression }

// How tightly each kind of expression binds, from loosest to tightest.
pub type Level = choice | either | both | inverse | comparison | sum | product | negative | atom

// A symbol comes before any other that it starts with.
pub table Binary | symbol: Str | level: Level {
  either         | "or"        | :either
  both           | "and"       | :both
  equal          | "=="        | :comparison
  unequal        | "!="        | :comparison
  at_most        | "<="        | :comparison
  at_least       | ">="        | :comparison
  less           | "<"         | :comparison
  greater        | ">"         | :comparison
  plus           | "+"         | :sum
  minus          | "-"         | :sum
  times          | "*"         | :product
  divide         | "/"         | :product
  modulo         | "%"         | :product
}

pub table Function | arity: Int {
  len              | 1
  lower            | 1
  split            | 2
  contains         | 2
  round            | 2
  coalesce         | 2
}

pub const name_bytes = ascii_set_where(c => c is 'a'..='z' | 'A'..='Z' | '0'..='9' | '_')

pub fn is_keyword(word: Str) -> Bool {
  word is "and" | "or" | "not" | "if" | "else" | "true" | "false" | "null" | "it"
}

// Whether a field or a stream can be given this name without quotes.
pub fn is_plain_name(word: Str) -> Bool {
  first = word.get(0) else return false
  not first.is_digit() and word.bytes.all(byte => name_bytes.has(byte)) and not is_keyword(word)
}

pub fn Level.tighter(self) -> Level { Level.all[Int(self) + 1] }

pub fn Expression.height(self) -> Int {
  1 + match self {
    :constant(_) | :current => 0
    :field(inner, _) | :negative(inner) | :inverse(inner) => inner.height()
    :precomputed(written, _) => return written.height()
    :index(a, b) | :binary(_, a, b) => max(a.height(), b.height())
    :choice(a, b, c) => max(a.height(), max(b.height(), c.height()))
    :call(_, items) | :list(items) => items.map(item => item.height()).max() else 0
    :record(members) => members.map(member => member.height()).max() else 0
  }
}

fn Member.height(self) -> Int {
  match self {
    :named(named) => named.value.height()
    :spread(inner) => inner.height()
  }
}

// Whether any part of the expression is the record, or one of its fields.
pub fn Expression.reads_record(self) -> Bool {
  match self {
    :constant(_) | :precomputed(_, _) => false
    :current => true
    :field(inner, _) | :negative(inner) | :inverse(inner) => inner.reads_record()
    :index(a, b) | :binary(_, a, b) => a.reads_record() or b.reads_record()
    :choice(a, b, c) => a.reads_record() or b.reads_record() or c.reads_record()
    :call(_, items) | :list(items) => items.any(item => item.reads_record())
    :record(members) => members.any(member => member.reads_record())
  }
}

fn Member.reads_record(self) -> Bool {
  match self {
    :named(named) => named.value.reads_record()
    :spread(inner) => inner.reads_record()
  }
}

// A pipeline leaves the current record unnamed, while the loop program has it in a variable.
pub type Style = pipeline | loops(record: Text)

fn Expression.level(self) -> Level {
  match self {
    :choice(_, _, _) => :choice
    :binary(operator, _, _) => operator.level
    :inverse(_) => :inverse
    :negative(_) => :negative
    :precomputed(written, _) => written.level()
    :constant(_) | :current | :field(_, _) | :index(_, _) | :list(_) | :record(_) => :atom
    :call(_, _) => :atom
  }
}

// Adds parentheses if the expression binds more loosely than its place needs.
fn Expression.text_at(self, level: Level, style: Style) -> Text {
  if Int(@level()) < Int(level) { "({@text(style)})" } else { @text(style) }
}

pub fn Expression.text(self, style: Style = :pipeline) -> Text {
  match self {
    :constant(value) => value.json()
    :current => if style is :loops(record) { record } else { "it" }
    :field(:current, name) if style is :pipeline and is_plain_name(name) => name
    :field(:constant(:number(number)), name) => "({number}).{name}"  // Or the dot is a point.
    :field(owner, name) => "{owner.text_at(:atom, style)}.{name}"
    :index(owner, key) => "{owner.text_at(:atom, style)}[{key.text(style)}]"
    :negative(inner) => "-{inner.text_at(:negative, style)}"
    :inverse(inner) => "not {inner.text_at(:inverse, style)}"
    :binary(operator, left, right) => {
      level = operator.level
      left_text = left.text_at(if level is :comparison { level.tighter() } else { level }, style)
      "{left_text} {operator.symbol} {right.text_at(level.tighter(), style)}"
    }
    :choice(condition, if_true, otherwise) => {
      test_text = condition.text_at(:either, style)
      "{if_true.text_at(:either, style)} if {test_text} else {otherwise.text(style)}"
    }
    :call(function, arguments) => "{function.name}({list_text(arguments, style)})"
    :list(items) => "[{list_text(items, style)}]"
    :record(members) => "\{{members.map(member => member.text(style)).join(", ")}}"
    :precomputed(written, _) => written.text(style)
  }
}

pub fn list_text(items: [Expression], style: Style) -> Text {
  items.map(item => item.text(style)).join(", ")
}

fn Member.text(self, style: Style) -> Text {
  match self {
    :named(named) => named.text(style)
    :spread(inner) => "**{inner.text_at(:atom, style)}"
  }
}

pub fn Named.text(self, style: Style) -> Text {
  label = name_text(@name, style)
  value = @value.text(style)
  if is_plain_name(label) and label == value { label } else { "{label}: {value}" }
}

pub fn name_text(name: Str, style: Style = :pipeline) -> Text {
  if style is :pipeline and is_plain_name(name) { name } else { json.quote(name) }
}
