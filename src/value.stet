// The values that pipelines work on, which are JSON's.
import json
import ./name_index { NameIndex }
import ./number { Number }
import ./ordering { list_order, weight }
import ./rules { field_in }

// Copies of a value share whatever could be large, since a flatten makes one for each of its items.
pub type Value =
  | null
  | bool(Bool)
  | number(Number)
  | text(Frozen<Text>)
  | list(Frozen<List<Value>>)
  | record(Record)

pub fn text_value(take text: Text) -> Value { :text(Frozen.of(text)) }

pub data Field { name: Text, value: Value }

// Copies of a record share its fields, so handing one to several branches is cheap.
pub type Record { pub readonly fields: Frozen<List<Field>>, index: Frozen<NameIndex>? = none }
  claim if @index is some(index) { index.value.is_of(@fields.value) }

pub Record is Equal

pub spec fn empty_record() -> Record { Record { fields: Frozen.of([]) } }

pub fn Record.of(take fields: List<Field>) -> Record { Record { fields: Frozen.of(fields) } }

// Up to this many fields are quick enough to search one by one.
const max_unindexed_fields = 128

// The same value, ready for many lookups if it's a wide record. That's worth it for a value inside
// a record, which all the copies from a flatten share, but not for each record of a stream.
pub fn Value.indexed(take self) -> Value {
  claim if (old self) is :record(plain) {
    result is :record(record) and record.fields == plain.fields
  } else {
    result == old self
  }

  if self is :record(record)
      and record.index is none
      and record.fields.value.size > max_unindexed_fields {
    return :record(Record {
      fields: record.fields,
      index: Frozen.of(NameIndex(record.fields.value)),
    })
  }

  self
}

// A field that's missing is null.
pub fn Record.get(self, name: Str) -> Value {
  claim result == (field_in(@fields.value, name) else :null)

  found = match @index {
    some(index) => index.find(@fields.value, name)
    none => @fields.value.find_where(field => field.name == name)
  }

  if found is some(at) { @fields.value[at].value } else { :null }
}

// A field that's already there keeps its place, and a new one goes last.
pub fn set_field(edit fields: List<Field>, name: Str, take value: Value) {
  claim field_in(fields, name) == old value
  claim every other: Text {
    other == name or field_in(fields, other) == field_in(old fields, other)
  }

  match fields.find_where(field => field.name == name) {
    some(at) => fields[at].value = value
    none => fields.push(Field { name, value })
  }
}

// Sets each of the record's fields as `set_field` would, without a search through them all for
// each.
pub fn set_fields(edit fields: List<Field>, record: Record) {
  var positions = Map<Text, Size>()
  for at, field in fields { positions[field.name] = at }

  // A record's names all differ, so those that are added needn't be looked up again.
  for field in record.fields.value {
    match positions.get(field.name) {
      some(at) => fields[at].value = field.value
      none => fields.push(field)
    }
  }
}

pub fn Record.with_field(self, name: Str, take value: Value) -> Record {
  var fields = copy @fields.value
  set_field(edit fields, name, value)
  Record.of(fields)
}

// Values of different kinds are sorted in this order.
pub table Kind | noun: Str {
  null         | "null"
  bool         | "true or false"
  number       | "a number"
  text         | "text"
  list         | "a list"
  record       | "a record"
}

pub fn Value.kind(self) -> Kind {
  match self {
    :null => :null
    :bool(_) => :bool
    :number(_) => :number
    :text(_) => :text
    :list(_) => :list
    :record(_) => :record
  }
}

// Returns a negative number, zero or a positive one, as self sorts before, with or after `other`.
// The order of a record's fields makes no difference.
pub fn Value.compare(self, other: Value) -> Int {
  claim result.sign() == ordering.order(self, other)

  match (self, other) {
    (:bool(a), :bool(b)) => order_of(a, b)
    (:number(a), :number(b)) => a.compare(b)
    (:text(a), :text(b)) => order_of(a.value, b.value)
    (:list(a), :list(b)) => compare_lists(a.value, b.value)
    (:record(a), :record(b)) => compare_lists(a.names_and_values(), b.names_and_values())
    else => Int(@kind()) - Int(other.kind())
  }
}

fn order_of<T: Ordered>(a: T, b: T) -> Int {
  if a < b { -1 } else if a == b { 0 } else { 1 }
}

fn compare_lists(a: [Value], b: [Value]) -> Int {
  claim result.sign() == list_order(a, b)

  for at in 0..min(a.size, b.size) {
    difference = a[at].compare(b[at])
    if difference != 0 { return difference }
  }

  a.size - b.size
}

pub fn Record.names_and_values(self) -> List<Value> {
  claim result.sum(part => weight(part)) < weight(:record(self))

  var parts = List<Value>()
  for field in @fields_by_name() { parts.extend([text_value(field.name), field.value]) }
  parts
}

fn Record.fields_by_name(self) -> List<Field> { @fields.value.sorted_by(field => field.name[..]) }

fn Value.write(self, edit out: Text) {
  match self {
    :null => out.add("null")
    :bool(is_true) => out.add(if is_true { "true" } else { "false" })
    :number(number) => out.add("{number}")
    :text(text) => json.quote_into(edit out, text.value)
    :list(items) => {
      out.push('[')
      for at, item in items.value {
        if at > 0 { out.push(',') }
        item.write(edit out)
      }

      out.push(']')
    }
    :record(record) => write_fields(record.fields.value, edit out)
  }
}

fn write_fields(fields: [Field], edit out: Text) {
  out.push('{')
  for at, field in fields {
    if at > 0 { out.push(',') }
    json.quote_into(edit out, field.name)
    out.push(':')
    field.value.write(edit out)
  }

  out.push('}')
}

pub fn Value.json(self) -> Text {
  var out = ""
  @write(edit out)
  out
}

pub fn Record.json(self) -> Text { Value.record(self).json() }

pub data BadRecord { reason: Text }

// Reads one line of JSON Lines.
pub fn Record.parse(line: [u8]) -> Record {
  document = json.parse_with(line, json.Options {}) catch e { fail BadRecord { reason: "{e}" } }
  :record(record) = from_json(document.root())
    else fail BadRecord { reason: "expected one JSON object on each line" }
  record
}

fn from_json(node: json.Node) -> Value {
  match node.value() {
    :null => :null
    :bool(is_true) => :bool(is_true)
    :number(text) =>
      :number(Number.parse(text) else fail BadRecord { reason: "a number has too many digits" })
    :text(text) => text_value(text)
    :list(items) => :list(Frozen.of(items.map(item => from_json(item).indexed())))
    :object(members) => :record(Record.of(members.map(member => Field {
      name: member.name,
      value: from_json(member.value).indexed(),
    })))
    :missing | :raw => panic("the whole document was parsed")
  }
}
