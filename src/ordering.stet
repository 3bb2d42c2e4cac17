// The order of values, for claims to use, and the proof that it's one consistent order.
import ./number
import ./value { Record, Value }

// -1, 0 or 1, as `a` sorts before `b`, is `==` to it, or sorts after it.
pub spec fn order(a: Value, b: Value) -> Int {
  decreases (weight(a), 0)
  claim -1 <= result <= 1

  match (a, b) {
    (:null, :null) => 0
    (:bool(x), :bool(y)) => if x == y { 0 } else if y { -1 } else { 1 }
    (:number(x), :number(y)) => number.order(x, y)
    (:text(x), :text(y)) => if x.value == y.value { 0 } else if x.value < y.value { -1 } else { 1 }
    (:list(x), :list(y)) => list_order(x.value, y.value)
    (:record(x), :record(y)) => list_order(parts_of(x), parts_of(y))
    else => if rank(a) < rank(b) { -1 } else { 1 }
  }
}

spec fn rank(value: Value) -> Int {
  match value {
    :null => 0
    :bool(_) => 1
    :number(_) => 2
    :text(_) => 3
    :list(_) => 4
    :record(_) => 5
  }
}

// The first items that differ decide, and a list comes before any longer one that starts with it.
pub spec fn list_order(a: [Value], b: [Value]) -> Int {
  decreases (a.sum(item => weight(item)), 1)
  claim -1 <= result <= 1

  if a.size == 0 {
    return if b.size == 0 { 0 } else { -1 }
  }

  if b.size == 0 { return 1 }
  if order(a[0], b[0]) != 0 { order(a[0], b[0]) } else { list_order(a[1..], b[1..]) }
}

// A record is compared as the list of its names and values, in order of name. That list is the
// code's own, and is only tested.
pub spec fn parts_of(record: Record) -> [Value] {
  claim result.sum(part => weight(part)) < weight(:record(record))

  known_parts(record) else []
}

// To a proof, this is none only if the call doesn't return.
pub fn known_parts(record: Record) -> List<Value>? { record.names_and_values() }

// A value weighs more than all of its parts, which shows that a walk over it ends.
pub spec fn weight(value: Value) -> Int {
  claim result >= 1

  match value {
    :list(items) => 1 + items.value.sum(item => weight(item))
    :record(record) => 1 + record.fields.value.sum(field => 1 + weight(field.value))
    :null | :bool(_) | :number(_) | :text(_) => 1
  }
}

// Swapping two values reverses their order.
pub proof fn order_reverses(a: Value, b: Value) {
  decreases (weight(a), 0)
  claim order(a, b) == -order(b, a)

  // The other kinds have no parts, and are plain from `order` itself.
  if a is :number(x) and b is :number(y) { number.order_is_consistent(x, y, y) }
  if a is :list(x) and b is :list(y) { list_order_reverses(x.value, y.value) }
  if a is :record(x) and b is :record(y) { list_order_reverses(parts_of(x), parts_of(y)) }
}

pub proof fn list_order_reverses(a: [Value], b: [Value]) {
  decreases (a.sum(item => weight(item)), 1)
  claim list_order(a, b) == -list_order(b, a)

  // It holds of the first items, and of the rest.
  if a.size > 0 and b.size > 0 {
    order_reverses(a[0], b[0])
    list_order_reverses(a[1..], b[1..])
  }
}

// If `a` is at most `b`, and `b` at most `c`, then `a` is at most `c`, and ties only if both do.
pub proof fn order_carries_over(a: Value, b: Value, c: Value) {
  decreases (weight(a), 0)
  claim if order(a, b) <= 0 and order(b, c) <= 0 { order(a, c) == min(order(a, b), order(b, c)) }

  if a is :number(x) and b is :number(y) and c is :number(z) { number.order_is_consistent(x, y, z) }
  if a is :list(x) and b is :list(y) and c is :list(z) {
    list_order_carries_over(x.value, y.value, z.value)
  }

  if a is :record(x) and b is :record(y) and c is :record(z) {
    list_order_carries_over(parts_of(x), parts_of(y), parts_of(z))
  }
}

pub proof fn list_order_carries_over(a: [Value], b: [Value], c: [Value]) {
  decreases (a.sum(item => weight(item)), 1)
  claim if list_order(a, b) <= 0 and list_order(b, c) <= 0 {
    list_order(a, c) == min(list_order(a, b), list_order(b, c))
  }

  if a.size > 0 and b.size > 0 and c.size > 0 {
    order_carries_over(a[0], b[0], c[0])
    list_order_carries_over(a[1..], b[1..], c[1..])
  }
}

// What finding a least or a greatest value needs to know, when it meets another.
pub proof fn replaces_the_best(next: Value, best: Value) {
  claim order(next, next) == 0 and order(best, next) == -order(next, best)
  claim every other: Value {
    (if order(next, best) < 0 and order(best, other) <= 0 { order(next, other) <= 0 })
      and if order(next, best) > 0 and order(other, best) <= 0 { order(other, next) <= 0 }
  } by {
    order_reverses(next, best)
    order_carries_over(next, best, other)
    order_carries_over(other, best, next)
  }
}
