// Works out a step's tables once, so that they aren't built again for each record.
import ./evaluate { evaluate }
import ./expression { Expression, Table }
import ./pipeline { Step }
import ./sorted_values { SortedValues }
import ./value { Record, Value }

pub fn in_step(edit step: Step) {
  match edit step {
    :filter(expression) | :map(expression) => in_expression(edit expression)
    :flatten(flatten) => in_expression(edit flatten.items)
    :limit(_) | :skip(_) => {}
    :running(totals) => for edit total in totals { in_expression(edit total.of) }
    :sort(keys) => for edit key in keys { in_expression(edit key.value) }
    :group(grouping) => {
      for edit key in grouping.keys { in_expression(edit key.value) }
      for edit total in grouping.totals { in_expression(edit total.of) }
    }
  }
}

// Gives a table to each list, record and call that's the same for every record.
pub fn in_expression(edit expression: Expression) {
  // The parts go first, so that a wide record gets its index even if it's inside another table.
  in_parts(edit expression)
  if expression is not :list(_) | :record(_) | :call(_, _) { return }

  if fixed_value(expression) is some(value) {
    attach(edit expression, Table { value: value.indexed() })
  } else if edit expression is :call(:contains, arguments)
      and fixed_value(arguments[0]) is some(:list(items)) {
    attach(edit arguments[0], Table { value: :list(items), sorted: SortedValues(items.value) })
  }
}

fn in_parts(edit expression: Expression) {
  match edit expression {
    :constant(_) | :current | :precomputed(_, _) => {}
    :field(inner, _) | :negative(inner) | :inverse(inner) => in_expression(edit inner)
    :index(a, b) | :binary(_, a, b) => {
      in_expression(edit a)
      in_expression(edit b)
    }
    :choice(a, b, c) => {
      in_expression(edit a)
      in_expression(edit b)
      in_expression(edit c)
    }
    :call(_, items) | :list(items) => for edit item in items { in_expression(edit item) }
    :record(members) => for edit member in members {
      match edit member {
        :named(named) => in_expression(edit named.value)
        :spread(inner) => in_expression(edit inner)
      }
    }
  }
}

// An expression that fails has none, so that it still fails only for a record that reaches it.
fn fixed_value(expression: Expression) -> Value? {
  if expression.reads_record() { return none }
  evaluate(expression, Record.of([])) catch _ { return none }
}

fn attach(edit expression: Expression, take table: Table) {
  written = replace(edit expression, :current)
  expression = :precomputed(written, table)
}
