// Prints a fused program as explicit loops, in the style of Python.
import json
import ./expression { Expression, Member, Named, Style }
import ./fuse { Node, Stage }
import ./loops { variable }
import ./pipeline { Pipeline, Total }

type Listing { pipeline: read Pipeline, text: Text = "" }

// Where statements go: how far they're indented, and the variable that has the current record.
data Place { depth: Size, record: Text }

fn Place.deeper(self) -> Place { Place { depth: @depth + 1, record: @record } }
fn Place.style(self) -> Style { :loops(@record) }
fn Place.after(self, stage: Stage) -> Place { Place { depth: @depth, record: "r{stage.id}" } }

pub fn loop_program(pipeline: Pipeline, body: [Node]) -> Text {
  var listing = Listing { pipeline }
  listing.add_loop(1, "r0", "read({json.quote(pipeline.source)})", body)
  for buffer in loops.buffers(body) {
    stage = buffer.stage
    listing.text.add("\n")
    listing.add_loop(buffer.reading_loop, "r{stage.id}", variable(stage), stage.body)
  }

  listing.text
}

fn Listing.add_line(edit self, depth: Size, line: Str) {
  @text.add("{"    ".repeat(depth)}{line}\n")
}

fn Listing.add_loop(edit self, number: Int, record: Str, over: Str, body: [Node]) {
  @add_line(0, "# Loop {number}")
  for stage in loops.stages_in_loop(body) {
    if stage.needs_records() and initial_state(stage) is some(state) {
      @add_line(0, "{variable(stage)} = {state}")
    }
  }

  if not body.any(node => node.needs_records()) {
    return @add_line(0, "# This loop is left out, because of a limit of 0.")
  }

  @add_line(0, "for {record} in {over}:")
  @add_loop_body(body, Place { depth: 1, record })
}

fn initial_state(stage: Stage) -> Text? {
  match stage.step {
    :limit(count) | :skip(count) => "{count}"
    :running(totals) => "Totals({aggregates(totals)})"
    :sort(keys) => {
      directions = keys.map(key => if key.is_descending { "desc" } else { "asc" })
      "SortBuffer({directions.join(", ")})"
    }
    :group(grouping) => {
      kind = if grouping.keys.is_empty() { "OneGroup" } else { "Groups" }
      "{kind}({aggregates(grouping.totals)})"
    }
    :filter(_) | :map(_) | :flatten(_) => none
  }
}

fn aggregates(totals: [Total]) -> Text {
  "\{{totals.map(total => "{json.quote(total.name)}: {total.aggregate.name}").join(", ")}}"
}

fn Listing.add_loop_body(edit self, body: [Node], place: Place) {
  @add_body(body, place)
  if open_conditions(body) is some(conditions) {
    @add_line(place.depth, "if not ({conditions.join(" or ")}):")
    @add_line(place.depth + 1, "break")
  }
}

// A body is only entered while something in it is open, so a lone branch needs no test of its own.
fn Listing.add_body(edit self, body: [Node], place: Place) {
  has_several = body.count(node => node.needs_records()) > 1
  for node in body {
    if not node.needs_records() { continue }
    if has_several and conditions_for(node) is some(conditions) {
      @add_line(place.depth, "if {conditions.join(" or ")}:")
      @add_node(node, place.deeper())
    } else {
      @add_node(node, place)
    }
  }
}

// A body is open while any of these conditions holds. None means that no limit can ever close it.
fn open_conditions(body: [Node]) -> List<Text>? {
  var conditions = List<Text>()
  for node in body {
    if node.needs_records() { conditions.append(try conditions_for(node)) }
  }

  conditions
}

fn conditions_for(node: Node) -> List<Text>? {
  :stage(stage) = node else return none

  // The limits after a buffer can't start counting until it's complete.
  if loops.is_buffer(stage) { return none }
  inner = open_conditions(stage.body)
  if stage.step is not :limit(_) { return inner }
  has_room = "{variable(stage)} > 0"
  match inner {
    none => [has_room]
    some([only]) => ["{has_room} and {only}"]
    some(several) => ["{has_room} and ({several.join(" or ")})"]
  }
}

fn Listing.add_node(edit self, node: Node, place: Place) {
  match node {
    :output(at) =>
      @add_line(place.depth, "emit({json.quote(@pipeline.outputs[at].name)}, {place.record})")
    :stage(stage) => @add_stage(stage, place)
  }
}

fn Listing.add_stage(edit self, stage: Stage, place: Place) {
  name = variable(stage)
  style = place.style()
  depth = place.depth
  origin = "  # line {@pipeline.steps[stage.id - 1].line}"
  next = place.after(stage)
  match stage.step {
    :filter(condition) => {
      @add_line(depth, "if {condition.text(style)}:{origin}")
      @add_body(stage.body, place.deeper())
    }
    :map(result) => {
      @add_line(depth, "{next.record} = {result.text(style)}{origin}")
      @add_body(stage.body, next)
    }
    :flatten(flatten) => {
      @add_line(depth, "for {name} in coalesce({flatten.items.text(style)}, []):{origin}")
      @add_line(
        depth + 1,
        "{next.record} = \{**{place.record}, {json.quote(flatten.name)}: {name}}",
      )
      @add_loop_body(stage.body, next.deeper())
    }
    :limit(_) => {
      @add_line(depth, "{name} -= 1{origin}")
      @add_body(stage.body, place)
    }
    :skip(_) => {
      @add_line(depth, "if {name} > 0:{origin}")
      @add_line(depth + 1, "{name} -= 1")
      @add_line(depth, "else:")
      @add_body(stage.body, place.deeper())
    }
    :running(totals) => {
      @add_line(depth, "{name}.add({amounts(totals, style)}){origin}")
      @add_line(depth, "{next.record} = \{**{place.record}, **{name}}")
      @add_body(stage.body, next)
    }
    :sort(keys) => {
      key_list = expression.list_text(keys.map(key => key.value), style)
      @add_line(depth, "{name}.add([{key_list}], {place.record}){origin}")
    }
    :group(grouping) => {
      key = "\{{grouping.keys.map(part => part.text(style)).join(", ")}}"
      @add_line(depth, "{name}.add({key}, {amounts(grouping.totals, style)}){origin}")
    }
  }
}

fn amounts(totals: [Total], style: Style) -> Text {
  Expression.record(totals.map(total => Member.named(Named { name: total.name, value: total.of })))
    .text(style)
}
