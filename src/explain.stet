// Says in words what fusing did: why each buffer remains, and which steps are shared or dropped.
import ./fuse { Node, Stage }
import ./loops { Buffer }
import ./pipeline { Grouping, Pipeline, StreamId }

// Returns paragraphs, with a blank line between them.
pub fn explanation(pipeline: Pipeline, body: [Node]) -> Text {
  buffers = loops.buffers(body)
  var paragraphs: List<Text> = [summary(pipeline, buffers.size)]
  for buffer in buffers { paragraphs.push(describe_buffer(pipeline, buffer)) }

  var notes = ""
  for at in 0..pipeline.steps.size { notes.add(note_on_step(pipeline, body, at + 1)) }
  if not notes.is_empty() { paragraphs.push(notes) }
  paragraphs.join("\n")
}

fn summary(pipeline: Pipeline, buffer_count: Int) -> Text {
  steps = pipeline.steps.size.with_noun("step", "steps")
  loop_count = (buffer_count + 1).with_noun("loop", "loops")
  held = if buffer_count == 0 { "no buffer" } else { buffer_count.with_noun("buffer", "buffers") }
  "{steps} became {loop_count}, with {held}.\n"
}

fn describe_buffer(pipeline: Pipeline, buffer: Buffer) -> Text {
  stage = buffer.stage
  (why, holds) = if stage.step is :group(grouping) {
    ("Any later record could change a group.", what_a_group_holds(grouping))
  } else {
    ("The last record to arrive could belong first.", "Every record that reaches the sort.")
  }

  """
    Buffer {loops.variable(stage)}, for {label(pipeline, stage.id)}
      Why:    {why}
      Holds:  {holds}
      When:   Loop {buffer.filling_loop} fills it, and loop {buffer.reading_loop} reads it.
      For:    {output_names(pipeline, stage).join(", ")}

    """
}

fn what_a_group_holds(grouping: Grouping) -> Text {
  kept = if grouping.keys.is_empty() {
    "One set of totals"
  } else if grouping.totals.is_empty() {
    "Each distinct key"
  } else {
    "Each distinct key and its totals"
  }

  lists = grouping.totals.filter(total => total.aggregate is :collect).map(total => total.name)
  if lists.is_empty() { return "{kept}, and not the records." }
  "{kept}. That includes every value collected for {lists.join(", ")}."
}

// Returns a line if the step is anything but computed for one output, as it was written.
fn note_on_step(pipeline: Pipeline, body: [Node], id: StreamId) -> Text {
  step = label(pipeline, id)
  stage = fuse.stage_at(body, fuse.route_to(pipeline, id))
    else return "Dropped {step}, which leads to no output.\n"
  if not stage.needs_records() { return "Dropped {step}, because of a limit of 0.\n" }
  if stage.id != id {
    return "Merged {step}, with the same step on line {pipeline.steps[stage.id - 1].line}.\n"
  }

  // Only the step where branches part is named, since all those before it are shared too.
  if stage.body.size == 1 { return "" }
  "Shared {step}, computed once for {output_names(pipeline, stage).join(", ")}.\n"
}

fn label(pipeline: Pipeline, id: StreamId) -> Text {
  written = pipeline.steps[id - 1]
  "line {written.line} ({written.step.text()})"
}

fn output_names(pipeline: Pipeline, stage: Stage) -> List<Text> {
  stage.body.flat_map(node => match node {
    :output(at) => [pipeline.outputs[at].name]
    :stage(inner) => output_names(pipeline, inner)
  })
}
