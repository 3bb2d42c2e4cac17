// Splits a fused tree into loops. Loop 1 is over the source, and each buffer starts another.
import ./fuse { Node, Stage }

// A sort or a group. Loops are numbered in the order that they run.
pub data Buffer { stage: read Stage, filling_loop: Int, reading_loop: Int }

pub fn is_buffer(stage: Stage) -> Bool {
  stage.step is :sort(_) | :group(_) and stage.needs_records()
}

pub fn buffers(body: [Node]) -> List<Buffer> {
  var found = List<Buffer>()
  add_buffers(edit found, body, 1)
  found
}

fn add_buffers(edit found: List<Buffer>, body: [Node], filling_loop: Int) {
  from body

  for stage in stages_in_loop(body) {
    if not is_buffer(stage) { continue }
    reading_loop = found.size + 2
    found.push(Buffer { stage, filling_loop, reading_loop })
    add_buffers(edit found, stage.body, reading_loop)
  }
}

// The stages of the loop that has this body, down to and including the buffers that it fills.
pub fn stages_in_loop(body: [Node]) -> List<read Stage> {
  var stages = List<read Stage>()
  for node in body {
    :stage(stage) = node else continue
    stages.push(stage)
    if not is_buffer(stage) { stages.append(stages_in_loop(stage.body)) }
  }

  stages
}

// The variable that holds a stage's state in the loop program.
pub fn variable(stage: Stage) -> Text {
  prefix = match stage.step {
    :limit(_) => "left"
    :skip(_) => "skip"
    :running(_) => "totals"
    :sort(_) => "sorted"
    :group(_) => "groups"
    :flatten(_) => "item"
    :filter(_) | :map(_) => "r"
  }

  "{prefix}{stage.id}"
}
