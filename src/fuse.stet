// Turns a pipeline's lists into a tree of nested steps. Each step hands its records straight to
// those in its body, and outputs whose chains begin alike share those steps.
import ./pipeline { Link, Pipeline, Step, StreamId }

// An output is given by its position in the pipeline's outputs.
pub type Node = output(Size) | stage(Stage)

// If a step was written more than once, `id` is one of those that this stands for.
pub data Stage { step: Step, id: StreamId, body: List<Node> }

// Returns the body of the loop over the source. A step that leads to no output is left out.
pub fn fuse(pipeline: Pipeline) -> List<Node> {
  var body = List<Node>()
  for at, output in pipeline.outputs { add_branch(edit body, pipeline.route_to(output.stream), at) }

  body
}

fn add_branch(edit body: List<Node>, route: [Link], output: Size) {
  [link, ..] = route else return body.push(:output(output))
  for edit node in body {
    if edit node is :stage(stage) and stage.step == link.step {
      return add_branch(edit stage.body, route[1..], output)
    }
  }

  var inner = List<Node>()
  add_branch(edit inner, route[1..], output)
  body.push(:stage(Stage { step: link.step, id: link.id, body: inner }))
}

// Returns the stage that does the work of a route's last step, or none if no output needs it.
pub fn stage_at(body: [Node], route: [Link]) -> read Stage? {
  from body

  link = try route.first()
  for node in body {
    if node is :stage(stage) and stage.step == link.step {
      return if route.size == 1 { stage } else { stage_at(stage.body, route[1..]) }
    }
  }

  none
}

// Whether a record could make any difference here, which it can't if a `limit 0` blocks each way
// on.
pub fn Stage.needs_records(self) -> Bool {
  @step is not :limit(0) and @body.any(node => node.needs_records())
}

pub fn Node.needs_records(self) -> Bool {
  match self {
    :output(_) => true
    :stage(stage) => stage.needs_records()
  }
}
