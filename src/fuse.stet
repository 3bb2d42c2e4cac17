// Turns a pipeline's lists into a tree of nested steps. Each step hands its records straight to
// those in its body, and outputs whose chains begin alike share those steps.
import ./meaning { Flow, Goal, goal_for, stream_in, through }
import ./pipeline { Pipeline, Step, StreamId }

// An output is given by its position in the pipeline's outputs.
pub type Node = output(Size) | stage(Stage)

// If a step was written more than once, `id` is one of those that this stands for.
pub data Stage { step: Step, id: StreamId, body: List<Node> }

// Whether each output and step below gets what the goal has for it, if the body is given `input`.
pub spec fn all_deliver(body: [Node], input: Flow, goal: Goal) -> Bool {
  every node in body { delivers(node, input, goal) }
}

pub spec fn delivers(node: Node, input: Flow, goal: Goal) -> Bool {
  match node {
    :output(at) => goal.wants(at, input)
    :stage(stage) => goal.allows(stage.id, input.records.size)
      and every inner in stage.body { delivers(inner, through(stage.step, input), goal) }
  }
}

// Something that a node stands for: an output by its position, or a written step by its id.
pub spec type Part = output(Int) | step(Int)

// How many nodes in the tree stand for a part.
pub spec fn places_in(body: [Node], part: Part) -> Int { body.sum(node => places(node, part)) }

pub spec fn places(node: Node, part: Part) -> Int {
  claim result >= 0

  match node {
    :output(at) => if part == :output(at) { 1 } else { 0 }
    :stage(stage) =>
      (if part == :step(stage.id) { 1 } else { 0 }) + stage.body.sum(inner => places(inner, part))
  }
}

// Whether no step is done twice on the same input, anywhere in the tree.
pub spec fn repeats_nothing(body: [Node]) -> Bool {
  (every i in 0..body.size {
    every j in 0..i { not do_the_same(body[i], body[j]) }
  })
    and every node in body {
      if node is :stage(stage) { repeats_nothing(stage.body) }
    }
}

spec fn do_the_same(a: Node, b: Node) -> Bool {
  a is :stage(first) and b is :stage(second) and first.step == second.step
}

// Returns the body of the loop over the source. A step that leads to no output is left out.
pub fn fuse(pipeline: Pipeline) -> List<Node> {
  claim every source: Flow { all_deliver(result, source, goal_for(pipeline, source)) }
  claim repeats_nothing(result)
  claim every at: Size {
    places_in(result, :output(at)) == if at < pipeline.outputs.size { 1 } else { 0 }
  }

  claim every id: StreamId { places_in(result, :step(id)) <= 1 }

  var body = List<Node>()
  for at, output in pipeline.outputs {
    add_branch(edit body, route_to(pipeline, output.stream), at)
  }

  prove every id: StreamId { places_in(body, :step(id)) <= 1 } by {
    has_one_place(body, pipeline, [], id)
  }

  body
}

pub data Link { id: StreamId, step: Step }

// A list of steps of any length.
spec data Chain { steps: List<Step> }

// The steps that were written between the source and a stream.
spec fn chain_to(pipeline: Pipeline, id: Int) -> [Step] {
  decreases id

  if id <= 0 or id > pipeline.steps.size { return [] }
  written = pipeline.steps[id - 1]
  chain_to(pipeline, written.input) + [written.step]
}

// Whether each stage is where its written step belongs, in a body that comes after these steps.
spec fn all_follow(body: [Node], pipeline: Pipeline, above: [Step]) -> Bool {
  every node in body {
    if node is :stage(stage) {
      chain_to(pipeline, stage.id) == above + [stage.step]
        and all_follow(stage.body, pipeline, above + [stage.step])
    }
  }
}

spec fn route_follows(route: [Link], pipeline: Pipeline, above: [Step]) -> Bool {
  if route.size == 0 { return true }
  chain_to(pipeline, route[0].id) == above + [route[0].step]
    and route_follows(route[1..], pipeline, above + [route[0].step])
}

proof fn still_follows(route: [Link], link: Link, pipeline: Pipeline, above: [Step]) {
  require route_follows(route, pipeline, above)
  require chain_to(pipeline, link.id) == above + route.map(each => each.step) + [link.step]
  claim route_follows(route + [link], pipeline, above)

  if route.size > 0 {
    still_follows(route[1..], link, pipeline, above + [route[0].step])
  }
}

// A step's chain says which stage to enter at each level, so it leads to just one place.
proof fn has_one_place(body: [Node], pipeline: Pipeline, above: [Step], id: Int) {
  require all_follow(body, pipeline, above), repeats_nothing(body)
  claim places_in(body, :step(id)) <= 1
  claim if places_in(body, :step(id)) > 0 {
    above.is_prefix_of(chain_to(pipeline, id)) and above.size < chain_to(pipeline, id).size
  }

  prove every node in body {
    if places(node, :step(id)) > 0 {
      places(node, :step(id)) == 1
        and node is :stage(stage)
        and (above + [stage.step]).is_prefix_of(chain_to(pipeline, id))
    }
  } by {
    if node is :stage(stage) {
      has_one_place(stage.body, pipeline, above + [stage.step], id)
    }
  }
}

spec fn along(route: [Link], input: Flow) -> Flow {
  if route.size == 0 { input } else { along(route[1..], through(route[0].step, input)) }
}

// Whether no step of the route gets more records than the goal allows it.
spec fn fits(route: [Link], input: Flow, goal: Goal) -> Bool {
  if route.size == 0 { return true }
  goal.allows(route[0].id, input.records.size)
    and fits(route[1..], through(route[0].step, input), goal)
}

proof fn one_step_further(route: [Link], link: Link, input: Flow, goal: Goal) {
  claim along(route + [link], input) == through(link.step, along(route, input))
  claim if fits(route, input, goal) and goal.allows(link.id, along(route, input).records.size) {
    fits(route + [link], input, goal)
  }

  if route.size > 0 {
    one_step_further(route[1..], link, through(route[0].step, input), goal)
  }
}

spec fn leads_to(route: [Link], pipeline: Pipeline, stream: Int, source: Flow) -> Bool {
  along(route, source) == stream_in(pipeline, stream, source)
    and fits(route, source, goal_for(pipeline, source))
}

// The steps that lead from the source to a stream, in order.
pub fn route_to(pipeline: Pipeline, stream: StreamId) -> List<Link> {
  require stream <= pipeline.steps.size
  claim every source: Flow { leads_to(result, pipeline, stream, source) }
  claim route_follows(result, pipeline, [])
  claim result.map(link => link.step) == chain_to(pipeline, stream)

  if stream == 0 { return [] }
  written = pipeline.steps[stream - 1]
  var route = route_to(pipeline, written.input)
  link = Link { id: stream, step: written.step }
  prove every source: Flow { leads_to(route + [link], pipeline, stream, source) } by {
    one_step_further(route, link, source, goal_for(pipeline, source))
  }

  proof still_follows(route, link, pipeline, [])
  route.push(link)
  route
}

fn add_branch(edit body: List<Node>, route: [Link], output: Size) {
  claim every input: Flow, goal: Goal {
    if all_deliver(old body, input, goal)
        and fits(route, input, goal)
        and goal.wants(output, along(route, input)) {
      all_deliver(body, input, goal)
    }
  }

  claim every pipeline: Pipeline, above: Chain {
    if all_follow(old body, pipeline, above.steps) and route_follows(route, pipeline, above.steps) {
      all_follow(body, pipeline, above.steps)
    }
  }

  claim if repeats_nothing(old body) { repeats_nothing(body) }
  claim every at: Size {
    places_in(body, :output(at))
      == places_in(old body, :output(at)) + if at == output { 1 } else { 0 }
  }

  [link, ..] = route else return body.push(:output(output))
  prove every pipeline: Pipeline, above: Chain {
    below = Chain { steps: above.steps + [link.step] }
    if route_follows(route, pipeline, above.steps) {
      route_follows(route[1..], pipeline, below.steps)
    }
  }

  for edit node in body {
    if edit node is :stage(stage) and stage.step == link.step {
      return add_branch(edit stage.body, route[1..], output)
    }
  }

  var inner = List<Node>()
  add_branch(edit inner, route[1..], output)
  body.push(:stage(Stage { step: link.step, id: link.id, body: inner }))
}

// Returns the stage that does the work of a route's last step, or none if no output needs it.
pub fn stage_at(body: [Node], route: [Link]) -> read Stage? {
  from body

  link = try route.first()
  for node in body {
    if node is :stage(stage) and stage.step == link.step {
      return if route.size == 1 { stage } else { stage_at(stage.body, route[1..]) }
    }
  }

  none
}

// Whether a record could make any difference here, which it can't if a `limit 0` blocks each way
// on.
pub fn Stage.needs_records(self) -> Bool {
  @step is not :limit(0) and @body.any(node => node.needs_records())
}

pub fn Node.needs_records(self) -> Bool {
  match self {
    :output(_) => true
    :stage(stage) => stage.needs_records()
  }
}
