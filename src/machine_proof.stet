// The definitions and lemmas that the machine's claims use. Nothing here runs.
part of machine

// Whether each output is what the pipeline means for this source, and no step was given more
// records than its input has.
pub spec fn Work.is_right(self, emitted: Emitted, pipeline: Pipeline, source: Flow) -> Bool {
  goal = goal_for(pipeline, source)
  emitted.flows.size == pipeline.outputs.size
    and (every at, flow in emitted.flows { goal.wants(at, flow) })
    and every id, usage in @usages { goal.allows(id, usage.given) }
}

pub spec fn Run.is_right(self, pipeline: Pipeline, source: Flow) -> Bool {
  @work.is_right(Emitted { flows: @outputs.map(stream => flow_of(stream)) }, pipeline, source)
}

// The count that `compare` prints for a step.
pub spec fn count_for(usages: Usages, id: StreamId) -> Int {
  if usages.get(id) is some(usage) { usage.given } else { 0 }
}

// Whether each output will be right for all that was fed, whatever is fed from here on.
pub spec fn Machine.is_on_course(self, emitted: Emitted) -> Bool {
  emitted.flows.size == @pipeline.outputs.size and every rest: Flow {
    all_deliver(@body, rest, goal_for(@pipeline, rest.after(@fed)), emitted)
  }
}

pub spec fn Machine.count_for(self, id: StreamId) -> Int { counted_in(@body, id) }

// How many nodes in the tree stand for a part.
spec fn places_in(body: [Node], part: Part) -> Int { body.sum(node => places(node, part)) }

spec fn places(node: Node, part: Part) -> Int {
  claim result >= 0

  match node {
    :output(at) => if part == :output(at) { 1 } else { 0 }
    :stage(stage) =>
      (if part == :step(stage.id) { 1 } else { 0 }) + stage.body.sum(inner => places(inner, part))
  }
}

// The count that the tree has for a step.
spec fn counted_in(body: [Node], id: Int) -> Int { body.sum(node => counted(node, id)) }

spec fn counted(node: Node, id: Int) -> Int {
  :stage(stage) = node else return 0
  (if stage.id == id { stage.given } else { 0 }) + stage.body.sum(inner => counted(inner, id))
}

spec fn has_same_parts(before: [Node], after: [Node]) -> Bool {
  every part: Part { places_in(after, part) == places_in(before, part) }
}

// Whether each output below has a place in the sink, and no other node to emit its records.
spec fn all_fit(body: [Node], emitted: Emitted) -> Bool {
  every at: Size {
    places_in(body, :output(at)) <= if at < emitted.flows.size { 1 } else { 0 }
  }
}

spec fn fits(node: Node, emitted: Emitted) -> Bool {
  every at: Size {
    places(node, :output(at)) <= if at < emitted.flows.size { 1 } else { 0 }
  }
}

// Whether the only outputs that have changed are those below.
spec fn all_keep_apart(body: [Node], before: Emitted, after: Emitted) -> Bool {
  after.flows.size == before.flows.size and every at, flow in after.flows {
    places_in(body, :output(at)) > 0 or flow == before.flows[at]
  }
}

spec fn keeps_apart(node: Node, before: Emitted, after: Emitted) -> Bool {
  after.flows.size == before.flows.size
    and every at, flow in after.flows { places(node, :output(at)) > 0 or flow == before.flows[at] }
}

// Whether each output and step below will end up as the goal has it, if `rest` is all that the
// body has yet to get.
spec fn all_deliver(body: [Node], rest: Flow, goal: Goal, emitted: Emitted) -> Bool {
  every node in body { delivers(node, rest, goal, emitted) }
}

spec fn delivers(node: Node, rest: Flow, goal: Goal, emitted: Emitted) -> Bool {
  match node {
    :output(at) => goal.wants(at, rest.after(emitted.records_of(at)))
    :stage(stage) => stage.is_closed_if_full()
      and goal.allows(stage.id, runs_in_all(stage, rest))
      and every inner in stage.body { delivers(inner, still_to_pass(stage, rest), goal, emitted) }
  }
}

// What other branches emit makes no difference to a node.
proof fn ignores_others(node: Node, rest: Flow, goal: Goal, before: Emitted, after: Emitted) {
  require every at: Size {
    places(node, :output(at)) == 0 or after.records_of(at) == before.records_of(at)
  }

  claim delivers(node, rest, goal, after) == delivers(node, rest, goal, before)

  if node is :stage(stage) {
    passed = still_to_pass(stage, rest)
    prove every inner in stage.body {
      delivers(inner, passed, goal, after) == delivers(inner, passed, goal, before)
    } by {
      ignores_others(inner, passed, goal, before, after)
    }
  }
}

// So what one node of a body emits makes none to those beside it.
proof fn neighbors_ignore(body: [Node], at: Size, before: Emitted, after: Emitted) {
  require at < body.size, all_fit(body, before), keeps_apart(body[at], before, after)
  claim every other, node in body {
    every rest: Flow, goal: Goal {
      if other != at and delivers(node, rest, goal, before) { delivers(node, rest, goal, after) }
    }
  } by {
    if other != at { ignores_others(node, rest, goal, before, after) }
  }
}

spec fn Stage.is_closed_if_full(self) -> Bool { @status is not :open or not @operator.is_full() }

// The most that the stage's count can come to.
spec fn runs_in_all(stage: Stage, rest: Flow) -> Int {
  if stage.status is :open { stage.given + rest.records.size } else { stage.given }
}

spec fn still_to_pass(stage: Stage, rest: Flow) -> Flow {
  match stage.status {
    :open => passed_on(stage.operator, rest)
    :done => ended(none)
    :failed(fault) => ended(fault)
  }
}

spec fn Stage.delivers(self, rest: Flow, goal: Goal, emitted: Emitted) -> Bool {
  goal.allows(@id, runs_in_all(self, rest))
    and all_deliver(@body, still_to_pass(self, rest), goal, emitted)
}

// A body, and what the sink has had by then.
spec data State { body: List<Node>, emitted: Emitted }

spec fn state(body: [Node], sink: any Sink) -> State { State { body, emitted: sink.emitted() } }

// Whether `after` is as good as `before` once these records have been taken off its input.
spec fn has_taken(before: State, records: [Record], after: State) -> Bool {
  all_keep_apart(before.body, before.emitted, after.emitted) and every rest: Flow, goal: Goal {
    if all_deliver(before.body, rest.after(records), goal, before.emitted) {
      all_deliver(after.body, rest, goal, after.emitted)
    }
  }
}

spec fn is_partway(before: State, records: [Record], taken: Int, after: State) -> Bool {
  0 <= taken <= records.size and every rest: Flow, goal: Goal {
    if all_deliver(before.body, rest.after(records), goal, before.emitted) {
      all_deliver(after.body, rest.after(records[taken..]), goal, after.emitted)
    }
  }
}

spec fn are_allowed(usages: Usages, goal: Goal) -> Bool {
  every id, usage in usages { goal.allows(id, usage.given) }
}

spec fn entries_for(usages: Usages, id: StreamId) -> Int {
  if usages.has(id) { 1 } else { 0 }
}
