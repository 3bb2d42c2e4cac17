// Runs a fused program. Each record goes as far down the tree as it can before the next is read.
import ./evaluate
import ./fuse { Part }
import ./meaning { Flow, Goal, copies_of, ended, flow_of, goal_for, passed_on }
import ./operator { Copies, Effect, Fault, Operator, Stream }
import ./pipeline { Pipeline, StreamId }
import ./value { Record }

type Node = output(Size, List<Record>) | stage(Stage)

type Stage { id: StreamId, operator: Operator, status: Status, given: Int = 0, body: List<Node> }

// A stage is done once it's a full limit, or when nothing in its body is open any more.
type Status = open | done | failed(Fault)

// How many records a step was given, and how many records or groups it had to hold.
pub data Usage { given: Int = 0, held: Size = 0 }

// `outputs` is in the order of the pipeline's outputs.
pub data Run { outputs: List<Stream>, records_read: Int, usage: Map<StreamId, Usage> }

// Whether each output is what the pipeline means for this source, and no step was given more
// records than its input has.
pub spec fn Run.is_right(self, pipeline: Pipeline, source: Flow) -> Bool {
  goal = goal_for(pipeline, source)
  @outputs.size == pipeline.outputs.size
    and (every at, stream in @outputs { goal.wants(at, flow_of(stream)) })
    and every id, usage in @usage { goal.allows(id, usage.given) }
}

// The count that `compare` prints for a step.
pub spec fn count_for(usage: Map<StreamId, Usage>, id: StreamId) -> Int {
  if usage.get(id) is some(used) { used.given } else { 0 }
}

pub type Machine {
  body: List<Node>,
  output_count: Size,
  records_read: Int = 0,
  pub readonly pipeline: ProofOnly<Pipeline>,
  pub readonly fed: ProofOnly<List<Record>> = proof_only([]),
}
  // Every output has a place in the fused program.
  claim @output_count == @pipeline.outputs.size
  claim every at in 0..@output_count { places_in(@body, :output(at)) >= 1 }
  claim every id: StreamId { places_in(@body, :step(id)) <= 1 }
  // Whatever is fed from here on, each output will be right for all that was fed.
  claim every rest: Flow {
    all_deliver(@body, rest, goal_for(@pipeline, rest.after(@fed)))
  }

// `fault` is what cut the source short, if anything did.
pub fn run(pipeline: Pipeline, records: [Record], fault: Fault? = none) -> Run {
  claim result.is_right(pipeline, Flow { records, fault })

  // Each step's count is the number of times that it really ran, and it has no other way to run.
  claim every id: StreamId { count_for(result.usage, id) == run_step(id).calls.size }
  claim never uses Operator.accept except [run_step]
  claim never uses evaluate.evaluate except [run_step]

  var machine = Machine(pipeline)
  for record in records {
    if not machine.wants_more() { break }
    machine.feed(record)
  }

  machine.finish(fault)
}

pub fn Machine.new(pipeline: Pipeline) -> Machine {
  claim result.pipeline == pipeline and result.fed.is_empty()
  claim every id: StreamId { result.count_for(id) == 0 }

  Machine {
    body: start(fuse.fuse(pipeline)),
    output_count: pipeline.outputs.size,
    pipeline: proof_only(pipeline),
  }
}

pub spec fn Machine.count_for(self, id: StreamId) -> Int { counted_in(@body, id) }

pub fn Machine.wants_more(self) -> Bool { is_any_open(@body) }

pub fn Machine.feed(edit self, record: Record) {
  claim @pipeline == old @pipeline and @fed == old @fed + [record]
  claim every id: StreamId {
    @count_for(id) == (old self).count_for(id) + run_step(id).calls.size
  }

  @records_read += 1
  feed_all(edit @body, record)
  @fed = proof_only(@fed + [record])
}

// Ends the source, with the fault that cut it short if any, and runs the loop over each buffer.
pub fn Machine.finish(take self, fault: Fault?) -> Run {
  // Once the machine wants no more, the records that it wasn't fed would have changed nothing.
  claim every source: Flow {
    if source == Flow { records: old @fed, fault }
        or (not (old self).wants_more() and (old @fed).is_prefix_of(source.records)) {
      result.is_right(old @pipeline, source)
    }
  }

  claim every id: StreamId {
    count_for(result.usage, id) == (old self).count_for(id) + run_step(id).calls.size
  }

  prove every source: Flow {
    if @fed.is_prefix_of(source.records) {
      all_deliver(
        @body,
        Flow { ..source, records: source.records[@fed.size..] },
        goal_for(@pipeline, source),
      )
    }
  }

  var results = Results {}
  finish_all(take @body, fault, edit results)
  outputs = results.outputs(@output_count)
  Run { outputs, records_read: @records_read, usage: results.usage }
}

// How many nodes in the tree stand for a part.
spec fn places_in(body: [Node], part: Part) -> Int { body.sum(node => places(node, part)) }

spec fn places(node: Node, part: Part) -> Int {
  claim result >= 0

  match node {
    :output(at, _) => if part == :output(at) { 1 } else { 0 }
    :stage(stage) =>
      (if part == :step(stage.id) { 1 } else { 0 }) + stage.body.sum(inner => places(inner, part))
  }
}

// The count that the tree has for a step.
spec fn counted_in(body: [Node], id: Int) -> Int { body.sum(node => counted(node, id)) }

spec fn counted(node: Node, id: Int) -> Int {
  :stage(stage) = node else return 0
  (if stage.id == id { stage.given } else { 0 }) + stage.body.sum(inner => counted(inner, id))
}

spec fn has_same_parts(before: [Node], after: [Node]) -> Bool {
  every part: Part { places_in(after, part) == places_in(before, part) }
}

// Whether each output and step below will end up as the goal has it, if `rest` is all that the
// body has yet to get.
spec fn all_deliver(body: [Node], rest: Flow, goal: Goal) -> Bool {
  every node in body { delivers(node, rest, goal) }
}

spec fn delivers(node: Node, rest: Flow, goal: Goal) -> Bool {
  match node {
    :output(at, records) => goal.wants(at, rest.after(records))
    :stage(stage) => stage.is_closed_if_full()
      and goal.allows(stage.id, runs_in_all(stage, rest))
      and every inner in stage.body { delivers(inner, still_to_pass(stage, rest), goal) }
  }
}

spec fn Stage.is_closed_if_full(self) -> Bool { @status is not :open or not @operator.is_full() }

// The most that the stage's count can come to.
spec fn runs_in_all(stage: Stage, rest: Flow) -> Int {
  if stage.status is :open { stage.given + rest.records.size } else { stage.given }
}

spec fn still_to_pass(stage: Stage, rest: Flow) -> Flow {
  match stage.status {
    :open => passed_on(stage.operator, rest)
    :done => ended(none)
    :failed(fault) => ended(fault)
  }
}

spec fn Stage.delivers(self, rest: Flow, goal: Goal) -> Bool {
  goal.allows(@id, runs_in_all(self, rest)) and all_deliver(@body, still_to_pass(self, rest), goal)
}

fn start(plan: [fuse.Node]) -> List<Node> {
  claim every source: Flow, goal: Goal {
    if fuse.all_deliver(plan, source, goal) { all_deliver(result, source, goal) }
  }

  claim every part: Part { places_in(result, part) == fuse.places_in(plan, part) }
  claim every id: StreamId { counted_in(result, id) == 0 }

  plan.map(node => start_node(node))
}

fn start_node(plan: fuse.Node) -> Node {
  claim every source: Flow, goal: Goal {
    if fuse.delivers(plan, source, goal) { delivers(result, source, goal) }
  }

  claim every part: Part { places(result, part) == fuse.places(plan, part) }
  claim every id: StreamId { counted(result, id) == 0 }

  match plan {
    :output(output) => :output(output, [])
    :stage(planned) => {
      var stage = Stage {
        id: planned.id,
        operator: Operator(planned.step),
        status: :open,
        body: start(planned.body),
      }

      stage.close_if_done()
      :stage(stage)
    }
  }
}

fn is_any_open(body: [Node]) -> Bool {
  // Once nothing is open, no record or fault that might follow could change an output.
  claim if not result {
    every a: Flow, b: Flow, goal: Goal {
      if all_deliver(body, a, goal) { all_deliver(body, b, goal) }
    }
  }

  body.any(node => node.is_open())
}

fn Node.is_open(self) -> Bool {
  match self {
    :output(_, _) => true
    :stage(stage) => stage.status is :open
  }
}

fn Stage.close_if_done(edit self) {
  proved require @status is :open
  claim @is_closed_if_full()
  claim every rest: Flow, goal: Goal {
    if (old self).delivers(rest, goal) { @delivers(rest, goal) }
  }

  if @operator.is_full() or not is_any_open(@body) { @status = :done }
}

// Whether `after` is as good as `before` once these records have been taken off its input.
spec fn has_taken(before: [Node], records: [Record], after: [Node]) -> Bool {
  every rest: Flow, goal: Goal {
    if all_deliver(before, rest.after(records), goal) { all_deliver(after, rest, goal) }
  }
}

spec fn is_partway(before: [Node], records: [Record], taken: Int, after: [Node]) -> Bool {
  0 <= taken <= records.size and every rest: Flow, goal: Goal {
    if all_deliver(before, rest.after(records), goal) {
      all_deliver(after, rest.after(records[taken..]), goal)
    }
  }
}

fn feed_all(edit body: List<Node>, record: Record) {
  claim has_taken(old body, [record], body)
  claim every id: StreamId {
    counted_in(body, id) == counted_in(old body, id) + run_step(id).calls.size
  }

  claim has_same_parts(old body, body)

  for edit node in body { node.feed(record) }
}

fn Node.feed(edit self, record: Record) {
  claim every rest: Flow, goal: Goal {
    if delivers(old self, rest.after([record]), goal) { delivers(self, rest, goal) }
  }

  claim every part: Part { places(self, part) == places(old self, part) }
  claim every id: StreamId {
    counted(self, id) == counted(old self, id) + run_step(id).calls.size
  }

  match edit self {
    :output(_, records) => records.push(record)
    :stage(stage) => if stage.status is :open { stage.feed(record) }
  }
}

fn Stage.feed(edit self, record: Record) {
  proved require @status is :open
  claim @is_closed_if_full()
  claim every rest: Flow, goal: Goal {
    if (old self).delivers(rest.after([record]), goal) { @delivers(rest, goal) }
  }

  claim @id == old @id and has_same_parts(old @body, @body)
  claim every id: StreamId {
    counted(:stage(self), id) == counted(:stage(old self), id) + run_step(id).calls.size
  }

  @given += 1
  match run_step(@id, edit @operator, record) {
    :nothing => {}
    :one(passed) => feed_all(edit @body, passed)
    :each(copies) => feed_copies(edit @body, copies)
    :failed(fault) => {
      @status = :failed(fault)
      return
    }
  }

  @close_if_done()
}

// The id is there so that claims can count each step's calls.
fn run_step(_id: StreamId, edit operator: Operator, record: Record) -> Effect {
  claim Operator.accept.calls.size == 1

  operator.accept(record)
}

fn feed_copies(edit body: List<Node>, copies: Copies) {
  claim has_taken(old body, copies_of(copies, copies.items.value), body)
  claim every id: StreamId {
    counted_in(body, id) == counted_in(old body, id) + run_step(id).calls.size
  }

  claim has_same_parts(old body, body)

  for at, item in copies.items.value {
    invariant is_partway(old body, copies_of(copies, copies.items.value), at, body)

    if not is_any_open(body) { break }
    feed_all(edit body, copies.with_item(item))
  }
}

fn feed_records(edit body: List<Node>, records: [Record]) {
  claim has_taken(old body, records, body)
  claim every id: StreamId {
    counted_in(body, id) == counted_in(old body, id) + run_step(id).calls.size
  }

  claim has_same_parts(old body, body)

  for at, record in records {
    invariant is_partway(old body, records, at, body)

    if not is_any_open(body) { break }
    feed_all(edit body, record)
  }
}

// What the finished nodes have left: streams by the output's position, and usage by the stage's id.
type Results { streams: Map<Size, Stream> = Map(), usage: Map<StreamId, Usage> = Map() }

fn Results.outputs(self, count: Size) -> List<Stream> {
  proved require every at in 0..count { @streams.has(at) }

  List.filled_by(count, at => @streams[at])
}

spec fn Results.are_right(self, goal: Goal) -> Bool {
  (every at, stream in @streams { goal.wants(at, flow_of(stream)) })
    and every id, usage in @usage { goal.allows(id, usage.given) }
}

spec fn Results.places(self, id: StreamId) -> Int {
  if @usage.has(id) { 1 } else { 0 }
}

spec fn stays_right(body: [Node], fault: Fault?, before: Results, after: Results) -> Bool {
  every goal: Goal {
    if all_deliver(body, ended(fault), goal) and before.are_right(goal) { after.are_right(goal) }
  }
}

// `fault` is what ended the body's input early, if anything did.
fn finish_all(take body: List<Node>, fault: Fault?, edit results: Results) {
  claim stays_right(old body, fault, old results, results)
  claim every at: Size {
    if (old results).streams.has(at) or places_in(old body, :output(at)) > 0 {
      results.streams.has(at)
    }
  }

  claim every id: StreamId {
    if (old results).places(id) + places_in(old body, :step(id)) <= 1 {
      results.places(id) == (old results).places(id) + places_in(old body, :step(id))
        and count_for(results.usage, id)
          == count_for(old results.usage, id) + counted_in(old body, id) + run_step(id).calls.size
    }
  }

  for node in take body { finish_node(node, fault, edit results) }
}

fn finish_node(take node: Node, fault: Fault?, edit results: Results) {
  claim every goal: Goal {
    if delivers(old node, ended(fault), goal) and (old results).are_right(goal) {
      results.are_right(goal)
    }
  }

  claim every at: Size {
    if (old results).streams.has(at) or places(old node, :output(at)) > 0 {
      results.streams.has(at)
    }
  }

  claim every id: StreamId {
    if (old results).places(id) + places(old node, :step(id)) <= 1 {
      results.places(id) == (old results).places(id) + places(old node, :step(id))
        and count_for(results.usage, id)
          == count_for(old results.usage, id) + counted(old node, id) + run_step(id).calls.size
    }
  }

  match take node {
    :output(at, records) => results.streams[at] = Stream { records, fault }
    :stage(stage) => {
      results.usage[stage.id] = Usage { given: stage.given, held: stage.operator.held_count() }
      var body = take stage.body
      match stage.status {
        :open => {
          if fault is none { feed_records(edit body, stage.operator.release()) }

          // The body has now had all that this stage will pass on.
          prove every goal: Goal {
            if delivers(old node, ended(fault), goal) { all_deliver(body, ended(fault), goal) }
          }

          finish_all(body, fault, edit results)
        }
        :done => finish_all(body, none, edit results)
        :failed(own) => finish_all(body, own, edit results)
      }
    }
  }
}
