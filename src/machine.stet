// Runs a fused program. Each record goes as far down the tree as it can before the next is read.
// The terms that its claims use are defined in machine_proof.stet.
part machine_proof

import ./batch { Batch, Listed }
import ./evaluate
import ./fuse { Part }
import ./meaning { Flow, Goal, ended, flow_of, goal_for, held_by, passed_on }
import ./operator { Effect, Fault, Operator, Stream }
import ./pipeline { Pipeline, StreamId }
import ./sink { Emitted, Lists, Sink }
import ./value { Record }

type Node = output(Size) | stage(Stage)

type Stage { id: StreamId, operator: Operator, status: Status, given: Int = 0, body: List<Node> }

// A stage is done once it's a full limit, or when nothing in its body is open any more.
type Status = open | done | failed(Fault)

// How many records a step was given, and how many records or groups it had to hold.
pub data Usage { given: Int = 0, held: Size = 0 }

// What the finished stages have done, by their ids.
pub type Usages = Map<StreamId, Usage>

// What a run did, apart from the records that it gave to its sink.
pub data Work { records_read: Int, usages: Usages }

// `outputs` is in the order of the pipeline's outputs.
pub data Run { outputs: List<Stream>, work: Work }

pub type Machine {
  body: List<Node>,
  records_read: Int = 0,
  pub readonly pipeline: ProofOnly<Pipeline>,
  pub readonly fed: ProofOnly<List<Record>> = proof_only([]),
}
  // Every output has just one place in the fused program.
  claim every at: Size {
    places_in(@body, :output(at)) == if at < @pipeline.outputs.size { 1 } else { 0 }
  }

  claim every id: StreamId { places_in(@body, :step(id)) <= 1 }

// `fault` is what cut the source short, if anything did.
pub fn run(pipeline: Pipeline, records: [Record], fault: Fault? = none) -> Run {
  claim result.is_right(pipeline, Flow { records, fault })

  // Each step's count is the number of times that it really ran, and it has no other way to run.
  claim every id: StreamId { count_for(result.work.usages, id) == run_step(id).calls.size }
  claim never uses Operator.accept except [run_step]
  claim never uses evaluate.evaluate except [run_step]

  var machine = Machine(pipeline), lists = Lists(pipeline.outputs.size)
  for record in records {
    if not machine.wants_more() { break }
    machine.feed(record, edit lists)
  }

  work = machine.finish(fault, edit lists)
  Run { outputs: lists.streams, work }
}

pub fn Machine.new(pipeline: Pipeline) -> Machine {
  claim result.pipeline == pipeline and result.fed.is_empty()
  claim every emitted: Emitted {
    if emitted.flows.size == pipeline.outputs.size and emitted.is_nothing() {
      result.is_on_course(emitted)
    }
  }

  claim every id: StreamId { result.count_for(id) == 0 }

  Machine { body: start(fuse.fuse(pipeline)), pipeline: proof_only(pipeline) }
}

pub fn Machine.wants_more(self) -> Bool { is_any_open(@body) }

pub fn Machine.feed(edit self, record: Record, edit sink: any Sink) {
  proved require @is_on_course(sink.emitted())
  claim @pipeline == old @pipeline
  claim if succeeds {
    @fed == old @fed + [record] and @is_on_course(sink.emitted())
  }

  claim every id: StreamId {
    @count_for(id) == (old self).count_for(id) + run_step(id).calls.size
  }

  @records_read += 1
  feed_all(edit @body, record, edit sink)
  @fed = proof_only(@fed + [record])
}

// Ends the source, with the fault that cut it short if any, and runs the loop over each buffer.
pub fn Machine.finish(take self, fault: Fault?, edit sink: any Sink) -> Work {
  proved require @is_on_course(sink.emitted())

  // Once the machine wants no more, the records that it wasn't fed would have changed nothing.
  claim every source: Flow {
    if succeeds
        and (source == Flow { records: old @fed, fault }
          or (not (old self).wants_more() and (old @fed).is_prefix_of(source.records))) {
      result.is_right(sink.emitted(), old @pipeline, source)
    }
  }

  claim every id: StreamId {
    if succeeds {
      count_for(result.usages, id) == (old self).count_for(id) + run_step(id).calls.size
    }
  }

  prove every source: Flow {
    if @fed.is_prefix_of(source.records) {
      all_deliver(
        @body,
        Flow { ..source, records: source.records[@fed.size..] },
        goal_for(@pipeline, source),
        sink.emitted(),
      )
    }
  }

  var usages = Usages()
  finish_all(take @body, fault, edit sink, edit usages)
  Work { records_read: @records_read, usages }
}

fn start(plan: [fuse.Node]) -> List<Node> {
  claim every source: Flow, goal: Goal, emitted: Emitted {
    if fuse.all_deliver(plan, source, goal) and emitted.is_nothing() {
      all_deliver(result, source, goal, emitted)
    }
  }

  claim every part: Part { places_in(result, part) == fuse.places_in(plan, part) }
  claim every id: StreamId { counted_in(result, id) == 0 }

  plan.map(node => start_node(node))
}

fn start_node(plan: fuse.Node) -> Node {
  claim every source: Flow, goal: Goal, emitted: Emitted {
    if fuse.delivers(plan, source, goal) and emitted.is_nothing() {
      delivers(result, source, goal, emitted)
    }
  }

  claim every part: Part { places(result, part) == fuse.places(plan, part) }
  claim every id: StreamId { counted(result, id) == 0 }

  match plan {
    :output(output) => :output(output)
    :stage(planned) => {
      var stage = Stage {
        id: planned.id,
        operator: Operator(planned.step),
        status: :open,
        body: start(planned.body),
      }

      stage.close_if_done()
      :stage(stage)
    }
  }
}

fn is_any_open(body: [Node]) -> Bool {
  // Once nothing is open, no record or fault that might follow could change an output.
  claim if not result {
    every a: Flow, b: Flow, goal: Goal, emitted: Emitted {
      if all_deliver(body, a, goal, emitted) { all_deliver(body, b, goal, emitted) }
    }
  }

  body.any(node => node.is_open())
}

fn Node.is_open(self) -> Bool {
  match self {
    :output(_) => true
    :stage(stage) => stage.status is :open
  }
}

fn Stage.close_if_done(edit self) {
  proved require @status is :open
  claim @is_closed_if_full()
  claim every rest: Flow, goal: Goal, emitted: Emitted {
    if (old self).delivers(rest, goal, emitted) { @delivers(rest, goal, emitted) }
  }

  if @operator.is_full() or not is_any_open(@body) { @status = :done }
}

fn feed_all(edit body: List<Node>, record: Record, edit sink: any Sink) {
  proved require all_fit(body, sink.emitted())
  claim if succeeds {
    has_taken(state(old body, old sink), [record], state(body, sink))
  }

  claim every id: StreamId {
    counted_in(body, id) == counted_in(old body, id) + run_step(id).calls.size
  }

  claim has_same_parts(old body, body)

  for at in 0..body.size {
    invariant all_keep_apart(old body, (old sink).emitted(), sink.emitted())
    invariant every rest: Flow, goal: Goal {
      if all_deliver(old body, rest.after([record]), goal, (old sink).emitted()) {
        every other, node in body {
          delivers(node, if other < at { rest } else { rest.after([record]) }, goal, sink.emitted())
        }
      }
    }

    spec before = state(body, sink)
    body[at].feed(record, edit sink)
    proof neighbors_ignore(before.body, at, before.emitted, sink.emitted())
  }
}

fn Node.feed(edit self, record: Record, edit sink: any Sink) {
  proved require fits(self, sink.emitted())
  claim if succeeds { keeps_apart(old self, (old sink).emitted(), sink.emitted()) }
  claim every rest: Flow, goal: Goal {
    if succeeds and delivers(old self, rest.after([record]), goal, (old sink).emitted()) {
      delivers(self, rest, goal, sink.emitted())
    }
  }

  claim every part: Part { places(self, part) == places(old self, part) }
  claim every id: StreamId {
    counted(self, id) == counted(old self, id) + run_step(id).calls.size
  }

  match edit self {
    :output(at) => sink.emit(at, record)
    :stage(stage) => if stage.status is :open { stage.feed(record, edit sink) }
  }
}

fn Stage.feed(edit self, record: Record, edit sink: any Sink) {
  proved require @status is :open and all_fit(@body, sink.emitted())
  claim if succeeds {
    @is_closed_if_full() and all_keep_apart(old @body, (old sink).emitted(), sink.emitted())
  }

  claim every rest: Flow, goal: Goal {
    if succeeds and (old self).delivers(rest.after([record]), goal, (old sink).emitted()) {
      @delivers(rest, goal, sink.emitted())
    }
  }

  claim @id == old @id and has_same_parts(old @body, @body)
  claim every id: StreamId {
    counted(:stage(self), id) == counted(:stage(old self), id) + run_step(id).calls.size
  }

  @given += 1
  match run_step(@id, edit @operator, record) {
    :nothing => {}
    :one(passed) => feed_all(edit @body, passed, edit sink)
    :each(copies) => feed_batch(edit @body, copies, edit sink)
    :failed(fault) => {
      @status = :failed(fault)
      return
    }
  }

  @close_if_done()
}

// The id is there so that claims can count each step's calls.
fn run_step(_id: StreamId, edit operator: Operator, record: Record) -> Effect {
  claim Operator.accept.calls.size == 1

  operator.accept(record)
}

fn feed_batch(edit body: List<Node>, batch: any Batch, edit sink: any Sink) {
  spec before = state(old body, old sink)
  spec records = batch.contents()
  proved require all_fit(body, sink.emitted())
  claim if succeeds { has_taken(before, records, state(body, sink)) }
  claim every id: StreamId {
    counted_in(body, id) == counted_in(old body, id) + run_step(id).calls.size
  }

  claim has_same_parts(old body, body)

  for at in 0..batch.length() {
    invariant has_same_parts(old body, body)
    invariant all_keep_apart(old body, before.emitted, sink.emitted())
    invariant is_partway(before, records, at, state(body, sink))

    if not is_any_open(body) { break }
    feed_all(edit body, batch.nth(at), edit sink)
  }
}

// `fault` is what ended the body's input early, if anything did.
fn finish_all(take body: List<Node>, fault: Fault?, edit sink: any Sink, edit usages: Usages) {
  proved require all_fit(body, sink.emitted())
  claim if succeeds {
    all_keep_apart(old body, (old sink).emitted(), sink.emitted())
  }

  claim every goal: Goal {
    if succeeds and all_deliver(old body, ended(fault), goal, (old sink).emitted()) {
      (are_allowed(usages, goal) or not are_allowed(old usages, goal))
        and every at, flow in sink.emitted().flows {
          places_in(old body, :output(at)) == 0 or goal.wants(at, flow)
        }
    }
  }

  claim every id: StreamId {
    if succeeds and entries_for(old usages, id) + places_in(old body, :step(id)) <= 1 {
      entries_for(usages, id) == entries_for(old usages, id) + places_in(old body, :step(id))
        and count_for(usages, id)
          == count_for(old usages, id) + counted_in(old body, id) + run_step(id).calls.size
    }
  }

  for done, node in take body {
    invariant every goal: Goal {
      if all_deliver(old body, ended(fault), goal, (old sink).emitted()) {
        (every later in done..(old body).size {
          delivers((old body)[later], ended(fault), goal, sink.emitted())
        })
          and (are_allowed(usages, goal) or not are_allowed(old usages, goal))
          and every at, flow in sink.emitted().flows {
            places_in((old body)[..done], :output(at)) == 0 or goal.wants(at, flow)
          }
      }
    }

    spec before = sink.emitted()
    finish_node(node, fault, edit sink, edit usages)
    proof neighbors_ignore(old body, done, before, sink.emitted())
  }
}

fn finish_node(take node: Node, fault: Fault?, edit sink: any Sink, edit usages: Usages) {
  proved require fits(node, sink.emitted())
  claim if succeeds { keeps_apart(old node, (old sink).emitted(), sink.emitted()) }
  claim every goal: Goal {
    if succeeds and delivers(old node, ended(fault), goal, (old sink).emitted()) {
      (are_allowed(usages, goal) or not are_allowed(old usages, goal))
        and every at, flow in sink.emitted().flows {
          places(old node, :output(at)) == 0 or goal.wants(at, flow)
        }
    }
  }

  claim every id: StreamId {
    if succeeds and entries_for(old usages, id) + places(old node, :step(id)) <= 1 {
      entries_for(usages, id) == entries_for(old usages, id) + places(old node, :step(id))
        and count_for(usages, id)
          == count_for(old usages, id) + counted(old node, id) + run_step(id).calls.size
    }
  }

  match take node {
    :output(at) => sink.end(at, fault)
    :stage(stage) => {
      usages[stage.id] = Usage { given: stage.given, held: stage.operator.held_count() }
      spec held = held_by(stage.operator)
      var body = take stage.body
      match stage.status {
        :open => {
          if fault is none {
            prove every goal: Goal {
              if delivers(old node, ended(none), goal, sink.emitted()) {
                all_deliver(body, ended(none).after(held), goal, sink.emitted())
              }
            }

            match stage.operator {
              :group(groups) => feed_batch(edit body, groups, edit sink)
              other => feed_batch(edit body, Listed { records: other.release() }, edit sink)
            }
          }

          // The body has now had all that this stage will pass on.
          prove every goal: Goal {
            if delivers(old node, ended(fault), goal, (old sink).emitted()) {
              all_deliver(body, ended(fault), goal, sink.emitted())
            }
          }

          finish_all(body, fault, edit sink, edit usages)
        }
        :done => finish_all(body, none, edit sink, edit usages)
        :failed(own) => finish_all(body, own, edit sink, edit usages)
      }
    }
  }
}
