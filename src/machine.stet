// Runs a fused program. Each record goes as far down the tree as it can before the next is read.
import ./fuse
import ./operator { Copies, Fault, Operator, Stream }
import ./pipeline { Pipeline, StreamId }
import ./value { Record }

type Node = output(Size, List<Record>) | stage(Stage)

type Stage {
  id: StreamId,
  operator: Operator,
  status: Status,
  usage: Usage = Usage {},
  body: List<Node>,
}

// A stage is done once it's a full limit, or when nothing in its body is open any more.
type Status = open | done | failed(Fault)

// How many records a step was given, and how many records or groups it had to hold.
pub data Usage { given: Int = 0, held: Size = 0 }

// `outputs` is in the order of the pipeline's outputs.
pub data Run { outputs: List<Stream>, records_read: Int, usage: Map<StreamId, Usage> }

pub type Machine { body: List<Node>, output_count: Size, records_read: Int = 0 }

pub fn run(pipeline: Pipeline, records: [Record]) -> Run {
  var machine = Machine(pipeline)
  for record in records {
    if not machine.wants_more() { break }
    machine.feed(record)
  }

  machine.finish()
}

pub fn Machine.new(pipeline: Pipeline) -> Machine {
  Machine { body: start(fuse.fuse(pipeline)), output_count: pipeline.outputs.size }
}

pub fn Machine.wants_more(self) -> Bool { is_any_open(@body) }

pub fn Machine.feed(edit self, record: Record) {
  @records_read += 1
  feed_all(edit @body, record)
}

// Ends the source, and runs the loop over each buffer.
pub fn Machine.finish(take self) -> Run {
  var body = take @body
  var ended = finish_all(edit body, none)
  ended.sort_by(end => end.output)
  var usage = Map<StreamId, Usage>()
  gather_usage(body, edit usage)
  Run { outputs: ended.map(end => end.stream), records_read: @records_read, usage }
}

fn start(plan: [fuse.Node]) -> List<Node> { plan.map(node => start_node(node)) }

fn start_node(plan: fuse.Node) -> Node {
  match plan {
    :output(output) => :output(output, [])
    :stage(planned) => {
      var stage = Stage {
        id: planned.id,
        operator: Operator(planned.step),
        status: :open,
        body: start(planned.body),
      }

      stage.close_if_done()
      :stage(stage)
    }
  }
}

fn is_any_open(body: [Node]) -> Bool { body.any(node => node.is_open()) }

fn Node.is_open(self) -> Bool {
  match self {
    :output(_, _) => true
    :stage(stage) => stage.status is :open
  }
}

fn Stage.close_if_done(edit self) {
  if @operator.is_full() or not is_any_open(@body) { @status = :done }
}

fn feed_all(edit body: List<Node>, record: Record) {
  for edit node in body {
    match edit node {
      :output(_, records) => records.push(record)
      :stage(stage) => if stage.status is :open { stage.feed(record) }
    }
  }
}

fn Stage.feed(edit self, record: Record) {
  @usage.given += 1
  match @operator.accept(record) {
    :nothing => {}
    :one(passed) => feed_all(edit @body, passed)
    :each(copies) => feed_copies(edit @body, copies)
    :failed(fault) => {
      @status = :failed(fault)
      return
    }
  }

  @close_if_done()
}

fn feed_copies(edit body: List<Node>, copies: Copies) {
  for item in copies.items.value {
    if not is_any_open(body) { break }
    feed_all(edit body, copies.with_item(item))
  }
}

fn feed_records(edit body: List<Node>, records: [Record]) {
  for record in records {
    if not is_any_open(body) { break }
    feed_all(edit body, record)
  }
}

data EndedOutput { output: Size, stream: Stream }

// `fault` is what ended the body's input early, if anything did.
fn finish_all(edit body: List<Node>, fault: Fault?) -> List<EndedOutput> {
  var ended = List<EndedOutput>()
  for edit node in body {
    match edit node {
      :output(output, records) =>
        ended.push(EndedOutput { output, stream: Stream { records, fault } })
      :stage(stage) => ended.append(stage.finish(fault))
    }
  }

  ended
}

fn Stage.finish(edit self, fault: Fault?) -> List<EndedOutput> {
  @usage.held = @operator.held_count()
  match @status {
    :open => {
      if fault is none { feed_records(edit @body, @operator.release()) }
      finish_all(edit @body, fault)
    }
    :done => finish_all(edit @body, none)
    :failed(own) => finish_all(edit @body, own)
  }
}

fn gather_usage(body: [Node], edit usage: Map<StreamId, Usage>) {
  for node in body {
    if node is :stage(stage) {
      usage[stage.id] = stage.usage
      gather_usage(stage.body, edit usage)
    }
  }
}
