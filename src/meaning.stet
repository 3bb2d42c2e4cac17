// What a pipeline means, for claims to use: each stream is what its step makes of the whole of the
// stream before it. What a step does with one record is taken from the operator module, and
// rules.stet says what that has to come to.
import ./buffers { Groups }
import ./operator { Copies, Effect, Fault, Operator, Stream }
import ./pipeline { Pipeline, Step }
import ./value { Record, Value, empty_record }

// A Stream of any length.
pub spec data Flow { records: List<Record>, fault: Fault? }

pub spec fn flow_of(stream: Stream) -> Flow {
  Flow { records: stream.records, fault: stream.fault }
}

pub spec fn whole(records: [Record]) -> Flow { Flow { records, fault: none } }
pub spec fn ended(fault: Fault?) -> Flow { Flow { records: [], fault } }

pub spec fn Flow.after(self, front: [Record]) -> Flow {
  Flow { records: front + @records, fault: @fault }
}

pub spec fn stream_in(pipeline: Pipeline, id: Int, source: Flow) -> Flow {
  decreases id

  if id <= 0 or id > pipeline.steps.size { return source }
  written = pipeline.steps[id - 1]
  through(written.step, stream_in(pipeline, written.input, source))
}

// What a fused program has to match: each output's stream, and the input of each written step.
pub spec data Goal { outputs: List<Flow>, inputs: List<Flow> }

pub spec fn goal_for(pipeline: Pipeline, source: Flow) -> Goal {
  Goal {
    outputs: pipeline.outputs.map(output => stream_in(pipeline, output.stream, source)),
    inputs: pipeline.steps.map(written => stream_in(pipeline, written.input, source)),
  }
}

pub spec fn Goal.wants(self, output: Int, flow: Flow) -> Bool {
  0 <= output < @outputs.size and flow == @outputs[output]
}

// Whether a step that runs this many times runs at most once for each record of its input.
pub spec fn Goal.allows(self, id: Int, runs: Int) -> Bool {
  1 <= id <= @inputs.size and runs <= @inputs[id - 1].records.size
}

pub spec fn through(step: Step, input: Flow) -> Flow {
  operator = started(step) else return ended(none)
  passed_on(operator, input)
}

// All that an operator will pass on from now, if `input` is all that it has yet to get.
pub spec fn passed_on(operator: Operator, input: Flow) -> Flow {
  decreases input.records.size

  if operator.is_full() { return ended(none) }
  if input.records.size == 0 {
    return if input.fault is none { whole(held_by(operator)) } else { input }
  }

  (next, effect) = accepted(operator, input.records[0]) else return ended(none)
  rest = passed_on(next, Flow { records: input.records[1..], fault: input.fault })
  match effect {
    :nothing => rest
    :one(record) => rest.after([record])
    :each(copies) => rest.after(copies_of(copies, copies.items.value))
    :failed(fault) => ended(fault)
  }
}

pub spec fn copies_of(copies: Copies, items: [Value]) -> [Record] {
  items.map(item => copied(copies, item) else copies.record)
}

// What an operator passes on once its input has ended without a fault.
pub spec fn held_by(operator: Operator) -> [Record] {
  if operator is :group(groups) { records_of(groups) } else { released(operator) else [] }
}

pub spec fn records_of(groups: Groups) -> [Record] {
  range_list(0, groups.count()).map(at => grouped(groups, at) else empty_record())
}

// These let a spec function call the code. To a proof, each is none only if the call doesn't
// return, as when memory runs out, so the fallbacks above describe no run that has a result.
pub fn started(step: Step) -> Operator? { Operator(step) }
pub fn released(operator: Operator) -> List<Record>? { operator.release() }
pub fn copied(copies: Copies, item: Value) -> Record? { copies.with_item(item) }

pub fn grouped(groups: Groups, at: Int) -> Record? {
  if 0 <= at < groups.count() { groups.record_at(at) } else { none }
}

pub fn accepted(operator: Operator, record: Record) -> (Operator, Effect)? {
  var next = copy operator
  effect = next.accept(record)
  (next, effect)
}
