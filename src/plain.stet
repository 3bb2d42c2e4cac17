// Runs a pipeline as it reads: each step works through a full list, and builds another.
import ./meaning { Flow, flow_of, passed_on, stream_in, through }
import ./operator { Fault, Operator, Stream }
import ./pipeline { Pipeline, Step }
import ./rules { can_take, has_passed_on, obeys }
import ./value { Record }

// Returns every stream of the pipeline, by its id. `fault` is what cut the source short, if any.
pub fn run(pipeline: Pipeline, records: [Record], fault: Fault? = none) -> List<Stream> {
  claim result.size == pipeline.steps.size + 1
  claim every id, stream in result {
    flow_of(stream) == stream_in(pipeline, id, Flow { records, fault })
  }

  claim every at, written in pipeline.steps {
    obeys(written.step, result[written.input], result[at + 1])
  }

  var streams: List<Stream> = [Stream { records, fault }]
  for done, written in pipeline.steps {
    invariant streams.size == done + 1
    invariant every at in 0..done {
      obeys(pipeline.steps[at].step, streams[pipeline.steps[at].input], streams[at + 1])
    }

    streams.push(apply(written.step, streams[written.input]))
  }

  streams
}

fn apply(step: Step, input: Stream) -> Stream {
  claim flow_of(result) == through(step, flow_of(input))
  claim obeys(step, input, result)

  var operator = Operator(step), records = List<Record>()
  for at, record in input.records {
    spec rest = Flow { records: input.records[at..], fault: input.fault }

    invariant through(step, flow_of(input)) == passed_on(operator, rest).after(records)
    invariant operator.is_after(step, input.records[..at])
    invariant every taken in input.records[..at] { can_take(step, taken) }
    invariant has_passed_on(step, input.records[..at], records)

    if operator.is_full() { break }
    match operator.accept(record) {
      :nothing => {}
      :one(passed) => records.push(passed)
      :each(copies) => records.append(copies.items.value.map(item => copies.with_item(item)))
      :failed(fault) => return Stream { records, fault }
    }
  }

  if operator.is_full() { return Stream { records } }
  prove operator.is_after(step, input.records) and has_passed_on(step, input.records, records)
  prove input.records.find_where(record => not can_take(step, record)) is none
  if input.fault is none { records.append(operator.release()) }
  Stream { records, fault: input.fault }
}
