// Runs a pipeline as it reads: each step works through a full list, and builds another.
import ./operator { Operator, Stream }
import ./pipeline { Pipeline, Step }
import ./value { Record }

// Returns every stream of the pipeline, by its id.
pub fn run(pipeline: Pipeline, records: [Record]) -> List<Stream> {
  var streams: List<Stream> = [Stream { records }]
  for written in pipeline.steps { streams.push(apply(written.step, streams[written.input])) }
  streams
}

fn apply(step: Step, input: Stream) -> Stream {
  var operator = Operator(step), records = List<Record>()
  for record in input.records {
    if operator.is_full() { break }
    match operator.accept(record) {
      :nothing => {}
      :one(passed) => records.push(passed)
      :each(copies) => records.append(copies.items.value.map(item => copies.with_item(item)))
      :failed(fault) => return Stream { records, fault }
    }
  }

  if operator.is_full() { return Stream { records } }
  if input.fault is none { records.append(operator.release()) }
  Stream { records, fault: input.fault }
}
