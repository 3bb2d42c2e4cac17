// Feeds a fused program each record as it's read, and stops reading once no output needs more.
import ./evaluate
import ./machine { Machine, Work }
import ./meaning { Flow }
import ./operator
import ./pipeline { Pipeline, StreamId }
import ./record_reader { RecordReader }
import ./sink { Sink }

pub fn run_while_reading<S: Sink>(
  pipeline: Pipeline,
  edit source: RecordReader,
  edit sink: S,
) -> Work {
  proved require source.given.is_empty() and not source.has_ended
  proved require sink.emitted().flows.size == pipeline.outputs.size and sink.emitted().is_nothing()

  // The outputs are right for the whole input, whatever is in the part that wasn't read.
  claim every input: Flow {
    if succeeds and source.may_hold(input) { result.is_right(sink.emitted(), pipeline, input) }
  }

  // Each step's count, which `is_right` limits, is the number of times that it really ran.
  claim every id: StreamId {
    if succeeds {
      machine.count_for(result.usages, id) == machine.run_step(id).calls.size
    }
  }

  claim never uses operator.Operator.accept except [machine.run_step]
  claim never uses evaluate.evaluate except [machine.run_step]

  var fused = Machine(pipeline)
  while fused.wants_more() and source.next() is some(record) {
    invariant fused.pipeline == pipeline and fused.fed == source.given
    invariant fused.is_on_course(sink.emitted())
    invariant every id: StreamId { fused.count_for(id) == machine.run_step(id).calls.size }

    fused.feed(record, edit sink)
    if sink.is_behind() and not source.has_line_ready() { sink.catch_up() }
  }

  fused.finish(source.fault, edit sink)
}
