// The spec's promises, in terms of the two versions that the commands run. The source is `records`,
// and then the fault that cut it short, if there is one.
import ./machine
import ./meaning { Flow, passed_on, stream_in, through, whole }
import ./operator { Fault }
import ./output_files { counts_as_complete }
import ./pipeline { Pipeline, StreamId }
import ./plain
import ./rules { obeys }
import ./value { Record }

// Each output has the same records in the same order, and ends in the same way.
pub proof fn versions_agree(pipeline: Pipeline, records: [Record], fault: Fault?, at: Size) {
  require at < pipeline.outputs.size
  claim if machine.run(pipeline, records, fault) returns fused
      and plain.run(pipeline, records, fault) returns streams {
    fused.outputs[at] == streams[pipeline.outputs[at].stream]
  }
}

// The versions don't just agree: a fused output is what the rule of its last step calls for. Each
// stream before it obeys its own step's rule, by the claims of `plain.run`.
pub proof fn outputs_obey_their_steps(
  pipeline: Pipeline,
  records: [Record],
  fault: Fault?,
  at: Size,
) {
  require at < pipeline.outputs.size and pipeline.outputs[at].stream > 0

  written = pipeline.steps[pipeline.outputs[at].stream - 1]
  claim if machine.run(pipeline, records, fault) returns fused
      and plain.run(pipeline, records, fault) returns streams {
    obeys(written.step, streams[written.input], fused.outputs[at])
  }
}

// A step's count, which is how often it ran, is at most the number of records in its input, however
// many outputs use it.
pub proof fn once_per_record(pipeline: Pipeline, records: [Record], fault: Fault?, id: StreamId) {
  require 1 <= id <= pipeline.steps.size
  claim if machine.run(pipeline, records, fault) returns fused
      and plain.run(pipeline, records, fault) returns streams {
    machine.count_for(fused.work.usages, id) <= streams[pipeline.steps[id - 1].input].records.size
  }
}

// Adding steps and outputs to a pipeline, with whatever limits or failures, changes no output that
// it already had.
pub proof fn no_branch_harms_another(
  small: Pipeline,
  large: Pipeline,
  records: [Record],
  fault: Fault?,
  in_small: Size,
  in_large: Size,
) {
  require small.steps.is_prefix_of(large.steps)
  require in_small < small.outputs.size, in_large < large.outputs.size
  require small.outputs[in_small].stream == large.outputs[in_large].stream
  claim if machine.run(small, records, fault) returns before
      and machine.run(large, records, fault) returns after {
    before.outputs[in_small] == after.outputs[in_large]
  }

  later_steps_change_nothing(small, large, small.outputs[in_small].stream, Flow { records, fault })
}

// `run --output` gives the one output that has this name, just as a run of all the outputs does.
pub proof fn one_output_is_unchanged(
  pipeline: Pipeline,
  name: Str,
  records: [Record],
  fault: Fault?,
) {
  claim if pipeline.with_only(name) is some(only)
      and machine.run(only, records, fault) returns alone
      and machine.run(pipeline, records, fault) returns together {
    any at, output in pipeline.outputs {
      output.name == name and only.outputs == [output] and alone.outputs == [together.outputs[at]]
    }
  }
}

// With `--first`, each output is the start of the real one, and has its fault only if that came
// sooner. One that `--into` would count as complete is all of the real one.
pub proof fn first_gives_the_start(
  pipeline: Pipeline,
  count: Size,
  records: [Record],
  fault: Fault?,
  at: Size,
) {
  require at < pipeline.outputs.size
  claim if pipeline.with_first(count) returns limited
      and machine.run(limited, records, fault) returns fused
      and plain.run(pipeline, records, fault) returns streams {
    (shown, real) = (fused.outputs[at], streams[pipeline.outputs[at].stream])
    limited.outputs[at].name == pipeline.outputs[at].name
      and shown.records == real.records[..min(count, real.records.size)]
      and shown.fault == (if real.records.size < count { real.fault } else { none })
      and if counts_as_complete(limited.outputs[at], shown.ending()) { shown == real }
  }

  source = Flow { records, fault }
  stream = pipeline.outputs[at].stream
  if pipeline.with_first(count) returns limited {
    later_steps_change_nothing(pipeline, limited, stream, source)
  }

  a_limit_takes_the_first(count, stream_in(pipeline, stream, source))
}

proof fn later_steps_change_nothing(small: Pipeline, large: Pipeline, id: Size, source: Flow) {
  require small.steps.is_prefix_of(large.steps), id <= small.steps.size
  decreases id
  claim stream_in(small, id, source) == stream_in(large, id, source)

  if id > 0 {
    later_steps_change_nothing(small, large, small.steps[id - 1].input, source)
  }
}

// A limit never stops early or late, and hides a failure only if that came after its last record.
pub proof fn a_limit_takes_the_first(count: Size, input: Flow) {
  claim through(:limit(count), input)
    == if count <= input.records.size { whole(input.records[..count]) } else { input }

  counts_down(count, input)
}

proof fn counts_down(count: Size, input: Flow) {
  decreases count
  claim passed_on(:limit(count), input)
    == if count <= input.records.size { whole(input.records[..count]) } else { input }

  if count > 0 and input.records.size > 0 {
    counts_down(count - 1, Flow { records: input.records[1..], fault: input.fault })
  }
}
