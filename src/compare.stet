// Sets the plain run beside the fused one: whether their outputs agree, and the work that each did.
import unicode
import ./machine { Run, Usage }
import ./operator { Stream }
import ./pipeline { Pipeline, StreamId }

// `plain` has every stream of the plain run, by its id.
pub data Comparison { pipeline: read Pipeline, plain: [Stream], fused: read Run }

pub fn Comparison.agrees(self) -> Bool {
  @fused.outputs == @pipeline.outputs.map(output => @plain[output.stream])
}

pub fn Comparison.report(self) -> Text {
  verdict = if @agrees() {
    "Both versions give the same records in the same order."
  } else {
    "THE VERSIONS DIFFER. That is a bug in this compiler."
  }

  source_size = @plain[0].records.size
  reading = "The fused version read {@fused.work.records_read.with_commas()} of {source_size.with_noun("record", "records")}."
  "{@work_table()}\n{@output_table()}\n{reading}\n{verdict}\n"
}

fn Comparison.output_table(self) -> Text {
  var rows: List<List<Text>> = [["Output", "Plain", "Fused", "Result"]]
  for at, output in @pipeline.outputs {
    (plain, fused) = (@plain[output.stream], @fused.outputs[at])
    rows.push([output.name, "{plain.records.size}", "{fused.records.size}", outcome(plain, fused)])
  }

  unicode.format_table(rows, [:left, :right, :right, :left])
}

fn outcome(plain: Stream, fused: Stream) -> Text {
  for at in 0..max(plain.records.size, fused.records.size) {
    if plain.records.get(at) != fused.records.get(at) { return "DIFFERENT at record {at + 1}" }
  }

  if plain.fault != fused.fault { return "DIFFERENT in how it ends" }
  if plain.fault is none { "same" } else { "same, but cut short by a failure" }
}

const max_step_width = 44

// "In" counts the records that a step was given. "Kept" counts those that it put in a list, which
// in the fused version is only ever a buffer or an output.
fn Comparison.work_table(self) -> Text {
  var rows: List<List<Text>> = [
    ["Line", "Step", "Plain in", "Fused in", "Plain kept", "Fused kept"],
  ]
  var totals = [0; 4]
  for at, written in @pipeline.steps {
    counts = @counts(at + 1)
    for column, count in counts { totals[column] += count }
    labels: List<Text> = ["{written.line}", shortened(written.step.text())]
    rows.push(labels + counts.map(count => "{count}"))
  }

  labels: List<Text> = ["", "total"]
  rows.push(labels + totals.map(count => "{count}"))
  unicode.format_table(rows, [:right, :left, :right, :right, :right, :right])
}

fn Comparison.counts(self, id: StreamId) -> [Int; 4] {
  // A step that was merged with another, or dropped, has no stage and does no work.
  usage = @fused.work.usages.get(id) else Usage {}
  var kept: Int = usage.held
  for at, output in @pipeline.outputs {
    if output.stream == id { kept += @fused.outputs[at].records.size }
  }

  [@plain[@pipeline.steps[id - 1].input].records.size, usage.given, @plain[id].records.size, kept]
}

fn shortened(text: Str) -> Text {
  if text.size <= max_step_width { text } else { "{text.first_bytes(max_step_width - 3)}..." }
}
