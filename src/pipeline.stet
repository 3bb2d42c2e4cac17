// A pipeline as it was written: one source, the steps that lead from it, and the outputs.
import ./expression { Expression, Named, name_text }
import ./operator { Stream }
import ./rules { all_obey, is_within }

pub type Step =
  | filter(Expression)
  | map(Expression)
  | flatten(Flatten)
  | limit(Size)
  | skip(Size)
  | running(List<Total>)
  | sort(List<SortKey>)
  | group(Grouping)

// Each item of the list `items` makes a copy of the record, with the item in the field `name`.
pub data Flatten { items: Expression, name: Text }

pub type Aggregate = count | sum | avg | min | max | collect

// `count()` is short for `count(it)`.
pub data Total { name: Text, aggregate: Aggregate, of: Expression }

pub data SortKey { value: Expression, is_descending: Bool }

pub data Grouping { keys: List<Named>, totals: List<Total> }

// Stream 0 is the source, and stream n is what the nth step of the file passes on.
pub type StreamId = Size

pub data WrittenStep { step: Step, input: StreamId, line: Int }

// `stops_at` is the count of a limit that wasn't written, but was added by `with_first`.
pub data Output { name: Text, stream: StreamId, stops_at: Size? = none }

pub data Pipeline { source: Text, steps: List<WrittenStep>, outputs: List<Output> }
  where every at, written in steps { written.input <= at },
    every output in outputs { output.stream <= steps.size }

// Whether the source has to be read, which it doesn't if a `limit 0` blocks each output.
pub fn Pipeline.needs_records(self) -> Bool {
  not @outputs.all(output => @is_blocked(output.stream))
}

fn Pipeline.is_blocked(self, stream: StreamId) -> Bool {
  if stream == 0 { return false }
  written = @steps[stream - 1]
  written.step is :limit(0) or @is_blocked(written.input)
}

// The same pipeline with just one of its outputs, or none if it has no output of that name.
pub fn Pipeline.with_only(self, name: Str) -> Pipeline? {
  claim (result is not none) == @outputs.any(output => output.name == name)

  output = try @outputs.first_where(output => output.name == name)
  Pipeline { ..self, outputs: [output] }
}

// The same pipeline with a limit at the end of each output that could have more records. Those
// steps are on no line of the file.
pub fn Pipeline.with_first(self, count: Size) -> Pipeline {
  claim @steps.is_prefix_of(result.steps) and result.outputs.size == @outputs.size
  claim every at, output in result.outputs {
    @is_limited(@outputs[at], count, output, result.steps)
  }

  var steps = @steps, outputs = List<Output>()
  for output in @outputs {
    if @most_records(output.stream) is some(most) and most <= count {
      outputs.push(output)
    } else {
      steps.push(WrittenStep { step: :limit(count), input: output.stream, line: 0 })
      outputs.push(Output { name: output.name, stream: steps.size, stops_at: count })
    }
  }

  Pipeline { source: @source, steps, outputs }
}

// Whether `output` is `real` with a limit after it, or is `real` itself and needs none.
pub spec fn Pipeline.is_limited(
  self,
  real: Output,
  count: Size,
  output: Output,
  steps: [WrittenStep],
) -> Bool {
  if output == real
      and real.stream <= @steps.size
      and @most_records(real.stream) returns some(most)
      and most <= count {
    return true
  }

  output.name == real.name
    and output.stops_at == count
    and 1 <= output.stream <= steps.size
    and steps[output.stream - 1].step == :limit(count)
    and steps[output.stream - 1].input == real.stream
}

// A count that the stream can't pass, whatever the source has, if its steps give one. Nothing can
// cut the stream short once it has that many records.
pub fn Pipeline.most_records(self, stream: StreamId) -> Size? {
  require stream <= @steps.size
  claim every streams: List<Stream> {
    if all_obey(@steps, streams) and result is some(most) { is_within(streams[stream], most) }
  }

  if stream == 0 { return none }
  written = @steps[stream - 1]
  before = @most_records(written.input)
  match written.step {
    :limit(count) => min(count, before else count)
    :group(grouping) => if grouping.keys.is_empty() { 1 } else { before }
    :skip(count) => {
      most = try before

      // If it skips them all, it still reads them and may be cut short, which 0 would rule out.
      if count < most { most - count } else { min(most, 1) }
    }
    :flatten(_) => none
    :filter(_) | :map(_) | :running(_) | :sort(_) => before
  }
}

// The height of the tallest expression whose value goes into the step's records.
pub fn Step.height(self) -> Int {
  heights: List<Int> = match self {
    :map(result) => [result.height()]
    :flatten(flatten) => [flatten.items.height()]
    :running(totals) => totals.map(total => total.of.height())
    :group(grouping) =>
      grouping.keys.map(key => key.value.height()) + grouping.totals.map(total => total.of.height())
    :filter(_) | :limit(_) | :skip(_) | :sort(_) => []
  }

  heights.max() else 0
}

pub fn Step.text(self) -> Text {
  match self {
    :filter(condition) => "filter {condition.text()}"
    :map(result) => "map {result.text()}"
    :flatten(flatten) => "flatten {flatten.items.text()} as {name_text(flatten.name)}"
    :limit(count) => "limit {count}"
    :skip(count) => "skip {count}"
    :running(totals) => "running {totals_text(totals)}"
    :sort(keys) => "sort by {keys.map(key => key.text()).join(", ")}"
    :group(grouping) => grouping.text()
  }
}

fn totals_text(totals: [Total]) -> Text { "\{{totals.map(total => total.text()).join(", ")}}" }

fn Total.text(self) -> Text {
  argument = if @aggregate is :count and @of is :current { "" } else { @of.text() }
  "{name_text(@name)}: {@aggregate.name}({argument})"
}

fn SortKey.text(self) -> Text {
  if @is_descending { "{@value.text()} desc" } else { @value.text() }
}

fn Grouping.text(self) -> Text {
  var text = "group"
  if not @keys.is_empty() {
    text.add(" by {@keys.map(key => key.text(:pipeline)).join(", ")}")
  }

  if @keys.is_empty() or not @totals.is_empty() { text.add(" {totals_text(@totals)}") }
  text
}
