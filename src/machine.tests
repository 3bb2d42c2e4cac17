import ./helpers { numbered, records, show }
import ./parser
import ./plain

fn run_text(statements: Str, input: [Record]) -> Run {
  run(parser.parse("source s {statements}"), input)
}

fn given(run: Run, id: StreamId) -> Int { run.work.usages[id].given }

test "a limit stops its own branch, and not the one beside it" {
  done = run_text("a = s | map \{n}  output few = a | limit 1  output all = a", numbered(3))
  expect done.outputs.map(output => output.records.size) == [1, 3]
  expect [given(done, 1), given(done, 2)] == [3, 1]
}

test "the source is read only until every limit is full" {
  done = run_text("output a = s | limit 2  output b = s | filter n > 3 | limit 1", numbered(9))
  expect done.work.records_read == 4
  expect run_text("output a = s | sort by n | limit 0", numbered(9)).work.records_read == 0
}

test "a limit stops a flatten partway, and the loop over a buffer" {
  flat = run_text("output a = s | flatten [1, 2, 3] as i | map \{i} | limit 4", numbered(9))
  expect [flat.work.records_read, given(flat, 2)] == [2, 4]
  top = run_text("output a = s | sort by n desc | map \{n} | limit 2", numbered(9))
  expect [top.work.usages[1].held, given(top, 2)] == [9, 2]
}

test "a failure ends only the outputs below it that weren't full" {
  done = run_text(
    "a = s | filter 1 / (3 - n) > 0  output few = a | limit 2  output more = a | limit 3  output s",
    numbered(4),
  )
  expect done.outputs.map(output => show(output)) == [
    `{"n":1} {"n":2}`,
    `{"n":1} {"n":2} ! 1 / (3 - n) divides by zero`,
    `{"n":1} {"n":2} {"n":3} {"n":4}`,
  ]
}

// There are few choices, so that chains often begin alike and keys often tie.
table SampleStep | text: Str {
  keep_odd       | "filter n % 2 == 1"
  fail_on_two    | "filter 1 / (n - 2) != 0"
  shift          | `map {n: (n + 1) % 4}`
  repeat         | "flatten [n, 3] as n"
  nothing        | "flatten [] as n"
  limit_zero     | "limit 0"
  limit_one      | "limit 1"
  limit_three    | "limit 3"
  skip_one       | "skip 1"
  running        | `running {total: sum(n)}`
  sort           | "sort by n desc"
  group          | `group by n {all: collect(it)}`
  count          | `group {n: count()}`
}

data Definition { input: u8, steps: List<SampleStep>, is_output: Bool }

// Each `repeat` doubles the records, so a chain of nothing else would make millions.
const max_repeats = 6

fn pipeline_of(definitions: [Definition]) -> Pipeline {
  var text = "source s0", repeats = 0
  for at, definition in definitions {
    text.add("\ns{at + 1} = s{Int(definition.input) % (at + 1)}")
    for step in definition.steps.first_items(4) {
      if step is :repeat { repeats += 1 }
      if step is not :repeat or repeats <= max_repeats { text.add(" | {step.text}") }
    }

    if definition.is_output { text.add("\noutput s{at + 1}") }
  }

  parser.parse("{text}\noutput last = s{definitions.size}")
}

test "both versions agree, and no fused step is given more records" (
  definitions: List<Definition>,
  numbers: List<u8>,
  is_cut_short: Bool,
) {
  pipeline = pipeline_of(definitions.first_items(6))
  input = records(numbers.first_items(12).map(n => "\{\"n\":{n % 5}}").join(" "))
  fault: Fault? = if is_cut_short { :source("a bad line") } else { none }
  streams = plain.run(pipeline, input, fault)
  done = run(pipeline, input, fault)
  expect done.outputs == pipeline.outputs.map(output => streams[output.stream])
  for id, usage in done.work.usages {
    expect usage.given <= streams[pipeline.steps[id - 1].input].records.size
  }
}

test "a pipeline needs records just when a run of it reads one" (definitions: List<Definition>) {
  pipeline = pipeline_of(definitions.first_items(6))
  expect pipeline.needs_records() == (run(pipeline, numbered(1)).work.records_read == 1)
}

test "a limit of 0 blocks the source, whatever comes before or after it" {
  (before, after) = (each(SampleStep.all), each(SampleStep.all))
  pipeline = parser.parse("source s output a = s | {before.text} | limit 0 | {after.text}")
  expect not pipeline.needs_records() and not Machine(pipeline).wants_more()
}

test "with_first gives the start of each output, and says where it may have stopped one" (
  definitions: List<Definition>,
  numbers: List<u8>,
  is_cut_short: Bool,
) {
  pipeline = pipeline_of(definitions.first_items(6))
  input = records(numbers.first_items(12).map(n => "\{\"n\":{n % 5}}").join(" "))
  fault: Fault? = if is_cut_short { :source("a bad line") } else { none }
  streams = plain.run(pipeline, input, fault)
  for count in 0..5 {
    shortened = pipeline.with_first(count)
    for at, shown in run(shortened, input, fault).outputs {
      real = streams[pipeline.outputs[at].stream]
      expect shown.records == real.records.first_items(count)
      expect shown.fault == if real.records.size < count { real.fault } else { none }
      expect shown == real or shortened.outputs[at].stops_at == shown.records.size
    }
  }
}
