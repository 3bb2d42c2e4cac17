import ./helpers { numbered }
import ./parser
import ./plain

type SmallCount = Int where 0 <= it <= 12

// Each of these passes on as many of the numbered records as any step of its kind could.
type SampleStep =
  | limit(SmallCount)
  | skip(SmallCount)
  | filter
  | map
  | running
  | sort
  | group
  | count

fn SampleStep.text(self) -> Text {
  match self {
    :limit(count) => "limit {count}"
    :skip(count) => "skip {count}"
    :filter => "filter true"
    :map => `map {n}`
    :running => `running {t: sum(n)}`
    :sort => "sort by n desc"
    :group => "group by n"
    :count => `group {n: count()}`
  }
}

test "--first stops an output just when a long enough source would give it more" (
  first: SmallCount,
  steps: List<SampleStep>,
) {
  chain = steps.first_items(5).map(step => " | {step.text()}").join("")
  for start in ["s", "s | limit {first}", "s | limit {first + 12}"] {
    pipeline = parser.parse("source s output a = {start}{chain}")
    most = plain.run(pipeline, numbered(100))[pipeline.steps.size].records.size
    for count in 1..=25 {
      expect (pipeline.with_first(count).outputs[0].stops_at is not none) == (most > count)
    }
  }
}
