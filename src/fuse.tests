import ./parser

fn outline(body: [Node]) -> Text {
  parts = body.map(node => match node {
    :output(at) => "out{at}"
    :stage(stage) => "{stage.step.text()} ({outline(stage.body)})"
  })

  parts.join(", ")
}

fn fused(statements: Str) -> Text { outline(fuse(parser.parse("source s {statements}"))) }

test "branches of a named stream share its steps" {
  expect fused("a = s | filter x  output b = a | limit 1  output c = a | skip 1  output a")
    == "filter x (limit 1 (out0), skip 1 (out1), out2)"
}

test "chains that are written alike are shared, as far as they're alike" {
  expect fused("output a = s | filter x > 1 | limit 1  output b = s | filter (x>1.0) | limit 2")
    == "filter x > 1 (limit 1 (out0), limit 2 (out1))"
}

test "the same step isn't shared if its input differs" {
  expect fused("output a = s | skip 1 | limit 1  output b = s | limit 1")
    == "skip 1 (limit 1 (out0)), limit 1 (out1)"
}

test "a step that leads to no output is left out" {
  expect fused("unused = s | sort by x  output s") == "out0"
}
