import ./helpers { numbered }
import ./operator { Fault }
import ./parser
import ./plain

// Compares the plain run with a fused one whose output has been tampered with.
fn report_after(tamper: fn(edit Stream)) -> Text {
  pipeline = parser.parse("source s output a = s | limit 3")
  streams = plain.run(pipeline, numbered(5))
  var fused = machine.run(pipeline, numbered(5))
  tamper(edit fused.outputs[0])
  Comparison { pipeline, plain: streams, fused }.report()
}

test "a run that agrees is reported with the work that it saved" {
  expect report_after((edit _) => {}) == """
    Line  Step     Plain in  Fused in  Plain kept  Fused kept
       1  limit 3         5         3           3           3
          total           5         3           3           3

    Output  Plain  Fused  Result
    a           3      3  same

    The fused version read 3 of 5 records.
    Both versions give the same records in the same order.

    """
}

test "a change of order, a lost record and a different ending are all noticed" {
  fault = Fault.step("made up", numbered(1)[0])
  for (report, difference) in [
    (report_after((edit stream) => stream.records.swap(1, 2)), "DIFFERENT at record 2"),
    (report_after((edit stream) => stream.records.truncate(2)), "DIFFERENT at record 3"),
    (report_after((edit stream) => stream.fault = fault), "DIFFERENT in how it ends"),
  ] {
    expect report.contains(difference) and report.contains("THE VERSIONS DIFFER")
  }
}
