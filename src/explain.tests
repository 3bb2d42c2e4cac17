import ./parser

fn explained(statements: [Str]) -> Text {
  pipeline = parser.parse("source s\n{statements.join("\n")}")
  explanation(pipeline, fuse.fuse(pipeline))
}

test "steps that don't wait need no buffer" {
  expect explained([
    "output a = s | filter x | map y | flatten z | running \{n: count()} | limit 1",
  ]) == "5 steps became 1 loop, with no buffer.\n"
}

test "each buffer is explained" {
  expect explained(["output a = s | group by k \{all: collect(n)}", "output b = a | sort by k"])
    == """
      2 steps became 3 loops, with 2 buffers.

      Buffer groups1, for line 2 (group by k \{all: collect(n)})
        Why:    Any later record could change a group.
        Holds:  Each distinct key and its totals. That includes every value collected for all.
        When:   Loop 1 fills it, and loop 2 reads it.
        For:    a, b

      Buffer sorted2, for line 3 (sort by k)
        Why:    The last record to arrive could belong first.
        Holds:  Every record that reaches the sort.
        When:   Loop 2 fills it, and loop 3 reads it.
        For:    b

      Shared line 2 (group by k \{all: collect(n)}), computed once for a, b.

      """
}

test "a step that's repeated or unused is named" {
  expect explained(["output a = s | skip 1", "output b = s | skip 1", "c = s | sort by x"]) == """
    3 steps became 1 loop, with no buffer.

    Shared line 2 (skip 1), computed once for a, b.
    Merged line 3 (skip 1), with the same step on line 2.
    Dropped line 4 (sort by x), which leads to no output.

    """
}

test "a sort before a limit of 0 holds nothing" {
  expect explained(["output a = s | sort by x | limit 0"]) == """
    2 steps became 1 loop, with no buffer.

    Dropped line 2 (sort by x), because of a limit of 0.
    Dropped line 2 (limit 0), because of a limit of 0.

    """
}
