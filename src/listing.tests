import ./parser

fn lines_for(statements: Str) -> List<Text> {
  pipeline = parser.parse("source s {statements}")
  loop_program(pipeline, fuse.fuse(pipeline))
    .replace("  # line 1", "")
    .lines()
    .map(line => copy line)
}

test "the loop only breaks once every branch's limit is full" {
  expect lines_for(
    "a = s | filter x | limit 5  output b = a | limit 1  output c = a | skip 1 | limit 2"
  )
    == [
      "# Loop 1",
      "left2 = 5",
      "left3 = 1",
      "skip4 = 1",
      "left5 = 2",
      `for r0 in read("s"):`,
      "    if r0.x:",
      "        left2 -= 1",
      "        if left3 > 0:",
      "            left3 -= 1",
      `            emit("b", r0)`,
      "        if left5 > 0:",
      "            if skip4 > 0:",
      "                skip4 -= 1",
      "            else:",
      "                left5 -= 1",
      `                emit("c", r0)`,
      "    if not (left2 > 0 and (left3 > 0 or left5 > 0)):",
      "        break",
    ]
}

test "a branch with no limit keeps the loop going" {
  expect not lines_for("output a = s | limit 1  output s").any(line => line.contains("break"))
}

test "a branch that's blocked by a limit of 0 is left out, but a count after it is still made" {
  expect lines_for("output a = s | sort by x | limit 0 | group \{n: count()}") == [
    "# Loop 1",
    `groups3 = OneGroup({"n": count})`,
    "# This loop is left out, because of a limit of 0.",
    "",
    "# Loop 2",
    "for r3 in groups3:",
    `    emit("a", r3)`,
  ]
}
