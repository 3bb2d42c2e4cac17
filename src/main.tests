// What each command prints, and what a failed step or a bad line does to that.
import server/scenarios { CommandResult, run_command }
import ./scenes { orders, refused, run_on, with_tool }

const readme: [u8] = embed "../README.md"
const paid: [u8] = embed "../examples/paid.pipe"
const shop_compiled: [u8] = embed "../test/shop_compiled.txt"
const shop_compared: [u8] = embed "../test/shop_compared.txt"

test "the example in README.md runs as shown" with scenarios {
  command = each(
    "run examples/paid.pipe examples/orders.jsonl",
    "compile examples/paid.pipe",
    "compare examples/paid.pipe examples/orders.jsonl",
  )
  page = readme.replace("\n    ", "\n")
  expect page.contains(paid) and page.contains(orders)
  with_tool(() => {
    scenarios.write_file("examples/paid.pipe", paid)
    scenarios.write_file("examples/orders.jsonl", orders)
    done = run_command(command)
    expect done.exit_code == 0 and page.contains("$ tmp/fuse {command}\n{done.stdout}\n")
  })
}

test "compile prints the loops, and then explains them" with scenarios {
  with_tool(() => {
    expect run_command("compile shop.pipe") == CommandResult { stdout: shop_compiled.utf8_lossy() }
  })
}

test "compile prints a table as it was written, and merges steps that have the same one"
    with scenarios {
  pipeline = """
    picked = s | filter contains(["b", "a"], k)
    output first = picked | limit 2
    output named = picked | map \{r: \{a: 1 + 1, b: 3}[k]} | sort by r desc
    output again = s | filter contains(["b", "a"], k)
    unused = s | skip 1
    """
  with_tool(() => {
    expect run_on("compile p.pipe", pipeline, []) == CommandResult {
      stdout: """
        # Loop 1
        left2 = 2
        sorted4 = SortBuffer(desc)
        for r0 in read("s"):
            if contains(["b", "a"], r0.k):  # line 2
                if left2 > 0:
                    left2 -= 1  # line 3
                    emit("first", r0)
                r3 = \{"r": \{"a": 1 + 1, "b": 3}[r0.k]}  # line 4
                sorted4.add([r3.r], r3)  # line 4
                emit("again", r0)

        # Loop 2
        for r4 in sorted4:
            emit("named", r4)

        6 steps became 2 loops, with 1 buffer.

        Buffer sorted4, for line 4 (sort by r desc)
          Why:    The last record to arrive could belong first.
          Holds:  Every record that reaches the sort.
          When:   Loop 1 fills it, and loop 2 reads it.
          For:    named

        Shared line 2 (filter contains(["b", "a"], k)), computed once for first, named, again.
        Merged line 5 (filter contains(["b", "a"], k)), with the same step on line 2.
        Dropped line 6 (skip 1), which leads to no output.

        """,
    }
  })
}

test "compare counts the work of both versions" with scenarios {
  with_tool(() => {
    expect run_command("compare shop.pipe orders.jsonl")
      == CommandResult { stdout: shop_compared.utf8_lossy() }
  })
}

test "compare shows that a limit stops a flatten, and the loop over a sort or a group"
    with scenarios {
  pipeline = """
    output a = s | flatten xs | map \{xs} | limit 3
    output b = s | sort by n desc | map \{n} | limit 1
    output c = s | group by n | skip 1 | limit 1
    """
  lines = [`{"n":1,"xs":[1,2]}`, `{"n":2,"xs":[3,4]}`, `{"n":3,"xs":[5,6]}`, `{"n":3,"xs":[7,8]}`]
  with_tool(() => {
    expect run_on("compare p.pipe", pipeline, lines) == CommandResult {
      stdout: """
        Line  Step              Plain in  Fused in  Plain kept  Fused kept
           2  flatten xs as xs         4         2           8           0
           2  map \{xs}                 8         3           8           0
           2  limit 3                  8         3           3           3
           3  sort by n desc           4         4           4           4
           3  map \{n}                  4         1           4           0
           3  limit 1                  4         1           1           1
           4  group by n               4         4           3           3
           4  skip 1                   3         2           2           0
           4  limit 1                  2         1           1           1
              total                   41        21          34          12

        Output  Plain  Fused  Result
        a           3      3  same
        b           1      1  same
        c           1      1  same

        The fused version read 4 of 4 records.
        Both versions give the same records in the same order.

        """,
    }
  })
}

test "compare reports a failure that both versions share" with scenarios {
  with_tool(() => {
    done = run_command("compare ratio.pipe", input: `{"n":0}`)
    expect done.exit_code == 1
    expect done.stdout.contains("ratio       0      0  same, but cut short by a failure\n")
    expect done.stderr.starts_with("fuse: ratio stopped after 0 records: 1 / n divides by zero\n")
  })
}

test "run prints each output under its name" with scenarios {
  with_tool(() => {
    expect run_command("run shop.pipe orders.jsonl") == CommandResult {
      stdout: """
        # first_large
        \{"id":1,"customer":"Ada","amount":59.97}
        \{"id":3,"customer":"Cy","amount":120}
        # revenue
        \{"id":1,"so_far":59.97}
        \{"id":1,"so_far":64.47}
        \{"id":3,"so_far":184.47}
        \{"id":4,"so_far":184.77}
        \{"id":4,"so_far":264.77}
        \{"id":6,"so_far":334.77}
        # best_customers
        \{"customer":"Ada","spent":134.47}
        \{"customer":"Cy","spent":120}

        """,
    }
  })
}

test "one output is printed as plain JSON Lines" with scenarios {
  with_tool(() => {
    expect run_command("run shop.pipe -o best_customers", input: orders) == CommandResult {
      stdout: `{"customer":"Ada","spent":134.47}` + "\n" + `{"customer":"Cy","spent":120}` + "\n",
    }

    expect run_command("run ratio.pipe -o x")
      == refused("fuse: there's no output \"x\", only ratio, s")
  })
}

test "run reads no further than it has to" with scenarios {
  with_tool(() => {
    expect run_command("run first.pipe", input: "\n\{}\r\nnot JSON")
      == CommandResult { stdout: "\{}\n" }
  })
}

test "a failed step is reported, and the other outputs are complete" with scenarios {
  with_tool(() => {
    expect run_command("run ratio.pipe", input: "\{\"n\":2}\n\{\"n\":0}\n\{}\n") == CommandResult {
      exit_code: 1,
      stdout: "# ratio\n\{\"q\":0.5}\n# s\n\{\"n\":2}\n\{\"n\":0}\n\{}\n",
      stderr: "fuse: ratio stopped after 1 record: 1 / n divides by zero\n  in the record \{\"n\":0}\n",
    }
  })
}

test "a bad line spares the outputs that were complete, and cuts the others short" with scenarios {
  pipeline = """
    paid = s | filter status == "paid"
    output first = paid | limit 2
    output ids = paid | map \{id}
    output spend = paid | group by customer \{orders: count()}
    """
  lines = [
    `{"id":1,"customer":"a","status":"paid"}`,
    `{"id":2,"customer":"b","status":"open"}`,
    `{"id":3,"customer":"b","status":"paid"}`,
    `{"id":4,"customer":"a","status":"paid"}`,
    `{"id":5,"cust`,
    `{"id":6,"customer":"c","status":"paid"}`,
  ]
  first = "{lines[0]}\n{lines[2]}\n"
  message = "standard input:5: must be JSON, but ends too soon"
  with_tool(() => {
    expect run_on("run p.pipe", pipeline, lines) == CommandResult {
      exit_code: 2,
      stdout: "# first\n{first}# ids\n\{\"id\":1}\n\{\"id\":3}\n\{\"id\":4}\n# spend\n",
      stderr: """
        {message}
        fuse: ids stopped after 3 records: the source was cut short
        fuse: spend stopped after 0 records: the source was cut short

        """,
    }

    expect run_on("run p.pipe -o first", pipeline, lines) == CommandResult { stdout: first }
    expect run_on("compare p.pipe", pipeline, lines) == refused(message)
  })
}

test "a lone output keeps the records before a bad line, and none after it" with scenarios {
  with_tool(() => {
    scenarios.write_file("in.jsonl", `{"n":1}  {"n":2.5} {"n":3,"n":4} {"n":5}`.replace(" ", "\n"))
    done = run_on("run p.pipe in.jsonl", `output a = s | running {t: sum(n)} | limit 3`, [])
    expect done.exit_code == 2
    expect done.stdout.lines() == [`{"n":1,"t":1}`, `{"n":2.5,"t":3.5}`]
    expect done.stderr.starts_with("in.jsonl:4: ")
    expect done.stderr.lines()[1..] == ["fuse: a stopped after 2 records: the source was cut short"]
  })
}

test "an output that had failed before a bad line keeps its reason" with scenarios {
  pipeline = """
    output early = s | limit 3 | sort by n
    output top = s | sort by n | limit 3
    output ratio = s | map \{q: 6 / n}
    output total = s | limit 4 | group \{t: sum(n)}
    """
  with_tool(() => {
    expect run_on("run p.pipe", pipeline, [`{"n":3}`, `{"n":0}`, `{"n":2}`, "[1]", `{"n":1}`])
      == CommandResult {
        exit_code: 2,
        stdout: "# early\n\{\"n\":0}\n\{\"n\":2}\n\{\"n\":3}\n# top\n# ratio\n\{\"q\":2}\n# total\n",
        stderr: """
          standard input:4: expected one JSON object on each line
          fuse: top stopped after 0 records: the source was cut short
          fuse: ratio stopped after 1 record: 6 / n divides by zero
            in the record \{"n":0}
          fuse: total stopped after 0 records: the source was cut short

          """,
      }
  })
}

test "a bad line that no output reaches doesn't matter" with scenarios {
  pipeline = "output a = s | limit 1  output b = s | flatten xs | limit 3"
  with_tool(() => {
    expect run_on("run p.pipe", pipeline, [`{"xs":[1]}`, `{"xs":[2,3,4]}`, "oops"])
      == CommandResult {
        stdout: "# a\n\{\"xs\":[1]}\n# b\n\{\"xs\":1}\n\{\"xs\":2}\n\{\"xs\":3}\n",
      }
  })
}
