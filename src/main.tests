// What each command prints, and what a failed step or a bad line does to that.
import server/scenarios { CommandResult, run_command }
import ./scenes { orders, refused, run_on, with_tool }

const shop_compiled: [u8] = embed "../test/shop_compiled.txt"
const shop_compared: [u8] = embed "../test/shop_compared.txt"

test "compile prints the loops, and then explains them" with scenarios {
  with_tool(() => {
    expect run_command("compile shop.pipe") == CommandResult { stdout: shop_compiled.utf8_lossy() }
  })
}

test "compare counts the work of both versions" with scenarios {
  with_tool(() => {
    expect run_command("compare shop.pipe orders.jsonl")
      == CommandResult { stdout: shop_compared.utf8_lossy() }
  })
}

test "compare reports a failure that both versions share" with scenarios {
  with_tool(() => {
    done = run_command("compare ratio.pipe", input: `{"n":0}`)
    expect done.exit_code == 1
    expect done.stdout.contains("ratio       0      0  same, but cut short by a failure\n")
    expect done.stderr.starts_with("fuse: ratio stopped after 0 records: 1 / n divides by zero\n")
  })
}

test "run prints each output under its name" with scenarios {
  with_tool(() => {
    expect run_command("run shop.pipe orders.jsonl") == CommandResult {
      stdout: """
        # first_large
        \{"id":1,"customer":"Ada","amount":59.97}
        \{"id":3,"customer":"Cy","amount":120}
        # revenue
        \{"id":1,"so_far":59.97}
        \{"id":1,"so_far":64.47}
        \{"id":3,"so_far":184.47}
        \{"id":4,"so_far":184.77}
        \{"id":4,"so_far":264.77}
        \{"id":6,"so_far":334.77}
        # best_customers
        \{"customer":"Ada","spent":134.47}
        \{"customer":"Cy","spent":120}

        """,
    }
  })
}

test "one output is printed as plain JSON Lines" with scenarios {
  with_tool(() => {
    expect run_command("run shop.pipe -o best_customers", input: orders) == CommandResult {
      stdout: `{"customer":"Ada","spent":134.47}` + "\n" + `{"customer":"Cy","spent":120}` + "\n",
    }

    expect run_command("run ratio.pipe -o x")
      == refused("fuse: there's no output \"x\", only ratio, s")
  })
}

test "run reads no further than it has to" with scenarios {
  with_tool(() => {
    expect run_command("run first.pipe", input: "\n\{}\r\nnot JSON")
      == CommandResult { stdout: "\{}\n" }
  })
}

test "a failed step is reported, and the other outputs are whole" with scenarios {
  with_tool(() => {
    expect run_command("run ratio.pipe", input: "\{\"n\":2}\n\{\"n\":0}\n\{}\n") == CommandResult {
      exit_code: 1,
      stdout: "# ratio\n\{\"q\":0.5}\n# s\n\{\"n\":2}\n\{\"n\":0}\n\{}\n",
      stderr: "fuse: ratio stopped after 1 record: 1 / n divides by zero\n  in the record \{\"n\":0}\n",
    }
  })
}

test "a bad line spares the outputs that were complete, and cuts the others short" with scenarios {
  pipeline = """
    paid = s | filter status == "paid"
    output first = paid | limit 2
    output ids = paid | map \{id}
    output spend = paid | group by customer \{orders: count()}
    """
  lines = [
    `{"id":1,"customer":"a","status":"paid"}`,
    `{"id":2,"customer":"b","status":"open"}`,
    `{"id":3,"customer":"b","status":"paid"}`,
    `{"id":4,"customer":"a","status":"paid"}`,
    `{"id":5,"cust`,
    `{"id":6,"customer":"c","status":"paid"}`,
  ]
  first = "{lines[0]}\n{lines[2]}\n"
  message = "standard input:5: must be JSON, but ends too soon"
  with_tool(() => {
    expect run_on("run p.pipe", pipeline, lines) == CommandResult {
      exit_code: 2,
      stdout: "# first\n{first}# ids\n\{\"id\":1}\n\{\"id\":3}\n\{\"id\":4}\n# spend\n",
      stderr: """
        {message}
        fuse: ids stopped after 3 records: the source was cut short
        fuse: spend stopped after 0 records: the source was cut short

        """,
    }

    expect run_on("run p.pipe -o first", pipeline, lines) == CommandResult { stdout: first }
    expect run_on("compare p.pipe", pipeline, lines) == refused(message)
  })
}

test "a lone output keeps the records before a bad line, and none after it" with scenarios {
  with_tool(() => {
    scenarios.write_file("in.jsonl", `{"n":1}  {"n":2.5} {"n":3,"n":4} {"n":5}`.replace(" ", "\n"))
    done = run_on("run p.pipe in.jsonl", `output a = s | running {t: sum(n)} | limit 3`, [])
    expect done.exit_code == 2
    expect done.stdout.lines() == [`{"n":1,"t":1}`, `{"n":2.5,"t":3.5}`]
    expect done.stderr.starts_with("in.jsonl:4: ")
    expect done.stderr.lines()[1..] == ["fuse: a stopped after 2 records: the source was cut short"]
  })
}

test "an output that had failed before a bad line keeps its reason" with scenarios {
  pipeline = """
    output early = s | limit 3 | sort by n
    output top = s | sort by n | limit 3
    output ratio = s | map \{q: 6 / n}
    output total = s | limit 4 | group \{t: sum(n)}
    """
  with_tool(() => {
    expect run_on("run p.pipe", pipeline, [`{"n":3}`, `{"n":0}`, `{"n":2}`, "[1]", `{"n":1}`])
      == CommandResult {
        exit_code: 2,
        stdout: "# early\n\{\"n\":0}\n\{\"n\":2}\n\{\"n\":3}\n# top\n# ratio\n\{\"q\":2}\n# total\n",
        stderr: """
          standard input:4: expected one JSON object on each line
          fuse: top stopped after 0 records: the source was cut short
          fuse: ratio stopped after 1 record: 6 / n divides by zero
            in the record \{"n":0}
          fuse: total stopped after 0 records: the source was cut short

          """,
      }
  })
}

test "a bad line that no output reaches doesn't matter" with scenarios {
  pipeline = "output a = s | limit 1  output b = s | flatten xs | limit 3"
  with_tool(() => {
    expect run_on("run p.pipe", pipeline, [`{"xs":[1]}`, `{"xs":[2,3,4]}`, "oops"])
      == CommandResult {
        stdout: "# a\n\{\"xs\":[1]}\n# b\n\{\"xs\":1}\n\{\"xs\":2}\n\{\"xs\":3}\n",
      }
  })
}
