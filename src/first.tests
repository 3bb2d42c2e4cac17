// What `run --first` prints, and which files it replaces with `--into`.
import server/scenarios { CommandResult, run_command }
import ./scenes { complete, partial, run_on, text_of, with_tool }

const five_orders: List<Str> = [
  `{"id":1,"customer":"ann","status":"paid","total":10}`,
  `{"id":2,"customer":"bo","status":"paid","total":25}`,
  `{"id":3,"customer":"cy","status":"refunded","total":7}`,
  `{"id":4,"customer":"ann","status":"paid","total":30.5}`,
  `{"id":5,"customer":"bo","status":"paid","total":1}`,
]

const by_status = """
  output paid = s | filter status == "paid" | map \{id}
  output refunded = s | filter status == "refunded" | map \{id}
  """

const takings = """
  paid = s | filter status == "paid"
  output revenue = paid | running \{so_far: sum(total)} | map \{id, so_far}
  output best = paid | group by customer \{spent: sum(total)} | sort by spent desc
  """

test "--first gives the start of each output, or all of a shorter one" with scenarios {
  with_tool(() => {
    scenarios.write_file("in.jsonl", five_orders.join("\n"))
    expect run_on("run p.pipe in.jsonl --first 2", by_status, [])
      == CommandResult { stdout: "# paid\n\{\"id\":1}\n\{\"id\":2}\n# refunded\n\{\"id\":3}\n" }
  })
}

test "--first still gives a group or a sort all of its records" with scenarios {
  with_tool(() => {
    expect run_on("run p.pipe --first 1", takings, five_orders) == CommandResult {
      stdout: """
        # revenue
        \{"id":1,"so_far":10}
        # best
        \{"customer":"ann","spent":40.5}

        """,
    }
  })
}

test "--first ignores a failure or a bad line after an output's last record" with scenarios {
  parts = `output all = s  output parts = s | flatten xs as x | skip 1 | map {x}`
  lists = [`{"xs":[1,2]}`, `{"xs":[]}`, `{"xs":[3,4,5]}`, "oops"]
  ratios =
    `output one = s | limit 1  output ratio = s | map {q: 6 / n}  output large = s | filter n > 2`
  with_tool(() => {
    expect run_on("run p.pipe --first 3 --output parts", parts, lists)
      == CommandResult { stdout: "\{\"x\":2}\n\{\"x\":3}\n\{\"x\":4}\n" }
    expect run_on("run p.pipe --first 2", ratios, [
      `{"n":3}`,
      `{"n":2}`,
      `{"n":0}`,
      `{"n":4}`,
      `{"n":`,
    ])
      == CommandResult {
        stdout: "# one\n\{\"n\":3}\n# ratio\n\{\"q\":2}\n\{\"q\":3}\n# large\n\{\"n\":3}\n\{\"n\":4}\n",
      }

    expect run_on("run p.pipe --first 0", takings, ["oops"])
      == CommandResult { stdout: "# revenue\n# best\n" }
  })
}

test "--first reports a failure or a bad line that comes sooner" with scenarios {
  pipeline = `output ids = s | map {n}  output ratio = s | map {q: 6 / n}`
  with_tool(() => {
    expect run_on("run p.pipe --first 3", pipeline, [`{"n":3}`, `{"n":2}`, `{"n":0}`, `{"n":4}`])
      == CommandResult {
        exit_code: 1,
        stdout: "# ids\n\{\"n\":3}\n\{\"n\":2}\n\{\"n\":0}\n# ratio\n\{\"q\":2}\n\{\"q\":3}\n",
        stderr: "fuse: ratio stopped after 2 records: 6 / n divides by zero\n  in the record \{\"n\":0}\n",
      }

    done = run_on("run p.pipe --first 3", pipeline, [`{"n":3}`, `{"n":2}`, "oops"])
    expect done.exit_code == 2
      and done == run_on("run p.pipe", pipeline, [`{"n":3}`, `{"n":2}`, "oops"])
  })
}

test "--first with --into replaces only the files of complete outputs" with scenarios {
  with_tool(() => {
    expect run_on("run p.pipe --first 10 --into out", by_status, five_orders)
      == CommandResult { stdout: complete("paid", 4) + complete("refunded", 1) }
    scenarios.write_file("out/refunded.jsonl", "old\n")

    expect run_on("run p.pipe --first 2 --into out", by_status, five_orders)
      == CommandResult { stdout: partial("paid", 2) + complete("refunded", 1) }
    expect text_of("out/paid.jsonl.partial") == `{"id":1} {"id":2} `
    expect text_of("out/refunded.jsonl") == `{"id":3} `

    // The run doesn't read on to see whether the fourth record was the last.
    expect run_on("run p.pipe --first 4 --into out -o paid", by_status, five_orders + ["oops"])
      == CommandResult { stdout: partial("paid", 4) }
    expect run_on("run p.pipe --first 0 --into out", by_status, five_orders)
      == CommandResult { stdout: partial("paid", 0) + partial("refunded", 0) }
    expect text_of("out/paid.jsonl") == `{"id":1} {"id":2} {"id":4} {"id":5} `
    expect text_of("out/refunded.jsonl") == `{"id":3} `
  })
}

test "--first holds back no output whose own steps allow no more" with scenarios {
  pipeline = """
    output limited = s | limit 1 | sort by n | limit 5 | map \{n}
    output total = s | group \{t: sum(n)}
    output longer = s | limit 2
    output flat = s | limit 1 | flatten [1, 2] as i
    """
  with_tool(() => {
    expect run_on("run p.pipe --first 1 --into out", pipeline, [`{"n":3}`, `{"n":4}`])
      == CommandResult {
        stdout: complete("limited", 1)
          + complete("total", 1)
          + partial("longer", 1)
          + partial("flat", 1),
      }

    expect text_of("out/limited.jsonl") == `{"n":3} ` and text_of("out/total.jsonl") == `{"t":7} `
  })
}

test "--first leaves a page complete if a skip after its limit allows no more" with scenarios {
  pipeline = """
    output page = s | limit 20 | skip 17
    output longer = s | limit 20 | skip 16
    output mixed = s | limit 20 | skip 10 | sort by n desc | map \{n} | skip 7
    output spread = s | limit 20 | map \{n, xs: [1, 2]} | flatten xs | skip 17
    """
  lines = List.filled_by(30, at => "\{\"n\":{at + 1}}")
  with_tool(() => {
    expect run_on("run p.pipe --first 3 --into out", pipeline, lines) == CommandResult {
      stdout: complete("page", 3)
        + partial("longer", 3)
        + complete("mixed", 3)
        + partial("spread", 3),
    }

    expect text_of("out/page.jsonl") == `{"n":18} {"n":19} {"n":20} `
  })
}

test "--first 0 replaces only the file of an output that a limit of 0 empties" with scenarios {
  pipeline = """
    output none = s | limit 0
    output skipped = s | limit 5 | skip 5
    output total = s | group \{n: count()}
    """
  with_tool(() => {
    expect run_on("run p.pipe --first 0 --into out", pipeline, ["oops"])
      == CommandResult { stdout: complete("none", 0) + partial("skipped", 0) + partial("total", 0) }
  })
}

test "--first 0 doesn't wait for the records that a skip would take" with scenarios {
  with_tool(() => {
    scenarios.write_file("p.pipe", "source s output a = s | limit 5 | skip {each(5, 6)}")
    silent = scenarios.start_command("run p.pipe --first 0 --into out")
    expect silent.wait_for_exit(1s) == 0 and silent.stdout() == partial("a", 0)
  })
}
