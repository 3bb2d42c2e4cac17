// These tests run the real main on a simulated machine.
import file_details
import server/scenarios { CommandResult, run_command }

const shop: [u8] = embed "../examples/shop.pipe"
const orders: [u8] = embed "../examples/orders.jsonl"
const shop_compiled: [u8] = embed "../test/shop_compiled.txt"
const shop_compared: [u8] = embed "../test/shop_compared.txt"

fn with_tool(scene: fn()) {
  scenarios.run(main, autostart: false, () => {
    scenarios.write_file("shop.pipe", shop)
    scenarios.write_file("orders.jsonl", orders)
    scenarios.write_file("first.pipe", "source s\noutput first = s | limit 1\n")
    scenarios.write_file("ratio.pipe", "source s\noutput ratio = s | map \{q: 1 / n}\noutput s\n")
    scene()
  })
}

fn refused(message: Str) -> CommandResult { CommandResult { exit_code: 2, stderr: "{message}\n" } }

test "run prints each output under its name" with scenarios {
  with_tool(() => {
    expect run_command("run shop.pipe orders.jsonl") == CommandResult {
      stdout: """
        # first_large
        \{"id":1,"customer":"Ada","amount":59.97}
        \{"id":3,"customer":"Cy","amount":120}
        # revenue
        \{"id":1,"so_far":59.97}
        \{"id":1,"so_far":64.47}
        \{"id":3,"so_far":184.47}
        \{"id":4,"so_far":184.77}
        \{"id":4,"so_far":264.77}
        \{"id":6,"so_far":334.77}
        # best_customers
        \{"customer":"Ada","spent":134.47}
        \{"customer":"Cy","spent":120}

        """,
    }
  })
}

test "one output is printed as plain JSON Lines" with scenarios {
  with_tool(() => {
    expect run_command("run shop.pipe -o best_customers", input: orders) == CommandResult {
      stdout: `{"customer":"Ada","spent":134.47}` + "\n" + `{"customer":"Cy","spent":120}` + "\n",
    }

    expect run_command("run ratio.pipe -o x")
      == refused("fuse: there's no output \"x\", only ratio, s")
  })
}

test "run reads no further than it has to" with scenarios {
  with_tool(() => {
    expect run_command("run first.pipe", input: "\n\{}\r\nnot JSON")
      == CommandResult { stdout: "\{}\n" }
  })
}

test "a failed step is reported, and the other outputs are whole" with scenarios {
  with_tool(() => {
    expect run_command("run ratio.pipe", input: "\{\"n\":2}\n\{\"n\":0}\n\{}\n") == CommandResult {
      exit_code: 1,
      stdout: "# ratio\n\{\"q\":0.5}\n# s\n\{\"n\":2}\n\{\"n\":0}\n\{}\n",
      stderr: "fuse: ratio stopped after 1 record: 1 / n divides by zero\n  in the record \{\"n\":0}\n",
    }
  })
}

test "input that can't be used is refused, with its place" with scenarios {
  with_tool(() => {
    scenarios.write_file("bad.pipe", "source s\noutput a = t\n")
    expect run_command("run bad.pipe") == refused("bad.pipe:2:12: \"t\" isn't defined above")
    expect run_command("run x.pipe") == refused("fuse: x.pipe: no such file or folder")
    expect run_command("run shop.pipe x") == refused("fuse: x: no such file or folder")
    expect run_command("compare shop.pipe", input: "\{}\n\n[]\n")
      == refused("standard input:3: expected one JSON object on each line")
  })
}

test "compile prints the loops, and then explains them" with scenarios {
  with_tool(() => {
    expect run_command("compile shop.pipe") == CommandResult { stdout: shop_compiled.utf8_lossy() }
  })
}

test "compare counts the work of both versions" with scenarios {
  with_tool(() => {
    expect run_command("compare shop.pipe orders.jsonl")
      == CommandResult { stdout: shop_compared.utf8_lossy() }
  })
}

test "compare reports a failure that both versions share" with scenarios {
  with_tool(() => {
    done = run_command("compare ratio.pipe", input: `{"n":0}`)
    expect done.exit_code == 1
    expect done.stdout.contains("ratio       0      0  same, but cut short by a failure\n")
    expect done.stderr.starts_with("fuse: ratio stopped after 0 records: 1 / n divides by zero\n")
  })
}

// Runs a command on the pipeline p.pipe, whose source is s. Each word of `lines` is a line of
// input.
fn run_on(command: Str, statements: Str, lines: Str) -> CommandResult {
  scenarios.write_file("p.pipe", "source s\n{statements}")
  run_command(command, input: lines.replace(" ", "\n") + "\n")
}

test "a bad line spares the outputs that were complete, and cuts the others short" with scenarios {
  pipeline = """
    paid = s | filter status == "paid"
    output first = paid | limit 2
    output ids = paid | map \{id}
    output spend = paid | group by customer \{orders: count()}
    """
  lines = [
    `{"id":1,"customer":"a","status":"paid"}`,
    `{"id":2,"customer":"b","status":"open"}`,
    `{"id":3,"customer":"b","status":"paid"}`,
    `{"id":4,"customer":"a","status":"paid"}`,
    `{"id":5,"cust`,
    `{"id":6,"customer":"c","status":"paid"}`,
  ]
  first = "{lines[0]}\n{lines[2]}\n"
  message = "standard input:5: must be JSON, but ends too soon"
  with_tool(() => {
    expect run_on("run p.pipe", pipeline, lines.join(" ")) == CommandResult {
      exit_code: 2,
      stdout: "# first\n{first}# ids\n\{\"id\":1}\n\{\"id\":3}\n\{\"id\":4}\n# spend\n",
      stderr: """
        {message}
        fuse: ids stopped after 3 records: the source was cut short
        fuse: spend stopped after 0 records: the source was cut short

        """,
    }

    expect run_on("run p.pipe -o first", pipeline, lines.join(" "))
      == CommandResult { stdout: first }
    expect run_on("compare p.pipe", pipeline, lines.join(" ")) == refused(message)
  })
}

test "a lone output keeps the records before a bad line, and none after it" with scenarios {
  with_tool(() => {
    scenarios.write_file("in.jsonl", `{"n":1}  {"n":2.5} {"n":3,"n":4} {"n":5}`.replace(" ", "\n"))
    done = run_on("run p.pipe in.jsonl", `output a = s | running {t: sum(n)} | limit 3`, "")
    expect done.exit_code == 2
    expect done.stdout.lines() == [`{"n":1,"t":1}`, `{"n":2.5,"t":3.5}`]
    expect done.stderr.starts_with("in.jsonl:4: ")
    expect done.stderr.lines()[1..] == ["fuse: a stopped after 2 records: the source was cut short"]
  })
}

test "an output that had failed before a bad line keeps its reason" with scenarios {
  pipeline = """
    output early = s | limit 3 | sort by n
    output top = s | sort by n | limit 3
    output ratio = s | map \{q: 6 / n}
    output total = s | limit 4 | group \{t: sum(n)}
    """
  with_tool(() => {
    expect run_on("run p.pipe", pipeline, `{"n":3} {"n":0} {"n":2} [1] {"n":1}`) == CommandResult {
      exit_code: 2,
      stdout: "# early\n\{\"n\":0}\n\{\"n\":2}\n\{\"n\":3}\n# top\n# ratio\n\{\"q\":2}\n# total\n",
      stderr: """
        standard input:4: expected one JSON object on each line
        fuse: top stopped after 0 records: the source was cut short
        fuse: ratio stopped after 1 record: 6 / n divides by zero
          in the record \{"n":0}
        fuse: total stopped after 0 records: the source was cut short

        """,
    }
  })
}

test "a bad line that no output reaches doesn't matter" with scenarios {
  pipeline = "output a = s | limit 1  output b = s | flatten xs | limit 3"
  with_tool(() => {
    expect run_on("run p.pipe", pipeline, `{"xs":[1]} {"xs":[2,3,4]} oops`) == CommandResult {
      stdout: "# a\n\{\"xs\":[1]}\n# b\n\{\"xs\":1}\n\{\"xs\":2}\n\{\"xs\":3}\n",
    }
  })
}

test "coalesce fails only on a fallback that it needs" with scenarios {
  lines = [
    `{"price":5,"total":0,"count":0}`,
    `{"price":0,"total":1,"count":0}`,
    `{"price":false,"total":"x","count":1}`,
    `{"total":5,"count":2}`,
    `{"price":null,"total":5,"count":0}`,
    `{"price":7}`,
  ]
  pipeline = `output a = s | map {p: coalesce(price, total / count)}`
  with_tool(() => {
    expect run_on("run p.pipe", pipeline, lines.join(" ")) == CommandResult {
      exit_code: 1,
      stdout: [`{"p":5}`, `{"p":0}`, `{"p":false}`, `{"p":2.5}`, ""].join("\n"),
      stderr: """
        fuse: a stopped after 4 records: total / count divides by zero
          in the record {lines[4]}

        """,
    }
  })
}

test "every command refuses a flatten that would overwrite another field" with scenarios {
  command = each("run", "compare", "compile")
  pipeline = "output a = s | flatten order.items | limit 5"
  with_tool(() => {
    expect run_on("{command} p.pipe", pipeline, `{"items":"gift","order":{"items":[1,2]}}`)
      == refused("p.pipe:2:36: expected \"as\" and a name for each item")
  })
}

test "a total or a rounded number can pass 1,000 digits" with scenarios {
  nines = "9".repeat(1000)
  with_tool(() => {
    expect run_on("run p.pipe", `output a = s | group {t: sum(n)}`, `{"n":9e999} {"n":9e999}`)
      == CommandResult { stdout: "\{\"t\":18{"0".repeat(999)}}\n" }
    expect run_on("run p.pipe", `output a = s | map {r: round(n, 0)}`, "\{\"n\":{nines}.5}")
      == CommandResult { stdout: "\{\"r\":1{"0".repeat(1000)}}\n" }
  })
}

test "an inner list is flattened under the name that it's given" with scenarios {
  pipeline =
    `output a = s | flatten order.items as item | flatten it.tags | map {items, item, tags}`
  line = `{"items":"gift","tags":["x"],"order":{"items":[1,2]}}`
  with_tool(() => {
    expect run_on("run p.pipe", pipeline, line) == CommandResult {
      stdout: `{"items":"gift","item":1,"tags":"x"}`
        + "\n"
        + `{"items":"gift","item":2,"tags":"x"}`
        + "\n",
    }
  })
}

const orders_pipe = """
  paid = s | filter status == "paid"
  output first = paid | limit 2
  output unit = paid | map \{id, price: total / count}
  output spend = paid | group by customer \{spent: sum(total)}
  output huge = paid | filter total > 1000
  """

// Orders that are all good, then some that fail a step, then some that end in a bad line.
const nights: List<List<Text>> = [
  [
    `{"id":1,"customer":"a","status":"paid","total":10,"count":4}`,
    `{"id":2,"customer":"b","status":"open","total":99,"count":1}`,
    `{"id":3,"customer":"b","status":"paid","total":7.50,"count":5}`,
    `{"id":4,"customer":"a","status":"paid","total":6,"count":2}`,
  ],
  [
    `{"id":5,"customer":"c","status":"paid","total":8,"count":2}`,
    `{"id":6,"customer":"a","status":"paid","total":3,"count":0}`,
    `{"id":7,"customer":"c","status":"paid","total":2000,"count":1}`,
  ],
  [
    `{"id":8,"customer":"d","status":"paid","total":9,"count":3}`,
    `{"id":9,"customer":"d","status":"paid","total":1.25,"count":1}`,
    `{"id":10,"customer":"e","status":"paid","total":4,"count":8}`,
    `{"id":11,"cust`,
  ],
]

fn run_night(night: Size) -> CommandResult {
  run_on("run p.pipe --into out/tables", orders_pipe, nights[night].join(" "))
}

fn whole(name: Str, count: Int) -> Text {
  "\{\"output\":\"{name}\",\"file\":\"{name}.jsonl\",\"records\":{count},\"complete\":true}\n"
}

fn partial(name: Str, count: Int) -> Text {
  "\{\"output\":\"{name}\",\"file\":\"{name}.jsonl.partial\",\"records\":{count},\"complete\":false}\n"
}

// A file's text, with a space for each line break.
fn text_of(path: Str) -> Text? { scenarios.read_file(path)?.replace("\n", " ") }

fn names_in(folder: Str) -> List<Text> {
  paths = scenarios.main_host().edit_disk(disk => disk.files.keys())
  paths.filter_map(path => path.strip_prefix("{folder}/").map(name => "{name}")).sorted()
}

test "--into writes a file for each output, and sums them up" with scenarios {
  with_tool(() => {
    expect run_night(0) == CommandResult {
      stdout: whole("first", 2) + whole("unit", 3) + whole("spend", 2) + whole("huge", 0),
    }

    expect names_in("out/tables") == ["first.jsonl", "huge.jsonl", "spend.jsonl", "unit.jsonl"]
    for name in ["first", "unit", "spend", "huge"] {
      alone = run_on("run p.pipe -o {name}", orders_pipe, nights[0].join(" "))
      expect scenarios.read_file("out/tables/{name}.jsonl") == alone.stdout
    }
  })
}

test "an output that's cut short stays partial, and holds no other back" with scenarios {
  with_tool(() => {
    _ = run_night(0)
    expect run_night(1) == CommandResult {
      exit_code: 1,
      stdout: whole("first", 2) + partial("unit", 1) + whole("spend", 2) + whole("huge", 1),
      stderr: """
        fuse: unit stopped after 1 record: total / count divides by zero
          in the record {nights[1][1]}

        """,
    }

    expect run_night(2) == CommandResult {
      exit_code: 2,
      stdout: whole("first", 2) + partial("unit", 3) + partial("spend", 0) + partial("huge", 0),
      stderr: run_on("run p.pipe", orders_pipe, nights[2].join(" ")).stderr,
    }

    expect text_of("out/tables/first.jsonl") == "{nights[2][0]} {nights[2][1]} "
    expect text_of("out/tables/unit.jsonl")
      == `{"id":1,"price":2.5} {"id":3,"price":1.5} {"id":4,"price":3} `
    expect text_of("out/tables/unit.jsonl.partial")
      == `{"id":8,"price":3} {"id":9,"price":1.25} {"id":10,"price":0.5} `
    expect text_of("out/tables/spend.jsonl")
      == `{"customer":"c","spent":2008} {"customer":"a","spent":3} `
    expect text_of("out/tables/spend.jsonl.partial") == ""

    _ = run_night(0)
    expect names_in("out/tables") == ["first.jsonl", "huge.jsonl", "spend.jsonl", "unit.jsonl"]
  })
}

test "--into with --output writes one file, and may read another in the folder" with scenarios {
  with_tool(() => {
    _ = run_night(2)
    before = ["first.jsonl", "unit.jsonl.partial"].map(name => text_of("out/tables/{name}"))
    expect run_command("run p.pipe out/tables/first.jsonl --into out/tables --output spend")
      == CommandResult { stdout: whole("spend", 1) }
    expect text_of("out/tables/spend.jsonl") == `{"customer":"d","spent":10.25} `
    expect names_in("out/tables")
      == ["first.jsonl", "huge.jsonl.partial", "spend.jsonl", "unit.jsonl.partial"]
    expect ["first.jsonl", "unit.jsonl.partial"].map(name => text_of("out/tables/{name}")) == before
  })
}

test "whatever fails, each file is the old one or the whole new one" with scenarios {
  with_tool(() => {
    scenarios.write_file(
      "p.pipe",
      "source s output s output cut = s | map \{q: 2 / n} output a = s",
    )
    scenarios.write_file("in.jsonl", "\{\"n\":1}\n\{\"n\":0}\n")
    for name in ["s", "cut", "a"] {
      scenarios.write_file("out/{name}.jsonl", "old\n")
      scenarios.write_file("out/{name}.jsonl.partial", "stale\n")
    }

    done = simulate(() => run_command("run p.pipe in.jsonl --into out"))
    scenarios.power_loss()
    new = `{"n":1} {"n":0} `
    expect text_of("out/cut.jsonl") == "old "

    // A line of the summary is only printed once it will stay true. Standard output can fail
    // partway through those, and a failed read cuts every output short.
    for name in ["s", "a"] {
      text = text_of("out/{name}.jsonl")
      if not done.stdout.contains("\"output\":\"{name}\"") {
        expect done.exit_code != 0 and (text == "old " or text == new)
      } else if done.stdout.contains(whole(name, 2)) {
        expect text == new and text_of("out/{name}.jsonl.partial") is none
      } else {
        so_far = text_of("out/{name}.jsonl.partial") else panic("the partial file is missing")
        expect text == "old " and new.starts_with(so_far)
        expect done.exit_code == 2 and done.stdout.contains(partial(name, so_far.count(" ")))
      }
    }

    expect run_command("run p.pipe in.jsonl --into out").stdout
      == whole("s", 2) + partial("cut", 1) + whole("a", 2)
  })
}

test "a full disk ends the run, and replaces no file" with scenarios {
  with_tool(() => {
    scenarios.write_file("out/few.jsonl", "old\n")
    scenarios.main_host().edit_disk(disk => disk.max_file_size = 100)
    expect run_on("run p.pipe --into out", "output few = s | limit 1 output s", "\{} ".repeat(50))
      == refused("fuse: out/s.jsonl.partial: it's too large")
    scenarios.set_disk_fault(:full)
    expect run_command("run p.pipe --into out", input: "\{}\n")
      == refused("fuse: out/few.jsonl.partial: the disk is full")
    expect text_of("out/few.jsonl") == "old " and text_of("out/s.jsonl") is none
  })
}

// Expects a run to be refused, with every file and folder left as it was.
fn expect_refusal(command: Str, message: Str) {
  before = scenarios.main_host().edit_disk(disk => (disk.files, disk.folders))
  expect run_command(command, input: "\{}\n") == refused(message)
  expect scenarios.main_host().edit_disk(disk => (disk.files, disk.folders)) == before
}

test "what run refuses makes no folder and changes no file" with scenarios {
  folder = each("out", "new/out")
  with_tool(() => {
    scenarios.write_file("out/ratio.jsonl.partial", "stale\n")
    scenarios.write_file("bad.pipe", "source s\noutput a = t\n")
    expect_refusal("run bad.pipe --into {folder}", "bad.pipe:2:12: \"t\" isn't defined above")
    expect_refusal("run ratio.pipe x --into {folder}", "fuse: x: no such file or folder")
    expect_refusal("run ratio.pipe out --into {folder}", "fuse: out: it's a folder")
    expect_refusal(
      "run ratio.pipe -o x --into {folder}",
      "fuse: there's no output \"x\", only ratio, s",
    )
  })
}

test "--into doesn't read a source that no output needs" with scenarios {
  with_tool(() => {
    scenarios.write_file("p.pipe", "source s output a = s | limit 0")
    silent = scenarios.start_command("run p.pipe --into out")
    expect silent.wait_for_exit(1s) == 0
    expect silent.stdout() == whole("a", 0) and silent.stderr() == ""
  })
}

test "a file where the folder goes, or a folder where a file goes, is refused" with scenarios {
  name = each("s.jsonl", "s.jsonl.partial")
  with_tool(() => {
    expect_refusal("run ratio.pipe --into shop.pipe", "fuse: shop.pipe: it isn't a folder")
    expect_refusal("run ratio.pipe --into shop.pipe/a", "fuse: shop.pipe/a: it isn't a folder")
    scenarios.write_file("out/ratio.jsonl.partial", "stale\n")
    scenarios.write_file("out/{name}/x", "")
    scenarios.remove_file("out/{name}/x")
    expect_refusal("run ratio.pipe --into out", "fuse: out/{name}: it's a folder")
    expect run_command("run ratio.pipe --into out -o ratio").stdout == whole("ratio", 0)
  })
}

test "a run can't replace its own records or pipeline, by any path" with scenarios {
  name = each("first.jsonl", "first.jsonl.partial")
  with_tool(() => {
    scenarios.write_file("out/{name}", "source s output other = s output first = s")
    scenarios.main_host().run_function(() => {
      file_details.make_symlink_below(io.Folder.open_to_edit("."), at: "soft", to: "out/{name}")
      file_details.make_hard_link("out/{name}", "hard")
    })

    for path in ["out/{name}", "out/../out/{name}", "soft", "hard"] {
      message = "fuse: {path} is an input, and this run would replace it as out/{name}"
      expect_refusal("run first.pipe {path} --into out", message)
      expect_refusal("run {path} --into out", message)
    }
  })
}

test "a link at an output's name is replaced, unless it leads to an input" with scenarios {
  name = each("first.jsonl", "first.jsonl.partial")
  with_tool(() => {
    scenarios.write_file("out/other", "kept")
    scenarios.main_host().run_function(() => {
      file_details.make_symlink("../orders.jsonl", "out/{name}")
      file_details.make_symlink("../first.pipe", "out/link.pipe")
    })

    for path in ["orders.jsonl", "out/{name}"] {
      message = "fuse: {path} is an input, and this run would replace it as out/{name}"
      expect_refusal("run first.pipe {path} --into out", message)
    }

    expect run_command("run out/link.pipe --into out", input: "\{}").stdout == whole("first", 1)
    expect text_of("out/first.jsonl") == "\{} " and text_of("out/other") == "kept"
    expect scenarios.read_file_bytes("orders.jsonl") == orders
  })
}

test "names that differ only in case are refused, if both would be written" with scenarios {
  with_tool(() => {
    scenarios.write_file("p.pipe", "source s output Paid = s output s output pAID = s")
    expect_refusal(
      "run p.pipe --into out",
      "fuse: the outputs Paid and pAID differ only in case, so on some disks they'd be one file",
    )

    expect run_command("run p.pipe --into out -o pAID").stdout == whole("pAID", 0)
    expect run_command("run p.pipe").stdout == "# Paid\n# s\n# pAID\n"
  })
}

test "a run keeps others out of its folder until it ends or is killed" with scenarios {
  is_killed = each(false, true)
  so_far = each("", "\{\"n\":1}\n")
  with_tool(() => {
    // A real machine has this name for standard input, and a simulated one doesn't.
    scenarios.main_host().run_function(() => {
      io.make_folders("/dev")
      file_details.make_pipe("/dev/stdin", 0o600)
    })

    slow = scenarios.start_command("run ratio.pipe --into out")
    slow.type_text(so_far)
    scenarios.wait(1s)
    expect_refusal("run ratio.pipe --into out", "fuse: another run is still writing into out")
    expect_refusal("run first.pipe --into ./out", "fuse: another run is still writing into ./out")
    expect run_command("run first.pipe --into out/inner").stdout == whole("first", 0)

    if is_killed { slow.signal(:kill) } else { slow.close_input() }
    _ = slow.wait_for_exit(1s)
    expect scenarios.read_file("out/s.jsonl") == if is_killed { none } else { so_far }
    expect run_command("run ratio.pipe --into out", input: `{"n":2}`)
      == CommandResult { stdout: whole("ratio", 1) + whole("s", 1) }
    expect text_of("out/s.jsonl") == `{"n":2} `
  })
}

test "two runs at once never mix their records" with scenarios {
  with_tool(() => {
    scenarios.check_concurrent(
      "run ratio.pipe --into out",
      "run ratio.pipe --into out",
      busy: ["another run"],
      first_input: "\{\"n\":1}\n\{\"n\":2}\n",
      second_input: "\{\"n\":4}\n\{\"n\":0}\n\{\"n\":5}\n",
    )
  })
}

test "a file keeps the permissions of the one that it replaces" with scenarios {
  mode = each(0o600, 0o664, 0o444)
  with_tool(() => {
    for name in ["ratio", "s"] { scenarios.write_file("out/{name}.jsonl", "old\n") }
    scenarios.main_host().run_function(() => {
      file_details.chmod("out/ratio.jsonl", mode)
      file_details.chmod("out/s.jsonl", mode)
    })

    expect run_command("run ratio.pipe --into out", input: `{"n":0}`).stdout
      == partial("ratio", 0) + whole("s", 1)
    expect text_of("out/s.jsonl") == `{"n":0} `
    scenarios.main_host().run_function(() => {
      expect file_details.metadata("out/s.jsonl", follow: false)?.mode == mode
      expect file_details.metadata("out/ratio.jsonl.partial", follow: false)?.mode == mode
    })
  })
}

test "a failed write ends the run before it waits for more input" with scenarios {
  ending = each("\n", "\n \r\n", "\n\{")
  with_tool(() => {
    scenarios.write_file("p.pipe", "source s output a = s | limit 2 output b = s | filter false")
    endless = scenarios.start_command("run p.pipe --into out")
    endless.type_text("\{}\n")
    scenarios.wait(1s)
    expect text_of("out/a.jsonl.partial") == "\{} "

    scenarios.main_host().edit_disk(disk => disk.max_file_size = 3)
    endless.type_text("\{}{ending}")
    expect endless.wait_for_exit(1s) == 2 and endless.stdout() == ""
    expect endless.stderr() == "fuse: out/a.jsonl.partial: it's too large\n"
    expect names_in("out") == ["a.jsonl.partial", "b.jsonl.partial"]
  })
}

test "a partial file that was removed or emptied meanwhile never gets its name" with scenarios {
  is_removed = each(false, true)
  with_tool(() => {
    slow = scenarios.start_command("run ratio.pipe --into out")
    slow.type_text("\{\"n\":1}\n")
    scenarios.wait(1s)
    path = "out/s.jsonl.partial"
    if is_removed { scenarios.remove_file(path) } else { scenarios.write_file(path, "") }
    slow.close_input()
    expect slow.wait_for_exit(1s) == 2 and slow.stdout() == ""
    expect slow.stderr().starts_with("fuse: {path}: ")
    expect text_of("out/s.jsonl") is none and text_of("out/ratio.jsonl") is none
  })
}

const five_orders: List<Text> = [
  `{"id":1,"customer":"ann","status":"paid","total":10}`,
  `{"id":2,"customer":"bo","status":"paid","total":25}`,
  `{"id":3,"customer":"cy","status":"refunded","total":7}`,
  `{"id":4,"customer":"ann","status":"paid","total":30.5}`,
  `{"id":5,"customer":"bo","status":"paid","total":1}`,
]

const by_status = """
  output paid = s | filter status == "paid" | map \{id}
  output refunded = s | filter status == "refunded" | map \{id}
  """

const takings = """
  paid = s | filter status == "paid"
  output revenue = paid | running \{so_far: sum(total)} | map \{id, so_far}
  output best = paid | group by customer \{spent: sum(total)} | sort by spent desc
  """

test "--first gives the start of each output, or all of a shorter one" with scenarios {
  with_tool(() => {
    scenarios.write_file("in.jsonl", five_orders.join("\n"))
    expect run_on("run p.pipe in.jsonl --first 2", by_status, "")
      == CommandResult { stdout: "# paid\n\{\"id\":1}\n\{\"id\":2}\n# refunded\n\{\"id\":3}\n" }
  })
}

test "--first still gives a group or a sort all of its records" with scenarios {
  with_tool(() => {
    expect run_on("run p.pipe --first 1", takings, five_orders.join(" ")) == CommandResult {
      stdout: """
        # revenue
        \{"id":1,"so_far":10}
        # best
        \{"customer":"ann","spent":40.5}

        """,
    }
  })
}

test "--first ignores a failure or a bad line after an output's last record" with scenarios {
  parts = `output all = s  output parts = s | flatten xs as x | skip 1 | map {x}`
  lists = `{"xs":[1,2]} {"xs":[]} {"xs":[3,4,5]} oops`
  ratios =
    `output one = s | limit 1  output ratio = s | map {q: 6 / n}  output large = s | filter n > 2`
  with_tool(() => {
    expect run_on("run p.pipe --first 3 --output parts", parts, lists)
      == CommandResult { stdout: "\{\"x\":2}\n\{\"x\":3}\n\{\"x\":4}\n" }
    expect run_on("run p.pipe --first 2", ratios, `{"n":3} {"n":2} {"n":0} {"n":4} {"n":`)
      == CommandResult {
        stdout: "# one\n\{\"n\":3}\n# ratio\n\{\"q\":2}\n\{\"q\":3}\n# large\n\{\"n\":3}\n\{\"n\":4}\n",
      }

    expect run_on("run p.pipe --first 0", takings, "oops")
      == CommandResult { stdout: "# revenue\n# best\n" }
  })
}

test "--first reports a failure or a bad line that comes sooner" with scenarios {
  pipeline = `output ids = s | map {n}  output ratio = s | map {q: 6 / n}`
  with_tool(() => {
    expect run_on("run p.pipe --first 3", pipeline, `{"n":3} {"n":2} {"n":0} {"n":4}`)
      == CommandResult {
        exit_code: 1,
        stdout: "# ids\n\{\"n\":3}\n\{\"n\":2}\n\{\"n\":0}\n# ratio\n\{\"q\":2}\n\{\"q\":3}\n",
        stderr: "fuse: ratio stopped after 2 records: 6 / n divides by zero\n  in the record \{\"n\":0}\n",
      }

    done = run_on("run p.pipe --first 3", pipeline, `{"n":3} {"n":2} oops`)
    expect done.exit_code == 2 and done == run_on("run p.pipe", pipeline, `{"n":3} {"n":2} oops`)
  })
}

test "--first takes just the counts that limit does" with scenarios {
  (good, bad) = (
    ["0", "007", "72057594037927936"],
    [
      "2.5", "-1", "-0", "+1", "1e3", "1_0", "0x1", "x", "", "72057594037927937",
      "99999999999999999999",
    ],
  )
  with_tool(() => {
    for count in good {
      done = run_on("run p.pipe --first {count}", "output s", `{} {}`)
      expect done.exit_code == 0
      expect done == run_on("run p.pipe", "output a = s | limit {count}", `{} {}`)
    }

    for count in bad {
      expect run_on("run p.pipe", "output a = s | limit {count}", "").exit_code == 2
      expect_refusal(
        "run ratio.pipe --into out --first={count}",
        "fuse: --first has to be a whole number of records, from 0 to 2^56 (see --help)",
      )
    }
  })
}

test "only run takes --first" with scenarios {
  command = each("compile", "compare")
  with_tool(
    () => expect_refusal(
      "{command} ratio.pipe --first 1",
      "fuse: unknown option --first (see --help)",
    )
  )
}

test "--first with --into replaces only the files of outputs that it left whole" with scenarios {
  lines = five_orders.join(" ")
  with_tool(() => {
    expect run_on("run p.pipe --first 10 --into out", by_status, lines)
      == CommandResult { stdout: whole("paid", 4) + whole("refunded", 1) }
    scenarios.write_file("out/refunded.jsonl", "old\n")

    expect run_on("run p.pipe --first 2 --into out", by_status, lines)
      == CommandResult { stdout: partial("paid", 2) + whole("refunded", 1) }
    expect text_of("out/paid.jsonl.partial") == `{"id":1} {"id":2} `
    expect text_of("out/refunded.jsonl") == `{"id":3} `

    // The run doesn't read on to see whether the fourth record was the last.
    expect run_on("run p.pipe --first 4 --into out -o paid", by_status, "{lines} oops")
      == CommandResult { stdout: partial("paid", 4) }
    expect run_on("run p.pipe --first 0 --into out", by_status, lines)
      == CommandResult { stdout: partial("paid", 0) + partial("refunded", 0) }
    expect text_of("out/paid.jsonl") == `{"id":1} {"id":2} {"id":4} {"id":5} `
    expect text_of("out/refunded.jsonl") == `{"id":3} `
  })
}

test "--first holds back no output whose own steps allow no more" with scenarios {
  pipeline = """
    output limited = s | limit 1 | sort by n | limit 5 | map \{n}
    output total = s | group \{t: sum(n)}
    output longer = s | limit 2
    output flat = s | limit 1 | flatten [1, 2] as i
    """
  with_tool(() => {
    expect run_on("run p.pipe --first 1 --into out", pipeline, `{"n":3} {"n":4}`) == CommandResult {
      stdout: whole("limited", 1) + whole("total", 1) + partial("longer", 1) + partial("flat", 1),
    }

    expect text_of("out/limited.jsonl") == `{"n":3} ` and text_of("out/total.jsonl") == `{"t":7} `
  })
}

const dated_orders = """
  \{"id":1,"paid":true,"order date":"2027-01-03","True":"x"}
  \{"id":2,"paid":false,"order date":"2027-01-01"}
  \{"id":3,"order date":"2027-01-02","True":"y"}

  """

test "every command refuses True for true" with scenarios {
  command = each("run", "run --into out", "compare", "compile")
  with_tool(() => {
    scenarios.write_file("p.pipe", "source orders\noutput paid = orders | filter paid == True\n")
    expect run_command("{command} p.pipe", input: dated_orders)
      == refused(`p.pipe:2:39: write true in lower case, or it.True for a field of that name`)
  })
}

test "every command refuses a sort key that reads nothing from the record" with scenarios {
  command = each("run", "run --into out", "compare", "compile")
  key = each(`"order date"`, "1")
  with_tool(() => {
    scenarios.write_file(
      "p.pipe",
      "source orders\noutput latest = orders | sort by paid, {key} desc | limit 2\n",
    )

    expect run_command("{command} p.pipe", input: dated_orders) == refused(
      "p.pipe:2:40: this sort key reads nothing from the record: "
        + `a field is written as name or it["odd name"]`
    )
  })
}

test "a field can still be named True, or be sorted by though its name is odd" with scenarios {
  with_tool(() => {
    scenarios.write_file(
      "p.pipe",
      """
        source orders
        output named = orders | sort by it["order date"] desc
          | map \{FALSE: id, a: it.True, b: it["True"]}
        output unknown = orders | filter paid == NULL | map \{id}
        """,
    )
    expect run_command("run p.pipe", input: dated_orders) == CommandResult {
      stdout: """
        # named
        \{"FALSE":1,"a":"x","b":"x"}
        \{"FALSE":3,"a":"y","b":"y"}
        \{"FALSE":2,"a":null,"b":null}
        # unknown
        \{"id":3}

        """,
    }
  })
}

test "a lookup goes by its own record's table, and fails only if it's reached" with scenarios {
  pipeline = """
    rows = s | flatten ids as id
    output own = rows | map \{id, n: by_id[id].n}
    output picked = s | flatten xs as x
      | filter contains([1, 2.50, "3", null, \{a: 1, b: 2}], x) | map \{x}
    output never = rows | filter id == "zz" | map \{r: \{a: 1, b: 1 / 0}[id]}
    output fails = rows | map \{id} | map \{r: \{a: 1, b: 1 / 0}[id]}
    """
  lines = [
    `{"ids":["a","B","b"],"by_id":{"b":{"n":2},"a":{"n":1}},`
      + `"xs":[1.0,"1",2.5,3,"3",null,true,{"b":2,"a":1}]}`,
    `{"ids":["a"],"by_id":{"a":{"n":7}}}`,
  ]
  with_tool(() => {
    expect run_on("run p.pipe", pipeline, lines.join(" ")) == CommandResult {
      exit_code: 1,
      stdout: """
        # own
        \{"id":"a","n":1}
        \{"id":"B","n":null}
        \{"id":"b","n":2}
        \{"id":"a","n":7}
        # picked
        \{"x":1}
        \{"x":2.5}
        \{"x":"3"}
        \{"x":null}
        \{"x":\{"b":2,"a":1}}
        # never
        # fails

        """,
      stderr: """
        fuse: fails stopped after 0 records: 1 / 0 divides by zero
          in the record \{"id":"a"}

        """,
    }
  })
}

test "a table of 500 codes is looked up for each of many records" with scenarios {
  table = List.filled_by(500, at => "c{at}: {at}").join(", ")
  pipeline = """
    output o = s | flatten ks as k | flatten times as t | map \{r: \{{table}}[k]}
      | group \{all: count(), found: count(r), total: sum(r)}
    """
  keys = List.filled_by(600, at => "\"c{at}\"").join(",")
  line = "\{\"ks\":[{keys}],\"times\":[0{",0".repeat(399)}]}"
  with_tool(() => {
    expect run_on("run p.pipe", pipeline, line)
      == CommandResult { stdout: `{"all":240000,"found":200000,"total":49900000}` + "\n" }
  })
}

test "a second --output is refused, and doesn't drop the first" with scenarios {
  with_tool(() => {
    scenarios.write_file("p.pipe", "source s\noutput a = s\noutput b = s | limit 1\n")
    scenarios.write_file("out/a.jsonl", "old\n")
    expect_refusal(
      "run p.pipe -o a --output b --into out",
      "fuse: --output was given twice (see --help)",
    )
  })
}

test "no option can be given twice, in any spelling, even with the same value" with scenarios {
  options: List<(Str, List<Str>)> = [
    ("--output", ["-o s", "-oratio", "--output ratio", "--output=s"]),
    ("--into", ["--into out", "--into=new"]),
    ("--first", ["--first 1", "--first=0"]),
  ]
  (name, spellings) = each(options)
  with_tool(
    () => for first in spellings {
      for second in spellings {
        expect_refusal(
          "run {first} ratio.pipe {second}",
          "fuse: {name} was given twice (see --help)",
        )
      }
    }
  )
}

test "--first leaves a page whole if a skip after its limit allows no more" with scenarios {
  pipeline = """
    output page = s | limit 20 | skip 17
    output longer = s | limit 20 | skip 16
    output mixed = s | limit 20 | skip 10 | sort by n desc | map \{n} | skip 7
    output spread = s | limit 20 | map \{n, xs: [1, 2]} | flatten xs | skip 17
    """
  lines = List.filled_by(30, at => "\{\"n\":{at + 1}}").join(" ")
  with_tool(() => {
    expect run_on("run p.pipe --first 3 --into out", pipeline, lines) == CommandResult {
      stdout: whole("page", 3) + partial("longer", 3) + whole("mixed", 3) + partial("spread", 3),
    }

    expect text_of("out/page.jsonl") == `{"n":18} {"n":19} {"n":20} `
  })
}

test "--first 0 doesn't wait for the records that a skip would take" with scenarios {
  with_tool(() => {
    scenarios.write_file("p.pipe", "source s output a = s | limit 5 | skip {each(5, 6)}")
    silent = scenarios.start_command("run p.pipe --first 0 --into out")
    expect silent.wait_for_exit(1s) == 0 and silent.stdout() == partial("a", 0)
  })
}

test "a folder is refused as RECORDS, even if no record is needed" with scenarios {
  with_tool(() => {
    scenarios.write_file("data/in.jsonl", "\{\"n\":1}\n")
    scenarios.write_file("p.pipe", "source s\noutput a = s\noutput b = s | limit 1\n")
    expect_refusal("run p.pipe data --first 0", "fuse: data: it's a folder")

    scenarios.write_file("out/a.jsonl", "old\n")
    scenarios.write_file("p.pipe", "source s\noutput a = s | limit 0\n")
    expect_refusal("run p.pipe data --into out", "fuse: data: it's a folder")
  })
}

test "whether RECORDS is refused doesn't depend on how much of it is needed" with scenarios {
  (path, reason) = each(
    ("data", "it's a folder"),
    ("data/", "it's a folder"),
    (".", "it's a folder"),
    ("link", "it's a folder"),
    ("absent", "no such file or folder"),
  )
  with_tool(() => {
    scenarios.write_file("data/in.jsonl", "\{}\n")
    scenarios.write_file("out/a.jsonl", "old\n")
    scenarios.main_host().run_function(() => file_details.make_symlink("data", "link"))
    for outputs in ["a = s", "a = s | limit 0", "a = s | sort by n | limit 0  output s"] {
      scenarios.write_file("p.pipe", "source s output {outputs}")
      expect_refusal("compare p.pipe {path}", "fuse: {path}: {reason}")
      for options in ["", " --first 0", " --first 1", " -o a"] {
        for into in ["", " --into out", " --into new"] {
          expect_refusal("run p.pipe {path}{options}{into}", "fuse: {path}: {reason}")
        }
      }
    }
  })
}
