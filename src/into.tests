// The files that `run --into` writes, whatever fails meanwhile.
import file_details
import io
import server/scenarios { CommandResult, run_command }
import ./scenes { complete, expect_refusal, names_in, partial, refused, run_on, text_of, with_tool }

const orders_pipe = """
  paid = s | filter status == "paid"
  output first = paid | limit 2
  output unit = paid | map \{id, price: total / count}
  output spend = paid | group by customer \{spent: sum(total)}
  output huge = paid | filter total > 1000
  """

// Orders that are all good, then some that fail a step, then some that end in a bad line.
const nights: List<List<Str>> = [
  [
    `{"id":1,"customer":"a","status":"paid","total":10,"count":4}`,
    `{"id":2,"customer":"b","status":"open","total":99,"count":1}`,
    `{"id":3,"customer":"b","status":"paid","total":7.50,"count":5}`,
    `{"id":4,"customer":"a","status":"paid","total":6,"count":2}`,
  ],
  [
    `{"id":5,"customer":"c","status":"paid","total":8,"count":2}`,
    `{"id":6,"customer":"a","status":"paid","total":3,"count":0}`,
    `{"id":7,"customer":"c","status":"paid","total":2000,"count":1}`,
  ],
  [
    `{"id":8,"customer":"d","status":"paid","total":9,"count":3}`,
    `{"id":9,"customer":"d","status":"paid","total":1.25,"count":1}`,
    `{"id":10,"customer":"e","status":"paid","total":4,"count":8}`,
    `{"id":11,"cust`,
  ],
]

fn run_night(night: Size) -> CommandResult {
  run_on("run p.pipe --into out/tables", orders_pipe, nights[night])
}

test "--into writes a file for each output, and sums them up" with scenarios {
  with_tool(() => {
    expect run_night(0) == CommandResult {
      stdout: complete("first", 2)
        + complete("unit", 3)
        + complete("spend", 2)
        + complete("huge", 0),
    }

    expect names_in("out/tables") == ["first.jsonl", "huge.jsonl", "spend.jsonl", "unit.jsonl"]
    for name in ["first", "unit", "spend", "huge"] {
      alone = run_on("run p.pipe -o {name}", orders_pipe, nights[0])
      expect scenarios.read_file("out/tables/{name}.jsonl") == alone.stdout
    }
  })
}

test "an output that's cut short stays partial, and holds no other back" with scenarios {
  with_tool(() => {
    _ = run_night(0)
    expect run_night(1) == CommandResult {
      exit_code: 1,
      stdout: complete("first", 2)
        + partial("unit", 1)
        + complete("spend", 2)
        + complete("huge", 1),
      stderr: """
        fuse: unit stopped after 1 record: total / count divides by zero
          in the record {nights[1][1]}

        """,
    }

    expect run_night(2) == CommandResult {
      exit_code: 2,
      stdout: complete("first", 2) + partial("unit", 3) + partial("spend", 0) + partial("huge", 0),
      stderr: run_on("run p.pipe", orders_pipe, nights[2]).stderr,
    }

    expect text_of("out/tables/first.jsonl") == "{nights[2][0]} {nights[2][1]} "
    expect text_of("out/tables/unit.jsonl")
      == `{"id":1,"price":2.5} {"id":3,"price":1.5} {"id":4,"price":3} `
    expect text_of("out/tables/unit.jsonl.partial")
      == `{"id":8,"price":3} {"id":9,"price":1.25} {"id":10,"price":0.5} `
    expect text_of("out/tables/spend.jsonl")
      == `{"customer":"c","spent":2008} {"customer":"a","spent":3} `
    expect text_of("out/tables/spend.jsonl.partial") == ""

    _ = run_night(0)
    expect names_in("out/tables") == ["first.jsonl", "huge.jsonl", "spend.jsonl", "unit.jsonl"]
  })
}

test "--into with --output writes one file, and may read another in the folder" with scenarios {
  with_tool(() => {
    _ = run_night(2)
    before = ["first.jsonl", "unit.jsonl.partial"].map(name => text_of("out/tables/{name}"))
    expect run_command("run p.pipe out/tables/first.jsonl --into out/tables --output spend")
      == CommandResult { stdout: complete("spend", 1) }
    expect text_of("out/tables/spend.jsonl") == `{"customer":"d","spent":10.25} `
    expect names_in("out/tables")
      == ["first.jsonl", "huge.jsonl.partial", "spend.jsonl", "unit.jsonl.partial"]
    expect ["first.jsonl", "unit.jsonl.partial"].map(name => text_of("out/tables/{name}")) == before
  })
}

test "--into doesn't read a source that no output needs" with scenarios {
  with_tool(() => {
    scenarios.write_file("p.pipe", "source s output a = s | limit 0")
    silent = scenarios.start_command("run p.pipe --into out")
    expect silent.wait_for_exit(1s) == 0
    expect silent.stdout() == complete("a", 0) and silent.stderr() == ""
  })
}

test "a file keeps the permissions of the one that it replaces" with scenarios {
  mode = each(0o600, 0o664, 0o444)
  with_tool(() => {
    for name in ["ratio", "s"] { scenarios.write_file("out/{name}.jsonl", "old\n") }
    scenarios.main_host().run_function(() => {
      file_details.chmod("out/ratio.jsonl", mode)
      file_details.chmod("out/s.jsonl", mode)
    })

    expect run_command("run ratio.pipe --into out", input: `{"n":0}`).stdout
      == partial("ratio", 0) + complete("s", 1)
    expect text_of("out/s.jsonl") == `{"n":0} `
    scenarios.main_host().run_function(() => {
      expect file_details.metadata("out/s.jsonl", follow: false)?.mode == mode
      expect file_details.metadata("out/ratio.jsonl.partial", follow: false)?.mode == mode
    })
  })
}

test "whatever fails, each file is the old one or the complete new one" with scenarios {
  with_tool(() => {
    scenarios.write_file(
      "p.pipe",
      "source s output s output cut = s | map \{q: 2 / n} output a = s",
    )
    scenarios.write_file("in.jsonl", "\{\"n\":1}\n\{\"n\":0}\n")
    for name in ["s", "cut", "a"] {
      scenarios.write_file("out/{name}.jsonl", "old\n")
      scenarios.write_file("out/{name}.jsonl.partial", "stale\n")
    }

    done = simulate(() => run_command("run p.pipe in.jsonl --into out"))
    scenarios.power_loss()
    new = `{"n":1} {"n":0} `
    expect text_of("out/cut.jsonl") == "old "

    // A line of the summary is only printed once it will stay true. Standard output can fail
    // partway through those, and a failed read cuts every output short.
    for name in ["s", "a"] {
      text = text_of("out/{name}.jsonl")
      if not done.stdout.contains("\"output\":\"{name}\"") {
        expect done.exit_code != 0 and (text == "old " or text == new)
      } else if done.stdout.contains(complete(name, 2)) {
        expect text == new and text_of("out/{name}.jsonl.partial") is none
      } else {
        so_far = text_of("out/{name}.jsonl.partial") else panic("the partial file is missing")
        expect text == "old " and new.starts_with(so_far)
        expect done.exit_code == 2 and done.stdout.contains(partial(name, so_far.count(" ")))
      }
    }

    expect run_command("run p.pipe in.jsonl --into out").stdout
      == complete("s", 2) + partial("cut", 1) + complete("a", 2)
  })
}

test "a full disk ends the run, and replaces no file" with scenarios {
  with_tool(() => {
    scenarios.write_file("out/few.jsonl", "old\n")
    scenarios.main_host().edit_disk(disk => disk.max_file_size = 100)
    lines = List.filled(50, `{}`)
    expect run_on("run p.pipe --into out", "output few = s | limit 1 output s", lines)
      == refused("fuse: out/s.jsonl.partial: it's too large")
    scenarios.set_disk_fault(:full)
    expect run_command("run p.pipe --into out", input: "\{}\n")
      == refused("fuse: out/few.jsonl.partial: the disk is full")
    expect text_of("out/few.jsonl") == "old " and text_of("out/s.jsonl") is none
  })
}

test "a failed write ends the run before it waits for more input" with scenarios {
  ending = each("\n", "\n \r\n", "\n\{")
  with_tool(() => {
    scenarios.write_file("p.pipe", "source s output a = s | limit 2 output b = s | filter false")
    endless = scenarios.start_command("run p.pipe --into out")
    endless.type_text("\{}\n")
    scenarios.wait(1s)
    expect text_of("out/a.jsonl.partial") == "\{} "

    scenarios.main_host().edit_disk(disk => disk.max_file_size = 3)
    endless.type_text("\{}{ending}")
    expect endless.wait_for_exit(1s) == 2 and endless.stdout() == ""
    expect endless.stderr() == "fuse: out/a.jsonl.partial: it's too large\n"
    expect names_in("out") == ["a.jsonl.partial", "b.jsonl.partial"]
  })
}

test "a partial file that was removed or emptied meanwhile never gets its name" with scenarios {
  is_removed = each(false, true)
  with_tool(() => {
    slow = scenarios.start_command("run ratio.pipe --into out")
    slow.type_text("\{\"n\":1}\n")
    scenarios.wait(1s)
    path = "out/s.jsonl.partial"
    if is_removed { scenarios.remove_file(path) } else { scenarios.write_file(path, "") }
    slow.close_input()
    expect slow.wait_for_exit(1s) == 2 and slow.stdout() == ""
    expect slow.stderr().starts_with("fuse: {path}: ")
    expect text_of("out/s.jsonl") is none and text_of("out/ratio.jsonl") is none
  })
}

test "a run keeps others out of its folder until it ends or is killed" with scenarios {
  is_killed = each(false, true)
  so_far = each("", "\{\"n\":1}\n")
  with_tool(() => {
    // A real machine has this name for standard input, and a simulated one doesn't.
    scenarios.main_host().run_function(() => {
      io.make_folders("/dev")
      file_details.make_pipe("/dev/stdin", 0o600)
    })

    slow = scenarios.start_command("run ratio.pipe --into out")
    slow.type_text(so_far)
    scenarios.wait(1s)
    expect_refusal("run ratio.pipe --into out", "fuse: another run is still writing into out")
    expect_refusal("run first.pipe --into ./out", "fuse: another run is still writing into ./out")
    expect run_command("run first.pipe --into out/inner").stdout == complete("first", 0)

    if is_killed { slow.signal(:kill) } else { slow.close_input() }
    _ = slow.wait_for_exit(1s)
    expect scenarios.read_file("out/s.jsonl") == if is_killed { none } else { so_far }
    expect run_command("run ratio.pipe --into out", input: `{"n":2}`)
      == CommandResult { stdout: complete("ratio", 1) + complete("s", 1) }
    expect text_of("out/s.jsonl") == `{"n":2} `
  })
}

test "two runs at once never mix their records" with scenarios {
  with_tool(() => {
    scenarios.check_concurrent(
      "run ratio.pipe --into out",
      "run ratio.pipe --into out",
      busy: ["another run"],
      first_input: "\{\"n\":1}\n\{\"n\":2}\n",
      second_input: "\{\"n\":4}\n\{\"n\":0}\n\{\"n\":5}\n",
    )
  })
}
