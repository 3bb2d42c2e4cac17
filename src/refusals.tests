// What's refused before any work is done: a pipeline, an option, an input or a folder.
import file_details
import io
import server/scenarios { CommandResult, run_command }
import ./scenes {
  complete, dated_orders, expect_refusal, orders, refused, run_on, text_of, with_tool,
}

test "input that can't be used is refused, with its place" with scenarios {
  with_tool(() => {
    scenarios.write_file("bad.pipe", "source s\noutput a = t\n")
    expect run_command("run bad.pipe") == refused("bad.pipe:2:12: \"t\" isn't defined above")
    expect run_command("run x.pipe") == refused("fuse: x.pipe: no such file or folder")
    expect run_command("run shop.pipe x") == refused("fuse: x: no such file or folder")
    expect run_command("compare shop.pipe", input: "\{}\n\n[]\n")
      == refused("standard input:3: expected one JSON object on each line")
  })
}

test "every command refuses a flatten that would overwrite another field" with scenarios {
  command = each("run", "compare", "compile")
  pipeline = "output a = s | flatten order.items | limit 5"
  with_tool(() => {
    expect run_on("{command} p.pipe", pipeline, [`{"items":"gift","order":{"items":[1,2]}}`])
      == refused("p.pipe:2:36: expected \"as\" and a name for each item")
  })
}

test "every command refuses True for true" with scenarios {
  command = each("run", "run --into out", "compare", "compile")
  with_tool(() => {
    expect run_on("{command} p.pipe", "output paid = s | filter paid == True", dated_orders)
      == refused(`p.pipe:2:34: write true in lower case, or it.True for a field of that name`)
  })
}

test "every command refuses a sort key that reads nothing from the record" with scenarios {
  command = each("run", "run --into out", "compare", "compile")
  key = each(`"order date"`, "1")
  pipeline = "output latest = s | sort by paid, {key} desc | limit 2"
  with_tool(() => {
    expect run_on("{command} p.pipe", pipeline, dated_orders) == refused(
      "p.pipe:2:35: this sort key reads nothing from the record: "
        + `a field is written as name or it["odd name"]`
    )
  })
}

test "no option can be given twice, in any spelling, even with the same value" with scenarios {
  options: List<(Str, List<Str>)> = [
    ("--output", ["-o s", "-oratio", "--output ratio", "--output=s"]),
    ("--into", ["--into out", "--into=new"]),
    ("--first", ["--first 1", "--first=0"]),
  ]
  (name, spellings) = each(options)
  into = each("", " --into out")
  with_tool(() => {
    scenarios.write_file("out/s.jsonl", "old\n")
    for first in spellings {
      for second in spellings {
        expect_refusal(
          "run {first} ratio.pipe {second}{into}",
          "fuse: {name} was given twice (see --help)",
        )
      }
    }
  })
}

test "--first takes just the counts that limit does" with scenarios {
  (good, bad) = (
    ["0", "007", "72057594037927936"],
    [
      "2.5", "-1", "-0", "+1", "1e3", "1_0", "0x1", "x", "", "72057594037927937",
      "99999999999999999999",
    ],
  )
  with_tool(() => {
    for count in good {
      done = run_on("run p.pipe --first {count}", "output s", [`{}`, `{}`])
      expect done.exit_code == 0
      expect done == run_on("run p.pipe", "output a = s | limit {count}", [`{}`, `{}`])
    }

    for count in bad {
      expect run_on("run p.pipe", "output a = s | limit {count}", []).exit_code == 2
      expect_refusal(
        "run ratio.pipe --into out --first={count}",
        "fuse: --first has to be a whole number of records, from 0 to 2^56 (see --help)",
      )
    }
  })
}

test "only run takes --first" with scenarios {
  command = each("compile", "compare")
  with_tool(
    () => expect_refusal(
      "{command} ratio.pipe --first 1",
      "fuse: unknown option --first (see --help)",
    )
  )
}

test "whether RECORDS is refused doesn't depend on how much of it is needed" with scenarios {
  (path, reason) = each(
    ("data", "it's a folder"),
    ("data/", "it's a folder"),
    (".", "it's a folder"),
    ("link", "it's a folder"),
    ("absent", "no such file or folder"),
  )
  pipelines = [
    "a = s",
    "a = s  output b = s | limit 1",
    "a = s | limit 0",
    "a = s | sort by n | limit 0  output s",
  ]
  with_tool(() => {
    scenarios.write_file("data/in.jsonl", "\{}\n")
    scenarios.write_file("out/a.jsonl", "old\n")
    scenarios.main_host().run_function(() => file_details.make_symlink("data", "link"))
    for outputs in pipelines {
      scenarios.write_file("p.pipe", "source s output {outputs}")
      expect_refusal("compare p.pipe {path}", "fuse: {path}: {reason}")
      for options in ["", " --first 0", " --first 1", " -o a"] {
        for into in ["", " --into out", " --into new"] {
          expect_refusal("run p.pipe {path}{options}{into}", "fuse: {path}: {reason}")
        }
      }
    }
  })
}

test "what run refuses makes no folder and changes no file" with scenarios {
  folder = each("out", "new/out")
  with_tool(() => {
    scenarios.write_file("out/ratio.jsonl.partial", "stale\n")
    scenarios.write_file("bad.pipe", "source s\noutput a = t\n")
    expect_refusal("run bad.pipe --into {folder}", "bad.pipe:2:12: \"t\" isn't defined above")
    expect_refusal("run ratio.pipe x --into {folder}", "fuse: x: no such file or folder")
    expect_refusal("run ratio.pipe out --into {folder}", "fuse: out: it's a folder")
    expect_refusal(
      "run ratio.pipe -o x --into {folder}",
      "fuse: there's no output \"x\", only ratio, s",
    )
  })
}

test "a file where the folder goes, or a folder where a file goes, is refused" with scenarios {
  name = each("s.jsonl", "s.jsonl.partial")
  with_tool(() => {
    expect_refusal("run ratio.pipe --into shop.pipe", "fuse: shop.pipe: it isn't a folder")
    expect_refusal("run ratio.pipe --into shop.pipe/a", "fuse: shop.pipe/a: it isn't a folder")
    scenarios.write_file("out/ratio.jsonl.partial", "stale\n")
    scenarios.write_file("out/{name}/x", "")
    scenarios.remove_file("out/{name}/x")
    expect_refusal("run ratio.pipe --into out", "fuse: out/{name}: it's a folder")
    expect run_command("run ratio.pipe --into out -o ratio").stdout == complete("ratio", 0)
  })
}

test "a run can't replace its own records or pipeline, by any path" with scenarios {
  name = each("first.jsonl", "first.jsonl.partial")
  with_tool(() => {
    scenarios.write_file("out/{name}", "source s output other = s output first = s")
    scenarios.main_host().run_function(() => {
      file_details.make_symlink_below(io.Folder.open_to_edit("."), at: "soft", to: "out/{name}")
      file_details.make_hard_link("out/{name}", "hard")
    })

    for path in ["out/{name}", "out/../out/{name}", "soft", "hard"] {
      message = "fuse: {path} is an input, and this run would replace it as out/{name}"
      expect_refusal("run first.pipe {path} --into out", message)
      expect_refusal("run {path} --into out", message)
    }
  })
}

test "a link at an output's name is replaced, unless it leads to an input" with scenarios {
  name = each("first.jsonl", "first.jsonl.partial")
  with_tool(() => {
    scenarios.write_file("out/other", "kept")
    scenarios.main_host().run_function(() => {
      file_details.make_symlink("../orders.jsonl", "out/{name}")
      file_details.make_symlink("../first.pipe", "out/link.pipe")
    })

    for path in ["orders.jsonl", "out/{name}"] {
      message = "fuse: {path} is an input, and this run would replace it as out/{name}"
      expect_refusal("run first.pipe {path} --into out", message)
    }

    expect run_command("run out/link.pipe --into out", input: "\{}").stdout == complete("first", 1)
    expect text_of("out/first.jsonl") == "\{} " and text_of("out/other") == "kept"
    expect scenarios.read_file_bytes("orders.jsonl") == orders
  })
}

test "names that differ only in case are refused, if both would be written" with scenarios {
  with_tool(() => {
    scenarios.write_file("p.pipe", "source s output Paid = s output s output pAID = s")
    expect_refusal(
      "run p.pipe --into out",
      "fuse: the outputs Paid and pAID differ only in case, so on some disks they'd be one file",
    )

    expect run_command("run p.pipe --into out -o pAID").stdout == complete("pAID", 0)
    expect run_command("run p.pipe").stdout == "# Paid\n# s\n# pAID\n"

    scenarios.write_file("p.pipe", "source s output Paid = s | limit 1 output paid = s")
    expect_refusal(
      "run p.pipe --into out",
      "fuse: the outputs Paid and paid differ only in case, so on some disks they'd be one file",
    )
  })
}
