// What steps and expressions come to, from the pipeline's text to the printed records.
import server/scenarios { CommandResult, run_command }
import ./scenes { dated_orders, run_on, with_tool }

test "coalesce fails only on a fallback that it needs" with scenarios {
  lines = [
    `{"price":5,"total":0,"count":0}`,
    `{"price":0,"total":1,"count":0}`,
    `{"price":false,"total":"x","count":1}`,
    `{"total":5,"count":2}`,
    `{"price":null,"total":5,"count":0}`,
    `{"price":7}`,
  ]
  pipeline = `output a = s | map {p: coalesce(price, total / count)}`
  with_tool(() => {
    expect run_on("run p.pipe", pipeline, lines) == CommandResult {
      exit_code: 1,
      stdout: [`{"p":5}`, `{"p":0}`, `{"p":false}`, `{"p":2.5}`, ""].join("\n"),
      stderr: """
        fuse: a stopped after 4 records: total / count divides by zero
          in the record {lines[4]}

        """,
    }
  })
}

test "a total or a rounded number can pass 1,000 digits" with scenarios {
  nines = "9".repeat(1000)
  with_tool(() => {
    expect run_on("run p.pipe", `output a = s | group {t: sum(n)}`, [`{"n":9e999}`, `{"n":9e999}`])
      == CommandResult { stdout: "\{\"t\":18{"0".repeat(999)}}\n" }
    expect run_on("run p.pipe", `output a = s | map {r: round(n, 0)}`, ["\{\"n\":{nines}.5}"])
      == CommandResult { stdout: "\{\"r\":1{"0".repeat(1000)}}\n" }
  })
}

test "with no records there's one group in all, and none by a key" with scenarios {
  pipeline = """
    output all = s | group \{n: count(), t: sum(x), mean: avg(x), lo: min(x), xs: collect(x)}
    output each = s | group by k \{n: count()}
    """
  totals = `{"n":0,"t":0,"mean":null,"lo":null,"xs":[]}`
  with_tool(() => {
    expect run_on("run p.pipe", pipeline, ["", "  "])
      == CommandResult { stdout: "# all\n{totals}\n# each\n" }
  })
}

test "sort, min and max put values of different kinds in one order" with scenarios {
  pipeline = """
    output a = s | sort by v | group \{ids: collect(id), lo: min(v), hi: max(v)}
    """
  lines = [
    `{"id":1,"v":{"a":1}}`,
    `{"id":2,"v":"a"}`,
    `{"id":3,"v":10}`,
    `{"id":4,"v":[1]}`,
    `{"id":5}`,
    `{"id":6,"v":true}`,
    `{"id":7,"v":"B"}`,
    `{"id":8,"v":2}`,
    `{"id":9,"v":false}`,
    `{"id":10,"v":1e1}`,
  ]
  with_tool(() => {
    expect run_on("run p.pipe", pipeline, lines) == CommandResult {
      stdout: """
        \{"ids":[5,9,6,8,3,10,7,2,4,1],"lo":false,"hi":\{"a":1}}

        """,
    }
  })
}

test "an inner list is flattened under the name that it's given" with scenarios {
  pipeline =
    `output a = s | flatten order.items as item | flatten it.tags | map {items, item, tags}`
  line = `{"items":"gift","tags":["x"],"order":{"items":[1,2]}}`
  with_tool(() => {
    expect run_on("run p.pipe", pipeline, [line]) == CommandResult {
      stdout: `{"items":"gift","item":1,"tags":"x"}`
        + "\n"
        + `{"items":"gift","item":2,"tags":"x"}`
        + "\n",
    }
  })
}

test "a field can still be named True, or be sorted by though its name is odd" with scenarios {
  pipeline = """
    output named = s | sort by it["order date"] desc
      | map \{FALSE: id, a: it.True, b: it["True"]}
    output unknown = s | filter paid == NULL | map \{id}
    """
  with_tool(() => {
    expect run_on("run p.pipe", pipeline, dated_orders) == CommandResult {
      stdout: """
        # named
        \{"FALSE":1,"a":"x","b":"x"}
        \{"FALSE":3,"a":"y","b":"y"}
        \{"FALSE":2,"a":null,"b":null}
        # unknown
        \{"id":3}

        """,
    }
  })
}

test "a lookup goes by its own record's table, and fails only if it's reached" with scenarios {
  pipeline = """
    rows = s | flatten ids as id
    output own = rows | map \{id, n: by_id[id].n}
    output picked = s | flatten xs as x
      | filter contains([1, 2.50, "3", null, \{a: 1, b: 2}], x) | map \{x}
    output never = rows | filter id == "zz" | map \{r: \{a: 1, b: 1 / 0}[id]}
    output fails = rows | map \{id} | map \{r: \{a: 1, b: 1 / 0}[id]}
    """
  lines = [
    `{"ids":["a","B","b"],"by_id":{"b":{"n":2},"a":{"n":1}},`
      + `"xs":[1.0,"1",2.5,3,"3",null,true,{"b":2,"a":1}]}`,
    `{"ids":["a"],"by_id":{"a":{"n":7}}}`,
  ]
  with_tool(() => {
    expect run_on("run p.pipe", pipeline, lines) == CommandResult {
      exit_code: 1,
      stdout: """
        # own
        \{"id":"a","n":1}
        \{"id":"B","n":null}
        \{"id":"b","n":2}
        \{"id":"a","n":7}
        # picked
        \{"x":1}
        \{"x":2.5}
        \{"x":"3"}
        \{"x":null}
        \{"x":\{"b":2,"a":1}}
        # never
        # fails

        """,
      stderr: """
        fuse: fails stopped after 0 records: 1 / 0 divides by zero
          in the record \{"id":"a"}

        """,
    }
  })
}

test "a table of 500 codes is looked up for each of many records" with scenarios {
  table = List.filled_by(500, at => "c{at}: {at}").join(", ")
  pipeline = """
    output o = s | flatten ks as k | flatten times as t | map \{r: \{{table}}[k]}
      | group \{all: count(), found: count(r), total: sum(r)}
    """
  keys = List.filled_by(600, at => "\"c{at}\"").join(",")
  line = "\{\"ks\":[{keys}],\"times\":[0{",0".repeat(399)}]}"
  with_tool(() => {
    expect run_on("run p.pipe", pipeline, [line])
      == CommandResult { stdout: `{"all":240000,"found":200000,"total":49900000}` + "\n" }
  })
}

test "a step that fails quotes its table as it was written" with scenarios {
  pipeline = `output a = s | map {r: n / 3 if n < 3 else contains([3, 1 + 1], n) + 1}`
  with_tool(() => {
    done = run_on("run p.pipe", pipeline, [`{"n":2}`, `{"n":-1.50}`, `{"n":3}`, `{"n":1}`])
    expect done.exit_code == 1 and done.stdout == "\{\"r\":0.666666666667}\n\{\"r\":-0.5}\n"
    expect done.stderr.starts_with("fuse: a stopped after 2 records: contains([3, 1 + 1], n) + 1 ")
  })
}
