# fuse

A compiler for record pipelines. You write readable chains of steps, each of which would build a
full list. It fuses them into a few loops, which keep a list between steps only for a sort or a
group. The outputs are held too: `run` keeps all of their records in memory until it ends.

    stet build -o tmp/fuse

    tmp/fuse compile examples/shop.pipe
    tmp/fuse compare examples/shop.pipe examples/orders.jsonl
    tmp/fuse run examples/shop.pipe examples/orders.jsonl --output best_customers

- `compile` prints the loop program, and says why each buffer remains and which steps are shared.
- `compare` runs the plain and fused versions on your records, and says whether each output is the
  same. For each step it counts the records that went **in**, and those **kept** in a list.
- `run` prints the fused program's outputs once it ends. Several outputs each get a `# name` line,
  and a single one is plain JSON Lines. It stops reading as soon as no output needs more.

So `run` needs memory for its outputs as well as its buffers, and "no buffer" from `compile` is only
about the lists between steps. A lone `filter` that passed 1,000,000 orders (148 MB) took 1.2 GB,
where a `group` of them took 13 MB. `compare` also holds the input, and every plain list.

Records are JSON Lines, from a file or standard input. The exit code is 1 if a step failed on a
record, 2 for a mistake in the command, the pipeline or the records, and 3 if the versions differ.

## An example

    source orders

    paid = orders | filter status == "paid"
    output first = paid | limit 2
    output spend = paid | group by customer {orders: count()}

becomes

    # Loop 1
    left2 = 2
    groups3 = Groups({"orders": count})
    for r0 in read("orders"):
        if r0.status == "paid":  # line 3
            if left2 > 0:
                left2 -= 1  # line 4
                emit("first", r0)
            groups3.add({"customer": r0.customer}, {"orders": r0})  # line 5

    # Loop 2
    for r3 in groups3:
        emit("spend", r3)

    3 steps became 2 loops, with 1 buffer.

    Buffer groups3, for line 5 (group by customer {orders: count()})
      Why:    Any later record could change a group.
      Holds:  Each distinct key and its totals, and not the records.
      When:   Loop 1 fills it, and loop 2 reads it.
      For:    spend

    Shared line 3 (filter status == "paid"), computed once for first, spend.

The loops are in the style of Python, but their expressions follow the rules below, and they leave
out what happens when a step fails.

## The language

A file starts with `source NAME`. `NAME = NAME | STEP | STEP ...` names a stream, and `output`
before that, or before a name alone, makes it an output. Line breaks are free, and `#` starts a
comment.

| Step | What it passes on |
|-|-|
| `filter total > 50` | The records whose condition is true |
| `map {id, total: price * quantity}` | A new record for each. `{**it, total: ...}` keeps the old fields |
| `flatten items as item` | A copy of the record for each item, and none for null. `flatten items` replaces the list with the item |
| `limit 10`, `skip 10` | The first ten records, or all but those |
| `running {so_far: sum(total)}` | Each record, with totals up to and including it |
| `sort by total desc, id` | The records in order. Ties keep their order |
| `group by customer, big: total > 50 {spent: sum(total)}` | A record for each key, in order of first appearance. Leave out the totals for distinct keys, or `by` for one record in all |

The totals are `count()`, `count(x)`, `sum(x)`, `avg(x)`, `min(x)`, `max(x)` and, in a group,
`collect(x)`. They leave out nulls.

In an expression, a name is a field of the current record, and `it` is the whole record. There are
numbers, `"text"`, `true`, `false`, `null`, `[lists]` and `{records}`; `a.b`, `it["odd name"]`,
`tags[0]` and `tags[-1]`; `+ - * / %`, `== != < <= > >=`, `and or not` and `a if test else b`; and
`len(x)`, `lower(text)`, `split(text, separator)`, `contains(list_or_text, x)`, `round(n, places)`
and `coalesce(a, b)`.

- Numbers are exact decimals. Only `/` and `avg` round, to 12 places.
- A missing field is null, which is passed along as in SQL, except that `==` and `!=` compare it
  like any value.
- Any other value of the wrong kind, or a division by zero, fails the step. That ends the outputs
  below it, which keep their records so far, and the other outputs carry on.

## What's proved and what's tested

Proved, for every parsed pipeline and list of records on which the run finishes
(src/guarantees.stet, and the claims of `machine.run` and `fuse.fuse`):
- Each output of the fused version has the same records as the plain one, in the same order, and
  the same failure if there is one.
- Adding steps and outputs, with whatever limits, never changes an output that was already there.
  `limit n` passes on exactly the first n records.
- The fused program never has the same step twice after the same chain of steps, and gives no step
  more records than the plain version does.

That every output has a place in the fused program is checked on every run.

Only tested:
- What each step other than `limit` does with its records. Both versions share that code, so it's
  tested by examples, and against a separate model in Python on 600 random pipelines.
- That the printed loops are the program that runs. For those pipelines, in which no step fails,
  they're run as Python, and have to give the same records and run each step as often.
- That limits stop work early, that only sorts and groups hold records, and the explanations.
- The loop in which `run` feeds the proved machine as it reads. `compare` uses the proved loop.
- Parsing, arithmetic, reading and printing records, and the exit codes.
