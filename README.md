# fuse

A compiler for record pipelines. You write readable chains of steps, each of which would build a
full list. It fuses them into a few loops, which keep a list between steps only for a sort or a
group.

    stet build -o tmp/fuse

    tmp/fuse compile examples/shop.pipe
    tmp/fuse compare examples/shop.pipe examples/orders.jsonl
    tmp/fuse run examples/shop.pipe examples/orders.jsonl --output best_customers
    tmp/fuse run examples/shop.pipe examples/orders.jsonl --first 3
    tmp/fuse run examples/shop.pipe examples/orders.jsonl --into tmp/tables

- `compile` prints the loop program, and says why each buffer remains and which steps are shared.
- `compare` runs the plain and fused versions on your records, and says whether each output is the
  same. For each step it counts the records that went **in**, and those **kept** in a list.
- `run` prints the fused program's outputs. It stops reading as soon as no output needs more.

With one output, or with `--output`, `run` prints plain JSON Lines as it makes them, and holds
records only for a sort or a group. Those that are ready appear before it waits for more input, and
it ends if its reader goes away, so it works on an endless source and with `| head`.

Several outputs each get a `# name` line, and **are held in memory until the run ends**, which takes
about ten times their size as JSON. `--into` writes them to files instead, and doesn't hold them.
`compare` also holds the input, and every plain list.

A run that gives `--output`, `--into` or `--first` more than once is refused.

Records are JSON Lines, from a file or standard input. The exit code is 1 if a step failed on a
record, 2 for a mistake in the command, the pipeline or the records, or if reading or writing
failed, and 3 if the versions differ.

In `run`, a bad line ends the source there, if it's reached. An output that needed no more records
is complete. The others keep the records that came before, and are named on standard error, and the
exit code is 2 even if a step failed too. `compare` refuses any bad line, with no report.

## A quick look

`run --first N` gives just the first N records of each output, or all of them if it has fewer, as if
each ended in `limit N`. They're exactly the start of the real output, since a sort or a group still
takes in all that reaches it. No more than N of an output are held for printing, and reading stops
once no output needs more, so it works on an endless source. A failed step or a bad line counts
against an output only if it comes before that output has its N records.

N is a whole number, 0 or more. The option goes with `--output` and `--into`, but **only a whole
output replaces its file**. With `--into`, one that gets to N records may have more, so it's left in
`NAME.jsonl.partial`, with `"complete":false` in the summary. That's no failure, and doesn't change
the exit code. An output with fewer is written as usual, and so is one whose own steps allow no more
than N, as when it ends in `limit N`, or in `limit 20 | skip 17` for an N of 3.

## A file for each output

`run --into FOLDER` reads the source once, and writes each output to `NAME.jsonl` there, with the
bytes that `--output NAME` would print. It makes FOLDER if that's missing, and leaves other files
alone. With `--output` too, it writes just that one. It holds records only for a sort or a group,
apart from a write buffer of about 1 MB that all the outputs share.

Each output starts as `NAME.jsonl.partial`, and at the end each complete one replaces its
`NAME.jsonl`. One that was cut short stays partial, and its old file stays as it was. So even after
a kill, `NAME.jsonl` is the old file or the whole new one. Standard error and the exit code are as
above, and standard output gets a line for each output once the files have their names:

    {"output":"first","file":"first.jsonl","records":2,"complete":true}
    {"output":"spend","file":"spend.jsonl.partial","records":0,"complete":false}

If a write fails, the run ends with 2, names the file, and prints no summary. These exit with 2 as
well, and change no file:
- Anything that `run` refuses without `--into`.
- FOLDER isn't a folder or can't be made, or a folder stands where one of the files would go.
- RECORDS or PIPELINE is a file that the run would replace, partial or not, by whatever path.
- Two outputs to be written have names that differ only in case.
- Another run is still writing into FOLDER. One that was killed doesn't count.

## An example

    source orders

    paid = orders | filter status == "paid"
    output first = paid | limit 2
    output spend = paid | group by customer {orders: count()}

becomes

    # Loop 1
    left2 = 2
    groups3 = Groups({"orders": count})
    for r0 in read("orders"):
        if r0.status == "paid":  # line 3
            if left2 > 0:
                left2 -= 1  # line 4
                emit("first", r0)
            groups3.add({"customer": r0.customer}, {"orders": r0})  # line 5

    # Loop 2
    for r3 in groups3:
        emit("spend", r3)

    3 steps became 2 loops, with 1 buffer.

    Buffer groups3, for line 5 (group by customer {orders: count()})
      Why:    Any later record could change a group.
      Holds:  Each distinct key and its totals, and not the records.
      When:   Loop 1 fills it, and loop 2 reads it.
      For:    spend

    Shared line 3 (filter status == "paid"), computed once for first, spend.

The loops are in the style of Python, but their expressions follow the rules below, and they leave
out what happens when a step fails.

## The language

A file starts with `source NAME`. `NAME = NAME | STEP | STEP ...` names a stream, and `output`
before that, or before a name alone, makes it an output. Line breaks are free, except that
`output NAME =` on one line is always a new output. `#` starts a comment.

| Step | What it passes on |
|-|-|
| `filter total > 50` | The records whose condition is true |
| `map {id, total: price * quantity}` | A new record for each. `{**it, total: ...}` keeps the old fields |
| `flatten items as item` | A copy of the record for each item, and none for null. `flatten items` replaces the list with the item. Anything but a field of the record itself, such as `order.items`, needs `as` |
| `limit 10`, `skip 10` | The first ten records, or all but those |
| `running {so_far: sum(total)}` | Each record, with totals up to and including it |
| `sort by total desc, id` | The records in order. Ties keep their order |
| `group by customer, big: total > 50 {spent: sum(total)}` | A record for each key, in order of first appearance. Leave out the totals for distinct keys, or `by` for one record in all |

The totals are `count()`, `count(x)`, `sum(x)`, `avg(x)`, `min(x)`, `max(x)` and, in a group,
`collect(x)`. They leave out nulls.

In an expression, a name is a field of the current record, and `it` is the whole record. There are
numbers, `"text"`, `true`, `false`, `null`, `[lists]` and `{records}`; `a.b`, `it["odd name"]`,
`tags[0]` and `tags[-1]`; `+ - * / %`, `== != < <= > >=`, `and or not` and `a if test else b`; and
`len(x)`, `lower(text)`, `split(text, separator)`, `contains(list_or_text, x)`, `round(n, places)`
and `coalesce(a, b)`.

- Numbers are exact decimals. Only `/` and `avg` round, to 12 places.
- Half of a surrogate pair, such as `"\ud800"`, is read as U+FFFD with no warning, so two texts that
  differ only there are `==`.
- A missing field is null, which is passed along as in SQL, except that `==` and `!=` compare it
  like any value.
- `coalesce(a, b)` works out `b` only if `a` is null. False, 0 and `""` aren't null.
- Any other value of the wrong kind, or a division by zero, fails the step. That ends the outputs
  below it, which keep their records so far, and the other outputs carry on.

There's no join, but a large table is quick to look in: `{c0: 0, c1: 1}[k]`,
`contains(["c0", "c2"], k)`, or `by_id[id]` for an object in the input. A table in the pipeline is
built just once, unless one of its entries reads the record. `contains` on a list that comes from
the record still goes through its items one by one.

Every command refuses these two slips, with their line and column, and exit code 2:
- A bare name in an expression that spells `true` or `false` with any capital letter, as in
  `paid == True`. `it.True`, `it["True"]` and `{True: 1}` name a field, and so does any other bare
  name, even `NULL`.
- A sort key that reads nothing from the record, as in `sort by "order date"` or `sort by 1`. A
  field is written as `name` or `it["odd name"]`.

## What's proved and what's tested

The proofs cover any pipeline and any records, even if a bad line ends them, provided that the run
finishes and has enough memory for its work and to compare any two values. They say nothing of speed
or of how much is held. Every rule below leaves out these parts, which are only tested:
- Reading the command line, the pipeline and the records.
- Working out an expression, and whether that fails.
- Writing the results: each record's JSON, the printing of several outputs, the bytes in the files
  of `--into`, and the loops that `compile` prints.

**Fusing is proved to change nothing** (src/guarantees.stet, and the claims of `machine.run`,
`fuse.fuse`, `main.run`, src/reading_loop.stet and src/printer.stet):
- Each output of the fused version has the same records as the plain one, in the same order, and
  the same failure if there is one.
- That holds for `run` too. When it stops reading early, the rest of the input couldn't have changed
  any output.
- An output depends only on its own chain of steps, so a limit or a failure in another branch never
  changes it. Nor does picking it with `--output`.
- A step that several outputs share runs at most once for each record that reaches it. Chains share
  their steps as far as they're written alike, and the count of each step's runs is exact.
- With one output, `run` prints each of its records once, in order.
- `run` chooses exit code 2 if a bad line cut an output short, 1 if only failed steps did, and 0 if
  none was cut short. That leaves out a run that can't start reading, or whose write fails.

**`--first N` is proved to give the start of each output** (src/guarantees.stet and `main.execute`):
- Each output has the first N records of the real one, in order, or all of them if there are fewer.
  It has the real one's failure if that came before N records, and otherwise none.
- If `--into` counts an output as complete, it's all of the real one, and that had no failure.

**`--into` is proved to rename only complete outputs** (`main.run_into` and src/output_files.stet):
- The code that writes the files is given each output's right records, in order. A run that prints
  its summary chooses its exit code as above.
- A partial file becomes `NAME.jsonl` only if its output wasn't cut short or stopped by `--first`,
  and only once every file has been saved to the disk. The summary comes after that. It's only
  tested that nothing else changes an old file, and that a kill leaves it whole.
- No partial file is started until the folder is locked. None is started if the run is refused
  because of another run, an input that it would replace, or names that differ only in case.
  Noticing those three is only tested.

**Each step is proved to follow its rule.** Both versions use the same code for a step, so they
could agree and both be wrong. So src/rules.stet states each rule separately, and `plain.run` claims
them:
- `filter`, `map`, `flatten`, `limit` and `skip` pass on just what the table above says.
- `sort` loses and repeats no record. Its records are in order, and ties keep theirs.
- `group` puts each record in exactly one group, and two keys share a group just when they're `==`.
  Groups come in order of first appearance, each with its key and the totals of just its records.
- In `running` and `group`, counts and sums are exact, `min` and `max` are the least and greatest
  values, and `collect` has them all in order. `avg` divides the exact sum by the count, but the
  division is only tested.
- A step fails on the first record that it can't work on, and on no other. It keeps the records
  before that, except that a sort or a group passes on none.
- `sort`, `group`, `min`, `max` and `==` use one consistent order of values, in which numbers
  compare exactly. Where the values are records, as in `group by address`, it's only tested that
  they're compared by all their fields, in order of name.

**Searching a table is proved to give the same answer at any size** (`Record.get` and
src/sorted_values.stet):
- A record gives the field of the name that's asked for, or null if it has none, with an index or
  without.
- The sorted copy of a list has the same items, and searching it finds a value just when an item is
  `==` to it. It's only tested that an expression is given the right table, and that building one
  just once changes no answer or failure.

**Only tested:**
- What expressions come to, including `<` and `>`, and the order of the fields after `running` or
  `group`. test/against_model.py runs 1,500 random pipelines against a separate model in Python,
  with every operator, function and total, on nulls, fractions, text, lists, records and values of
  the wrong kind. It checks each output, each failure's record, and the exit code. It runs 1,500
  more on input that has a bad line.
- That the printed loops are the program that runs. test/printed_loops.py runs them for those
  pipelines and 600 more, and they have to give the same records, read as many, and run each step
  as often. They don't show what follows a failure, so if there's one, each output's loops are
  printed and run alone, up to it.
- That with one output or `--into`, `run` holds records only in sorts and groups. test/memory.py
  measures its peak memory on 400,000 records, as it prints or writes from the source, a flatten, a
  sort and a group, and with 500 outputs. It also checks that the records which hold one large value
  share it.
- That each file of `--into` has its own output's bytes, and what the summary says.
  test/against_model.py checks those, and that other files are left alone, for all its pipelines.
  src/refusals.tests tries the refusals, and src/into.tests a kill, a power cut, a failing disk or a second run at the
  file operations of a small run. test/into.sh tries endless sources and a kill on a real disk.
- That `--first` stops the reading (test/run.sh), holds no more records (test/memory.py), refuses
  a bad N, and still replaces the file of an output whose own steps allow no more than N
  (src/pipeline.tests). test/against_model.py runs all its pipelines with it too, alone and with
  each other option.
- That ready records appear before `run` waits for input, and that it ends when its reader goes or
  the disk is full. test/streaming.py gives 300 random pipelines their input a line at a time.
- That a very long text or a very wide record takes seconds, in test/large.sh.
- That a lookup takes about as long in a table of 50,000 as in one of 10, in test/lookups.py.
- That the two slips, a repeated option and a folder as input are refused.
- That limits stop work early, the explanations, and `compare`'s report and exit code.
- Parsing, reading and printing records, which lines are bad, the wording of failures, and the exit
  code for a command that's refused.

The scripts need python3.
