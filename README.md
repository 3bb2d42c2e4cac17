# fuse

fuse compiles and runs pipelines that filter, reshape, sort and total JSON records. You write
readable chains of steps, each of which would build a full list. It fuses them into a few loops,
which give the same records and keep a list between steps only for a sort or a group.

## An example

The pipeline in examples/paid.pipe gives the first two paid orders, and counts each customer's paid
orders:

    source orders

    paid = orders | filter status == "paid" | map {id, customer}
    output first = paid | limit 2
    output per_customer = paid | group by customer {orders: count()}

Its records are in examples/orders.jsonl, with one JSON object on each line:

    {"id":1,"customer":"Ada","status":"paid","items":[{"price":19.99,"quantity":3},{"price":4.5,"quantity":1}]}
    {"id":2,"customer":"Bo","status":"refunded","items":[{"price":250,"quantity":1}]}
    {"id":3,"customer":"Cy","status":"paid","items":[{"price":120,"quantity":1}]}
    {"id":4,"customer":"Bo","status":"paid","items":[{"price":0.1,"quantity":3},{"price":80,"quantity":1}]}
    {"id":5,"customer":"Ada","status":"open","items":[]}
    {"id":6,"customer":"Ada","status":"paid","items":[{"price":35,"quantity":2}]}

Build the tool from the top of this project:

    $ stet build -o tmp/fuse

`run` prints the records of each output:

    $ tmp/fuse run examples/paid.pipe examples/orders.jsonl
    # first
    {"id":1,"customer":"Ada"}
    {"id":3,"customer":"Cy"}
    # per_customer
    {"customer":"Ada","orders":2}
    {"customer":"Cy","orders":1}
    {"customer":"Bo","orders":1}

`compile` prints the loops, and says why each buffer remains and which steps are shared:

    $ tmp/fuse compile examples/paid.pipe
    # Loop 1
    left3 = 2
    groups4 = Groups({"orders": count})
    for r0 in read("orders"):
        if r0.status == "paid":  # line 3
            r2 = {"id": r0.id, "customer": r0.customer}  # line 3
            if left3 > 0:
                left3 -= 1  # line 4
                emit("first", r2)
            groups4.add({"customer": r2.customer}, {"orders": r2})  # line 5

    # Loop 2
    for r4 in groups4:
        emit("per_customer", r4)

    4 steps became 2 loops, with 1 buffer.

    Buffer groups4, for line 5 (group by customer {orders: count()})
      Why:    Any later record could change a group.
      Holds:  Each distinct key and its totals, and not the records.
      When:   Loop 1 fills it, and loop 2 reads it.
      For:    per_customer

    Shared line 3 (map {id, customer}), computed once for first, per_customer.

The loops are for reading. They're in the style of Python, but their expressions follow the rules
below, and they leave out what happens when a step fails.

`compare` runs both the plain version, which builds a list after every step, and the fused one. It
says whether each output is the same. For each step it counts the records that went **in**, and
those **kept** in a list:

    $ tmp/fuse compare examples/paid.pipe examples/orders.jsonl
    Line  Step                                 Plain in  Fused in  Plain kept  Fused kept
       3  filter status == "paid"                     6         6           4           0
       3  map {id, customer}                          4         4           4           0
       4  limit 2                                     4         2           2           2
       5  group by customer {orders: count()}         4         4           3           6
          total                                      18        16          13           8

    Output        Plain  Fused  Result
    first             2      2  same
    per_customer      3      3  same

    The fused version read 6 of 6 records.
    Both versions give the same records in the same order.

## The language

A file starts with `source NAME`. `NAME = NAME | STEP | STEP ...` names a stream, and `output`
before that, or before a name alone, makes it an output. Line breaks are free, except that
`output NAME =` on one line is always a new output. `#` starts a comment.

| Step | What it passes on |
|-|-|
| `filter total > 50` | The records whose condition is true |
| `map {id, total: price * quantity}` | A new record for each. `{**it, total: ...}` keeps the old fields |
| `flatten items as item` | A copy of the record for each item, and none for null. `flatten items` replaces the list with the item. Anything but a field of the record itself, such as `order.items`, needs `as` |
| `limit 10`, `skip 10` | The first ten records, or all but those |
| `running {so_far: sum(total)}` | Each record, with totals up to and including it |
| `sort by total desc, id` | The records in order. Ties keep their order |
| `group by customer, big: total > 50 {spent: sum(total)}` | A record for each key, in order of first appearance. Leave out the totals for distinct keys, or `by` for one record in all |

The totals are `count()`, `count(x)`, `sum(x)`, `avg(x)`, `min(x)`, `max(x)` and, in a group,
`collect(x)`. They leave out nulls.

In an expression, a name is a field of the current record, and `it` is the whole record. There are
numbers, `"text"`, `true`, `false`, `null`, `[lists]` and `{records}`; `a.b`, `it["odd name"]`,
`tags[0]` and `tags[-1]`; `+ - * / %`, `== != < <= > >=`, `and or not` and `a if test else b`; and
`len(x)`, `lower(text)`, `split(text, separator)`, `contains(list_or_text, x)`, `round(n, places)`
and `coalesce(a, b)`.

- Numbers are exact decimals. Only `/` and `avg` round, to 12 places.
- Half of a surrogate pair, such as `"\ud800"`, is read as U+FFFD with no warning, so two texts that
  differ only there are `==`.
- A missing field is null, which is passed along as in SQL, except that `==` and `!=` compare it
  like any value.
- `coalesce(a, b)` works out `b` only if `a` is null. False, 0 and `""` aren't null.
- Any other value of the wrong kind, or a division by zero, fails the step. That ends the outputs
  below it, which keep their records so far, and the other outputs carry on.

There's no join, but a large table is quick to look in: `{c0: 0, c1: 1}[k]`,
`contains(["c0", "c2"], k)`, or `by_id[id]` for an object in the input. A table in the pipeline is
built just once, unless one of its entries reads the record. `contains` on a list that comes from
the record still goes through its items one by one.

Every command refuses these two slips, with their line and column, and exit code 2:
- A bare name in an expression that spells `true` or `false` with any capital letter, as in
  `paid == True`. `it.True`, `it["True"]` and `{True: 1}` name a field, and so does any other bare
  name, even `NULL`.
- A sort key that reads nothing from the record, as in `sort by "order date"` or `sort by 1`. A
  field is written as `name` or `it["odd name"]`.

## Running a pipeline

`run` and `compare` read JSON Lines from the file that you name, or else from standard input. `run`
stops reading as soon as no output needs more. It has three options, and refuses any that's given
more than once:
- `--output NAME` works out only that output.
- `--into FOLDER` writes each output to a file of its own.
- `--first N` gives only the start of each output.

With one output, or with `--output`, `run` prints plain JSON Lines as it makes them, and holds
records only for a sort or a group. Those that are ready appear before it waits for more input, and
it ends if its reader goes away, so it works on an endless source and with `| head`. Several outputs
each get a `# name` line, and **are held in memory until the run ends**, unless you use `--into`.

The exit code is 1 if a step failed on a record. It's 2 for a mistake in the command, the pipeline
or the records, or if reading or writing failed, and 3 if `compare` finds that the versions differ.

In `run`, a bad line ends the source there, if it's reached. An output that needed no more records
is complete. The others keep the records that came before, and are named on standard error, and the
exit code is 2 even if a step failed too. `compare` refuses any bad line, with no report.

### A file for each output

`run --into FOLDER` reads the source once, and writes each output to `NAME.jsonl` there, with the
bytes that `--output NAME` would print. It makes FOLDER if that's missing, and leaves other files
alone. With `--output` too, it writes just that one. It holds records only for a sort or a group,
apart from a write buffer of about 1 MB that all the outputs share.

Each output starts as `NAME.jsonl.partial`, and at the end each complete one replaces its
`NAME.jsonl`. One that was cut short stays partial, and its old file stays as it was. So even after
a kill, `NAME.jsonl` is the old file or the complete new one. Standard error and the exit code are
as above, and standard output gets a line for each output once the files have their names:

    {"output":"first","file":"first.jsonl","records":2,"complete":true}
    {"output":"spend","file":"spend.jsonl.partial","records":0,"complete":false}

If a write fails, the run ends with 2, names the file, and prints no summary. These exit with 2 as
well, and change no file:
- Anything that `run` refuses without `--into`.
- FOLDER isn't a folder or can't be made, or a folder stands where one of the files would go.
- RECORDS or PIPELINE is a file that the run would replace, partial or not, by whatever path.
- Two outputs to be written have names that differ only in case.
- Another run is still writing into FOLDER. One that was killed doesn't count.

### A quick look

`run --first N` gives just the first N records of each output, or all of them if it has fewer, as if
each ended in `limit N`. They're exactly the start of the real output, since a sort or a group still
takes in all that reaches it. No more than N of an output are held for printing, and reading stops
once no output needs more, so it works on an endless source. A failed step or a bad line counts
against an output only if it comes before that output has its N records.

N is a whole number, 0 or more. The option goes with `--output` and `--into`, but **only a complete
output replaces its file**. With `--into`, one that gets to N records may have more, so it's left in
`NAME.jsonl.partial`, with `"complete":false` in the summary. That's no failure, and doesn't change
the exit code. An output with fewer is written as usual, and so is one whose own steps allow no more
than N, as when it ends in `limit N`, or in `limit 20 | skip 17` for an N of 3.

## Limits

- Held outputs take far more memory than their JSON does. Orders take about ten times their size,
  but 41 MB of lists of digits took 1,684 MB. `compare` also holds the input, and every plain list.
- A sort holds every record that reaches it, even before a `limit` or with `--first`.
- `--first` with `--into` replaces the files of the short outputs and keeps the others' old ones, so
  a folder can mix two runs.
- `--into` can replace a file that's on standard input, as in `--into d < d/a.jsonl`.
- `--into` can't tell that a pipe's writer failed between lines, and counts the outputs as complete.
- If `NAME.jsonl` is a link to a private file, it's replaced by a file with the usual permissions.
- If only the summary of `--into` can't be written, the exit code is 2, but the files are new.
- `-- word` isn't a comment and `order-id` isn't a name, since both are read as subtraction. Write
  `# word` and `it["order-id"]`.
- `flatten it["odd name"]` needs `as` and a plain name for the items.
- A failed step prints its whole record on standard error, however large it is.

## What's proved

The proofs cover any pipeline and any records, even if a bad line ends them, provided that the run
finishes and has enough memory for its work and to compare any two values. They say nothing of speed
or of how much is held. They leave out reading the input, working out expressions and writing the
results, and the next section lists those with everything else that's only tested.

**Fusing is proved to change nothing** (src/guarantees.stet, and the claims of `machine.run`,
`fuse.fuse`, `main.run`, src/reading_loop.stet and src/printer.stet):
- Each output of the fused version has the same records as the plain one, in the same order, and
  the same failure if there is one.
- That holds for `run` too. When it stops reading early, the rest of the input couldn't have changed
  any output.
- An output depends only on its own chain of steps, so a limit or a failure in another branch never
  changes it. Nor does picking it with `--output`.
- A step that several outputs share runs at most once for each record that reaches it. Chains share
  their steps as far as they're written alike, and the count of each step's runs is exact.
- With one output, `run` prints each of its records once, in order.
- `run` chooses exit code 2 if a bad line cut an output short, 1 if only failed steps did, and 0 if
  none was cut short. That leaves out a run that can't start reading, or whose write fails.

**`--first N` is proved to give the start of each output** (src/guarantees.stet and `main.execute`):
- Each output has the first N records of the real one, in order, or all of them if there are fewer.
  It has the real one's failure if that came before N records, and otherwise none.
- If `--into` counts an output as complete, it's all of the real one, and that had no failure.

**`--into` is proved to rename only complete outputs** (`main.run_into` and src/output_files.stet):
- The code that writes the files is given each output's right records, in order. A run that prints
  its summary chooses its exit code as above.
- A partial file is renamed to `NAME.jsonl` only if its output wasn't cut short or stopped by
  `--first`, and only once every file has been saved to the disk. The summary comes after that.
- No partial file is started until the folder is locked. None is started once the run has noticed
  another run, an input that it would replace, or names that differ only in case.

**Each step is proved to follow its rule.** Both versions use the same code for a step, so they
could agree and both be wrong. So src/rules.stet states each rule separately, and `plain.run` claims
them:
- `filter`, `map`, `flatten`, `limit` and `skip` pass on just what the table above says.
- `sort` loses and repeats no record. Its records are in order, and ties keep theirs.
- `group` puts each record in exactly one group, and two keys share a group just when they're `==`.
  Groups come in order of first appearance, each with its key and the totals of just its records.
- In `running` and `group`, counts and sums are exact, `min` and `max` are the least and greatest
  values, and `collect` has them all in order. `avg` starts from the exact sum and count.
- A step fails on the first record that it can't work on, and on no other. It keeps the records
  before that, except that a sort or a group passes on none.
- `sort`, `group`, `min`, `max` and `==` use one consistent order of values, in which numbers
  compare exactly.

**Searching a table is proved to give the same answer at any size** (`Record.get` and
src/sorted_values.stet):
- A record gives the field of the name that's asked for, or null if it has none, with an index or
  without.
- The sorted copy of a list has the same items, and searching it finds a value just when an item is
  `==` to it.

## What's only tested

**Every proof above leaves out these parts:**
- Reading the command line, the pipeline and the records, including which lines are bad.
- Working out an expression, and whether that fails.
- Writing the results: each record's JSON, the printing of several outputs, the bytes in the files
  of `--into`, and the loops that `compile` prints.

**These stand next to a proved rule, but are only tested:**
- Nothing but the proved renames changes an old `NAME.jsonl`, and a kill leaves it complete.
- `--into` notices another run, an input that it would replace, and names that differ only in case.
- The division in `avg` gives the right answer.
- Values that are records, as in `group by address`, are compared by all their fields, in order of
  name.
- An expression is given the right table, and building one just once changes no answer or failure
  (src/precompute.tests).

**The tests also check these, which no proof covers:**
- What expressions come to, including `<` and `>`, and the order of the fields after `running` or
  `group`. test/against_model.py runs 1,500 random pipelines against a separate model in Python,
  with every operator, function and total, on nulls, fractions, text, lists, records and values of
  the wrong kind. It checks each output, each failure's record, and the exit code. It runs 1,500
  more on input that has a bad line.
- That the printed loops are the program that runs. test/printed_loops.py runs them for those
  pipelines and 600 more, and they have to give the same records, read as many, and run each step
  as often. They don't show what follows a failure, so if there's one, each output's loops are
  printed and run alone, up to it.
- That with one output or `--into`, `run` holds records only in sorts and groups. test/memory.py
  measures its peak memory on 400,000 records, as it prints or writes from the source, a flatten, a
  sort and a group, and with 500 outputs. It also checks that the records which hold one large value
  share it.
- That each file of `--into` has its own output's bytes, and what the summary says.
  test/against_model.py checks those, and that other files are left alone, for all its pipelines.
  src/refusals.tests tries the refusals, and src/into.tests a kill, a power cut, a failing disk or a
  second run at the file operations of a small run. test/into.sh tries endless sources and a kill on
  a real disk.
- That `--first` stops the reading (test/run.sh), holds no more records (test/memory.py), refuses
  a bad N, and still replaces the file of an output whose own steps allow no more than N
  (src/pipeline.tests). test/against_model.py runs all its pipelines with it too, alone and with
  each other option.
- That ready records appear before `run` waits for input, and that it ends when its reader goes or
  the disk is full. test/streaming.py gives 300 random pipelines their input a line at a time.
- That a very long text or a very wide record takes seconds, in test/large.sh.
- That a lookup takes about as long in a table of 50,000 as in one of 10, in test/lookups.py.
- That the two slips, a repeated option and a folder as input are refused.
- That limits stop work early, the explanations, and `compare`'s report and exit code.
- The wording of failures, and the exit code for a command that's refused.

`stet prove --thorough` checks the proofs, and `stet test --thorough --scripts` runs all the tests.
The scripts need python3.
