# Notes

## Rules that must always hold
1. Each output of the fused program has exactly the records of the plain one, in the same order.
2. A limit stops only its own branch. An output has the same records whether it's run alone or with
   others, even when the input has a bad line.
3. A step that several outputs use is computed once per record.
4. Between steps, records are held only for a sort or a group that some output needs, and each such
   buffer is explained. With one output, or with `--into`, `run` holds no other records.
5. The loop program that's printed is the one that was run and compared.
6. A failure is never hidden: an output that's cut short says so, and the exit code isn't 0.
7. With `--into`, `NAME.jsonl` is as it was before the run, or that output complete from one run,
   even after a kill or a failed write. It has the bytes that `--output NAME` would print.
8. A run with `--into` changes only its own outputs' files, and a refused one changes none.
9. With `--first N`, each output is exactly the start of the real one: the same records, in the same
   order. No more than N of them are held for printing.

## Other rules

### Steps
- A file has just one source.
- An output whose limit was already full isn't failed by a later record.
- Chains that are written alike share their steps even with no name in common. Steps are never
  reordered.
- The plain version runs every step as written, even one that leads to no output.
- A sort or a group passes on nothing if an earlier failure or a bad line cut its input short.
- Two fields that are written in one record, group or `running` can't have the same name, as in
  `{customer.name, product.name}`. Where `**` brings in a name that's also there, the later wins.
- A sort key reads the record if any part of it names a field or `it`, even a part that's never
  worked out.
- With no values, `sum` and `count` are 0, and `avg`, `min` and `max` are null.

### Values
- Values sort in this order: null, false, true, numbers, text by code point, lists, records. `min`
  and `max` use the same order, but `<` fails on values of different kinds.
- The order of a record's fields is kept, but doesn't matter to `==`, sorting or grouping.
- `contains` looks in a list by `==`, so it gives true or false even for null.
- A position past either end of a list gives null, however far past it is. A fraction there fails.
- A number in a pipeline has no exponent, though one in a record may.
- Numbers are printed in their shortest plain form, so 1.50 is 1.5 and 1e3 is 1000. A half is
  rounded away from zero, and `%` has the sign of its divisor. `+` also joins texts.

### Reading and printing
- Blank lines among the records are skipped. A line is bad if it isn't one JSON object, repeats a
  field's name or is past a limit below.
- For a bad line, `run` gives its number and what's wrong, once. Each output that was cut short is
  then given with its count of records, and one that a step had already failed keeps that reason.
- A read that fails partway ends the source as a bad line does. Input that can't be read at all is
  refused with no output. A folder is refused even if no record is needed, and as standard input too.
- `run` finds that its reader has gone when it next prints, and then ends as SIGPIPE makes it, with
  141 in a shell. It finds that a write failed, as on a full disk, within 1,000 records.
- Messages and explanations write `it.True` as `True`, like any other field.

### `--first`
- N is written as in `limit`: digits with no sign, up to 2^56.
- With `--into`, an output that happens to have just N records stays partial, with no message, since
  the run doesn't look for another.
- An output's own steps bound it by a `limit` or a `group` with no `by`, less any `skip` after that,
  and only if no `flatten` follows.
- `--first 0` reads nothing. So it leaves an output partial even if a `skip` takes all its records,
  as in `limit 5 | skip 5`, since a full run could still fail on those.

### `--into`
- A failed write replaces no `NAME.jsonl`, and leaves the partial files. A kill or a failure among
  the renames can leave some outputs new and some old.
- Records reach their partial files before the run waits for more input, so that's the latest that
  a failed write is found. A partial file that something else removes or resizes fails the run.
- A new file keeps the permissions of the `NAME.jsonl` that it will replace, unless that's a link.
- A link at an output's name is replaced, and what it leads to is left alone. But a link of either
  kind between that name and RECORDS or PIPELINE makes them one file, so the run is refused.
- Two runs clash if they have the same FOLDER, even with no output in common. There's no lock file.
  On a network disk, a run on another machine may go unnoticed.
- A run that reads a pipe takes FOLDER at once, even while the pipe is silent. Any other input that
  the run needs has to give its first byte or end before that.
- If FOLDER can't be made, any empty folders that were just made above it stay.

### Limits
The spec gives no limits. These are there so that no input overflows the stack, and no number fills
the memory:
- A number that's read, or made by `+ - * / %`, has up to 1,000 digits on each side of the point.
  `sum`, `avg` and `round` give their answer even past that, as for the sum of 9e999 and 9e999.
- An input record nests 100 deep.
- A chain has up to 1,000 steps from the source.
- An expression nests about 200 deep, and has about 1,000 operators in a row. The expressions that
  build a chain's records nest 10,000 deep in all.
