# Reviews

## 2027-01-07, at 99bd16b

I read all the code and claims, and tried the built tool on:
- Odd JSON, odd pipeline text, and the edges of the operators and functions.
- `--first` with odd counts, with the other options, and on endless and silent sources.
- `--into` with links, named pipes, permissions, long names, two runs at once, a moved folder and a
  failed write, and with input that grows, shrinks or is replaced while it's read.
- The tool piped into itself, the longest chains, 10,000 outputs, a 300 MB line and 1,000,000 orders.

I found no panic, and no case where the plain and fused versions differ.

### Bugs

**1. A long list or lookup table in a pipeline makes a run take minutes.**

    seq 1000000 | awk '{printf "{\"id\":%d,\"k\":\"c%d\"}\n", $1, $1 % 5000}' > k.jsonl
    table=$(seq 0 499 | sed 's/.*/c&: &/' | paste -sd,)
    list=$(seq -s, -f '"c%g"' 0 2 9998)
    echo "source s  output o = s | map {id, r: {$table}[k]}" > table.pipe
    echo "source s  output o = s | filter contains([$list], k)" > list.pipe
    fuse run table.pipe k.jsonl | wc -l
    fuse run list.pipe k.jsonl | wc -l

Each should take seconds. The language has no join, so this is how a user maps 500 codes or picks
out 5,000 customers, and 1,000,000 records is the owner's own size. `map {id, r: k}` takes 0.7 s on
this input, and a plain Python loop does the lookup in 6 s.

The table took **280 s** and the list **131 s**. Doubling a table about quadruples the time: on
just 10,000 records, 250 entries took 0.8 s, 500 took 3.3 s and 1,000 took 14 s.

**2. `--first N --into` holds back a whole output that ends in `limit` and then `skip`.** (Minor.)

    seq 30 | sed 's/.*/{"n":&}/' > n.jsonl
    echo 'source s  output page = s | limit 20 | skip 17' > p.pipe
    mkdir out; echo old > out/page.jsonl
    fuse run p.pipe n.jsonl --first 3 --into out

These steps allow no more than 3 records, and README.md and NOTES.md say that such an output is
written as usual. So page.jsonl should get records 18 to 20, with `"complete":true`, as it does for
`skip 17 | limit 3`.

It printed `"file":"page.jsonl.partial","records":3,"complete":false`, exited with 0, and left the
old page.jsonl.

### For the owner to decide

I saw each of these. They look deliberate, or no rule covers them, but they could hurt a user.
- **A quick look changes real tables.** `--first 3 --into` replaces each output that has fewer than
  3 records and keeps the others' old files, so the folder mixes two runs, with exit code 0. It also
  overwrites the partial file that a failed run left. See the open question in NOTES.md.
- **Private data can become readable by all.** If `NAME.jsonl` is a link to a file with mode 600,
  the file that replaces it has mode 644. A `chmod 600 NAME.jsonl` during a run is undone too.
- **Redirected input isn't protected.** `fuse run p.pipe --into d < d/a.jsonl` replaces its own
  input, though naming that file as RECORDS is refused.
- **A damaged source can pass for whole,** and replace a good table with exit code 0. That happens
  if a pipe's writer fails between two lines. It also happens if RECORDS is overwritten in place and
  no read finds it shorter: the output had the old file's start and the new one's end.
- **Exit code 2 doesn't always mean that the old files remain.** If only the summary can't be
  written, as with `> /dev/full`, they've already been replaced.
- **Two slips in a pipeline give wrong output with no warning.** `filter n > 1 -- big`, with a
  one-word SQL comment, subtracts a missing field and passes nothing. In a file whose lines end in
  CR alone, a `#` comment hides every statement after it.
- **Small differences are lost.** The `avg` of 1e-13 is 0, and `"\ud800"` and `"\ud801"` are one
  group.
- **Sorting is costly, even for a quick look.** On 1,000,000 orders (165 MB), `sort by total` holds
  1.6 GB with `--first 3` as without it. Sorting by a record of three fields takes 37 s, where
  naming the three takes 14 s, and `sort by it` takes 74 s.

## 2027-01-07, second review, at 674dfa3

The code is the same as above, so those findings still stand. I read the code again, and tried what
that review doesn't list:
- Signals during a run, closed and non-blocking standard streams, a reset socket, a terminal that
  hangs up, a source or a reader that's silent for five minutes, and appending to the input.
- Odd paths and repeated options, and the owner and access list of a file that `--into` replaces.
- Every Unicode character through `sort`, `lower`, `len`, `split` and `--into`, and 200,000 pairs of
  large and boundary numbers through the arithmetic, both against Python.
- `compile` and `compare` on merged, dropped and `limit 0` steps, and the deepest values that
  `flatten`, `group` and `running` can build.
- Time and memory on 300 columns, padded decimals, tiny floats, large documents and 20,000,000
  records.

I found no panic, no lost data and no record that breaks a rule.

### Bugs

**3. Looking up keys in a large object in the input takes minutes.**

    python3 -c 'import json; ids = ["user%06d" % i for i in range(400000)]
    print(json.dumps({"ids": ids, "by_id": {id: {"n": 1} for id in ids}}))' > doc.jsonl
    echo 'source s  output o = s | flatten ids as id | map {id, n: by_id[id].n}' > look.pipe
    fuse run look.pipe doc.jsonl | wc -l

It should take seconds. The input is only 15 MB, an export with a list of ids and an object keyed by
them, and this is the language's only way to turn that into rows. With `n: 1` in place of the lookup
it takes 0.4 s, and Python gives the same bytes in 3 s.

It took **319 s**, with the right records. Doubling the ids about quadruples the time: 50,000 took
3.6 s, 100,000 took 16 s and 200,000 took 70 s. Unlike in bug 1, the table is in the data and the
pipeline is one short line, so try both after a fix.

### For the owner to decide

- **`True` and `TRUE` pick the wrong records, with no warning.** They're read as missing fields, so
  `filter paid == True` passes just the records where `paid` is null or missing, and
  `filter paid != FALSE` passes the unpaid ones too. The exit code is 0. Likewise `{o: order-id}` is
  always null, and `sort by "id"` and `sort by 1` don't sort.
- **A failure can print the whole data set on standard error.** The message has the whole record,
  however large. After `group {all: collect(it), t: sum(total)} | flatten all as r`, a division by
  zero printed a 26 MB line for 26 MB of input, and didn't say which line of the input had the zero.
- **Held outputs can take 40 times their size, where README.md says about ten.** With two outputs,
  100,000 records that each have a list of 200 digits (42 MB) took 1.7 GB.
- **A repeated `--output` drops all but the last.** `-o a -o t --into d` writes only t.jsonl and
  exits with 0, so an old a.jsonl would stay.
- **A list in a field with an odd name can't be flattened in place.** `flatten it["odd name"]` is
  refused for want of `as`, though it's a field of the record itself, and `as` takes no quoted name.
