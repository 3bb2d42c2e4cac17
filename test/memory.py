#!/usr/bin/env python3
"""Measures the memory that `run` takes in the built program, $PROGRAM, to check that it holds
records only in sorts and groups, if it has one output or `--into`. The counts that `compare` prints
are the steps' own. It also checks that records share a large value, however many hold it."""
import json
import os
import subprocess
import sys

import program

RECORDS = 400_000

# Holding the records takes over ten times this.
MARGIN_MB = 8

HUNDRED = list(range(100))

# Each pipeline, which has to read or make all of its records, and the lines that it prints.
FLAT = {
    "a lone filter that passes every record": (RECORDS, "output a = s | filter id >= 0"),
    "steps that don't wait": (2, """
        output a = s | filter id >= 0 | flatten items as item | map {id, item} | skip 1
          | running {n: count(), s: sum(item), a: avg(item), lo: min(it), hi: max(it)}
          | limit 9999999 | filter n < 3"""),
    "a shared step, with a branch that's full and one that has failed": (7, """
        shared = s | map {id, note}
        output full = shared | limit 1
        output failed = shared | filter 1 / (id - 1) > 0 | sort by id
        output open = shared | filter id < 3"""),
    "a group, which holds only its keys and totals": (10, """
        output a = s | group by k: id % 10 {n: count(), s: sum(id), a: avg(id), hi: max(it)}"""),
    "a sort that only a few records reach": (3, "output a = s | filter id < 3 | sort by id"),
    "a sort and a group that no output needs": (5, """
        unused = s | sort by id
        output blocked = s | group by id {all: collect(it)} | limit 0
        output open = s | filter id < 3"""),
    "a million records that are made in the loop over a buffer": (1, f"""
        output a = s | group {{n: count()}}
          | flatten {HUNDRED} as x | flatten {HUNDRED} as y | flatten {HUNDRED} as z
          | filter x + y + z == 0"""),
}

# These show that the measure would notice.
GROWING = {
    "a sort": (1, "output a = s | sort by id | limit 1"),
    "a group that collects": (1, "output a = s | group {all: collect(it)} | map {n: len(all)}"),
}

# Each chain makes many records, in one of the ways that there are. Printing them all may take no
# more memory than printing the first. Each record has its own copy of a field's name.
LONG_NAME = "n" * 200
MILLION = f"| flatten {HUNDRED} as x " * 3
PRINTED = {
    "the source": (RECORDS, "s | skip 0 | running {n: count()} | limit 9999999"),
    "a flatten of each record": (2 * RECORDS, "s | flatten items"),
    "flattens of one record": (100**3, f"s | limit 1 {MILLION}"),
    "a sort": (RECORDS, f"s | sort by id desc | map {{{LONG_NAME}: id}}"),
    "a group": (RECORDS, f"s | group by id | map {{{LONG_NAME}: id}}"),
    "flattens after a group": (100**3, f"s | group {{n: count()}} {MILLION}"),
}

# Each is about 100 KB, and 2,000 records will hold it.
LARGE_VALUES = {
    "text": "word " * 20_000,
    "list": list(range(20_000)),
    "record": {f"field{at}": at for at in range(5_000)},
}

# The ways that a step can pass on a value without changing it.
PASSING = [
    "filter true",
    "map {**it, n: 1}",
    'map {i, a: large, b: inner.large, c: it["large"], d: [large][0], e: [large], f: {large}}',
    "map {i, a: coalesce(null, large), b: large if true else null}",
    "flatten [large] as item",
    "running {a: min(large if i == 0 else null), b: max(large if i == 0 else null)}",
    "sort by i, large",
    "group by i {a: min(large), b: max(large), c: collect(large)}",
]


def peak_mb(line_count, statements, *options):
    arguments = f"source s {statements}", "run", "records.jsonl", *options
    with program.start(*arguments, stdout=subprocess.PIPE, stderr=subprocess.DEVNULL) as child:
        assert sum(1 for _ in child.stdout) == line_count, statements
        usage = os.wait4(child.pid, 0)[2]
    return usage.ru_maxrss / (2**20 if sys.platform == "darwin" else 2**10)


with open("records.jsonl", "w") as records:
    for number in range(RECORDS):
        records.write(f'{{"id":{number},"note":"order number {number}","items":[1,2.5]}}\n')

# A child's peak is never below this script's own size, so that's part of the baseline.
baseline = peak_mb(1, "output a = s | limit 1")
for cases, should_grow in [(FLAT, False), (GROWING, True)]:
    for title, case in cases.items():
        extra = peak_mb(*case) - baseline
        print(f"{extra:6.1f} MB more for {title}")
        assert extra > 10 * MARGIN_MB if should_grow else extra < MARGIN_MB, title

for title, (line_count, chain) in PRINTED.items():
    statements = f"output all = {chain} output first = all | limit 1"
    extra = peak_mb(line_count, statements, "-o", "all") - peak_mb(1, statements, "-o", "first")
    print(f"{extra:6.1f} MB more for printing all that comes from {title}")
    assert extra < MARGIN_MB, f"the records from {title} are held"

# With --into, the lines that are printed are the summary's.
for title, (_, chain) in PRINTED.items():
    statements = f"output all = {chain} output first = all | limit 1 output again = all"
    extra = peak_mb(3, statements, "--into", "tables") - peak_mb(1, statements, "-o", "first")
    print(f"{extra:6.1f} MB more for writing all that comes from {title} into files")
    assert extra < MARGIN_MB, f"the records from {title} are held"

# Several outputs are held for printing, but with --first only that many of each. The last output
# never gets a record, so the whole source is read.
statements = "output a = s output b = s | flatten items output none = s | filter false"
extra = peak_mb(9, statements, "--first", "3") - baseline
print(f"{extra:6.1f} MB more for the first records of several outputs")
assert extra < MARGIN_MB, "records after the first are held"

# Many outputs get their records together, or take turns as each one's buffer is released.
for chain in ["s | limit 1000", "s | limit 1 | sort by id + {} | flatten {} as x | flatten {} as y"]:
    chains = [chain.format(at, HUNDRED, HUNDRED[:10]) for at in range(500)]
    statements = " ".join(f"output a{at} = {chain}" for at, chain in enumerate(chains))
    extra = peak_mb(500, statements, "--into", "tables")
    extra -= peak_mb(500, statements.replace("= s |", "= s | limit 0 |"), "--into", "tables")
    print(f"{extra:6.1f} MB more for writing 500 outputs of {chain}")
    assert extra < MARGIN_MB, "each output holds its own records"

# A group's records aren't part of its buffer, so their size makes no difference.
extra = peak_mb(RECORDS, f"output a = s | group by id {{{LONG_NAME}: count()}}")
extra -= peak_mb(RECORDS, "output a = s | group by id {n: count()}")
print(f"{extra:6.1f} MB more for a group whose records are larger")
assert extra < MARGIN_MB, "a group's records are all made before the first is printed"

for kind, large in LARGE_VALUES.items():
    with open("records.jsonl", "w") as records:
        json.dump({"large": large, "inner": {"large": large}, "i": list(range(2000))}, records)
    for step in PASSING:
        chain = f"s | flatten i | {step} | group {{all: collect(it)}} | filter len(all) == 2000"
        extra = peak_mb(1, f"output a = {chain} | map {{}}") - baseline
        print(f"{extra:6.1f} MB more for a large {kind}, through {step}")
        assert extra < MARGIN_MB, f"a large {kind} is copied by {step}"
