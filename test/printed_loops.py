#!/usr/bin/env python3
"""Checks the built program, $PROGRAM, on random pipelines, against two things that share no code
with it: a model that builds a list after every step, and the printed loop program run as Python."""
import ast
import json
import os
import random
import re
import subprocess
from collections import Counter


def running(rows):
    return [{**row, "t": sum(r["n"] for r in rows[: at + 1])} for at, row in enumerate(rows)]


def grouped(rows):
    members = {}
    for row in rows:
        members.setdefault(row["n"] % 3, []).append(row["n"])
    return [{"k": k, "n": max(ns), "all": ns} for k, ns in members.items()]


# Each step as it's written, and what it should do to a list. Every record has a number n.
STEPS = {
    "filter n % 2 == 1 or n > 4": lambda rows: [r for r in rows if r["n"] % 2 == 1 or r["n"] > 4],
    "map {**it, n: (n + 1) * 2 % 7}": lambda rows: [{**r, "n": (r["n"] + 1) * 2 % 7} for r in rows],
    "flatten [n, 3, 0] as n": lambda rows: [{**r, "n": n} for r in rows for n in (r["n"], 3, 0)],
    "flatten [1] if n > 2 else null as i": lambda rows: [{**r, "i": 1} for r in rows if r["n"] > 2],
    "limit 0": lambda rows: [],
    "limit 1": lambda rows: rows[:1],
    "limit 2": lambda rows: rows[:2],
    "limit 5": lambda rows: rows[:5],
    "skip 2": lambda rows: rows[2:],
    "running {t: sum(n)}": running,
    "sort by n % 2, n desc": lambda rows: sorted(rows, key=lambda r: (r["n"] % 2, -r["n"])),
    "group by k: n % 3 {n: max(n), all: collect(n)}": grouped,
    "group {n: count()}": lambda rows: [{"n": len(rows)}],
}


def random_case(rng):
    """Returns a pipeline with one step on each line, its records, and each output's records."""
    source = [{"id": at, "n": rng.randrange(7)} for at in range(rng.randrange(13))]
    lines, streams, outputs = ["source s0"], [source], {}
    last = rng.randint(1, 7)
    for number in range(1, last + 1):
        start = rng.randrange(number)
        rows = streams[start]
        lines.append(f"s{number} = s{start}")
        for step in rng.choices(list(STEPS), k=rng.randrange(4)):
            lines.append(f"  | {step}")
            rows = STEPS[step](rows)
        if rng.random() < 0.4:
            lines.append("  | limit 5")  # A loop only breaks if all of its branches have limits.
            rows = rows[:5]
        streams.append(rows)
        if number == last or rng.random() < 0.5:
            lines.append(f"output s{number}")
            outputs[f"s{number}"] = rows
    return "\n".join(lines), source, outputs


class Record(dict):
    __getattr__ = dict.get


class Totals(dict):
    def __init__(self, aggregates):
        self.aggregates, self.added = aggregates, []
        self.update({name: aggregate([]) for name, aggregate in aggregates.items()})

    def add(self, amounts):
        self.added.append(amounts)
        for name, aggregate in self.aggregates.items():
            self[name] = aggregate([each[name] for each in self.added])


class Groups:
    def __init__(self, aggregates):
        self.aggregates, self.groups = aggregates, {}

    def add(self, key, amounts):
        self.groups.setdefault(tuple(key.items()), Totals(self.aggregates)).add(amounts)

    def __iter__(self):
        return (Record(key, **totals) for key, totals in self.groups.items())


class OneGroup(Groups):
    def __init__(self, aggregates):
        self.aggregates, self.groups = aggregates, {(): Totals(aggregates)}


class SortBuffer:
    def __init__(self, *signs):
        self.signs, self.rows = signs, []

    def add(self, keys, record):
        self.rows.append(([sign * key for sign, key in zip(self.signs, keys)], record))

    def __iter__(self):
        return (record for _, record in sorted(self.rows, key=lambda row: row[0]))


class MakeRecords(ast.NodeTransformer):
    def visit_Dict(self, node):
        return ast.Call(ast.Name("Record", ast.Load()), [self.generic_visit(node)], [])


def run_printed(listing, source, names):
    """Returns each output's records, how often each line's step ran, and how much was read."""
    outputs, runs, taken = {name: [] for name in names}, Counter(), []

    def read(_name):
        for record in source:
            taken.append(record)
            yield Record(record)

    counted = re.sub(r"(?m)^( *)(.*)  # line (\d+)$", r"\1runs[\3] += 1\n\1\2", listing)
    tree = ast.fix_missing_locations(MakeRecords().visit(ast.parse(counted)))
    exec(compile(tree, "listing", "exec"), {
        **{kind.__name__: kind for kind in (Record, Totals, Groups, OneGroup, SortBuffer)},
        "runs": runs, "read": read, "emit": lambda name, record: outputs[name].append(record),
        "null": None, "coalesce": lambda a, b: b if a is None else a, "asc": 1, "desc": -1,
        "count": len, "collect": list, "max": lambda values: max(values, default=None),
    })
    return outputs, runs, len(taken)


def fuse(command, source=()):
    return subprocess.run(
        [os.environ["PROGRAM"], command, "case.pipe"], check=True, text=True,
        input="".join(json.dumps(record) + "\n" for record in source), stdout=subprocess.PIPE,
    ).stdout


def as_printed(outputs):
    text = ""
    for name, rows in outputs.items():
        text += f"# {name}\n" if len(outputs) > 1 else ""
        text += "".join(json.dumps(row, separators=(",", ":")) + "\n" for row in rows)
    return text


def check(pipeline, source, expected):
    with open("case.pipe", "w") as file:
        file.write(pipeline)
    assert fuse("run", source) == as_printed(expected), "run differs from the model"

    listing, explanation = re.split(r"\n(?=\d+ steps? became)", fuse("compile"))
    outputs, runs, records_read = run_printed(listing, source, expected)
    assert as_printed(outputs) == as_printed(expected), "the printed loops differ from the model"
    buffers = re.findall(r"(?m)^(\w+) = (?:SortBuffer|Groups|OneGroup)", listing)
    explained = re.findall(r"(?m)^Buffer (\w+)", explanation)
    assert sorted(buffers) == sorted(explained), "a buffer isn't explained"

    comparison = fuse("compare", source)
    assert f"read {records_read} of" in comparison, "the printed loops read another amount"
    steps = re.findall(r"(?m)^ *(\d+)  .* (\d+) +(\d+) +\d+ +\d+$", comparison)
    assert len(steps) == pipeline.count("|")
    for line, plain_in, fused_in in steps:
        assert runs[int(line)] == int(fused_in) <= int(plain_in), f"line {line} ran too often"


for seed in range(600):
    case = random_case(random.Random(seed))
    try:
        check(*case)
    except Exception:
        print(f"seed {seed}:\n{case[0]}\n{case[1]}")
        raise
