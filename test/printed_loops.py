#!/usr/bin/env python3
"""Checks that the loops which the built program, $PROGRAM, prints are the program that it runs.
Python parses them, and they're run here with model.py's rules for expressions."""
import ast
import json
import random
import re
from collections import Counter

import model
from mixed_cases import Case, draw_pipeline, mixed_case, step_text
from model import Failure, Stream, as_printed, of_kind, rank


def running(rows):
    return [{**row, "t": sum(r["n"] for r in rows[: at + 1])} for at, row in enumerate(rows)]


def grouped(rows):
    members = {}
    for row in rows:
        members.setdefault(row["n"] % 3, []).append(row["n"])
    return [{"k": k, "n": max(ns), "all": ns} for k, ns in members.items()]


# Each step as it's written, and what it should do to a list. Every record has a number n.
STEPS = {
    "filter n % 2 == 1 or n > 4": lambda rows: [r for r in rows if r["n"] % 2 == 1 or r["n"] > 4],
    "map {**it, n: (n + 1) * 2 % 7}": lambda rows: [{**r, "n": (r["n"] + 1) * 2 % 7} for r in rows],
    "flatten [n, 3, 0] as n": lambda rows: [{**r, "n": n} for r in rows for n in (r["n"], 3, 0)],
    "flatten [1] if n > 2 else null as i": lambda rows: [{**r, "i": 1} for r in rows if r["n"] > 2],
    "limit 0": lambda rows: [],
    "limit 1": lambda rows: rows[:1],
    "limit 2": lambda rows: rows[:2],
    "limit 5": lambda rows: rows[:5],
    "skip 2": lambda rows: rows[2:],
    "running {t: sum(n)}": running,
    "sort by n % 2, n desc": lambda rows: sorted(rows, key=lambda r: (r["n"] % 2, -r["n"])),
    "group by k: n % 3 {n: max(n), all: collect(n)}": grouped,
    "group {n: count()}": lambda rows: [{"n": len(rows)}],
}


def whole_number_case(seed):
    """These have longer chains and more limits than the mixed cases, and no step fails."""
    rng = random.Random(seed)
    source = [{"id": at, "n": rng.randrange(7)} for at in range(rng.randrange(13))]

    def draw_steps():
        # A loop only breaks if all of its branches have limits.
        return rng.choices(list(STEPS), k=rng.randrange(4)) + ["limit 5"] * (rng.random() < 0.4)

    pipeline, chains = draw_pipeline(rng, draw_steps, str, most_names=7, output_chance=0.5)
    outputs = {}
    for name, chain in chains.items():
        rows = source
        for step in chain:
            rows = STEPS[step](rows)
        outputs[name] = Stream(model.from_json(json.dumps(rows)))
    return Case(pipeline, "".join(json.dumps(row) + "\n" for row in source), outputs, {})


class Totals(dict):
    def __init__(self, aggregates):
        self.aggregates, self.added = aggregates, []
        self.update({name: model.total(how, []) for name, how in aggregates.items()})

    def add(self, amounts):
        self.added.append(amounts)
        for name, how in self.aggregates.items():
            self[name] = model.total(how, [each[name] for each in self.added])


class Groups:
    def __init__(self, aggregates):
        self.aggregates, self.groups = aggregates, {}

    def add(self, key, amounts):
        self.groups.setdefault(repr(rank(key)), (key, Totals(self.aggregates)))[1].add(amounts)

    def __iter__(self):
        return ({**key, **totals} for key, totals in self.groups.values())


class OneGroup(Groups):
    def __init__(self, aggregates):
        self.aggregates, self.groups = aggregates, {repr(rank({})): ({}, Totals(aggregates))}


class SortBuffer:
    def __init__(self, *orders):
        self.orders, self.rows = orders, []

    def add(self, keys, record):
        self.rows.append((keys, record))

    def __iter__(self):
        rows = self.rows
        for at, order in reversed(list(enumerate(self.orders))):
            is_descending = {"asc": False, "desc": True}[order]
            rows = sorted(rows, key=lambda row: rank(row[0][at]), reverse=is_descending)
        return (record for _, record in rows)


STATES = {kind.__name__: kind for kind in (Totals, Groups, OneGroup, SortBuffer)}
WORDS = ["asc", "desc", "count", "sum", "avg", "min", "max", "collect"]


class Break(Exception):
    pass


class PrintedRun:
    """Runs the printed loops. They don't show what follows a failure, so this stops at the first."""

    def __init__(self, listing, case):
        self.lines, self.input = listing.split("\n"), case.input
        self.variables = {word: word for word in WORDS}
        self.outputs = {name: Stream([]) for name in case.outputs}
        self.runs, self.records_read, self.has_failed = Counter(), 0, False
        try:
            self.run_all(ast.parse(listing).body)
        except Failure:
            self.has_failed = True

    def look_up(self, name):
        found = self.variables[name]
        return dict(found) if type(found) is Totals else found

    def value(self, node):
        return model.evaluate(node, self.look_up)

    def read(self):
        for line in self.input.split("\n")[:-1]:
            self.records_read += 1
            yield model.from_json(line)

    def items(self, node):
        if type(node) is ast.Name:
            return self.variables[node.id]
        return self.read() if node.func.id == "read" else of_kind(self.value(node), list)

    def run_all(self, statements):
        for statement in statements:
            if origin := re.search(r"  # line (\d+)$", self.lines[statement.lineno - 1]):
                self.runs[int(origin[1])] += 1
            getattr(self, f"run_{type(statement).__name__.lower()}")(statement)

    def run_assign(self, node):
        name = node.targets[0].id
        if type(node.value) is ast.Call and node.value.func.id in STATES:
            self.variables[name] = STATES[node.value.func.id](*map(self.value, node.value.args))
        elif re.fullmatch(r"r\d+", name):
            self.variables[name] = of_kind(self.value(node.value), dict)
        else:
            self.variables[name] = self.value(node.value)

    def run_augassign(self, node):
        self.variables[node.target.id] = self.value(ast.BinOp(node.target, node.op, node.value))

    def run_if(self, node):
        test = self.value(node.test)
        self.run_all(node.body if test is not None and of_kind(test, bool) else node.orelse)

    def run_for(self, node):
        try:
            for self.variables[node.target.id] in self.items(node.iter):
                self.run_all(node.body)
        except Break:
            pass

    def run_break(self, _node):
        raise Break

    def run_expr(self, node):
        function, arguments = node.value.func, list(map(self.value, node.value.args))
        if type(function) is ast.Attribute:
            getattr(self.variables[function.value.id], function.attr)(*arguments)
        else:
            assert function.id == "emit"
            self.outputs[arguments[0]].records.append(arguments[1])


def has_failure(case):
    return any(stream.failed_on is not None for stream in case.outputs.values())


def printed_by(case, command):
    done = case.fuse(command)
    assert done.returncode == int(command != "compile" and has_failure(case)), done.stderr
    return done.stdout


def check(case):
    assert printed_by(case, "run") == as_printed(case.outputs), "run differs from the model"

    listing, explanation = re.split(r"\n(?=\d+ steps? became)", printed_by(case, "compile"))
    buffers = re.findall(r"(?m)^(\w+) = (?:SortBuffer|Groups|OneGroup)", listing)
    explained = re.findall(r"(?m)^Buffer (\w+)", explanation)
    assert sorted(buffers) == sorted(explained), "a buffer isn't explained"

    printed = PrintedRun(listing, case)
    assert printed.has_failed == has_failure(case), "only one of the printed loops and the model fails"
    if has_failure(case) and len(case.outputs) > 1:
        # The failure stopped every output here, so try each in a pipeline of its own.
        for name, steps in case.chains.items():
            pipeline = f"source s0 output {name} = s0" + "".join(f"\n| {step_text(s)}" for s in steps)
            check(case._replace(pipeline=pipeline, outputs={name: case.outputs[name]}))
        return
    assert as_printed(printed.outputs) == as_printed(case.outputs), "the printed loops differ"

    comparison = printed_by(case, "compare")
    assert f"read {printed.records_read} of" in comparison, "the printed loops read another amount"
    steps = re.findall(r"(?m)^ *(\d+)  .* (\d+) +(\d+) +\d+ +\d+$", comparison)
    assert len(steps) == case.pipeline.count("|")
    for line, plain_in, fused_in in steps:
        assert printed.runs[int(line)] == int(fused_in) <= int(plain_in), f"line {line}'s count"


for make_case, count in [(whole_number_case, 600), (mixed_case, 1500)]:
    for seed in range(count):
        case = make_case(seed)
        try:
            check(case)
        except Exception:
            print(f"{make_case.__name__}({seed}):\n{case.pipeline}\n{case.input}")
            raise
