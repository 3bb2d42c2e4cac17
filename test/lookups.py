#!/usr/bin/env python3
"""Checks that in the built program, $PROGRAM, a lookup gives the right answer and takes about as
long in a large table as in a small one, wherever the table comes from and whichever step has it."""
import json
import resource

import program

LOOKUPS = 200_000
SMALL, LARGE = 10, 50_000

# The large table has to be read, once. Searching it for each lookup takes over ten times this.
MARGIN_SECONDS = 2


def listed(pattern, size):
    return ", ".join(pattern.replace("#", str(at)) for at in range(size))


# Each of these is true just if n is below the table's size. k is "c" and then n. The pattern beside
# it is repeated in place of the %s, with each n for its #.
CONDITIONS = [
    ("{%s}[k] == n", "c#: #"),
    ("{%s}[k].a[0] == -n", '"c#": {a: [-#, null]}'),
    ("{**{%s}, other: 1}[k] == n", "c#: # + 0"),
    ("{inner: {%s}}.inner[k] == n", "c#: #"),
    ("({%s} if n >= 0 else {a: 1 / 0})[k] == n", "c#: #"),
    ("[%s][n] == k", '"c#"'),
    ("contains([%s], k)", '"c#"'),
    ("contains([null, true, %s], -n)", "-#.0"),
    ("contains([%s], [n, k])", '[#, "c#"]'),
    ("contains({inner: [%s]}.inner, k)", '"c#"'),
    ('contains(split("%s", ", "), k)', "c#"),
    ('split("%s", ", ")[n] == k', "c#"),
    ("by_id[k] == n", ""),
    ("inner.tables[0][k] == n", ""),
    ("merged[k] == n", ""),
    ("whole[k] == n", ""),
]

# The other steps that can have a lookup. Each leaves a record for each key that's found.
STEPS = [
    "map {n, found: %s} | filter found",
    "flatten [%s] as found | filter found",
    "running {so_far: max(n if %s else null)} | filter so_far == n",
    f"sort by not %s | limit {LOOKUPS // 2}",
    "group by n, at, found: %s | filter found",
    "group by n, at {found: max(%s)} | filter found",
]


def cpu_seconds_so_far():
    usage = resource.getrusage(resource.RUSAGE_CHILDREN)
    return usage.ru_utime + usage.ru_stime


def write_input(size):
    """Half of the keys are in the table, and they come in rising order."""
    keys = [at * 2 * size // LOOKUPS for at in range(LOOKUPS)]
    record = {"keys": [{"at": at, "n": n, "k": f"c{n}"} for at, n in enumerate(keys)]}
    table = {f"c{n}": n for n in range(size)}
    record.update(table, by_id=table, inner={"tables": [table]})
    with open(f"{size}.jsonl", "w") as file:
        json.dump(record, file)


def seconds_for(step, entry, size):
    pipeline = f"""
        source s output a = s
          | map {{keys, by_id, inner, merged: {{**by_id, other: 1}}, whole: it}}
          | flatten keys | map {{**keys, by_id, inner, merged, whole}}
          | {step.replace("%s", listed(entry, size))}
          | group {{found: count(), most: max(n)}}"""
    before = cpu_seconds_so_far()
    done = program.run(pipeline, "run", f"{size}.jsonl", timeout=60)
    assert done.returncode == 0, done.stderr
    assert json.loads(done.stdout) == {"found": LOOKUPS // 2, "most": size - 1}, done.stdout
    return cpu_seconds_so_far() - before


write_input(SMALL)
write_input(LARGE)
cases = [(f"filter {condition}", entry) for condition, entry in CONDITIONS]
cases += [(step % "contains([%s], k)", '"c#"') for step in STEPS]
for step, entry in cases:
    print(step, end=": ", flush=True)
    small, large = (seconds_for(step, entry, size) for size in (SMALL, LARGE))
    print(f"{small:.1f} s, and {large:.1f} s with the large table")
    assert large < 3 * small + MARGIN_SECONDS
