#!/usr/bin/env python3
"""Checks `run` and `compare` of the built program, $PROGRAM, against model.py on random pipelines.
The plain and fused versions share each step's code, so only this can tell that both are wrong."""
import os
import re
import subprocess
import sys

from mixed_cases import mixed_case
from model import to_json


def fuse(case, command, *options):
    return subprocess.run(
        [os.environ["PROGRAM"], command, "case.pipe", *options],
        input=case.input, capture_output=True, encoding="utf-8",
    )


def check_failures(done, outputs):
    expected = [
        (name, str(len(stream.records)), to_json(stream.failed_on))
        for name, stream in outputs.items() if stream.failed_on is not None
    ]
    report = r"fuse: (\w+) stopped after (\d+) records?: .+\n  in the record (.+)\n"
    assert re.fullmatch(f"(?:{report})*", done.stderr), done.stderr
    assert re.findall(report, done.stderr) == expected, f"{done.stderr}\nin place of {expected}"
    assert done.returncode == (1 if expected else 0)


def check_run(done, outputs):
    expected = ""
    for name, stream in outputs.items():
        expected += f"# {name}\n" if len(outputs) > 1 else ""
        expected += "".join(to_json(record) + "\n" for record in stream.records)
    check_failures(done, outputs)
    assert done.stdout == expected, f"\n{done.stdout}\nin place of\n{expected}"


def check(case):
    with open("case.pipe", "w", encoding="utf-8") as file:
        file.write(case.pipeline)
    check_run(fuse(case, "run"), case.outputs)
    check_failures(fuse(case, "compare"), case.outputs)
    for name, stream in case.outputs.items():
        check_run(fuse(case, "run", "--output", name), {name: stream})


streams = []
for seed in range(int(sys.argv[1]) if sys.argv[1:] else 1500):
    case = mixed_case(seed)
    streams += case.outputs.values()
    try:
        check(case)
    except Exception:
        print(f"seed {seed}:\n{case.pipeline}\n{case.input}")
        raise

# The cases would show little if nearly all outputs were empty, or failed, or didn't.
assert sum(stream.failed_on is None and len(stream.records) > 1 for stream in streams) > 1000
assert sum(stream.failed_on is not None and len(stream.records) > 0 for stream in streams) > 100
