#!/usr/bin/env python3
"""Checks `run` and `compare` of the built program, $PROGRAM, against model.py on random pipelines.
The plain and fused versions share each step's code, so only this can tell that both are wrong."""
import json
import re
import sys
from pathlib import Path

from mixed_cases import mixed_case
from model import BAD_LINE, allows_more, as_lines, as_printed, first, to_json


def bad_line_report(case):
    return rf"standard input:{case.bad_line}: .+\n"


def check_failures(case, done, outputs):
    is_line_reached = any(stream.failed_on is BAD_LINE for stream in outputs.values())
    report = bad_line_report(case) if is_line_reached else ""
    for name, (records, failed_on) in outputs.items():
        stopped = f"fuse: {name} stopped after {len(records)} records?: "
        if failed_on is BAD_LINE:
            report += f"{stopped}the source was cut short\n"
        elif failed_on is not None:
            report += f"{stopped}.+\n  in the record {re.escape(to_json(failed_on))}\n"
    assert re.fullmatch(report, done.stderr), f"\n{done.stderr}\nin place of\n{report}"
    assert done.returncode == (2 if is_line_reached else 1 if report else 0)


def check_run(case, done, outputs):
    expected = as_printed(outputs)
    assert done.stdout == expected, f"\n{done.stdout}\nin place of\n{expected}"
    check_failures(case, done, outputs)


def files_in_folder():
    return {path.name: path.read_bytes().decode() for path in Path("tables").glob("*")}


def check_into(case, outputs, *options, stopped=()):
    """The folder still has the files of earlier cases, whose outputs have the same few names.
    `stopped` names the outputs that --first stops."""
    files, summary = files_in_folder(), ""
    for name, (records, failed_on) in outputs.items():
        is_complete = failed_on is None and name not in stopped
        assert not is_complete or outputs[name] == case.outputs[name]
        file = f"{name}.jsonl" if is_complete else f"{name}.jsonl.partial"
        files.pop(f"{name}.jsonl.partial", None)
        files[file] = as_lines(records)
        line = {"output": name, "file": file, "records": len(records), "complete": is_complete}
        summary += json.dumps(line, separators=(",", ":")) + "\n"
    done = case.fuse("run", "--into", "tables", *options)
    assert done.stdout == summary, f"\n{done.stdout}\nin place of\n{summary}"
    assert files_in_folder() == files, f"\n{files_in_folder()}\nin place of\n{files}"
    check_failures(case, done, outputs)


def check_first(case, count):
    option = f"--first={count}"
    outputs = {name: first(count, stream) for name, stream in case.outputs.items()}
    check_run(case, case.fuse("run", option), outputs)
    name = list(outputs)[-1]
    check_run(case, case.fuse("run", option, "--output", name), {name: outputs[name]})
    stopped = [
        name for name, stream in outputs.items()
        if len(stream.records) == count and allows_more(count, case.chains[name])
    ]
    check_into(case, outputs, option, stopped=stopped)


def check_compare(case, done):
    if not case.bad_line:
        return check_failures(case, done, case.outputs)
    assert (done.returncode, done.stdout) == (2, "")
    assert re.fullmatch(bad_line_report(case), done.stderr), done.stderr


def check(case):
    check_run(case, case.fuse("run"), case.outputs)
    check_compare(case, case.fuse("compare"))
    check_into(case, case.outputs)
    for name, stream in case.outputs.items():
        check_run(case, case.fuse("run", "--output", name), {name: stream})


def check_cases(has_bad_line):
    """Returns the streams of all the cases' outputs."""
    streams = []
    for seed in range(int(sys.argv[1]) if sys.argv[1:] else 1500):
        case = mixed_case(seed, has_bad_line)
        streams += case.outputs.values()
        try:
            check(case)
            check_first(case, seed % 6)
        except Exception:
            print(f"mixed_case({seed}, {has_bad_line}):\n{case.pipeline}")
            print(case.input.encode(errors="backslashreplace").decode())
            raise
    return streams


# The cases would show little if nearly all outputs were empty, or failed, or didn't.
streams = check_cases(has_bad_line=False)
assert sum(stream.failed_on is None and len(stream.records) > 1 for stream in streams) > 1000
assert sum(stream.failed_on is not None and len(stream.records) > 0 for stream in streams) > 100

streams = [stream for stream in check_cases(has_bad_line=True) if stream.records]
assert sum(stream.failed_on is None for stream in streams) > 300
assert sum(stream.failed_on is BAD_LINE for stream in streams) > 300
assert sum(stream.failed_on not in (None, BAD_LINE) for stream in streams) > 30
