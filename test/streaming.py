#!/usr/bin/env python3
"""Checks that `run` in the built program, $PROGRAM, prints a lone output's records before it waits
for more input, ends when they have nowhere to go, and says if it couldn't read them all."""
import os
import signal
import subprocess
from subprocess import DEVNULL, PIPE

import model
import program
from mixed_cases import mixed_case

# If the program holds a record back, or doesn't end, this script would wait forever.
WAIT_SECONDS = 20


def give_up(*_):
    raise TimeoutError("the program kept this script waiting")


def start_with_alarm(pipeline, *arguments, **streams):
    signal.alarm(WAIT_SECONDS)
    return program.start(pipeline, "run", *arguments, **streams)


def ready(steps, lines):
    """What an output has after these lines, whatever follows, and whether it needs more."""
    source = model.Stream([model.from_json(line) for line in lines], model.BAD_LINE)
    stream = model.apply_all(steps, source)
    printed = [model.to_json(record) + "\n" for record in stream.records]
    return printed, stream.failed_on is model.BAD_LINE


def check_prompt(case, name, has_named_pipe):
    """Gives the program one line at a time, and returns how many records came back."""
    arguments = ["records.fifo"] * has_named_pipe + ["--output", name]
    child = start_with_alarm(case.pipeline, *arguments, stdin=PIPE, stdout=PIPE, stderr=DEVNULL)
    lines, printed = case.input.split("\n")[:-1], []
    try:
        with open("records.fifo", "r+b", buffering=0) if has_named_pipe else child.stdin as source:
            for count in range(len(lines) + 1):
                expected, needs_more = ready(case.chains[name], lines[:count])
                printed += [child.stdout.readline().decode() for _ in expected[len(printed) :]]
                assert printed == expected, f"\n{printed}\nin place of\n{expected}"
                if not needs_more:
                    child.wait()
                if not needs_more or count == len(lines):
                    return len(printed)
                # The space is the start of a line that hasn't all arrived.
                source.write(f"{lines[count]}\n ".encode())
                source.flush()
    finally:
        child.kill()
        child.wait()


def check_ending(chain):
    """The chain never ends, or makes more records than could ever be printed."""
    pipeline = f"source s output a = {chain}"
    for is_disk_full in [False, True][: 1 + os.path.exists("/dev/full")]:
        endless = subprocess.Popen(["yes", "{}"], stdout=PIPE)
        output = open("/dev/full", "wb") if is_disk_full else PIPE
        child = start_with_alarm(pipeline, stdin=endless.stdout, stdout=output, stderr=PIPE)
        try:
            if not is_disk_full:
                assert child.stdout.readline().startswith(b"{")
                child.stdout.close()
            ending = child.stderr.read(), child.wait()
            full = b"fuse: standard output: the disk is full\n", 2
            closed = b"", -signal.SIGPIPE  # A shell gives this as 141.
            assert ending == (full if is_disk_full else closed), f"{chain}: {ending}"
        finally:
            for process in (child, endless):
                process.kill()
                process.wait()


def check_failed_read():
    """The file is emptied while the program waits for its output to be read."""
    with open("shrinking.jsonl", "w") as file:
        file.write("{}\n" * 1_000_000)
    pipeline = "source s output s"
    child = start_with_alarm(pipeline, "shrinking.jsonl", stdout=PIPE, stderr=PIPE, text=True)
    first = child.stdout.readline()
    os.truncate("shrinking.jsonl", 0)
    lines = [first, *child.stdout]
    message, stopped = child.stderr.read().splitlines()
    assert set(lines) == {"{}\n"} and child.wait() == 2
    assert message.startswith("fuse: shrinking.jsonl: "), message
    assert stopped == f"fuse: s stopped after {len(lines):,} records: the source was cut short"


signal.signal(signal.SIGALRM, give_up)
if not os.path.exists("records.fifo"):
    os.mkfifo("records.fifo")

record_count = 0
for seed in range(300):
    case = mixed_case(seed)
    for name in case.outputs:
        try:
            record_count += check_prompt(case, name, has_named_pipe=seed % 2 == 1)
        except Exception:
            print(f"mixed_case({seed}), output {name}:\n{case.pipeline}\n{case.input}")
            raise
assert record_count > 1000

many = f"| flatten {list(range(100))} as x " * 6
check_ending("s")
for buffer in ["", "| sort by it", "| group by x"]:
    check_ending(f"s | limit 1 {buffer} {many}")

check_failed_read()
