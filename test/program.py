"""Starts the built program, $PROGRAM, on a pipeline that's given as text."""
import os
import subprocess
from pathlib import Path


def command_line(pipeline, command, *arguments):
    """Writes the pipeline to the file that the command line names."""
    Path("case.pipe").write_text(pipeline, encoding="utf-8")
    return [os.environ["PROGRAM"], command, "case.pipe", *arguments]


def start(pipeline, *arguments, **streams):
    return subprocess.Popen(command_line(pipeline, *arguments), **streams)


def run(pipeline, *arguments, input="", timeout=None):
    """Waits for the program to end. Its input may be bad UTF-8, but what it prints may not."""
    done = subprocess.run(
        command_line(pipeline, *arguments),
        input=input.encode(errors="surrogateescape"), capture_output=True, timeout=timeout,
    )
    done.stdout, done.stderr = done.stdout.decode(), done.stderr.decode()
    return done
