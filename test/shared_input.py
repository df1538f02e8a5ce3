#!/usr/bin/env python3
"""Gives `run` of the built program, $PROGRAM, each pair of names for some pipes and a file."""
import itertools
import os
import shutil
import subprocess

from helpers import PROGRAM, rowroom, write_script

# The input that each name leads to.
INPUTS = {
    "pipe": "pipe",
    "link_to_pipe": "pipe",
    "second_name_of_pipe": "pipe",
    "other_pipe": "other_pipe",
    "/dev/stdin": "stdin",
    "/dev/fd/0": "stdin",
    "file": "file",
    "/dev/null": None,
}

# Each has several reads' worth of rows.
ROWS = {
    source: [f"{source} {number} ".ljust(200, str(number % 10)) for number in range(2000)]
    for source in INPUTS.values()
    if source
}


def send(source):
    return subprocess.Popen(
        ["sh", "-c", f"exec cat {source}.lines" + ("" if source == "stdin" else f" > {source}")],
        stdout=subprocess.PIPE,
        stderr=subprocess.DEVNULL,
    )


def run(names, pipes):
    """Returns the exit code, and the rows that a new table then has."""
    shutil.rmtree("yard", ignore_errors=True)
    rowroom("create", "yard")
    senders = {source: send(source) for source in {"stdin", *pipes}}
    try:
        command = [PROGRAM, "run", "yard", *names]
        done = subprocess.run(command, stdin=senders["stdin"].stdout, capture_output=True, timeout=30)
    finally:
        for sender in senders.values():
            sender.kill()
            sender.communicate()

    return done.returncode, sorted(line.split(" ", 1)[1] for line in rowroom("scan", "yard"))


for source, rows in ROWS.items():
    write_script(f"{source}.lines", [f"insert {row}" for row in rows])

os.rename("file.lines", "file")
os.mkfifo("pipe")
os.mkfifo("other_pipe")
os.symlink("pipe", "link_to_pipe")
os.link("pipe", "second_name_of_pipe")

# Each writer stores just the rows that were sent to it. If they'd share a pipe, neither starts.
for names in itertools.combinations_with_replacement(INPUTS, 2):
    sources = [INPUTS[name] for name in names if INPUTS[name]]
    pipes = [source for source in sources if source != "file"]
    code, stored = run(names, pipes)
    if len(set(pipes)) < len(pipes):
        assert (code, len(stored)) == (2, 0), (names, code, len(stored))
    else:
        assert code == 0, (names, code)
        assert stored == sorted(row for source in sources for row in ROWS[source]), names
