#!/usr/bin/env python3
"""Feeds `scan` of the built program, $PROGRAM, to `run` on the same table."""
import os
import subprocess

PROGRAM = os.environ["PROGRAM"]
SCAN = '"$PROGRAM" scan yard'
PICK = """awk '$2 == "done" { print "delete " $1 }'"""
RUN = '"$PROGRAM" run yard'


def shell(line):
    command = ["bash", "-o", "pipefail", "-c", line]
    done = subprocess.run(command, capture_output=True, text=True, timeout=50)
    assert (done.returncode, done.stderr) == (0, ""), (line, done.returncode, done.stderr)
    return done.stdout.splitlines()


def new_table(count):
    """Returns its listing. Two rows in three are done."""
    shell('rm -rf yard; "$PROGRAM" create yard')
    with open("script", "w") as script:
        for number in range(count):
            script.write(f"insert {'done' if number % 3 else 'open'} {number:0200}\n")

    shell(f"{RUN} script")
    return shell(SCAN)


def clears_finished_jobs(count, pipeline):
    listed = new_table(count)
    assert len(listed) == count
    assert shell(pipeline) == [f"deleted {line.split()[0]}" for line in listed if " done " in line]
    assert shell(SCAN) == [line for line in listed if " open " in line]


clears_finished_jobs(20_000, f"{SCAN} | {PICK} | {RUN}")
