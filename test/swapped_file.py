#!/usr/bin/env python3
"""Swaps a table's file for an exact copy, during a `run` of the built program, $PROGRAM."""
import itertools
import subprocess

from helpers import PROGRAM, rowroom, shell

SWAPS = [
    "mv yard/{0} old; cp old yard/{0}",
    "cp yard/{0} copy; mv copy yard/{0}",
    "ln yard/{0} old; cp old copy; mv copy yard/{0}",
]

for name, swap, is_killed in itertools.product(["heap", "log"], SWAPS, [False, True]):
    case = (name, swap, is_killed)
    shell("rm -rf yard old")
    rowroom("create", "yard")
    rowroom("insert", "yard", "first")

    pipes = dict.fromkeys(["stdin", "stdout", "stderr"], subprocess.PIPE)
    with subprocess.Popen([PROGRAM, "run", "yard"], text=True, **pipes) as run:
        print("get 0:1", file=run.stdin, flush=True)
        assert run.stdout.readline() == "found 0:1 first\n", case

        shell(swap.format(name))
        print("insert second", file=run.stdin, flush=True)
        answer = run.stdout.readline()
        if answer and is_killed:
            run.kill()

        _, error = run.communicate(timeout=30)

    listing = rowroom("scan", "yard")
    if answer:
        assert answer == "inserted 0:2\n", (case, answer)
        assert listing == ["0:1 first", "0:2 second"], (case, listing)
        assert rowroom("insert", "yard", "third") == ["inserted 0:3"], case
    else:
        assert listing == ["0:1 first"], (case, listing)

    if not (answer and is_killed):
        assert run.returncode == 3 and f"yard/{name}" in error, (case, run.returncode, error)
