#!/usr/bin/env python3
"""Checks that the writers of one `run` of the built program, $PROGRAM, take turns."""
import contextlib
import itertools
import os
import signal
import subprocess
import time

from helpers import PROGRAM, rowroom, shell

# A turn is one read of a script, which is at most what a pipe holds.
TURN_BYTES = 64 << 10

# A request may wait for three turns, and for those that fit in the millisecond or so between a busy
# run's looks for input.
MAX_TURNS = 10
INSERT = "insert a job from the nightly import\n"


def new_table():
    shell("rm -rf yard")
    rowroom("create", "yard")
    rowroom("insert", "yard", "first")


def write(name, text):
    with open(name, "w") as file:
        file.write(text)


def wait_until(is_done):
    deadline = time.monotonic() + 30
    while not is_done():
        assert time.monotonic() < deadline, "there was no answer"
        time.sleep(0.001)


def answers_ahead_of_a_get(run, sender):
    """Sends a get to a busy run, and counts the answers between that and its own. The run is
    stopped meanwhile, so it doesn't matter how long this script takes to send it."""
    wait_until(lambda: os.path.getsize("answers") > 0)
    run.send_signal(signal.SIGSTOP)
    os.waitid(os.P_PID, run.pid, os.WSTOPPED | os.WEXITED | os.WNOWAIT)
    with open("answers") as answers:
        answers.seek(0, os.SEEK_END)
        os.write(sender, b"get 0:1\n")
        run.send_signal(signal.SIGCONT)

        later = []
        wait_until(lambda: later.append(answers.read()) or "found 0:1 first" in "".join(later))
        return "".join(later).split("found 0:1 first")[0].count("\n")


def a_request_waits_briefly(busy_scripts, line, idle_count, is_named_first):
    """Each busy script is a file, a pipe or standard input, and has the same line over and over."""
    new_table()
    with contextlib.ExitStack() as stack:
        def start(*command, **options):
            process = stack.enter_context(subprocess.Popen(command, **options))
            stack.callback(process.kill)
            return process

        def new_pipe():
            ends = os.pipe()
            for end in ends:
                stack.callback(os.close, end)
            return ends

        pipes = [new_pipe() for _ in range(1 + idle_count)]
        names = [f"/dev/fd/{end}" for end, _ in pipes]
        for script in busy_scripts:
            if script == "pipe":
                pipes.append(new_pipe())
                start("cat", "batch", stdout=pipes[-1][1])
                script = f"/dev/fd/{pipes[-1][0]}"

            names.insert(len(names) if is_named_first else 0, script)

        run = start(
            *[PROGRAM, "run", "yard", *names],
            stdin=stack.enter_context(open("batch")),
            stdout=stack.enter_context(open("answers", "w")),
            pass_fds=[end for end, _ in pipes],
        )
        ahead = answers_ahead_of_a_get(run, pipes[0][1])

    case = (busy_scripts, line, idle_count, is_named_first)
    assert ahead * len(line) < MAX_TURNS * TURN_BYTES * len(busy_scripts), (case, ahead)


def files_run_side_by_side():
    new_table()
    write("batch", INSERT * 100_000)
    answers = rowroom("run", "yard", "batch", "batch", "batch")
    turns = [len(list(turn)) for _, turn in itertools.groupby(line[0] for line in answers)]
    assert sum(turns) == 300_000 and max(turns) * len(INSERT) < 3 * TURN_BYTES, turns


BUSY_SCRIPTS = [["batch"], ["/dev/stdin"], ["pipe"], ["batch", "batch", "pipe"]]

# Some of these never sync, and some never reach the table. They're short, so a turn has thousands.
for line in ["insert x\n", "get 9:9\n", "what\n"]:
    write("batch", line * (128 * TURN_BYTES // len(line)))
    for scripts, idle, is_first in itertools.product(BUSY_SCRIPTS, [0, 30], [False, True]):
        a_request_waits_briefly(scripts, line, idle, is_first)

files_run_side_by_side()
