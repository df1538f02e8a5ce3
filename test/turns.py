#!/usr/bin/env python3
"""Checks that the writers of one `run` of the built program, $PROGRAM, take turns."""
import itertools
import os
import signal
import subprocess
import time

PROGRAM = os.environ["PROGRAM"]

# A turn is one read of a script, which is at most what a pipe holds.
TURN_BYTES = 64 << 10
INSERT = "insert a job from the nightly import\n"


def new_table():
    subprocess.run('rm -rf yard; "$PROGRAM" create yard', shell=True, check=True)
    subprocess.run([PROGRAM, "insert", "yard", "first"], check=True, stdout=subprocess.DEVNULL)


def write(name, text):
    with open(name, "w") as file:
        file.write(text)


def wait_until(is_done):
    deadline = time.monotonic() + 30
    while not is_done():
        assert time.monotonic() < deadline, "there was no answer"
        time.sleep(0.001)


def answers_ahead_of_a_get(run, sender):
    """Sends a get to a busy run, and counts the answers between that and its own. The run is
    stopped meanwhile, so the count doesn't depend on the machine's speed."""
    wait_until(lambda: os.path.getsize("answers") > 0)
    run.send_signal(signal.SIGSTOP)
    os.waitid(os.P_PID, run.pid, os.WSTOPPED | os.WEXITED | os.WNOWAIT)
    with open("answers") as answers:
        answers.seek(0, os.SEEK_END)
        os.write(sender, b"get 0:1\n")
        run.send_signal(signal.SIGCONT)

        later = []
        wait_until(lambda: later.append(answers.read()) or "found 0:1 first" in "".join(later))
        return "".join(later).split("found 0:1 first")[0].count("\n")


def a_request_waits_briefly_beside_a_file():
    new_table()
    write("batch", INSERT * 1_000_000)
    command = [PROGRAM, "run", "yard", "batch", "/dev/stdin"]
    with open("answers", "w") as answers:
        with subprocess.Popen(command, stdin=subprocess.PIPE, stdout=answers) as run:
            try:
                ahead = answers_ahead_of_a_get(run, run.stdin.fileno())
            finally:
                run.kill()

    assert ahead * len(INSERT) < 4 * TURN_BYTES, ahead


def files_run_side_by_side():
    new_table()
    write("batch", INSERT * 100_000)
    answers = subprocess.check_output([PROGRAM, "run", "yard", "batch", "batch", "batch"], text=True)
    turns = [len(list(turn)) for _, turn in itertools.groupby(line[0] for line in answers.splitlines())]
    assert sum(turns) == 300_000 and max(turns) * len(INSERT) < 3 * TURN_BYTES, turns


a_request_waits_briefly_beside_a_file()
files_run_side_by_side()
