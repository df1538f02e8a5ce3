#!/usr/bin/env python3
"""Keeps one `run` of the built program, $PROGRAM, going through checkpoints of its own."""
import os
import resource
import signal
import subprocess
import threading

from helpers import PROGRAM, rowroom, scan

MIB = 1 << 20
PAGE_SIZE = 8192

# README.md's limit for the log: 32 MiB, and one request with the page that it changes.
MAX_LOG_SIZE = 32 * MIB + 2 * PAGE_SIZE


def limit_files(max_size):
    resource.setrlimit(resource.RLIMIT_CORE, (0, 0))
    resource.setrlimit(resource.RLIMIT_FSIZE, (max_size, max_size))


def read_without_space(max_file_size, *arguments):
    done = subprocess.run(
        [PROGRAM, *arguments],
        capture_output=True,
        text=True,
        check=True,
        preexec_fn=lambda: limit_files(max_file_size),
    )
    assert "the table's files couldn't be brought up to date" in done.stderr, done.stderr
    return done.stdout.splitlines()


def large_row(number):
    return f"job {number} ".ljust(8000, "x")


def run_until_killed(table, requests, max_file_size):
    """Returns the answers and the exit code. The input stays open, so `run` never gets to the
    checkpoint that it ends with. It's killed after its last answer, unless it dies before that by
    writing past `max_file_size` in a file."""

    def send():
        try:
            for request in requests:
                process.stdin.write(f"{request}\n".encode())
        except BrokenPipeError:
            pass

    process = subprocess.Popen(
        [PROGRAM, "run", table],
        stdin=subprocess.PIPE,
        stdout=subprocess.PIPE,
        bufsize=0,
        preexec_fn=lambda: limit_files(max_file_size),
    )
    sender = threading.Thread(target=send)
    sender.start()
    try:
        with open(process.stdout.fileno(), closefd=False) as output:
            answers = [line.rstrip("\n") for _, line in zip(requests, output)]
        if len(answers) < len(requests):
            process.wait()
    finally:
        process.kill()
        sender.join()

    return answers, process.wait()


def the_log_stays_small_while_one_page_changes_all_day():
    rowroom("create", "busy")
    requests, expected = [], []
    for number in range(1, 13_001):
        requests += [f"insert {large_row(number)}", f"delete 0:{number}"]
        expected += [f"inserted 0:{number}", f"deleted 0:{number}"]

    # That's about 100 MiB of changes, and the last row stays.
    answers, code = run_until_killed("busy", requests[:-1], MAX_LOG_SIZE)
    assert code == -signal.SIGKILL, code
    assert answers == expected[:-1]
    assert scan("busy") == {"0:13000": large_row(13_000)}


def a_kill_after_a_checkpoint_keeps_every_answered_row():
    rowroom("create", "after")
    rows = {f"{page}:1": large_row(page) for page in range(10_000)}
    requests = [f"insert {row}" for row in rows.values()]
    answers, code = run_until_killed("after", requests, 100 * MIB)
    assert code == -signal.SIGKILL, code
    assert answers == [f"inserted {row_id}" for row_id in rows]

    # Two checkpoints have moved rows into the heap file, and saved their entries.
    assert 60 * MIB < os.path.getsize("after/heap") < 70 * MIB
    assert os.path.getsize("after/map") == os.path.getsize("after/heap") // PAGE_SIZE
    assert scan("after") == rows


def a_death_during_a_checkpoint_keeps_every_answered_row():
    rowroom("create", "during")
    rows = [(f"{page}:1", large_row(page)) for page in range(10_000)]
    requests = [f"insert {row}" for _, row in rows]

    # The second checkpoint gets halfway, and stops in the middle of a page.
    torn_at = 48 * MIB + 100
    answers, code = run_until_killed("during", requests, torn_at)
    assert code == 3, code
    assert os.path.getsize("during/heap") == torn_at
    assert len(answers) > torn_at // PAGE_SIZE
    assert answers == [f"inserted {row_id}" for row_id, _ in rows[: len(answers)]]

    # Until there's space, the rows can be read beside a log that's due for its checkpoint.
    listed = [f"{row_id} {row}" for row_id, row in rows[: len(answers)]]
    last_ids = [row_id for row_id, _ in rows[: len(answers)][-300:]]
    for limit in (0, torn_at):
        assert read_without_space(limit, "scan", "during") == listed
        found = read_without_space(limit, "get", "during", *last_ids)
        assert found == [f"found {line}" for line in listed[-300:]]
        assert len(read_without_space(limit, "map", "during")) == len(listed)

    assert sorted(os.listdir("during")) == ["heap", "log", "map"]
    assert scan("during") == dict(rows[: len(answers)])


the_log_stays_small_while_one_page_changes_all_day()
a_kill_after_a_checkpoint_keeps_every_answered_row()
a_death_during_a_checkpoint_keeps_every_answered_row()
