#!/usr/bin/env python3
"""Leaves a listing of the built program, $PROGRAM, unread while it has something to report."""
import contextlib
import itertools
import os
import resource
import signal
import subprocess
import time

from helpers import PROGRAM, rowroom, shell, write_script

ROW = "x" * 500


def damage(page):
    return f"printf Z | dd of=yard/heap bs=1 seek={page * 8192 + 100} conv=notrunc status=none"


def wait_until_stuck(process):
    """Returns once it has been asleep for a while."""
    naps = 0
    while naps < 5:
        time.sleep(0.02)
        assert process.poll() is None, "it should be waiting for its reader"
        with open(f"/proc/{process.pid}/stat") as stat:
            naps = naps + 1 if stat.read().rsplit(") ", 1)[1][0] == "S" else 0


def a_scan_into_a_pager_lets_go_of_a_damaged_table():
    shell(f'cp -r healthy yard; {damage(600)}')
    streams = {"stdout": subprocess.PIPE, "stderr": subprocess.STDOUT}
    with subprocess.Popen([PROGRAM, "scan", "yard"], text=True, **streams) as scan:
        try:
            first = scan.stdout.readline()
            rowroom("insert", "yard", "urgent")
            lines = (first + scan.stdout.read()).splitlines()
            assert scan.wait() == 1
        finally:
            scan.kill()

    lines.remove("rowroom: page 600 is damaged")
    assert lines == [f"{page}:{n} {ROW}" for page in range(1250) if page != 600 for n in range(1, 17)]


# Each thing that a listing may have to report, and the largest file that it may write.
TROUBLES = [
    (f"{damage(0)}; {damage(600)}; {damage(1249)}", resource.RLIM_INFINITY),
    ("truncate -s 8192 yard/heap", resource.RLIM_INFINITY),
    ("rm yard/map; mkfifo yard/map", resource.RLIM_INFINITY),
    ("printf torn >> yard/log", resource.RLIM_INFINITY),
    ("printf torn >> yard/log", 0),
]


def start_listing(command, trouble, max_file_size, **streams):
    shell(f"rm -rf yard; cp -r healthy yard; {trouble}")
    return subprocess.Popen(
        [PROGRAM, command, "yard"],
        text=True,
        preexec_fn=lambda: resource.setrlimit(resource.RLIMIT_FSIZE, (max_file_size, max_file_size)),
        **streams,
    )


def full_pipe():
    """Returns its two ends. It's full of empty lines, and takes no more, like a paused terminal."""
    reader, writer = os.pipe()
    os.set_blocking(writer, False)
    with contextlib.suppress(BlockingIOError):
        while True:
            os.write(writer, b"\n" * 4096)

    os.set_blocking(writer, True)
    return reader, writer


def a_listing_lets_go_whatever_it_has_to_report(command, trouble, max_file_size, is_merged):
    case = (command, trouble, max_file_size, is_merged)
    pipes = {"stdout": subprocess.PIPE, "stderr": subprocess.PIPE}
    with start_listing(command, trouble, max_file_size, **pipes) as read_at_once:
        listed, reports = (text.splitlines() for text in read_at_once.communicate())
        assert reports, case

    reader, writer = full_pipe()
    streams = {"stdout": writer if is_merged else subprocess.DEVNULL, "stderr": writer}
    with start_listing(command, trouble, max_file_size, **streams) as unread, open(reader) as pipe:
        try:
            os.close(writer)
            wait_until_stuck(unread)

            # A torn end isn't dropped before that's been said.
            assert os.path.getsize("yard/log") == (32 if "torn" in trouble else 28), case
            assert is_free("yard"), case
            lines = pipe.read().lstrip("\n").splitlines()
            assert unread.wait() == read_at_once.returncode, case
        finally:
            unread.kill()

    early = 1 if "torn" in trouble else 0
    assert lines == reports[:early] + (listed if is_merged else []) + reports[early:], case


def is_free(table):
    """Waits for the table as a command would, but leaves its troubles as they are."""
    return subprocess.run(["flock", "--wait", "10", table, "true"]).returncode == 0


def a_listing_still_reports_if_its_output_is_closed():
    pipes = {"stdout": subprocess.PIPE, "stderr": subprocess.PIPE}
    with start_listing("scan", damage(0), resource.RLIM_INFINITY, **pipes) as scan:
        scan.stdout.close()
        assert scan.stderr.read() == "rowroom: page 0 is damaged\n"
        assert scan.wait() == -signal.SIGPIPE


rowroom("create", "healthy")
write_script("arriving", [f"insert {ROW}"] * 20_000)
rowroom("run", "healthy", "arriving")

a_scan_into_a_pager_lets_go_of_a_damaged_table()
a_listing_still_reports_if_its_output_is_closed()

for command, trouble, is_merged in itertools.product(["scan", "map"], TROUBLES, [False, True]):
    a_listing_lets_go_whatever_it_has_to_report(command, *trouble, is_merged)
