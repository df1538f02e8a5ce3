#!/usr/bin/env python3
"""Leaves a listing of the built program, $PROGRAM, unread while it has something to report."""
import os
import subprocess
import time

PROGRAM = os.environ["PROGRAM"]
ROW = "x" * 500


def shell(line):
    subprocess.run(["bash", "-ec", line], check=True, stdout=subprocess.DEVNULL)


def damage(page):
    return f"printf Z | dd of=yard/heap bs=1 seek={page * 8192 + 100} conv=notrunc status=none"


def wait_until_stuck(process):
    """Returns once it has been asleep for a while."""
    naps = 0
    while naps < 5:
        time.sleep(0.02)
        assert process.poll() is None, "it should be waiting for its reader"
        with open(f"/proc/{process.pid}/stat") as stat:
            naps = naps + 1 if stat.read().rsplit(") ", 1)[1][0] == "S" else 0


def a_scan_into_a_pager_lets_go_of_a_damaged_table():
    shell(f'cp -r healthy yard; {damage(600)}')
    streams = {"stdout": subprocess.PIPE, "stderr": subprocess.STDOUT}
    with subprocess.Popen([PROGRAM, "scan", "yard"], text=True, **streams) as scan:
        try:
            wait_until_stuck(scan)
            shell('"$PROGRAM" insert yard urgent')
            lines = scan.stdout.read().splitlines()
            assert scan.wait() == 1
        finally:
            scan.kill()

    lines.remove("rowroom: page 600 is damaged")
    assert lines == [f"{page}:{n} {ROW}" for page in range(1250) if page != 600 for n in range(1, 17)]


shell(f'"$PROGRAM" create healthy; yes "insert {ROW}" | head -n 20000 | "$PROGRAM" run healthy')
a_scan_into_a_pager_lets_go_of_a_damaged_table()
