#!/usr/bin/env python3
"""Drives the built program, $PROGRAM, through real pipes, checkpoints and a kill."""
import os
import random
import subprocess

from helpers import PROGRAM, rowroom, scan, write_script

rng = random.Random(1)


def new_rows(count):
    sizes = rng.choices([20, 60, 150, 400, 900, 8152], [30, 30, 20, 10, 9, 1], k=count)
    return [f"job {rng.getrandbits(40)} ".ljust(size, "x") for size in sizes]


def verdicts(table):
    return {line.split()[-1] for line in rowroom("map", table)}


def insert_with_four_writers(table, count):
    waiting = {name: new_rows(count // 4) for name in "1234"}
    for name, rows in waiting.items():
        write_script(name, ["insert " + row for row in reversed(rows)])

    answers = [line.split() for line in rowroom("run", table, *waiting)]
    assert len(answers) == count
    return {row_id: waiting[writer].pop() for writer, _, row_id in answers}


def the_file_stays_its_size_as_rows_come_and_go():
    rowroom("create", "day")
    rows = insert_with_four_writers("day", 200_000)
    size = os.path.getsize("day/heap")
    assert size < 1.03 * sum(8 + len(row) for row in rows.values())

    for _ in range(3):
        leaving = rng.sample(list(rows), 20_000)
        write_script("leaving", ["delete " + row_id for row_id in leaving])
        rowroom("run", "day", "leaving")
        for row_id in leaving:
            del rows[row_id]

        rows.update(insert_with_four_writers("day", 20_000))

    # Without reuse the file would be 30% larger by now.
    assert os.path.getsize("day/heap") < 1.08 * size
    assert scan("day") == rows
    assert verdicts("day") == {"right"}

    with open("day/map", "wb") as noise:
        noise.write(rng.randbytes(20_000))
    rows.update(insert_with_four_writers("day", 20_000))
    assert scan("day") == rows
    rowroom("sweep", "day")
    assert verdicts("day") == {"right"}


def rows_keep_their_ids_as_four_writers_update_them():
    rowroom("create", "growing")
    rows = insert_with_four_writers("growing", 50_000)
    for _ in range(4):
        changes = list(zip(rng.sample(list(rows), 40_000), new_rows(40_000)))
        for writer, name in enumerate("1234"):
            write_script(name, [f"update {row_id} {row}" for row_id, row in changes[writer::4]])

        answers = sorted(line[2:] for line in rowroom("run", "growing", *"1234"))
        assert answers == sorted(f"updated {row_id}" for row_id, _ in changes)
        rows.update(changes)

    in_order = sorted(rows, key=lambda row_id: [int(part) for part in row_id.split(":")])
    assert rowroom("scan", "growing") == [f"{row_id} {rows[row_id]}" for row_id in in_order]
    assert verdicts("growing") == {"right"}

    # No copy is left behind.
    write_script("leaving", ["delete " + row_id for row_id in rows])
    rowroom("run", "growing", "leaving")
    pages = {line.split(" ", 1)[1] for line in rowroom("map", "growing")}
    assert pages == {"free=8176 shown=8160 right"}


def a_trim_gives_back_the_end_of_a_peak():
    rowroom("create", "peak")
    rows = {f"{page}:1": f"job {page} ".ljust(8000, "x") for page in range(9601)}
    write_script("arriving", ["insert " + row for row in rows.values()])
    rowroom("run", "peak", "arriving")
    gone = list(rows)[2168:]
    write_script("leaving", ["delete " + row_id for row_id in gone])
    rowroom("run", "peak", "leaving")
    for row_id in gone:
        del rows[row_id]

    # The file has shrunk by the time of the answer, while the writer is still running.
    command = [PROGRAM, "run", "peak"]
    pipes = {"stdin": subprocess.PIPE, "stdout": subprocess.PIPE}
    with subprocess.Popen(command, text=True, **pipes) as process:
        try:
            print("trim", file=process.stdin, flush=True)
            assert process.stdout.readline() == "trimmed pages=2168 removed=7433\n"
            assert os.path.getsize("peak/heap") == 2168 * 8192
        finally:
            process.kill()

    assert scan("peak") == rows
    assert verdicts("peak") == {"right"}

    # At the next peak the pages come back, and their old ids don't.
    new_ids = [line.split()[1] for line in rowroom("run", "peak", "arriving")]
    assert new_ids == [f"{page}:2" for page in range(2168, 2168 + 9601)]


def a_kill_keeps_the_rows_and_leaves_the_map_wrong():
    large, small = "x" * 8000, "y" * 1000
    rowroom("create", "killed")
    assert rowroom("insert", "killed", large, small) == ["inserted 0:1", "inserted 1:1"]

    # The first writer never says anything, which mustn't hold up the second.
    os.mkfifo("quiet")
    os.mkfifo("busy")
    command = [PROGRAM, "run", "killed", "quiet", "busy"]
    with subprocess.Popen(command, stdout=subprocess.PIPE, text=True) as process:
        try:
            with open("busy", "w") as busy:
                print(f"insert {small}\ndelete 0:1", file=busy, flush=True)
                assert process.stdout.readline() == "2 inserted 1:2\n"
                assert process.stdout.readline() == "2 deleted 0:1\n"
        finally:
            process.kill()

    assert scan("killed") == {"1:1": small, "1:2": small}
    assert verdicts("killed") == {"low", "high"}
    assert rowroom("sweep", "killed") == ["swept pages=2 raised=1 lowered=1 damaged=0"]
    assert rowroom("insert", "killed", large) == ["inserted 0:2"]


the_file_stays_its_size_as_rows_come_and_go()
rows_keep_their_ids_as_four_writers_update_them()
a_trim_gives_back_the_end_of_a_peak()
a_kill_keeps_the_rows_and_leaves_the_map_wrong()
