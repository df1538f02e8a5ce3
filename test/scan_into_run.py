#!/usr/bin/env python3
"""Feeds `scan` of the built program, $PROGRAM, to `run` on the same table."""
import os
import subprocess

from helpers import PROGRAM, shell

SCAN = '"$PROGRAM" scan yard'
PICK = """awk '$2 == "done" { print "delete " $1 }'"""
RUN = '"$PROGRAM" run yard'


def new_table(count):
    """Returns its listing. Two rows in three are done."""
    shell('rm -rf yard; "$PROGRAM" create yard')
    with open("script", "w") as script:
        for number in range(count):
            script.write(f"insert {'done' if number % 3 else 'open'} {number:0200}\n")

    shell(f"{RUN} script")
    return shell(SCAN)


def clears_finished_jobs(count, pipeline):
    listed = new_table(count)
    assert len(listed) == count
    assert shell(pipeline) == [f"deleted {line.split()[0]}" for line in listed if " done " in line]
    assert shell(SCAN) == [line for line in listed if " open " in line]


def lengthens_finished_jobs(count):
    listed = new_table(count)
    lengthen = """awk '$2 == "done" { print "update " $0 " " $3 }'"""
    answers = shell(f"{SCAN} | {lengthen} | {RUN}")
    assert answers == [f"updated {line.split()[0]}" for line in listed if " done " in line]
    assert shell(SCAN) == [f"{line} {line[-200:]}" if " done " in line else line for line in listed]


def a_listing_that_nobody_reads_holds_up_nobody_and_stays_as_it_was(command):
    new_table(200_000)
    before = shell(f'"$PROGRAM" {command} yard')
    with subprocess.Popen([PROGRAM, command, "yard"], stdout=subprocess.PIPE, text=True) as listing:
        try:
            first = listing.stdout.readline()
            shell(f"{SCAN} | tail -n 1000 | {PICK} | {RUN}")
            shell('"$PROGRAM" insert yard later')
            assert (first + listing.stdout.read()).splitlines() == before
            assert listing.wait() == 0
        finally:
            listing.kill()


def a_scan_into_a_file_keeps_none_of_it_in_memory():
    def peak_kib():
        command = ["sh", "-c", f"exec {SCAN} > listing"]
        return os.wait4(os.posix_spawnp("sh", command, os.environ), 0)[2].ru_maxrss

    # This comes first, since a child's peak starts from this script's own.
    new_table(0)
    when_empty = peak_kib()
    shell(f"seq -f 'insert %08000g' 10000 | {RUN} > /dev/null")
    assert peak_kib() < when_empty + 2048
    assert os.path.getsize("listing") > 80_000_000

    # Here each of the first pages is home to 408 of the largest rows, which come to 3 MB.
    new_table(0)
    shell(f"seq -f 'insert %012g' 2000 | {RUN} > /dev/null")
    shell(f"""{SCAN} | awk '{{ printf "update %s %08152d\\n", $1, NR }}' | {RUN} > /dev/null""")
    assert peak_kib() < when_empty + 2048
    assert os.path.getsize("listing") > 16_000_000


def a_listing_ends_if_its_output_does():
    new_table(20_000)
    assert shell(f"{SCAN} | true || echo $?") == ["141"]
    full = shell(f"{SCAN} 2>&1 > /dev/full || echo $?")
    assert full == ['rowroom: "standard output": the disk is full', "3"], full


a_scan_into_a_file_keeps_none_of_it_in_memory()
a_listing_ends_if_its_output_does()

for count in (0, 2, 20_000, 200_000):
    clears_finished_jobs(count, f"{SCAN} | {PICK} | {RUN}")
    clears_finished_jobs(count, f"(sleep 0.2; {SCAN}) | {PICK} | {RUN}")
    clears_finished_jobs(count, f"{SCAN} | {PICK} | (sleep 0.2; {RUN})")

lengthens_finished_jobs(200_000)

for command in ("scan", "map"):
    a_listing_that_nobody_reads_holds_up_nobody_and_stays_as_it_was(command)
