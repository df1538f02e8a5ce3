"""What the scripts in this folder share. They run the built program, $PROGRAM."""
import os
import subprocess

PROGRAM = os.environ["PROGRAM"]


def rowroom(*arguments):
    """Runs a command that has to succeed, and returns the lines that it prints."""
    done = subprocess.run([PROGRAM, *arguments], capture_output=True, text=True)
    assert done.returncode == 0, (arguments[:2], done.returncode, done.stderr)
    return done.stdout.splitlines()


def scan(table):
    """Returns the table's rows by their ids."""
    return dict(line.split(" ", 1) for line in rowroom("scan", table))


def shell(line):
    """Returns the lines that bash prints. Each command has to succeed, with no warning."""
    command = ["bash", "-e", "-o", "pipefail", "-c", line]
    done = subprocess.run(command, capture_output=True, text=True, timeout=50)
    assert (done.returncode, done.stderr) == (0, ""), (line, done.returncode, done.stderr)
    return done.stdout.splitlines()


def write_script(name, lines):
    with open(name, "w") as script:
        script.writelines(f"{line}\n" for line in lines)
