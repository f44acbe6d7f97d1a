"""What the scripts share. This has no #! line, so it isn't run as one of them."""
import os
import subprocess

STAR = b"P5 5 1 255 \0(P(\0"
ROUND_0_TABLE = b"round,mismatch,status\n0,0.0000,fits\n"

# The first saves the photo as it is, with that table. The second never ends on STAR, so a run that
# does end was refused before the rounds.
QUICK = ["--disk", "1", "--noise", "0"]
ENDLESS = ["--streak", "2", "--noise", "0", "--max-rounds", "1000000000000"]


def read(path):
    with open(path, "rb") as file:
        return file.read()


def write(path, data):
    with open(path, "wb") as file:
        file.write(data)


def contents(folder):
    return {name: read(f"{folder}/{name}") for name in os.listdir(folder)}


def command(*arguments):
    return [os.environ["PROGRAM"], *arguments]


def unshake(*arguments, stdout=subprocess.PIPE, timeout=60, **options):
    """Runs the built program to its end, and keeps what it prints."""
    return subprocess.run(command(*arguments), stdout=stdout, stderr=subprocess.PIPE,
                          timeout=timeout, **options)


def repair(arguments, cores=None):
    """Returns the exit code, the messages, the picture and the table of a run that saves both."""
    settings = {"STET_CORES": str(cores)} if cores else {}
    run = unshake(*arguments.split(), "-o", "out", "-t", "table", env={**os.environ, **settings},
                  timeout=None)
    assert run.returncode in (0, 1), (cores, run)
    return run.returncode, run.stderr, read("out"), read("table")
