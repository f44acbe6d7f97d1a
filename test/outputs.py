#!/usr/bin/env python3
"""Tries the kinds of output that only a real system has, before and after the rounds."""
import os
import subprocess

from common import ENDLESS, QUICK, ROUND_0_TABLE, STAR, read, unshake, write

write("star", STAR)
os.mkdir("saved")
os.mkfifo("pipe")
os.symlink("missing/x", "to_missing")
os.symlink("/dev/stdout", "to_stdout")


def save_star(options, out, table, **streams):
    return unshake("star", *options, "-o", out, "-t", table, **streams)


# A folder's time would show even a file that was made and then removed. Nobody reads the pipe, so
# to open it would hang.
os.utime("saved", (0, 0))
for bad in ("to_missing", "/proc/x", "/sys/x", "/dev/stdot", "/dev/missing/x", "/dev/null/x",
            "/dev/fd/99", "/dev", "."):
    for outputs in ((bad, "saved/x"), ("saved/x", bad), ("pipe", bad), ("/dev/stdout", bad)):
        run = save_star(ENDLESS, *outputs)
        assert (run.returncode, run.stdout) == (3, b""), (outputs, run)
        assert run.stderr.startswith(f"unshake: {bad}: ".encode()), (outputs, run)
        assert run.stderr.count(b"\n") == 1 and os.stat("saved").st_mtime == 0, (outputs, run)

# A device can only fail once the rounds are over.
run = save_star(QUICK, "/dev/stdout", "/dev/full")
assert (run.returncode, run.stdout, run.stderr) == (
    3, STAR, b"unshake: /dev/full: the disk is full; the picture was saved, but not its table\n")

# A standard stream is written in order, even when it leads to a file.
for stream in ("/dev/stdout", "//dev/stdout", "/dev/fd/1", "/proc/self/fd/1", "to_stdout"):
    assert save_star(QUICK, "/dev/null", stream).stdout == ROUND_0_TABLE, stream
    with open("redirected", "wb") as file:
        assert save_star(QUICK, stream, "/dev/null", stdout=file).returncode == 0, stream
    assert read("redirected") == STAR, stream

# A named pipe is only opened once, or its reader would stop too soon.
reader = subprocess.Popen(["timeout", "60", "cat", "pipe"], stdout=subprocess.PIPE)
assert save_star(QUICK, "pipe", "saved/table").returncode == 0
assert reader.communicate()[0] == STAR

# A name that only passes through /dev is an ordinary file's.
assert save_star(QUICK, f"/dev/..{os.getcwd()}/saved/x", "/dev/null").returncode == 0
assert read("saved/x") == STAR
