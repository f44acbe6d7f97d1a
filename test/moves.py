#!/usr/bin/env python3
"""Moves and deletes the inputs on a real disk, once the command has accepted its outputs."""
import fcntl
import os
import subprocess
import sys
import termios
import time

from common import command, contents, write

PHOTO = b"P5 2000 1000 255 " + b"ab" * 1000000  # The runtime grows a pipe, but not this far.
CROP = b"P5 3 3 255 ....\xff...."  # It gets two warnings.
PAGE = os.sysconf("SC_PAGE_SIZE")
START = os.getcwd()


def start(name, outputs, **streams):
    os.makedirs(f"{START}/{name}/done")
    os.chdir(f"{START}/{name}")
    write("photo", PHOTO)
    write("crop", CROP)
    arguments = ["photo", "--point", "crop", "--noise", "0", *outputs]
    return subprocess.Popen(command(*arguments), **streams)


def bytes_waiting(pipe):
    return int.from_bytes(fcntl.ioctl(pipe, termios.FIONREAD, bytes(4)), sys.byteorder)


def run_while(name, outputs, meddle):
    """Holds the command before its rounds, since its first warning takes a pipe's last page."""
    reader, writer = os.pipe()
    fcntl.fcntl(writer, fcntl.F_SETPIPE_SZ, 2 * PAGE)
    os.write(writer, b"\n" * PAGE)
    process = start(name, outputs, stderr=writer)
    os.close(writer)
    deadline = time.monotonic() + 60
    try:
        while bytes_waiting(reader) == PAGE:
            assert time.monotonic() < deadline, name
            time.sleep(0.001)
        subprocess.run(meddle, shell=True, check=True)
    finally:
        with open(reader) as errors:
            lines = errors.read().strip().splitlines()[2:]
    return process.wait(), lines


for kind, outputs in enumerate((["--into", "done"], ["-o", "done/photo", "-t", "done/photo.csv"])):
    for source, data in (("photo", PHOTO), ("crop", CROP)):
        for name in ("photo", "photo.csv"):
            case = f"{kind}-{source}-{name}"
            for number, way in enumerate(("mv", "ln", "ln -sr")):
                result = run_while(f"{case}-{number}", outputs, f"{way} {source} done/{name}")
                assert result == (3, [f"unshake: done/{name}: it would overwrite the {source}"]), (
                    case, way, result)
                assert contents("done") == {name: data}, (case, way)

            # Many disks give a deleted file's number to the next new one.
            result = run_while(case, outputs, f"rm {source}; echo old > new; mv new done/{name}")
            assert result[0] == 0 and contents("done")["photo"] == PHOTO, (case, result)

# The folder itself may be swapped for a link.
assert run_while("beside", ["--into", "done"], "rmdir done; ln -s . done") == (
    3, ["unshake: done/photo: it would overwrite the photo"])
assert run_while("above", ["--into", "done"], "rmdir done; ln -s .. done") == (
    3, ["unshake: done: it's reached through a link inside itself, so give its real path"])

# So may a name in it, which is then refused in the command's own words.
assert run_while("picture", ["--into", "done"], "touch other; ln -s ../other done/photo") == (
    3, ["unshake: done/photo: it's a link"])
assert run_while("table", ["--into", "done"], "touch other; ln -s ../other done/photo.csv") == (
    3, ["unshake: done/photo.csv: it's a link; the picture was saved, but not its table"])
assert contents("done") == {"photo": PHOTO, "photo.csv": b""}

# A picture that goes down a pipe can take any time, so the table's name is looked at once more.
process = start("slow", ["-o", "/dev/stdout", "-t", "done/table"], stdout=subprocess.PIPE,
                stderr=subprocess.PIPE, bufsize=0)
first = process.stdout.read(1)
os.rename("photo", "done/table")
rest, errors = process.communicate(timeout=60)
assert (process.returncode, first + rest, contents("done")) == (3, PHOTO, {"table": PHOTO}), errors
assert errors.endswith(b"would overwrite the photo; the picture was saved, but not its table\n")
