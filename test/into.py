#!/usr/bin/env python3
"""Tries --into on a real disk, under the limits that the built program enforces."""
import os
import subprocess

STAR = b"P5 5 1 255 \0(P(\0"
TABLE = b"round,mismatch,status\n0,0.0000,fits\n"
QUICK = ["--disk", "1", "--noise", "0"]
ENDLESS = ["--streak", "2", "--noise", "0", "--max-rounds", "1000000000000"]


def unshake(photo, options, folder):
    command = [os.environ["PROGRAM"], "--into", folder, photo, *options]
    return subprocess.run(command, input=STAR, capture_output=True, timeout=60)


def contents(folder):
    return {name: open(f"{folder}/{name}", "rb").read() for name in os.listdir(folder)}


def everything():
    """A folder's time would show even a name that was made and then removed."""
    return {top: (os.stat(top).st_mtime_ns, sorted(files)) for top, _, files in os.walk("..")}


os.makedirs("top/work/shots")
os.mkdir("top/elsewhere")
os.chdir("top/work")
odd_names = (os.fsdecode(b"caf\xe9"), "a" * 251, "back\\slash")
for name in ("star", "a" * 252, *odd_names):
    with open(f"shots/{name}", "wb") as file:
        file.write(STAR)
os.symlink("../elsewhere", "away")
os.symlink("nowhere", "broken")

# Missing folders are created wherever the path leads, though the limits only list the last.
for folder in ("a/b/c", "../d/e/", "away/f/g", "away/../h/i", f"{os.getcwd()}/j/./k//"):
    run = unshake("shots/star", QUICK, folder)
    assert run.returncode == 0 and run.stderr.count(b"\n") == 1, run
    assert contents(folder) == {"star": STAR, "star.csv": TABLE}, folder

# The name keeps its very bytes.
for number, name in enumerate(odd_names):
    assert unshake(f"shots/{name}", QUICK, f"named{number}").returncode == 0, name
    assert contents(f"named{number}") == {name: STAR, f"{name}.csv": TABLE}, name

# A photo that's piped in has no name of its own, so it needs -o and -t.
for photo in ("/dev/stdin", "/dev/fd/0", "/proc/self/fd/0"):
    before = everything()
    run = unshake(photo, QUICK, "day")
    assert (run.returncode, run.stdout) == (2, b""), run
    assert b"--into" in run.stderr and b"use -o and -t" in run.stderr, run
    assert everything() == before, photo

    command = [os.environ["PROGRAM"], photo, *QUICK, "-o", "/dev/stdout", "-t", "/dev/null"]
    assert subprocess.run(command, input=STAR, capture_output=True, timeout=60).stdout == STAR

# A named pipe does have one, and a crop needs none.
os.mkfifo("shots/pipe")
writer = subprocess.Popen(["timeout", "60", "cp", "shots/star", "shots/pipe"])
assert unshake("shots/pipe", QUICK, "piped").returncode == 0 and writer.wait() == 0
assert contents("piped") == {"pipe": STAR, "pipe.csv": TABLE}
assert unshake("shots/star", ["--point", "/dev/stdin", "--noise", "10"], "cropped").returncode == 0

# A refusal comes before the rounds, and leaves no folder, however far it might have got.
os.mkdir("linked")
os.symlink("../shots/star", "linked/star")
deep = "/".join(["y" * 199] * 21)[:4090]
before = everything()
for photo, folder, named in (
    *(("star", bad, bad) for bad in (
        "/proc", "/proc/x/y", "/sys", "/sys/x", "/dev/null", "/dev/null/x", "broken", "broken/x",
        "shots/new/..", "new/../shots", f"new/{'x' * 256}/y")),
    ("star", "linked", "linked/star"),
    ("star", deep, f"{deep}/star.csv"),
    ("a" * 252, "new/june", f"new/june/{'a' * 252}.csv"),
):
    run = unshake(f"shots/{photo}", ENDLESS, folder)
    assert (run.returncode, run.stdout) == (3, b""), run
    assert run.stderr.startswith(f"unshake: {named}: ".encode()), run
    assert run.stderr.count(b"\n") == 1 and everything() == before, run

run = unshake("shots/star", ENDLESS, "away/../work/shots")
assert (run.returncode, run.stderr) == (2, b"unshake: --into would overwrite the photo\n"), run
assert everything() == before
