#!/usr/bin/env python3
"""Tries --into on a real disk, under the limits that the built program enforces."""
import os
import subprocess

from common import ENDLESS, QUICK, ROUND_0_TABLE, STAR, contents, unshake, write


def save_into(folder, photo, options):
    return unshake("--into", folder, photo, *options, input=STAR)


def folder_listings():
    """Each folder's files, and its time, which shows even a name that was made and removed."""
    return {top: (os.stat(top).st_mtime_ns, sorted(files)) for top, _, files in os.walk("..")}


os.makedirs("top/work/shots")
os.mkdir("top/elsewhere")
os.chdir("top/work")
odd_names = (os.fsdecode(b"caf\xe9"), "a" * 251, "back\\slash")
for name in ("star", "a" * 252, *odd_names):
    write(f"shots/{name}", STAR)
os.symlink("../elsewhere", "away")
os.symlink("nowhere", "broken")

# Missing folders are created wherever the path leads, though the limits only list the last.
for folder in ("a/b/c", "../d/e/", "away/f/g", "away/../h/i", f"{os.getcwd()}/j/./k//"):
    run = save_into(folder, "shots/star", QUICK)
    assert run.returncode == 0 and run.stderr.count(b"\n") == 1, run
    assert contents(folder) == {"star": STAR, "star.csv": ROUND_0_TABLE}, folder

# The name keeps its very bytes.
for number, name in enumerate(odd_names):
    assert save_into(f"named{number}", f"shots/{name}", QUICK).returncode == 0, name
    assert contents(f"named{number}") == {name: STAR, f"{name}.csv": ROUND_0_TABLE}, name

# A photo that's piped in has no name of its own, so it needs -o and -t.
for photo in ("/dev/stdin", "/dev/fd/0", "/proc/self/fd/0"):
    before = folder_listings()
    run = save_into("day", photo, QUICK)
    assert (run.returncode, run.stdout) == (2, b""), run
    assert b"--into" in run.stderr and b"use -o and -t" in run.stderr, run
    assert folder_listings() == before, photo

    assert unshake(photo, *QUICK, "-o", "/dev/stdout", "-t", "/dev/null", input=STAR).stdout == STAR

# A named pipe does have one, and a crop needs none.
os.mkfifo("shots/pipe")
writer = subprocess.Popen(["timeout", "60", "cp", "shots/star", "shots/pipe"])
assert save_into("piped", "shots/pipe", QUICK).returncode == 0 and writer.wait() == 0
assert contents("piped") == {"pipe": STAR, "pipe.csv": ROUND_0_TABLE}
run = save_into("cropped", "shots/star", ["--point", "/dev/stdin", "--noise", "10"])
assert run.returncode == 0, run

# A refusal comes before the rounds, and leaves no folder, however far it might have got.
os.mkdir("linked")
os.symlink("../shots/star", "linked/star")
deep = "/".join(["y" * 199] * 21)[:4090]
before = folder_listings()
for photo, folder, named in (
    *(("star", bad, bad) for bad in (
        "/proc", "/proc/x/y", "/sys", "/sys/x", "/dev/null", "/dev/null/x", "broken", "broken/x",
        "shots/new/..", "new/../shots", f"new/{'x' * 256}/y")),
    ("star", "linked", "linked/star"),
    ("star", deep, f"{deep}/star.csv"),
    ("a" * 252, "new/june", f"new/june/{'a' * 252}.csv"),
):
    run = save_into(folder, f"shots/{photo}", ENDLESS)
    assert (run.returncode, run.stdout) == (3, b""), run
    assert run.stderr.startswith(f"unshake: {named}: ".encode()), run
    assert run.stderr.count(b"\n") == 1 and folder_listings() == before, run

run = save_into("away/../work/shots", "shots/star", ENDLESS)
assert (run.returncode, run.stderr) == (2, b"unshake: --into would overwrite the photo\n"), run
assert folder_listings() == before
