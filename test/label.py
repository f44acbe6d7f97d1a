#!/usr/bin/env python3
"""Runs README.md's examples, and measures each result against the sharp label."""
import math
import os
import runpy
import subprocess

runpy.run_path(os.path.join(os.path.dirname(__file__), "..", "demo", "label.py"))


def error(name):
    ours, sharp = (open(path, "rb").read().split(b"\n", 3)[3] for path in (name, "sharp.pgm"))
    return math.dist(ours, sharp) / math.sqrt(len(sharp))


def unshake(arguments):
    command = [os.environ["PROGRAM"], *arguments.split(), "-o", "out.pgm", "-t", "rounds.csv"]
    code = subprocess.run(command).returncode
    rows = [line.split(",") for line in open("rounds.csv").read().splitlines()[1:]]
    return code, [float(row[1]) for row in rows], error("out.pgm")


for photo, blur in [
    ("streak.pgm", "--streak 21 --angle 20"),
    ("disk.pgm", "--disk 15"),
    ("hook.pgm", "--point light.pgm"),
]:
    code, mismatches, stopped = unshake(f"{photo} {blur} --noise 2")
    assert code == 0 and mismatches[-1] <= 2 < mismatches[-2], (photo, code, mismatches)
    assert mismatches == sorted(mismatches, reverse=True), (photo, mismatches)
    assert stopped < 0.65 * error(photo), (photo, stopped, error(photo))

    # With the noise understated, it runs to the limit and amplifies that noise.
    code, mismatches, overdone = unshake(f"{photo} {blur} --noise 0 --max-rounds 300")
    assert code == 1 and len(mismatches) == 301, (photo, code)
    assert overdone > 1.25 * stopped, (photo, overdone, stopped)
