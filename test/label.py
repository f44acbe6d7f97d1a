#!/usr/bin/env python3
"""Runs README.md's examples, and measures each result against the sharp label."""
import math
import os
import runpy

from common import read, repair, write

runpy.run_path(os.path.join(os.path.dirname(__file__), "..", "demo", "label.py"))


def error(name):
    ours, sharp = (read(path).split(b"\n", 3)[3] for path in (name, "sharp.pgm"))
    return math.dist(ours, sharp) / math.sqrt(len(sharp))


def measure(arguments):
    """Returns the exit code, each round's mismatch, and the saved picture's error."""
    code, _, _, table = repair(arguments)
    return code, [float(line.split(b",")[1]) for line in table.splitlines()[1:]], error("out")


for photo, blur in [
    ("streak.pgm", "--streak 21 --angle 20"),
    ("disk.pgm", "--disk 15"),
    ("hook.pgm", "--point light.pgm"),
]:
    code, mismatches, stopped = measure(f"{photo} {blur} --noise 2")
    assert code == 0 and mismatches[-1] <= 2 < mismatches[-2], (photo, code, mismatches)
    assert mismatches == sorted(mismatches, reverse=True), (photo, mismatches)
    assert stopped < 0.65 * error(photo), (photo, stopped, error(photo))

    # With the noise understated, it runs to the limit and amplifies that noise.
    code, mismatches, overdone = measure(f"{photo} {blur} --noise 0 --max-rounds 300")
    assert code == 1 and len(mismatches) == 301, (photo, code)
    assert overdone > 1.25 * stopped, (photo, overdone, stopped)


def repair_shelf(region):
    """Returns the summary, and how far the saved label is from the sharp one."""
    arguments = f"shelf.pgm {region} --point-at 200,150,33,30 --noise-from 500,400,100,100"
    code, summary, picture, _ = repair(arguments)
    assert code == 0, summary
    pixels = picture[-1500 * 1000:]
    rows = (pixels[1500 * y + 900:][:240] for y in range(600, 700))
    write("label.pgm", b"P5\n240 100\n255\n" + b"".join(rows))
    return summary.decode(), error("label.pgm")


summary, in_region = repair_shelf("--region 900,600,240,100")
assert summary == (
    "unshake: saved round 15, whose mismatch of 2.0325 fits within the noise of 2.0524\n"), summary
summary, in_whole = repair_shelf("")
assert summary.startswith("unshake: saved round 5,") and in_region < 0.65 * in_whole, (
    summary, in_region, in_whole)
