#!/usr/bin/env python3
"""Runs full-size photos through the built program, with real vectors and cores."""
import os
import random
import struct
import subprocess


def unshake(photo, arguments, **settings):
    with open("in", "wb") as file:
        file.write(photo)
    command = [os.environ["PROGRAM"], "in", *arguments.split(), "-o", "out", "-t", "table"]
    code = subprocess.run(command, env={**os.environ, **settings}).returncode
    return code, open("out", "rb").read(), open("table").read()


random.seed(1)
photo = b"P6\n# 12 megapixels\n4001 3001\n255\n" + random.randbytes(4001 * 3001 * 3)
every_level = b"P5 256 256 65535\n" + struct.pack(">65536H", *range(65536))

# A single-point blur returns the input bytes exactly.
with open("dot", "wb") as file:
    file.write(b"P5 3 3 255 ....x....")
for picture in (photo, every_level):
    for point, cores in (("--disk 1", "4"), ("--streak 1 --angle 40", "1"), ("--point dot", "7")):
        assert unshake(picture, f"{point} --noise 0", STET_CORES=cores) == (
            0, picture, "round,mismatch,status\n0,0.0000,fits\n")

# The number of cores doesn't change a byte.
arguments = "--streak 21 --angle 70 --noise 2 --max-rounds 3"
code, out, table = unshake(photo, arguments)
assert code == 1 and len(out) == len(photo) and out != photo and table.endswith(",hit_limit\n")
assert unshake(photo, arguments, STET_CORES="1") == (code, out, table)
