#!/usr/bin/env python3
"""Runs full-size photos through the built program, with real vectors and cores."""
import os
import random
import struct
import subprocess


def unshake(photo, arguments, **settings):
    with open("in", "wb") as file:
        file.write(photo)
    command = [os.environ["PROGRAM"], "in", *arguments.split(), "-o", "out", "-t", "table"]
    code = subprocess.run(command, env={**os.environ, **settings}).returncode
    return code, open("out", "rb").read(), open("table").read()


random.seed(1)
photo = b"P6\n# 12 megapixels\n4001 3001\n255\n" + random.randbytes(4001 * 3001 * 3)
every_level = b"P5 256 256 65535\n" + struct.pack(">65536H", *range(65536))

# A single-point blur returns the input bytes exactly.
with open("dot", "wb") as file:
    file.write(b"P5 3 3 255 ....x....")
for picture in (photo, every_level):
    for point, cores in (("--disk 1", "4"), ("--streak 1 --angle 40", "1"), ("--point dot", "7")):
        assert unshake(picture, f"{point} --noise 0", STET_CORES=cores) == (
            0, picture, "round,mismatch,status\n0,0.0000,fits\n")

# The number of cores doesn't change a byte.
arguments = "--streak 21 --angle 70 --noise 2 --max-rounds 3"
code, out, table = unshake(photo, arguments)
assert code == 1 and len(out) == len(photo) and out != photo and table.endswith(",hit_limit\n")
assert unshake(photo, arguments, STET_CORES="1") == (code, out, table)

# Nor does saving in a folder.
command = [os.environ["PROGRAM"], "in", *arguments.split(), "--into", "done"]
assert subprocess.run(command).returncode == code
assert (open("done/in", "rb").read(), open("done/in.csv").read()) == (out, table)

# A region gets what its window would alone, here at the photo's right edge. The disk's reach is 7.
start = len(photo) - 4001 * 3001 * 3
window = b"P6 1508 714 255\n" + b"".join(
    photo[start + 3 * (4001 * y + 2493):start + 3 * 4001 * (y + 1)] for y in range(993, 1707))
arguments = "--disk 15 --noise 2 --max-rounds 3"
code, alone, table = unshake(window, arguments)
expected = bytearray(photo)
for y in range(700):
    at, source = start + 3 * (4001 * (1000 + y) + 2500), 16 + 3 * (1508 * (7 + y) + 7)
    expected[at:at + 3 * 1501] = alone[source:source + 3 * 1501]
assert unshake(photo, f"{arguments} --region 2500,1000,1501,700") == (code, expected, table)

# The smallest noise isn't lost on a large, bright patch. One sample in 12 million is off by 1,
# which is a deviation of 0.00029.
rows = [struct.pack(">4001H", *range(65534 - 4000 - y, 65535 - y)) for y in range(3001)]
rows[1500] = struct.pack(">H", 65534 - 4000 - 1500 + 1) + rows[1500][2:]
with open("in", "wb") as file:
    file.write(b"P5 4001 3001 65535\n" + b"".join(rows))
arguments = "in --disk 1 --noise-from 0,0,4001,3001 -o out -t table"
run = subprocess.run([os.environ["PROGRAM"], *arguments.split()], capture_output=True, check=True)
assert run.stderr.endswith(b"fits within the noise of 0.0003\n"), run
