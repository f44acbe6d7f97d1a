#!/usr/bin/env python3
"""Runs full-size photos through the built program, with real vectors and cores."""
import random
import struct

from common import ROUND_0_TABLE, read, repair, unshake, write


def repair_photo(photo, arguments, cores=None):
    write("in", photo)
    code, _, picture, table = repair(f"in {arguments}", cores)
    return code, picture, table


random.seed(1)
photo = b"P6\n# 12 megapixels\n4001 3001\n255\n" + random.randbytes(4001 * 3001 * 3)
every_level = b"P5 256 256 65535\n" + struct.pack(">65536H", *range(65536))

# A single-point blur returns the input bytes exactly.
write("dot", b"P5 3 3 255 ....x....")
for picture in (photo, every_level):
    for point, cores in (("--disk 1", 4), ("--streak 1 --angle 40", 1), ("--point dot", 7)):
        assert repair_photo(picture, f"{point} --noise 0", cores) == (0, picture, ROUND_0_TABLE)

# The number of cores doesn't change a byte.
arguments = "--streak 21 --angle 70 --noise 2 --max-rounds 3"
code, out, table = repair_photo(photo, arguments)
assert code == 1 and len(out) == len(photo) and out != photo and table.endswith(b",hit_limit\n")
assert repair_photo(photo, arguments, cores=1) == (code, out, table)

# Nor does saving in a folder.
assert unshake("in", *arguments.split(), "--into", "done", timeout=None).returncode == code
assert (read("done/in"), read("done/in.csv")) == (out, table)

# A region gets what its window would alone, here at the photo's right edge. The disk's reach is 7.
start = len(photo) - 4001 * 3001 * 3
window = b"P6 1508 714 255\n" + b"".join(
    photo[start + 3 * (4001 * y + 2493):start + 3 * 4001 * (y + 1)] for y in range(993, 1707))
arguments = "--disk 15 --noise 2 --max-rounds 3"
code, alone, table = repair_photo(window, arguments)
expected = bytearray(photo)
for y in range(700):
    at, source = start + 3 * (4001 * (1000 + y) + 2500), 16 + 3 * (1508 * (7 + y) + 7)
    expected[at:at + 3 * 1501] = alone[source:source + 3 * 1501]
assert repair_photo(photo, f"{arguments} --region 2500,1000,1501,700") == (code, expected, table)

# The smallest noise isn't lost on a large, bright patch. One sample in 12 million is off by 1,
# which is a deviation of 0.00029.
rows = [struct.pack(">4001H", *range(65534 - 4000 - y, 65535 - y)) for y in range(3001)]
rows[1500] = struct.pack(">H", 65534 - 4000 - 1500 + 1) + rows[1500][2:]
write("in", b"P5 4001 3001 65535\n" + b"".join(rows))
code, summary, _, _ = repair("in --disk 1 --noise-from 0,0,4001,3001")
assert code == 0 and summary.endswith(b"fits within the noise of 0.0003\n"), summary
