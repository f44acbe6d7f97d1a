#!/usr/bin/env python3
"""Checks that the built program still writes the bytes that it did before it was tuned.

These photos and blurs are too large for src/plain.tests, so each has a digest of its results.
"""
import hashlib
import random

from common import repair, write


def save(name, width, height, channels, white, level):
    size = 1 if white < 256 else 2
    rows = (b"".join(level(x, y, c).to_bytes(size, "big")
                     for x in range(width) for c in range(channels)) for y in range(height))
    header = b"P%d\n%d %d\n%d\n" % (5 if channels == 1 else 6, width, height, white)
    write(name, header + b"".join(rows))


def bars(white):
    """Black and white bars with noise, which drive the guess past both ends of its range."""
    return lambda x, y, c: abs((x // 9 + y // 14 + c) % 2 * white - int(
        random.random() * (white // 8 + 1)))


random.seed(1)
save("color", 1100, 301, 3, 255, bars(255))
save("deep", 1024, 130, 3, 65535, bars(65535))
save("gray", 3100, 67, 1, 4095, bars(4095))
save("narrow", 3, 2000, 1, 100, bars(100))
save("curve", 51, 41, 1, 255, lambda x, y, _: int(
    max(0, 200 - 70 * abs(y - 8 - (x - 21) ** 2 / 24))) if 4 < x < 46 else 0)

CASES = [
    ("color --streak 20 --angle 30 --noise 0 --max-rounds 9", "23b6137c289d7f13"),
    ("color --streak 60 --angle 115 --noise 0 --max-rounds 4", "c057e32c41481198"),
    ("color --streak 200 --angle 177 --noise 0 --max-rounds 3", "7bb9e68545697966"),
    ("color --streak 3 --angle 45 --noise 5", "dd2dd3d17112e489"),
    ("color --streak 3 --angle 45 --noise 30", "edd281def89f6619"),
    ("color --streak 20 --angle 30 --noise 88", "d21a53f9569bd13f"),
    ("color --disk 30 --noise 0 --max-rounds 3", "7de1b7e24d42c533"),
    ("color --point curve --noise 0 --max-rounds 5", "51e835ab75110001"),
    ("deep --streak 41 --angle 8 --noise 0 --max-rounds 6", "d9625800ef571916"),
    ("deep --streak 129 --angle 90 --noise 0 --max-rounds 3", "ea83a9a250571fbb"),
    ("deep --disk 4.5 --noise 4000", "31c097e07de25480"),
    ("deep --disk 4.5 --noise 11000", "ee18e0b9178aa552"),
    ("deep --point curve --noise 0 --max-rounds 4", "afa6c26b6e40cd0e"),
    ("gray --streak 1700 --noise 0 --max-rounds 2", "da1d39b8c483b6d3"),
    ("gray --streak 1700 --angle 1 --noise 0 --max-rounds 2", "0c72275a35fca8f9"),
    ("gray --disk 15 --noise 0 --max-rounds 5", "640d6ce5d3043fd7"),
    ("narrow --streak 40 --angle 88 --noise 0 --max-rounds 30", "ed4d033b2858ddb4"),
    ("narrow --disk 3 --noise 99", "2d2aeaaf0e79fc5f"),
]

for arguments, expected in CASES:
    for cores in (1, 3, 16):
        code, messages, picture, table = repair(arguments, cores)
        digest = hashlib.sha256(b"%d" % code + messages + picture + table).hexdigest()[:16]
        assert digest == expected, (arguments, cores, digest)
