"""Writes a label, four smeared photos of it and a crop of a shaken light to the working folder.

Each photo averages the label over the places where the camera pointed, and gets noise of 2 levels.
None of this uses the command's own idea of a streak or a disk.
"""
import math
import random
from collections import Counter

WIDTH, HEIGHT, NOISE = 240, 100, 2
LINES = ["LOT 4827", "EXP 2029"]
FONT = {  # seven rows of five dots, in hex
    " ": "00000000000000", "E": "1f10101e10101f", "L": "1010101010101f", "O": "0e11111111110e",
    "P": "1e11111e101010", "T": "1f040404040404", "X": "11110a040a1111", "0": "0e11131519110e",
    "2": "0e11010204081f", "4": "02060a121f0202", "7": "1f010204080808", "8": "0e11110e11110e",
    "9": "0e11110f01020c",
}


def label(x, y):
    line, row = divmod((y - 16) // 4, 10)
    place, column = divmod((x - 26) // 4, 6)
    if 0 <= line < len(LINES) and 0 <= place < len(LINES[line]) and row < 7 and column < 5:
        if bytes.fromhex(FONT[LINES[line][place]])[row] & (16 >> column):
            return 25
    on_box = y < 6 + x // 60 or x < 8  # the label's corner runs out of the frame
    return 90 if on_box else 215


def smear(scene, path):
    weights = Counter()
    for x, y in path:
        for dx in (math.floor(x), math.floor(x) + 1):
            for dy in (math.floor(y), math.floor(y) + 1):
                weights[dx, dy] += (1 - abs(x - dx)) * (1 - abs(y - dy)) / len(path)
    return lambda x, y: sum(w * scene(x - dx, y - dy) for (dx, dy), w in weights.items())


def save(name, scene, width=WIDTH, height=HEIGHT, noise=NOISE):
    levels = (scene(x, y) + random.gauss(0, noise) for y in range(height) for x in range(width))
    with open(name, "wb") as file:
        file.write(b"P5\n%d %d\n255\n" % (width, height))
        file.write(bytes(min(max(round(level), 0), 255) for level in levels))


random.seed(1)
sharp = {(x, y): label(x, y) for y in range(-20, HEIGHT + 20) for x in range(-20, WIDTH + 20)}
times = [(i + 0.5) / 200 - 0.5 for i in range(200)]
angle = math.radians(20)
streak = [(21 * t * math.cos(angle), -21 * t * math.sin(angle)) for t in times]
disk = [(x / 4, y / 4) for y in range(-30, 31) for x in range(-30, 31) if math.hypot(x, y) <= 30]
hook = [(18 * t, 40 * t * t - 10 / 3 + 6 * t) for t in times]

save("sharp.pgm", label, noise=0)
for name, path in [("streak.pgm", streak), ("disk.pgm", disk), ("hook.pgm", hook)]:
    save(name, smear(lambda x, y: sharp[x, y], path))
save("light.pgm", smear(lambda x, y: 3500 if (x, y) == (17, 12) else 15, hook), 33, 30)


def shelf(x, y):
    """The label on an unevenly lit wall, and a point of light in a dark doorway."""
    if 900 <= x < 900 + WIDTH and 600 <= y < 600 + HEIGHT:
        return sharp[x - 900, y - 600]
    if 180 <= x < 260 and 130 <= y < 200:
        return 3500 if (x, y) == (217, 162) else 15
    return 100 + x / 30 + y / 50


def shaken_shelf(x, y, shaken=smear(shelf, hook)):
    """A shake leaves the bare wall as it is, so it's skipped there to save time."""
    is_bare = not (880 <= x < 1160 and 580 <= y < 720 or 160 <= x < 280 and 110 <= y < 220)
    return shelf(x, y) if is_bare else shaken(x, y)


save("shelf.pgm", shaken_shelf, 1500, 1000)
