# unshake

Sharpens a photo that a known shake or missed focus has smeared, and stops before it begins to
amplify noise. Each round blurs the current guess, compares that with the photo and corrects the
guess. Both sliding passes use SIMD, on all cores.

## Try it

    stet build -o tmp/unshake
    cd tmp
    python3 ../demo/label.py    # writes some smeared photos of a label

    ./unshake streak.pgm --streak 21 --angle 20 --noise 2 -o out.pgm -t rounds.csv
    ./unshake disk.pgm --disk 15 --noise 2 -o out.pgm -t rounds.csv
    ./unshake hook.pgm --point light.pgm --noise 2 -o out.pgm -t rounds.csv

The first prints `unshake: saved round 26, whose mismatch of 1.9610 fits within the noise of 2` on
standard error, and its table is:

    round,mismatch,status
    0,10.3922,above_noise
    1,8.5398,above_noise
    ...
    25,2.0053,above_noise
    26,1.9610,fits

## Using it

Pictures are binary PGM or PPM, of 8 or 16 bits, which most editors can export. The result has the
photo's format. Give one of the three blurs.

| Option | Meaning |
|-|-|
| `--streak PIXELS` | A straight shake of this length. `--angle DEGREES` turns it counterclockwise from level. |
| `--disk PIXELS` | A missed focus of this diameter. |
| `--point CROP` | A crop around one smeared point of light. Leave dark background on every side, and pick a light that isn't burnt out. |
| `--noise LEVELS` | The standard deviation of a flat patch of the photo, in its own levels (0 to 255 for 8 bits). |
| `--max-rounds N` | The limit, which is 100 by default. |
| `-o PATH`, `-t PATH` | Where to save the picture and the table. |

The *mismatch* is the root mean square of the photo less the blurred guess, and a round *fits* when
that's at most the noise. Round 0 is the photo itself. The mismatch is that of the guess before it's
rounded, cut off at white and trimmed to the frame. It may rise a little in a very long run.

It's an average over the whole picture, so crop to the label first: a large blank area makes it stop
early. If the result is still soft, state a little less noise, and if it's grainy, a little more.

| Exit code | Meaning |
|-|-|
| 0 | A round fit, and was saved. |
| 1 | It hit the limit. The last round was saved, and the table ends with `hit_limit`. |
| 2 | The command line or an input is wrong. |
| 3 | An output couldn't be saved. |

On four cores with AVX-512, 20 rounds of a 24-megapixel color photo take about 1.5 s for a streak of
21 pixels or 4 s for a disk of 15, and twice that without it. The time grows with the number of
pixels that the blur covers. Memory is about 670 MB at 8 bits, and 750 MB at 16.

## How sure it is

**Proved**
- The rounds stop at the first whose measured mismatch is within the noise, and only then end as a
  fit. Otherwise they stop exactly at the limit.
- The saved guess counts exactly as many corrections as the table's last round. A round is usually
  corrected while it's measured, so after a fit that wasn't foreseen, one correction is taken back.
  That this restores the pixels is only tested.
- A correction never makes a pixel negative or NaN.
- A block's sums have the same bits with AVX-512 and without it.
- Reading a picture can't crash, whatever its bytes, and a picture that's accepted keeps every byte
  of its file. The result starts as a copy of the bytes around the samples. Filling in the samples
  is only tested.

**Checked on every run**
- The first guess has no negative pixel.
- Neither output is the photo or the crop.

**Only tested**
- The mismatch and the correction themselves: whole rounds against a plain version, bit for bit and
  on several numbers of cores, and against a textbook version.
- A single-point blur leaves the samples alone, and so returns the input bytes exactly.
- The shapes of streaks, disks and crops, and that a smeared label comes out nearer to the sharp one.
- Which files are accepted, and that the saved picture, the table, the message and the exit code
  match the last round.
