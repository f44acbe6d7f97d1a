# unshake

unshake makes a smeared photo of a label readable again, when you can tell it how the photo was
smeared: by a shake of the camera, or by a missed focus. It works in rounds. Each round blurs the
current guess at the sharp picture, compares that with the photo and corrects the guess. It stops as
soon as the difference is down to the photo's noise, since more rounds would only amplify it.

## Try it

Build the command, make some smeared photos of a label, and repair one:

    stet build -o tmp/unshake
    cd tmp
    python3 ../demo/label.py
    ./unshake streak.pgm --streak 21 --angle 20 --noise 2 -o out.pgm -t rounds.csv

That says that the camera moved 21 pixels at an angle of 20 degrees, and that the photo has 2 levels
of noise. It saves the sharpened picture as out.pgm, and prints this on standard error:

    unshake: saved round 26, whose mismatch of 1.9610 fits within the noise of 2

The table in rounds.csv shows how the *mismatch* between the photo and the blurred guess fell:

    round,mismatch,status
    0,10.3922,above_noise
    1,8.5398,above_noise
    ...
    25,2.0053,above_noise
    26,1.9610,fits

For a missed focus, give the diameter of the disk that a point of light became. For any other smear,
give a crop around one smeared point of light:

    ./unshake disk.pgm --disk 15 --noise 2 -o out.pgm -t rounds.csv
    ./unshake hook.pgm --point light.pgm --noise 2 -o out.pgm -t rounds.csv

shelf.pgm is 1500 by 1000, and the label is a small part of it. Point at the label, a smeared light
and a patch of bare wall:

    ./unshake shelf.pgm --region 900,600,240,100 --point-at 200,150,33,30 \
        --noise-from 500,400,100,100 -o out.pgm -t rounds.csv

That prints `unshake: saved round 15, whose mismatch of 2.0325 fits within the noise of 2.0524`, and
out.pgm is the whole photo with just the label sharpened. Without `--region`, the wall stops the
rounds at 5, and the label stays soft.

To name just a folder, give `--into`. This saves done/june/disk.pgm and done/june/disk.pgm.csv:

    ./unshake disk.pgm --disk 15 --noise 2 --into done/june

## Getting a readable label

1. **Export the photo as binary PGM or PPM,** of 8 or 16 bits, which most editors can do. The result
   has the same format. Levels are taken as proportional to light, and a camera's gamma makes the
   result pale, so export the photo and any crop with linear levels if you can.
2. **Describe the blur** as a streak or a disk, or show it a smeared point of light. Pick a bright
   light that isn't burnt out and has no hot pixel near it, and leave dark background on every side.
3. **State the noise, or point at a flat patch** for it to measure. A patch with print in it
   measures too high, so the rounds stop early, and that isn't detected.
4. **Give the label as a `--region`.** The mismatch is an average over the whole picture, so a large
   blank area makes the rounds stop early.
5. **Look at the result.** If it's still soft, state a little less noise, and if it's grainy, a
   little more.

### A fit can still be a bad picture

A fit only means that the result agrees with the blur that you gave. So compare it with the photo.

- **A misjudged streak or disk can fit and still be worse than the photo, with no warning.** That
  can happen if you give `--disk` the radius in place of the diameter.
- **Even a bright crop can cut off a faint tail or a soft rim with no warning,** so crop generously.
  A dim crop can also be poor without a warning, since the faint parts of its smear are lost in the
  noise.
- **One stray pixel on a noiseless rim can hide real light with no warning, or get the crop
  refused.** The crop's outermost pixels are its *rim*, and a speck there is taken for the noise. If
  you draw or clean a crop by hand, keep its rim spotless.

### Warnings

A poor crop can give a picture that's worse than the photo, and still fit. It's used all the same,
but just before the rounds you get a line such as `unshake: warning: light.pgm: its light is burnt
out` for each of these that holds. The *light* is the pixels that go into the blur.

| Its light | When | What to do |
|-|-|-|
| `is burnt out` | A pixel of it has the crop's white level in any channel. | Pick a dimmer light, since this one no longer shows where the smear is strongest. |
| `reaches the edge` | A pixel of it on the rim is at least a tenth as far above the background as the peak is. A crop under 3 pixels wide or high has no rim. | Crop wider, so that there's dark background all around the smear. |
| `is in separate pieces` | It isn't all joined, side to side or corner to corner. | Crop out or paint over any second light or hot pixel. If the smear itself breaks up, pick a brighter light. |
| `is a single pixel` | There's just one pixel of it, so the photo comes back unchanged. | It's probably a hot pixel that outshines the smear. Paint over it, or pick another light. |

If you drew the shape by hand and meant it, ignore the warning.

A patch with a sample at 0 or the white level may measure too low, and gets
`unshake: warning: --noise-from: its patch is cut off at black or white`.

## Options

Give one of the four blurs, one of the two noises, and either `--into` or both `-o` and `-t`. An
option that's given twice is refused, so a run repairs one region.

| Option | Meaning |
|-|-|
| `--streak PIXELS` | A straight shake of this length. `--angle DEGREES` turns it counterclockwise from level. |
| `--disk PIXELS` | A missed focus of this diameter. |
| `--point CROP` | A crop around one smeared point of light. |
| `--point-at X,Y,W,H` | The same, with the crop cut from the photo. Warnings and refusals call it `--point-at`. |
| `--noise LEVELS` | The standard deviation of a flat patch of the photo, in its own levels (0 to 255 for 8 bits). |
| `--noise-from X,Y,W,H` | Measure that on this flat patch, of at least 8 by 8. |
| `--region X,Y,W,H` | Repair only this rectangle. The rest of the saved file is the photo's own. |
| `--max-rounds N` | The limit, which is 100 by default. |
| `-o PATH`, `-t PATH` | Where to save the picture and the table. |
| `--into FOLDER` | Save the picture there under the photo's file name, and the table under that name with `.csv` added. |

A rectangle `X,Y,W,H` is a left, a top, a width and a height in pixels, where the photo's top left
pixel is 0,0. It has to be wholly inside the photo. Rectangles may overlap.

## Exit codes

| Exit code | Meaning |
|-|-|
| 0 | A round fit, and was saved. |
| 1 | It hit the limit. The last round was saved, and the table ends with `hit_limit`. |
| 2 | The command line or an input is wrong. |
| 3 | An output couldn't be saved. |

`-o` or `-t` in a folder that can't be entered exits with 2, and not with 3.

## The finer points

### How the rounds stop

The *mismatch* is the root mean square, over every sample, of the photo less the blurred guess, and
a round *fits* when that's at most the noise. Round 0 is the photo itself. The mismatch is that of
the guess before it's rounded, cut off at white and trimmed to the frame. It may rise a little in a
very long run.

A region's letters were smeared past its edge, so the rounds work on a *window*. That's the region,
grown on each side by the blur's reach on that axis, and cut off at the photo's edges. They treat it
as the whole photo, so the mismatch and the table are the window's, and the blur has to fit in it.

Uneven lighting on a patch isn't noise, so the tilted plane that fits best is taken away from each
channel. The squares of what's left are added up and divided by channels × (pixels − 3). The square
root of that, to four places, is the noise, and the summary shows it.

### Reading and saving

A header is refused if it has a form feed or a vertical tab as whitespace, or a comment directly
after the white level.

An output is refused before the rounds if it's a folder, or if its folder is missing, isn't a folder
or can't be written to. Neither output is then saved. Pipes and devices aren't tried until the end,
and a save can still fail then, as on a full disk. If only the table fails, the picture stays, and
the message adds `the picture was saved, but not its table`. If the disk fails late in a save, the
picture may be replaced though the save is reported as failed.

`--into` creates its folder if it's missing, with any missing folders above it. It replaces files
that have the two names, and touches nothing else there. So two photos with one file name need two
folders. It's refused with 3 before the rounds if the folder isn't one, can't be created or can't be
written to, or if either name is a folder, a link or anything else but a writable file. It's refused
with 2 if it would overwrite the photo or the crop, as it would in the photo's own folder.

### Links, pipes and files that move

The photo and the crop may be behind any link, and FOLDER may be a link too, with one limit. If the
way to FOLDER follows a link that's inside FOLDER, as after `ln -s .. done`, the run is refused with
3 before the rounds. Give the folder's real path instead, which there is `--into ..`.

A photo that's piped in has no name of its own, so use `-o` and `-t` for it. `--into` refuses it
with 2 if it's typed as `/dev/stdin`, or as a number in `/dev/fd` or `/proc/self/fd`, which is what
a shell makes of `<(…)`. A named pipe and a piped crop are fine.

Once the rounds are over, both outputs' names are looked at again. If the photo or the crop that was
read has been moved or linked to either, neither is saved, and it exits with 3. Moving it anywhere
else, or deleting it, doesn't stop the saves. **This only knows the very file that was read.** It
can't see a copy, which is replaced like any other file. A move to another disk makes a copy, and so
do many editors when they save. Nor can it see the file that a piped photo came from, or a move in
the moment between that look and the end of a save.

### Time and memory

Both of a round's sliding passes use SIMD, on all cores.

On four cores with AVX-512, 20 rounds of a 24-megapixel color photo take about 1.5 s for a streak of
21 pixels or 4 s for a disk of 15, and twice that without it. The time grows with the number of
pixels that the blur covers. Memory is about 670 MB at 8 bits, and 750 MB at 16.

With a region, the rounds' time and memory follow the window's size, but the whole photo is still
read and saved. A region of 300 by 200 in that photo takes about 0.1 s and 140 MB at 8 bits.

## How sure it is

### What's proved

These hold for every photo and blur that's accepted. They say that the rounds are run, stopped and
saved as described. That a round's arithmetic is right, so that the mismatch is the true one and the
picture gets sharper, is only tested. So are reading the command line and the photo's header, and
writing the results to the disk.

- *The rounds stop* at the first whose mismatch is within the noise, and only then end as
  a fit. Otherwise they stop exactly at the limit. A stated noise is used as it is, but measuring
  one is only tested.
- *The saved picture* is the last round's guess, rounded and cut off at white: the photo, corrected
  that many times and no more. With a region, that's so of the window.
- *The table* has one line for each round, in order, with the mismatch of that round's own guess.
  Only the last line says `fits` or `hit_limit`.
- *A region* gets the pixels and the table that its window would get if it were repaired alone.
  Every other byte of the saved file is the photo's own. The window is the region, grown by the
  blur's reach and cut off at the photo's edges, and no round starts unless the blur fits in it.
  That the reach ends at the blur's furthest light is only tested.
- *The exit code,* once the command line is accepted, is 0 if the saved round is within the noise
  and 1 if it isn't, and either only after both results are saved. A run that fails exits with 2 or
  3, unless it crashes, runs out of memory or writes to a closed pipe.
- *No file* is created or changed until the rounds are over, so a run that's refused before them
  leaves none. Both outputs are checked before the rounds, but that the check catches a bad one is
  only tested.
- *No folder* is created but the one that `--into` names and those above it, and only once the
  photo, the blur, the noise and any region are accepted. That a refused output leaves no folder is
  only tested, under every umask. A disk that fails partway may leave empty ones, and so may a
  default ACL that keeps their owner out.
- *Warnings* come before the rounds, and only in a run that goes on to them. Giving them touches no
  file.
- *No pixel* is negative or NaN, in any round.
- *Round 0* is the photo's own file, byte for byte. In every round, the header and anything after
  the last pixel are kept.
- *A single-point blur* fits at round 0, and saves the bytes that were read. A streak or a disk of
  at most 1 pixel is always accepted as one. The proof takes one fact from a test, which is that the
  math library's sums of zeros are zero.
- *A blur's weights* aren't negative, and add up to 1, to within about 2 parts in ten million.
- *Each round* compares every sample once, with the guess as it was before the round, and corrects
  every pixel once, however many cores share the work.
- *The sliding sums* have the same bits with AVX-512 and without it. That isn't proved of the rest
  of the arithmetic, so it's no promise of the same results on every processor.
- *No crash* can come of decoding a picture, whatever its bytes, or of the rounds. That leaves out
  running out of memory, and a file of over 256 GiB.

### What's checked on every run

- Neither output is the photo or the crop, and the table isn't the picture. It's proved that neither
  is saved until its checks have passed, and that both names are looked at again between the rounds
  and the first save. That this look knows a photo or a crop that was moved or linked is only
  tested.
- The blur has some light, and none that's negative, and the photo's file, or a region's window, is
  at most 256 GiB. If either check fails, the command crashes before it saves anything.

### What's only tested

- *A round's arithmetic* is compared on random photos with a plain version, bit for bit, and also
  with a textbook version. That covers blurring the guess by the stated blur, which way and how far
  each pixel moves, and how the mismatch is added up.
- *The number of cores* doesn't change a byte of the results in the tests.
- *The shapes* of streaks, disks and crops are tested, and so is that making one doesn't crash. That
  includes that a crop with one lit pixel is a single point, and telling a crop's light from its
  noise.
- *A crop's warnings* are compared on random crops with a plain version that reads the light back
  from the blur. Those tests also check that warnings change neither the results nor the exit code.
- *`--point-at`* gives what `--point` would with that rectangle cut out, on random photos.
- *A measured noise* is compared with a textbook fit, and a patch's warning is tested too. On random
  photos, stating the noise that the summary shows gives the same picture, table and exit code.
- *`--into`* is tested to save in its folder under the right two names, to touch nothing else there,
  and to save the bytes that `-o` and `-t` would.
- *Paths through links* are tried on random trees, where good ones have to be accepted, and bad ones
  refused in one line.
- *A smeared label* comes out nearer to the sharp one in the tests.
- *Refusals* are tested: which files, outputs and command lines are accepted, that a bad command
  line exits with 2, and what the messages say.

## Changing it

Start at `run` in src/main.stet, which has the job's steps. src/outputs.stet checks and saves the
outputs, and src/rounds.stet leads to the arithmetic. NOTES.md has the rules that a change must
keep.

Each module's tests are beside it, those of the whole command are in src/main.tests and
src/command/, and the scripts in test/ try the built program. To check a change, run `stet prove
--thorough` and then `stet test --thorough --scripts`.
