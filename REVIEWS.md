# Reviews

## 2027-01-07, of 554bd99

No bug was found. The gaps below are for the owner to decide.

**What I tried,** on the built program
- About 4,300 drawn runs against my own version of the rounds, in doubles: streaks, disks and
  scattered crops, gray and color, 8 and 16 bits, with and without a region, on 1 to 4 cores. The
  pictures, tables and refusals agreed but for rounding, which moved one stop by a round, at a noise
  of 0.0001. So did 200 measured noises, and stating each one gave the same bytes.
- Five shapes of smear in good, tight, dim, sloping and glowing crops, judged against the sharp label.
- `--into` with odd names (hidden, not UTF-8, with a newline), `.` and `..`, links, hard links, paths
  near 4,096 bytes, and 24 runs at once.
- Extreme numbers and rectangles, cut and doubled files, odd headers, the command piped into itself,
  signals, saves that fail partway, and files that change during the rounds.
- README.md's examples, its times and memory at 24 megapixels, and a run of 200,000 rounds.
- Not tried: a user other than root, a processor without AVX-512, and a disk that's really full.

**For the owner to decide,** worst first. Each follows a ticket or a written rule, but could hurt.
An *error* is the root mean square of how far a picture is from the demo's sharp.pgm, in levels.

1. **Piped photos replace each other with `--into`.** In bash, `unshake <(cat streak.pgm) … --into day`
   and then the same with disk.pgm both exit with 0, and leave only the second's result, as `day/63`.
   With `/dev/stdin`, the name is always `stdin`. A converter in a pipe is a likely way to bring in a
   JPEG, and this is the loss that `--into` was meant to end. Should such a name be refused?
2. **A bright crop that cuts off its smear can get no warning.** README.md only says that of a dim one.
   Both of these had a peak of 200 over a background of 15, and ended as a fit.
   - A shake that rests, with half its light in one pixel and half in a tail of 12, cropped 5 pixels
     short. The error went from the photo's 51 to 53, where a whole crop gives 6. The tail is under
     the tenth of the peak that the warning asks for.
   - A soft round blur with a deviation of 3 pixels, cropped to 9 by 9. The error went from 49 to 46,
     where a whole crop gives 35. The rim reaches 41% of the peak, but is taken for background.
3. **One stray pixel on a noiseless rim hides real light,** as NOTES.md says it may. On black, draw
   three dashes of 3 pixels, 5 apart, at levels 200, 120 and 120. That crop takes the error from 55 to
   21. With one corner pixel at 30, the error is 56, and it's a fit with no warning at all. An unbroken
   streak at 200 with a corner pixel at 40 is refused with `no light stands out`.
4. **The photo is only guarded before the rounds.** Start `unshake m.pgm … --into done`, and run
   `mv m.pgm done/` while it works. The only copy of the photo is replaced by the result, without a
   word. So it is if the name given to `-o` becomes a link to the photo meanwhile.
5. **A photo behind a link that leaves FOLDER is refused,** which is NOTES.md's open question. If `card`
   links to a folder elsewhere, `unshake card/c.pgm … --into .` exits with 2 and `access is denied`,
   after a line that tells the user to edit package.stet. `-o ./c.pgm -t ./c.pgm.csv` works. A crop
   there is refused too. Nothing is lost, but the ticket allows this, and README.md is silent on it.
