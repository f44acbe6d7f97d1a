# Reviews

## 2027-01-07, of 554bd99

No bug was found. The gaps below are for the owner to decide.

**What I tried,** on the built program
- About 4,300 drawn runs against my own version of the rounds, in doubles: streaks, disks and
  scattered crops, gray and color, 8 and 16 bits, with and without a region, on 1 to 4 cores. The
  pictures, tables and refusals agreed but for rounding, which moved one stop by a round, at a noise
  of 0.0001. So did 200 measured noises, and stating each one gave the same bytes.
- Five shapes of smear in good, tight, dim, sloping and glowing crops, judged against the sharp label.
- `--into` with odd names (hidden, not UTF-8, with a newline), `.` and `..`, links, hard links, paths
  near 4,096 bytes, and 24 runs at once.
- Extreme numbers and rectangles, cut and doubled files, odd headers, the command piped into itself,
  signals, saves that fail partway, and files that change during the rounds.
- README.md's examples, its times and memory at 24 megapixels, and a run of 200,000 rounds.
- Not tried: a user other than root, a processor without AVX-512, and a disk that's really full.

**For the owner to decide,** worst first. Each follows a ticket or a written rule, but could hurt.
An *error* is the root mean square of how far a picture is from the demo's sharp.pgm, in levels.

1. **Piped photos replace each other with `--into`.** In bash, `unshake <(cat streak.pgm) … --into day`
   and then the same with disk.pgm both exit with 0, and leave only the second's result, as `day/63`.
   With `/dev/stdin`, the name is always `stdin`. A converter in a pipe is a likely way to bring in a
   JPEG, and this is the loss that `--into` was meant to end. Should such a name be refused?
2. **A bright crop that cuts off its smear can get no warning.** README.md only says that of a dim one.
   Both of these had a peak of 200 over a background of 15, and ended as a fit.
   - A shake that rests, with half its light in one pixel and half in a tail of 12, cropped 5 pixels
     short. The error went from the photo's 51 to 53, where a whole crop gives 6. The tail is under
     the tenth of the peak that the warning asks for.
   - A soft round blur with a deviation of 3 pixels, cropped to 9 by 9. The error went from 49 to 46,
     where a whole crop gives 35. The rim reaches 41% of the peak, but is taken for background.
3. **One stray pixel on a noiseless rim hides real light,** as NOTES.md says it may. On black, draw
   three dashes of 3 pixels, 5 apart, at levels 200, 120 and 120. That crop takes the error from 55 to
   21. With one corner pixel at 30, the error is 56, and it's a fit with no warning at all. An unbroken
   streak at 200 with a corner pixel at 40 is refused with `no light stands out`.
4. **The photo is only guarded before the rounds.** Start `unshake m.pgm … --into done`, and run
   `mv m.pgm done/` while it works. The only copy of the photo is replaced by the result, without a
   word. So it is if the name given to `-o` becomes a link to the photo meanwhile.
5. **A photo behind a link that leaves FOLDER is refused,** which is NOTES.md's open question. If `card`
   links to a folder elsewhere, `unshake card/c.pgm … --into .` exits with 2 and `access is denied`,
   after a line that tells the user to edit package.stet. `-o ./c.pgm -t ./c.pgm.csv` works. A crop
   there is refused too. Nothing is lost, but the ticket allows this, and README.md is silent on it.

## 2027-01-07, of 1e99e76

Two small bugs were found, both in `--into`. Neither loses data or changes a picture.

**What I tried,** on the built program, where the review above didn't look
- About 2,000 drawn runs against my own version of the rounds, with streaks of up to 700 pixels,
  crops up to 3,400 wide or 900 high, and `STET_CORES` from 1 to 256. They agreed but for rounding.
- 46 runs without AVX-512, as valgrind emulates that, which gave the same bytes. 500 runs of up to
  5,000 rounds on harsh patterns, in which the mismatch never rose by as much as 0.4.
- 6,000 drawn trees of folders and links, with the photo and the outputs reached through them.
- Permissions and umasks, as root without its right to ignore them. Redirected and closed streams,
  repeated options, and too little memory.
- About 2,200 runs with a system call made to fail, as on a full or failing disk. No result was ever
  half written, and 0 always meant that both were saved. It hangs if every `poll` fails, which I
  don't count, since no real fault that I know of does that.
- Photos with a burnt-out lamp, a date stamp, dead pixels or a black border, and misjudged blurs.
- Not tried: a real second user, a real processor without AVX-512, and a disk that's really full.

**Bugs,** worst first. disk.pgm is the demo's.

1. **FOLDER is refused if it's a link to a folder above the link.**
   - Input: in `photos/inbox`, run `ln -s .. done`, and then
     `unshake disk.pgm --disk 15 --noise 2 --into done`. An absolute link does the same.
   - Right: it saves `photos/disk.pgm` and its table, and exits with 0. That folder exists and can
     be written to, and NOTES.md says "FOLDER itself may be a link to a folder". `--into ..`,
     `--into done/june` and `-o done/disk.pgm -t done/disk.pgm.csv` all work.
   - Seen: it exits with 3 and `unshake: done: access is denied`, after a line that tells the user
     to edit package.stet. NOTES.md's open question only covers a photo or a crop behind a link.
2. **A refused run leaves the folder that it made, under a strict umask.**
   - Input: after `umask 177`, run `unshake disk.pgm --disk 15 --noise 2 --into done`, where `done`
     is missing. 133, 117 and 222 do the same. Permissions have to apply, so as root, first drop
     `CAP_DAC_OVERRIDE` and `CAP_DAC_READ_SEARCH`.
   - Right: it either saves both results, or is refused and leaves nothing. That's rule 9 in
     NOTES.md, whose one known exception is a disk that fills up or fails.
   - Seen: it exits with 3 and `unshake: done/disk.pgm: access is denied` before the rounds, and
     leaves an empty `done` with mode 600. That blocks every later run until it's removed or mended.

**For the owner to decide,** worst first. An *error* is as in the review above.

1. **A misjudged streak or disk can spoil the picture, and still fit.** README.md only says that of
   a crop. On the demo's streak.pgm, `--streak 25` for the true 21 takes the error from 55 to 73,
   where 21 gives 31. On disk.pgm, `--disk 7.5`, which is the radius, takes it from 58 to 62, where
   15 gives 36. Both exit with 0 and no warning.
2. **A repeated option silently drops the first.** With two labels and two `--region`s, only the
   second is repaired, and it exits with 0. `-o` and `--into` do the same. Should that be refused?
3. **A picture can be replaced by a save that's reported as failed.** If the disk fails as the
   folder is synced (`strace -e inject=fsync:error=EIO:when=2`), it exits with 3 and names the
   picture. The new picture is there all the same, beside the earlier run's table.
4. **An output in a folder that the user may not enter exits with 2,** where README.md's table and
   `--into` give 3. The ticket on outputs asks for 3, but also keeps whatever exited with 2 before.
