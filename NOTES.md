# Notes

## Open questions
- A default ACL takes the umask's place. If one keeps the owner out of new folders, as after
  `setfacl -d -m u::rw .`, a missing FOLDER is refused, and the first folder that was made stays,
  against rule 9. The limits don't let a folder above FOLDER be mended or removed. Is that worth
  reading the ACL for beforehand?
- The runtime can't be asked quietly what its limits allow, so the command works that out. Two odd
  refusals still get the runtime's line, against rule 15: `-o /proc/self/cwd/o -t /proc`, and
  `--into link/../link/new` from below a folder that the user can't enter. Do they matter?

## Rules that must always hold
1. It stops at the first round that fits within the noise that I stated or had measured, and never
   goes past it.
2. If no round fits, it stops at my limit and says so. It never calls that a fit.
3. No pixel goes negative, in any round.
4. A single-point blur gives me back my file, byte for byte.
5. The saved picture, or its region, is the table's last round, and the table has every round up to
   it.
6. My photo and my crop are never overwritten, even if I move or link them while the rounds run. A
   damaged file gets a message and not a crash.
7. Speed never justifies changing a bit of an answer.
8. A warning never changes the picture, the table or the exit code.
9. A run that's refused before the rounds creates, changes and leaves behind no file. It leaves no
   folder either, unless the disk failed while FOLDER was being created.
10. Every byte of the saved file outside the region is my photo's own.
11. The region's pixels and the table are exactly what I'd get by cutting out the window and
    repairing it alone.
12. Stating the measured noise that the summary shows gives the very same picture, table and exit
    code.
13. The picture and the table that `--into` saves have the very bytes that `-o` and `-t` would have
    saved, and nothing else in its folder is touched.
14. A command line without `--into` creates no folder.
15. The command may read wherever my paths lead, but its limits only let it write to `-o`, `-t` and
    FOLDER. No refusal of a path speaks of those limits.

## Other rules
- A mismatch that equals the noise fits. They're compared before the table rounds to four places.
- Color channels share one blur, one mismatch and one stopping round.
- A blur has to fit inside the photo, and inside any region's window, measured from its center to
  its furthest light on each axis. The window grows by that much on both sides, even if the blur is
  lopsided.
- A rectangle's numbers may have leading zeros, but no sign, space or decimal point.
- A measured noise is rounded as the table's mismatches are, with a tie going up. It can be 0, which
  is used as `--noise 0` would be.
- The warning about a patch comes after any about the light.
- A streak is centered on its middle, and a crop on the pixel nearest its center of mass.
- A streak or a disk of at most 1 pixel is a single point, and so is a crop with one lit pixel.
- A crop's background and noise are measured on its rim. A crop under 3 pixels wide or high is
  taken as it is. Light counts if it's 5 deviations above the background and a tenth of the peak,
  or is over 2 deviations above and joined to such light. A color crop's channels are added up.
- Noise that's cut off at black, or is finer than a level, may only show as specks on the rim. Those
  5 deviations are then measured on the specks, which are all that's above the background there,
  apart from the brightest light. So a second light on a clean rim counts as noise.
- A run that's refused before the rounds prints no warning. One that fails after them has already
  printed its warnings. The summary, or the failure, is the last line.
- An output that's sent to the same place as standard error has the warnings ahead of it there.
- The header, with its comments, and any whitespace after the last pixel are copied to the output.
  Anything else after the last pixel, such as a second picture, is refused.
- A header that ends in CR LF is refused, unless the file's size shows that the LF is a sample.
- What exits with 2 before the rounds comes first, then a bad picture, and then a bad table. But a
  table that's a folder comes before a picture whose path follows a link inside that folder.
- An output that's a link is judged by where it leads, and named as it was typed. One that's a
  write-protected file, ends in a slash, or is a new name in /dev (but not /dev/shm) or /sys, is
  refused before the rounds too, since its save is sure to fail.
- The picture is saved before the table, each all or nothing. The picture stays when --out and
  --table only turn out to be one file once it exists, as when one is a link to the other.
- After the rounds, neither result is saved if an output's name can't be looked up. The table's name
  is looked at once more after the picture is saved, and the picture then stays. So it does if that
  name in FOLDER has become a link to anything but the photo or the crop.
- One device for both outputs, such as /dev/null, is refused as one file would be.
- An output replaces an existing file, unless that's the photo or the crop.
- With `--into`, a name that's the photo or the crop is refused with 2, as when FOLDER is the
  photo's own folder.
- A piped photo is refused with the command line, before it's read. Only the spellings in README.md
  count, so `//dev/stdin` and a link to `/dev/stdin` are saved under their last names.
- A missing FOLDER is created just before the rounds, once all else has been accepted. It stays if
  the run is then interrupted, or a save fails.
- The owner can always read, write and enter the folders that are created. The umask decides the
  rest of their modes, and all of the two files'.
- In FOLDER, a link at either name is refused with 3, wherever it leads, since to follow it would
  touch some other file. So are a pipe, a device and a write-protected file. That includes a photo
  that's itself a link directly in FOLDER, since it has the picture's name.
- A link, or a name in FOLDER that can't be looked up, is refused before either name is compared
  with the photo and the crop. A bad FOLDER comes before a bad name in it.
- FOLDER is refused with 3 if it's in /dev (but not /dev/shm) or /sys, or has `..` after a missing
  folder. A missing one isn't created if a name in it, or the table's, is over 255 bytes.
