# Notes

## Open questions
There are none.

## Rules that must always hold
1. It stops at the first round that fits within the noise that I stated or had measured, and never
   goes past it. If no round fits, it stops at my limit and says so, and never calls that a fit.
2. No pixel goes negative, in any round.
3. A single-point blur gives me back my file, byte for byte.
4. The saved picture, or its region, is the table's last round, and the table has every round up to
   it.
5. A region's pixels and the table are exactly what I'd get by cutting out the window and repairing
   it alone. Every other byte of the saved file is my photo's own.
6. Stating the measured noise that the summary shows gives the very same picture, table and exit
   code.
7. A warning never changes the picture, the table or the exit code.
8. Speed never justifies changing a bit of an answer.
9. A damaged file gets a message and not a crash.
10. My photo and my crop are never overwritten, even if I move or link them while the rounds run.
11. It may read wherever my paths lead, but its limits only let it write to `-o`, `-t` and FOLDER.
    Only `--into` creates a folder. It saves there the very bytes that `-o` and `-t` would have, and
    touches nothing else in it.
12. A run that's refused before the rounds creates and changes no file, and leaves no folder.
    *Known exceptions:* Empty folders may stay if the disk fails while FOLDER is being created. And
    if a default ACL keeps the owner out of new folders, as after `setfacl -d -m u::rw .`, a missing
    FOLDER is refused, and the first folder that was made stays.
13. No refusal of a path speaks of the program's limits.
    *Known exceptions:* The runtime's line about them is printed for `-o /proc/self/cwd/o -t /proc`,
    and for `--into link/../link/new` from below a folder that the user can't enter.

## Other rules

### Photos and rounds
- Anything but whitespace after the last pixel, such as a second picture, is refused. So is a header
  that ends in CR LF, unless the file's size shows that the LF is a sample.
- Color channels share one blur, one mismatch and one stopping round.
- The mismatch is compared with the noise before the table rounds it to four places. A measured
  noise is rounded in the same way, with a tie going up. It can be 0, which is used as `--noise 0`
  would be.
- A rectangle's numbers may have leading zeros, but no sign, space or decimal point.

### Blurs and crops
- A streak is centered on its middle, and a crop on the pixel nearest its center of mass.
- A blur's reach is measured from its center to its furthest light on each axis, and counts on both
  sides, even if the blur is lopsided. That much has to fit inside the photo, and inside any window.
- A crop's background and noise are measured on its rim, and a crop with no rim is taken as it is.
  Light counts if it's 5 deviations above the background and a tenth of the peak, or is over 2
  deviations above and joined to such light. A color crop's channels are added up.
- Noise that's cut off at black, or is finer than a level, may only show as specks on the rim. Those
  5 deviations are then measured on the specks, which are all that's above the background there,
  apart from the brightest light. So a second light on a clean rim counts as noise.

### Messages
- A run that reaches the rounds prints any warnings about the light, then any about the patch, then
  any output that's sent to the same place as standard error, and last its summary or its failure.
- With `--into`, a piped photo is refused with the command line, before it's read.
- Before the rounds, what exits with 2 comes first, then a bad FOLDER, then a bad output for the
  picture, and then one for the table. There are two exceptions:
  - A table that's a folder comes before a picture whose path follows a link inside that folder.
  - With `--into`, the names are only compared with the photo and the crop once FOLDER has been
    found or made, and each name has been looked up and isn't a link. Whether FOLDER can be written
    to is asked after that.

### Outputs and FOLDER
- `-o` or `-t` may be a link, which is judged by where it leads, and named as it was typed. A name
  in FOLDER may not, wherever it leads, since to follow it would touch some other file. That
  includes a photo that's itself a link directly in FOLDER, since it has the picture's name.
- These are refused with 3 before the rounds too, since a save is sure to fail:
  - an output that's a write-protected file or ends in a slash
  - a new output, or any FOLDER, in /dev (but not /dev/shm) or /sys
  - a FOLDER with `..` after a missing folder
  - a missing FOLDER, if a name in it, or the table's, is over 255 bytes
- `-o` and `-t` can't be one file, or one device such as /dev/null.
- Only the spellings in README.md count as a piped photo, so `//dev/stdin` and a link to
  `/dev/stdin` are saved in FOLDER under their last names.
- A missing FOLDER is created just before the rounds, once all else has been accepted. It stays if
  the run is then interrupted, or a save fails. The owner can always read, write and enter the new
  folders. The umask decides the rest of their modes, and all of the two files'.
- After the rounds, neither result is saved if an output's name can't be looked up. Then the picture
  is saved, the table's name is looked at once more, and the table is saved. Each save is all or
  nothing, and replaces an existing file. The picture stays if that last look refuses the table:
  when the two only turn out to be one file once it exists, as when one is a link to the other, or
  when the name can't be looked up, leads to the photo or the crop, or has become a link in FOLDER.
