# Notes

## Open questions
- **Which picture formats?** SPEC.md names none. The command takes binary PGM and PPM, of 8 or 16
  bits, since they lose nothing and so can give back "the input bytes exactly".
- **What does "fits within the stated noise" measure?** Here the noise is a standard deviation, in
  the photo's own levels. A round fits when the root mean square of (photo - blurred guess), over
  every sample, is at most that.
- **Should gamma be undone first?** It isn't. Levels are taken to be proportional to light.

## Rules that must always hold
1. It stops at the first round that fits within the noise that I stated, and never goes past it.
2. If no round fits, it stops at my limit and says so. It never calls that a fit.
3. No pixel goes negative, in any round.
4. A single-point blur gives me back my file, byte for byte.
5. The saved picture is the table's last round, and the table has every round up to it.
6. My photo is never overwritten, and a damaged file gets a message and not a crash.
