#!/bin/sh
# Tries the built program, $PROGRAM, on real files. It runs in an empty folder.
set -eu

printf 'P5\n# a star\n5 1\n255\n\000\050\120\050\000' > star.pgm

"$PROGRAM" star.pgm --disk 1 --noise 0 -o same.pgm -t same.csv
cmp star.pgm same.pgm

# The table can go down a pipe.
"$PROGRAM" star.pgm --streak 2 --noise 10 -o sharp.pgm -t /dev/stdout | tail -n 1 > last
echo '1,9.4124,fits' | diff - last

# A link doesn't get an output past the check that protects the photo.
ln -s star.pgm link.pgm
code=0
"$PROGRAM" star.pgm --streak 2 --noise 10 -o link.pgm -t rounds.csv || code=$?
test "$code" = 2
cmp star.pgm same.pgm
