#!/bin/sh
# Tries the built program, $PROGRAM, on real files. It runs in an empty folder.
set -eu

printf 'P5\n# a star\n5 1\n255\n\000\050\120\050\000' > star.pgm

"$PROGRAM" star.pgm --disk 1 --noise 0 -o same.pgm -t same.csv
cmp star.pgm same.pgm

# The table can go down a pipe.
"$PROGRAM" star.pgm --streak 2 --noise 10 -o sharp.pgm -t /dev/stdout | tail -n 1 > last
echo '1,9.4124,fits' | diff - last

# So can the picture, by a name like the ones that a shell gives to >(...).
"$PROGRAM" star.pgm --disk 1 --noise 0 -o /dev/fd/3 -t /dev/fd/4 3>&1 4> piped.csv | cmp - star.pgm
cmp same.csv piped.csv

# A warning changes nothing, even if it can't be printed.
printf 'P5 3 3 255 ....x....' > hot.pgm
"$PROGRAM" star.pgm --point hot.pgm --noise 0 -o full.pgm -t full.csv 2> /dev/full
"$PROGRAM" star.pgm --point hot.pgm --noise 0 -o closed.pgm -t closed.csv 2>&-
for name in full closed; do cmp same.pgm $name.pgm; cmp same.csv $name.csv; done

# A link doesn't get an output past the check that protects the photo.
ln -s star.pgm link.pgm
code=0
"$PROGRAM" star.pgm --streak 2 --noise 10 -o link.pgm -t rounds.csv || code=$?
test "$code" = 2
cmp star.pgm same.pgm

# Nor does it put the table over the picture, though it leads nowhere until the picture is saved.
ln -s new.pgm link.csv
code=0
"$PROGRAM" star.pgm --disk 1 --noise 0 -o new.pgm -t link.csv || code=$?
test "$code" = 2
cmp star.pgm new.pgm
