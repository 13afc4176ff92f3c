#!/bin/sh
# A number and a size must go on stitching the sampler that has them in its title.
set -eu
titles=$(dirname "$0")/titles

"$PROGRAM" --seed 9 --size 26 --last > out
diff "$titles/9-26.txt" out
"$PROGRAM" --seed 7 --last > out
diff "$titles/7-34.txt" out
"$PROGRAM" --seed 4294967295 --size 21 --last > out
diff "$titles/4294967295-21.txt" out
"$PROGRAM" --seed 24 --size 21 --last > out
diff "$titles/24-21.txt" out
"$PROGRAM" --seed 2 --size 44 --last > out
diff "$titles/2-44.txt" out
printf '2\nq\n' | "$PROGRAM" --seed 0 --size 22 > out
diff "$titles/0-22.txt" out
printf '1\nmend\ne\n' | "$PROGRAM" --seed 118 --size 21 > out 2> error
diff "$titles/118-21.txt" out
grep -q commands error
