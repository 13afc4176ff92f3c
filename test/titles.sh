#!/bin/sh
# A number and a size must go on stitching the sampler that has them in its title.
set -eu
titles=$(dirname "$0")/titles

"$PROGRAM" --seed 7 --size 26 --last > out
diff "$titles/7-26.txt" out
"$PROGRAM" --seed 7 --last > out
diff "$titles/7-34.txt" out
"$PROGRAM" --seed 4294967295 --size 21 --last > out
diff "$titles/4294967295-21.txt" out
printf '2\nq\n' | "$PROGRAM" --seed 0 --size 21 > out
diff "$titles/0-21.txt" out
printf '1\nmend\ne\n' | "$PROGRAM" --seed 118 --size 21 > out 2> error
diff "$titles/118-21.txt" out
grep -q commands error
