#!/bin/sh
# The owner has kept these four samplers' first frames, so they must always open the same way.
set -eu
openings=$(dirname "$0")/openings

printf 'q\n' | "$PROGRAM" --seed 8 --size 26 > out
diff "$openings/8-26.txt" out
printf 'q\n' | "$PROGRAM" --seed 75 --size 34 > out
diff "$openings/75-34.txt" out
printf '0\nq\n' | "$PROGRAM" --seed 1 --size 34 > out
diff "$openings/1-34.txt" out
printf 'mend\nq\n' | "$PROGRAM" --seed 24 --size 21 > out 2> error
diff "$openings/24-21.txt" out
grep -q commands error
