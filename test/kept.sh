#!/bin/sh
# Keeps some rests with the built program, $PROGRAM, and compares them with the owner's examples.
set -eu
kept=$(dirname "$0")/kept

"$PROGRAM" --seed 7 --size 26 --rest 3 > out
diff "$kept/7-26-rest-3.txt" out
"$PROGRAM" --seed 7 --size 26 --chart > out
diff "$kept/7-26-chart-6.txt" out
echo q | "$PROGRAM" --seed 2 --size 26 --rest 2 --chart --color > out
diff "$kept/2-26-chart-2.txt" out
"$PROGRAM" --seed 2 --size 44 --rest 1 --chart > out
diff "$kept/2-44-chart-1.txt" out
"$PROGRAM" --seed 1 --size 26 --rest 1 --chart > out
diff "$kept/1-26-chart-1.txt" out
