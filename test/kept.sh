#!/bin/sh
# Keeps some rests with the built program, $PROGRAM, and compares them with the owner's examples.
set -eu
kept=$(dirname "$0")/kept

"$PROGRAM" --seed 7 --size 26 --rest 3 > out
diff "$kept/7-26-rest-3.txt" out
