#!/bin/sh
# Keeps some rests with the built program, $PROGRAM, and compares them with the owner's examples.
set -eu
kept=$(dirname "$0")/kept

"$PROGRAM" --seed 9 --size 26 --rest 3 > out
diff "$kept/9-26-rest-3.txt" out
"$PROGRAM" --seed 9 --size 26 --chart > out
diff "$kept/9-26-chart-6.txt" out
"$PROGRAM" --seed 16 --size 21 --rest 4 > out
diff "$kept/16-21-rest-4.txt" out
"$PROGRAM" --seed 7 --size 34 --chart > out
diff "$kept/7-34-chart-6.txt" out
echo q | "$PROGRAM" --seed 2 --size 26 --rest 2 --chart --color > out
diff "$kept/2-26-chart-2.txt" out
"$PROGRAM" --seed 2 --size 44 --rest 1 --chart > out
diff "$kept/2-44-chart-1.txt" out
"$PROGRAM" --seed 1 --size 26 --rest 1 --chart --picture first.png > out
diff "$kept/1-26-chart-1.txt" out

# However a frame is reached, its picture has the same bytes.
printf '59\nq\n' | "$PROGRAM" --seed 1 --size 26 --color --picture played.png > out
cmp first.png played.png

printf '2\nq\n' | "$PROGRAM" --seed 3 --size 21 --picture berg.png > out
diff "$kept/3-21-opening.txt" out
cp berg.png before.png
code=0
echo e | "$PROGRAM" --seed 5 --size 21 --picture berg.png > out 2> error || code=$?
test $code -eq 1
test ! -s out
grep -q berg.png error
cmp before.png berg.png

# A refusal before the first frame has no title to give.
long=Pictures/presents/iceberg-sampler-for-ann-and-bo-2027.png
mkdir -p Pictures/presents
echo mine > $long
code=0
echo e | "$PROGRAM" --seed 1 --size 21 --picture $long > out 2> error || code=$?
test $code -eq 1
test ! -s out
test "$(cat error)" = "iceberg: \"$long\": it already exists"
