#!/bin/sh
# Signs some samplers with the built program, $PROGRAM, and compares them with the owner's examples.
set -eu
signed=$(dirname "$0")/signed

"$PROGRAM" --seed 9 --size 34 --last --name 'Ann & Bo, 2027' --picture present.png > out
diff "$signed/9-34-ann-and-bo.txt" out
"$PROGRAM" --seed 3 --size 22 --rest 6 --name "Mary-Jo O'Neil Jr." > out
diff "$signed/3-22-mary-jo.txt" out
echo e | "$PROGRAM" --seed 1 --size 26 --name '  for ida ' > out
diff "$signed/1-26-for-ida.txt" out
"$PROGRAM" --seed 1 --size 26 --rest 5 --name Ida > out
diff "$signed/1-26-rest-5.txt" out
"$PROGRAM" --seed 1 --size 26 --chart --name Ida > out
diff "$signed/1-26-chart.txt" out

# A name may land in the sky, or touch a thread.
"$PROGRAM" --seed 3306 --size 21 --last --name 'Grandma Rose' > out
diff "$signed/3306-21-grandma-rose.txt" out
"$PROGRAM" --seed 730 --size 21 --last --name 'Ann & Bo, 2027' > out
diff "$signed/730-21-ann-and-bo.txt" out

# However the last frame is reached, its picture has the name.
"$PROGRAM" --seed 9 --size 34 --chart --name 'ANN & BO, 2027 ' --picture charted.png > out
cmp present.png charted.png

for name in "Mary-Ann O'Neil Jr." 'Zoë' '   ' '' "$(printf 'Zo\353')"; do
  code=0
  "$PROGRAM" --seed 1 --size 26 --last --name "$name" --picture refused.png > out 2> error || code=$?
  test $code -eq 2
  test ! -s out
  test ! -e refused.png
  grep -q -- "--name must be 1 to 18 characters, each a letter .* \. , ' - &" error
done
