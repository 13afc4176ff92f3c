#!/bin/sh
# Compares what the built program, $PROGRAM, prints with the owner's examples, byte for byte. A
# title must go on stitching its sampler, so never rewrite an example to match the program.
#
# They're filed in examples/ by what the run prints, and named for their number and size. A run
# that's refused prints nothing, and belongs in refusals.sh.
set -eu
examples=$(dirname "$0")/examples

# prints EXAMPLE INPUT ARGUMENT... leaves what went to standard error in the file `error`.
prints() {
  example=$1 input=$2
  shift 2
  printf '%b' "$input" | "$PROGRAM" "$@" > out 2> error || { echo "$example:"; cat error; exit 1; }
  diff -u "$examples/$example.txt" out
  echo "$example.txt" >> compared
}

# Openings are played from the first frame, and then quit.
prints openings/8-26 'q\n' --seed 8 --size 26
prints openings/75-34 'q\n' --seed 75 --size 34
prints openings/1-34 '0\nq\n' --seed 1 --size 34
prints openings/0-22 '2\nq\n' --seed 0 --size 22
prints openings/3-21 '2\nq\n' --seed 3 --size 21 --picture opening.png
prints openings/24-21 'mend\nq\n' --seed 24 --size 21
grep -q commands error

# Plays go on to the last frame.
prints plays/1-21 ' 1 \r\nEND\n' --seed 1 --size 21
prints plays/1-26-for-ida 'e\n' --seed 1 --size 26 --name '  for ida '
prints plays/118-21 '1\nmend\ne\n' --seed 118 --size 21
grep -q commands error

# Rests before the last.
prints rests/9-26-rest-3 '' --seed 9 --size 26 --rest 3
prints rests/16-21-rest-4 '' --seed 16 --size 21 --rest 4
prints rests/1-21-rest-2-color '' --seed 1 --size 21 --rest 2 --color
prints rests/1-26-rest-5-ida '' --seed 1 --size 26 --rest 5 --name Ida

# Last frames.
prints last_frames/9-26 '' --seed 9 --size 26 --last
prints last_frames/7-34 '' --seed 7 --last
prints last_frames/4294967295-21 '' --seed 4294967295 --size 21 --last
prints last_frames/24-21 '' --seed 24 --size 21 --last
prints last_frames/2-44 '' --seed 2 --size 44 --last
prints last_frames/9-34-ann-and-bo '' \
  --seed 9 --size 34 --last --name 'Ann & Bo, 2027' --picture present.png
prints last_frames/3-22-mary-jo '' --seed 3 --size 22 --rest 6 --name "Mary-Jo O'Neil Jr."

# This one would be another sampler if the planner let a seam's length jump as the berg turns.
prints last_frames/48-38 '' --seed 48 --size 38 --last

# This one's best draft is turned down for a dry stitch.
prints last_frames/17-21 '' --seed 17 --size 21 --last

# A name may land in the sky, or touch a thread.
prints last_frames/3306-21-grandma-rose '' --seed 3306 --size 21 --last --name 'Grandma Rose'
prints last_frames/730-21-ann-and-bo '' --seed 730 --size 21 --last --name 'Ann & Bo, 2027'

# Charts.
prints charts/9-26-rest-6 '' --seed 9 --size 26 --chart
prints charts/7-34-rest-6 '' --seed 7 --size 34 --chart
prints charts/2-26-rest-2 'q\n' --seed 2 --size 26 --rest 2 --chart --color
prints charts/2-44-rest-1 '' --seed 2 --size 44 --rest 1 --chart
prints charts/1-26-rest-1 '' --seed 1 --size 26 --rest 1 --chart --picture first.png
prints charts/1-26-rest-6-ida '' --seed 1 --size 26 --chart --name Ida

# This one is a second berg, whose currents keep to wet stitches.
prints charts/252-21-rest-6 '' --seed 252 --size 21 --last --chart

# However a frame is reached, its picture has the same bytes, and the same name if it's signed.
printf '59\nq\n' | "$PROGRAM" --seed 1 --size 26 --color --picture played.png > out
cmp first.png played.png
"$PROGRAM" --seed 9 --size 34 --chart --name 'ANN & BO, 2027 ' --picture charted.png > out
cmp present.png charted.png

# No example has been filed without a line above.
(cd "$examples" && ls */*) | sort > filed
sort compared | diff filed -
