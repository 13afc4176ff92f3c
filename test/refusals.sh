#!/bin/sh
# Gives the built program, $PROGRAM, what it has to refuse before the first frame.
set -eu

# refuses CODE PATTERN ARGUMENT... expects that exit code, no output and a matching message, which
# it leaves in the file `error`.
refuses() {
  wanted=$1 pattern=$2 code=0
  shift 2
  echo e | "$PROGRAM" "$@" > out 2> error || code=$?
  if [ $code -ne "$wanted" ] || [ -s out ] || ! grep -q -- "$pattern" error; then
    echo "$* ended with $code, and printed:"
    cat out error
    exit 1
  fi
}

# Options.
refuses 2 '--size must be 21 to 50' --size 51
refuses 2 --rest --seed 7 --size 26 --rest 7
refuses 2 --last --seed 1 --size 21 --rest 6 --last

# Names.
for name in "Mary-Ann O'Neil Jr." 'Zoë' '   ' '' "$(printf 'Zo\353')"; do
  refuses 2 "--name must be 1 to 18 characters, each a letter .* \. , ' - &" \
    --seed 1 --size 26 --last --name "$name" --picture refused.png
  test ! -e refused.png
done

# The name is judged before the picture's file is tried.
refuses 2 --name --seed 1 --size 21 --last --picture missing/berg.png --name 'Zoë'

# Pictures.
refuses 1 missing/berg.png --seed 1 --size 21 --last --picture missing/berg.png
printf '2\nq\n' | "$PROGRAM" --seed 3 --size 21 --picture berg.png > out
cp berg.png before.png
refuses 1 berg.png --seed 5 --size 21 --picture berg.png
cmp before.png berg.png

# Unlike the report of a save that fails at the end, a refusal has no title to give.
long=Pictures/presents/iceberg-sampler-for-ann-and-bo-2027.png
mkdir -p Pictures/presents
echo mine > $long
refuses 1 $long --seed 1 --size 21 --picture $long
test "$(cat error)" = "iceberg: \"$long\": it already exists"
