#!/bin/sh
# Runs the built program, $PROGRAM, at each end of its range of sizes.
set -eu

for size in 21 50; do
  "$PROGRAM" --size $size --seed 4294967295 < /dev/null > all
  "$PROGRAM" --size $size --seed 4294967295 --last > last
  test "$(wc -l < last)" -eq $((size + 2))
  tail -n $((size + 2)) all | cmp - last
  grep -q 'Yours to keep' last

  # Five rolls, and six seams that each show in the berg as well as in the key.
  test "$(grep -E '^(It|The|Over|Up) ' all | uniq | grep -c 'Over it goes')" -eq 5
  for symbol in '@@' '##' 'OO' '%%' '$$' '&&'; do
    test "$(grep -oF "$symbol" last | wc -l)" -ge 4
  done
done

# Commands come by the line, and the usual hoop fits in 80 columns.
printf '10\nq\n' | "$PROGRAM" --seed 1 > some
test "$(grep -c 'Iceberg Sampler' some)" -eq 11
printf 'e\n' | "$PROGRAM" --seed 1 | sed 's/×/x/g; s/█/x/g; s/▀/x/g; s/▄/x/g; s/━/x/g; s/─/x/g; s/·/x/g' > ascii
test "$(grep -c '.\{81\}' ascii)" -eq 0
