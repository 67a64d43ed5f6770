#!/bin/sh
# Weeds catalogs that have each picture from twice to 100,000 times. Half of the pictures are near
# copies of the others, so each of their pairs stands for many.
set -eu
. "$(dirname "$0")/checks.inc"
. "$(dirname "$0")/catalogs.inc"

count=200000
for copies in 2 10 32 33 64 66 1000 100000; do
  pictures=$((count / copies / 2 * 2))
  "$PROGRAM" --puzzles "$pictures" --copies 50 --edits 3 --save originals > pairs 2> summary
  close=$(wc -l < pairs)
  "$PROGRAM" --from originals --weed > drops 2> summary
  left=$(figure weeded 5)

  repeated "$copies" > book
  weed_book "$copies copies each"
  [ "$(figure weeded 5)" -eq "$left" ] || fail "$copies copies each: the wrong number was kept"
  [ "$(figure pairs 2)" -eq $((pictures * copies * (copies - 1) / 2 + close * copies * copies)) ] ||
    fail "$copies copies each: pairs are miscounted"
done
