#!/bin/sh
# Weeds catalogs that have each picture from twice to 100,000 times. Half of the pictures are near
# copies of the others, so each of their pairs stands for many.
set -eu
. "$(dirname "$0")/checks.inc"
. "$(dirname "$0")/catalogs.inc"

count=200000
for times in 2 10 32 33 64 66 1000 100000; do
  pictures=$((count / times / 2 * 2))
  "$PROGRAM" --puzzles "$pictures" --copies 50 --edits 3 --save originals > pairs 2> summary
  close=$(wc -l < pairs)
  "$PROGRAM" --from originals --weed > drops 2> summary
  left=$(figure weeded 5)

  repeated "$times" > book
  weed_book "$times of each"
  [ "$(figure weeded 5)" -eq "$left" ] || fail "$times of each: the wrong number was kept"
  [ "$(figure pairs 2)" -eq $((pictures * times * (times - 1) / 2 + close * times * times)) ] ||
    fail "$times of each: pairs are miscounted"
done
