#!/bin/sh
# Weeds a million puzzles with thousands of blanks, and then a million that are mostly twins.
set -eu
. "$(dirname "$0")/checks.inc"
. "$(dirname "$0")/catalogs.inc"

"$PROGRAM" --weed --save kept > drops 2> summary
others=$(figure pairs 2)
dropped=$(wc -l < drops)
awk 'BEGIN { print "puzzle a"; for (y = 0; y < 30; y++) print ".............................." }' \
  > originals
for blanks in 5000 20000; do
  "$PROGRAM" --save book > drops 2> summary
  repeated "$blanks" >> book
  weed_book "$blanks blanks"
  [ "$(figure pairs 2)" -eq $((others + blanks * (blanks - 1) / 2)) ] || fail "pairs are miscounted"
  [ "$(wc -l < drops)" -eq $((dropped + blanks - 1)) ] || fail "the wrong number was dropped"
done

"$PROGRAM" --puzzles 20000 --copies 0 --save originals > drops 2> summary
[ ! -s drops ] || fail "two of the originals are close"
repeated 50 > book
weed_book "fifty of each picture"
[ "$(figure pairs 2)" -eq $((20000 * 50 * 49 / 2)) ] || fail "pairs are miscounted"
sed 's/^puzzle .*/puzzle/' originals | cksum > expected
sed 's/^puzzle .*/puzzle/' kept | cksum | cmp - expected || fail "the wrong puzzles were kept"
