#!/bin/sh
# Checks the pairs and the summary for the default million, and that few planted copies are missed.
set -eu
. "$(dirname "$0")/checks.inc"

# A million puzzles take a few seconds. The limit leaves room for a slow and busy machine.
timeout 120 "$PROGRAM" > pairs 2> summary || fail "the run failed, or took minutes"
[ "$(figure puzzles 2)" -eq 1000000 ] || fail "the default isn't a million puzzles"
[ "$(figure index 2)" -eq 128 ] || fail "the index isn't 128 bytes a puzzle"
[ "$(figure index 7)" -gt 0 ] || fail "no bucket was crowded, so that case wasn't tried"
[ "$(figure pairs 2)" -eq "$(wc -l < pairs)" ] || fail "the summary miscounts the pairs"
sort -c -u -k1,1n -k2,2n pairs || fail "the pairs are out of order, or one is repeated"
awk -F '[ /]' '$1 >= $2 || 100 * $4 < 75 * $5 { exit 1 }' pairs || fail "a pair is wrong"

# In theory the bands miss about 0.5% of these copies, so more than 1% means poor signatures.
[ "$(figure planted 5)" -gt 20000 ] || fail "too few copies are close to their originals"
[ $((100 * $(figure planted 3))) -lt "$(figure planted 5)" ] || fail "too many copies were missed"

"$PROGRAM" --copies 50 --edits 0 --threshold 100 --sample 0 > pairs 2> summary
[ "$(grep -c ' 100.0% ' pairs)" -eq 500000 ] || fail "an identical puzzle wasn't caught"
