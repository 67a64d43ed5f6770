#!/bin/sh
# Saves a million puzzles, reads that file with a list of a million cleared pairs, and then weeds it
# in place. Both runs have to give the generated catalog's answers, in less memory than the file.
set -eu
. "$(dirname "$0")/checks.inc"

"$PROGRAM" --weed --save book > generated_drops 2> summary
kept=$(cksum < book)
"$PROGRAM" --save book > pairs 2> summary

# The list has every other pair, backward, among a million more of two puzzles that aren't alike.
awk 'NR % 2 { print $2, $1 } END { for (n = 0; n < 1000000; n++) print n, (n + 7) % 1000000 }' \
  pairs > list
awk 'NR % 2 == 0 || $3 == "100.0%"' pairs > uncleared
run_in_less_memory "with a list" --cleared list --sample 0 > left
cmp left uncleared || fail "the wrong pairs were left out"
[ "$(figure cleared 2)" -eq $(($(wc -l < pairs) - $(wc -l < left))) ] ||
  fail "the summary miscounts the cleared pairs"

run_in_less_memory "weeding in place" --weed --save book > drops
cmp drops generated_drops || fail "the file isn't weeded as the generated catalog is"
[ "$(cksum < book)" = "$kept" ] || fail "the kept puzzles changed on their way through the file"

grep '^puzzle ' book > names
[ $(($(wc -l < names) + $(wc -l < drops))) -eq 1000000 ] || fail "a puzzle was lost"
awk -F '[ /]' '
  FILENAME == "names" { kept[$2] }
  FILENAME == "pairs" && $1 in kept && $2 in kept { exit 1 }
  FILENAME == "drops" && ($2 in kept || !($4 in kept) || 100 * $6 < 75 * $7) { exit 1 }
' names pairs drops || fail "a pair was kept, or a puzzle was dropped wrongly"
