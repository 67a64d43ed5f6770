#!/bin/sh
# Has the built program, $PROGRAM, save a million puzzles, and then weed that file in place.
# First it reads the file with a list of a million cleared pairs.
set -eu
. "$(dirname "$0")/checks.inc"

"$PROGRAM" --weed --save book > generated_drops 2> summary
kept=$(cksum < book)
"$PROGRAM" --save book > pairs 2> summary

# The list has every other pair, backward, among a million more of two puzzles that aren't alike.
awk 'NR % 2 { print $2, $1 } END { for (n = 0; n < 1000000; n++) print n, (n + 7) % 1000000 }' \
  pairs > list
awk 'NR % 2 == 0 || $3 == "100.0%"' pairs > uncleared
run_in_less_memory "with a list" --cleared list --sample 0 > left
cmp left uncleared || fail "the wrong pairs were left out"
[ "$(figure cleared 2)" -eq $(($(wc -l < pairs) - $(wc -l < left))) ] ||
  fail "the summary miscounts the cleared pairs"

run_in_less_memory "weeding in place" --weed --save book > drops
cmp drops generated_drops || fail "the file isn't weeded as the generated catalog is"
[ "$(cksum < book)" = "$kept" ] || fail "the kept puzzles changed on their way through the file"

grep '^puzzle ' book > names
[ $(($(wc -l < names) + $(wc -l < drops))) -eq 1000000 ] || fail "a puzzle was lost"
awk -F '[ /]' '
  FILENAME == "names" { kept[$2] }
  FILENAME == "pairs" && $1 in kept && $2 in kept { exit 1 }
  FILENAME == "drops" && ($2 in kept || !($4 in kept) || 100 * $6 < 75 * $7) { exit 1 }
' names pairs drops || fail "a pair was kept, or a puzzle was dropped wrongly"

# These puzzles are so small and alike that many buckets are crowded.
awk 'BEGIN {
  for (n = 0; n < 3000; n++) {
    print "puzzle p" n "\n#.##..#.#.##\n.##.#.##..#.\n##..#..###.#\n#.#.##.#..##"
    for (x = 0; x < 12; x++) printf "%s", int(n * 37 % 2048 / 2 ^ x) % 2 ? "#" : "."
    print ""
  }
}' > crowd
"$PROGRAM" --from crowd --sample 3000 > pairs 2> summary
! grep -q 'with 0 crowded' summary || fail "no bucket was crowded, so that case wasn't tried"
[ "$(grep -c ' 100.0% ' pairs)" -eq 952 ] || fail "an identical puzzle wasn't caught"
STET_CORES=1 "$PROGRAM" --from crowd --sample 7 --seed 9 2> summary | cmp - pairs
