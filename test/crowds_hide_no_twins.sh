#!/bin/sh
# Checks that crowded buckets hide no identical puzzles, and that a file's pairs don't depend on the
# seed, the sample or the number of cores.
set -eu
. "$(dirname "$0")/checks.inc"

# These puzzles are so small and alike that many buckets are crowded.
awk 'BEGIN {
  for (n = 0; n < 3000; n++) {
    print "puzzle p" n "\n#.##..#.#.##\n.##.#.##..#.\n##..#..###.#\n#.#.##.#..##"
    for (x = 0; x < 12; x++) printf "%s", int(n * 37 % 2048 / 2 ^ x) % 2 ? "#" : "."
    print ""
  }
}' > crowd
"$PROGRAM" --from crowd --sample 3000 > pairs 2> summary
! grep -q 'with 0 crowded' summary || fail "no bucket was crowded, so that case wasn't tried"
[ "$(grep -c ' 100.0% ' pairs)" -eq 952 ] || fail "an identical puzzle wasn't caught"
STET_CORES=1 "$PROGRAM" --from crowd --sample 7 --seed 9 2> summary | cmp - pairs
