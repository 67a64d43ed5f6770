#!/bin/sh
# Checks the misses against exhaustive comparison, and that one core gives the same answers.
set -eu
. "$(dirname "$0")/checks.inc"

# With every puzzle in the sample, the pairs that were found and missed add up to all there are.
"$PROGRAM" --puzzles 30000 --sample 30000 --copies 50 > pairs 2> summary
[ $(($(wc -l < pairs) + $(figure sample 3))) -eq "$(figure sample 5)" ] || fail "pairs are lost"
[ "$(figure sample 3)" -ge "$(figure planted 3)" ] || fail "the sample overlooked a planted miss"

STET_CORES=1 "$PROGRAM" --puzzles 30000 --sample 30000 --copies 50 > pairs_alone 2> summary_alone
cmp pairs pairs_alone
cmp summary summary_alone
