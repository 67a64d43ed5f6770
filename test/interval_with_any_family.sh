#!/bin/sh
# Checks that 5 seeds in 100 at most give a false interval for the miss rate, with the built program,
# $PROGRAM, whatever families a catalog has. As with the default sample of a million, one with few
# enough members to be left out of it can have most of the pairs.
set -eu
. "$(dirname "$0")/checks.inc"
. "$(dirname "$0")/catalogs.inc"

"$PROGRAM" --puzzles 6000 --copies 50 --save others > pairs 2> summary
code=0

# Adds the puzzles on standard input, which $1 describes, to the others.
check() {
  cat others - > book
  "$PROGRAM" --from book --sample 1000000 > pairs 2> summary
  tally="$(figure sample 3) $(figure sample 5)"
  for seed in $(seq 100); do "$PROGRAM" --from book --sample 40 --seed "$seed"; done \
    > pairs 2> summaries
  wrong=$(false_intervals $tally < summaries)
  [ "$wrong" -le 5 ] || { echo "$1: $wrong seeds in 100 gave a false interval"; return 1; }
}

family 0 250 1 | check "near copies that crowd their buckets" || code=1
family 1 400 6 | check "a loose family" || code=1
family 2 200 0 | check "twins" || code=1
{ family 3 150 1 && family 4 150 1; } | check "two families" || code=1
{ family 5 250 1 && family 6 100 0; } | check "near copies and twins" || code=1
exit "$code"
