#!/bin/sh
# Checks that the built program, $PROGRAM, still gives the answers that were recorded here.
set -eu
. "$(dirname "$0")/checks.inc"

# The checksum covers the pairs and the summary, apart from the size of the index.
check() {
  expected=$1
  shift
  "$PROGRAM" "$@" > pairs 2> summary
  actual=$(sed 's/[0-9]* bytes a puzzle//' summary | cat pairs - | cksum | cut -d ' ' -f 1)
  [ "$actual" = "$expected" ] || fail "the answers have changed for $*"
}

check 67291391 --puzzles 3000000
check 3092956926 --puzzles 1
check 1911352362 --puzzles 1000 --draw
check 608156872 --puzzles 200000 --threshold 50 --seed 5 --sample 300
check 450907968 --puzzles 50000 --threshold 10 --seed 18446744073709551615 --sample 100
check 224466870 --puzzles 100000 --copies 50 --edits 900 --threshold 30 --sample 200
check 403978572 --puzzles 16385 --threshold 90 --edits 3 --seed 3
