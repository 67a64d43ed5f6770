#!/bin/sh
# Weeds puzzles with thin and thick borders, each shared by all of them, by a crowd, or by too
# few to crowd a bucket. Hardly any are close, so nothing should be held but the puzzles.
set -eu
. "$(dirname "$0")/checks.inc"
. "$(dirname "$0")/catalogs.inc"

# Indexing noise takes some 12 MB a core, which would be most of a much smaller file's size.
count=200000
for width in 4 9; do
  for sharers in "$count" 2000 50; do
    bordered "$count" "$width" $((count / sharers)) > book
    weed_book "a border of $width, shared by $sharers"
  done
done
