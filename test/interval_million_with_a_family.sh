#!/bin/sh
# Checks the miss rate of the built program, $PROGRAM, on 500 variants of a picture and the million.
set -eu
. "$(dirname "$0")/checks.inc"
. "$(dirname "$0")/catalogs.inc"

"$PROGRAM" --save others > pairs 2> summary
family 0 500 2 | cat - others > book
"$PROGRAM" --from book > pairs 2> summary

# The million have 24,855 close pairs, and each two of the picture and its variants are another.
close=$((24855 + 501 * 500 / 2))
missed=$((close - $(wc -l < pairs)))
[ "$(false_intervals "$missed" "$close" < summary)" -eq 0 ] ||
  fail "it missed $missed of $close close pairs, but says:"
