#!/bin/sh
# Checks the miss rate of the built program, $PROGRAM, on 500 variants of a picture and the million.
set -eu
. "$(dirname "$0")/families.inc"

"$PROGRAM" --save others > pairs 2> summary
family 0 500 2 | cat - others > book
"$PROGRAM" --from book > pairs 2> summary

# The million have 24,855 close pairs, and each two of the picture and its variants are another.
close=$((24855 + 501 * 500 / 2))
missed=$((close - $(wc -l < pairs)))
if [ "$(false_intervals "$missed" "$close" < summary)" -ne 0 ]; then
  echo "it missed $missed of $close close pairs, but says:"
  cat summary
  exit 1
fi
