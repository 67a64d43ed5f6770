#!/bin/sh
# Weeds a million puzzles that have the same border.
set -eu
. "$(dirname "$0")/checks.inc"
. "$(dirname "$0")/catalogs.inc"

bordered 1000000 5 0 > book
weed_book "five rings"
[ ! -s drops ] || fail "a puzzle was dropped"
