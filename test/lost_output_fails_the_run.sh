#!/bin/sh
# Checks that a run whose pairs or summary can't be written exits with 1, and saves nothing.
set -eu
. "$(dirname "$0")/checks.inc"

if [ ! -w /dev/full ]; then
  echo "this system has no /dev/full" > "$SKIP_FILE"
  exit 0
fi

code=0
"$PROGRAM" --puzzles 1000 > /dev/full 2> summary || code=$?
[ "$code" -eq 1 ] || fail "lost output gave exit code $code"

code=0
"$PROGRAM" --puzzles 1000 --save saved > pairs 2> /dev/full || code=$?
[ "$code" -eq 1 ] || fail "a lost summary gave exit code $code"
[ ! -e saved ] || fail "a run that lost its summary still saved its puzzles"
