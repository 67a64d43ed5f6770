#!/bin/sh
# Tests the built program, $PROGRAM. It runs in an empty folder.
set -eu

"$PROGRAM" --puzzles 1000 --edits 0 --threshold 100 > out
test "$(wc -l < out)" -eq 50
