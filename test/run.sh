#!/bin/sh
# Tests the built program, $PROGRAM. It runs in an empty folder.
set -eu

"$PROGRAM" > out
test "$(wc -l < out)" -eq 30
