#!/bin/sh
# Checks that the built program, $PROGRAM, gives up at once on a catalog that can't fit in memory.
set -eu

# The index would take 704 GB. Don't try it where the system might grant that.
if ! grep -qsx '[02]' /proc/sys/vm/overcommit_memory ||
  awk '/^(MemTotal|SwapTotal):/ { kb += $2 } END { exit kb < 600e6 }' /proc/meminfo; then
  echo "this system might not refuse the memory" > "$SKIP_FILE"
  exit 0
fi

code=0
/usr/bin/time -q -f %M -o peak_kb timeout -s KILL 1 "$PROGRAM" --puzzles 4294967295 || code=$?
if [ "$code" -ne 102 ] || [ "$(cat peak_kb)" -gt 100000 ]; then
  echo "it exited with $code, after filling $(cat peak_kb) KB"
  exit 1
fi
