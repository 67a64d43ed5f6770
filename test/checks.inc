# The checks that the scripts share. Each script starts in an empty folder, runs the built program,
# $PROGRAM, and sends its standard error to the file `summary`.
trap 'rm -f book kept originals others' EXIT

fail() {
  echo "$1" >&2
  cat summary >&2
  exit 1
}

# Prints the nth word of the summary's line with that label.
figure() { awk -v label="$1:" -v n="$2" '$1 == label { gsub(",", ""); print $n }' summary; }

# Runs the program on the file `book`, in less memory than that file's size. $1 describes the run,
# and the rest are its options. The limit on time leaves room for a slow and busy machine.
run_in_less_memory() {
  what=$1
  shift
  book_size=$(wc -c < book)
  /usr/bin/time -f %M -o peak_kb timeout 240 "$PROGRAM" --from book "$@" 2> summary ||
    fail "$what: the run failed, or took minutes"
  [ $((1024 * $(cat peak_kb))) -lt "$book_size" ] ||
    fail "$what: it took $(cat peak_kb) KB, more than the file"
}

# Weeds the file `book`, which $1 describes, into the files `drops` and `kept`.
weed_book() { run_in_less_memory "$1" --weed --save kept > drops; }

# Reads summaries, and counts those whose interval leaves out a miss rate of $1 in $2.
false_intervals() {
  tr -d '(%,' | awk -v missed="$1" -v all="$2" '
    $1 == "miss" && $3 == "about" && ($5 * all > 100 * missed || $7 * all < 100 * missed) { n++ }
    END { print n + 0 }'
}
