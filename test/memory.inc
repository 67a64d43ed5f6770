# What the scripts about memory share. They try the built program, $PROGRAM.
trap 'rm -f book kept originals' EXIT

fail() {
  echo "$1"
  cat summary
  exit 1
}

# Prints the nth word of the summary's line with that label.
figure() { awk -v label="$1:" -v n="$2" '$1 == label { gsub(",", ""); print $n }' summary; }

# Prints each puzzle in the file `originals` $1 times, a round at a time.
copied() {
  awk -v copies="$1" '
    BEGIN { RS = "" }
    { rows[NR] = substr($0, index($0, "\n")) }
    END {
      for (c = 0; c < copies; c++) for (n = 1; n <= NR; n++) print "puzzle p" n "-" c rows[n] "\n"
    }
  ' originals
}

# Weeds and saves the file `book`, which $1 describes, in less memory than its size. The limit on
# time leaves room for a slow and busy machine.
weed_book() {
  /usr/bin/time -f %M -o peak_kb timeout 240 "$PROGRAM" --from book --weed --save kept \
    > drops 2> summary || fail "$1: the run failed, or took minutes"
  [ $((1024 * $(cat peak_kb))) -lt "$(wc -c < book)" ] ||
    fail "$1: it took $(cat peak_kb) KB, more than the file"
}
