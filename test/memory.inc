# What the scripts about memory share. They try the built program, $PROGRAM.
trap 'rm -f book kept originals' EXIT

fail() {
  echo "$1"
  cat summary
  exit 1
}

# Prints the nth word of the summary's line with that label.
figure() { awk -v label="$1:" -v n="$2" '$1 == label { gsub(",", ""); print $n }' summary; }

# Prints each puzzle in the file `originals` $1 times, a round at a time.
copied() {
  awk -v copies="$1" '
    BEGIN { RS = "" }
    { rows[NR] = substr($0, index($0, "\n")) }
    END {
      for (c = 0; c < copies; c++) for (n = 1; n <= NR; n++) print "puzzle p" n "-" c rows[n] "\n"
    }
  ' originals
}

# Prints $1 puzzles of noise inside a border $2 cells wide. They take turns with $3 random borders,
# or if that's 0, they all have the same rings.
bordered() {
  awk -v count="$1" -v width="$2" -v borders="$3" '
    function min(a, b) { return a < b ? a : b }
    BEGIN {
      srand(1)
      for (n = 0; n < 1000; n++) {
        cells = ""
        for (x = 0; x < 1000; x++) cells = cells (rand() < 0.5 ? "#" : ".")
        noise = noise cells
      }
      for (y = 0; y < 30; y++)
        for (x = 0; x < 30; x++) rings = rings (min(min(x, 29 - x), min(y, 29 - y)) % 2 ? "." : "#")

      for (n = 0; n < count; n++) {
        border = borders ? substr(noise, 1 + n % borders * 31, 900) : rings
        text = "puzzle p" n "\n"
        for (y = 0; y < 30; y++) {
          row = substr(border, 1 + 30 * y, 30)
          if (y >= width && y < 30 - width) {
            cells = substr(noise, 1 + int(rand() * 999000), 30 - 2 * width)
            row = substr(row, 1, width) cells substr(row, 31 - width)
          }
          text = text row "\n"
        }
        printf "%s", text
      }
    }'
}

# Weeds and saves the file `book`, which $1 describes, in less memory than its size. The limit on
# time leaves room for a slow and busy machine.
weed_book() {
  /usr/bin/time -f %M -o peak_kb timeout 240 "$PROGRAM" --from book --weed --save kept \
    > drops 2> summary || fail "$1: the run failed, or took minutes"
  [ $((1024 * $(cat peak_kb))) -lt "$(wc -c < book)" ] ||
    fail "$1: it took $(cat peak_kb) KB, more than the file"
}
