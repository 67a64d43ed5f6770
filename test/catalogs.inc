# Writes the catalogs that the scripts try.

# Prints each puzzle in the file `originals` $1 times, a round at a time.
repeated() {
  awk -v times="$1" '
    BEGIN { RS = "" }
    { rows[NR] = substr($0, index($0, "\n")) }
    END {
      for (t = 0; t < times; t++) for (n = 1; n <= NR; n++) print "puzzle p" n "-" t rows[n] "\n"
    }
  ' originals
}

# Prints $1 puzzles of noise inside a border $2 cells wide. They take turns with $3 random borders,
# or if that's 0, they all have the same rings.
bordered() {
  awk -v count="$1" -v width="$2" -v borders="$3" '
    function min(a, b) { return a < b ? a : b }
    BEGIN {
      srand(1)
      for (n = 0; n < 1000; n++) {
        cells = ""
        for (x = 0; x < 1000; x++) cells = cells (rand() < 0.5 ? "#" : ".")
        noise = noise cells
      }
      for (y = 0; y < 30; y++)
        for (x = 0; x < 30; x++) rings = rings (min(min(x, 29 - x), min(y, 29 - y)) % 2 ? "." : "#")

      for (n = 0; n < count; n++) {
        border = borders ? substr(noise, 1 + n % borders * 31, 900) : rings
        text = "puzzle p" n "\n"
        for (y = 0; y < 30; y++) {
          row = substr(border, 1 + 30 * y, 30)
          if (y >= width && y < 30 - width) {
            cells = substr(noise, 1 + int(rand() * 999000), 30 - 2 * width)
            row = substr(row, 1, width) cells substr(row, 31 - width)
          }
          text = text row "\n"
        }
        printf "%s", text
      }
    }'
}

# Prints $2 variants of puzzle number $1 in the file `others`, each with $3 cells flipped.
family() {
  awk -v number="$1" -v size="$2" -v flips="$3" '
    function below(n) { return (state = state * 16807 % 2147483647) % n }
    BEGIN { RS = ""; state = number + 1 }
    NR == number + 1 {
      for (n = 0; n < size; n++) {
        rows = substr($0, index($0, "\n") + 1)
        for (flip = 0; flip < flips; flip++) {
          at = 31 * below(30) + below(30) + 1
          rows = substr(rows, 1, at - 1) (substr(rows, at, 1) == "#" ? "." : "#") substr(rows, at + 1)
        }
        print "puzzle v" number "-" n "\n" rows
      }
      exit
    }' others
}
