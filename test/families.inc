# What the scripts about the miss rate share.
trap 'rm -f book others' EXIT

# Prints $2 variants of puzzle number $1 in the file `others`, each with $3 cells flipped.
family() {
  awk -v number="$1" -v size="$2" -v flips="$3" '
    function below(n) { return (state = state * 16807 % 2147483647) % n }
    BEGIN { RS = ""; state = number + 1 }
    NR == number + 1 {
      for (n = 0; n < size; n++) {
        rows = substr($0, index($0, "\n") + 1)
        for (flip = 0; flip < flips; flip++) {
          at = 31 * below(30) + below(30) + 1
          rows = substr(rows, 1, at - 1) (substr(rows, at, 1) == "#" ? "." : "#") substr(rows, at + 1)
        }
        print "puzzle v" number "-" n "\n" rows
      }
      exit
    }' others
}

# Reads summaries, and counts those whose interval leaves out a miss rate of $1 in $2.
false_intervals() {
  tr -d '(%,' | awk -v missed="$1" -v all="$2" '
    $1 == "miss" && $3 == "about" && ($5 * all > 100 * missed || $7 * all < 100 * missed) { n++ }
    END { print n + 0 }'
}
