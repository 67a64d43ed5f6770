// Reads an input file a line at a time, and says what's wrong with a bad one.
import io

pub table Flaw | message: LogLine {
  no_heading   | "expected `puzzle NAME`"
  bad_name     | "a name has to be 1 to 64 ASCII letters, digits, `-`, `_` or `.`"
  same_name    | "an earlier puzzle has the same name"
  no_rows      | "the puzzle has no rows"
  bad_cell     | "a row may only have `#` and `.`"
  too_wide     | "the row has more than 30 cells"
  too_tall     | "the puzzle has more than 30 rows"
  ragged       | "the row's width differs from that of the puzzle's first row"
  not_a_pair   | "expected two names, with one space between them"
}

// Lines are numbered from 1.
pub type Malformed = at_line(Size, Flaw) | no_puzzles

pub Malformed is Shown {
  fn text(self) -> LogLine {
    match self {
      :at_line(number, flaw) => "line {number}: {flaw.message}"
      :no_puzzles => "it has no puzzles"
    }
  }
}

// Passes on each line that isn't empty, with its number and without its ending. A line of more than
// `longest` bytes is cut short, though it's still longer than that, so `handle` has to refuse it.
//
// `each_line` won't do. It drops a byte-order mark, and fails at a long line without showing how
// that starts, which decides whether an earlier line is at fault.
pub fn each_in<E>(path: Path, longest: Size, handle: fn(Size, [u8]) fails E) {
  with_ending = longest + "\r\n".size
  var input = io.reader(path), number = 0
  while input.fill(with_ending) > 0 {
    (start, rest) = input.buffered().first_items(with_ending).cut('\n')
    is_ended = rest is not none
    line = if is_ended { start.strip_suffix("\r") else start } else { start }
    number += 1
    if not line.is_empty() { handle(number, line) }
    input.skip(start.size + Int(is_ended))
  }
}
