// How each of a list of copies differs from its original. Only the rows that differ take space.
import ./canvas { Canvas }
import ./lanes { Lane, lane_count }
import ./picture { Coordinate, Picture, Row, side }

pub type Changes {
  // For each copy, a bit for each row that differs, and then the cells that differ in each of
  // those.
  words: List<Row>,
  starts: List<Size>,
}

pub fn Changes.new() -> Changes { Changes { words: [], starts: [] } }

pub simd fn Changes.push(edit self, original: Picture, altered: Picture) {
  var changed: Row = 0
  for y in 0..side {
    changed |= if original.rows[y] != altered.rows[y] { u32(1) << y } else { 0 }
  }

  @starts.push(@words.size)
  @words.push(changed)
  while changed != 0 {
    y = changed.trailing_zeros()
    @words.push(original.rows[y] ^ altered.rows[y])
    changed &= changed - 1
  }
}

// Goes through the rows that differ in one copy, with the cells that differ in each.
type ChangedRows { words: [Row], at: Size, left: Row }

ChangedRows is Iterator {
  inline fn next(edit self) -> (Coordinate, Row)? {
    if @left == 0 { return none }
    y = @left.trailing_zeros()
    @left &= @left - 1
    @at += 1
    (y, @words[@at])
  }
}

inline fn Changes.rows(self, number: Size) -> ChangedRows {
  at = @starts[number]
  ChangedRows { words: @words, at, left: @words[at] }
}

// Makes a copy from its original.
pub inline fn Changes.altered(self, number: Size, take picture: Picture) -> Picture {
  for (y, cells) in @rows(number) { picture.rows[y] ^= cells }
  picture
}

// Turns the original in one lane into its copy.
pub inline fn Changes.apply(self, number: Size, edit canvas: Canvas, k: Lane) {
  claim canvas.lane(k) == @applied(number, (old canvas).lane(k))
  claim every j in 0..lane_count { j == k or canvas.lane(j) == (old canvas).lane(j) }

  for (y, cells) in @rows(number) {
    invariant with_rows(canvas.lane(k), _rest.words, _rest.at, _rest.left)
      == @applied(number, (old canvas).lane(k))

    canvas.flip(k, y, cells)
  }
}

// The copy that's made from that original.
pub spec fn Changes.applied(self, number: Int, original: Picture) -> Picture {
  at = @starts.get(number) else 0
  with_rows(original, @words, at, @words.get(at) else 0)
}

// Flips cells in the rows whose bits are set, by the words after `at`.
spec fn with_rows(picture: Picture, words: [Row], at: Int, changed: Row) -> Picture {
  decreases changed

  if changed == 0 { return picture }
  flipped = picture.flipped(changed.trailing_zeros(), words.get(at + 1) else 0)
  with_rows(flipped, words, at + 1, changed & (changed - 1))
}

pub inline fn Changes.prefetch(self, number: Size) { @words.prefetch(@starts[number]) }

test "a copy's changes turn its original into it" (pairs: List<(Picture, Picture)>) {
  var changes = Changes.new()
  for (original, altered) in pairs { changes.push(original, altered) }
  for number, (original, altered) in pairs {
    expect changes.altered(number, original) == altered

    var canvas = Canvas.blank()
    canvas.set_picture(3, original)
    changes.apply(number, edit canvas, 3)
    expect canvas.picture(3) == altered
  }
}
