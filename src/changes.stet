// How each of a list of copies differs from its original. Only the rows that differ take space.
import ./picture { Coordinate, Picture, Row, side }

pub type Changes {
  // For each copy, a bit for each row that differs, and then the cells that differ in each of
  // those.
  words: List<Row>,
  starts: List<Size>,
}

pub fn Changes.new() -> Changes { Changes { words: [], starts: [] } }

pub simd fn Changes.push(edit self, original: Picture, altered: Picture) {
  var changed: Row = 0
  for y in 0..side {
    changed |= if original.rows[y] != altered.rows[y] { u32(1) << y } else { 0 }
  }

  @starts.push(@words.size)
  @words.push(changed)
  while changed != 0 {
    y = changed.trailing_zeros()
    @words.push(original.rows[y] ^ altered.rows[y])
    changed &= changed - 1
  }
}

// Visits the rows that differ in one copy, with the cells that differ.
pub inline fn Changes.each_row(self, number: Size, visit: fn(Coordinate, Row)) {
  var at = @starts[number], changed = @words[at]
  while changed != 0 {
    at += 1
    visit(changed.trailing_zeros(), @words[at])
    changed &= changed - 1
  }
}

pub inline fn Changes.prefetch(self, number: Size) { @words.prefetch(@starts[number]) }

test "a copy's changes turn its original into it" (pairs: List<(Picture, Picture)>) {
  var changes = Changes.new()
  for (original, altered) in pairs { changes.push(original, altered) }
  for number, (original, altered) in pairs {
    var picture = copy original
    changes.each_row(number, (y, cells) => { picture.rows[y] ^= cells })
    expect picture == altered
  }
}
