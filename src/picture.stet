// A nonogram's picture.

pub const side = 30

pub type Coordinate = Int where 0 <= it < side

// Bit x is set if the cell in column x is inked.
pub type Row = u32 where it < 1 << side

pub data Picture { rows: [Row; side] }

pub fn Picture.blank() -> Picture { Picture { rows: [0; side] } }

pub spec fn drawn(row: fn(Coordinate) -> Row) -> Picture {
  claim every y in 0..side { result.rows[y] == row(y) }

  var picture = Picture.blank()
  for y in 0..side {
    invariant every done in 0..y { picture.rows[done] == row(done) }

    picture.rows[y] = row(y)
  }

  picture
}

// Everything outside the grid is blank paper.
pub fn Picture.is_inked(self, x: Int, y: Int) -> Bool {
  0 <= x < side and 0 <= y < side and (@rows[y] >> x) & 1 == 1
}

pub fn Picture.flip(edit self, x: Coordinate, y: Coordinate) { @rows[y] ^= u32(1) << x }

pub spec fn Picture.flipped(self, y: Int, cells: Row) -> Picture {
  drawn(row => if row == y { @rows[row] ^ cells } else { @rows[row] })
}

// Draws one row. A cell is two characters wide, so that it looks square in a terminal.
pub fn Picture.row_text(self, y: Coordinate) -> Text {
  var text = ""
  for x in 0..side {
    text.add(if @is_inked(x, y) { "##" } else { ". " })
  }

  text
}
