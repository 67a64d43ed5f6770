// A nonogram's picture, and the shapes that it's painted with.

pub const side = 30

pub type Coordinate = Int where 0 <= it < side

// Bit x is set if the cell in column x is inked.
pub type Row = u32 where it < 1 << side

pub data Picture { rows: [Row; side] }

pub type Paint = ink | paper

pub fn Picture.blank() -> Picture { Picture { rows: [0; side] } }

// Everything outside the grid is blank paper.
pub fn Picture.is_inked(self, x: Int, y: Int) -> Bool {
  0 <= x < side and 0 <= y < side and (@rows[y] >> x) & 1 == 1
}

pub fn Picture.flip(edit self, x: Coordinate, y: Coordinate) { @rows[y] ^= u32(1) << x }

// Paints the cells from left to right inclusive. Like every shape, it's cropped to the grid.
pub fn Picture.line(edit self, paint: Paint, left: Int, right: Int, y: Int) {
  first = max(left, 0)
  last = min(right, side - 1)
  if first > last or y < 0 or y >= side { return }

  cells = (u32(2) << last) - (u32(1) << first)
  match paint {
    :ink => @rows[y] |= cells
    :paper => @rows[y] &= ~cells
  }
}

pub fn Picture.box(edit self, paint: Paint, left: Int, top: Int, width: Int, height: Int) {
  for y in top..top + height { @line(paint, left, left + width - 1, y) }
}

// Paints an ellipse around the cell at x and y, which reaches that many cells further each way.
pub fn Picture.oval(edit self, paint: Paint, x: Int, y: Int, reach_x: Size, reach_y: Size) {
  // The extra half cell keeps the ends from being single points.
  radius_x = F64(reach_x) + 0.5
  radius_y = F64(reach_y) + 0.5
  for down in 0..=reach_y {
    height = F64(down) / radius_y
    across = (radius_x * (1.0 - height * height).sqrt()).to_int_clamped(0, reach_x)
    @line(paint, x - across, x + across, y - down)
    @line(paint, x - across, x + across, y + down)
  }
}

// Paints a triangle with its tip at x and y, and its base from left to right on row `base`.
pub fn Picture.wedge(edit self, paint: Paint, x: Int, y: Int, left: Int, right: Int, base: Int) {
  require base != y

  height = (base - y).abs()
  for step in 0..=height {
    row = y + step * (base - y).sign()
    @line(paint, x + (left - x) * step / height, x + (right - x) * step / height, row)
  }
}

// Swaps left and right.
pub fn Picture.mirror(edit self) {
  for edit row in @rows { row = row.reverse_bits() >> (32 - side) }
}

// Draws one row. A cell is two characters wide, so that it looks square in a terminal.
pub fn Picture.row_text(self, y: Coordinate) -> Text {
  var text = ""
  for x in 0..side {
    text.add(if @is_inked(x, y) { "##" } else { ". " })
  }

  text
}
