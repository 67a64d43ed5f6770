// What each shape does to one lane's picture, by itself.
part of canvas

pub spec fn spanned(first: Int, end: Int) -> Row {
  (all_cells <<% first.clamp(0, side)) & (all_cells >> (side - end.clamp(0, side)))
}

spec fn painted(row: Row, paint: Paint, cells: Row) -> Row {
  if paint is :ink { row | cells } else { row & ~cells }
}

spec fn row_with(picture: Picture, y: Int, paint: Paint, rows: u32, cells: Row) -> Row {
  require 0 <= y < side

  if has_bit32(rows, y) { painted(picture.rows[y], paint, cells) } else { picture.rows[y] }
}

pub spec fn with_grid(picture: Picture, paint: Paint, shape: (u32, u32)) -> Picture {
  opaque

  drawn(y => row_with(picture, y, paint, shape.1, shape.0 & all_cells))
}

pub proof fn no_rows_paint_nothing(picture: Picture, paint: Paint, columns: u32, top: Int) {
  claim with_grid(picture, paint, (columns, spanned(top, top))) == picture
}

pub spec fn with_box(picture: Picture, paint: Paint, shape: (Int, Int, Int, Int)) -> Picture {
  (left, top, width, height) = shape
  with_grid(picture, paint, (spanned(left, left + width), spanned(top, top + height)))
}

// The canvas panics at a size or a place that isn't Small.
spec fn small(number: Int) -> Small { i32(number.clamp(-64, 63)) }

pub spec fn with_oval(picture: Picture, paint: Paint, shape: (Int, Int, Int, Int)) -> Picture {
  opaque

  (x, y, reach_x, reach_y) = shape
  outline = oval_outlines.get(reach_x * (max_reach + 1) + reach_y) else 0
  drawn(row => {
    cells = oval_row(small(x), small(y), u32.wrap(outline), u32(outline >> 32), i32(row))
    row_with(picture, row, paint, spanned(y - reach_y, y + reach_y + 1), cells)
  })
}

pub spec fn with_wedge(
  picture: Picture,
  paint: Paint,
  shape: (Int, Int, Int, Int, Int),
) -> Picture {
  opaque

  (x, y, left, right, base) = shape
  (left_slope, right_slope) = (slope_to(left - x, base - y), slope_to(right - x, base - y))
  drawn(row => {
    cells = wedge_row(small(x), small(y), left_slope, right_slope, i32(row))
    row_with(picture, row, paint, spanned(min(y, base), max(y, base) + 1), cells)
  })
}

spec fn slope_to(run: Int, rise: Int) -> Slope {
  slope(i32(run.clamp(-1024, 1024)), i32(rise.clamp(-1024, 1024)))
}

pub spec fn mirror_image(picture: Picture) -> Picture { drawn(y => mirrored_row(picture.rows[y])) }

spec fn mirrored_row(row: Row) -> Row {
  opaque

  row.reverse_bits() >> (32 - side)
}

spec fn mirrored_if(row: Row, which: u32, k: Lane) -> Row {
  opaque

  if has_bit32(which, k) { mirrored_row(row) } else { row }
}

proof fn lanes_are_mirrored(before: Canvas, after: Canvas, which: u32) {
  require every y in 0..side {
    every k in 0..lane_count { after.rows[y][k] == mirrored_if(before.rows[y][k], which, k) }
  }

  claim every k in 0..lane_count {
    after.lane(k) == if has_bit32(which, k) { mirror_image(before.lane(k)) } else { before.lane(k) }
  }
}
