// Paints shapes on sixteen pictures at once. A shape is given by a function from a lane to its
// place and size in that lane's picture, and is cropped to the grid.
part proofs/canvas

import ./lanes { Lane, Small, Words, lane_count }
import ./picture { Coordinate, Picture, Row, drawn, side }

pub data Canvas { rows: [[Row; lane_count]; side] }

pub type Paint = ink | paper

// A column or a row, which may be outside the grid.
pub type Place = i32 where -512 <= it < 512

const max_reach = 12
const all_cells: Row = (1 << side) - 1

pub inline fn Canvas.blank() -> Canvas { Canvas { rows: [[0; lane_count]; side] } }

// The picture in one lane. The claims here say that what's painted there depends on no other lane.
pub spec fn Canvas.lane(self, k: Lane) -> Picture {
  opaque

  claim every y in 0..side { result.rows[y] == @rows[y][k] }

  drawn(y => @rows[y][k])
}

pub inline fn Canvas.clear(edit self) {
  claim every k in 0..lane_count { @lane(k) == Picture.blank() }

  for edit row in @rows { row = [0; lane_count] }
}

pub inline fn Canvas.picture(self, k: Lane) -> Picture {
  claim result == @lane(k)

  var picture = Picture.blank()
  for y in 0..side { picture.rows[y] = @rows[y][k] }
  picture
}

pub inline fn Canvas.set_picture(edit self, k: Lane, picture: Picture) {
  claim every j in 0..lane_count {
    @lane(j) == if j == k { picture } else { (old self).lane(j) }
  }

  for y in 0..side { @rows[y][k] = picture.rows[y] }
}

pub inline fn Canvas.flip(edit self, k: Lane, y: Coordinate, cells: Row) {
  claim @lane(k) == (old self).lane(k).flipped(y, cells)
  claim every j in 0..lane_count { j == k or @lane(j) == (old self).lane(j) }

  @rows[y][k] ^= cells
}

// The columns or the rows from `first` up to `end`, as bits.
pub inline fn span(first: i32, end: i32) -> Row {
  claim result == spanned(first, end)

  (all_cells <<% Int(first.clamp(0, side))) & (all_cells >> Int(side - end.clamp(0, side)))
}

// Paints `cells(k, y)` on each row y whose bit is set in `rows[k]`.
inline fn Canvas.paint(edit self, paint: Paint, rows: Words, cells: fn(Lane, Small) -> Row) {
  claim every y in 0..side {
    every k in 0..lane_count {
      @rows[y][k]
        == if has_bit32(rows[k], y) {
          painted(old @rows[y][k], paint, cells(k, i32(y)))
        } else {
          old @rows[y][k]
        }
    }
  }

  (first, end) = rows_touched(rows)
  for y in first..end {
    bit = u32(1) << y
    var row = @rows[y]
    for k in 0..lane_count {
      columns = cells(k, i32(y))
      after = if paint is :ink { row[k] | columns } else { row[k] & ~columns }
      row[k] = if rows[k] & bit != 0 { after } else { row[k] }
    }

    @rows[y] = row
  }
}

// Where the rows that any lane has start and end.
inline fn rows_touched(rows: Words) -> (Size, Size) {
  claim result.1 <= side
  claim every k in 0..lane_count {
    every y in 0..side {
      if has_bit32(rows[k], y) { result.0 <= y < result.1 }
    }
  }

  var touched: u32 = 0
  for k in 0..lane_count {
    invariant every j in 0..k {
      every y in 0..side {
        if has_bit32(rows[j], y) { has_bit32(touched, y) }
      }
    }

    touched |= rows[k]
  }

  (touched.trailing_zeros(), min(touched.bit_width(), side))
}

// The shape is some columns and some rows, as bits. It paints the cells where they cross.
pub inline fn Canvas.grid(edit self, paint: Paint, shape: fn(Lane) -> (u32, u32)) {
  claim every k in 0..lane_count { @lane(k) == with_grid((old self).lane(k), paint, shape(k)) }

  columns = lanes.words(k => shape(k).0)
  @paint(paint, lanes.words(k => shape(k).1), (k, _) => columns[k] & all_cells)
}

// The shape is (left, top, width, height).
pub inline fn Canvas.box(edit self, paint: Paint, shape: fn(Lane) -> (Place, Place, Place, Place)) {
  claim every k in 0..lane_count { @lane(k) == with_box((old self).lane(k), paint, shape(k)) }

  @grid(paint, k => {
    (left, top, width, height) = shape(k)
    (span(left, left + width), span(top, top + height))
  })
}

// For each size of oval, how far it reaches across at each distance from its middle row, in four
// bits for each.
const oval_outlines: List<u64> = List.filled_by((max_reach + 1) * (max_reach + 1), at => {
  oval_outline(at / (max_reach + 1), at % (max_reach + 1))
})

fn oval_outline(reach_x: Size, reach_y: Size) -> u64 {
  // The extra half cell keeps the ends from being single points.
  radius_x = F64(reach_x) + 0.5
  radius_y = F64(reach_y) + 0.5
  var outline: u64 = 0
  for down in 0..=reach_y {
    height = F64(down) / radius_y
    across = (radius_x * (1.0 - height * height).sqrt()).to_int_clamped(0, reach_x)
    outline |= u64(across) << (4 * down)
  }

  outline
}

pub type Reach = i32 where 0 <= it <= max_reach

// The shape is (x, y, reach_x, reach_y): an ellipse around the cell at x and y, which reaches that
// many cells further each way.
pub inline fn Canvas.oval(
  edit self,
  paint: Paint,
  shape: fn(Lane) -> (Place, Place, Reach, Reach),
) {
  claim every k in 0..lane_count { @lane(k) == with_oval((old self).lane(k), paint, shape(k)) }

  x = lanes.smalls(k => shape(k).0)
  y = lanes.smalls(k => shape(k).1)
  sizes = lanes.words(k => u32(shape(k).2 * (max_reach + 1) + shape(k).3))
  inner = lanes.words(k => u32.wrap(oval_outlines[sizes[k]]))
  outer = lanes.words(k => u32(oval_outlines[sizes[k]] >> 32))
  @paint(paint, lanes.words(k => span(y[k] - shape(k).3, y[k] + shape(k).3 + 1)), (k, row) => {
    oval_row(x[k], y[k], inner[k], outer[k], row)
  })
}

inline fn oval_row(x: Small, y: Small, inner: u32, outer: u32, row: Small) -> Row {
  down = u32(max(row - y, y - row))
  across = i32(((if down < 8 { inner } else { outer }) >> Int(4 * (down & 7))) & 15)
  span(x - across, x + across + 1)
}

// The shape is (x, y, left, right, base): a triangle with its tip at x and y, and its base from
// left to right on row `base`, which is another row.
pub inline fn Canvas.wedge(
  edit self,
  paint: Paint,
  shape: fn(Lane) -> (Place, Place, Place, Place, Place),
) {
  claim every k in 0..lane_count { @lane(k) == with_wedge((old self).lane(k), paint, shape(k)) }

  x = lanes.smalls(k => shape(k).0)
  y = lanes.smalls(k => shape(k).1)
  base = lanes.smalls(k => shape(k).4)
  left = slopes(k => shape(k).2 - x[k], k => base[k] - y[k])
  right = slopes(k => shape(k).3 - x[k], k => base[k] - y[k])
  @paint(paint, lanes.words(k => span(min(y[k], base[k]), max(y[k], base[k]) + 1)), (k, row) => {
    wedge_row(x[k], y[k], left[k], right[k], row)
  })
}

inline fn wedge_row(x: Small, y: Small, left: Slope, right: Slope, row: Small) -> Row {
  steps = row - y
  span(x + left * steps / slope_unit, x + right * steps / slope_unit + 1)
}

const slope_unit = 1 << 15

type Slope = i32 where -127 * slope_unit <= it <= 127 * slope_unit

inline fn slopes(run: fn(Lane) -> i32, rise: fn(Lane) -> i32) -> [Slope; lane_count] {
  claim every k in 0..lane_count { result[k] == slope(run(k), rise(k)) }

  var found: [Slope; lane_count] = [0; lane_count]
  for k in 0..lane_count { found[k] = slope(run(k), rise(k)) }

  found
}

// This is rounded away from zero, so that a multiple that should be whole never falls just short.
inline fn slope(run: i32, rise: i32) -> Slope {
  exact = F32(run) * F32(slope_unit) / F32(rise)
  away = exact + if exact < 0.0 { F32(-1) } else { F32(1) }
  i32(away.to_int_clamped(-127 * slope_unit, 127 * slope_unit))
}

// Swaps left and right in the pictures whose bits are set.
pub inline fn Canvas.mirror(edit self, which: u32) {
  claim every k in 0..lane_count {
    @lane(k)
      == if has_bit32(which, k) { mirror_image((old self).lane(k)) } else { (old self).lane(k) }
  }

  for y in 0..side {
    var row = @rows[y]
    for k in 0..lane_count {
      mirrored = row[k].reverse_bits() >> (32 - side)
      after = if (which >> k) & 1 == 1 { mirrored } else { row[k] }
      prove after == mirrored_if(row[k], which, k)
      row[k] = after
    }

    @rows[y] = row
  }

  proof lanes_are_mirrored(old self, self, which)
}
