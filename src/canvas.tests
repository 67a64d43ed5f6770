import ./picture { Coordinate }
import ./plain_scenes

// Draws the top left corner of a picture, with a slash between its rows.
fn corner(canvas: Canvas, size: Size) -> Text {
  picture = canvas.picture(0)
  rows = List.filled_by(size, y => {
    List.filled_by(size, x => if picture.is_inked(x, y) { "#" } else { "." }).join("")
  })

  rows.join("/")
}

fn canvas_of(picture: Picture) -> Canvas {
  var canvas = Canvas.blank()
  for y in 0..side { canvas.rows[y] = [picture.rows[y]; lane_count] }
  canvas
}

test "a line paints its own cells, and no others" (
  before: Picture,
  paint: Paint,
  left: i8,
  right: i8,
  row: i8,
) {
  var canvas = canvas_of(before)
  canvas.box(paint, _ => (left, row, i32(right) - left + 1, 1))
  after = canvas.picture(0)
  for y in 0..side {
    for x in 0..side {
      is_painted = y == row and left <= x <= right
      expect after.is_inked(x, y) == if is_painted { paint is :ink } else { before.is_inked(x, y) }
    }
  }
}

type Near = i32 where -10 <= it < 40

test "each lane's shapes are the plain version's" (
  before: Picture,
  paint: Paint,
  shapes: [([Near; 5], Reach, Reach); lane_count],
) {
  var boxes = canvas_of(before), ovals = canvas_of(before), wedges = canvas_of(before)
  at = shapes.map(shape => shape.0)
  bases = at.map(near => if near[4] == near[1] { near[4] + 1 } else { near[4] })
  boxes.box(paint, k => (at[k][0], at[k][1], at[k][2], at[k][3]))
  ovals.oval(paint, k => (at[k][0], at[k][1], shapes[k].1, shapes[k].2))
  wedges.wedge(paint, k => (at[k][0], at[k][1], at[k][2], at[k][3], bases[k]))
  for k in 0..lane_count {
    var box = copy before, oval = copy before, wedge = copy before
    plain_scenes.box(edit box, paint, at[k][0], at[k][1], at[k][2], at[k][3])
    plain_scenes.oval(edit oval, paint, at[k][0], at[k][1], shapes[k].1, shapes[k].2)
    plain_scenes.wedge(edit wedge, paint, at[k][0], at[k][1], at[k][2], at[k][3], bases[k])
    expect (boxes.picture(k), ovals.picture(k), wedges.picture(k)) == (box, oval, wedge)
  }
}

test "a box is cropped to the grid, and paper cuts a hole in it" {
  var canvas = Canvas.blank()
  canvas.box(:ink, _ => (-2, -2, 5, 5))
  canvas.box(:paper, _ => (1, 1, 1, 1))
  expect corner(canvas, 4) == "###./#.#./###./...."
}

test "an oval is round" {
  var canvas = Canvas.blank()
  canvas.oval(:ink, _ => (2, 2, 2, 2))
  expect corner(canvas, 5) == ".###./#####/#####/#####/.###."
}

test "a wedge can point up or down" {
  var canvas = Canvas.blank()
  canvas.wedge(:ink, _ => (2, 0, 0, 4, 2))
  canvas.wedge(:ink, _ => (0, 4, 0, 3, 3))
  expect corner(canvas, 5) == "..#../.###./#####/####./#...."
}

test "a flipped cell is mirrored to the other side, in just the lanes that are asked for" (
  x: Coordinate,
  y: Coordinate,
) {
  var dot = Picture.blank(), mirrored = Picture.blank()
  dot.flip(x, y)
  mirrored.flip(side - 1 - x, y)
  var canvas = canvas_of(dot)
  canvas.mirror(0b10)
  expect canvas.picture(0) == dot and canvas.picture(1) == mirrored
}
