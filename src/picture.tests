// Draws the top left corner of a picture, with a slash between its rows.
fn corner(picture: Picture, size: Size) -> Text {
  rows = List.filled_by(size, y => {
    List.filled_by(size, x => if picture.is_inked(x, y) { "#" } else { "." }).join("")
  })

  rows.join("/")
}

test "a line paints its own cells, and no others" (
  before: Picture,
  paint: Paint,
  left: i8,
  right: i8,
  row: i8,
) {
  var after = before
  after.line(paint, left, right, row)
  for y in 0..side {
    for x in 0..side {
      is_painted = y == row and left <= x <= right
      expect after.is_inked(x, y) == if is_painted { paint is :ink } else { before.is_inked(x, y) }
    }
  }
}

test "a box is cropped to the grid, and paper cuts a hole in it" {
  var picture = Picture.blank()
  picture.box(:ink, -2, -2, 5, 5)
  picture.box(:paper, 1, 1, 1, 1)
  expect corner(picture, 4) == "###./#.#./###./...."
}

test "an oval is round" {
  var picture = Picture.blank()
  picture.oval(:ink, 2, 2, 2, 2)
  expect corner(picture, 5) == ".###./#####/#####/#####/.###."
}

test "a wedge can point up or down" {
  var picture = Picture.blank()
  picture.wedge(:ink, 2, 0, 0, 4, 2)
  picture.wedge(:ink, 0, 4, 0, 3, 3)
  expect corner(picture, 5) == "..#../.###./#####/####./#...."
}

test "a flipped cell is mirrored to the other side" (x: Coordinate, y: Coordinate) {
  var picture = Picture.blank()
  picture.flip(x, y)
  picture.mirror()
  expect picture.is_inked(side - 1 - x, y)
  picture.flip(side - 1 - x, y)
  expect picture == Picture.blank()
}

test "a row is drawn two characters to a cell" {
  var picture = Picture.blank()
  picture.flip(1, 0)
  expect picture.row_text(0) == ". ##" + ". ".repeat(28)
}
