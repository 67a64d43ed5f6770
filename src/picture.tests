test "a row is drawn two characters to a cell" {
  var picture = Picture.blank()
  picture.flip(1, 0)
  expect picture.row_text(0) == ". ##" + ". ".repeat(28)
}
