import system { FakeDisk }
import ./fixtures
import ./generator

with Fs, Disk, FileInfo, FileControl = FakeDisk.new()

fn parsed(text: [u8]) -> Catalog {
  Fs.files["book"] = text.list()
  read("book")
}

test "a grid is at the top left of its picture, however its lines end" {
  puzzles = parsed(
    each(
      "puzzle a\n#..\n.##\npuzzle A\n.\n",
      "puzzle a\r\n#..\r\n.##\r\n\r\npuzzle A\r\n.",
      "\n\r\npuzzle a\n\n#..\r\n\n.##\npuzzle A\n.\n\n",
    )
  )

  expect puzzles.all_pictures() == [fixtures.flipped(Picture.blank(), [0, 31, 32]), Picture.blank()]
  expect puzzles.label(0) == Label { name: "a", width: 3, height: 2 }
  expect puzzles.label(1) == Label { name: "A", width: 1, height: 1 }
}

test "the longest name and the largest grid are read, wherever the reader's first chunk ends" {
  name = "azAZ09-_".repeat(7) + "puzzle.."
  rows = "{"#".repeat(30)}\r\n".repeat(30)
  puzzles = parsed("\n".repeat(each(3980..4100)) + "puzzle {name}\r\n{rows}")
  expect puzzles.all_pictures() == [fixtures.solid()]
  expect puzzles.label(0) == Label { name, width: 30, height: 30 }
}

fn fault(text: Str) -> Malformed? {
  _ = parsed(text) catch Malformed(found) { return found }
  none
}

test fault {
  ""                                    => :no_puzzles
  "\n\r\n"                              => :no_puzzles
  "\n#\n"                               => :at_line(2, :no_heading)
  "Puzzle a\n#"                         => :at_line(1, :no_heading)
  "\u{feff}puzzle a\n#"                 => :at_line(1, :no_heading)
  "puzzle\n#"                           => :at_line(1, :bad_name)
  "puzzle \n#"                          => :at_line(1, :bad_name)
  "puzzle  a\n#"                        => :at_line(1, :bad_name)
  "puzzle a \n#"                        => :at_line(1, :bad_name)
  "puzzle café\n#"                      => :at_line(1, :bad_name)
  "puzzle {"a".repeat(65)}\n#"          => :at_line(1, :bad_name)
  "puzzle {"a".repeat(64)}\r\r\n#"      => :at_line(1, :bad_name)
  "puzzle a\n#\npuzzle a\n#x"           => :at_line(3, :same_name)
  "puzzle a\n#\n\npuzzle b\n\n"         => :at_line(4, :no_rows)
  "puzzle a\n\npuzzle a\n#"             => :at_line(1, :no_rows)
  "puzzle a\npuzzle\n#"                 => :at_line(1, :no_rows)
  "puzzle a\npuzzle {"b".repeat(9999)}" => :at_line(1, :no_rows)
  "puzzle a\n#x"                        => :at_line(2, :bad_cell)
  "puzzle a\n#\n \n"                    => :at_line(3, :bad_cell)
  "puzzle a\n#\r"                       => :at_line(2, :bad_cell)
  "puzzle a\n{"#".repeat(31)}"          => :at_line(2, :too_wide)
  "puzzle a\n{"#".repeat(9999)}\n"      => :at_line(2, :too_wide)
  "puzzle a\n{"#\n".repeat(31)}"        => :at_line(32, :too_tall)
  "puzzle a\n##\n\n#"                   => :at_line(4, :ragged)
  "puzzle a\n##\n###"                   => :at_line(3, :ragged)
}

test "any byte that a catalog can't have is refused at its own line" {
  var text = copy "puzzle a\n#.\n\npuzzle b\n#\n".bytes
  at = each(0..text.size)
  text[at] = each(0, '\t', '/', ':', '@', '[', '`', 127, 128, 255)
  line_number = 1 + text[..at].count(byte => byte == '\n')
  _ = parsed(text) catch Malformed(found) {
    expect found is :at_line(number, _) and number == line_number
    return
  }

  panic("it was accepted")
}

test "saved puzzles read back with the same names, sizes and cells" (
  drawn: List<(Picture, u8, u8)>,
) {
  var pictures: List<Picture> = [fixtures.solid()]
  var labels: List<Label> = [Label { name: "puzzle", width: side, height: side }]
  for at, (whole, across, down) in drawn {
    (width, height) = (across % side + 1, down % side + 1)
    var picture = Picture.blank()
    for y in 0..Int(height) { picture.rows[y] = whole.rows[y] % (u32(1) << Int(width)) }
    pictures.push(picture)
    labels.push(Label { name: "{at}".pad_start(down % 65, '.'), width, height })
  }

  puzzles = Catalog.of_file(pictures, labels)
  save("book", puzzles, puzzles.ids())
  expect read("book") == puzzles
}

test "a generated catalog that takes several rounds to save reads back the same" {
  (puzzles, _) =
    generator.generate(generator.Recipe { count: 4400, copy_percent: 20, max_edits: 9, seed: 1 })
  save("book", puzzles, puzzles.ids())
  labels = puzzles.ids().map(id => Label { name: "{id}", width: 30, height: 30 })
  expect read("book") == Catalog.of_file(puzzles.all_pictures(), labels)
}
