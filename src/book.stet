// A catalog as a text file. Each puzzle is a line `puzzle NAME`, and then its rows.
import file_changes
import io
import parallel
import ./catalog { Catalog }
import ./label { Label, Name, max_name_size }
import ./lines { Malformed }
import ./picture { Picture, Row, side }

const heading = "puzzle "

pub fn read(path: Path) -> Catalog {
  var parser = Parser {}
  lines.each_in(path, heading.size + max_name_size, (number, line) => parser.add_line(number, line))
  parser.finish()
}

// The puzzle whose rows are being read.
data Draft {
  name: Name,
  line_number: Size,
  picture: Picture = Picture.blank(),
  width: Size = 0,
  height: Size = 0,
}

type Parser {
  line_number: Size = 0,
  draft: Draft? = none,
  names: Set<Text> = Set(),
  labels: List<Label> = [],
  pictures: List<Picture> = [],
}

fn Parser.add_line(edit self, number: Size, line: [u8]) {
  @line_number = number
  if line.strip_prefix(heading) is some(name) {
    @start_puzzle(name)
  } else if line == heading.trim_end().bytes {
    @start_puzzle("")
  } else {
    @add_row(line)
  }
}

fn Parser.start_puzzle(edit self, spelling: [u8]) {
  @end_puzzle()
  name = Name.of(spelling.utf8_lossy()) else fail Malformed.at_line(@line_number, :bad_name)
  if not @names.add(name) { fail Malformed.at_line(@line_number, :same_name) }
  @draft = Draft { name, line_number: @line_number }
}

fn Parser.add_row(edit self, line: [u8]) {
  edit draft = @draft else fail Malformed.at_line(@line_number, :no_heading)
  if not are_cells(line) { fail Malformed.at_line(@line_number, :bad_cell) }
  if line.size > side { fail Malformed.at_line(@line_number, :too_wide) }
  if draft.height == side { fail Malformed.at_line(@line_number, :too_tall) }
  if draft.height > 0 and line.size != draft.width { fail Malformed.at_line(@line_number, :ragged) }

  draft.picture.rows[draft.height] = parse_row(line)
  draft.width = line.size
  draft.height += 1
}

fn Parser.end_puzzle(edit self) {
  Draft { name, line_number, picture, width, height } = @draft.take() else return
  if height == 0 { fail Malformed.at_line(line_number, :no_rows) }
  @labels.push(Label { name, width: u8(width), height: u8(height) })
  @pictures.push(picture)
}

fn Parser.finish(take self) -> Catalog {
  @end_puzzle()
  if @pictures.is_empty() { fail Malformed.no_puzzles }
  Catalog.of_file(take @pictures, take @labels)
}

// Counting takes no branch on a cell, which would often be mispredicted.
fn are_cells(line: [u8]) -> Bool {
  line.count(byte => byte == '#') + line.count(byte => byte == '.') == line.size
}

fn parse_row(cells: [u8]) -> Row {
  require cells.size <= side
  claim every x in 0..32 { has_bit32(result, x) == (x < cells.size and cells[x] == '#') }

  var row: Row = 0
  for x, cell in cells { row |= u32(cell == '#') << x }

  row
}

// A core spells out this many puzzles at a time.
const puzzles_at_once = 256

// Replaces the file with these puzzles, or else fails and leaves it as it was.
pub fn save(path: Path, puzzles: Catalog, ids: [u32]) {
  // A durable save can fail after it has replaced the file, so its two syncs are made here instead.
  file_changes.save_by_writer(path, durable: false, out => {
    for round in ids.chunks(16 * puzzles_at_once) {
      texts = parallel.map(round.chunks(puzzles_at_once).list(), chunk => text_of(puzzles, chunk))
      for text in texts { out.add(text) }
    }

    out.sync()
  })

  io.sync_parent(path) catch e {
    Log.line("lookalikes: the puzzles are saved, but a power cut could undo that: {e}")
  }
}

fn text_of(puzzles: Catalog, ids: [u32]) -> List<u8> {
  var text = List<u8>()
  for at, picture in puzzles.pictures(ids) {
    Label { name, width, height } = puzzles.label(ids[at])
    text.extend("{heading}{name}\n")
    for row in picture.rows[..height] {
      text.extend(cells_of(row)[..width])
      text.push('\n')
    }

    text.push('\n')
  }

  text
}

fn cells_of(row: Row) -> [u8; side] {
  claim every x in 0..side {
    result[x] == if has_bit32(row, x) { '#' } else { '.' }
  }

  var cells: [u8; side] = ['.'; side]
  for x in 0..side {
    cells[x] = if (row >> x) & 1 == 1 { '#' } else { '.' }
  }

  cells
}

pub proof fn cells_read_back(row: Row, width: Size) {
  require width <= side
  claim every x in 0..width {
    has_bit32(parse_row(cells_of(row)[..width]), x) == has_bit32(row, x)
  }
}
