// The puzzles and the catalog files that main.tests gives to the tool.

pub const boat = "....#...\n...##...\n..###...\n.####...\n....#...\n########\n.######.\n"

pub const house = """
  ....##....
  ...####...
  ..######..
  .########.
  ##########
  .#......#.
  .#.##.#.#.
  .#.##...#.
  .#.##...#.
  .########.

  """

// It has no window.
pub const cottage = house.replace(".#.##.#.#.", ".#.##...#.")
pub const with_chimney = cottage.replace("...####...", "...#####..")

// Each is the house with one more cell in its top row.
pub const barn = "..#.##....{house[10..]}"
pub const shed = "....##..#.{house[10..]}"

pub const four_stars = "#...#\n.....\n.....\n.....\n#...#\n"
pub const three_stars = "#...#\n.....\n.....\n.....\n#....\n"

fn heart(tip: Str) -> Text {
  ".###..###.\n{"##########\n".repeat(3)}.########.\n..######..\n{tip}\n....##....\n"
}

// A catalog in the form that --save writes.
pub fn book_of(puzzles: [(Str, Str)]) -> Text {
  puzzles.map(((name, rows)) => "puzzle {name}\n{rows}\n").join("")
}

// Each two of these are a pair, and the house is closer to the shed than to the barn.
pub const farm = book_of([("barn", barn), ("shed", shed), ("house", house)])

// The middle house is close to the other two, which aren't close to each other.
pub const street =
  book_of([("house", house), ("house-2", cottage), ("house-3", with_chimney), ("boat", boat)])

pub const houses_and_boats =
  book_of([("house", house), ("house-2", cottage), ("boat", boat), ("boat-2", boat)])

// The last is just as close to the first as to the second.
pub const hearts = book_of([
  ("right", heart("...#####..")),
  ("left", heart("..#####...")),
  ("heart", heart("...####...")),
])

// They're exactly 75% alike.
pub const stars = book_of([("four-stars", four_stars), ("three-stars", three_stars)])

// The dots are identical, though their grids differ in size.
pub const dots_and_bar = book_of([("dot", "#\n"), ("bar", "###\n"), ("Dot", "#.\n..\n")])

// This isn't in the saved form, so any save changes it.
pub const twins = "puzzle a\n#\npuzzle b\n#\n"
