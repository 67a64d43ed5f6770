import ./fixtures
import ./plain
import ./generator

// The slots are in the opposite order to the ids, so that mixing the two up is noticed.
fn firsts_of(pictures: [Picture]) -> List<u32> {
  puzzles = fixtures.catalog_of(pictures)
  first_twins(puzzles, fixtures.indexed(puzzles, puzzles.ids().reversed()))
}

test "each puzzle's first twin is the earliest with its picture" (cells: List<u8>) {
  pictures = cells.map(cell => fixtures.flipped(Picture.blank(), List.filled(cell % 2, cell % 7)))
  expect firsts_of(pictures) == plain.first_twins(pictures)
}

test "first twins are found among more puzzles than fit in one group" {
  scenes = List.filled_by(3, seed => fixtures.scene(u64(seed)))
  count = group_size + 2
  expect firsts_of(List.filled_by(count, id => scenes[id % 3]))
    == List.filled_by(count, id => u32(id % 3))
}

test "first twins are found in a generated catalog" {
  (puzzles, order) =
    generator.generate(generator.Recipe { count: 200, copy_percent: 50, max_edits: 2, seed: 1 })
  firsts = first_twins(puzzles, fixtures.indexed(puzzles, order))
  expect firsts == plain.first_twins(puzzles.all_pictures()) and firsts != puzzles.ids()
}
