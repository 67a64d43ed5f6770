import ./fixtures
import ./generator { Recipe }

// Compares every pair exactly. The members' ids are their places.
fn plain_counts(sample: [Picture], members: [Picture], threshold: Percent) -> CloseCounts {
  sets = members.map(picture => Patches.of(picture))
  var counts = Map<u32, Int>()
  for id, picture in sample {
    own = Patches.of(picture)
    for at, other in sets {
      if at > id and own.overlap(other).meets(threshold) { counts.increment(u32(id)) }
    }
  }

  counts
}

fn expect_plain_counts(sample: [Picture], members: [Picture], threshold: Percent) {
  var counts = Map<u32, Int>()
  Sampler.of(Selection.first(sample.size), sample, threshold)
    .count_close(fixtures.batch_of(members), edit counts)
  expect counts == plain_counts(sample, members, threshold)
}

// A full batch of one scene's copies agrees on most cells, so much is ruled out.
test "the sampler passes over no close pair in a batch of similar pictures" (
  seed: u64,
  cells: List<Size>,
  threshold: Percent,
) {
  scene = fixtures.scene(seed)
  pictures = List.filled_by(512, at => fixtures.flipped(scene, cells.first_items(at / 32)))
  sample = List.filled_by(5, at => fixtures.flipped(scene, cells.last_items(4 * at)))
  expect_plain_counts(sample, pictures, threshold)
}

test "the sampler passes over no close pair in the batches of a catalog" {
  threshold = each(20, 50, 75, 100)
  (puzzles, order) =
    generator.generate(Recipe { count: 1200, copy_percent: 50, max_edits: 9, seed: 1 })
  sample = puzzles.pictures(Selection.first(40).ids)
  for ids in order.chunks(512) {
    expect_plain_counts(sample, puzzles.pictures(ids), threshold)
  }
}

test "the sampler passes over no close pair among any pictures, or blank ones" (
  some_pictures: List<Picture>,
  threshold: Percent,
) {
  pictures = [Picture.blank(), fixtures.solid()] + some_pictures.first_items(9).list()
  expect_plain_counts(pictures, pictures + pictures, threshold)
}
