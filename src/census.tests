import random
import ./fixtures
import ./picture { Picture, side }
import ./plain

fn expect_plain_census(pictures: [Picture]) {
  var census = Census.new(), found = List<Patch>(), expected = Map<u32, Plane>()
  for at, picture in pictures {
    for patch in plain.patch_set(picture) {
      expected.get_or_insert(patch, [0; lane_count])[at % 16] |= u32(1) << (at / 16)
    }
  }

  count = census.list(fixtures.batch_of(pictures), edit found)
  expect found[..count].map(patch => u32(patch)).sorted() == expected.keys().sorted()
  for patch, owners in expected { expect census.owners(patch) == owners }
}

test "a census lists each of a batch's patches once, with its owners" (pictures: List<Picture>) {
  expect_plain_census(pictures.first_items(5))
}

test "a census is right for blank and solid pictures, and their corners" {
  picture = each(Picture.blank(), fixtures.solid())
  expect_plain_census([picture, fixtures.flipped(picture, [0, 29, 870, 899])])
}

test "a census is right for a full batch of noise, in which a window has every head" {
  var rng = random.new(1)
  expect_plain_census(List.filled_by(512, _ => {
    var picture = Picture.blank()
    for y in 26..side { picture.rows[y] = u32(rng.below(1 << side)) }
    picture
  }))
}
