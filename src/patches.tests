import ./fixtures
import ./plain

fn overlap_of(a: Picture, b: Picture) -> Overlap { Patches.of(a).overlap(Patches.of(b)) }

fn expect_plain_answers(a: Picture, b: Picture) {
  (shared, total) = plain.shared_and_total(plain.patch_set(a), plain.patch_set(b))
  expect overlap_of(a, b) == Overlap { shared: u32(shared), total: u32(total) }
  expect overlap_of(a, b).meets(100) == (a == b)
}

test "any two pictures compare as their plain sets do" (a: Picture, b: Picture) {
  expect_plain_answers(a, b)
}

test "a scene and its altered copy compare as their plain sets do" (seed: u64, cells: List<Size>) {
  expect_plain_answers(fixtures.flipped(fixtures.scene(seed), cells), fixtures.scene(seed))
}

test "a change in a corner of a blank or solid picture is noticed" {
  picture = each(Picture.blank(), fixtures.solid())
  expect_plain_answers(picture, fixtures.flipped(picture, [each(0, 29, 870, 899)]))
}

test "a lone cell is in nine patches, and a blank picture has none" {
  dot = fixtures.flipped(Picture.blank(), [each(0, 465, 899)])
  expect overlap_of(dot, dot) == Overlap { shared: 9, total: 9 }
  expect overlap_of(dot, Picture.blank()) == Overlap { shared: 0, total: 9 }
  expect overlap_of(Picture.blank(), Picture.blank()).meets(100)
}

test "a pair that's exactly at the threshold meets it" {
  expect Overlap { shared: 300, total: 400 }.meets(75)
  expect not Overlap { shared: 749, total: 999 }.meets(75)
}
