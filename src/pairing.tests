import ./fixtures
import ./plain

// With so few pictures, most puzzles have twins.
type Dots = Int where 0 <= it < 5
type Puzzles = List<Dots> where it.size <= 12

// Any of the close pairs of pictures may have been missed, as the bits of `is_found` choose.
test "two puzzles are paired just if they're twins, or their pictures were matched" (
  puzzles: Puzzles,
  is_found: u32,
  sample_size: u8,
  seed: u64,
) {
  pictures = puzzles.map(dots => fixtures.dotted(dots))
  expected = plain.pairs_where(puzzles.size, (a, b) => {
    (fewer, more) = (min(puzzles[a], puzzles[b]), max(puzzles[a], puzzles[b]))
    fewer == more or (is_found >> (5 * fewer + more)) & 1 == 1
  })

  pairing = fixtures.pairing(pictures, expected)
  expect List.filled_by(puzzles.size, id => pairing.after(u32(id))).flatten()
    == expected.map(pair => plain.match_of(pictures, pair))
  expect plain.pairs_where(puzzles.size, (a, b) => pairing.has(Pair.of(u32(a), u32(b)))) == expected
  expect pairing.size() == expected.size

  chosen = Selection.at_random(sample_size % (puzzles.size + 1), puzzles.size, seed)
  expect pairing.count_with(chosen)
    == expected.count(pair => chosen.ids.has(pair.first) or chosen.ids.has(pair.second))
  expect pairing.families(chosen).sum(family => family.pairs) == expected.size
}

test "more pairs are counted than fit in 32 bits" {
  puzzles = fixtures.catalog_of(List.filled(100_000, Picture.blank()))
  expect Pairing.of(puzzles, List.filled(100_000, u32(0)), []).size() == 4_999_950_000
}

// No dots, one and two are a chain. Three has twins, and four is alone.
test "a family is all that its pairs link, with their twins" {
  pictures = [3, 0, 2, 1, 4, 3, 1, 3].map(dots => fixtures.dotted(dots))
  pairing = fixtures.pairing(pictures, [Pair.of(1, 3), Pair.of(2, 3)])
  expect pairing.families(Selection.of([6, 4, 2]))
    == [Family { puzzles: 3, pairs: 3, sampled: 0 }, Family { puzzles: 4, pairs: 5, sampled: 2 }]
}
