import ./fixtures
import ./pairing { Pairing }
import ./pairs { Pair }
import ./plain

fn paired(first: u32, second: u32, shared: u32, total: u32) -> Match {
  Match { pair: Pair.of(first, second), overlap: Overlap { shared, total } }
}

// Weeds puzzles that each count as having a picture of their own.
fn weed_unrepeated(count: Size, matches: [Match]) -> Weeding {
  puzzles = fixtures.catalog_of(List.filled(count, Picture.blank()))
  weed(cleared.leave_out(Pairing.of(puzzles, puzzles.ids(), matches), Set()))
}

test "a puzzle that's only like a dropped one is kept" {
  expect weed_unrepeated(4, [paired(0, 1, 8, 10), paired(1, 2, 9, 10), paired(2, 3, 8, 10)])
    == Weeding { kept: [0, 2], drops: [paired(0, 1, 8, 10), paired(2, 3, 8, 10)] }
}

// All three are printed as 80.0%.
test "the closest is chosen by the exact fraction, and the earliest on a tie" {
  matches = [paired(0, 3, 400, 500), paired(1, 3, 401, 501), paired(2, 3, 802, 1002)]
  expect weed_unrepeated(4, matches).drops == [matches[1]]
}

// This follows the rule's words, a puzzle at a time.
fn plain_weed(count: Size, matches: [Match]) -> Weeding {
  var kept = List<u32>(), drops = List<Match>()
  for id in 0..count {
    rivals = matches.filter(found => found.pair.second == id and kept.has(found.pair.first))
    best = rivals.min_by(
      found => (-F64(found.overlap.shared) / F64(found.overlap.total), found.pair.first)
    )
    if best is some(found) { drops.push(found) } else { kept.push(u32(id)) }
  }

  Weeding { kept, drops }
}

// With so few puzzles and fractions, there are many chains and ties.
test "weeding drops what the plain version does" (draws: List<(u8, u8, u8, u8)>) {
  var matches = draws
    .map(((a, b, shared, more)) => paired(a % 7, b % 7, shared % 3 + 1, shared % 3 + 1 + more % 3))
    .filter(found => found.pair.first != found.pair.second)
    .sorted_by(found => found.pair)
  matches.dedup_by(found => found.pair)
  expect weed_unrepeated(7, matches) == plain_weed(7, matches)
}

type Dots = Int where 1 <= it <= 4
type Puzzles = List<Dots> where it.size <= 9

// A picture is close to those with one dot more or less, apart from one dot and two.
test "twins, some of whose pairs are cleared, are weeded as in the plain version" (
  puzzles: Puzzles,
  draws: List<(u8, u8)>,
) {
  pictures = puzzles.map(dots => fixtures.dotted(dots))
  close = plain.close_pairs(pictures, 60)
  listed = Set.of(plain.pairs_where(puzzles.size, (a, b) => {
    draws.any(((x, y)) => x % 9 == a and y % 9 == b)
  }))

  matches = close
    .filter(pair => not listed.has(pair) or pictures[pair.first] == pictures[pair.second])
    .map(pair => plain.match_of(pictures, pair))
  pairs = cleared.leave_out(fixtures.pairing(pictures, close), listed)
  expect pairs.list() == matches and pairs.size() == matches.size
  expect weed(pairs) == plain_weed(puzzles.size, matches)
}
