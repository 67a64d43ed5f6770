import ./pairs { Pair }

fn paired(first: u32, second: u32, shared: u32, total: u32) -> Match {
  Match { pair: Pair.of(first, second), overlap: Overlap { shared, total } }
}

test "a puzzle that's only like a dropped one is kept" {
  expect weed(4, [paired(0, 1, 8, 10), paired(1, 2, 9, 10), paired(2, 3, 8, 10)])
    == Weeding { kept: [0, 2], drops: [paired(0, 1, 8, 10), paired(2, 3, 8, 10)] }
}

// All three are printed as 80.0%.
test "the closest is chosen by the exact fraction, and the earliest on a tie" {
  matches = [paired(0, 3, 400, 500), paired(1, 3, 401, 501), paired(2, 3, 802, 1002)]
  expect weed(4, matches).drops == [matches[1]]
}

// This follows the rule's words, a puzzle at a time.
fn plain_weed(count: Size, matches: [Match]) -> Weeding {
  var kept = List<u32>(), drops = List<Match>()
  for id in 0..count {
    rivals = matches.filter(found => found.pair.second == id and kept.has(found.pair.first))
    best = rivals.min_by(
      found => (-F64(found.overlap.shared) / F64(found.overlap.total), found.pair.first)
    )
    if best is some(found) { drops.push(found) } else { kept.push(u32(id)) }
  }

  Weeding { kept, drops }
}

// With so few puzzles and fractions, there are many chains and ties.
test "it drops what the plain version does" (draws: List<(u8, u8, u8, u8)>) {
  var matches = draws
    .map(((a, b, shared, more)) => paired(a % 7, b % 7, shared % 3 + 1, shared % 3 + 1 + more % 3))
    .filter(found => found.pair.first != found.pair.second)
    .sorted_by(found => found.pair)
  matches.dedup_by(found => found.pair)
  expect weed(7, matches) == plain_weed(7, matches)
}
