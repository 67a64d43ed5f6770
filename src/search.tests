import ./cleared
import ./fixtures
import ./plain
import ./generator

// There are so few scenes and cells to choose from that many puzzles are close or identical.
type Base = blank | solid | scene | other_scene
type Edit = Int where 0 <= it < 12
type Edits = List<Edit> where it.size <= 4
data Puzzle { base: Base, edits: Edits }
type Puzzles = List<Puzzle> where it.size <= 16
type SmallReach = Int where 0 <= it <= 3

fn Puzzle.picture(self) -> Picture {
  start = match @base {
    :blank => Picture.blank()
    :solid => fixtures.solid()
    :scene => fixtures.scene(1)
    :other_scene => fixtures.scene(2)
  }

  fixtures.flipped(start, @edits.map(cell => cell * 79))
}

fn search(pictures: [Picture], threshold: Percent, reach: Size) -> Findings {
  // The slots are in the opposite order to the ids, so that mixing the two up is noticed.
  var puzzles = fixtures.catalog_of(pictures)
  index = fixtures.indexed(puzzles, List.filled_by(pictures.size, id => u32(id)).reversed())
  find(edit puzzles, index, threshold, reach)
}

fn Findings.list(self) -> List<Pair> {
  cleared.leave_out(@pairs, Set()).list().map(found => found.pair)
}

fn share_a_bucket(index: Index, pair: Pair) -> Bool {
  homes = List.filled_by(band_count, band => index.homes(band, 0, index.count()))
  homes.any(in_band => in_band[pair.first] == in_band[pair.second])
}

test "with no crowding, the search reports just the close pairs that share a bucket" (
  puzzles: Puzzles,
  threshold: Percent,
) {
  pictures = puzzles.map(puzzle => puzzle.picture())
  index = fixtures.index_of(pictures)
  expected = plain.close_pairs(pictures, threshold).filter(pair => share_a_bucket(index, pair))

  // This is the least reach that leaves no bucket crowded.
  found = search(pictures, threshold, max(pictures.size - 1, 0))
  expect found.list() == expected
  expect found.effort.crowded_buckets == 0
}

test "in crowded buckets, the search reports only close pairs, once each, and all identical ones" (
  puzzles: Puzzles,
  threshold: Percent,
  reach: SmallReach,
) {
  pictures = puzzles.map(puzzle => puzzle.picture())
  found = search(pictures, threshold, reach).list()
  expect found == plain.close_pairs(pictures, threshold).filter(pair => found.has(pair))
  identical_pairs = plain.pairs_where(pictures.size, (a, b) => pictures[a] == pictures[b])
  expect identical_pairs.all(pair => found.has(pair))
}

// A cell is flipped that changes nothing in the signature, so the two pictures meet in every band.
test "identical puzzles are caught though others come between them in every bucket" {
  original = fixtures.scene(1)
  others = List.filled_by(900, cell => fixtures.flipped(original, [cell]))
  index = fixtures.index_of(others + [original])
  homes = List.filled_by(band_count, band => index.homes(band, 0, index.count()))
  cell = List.filled_by(900, at => at).find_where(at => homes.all(band => band[at] == band[900]))
  near_copy = others[cell else panic("some cell changes no bucket")]

  pictures = List.filled_by(140, id => if id % 2 == 0 { original } else { near_copy })
  found = search(pictures, 100, default_reach)
  expect found.effort.crowded_buckets == band_count
  expect found.list() == plain.pairs_where(140, (a, b) => a % 2 == b % 2)
}

// This is the whole search, with nothing tuned. Each picture is in a crowd once.
fn plain_search(pictures: [Picture], threshold: Percent, reach: Size) -> (List<Pair>, Int, Int) {
  index = fixtures.index_of(pictures)
  var compared = Set<(Picture, Picture)>(), comparisons = 0, crowded = 0
  for band in 0..band_count {
    homes = index.homes(band, 0, index.count())
    for _, bucket in index.ids.group_by(id => homes[id]) {
      var members = bucket.map(id => pictures[id]).sorted_by(picture => picture.rows)
      if members.size > reach + 1 {
        crowded += 1
        members.dedup()
      }

      for i in 0..members.size {
        for j in i + 1..min(i + 1 + reach, members.size) {
          comparisons += 1
          compared.extend([(members[i], members[j]), (members[j], members[i])])
        }
      }
    }
  }

  pairs = plain.close_pairs(pictures, threshold).filter(pair => {
    (a, b) = (pictures[pair.first], pictures[pair.second])
    a == b or compared.has((a, b))
  })

  (pairs, comparisons, crowded)
}

test "every pair is found that would be if each twin took a place in its crowd" (
  puzzles: Puzzles,
  threshold: Percent,
  reach: SmallReach,
) {
  pictures = puzzles.map(puzzle => puzzle.picture())
  index = fixtures.index_of(pictures)
  close = Set.of(plain.close_pairs(pictures, threshold))
  found = Set.of(search(pictures, threshold, reach).list())
  for band in 0..band_count {
    homes = index.homes(band, 0, index.count())
    for _, bucket in index.ids.group_by(id => homes[id]) {
      ids = bucket.sorted_by(id => pictures[id].rows)
      for i, a in ids {
        for b in ids[i + 1..].first_items(reach) {
          expect found.has(Pair.of(a, b)) == close.has(Pair.of(a, b))
        }
      }
    }
  }
}

test "the pairs and the counts are the plain search's" (
  puzzles: Puzzles,
  threshold: Percent,
  reach: SmallReach,
) {
  pictures = puzzles.map(puzzle => puzzle.picture())
  found = search(pictures, threshold, reach)
  expect (found.list(), found.effort.comparisons, found.effort.crowded_buckets)
    == plain_search(pictures, threshold, reach)
}

test "the pairs and the counts are the plain search's when the pictures are painted" {
  (threshold, reach) = each((30, 1), (75, default_reach))
  var (puzzles, order) =
    generator.generate(generator.Recipe { count: 150, copy_percent: 20, max_edits: 16, seed: 2 })
  pictures = puzzles.all_pictures()
  found = find(edit puzzles, fixtures.indexed(puzzles, order), threshold, reach)
  expect (found.list(), found.effort.comparisons, found.effort.crowded_buckets)
    == plain_search(pictures, threshold, reach)
}
