// The pairs that the search found. A picture's copies make pairs by the square of their number, so
// these are held between pictures, and only turned into pairs of puzzles when they're wanted.
import parallel
import ./buckets { Buckets }
import ./catalog { Catalog }
import ./pairs { Pair }
import ./patches { Overlap, Patches }
import ./search { Match }
import ./selection { Selection }

// Each copy of one picture is paired with each copy of this one.
data Link { to: u32, overlap: Overlap }

// A picture goes by the number of its first copy.
pub type Pairing {
  // Each puzzle's picture.
  firsts: List<u32>,
  // Each picture's puzzles.
  copies: Buckets,
  // Each picture's links. One that has several copies is linked to itself.
  links: List<List<Link>>,
  // The puzzles whose picture has a link, in order. They're usually few.
  pub readonly paired: List<u32>,
}

// Pairs all the copies of each picture, and those of any two whose first copies are a match.
pub fn Pairing.of(puzzles: Catalog, take firsts: List<u32>, matches: [Match]) -> Pairing {
  var (copies, links) = parallel.both_complete(
    () => Buckets.pack(firsts, firsts.size),
    () => links_of(firsts.size, matches),
  )

  ids = puzzles.ids()
  repeated = parallel.filter(ids, id => copies.bucket(id).size > 1)
  for at, overlap in overlaps_with_self(puzzles, repeated) {
    links[repeated[at]].push(Link { to: repeated[at], overlap })
  }

  paired = parallel.filter(ids, id => not links[firsts[id]].is_empty())
  Pairing { firsts, copies, links, paired }
}

fn links_of(count: Size, matches: [Match]) -> List<List<Link>> {
  var links = List.filled(count, List<Link>())
  for found in matches {
    links[found.pair.first].push(Link { to: found.pair.second, overlap: found.overlap })
    links[found.pair.second].push(Link { to: found.pair.first, overlap: found.overlap })
  }

  links
}

// A core fetches this many pictures at a time.
const pictures_at_once = 1024

fn overlaps_with_self(puzzles: Catalog, ids: [u32]) -> List<Overlap> {
  var overlaps = List.filled(ids.size, Overlap { shared: 0, total: 0 })
  overlaps.parallel_chunks(pictures_at_once, (start, edit chunk) => {
    for at, picture in puzzles.pictures(ids[start..start + chunk.size]) {
      own = Patches.of(picture)
      chunk[at] = own.overlap(own)
    }
  })

  overlaps
}

// All the pairs of puzzles, in order.
pub spec fn Pairing.matches(self) -> [Match] { @matches_before(@firsts.size) }

spec fn Pairing.matches_before(self, end: Int) -> [Match] {
  if not 0 < end <= @firsts.size { return [] }
  @matches_before(end - 1) + @after(u32(end - 1))
}

pub fn Pairing.puzzle_count(self) -> Size { @firsts.size }

pub fn Pairing.are_twins(self, pair: Pair) -> Bool { @firsts[pair.first] == @firsts[pair.second] }

pub fn Pairing.has(self, pair: Pair) -> Bool {
  @links[@firsts[pair.first]].any(link => link.to == @firsts[pair.second])
}

// Lists a puzzle's pairs with later ones, in order.
pub fn Pairing.after(self, id: u32) -> List<Match> {
  var matches = List<Match>()
  for link in @links[@firsts[id]] {
    for other in @copies.bucket(link.to) {
      if other > id {
        matches.push(Match { pair: Pair { first: id, second: other }, overlap: link.overlap })
      }
    }
  }

  matches.sort_by(found => found.pair)
  matches
}

pub fn Pairing.size(self) -> Int { @count_with(Selection.of(@paired)) }

// Counts the pairs that have one of the chosen puzzles, without listing them.
pub fn Pairing.count_with(self, chosen: Selection) -> Int {
  // How many of each picture's copies have a later place than the puzzle that's being counted for.
  var later = List.filled_by(@firsts.size, first => u32(@copies.bucket(first).size)), count = 0
  for id in chosen.ids {
    later[@firsts[id]] -= 1
    count += @links[@firsts[id]].sum(link => Int(later[link.to]))
  }

  count
}

// Some puzzles that are linked by their pairs, and how many of them are in a sample.
pub data Family { puzzles: Int = 0, pairs: Int = 0, sampled: Int = 0 }

// Lists each family of two or more, in order of its first puzzle.
pub fn Pairing.families(self, chosen: Selection) -> List<Family> {
  var families = List<Family>()
  var is_reached = List.filled(@firsts.size, false)
  var waiting = List<u32>()
  for id in @paired {
    if replace(edit is_reached[@firsts[id]], true) { continue }
    var family = Family {}
    waiting.push(@firsts[id])
    while waiting.pop() is some(first) {
      own = @copies.bucket(first)
      family.puzzles += own.size
      family.sampled += own.count(one => chosen.place(one) < chosen.ids.size)
      for link in @links[first] {
        if link.to == first { family.pairs += own.size * (own.size - 1) / 2 }
        if link.to > first { family.pairs += own.size * @copies.bucket(link.to).size }
        if not replace(edit is_reached[link.to], true) { waiting.push(link.to) }
      }
    }

    families.push(family)
  }

  families
}
