// The pairs that the search found. A picture's copies make pairs by the square of their number, so
// these are held between pictures, and only turned into pairs of puzzles when they're wanted.
import ./buckets { Buckets }
import ./catalog { Catalog }
import ./pairs { Pair }
import ./patches { Overlap, Patches }
import ./search { Match }
import ./selection { Selection }

// Each copy of one picture is paired with each copy of this one.
data Link { to: u32, overlap: Overlap }

// A picture goes by the number of its first copy.
pub type Pairing {
  // Each puzzle's picture.
  firsts: List<u32>,
  // Each picture's puzzles.
  copies: Buckets,
  // Each picture's links. One that has several copies is linked to itself.
  links: List<List<Link>>,
}

// Pairs all the copies of each picture, and those of any two whose first copies are a match.
pub fn Pairing.of(puzzles: Catalog, take firsts: List<u32>, matches: [Match]) -> Pairing {
  copies = Buckets.pack(firsts, firsts.size)
  var links = List.filled(firsts.size, List<Link>())
  for found in matches {
    links[found.pair.first].push(Link { to: found.pair.second, overlap: found.overlap })
    links[found.pair.second].push(Link { to: found.pair.first, overlap: found.overlap })
  }

  repeated = puzzles.ids().filter(id => copies.bucket(id).size > 1)
  for at, picture in puzzles.pictures(repeated) {
    own = Patches.of(picture)
    links[repeated[at]].push(Link { to: repeated[at], overlap: own.overlap(own) })
  }

  Pairing { firsts, copies, links }
}

pub fn Pairing.puzzle_count(self) -> Size { @firsts.size }

pub fn Pairing.are_twins(self, pair: Pair) -> Bool { @firsts[pair.first] == @firsts[pair.second] }

pub fn Pairing.has(self, pair: Pair) -> Bool {
  @links[@firsts[pair.first]].any(link => link.to == @firsts[pair.second])
}

// Lists a puzzle's pairs with later ones, in order.
pub fn Pairing.after(self, id: u32) -> List<Match> {
  var matches = List<Match>()
  for link in @links[@firsts[id]] {
    for other in @copies.bucket(link.to) {
      if other > id {
        matches.push(Match { pair: Pair { first: id, second: other }, overlap: link.overlap })
      }
    }
  }

  matches.sort_by(found => found.pair)
  matches
}

pub fn Pairing.size(self) -> Int { @count_with(Selection.first(@puzzle_count())) }

// Counts the pairs that have one of the chosen puzzles, without listing them.
pub fn Pairing.count_with(self, chosen: Selection) -> Int {
  // How many of each picture's copies have a later place than the puzzle that's being counted for.
  var later = List.filled_by(@firsts.size, first => u32(@copies.bucket(first).size)), count = 0
  for id in chosen.ids {
    later[@firsts[id]] -= 1
    count += @links[@firsts[id]].sum(link => Int(later[link.to]))
  }

  count
}
