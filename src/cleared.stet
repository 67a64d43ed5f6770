// The pairs that an editor has cleared. Their file has two names on each line.
import parallel
import ./catalog { Catalog }
import ./label { Name, max_name_size }
import ./lines { Flaw, Malformed }
import ./pairing { Pairing }
import ./pairs { Pair }
import ./picture { Picture }
import ./search { Match }

// The list outlives any one catalog, so this keeps just the pairs that are in this one.
pub fn read(path: Path, puzzles: Catalog) -> Set<Pair> {
  ids = Map.of(puzzles.ids(), id => (puzzles.name(id), id))
  var listed = Set<Pair>()
  lines.each_in(path, 2 * max_name_size + 1, (number, line) => {
    (left, right) = names_in(line) catch Flaw(flaw) { fail Malformed.at_line(number, flaw) }
    if ids.get(left) is some(a) and ids.get(right) is some(b) and a != b {
      listed.add(Pair.of(a, b))
    }
  })

  listed
}

fn names_in(line: [u8]) -> (Name, Name) {
  (left, rest) = line.cut(' ')

  // This comes first, since a line that was cut short may have lost its space.
  first = Name.of(left.utf8_lossy()) else fail Flaw.bad_name
  right = rest else fail Flaw.not_a_pair
  if right.has(' ') { fail Flaw.not_a_pair }
  (first, Name.of(right.utf8_lossy()) else fail Flaw.bad_name)
}

// Identical puzzles are always caught, so they can't be cleared.
pub spec fn is_cleared(pair: Pair, listed: Set<Pair>, pictures: [Picture]) -> Bool {
  listed.has(pair) and pictures.get(pair.first) != pictures.get(pair.second)
}

// The pairs that were found, apart from those that are cleared.
pub type Uncleared { pub readonly found: Pairing, pub readonly cleared: Set<Pair> }

pub spec fn Uncleared.matches(self) -> [Match] {
  @found.matches().filter(one => not @cleared.has(one.pair))
}

pub fn leave_out(take found: Pairing, take listed: Set<Pair>) -> Uncleared {
  listed.retain(pair => found.has(pair) and not found.are_twins(pair))
  Uncleared { found, cleared: listed }
}

pub fn Uncleared.size(self) -> Int { @found.size() - @cleared.size }

// Lists a puzzle's pairs with later ones, in order.
pub fn Uncleared.after(self, id: u32) -> List<Match> {
  var matches = @found.after(id)
  matches.retain(one => not @cleared.has(one.pair))
  matches
}

// This many puzzles' pairs are shared out among the cores at a time.
const puzzles_at_once = 16_384

pub fn Uncleared.list(self) -> List<Match> {
  var matches = List<Match>()
  for ids in @found.paired.chunks(puzzles_at_once) {
    matches.append(parallel.map(ids, id => @after(id)).flatten())
  }

  matches
}
