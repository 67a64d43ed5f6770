// The pairs that an editor has cleared. Their file has two names on each line.
import ./catalog { Catalog }
import ./label { Name, max_name_size }
import ./lines { Flaw, Malformed }
import ./pairs { Pair }
import ./picture { Picture }
import ./search { Match, are_ascending }

// The list outlives any one catalog, so this keeps just the pairs that are in this one.
pub fn read(path: Path, puzzles: Catalog) -> Set<Pair> {
  ids = Map.of(puzzles.ids(), id => (puzzles.name(id), id))
  var listed = Set<Pair>()
  lines.each_in(path, 2 * max_name_size + 1, (number, line) => {
    (left, right) = names_in(line) catch Flaw(flaw) { fail Malformed.at_line(number, flaw) }
    if ids.get(left) is some(a) and ids.get(right) is some(b) and a != b {
      listed.add(Pair.of(a, b))
    }
  })

  listed
}

fn names_in(line: [u8]) -> (Name, Name) {
  (left, rest) = line.cut(' ')

  // This comes first, since a line that was cut short may have lost its space.
  first = Name.of(left.utf8_lossy()) else fail Flaw.bad_name
  right = rest else fail Flaw.not_a_pair
  if right.has(' ') { fail Flaw.not_a_pair }
  (first, Name.of(right.utf8_lossy()) else fail Flaw.bad_name)
}

// Identical puzzles are always caught, so they can't be cleared.
pub spec fn is_cleared(pair: Pair, listed: Set<Pair>, pictures: [Picture]) -> Bool {
  listed.has(pair) and pictures.get(pair.first) != pictures.get(pair.second)
}

pub fn leave_out(take matches: List<Match>, listed: Set<Pair>, puzzles: Catalog) -> List<Match> {
  proved require are_ascending(matches),
    every found in matches { found.pair.first < found.pair.second < puzzles.count }
  claim result
    == (old matches).filter(found => not is_cleared(found.pair, listed, puzzles.gallery()))
  claim are_ascending(result)

  if listed.is_empty() { return matches }
  matches.retain(found => not listed.has(found.pair) or are_identical(puzzles, found.pair))
  matches
}

fn are_identical(puzzles: Catalog, pair: Pair) -> Bool {
  claim result == (puzzles.picture(pair.first) == puzzles.picture(pair.second))

  pictures = puzzles.pictures([pair.first, pair.second])
  pictures[0] == pictures[1]
}
