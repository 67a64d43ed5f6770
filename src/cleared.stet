// The pairs that an editor has cleared. Their file has two names on each line.
import parallel
import ./catalog { Catalog }
import ./label { Name, max_name_size }
import ./lines { Flaw, Malformed }
import ./matches { Match, are_ascending, reports }
import ./pairing { Pairing }
import ./pairs { Pair }
import ./picture { Picture }
import ./twins { are_firsts }

// The list outlives any one catalog, so this keeps just the pairs that are in this one.
pub fn read(path: Path, puzzles: Catalog) -> Set<Pair> {
  ids = Map.of(puzzles.ids(), id => (puzzles.name(id), id))
  var listed = Set<Pair>()
  lines.each_in(path, 2 * max_name_size + 1, (number, line) => {
    (left, right) = names_in(line) catch Flaw(flaw) { fail Malformed.at_line(number, flaw) }
    if ids.get(left) is some(a) and ids.get(right) is some(b) and a != b {
      listed.add(Pair.of(a, b))
    }
  })

  listed
}

fn names_in(line: [u8]) -> (Name, Name) {
  (left, rest) = line.cut(' ')

  // This comes first, since a line that was cut short may have lost its space.
  first = Name.of(left.utf8_lossy()) else fail Flaw.bad_name
  right = rest else fail Flaw.not_a_pair
  if right.has(' ') { fail Flaw.not_a_pair }
  (first, Name.of(right.utf8_lossy()) else fail Flaw.bad_name)
}

// Identical puzzles are always caught, so they can't be cleared.
pub spec fn is_cleared(pair: Pair, listed: Set<Pair>, pictures: [Picture]) -> Bool {
  listed.has(pair) and pictures.get(pair.first) != pictures.get(pair.second)
}

// The pairs that were found, apart from those that are cleared.
pub type Uncleared { pub readonly found: Pairing, pub readonly cleared: Set<Pair> }
  claim every pair in @cleared { reports(@found.matches(), pair.first, pair.second) }

pub spec fn Uncleared.matches(self) -> [Match] {
  claim are_ascending(result)
  claim every one: Match {
    result.has(one) == (@found.holds(one) and not @cleared.has(one.pair))
  }

  @found.matches().filter(one => not @cleared.has(one.pair))
}

pub spec fn Uncleared.is_from(self, listed: Set<Pair>) -> Bool {
  every one in @found.matches() {
    @cleared.has(one.pair) == (listed.has(one.pair) and not @found.are_twins(one.pair))
  }
}

pub fn leave_out(take found: Pairing, take listed: Set<Pair>) -> Uncleared {
  claim result.found == old found and result.is_from(old listed)

  listed.retain(pair => found.has(pair) and not found.are_twins(pair))
  Uncleared { found, cleared: listed }
}

pub proof fn the_rest_stay(pairs: Uncleared, listed: Set<Pair>, pictures: [Picture]) {
  require are_firsts(pairs.found.firsts, pictures), pairs.is_from(listed)
  claim pairs.matches()
    == pairs.found.matches().filter(one => not is_cleared(one.pair, listed, pictures))

  prove every one in pairs.found.matches() {
    pairs.cleared.has(one.pair) == is_cleared(one.pair, listed, pictures)
  }
}

pub fn Uncleared.size(self) -> Int {
  claim result == @matches().size and @cleared.size == @found.matches().size - result

  proof cleared_are_counted(@found.matches(), @cleared)
  @found.size() - @cleared.size
}

proof fn cleared_are_counted(matches: [Match], cleared: Set<Pair>) {
  require are_ascending(matches),
    every pair in cleared { reports(matches, pair.first, pair.second) }
  claim matches.filter(one => not cleared.has(one.pair)).size == matches.size - cleared.size

  left_out = matches.filter(one => cleared.has(one.pair))
  pigeonhole(left_out, one => one.pair, cleared.keys())
  pigeonhole(cleared.keys(), pair => pair, left_out.map(one => one.pair))
}

// Lists a puzzle's pairs with later ones, in order.
pub fn Uncleared.after(self, id: u32) -> List<Match> {
  claim are_ascending(result)
  claim every one: Match {
    result.has(one) == (@matches().has(one) and one.pair.first == id)
  }

  var matches = @found.after(id)
  matches.retain(one => not @cleared.has(one.pair))
  matches
}

// This many puzzles' pairs are shared out among the cores at a time.
const puzzles_at_once = 16_384

pub fn Uncleared.list(self) -> List<Match> {
  claim result == @matches()

  paired = @found.paired
  var matches = List<Match>()
  var start = 0
  while start < paired.size {
    invariant 0 <= start <= paired.size
    invariant are_ascending(matches) and every one: Match {
      matches.has(one) == (@matches().has(one) and paired[..start].has(one.pair.first))
    }

    ids = paired[start..].first_items(puzzles_at_once)
    for at, own in parallel.map(ids, id => @after(id)) {
      invariant are_ascending(matches) and every one: Match {
        matches.has(one) == (@matches().has(one) and paired[..start + at].has(one.pair.first))
      }

      matches.extend(own)
    }

    start += ids.size
  }

  proof same_members_sorted(matches, @matches(), (a, b) => a.pair < b.pair)
  matches
}
