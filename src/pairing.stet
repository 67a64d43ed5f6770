// The pairs that the search found. Twins make pairs by the square of their number, so these are
// held between pictures, and only turned into pairs of puzzles when they're wanted.
part proofs/pairing

import parallel
import ./buckets { Buckets }
import ./catalog { Catalog, max_puzzles }
import ./matches { Match, are_ascending, are_close, reports }
import ./pairs { Pair }
import ./patches { Overlap, Patches }
import ./picture { Picture }
import ./selection { Selection, is_found_at, reports_are_counted }
import ./similarity { shared_count, total_count }
import ./twins { are_firsts }

// Each puzzle that has one picture is paired with each that has this one.
data Link { to: u32, overlap: Overlap }

// A picture goes by the number of the first puzzle that has it.
pub type Pairing {
  // Each puzzle's picture.
  pub readonly firsts: List<u32>,
  // Each picture's puzzles.
  by_picture: Buckets,
  // Each picture's links. One that several puzzles have is linked to itself.
  links: List<List<Link>>,
  // The puzzles whose picture has a link, in order. They're usually few.
  pub readonly paired: List<u32>,
}
  claim @links.size == @firsts.size <= max_puzzles
  claim @by_picture.count() == @firsts.size and @by_picture.files(@firsts)
  claim are_mutual(@links) and are_paired(@paired, @firsts, @links)

// Pairs every two puzzles that are twins, or whose first twins are a match.
pub fn Pairing.of(puzzles: Catalog, take firsts: List<u32>, matches: [Match]) -> Pairing {
  spec pictures = puzzles.gallery()
  proved require firsts.size == puzzles.count,
    are_ascending(matches),
    every found in matches { found.pair.first < found.pair.second < puzzles.count }
  claim result.firsts == old firsts and result.is_from(matches, pictures)

  var (by_picture, links) = parallel.both_complete(
    () => Buckets.pack(firsts, firsts.size),
    () => links_of(firsts.size, matches),
  )

  ids = puzzles.ids()
  repeated = parallel.filter(ids, id => by_picture.bucket(id).size > 1)
  spec between = links
  for at, overlap in overlaps_with_self(puzzles, repeated) {
    invariant links.size == between.size and every first, own in links {
      if repeated[..at].has(u32(first)) {
        own.size == between[first].size + 1
          and own[..own.size - 1] == between[first]
          and own[own.size - 1].to == first
          and is_of_self(own[own.size - 1].overlap, pictures[first])
      } else {
        own == between[first]
      }
    }

    links[repeated[at]].push(Link { to: repeated[at], overlap })
  }

  proof self_links_are_added(between, links, repeated, matches, pictures)
  prove every b, first in firsts {
    every a in 0..b {
      if firsts[a] == first { repeated.has(first) }
    }
  } by {
    prove ids[first] == first and by_picture.bucket(first).size > 1
  }

  paired = parallel.filter(ids, id => not links[firsts[id]].is_empty())
  Pairing { firsts, by_picture, links, paired }
}

fn links_of(count: Size, matches: [Match]) -> List<List<Link>> {
  proved require count <= max_puzzles,
    are_ascending(matches),
    every found in matches { found.pair.first < found.pair.second < count }
  claim result.size == count and are_links_of(result, matches)

  var links = List.filled(count, List<Link>())
  for at, found in matches {
    invariant links.size == count and are_links_of(links, matches[..at])

    prove every done in 0..at { matches[done].pair < found.pair }
    links[found.pair.first].push(Link { to: found.pair.second, overlap: found.overlap })
    links[found.pair.second].push(Link { to: found.pair.first, overlap: found.overlap })
  }

  links
}

// A core fetches this many pictures at a time.
const pictures_at_once = 1024

fn overlaps_with_self(puzzles: Catalog, ids: [u32]) -> List<Overlap> {
  claim result.size == ids.size
    and every at, id in ids { is_of_self(result[at], puzzles.picture(id)) }

  var overlaps = List.filled(ids.size, Overlap { shared: 0, total: 0 })
  overlaps.parallel_chunks(pictures_at_once, (start, edit chunk) => {
    for at, picture in puzzles.pictures(ids[start..start + chunk.size]) {
      own = Patches.of(picture)
      chunk[at] = own.overlap(own)
    }
  })

  overlaps
}

// All the pairs of puzzles. They're in ascending order, so none is there twice.
pub spec fn Pairing.matches(self) -> [Match] {
  opaque

  claim are_ascending(result) and every found: Match { result.has(found) == @holds(found) }

  @matches_before(@firsts.size)
}

pub spec fn Pairing.holds(self, found: Match) -> Bool {
  found.pair.first < found.pair.second < @firsts.size
    and @links[@firsts[found.pair.first]].has(Link {
      to: @firsts[found.pair.second],
      overlap: found.overlap,
    })
}

pub fn Pairing.puzzle_count(self) -> Size { @firsts.size }

pub fn Pairing.are_twins(self, pair: Pair) -> Bool { @firsts[pair.first] == @firsts[pair.second] }

pub fn Pairing.has(self, pair: Pair) -> Bool {
  claim result == reports(@matches(), pair.first, pair.second)

  proof joined_are_reported(self, pair.first, pair.second)
  pair.first < pair.second
    and @links[@firsts[pair.first]].any(link => link.to == @firsts[pair.second])
}

// Lists a puzzle's pairs with later ones, in order.
pub fn Pairing.after(self, id: u32) -> List<Match> {
  claim are_ascending(result)
  claim every found: Match {
    result.has(found) == (@holds(found) and found.pair.first == id)
  }

  links = @links[@firsts[id]]
  var matches = List<Match>()
  for number, link in links {
    invariant are_listed(matches, id, @firsts, links[..number], Overlap { shared: 0, total: 0 }, [])

    others = @by_picture.bucket(link.to)
    for at, other in others {
      invariant are_listed(matches, id, @firsts, links[..number], link.overlap, others[..at])

      if other > id {
        matches.push(Match { pair: Pair { first: id, second: other }, overlap: link.overlap })
      }
    }
  }

  matches.sort_by(found => found.pair)
  matches
}

pub fn Pairing.size(self) -> Int {
  claim result == @matches().size

  chosen = Selection.of(@paired)
  prove every found in @matches() { chosen.place_of_pair(found.pair) < chosen.ids.size }

  @count_with(chosen)
}

// Counts the pairs that have one of the chosen puzzles, without listing them.
pub fn Pairing.count_with(self, chosen: Selection) -> Int {
  claim result == @matches().count(one => chosen.place_of_pair(one.pair) < chosen.ids.size)

  // How many of each picture's puzzles have a later place than the puzzle that's being counted for.
  var later = List.filled(@firsts.size, u32(0)), count = 0
  for at, first in @firsts {
    invariant later.size == @firsts.size
      and every own, size in later { size == range_list(0, at).count(id => @firsts[id] == own) }

    later[first] += 1
  }

  for place, id in chosen.ids {
    // The earlier places' pairs have been counted, and their puzzles taken out of `later`.
    invariant are_from(later, @firsts, chosen, place)
    invariant count == @matches().count(one => chosen.place_of_pair(one.pair) < place)

    spec before = later
    later[@firsts[id]] -= 1
    proof {
      one_is_taken(before, later, @firsts, chosen, place)
      place_is_counted(self, later, chosen, place)
    }

    count += @links[@firsts[id]].sum(link => Int(later[link.to]))
  }

  count
}

// Some puzzles that are linked by their pairs, and how many of them are in a sample.
pub data Family { puzzles: Int = 0, pairs: Int = 0, sampled: Int = 0 }

// Lists each family of two or more, in order of its first puzzle.
pub fn Pairing.families(self, chosen: Selection) -> List<Family> {
  var families = List<Family>()
  var is_reached = List.filled(@firsts.size, false)
  var waiting = List<u32>()
  for id in @paired {
    if replace(edit is_reached[@firsts[id]], true) { continue }
    var family = Family {}
    waiting.push(@firsts[id])
    while waiting.pop() is some(first) {
      own = @by_picture.bucket(first)
      family.puzzles += own.size
      family.sampled += own.count(one => chosen.place(one) < chosen.ids.size)
      for link in @links[first] {
        if link.to == first { family.pairs += own.size * (own.size - 1) / 2 }
        if link.to > first { family.pairs += own.size * @by_picture.bucket(link.to).size }
        if not replace(edit is_reached[link.to], true) { waiting.push(link.to) }
      }
    }

    families.push(family)
  }

  families
}
