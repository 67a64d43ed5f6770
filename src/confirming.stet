// Turns leads into matches by comparing pictures exactly, which no other part of the search does.
//
// A lead only becomes a match in `confirm`, at the end of its band. It's then remembered as
// settled, so that later bands pass over it. A band can have far more leads than there are puzzles,
// so while it's searched, those that fall short are sifted out wherever the pictures are at hand.
//
//   A lead from                   If it falls short, it's
//   a crowded bucket              sifted out by `sift_crowd`, and forgotten
//   any other, pictures stored    sifted out by `sift`, and forgotten
//   any other, pictures painted   left for `confirm`, and remembered to save painting it again
//
// None of that changes which matches are found, but only the time and the memory that it takes.
part proofs/confirming

import parallel
import cpu/simd512
import ./catalog { Catalog }
import ./index { Index }
import ./matches { Match, are_ascending, are_close, reports }
import ./pairs { Pair, PairSet }
import ./patches { Patches, Percent }
import ./picture { Picture }
import ./similarity { looks_alike }
import ./sketch { Sketch }

// A core compares this many pairs at a time.
const pairs_at_once = 256

pub type Confirmer {
  pub readonly threshold: Percent,
  pub readonly matches: List<Match> = [],
  // The pairs that needn't be compared again. Any of them that's close is among the matches.
  settled: PairSet,
}

pub fn Confirmer.new(puzzle_count: Size, threshold: Percent) -> Confirmer {
  claim result.threshold == threshold
  claim result.matches.is_empty() and result.settled.pairs().is_empty()

  Confirmer { threshold, settled: PairSet.with_room(puzzle_count / 16) }
}

// Returns the leads that are worth holding until the end of the band.
pub fn Confirmer.sift(self, puzzles: Catalog, leads: [Pair]) -> List<Pair> {
  spec pictures = puzzles.gallery()
  proved require @is_right_about(pictures), are_among(leads, puzzles.count)
  claim are_among(result, puzzles.count)
  claim every pair in leads {
    if is_close(pair, pictures, @threshold) { is_caught(pair, result, @matches) }
  }

  unsettled = @settled.others(leads)
  if not puzzles.has_stored_pictures() { return unsettled }
  matches_among(puzzles, unsettled, @threshold).map(found => found.pair)
}

// Compares a whole band's leads, and adds those that meet the threshold to the matches.
pub fn Confirmer.confirm(edit self, edit puzzles: Catalog, leads: [Pair]) {
  spec pictures = (old puzzles).gallery()
  proved require @is_right_about(pictures), are_among(leads, puzzles.count)
  claim puzzles.count == old puzzles.count and puzzles.gallery() == pictures
  claim @threshold == old @threshold and @is_right_about(pictures)
  claim every found in old @matches { @matches.has(found) }
  claim has_the_close(@matches, leads, pictures, @threshold)

  // Sketches rule out little at a low threshold. Then the same pictures would be painted again and
  // again, and there would be too many pairs to remember those that fall short.
  if leads.size > puzzles.count / 2 { puzzles.store_pictures() }
  added = matches_among(puzzles, leads, @threshold)

  // With no pictures to paint, comparing a pair again is as quick as remembering it.
  if puzzles.has_stored_pictures() {
    @settled.add_all(added.map(found => found.pair))
  } else {
    @settled.add_all(leads)
  }

  @matches.append(added)
}

// Returns the matches in order, once each.
pub fn Confirmer.finish(take self) -> List<Match> {
  claim are_ascending(result)
  claim every found in result { (old @matches).has(found) }
  claim every found in old @matches { reports(result, found.pair.first, found.pair.second) }

  // Sorting takes memory, so the settled pairs are freed first.
  var matches = take @matches
  _ = take @settled
  parallel.sort_by(edit matches, found => found.pair)
  matches.dedup_by(found => found.pair)
  matches
}

fn matches_among(puzzles: Catalog, pairs: [Pair], threshold: Percent) -> List<Match> {
  proved require are_among(pairs, puzzles.count)
  claim are_close(result, puzzles.gallery(), threshold)
  claim has_the_close(result, pairs, puzzles.gallery(), threshold)

  by_chunk = parallel.filled_by(pairs.size.ceil_div(pairs_at_once), chunk => {
    matches_in_chunk(puzzles, pairs.chunk_up_to(chunk, pairs_at_once), threshold)
  })

  prove every at, pair in pairs {
    if is_close(pair, puzzles.gallery(), threshold) {
      reports(by_chunk[at / pairs_at_once], pair.first, pair.second)
    }
  }

  by_chunk.flatten()
}

simd fn matches_in_chunk(puzzles: Catalog, pairs: [Pair], threshold: Percent) -> List<Match> {
  proved require are_among(pairs, puzzles.count)
  claim are_close(result, puzzles.gallery(), threshold)
  claim has_the_close(result, pairs, puzzles.gallery(), threshold)

  simd512.enable()
  firsts = puzzles.pictures(pairs.map(pair => pair.first))
  seconds = puzzles.pictures(pairs.map(pair => pair.second))
  var matches = List<Match>()
  for at, pair in pairs {
    overlap = Patches.of(firsts[at]).overlap(Patches.of(seconds[at]))
    if overlap.meets(threshold) { matches.push(Match { pair, overlap }) }
  }

  matches
}

// Adds the close pairs that it finds among a crowded bucket's slots to the leads, and returns how
// many pairs it compared.
//
// Comparing every pair would take quadratic time. Sorting brings the pictures that start alike
// close, and each is compared with the next `reach`.
pub simd fn sift_crowd(
  puzzles: Catalog,
  index: Index,
  slots: [u32],
  threshold: Percent,
  reach: Size,
  edit leads: List<Pair>,
) -> Int {
  proved require slots.all_distinct(slot => slot), are_among(leads, index.count())
  claim are_among(leads, index.count()) and every pair in old leads { leads.has(pair) }

  simd512.enable()
  ids = slots.map(slot => index.ids[slot])
  pictures = puzzles.pictures(ids)
  var order = List.filled_by(slots.size, at => at)
  order.sort_with((a, b) => pictures[a].rows < pictures[b].rows)
  var recent = Deque<Member>(), comparisons = 0
  for done, at in order {
    invariant are_among(leads, index.count()) and every other in recent {
      other.id < index.count() and every later in done..order.size { other.id != ids[order[later]] }
    }

    sketch = index.sketches[slots[at]]
    own = Member { id: ids[at], sketch, patches: Patches.of(pictures[at]) }
    comparisons += recent.size
    for other in recent {
      if own.is_close_to(other, threshold) { leads.push(Pair.of(own.id, other.id)) }
    }

    recent.push_back(own)
    if recent.size > reach { _ = recent.pop_front() }
  }

  comparisons
}

// A puzzle in a crowd.
data Member { id: u32, sketch: Sketch, patches: Patches }

inline fn Member.is_close_to(self, other: Member, threshold: Percent) -> Bool {
  @sketch.may_meet(other.sketch, threshold) and @patches.overlap(other.patches).meets(threshold)
}
