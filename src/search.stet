// Finds the close pairs among the puzzles that share a bucket. Two puzzles' sketches are compared
// first, and their pictures only if the sketches leave it open.
part proofs/search

import parallel
import cpu/simd512
import ./catalog { Catalog }
import ./index { Band, Index, has_each_id_once, home_of, ids_are_all }
import ./leads { Leads, are_of_two, has_bucket, has_lead }
import ./matches { Match, are_ascending, are_close, has_all_twins, reports }
import ./pairing { Pairing }
import ./pairs { Pair, PairSet }
import ./patches { Overlap, Patches, Percent }
import ./picture { Picture }
import ./signature { band_count }
import ./similarity { looks_alike }
import ./sketch { Sketch }
import ./sorter { Sorter, is_bucket }
import ./twins { are_firsts, is_first }

// A puzzle is compared with this many of those after it in its bucket. A bucket that's too large
// for that to cover every pair is crowded.
pub const default_reach = 64

// A core compares this many pairs exactly at a time.
const pairs_at_once = 256

pub data Findings { pairs: Pairing, effort: Effort }

// A pair that shares a bucket in several bands is compared in each, and counts each time.
pub data Effort { comparisons: Int = 0, crowded_buckets: Int = 0 }

fn Effort.add(edit self, more: Effort) {
  @comparisons += more.comparisons
  @crowded_buckets += more.crowded_buckets
}

// The pairs of slots that are still to be confirmed, from some of a band's buckets.
type Shortlist { pairs: List<Pair> = [], effort: Effort = Effort {} }
  claim are_of_two(@pairs)

pub spec fn has_close_neighbors(
  matches: [Match],
  pictures: [Picture],
  threshold: Int,
  reach: Int,
) -> Bool {
  every band in 0..band_count {
    every second in 0..pictures.size {
      every first in 0..second {
        if are_close_neighbors(pictures, band, first, second, threshold, reach) {
          reports(matches, first, second)
        }
      }
    }
  }
}

// Two puzzles that meet the threshold, and share a bucket that isn't crowded.
spec fn are_close_neighbors(
  pictures: [Picture],
  band: Int,
  first: Int,
  second: Int,
  threshold: Int,
  reach: Int,
) -> Bool {
  require 0 <= first < second < pictures.size

  home = home_of(pictures[first], band, pictures.size)
  home_of(pictures[second], band, pictures.size) == home
    and pictures.count(picture => home_of(picture, band, pictures.size) == home) <= reach + 1
    and looks_alike(pictures[first], pictures[second], threshold)
}

pub fn find(edit puzzles: Catalog, take index: Index, threshold: Percent, reach: Size) -> Findings {
  spec pictures = (old puzzles).gallery()
  proved require index.covers(pictures)
  claim puzzles.count == old puzzles.count and puzzles.gallery() == pictures

  // Every pair is of two different puzzles, and really meets the threshold.
  claim are_close(result.pairs.matches(), pictures, threshold)

  // Identical puzzles are always caught.
  claim has_all_twins(result.pairs.matches(), pictures)

  // A close pair is only missed if it shares no bucket, or only crowded ones.
  claim has_close_neighbors(result.pairs.matches(), pictures, threshold, reach)

  // The pairing knows which puzzles are identical.
  claim are_firsts(result.pairs.firsts, pictures)

  firsts = twins.first_copies(puzzles, index)
  are_first = parallel.map(index.ids, id => firsts[id] == id)
  (matches, effort) = search_bands(edit puzzles, take index, are_first, threshold, reach)
  pairs = Pairing.of(puzzles, firsts, matches)
  proof copies_have_all(pairs, matches, pictures, threshold, reach)
  Findings { pairs, effort }
}

// Finds the matches among the slots that have a picture's first copy. It takes the index so as to
// free it.
fn search_bands(
  edit puzzles: Catalog,
  take index: Index,
  are_first: [Bool],
  threshold: Percent,
  reach: Size,
) -> (List<Match>, Effort) {
  spec pictures = (old puzzles).gallery()
  proved require index.covers(pictures), marks_the_firsts(are_first, index.ids, pictures)
  claim puzzles.count == old puzzles.count and puzzles.gallery() == pictures
  claim are_close(result.0, pictures, threshold) and are_ascending(result.0)
  claim has_close_firsts(result.0, pictures, threshold, reach)

  var all = List<Match>(), effort = Effort {}
  var settled = PairSet.with_room(puzzles.count / 16)
  var sorter = Sorter.new(index.count(), index.count())
  for band in 0..band_count {
    invariant puzzles.count == old puzzles.count and puzzles.gallery() == pictures
    invariant are_settled(settled.pairs(), all, index.ids, pictures, threshold)

    // Every match so far is right, and each band that's been searched has given all of its own.
    invariant are_close(all, pictures, threshold)
      and every done in 0..band { has_band(all, index, pictures, done, threshold, reach) }

    index.load_band(band, edit sorter)
    open = search_band(puzzles, index, are_first, band, sorter, settled, threshold, reach)
    effort.add(open.effort)

    // Sketches rule out little at a low threshold. Then the same pictures would be painted again
    // and again, and there would be too many pairs to remember those that fall short.
    is_flooded = open.pairs.size > puzzles.count / 2
    if is_flooded { puzzles.keep_pictures() }
    matches = confirm(puzzles, index.ids, open.pairs, threshold)
    spec (was_settled, earlier) = (settled.pairs(), all)
    settled.add_all(if is_flooded { matches.map(found => found.pair) } else { open.pairs })
    all.append(by_ids(matches, index.ids))
    proof {
      slots_become_ids(earlier, matches, all, index.ids, pictures, threshold)
      leads_are_settled(open.pairs, matches, all, index.ids, pictures, threshold)
      band_is_settled(open.pairs, was_settled, all, index, pictures, band, threshold, reach)
    }
  }

  proof bands_have_all(all, index, pictures, threshold, reach)
  spec unsorted = all
  sort_out(edit all)
  proof sorting_out_keeps(unsorted, all, pictures, threshold, reach)
  (all, effort)
}

fn sort_out(edit matches: List<Match>) {
  claim are_ascending(matches)
  claim every found in matches { (old matches).has(found) }
  claim every found in old matches { reports(matches, found.pair.first, found.pair.second) }

  parallel.sort_by(edit matches, found => found.pair)
  matches.dedup_by(found => found.pair)
}

// Searches the band that the sorter has, and leaves out the pairs that an earlier one settled.
fn search_band(
  puzzles: Catalog,
  index: Index,
  are_first: [Bool],
  band: Band,
  sorter: Sorter,
  settled: PairSet,
  threshold: Percent,
  reach: Size,
) -> Shortlist {
  spec pictures = puzzles.gallery()
  proved require index.covers(pictures),
    marks_the_firsts(are_first, index.ids, pictures),
    sorter.is_loaded(),
    sorter.is_for(index.count(), index.count())
  proved require every slot, home in sorter.homes { home == index.home(band, slot) }
  claim every b in 0..index.count() {
    every a in 0..b {
      if is_due(index, pictures, band, a, b, threshold, reach) {
        has_pair(result.pairs, a, b) or has_pair(settled.pairs(), a, b)
      }
    }
  }

  by_part = parallel.filled_by(sorter.part_count(), number => {
    open_in_part(puzzles, index, are_first, band, sorter, number, settled, threshold, reach)
  })

  var all = Shortlist {}
  for number, own in by_part {
    invariant every done in 0..number {
      every pair in by_part[done].pairs { all.pairs.has(pair) }
    }

    all.pairs.extend(own.pairs)
    all.effort.add(own.effort)
  }

  prove every b in 0..index.count() {
    every a in 0..b {
      if is_due(index, pictures, band, a, b, threshold, reach) {
        has_pair(all.pairs, a, b) or has_pair(settled.pairs(), a, b)
      }
    }
  } by {
    number = sorter.part_of(sorter.homes[a])
    prove has_pair(by_part[number].pairs, a, b) or has_pair(settled.pairs(), a, b)
  }

  all
}

fn open_in_part(
  puzzles: Catalog,
  index: Index,
  are_first: [Bool],
  _band: Band,
  sorter: Sorter,
  number: Size,
  settled: PairSet,
  threshold: Percent,
  reach: Size,
) -> Shortlist {
  spec pictures = puzzles.gallery()
  proved require index.covers(pictures),
    marks_the_firsts(are_first, index.ids, pictures),
    sorter.is_loaded(),
    sorter.is_for(index.count(), index.count())
  proved require every slot, home in sorter.homes { home == index.home(_band, slot) }
  claim every b in 0..index.count() {
    every a in 0..b {
      if is_due(index, pictures, _band, a, b, threshold, reach)
          and sorter.first_bucket(number) <= sorter.homes[a] < sorter.first_bucket(number + 1) {
        has_pair(result.pairs, a, b) or has_pair(settled.pairs(), a, b)
      }
    }
  }

  part = sorter.part(number)
  leads = Leads.of(part, index.sketches, threshold, reach)
  prove every b in 0..index.count() {
    every a in 0..b {
      if is_due(index, pictures, _band, a, b, threshold, reach)
          and sorter.first_bucket(number) <= sorter.homes[a] < sorter.first_bucket(number + 1) {
        has_pair(leads.pairs, a, b)
      }
    }
  } by {
    bucket = part.bucket(sorter.homes[a] - sorter.first_bucket(number))
    due_pair_is_led(
      leads.pairs, pictures, index, _band, sorter.homes, bucket, a, b, threshold, reach,
    )
  }

  var open = Shortlist { pairs: leads.pairs, effort: Effort { comparisons: leads.comparisons } }
  for crowd in leads.crowds {
    open.compare_crowd(puzzles, index, crowd.filter(slot => are_first[slot]), threshold, reach)
  }

  open.pairs = still_open(puzzles, index.ids, are_first, settled, open.pairs, threshold)
  open
}

// Leaves out the pairs that needn't be compared exactly, or be remembered.
fn still_open(
  puzzles: Catalog,
  ids: [u32],
  are_first: [Bool],
  settled: PairSet,
  pairs: [Pair],
  threshold: Percent,
) -> List<Pair> {
  proved require are_of_two(pairs),
    are_first.size == ids.size,
    every id in ids { id < puzzles.count }
  claim are_of_two(result) and every pair in pairs {
    if is_close(pair, ids, puzzles.gallery(), threshold)
        and are_first[pair.first]
        and are_first[pair.second] {
      result.has(pair) or settled.pairs().has(pair)
    }
  }

  open = settled.others(pairs.filter(pair => are_first[pair.first] and are_first[pair.second]))
  if not puzzles.has_kept_pictures() { return open }

  // Sketches can't tell noisy pictures apart, so a band can have far more leads than puzzles. With
  // no pictures to paint, comparing a pair again in a later band is as quick as remembering it.
  confirm(puzzles, ids, open, threshold).map(found => found.pair)
}

// Turns slots back into puzzles' numbers.
fn by_ids(matches: [Match], ids: [u32]) -> List<Match> {
  claim result.size == matches.size
    and every at, found in matches { is_by_ids(result[at], found, ids) }

  matches.map(found => Match {
    ..found,
    pair: Pair.of(ids[found.pair.first], ids[found.pair.second]),
  })
}

// Compares the pictures in each pair of slots, and keeps the pairs that meet the threshold.
fn confirm(puzzles: Catalog, ids: [u32], pairs: [Pair], threshold: Percent) -> List<Match> {
  proved require are_of_two(pairs), every id in ids { id < puzzles.count }
  claim are_confirmed(result, ids, puzzles.gallery(), threshold)
  claim has_the_close(result, pairs, ids, puzzles.gallery(), threshold)

  by_chunk = parallel.filled_by(pairs.size.ceil_div(pairs_at_once), chunk => {
    keep_close(puzzles, ids, pairs.chunk_up_to(chunk, pairs_at_once), threshold)
  })

  prove every at, pair in pairs {
    if is_close(pair, ids, puzzles.gallery(), threshold) {
      reports(by_chunk[at / pairs_at_once], pair.first, pair.second)
    }
  }

  by_chunk.flatten()
}

simd fn keep_close(puzzles: Catalog, ids: [u32], pairs: [Pair], threshold: Percent) -> List<Match> {
  proved require are_of_two(pairs), every id in ids { id < puzzles.count }
  claim are_confirmed(result, ids, puzzles.gallery(), threshold)
  claim has_the_close(result, pairs, ids, puzzles.gallery(), threshold)

  simd512.enable()
  firsts = puzzles.pictures(pairs.map(pair => ids[pair.first]))
  seconds = puzzles.pictures(pairs.map(pair => ids[pair.second]))
  var matches = List<Match>()
  for at, pair in pairs {
    invariant has_the_close(matches, pairs[..at], ids, puzzles.gallery(), threshold)

    overlap = Patches.of(firsts[at]).overlap(Patches.of(seconds[at]))
    if overlap.meets(threshold) { matches.push(Match { pair, overlap }) }
  }

  matches
}

// Comparing every pair would take quadratic time. Sorting brings the pictures that start alike
// close, and each is compared with the next `reach`. One crowd can be most of the catalog, so only
// its close pairs are kept as leads.
simd fn Shortlist.compare_crowd(
  edit self,
  puzzles: Catalog,
  index: Index,
  slots: [u32],
  threshold: Percent,
  reach: Size,
) {
  proved require slots.all_distinct(slot => slot)
  claim every pair in old @pairs { @pairs.has(pair) }

  simd512.enable()
  @effort.crowded_buckets += 1
  pictures = puzzles.pictures(slots.map(slot => index.ids[slot]))
  var order = List.filled_by(slots.size, at => at)
  order.sort_with((a, b) => pictures[a].rows < pictures[b].rows)
  var recent = Deque<Member>()
  for done, at in order {
    invariant every other in recent {
      every later in done..order.size { other.slot != slots[order[later]] }
    }

    slot = slots[at]
    own = Member { slot, sketch: index.sketches[slot], patches: Patches.of(pictures[at]) }
    @effort.comparisons += recent.size
    for other in recent {
      if own.is_close_to(other, threshold) { @pairs.push(Pair.of(slot, other.slot)) }
    }

    recent.push_back(own)
    if recent.size > reach { _ = recent.pop_front() }
  }
}

// A puzzle in a crowd.
data Member { slot: u32, sketch: Sketch, patches: Patches }

inline fn Member.is_close_to(self, other: Member, threshold: Percent) -> Bool {
  @sketch.may_meet(other.sketch, threshold) and @patches.overlap(other.patches).meets(threshold)
}
