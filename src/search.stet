// Finds the close pairs among the puzzles that share a bucket. Two puzzles' sketches are compared
// first, and their pictures only if the sketches leave it open.
part proofs/search

import masks
import parallel
import cpu/simd512
import ./buckets { Buckets }
import ./catalog { Catalog }
import ./index { Band, Index, has_each_id_once, home_of, ids_are_all }
import ./lanes
import ./matches { Match, are_ascending, are_close, has_all_twins, reports }
import ./pairing { Pairing }
import ./pairs { Pair, PairSet }
import ./patches { Overlap, Patches, Percent }
import ./picture { Picture }
import ./signature { band_count }
import ./similarity { looks_alike }
import ./sketch { Sketch }
import ./sorter { Part, Sorter, is_bucket }
import ./twins { are_firsts, is_first }

// A puzzle is compared with this many of those after it in its bucket. A bucket that's too large
// for that to cover every pair is crowded.
pub const default_reach = 64

// Sketches are read in no useful order, so they're fetched from memory this many places ahead.
const prefetch_distance = 16

// A core compares this many pairs exactly at a time.
const pairs_at_once = 256

// A pair that shares a bucket in several bands is compared in each, but listed once.
pub data Findings { pairs: Pairing, comparisons: Int, crowded_buckets: Int }

// The same, for just the first copy of each picture.
data Progress { matches: List<Match> = [], comparisons: Int = 0, crowded_buckets: Int = 0 }

// The pairs of slots that sketches didn't rule out, in some of a band's buckets.
type Leads { pairs: List<Pair> = [], comparisons: Int = 0, crowded_buckets: Int = 0 }
  claim are_of_two(@pairs)

spec fn are_of_two(pairs: [Pair]) -> Bool {
  every pair in pairs { pair.first < pair.second }
}

pub spec fn has_close_neighbors(
  matches: [Match],
  pictures: [Picture],
  threshold: Int,
  reach: Int,
) -> Bool {
  every band in 0..band_count {
    every second in 0..pictures.size {
      every first in 0..second {
        if are_close_neighbors(pictures, band, first, second, threshold, reach) {
          reports(matches, first, second)
        }
      }
    }
  }
}

// Two puzzles that meet the threshold, and share a bucket that isn't crowded.
spec fn are_close_neighbors(
  pictures: [Picture],
  band: Int,
  first: Int,
  second: Int,
  threshold: Int,
  reach: Int,
) -> Bool {
  require 0 <= first < second < pictures.size

  home = home_of(pictures[first], band, pictures.size)
  home_of(pictures[second], band, pictures.size) == home
    and pictures.count(picture => home_of(picture, band, pictures.size) == home) <= reach + 1
    and looks_alike(pictures[first], pictures[second], threshold)
}

pub fn find(edit puzzles: Catalog, take index: Index, threshold: Percent, reach: Size) -> Findings {
  spec pictures = (old puzzles).gallery()
  proved require index.covers(pictures)
  claim puzzles.count == old puzzles.count and puzzles.gallery() == pictures

  // Every pair is of two different puzzles, and really meets the threshold.
  claim are_close(result.pairs.matches(), pictures, threshold)

  // Identical puzzles are always caught.
  claim has_all_twins(result.pairs.matches(), pictures)

  // A close pair is only missed if it shares no bucket, or only crowded ones.
  claim has_close_neighbors(result.pairs.matches(), pictures, threshold, reach)

  // The pairing knows which puzzles are identical.
  claim are_firsts(result.pairs.firsts, pictures)

  firsts = twins.first_copies(puzzles, index)
  are_first = parallel.map(index.ids, id => firsts[id] == id)
  Progress { matches, comparisons, crowded_buckets } =
    search_bands(edit puzzles, take index, are_first, threshold, reach)
  pairs = Pairing.of(puzzles, firsts, matches)
  proof copies_have_all(pairs, matches, pictures, threshold, reach)
  Findings { pairs, comparisons, crowded_buckets }
}

// Finds the matches among the slots that have a picture's first copy. It takes the index so as to
// free it.
fn search_bands(
  edit puzzles: Catalog,
  take index: Index,
  are_first: [Bool],
  threshold: Percent,
  reach: Size,
) -> Progress {
  spec pictures = (old puzzles).gallery()
  proved require index.covers(pictures), marks_the_firsts(are_first, index.ids, pictures)
  claim puzzles.count == old puzzles.count and puzzles.gallery() == pictures
  claim are_close(result.matches, pictures, threshold) and are_ascending(result.matches)
  claim has_close_firsts(result.matches, pictures, threshold, reach)

  var all = Progress {}
  var settled = PairSet.with_room(puzzles.count / 16)
  var sorter = Sorter.new(index.count(), index.count())
  for band in 0..band_count {
    invariant puzzles.count == old puzzles.count and puzzles.gallery() == pictures
    invariant are_settled(settled.pairs(), all.matches, index.ids, pictures, threshold)

    // Every match so far is right, and each band that's been searched has given all of its own.
    invariant are_close(all.matches, pictures, threshold) and every done in 0..band {
      has_band(all.matches, index, pictures, done, threshold, reach)
    }

    index.load_band(band, edit sorter)
    open = search_band(puzzles, index, are_first, band, sorter, settled, threshold, reach)
    all.comparisons += open.comparisons
    all.crowded_buckets += open.crowded_buckets

    // Sketches rule out little at a low threshold. Then the same pictures would be painted again
    // and again, and there would be too many pairs to remember those that fall short.
    is_flooded = open.pairs.size > puzzles.count / 2
    if is_flooded { puzzles.keep_pictures() }
    matches = confirm(puzzles, index.ids, open.pairs, threshold)
    spec (was_settled, earlier) = (settled.pairs(), all.matches)
    settled.add_all(if is_flooded { matches.map(found => found.pair) } else { open.pairs })
    all.matches.append(by_ids(matches, index.ids))
    proof {
      slots_become_ids(earlier, matches, all.matches, index.ids, pictures, threshold)
      leads_are_settled(open.pairs, matches, all.matches, index.ids, pictures, threshold)
      band_is_settled(open.pairs, was_settled, all.matches, index, pictures, band, threshold, reach)
    }
  }

  proof bands_have_all(all.matches, index, pictures, threshold, reach)
  spec unsorted = all.matches
  sort_out(edit all.matches)
  proof sorting_out_keeps(unsorted, all.matches, pictures, threshold, reach)
  all
}

fn sort_out(edit matches: List<Match>) {
  claim are_ascending(matches)
  claim every found in matches { (old matches).has(found) }
  claim every found in old matches { reports(matches, found.pair.first, found.pair.second) }

  parallel.sort_by(edit matches, found => found.pair)
  matches.dedup_by(found => found.pair)
}

// Searches the band that the sorter has, and leaves out the pairs that an earlier one settled.
fn search_band(
  puzzles: Catalog,
  index: Index,
  are_first: [Bool],
  band: Band,
  sorter: Sorter,
  settled: PairSet,
  threshold: Percent,
  reach: Size,
) -> Leads {
  spec pictures = puzzles.gallery()
  proved require index.covers(pictures),
    marks_the_firsts(are_first, index.ids, pictures),
    sorter.is_loaded(),
    sorter.is_for(index.count(), index.count())
  proved require every slot, home in sorter.homes { home == index.home(band, slot) }
  claim every b in 0..index.count() {
    every a in 0..b {
      if is_due(index, pictures, band, a, b, threshold, reach) {
        has_pair(result.pairs, a, b) or has_pair(settled.pairs(), a, b)
      }
    }
  }

  by_part = parallel.filled_by(sorter.part_count(), number => {
    open_in_part(puzzles, index, are_first, band, sorter, number, settled, threshold, reach)
  })

  var all = Leads {}
  for number, leads in by_part {
    invariant every done in 0..number {
      every pair in by_part[done].pairs { all.pairs.has(pair) }
    }

    all.pairs.extend(leads.pairs)
    all.comparisons += leads.comparisons
    all.crowded_buckets += leads.crowded_buckets
  }

  prove every b in 0..index.count() {
    every a in 0..b {
      if is_due(index, pictures, band, a, b, threshold, reach) {
        has_pair(all.pairs, a, b) or has_pair(settled.pairs(), a, b)
      }
    }
  } by {
    number = sorter.part_of(sorter.homes[a])
    prove has_pair(by_part[number].pairs, a, b) or has_pair(settled.pairs(), a, b)
  }

  all
}

fn open_in_part(
  puzzles: Catalog,
  index: Index,
  are_first: [Bool],
  _band: Band,
  sorter: Sorter,
  number: Size,
  settled: PairSet,
  threshold: Percent,
  reach: Size,
) -> Leads {
  spec pictures = puzzles.gallery()
  proved require index.covers(pictures),
    marks_the_firsts(are_first, index.ids, pictures),
    sorter.is_loaded(),
    sorter.is_for(index.count(), index.count())
  proved require every slot, home in sorter.homes { home == index.home(_band, slot) }
  claim every b in 0..index.count() {
    every a in 0..b {
      if is_due(index, pictures, _band, a, b, threshold, reach)
          and sorter.first_bucket(number) <= sorter.homes[a] < sorter.first_bucket(number + 1) {
        has_pair(result.pairs, a, b) or has_pair(settled.pairs(), a, b)
      }
    }
  }

  part = sorter.part(number)
  var leads = search_part(puzzles, index, are_first, part, threshold, reach)
  prove every b in 0..index.count() {
    every a in 0..b {
      if is_due(index, pictures, _band, a, b, threshold, reach)
          and sorter.first_bucket(number) <= sorter.homes[a] < sorter.first_bucket(number + 1) {
        has_pair(leads.pairs, a, b)
      }
    }
  } by {
    bucket = part.bucket(sorter.homes[a] - sorter.first_bucket(number))
    due_pair_is_led(
      leads.pairs, pictures, index, _band, sorter.homes, bucket, a, b, threshold, reach,
    )
  }

  leads.pairs = still_open(puzzles, index.ids, are_first, settled, leads.pairs, threshold)
  leads
}

// Leaves out the pairs that needn't be compared exactly, or be remembered.
fn still_open(
  puzzles: Catalog,
  ids: [u32],
  are_first: [Bool],
  settled: PairSet,
  pairs: [Pair],
  threshold: Percent,
) -> List<Pair> {
  proved require are_of_two(pairs),
    are_first.size == ids.size,
    every id in ids { id < puzzles.count }
  claim are_of_two(result) and every pair in pairs {
    if is_close(pair, ids, puzzles.gallery(), threshold)
        and are_first[pair.first]
        and are_first[pair.second] {
      result.has(pair) or settled.pairs().has(pair)
    }
  }

  open = settled.others(pairs.filter(pair => are_first[pair.first] and are_first[pair.second]))
  if not puzzles.has_kept_pictures() { return open }

  // Sketches can't tell noisy pictures apart, so a band can have far more leads than puzzles. With
  // no pictures to paint, comparing a pair again in a later band is as quick as remembering it.
  confirm(puzzles, ids, open, threshold).map(found => found.pair)
}

// Turns slots back into puzzles' numbers.
fn by_ids(matches: [Match], ids: [u32]) -> List<Match> {
  claim result.size == matches.size
    and every at, found in matches { is_by_ids(result[at], found, ids) }

  matches.map(found => Match {
    ..found,
    pair: Pair.of(ids[found.pair.first], ids[found.pair.second]),
  })
}

// Compares the pictures in each pair of slots, and keeps the pairs that meet the threshold.
fn confirm(puzzles: Catalog, ids: [u32], pairs: [Pair], threshold: Percent) -> List<Match> {
  proved require are_of_two(pairs), every id in ids { id < puzzles.count }
  claim are_confirmed(result, ids, puzzles.gallery(), threshold)
  claim has_the_close(result, pairs, ids, puzzles.gallery(), threshold)

  by_chunk = parallel.filled_by(pairs.size.ceil_div(pairs_at_once), chunk => {
    keep_close(puzzles, ids, pairs.chunk_up_to(chunk, pairs_at_once), threshold)
  })

  prove every at, pair in pairs {
    if is_close(pair, ids, puzzles.gallery(), threshold) {
      reports(by_chunk[at / pairs_at_once], pair.first, pair.second)
    }
  }

  by_chunk.flatten()
}

simd fn keep_close(puzzles: Catalog, ids: [u32], pairs: [Pair], threshold: Percent) -> List<Match> {
  proved require are_of_two(pairs), every id in ids { id < puzzles.count }
  claim are_confirmed(result, ids, puzzles.gallery(), threshold)
  claim has_the_close(result, pairs, ids, puzzles.gallery(), threshold)

  simd512.enable()
  firsts = puzzles.pictures(pairs.map(pair => ids[pair.first]))
  seconds = puzzles.pictures(pairs.map(pair => ids[pair.second]))
  var matches = List<Match>()
  for at, pair in pairs {
    invariant has_the_close(matches, pairs[..at], ids, puzzles.gallery(), threshold)

    overlap = Patches.of(firsts[at]).overlap(Patches.of(seconds[at]))
    if overlap.meets(threshold) { matches.push(Match { pair, overlap }) }
  }

  matches
}

// Finds the pairs that may be close.
simd fn search_part(
  puzzles: Catalog,
  index: Index,
  are_first: [Bool],
  part: Part,
  threshold: Percent,
  reach: Size,
) -> Leads {
  proved require part.has_no_repeats()
  claim every number in 0..part.buckets.count() {
    has_bucket(result.pairs, index.sketches, part.bucket(number), threshold, reach)
  }

  simd512.enable()
  sketches = index.sketches
  var found = Leads {}

  // Most buckets that have a pair are small. Taking each size by itself keeps the loops
  // predictable.
  if reach >= 2 {
    found.compare_small<2>(
      sketches,
      part,
      buckets_where(part.buckets, size => size == 2),
      threshold,
    )
    found.compare_small<3>(
      sketches,
      part,
      buckets_where(part.buckets, size => size == 3),
      threshold,
    )
  }

  least: u32 = if reach >= 2 { 4 } else { 2 }
  larger = buckets_where(part.buckets, size => size >= least)
  (slots, starts) = gather(part, larger)
  var fetched = 0
  for at in 0..larger.size {
    invariant every number in 0..part.buckets.count() {
      if part.buckets.size_of(number) < least or any done in 0..at { larger[done] == number } {
        has_bucket(found.pairs, index.sketches, part.bucket(number), threshold, reach)
      }
    }

    bucket = slots[starts[at]..starts[at + 1]]
    prove bucket == part.bucket(larger[at])
    while fetched < min(starts[at] + prefetch_distance, slots.size) {
      sketches.prefetch(slots[fetched])
      fetched += 1
    }

    if bucket.size > reach + 1 {
      found.compare_crowd(puzzles, index, bucket.filter(slot => are_first[slot]), threshold, reach)
    } else {
      found.compare_all(sketches, bucket, threshold, slots[fetched..])
      fetched = min(fetched + bucket.size, slots.size)
    }
  }

  found
}

// Lists some buckets' slots end to end, with where each starts and where the last ends.
inline fn gather(part: Part, numbers: [u32]) -> (List<u32>, List<Size>) {
  proved require every number in numbers { number < part.buckets.count() }
  claim result.1.size == numbers.size + 1
  claim every at, number in numbers {
    appears_from(result.0, result.1[at], result.1[at + 1], part.bucket(number))
  }

  var slots = List<u32>(), starts: List<Size> = [0]
  for at, number in numbers {
    invariant starts.size == at + 1 and starts[at] == slots.size

    for place in part.buckets.bucket(number) { slots.push(part.items[place]) }

    starts.push(slots.size)
  }

  (slots, starts)
}

// Compares all the pairs in a bucket, and meanwhile fetches as many of the sketches that are next.
inline fn Leads.compare_all(
  edit self,
  sketches: [Sketch],
  bucket: [u32],
  threshold: Percent,
  upcoming: [u32],
) {
  proved require bucket.all_distinct(slot => slot)
  claim every pair in old @pairs { @pairs.has(pair) }
  claim has_all_leads(@pairs, sketches, bucket, threshold)

  @comparisons += bucket.size * (bucket.size - 1) / 2
  for i, slot in bucket {
    if upcoming.get(i) is some(soon) { sketches.prefetch(soon) }
    for j in 0..i {
      invariant every done in 0..j { has_lead(@pairs, sketches, slot, bucket[done], threshold) }

      @compare(sketches, slot, bucket[j], threshold)
    }
  }
}

// Lists the buckets whose sizes pass the test.
inline fn buckets_where(buckets: Buckets, is_wanted: fn(u32) -> Bool) -> List<u32> {
  claim every number in result {
    number < buckets.count() and is_wanted(buckets.size_of(number))
  }

  claim every number in 0..buckets.count() {
    if is_wanted(buckets.size_of(number)) {
      any listed in result { listed == number }
    }
  }

  starts = buckets.starts
  var numbers = List<u32>(), at = 0
  while at + 64 < starts.size {
    invariant every number in 0..at {
      if is_wanted(buckets.size_of(number)) {
        any listed in numbers { listed == number }
      }
    }

    var wanted = masks.bitmask_x64(k => is_wanted(starts[at + k + 1] - starts[at + k]))
    while wanted != 0 {
      invariant every k in 0..64 {
        if has_bit(wanted, k) { is_wanted(buckets.size_of(at + k)) }
      }

      invariant every number in 0..at + 64 {
        if is_wanted(buckets.size_of(number)) {
          has_bit(wanted, number - at) or any listed in numbers { listed == number }
        }
      }

      numbers.push(u32(at + lanes.take_lowest(edit wanted)))
    }

    at += 64
  }

  for number in at..starts.size - 1 {
    invariant every done in 0..number {
      if is_wanted(buckets.size_of(done)) {
        any listed in numbers { listed == done }
      }
    }

    if is_wanted(starts[number + 1] - starts[number]) { numbers.push(u32(number)) }
  }

  numbers
}

// Compares all the pairs in some buckets of one size.
inline fn Leads.compare_small<size>(
  edit self,
  sketches: [Sketch],
  part: Part,
  numbers: [u32],
  threshold: Percent,
) {
  proved require part.has_no_repeats()
  proved require every number in numbers {
    number < part.buckets.count() and part.buckets.size_of(number) == size
  }

  claim every pair in old @pairs { @pairs.has(pair) }
  claim every number in numbers {
    has_all_leads(@pairs, sketches, part.bucket(number), threshold)
  }

  var slots = List.filled(numbers.size, [u32(0); size])
  for at in 0..numbers.size + prefetch_distance {
    invariant every done in 0..min(at, numbers.size) { slots[done] == part.bucket(numbers[done]) }

    if at < numbers.size {
      start = Int(part.buckets.starts[numbers[at]])
      var bucket = [u32(0); size]
      for i in 0..size {
        invariant every done in 0..i { bucket[done] == part.bucket(numbers[at])[done] }

        bucket[i] = part.items[part.buckets.members[start + i]]
        sketches.prefetch(bucket[i])
      }

      slots[at] = bucket
    }

    if at >= prefetch_distance {
      @compare_all(sketches, slots[at - prefetch_distance], threshold, [])
    }
  }
}

inline fn Leads.compare(edit self, sketches: [Sketch], a: u32, b: u32, threshold: Percent) {
  proved require a != b
  claim every pair in old @pairs { @pairs.has(pair) }
  claim has_lead(@pairs, sketches, a, b, threshold) and has_lead(@pairs, sketches, b, a, threshold)

  if sketches[a].may_meet(sketches[b], threshold) { @pairs.push(Pair.of(a, b)) }
}

// Comparing every pair would take quadratic time. Sorting brings the pictures that start alike
// close, and each is compared with the next `reach`. One crowd can be most of the catalog, so only
// its close pairs are kept as leads.
simd fn Leads.compare_crowd(
  edit self,
  puzzles: Catalog,
  index: Index,
  slots: [u32],
  threshold: Percent,
  reach: Size,
) {
  proved require slots.all_distinct(slot => slot)
  claim every pair in old @pairs { @pairs.has(pair) }

  simd512.enable()
  @crowded_buckets += 1
  pictures = puzzles.pictures(slots.map(slot => index.ids[slot]))
  var order = List.filled_by(slots.size, at => at)
  order.sort_with((a, b) => pictures[a].rows < pictures[b].rows)
  var recent = Deque<Member>()
  for done, at in order {
    invariant every other in recent {
      every later in done..order.size { other.slot != slots[order[later]] }
    }

    slot = slots[at]
    own = Member { slot, sketch: index.sketches[slot], patches: Patches.of(pictures[at]) }
    @comparisons += recent.size
    for other in recent {
      if own.is_close_to(other, threshold) { @pairs.push(Pair.of(slot, other.slot)) }
    }

    recent.push_back(own)
    if recent.size > reach { _ = recent.pop_front() }
  }
}

// A puzzle in a crowd.
data Member { slot: u32, sketch: Sketch, patches: Patches }

inline fn Member.is_close_to(self, other: Member, threshold: Percent) -> Bool {
  @sketch.may_meet(other.sketch, threshold) and @patches.overlap(other.patches).meets(threshold)
}
