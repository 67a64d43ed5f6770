// Finds the close pairs among the puzzles that share a bucket. Two puzzles' sketches are compared
// first, and their pictures only if the sketches leave it open.
import masks
import parallel
import cpu/simd512
import ./buckets { Buckets }
import ./catalog { Catalog }
import ./index { Index, has_each_id_once }
import ./lanes
import ./pairs { Pair, PairSet }
import ./patches { Overlap, Patches, Percent }
import ./picture { Picture }
import ./signature { band_count }
import ./similarity { looks_alike, shared_count, total_count }
import ./sketch { Sketch }
import ./sorter { Part, Sorter }

// A puzzle is compared with this many of those after it in its bucket. A bucket that's too large
// for that to cover every pair is crowded.
pub const default_reach = 64

// Sketches are read in no useful order, so they're fetched from memory this many places ahead.
const prefetch_distance = 16

// A core compares this many pairs exactly at a time.
const pairs_at_once = 256

// Two puzzles that meet the threshold.
pub data Match { pair: Pair, overlap: Overlap }

// A pair that shares a bucket in several bands is compared in each, but listed once.
pub data Findings { matches: List<Match> = [], comparisons: Int = 0, crowded_buckets: Int = 0 }

// The pairs of slots that sketches didn't rule out, in some of a band's buckets.
type Leads { pairs: List<Pair> = [], comparisons: Int = 0, crowded_buckets: Int = 0 }
  claim are_of_two(@pairs)

spec fn are_of_two(pairs: [Pair]) -> Bool {
  every pair in pairs { pair.first < pair.second }
}

pub spec fn are_close(matches: [Match], pictures: [Picture], threshold: Int) -> Bool {
  every found in matches {
    found.pair.first < found.pair.second < pictures.size
      and found.is_true_of(pictures[found.pair.first], pictures[found.pair.second], threshold)
  }
}

spec fn Match.is_true_of(self, a: Picture, b: Picture, threshold: Int) -> Bool {
  looks_alike(a, b, threshold)
    and @overlap.shared == shared_count(a, b)
    and @overlap.total == total_count(a, b)
}

// Twins are two puzzles with identical pictures.
pub spec fn has_all_twins(matches: [Match], pictures: [Picture]) -> Bool {
  every second in 0..pictures.size {
    every first in 0..second {
      if pictures[first] == pictures[second] {
        matches.any(found => found.pair == Pair { first: u32(first), second: u32(second) })
      }
    }
  }
}

pub spec fn are_ascending(matches: [Match]) -> Bool {
  every at in 1..matches.size { matches[at - 1].pair < matches[at].pair }
}

pub fn find(edit puzzles: Catalog, index: Index, threshold: Percent, reach: Size) -> Findings {
  require index.count() == puzzles.count
  spec pictures = (old puzzles).gallery()
  claim puzzles.count == old puzzles.count and puzzles.gallery() == pictures

  // Every pair is of two different puzzles, and really meets the threshold.
  claim are_close(result.matches, pictures, threshold)

  // Identical puzzles are always caught.
  tested claim if index.covers(old puzzles.all_pictures()) {
    has_all_twins(result.matches, old puzzles.all_pictures())
  }

  // The pairs are in ascending order, so none is there twice.
  claim are_ascending(result.matches)

  var all = Findings {}
  var settled = PairSet.with_room(puzzles.count / 16)
  var sorter = Sorter.new(index.count(), index.count())
  for band in 0..band_count {
    invariant sorter.is_for(index.count(), index.count())
    invariant puzzles.count == old puzzles.count and puzzles.gallery() == pictures
    invariant are_close(all.matches, pictures, threshold)

    index.load_band(band, edit sorter)
    open = search_band(puzzles, index, sorter, settled, threshold, reach)
    all.comparisons += open.comparisons
    all.crowded_buckets += open.crowded_buckets

    // Sketches rule out little at a low threshold. Then the same pictures would be painted again
    // and again, and there would be too many pairs to remember those that fall short.
    is_flooded = open.pairs.size > puzzles.count / 2
    if is_flooded { puzzles.keep_pictures() }
    matches = confirm(puzzles, index.ids, open.pairs, threshold)
    settled.add_all(if is_flooded { matches.map(found => found.pair) } else { open.pairs })
    all.matches.append(by_ids(matches, index.ids, proof_only(pictures), threshold))
  }

  parallel.sort_by(edit all.matches, found => found.pair)
  all.matches.dedup_by(found => found.pair)
  all
}

// Searches the band that the sorter has, and leaves out the pairs that an earlier one settled.
fn search_band(
  puzzles: Catalog,
  index: Index,
  sorter: Sorter,
  settled: PairSet,
  threshold: Percent,
  reach: Size,
) -> Leads {
  proved require sorter.is_loaded()

  by_part = parallel.filled_by(sorter.part_count(), part => {
    var leads = search_part(puzzles, index, sorter.part(part), threshold, reach)
    leads.pairs = settled.others(leads.pairs)
    leads
  })

  var all = Leads {}
  for leads in by_part {
    all.pairs.extend(leads.pairs)
    all.comparisons += leads.comparisons
    all.crowded_buckets += leads.crowded_buckets
  }

  all
}

// These are pairs of slots, and their puzzles meet the threshold.
spec fn are_confirmed(matches: [Match], ids: [u32], pictures: [Picture], threshold: Int) -> Bool {
  every found in matches {
    found.pair.first < found.pair.second < ids.size
      and ids[found.pair.first] < pictures.size
      and ids[found.pair.second] < pictures.size
      and found.is_true_of(
        pictures[ids[found.pair.first]],
        pictures[ids[found.pair.second]],
        threshold,
      )
  }
}

// Turns slots back into puzzles' numbers.
fn by_ids(
  matches: [Match],
  ids: [u32],
  _pictures: ProofOnly<List<Picture>>,
  _threshold: Percent,
) -> List<Match> {
  proved require has_each_id_once(ids), are_confirmed(matches, ids, _pictures, _threshold)
  claim are_close(result, _pictures, _threshold)

  prove every found in matches {
    found.is_true_of(
      _pictures[ids[found.pair.second]],
      _pictures[ids[found.pair.first]],
      _threshold,
    )
  } by {
    similarity.is_symmetric(_pictures[ids[found.pair.first]], _pictures[ids[found.pair.second]])
  }

  matches.map(found => Match {
    ..found,
    pair: Pair.of(ids[found.pair.first], ids[found.pair.second]),
  })
}

// Compares the pictures in each pair of slots, and keeps the pairs that meet the threshold.
fn confirm(puzzles: Catalog, ids: [u32], pairs: [Pair], threshold: Percent) -> List<Match> {
  proved require are_of_two(pairs), every id in ids { id < puzzles.count }
  claim are_confirmed(result, ids, puzzles.gallery(), threshold)

  parallel
    .filled_by(pairs.size.ceil_div(pairs_at_once), chunk => {
      keep_close(puzzles, ids, pairs.chunk_up_to(chunk, pairs_at_once), threshold)
    })
    .flatten()
}

simd fn keep_close(puzzles: Catalog, ids: [u32], pairs: [Pair], threshold: Percent) -> List<Match> {
  proved require are_of_two(pairs), every id in ids { id < puzzles.count }
  claim are_confirmed(result, ids, puzzles.gallery(), threshold)

  simd512.enable()
  firsts = puzzles.pictures(pairs.map(pair => ids[pair.first]))
  seconds = puzzles.pictures(pairs.map(pair => ids[pair.second]))
  var matches = List<Match>()
  for at, pair in pairs {
    invariant are_confirmed(matches, ids, puzzles.gallery(), threshold)

    overlap = Patches.of(firsts[at]).overlap(Patches.of(seconds[at]))
    if overlap.meets(threshold) { matches.push(Match { pair, overlap }) }
  }

  matches
}

// Finds the pairs that may be close.
simd fn search_part(
  puzzles: Catalog,
  index: Index,
  part: Part,
  threshold: Percent,
  reach: Size,
) -> Leads {
  proved require part.has_no_repeats()

  simd512.enable()
  sketches = index.sketches
  var found = Leads {}

  // Most buckets that have a pair are small. Taking each size by itself keeps the loops
  // predictable.
  if reach >= 2 {
    found.compare_small<2>(
      sketches,
      part,
      buckets_where(part.buckets, size => size == 2),
      threshold,
    )
    found.compare_small<3>(
      sketches,
      part,
      buckets_where(part.buckets, size => size == 3),
      threshold,
    )
  }

  least: u32 = if reach >= 2 { 4 } else { 2 }
  larger = buckets_where(part.buckets, size => size >= least)
  (slots, starts) = gather(part, larger)
  var fetched = 0
  for at in 0..larger.size {
    bucket = slots[starts[at]..starts[at + 1]]
    prove bucket == part.bucket(larger[at])
    while fetched < min(starts[at] + prefetch_distance, slots.size) {
      sketches.prefetch(slots[fetched])
      fetched += 1
    }

    if bucket.size > reach + 1 {
      found.compare_crowd(puzzles, index, bucket, threshold, reach)
    } else {
      found.compare_all(sketches, bucket, threshold, slots[fetched..])
      fetched = min(fetched + bucket.size, slots.size)
    }
  }

  found
}

// Lists some buckets' slots end to end, with where each starts and where the last ends.
inline fn gather(part: Part, numbers: [u32]) -> (List<u32>, List<Size>) {
  proved require every number in numbers { number < part.buckets.count() }
  claim result.1.size == numbers.size + 1
  claim every at, number in numbers {
    appears_from(result.0, result.1[at], result.1[at + 1], part.bucket(number))
  }

  var slots = List<u32>(), starts: List<Size> = [0]
  for at, number in numbers {
    invariant starts.size == at + 1 and starts[at] == slots.size
    invariant every done in 0..at {
      appears_from(slots, starts[done], starts[done + 1], part.bucket(numbers[done]))
    }

    spec before = slots
    for done, place in part.buckets.bucket(number) {
      invariant slots == before + part.bucket(number)[..done]

      slots.push(part.items[place])
    }

    starts.push(slots.size)
  }

  (slots, starts)
}

spec fn appears_from(slots: [u32], start: Int, end: Int, bucket: [u32]) -> Bool {
  0 <= start <= end <= slots.size and slots[start..end] == bucket
}

// Compares all the pairs in a bucket, and meanwhile fetches as many of the sketches that are next.
inline fn Leads.compare_all(
  edit self,
  sketches: [Sketch],
  bucket: [u32],
  threshold: Percent,
  upcoming: [u32],
) {
  proved require bucket.all_distinct(slot => slot)

  @comparisons += bucket.size * (bucket.size - 1) / 2
  for i, slot in bucket {
    if upcoming.get(i) is some(soon) { sketches.prefetch(soon) }
    for j in 0..i { @compare(sketches, slot, bucket[j], threshold) }
  }
}

// Lists the buckets whose sizes pass the test.
inline fn buckets_where(buckets: Buckets, is_wanted: fn(u32) -> Bool) -> List<u32> {
  claim every number in result {
    number < buckets.count() and is_wanted(buckets.size_of(number))
  }

  starts = buckets.starts
  var numbers = List<u32>(), at = 0
  while at + 64 < starts.size {
    invariant 0 <= at < starts.size
    invariant every number in numbers {
      number < buckets.count() and is_wanted(buckets.size_of(number))
    }

    var wanted = masks.bitmask_x64(k => is_wanted(starts[at + k + 1] - starts[at + k]))
    while wanted != 0 {
      invariant every number in numbers {
        number < buckets.count() and is_wanted(buckets.size_of(number))
      }

      invariant every k in 0..64 {
        if has_bit(wanted, k) { is_wanted(buckets.size_of(at + k)) }
      }

      numbers.push(u32(at + lanes.take_lowest(edit wanted)))
    }

    at += 64
  }

  for number in at..starts.size - 1 {
    if is_wanted(starts[number + 1] - starts[number]) { numbers.push(u32(number)) }
  }

  numbers
}

// Compares all the pairs in some buckets of one size.
inline fn Leads.compare_small<size>(
  edit self,
  sketches: [Sketch],
  part: Part,
  numbers: [u32],
  threshold: Percent,
) {
  proved require part.has_no_repeats()
  proved require every number in numbers {
    number < part.buckets.count() and part.buckets.size_of(number) == size
  }

  var slots = List.filled(numbers.size, [u32(0); size])
  for at in 0..numbers.size + prefetch_distance {
    invariant slots.size == numbers.size
    invariant every done in 0..min(at, numbers.size) { slots[done] == part.bucket(numbers[done]) }

    if at < numbers.size {
      start = Int(part.buckets.starts[numbers[at]])
      var bucket = [u32(0); size]
      for i in 0..size {
        invariant every done in 0..i { bucket[done] == part.bucket(numbers[at])[done] }

        bucket[i] = part.items[part.buckets.members[start + i]]
        sketches.prefetch(bucket[i])
      }

      slots[at] = bucket
    }

    if at >= prefetch_distance {
      @compare_all(sketches, slots[at - prefetch_distance], threshold, [])
    }
  }
}

inline fn Leads.compare(edit self, sketches: [Sketch], a: u32, b: u32, threshold: Percent) {
  proved require a != b

  if sketches[a].may_meet(sketches[b], threshold) { @pairs.push(Pair.of(a, b)) }
}

// Comparing every pair would take quadratic time. Sorting brings identical pictures together, and
// those that start alike close. Each is compared with the next `reach`, and with more for as long
// as they're identical to it.
simd fn Leads.compare_crowd(
  edit self,
  puzzles: Catalog,
  index: Index,
  slots: [u32],
  threshold: Percent,
  reach: Size,
) {
  proved require slots.all_distinct(slot => slot)

  @crowded_buckets += 1
  ids = slots.map(slot => index.ids[slot])
  pictures = puzzles.pictures(ids)
  order = by_picture(pictures, ids)
  for i, a in order {
    for j in i + 1..order.size {
      b = order[j]
      if j - i > reach and pictures[a] != pictures[b] { break }
      @comparisons += 1
      @compare(index.sketches, slots[a], slots[b], threshold)
    }
  }
}

// Sorts the places in a crowd by picture, and then by id.
fn by_picture(pictures: [Picture], ids: [u32]) -> List<Int> {
  require ids.size == pictures.size
  claim result.all_distinct(at => at) and every at in result { 0 <= at < pictures.size }

  var order = List.filled_by(pictures.size, at => at)
  order.sort_with((a, b) => {
    if pictures[a] == pictures[b] { ids[a] < ids[b] } else { pictures[a].rows < pictures[b].rows }
  })

  order
}
