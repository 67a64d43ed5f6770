// Finds the close pairs among the puzzles that share a bucket. Two puzzles' sketches are compared
// first, and their pictures only if the sketches leave it open.
import masks
import parallel
import cpu/simd512
import ./catalog { Catalog }
import ./index { Index }
import ./pairs { Pair, PairSet }
import ./patches { Overlap, Patches, Percent }
import ./picture { Picture }
import ./signature { band_count }
import ./similarity { looks_alike, shared_count, total_count }
import ./sketch { Sketch }
import ./sorter { Part, Sorter }

// A puzzle is compared with this many of those after it in its bucket. A bucket that's too large
// for that to cover every pair is crowded.
pub const default_reach = 64

// Sketches are read in no useful order, so they're fetched from memory this many places ahead.
const prefetch_distance = 16

// Two puzzles that meet the threshold.
pub data Match { pair: Pair, overlap: Overlap }

// A pair that shares a bucket in several bands is compared in each, but listed once.
pub data Findings { matches: List<Match> = [], comparisons: Int = 0, crowded_buckets: Int = 0 }

// The pairs of slots that sketches didn't rule out, in some of a band's buckets.
data Leads { pairs: List<Pair> = [], comparisons: Int = 0, crowded_buckets: Int = 0 }

pub spec fn are_close(matches: [Match], pictures: [Picture], threshold: Int) -> Bool {
  every found in matches {
    found.pair.first < found.pair.second < pictures.size
      and found.is_true_of(pictures[found.pair.first], pictures[found.pair.second], threshold)
  }
}

spec fn Match.is_true_of(self, a: Picture, b: Picture, threshold: Int) -> Bool {
  looks_alike(a, b, threshold)
    and @overlap.shared == shared_count(a, b)
    and @overlap.total == total_count(a, b)
}

// Twins are two puzzles with identical pictures.
pub spec fn has_all_twins(matches: [Match], pictures: [Picture]) -> Bool {
  every second in 0..pictures.size {
    every first in 0..second {
      if pictures[first] == pictures[second] {
        matches.any(found => found.pair == Pair { first: u32(first), second: u32(second) })
      }
    }
  }
}

pub spec fn are_ascending(matches: [Match]) -> Bool {
  every at in 1..matches.size { matches[at - 1].pair < matches[at].pair }
}

pub fn find(edit puzzles: Catalog, index: Index, threshold: Percent, reach: Size) -> Findings {
  // Every pair is of two different puzzles, and really meets the threshold. Identical puzzles are
  // always caught.
  tested claim if index.covers(old puzzles.all_pictures()) {
    are_close(result.matches, old puzzles.all_pictures(), threshold)
      and has_all_twins(result.matches, old puzzles.all_pictures())
  }

  // The pairs are in ascending order, so none is there twice.
  claim are_ascending(result.matches)

  var all = Findings {}
  var settled = PairSet.with_room(puzzles.count / 16)
  var sorter = Sorter.new(index.count(), index.count())
  for band in 0..band_count {
    invariant sorter.is_for(index.count(), index.count())

    index.load_band(band, edit sorter)
    by_part = parallel.filled_by(sorter.part_count(), part => {
      var leads = search_part(puzzles, index, sorter.part(part), threshold, reach)
      leads.pairs = settled.others(leads.pairs)
      leads
    })

    var open = List<Pair>()
    for leads in by_part {
      open.extend(leads.pairs)
      all.comparisons += leads.comparisons
      all.crowded_buckets += leads.crowded_buckets
    }

    // Sketches rule out little at a low threshold. Then the same pictures would be painted again
    // and again, and there would be too many pairs to remember those that fall short.
    is_flooded = open.size > puzzles.count / 2
    if is_flooded { puzzles.keep_pictures() }
    matches = confirm(puzzles, index.ids, open, threshold)
    settled.add_all(if is_flooded { matches.map(found => found.pair) } else { open })
    for found in matches {
      all.matches.push(Match {
        ..found,
        pair: Pair.of(index.ids[found.pair.first], index.ids[found.pair.second]),
      })
    }
  }

  parallel.sort_by(edit all.matches, found => found.pair)
  all.matches.dedup_by(found => found.pair)
  all
}

// Compares the pictures in each pair of slots, and keeps the pairs that meet the threshold.
fn confirm(puzzles: Catalog, ids: [u32], pairs: [Pair], threshold: Percent) -> List<Match> {
  parallel
    .map(pairs.chunks(256).list(), chunk => {
      firsts = puzzles.pictures(chunk.map(pair => ids[pair.first]))
      seconds = puzzles.pictures(chunk.map(pair => ids[pair.second]))
      keep_close(chunk, firsts, seconds, threshold)
    })
    .flatten()
}

simd fn keep_close(
  pairs: [Pair],
  firsts: [Picture],
  seconds: [Picture],
  threshold: Percent,
) -> List<Match> {
  require firsts.size == pairs.size, seconds.size == pairs.size
  claim every found in result { found.is_among(pairs, firsts, seconds, threshold) }

  simd512.enable()
  var matches = List<Match>()
  for at, pair in pairs {
    overlap = Patches.of(firsts[at]).overlap(Patches.of(seconds[at]))
    if overlap.meets(threshold) { matches.push(Match { pair, overlap }) }
  }

  matches
}

spec fn Match.is_among(
  self,
  pairs: [Pair],
  firsts: [Picture],
  seconds: [Picture],
  threshold: Int,
) -> Bool {
  any at in 0..min(pairs.size, min(firsts.size, seconds.size)) {
    @pair == pairs[at] and @is_true_of(firsts[at], seconds[at], threshold)
  }
}

// Finds the pairs that may be close.
simd fn search_part(
  puzzles: Catalog,
  index: Index,
  part: Part,
  threshold: Percent,
  reach: Size,
) -> Leads {
  simd512.enable()
  sketches = index.sketches
  var found = Leads {}

  // Most buckets that have a pair are small. Taking each size by itself keeps the loops
  // predictable.
  starts = part.buckets.starts
  if reach >= 2 {
    found.compare_small(sketches, part, buckets_where(starts, size => size == 2), 2, threshold)
    found.compare_small(sketches, part, buckets_where(starts, size => size == 3), 3, threshold)
  }

  least: u32 = if reach >= 2 { 4 } else { 2 }
  larger = buckets_where(starts, size => size >= least)
  var slots = List<u32>(), fetched = 0
  for number in larger {
    for place in part.buckets.bucket(number) { slots.push(part.items[place]) }
  }

  var start = 0
  for number in larger {
    size = part.buckets.bucket(number).size
    bucket = slots[start..start + size]
    while fetched < min(start + prefetch_distance, slots.size) {
      sketches.prefetch(slots[fetched])
      fetched += 1
    }

    if size > reach + 1 {
      found.compare_crowd(puzzles, index, bucket, threshold, reach)
    } else {
      found.comparisons += size * (size - 1) / 2
      for i, slot in bucket {
        if fetched < slots.size {
          sketches.prefetch(slots[fetched])
          fetched += 1
        }

        for j in 0..i { found.compare(sketches, slot, bucket[j], threshold) }
      }
    }

    start += size
  }

  found
}

// Lists the buckets whose sizes pass the test.
inline fn buckets_where(starts: [u32], is_wanted: fn(u32) -> Bool) -> List<u32> {
  var numbers = List<u32>(), at = 0
  while at + 64 < starts.size {
    var wanted = masks.bitmask_x64(k => is_wanted(starts[at + k + 1] - starts[at + k]))
    while wanted != 0 {
      numbers.push(u32(at + wanted.trailing_zeros()))
      wanted &= wanted - 1
    }

    at += 64
  }

  for number in at..starts.size - 1 {
    if is_wanted(starts[number + 1] - starts[number]) { numbers.push(u32(number)) }
  }

  numbers
}

// Compares all the pairs in some buckets of one size.
inline fn Leads.compare_small(
  edit self,
  sketches: [Sketch],
  part: Part,
  numbers: [u32],
  size: Size,
  threshold: Percent,
) {
  @comparisons += numbers.size * size * (size - 1) / 2
  var slots = List.filled(numbers.size * size, u32(0))
  for at in 0..numbers.size + prefetch_distance {
    if at < numbers.size {
      start = Int(part.buckets.starts[numbers[at]])
      for i in 0..size {
        slots[at * size + i] = part.items[part.buckets.members[start + i]]
        sketches.prefetch(slots[at * size + i])
      }
    }

    if at >= prefetch_distance {
      bucket = slots.chunk(at - prefetch_distance, size)
      for i in 1..size {
        for j in 0..i { @compare(sketches, bucket[i], bucket[j], threshold) }
      }
    }
  }
}

inline fn Leads.compare(edit self, sketches: [Sketch], a: u32, b: u32, threshold: Percent) {
  if sketches[a].may_meet(sketches[b], threshold) { @pairs.push(Pair.of(a, b)) }
}

// Comparing every pair would take quadratic time. Sorting brings identical pictures together, and
// those that start alike close. Each is compared with the next `reach`, and with more for as long
// as they're identical to it.
simd fn Leads.compare_crowd(
  edit self,
  puzzles: Catalog,
  index: Index,
  slots: [u32],
  threshold: Percent,
  reach: Size,
) {
  @crowded_buckets += 1
  ids = slots.map(slot => index.ids[slot])
  pictures = puzzles.pictures(ids)
  var order = List.filled_by(slots.size, at => at)
  order.sort_with((a, b) => {
    if pictures[a] == pictures[b] { ids[a] < ids[b] } else { pictures[a].rows < pictures[b].rows }
  })

  for i, a in order {
    for distance, b in order[i + 1..] {
      if distance >= reach and pictures[a] != pictures[b] { break }
      @comparisons += 1
      @compare(index.sketches, slots[a], slots[b], threshold)
    }
  }
}
