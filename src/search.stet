// Finds the close pairs among the puzzles that share a bucket.
import parallel
import ./buckets { Buckets }
import ./index { Index }
import ./patches { Overlap, Patches, Percent }
import ./picture { Picture }

// A puzzle is compared with this many of those after it in its bucket. A bucket that's too large
// for that to cover every pair is crowded.
pub const default_reach = 64

// Pictures are read in no useful order, so they're fetched from memory this many places ahead.
const prefetch_distance = 24

pub data Pair { first: u32, second: u32 }

Pair is Ordered

pub fn Pair.of(a: u32, b: u32) -> Pair { Pair { first: min(a, b), second: max(a, b) } }

pub fn Pair.overlap(self, pictures: [Picture]) -> Overlap {
  Patches.of(pictures[@first]).overlap(Patches.of(pictures[@second]))
}

// A pair that shares a bucket in several bands is compared in each, but listed once.
pub data Findings { pairs: List<Pair> = [], comparisons: Int = 0, crowded_buckets: Int = 0 }

// The pairs are in ascending order.
pub fn find(pictures: [Picture], index: Index, threshold: Percent, reach: Size) -> Findings {
  var all = Findings {}
  for found in parallel.map(index.bands, band => search_band(pictures, band, threshold, reach)) {
    all.pairs.extend(found.pairs)
    all.comparisons += found.comparisons
    all.crowded_buckets += found.crowded_buckets
  }

  all.pairs.sort()
  all.pairs.dedup()
  all
}

simd fn search_band(
  pictures: [Picture],
  band: Buckets,
  threshold: Percent,
  reach: Size,
) -> Findings {
  var found = Findings {}, sets = List<Patches>(), fetched = 0
  for number in 0..band.count() {
    while fetched < min(band.starts[number + 1] + prefetch_distance, band.members.size) {
      pictures.prefetch(band.members[fetched])
      fetched += 1
    }

    ids = band.bucket(number)
    if ids.size > reach + 1 {
      // Comparing every pair would take quadratic time. Sorting brings identical pictures together,
      // and those that start alike close.
      found.crowded_buckets += 1
      in_order = ids.sorted_by(id => pictures[id].rows)
      found.compare_neighbors(pictures, in_order, threshold, reach, edit sets)
    } else if ids.size > 1 {
      found.compare_neighbors(pictures, ids, threshold, reach, edit sets)
    }
  }

  found
}

// Compares each puzzle with the next `reach`, and with more for as long as they're identical to it.
// `sets` is only scratch space.
inline fn Findings.compare_neighbors(
  edit self,
  pictures: [Picture],
  ids: [u32],
  threshold: Percent,
  reach: Size,
  edit sets: List<Patches>,
) {
  sets.clear()
  for id in ids { sets.push(Patches.of(pictures[id])) }

  for i in 0..ids.size {
    for j in i + 1..ids.size {
      if j - i > reach and pictures[ids[i]] != pictures[ids[j]] { break }
      @comparisons += 1
      if sets[i].overlap(sets[j]).meets(threshold) { @pairs.push(Pair.of(ids[i], ids[j])) }
    }
  }
}
