// Finds the close pairs among the puzzles that share a bucket.
import parallel
import ./buckets { Buckets, are_distinct }
import ./index { Index, homes }
import ./patches { Overlap, Patches, Percent }
import ./picture { Picture }
import ./similarity { looks_alike, shared_count, total_count }

// A puzzle is compared with this many of those after it in its bucket. A bucket that's too large
// for that to cover every pair is crowded.
pub const default_reach = 64

// Pictures are read in no useful order, so they're fetched from memory this many places ahead.
const prefetch_distance = 24

pub data Pair { first: u32, second: u32 }

Pair is Ordered

pub fn Pair.of(a: u32, b: u32) -> Pair { Pair { first: min(a, b), second: max(a, b) } }

pub fn Pair.overlap(self, pictures: [Picture]) -> Overlap {
  claim result.shared == shared_count(pictures[@first], pictures[@second])
  claim result.total == total_count(pictures[@first], pictures[@second])

  Patches.of(pictures[@first]).overlap(Patches.of(pictures[@second]))
}

// A pair that shares a bucket in several bands is compared in each, but listed once.
pub data Findings { pairs: List<Pair> = [], comparisons: Int = 0, crowded_buckets: Int = 0 }

pub spec fn are_close(pairs: [Pair], pictures: [Picture], threshold: Int) -> Bool {
  every pair in pairs {
    pair.first < pair.second < pictures.size
      and looks_alike(pictures[pair.first], pictures[pair.second], threshold)
  }
}

// Twins are two puzzles with identical pictures.
pub spec fn has_all_twins(pairs: [Pair], pictures: [Picture]) -> Bool {
  every first: u32, second: u32 {
    if first < second < pictures.size and pictures[first] == pictures[second] {
      pairs.has(Pair { first, second })
    }
  }
}

pub fn find(pictures: [Picture], index: Index, threshold: Percent, reach: Size) -> Findings {
  proved require index.covers(pictures)

  // Every pair is of two different puzzles, and really meets the threshold.
  claim are_close(result.pairs, pictures, threshold)

  // Identical puzzles are always caught.
  claim has_all_twins(result.pairs, pictures)

  // The pairs are in ascending order, so none is there twice.
  claim every at in 1..result.pairs.size { result.pairs[at - 1] < result.pairs[at] }

  by_band = parallel.map(index.bands, band => search_band(pictures, band, threshold, reach))
  prove has_all_twins(by_band[0].pairs, pictures) by {
    one_band_is_enough(pictures, index, by_band[0].pairs)
  }

  var all = Findings {}
  for band, found in by_band {
    invariant if band > 0 { has_all_twins(all.pairs, pictures) }

    all.pairs.extend(found.pairs)
    all.comparisons += found.comparisons
    all.crowded_buckets += found.crowded_buckets
  }

  all.pairs.sort()
  all.pairs.dedup()
  all
}

simd fn search_band(
  pictures: [Picture],
  band: Buckets,
  threshold: Percent,
  reach: Size,
) -> Findings {
  proved require band.has_no_repeats()
  claim are_close(result.pairs, pictures, threshold)
  claim every number in 0..band.count() { has_twins(result.pairs, pictures, band.bucket(number)) }

  var found = Findings {}, sets = List<Patches>(), fetched = 0
  for number in 0..band.count() {
    invariant are_close(found.pairs, pictures, threshold)
    invariant every done in 0..number { has_twins(found.pairs, pictures, band.bucket(done)) }

    while fetched < min(band.starts[number + 1] + prefetch_distance, band.members.size) {
      pictures.prefetch(band.members[fetched])
      fetched += 1
    }

    ids = band.bucket(number)
    if ids.size > reach + 1 {
      // Comparing every pair would take quadratic time. Sorting brings identical pictures together,
      // and those that start alike close.
      found.crowded_buckets += 1
      in_order = ids.sorted_by(id => pictures[id].rows)
      found.compare_neighbors(pictures, in_order, threshold, reach, edit sets)
    } else if ids.size > 1 {
      found.compare_neighbors(pictures, ids, threshold, reach, edit sets)
    }
  }

  found
}

// Compares each puzzle with the next `reach`, and with more for as long as they're identical to it.
// `sets` is only scratch space.
inline fn Findings.compare_neighbors(
  edit self,
  pictures: [Picture],
  ids: [u32],
  threshold: Percent,
  reach: Size,
  edit sets: List<Patches>,
) {
  proved require are_distinct(ids), are_close(@pairs, pictures, threshold)
  proved require ids.size <= reach + 1 or has_twins_together(pictures, ids)
  claim are_close(@pairs, pictures, threshold)
  claim has_twins(@pairs, pictures, ids)
  claim every pair in old @pairs { @pairs.has(pair) }

  sets.clear()
  for at, id in ids {
    invariant sets.size == at
      and every k in 0..at { ids[k] < pictures.size and sets[k].are_of(pictures[ids[k]]) }

    sets.push(Patches.of(pictures[id]))
  }

  for i in 0..ids.size {
    invariant every a in 0..i {
      every b in a + 1..ids.size { is_caught(@pairs, pictures, ids[a], ids[b]) }
    }

    for j in i + 1..ids.size {
      invariant are_close(@pairs, pictures, threshold)
        and every pair in old @pairs { @pairs.has(pair) }
      invariant every a in 0..i {
        every b in a + 1..ids.size { is_caught(@pairs, pictures, ids[a], ids[b]) }
      }

      invariant every b in i + 1..j { is_caught(@pairs, pictures, ids[i], ids[b]) }

      proof similarity.is_symmetric(pictures[ids[i]], pictures[ids[j]])
      proof similarity.is_reflexive(pictures[ids[i]], threshold)
      if j - i > reach and pictures[ids[i]] != pictures[ids[j]] { break }
      @comparisons += 1
      if sets[i].overlap(sets[j]).meets(threshold) { @pairs.push(Pair.of(ids[i], ids[j])) }
    }
  }
}

// The pairs include any two of these puzzles that are identical.
spec fn has_twins(pairs: [Pair], pictures: [Picture], ids: [u32]) -> Bool {
  every first in ids {
    every second in ids {
      if first < second < pictures.size and pictures[first] == pictures[second] {
        pairs.has(Pair { first, second })
      }
    }
  }
}

spec fn is_caught(pairs: [Pair], pictures: [Picture], a: u32, b: u32) -> Bool {
  if are_twins(pictures, a, b) { pairs.has(Pair.of(a, b)) }
}

spec fn are_twins(pictures: [Picture], a: u32, b: u32) -> Bool {
  a < pictures.size and b < pictures.size and pictures[a] == pictures[b]
}

// Nothing else comes between two identical pictures.
spec fn has_twins_together(pictures: [Picture], ids: [u32]) -> Bool {
  every i in 0..ids.size {
    every k in i + 1..ids.size {
      if are_twins(pictures, ids[i], ids[k]) {
        every j in i..k { are_twins(pictures, ids[i], ids[j]) }
      }
    }
  }
}

// Identical puzzles share a bucket in every band, and so in the first.
proof fn one_band_is_enough(pictures: [Picture], index: Index, pairs: [Pair]) {
  require index.covers(pictures)
  require every number in 0..index.bands[0].count() {
    has_twins(pairs, pictures, index.bands[0].bucket(number))
  }

  claim has_all_twins(pairs, pictures)

  band = index.bands[0]
  home_of = homes(index.signatures, 0)
  prove every a: u32, b: u32 {
    if are_twins(pictures, a, b) {
      home_of[a] == home_of[b]
        and home_of[a] < band.count()
        and band.bucket(home_of[a]).has(a)
        and band.bucket(home_of[a]).has(b)
    }
  }
}
