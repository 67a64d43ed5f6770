// Finds the close pairs among the puzzles that share a bucket. Two puzzles' sketches are compared
// first, and their pictures only if the sketches leave it open.
import masks
import parallel
import cpu/simd512
import ./band { Band, Part }
import ./index { Index }
import ./patches { Overlap, Patches, Percent }
import ./picture { Picture }
import ./signature { band_count }
import ./similarity { looks_alike, shared_count, total_count }
import ./sketch { Sketch }

// A puzzle is compared with this many of those after it in its bucket. A bucket that's too large
// for that to cover every pair is crowded.
pub const default_reach = 64

// Sketches are read in no useful order, so they're fetched from memory this many buckets ahead.
const prefetch_distance = 8

pub data Pair { first: u32, second: u32 }

Pair is Ordered

pub fn Pair.of(a: u32, b: u32) -> Pair { Pair { first: min(a, b), second: max(a, b) } }

pub fn Pair.overlap(self, pictures: [Picture]) -> Overlap {
  claim result.shared == shared_count(pictures[@first], pictures[@second])
  claim result.total == total_count(pictures[@first], pictures[@second])

  Patches.of(pictures[@first]).overlap(Patches.of(pictures[@second]))
}

// A pair that shares a bucket in several bands is compared in each, but listed once.
pub data Findings { pairs: List<Pair> = [], comparisons: Int = 0, crowded_buckets: Int = 0 }

pub spec fn are_close(pairs: [Pair], pictures: [Picture], threshold: Int) -> Bool {
  every pair in pairs {
    pair.first < pair.second < pictures.size
      and looks_alike(pictures[pair.first], pictures[pair.second], threshold)
  }
}

// Twins are two puzzles with identical pictures.
pub spec fn has_all_twins(pairs: [Pair], pictures: [Picture]) -> Bool {
  every second in 0..pictures.size {
    every first in 0..second {
      if pictures[first] == pictures[second] {
        pairs.has(Pair { first: u32(first), second: u32(second) })
      }
    }
  }
}

pub fn find(pictures: [Picture], index: Index, threshold: Percent, reach: Size) -> Findings {
  proved require index == Index.of(pictures)

  // Every pair is of two different puzzles, and really meets the threshold.
  tested claim are_close(result.pairs, pictures, threshold)

  // Identical puzzles are always caught.
  tested claim has_all_twins(result.pairs, pictures)

  // The pairs are in ascending order, so none is there twice.
  tested claim every at in 1..result.pairs.size { result.pairs[at - 1] < result.pairs[at] }

  var all = Findings {}, tried = Set<Pair>(), band = Band.new(index.count())
  for number in 0..band_count {
    band.load(index, number)
    by_part = parallel.filled_by(band.part_count, part => {
      var found = search_part(pictures, index.sketches, band.part(part), threshold, reach)
      found.pairs.retain(pair => not tried.has(pair))
      found
    })

    var untried = List<Pair>()
    for found in by_part {
      untried.extend(found.pairs)
      all.comparisons += found.comparisons
      all.crowded_buckets += found.crowded_buckets
    }

    tried.extend(untried)
    all.pairs.extend(parallel.filter(untried, pair => pair.overlap(pictures).meets(threshold)))
  }

  all.pairs.sort()
  all
}

// Finds the pairs that may be close.
simd fn search_part(
  pictures: [Picture],
  sketches: [Sketch],
  part: Part,
  threshold: Percent,
  reach: Size,
) -> Findings {
  simd512.enable()
  var found = Findings {}

  // Most buckets that have a pair are small. Taking each size by itself keeps the loops
  // predictable.
  starts = part.buckets.starts
  if reach >= 2 {
    found.compare_small(sketches, part, buckets_where(starts, size => size == 2), 2, threshold)
    found.compare_small(sketches, part, buckets_where(starts, size => size == 3), 3, threshold)
  }

  least: u32 = if reach >= 2 { 4 } else { 2 }
  larger = buckets_where(starts, size => size >= least)
  var ids = List<u32>(), fetched = 0
  for at, number in larger {
    while fetched < min(at + prefetch_distance / 2, larger.size) {
      for place in part.buckets.bucket(larger[fetched]) { sketches.prefetch(part.puzzles[place]) }
      fetched += 1
    }

    ids.clear()
    for place in part.buckets.bucket(number) { ids.push(part.puzzles[place]) }
    if ids.size > reach + 1 {
      found.compare_crowd(pictures, sketches, edit ids, threshold, reach)
    } else {
      found.comparisons += ids.size * (ids.size - 1) / 2
      for i in 1..ids.size {
        for j in 0..i { found.compare(sketches, ids[i], ids[j], threshold) }
      }
    }
  }

  found
}

// Lists the buckets whose sizes pass the test.
inline fn buckets_where(starts: [u32], is_wanted: fn(u32) -> Bool) -> List<u32> {
  var numbers = List<u32>(), at = 0
  while at + 64 < starts.size {
    var wanted = masks.bitmask_x64(k => is_wanted(starts[at + k + 1] - starts[at + k]))
    while wanted != 0 {
      numbers.push(u32(at + wanted.trailing_zeros()))
      wanted &= wanted - 1
    }

    at += 64
  }

  for number in at..starts.size - 1 {
    if is_wanted(starts[number + 1] - starts[number]) { numbers.push(u32(number)) }
  }

  numbers
}

// Compares all the pairs in some buckets of one size.
inline fn Findings.compare_small(
  edit self,
  sketches: [Sketch],
  part: Part,
  numbers: [u32],
  size: Size,
  threshold: Percent,
) {
  var ids = List.filled((numbers.size + prefetch_distance) * size, u32(0))
  for at, number in numbers {
    start = Int(part.buckets.starts[number])
    for i in 0..size {
      ids[at * size + i] = part.puzzles[part.buckets.members[start + i]]
    }
  }

  @comparisons += numbers.size * size * (size - 1) / 2
  for at in 0..numbers.size {
    for i in 0..size { sketches.prefetch(ids[(at + prefetch_distance) * size + i]) }
    for i in 1..size {
      for j in 0..i {
        @compare(sketches, ids[at * size + i], ids[at * size + j], threshold)
      }
    }
  }
}

inline fn Findings.compare(edit self, sketches: [Sketch], a: u32, b: u32, threshold: Percent) {
  if sketches[a].may_meet(sketches[b], threshold) { @pairs.push(Pair.of(a, b)) }
}

// Comparing every pair would take quadratic time. Sorting brings identical pictures together, and
// those that start alike close. Each is compared with the next `reach`, and with more for as long
// as they're identical to it.
simd fn Findings.compare_crowd(
  edit self,
  pictures: [Picture],
  sketches: [Sketch],
  edit ids: [u32],
  threshold: Percent,
  reach: Size,
) {
  @crowded_buckets += 1
  ids.sort_by(id => (pictures[id].rows, id))
  for i in 0..ids.size {
    for j in i + 1..ids.size {
      if j - i > reach and pictures[ids[i]] != pictures[ids[j]] { break }
      @comparisons += 1
      @compare(sketches, ids[i], ids[j], threshold)
    }
  }
}
