// Compares the sketches of the puzzles that share a bucket. It never looks at a picture, so all
// that it can say of a pair is that it may be close. Such a pair is a lead.
part proofs/leads

import masks
import cpu/simd512
import ./buckets { Buckets }
import ./lanes
import ./pairs { Pair }
import ./patches { Percent }
import ./picture { Picture }
import ./similarity { looks_alike }
import ./sketch { Sketch }
import ./sorter { Part }

// Sketches are read in no useful order, so they're fetched from memory this many places ahead.
const prefetch_distance = 16

// What some buckets leave open. Puzzles go by their slots in the index here.
pub type Leads {
  // The pairs that sketches didn't rule out, in the buckets that aren't crowded.
  pub readonly pairs: List<Pair> = [],
  // The crowded buckets, none of whose pairs has been compared.
  pub readonly crowds: List<List<u32>> = [],
  pub readonly comparisons: Int = 0,
}
  claim are_of_two(@pairs) and every crowd in @crowds { crowd.all_distinct(slot => slot) }

// Compares every pair in each of a part's buckets, unless it has more than `reach + 1` puzzles.
pub simd fn Leads.of(part: Part, sketches: [Sketch], threshold: Percent, reach: Size) -> Leads {
  proved require part.has_no_repeats()
  claim every number in 0..part.buckets.count() {
    has_bucket(result.pairs, sketches, part.bucket(number), threshold, reach)
  }

  simd512.enable()
  var found = Leads {}

  // Most buckets that have a pair are small. Taking each size by itself keeps the loops
  // predictable.
  if reach >= 2 {
    twos = buckets_where(part.buckets, size => size == 2)
    found.compare_small<2>(sketches, part, twos, threshold)
    threes = buckets_where(part.buckets, size => size == 3)
    found.compare_small<3>(sketches, part, threes, threshold)
  }

  least: u32 = if reach >= 2 { 4 } else { 2 }
  larger = buckets_where(part.buckets, size => size >= least)
  (slots, starts) = gather(part, larger)
  var fetched = 0
  for at in 0..larger.size {
    invariant every number in 0..part.buckets.count() {
      if part.buckets.size_of(number) < least or any done in 0..at { larger[done] == number } {
        has_bucket(found.pairs, sketches, part.bucket(number), threshold, reach)
      }
    }

    bucket = slots[starts[at]..starts[at + 1]]
    while fetched < min(starts[at] + prefetch_distance, slots.size) {
      sketches.prefetch(slots[fetched])
      fetched += 1
    }

    if bucket.size > reach + 1 {
      found.crowds.push(bucket.list())
    } else {
      found.compare_all(sketches, bucket, threshold, slots[fetched..])
      fetched = min(fetched + bucket.size, slots.size)
    }
  }

  found
}

// Leaves out the slots that aren't wanted, from the pairs and from the crowds.
pub fn Leads.retain(edit self, is_wanted: [Bool]) {
  claim every pair in @pairs { pair.second < is_wanted.size }
  claim every pair in old @pairs {
    if is_wanted.get(pair.first) == true and is_wanted.get(pair.second) == true { @pairs.has(pair) }
  }

  @pairs.retain(pair => is_wanted[pair.first] and is_wanted[pair.second])
  @crowds = @crowds.map(crowd => crowd.filter(slot => is_wanted[slot]))
}

// Lists some buckets' slots end to end, with where each starts and where the last ends.
inline fn gather(part: Part, numbers: [u32]) -> (List<u32>, List<Size>) {
  proved require every number in numbers { number < part.buckets.count() }
  claim result.1.size == numbers.size + 1
  claim every at, number in numbers {
    appears_from(result.0, result.1[at], result.1[at + 1], part.bucket(number))
  }

  var slots = List<u32>(), starts: List<Size> = [0]
  for at, number in numbers {
    invariant starts.size == at + 1 and starts[at] == slots.size

    for place in part.buckets.bucket(number) { slots.push(part.items[place]) }

    starts.push(slots.size)
  }

  (slots, starts)
}

// Compares all the pairs in a bucket, and meanwhile fetches as many of the sketches that are next.
inline fn Leads.compare_all(
  edit self,
  sketches: [Sketch],
  bucket: [u32],
  threshold: Percent,
  upcoming: [u32],
) {
  proved require bucket.all_distinct(slot => slot)
  claim every pair in old @pairs { @pairs.has(pair) }
  claim has_all_leads(@pairs, sketches, bucket, threshold)

  @comparisons += bucket.size * (bucket.size - 1) / 2
  for i, slot in bucket {
    if upcoming.get(i) is some(soon) { sketches.prefetch(soon) }
    for j in 0..i {
      invariant every done in 0..j { has_lead(@pairs, sketches, slot, bucket[done], threshold) }

      @compare(sketches, slot, bucket[j], threshold)
    }
  }
}

// Lists the buckets whose sizes pass the test.
inline fn buckets_where(buckets: Buckets, is_wanted: fn(u32) -> Bool) -> List<u32> {
  claim every number in result {
    number < buckets.count() and is_wanted(buckets.size_of(number))
  }

  claim every number in 0..buckets.count() {
    if is_wanted(buckets.size_of(number)) {
      any listed in result { listed == number }
    }
  }

  starts = buckets.starts
  var numbers = List<u32>(), at = 0
  while at + 64 < starts.size {
    var wanted = masks.bitmask_x64(k => is_wanted(starts[at + k + 1] - starts[at + k]))
    while wanted != 0 {
      invariant every k in 0..64 {
        if has_bit(wanted, k) { is_wanted(buckets.size_of(at + k)) }
      }

      invariant every number in 0..at + 64 {
        if is_wanted(buckets.size_of(number)) {
          has_bit(wanted, number - at) or any listed in numbers { listed == number }
        }
      }

      numbers.push(u32(at + lanes.take_lowest(edit wanted)))
    }

    at += 64
  }

  for number in at..starts.size - 1 {
    invariant every done in 0..number {
      if is_wanted(buckets.size_of(done)) {
        any listed in numbers { listed == done }
      }
    }

    if is_wanted(starts[number + 1] - starts[number]) { numbers.push(u32(number)) }
  }

  numbers
}

// Compares all the pairs in some buckets of one size.
inline fn Leads.compare_small<size>(
  edit self,
  sketches: [Sketch],
  part: Part,
  numbers: [u32],
  threshold: Percent,
) {
  proved require part.has_no_repeats()
  proved require every number in numbers {
    number < part.buckets.count() and part.buckets.size_of(number) == size
  }

  claim every pair in old @pairs { @pairs.has(pair) }
  claim every number in numbers {
    has_all_leads(@pairs, sketches, part.bucket(number), threshold)
  }

  var slots = List.filled(numbers.size, [u32(0); size])
  for at in 0..numbers.size + prefetch_distance {
    invariant every done in 0..min(at, numbers.size) { slots[done] == part.bucket(numbers[done]) }

    if at < numbers.size {
      start = Int(part.buckets.starts[numbers[at]])
      var bucket = [u32(0); size]
      for i in 0..size {
        invariant every done in 0..i { bucket[done] == part.bucket(numbers[at])[done] }

        bucket[i] = part.items[part.buckets.members[start + i]]
        sketches.prefetch(bucket[i])
      }

      slots[at] = bucket
    }

    if at >= prefetch_distance {
      @compare_all(sketches, slots[at - prefetch_distance], threshold, [])
    }
  }
}

inline fn Leads.compare(edit self, sketches: [Sketch], a: u32, b: u32, threshold: Percent) {
  proved require a != b
  claim every pair in old @pairs { @pairs.has(pair) }
  claim has_lead(@pairs, sketches, a, b, threshold) and has_lead(@pairs, sketches, b, a, threshold)

  if sketches[a].may_meet(sketches[b], threshold) { @pairs.push(Pair.of(a, b)) }
}
