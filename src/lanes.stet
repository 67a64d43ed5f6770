// Sixteen numbers that are worked on side by side, one for each of sixteen puzzles.
import cpu/simd512

pub const lane_count = 16

pub type Lane = Int where 0 <= it < lane_count

pub type Words = [u32; lane_count]

pub const no_words: Words = [0; lane_count]

// A scene's sizes and places. Their range shows that sums of them can't overflow.
pub type Small = i32 where -64 <= it < 64

pub type Smalls = [Small; lane_count]

pub inline fn words(value: fn(Lane) -> u32) -> Words {
  claim every k in 0..lane_count { result[k] == value(k) }

  simd512.enable()
  var lanes: Words = [0; lane_count]
  for k in 0..lane_count {
    invariant every done in 0..k { lanes[done] == value(done) }

    lanes[k] = value(k)
  }

  lanes
}

pub inline fn smalls(value: fn(Lane) -> i32) -> Smalls {
  claim every k in 0..lane_count { result[k] == value(k) }

  simd512.enable()
  var lanes: Smalls = [0; lane_count]
  for k in 0..lane_count { lanes[k] = value(k) }

  lanes
}

// Bit k of the result is set if the test holds in lane k.
pub inline fn lanes_where(holds: fn(Lane) -> Bool) -> u32 {
  claim result < 1 << lane_count
  claim every k in 0..lane_count { has_bit32(result, k) == holds(k) }

  var found: u32 = 0
  for k in 0..lane_count {
    invariant found < 1 << k and every done in 0..k { has_bit32(found, done) == holds(done) }

    found |= if holds(k) { u32(1) << k } else { 0 }
  }

  found
}

pub inline fn any_lane(holds: fn(Lane) -> Bool) -> Bool {
  claim if not result {
    every k in 0..lane_count { not holds(k) }
  }

  lanes_where(holds) != 0
}

// Clears a mask's lowest set bit, and returns its place.
pub inline fn take_lowest(edit mask: u64) -> Int {
  require mask != 0
  claim 0 <= result < 64 and has_bit(old mask, result)
  claim every k in 0..64 { has_bit(mask, k) == (has_bit(old mask, k) and k != result) }
  claim every k in 0..result { not has_bit(old mask, k) }

  lowest = mask.trailing_zeros()
  mask &= mask - 1
  lowest
}

// The first sixteen numbers, with zeros after them if there are fewer.
pub inline fn first_words(numbers: [u32]) -> Words {
  if numbers.size >= lane_count { return words(k => numbers[k]) }
  var lanes: Words = [0; lane_count]
  lanes[..numbers.size].copy_from(numbers)
  lanes
}

// This is `number.mul_high(count)`, in steps that vectors have.
pub inline fn scale(number: u64, count: u32) -> u64 {
  ((number >> 32) * count + (((number & 0xffff_ffff) * count) >> 32)) >> 32
}

// Swaps lanes with rows.
pub inline fn transposed(rows: [Words; lane_count]) -> [Words; lane_count] {
  claim every at in 0..lane_count {
    every k in 0..lane_count { result[at][k] == rows[k][at] }
  }

  interleaved(interleaved(interleaved(interleaved(rows))))
}

inline fn interleaved(rows: [Words; lane_count]) -> [Words; lane_count] {
  claim every at in 0..lane_count {
    every k in 0..lane_count {
      result[at][k] == rows[at / 2 + 8 * (k % 2)][k / 2 + 8 * (at % 2)]
    }
  }

  var mixed = [no_words; lane_count]
  for at in 0..lane_count / 2 {
    (a, b) = (rows[at], rows[at + lane_count / 2])
    mixed[2 * at] = words(k => if k % 2 == 0 { a[k / 2] } else { b[k / 2] })
    mixed[2 * at + 1] = words(k => if k % 2 == 0 { a[8 + k / 2] } else { b[8 + k / 2] })
  }

  mixed
}

test "transposing swaps lanes with rows" (rows: [Words; lane_count]) {
  for at, row in transposed(rows) { expect row == words(k => rows[k][at]) }
}

test "scaling gives the high half of the product" (number: u64, count: u32) {
  expect scale(number, count) == number.mul_high(count)
}
