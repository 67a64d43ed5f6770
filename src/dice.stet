// Sixteen random generators side by side. Each gives just the numbers that `random.stream` does,
// which is xoshiro256** seeded by SplitMix64.
import ./lanes { Lane, Small, Smalls, Words, lane_count }

type Longs = [u64; lane_count]

pub type Dice { a: Longs, b: Longs, c: Longs, d: Longs }

const golden_gamma: u64 = 0x9e37_79b9_7f4a_7c15

// Lane k gets stream `ids[k] + 1`, since stream 0 is for planting the copies.
pub inline fn Dice.of(seed: u64, ids: Words) -> Dice {
  Dice {
    a: split_mix(seed, ids, 1),
    b: split_mix(seed, ids, 2),
    c: split_mix(seed, ids, 3),
    d: split_mix(seed, ids, 4),
  }
}

inline fn split_mix(seed: u64, ids: Words, step: u8) -> Longs {
  var outputs: Longs = [0; lane_count]
  for k in 0..lane_count {
    var mixed = seed +% (4 * (u64(ids[k]) + 1) + step) *% golden_gamma
    mixed = (mixed ^ (mixed >> 30)) *% 0xbf58_476d_1ce4_e5b9
    mixed = (mixed ^ (mixed >> 27)) *% 0x94d0_49bb_1331_11eb
    outputs[k] = mixed ^ (mixed >> 31)
  }

  outputs
}

// Returns 64 random bits. A lane that isn't rolling will give the same ones again.
inline fn Dice.next(edit self, k: Lane, is_rolling: Bool) -> u64 {
  (a, b, c, d) = (@a[k], @b[k], @c[k], @d[k])
  @a[k] = if is_rolling { a ^ d ^ b } else { a }
  @b[k] = if is_rolling { b ^ c ^ a } else { b }
  @c[k] = if is_rolling { c ^ a ^ (b <<% 17) } else { c }
  @d[k] = if is_rolling { (d ^ b).rotate_left(45) } else { d }
  (b *% 5).rotate_left(7) *% 9
}

const max_sides = 32

type Sides = u32 where 1 <= it <= max_sides

// The least number that a roll can give. Any roll is then a Small.
type Low = i32 where -32 <= it <= 32

// Each of these rolls a number from low to high, including both.

pub inline fn Dice.between(edit self, low: Low, high: Small) -> Smalls {
  @between_where(_ => true, low, high)
}

// What a lane gets when it isn't rolling is in range, but means nothing.
pub inline fn Dice.between_where(
  edit self,
  is_rolling: fn(Lane) -> Bool,
  low: Low,
  high: Small,
) -> Smalls {
  sides: Sides = u32(high - low + 1)
  @roll(is_rolling, low, _ => sides)
}

pub inline fn Dice.up_to(edit self, low: Low, high: fn(Lane) -> i32) -> Smalls {
  var sides: [Sides; lane_count] = [1; lane_count]
  for k in 0..lane_count { sides[k] = u32(high(k) - low + 1) }
  @roll(_ => true, low, k => sides[k])
}

inline fn Dice.roll(
  edit self,
  is_rolling: fn(Lane) -> Bool,
  low: Low,
  sides: fn(Lane) -> Sides,
) -> Smalls {
  var draws: Longs = [0; lane_count]
  for k in 0..lane_count { draws[k] = @next(k, is_rolling(k)) }

  // A face is the draw times the number of sides, over 2^64. The draw's top 24 bits settle that,
  // unless it comes very near a whole number.
  tops = lanes.words(k => u32(draws[k] >> 32))
  var scaled: [Scaled; lane_count] = [0; lane_count]
  for k in 0..lane_count { scaled[k] = (tops[k] >> 8) * sides(k) }
  if lanes.any_lane(k => (scaled[k] + max_sides) % (1 << 24) <= max_sides) {
    scaled = @roll_exactly(lanes.lanes_where(is_rolling), draws, lanes.words(k => sides(k)))
  }

  lanes.smalls(k => low + i32(scaled[k] >> 24))
}

// A face, with 24 bits of fraction.
type Scaled = u32 where it < max_sides << 24

// For each number of sides, 2^64 modulo that number.
const unfair_below: List<u64> =
  List.filled_by(max_sides + 1, sides => { u64((i128(1) << 64) % max(sides, 1)) })

// Draws again wherever a draw is one of the few that would favor some faces over others. This is
// seldom needed, and the recursion keeps it from being inlined into every roll.
simd fn Dice.roll_exactly(
  edit self,
  rolling: u32,
  take draws: Longs,
  sides: Words,
) -> [Scaled; lane_count] {
  limits = lanes.words(k => u32(unfair_below[sides[k]]))
  unfair = rolling & lanes.lanes_where(k => draws[k] *% u64(sides[k]) < limits[k])
  if unfair != 0 {
    for k in 0..lane_count {
      again = @next(k, (unfair >> k) & 1 == 1)
      draws[k] = if (unfair >> k) & 1 == 1 { again } else { draws[k] }
    }

    return @roll_exactly(unfair, draws, sides)
  }

  var scaled: [Scaled; lane_count] = [0; lane_count]
  for k in 0..lane_count { scaled[k] = u32(lanes.scale(draws[k], sides[k] << 24)) }
  scaled
}

// Tosses a coin in each lane, as `Rng.chance(0.5)` does, and sets the bits of those that win.
pub inline fn Dice.toss(edit self) -> u32 {
  var draws: Longs = [0; lane_count]
  for k in 0..lane_count { draws[k] = @next(k, true) }
  lanes.lanes_where(k => draws[k] >> 63 == 0)
}
