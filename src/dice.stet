// Sixteen random generators side by side. Each gives just the numbers that `random.stream` does,
// which is xoshiro256** seeded by SplitMix64.
part proofs/dice

import ./lanes { Lane, Small, Smalls, Words, lane_count }

type Longs = [u64; lane_count]

pub type Dice { a: Longs, b: Longs, c: Longs, d: Longs }

// One lane's generator. The claims here say that a lane's rolls depend on nothing else.
pub spec data Die { a: u64, b: u64, c: u64, d: u64 }

pub spec fn Dice.die(self, k: Lane) -> Die { Die { a: @a[k], b: @b[k], c: @c[k], d: @d[k] } }

const golden_gamma: u64 = 0x9e37_79b9_7f4a_7c15

// Lane k gets stream `ids[k] + 1`, since stream 0 is for planting the copies.
pub inline fn Dice.of(seed: u64, ids: Words) -> Dice {
  claim every k in 0..lane_count { result.die(k) == Die.of(seed, ids[k]) }

  Dice {
    a: split_mix(seed, ids, 1),
    b: split_mix(seed, ids, 2),
    c: split_mix(seed, ids, 3),
    d: split_mix(seed, ids, 4),
  }
}

inline fn split_mix(seed: u64, ids: Words, step: u8) -> Longs {
  claim every k in 0..lane_count { result[k] == split_mixed(seed, ids[k], step) }

  var outputs: Longs = [0; lane_count]
  for k in 0..lane_count {
    var mixed = seed +% (4 * (u64(ids[k]) + 1) + step) *% golden_gamma
    mixed = (mixed ^ (mixed >> 30)) *% 0xbf58_476d_1ce4_e5b9
    mixed = (mixed ^ (mixed >> 27)) *% 0x94d0_49bb_1331_11eb
    outputs[k] = mixed ^ (mixed >> 31)
  }

  outputs
}

// Returns 64 random bits. A lane that isn't rolling will give the same ones again.
inline fn Dice.next(edit self, k: Lane, is_rolling: Bool) -> u64 {
  claim result == (old self).die(k).draw()
  claim every j in 0..lane_count { @die(j) == (old self).die(j).stepped(j == k and is_rolling) }

  (a, b, c, d) = (@a[k], @b[k], @c[k], @d[k])
  @a[k] = if is_rolling { a ^ d ^ b } else { a }
  @b[k] = if is_rolling { b ^ c ^ a } else { b }
  @c[k] = if is_rolling { c ^ a ^ (b <<% 17) } else { c }
  @d[k] = if is_rolling { (d ^ b).rotate_left(45) } else { d }
  (b *% 5).rotate_left(7) *% 9
}

inline fn Dice.draw(edit self, is_rolling: fn(Lane) -> Bool) -> Longs {
  claim every k in 0..lane_count {
    result[k] == (old self).die(k).draw() and @die(k) == (old self).die(k).stepped(is_rolling(k))
  }

  var draws: Longs = [0; lane_count]
  for k in 0..lane_count {
    invariant every j in k..lane_count { @die(j) == (old self).die(j) }

    draws[k] = @next(k, is_rolling(k))
  }

  draws
}

const max_sides = 32

type Sides = u32 where 1 <= it <= max_sides

// The least number that a roll can give. Any roll is then a Small.
type Low = i32 where -32 <= it <= 32

// Each of these rolls a number from low to high, including both.

pub inline fn Dice.between(edit self, low: Low, high: Small) -> Smalls {
  claim every k in 0..lane_count { (@die(k), result[k]) == (old self).die(k).roll(low, high) }

  @between_where(_ => true, low, high)
}

// What a lane gets when it isn't rolling is in range, but means nothing.
pub inline fn Dice.between_where(
  edit self,
  is_rolling: fn(Lane) -> Bool,
  low: Low,
  high: Small,
) -> Smalls {
  claim every k in 0..lane_count {
    (@die(k), result[k]) == (old self).die(k).roll_if(is_rolling(k), low, high)
  }

  sides: Sides = u32(high - low + 1)
  @roll(is_rolling, low, _ => sides)
}

pub inline fn Dice.up_to(edit self, low: Low, high: fn(Lane) -> i32) -> Smalls {
  claim every k in 0..lane_count { (@die(k), result[k]) == (old self).die(k).roll(low, high(k)) }

  var sides: [Sides; lane_count] = [1; lane_count]
  for k in 0..lane_count { sides[k] = u32(high(k) - low + 1) }
  @roll(_ => true, low, k => sides[k])
}

inline fn Dice.roll(
  edit self,
  is_rolling: fn(Lane) -> Bool,
  low: Low,
  sides: fn(Lane) -> Sides,
) -> Smalls {
  claim every k in 0..lane_count {
    (@die(k), result[k]) == (old self).die(k).roll_if(is_rolling(k), low, low + sides(k) - 1)
  }

  draws = @draw(is_rolling)

  // A face is the draw times the number of sides, over 2^64. The draw's top 24 bits settle that,
  // unless it comes very near a whole number.
  tops = lanes.words(k => u32(draws[k] >> 32))
  var scaled: [Scaled; lane_count] = [0; lane_count]
  for k in 0..lane_count { scaled[k] = (tops[k] >> 8) * sides(k) }
  if lanes.any_lane(k => (scaled[k] + max_sides) % (1 << 24) <= max_sides) {
    rolling = lanes.lanes_where(is_rolling)
    scaled = @roll_exactly(rolling, draws, lanes.words(k => sides(k)), max_redraws)
  } else {
    prove every k in 0..lane_count {
      not is_unfair(draws[k], sides(k)) and scaled[k] >> 24 == face(draws[k], sides(k))
    } by {
      top_bits_settle(draws[k], sides(k))
    }
  }

  prove every k in 0..lane_count {
    (@die(k), scaled[k] >> 24) == (old self).die(k)
      .stepped(is_rolling(k))
      .settle(is_rolling(k), draws[k], sides(k), max_redraws)
  }

  lanes.smalls(k => low + i32(scaled[k] >> 24))
}

// A face, with 24 bits of fraction.
type Scaled = u32 where it < max_sides << 24

// For each number of sides, 2^64 modulo that number.
const unfair_below: List<u64> =
  List.filled_by(max_sides + 1, sides => { u64((i128(1) << 64) % max(sides, 1)) })

// Under one draw in 2^59 is unfair, so this many in a row mean that the generator is stuck.
const max_redraws = 64

// Draws again wherever a draw is one of the few that would favor some faces over others. This is
// seldom needed, and the recursion keeps it from being inlined into every roll.
simd fn Dice.roll_exactly(
  edit self,
  rolling: u32,
  draws: Longs,
  sides: Words,
  redraws: Size,
) -> [Scaled; lane_count] {
  require every count in sides { 1 <= count <= max_sides }
  claim every k in 0..lane_count {
    (@die(k), result[k] >> 24)
      == (old self).die(k).settle(has_bit32(rolling, k), draws[k], sides[k], redraws)
  }

  limits = lanes.words(k => u32(unfair_below[sides[k]]))
  unfair = lanes.lanes_where(k => (rolling >> k) & 1 == 1 and draws[k] *% u64(sides[k]) < limits[k])

  if unfair != 0 {
    if redraws == 0 { panic("a generator is stuck") }
    var again = @draw(k => (unfair >> k) & 1 == 1)
    for k in 0..lane_count {
      again[k] = if (unfair >> k) & 1 == 1 { again[k] } else { draws[k] }
    }

    return @roll_exactly(unfair, again, sides, redraws - 1)
  }

  var scaled: [Scaled; lane_count] = [0; lane_count]
  for k in 0..lane_count { scaled[k] = u32(lanes.scale(draws[k], sides[k] << 24)) }

  scaled
}

// Tosses a coin in each lane, as `Rng.chance(0.5)` does, and sets the bits of those that win.
pub inline fn Dice.toss(edit self) -> u32 {
  claim every k in 0..lane_count { has_bit32(result, k) == (old self).die(k).wins_toss() }

  draws = @draw(_ => true)
  lanes.lanes_where(k => draws[k] >> 63 == 0)
}
