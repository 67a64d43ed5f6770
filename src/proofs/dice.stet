// What one lane of the dice does, by itself.
part of dice

pub spec fn Die.of(seed: u64, id: u32) -> Die {
  Die {
    a: split_mixed(seed, id, 1),
    b: split_mixed(seed, id, 2),
    c: split_mixed(seed, id, 3),
    d: split_mixed(seed, id, 4),
  }
}

spec fn split_mixed(seed: u64, id: u32, step: u8) -> u64 {
  var mixed = seed +% (4 * (u64(id) + 1) + step) *% golden_gamma
  mixed = (mixed ^ (mixed >> 30)) *% 0xbf58_476d_1ce4_e5b9
  mixed = (mixed ^ (mixed >> 27)) *% 0x94d0_49bb_1331_11eb
  mixed ^ (mixed >> 31)
}

spec fn Die.draw(self) -> u64 { (@b *% 5).rotate_left(7) *% 9 }

spec fn Die.stepped(self, is_rolling: Bool) -> Die {
  if not is_rolling { return self }
  Die { a: @a ^ @d ^ @b, b: @b ^ @c ^ @a, c: @c ^ @a ^ (@b <<% 17), d: (@d ^ @b).rotate_left(45) }
}

// The die after a roll, and the number that it gave.
pub spec fn Die.roll(self, low: Int, high: Int) -> (Die, Int) { @roll_if(true, low, high) }

pub spec fn Die.roll_if(self, is_rolling: Bool, low: Int, high: Int) -> (Die, Int) {
  opaque

  claim is_rolling or result.0 == self
  claim result.1 >= low

  sides = u32((high - low + 1).clamp(1, max_sides))
  (die, rolled) = @stepped(is_rolling).settle(is_rolling, @draw(), sides, max_redraws)
  (die, low + rolled)
}

// Draws again for as long as the draw is unfair.
spec fn Die.settle(self, is_rolling: Bool, draw: u64, sides: u32, redraws: Int) -> (Die, Int) {
  decreases redraws
  claim result.1 >= 0

  if redraws <= 0 or not (is_rolling and is_unfair(draw, sides)) {
    return (self, face(draw, sides))
  }

  @stepped(true).settle(true, @draw(), sides, redraws - 1)
}

spec fn face(draw: u64, sides: u32) -> Int { Int(draw) * Int(sides) / (1 << 64) }

spec fn is_unfair(draw: u64, sides: u32) -> Bool {
  draw *% u64(sides) < (unfair_below.get(sides) else 0)
}

pub spec fn Die.wins_toss(self) -> Bool { @draw() >> 63 == 0 }

proof fn top_bits_settle(draw: u64, sides: Sides) {
  spec scaled = (draw >> 40) * sides

  require (scaled + max_sides) % (1 << 24) > max_sides

  claim not is_unfair(draw, sides) and scaled >> 24 == face(draw, sides)
}
