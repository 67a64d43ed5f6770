import random

test "each lane gives its own stream's numbers, and waits while it isn't rolling" (
  seed: u64,
  ids: Words,
  rolls: List<(u16, Sides)>,
) {
  var dice = Dice.of(seed, ids), streams = ids.map(id => random.stream(seed, Int(id) + 1))
  for (rolling, sides) in rolls {
    some_rolls = dice.between_where(k => (rolling >> k) & 1 == 1, -3, i32(sides) - 4)
    all_rolls = dice.up_to(2, k => i32(k) + 2)
    for k in 0..lane_count {
      if (rolling >> k) & 1 == 1 {
        expect some_rolls[k] == streams[k].between(-3, Int(sides) - 4)
      }

      expect all_rolls[k] == streams[k].between(2, k + 2)
    }
  }

  winners = dice.toss()
  for k in 0..lane_count { expect ((winners >> k) & 1 == 1) == streams[k].chance(0.5) }
}

// SplitMix64 turns 0 into 0, so this seed starts stream 1 with a draw of 0. That's unfair unless
// the number of sides is a power of two.
test "an unfair draw is drawn again" {
  seed = 0 -% 6 *% golden_gamma
  sides = each(i32(1), 3, 4, 9)
  var dice = Dice.of(seed, lanes.words(k => u32(k))), stream = random.stream(seed, 1)
  expect dice.b[0] == 0
  for _ in 0..5 { expect dice.between(1, sides)[0] == stream.between(1, sides) }
}
