import ./plain

// The sizes go past two blocks.
type SmallSize = Size where it <= 70
type SmallCount = SmallSize where it > 0

test "it counts just the close pairs that were left out of a report" (
  count: SmallCount,
  sample_size: SmallSize,
  threshold: Percent,
  seed: u64,
) {
  puzzles = catalog.generate(catalog.Recipe { count, copy_percent: 40, max_edits: 16, seed })
  close = plain.close_pairs(puzzles.pictures, threshold)
  reported = close.filter(pair => pair.second % 3 != 0)

  sampled = close.filter(pair => pair.first < sample_size or pair.second < sample_size)
  expect in_sample(puzzles.pictures, min(sample_size, count), threshold, reported)
    == Tally { close: sampled.size, missed: sampled.count(pair => pair.second % 3 == 0) }

  planted = close.filter(pair => {
    puzzles.plants.any(
      plant => [plant.original, plant.altered].sorted() == [pair.first, pair.second]
    )
  })

  expect among_plants(puzzles, threshold, reported)
    == Tally { close: planted.size, missed: planted.count(pair => pair.second % 3 == 0) }
}

test "each pair is counted once, wherever the sample and the blocks end" {
  size = each(0, 1, 31, 32, 33, 65)
  unsampled = 65 - size
  close = 65 * 64 / 2 - unsampled * (unsampled - 1) / 2
  expect in_sample(List.filled(65, plain.scene(1)), size, 100, []) == Tally { close, missed: close }
}

fn interval(missed: Size, close: Size) -> Text {
  (low, high) = Tally { close, missed }.likely_rates()
  "{low.to_fixed(4)} to {high.to_fixed(4)}"
}

// The first three are from Newcombe's 1998 comparison of seven intervals for a proportion.
test interval {
  81, 263 => "0.2553 to 0.3662"
  0, 20   => "0.0000 to 0.1611"
  1, 29   => "0.0061 to 0.1718"
  5, 5    => "0.5655 to 1.0000"
  0, 0    => "0.0000 to 1.0000"
}
