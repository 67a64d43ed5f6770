import ./fixtures
import ./index { Index }
import ./plain
import ./generator

fn sampled_from(
  pictures: [Picture],
  chosen: Selection,
  threshold: Percent,
  reported: [Pair],
) -> Sample {
  sample = sampler.Sampler.of(chosen, chosen.ids.map(id => pictures[id]), threshold)
  order = List.filled_by(pictures.size, id => u32(id))
  (_, counts) = Index.of(fixtures.catalog_of(pictures), order, sample)
  in_sample(chosen, counts, fixtures.pairing(pictures, reported))
}

fn is_missed(pair: Pair, firsts: [u32]) -> Bool {
  (a, b) = (firsts[pair.first], firsts[pair.second])
  a != b and max(a, b) % 3 == 0
}

// The sizes go past one sheet, and one group.
type SmallSize = Size where it <= 70
type SmallCount = SmallSize where it > 0

test "the misses are just the close pairs that were left out of a report" (
  count: SmallCount,
  sample_size: SmallSize,
  threshold: Percent,
  seed: u64,
) {
  (puzzles, _) =
    generator.generate(generator.Recipe { count, copy_percent: 40, max_edits: 16, seed })
  close = plain.close_pairs(puzzles.all_pictures(), threshold)

  // Twins are always found, and share the fate of their first twin's other pairs.
  firsts = plain.first_twins(puzzles.all_pictures())
  reported = close.filter(pair => not is_missed(pair, firsts))

  size = min(sample_size, count)
  for chosen in [Selection.first(size), Selection.at_random(size, count, seed)] {
    sampled = close.filter(pair => chosen.ids.has(pair.first) or chosen.ids.has(pair.second))
    expect sampled_from(puzzles.all_pictures(), chosen, threshold, reported).tally
      == Tally { close: sampled.size, missed: sampled.count(pair => is_missed(pair, firsts)) }
  }

  planted = close.filter(pair => {
    fixtures.plants_of(puzzles)
      .any(plant => [plant.original, plant.altered].sorted() == [pair.first, pair.second])
  })

  expect among_plants(puzzles, threshold, fixtures.pairing(puzzles.all_pictures(), reported))?.tally
    == Tally { close: planted.size, missed: planted.count(pair => is_missed(pair, firsts)) }
}

test "each pair is counted once, wherever the sample and the sheets end" {
  size = each(0, 1, 63, 64, 65, 129)
  chosen = each(Selection.first(size), Selection.at_random(size, 129, 1))
  unsampled = 129 - size
  close = 129 * 128 / 2 - unsampled * (unsampled - 1) / 2
  expect sampled_from(List.filled(129, fixtures.scene(1)), chosen, 100, []).tally
    == Tally { close, missed: 0 }
  near_copies = List.filled_by(129, cell => fixtures.flipped(fixtures.scene(1), [cell]))
  expect sampled_from(near_copies, chosen, 75, []).tally == Tally { close, missed: close }
}

fn worth(seeds: [u64], size: Size) -> F64 {
  sampled_from(seeds.map(seed => fixtures.scene(seed)), Selection.first(size), 100, []).worth
}

test "unrelated pairs count in full, and the pairs of one puzzle count as one" {
  expect worth([1, 2, 3, 1, 2, 3], 3) == 3.0
  expect worth([1, 1, 1, 1], 1) == 1.0
  expect worth([1, 2, 1, 1, 1, 2], 2) == 1.6
  expect worth([1, 2], 2) == 0.0
}

// The sample is of 100 puzzles in 1,000, and has 19 unrelated pairs, which suggests 100 in all.
fn worth_with(families: [(Int, Int, Int)]) -> Text {
  found = families.map(((puzzles, pairs, sampled)) => Family { puzzles, pairs, sampled })
  worth_beside(found, List.filled_by(100, place => Int(place < 19)), 1000).to_fixed(2)
}

test worth_with {
  []                                       => "19.00"
  [(19, 50, 0)]                            => "19.00"
  [(20, 50, 10)]                           => "19.00"
  [(20, 50, 9)]                            => "1.00"
  [(90, 100, 0), (30, 200, 1), (9, 36, 0)] => "0.25"
  [(20, 25, 0), (500, 9000, 50)]           => "2.00"
}

fn interval(missed: Size, close: Size, worth: F64) -> Text {
  sample = Sample { size: close, tally: Tally { close, missed }, worth }
  estimate = sample.miss_rate() else return "unknown"
  "{estimate.low.to_fixed(4)} to {estimate.high.to_fixed(4)}"
}

// The first three are from Newcombe's 1998 comparison of seven intervals for a proportion.
test interval {
  81, 263, 263.0 => "0.2553 to 0.3662"
  0, 20, 20.0    => "0.0000 to 0.1611"
  1, 29, 29.0    => "0.0061 to 0.1718"
  10, 290, 29.0  => "0.0061 to 0.1718"
  5, 5, 5.0      => "0.5655 to 1.0000"
  1, 100, 0.25   => "0.0000 to 0.9401"
  0, 0, 0.0      => "unknown"
}
