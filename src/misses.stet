// Measures how many close pairs the search missed.
import parallel
import ./catalog { Catalog }
import ./patches { Patches, Percent }
import ./picture { Picture }
import ./search { Pair }

// The patches of this many puzzles stay in the fastest cache while the sample passes over them.
const block_size = 32

// Of some set of pairs, how many meet the threshold, and how many of those weren't reported.
pub data Tally { close: Size, missed: Size } where missed <= close

// Compares each puzzle in a sample with every other puzzle, without using the index. A catalog is
// in random order, so its first puzzles are a fair sample. `reported` must hold only close pairs,
// once each.
pub fn in_sample(
  pictures: [Picture],
  sample_size: Size,
  threshold: Percent,
  reported: [Pair],
) -> Tally {
  require sample_size <= pictures.size

  sample = pictures[..sample_size].map(picture => Patches.of(picture))
  close = parallel
    .filled_by(pictures.size.ceil_div(block_size), block => {
      start = block * block_size
      count_close(sample, pictures[start..].first_items(block_size), start, threshold)
    })
    .sum()

  Tally { close, missed: close - reported.count(pair => pair.first < sample_size) }
}

// The block begins at puzzle number `start`. A pair is counted only from its earlier puzzle.
simd fn count_close(sample: [Patches], block: [Picture], start: Size, threshold: Percent) -> Int {
  sets = block.map(picture => Patches.of(picture))
  var close = 0
  for id, sampled in sample {
    for at in max(id + 1 - start, 0)..sets.size {
      close += Int(sampled.overlap(sets[at]).meets(threshold))
    }
  }

  close
}

// Checks every planted copy. This sees many more pairs than a sample does, but none of those that
// look alike by chance. `reported` must be in ascending order.
pub fn among_plants(puzzles: Catalog, threshold: Percent, reported: [Pair]) -> Tally {
  var tally = Tally { close: 0, missed: 0 }
  for plant in puzzles.plants {
    pair = Pair.of(plant.original, plant.altered)
    if not pair.overlap(puzzles.pictures).meets(threshold) { continue }
    tally.close += 1
    if reported.get(reported.partition_point(other => other < pair)) != pair { tally.missed += 1 }
  }

  tally
}

// Returns Wilson's 95% confidence interval for the miss rate, which stays honest when few or no
// pairs were missed. It treats the pairs as independent, and nearly all are.
pub fn Tally.likely_rates(self) -> (F64, F64) {
  z = 1.96
  close = F64(@close)
  missed = F64(@missed)
  variance = if @close == 0 { 0.0 } else { missed * (close - missed) / close }
  center = missed + z * z / 2.0
  margin = z * (variance + z * z / 4.0).sqrt()

  // Rounding can leave the low end a hair under zero.
  (max(center - margin, 0.0) / (close + z * z), (center + margin) / (close + z * z))
}
