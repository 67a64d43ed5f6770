// Measures how many close pairs the search missed.
part proofs/misses

import parallel
import cpu/simd512
import ./catalog { Catalog }
import ./matches { Match, are_ascending, are_close, reports }
import ./painter { Painter }
import ./pairing { Family, Pairing }
import ./pairs { Pair }
import ./patches { Patches, Percent }
import ./picture { Picture }
import ./sampler { CloseCounts, close_after, count_for, total_for }
import ./selection { Selection, is_found_at, reports_are_counted }
import ./similarity { looks_alike }

// Of some set of pairs, how many meet the threshold, and how many of those weren't reported.
pub data Tally { close: Size, missed: Size } where missed <= close

// The pairs of one puzzle tend to be found or missed together, so they tell less than as many
// unrelated pairs would. `worth` is how many unrelated pairs the sample is at least as good as.
pub data Sample { size: Size, tally: Tally, worth: F64 }

// The tally is what comparing each sampled puzzle with every other gives, counting a pair once.
pub spec fn Sample.is_exhaustive(
  self,
  pictures: [Picture],
  chosen: Selection,
  threshold: Int,
  reported: [Match],
) -> Bool {
  @size == chosen.ids.size
    and chosen.is_among(pictures.size)
    and @tally.close
      == range_list(0, @size).sum(place => close_at(pictures, chosen, place, threshold))
    and @tally.missed
      == range_list(0, @size).sum(place => missed_at(pictures, chosen, place, threshold, reported))
}

// How many puzzles are close to the one at that place in the sample, and have a later place.
spec fn close_at(pictures: [Picture], chosen: Selection, place: Int, threshold: Int) -> Int {
  require 0 <= place < chosen.ids.size, chosen.is_among(pictures.size)

  close_after(pictures, chosen, place, pictures[chosen.ids[place]], threshold)
}

// How many of those weren't reported with it.
spec fn missed_at(
  pictures: [Picture],
  chosen: Selection,
  place: Int,
  threshold: Int,
  reported: [Match],
) -> Int {
  require 0 <= place < chosen.ids.size, chosen.is_among(pictures.size)

  id = Int(chosen.ids[place])
  range_list(0, pictures.size).count(other => {
    chosen.place(other) > place
      and looks_alike(pictures[id], pictures[other], threshold)
      and not reports(reported, min(id, other), max(id, other))
  })
}

// Sums up what a Sampler of the chosen puzzles found in the whole catalog. `reported` must hold
// only close pairs.
pub fn in_sample(chosen: Selection, found: [CloseCounts], reported: Pairing) -> Sample {
  claim result.size == chosen.ids.size
  claim result.tally.close == range_list(0, result.size).sum(place => total_for(found, u32(place)))
  claim result.tally.missed
    == result.tally.close
      - reported.matches().count(one => chosen.place_of_pair(one.pair) < result.size)

  size = chosen.ids.size
  var counts = List.filled(size, 0)
  for at, some_counts in found {
    invariant counts.size == size
      and every place in 0..size { counts[place] == total_for(found[..at], u32(place)) }

    for place, count in some_counts {
      invariant counts.size == size and every other in 0..size {
        counts[other]
          == total_for(found[..at], u32(other))
            + if _rest.has(u32(other)) { 0 } else { count_for(some_counts, u32(other)) }
      }

      counts[place] += count
    }
  }

  prove counts == range_list(0, size).map(place => total_for(found, u32(place)))
  close = counts.sum()
  missed = close - reported.count_with(chosen)
  worth = worth_beside(reported.families(chosen), counts, reported.puzzle_count())
  Sample { size, tally: Tally { close, missed }, worth }
}

// A sample can't speak for a large family unless it has enough of its puzzles.
const large_family = 20
const enough_sampled = 10

// What a sample is worth, given each of its puzzles' close pairs and the families that were found.
//
// A family that it can't speak for may have been missed far more than the rest, or far less. So its
// pairs count as sharing one fate, which leaves room for just so many unrelated pairs of that
// weight. The weight is doubled, to allow for those of its pairs that weren't found.
fn worth_beside(families: [Family], counts: [Int], puzzles: Size) -> F64 {
  if counts.is_empty() { return 0.0 }
  unseen = families.filter(one => one.puzzles >= large_family and one.sampled < enough_sampled)
  pairs = unseen.map(one => one.pairs).max() else return effective_size(counts)

  // The chance that a pair has a sampled puzzle.
  share = 1.0 - (1.0 - F64(counts.size) / F64(puzzles)).powi(2)
  min(effective_size(counts), F64(counts.sum()) / share / (2.0 * F64(pairs)))
}

// Kish's effective sample size, for groups of these sizes whose members all share one fate.
fn effective_size(groups: [Int]) -> F64 {
  total = F64(groups.sum())
  if total == 0.0 { return 0.0 }
  total * total / groups.sum(size => F64(size) * F64(size))
}

pub data Planted { copies: Int, tally: Tally }

// Checks every planted copy. This sees many more pairs than a sample does, but none of those that
// look alike by chance. `reported` must hold only close pairs. It gives none for a file.
pub fn among_plants(puzzles: Catalog, threshold: Percent, reported: Pairing) -> Planted? {
  painter = try puzzles.painter()
  plants = painter.plants
  (found, by_chunk) = parallel.both_complete(
    () => plants.list.count(plant => reported.has(Pair.of(plant.original, plant.altered))),
    () => parallel.filled_by(plants.list.size.ceil_div(plants_at_once), chunk => {
      close_plants(puzzles, painter, chunk, threshold)
    }),
  )

  close = by_chunk.sum()
  Planted { copies: plants.list.size, tally: Tally { close, missed: close - found } }
}

const plants_at_once = 1024

simd fn close_plants(puzzles: Catalog, painter: Painter, chunk: Size, threshold: Percent) -> Int {
  simd512.enable()
  ids = painter.plants.list.chunk_up_to(chunk, plants_at_once).map(plant => plant.original)
  var close = 0
  for at, original in puzzles.pictures(ids) {
    altered = painter.changes.altered(chunk * plants_at_once + at, original)
    close += Int(Patches.of(original).overlap(Patches.of(altered)).meets(threshold))
  }

  close
}

pub data Estimate { rate: F64, low: F64, high: F64 }

// Returns the miss rate with Wilson's 95% confidence interval, which stays honest when few or no
// pairs were missed. A sample with no close pairs says nothing.
pub fn Sample.miss_rate(self) -> Estimate? {
  if @tally.close == 0 { return none }

  z = 1.96
  rate = F64(@tally.missed) / F64(@tally.close)
  center = @worth * rate + z * z / 2.0
  margin = z * (@worth * rate * (1.0 - rate) + z * z / 4.0).sqrt()
  scale = @worth + z * z

  // Rounding can leave the low end a hair under zero, or the high end a hair over one.
  Estimate {
    rate,
    low: max(center - margin, 0.0) / scale,
    high: min((center + margin) / scale, 1.0),
  }
}
