// Finds the close pairs among the puzzles that share a bucket, one band at a time. Sketches give
// the leads (leads.stet), and pictures decide which of those are matches (confirming.stet).
part proofs/search

import parallel
import ./catalog { Catalog }
import ./confirming { Confirmer, are_among, has_the_close, is_caught, is_close, sift_crowd }
import ./index { Band, Index, home_of, ids_are_all }
import ./leads { Leads, has_bucket, has_lead }
import ./matches { Match, are_ascending, are_close, has_all_twins, reports }
import ./pairing { Pairing }
import ./pairs { Pair }
import ./patches { Percent }
import ./picture { Picture }
import ./signature { band_count }
import ./similarity { looks_alike }
import ./sorter { Sorter, is_bucket }
import ./twins { are_firsts, is_first }

// A puzzle is compared with this many of those after it in its bucket. A bucket that's too large
// for that to cover every pair is crowded.
pub const default_reach = 64

pub data Findings { pairs: Pairing, effort: Effort }

// A pair that shares a bucket in several bands is compared in each, and counts each time.
pub data Effort { comparisons: Int = 0, crowded_buckets: Int = 0 }

fn Effort.add(edit self, more: Effort) {
  @comparisons += more.comparisons
  @crowded_buckets += more.crowded_buckets
}

pub fn find(edit puzzles: Catalog, take index: Index, threshold: Percent, reach: Size) -> Findings {
  spec pictures = (old puzzles).gallery()
  proved require index.covers(pictures)
  claim puzzles.count == old puzzles.count and puzzles.gallery() == pictures

  // Every pair is of two different puzzles, and really meets the threshold.
  claim are_close(result.pairs.matches(), pictures, threshold)

  // Identical puzzles are always caught.
  claim has_all_twins(result.pairs.matches(), pictures)

  // A close pair is only missed if it shares no bucket, or only crowded ones.
  claim has_close_neighbors(result.pairs.matches(), pictures, threshold, reach)

  // The pairing knows which puzzles are identical.
  claim are_firsts(result.pairs.firsts, pictures)

  firsts = twins.first_twins(puzzles, index)
  are_first = parallel.map(index.ids, id => firsts[id] == id)
  (matches, effort) = Search { index, are_first, threshold, reach }.run(edit puzzles)
  pairs = Pairing.of(puzzles, firsts, matches)
  proof twins_have_all(pairs, matches, pictures, threshold, reach)
  Findings { pairs, effort }
}

// What stays the same from band to band.
type Search {
  index: Index,
  // For each slot, whether its puzzle is the first with that picture.
  are_first: List<Bool>,
  threshold: Percent,
  reach: Size,
}

// The leads that are left to confirm, from some of a band's buckets, and what it took to find them.
data Shortlist { pairs: List<Pair> = [], effort: Effort = Effort {} }

// Finds the matches among the first twins. It takes the search so as to free its index.
fn Search.run(take self, edit puzzles: Catalog) -> (List<Match>, Effort) {
  spec pictures = (old puzzles).gallery()
  proved require @covers(pictures)
  claim puzzles.count == old puzzles.count and puzzles.gallery() == pictures
  claim are_close(result.0, pictures, old @threshold) and are_ascending(result.0)
  claim has_close_firsts(result.0, pictures, old @threshold, old @reach)

  var confirmer = Confirmer.new(puzzles.count, @threshold), effort = Effort {}
  var sorter = Sorter.new(@index.count(), @index.count())
  for band in 0..band_count {
    invariant puzzles.count == old puzzles.count and puzzles.gallery() == pictures

    // Every match so far is right, and each band that's been searched has given all of its own.
    invariant confirmer.threshold == @threshold and confirmer.is_right_about(pictures)
    invariant every done in 0..band { @has_band(confirmer.matches, pictures, done) }

    @index.load_band(band, edit sorter)
    shortlist = @shortlist_band(puzzles, sorter, confirmer)
    effort.add(shortlist.effort)
    spec earlier = confirmer.matches
    confirmer.confirm(edit puzzles, shortlist.pairs)
    proof band_is_done(
      self, pictures, band, sorter.homes, shortlist.pairs, earlier, confirmer.matches,
    )
  }

  proof bands_have_all(self, pictures, confirmer.matches)
  spec unsorted = confirmer.matches
  matches = confirmer.finish()
  proof sorting_out_keeps(unsorted, matches, pictures, @threshold, @reach)
  (matches, effort)
}

// Shares out the band that the sorter has among the cores, a part at a time.
fn Search.shortlist_band(
  self,
  puzzles: Catalog,
  sorter: Sorter,
  confirmer: Confirmer,
) -> Shortlist {
  spec pictures = puzzles.gallery()
  proved require @is_ready(pictures, sorter, confirmer)
  claim are_among(result.pairs, puzzles.count)
  claim @catches_all(pictures, sorter.homes, result.pairs, confirmer.matches)

  by_part = parallel.filled_by(sorter.part_count(), number => {
    @shortlist_part(puzzles, sorter, number, confirmer)
  })

  var all = Shortlist {}
  for number, own in by_part {
    invariant are_among(all.pairs, puzzles.count) and every done in 0..number {
      every pair in by_part[done].pairs { all.pairs.has(pair) }
    }

    all.pairs.extend(own.pairs)
    all.effort.add(own.effort)
  }

  prove every b in 0..@index.count() {
    every a in 0..b {
      if @is_due(pictures, sorter.homes, a, b) {
        is_caught(@ids_in(a, b), all.pairs, confirmer.matches)
      }
    }
  } by {
    number = sorter.part_of(sorter.homes[a])
    prove is_caught(@ids_in(a, b), by_part[number].pairs, confirmer.matches)
  }

  all
}

// Finds the leads in one part's buckets, turns their slots into puzzles' numbers, and sifts them.
fn Search.shortlist_part(
  self,
  puzzles: Catalog,
  sorter: Sorter,
  number: Size,
  confirmer: Confirmer,
) -> Shortlist {
  spec pictures = puzzles.gallery()
  proved require @is_ready(pictures, sorter, confirmer)
  claim are_among(result.pairs, puzzles.count)
  claim every b in 0..@index.count() {
    every a in 0..b {
      if @is_due_in_part(pictures, sorter, number, a, b) {
        is_caught(@ids_in(a, b), result.pairs, confirmer.matches)
      }
    }
  }

  part = sorter.part(number)
  var leads = Leads.of(part, @index.sketches, @threshold, @reach)
  spec by_slots = leads.pairs

  // A later twin's matches are just its first twin's, and `Pairing` gives it those. Confirming them
  // here would take time and memory by the square of the number of twins.
  leads.retain(@are_first)

  var pairs = leads.pairs.map(pair => Pair.of(@index.ids[pair.first], @index.ids[pair.second]))
  spec by_ids = pairs
  var effort = Effort { comparisons: leads.comparisons, crowded_buckets: leads.crowds.size }
  for crowd in leads.crowds {
    invariant are_among(pairs, puzzles.count) and every pair in by_ids { pairs.has(pair) }

    effort.comparisons += sift_crowd(puzzles, @index, crowd, @threshold, @reach, edit pairs)
  }

  prove every b in 0..@index.count() {
    every a in 0..b {
      if @is_due_in_part(pictures, sorter, number, a, b) {
        pairs.has(@ids_in(a, b)) and is_close(@ids_in(a, b), pictures, @threshold)
      }
    }
  } by {
    bucket = part.bucket(sorter.homes[a] - sorter.first_bucket(number))
    due_pair_is_led(self, pictures, sorter.homes, bucket, by_slots, a, b)
    due_pair_is_close(self, pictures, sorter.homes, a, b)
    prove leads.pairs.has(Pair { first: u32(a), second: u32(b) })
    prove by_ids.has(@ids_in(a, b))
  }

  Shortlist { pairs: confirmer.sift(puzzles, pairs), effort }
}
