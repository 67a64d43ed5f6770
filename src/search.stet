// Finds the close pairs among the puzzles that share a bucket. Two puzzles' sketches are compared
// first, and their pictures only if the sketches leave it open.
part proofs/search

import parallel
import ./catalog { Catalog }
import ./confirming { Confirmer, are_among, has_the_close, is_caught, is_close, sift_crowd }
import ./index { Band, Index, has_each_id_once, home_of, ids_are_all }
import ./leads { Leads, has_bucket, has_lead }
import ./matches { Match, are_ascending, are_close, has_all_twins, reports }
import ./pairing { Pairing }
import ./pairs { Pair }
import ./patches { Percent }
import ./picture { Picture }
import ./signature { band_count }
import ./similarity { looks_alike }
import ./sorter { Sorter, is_bucket }
import ./twins { are_firsts, is_first }

// A puzzle is compared with this many of those after it in its bucket. A bucket that's too large
// for that to cover every pair is crowded.
pub const default_reach = 64

pub data Findings { pairs: Pairing, effort: Effort }

// A pair that shares a bucket in several bands is compared in each, and counts each time.
pub data Effort { comparisons: Int = 0, crowded_buckets: Int = 0 }

fn Effort.add(edit self, more: Effort) {
  @comparisons += more.comparisons
  @crowded_buckets += more.crowded_buckets
}

// The leads that are still to be confirmed, from some of a band's buckets.
data Shortlist { pairs: List<Pair> = [], effort: Effort = Effort {} }

pub spec fn has_close_neighbors(
  matches: [Match],
  pictures: [Picture],
  threshold: Int,
  reach: Int,
) -> Bool {
  every band in 0..band_count {
    every second in 0..pictures.size {
      every first in 0..second {
        if are_close_neighbors(pictures, band, first, second, threshold, reach) {
          reports(matches, first, second)
        }
      }
    }
  }
}

// Two puzzles that meet the threshold, and share a bucket that isn't crowded.
spec fn are_close_neighbors(
  pictures: [Picture],
  band: Int,
  first: Int,
  second: Int,
  threshold: Int,
  reach: Int,
) -> Bool {
  require 0 <= first < second < pictures.size

  home = home_of(pictures[first], band, pictures.size)
  home_of(pictures[second], band, pictures.size) == home
    and pictures.count(picture => home_of(picture, band, pictures.size) == home) <= reach + 1
    and looks_alike(pictures[first], pictures[second], threshold)
}

pub fn find(edit puzzles: Catalog, take index: Index, threshold: Percent, reach: Size) -> Findings {
  spec pictures = (old puzzles).gallery()
  proved require index.covers(pictures)
  claim puzzles.count == old puzzles.count and puzzles.gallery() == pictures

  // Every pair is of two different puzzles, and really meets the threshold.
  claim are_close(result.pairs.matches(), pictures, threshold)

  // Identical puzzles are always caught.
  claim has_all_twins(result.pairs.matches(), pictures)

  // A close pair is only missed if it shares no bucket, or only crowded ones.
  claim has_close_neighbors(result.pairs.matches(), pictures, threshold, reach)

  // The pairing knows which puzzles are identical.
  claim are_firsts(result.pairs.firsts, pictures)

  firsts = twins.first_copies(puzzles, index)
  are_first = parallel.map(index.ids, id => firsts[id] == id)
  (matches, effort) = search_bands(edit puzzles, take index, are_first, threshold, reach)
  pairs = Pairing.of(puzzles, firsts, matches)
  proof copies_have_all(pairs, matches, pictures, threshold, reach)
  Findings { pairs, effort }
}

// Finds the matches among the slots that have a picture's first copy. It takes the index so as to
// free it.
fn search_bands(
  edit puzzles: Catalog,
  take index: Index,
  are_first: [Bool],
  threshold: Percent,
  reach: Size,
) -> (List<Match>, Effort) {
  spec pictures = (old puzzles).gallery()
  proved require index.covers(pictures), marks_the_firsts(are_first, index.ids, pictures)
  claim puzzles.count == old puzzles.count and puzzles.gallery() == pictures
  claim are_close(result.0, pictures, threshold) and are_ascending(result.0)
  claim has_close_firsts(result.0, pictures, threshold, reach)

  var confirmer = Confirmer.new(puzzles.count, threshold), effort = Effort {}
  var sorter = Sorter.new(index.count(), index.count())
  for band in 0..band_count {
    invariant puzzles.count == old puzzles.count and puzzles.gallery() == pictures

    // Every match so far is right, and each band that's been searched has given all of its own.
    invariant confirmer.threshold == threshold and confirmer.is_right_about(pictures)
    invariant every done in 0..band {
      has_band(confirmer.matches, index, pictures, done, threshold, reach)
    }

    index.load_band(band, edit sorter)
    open = search_band(puzzles, index, are_first, band, sorter, confirmer, threshold, reach)
    effort.add(open.effort)
    spec earlier = confirmer.matches
    confirmer.confirm(edit puzzles, open.pairs)
    proof band_is_settled(
      open.pairs, earlier, confirmer.matches, index, pictures, band, threshold, reach,
    )
  }

  proof bands_have_all(confirmer.matches, index, pictures, threshold, reach)
  spec unsorted = confirmer.matches
  matches = confirmer.finish()
  proof sorting_out_keeps(unsorted, matches, pictures, threshold, reach)
  (matches, effort)
}

// Searches the band that the sorter has, and leaves out the pairs that an earlier one settled.
fn search_band(
  puzzles: Catalog,
  index: Index,
  are_first: [Bool],
  band: Band,
  sorter: Sorter,
  confirmer: Confirmer,
  threshold: Percent,
  reach: Size,
) -> Shortlist {
  spec pictures = puzzles.gallery()
  proved require index.covers(pictures),
    marks_the_firsts(are_first, index.ids, pictures),
    sorter.is_loaded(),
    sorter.is_for(index.count(), index.count())
  proved require confirmer.threshold == threshold, confirmer.is_right_about(pictures)
  proved require every slot, home in sorter.homes { home == index.home(band, slot) }
  claim are_among(result.pairs, puzzles.count)
  claim every b in 0..index.count() {
    every a in 0..b {
      if is_due(index, pictures, band, a, b, threshold, reach) {
        is_caught(ids_in(index, a, b), result.pairs, confirmer.matches)
      }
    }
  }

  by_part = parallel.filled_by(sorter.part_count(), number => {
    open_in_part(puzzles, index, are_first, band, sorter, number, confirmer, threshold, reach)
  })

  var all = Shortlist {}
  for number, own in by_part {
    invariant are_among(all.pairs, puzzles.count) and every done in 0..number {
      every pair in by_part[done].pairs { all.pairs.has(pair) }
    }

    all.pairs.extend(own.pairs)
    all.effort.add(own.effort)
  }

  prove every b in 0..index.count() {
    every a in 0..b {
      if is_due(index, pictures, band, a, b, threshold, reach) {
        is_caught(ids_in(index, a, b), all.pairs, confirmer.matches)
      }
    }
  } by {
    number = sorter.part_of(sorter.homes[a])
    prove is_caught(ids_in(index, a, b), by_part[number].pairs, confirmer.matches)
  }

  all
}

fn open_in_part(
  puzzles: Catalog,
  index: Index,
  are_first: [Bool],
  _band: Band,
  sorter: Sorter,
  number: Size,
  confirmer: Confirmer,
  threshold: Percent,
  reach: Size,
) -> Shortlist {
  spec pictures = puzzles.gallery()
  proved require index.covers(pictures),
    marks_the_firsts(are_first, index.ids, pictures),
    sorter.is_loaded(),
    sorter.is_for(index.count(), index.count())
  proved require confirmer.threshold == threshold, confirmer.is_right_about(pictures)
  proved require every slot, home in sorter.homes { home == index.home(_band, slot) }
  claim are_among(result.pairs, puzzles.count)
  claim every b in 0..index.count() {
    every a in 0..b {
      if is_due(index, pictures, _band, a, b, threshold, reach)
          and sorter.first_bucket(number) <= sorter.homes[a] < sorter.first_bucket(number + 1) {
        is_caught(ids_in(index, a, b), result.pairs, confirmer.matches)
      }
    }
  }

  part = sorter.part(number)
  var leads = Leads.of(part, index.sketches, threshold, reach)
  spec by_slots = leads.pairs

  // A later copy's matches are just its first copy's, and `Pairing` gives it those. Confirming them
  // here would take time and memory by the square of the number of copies.
  leads.retain(are_first)

  var pairs = leads.pairs.map(pair => Pair.of(index.ids[pair.first], index.ids[pair.second]))
  spec by_ids = pairs
  var effort = Effort { comparisons: leads.comparisons, crowded_buckets: leads.crowds.size }
  for crowd in leads.crowds {
    invariant are_among(pairs, puzzles.count) and every pair in by_ids { pairs.has(pair) }

    effort.comparisons += sift_crowd(puzzles, index, crowd, threshold, reach, edit pairs)
  }

  prove every b in 0..index.count() {
    every a in 0..b {
      if is_due(index, pictures, _band, a, b, threshold, reach)
          and sorter.first_bucket(number) <= sorter.homes[a] < sorter.first_bucket(number + 1) {
        pairs.has(ids_in(index, a, b)) and is_close(ids_in(index, a, b), pictures, threshold)
      }
    }
  } by {
    bucket = part.bucket(sorter.homes[a] - sorter.first_bucket(number))
    due_pair_is_led(by_slots, pictures, index, _band, sorter.homes, bucket, a, b, threshold, reach)
    due_pair_is_close(index, pictures, _band, a, b, threshold, reach)
    prove leads.pairs.has(Pair { first: u32(a), second: u32(b) })
    prove by_ids.has(ids_in(index, a, b))
  }

  Shortlist { pairs: confirmer.sift(puzzles, pairs), effort }
}
