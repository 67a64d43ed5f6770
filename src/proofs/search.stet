// Why the search reports only close pairs, and misses none that it should compare.
part of search

pub spec fn has_close_neighbors(
  matches: [Match],
  pictures: [Picture],
  threshold: Int,
  reach: Int,
) -> Bool {
  every band in 0..band_count {
    every second in 0..pictures.size {
      every first in 0..second {
        if are_close_neighbors(pictures, band, first, second, threshold, reach) {
          reports(matches, first, second)
        }
      }
    }
  }
}

// Two puzzles that meet the threshold, and share a bucket that isn't crowded.
spec fn are_close_neighbors(
  pictures: [Picture],
  band: Int,
  first: Int,
  second: Int,
  threshold: Int,
  reach: Int,
) -> Bool {
  require 0 <= first < second < pictures.size

  home = home_of(pictures[first], band, pictures.size)
  home_of(pictures[second], band, pictures.size) == home
    and pictures.count(picture => home_of(picture, band, pictures.size) == home) <= reach + 1
    and looks_alike(pictures[first], pictures[second], threshold)
}

spec fn Search.covers(self, pictures: [Picture]) -> Bool {
  @index.covers(pictures)
    and @are_first.size == @index.ids.size
    and every slot, id in @index.ids { @are_first[slot] == is_first(pictures, id) }
}

// The sorter has a band, and the confirmer has what the earlier ones found.
spec fn Search.is_ready(self, pictures: [Picture], sorter: Sorter, confirmer: Confirmer) -> Bool {
  @covers(pictures)
    and sorter.is_loaded()
    and sorter.is_for(@index.count(), @index.count())
    and confirmer.threshold == @threshold
    and confirmer.is_right_about(pictures)
}

// The puzzles that are in two slots.
spec fn Search.ids_in(self, a: Int, b: Int) -> Pair {
  Pair.of(@index.ids.get(a) else 0, @index.ids.get(b) else 0)
}

// Each slot's bucket in a band.
spec fn Search.homes_in(self, band: Int) -> [u32] {
  range_list(0, @index.count()).map(slot => @index.home(band, slot))
}

spec fn sharers(homes: [u32], home: u32) -> [Int] {
  range_list(0, homes.size).filter(slot => homes[slot] == home)
}

// Two slots that a band has to find, if these are the slots' buckets in it.
spec fn Search.is_due(self, pictures: [Picture], homes: [u32], a: Int, b: Int) -> Bool {
  0 <= a < b < @index.ids.size
    and @index.ids.size == pictures.size == homes.size
    and homes[a] == homes[b]
    and looks_alike(pictures[@index.ids[a]], pictures[@index.ids[b]], @threshold)
    and is_first(pictures, @index.ids[a])
    and is_first(pictures, @index.ids[b])
    and sharers(homes, homes[a]).size <= @reach + 1
}

spec fn Search.is_due_in_part(
  self,
  pictures: [Picture],
  sorter: Sorter,
  number: Int,
  a: Int,
  b: Int,
) -> Bool {
  @is_due(pictures, sorter.homes, a, b)
    and sorter.first_bucket(number) <= sorter.homes[a] < sorter.first_bucket(number + 1)
}

// Each pair that's due is waiting to be confirmed, or already has been.
spec fn Search.catches_all(
  self,
  pictures: [Picture],
  homes: [u32],
  waiting: [Pair],
  matches: [Match],
) -> Bool {
  every b in 0..@index.count() {
    every a in 0..b {
      if @is_due(pictures, homes, a, b) { is_caught(@ids_in(a, b), waiting, matches) }
    }
  }
}

spec fn Search.has_band(self, matches: [Match], pictures: [Picture], band: Int) -> Bool {
  @catches_all(pictures, @homes_in(band), [], matches)
}

proof fn due_pair_is_led(
  search: Search,
  pictures: [Picture],
  homes: [u32],
  bucket: [u32],
  pairs: [Pair],
  a: Size,
  b: Size,
) {
  spec (index, threshold) = (search.index, search.threshold)

  require index.covers(pictures), search.is_due(pictures, homes, a, b)
  require is_bucket(bucket, homes, homes[a]),
    has_bucket(pairs, index.sketches, bucket, threshold, search.reach)

  claim pairs.has(Pair { first: u32(a), second: u32(b) })

  (ours, theirs) = (pictures[index.ids[a]], pictures[index.ids[b]])
  similarity.is_symmetric(ours, theirs)
  prove index.sketches[a].is_of(ours)
    and index.sketches[b].is_of(theirs)
    and looks_alike(theirs, ours, threshold)
  prove every slot in bucket { sharers(homes, homes[a]).has(slot) } by {
    prove range_list(0, homes.size)[slot] == slot
  }

  pigeonhole(bucket, slot => Int(slot), sharers(homes, homes[a]))
  prove has_lead(pairs, index.sketches, u32(a), u32(b), threshold)
}

proof fn due_pair_is_close(search: Search, pictures: [Picture], homes: [u32], a: Int, b: Int) {
  require search.is_due(pictures, homes, a, b)
  claim is_close(search.ids_in(a, b), pictures, search.threshold)

  similarity.is_symmetric(pictures[search.index.ids[a]], pictures[search.index.ids[b]])
}

proof fn band_is_done(
  search: Search,
  pictures: [Picture],
  band: Int,
  homes: [u32],
  waiting: [Pair],
  earlier: [Match],
  matches: [Match],
) {
  require homes == search.homes_in(band), search.catches_all(pictures, homes, waiting, earlier)
  require has_the_close(matches, waiting, pictures, search.threshold),
    every found in earlier { matches.has(found) }
  claim search.has_band(matches, pictures, band)

  prove every b in 0..search.index.count() {
    every a in 0..b {
      if search.is_due(pictures, homes, a, b) { is_caught(search.ids_in(a, b), [], matches) }
    }
  } by {
    due_pair_is_close(search, pictures, homes, a, b)
  }
}

proof fn sharers_are_counted(search: Search, pictures: [Picture], band: Band, home: u32) {
  spec (index, homes) = (search.index, search.homes_in(band))

  require index.covers(pictures)

  claim sharers(homes, home).size
    == pictures.count(picture => home_of(picture, band, pictures.size) == home)

  ids_are_all(index.ids)
  (all, ids) = (range_list(0, pictures.size), index.ids.map(id => Int(id)))
  prove every slot, own in homes {
    own == home_of(pictures[index.ids[slot]], band, pictures.size)
  }

  prove sharers(homes, home).size == all.count(slot => homes[slot] == home)
  prove sharers(homes, home).size
    == all.count(slot => home_of(pictures[index.ids[slot]], band, pictures.size) == home)
  prove sharers(homes, home).size
    == ids.count(id => home_of(pictures[id], band, pictures.size) == home)
  prove sharers(homes, home).size
    == all.count(id => home_of(pictures[id], band, pictures.size) == home)
}

proof fn pair_is_reported(
  search: Search,
  pictures: [Picture],
  matches: [Match],
  band: Band,
  first: Size,
  second: Size,
) {
  require search.covers(pictures), search.has_band(matches, pictures, band)
  require first < second < pictures.size, is_first(pictures, first), is_first(pictures, second)
  require are_close_neighbors(pictures, band, first, second, search.threshold, search.reach)
  claim reports(matches, first, second)

  ids = search.index.ids
  pigeonhole_in_range(ids, id => Int(id), 0, pictures.size)
  sharers_are_counted(search, pictures, band, home_of(pictures[first], band, pictures.size))
  similarity.is_symmetric(pictures[first], pictures[second])
  if ids.find_where(id => id == first) is some(a)
      and ids.find_where(id => id == second) is some(b) {
    prove search.is_due(pictures, search.homes_in(band), min(a, b), max(a, b))
    prove is_caught(search.ids_in(min(a, b), max(a, b)), [], matches)
  }
}

// As `has_close_neighbors`, for just the first twins.
spec fn has_close_firsts(
  matches: [Match],
  pictures: [Picture],
  threshold: Int,
  reach: Int,
) -> Bool {
  every band in 0..band_count {
    every second in 0..pictures.size {
      every first in 0..second {
        if is_first(pictures, first)
            and is_first(pictures, second)
            and are_close_neighbors(pictures, band, first, second, threshold, reach) {
          reports(matches, first, second)
        }
      }
    }
  }
}

proof fn bands_have_all(search: Search, pictures: [Picture], matches: [Match]) {
  spec (threshold, reach) = (search.threshold, search.reach)

  require search.covers(pictures),
    every band in 0..band_count { search.has_band(matches, pictures, band) }

  claim has_close_firsts(matches, pictures, threshold, reach)

  prove every band in 0..band_count {
    every second in 0..pictures.size {
      every first in 0..second {
        if is_first(pictures, first)
            and is_first(pictures, second)
            and are_close_neighbors(pictures, band, first, second, threshold, reach) {
          reports(matches, first, second)
        }
      }
    }
  } by {
    pair_is_reported(search, pictures, matches, band, first, second)
  }
}

proof fn twins_have_all(
  pairs: Pairing,
  matches: [Match],
  pictures: [Picture],
  threshold: Percent,
  reach: Int,
) {
  require pairs.is_from(matches, pictures), are_firsts(pairs.firsts, pictures)
  require are_close(matches, pictures, threshold),
    has_close_firsts(matches, pictures, threshold, reach)
  claim are_close(pairs.matches(), pictures, threshold)
  claim has_all_twins(pairs.matches(), pictures)
  claim has_close_neighbors(pairs.matches(), pictures, threshold, reach)

  pairing.twins_are_close(pairs, matches, pictures, threshold)
  prove every second in 0..pictures.size {
    every first in 0..second {
      if pictures[first] == pictures[second] { reports(pairs.matches(), first, second) }
    }
  } by {
    pairing.twins_are_paired(pairs, matches, pictures, u32(first), u32(second))
  }

  prove every band in 0..band_count {
    every second in 0..pictures.size {
      every first in 0..second {
        if are_close_neighbors(pictures, band, first, second, threshold, reach) {
          reports(pairs.matches(), first, second)
        }
      }
    }
  } by {
    (a, b) = (pairs.firsts[first], pairs.firsts[second])
    similarity.is_symmetric(pictures[a], pictures[b])
    prove a == b or are_close_neighbors(pictures, band, min(a, b), max(a, b), threshold, reach)
  }
}

proof fn sorting_out_keeps(
  before: [Match],
  after: [Match],
  pictures: [Picture],
  threshold: Int,
  reach: Int,
) {
  require every found in after { before.has(found) },
    every found in before { reports(after, found.pair.first, found.pair.second) }
  require are_close(before, pictures, threshold),
    has_close_firsts(before, pictures, threshold, reach)
  claim are_close(after, pictures, threshold)
    and has_close_firsts(after, pictures, threshold, reach)
}
