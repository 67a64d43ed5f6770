// Why the search reports only close pairs, and misses none that it should compare.
part of search

// The puzzles that are in two slots.
spec fn ids_in(index: Index, a: Int, b: Int) -> Pair {
  Pair.of(index.ids.get(a) else 0, index.ids.get(b) else 0)
}

spec fn sharers(index: Index, band: Int, home: u32) -> [Int] {
  range_list(0, index.count()).filter(slot => index.home(band, slot) == home)
}

// Two slots that a band has to find.
spec fn is_due(
  index: Index,
  pictures: [Picture],
  band: Int,
  a: Int,
  b: Int,
  threshold: Int,
  reach: Int,
) -> Bool {
  0 <= a < b < index.ids.size
    and index.ids.size == pictures.size
    and index.home(band, a) == index.home(band, b)
    and looks_alike(pictures[index.ids[a]], pictures[index.ids[b]], threshold)
    and is_first(pictures, index.ids[a])
    and is_first(pictures, index.ids[b])
    and sharers(index, band, index.home(band, a)).size <= reach + 1
}

proof fn due_pair_is_led(
  pairs: [Pair],
  pictures: [Picture],
  index: Index,
  band: Int,
  homes: [u32],
  bucket: [u32],
  a: Size,
  b: Size,
  threshold: Int,
  reach: Int,
) {
  require index.covers(pictures), is_due(index, pictures, band, a, b, threshold, reach)
  require homes.size == index.count(), every slot, home in homes { home == index.home(band, slot) }
  require is_bucket(bucket, homes, homes[a]),
    has_bucket(pairs, index.sketches, bucket, threshold, reach)
  claim pairs.has(Pair { first: u32(a), second: u32(b) })

  (ours, theirs) = (pictures[index.ids[a]], pictures[index.ids[b]])
  similarity.is_symmetric(ours, theirs)
  prove index.sketches[a].is_of(ours)
    and index.sketches[b].is_of(theirs)
    and looks_alike(theirs, ours, threshold)
  prove every slot in bucket { sharers(index, band, homes[a]).has(slot) } by {
    prove range_list(0, index.count())[slot] == slot
  }

  pigeonhole(bucket, slot => Int(slot), sharers(index, band, homes[a]))
  prove has_lead(pairs, index.sketches, u32(a), u32(b), threshold)
}

proof fn due_pair_is_close(
  index: Index,
  pictures: [Picture],
  band: Int,
  a: Int,
  b: Int,
  threshold: Int,
  reach: Int,
) {
  require is_due(index, pictures, band, a, b, threshold, reach)
  claim is_close(ids_in(index, a, b), pictures, threshold)

  similarity.is_symmetric(pictures[index.ids[a]], pictures[index.ids[b]])
}

spec fn reports_slots(matches: [Match], ids: [u32], a: Int, b: Int) -> Bool {
  0 <= a < ids.size
    and 0 <= b < ids.size
    and reports(matches, min(ids[a], ids[b]), max(ids[a], ids[b]))
}

spec fn has_band(
  matches: [Match],
  index: Index,
  pictures: [Picture],
  band: Int,
  threshold: Int,
  reach: Int,
) -> Bool {
  every b in 0..index.count() {
    every a in 0..b {
      if is_due(index, pictures, band, a, b, threshold, reach) {
        reports_slots(matches, index.ids, a, b)
      }
    }
  }
}

proof fn band_is_settled(
  open: [Pair],
  earlier: [Match],
  matches: [Match],
  index: Index,
  pictures: [Picture],
  band: Int,
  threshold: Int,
  reach: Int,
) {
  require has_the_close(matches, open, pictures, threshold),
    every found in earlier { matches.has(found) }
  require every b in 0..index.count() {
    every a in 0..b {
      if is_due(index, pictures, band, a, b, threshold, reach) {
        is_caught(ids_in(index, a, b), open, earlier)
      }
    }
  }

  claim has_band(matches, index, pictures, band, threshold, reach)

  prove every b in 0..index.count() {
    every a in 0..b {
      if is_due(index, pictures, band, a, b, threshold, reach) {
        reports_slots(matches, index.ids, a, b)
      }
    }
  } by {
    due_pair_is_close(index, pictures, band, a, b, threshold, reach)
  }
}

proof fn sharers_are_counted(index: Index, pictures: [Picture], band: Band, home: u32) {
  require index.covers(pictures)
  claim sharers(index, band, home).size
    == pictures.count(picture => home_of(picture, band, pictures.size) == home)

  ids_are_all(index.ids)
  (all, ids) = (range_list(0, pictures.size), index.ids.map(id => Int(id)))
  prove sharers(index, band, home).size
    == all.count(slot => home_of(pictures[index.ids[slot]], band, pictures.size) == home)
  prove sharers(index, band, home).size
    == ids.count(id => home_of(pictures[id], band, pictures.size) == home)
  prove sharers(index, band, home).size
    == all.count(id => home_of(pictures[id], band, pictures.size) == home)
}

proof fn pair_is_reported(
  matches: [Match],
  index: Index,
  pictures: [Picture],
  band: Band,
  first: Size,
  second: Size,
  threshold: Int,
  reach: Int,
) {
  require index.covers(pictures), has_band(matches, index, pictures, band, threshold, reach)
  require first < second < pictures.size, looks_alike(pictures[first], pictures[second], threshold)

  spec home = home_of(pictures[first], band, pictures.size)

  require home_of(pictures[second], band, pictures.size) == home
  require is_first(pictures, first), is_first(pictures, second)
  require pictures.count(picture => home_of(picture, band, pictures.size) == home) <= reach + 1

  claim reports(matches, first, second)

  pigeonhole_in_range(index.ids, id => Int(id), 0, pictures.size)
  sharers_are_counted(index, pictures, band, home)
  similarity.is_symmetric(pictures[first], pictures[second])
  if index.ids.find_where(id => id == first) is some(a)
      and index.ids.find_where(id => id == second) is some(b) {
    prove is_due(index, pictures, band, min(a, b), max(a, b), threshold, reach)
    prove reports_slots(matches, index.ids, min(a, b), max(a, b))
  }
}

spec fn marks_the_firsts(marks: [Bool], ids: [u32], pictures: [Picture]) -> Bool {
  marks.size == ids.size and every slot, id in ids { marks[slot] == is_first(pictures, id) }
}

// As `has_close_neighbors`, for just the first copies.
spec fn has_close_firsts(
  matches: [Match],
  pictures: [Picture],
  threshold: Int,
  reach: Int,
) -> Bool {
  every band in 0..band_count {
    every second in 0..pictures.size {
      every first in 0..second {
        if is_first(pictures, first)
            and is_first(pictures, second)
            and are_close_neighbors(pictures, band, first, second, threshold, reach) {
          reports(matches, first, second)
        }
      }
    }
  }
}

proof fn bands_have_all(
  matches: [Match],
  index: Index,
  pictures: [Picture],
  threshold: Percent,
  reach: Int,
) {
  require index.covers(pictures),
    every band in 0..band_count { has_band(matches, index, pictures, band, threshold, reach) }
  claim has_close_firsts(matches, pictures, threshold, reach)

  prove every band in 0..band_count {
    every second in 0..pictures.size {
      every first in 0..second {
        if is_first(pictures, first)
            and is_first(pictures, second)
            and are_close_neighbors(pictures, band, first, second, threshold, reach) {
          reports(matches, first, second)
        }
      }
    }
  } by {
    pair_is_reported(matches, index, pictures, band, first, second, threshold, reach)
  }
}

proof fn copies_have_all(
  pairs: Pairing,
  matches: [Match],
  pictures: [Picture],
  threshold: Percent,
  reach: Int,
) {
  require pairs.is_from(matches, pictures), are_firsts(pairs.firsts, pictures)
  require are_close(matches, pictures, threshold),
    has_close_firsts(matches, pictures, threshold, reach)
  claim are_close(pairs.matches(), pictures, threshold)
  claim has_all_twins(pairs.matches(), pictures)
  claim has_close_neighbors(pairs.matches(), pictures, threshold, reach)

  pairing.copies_are_close(pairs, matches, pictures, threshold)
  prove every second in 0..pictures.size {
    every first in 0..second {
      if pictures[first] == pictures[second] { reports(pairs.matches(), first, second) }
    }
  } by {
    pairing.copies_are_paired(pairs, matches, pictures, u32(first), u32(second))
  }

  prove every band in 0..band_count {
    every second in 0..pictures.size {
      every first in 0..second {
        if are_close_neighbors(pictures, band, first, second, threshold, reach) {
          reports(pairs.matches(), first, second)
        }
      }
    }
  } by {
    (a, b) = (pairs.firsts[first], pairs.firsts[second])
    similarity.is_symmetric(pictures[a], pictures[b])
    prove a == b or are_close_neighbors(pictures, band, min(a, b), max(a, b), threshold, reach)
  }
}

proof fn sorting_out_keeps(
  before: [Match],
  after: [Match],
  pictures: [Picture],
  threshold: Int,
  reach: Int,
) {
  require every found in after { before.has(found) },
    every found in before { reports(after, found.pair.first, found.pair.second) }
  require are_close(before, pictures, threshold),
    has_close_firsts(before, pictures, threshold, reach)
  claim are_close(after, pictures, threshold)
    and has_close_firsts(after, pictures, threshold, reach)
}
