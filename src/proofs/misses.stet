// Why a sample's misses are its close pairs less those that were reported.
part of misses

pub proof fn misses_are_the_rest(
  sample: Sample,
  found: [CloseCounts],
  pictures: [Picture],
  chosen: Selection,
  threshold: Int,
  reported: [Match],
) {
  require sample.size == chosen.ids.size,
    chosen.is_among(pictures.size),
    are_close(reported, pictures, threshold),
    are_ascending(reported)
  require every place, id in chosen.ids {
    total_for(found, u32(place)) == close_after(pictures, chosen, place, pictures[id], threshold)
  }

  require sample.tally.close
    == range_list(0, sample.size).sum(place => total_for(found, u32(place)))
  require sample.tally.missed
    == sample.tally.close - reported.count(one => chosen.place_of_pair(one.pair) < sample.size)
  claim sample.is_exhaustive(pictures, chosen, threshold, reported)

  first_few_add_up(pictures, chosen, threshold, reported, sample.size)
}

proof fn first_few_add_up(
  pictures: [Picture],
  chosen: Selection,
  threshold: Int,
  reported: [Match],
  size: Size,
) {
  require size <= chosen.ids.size, chosen.is_among(pictures.size)
  require are_close(reported, pictures, threshold), are_ascending(reported)
  claim range_list(0, size).sum(place => close_at(pictures, chosen, place, threshold))
    == range_list(0, size).sum(place => missed_at(pictures, chosen, place, threshold, reported))
      + reported.count(one => chosen.place_of_pair(one.pair) < size)

  if size > 0 {
    place = size - 1
    id = Int(chosen.ids[place])
    first_few_add_up(pictures, chosen, threshold, reported, place)
    reports_are_counted(reported, chosen, place, pictures.size)
    prove reported.count(one => chosen.place_of_pair(one.pair) < size)
      == reported.count(one => chosen.place_of_pair(one.pair) < place)
        + reported.count(one => chosen.place_of_pair(one.pair) == place)
    prove every other in 0..pictures.size {
      if is_found_at(reported, chosen, place, other) {
        looks_alike(pictures[id], pictures[other], threshold)
      }
    } by {
      similarity.is_symmetric(pictures[id], pictures[other])
    }

    prove close_at(pictures, chosen, place, threshold)
      == missed_at(pictures, chosen, place, threshold, reported)
        + range_list(0, pictures.size).count(other => is_found_at(reported, chosen, place, other))
  }
}
