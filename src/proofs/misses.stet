// Why a sample's misses are its close pairs less those that were reported.
part of misses

pub proof fn misses_are_the_rest(
  sample: Sample,
  found: [CloseCounts],
  pictures: [Picture],
  threshold: Int,
  reported: [Match],
) {
  require sample.size <= pictures.size <= max_puzzles,
    are_close(reported, pictures, threshold),
    are_ascending(reported)
  require every id in 0..sample.size {
    total_for(found, u32(id)) == close_after(pictures, id, pictures[id], threshold)
  }

  require sample.tally.close == range_list(0, sample.size).sum(id => total_for(found, u32(id)))
  require sample.tally.missed
    == sample.tally.close - reported.count(one => one.pair.first < sample.size)
  claim sample.is_exhaustive(pictures, threshold, reported)

  first_few_add_up(pictures, threshold, reported, sample.size)
}

proof fn first_few_add_up(pictures: [Picture], threshold: Int, reported: [Match], size: Size) {
  require size <= pictures.size, are_close(reported, pictures, threshold), are_ascending(reported)
  claim range_list(0, size).sum(id => close_after(pictures, id, pictures[id], threshold))
    == range_list(0, size).sum(id => missed_after(pictures, id, threshold, reported))
      + reported.count(one => one.pair.first < size)

  if size > 0 {
    id = size - 1
    first_few_add_up(pictures, threshold, reported, id)
    reports_are_counted(reported, id, pictures.size)
    prove reported.count(one => one.pair.first < size)
      == reported.count(one => one.pair.first < id) + reported.count(one => one.pair.first == id)
    prove every other in 0..pictures.size {
      if reports(reported, id, other) {
        other > id and looks_alike(pictures[id], pictures[other], threshold)
      }
    }

    prove close_after(pictures, id, pictures[id], threshold)
      == missed_after(pictures, id, threshold, reported)
        + range_list(0, pictures.size).count(other => reports(reported, id, other))
  }
}

proof fn reports_are_counted(reported: [Match], id: Int, count: Size) {
  require are_ascending(reported), every one in reported { one.pair.second < count }
  claim range_list(0, count).count(other => reports(reported, id, other))
    == reported.count(one => one.pair.first == id)

  if reported.last() is some(last) {
    earlier = reported[..reported.size - 1]
    reports_are_counted(earlier, id, count)
    count_differs_at(
      range_list(0, count),
      last.pair.second,
      other => reports(reported, id, other),
      other => reports(earlier, id, other),
    )
  }
}
