// Why counting a list's pairs by their places counts each of them once.
part of selection

// Whether a puzzle with a later place was reported with the one at this place.
pub spec fn is_found_at(reported: [Match], chosen: Selection, place: Int, other: Int) -> Bool {
  require 0 <= place < chosen.ids.size

  id = Int(chosen.ids[place])
  chosen.place(other) > place and reports(reported, min(id, other), max(id, other))
}

pub proof fn reports_are_counted(reported: [Match], chosen: Selection, place: Size, count: Size) {
  require place < chosen.ids.size
  require are_ascending(reported),
    every one in reported { one.pair.first < one.pair.second < count }
  claim range_list(0, count).count(other => is_found_at(reported, chosen, place, other))
    == reported.count(one => chosen.place_of_pair(one.pair) == place)

  if reported.last() is some(last) {
    earlier = reported[..reported.size - 1]
    reports_are_counted(earlier, chosen, place, count)
    count_differs_at(
      range_list(0, count),
      if last.pair.first == chosen.ids[place] { last.pair.second } else { last.pair.first },
      other => is_found_at(reported, chosen, place, other),
      other => is_found_at(earlier, chosen, place, other),
    )
  }
}
