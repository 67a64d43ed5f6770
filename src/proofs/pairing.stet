// Why the links between pictures stand for just the right pairs of puzzles.
part of pairing

spec fn leads_to(links: [Link], first: Int) -> Bool {
  any link in links { link.to == first }
}

// Two pictures have one link each way, or none.
spec fn are_mutual(links: [List<Link>]) -> Bool {
  every first, own in links {
    own.all_distinct(link => link.to)
      and every link in own { link.to < links.size and leads_to(links[link.to], first) }
  }
}

spec fn are_paired(paired: [u32], firsts: [u32], links: [List<Link>]) -> Bool {
  (every at, id in paired {
    id < firsts.size and every before in 0..at { paired[before] < id }
  })
    and every id, first in firsts {
      first < links.size and (links[first].is_empty() or paired.has(u32(id)))
    }
}

spec fn as_match(first: Int, link: Link) -> Match {
  require 0 <= first <= max_puzzles

  Match { pair: Pair.of(u32(first), link.to), overlap: link.overlap }
}

spec fn has_links_of(links: [List<Link>], matches: [Match]) -> Bool {
  every found in matches {
    found.pair.first < found.pair.second < links.size
      and leads_to(links[found.pair.first], found.pair.second)
      and leads_to(links[found.pair.second], found.pair.first)
  }
}

spec fn are_links_of(links: [List<Link>], matches: [Match]) -> Bool {
  links.size <= max_puzzles and has_links_of(links, matches) and every first, own in links {
    own.all_distinct(link => link.to) and every link in own { matches.has(as_match(first, link)) }
  }
}

spec fn is_of_self(overlap: Overlap, picture: Picture) -> Bool {
  overlap.shared == shared_count(picture, picture)
    and overlap.total == total_count(picture, picture)
}

// Each link is one of the matches, or is from a picture to itself.
spec fn are_true(links: [List<Link>], matches: [Match], pictures: [Picture]) -> Bool {
  links.size == pictures.size <= max_puzzles and every first, own in links {
    every link in own {
      matches.has(as_match(first, link))
        or (link.to == first and is_of_self(link.overlap, pictures[first]))
    }
  }
}

pub spec fn Pairing.is_from(self, matches: [Match], pictures: [Picture]) -> Bool {
  are_true(@links, matches, pictures)
    and has_links_of(@links, matches)
    and every b, first in @firsts {
      every a in 0..b {
        if @firsts[a] == first { leads_to(@links[first], first) }
      }
    }
}

proof fn self_links_are_added(
  between: [List<Link>],
  links: [List<Link>],
  repeated: [u32],
  matches: [Match],
  pictures: [Picture],
) {
  require links.size == between.size == pictures.size, are_links_of(between, matches)
  require every first, own in links {
    if repeated.has(u32(first)) {
      own.size == between[first].size + 1
        and own[..own.size - 1] == between[first]
        and own[own.size - 1].to == first
        and is_of_self(own[own.size - 1].overlap, pictures[first])
    } else {
      own == between[first]
    }
  }

  claim are_mutual(links) and are_true(links, matches, pictures) and has_links_of(links, matches)
  claim every first, own in links {
    if repeated.has(u32(first)) { leads_to(own, first) }
  }

  prove has_links_of(links, matches)
}

// A puzzle's pairs with those before `end`.
spec fn Pairing.row(self, id: u32, end: Int) -> [Match] {
  require id < @firsts.size, end <= @firsts.size
  claim are_ascending(result)
  claim every found: Match {
    result.has(found) == (@holds(found) and found.pair.first == id and found.pair.second < end)
  }

  if end <= id + 1 { return [] }
  links = @links[@firsts[id]]
  at = links.find_where(link => link.to == @firsts[end - 1]) else return @row(id, end - 1)
  @row(id, end - 1)
    + [Match { pair: Pair { first: id, second: u32(end - 1) }, overlap: links[at].overlap }]
}

spec fn Pairing.matches_before(self, end: Int) -> [Match] {
  require end <= @firsts.size
  claim are_ascending(result)
  claim every found: Match {
    result.has(found) == (@holds(found) and found.pair.first < end)
  }

  if end <= 0 { return [] }
  @matches_before(end - 1) + @row(u32(end - 1), @firsts.size)
}

// These are a puzzle's pairs by way of some links, and with some other puzzles, once each.
spec fn are_listed(
  matches: [Match],
  id: u32,
  firsts: [u32],
  links: [Link],
  overlap: Overlap,
  others: [u32],
) -> Bool {
  matches.all_distinct(found => found.pair) and every found: Match {
    matches.has(found)
      == (id == found.pair.first < found.pair.second < firsts.size
        and (links.has(Link { to: firsts[found.pair.second], overlap: found.overlap })
          or (others.has(found.pair.second) and found.overlap == overlap)))
  }
}

spec fn Pairing.joins(self, a: Int, b: Int) -> Bool {
  0 <= a < @firsts.size and 0 <= b < @firsts.size and leads_to(@links[@firsts[a]], @firsts[b])
}

proof fn joined_are_reported(pairing: Pairing, a: u32, b: u32) {
  claim reports(pairing.matches(), a, b) == (a < b and pairing.joins(a, b))
  claim pairing.joins(a, b) == pairing.joins(b, a)

  if a < b < pairing.firsts.size {
    links = pairing.links[pairing.firsts[a]]
    if links.find_where(link => link.to == pairing.firsts[b]) is some(at) {
      prove pairing.matches()
        .has(Match { pair: Pair { first: a, second: b }, overlap: links[at].overlap })
    }
  }
}

// How many puzzles each picture has from that place in the sample on.
spec fn are_from(sizes: [u32], firsts: [u32], chosen: Selection, place: Int) -> Bool {
  sizes.size == firsts.size and every own, size in sizes {
    size == range_list(0, firsts.size).count(id => firsts[id] == own and chosen.place(id) >= place)
  }
}

proof fn one_is_taken(before: [u32], after: [u32], firsts: [u32], chosen: Selection, place: Size) {
  require place < chosen.ids.size, chosen.ids[place] < firsts.size, after.size == before.size
  require are_from(before, firsts, chosen, place)
  require every own, size in after { size == before[own] - Int(own == firsts[chosen.ids[place]]) }
  claim are_from(after, firsts, chosen, place + 1)

  prove every own, size in after {
    size
      == range_list(0, firsts.size).count(id => firsts[id] == own and chosen.place(id) >= place + 1)
  } by {
    count_differs_at(
      range_list(0, firsts.size),
      chosen.ids[place],
      id => firsts[id] == own and chosen.place(id) >= place,
      id => firsts[id] == own and chosen.place(id) >= place + 1,
    )
  }
}

proof fn twins_add_up(links: [Link], sizes: [u32], firsts: [u32], chosen: Selection, place: Int) {
  require are_from(sizes, firsts, chosen, place)
  require links.all_distinct(link => link.to), every link in links { link.to < sizes.size }
  claim links.sum(link => Int(sizes[link.to])) == range_list(0, firsts.size)
    .count(id => leads_to(links, firsts[id]) and chosen.place(id) >= place)

  if links.last() is some(last) {
    earlier = links[..links.size - 1]
    twins_add_up(earlier, sizes, firsts, chosen, place)
  }
}

proof fn place_is_counted(pairing: Pairing, later: [u32], chosen: Selection, place: Size) {
  require place < chosen.ids.size, chosen.ids[place] < pairing.firsts.size
  require are_from(later, pairing.firsts, chosen, place + 1)

  spec (id, matches) = (chosen.ids[place], pairing.matches())
  claim matches.count(one => chosen.place_of_pair(one.pair) < place + 1)
    == matches.count(one => chosen.place_of_pair(one.pair) < place)
      + pairing.links[pairing.firsts[id]].sum(link => Int(later[link.to]))

  (firsts, links) = (pairing.firsts, pairing.links[pairing.firsts[id]])
  twins_add_up(links, later, firsts, chosen, place + 1)
  reports_are_counted(matches, chosen, place, firsts.size)
  prove every other in 0..firsts.size {
    is_found_at(matches, chosen, place, other)
      == (leads_to(links, firsts[other]) and chosen.place(other) >= place + 1)
  } by {
    joined_are_reported(pairing, min(id, u32(other)), max(id, u32(other)))
  }

  prove matches.count(one => chosen.place_of_pair(one.pair) == place)
    == links.sum(link => Int(later[link.to]))
}

// Two puzzles are paired if they're twins, or their first twins are a match.
pub proof fn twins_are_paired(
  pairing: Pairing,
  matches: [Match],
  pictures: [Picture],
  a: u32,
  b: u32,
) {
  require pairing.is_from(matches, pictures), a < b < pairing.firsts.size

  spec (ours, theirs) = (pairing.firsts[a], pairing.firsts[b])

  require ours == theirs or reports(matches, min(ours, theirs), max(ours, theirs))

  claim reports(pairing.matches(), a, b)

  joined_are_reported(pairing, a, b)
}

pub proof fn twins_are_close(
  pairing: Pairing,
  matches: [Match],
  pictures: [Picture],
  threshold: Int,
) {
  require pairing.is_from(matches, pictures), are_firsts(pairing.firsts, pictures)
  require threshold <= 100, are_close(matches, pictures, threshold)
  claim are_close(pairing.matches(), pictures, threshold)

  prove every found in pairing.matches() { are_close([found], pictures, threshold) } by {
    prove pairing.holds(found)
    (ours, theirs) = (pictures[found.pair.first], pictures[found.pair.second])
    similarity.is_symmetric(ours, theirs)
    similarity.is_reflexive(ours, threshold)
    (first, to) = (pairing.firsts[found.pair.first], pairing.firsts[found.pair.second])
    prove pictures[first] == ours and pictures[to] == theirs
    between = as_match(first, Link { to, overlap: found.overlap })
    if matches.has(between) {
      prove are_close([between], pictures, threshold)
    } else {
      prove to == first and is_of_self(found.overlap, ours)
    }
  }
}
