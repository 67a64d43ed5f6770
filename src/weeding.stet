// Chooses which puzzles to drop.
import ./cleared { Uncleared }
import ./matches { Match, reports }
import ./patches { Overlap }
import ./picture { Picture }

// Both are in the catalog's order. A drop's second puzzle is dropped in favor of its first.
pub data Weeding { kept: List<u32>, drops: List<Match> }

// Each puzzle is either kept or dropped, once and in order.
pub spec fn is_split(count: Int, kept: [u32], drops: [Match]) -> Bool {
  (every id in 0..count {
    (any one in kept { one == id }) != (any drop in drops { drop.pair.second == id })
  })
    and (every id in kept { id < count })
    and (every at in 1..kept.size { kept[at - 1] < kept[at] })
    and every at in 1..drops.size { drops[at - 1].pair.second < drops[at].pair.second }
}

// Each drop is a match with a kept puzzle, and no other such match has a better right.
pub spec fn are_best(drops: [Match], kept: [u32], matches: [Match]) -> Bool {
  every drop in drops {
    matches.has(drop) and kept.has(drop.pair.first) and every rival in matches {
      if rival.pair.second == drop.pair.second and kept.has(rival.pair.first) { wins(drop, rival) }
    }
  }
}

// The greater fraction wins, and the earlier puzzle on a tie.
spec fn wins(a: Match, b: Match) -> Bool {
  ((a_shared, a_total), (b_shared, b_total)) = (fraction(a.overlap), fraction(b.overlap))
  a_shared * b_total > b_shared * a_total
    or (a_shared * b_total == b_shared * a_total and a.pair.first <= b.pair.first)
}

// No two of the kept puzzles are identical, or a match.
pub spec fn are_unlike(kept: [u32], pictures: [Picture], matches: [Match]) -> Bool {
  every second in kept {
    second < pictures.size and every first in kept {
      if first < second {
        pictures[first] != pictures[second] and not reports(matches, first, second)
      }
    }
  }
}

// Drops each puzzle that's paired with an earlier one that's kept.
pub fn weed(pairs: Uncleared) -> Weeding {
  spec count = pairs.found.puzzle_count()
  spec matches = pairs.matches()
  claim is_split(count, result.kept, result.drops)
  claim are_best(result.drops, result.kept, matches)
  claim every found in matches {
    not (result.kept.has(found.pair.first) and result.kept.has(found.pair.second))
  }

  reasons = reasons_to_drop(pairs)
  var kept = List<u32>(), drops = List<Match>()
  for id, reason in reasons {
    invariant every one in kept { one < id and reasons[one] is none }
    invariant every drop in drops { drop.pair.second < id and reasons[drop.pair.second] == drop }
    invariant every done in 0..id {
      if reasons[done] is some(found) {
        drops.has(found)
      } else {
        any one in kept { one == done }
      }
    }

    invariant every at in 1..kept.size { kept[at - 1] < kept[at] }
    invariant every at in 1..drops.size { drops[at - 1].pair.second < drops[at].pair.second }

    if reason is some(found) { drops.push(found) } else { kept.push(u32(id)) }
  }

  Weeding { kept, drops }
}

// Gives each puzzle's closest match with an earlier one that's kept, or the earliest on a tie.
fn reasons_to_drop(pairs: Uncleared) -> List<Match?> {
  claim result.size == pairs.found.puzzle_count()
    and are_reasons(result, pairs.matches(), _ => true)

  var reasons: List<Match?> = List.filled(pairs.found.puzzle_count(), none)
  spec matches = pairs.matches()
  for number, first in pairs.found.paired {
    invariant reasons.size == pairs.found.puzzle_count()
    invariant are_reasons(
      reasons,
      matches,
      rival => pairs.found.paired[..number].has(rival.pair.first),
    )

    // All that could drop this puzzle have been seen. Of any twins, one at most is kept, so the
    // pairs among the others are never listed.
    if reasons[first] is not none { continue }
    own = pairs.after(first)
    for at, found in own {
      invariant reasons.size == pairs.found.puzzle_count() and reasons[first] is none
      invariant are_reasons(reasons, matches, rival => {
        pairs.found.paired[..number].has(rival.pair.first) or own[..at].has(rival)
      })

      if reasons[found.pair.second] is some(best) {
        if not is_closer(found.overlap, best.overlap) { continue }
        prove every rival in matches {
          if wins(best, rival) { wins(found, rival) }
        }
      }

      reasons[found.pair.second] = found
    }
  }

  reasons
}

// Of the matches that have been seen, a puzzle has a reason just if it has a match with one that
// has none, and that's the best such.
spec fn are_reasons(reasons: [Match?], matches: [Match], is_seen: fn(Match) -> Bool) -> Bool {
  require every found in matches { found.pair.first < found.pair.second < reasons.size }

  (every id, reason in reasons {
    if reason is some(found) {
      matches.has(found)
        and is_seen(found)
        and found.pair.second == id
        and reasons[found.pair.first] is none
    }
  })
    and every rival in matches {
      if is_seen(rival) and reasons[rival.pair.first] is none {
        reasons[rival.pair.second] is some(best) and wins(best, rival)
      }
    }
}

fn is_closer(a: Overlap, b: Overlap) -> Bool {
  ((a_shared, a_total), (b_shared, b_total)) = (fraction(a), fraction(b))
  u64(a_shared) * b_total > u64(b_shared) * a_total
}

// Two blank pictures have no patches, and are wholly alike.
fn fraction(overlap: Overlap) -> (u32, u32) {
  claim result.1 > 0
    and (overlap.total == 0 or result.0 * overlap.total == overlap.shared * result.1)

  if overlap.total == 0 { (1, 1) } else { (overlap.shared, overlap.total) }
}
