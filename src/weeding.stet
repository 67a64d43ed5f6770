// Chooses which puzzles to drop.
import ./patches { Overlap }
import ./search { Match, are_ascending }

// Both are in the catalog's order. A drop's second puzzle is dropped in favor of its first.
pub data Weeding { kept: List<u32>, drops: List<Match> }

// Drops each puzzle that's paired with an earlier one that's kept.
pub fn weed(count: Size, matches: [Match]) -> Weeding {
  proved require are_ascending(matches),
    every found in matches { found.pair.first < found.pair.second < count }

  var kept = List<u32>(), drops = List<Match>()
  for id, reason in reasons_to_drop(count, matches) {
    if reason is some(found) { drops.push(found) } else { kept.push(u32(id)) }
  }

  Weeding { kept, drops }
}

// Gives each puzzle's closest match with an earlier one that's kept, or the earliest on a tie.
fn reasons_to_drop(count: Size, matches: [Match]) -> List<Match?> {
  var reasons: List<Match?> = List.filled(count, none)
  for found in matches {
    // The matches ascend, so all that could drop the first puzzle have been seen.
    if reasons[found.pair.first] is not none { continue }
    if reasons[found.pair.second] is some(best) and not is_closer(found.overlap, best.overlap) {
      continue
    }

    reasons[found.pair.second] = found
  }

  reasons
}

// A blank picture's 0/0 is only ever compared with another, and that's a tie.
fn is_closer(a: Overlap, b: Overlap) -> Bool { u64(a.shared) * b.total > u64(b.shared) * a.total }
