// A match, and the terms in which every step's claims speak of a list of them.
import ./pairs { Pair }
import ./patches { Overlap }
import ./picture { Picture }
import ./similarity { looks_alike, shared_count, total_count }

// Two puzzles that meet the threshold.
pub data Match { pair: Pair, overlap: Overlap }

pub spec fn are_close(matches: [Match], pictures: [Picture], threshold: Int) -> Bool {
  every found in matches {
    found.pair.first < found.pair.second < pictures.size
      and found.is_true_of(pictures[found.pair.first], pictures[found.pair.second], threshold)
  }
}

spec fn Match.is_true_of(self, a: Picture, b: Picture, threshold: Int) -> Bool {
  looks_alike(a, b, threshold)
    and @overlap.shared == shared_count(a, b)
    and @overlap.total == total_count(a, b)
}

pub spec fn reports(matches: [Match], first: Int, second: Int) -> Bool {
  any found in matches { found.pair.first == first and found.pair.second == second }
}

// Twins are two puzzles with identical pictures.
pub spec fn has_all_twins(matches: [Match], pictures: [Picture]) -> Bool {
  every second in 0..pictures.size {
    every first in 0..second {
      if pictures[first] == pictures[second] { reports(matches, first, second) }
    }
  }
}

pub spec fn are_ascending(matches: [Match]) -> Bool {
  every at in 1..matches.size { matches[at - 1].pair < matches[at].pair }
}
