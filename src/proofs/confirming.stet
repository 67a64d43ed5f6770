// What it means for no close lead to be lost on its way to being a match.
part of confirming

// Each pair is of two different puzzles, in a catalog of that many.
pub spec fn are_among(pairs: [Pair], count: Int) -> Bool {
  every pair in pairs { pair.first < pair.second < count }
}

pub spec fn is_close(pair: Pair, pictures: [Picture], threshold: Int) -> Bool {
  pair.first < pair.second < pictures.size
    and looks_alike(pictures[pair.first], pictures[pair.second], threshold)
}

// The pair is waiting to be confirmed, or already has been.
pub spec fn is_caught(pair: Pair, waiting: [Pair], matches: [Match]) -> Bool {
  waiting.has(pair) or reports(matches, pair.first, pair.second)
}

pub spec fn has_the_close(
  matches: [Match],
  pairs: [Pair],
  pictures: [Picture],
  threshold: Int,
) -> Bool {
  every pair in pairs {
    if is_close(pair, pictures, threshold) { reports(matches, pair.first, pair.second) }
  }
}

// Every match is true, and no close pair was settled without becoming one.
pub spec fn Confirmer.is_right_about(self, pictures: [Picture]) -> Bool {
  are_close(@matches, pictures, @threshold)
    and has_the_close(@matches, @settled.pairs(), pictures, @threshold)
}
