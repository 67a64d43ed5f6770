// The terms of `run`'s claims. Each asks what the run has really called so far.
part of main

// The search found each close pair that shares a bucket of at most 65, and those that it found are
// among these pairs unless they're listed. The limit is written out, so that lowering
// `default_reach` can't weaken the claim.
spec fn has_unlisted_neighbors(
  pairs: Uncleared,
  listed: Set<Pair>,
  pictures: [Picture],
  threshold: Int,
) -> Bool {
  any search.find(_, _, _, _) returned found {
    search.has_close_neighbors(found.pairs.matches(), pictures, threshold, reach: 64)
      and every one in found.pairs.matches() { pairs.matches().has(one) or listed.has(one.pair) }
  }
}

// These are the pairs that the search found, less just those that are cleared.
spec fn lacks_just_the_cleared(pairs: Uncleared, listed: Set<Pair>, pictures: [Picture]) -> Bool {
  any search.find(_, _, _, _) returned found {
    pairs.matches()
      == found.pairs.matches().filter(one => not cleared.is_cleared(one.pair, listed, pictures))
  }
}

// The summary counts the pairs that were printed or weeded, and with a list, those left out.
spec fn counts_the_pairs(summary: Summary, options: Options) -> Bool {
  any print_findings(_, pairs, _) returned _ {
    summary.pairs == pairs.matches().size and any search.find(_, _, _, _) returned found {
      if summary.cleared is some(count) {
        options.cleared is not none and count == found.pairs.matches().size - pairs.matches().size
      } else {
        options.cleared is none
      }
    }
  }
}

// The sample's misses are those that exhaustive comparison finds. A cleared pair isn't one.
spec fn counts_the_misses(
  summary: Summary,
  pictures: [Picture],
  chosen: Selection,
  threshold: Int,
) -> Bool {
  any search.find(_, _, _, _) returned found {
    summary.sample.is_exhaustive(pictures, chosen, threshold, found.pairs.matches())
  }
}

// These are the puzzles that `print_findings` left, having weeded them if the options say to.
spec fn are_left(ids: [u32], options: Options) -> Bool {
  any print_findings(_, _, given) returned left { given.weed == options.weed and ids == left }
}
