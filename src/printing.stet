// Prints the findings on standard output, and the summary on standard error.
import io
import parallel
import ./catalog { Catalog }
import ./cleared { Uncleared }
import ./matches { Match, are_ascending, are_close, has_all_twins }
import ./options { Options }
import ./report { Listing, Summary }
import ./weeding { weed }

fn print_pairs(puzzles: Catalog, matches: [Match], listing: Listing, draw: Bool) {
  claim if succeeds { io.write_stdout never failed _ }

  // A drawing is over a hundred times as long as a line.
  at_once = if draw { 64 } else { 4096 }
  for round in matches.chunks(16 * at_once) {
    texts = parallel.map(
      round.chunks(at_once).list(),
      chunk => report.pairs_text(puzzles, chunk, listing, draw),
    )
    for text in texts { io.write_stdout(text) }
  }
}

// Prints the pairs, or else the puzzles to drop. Returns the puzzles that are left.
pub fn print_findings(puzzles: Catalog, pairs: Uncleared, options: Options) -> List<u32> {
  spec matches = pairs.matches()
  proved require pairs.found.puzzle_count() == puzzles.count
  proved require are_close(matches, puzzles.gallery(), options.threshold),
    are_ascending(matches),
    has_all_twins(matches, puzzles.gallery())
  claim before print_pairs(shown, listed, listing, _) {
    shown == puzzles and (options.weed or (listing == :pairs and listed == matches))
  }

  claim if succeeds {
    print_pairs.calls.size == 1 and io.write_stdout never failed _
  }

  claim if succeeds and not options.weed {
    result.size == puzzles.count and every at, id in result { id == at }
  }

  // Each puzzle that isn't kept is printed, with a kept one that it really meets the threshold
  // with.
  claim if succeeds and options.weed {
    any print_pairs(_, drops, listing, _) returned _ {
      listing == :drops
        and weeding.is_split(puzzles.count, result, drops)
        and weeding.are_best(drops, result, matches)
        and are_close(drops, puzzles.gallery(), options.threshold)
    }
  }

  claim if succeeds and options.weed { weeding.are_unlike(result, puzzles.gallery(), matches) }

  if not options.weed {
    print_pairs(puzzles, pairs.list(), :pairs, options.draw)
    return puzzles.ids()
  }

  weeded = weed(pairs)
  print_pairs(puzzles, weeded.drops, :drops, options.draw)
  weeded.kept
}

// `io.print_error` would ignore a write that fails.
pub fn print_summary(summary: Summary) {
  if Stderr.write(summary.lines().join("\n") + "\n") is :failed(reason) {
    fail io.Error { path: "standard error", reason }
  }
}
