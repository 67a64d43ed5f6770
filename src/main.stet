// Generates a catalog of nonograms. The pairs that look alike go to standard output, and a summary
// to standard error.
import cli
import io
import parallel
import ./catalog { Catalog, CopyPercent, Count, Edits, Recipe }
import ./index { Index, check_room_for }
import ./misses
import ./patches { Percent }
import ./report { Summary }
import ./sampler { Sampler }
import ./search { Match }
import ./selection { Selection }

// Generates nonograms, plants altered copies among them, and prints the pairs that look alike.
data Options {
  puzzles: Count = 1_000_000,  // how many puzzles to generate
  copies: CopyPercent = 5,     // what percentage of them are planted copies
  edits: Edits = 16,           // the most cells to flip in a copy
  seed: u64 = 1,               // which catalog to generate
  threshold: Percent = 75,     // the least similarity to report, as a percentage
  sample: Size = 2000,         // how many puzzles to compare with all others, for the miss rate
  draw: Bool,                  // draw each pair side by side
}

Options is cli.Cli

fn print_pairs(puzzles: Catalog, matches: [Match], draw: Bool) {
  // A drawing is over a hundred times as long as a line.
  at_once = if draw { 64 } else { 4096 }
  for round in matches.chunks(16 * at_once) {
    texts =
      parallel.map(round.chunks(at_once).list(), chunk => report.pairs_text(puzzles, chunk, draw))
    for text in texts { io.write_stdout(text) }
  }
}

// `io.print_error` would ignore a write that fails.
fn print_summary(summary: Summary) {
  if Stderr.write(summary.lines().join("\n") + "\n") is :failed(reason) {
    fail io.Error { path: "standard error", reason }
  }
}

fn run(options: Options) {
  // Every pair is of two different puzzles and meets the threshold, and none is there twice.
  claim before print_pairs(puzzles, matches, _) {
    search.are_close(matches, puzzles.gallery(), options.threshold)
      and search.are_ascending(matches)
  }

  // Identical puzzles are always caught. So is a close pair that shares a bucket of at most 65.
  // The limit is written out, so that lowering `default_reach` can't weaken this claim.
  claim before print_pairs(puzzles, matches, _) {
    search.has_all_twins(matches, puzzles.gallery())
      and search.has_close_neighbors(matches, puzzles.gallery(), options.threshold, reach: 64)
  }

  // The sample's misses are those that exhaustive comparison finds.
  claim before print_summary(summary) {
    summary.sample.size == min(options.sample, options.puzzles)
      and any print_pairs(puzzles, matches, _) returned _ {
        any Selection.first(_) returned chosen {
          summary.sample.is_exhaustive(puzzles.gallery(), chosen, options.threshold, matches)
        }
      }
  }

  // That's all of a catalog of the size that was asked for, and it's printed once.
  claim before print_pairs(puzzles, _, _) { puzzles.count == options.puzzles }
  claim if succeeds {
    print_pairs.calls.size == 1 and print_summary.calls.size == 1
  }

  // It only succeeds if no output was lost, on either stream.
  claim if succeeds { io.write_stdout never failed _ }
  claim if succeeds {
    Stderr.write returned :done and not Stderr.write returned :failed(_)
  }

  threshold = options.threshold
  check_room_for(options.puzzles)
  var (puzzles, order) = catalog.generate(Recipe {
    count: options.puzzles,
    copy_percent: options.copies,
    max_edits: options.edits,
    seed: options.seed,
  })

  chosen = Selection.first(min(options.sample, options.puzzles))
  sample = Sampler.of(chosen, puzzles.pictures(chosen.ids), threshold)
  (index, close_counts) = Index.of(puzzles, order, sample)

  found = search.find(edit puzzles, index, threshold, search.default_reach)
  print_pairs(puzzles, found.matches, options.draw)

  summary = Summary {
    puzzles: options.puzzles,
    planted: puzzles.plants.list.size,
    index_bytes: index.size_in_bytes(),
    crowded_buckets: found.crowded_buckets,
    comparisons: found.comparisons,
    pairs: found.matches.size,
    threshold,
    sample: misses.in_sample(chosen, close_counts, found.matches),
    among_plants: misses.among_plants(puzzles, threshold, found.matches),
  }

  proof misses.misses_are_the_rest(
    summary.sample,
    close_counts,
    puzzles.gallery(),
    chosen,
    threshold,
    found.matches,
  )
  print_summary(summary)
}

fn main() -> u8 {
  claim run called or cli.report called
  claim if run failed _ { result == 1 }

  options = cli.read<Options>("lookalikes") catch e { return cli.report(e) }
  run(options) catch e {
    return io.report(1, "lookalikes: the output is incomplete: {e}")
  }

  0
}
