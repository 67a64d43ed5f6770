// Generates a catalog of nonograms. The pairs that look alike go to standard output, and a summary
// to standard error.
import cli
import io
import ./catalog { CopyPercent, Count, Edits, Recipe }
import ./index { Index }
import ./misses
import ./patches { Percent }
import ./picture { Picture }
import ./report { Summary }
import ./search { Pair }

// Generates nonograms, plants altered copies among them, and prints the pairs that look alike.
data Options {
  puzzles: Count = 1_000_000,  // how many puzzles to generate
  copies: CopyPercent = 5,     // what percentage of them are planted copies
  edits: Edits = 16,           // the most cells to flip in a copy
  seed: u64 = 1,               // which catalog to generate
  threshold: Percent = 75,     // the least similarity to report, as a percentage
  sample: Size = 2000,         // how many puzzles to compare with all others, for the miss rate
  draw: Bool,                  // draw each pair side by side
}

Options is cli.Cli

fn print_pairs(pictures: [Picture], pairs: [Pair], draw: Bool) {
  io.with_stdout(add => {
    for pair in pairs {
      add(report.pair_line(pair, pair.overlap(pictures)))
      if draw {
        add(report.drawing(pictures[pair.first], pictures[pair.second]))
      }
    }
  })
}

fn run(options: Options) {
  tested claim before print_pairs(pictures, pairs, _) {
    search.are_close(pairs, pictures, options.threshold)
      and search.has_all_twins(pairs, pictures)
      and every at in 1..pairs.size { pairs[at - 1] < pairs[at] }
  }

  threshold = options.threshold
  puzzles = catalog.generate(Recipe {
    count: options.puzzles,
    copy_percent: options.copies,
    max_edits: options.edits,
    seed: options.seed,
  })

  index = Index.of(puzzles.pictures)
  found = search.find(puzzles.pictures, index, threshold, search.default_reach)
  print_pairs(puzzles.pictures, found.pairs, options.draw)

  sample_size = min(options.sample, options.puzzles)
  summary = Summary {
    puzzles: options.puzzles,
    planted: puzzles.plants.size,
    index_bytes: index.size_in_bytes(),
    crowded_buckets: found.crowded_buckets,
    comparisons: found.comparisons,
    pairs: found.pairs.size,
    threshold,
    sample: misses.in_sample(puzzles.pictures, sample_size, threshold, found.pairs),
    among_plants: misses.among_plants(puzzles, threshold, found.pairs),
  }

  io.print_error(summary.lines().join("\n"))
}

fn main() -> u8 {
  options = cli.read<Options>("lookalikes") catch e { return cli.report(e) }
  run(options) catch e {
    return io.report(1, "lookalikes: the output is incomplete: {e}")
  }

  0
}
