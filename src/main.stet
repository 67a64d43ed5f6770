// Generates a catalog of nonograms, and prints the pairs that look alike.
import cli
import ./catalog { CopyPercent, Count, Edits, Recipe }
import ./index { Index }
import ./patches { Percent }
import ./search

// Generates nonograms, plants altered copies among them, and prints the pairs that look alike.
data Options {
  puzzles: Count = 1_000_000,  // how many puzzles to generate
  copies: CopyPercent = 5,     // what percentage of them are planted copies
  edits: Edits = 16,           // the most cells to flip in a copy
  seed: u64 = 1,               // which catalog to generate
  threshold: Percent = 75,     // the least similarity to report, as a percentage
}

Options is cli.Cli

fn main() -> u8 {
  options = cli.read<Options>("lookalikes") catch e { return cli.report(e) }
  puzzles = catalog.generate(Recipe {
    count: options.puzzles,
    copy_percent: options.copies,
    max_edits: options.edits,
    seed: options.seed,
  })

  index = Index.of(puzzles.pictures)
  found = search.find(puzzles.pictures, index, options.threshold, search.default_reach)
  for pair in found.pairs { Console.print("{pair.first} {pair.second}") }
  0
}
