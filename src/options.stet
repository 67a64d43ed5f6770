// The command line. The comments on `Options` and its fields are the text of --help.
import cli
import io
import ./catalog { Count }
import ./generator { CopyPercent, Edits, Recipe }
import ./patches { Percent }

// Prints the pairs of nonograms that look alike. It reads them from a file, or else generates them
// and plants altered copies among them.
pub data Options {
  from: cli.File?,  // read the puzzles from this file
  cleared: cli.File?,  // leave out the pairs that this file lists, unless they're identical
  puzzles: Count?,  // how many puzzles to generate (1000000 by default)
  copies: CopyPercent?,  // what percentage of them are planted copies (5 by default)
  edits: Edits?,  // the most cells to flip in a copy (16 by default)
  seed: u64 = 1,  // which catalog to generate, or which sample to draw from a file
  threshold: Percent = 75,  // the least similarity to report, as a percentage
  sample: Size = 2000,  // how many puzzles to compare with all others, for the miss rate
  draw: Bool,  // draw each pair side by side
  weed: Bool,  // print which puzzles to drop, in place of the pairs
  save: cli.File?,  // write the puzzles to this file, or with --weed only those that are kept
}
  where from is none or (puzzles is none and copies is none and edits is none),
    "--from can't be used with --puzzles, --copies or --edits",
    cleared is none or from is not none, "--cleared can only be used with --from"

Options is cli.Cli {
  from as "--from FILE", cleared as "--cleared FILE", save as "--save FILE"
}

const file_options: List<Text> = ["--from", "--cleared", "--save"]

pub fn read_options() -> Options {
  options = cli.read<Options>("lookalikes")

  // `cli.read` keeps an option's last value, and can only refuse repeats of all options or none.
  // It has refused any value that looks like an option, so each of these arguments is one.
  for name in file_options {
    if Env.args().count(argument => argument.cut('=').0 == name) > 1 {
      fail cli.invalid("lookalikes", "{name} can only be given once")
    }
  }

  // A path that can't be looked at fails later, when it's read or saved to.
  is_list = options.saves_over_list() catch _ { false }
  if is_list {
    fail cli.invalid("lookalikes", "--save can't be the --cleared file")
  }

  options
}

pub fn Options.saves_over_list(self) -> Bool {
  list = @cleared else return false
  file = @save else return false
  io.is_same_file(list.path(), file.path())
}

pub fn Options.recipe(self) -> Recipe {
  Recipe {
    count: @puzzles else 1_000_000,
    copy_percent: @copies else 5,
    max_edits: @edits else 16,
    seed: @seed,
  }
}
