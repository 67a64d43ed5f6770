// Reads or generates the catalog that the options ask for, and reads its list of cleared pairs.
import cli
import ./book
import ./catalog { Catalog }
import ./cleared
import ./generator
import ./index { check_room_for }
import ./lines { Malformed }
import ./options { Options }
import ./pairs { Pair }
import ./selection { Selection }

// A catalog, the order to index it in, its sample, and the pairs that are listed as cleared.
pub data Input { puzzles: Catalog, order: List<u32>, chosen: Selection, listed: Set<Pair> = Set() }

pub fn load(options: Options) -> Input {
  // It's the file's catalog, or else one of the size that was asked for.
  claim if succeeds and options.from is not none {
    any book.read(_) returned puzzles { puzzles == result.puzzles }
  }

  claim if options.from is none {
    succeeds and result.puzzles.count == (options.puzzles else 1_000_000)
  }

  claim if succeeds {
    result.chosen.ids.size == min(options.sample, result.puzzles.count)
      and result.chosen.is_among(result.puzzles.count)
  }

  // A file that can't be read isn't passed over.
  claim if succeeds { book.read never failed _ and cleared.read never failed _ }

  // The only pairs that are listed are those of the --cleared file, read for that catalog.
  claim if succeeds and options.cleared is none { result.listed.is_empty() }
  claim if succeeds and options.cleared is not none {
    any cleared.read(_, puzzles) returned listed {
      puzzles == result.puzzles and identical(listed, result.listed)
    }
  }

  if options.from is some(file) {
    puzzles = book.read(file.path()) catch Malformed(why) {
      fail BadFile { name: file.text(), why }
    }

    listed = read_cleared(options.cleared, puzzles)
    count = puzzles.count
    chosen = Selection.at_random(min(options.sample, count), count, options.seed)
    return Input { order: puzzles.ids(), puzzles, chosen, listed }
  }

  recipe = options.recipe()
  check_room_for(recipe.count)
  (puzzles, order) = generator.generate(recipe)
  Input { puzzles, order, chosen: Selection.first(min(options.sample, recipe.count)) }
}

fn read_cleared(option: cli.File?, puzzles: Catalog) -> Set<Pair> {
  file = option else return Set()
  cleared.read(file.path(), puzzles) catch Malformed(why) {
    fail BadFile { name: file.text(), why }
  }
}

pub type BadFile { name: Text, why: Malformed }

pub BadFile is Shown {
  fn text(self) -> LogLine { "{@name}: {@why}" }
}
