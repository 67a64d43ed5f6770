// Reads or generates a catalog of nonograms. The pairs that look alike go to standard output, and a
// summary to standard error.
import cli
import io
import parallel
import ./book
import ./catalog { Catalog, Count }
import ./cleared { Uncleared }
import ./generator { CopyPercent, Edits, Recipe }
import ./index { Index, check_room_for }
import ./lines { Malformed }
import ./matches { Match, are_ascending, are_close, has_all_twins }
import ./misses
import ./pairs { Pair }
import ./patches { Percent }
import ./report { Listing, Summary }
import ./sampler { Sampler }
import ./search
import ./selection { Selection }
import ./weeding { weed }

// Prints the pairs of nonograms that look alike. It reads them from a file, or else generates them
// and plants altered copies among them.
data Options {
  from: cli.File?,  // read the puzzles from this file
  cleared: cli.File?,  // leave out the pairs that this file lists, unless they're identical
  puzzles: Count?,  // how many puzzles to generate (1000000 by default)
  copies: CopyPercent?,  // what percentage of them are planted copies (5 by default)
  edits: Edits?,  // the most cells to flip in a copy (16 by default)
  seed: u64 = 1,  // which catalog to generate, or which sample to draw from a file
  threshold: Percent = 75,  // the least similarity to report, as a percentage
  sample: Size = 2000,  // how many puzzles to compare with all others, for the miss rate
  draw: Bool,  // draw each pair side by side
  weed: Bool,  // print which puzzles to drop, in place of the pairs
  save: cli.File?,  // write the puzzles to this file, or with --weed only those that are kept
}
  where from is none or (puzzles is none and copies is none and edits is none),
    "--from can't be used with --puzzles, --copies or --edits",
    cleared is none or from is not none, "--cleared can only be used with --from"

Options is cli.Cli {
  from as "--from FILE", cleared as "--cleared FILE", save as "--save FILE"
}

const file_options: List<Text> = ["--from", "--cleared", "--save"]

fn read_options() -> Options {
  options = cli.read<Options>("lookalikes")

  // `cli.read` keeps an option's last value, and can only refuse repeats of all options or none.
  // It has refused any value that looks like an option, so each of these arguments is one.
  for name in file_options {
    if Env.args().count(argument => argument.cut('=').0 == name) > 1 {
      fail cli.invalid("lookalikes", "{name} can only be given once")
    }
  }

  // A path that can't be looked at fails later, when it's read or saved to.
  is_list = options.saves_over_list() catch _ { false }
  if is_list {
    fail cli.invalid("lookalikes", "--save can't be the --cleared file")
  }

  options
}

fn Options.saves_over_list(self) -> Bool {
  list = @cleared else return false
  file = @save else return false
  io.is_same_file(list.path(), file.path())
}

fn Options.recipe(self) -> Recipe {
  Recipe {
    count: @puzzles else 1_000_000,
    copy_percent: @copies else 5,
    max_edits: @edits else 16,
    seed: @seed,
  }
}

// A catalog, the order to index it in, its sample, and the pairs that are listed as cleared.
data Input { puzzles: Catalog, order: List<u32>, chosen: Selection, listed: Set<Pair> = Set() }

fn load(options: Options) -> Input {
  // It's the file's catalog, or else one of the size that was asked for.
  claim if succeeds and options.from is not none {
    any book.read(_) returned puzzles { puzzles == result.puzzles }
  }

  claim if options.from is none {
    succeeds and result.puzzles.count == (options.puzzles else 1_000_000)
  }

  claim if succeeds {
    result.chosen.ids.size == min(options.sample, result.puzzles.count)
      and result.chosen.is_among(result.puzzles.count)
  }

  // A file that can't be read isn't passed over.
  claim if succeeds { book.read never failed _ and cleared.read never failed _ }

  // The only pairs that are listed are those of the --cleared file, read for that catalog.
  claim if succeeds and options.cleared is none { result.listed.is_empty() }
  claim if succeeds and options.cleared is not none {
    any cleared.read(_, puzzles) returned listed {
      puzzles == result.puzzles and identical(listed, result.listed)
    }
  }

  if options.from is some(file) {
    puzzles = book.read(file.path()) catch Malformed(why) {
      fail BadFile { name: file.text(), why }
    }

    listed = read_cleared(options.cleared, puzzles)
    count = puzzles.count
    chosen = Selection.at_random(min(options.sample, count), count, options.seed)
    return Input { order: puzzles.ids(), puzzles, chosen, listed }
  }

  recipe = options.recipe()
  check_room_for(recipe.count)
  (puzzles, order) = generator.generate(recipe)
  Input { puzzles, order, chosen: Selection.first(min(options.sample, recipe.count)) }
}

fn read_cleared(option: cli.File?, puzzles: Catalog) -> Set<Pair> {
  file = option else return Set()
  cleared.read(file.path(), puzzles) catch Malformed(why) {
    fail BadFile { name: file.text(), why }
  }
}

type BadFile { name: Text, why: Malformed }

BadFile is Shown {
  fn text(self) -> LogLine { "{@name}: {@why}" }
}

fn print_pairs(puzzles: Catalog, matches: [Match], listing: Listing, draw: Bool) {
  claim if succeeds { io.write_stdout never failed _ }

  // A drawing is over a hundred times as long as a line.
  at_once = if draw { 64 } else { 4096 }
  for round in matches.chunks(16 * at_once) {
    texts = parallel.map(
      round.chunks(at_once).list(),
      chunk => report.pairs_text(puzzles, chunk, listing, draw),
    )
    for text in texts { io.write_stdout(text) }
  }
}

// Prints the pairs, or else the puzzles to drop. Returns the puzzles that are left.
fn print_findings(puzzles: Catalog, pairs: Uncleared, options: Options) -> List<u32> {
  spec matches = pairs.matches()
  proved require pairs.found.puzzle_count() == puzzles.count
  proved require are_close(matches, puzzles.gallery(), options.threshold),
    are_ascending(matches),
    has_all_twins(matches, puzzles.gallery())
  claim before print_pairs(shown, listed, listing, _) {
    shown == puzzles and (options.weed or (listing == :pairs and listed == matches))
  }

  claim if succeeds {
    print_pairs.calls.size == 1 and io.write_stdout never failed _
  }

  claim if succeeds and not options.weed {
    result.size == puzzles.count and every at, id in result { id == at }
  }

  // Each puzzle that isn't kept is printed, with a kept one that it really meets the threshold
  // with.
  claim if succeeds and options.weed {
    any print_pairs(_, drops, listing, _) returned _ {
      listing == :drops
        and weeding.is_split(puzzles.count, result, drops)
        and weeding.are_best(drops, result, matches)
        and are_close(drops, puzzles.gallery(), options.threshold)
    }
  }

  claim if succeeds and options.weed { weeding.are_unlike(result, puzzles.gallery(), matches) }

  if not options.weed {
    print_pairs(puzzles, pairs.list(), :pairs, options.draw)
    return puzzles.ids()
  }

  weeded = weed(pairs)
  print_pairs(puzzles, weeded.drops, :drops, options.draw)
  weeded.kept
}

// `io.print_error` would ignore a write that fails.
fn print_summary(summary: Summary) {
  if Stderr.write(summary.lines().join("\n") + "\n") is :failed(reason) {
    fail io.Error { path: "standard error", reason }
  }
}

fn run(options: Options, take input: Input) {
  proved require input.chosen.ids.size <= input.puzzles.count,
    input.chosen.is_among(input.puzzles.count)

  // Every pair is of two different puzzles and meets the threshold, and none is there twice.
  claim before print_findings(puzzles, pairs, _) {
    are_close(pairs.matches(), puzzles.gallery(), options.threshold)
      and are_ascending(pairs.matches())
  }

  // Identical puzzles are always caught, whatever is listed as cleared.
  claim before print_findings(puzzles, pairs, _) {
    has_all_twins(pairs.matches(), puzzles.gallery())
  }

  // A close pair that shares a bucket of at most 65 is found, and it's printed unless it's listed.
  // The limit is written out, so that lowering `default_reach` can't weaken this claim.
  claim before print_findings(puzzles, pairs, _) {
    any search.find(_, _, _, _) returned found {
      search.has_close_neighbors(
        found.pairs.matches(),
        puzzles.gallery(),
        options.threshold,
        reach: 64,
      )
        and every one in found.pairs.matches() {
          pairs.matches().has(one) or (old input.listed).has(one.pair)
        }
    }
  }

  // Just the cleared pairs are left out of what's printed or weeded, and the summary counts them.
  claim before print_findings(puzzles, pairs, _) {
    any search.find(_, _, _, _) returned found {
      pairs.matches() == found.pairs.matches()
        .filter(one => not cleared.is_cleared(one.pair, old input.listed, puzzles.gallery()))
    }
  }

  claim before print_summary(summary) {
    any print_findings(_, pairs, _) returned _ {
      summary.pairs == pairs.matches().size and any search.find(_, _, _, _) returned found {
        if summary.cleared is some(count) {
          options.cleared is not none and count == found.pairs.matches().size - pairs.matches().size
        } else {
          options.cleared is none
        }
      }
    }
  }

  // The sample's misses are those that exhaustive comparison finds. A cleared pair isn't one.
  claim before print_summary(summary) {
    any search.find(_, _, _, _) returned found {
      summary.sample.is_exhaustive(
        (old input.puzzles).gallery(),
        old input.chosen,
        options.threshold,
        found.pairs.matches(),
      )
    }
  }

  // That's all of the catalog that was loaded, and it's printed once.
  claim before print_findings(puzzles, _, _) { puzzles.gallery() == (old input.puzzles).gallery() }
  claim if succeeds {
    print_findings.calls.size == 1 and print_summary.calls.size == 1
  }

  // It only succeeds if no output was lost, on either stream.
  claim if succeeds { io.write_stdout never failed _ }
  claim if succeeds {
    Stderr.write returned :done and not Stderr.write returned :failed(_)
  }

  // What's left is saved, only after all the output, and the run can't fail once that's done.
  claim before book.save(_, puzzles, ids) {
    puzzles.gallery() == (old input.puzzles).gallery()
      and print_summary returned _
      and any print_findings(_, _, given) returned left {
        given.weed == options.weed and ids == left
      }
  }

  // The list of cleared pairs is never saved over.
  claim before book.save(path, _, _) {
    if options.cleared is some(list) { last io.is_same_file(list.path(), path) returned false }
  }

  claim if succeeds and options.save is not none { book.save returned _ }
  claim if fails { book.save never returned _ }
  claim never uses files except [book.save, io.is_same_file]

  spec listed = input.listed
  threshold = options.threshold
  var puzzles = take input.puzzles
  chosen = input.chosen
  sample = Sampler.of(chosen, puzzles.pictures(chosen.ids), threshold)
  (index, close_counts) = Index.of(puzzles, take input.order, sample)
  index_bytes = index.size_in_bytes()

  found = search.find(edit puzzles, take index, threshold, search.default_reach)

  // A cleared pair wasn't missed, so the misses are counted before any is left out.
  measured = misses.in_sample(chosen, close_counts, found.pairs)
  proof misses.misses_are_the_rest(
    measured,
    close_counts,
    puzzles.gallery(),
    chosen,
    threshold,
    found.pairs.matches(),
  )
  planted = misses.among_plants(puzzles, threshold, found.pairs)

  pairs = cleared.leave_out(take found.pairs, take input.listed)
  proof cleared.the_rest_stay(pairs, listed, puzzles.gallery())
  kept = print_findings(puzzles, pairs, options)

  summary = Summary {
    puzzles: puzzles.count,
    index_bytes,
    crowded_buckets: found.effort.crowded_buckets,
    comparisons: found.effort.comparisons,
    pairs: pairs.size(),
    cleared: if options.cleared is none { none } else { pairs.cleared.size },
    threshold,
    sample: measured,
    planted,
    dropped: if options.weed { puzzles.count - kept.size } else { none },
  }

  print_summary(summary)
  if options.save is some(file) {
    {
      // This is asked again, as it may have had no answer at the start, or a link may have moved.
      if options.saves_over_list() { fail io.error(file.path(), :changed) }
      book.save(file.path(), puzzles, kept)
    } catch cause {
      fail Unsaved { cause }
    }
  }
}

type Unsaved { cause: io.Error }

fn main() -> u8 {
  claim run called or cli.report called or load failed _
  claim before run(_, input) { load returned input }
  claim if load failed _ { result == 2 and io.write_stdout never called }
  claim if run failed _ { result == 1 }

  options = read_options() catch e { return cli.report(e) }
  input = load(options) catch e { return io.report(2, "lookalikes: {e}") }
  run(options, input) catch e {
    return match e {
      io.Error(cause) => io.report(1, "lookalikes: the output is incomplete: {cause}")
      Unsaved(unsaved) => io.report(1, "lookalikes: the puzzles couldn't be saved: {unsaved.cause}")
    }
  }

  0
}
