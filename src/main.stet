// Reads or generates a catalog of nonograms. The pairs that look alike go to standard output, and a
// summary to standard error.
part proofs/main

import cli
import io
import ./book
import ./catalog { Catalog }
import ./cleared { Uncleared }
import ./loading { Input, load }
import ./matches { are_ascending, are_close, has_all_twins }
import ./options { Options, read_options }
import ./pairs { Pair }
import ./picture { Picture }
import ./printing { print_findings, print_summary }
import ./report { Summary }
import ./search
import ./selection { Selection }
import ./survey { Figures, survey }

fn main() -> u8 {
  claim run called or cli.report called or load failed _
  claim before run(_, input) { load returned input }
  claim if load failed _ { result == 2 and io.write_stdout never called }
  claim if run failed _ { result == 1 }

  options = read_options() catch e { return cli.report(e) }
  input = load(options) catch e { return io.report(2, "lookalikes: {e}") }
  run(options, input) catch e {
    return match e {
      io.Error(cause) => io.report(1, "lookalikes: the output is incomplete: {cause}")
      Unsaved(unsaved) => io.report(1, "lookalikes: the puzzles couldn't be saved: {unsaved.cause}")
    }
  }

  0
}

fn run(options: Options, take input: Input) {
  spec pictures = (old input.puzzles).gallery()
  spec listed = old input.listed
  proved require input.chosen.ids.size <= input.puzzles.count,
    input.chosen.is_among(input.puzzles.count)

  // The findings are for the whole catalog that was loaded, and their pairs are true and in order.
  claim before print_findings(puzzles, _, _) { puzzles.gallery() == pictures }
  claim before print_findings(_, pairs, _) {
    are_close(pairs.matches(), pictures, options.threshold) and are_ascending(pairs.matches())
  }

  // Identical puzzles are always caught, and close neighbors are unless they're cleared.
  claim before print_findings(_, pairs, _) { has_all_twins(pairs.matches(), pictures) }
  claim before print_findings(_, pairs, _) { lacks_just_the_cleared(pairs, listed, pictures) }
  claim before print_findings(_, pairs, _) {
    has_unlisted_neighbors(pairs, listed, pictures, options.threshold)
  }

  // The summary's counts are true.
  claim before print_summary(summary) { counts_the_pairs(summary, options) }
  claim before print_summary(summary) {
    counts_the_misses(summary, pictures, old input.chosen, options.threshold)
  }

  // It only succeeds if it printed each once, and no output was lost on either stream.
  claim if succeeds {
    print_findings.calls.size == 1 and print_summary.calls.size == 1
  }

  claim if succeeds { io.write_stdout never failed _ }
  claim if succeeds {
    Stderr.write returned :done and not Stderr.write returned :failed(_)
  }

  // What's left is saved, only after all the output, and the run can't fail once that's done.
  claim before book.save(_, puzzles, ids) {
    puzzles.gallery() == pictures and print_summary returned _ and are_left(ids, options)
  }

  claim if succeeds and options.save is not none { book.save returned _ }
  claim if fails { book.save never returned _ }

  // The list of cleared pairs is never saved over, and only the save touches a file.
  claim never uses files except [book.save, io.is_same_file]
  claim before book.save(path, _, _) {
    if options.cleared is some(list) { last io.is_same_file(list.path(), path) returned false }
  }

  var puzzles = take input.puzzles
  (found, figures) = survey(edit puzzles, take input.order, input.chosen, options.threshold)
  pairs = cleared.leave_out(take found, take input.listed)
  proof cleared.the_rest_stay(pairs, listed, pictures)
  kept = print_findings(puzzles, pairs, options)
  print_summary(summarize(puzzles, figures, pairs, kept, options))
  save_if_asked(puzzles, kept, options) catch cause { fail Unsaved { cause } }
}

type Unsaved { cause: io.Error }

fn summarize(
  puzzles: Catalog,
  figures: Figures,
  pairs: Uncleared,
  kept: [u32],
  options: Options,
) -> Summary {
  Summary {
    puzzles: puzzles.count,
    index_bytes: figures.index_bytes,
    crowded_buckets: figures.effort.crowded_buckets,
    comparisons: figures.effort.comparisons,
    pairs: pairs.size(),
    cleared: if options.cleared is none { none } else { pairs.cleared.size },
    threshold: options.threshold,
    sample: figures.sample,
    planted: figures.planted,
    dropped: if options.weed { puzzles.count - kept.size } else { none },
  }
}

fn save_if_asked(puzzles: Catalog, kept: [u32], options: Options) {
  file = options.save else return

  // This is asked again, as it may have had no answer at the start, or a link may have moved.
  if options.saves_over_list() { fail io.error(file.path(), :changed) }
  book.save(file.path(), puzzles, kept)
}
