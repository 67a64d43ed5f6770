// Reads or generates a catalog of nonograms. The pairs that look alike go to standard output, and a
// summary to standard error.
import cli
import io
import ./book
import ./cleared
import ./index { Index }
import ./loading { Input, load }
import ./matches { are_ascending, are_close, has_all_twins }
import ./misses
import ./options { Options, read_options }
import ./printing { print_findings, print_summary }
import ./report { Summary }
import ./sampler { Sampler }
import ./search

fn run(options: Options, take input: Input) {
  proved require input.chosen.ids.size <= input.puzzles.count,
    input.chosen.is_among(input.puzzles.count)

  // Every pair is of two different puzzles and meets the threshold, and none is there twice.
  claim before print_findings(puzzles, pairs, _) {
    are_close(pairs.matches(), puzzles.gallery(), options.threshold)
      and are_ascending(pairs.matches())
  }

  // Identical puzzles are always caught, whatever is listed as cleared.
  claim before print_findings(puzzles, pairs, _) {
    has_all_twins(pairs.matches(), puzzles.gallery())
  }

  // A close pair that shares a bucket of at most 65 is found, and it's printed unless it's listed.
  // The limit is written out, so that lowering `default_reach` can't weaken this claim.
  claim before print_findings(puzzles, pairs, _) {
    any search.find(_, _, _, _) returned found {
      search.has_close_neighbors(
        found.pairs.matches(),
        puzzles.gallery(),
        options.threshold,
        reach: 64,
      )
        and every one in found.pairs.matches() {
          pairs.matches().has(one) or (old input.listed).has(one.pair)
        }
    }
  }

  // Just the cleared pairs are left out of what's printed or weeded, and the summary counts them.
  claim before print_findings(puzzles, pairs, _) {
    any search.find(_, _, _, _) returned found {
      pairs.matches() == found.pairs.matches()
        .filter(one => not cleared.is_cleared(one.pair, old input.listed, puzzles.gallery()))
    }
  }

  claim before print_summary(summary) {
    any print_findings(_, pairs, _) returned _ {
      summary.pairs == pairs.matches().size and any search.find(_, _, _, _) returned found {
        if summary.cleared is some(count) {
          options.cleared is not none and count == found.pairs.matches().size - pairs.matches().size
        } else {
          options.cleared is none
        }
      }
    }
  }

  // The sample's misses are those that exhaustive comparison finds. A cleared pair isn't one.
  claim before print_summary(summary) {
    any search.find(_, _, _, _) returned found {
      summary.sample.is_exhaustive(
        (old input.puzzles).gallery(),
        old input.chosen,
        options.threshold,
        found.pairs.matches(),
      )
    }
  }

  // That's all of the catalog that was loaded, and it's printed once.
  claim before print_findings(puzzles, _, _) { puzzles.gallery() == (old input.puzzles).gallery() }
  claim if succeeds {
    print_findings.calls.size == 1 and print_summary.calls.size == 1
  }

  // It only succeeds if no output was lost, on either stream.
  claim if succeeds { io.write_stdout never failed _ }
  claim if succeeds {
    Stderr.write returned :done and not Stderr.write returned :failed(_)
  }

  // What's left is saved, only after all the output, and the run can't fail once that's done.
  claim before book.save(_, puzzles, ids) {
    puzzles.gallery() == (old input.puzzles).gallery()
      and print_summary returned _
      and any print_findings(_, _, given) returned left {
        given.weed == options.weed and ids == left
      }
  }

  // The list of cleared pairs is never saved over.
  claim before book.save(path, _, _) {
    if options.cleared is some(list) { last io.is_same_file(list.path(), path) returned false }
  }

  claim if succeeds and options.save is not none { book.save returned _ }
  claim if fails { book.save never returned _ }
  claim never uses files except [book.save, io.is_same_file]

  spec listed = input.listed
  threshold = options.threshold
  var puzzles = take input.puzzles
  chosen = input.chosen
  sample = Sampler.of(chosen, puzzles.pictures(chosen.ids), threshold)
  (index, close_counts) = Index.of(puzzles, take input.order, sample)
  index_bytes = index.size_in_bytes()

  found = search.find(edit puzzles, take index, threshold, search.default_reach)

  // A cleared pair wasn't missed, so the misses are counted before any is left out.
  measured = misses.in_sample(chosen, close_counts, found.pairs)
  proof misses.misses_are_the_rest(
    measured,
    close_counts,
    puzzles.gallery(),
    chosen,
    threshold,
    found.pairs.matches(),
  )
  planted = misses.among_plants(puzzles, threshold, found.pairs)

  pairs = cleared.leave_out(take found.pairs, take input.listed)
  proof cleared.the_rest_stay(pairs, listed, puzzles.gallery())
  kept = print_findings(puzzles, pairs, options)

  summary = Summary {
    puzzles: puzzles.count,
    index_bytes,
    crowded_buckets: found.effort.crowded_buckets,
    comparisons: found.effort.comparisons,
    pairs: pairs.size(),
    cleared: if options.cleared is none { none } else { pairs.cleared.size },
    threshold,
    sample: measured,
    planted,
    dropped: if options.weed { puzzles.count - kept.size } else { none },
  }

  print_summary(summary)
  if options.save is some(file) {
    {
      // This is asked again, as it may have had no answer at the start, or a link may have moved.
      if options.saves_over_list() { fail io.error(file.path(), :changed) }
      book.save(file.path(), puzzles, kept)
    } catch cause {
      fail Unsaved { cause }
    }
  }
}

type Unsaved { cause: io.Error }

fn main() -> u8 {
  claim run called or cli.report called or load failed _
  claim before run(_, input) { load returned input }
  claim if load failed _ { result == 2 and io.write_stdout never called }
  claim if run failed _ { result == 1 }

  options = read_options() catch e { return cli.report(e) }
  input = load(options) catch e { return io.report(2, "lookalikes: {e}") }
  run(options, input) catch e {
    return match e {
      io.Error(cause) => io.report(1, "lookalikes: the output is incomplete: {cause}")
      Unsaved(unsaved) => io.report(1, "lookalikes: the puzzles couldn't be saved: {unsaved.cause}")
    }
  }

  0
}
