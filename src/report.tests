import ./fixtures
import ./pairs { Pair }

fn line(shared: u32, total: u32) -> Text {
  puzzles = fixtures.catalog_of(List.filled(8, Picture.blank()))
  pair_line(puzzles, Match { pair: Pair.of(7, 3), overlap: Overlap { shared, total } }, :pairs)
}

test line {
  420, 480   => "3 7 87.5% 420/480\n"
  2, 3       => "3 7 66.6% 2/3\n"
  1023, 1024 => "3 7 99.9% 1023/1024\n"
  9, 9       => "3 7 100.0% 9/9\n"
  0, 0       => "3 7 100.0% 0/0\n"
}

test "a drawing points out the rows that differ" {
  var dot = Picture.blank()
  dot.flip(0, 1)
  rows = drawing(Picture.blank(), dot).lines().map(row => "{row}")
  blank = ". ".repeat(30)
  expect rows.size == 31
  expect rows[0] == "{blank}     {blank.trim_end()}"
  expect rows[1] == "{blank} <-> ##{blank[2..].trim_end()}"
}

test "a sample with no misses doesn't promise that there are none" {
  expect estimate_text(Sample { size: 99, tally: Tally { close: 20, missed: 0 }, worth: 20.0 }, 100)
    == "about 0.0% (0.0% to 16.2%, with 95% confidence)"
  expect estimate_text(Sample { size: 99, tally: Tally { close: 0, missed: 0 }, worth: 0.0 }, 100)
    == "unknown, as the sample has no close pairs"
}

// This is the sample of `--edits 4 --copies 50 --sample 10000`, a run that misses 16 planted pairs.
test "a large sample with no misses doesn't round its interval down to nothing" {
  sample = Sample { size: 10_000, tally: Tally { close: 9951, missed: 0 }, worth: 9951.0 }
  expect estimate_text(sample, 1_000_000) == "about 0.0% (0.0% to 0.1%, with 95% confidence)"
}

test "a sample of the whole catalog needs no interval, but still needs a close pair" {
  expect estimate_text(Sample { size: 99, tally: Tally { close: 29, missed: 1 }, worth: 9.0 }, 99)
    == "about 3.4% (measured on all pairs)"
  expect estimate_text(Sample { size: 99, tally: Tally { close: 0, missed: 0 }, worth: 0.0 }, 99)
    == "unknown, as the sample has no close pairs"
}

// Reads the percentages that have a decimal place, in tenths of a percent.
fn tenths_in(text: Str) -> List<Int> {
  text.words().filter_map(word => {
    (whole, tenth) = word.trim_chars(ascii_set("(%,")).cut('.')
    10 * (try whole.to_int()) + (try (try tenth).to_int())
  })
}

test "the printed interval is never surer than the sample allows" (
  found: u32,
  missed: u32,
  pairs_together: u8,
) {
  close = Int(found) + missed
  worth = F64(close) / F64(Int(pairs_together) + 1)
  sample = Sample { size: close, tally: Tally { close, missed }, worth }
  estimate = sample.miss_rate() else return
  [rate, low, high] =
    tenths_in(estimate_text(sample, close + 1)) else panic("it has a rate and two ends")

  // It never shrinks to a point, or leaves out the rate that was measured.
  expect 0 <= low < high <= 1000 and low <= rate <= high
  expect low * close <= 1000 * Int(missed) <= high * close

  // It covers the unrounded interval, with at most a tenth to spare at each end.
  expect F64(low) <= 1000.0 * estimate.low <= F64(low + 1)
  expect F64(high - 1) <= 1000.0 * estimate.high <= F64(high)
}

test "the summary has each figure in its place" {
  summary = Summary {
    puzzles: 10_000,
    index_bytes: 2_880_096,
    crowded_buckets: 1,
    comparisons: 123_456,
    pairs: 290,
    threshold: 75,
    sample: Sample { size: 2000, tally: Tally { close: 29, missed: 1 }, worth: 29.0 },
    planted: Planted { copies: 500, tally: Tally { close: 280, missed: 3 } },
  }

  expect summary.lines().join("\n") == """
    puzzles:     10,000, including 500 planted copies
    index:       288 bytes a puzzle, with 1 crowded bucket
    comparisons: 123,456
    pairs:       290 at 75% similarity or more
    planted:     missed 3 of 280 close pairs
    sample:      missed 1 of 29 close pairs, comparing 2,000 puzzles with all others
    miss rate:   about 3.4% (0.6% to 17.2%, with 95% confidence)
    """
  expect Summary { ..summary, dropped: 1200 }.lines()
    == summary.lines() + ["weeded:      dropped 1,200, kept 8,800"]
  expect Summary { ..summary, cleared: 1204 }.lines()
    == summary.lines()[..4] + ["cleared:     1,204"] + summary.lines()[4..]
}
