// The text of the results.
import ./catalog { Catalog, Count }
import ./matches { Match }
import ./misses { Planted, Sample, Tally }
import ./pairs { Pair }
import ./patches { Overlap, Percent }
import ./picture { Picture, side }

pub data Summary {
  puzzles: Count,
  index_bytes: Int,
  crowded_buckets: Int,
  comparisons: Int,
  pairs: Int,
  // How many more were found but left out, if there's a list of cleared pairs.
  cleared: Size? = none,
  threshold: Percent,
  sample: Sample,
  // A file has no planted copies.
  planted: Planted?,
  // How many puzzles were dropped, if the catalog was weeded.
  dropped: Size? = none,
}

// How matches are listed: as pairs, or as puzzles to drop.
pub type Listing = pairs | drops

// A match's puzzles, from left to right.
fn Listing.sides(self, pair: Pair) -> [u32; 2] {
  match self {
    :pairs => [pair.first, pair.second]
    :drops => [pair.second, pair.first]
  }
}

// A line for each pair, and perhaps a drawing of it.
pub fn pairs_text(puzzles: Catalog, matches: [Match], listing: Listing, draw: Bool) -> Text {
  ids = if draw { matches.flat_map(found => listing.sides(found.pair).list()) } else { [] }

  pictures = puzzles.pictures(ids)
  var text = ""
  for at, found in matches {
    text.add(pair_line(puzzles, found, listing))
    if draw { text.add(drawing(pictures[2 * at], pictures[2 * at + 1])) }
  }

  text
}

// As in "17 523 87.5% 420/480", or "drop 523 keep 17 87.5% 420/480".
fn pair_line(puzzles: Catalog, found: Match, listing: Listing) -> Text {
  sides = listing.sides(found.pair)
  (left, right, overlap) = (puzzles.name(sides[0]), puzzles.name(sides[1]), found.overlap)

  // This rounds down, so that only identical pictures get 100%.
  tenths = if overlap.total == 0 { 1000 } else { 1000 * Int(overlap.shared) / Int(overlap.total) }
  similarity = "{tenths / 10}.{tenths % 10}% {overlap.shared}/{overlap.total}"
  match listing {
    :pairs => "{left} {right} {similarity}\n"
    :drops => "drop {left} keep {right} {similarity}\n"
  }
}

// Draws two pictures side by side, with an arrow between the rows that differ.
pub fn drawing(left: Picture, right: Picture) -> Text {
  var text = ""
  for y in 0..side {
    gap = if left.rows[y] == right.rows[y] { "     " } else { " <-> " }
    text.add("{left.row_text(y)}{gap}{right.row_text(y).trim_end()}\n")
  }

  text + "\n"
}

pub fn Summary.lines(self) -> List<Text> {
  bytes_each = @index_bytes / @puzzles
  including = if @planted is some(planted) {
    ", including {planted.copies.with_noun("planted copy", "planted copies")}"
  } else {
    ""
  }

  crowded = @crowded_buckets.with_noun("crowded bucket", "crowded buckets")
  sampled = @sample.size.with_noun("puzzle", "puzzles")
  var lines: List<Text> = [
    "puzzles:     {@puzzles.with_commas()}{including}",
    "index:       {bytes_each} bytes a puzzle, with {crowded}",
    "comparisons: {@comparisons.with_commas()}",
    "pairs:       {@pairs.with_commas()} at {@threshold}% similarity or more",
  ]

  if @cleared is some(cleared) { lines.push("cleared:     {cleared.with_commas()}") }
  if @planted is some(planted) { lines.push("planted:     {misses_text(planted.tally)}") }
  lines.push("sample:      {misses_text(@sample.tally)}, comparing {sampled} with all others")
  lines.push("miss rate:   {estimate_text(@sample, @puzzles)}")
  if @dropped is some(dropped) {
    lines.push(
      "weeded:      dropped {dropped.with_commas()}, kept {(@puzzles - dropped).with_commas()}"
    )
  }

  lines
}

fn misses_text(tally: Tally) -> Text {
  "missed {tally.missed.with_commas()} of {tally.close.with_noun("close pair", "close pairs")}"
}

fn estimate_text(sample: Sample, puzzles: Size) -> Text {
  estimate = sample.miss_rate() else return "unknown, as the sample has no close pairs"
  if sample.size == puzzles {
    return "about {percent(estimate.rate)} (measured on all pairs)"
  }

  // The ends are rounded outward, or a narrow interval could shrink to "0.0% to 0.0%".
  low = (1000.0 * estimate.low).floor() / 1000.0
  high = (1000.0 * estimate.high).ceil() / 1000.0
  "about {percent(estimate.rate)} ({percent(low)} to {percent(high)}, with 95% confidence)"
}

fn percent(rate: F64) -> Text { "{(100.0 * rate).to_fixed(1)}%" }
