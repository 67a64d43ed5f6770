// Why two sketches differ in no more bits than their pictures have unshared patches.
part of sketch

spec fn bits_apart(ours: Sketch, theirs: Sketch, words: Int) -> Int {
  require 0 <= words <= parity_words

  if words == 0 { return 0 }
  bits_apart(ours, theirs, words - 1)
    + (ours.words[words - 1] ^ theirs.words[words - 1]).count_ones()
}

// How many of the first bits differ, counting only a's first windows and b's.
spec fn parities_apart(a: Picture, a_windows: Int, b: Picture, b_windows: Int, bits: Int) -> Int {
  if bits <= 0 { return 0 }
  parities_apart(a, a_windows, b, b_windows, bits - 1)
    + Int(is_odd(a, a_windows, bits - 1) != is_odd(b, b_windows, bits - 1))
}

proof fn one_window_more(a: Picture, b: Picture, window: Size, bits: Size) {
  spec (ours, theirs) = (view_at(a, window), view_at(b, window))
  claim parities_apart(a, window + 1, b, window + 1, bits)
    <= parities_apart(a, window, b, window, bits)
      + if ours == theirs {
        0
      } else {
        Int(is_mixed(ours) and bit_of(ours) < bits)
          + Int(is_mixed(theirs) and bit_of(theirs) < bits)
      }

  if bits > 0 { one_window_more(a, b, window, bits - 1) }
}

proof fn row_is_near(a: Picture, b: Picture, y: Size, end: Size) {
  require y < span, end <= span
  claim parities_apart(a, span * y + end, b, span * y + end, parity_bits)
    <= parities_apart(a, span * y, b, span * y, parity_bits)
      + range_list(0, end).count(x => is_patch(a, x, y))
      + range_list(0, end).count(x => is_patch(b, x, y))
      - 2 * range_list(0, end).count(x => is_shared(a, b, x, y))

  if end > 0 {
    row_is_near(a, b, y, end - 1)
    one_window_more(a, b, span * y + end - 1, parity_bits)
    patches.views_are_windows(a, b, end - 1, y)
    patches.views_are_windows(b, a, end - 1, y)
  }
}

proof fn none_are_apart_at_first(a: Picture, b: Picture, bits: Size) {
  claim parities_apart(a, 0, b, 0, bits) == 0

  if bits > 0 { none_are_apart_at_first(a, b, bits - 1) }
}

proof fn rows_are_near(a: Picture, b: Picture, end: Size) {
  require end <= span
  claim parities_apart(a, span * end, b, span * end, parity_bits)
    <= range_list(0, end).sum(y => patches_in_row(a, y))
      + range_list(0, end).sum(y => patches_in_row(b, y))
      - 2 * range_list(0, end).sum(y => shared_in_row(a, b, y))

  if end == 0 {
    none_are_apart_at_first(a, b, parity_bits)
  } else {
    rows_are_near(a, b, end - 1)
    row_is_near(a, b, end - 1, span)
  }
}

proof fn bits_are_parities(ours: Sketch, theirs: Sketch, a: Picture, b: Picture, words: Size) {
  require ours.is_of(a), theirs.is_of(b), words <= parity_words
  claim bits_apart(ours, theirs, words)
    == parities_apart(a, window_count, b, window_count, 32 * words)

  if words > 0 {
    bits_are_parities(ours, theirs, a, b, words - 1)
    (first, differing) = (32 * (words - 1), ours.words[words - 1] ^ theirs.words[words - 1])
    prove every x in 0..32 {
      has_bit32(differing, x)
        == (is_odd(a, window_count, first + x) != is_odd(b, window_count, first + x))
    }

    prove every end in 0..=32 {
      parities_apart(a, window_count, b, window_count, first + end)
        == parities_apart(a, window_count, b, window_count, first)
          + range_list(0, end).count(x => has_bit32(differing, x))
    }

    patches.ones_are_bits(differing)
  }
}

proof fn close_sketches_are_near(
  ours: Sketch,
  theirs: Sketch,
  a: Picture,
  b: Picture,
  threshold: Percent,
) {
  require ours.is_of(a), theirs.is_of(b), looks_alike(a, b, threshold)
  claim (100 + threshold) * bits_apart(ours, theirs, parity_words)
    <= (100 - threshold) * (patch_count(a) + patch_count(b))

  bits_are_parities(ours, theirs, a, b, parity_words)
  rows_are_near(a, b, span)
}
