// A sketch fits in one cache line, and shows that most pairs are too far apart to be worth fetching
// their pictures for.
//
// Each patch belongs to one of its bits, which says whether the picture has an odd number of those.
// If two sketches differ in a bit, then one of the pictures has a patch there that the other lacks.
part proofs/sketch

import ./lanes { Words, lane_count }
import ./patches { Percent, is_mixed, span, view_at, window_count }
import ./picture { Picture }
import ./ranking { bin_of, rank_of }
import ./similarity {
  is_patch, is_shared, looks_alike, patch_count, patches_in_row, shared_count, shared_in_row,
}

pub const parity_words = lane_count - 1

const parity_mask: Words = lanes.words(k => if k < parity_words { ~u32(0) } else { 0 })

// The last word is the number of patches.
pub data Sketch { words: Words }

pub inline fn Sketch.blank() -> Sketch { Sketch { words: [0; lane_count] } }

pub const parity_bits = 32 * parity_words

// A bin's patches are split three ways by their digits.
pub spec fn way_of(patch: Int) -> Int {
  digit = rank_of(patch) % 16
  if digit < 7 { 0 } else if digit < 13 { 1 } else { 2 }
}

// The bit that a patch belongs to.
pub spec fn bit_of(patch: Int) -> Int {
  opaque

  claim result >= 0

  bin_of(patch) / 2 * 5 + if way_of(patch) == 2 { 4 } else { bin_of(patch) % 2 * 2 + way_of(patch) }
}

// Whether an odd number of the patches in the first few windows belong to a bit.
pub spec fn is_odd(picture: Picture, windows: Int, bit: Int) -> Bool {
  if windows <= 0 { return false }
  view = view_at(picture, windows - 1)
  is_odd(picture, windows - 1, bit) != (is_mixed(view) and bit_of(view) == bit)
}

pub spec fn Sketch.is_of(self, picture: Picture) -> Bool {
  @words[parity_words] == patch_count(picture) and every bit in 0..parity_bits {
    has_bit32(@words[bit / 32], bit % 32) == is_odd(picture, window_count, bit)
  }
}

// This is true of every pair that meets the threshold, and of few others.
//
// Between them, a pair's sizes count each shared patch twice and each of the others once. So it
// meets the threshold t just if those others are at most (100 - t) / (100 + t) of the two sizes.
pub inline fn Sketch.may_meet(self, other: Sketch, threshold: Percent) -> Bool {
  claim every a: Picture, b: Picture {
    if @is_of(a) and other.is_of(b) and looks_alike(a, b, threshold) { result }
  }

  differing = lanes.words(k => (@words[k] ^ other.words[k]) & parity_mask[k])
  var unshared: u32 = 0
  for k in 0..lane_count {
    invariant unshared == bits_apart(self, other, min(k, parity_words))

    unshared += u32(differing[k].count_ones())
  }

  sizes = Int(@words[parity_words]) + Int(other.words[parity_words])
  prove every a: Picture, b: Picture {
    if @is_of(a) and other.is_of(b) and looks_alike(a, b, threshold) {
      (100 + threshold) * unshared <= (100 - threshold) * sizes
    }
  } by {
    close_sketches_are_near(self, other, a, b, threshold)
  }

  (100 + threshold) * Int(unshared) <= (100 - threshold) * sizes
}
