// A sketch fits in one cache line, and shows that most pairs are too far apart to be worth fetching
// their pictures for.
//
// Each patch belongs to one of its bits, which says whether the picture has an odd number of those.
// If two sketches differ in a bit, then one of the pictures has a patch there that the other lacks.
import ./lanes { Words, lane_count }
import ./patches { Percent }

pub const parity_words = lane_count - 1

const parity_mask: Words = lanes.words(k => if k < parity_words { ~u32(0) } else { 0 })

// The last word is the number of patches.
pub data Sketch { words: Words }

pub inline fn Sketch.blank() -> Sketch { Sketch { words: [0; lane_count] } }

// This is true of every pair that meets the threshold, and of few others.
//
// Between them, a pair's sizes count each shared patch twice and each of the others once. So it
// meets the threshold t just if those others are at most (100 - t) / (100 + t) of the two sizes.
pub inline fn Sketch.may_meet(self, other: Sketch, threshold: Percent) -> Bool {
  differing = lanes.words(k => (@words[k] ^ other.words[k]) & parity_mask[k])
  var unshared: u32 = 0
  for k in 0..lane_count { unshared += u32(differing[k].count_ones()) }

  sizes = Int(@words[parity_words]) + Int(other.words[parity_words])
  (100 + threshold) * Int(unshared) <= (100 - threshold) * sizes
}
