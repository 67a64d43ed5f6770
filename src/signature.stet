// MinHash signatures. The more patches two pictures share, the more of their signatures agree.
//
// Each patch is hashed once, into one of the bins, and each bin keeps its least hash. Two pictures
// have the same least hash in a bin about as often as their similarity says.
import random
import ./patches { Patches }
import ./picture { Picture }

// A band of 8 bins agrees about one time in 9 at a similarity of 75%, so 24 bands find about 19 of
// 20 such pairs, and nearly all that are closer.
pub const band_count = 24
const bins_per_band = 8
const bin_count = band_count * bins_per_band
const bits_per_bin = 4

// The bits that are kept of one band's bins.
pub type Key = u32

pub type Signature = [Key; band_count]

type Bin = u8 where it < bin_count

// A hash has only 31 bits, so it's always less than this.
const empty: u32 = 0xffff_ffff

// An empty bin borrows from the first bin in its list that isn't empty. Every picture uses the same
// lists, so that similar ones borrow alike. Each bin has its own order, since a run of empty bins
// that all borrowed from one neighbor would make a band too easy to match.
const lenders: List<List<Bin>> = List.filled_by(bin_count, bin => shuffled_bins(bin))

fn shuffled_bins(seed: Int) -> List<Bin> {
  var bins: List<Bin> = List.filled_by(bin_count, bin => u8(bin)), rng = random.new(seed)
  rng.shuffle(edit bins)
  bins
}

// This is SplitMix64's finalizer. Patches differ in few bits, and a weaker mix would leave their
// hashes related.
pub inline fn hash(value: u32) -> u64 {
  var mixed = (u64(value) + 1) *% 0x9e37_79b9_7f4a_7c15
  mixed = (mixed ^ (mixed >> 30)) *% 0xbf58_476d_1ce4_e5b9
  mixed = (mixed ^ (mixed >> 27)) *% 0x94d0_49bb_1331_11eb
  mixed ^ (mixed >> 31)
}

pub simd fn of(picture: Picture) -> Signature {
  var least = [empty; bin_count]
  Patches.of(picture).for_each(patch => {
    hashed = hash(patch)
    bin = Int(hashed.mul_high(bin_count))
    least[bin] = min(least[bin], u32(hashed & 0x7fff_ffff))
  })

  var keys = [u32(0); band_count]
  for band in 0..band_count {
    for place in 0..bins_per_band {
      bin = band * bins_per_band + place
      kept = if least[bin] != empty { least[bin] } else { borrowed(least, bin) }
      keys[band] |= (kept % (1 << bits_per_bin)) << (place * bits_per_bin)
    }
  }

  keys
}

// Only a blank picture has nothing to borrow, and all of those get the same signature.
inline fn borrowed(least: [u32; bin_count], bin: Int) -> u32 {
  for lender in lenders[bin] {
    if least[lender] != empty { return least[lender] }
  }

  empty
}
