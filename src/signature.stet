// MinHash signatures. The more patches two pictures share, the more of their signatures agree.
//
// Each patch is hashed once, into one of the bins, and each bin keeps its least hash. Two pictures
// have the same least hash in a bin about as often as their similarity says.
//
// A whole batch is signed at once, with a bit for each member. A bin goes through the batch's
// patches from the least hash up, and each member keeps the first that it owns.
import random
import cpu/simd512
import ./batch { Batch, Column, Plane }
import ./census { Census }
import ./lanes { lane_count }
import ./patches { Patch }
import ./ranking { Ranking, bin_count }
import ./sketch { Sketch, parity_words }

// A band of 8 bins agrees about one time in 9 at a similarity of 75%, so 24 bands find about 19 of
// 20 such pairs, and nearly all that are closer.
const bins_per_band = 8
pub const band_count = bin_count / bins_per_band

// The bits that are kept of a bin's least hash are its digit.
const bits_per_bin = 4
const digit_count = 1 << bits_per_bin

type Lender = u8 where it < bin_count

// An empty bin borrows from the first bin in its list that isn't empty. Every picture uses the same
// lists, so that similar ones borrow alike. Each bin has its own order, since a run of empty bins
// that all borrowed from one neighbor would make a band too easy to match.
const lenders: List<List<Lender>> = List.filled_by(bin_count, bin => shuffled_bins(bin))

fn shuffled_bins(seed: Int) -> List<Lender> {
  var bins: List<Lender> = List.filled_by(bin_count, bin => u8(bin)), rng = random.new(seed)
  rng.shuffle(edit bins)
  bins
}

const nobody: Plane = [0; lane_count]
const everybody: Plane = [~u32(0); lane_count]

// Which members have a patch in a bin, and their digits, which are 0 for the others. For sketches,
// a bin's patches are split three ways by their digits, with a parity for each.
data Bin { filled: Plane, digit: [Plane; bits_per_bin], parities: [Plane; 3] }

// Signs one batch after another.
pub type Signer {
  // For each band and each member of the last batch, the digits of the band's bins.
  pub readonly keys: List<Column>,
  census: Box<Census>,
  patches: List<Patch>,
  ranking: Ranking,
  bins: [Bin; bin_count],
}

pub fn Signer.new() -> Signer {
  Signer {
    keys: List.filled(band_count, [nobody; batch.sheet_count]),
    census: Census.new(),
    patches: [],
    ranking: Ranking.new(),
    bins: [Bin { filled: nobody, digit: [nobody; bits_per_bin], parities: [nobody; 3] }; bin_count],
  }
}

pub fn Signer.sign(edit self, pictures: Batch, edit sketches: [Sketch]) {
  require sketches.size == pictures.size()

  count = @census.list(pictures, edit @patches)
  @ranking.sort(@patches[..count])
  fill_bins(@census.value, @ranking, edit @bins)
  make_keys(@bins, edit @keys)
  make_sketches(@bins, pictures, edit sketches)
}

// A digit as planes. Its set bits and the way that it goes are `everybody`, and the rest `nobody`.
data DigitPlanes { bits: [Plane; bits_per_bin], ways: [Plane; 3] }

const digit_planes: List<DigitPlanes> = List.filled_by(digit_count, digit => {
  var planes = DigitPlanes { bits: [nobody; bits_per_bin], ways: [nobody; 3] }
  for bit in 0..bits_per_bin {
    if (digit >> bit) & 1 == 1 { planes.bits[bit] = everybody }
  }

  // The third way is half as wide, as two bins share a bit for it.
  planes.ways[if digit < 7 { 0 } else if digit < 13 { 1 } else { 2 }] = everybody
  planes
})

simd fn fill_bins(census: Census, ranked: Ranking, edit bins: [Bin; bin_count]) {
  proved require ranked.is_sorted()

  simd512.enable()
  for bin in 0..bin_count {
    var filled = nobody, digit = [nobody; bits_per_bin], parities = [nobody; 3]
    for at in 0..ranked.size(bin) {
      (patch, hashed) = ranked.patch(bin, at)
      owners = census.owners(patch)
      planes = digit_planes[hashed % digit_count]
      keepers = lanes.words(k => owners[k] & ~filled[k])
      for k in 0..lane_count { filled[k] |= owners[k] }
      for bit in 0..bits_per_bin {
        for k in 0..lane_count { digit[bit][k] |= keepers[k] & planes.bits[bit][k] }
      }

      for way in 0..3 {
        for k in 0..lane_count { parities[way][k] ^= owners[k] & planes.ways[way][k] }
      }
    }

    bins[bin].filled = filled
    for bit in 0..bits_per_bin { bins[bin].digit[bit] = digit[bit] }
    for way in 0..3 { bins[bin].parities[way] = parities[way] }
  }
}

simd fn make_keys(bins: [Bin; bin_count], edit keys: [Column]) {
  var inked = nobody
  for bin in bins {
    for k in 0..lane_count { inked[k] |= bin.filled[k] }
  }

  var planes = [nobody; bins_per_band * bits_per_bin]
  for band in 0..band_count {
    for place in 0..bins_per_band {
      digit = own_or_borrowed(bins, band * bins_per_band + place, inked)
      for bit in 0..bits_per_bin { planes[place * bits_per_bin + bit] = digit[bit] }
    }

    batch.transpose(bit => planes[bit], edit keys[band])
  }
}

// Only a blank picture has nothing to borrow, and all of those get digits with every bit set.
inline fn own_or_borrowed(bins: [Bin; bin_count], bin: Int, inked: Plane) -> [Plane; bits_per_bin] {
  var digit = [nobody; bits_per_bin], needy = lanes.words(k => inked[k] & ~bins[bin].filled[k])
  for bit in 0..bits_per_bin {
    digit[bit] = lanes.words(k => bins[bin].digit[bit][k] | ~inked[k])
  }

  for lender in lenders[bin] {
    if not lanes.any_lane(k => needy[k] != 0) { break }
    for bit in 0..bits_per_bin {
      for k in 0..lane_count { digit[bit][k] |= needy[k] & bins[lender].digit[bit][k] }
    }

    for k in 0..lane_count { needy[k] &= ~bins[lender].filled[k] }
  }

  digit
}

fn make_sketches(bins: [Bin; bin_count], pictures: Batch, edit sketches: [Sketch]) {
  // The last word is left with the counts.
  var words = List.filled(lane_count, pictures.patch_counts)
  for word in 0..parity_words { make_parity_word(bins, word, edit words[word]) }
  gather_sketches(words, edit sketches)
}

simd fn gather_sketches(words: [Column], edit sketches: [Sketch]) {
  require words.size == lane_count

  for sheet in 0..sketches.size.ceil_div(lane_count) {
    var by_word = [nobody; lane_count]
    for word in 0..lane_count { by_word[word] = words[word][sheet] }
    by_member = lanes.transposed(by_word)
    for k, edit sketch in sketches.chunk_up_to(sheet, lane_count) { sketch.words = by_member[k] }
  }
}

// Each pair of bins has five bits: two for each bin alone, and one for both.
simd fn make_parity_word(bins: [Bin; bin_count], word: Size, edit column: Column) {
  var planes = [nobody; 32]
  for at, edit plane in planes {
    (pair, place) = ((32 * word + at) / 5, (32 * word + at) % 5)
    plane = if place < 4 {
      bins[2 * pair + place / 2].parities[place % 2]
    } else {
      lanes.words(k => bins[2 * pair].parities[2][k] ^ bins[2 * pair + 1].parities[2][k])
    }
  }

  batch.transpose(bit => planes[bit], edit column)
}
