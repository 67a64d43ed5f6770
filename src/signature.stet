// MinHash signatures. The more patches two pictures share, the more of their signatures agree.
//
// Each patch is hashed once, into one of the bins, and each bin keeps its least hash. Two pictures
// have the same least hash in a bin about as often as their similarity says.
//
// A whole batch is signed at once, with a bit for each member. A bin goes through the batch's
// patches from the least hash up, and each member keeps the first that it owns.
part proofs/signature

import random
import cpu/simd512
import ./batch {
  Batch, Column, Member, Plane, batch_capacity, both, either, has_member, unlike, without,
}
import ./census as censuses { Census, are_patches_of }
import ./lanes { lane_count }
import ./patches { Patch, has_patch, is_mixed, patch_bits, view_at, window_count }
import ./picture { Picture }
import ./ranking { Ranking, bin_count, bin_of, entries_in, entry_of, is_ascending, rank_of }
import ./sketch { Sketch, bit_of, is_odd, parity_words, way_of }

// A band of 8 bins agrees about one time in 9 at a similarity of 75%, so 24 bands find about 19 of
// 20 such pairs, and nearly all that are closer.
const bins_per_band = 8
pub const band_count = bin_count / bins_per_band

// The bits that are kept of a bin's least hash are its digit.
const bits_per_bin = 4
const digit_count = 1 << bits_per_bin

type Lender = u8 where it < bin_count

// An empty bin borrows from the first bin in its list that isn't empty. Every picture uses the same
// lists, so that similar ones borrow alike. Each bin has its own order, since a run of empty bins
// that all borrowed from one neighbor would make a band too easy to match.
const lenders: List<List<Lender>> = List.filled_by(bin_count, bin => shuffled_bins(bin))

fn shuffled_bins(seed: Int) -> List<Lender> {
  var bins: List<Lender> = List.filled_by(bin_count, bin => u8(bin)), rng = random.new(seed)
  rng.shuffle(edit bins)
  bins
}

const nobody: Plane = [0; lane_count]
const everybody: Plane = [~u32(0); lane_count]

// Which members have a patch in a bin, and their digits, which are 0 for the others. For sketches,
// a bin's patches are split three ways by their digits, with a parity for each.
data Bin { filled: Plane, digit: [Plane; bits_per_bin], parities: [Plane; 3] }

// Signs one batch after another.
pub type Signer {
  // For each band and each member of the last batch, the digits of the band's bins.
  pub readonly keys: List<Column>,
  census: Box<Census>,
  patches: List<Patch>,
  ranking: Ranking,
  bins: [Bin; bin_count],
}

pub fn Signer.new() -> Signer {
  Signer {
    keys: List.filled(band_count, [nobody; batch.sheet_count]),
    census: Census.new(),
    patches: [],
    ranking: Ranking.new(),
    bins: [Bin { filled: nobody, digit: [nobody; bits_per_bin], parities: [nobody; 3] }; bin_count],
  }
}

pub spec fn are_keys_of(keys: [Column], pictures: Batch) -> Bool {
  keys.size >= band_count and every band in 0..band_count {
    every member in 0..batch_capacity {
      keys[band][member / lane_count][member % lane_count] == key_of(pictures.picture(member), band)
    }
  }
}

pub fn Signer.sign(edit self, pictures: Batch, edit sketches: [Sketch]) {
  require sketches.size == pictures.size()
  proved require pictures.is_counted()

  // A member's keys and its sketch depend on its picture alone, and not on the rest of its batch.
  claim are_keys_of(@keys, pictures)
  claim every member, sketch in sketches { sketch.is_of(pictures.picture(member)) }

  count = @census.list(pictures, edit @patches)
  @ranking.sort(@patches[..count])
  fill_bins(@census.value, @ranking, @patches[..count], pictures, edit @bins)
  make_keys(@bins, pictures, edit @keys)
  make_sketches(@bins, pictures, edit sketches)
}

// A digit as planes. Its set bits and the way that it goes are `everybody`, and the rest `nobody`.
data DigitPlanes { bits: [Plane; bits_per_bin], ways: [Plane; 3] }

const digit_planes: List<DigitPlanes> = List.filled_by(digit_count, digit => {
  var planes = DigitPlanes { bits: [nobody; bits_per_bin], ways: [nobody; 3] }
  for bit in 0..bits_per_bin {
    if (digit >> bit) & 1 == 1 { planes.bits[bit] = everybody }
  }

  // The third way is half as wide, as two bins share a bit for it.
  planes.ways[if digit < 7 { 0 } else if digit < 13 { 1 } else { 2 }] = everybody
  planes
})

simd fn fill_bins(
  census: Census,
  ranked: Ranking,
  _patches: [Patch],
  _pictures: Batch,
  edit bins: [Bin],
) {
  // With a count that the compiler knows, it unrolls the loop 192 times, which is slower.
  proved require bins.size == bin_count
  proved require census.is_of(_pictures),
    are_patches_of(_patches, _pictures),
    ranked.is_of(_patches)
  claim are_bins_of(bins, _pictures)

  simd512.enable()
  for number in 0..bins.size {
    invariant every done in 0..number { bins[done].is_of(_pictures, done) }

    spec entries = ranked.bin(number)
    proof entries_are_patches(entries, _patches, number)
    var bin = Bin { filled: nobody, digit: [nobody; bits_per_bin], parities: [nobody; 3] }
    for at in 0..ranked.size(number) {
      invariant every member in 0..batch_capacity {
        bin.has_taken(member, _pictures.picture(member), entries[..at])
      }

      (patch, hashed) = ranked.patch(number, at)
      spec before = bin
      bin.add(census.owners(patch), hashed % digit_count)
      prove every member in 0..batch_capacity {
        bin.has_taken(member, _pictures.picture(member), entries[..at + 1])
      } by {
        censuses.owners_have_it(census, _pictures, member, patch)
        one_more_is_taken(before, bin, member, _pictures.picture(member), entries[..at + 1])
      }
    }

    proof all_are_taken(bin, entries, _patches, _pictures, number)
    bins[number] = bin
  }
}

// Adds a patch that comes after the bin's others.
inline fn Bin.add(edit self, owners: Plane, digit: Size) {
  require digit < digit_count
  claim every member in 0..batch_capacity {
    @follows(old self, member, has_member(owners, member), digit)
  }

  planes = digit_planes[digit]
  proof planes_spell_digit(digit)
  keepers = without(owners, @filled)
  @filled = either(@filled, owners)
  for bit in 0..bits_per_bin {
    @digit[bit] = either(@digit[bit], both(keepers, planes.bits[bit]))
  }

  for way in 0..3 {
    @parities[way] = unlike(@parities[way], both(owners, planes.ways[way]))
  }
}

simd fn make_keys(bins: [Bin; bin_count], pictures: Batch, edit keys: [Column]) {
  require keys.size >= band_count
  proved require are_bins_of(bins, pictures)
  claim are_keys_of(keys, pictures)

  var inked = nobody
  for number, bin in bins {
    invariant every member in 0..batch_capacity {
      has_member(inked, member) == fills_any(pictures.picture(member), number)
    }

    inked = either(inked, bin.filled)
  }

  var planes = [nobody; bins_per_band * bits_per_bin]
  for band in 0..band_count {
    invariant every done in 0..band {
      every member in 0..batch_capacity {
        keys[done][member / lane_count][member % lane_count]
          == key_of(pictures.picture(member), done)
      }
    }

    for place in 0..bins_per_band {
      invariant every at in 0..place * bits_per_bin {
        every member in 0..batch_capacity {
          has_member(planes[at], member) == key_bit(pictures.picture(member), band, at)
        }
      }

      digit = own_or_borrowed(bins, pictures, band * bins_per_band + place, inked)
      for bit in 0..bits_per_bin { planes[place * bits_per_bin + bit] = digit[bit] }
    }

    batch.transpose(bit => planes[bit], edit keys[band])
    prove every member in 0..batch_capacity {
      keys[band][member / lane_count][member % lane_count] == key_of(pictures.picture(member), band)
    } by {
      bits_make_key(
        keys[band][member / lane_count][member % lane_count],
        pictures.picture(member),
        band,
      )
    }
  }
}

// Only a blank picture has nothing to borrow, and all of those get digits with every bit set.
inline fn own_or_borrowed(
  bins: [Bin; bin_count],
  _pictures: Batch,
  bin: Size,
  inked: Plane,
) -> [Plane; bits_per_bin] {
  require bin < bin_count
  proved require are_bins_of(bins, _pictures)
  proved require every member in 0..batch_capacity {
    has_member(inked, member) == fills_any(_pictures.picture(member), bin_count)
  }

  claim every bit in 0..bits_per_bin {
    every member in 0..batch_capacity {
      has_member(result[bit], member) == digit_bit(_pictures.picture(member), bin, bit)
    }
  }

  var digit = [nobody; bits_per_bin], needy = without(inked, bins[bin].filled)
  for bit in 0..bits_per_bin {
    digit[bit] = either(bins[bin].digit[bit], without(everybody, inked))
  }

  order = lenders[bin]
  for at, lender in order {
    invariant every bit in 0..bits_per_bin {
      every member in 0..batch_capacity {
        digit_bit(_pictures.picture(member), bin, bit)
          == (has_member(digit[bit], member)
            or (has_member(needy, member) and lent_bit(_pictures.picture(member), order, at, bit)))
      }
    }

    if not lanes.any_lane(k => needy[k] != 0) { break }
    prove bins[lender].is_of(_pictures, lender)
    for bit in 0..bits_per_bin {
      digit[bit] = either(digit[bit], both(needy, bins[lender].digit[bit]))
    }

    needy = without(needy, bins[lender].filled)
  }

  digit
}

fn make_sketches(bins: [Bin; bin_count], pictures: Batch, edit sketches: [Sketch]) {
  require sketches.size == pictures.size()
  proved require are_bins_of(bins, pictures), pictures.is_counted()
  claim every member, sketch in sketches { sketch.is_of(pictures.picture(member)) }

  // The last word is left with the counts.
  var words = List.filled(lane_count, pictures.patch_counts)
  for word in 0..parity_words {
    invariant every done in 0..word { is_parity_word(words[done], pictures, done) }

    make_parity_word(bins, pictures, word, edit words[word])
  }

  gather_sketches(words, edit sketches)
  prove every member, sketch in sketches {
    every bit in 0..32 * parity_words {
      has_bit32(sketch.words[bit / 32], bit % 32)
        == is_odd(pictures.picture(member), window_count, bit)
    }
  }
}

simd fn gather_sketches(words: [Column], edit sketches: [Sketch]) {
  require words.size == lane_count, sketches.size <= batch_capacity
  claim every member, sketch in sketches { is_gathered(sketch, words, member) }

  for sheet in 0..sketches.size.ceil_div(lane_count) {
    var by_word = [nobody; lane_count]
    for word in 0..lane_count { by_word[word] = words[word][sheet] }
    by_member = lanes.transposed(by_word)
    for k in 0..min(lane_count, sketches.size - sheet * lane_count) {
      sketches[sheet * lane_count + k].words = by_member[k]
    }
  }
}

// Each pair of bins has five bits: two for each bin alone, and one for both.
simd fn make_parity_word(
  bins: [Bin; bin_count],
  _pictures: Batch,
  word: Size,
  edit column: Column,
) {
  require word < parity_words
  proved require are_bins_of(bins, _pictures)
  claim is_parity_word(column, _pictures, word)

  var planes = [nobody; 32]
  for at in 0..32 {
    invariant every done in 0..at {
      every member in 0..batch_capacity {
        has_member(planes[done], member)
          == is_odd(_pictures.picture(member), window_count, 32 * word + done)
      }
    }

    (pair, place) = ((32 * word + at) / 5, (32 * word + at) % 5)
    plane = if place < 4 {
      bins[2 * pair + place / 2].parities[place % 2]
    } else {
      unlike(bins[2 * pair].parities[2], bins[2 * pair + 1].parities[2])
    }

    prove every member in 0..batch_capacity {
      has_member(plane, member) == is_odd(_pictures.picture(member), window_count, 5 * pair + place)
    } by {
      ways_make_bit(_pictures.picture(member), window_count, pair, place)
    }

    planes[at] = plane
  }

  batch.transpose(bit => planes[bit], edit column)
}
