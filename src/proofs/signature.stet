// One picture's signature, and why each member of a batch gets its own.
part of signature

// This is above every entry.
const no_entry = 1 << 50

// The least entry that a picture's first few windows have in a bin.
spec fn least_entry(picture: Picture, windows: Int, bin: Int) -> Int {
  claim result <= no_entry
  claim every window in 0..windows {
    if is_in(view_at(picture, window), bin) { result <= entry_of(view_at(picture, window)) }
  }

  claim result == no_entry or any window in 0..windows {
    is_in(view_at(picture, window), bin) and result == entry_of(view_at(picture, window))
  }

  if windows <= 0 { return no_entry }
  (least, view) = (least_entry(picture, windows - 1, bin), view_at(picture, windows - 1))
  if is_in(view, bin) { min(least, entry_of(view)) } else { least }
}

spec fn is_in(view: Int, bin: Int) -> Bool { is_mixed(view) and bin_of(view) == bin }

spec fn least_in(picture: Picture, bin: Int) -> Int {
  opaque

  least_entry(picture, window_count, bin)
}

spec fn fills(picture: Picture, bin: Int) -> Bool { least_in(picture, bin) != no_entry }

spec fn fills_any(picture: Picture, bins: Int) -> Bool {
  bins > 0 and (fills(picture, bins - 1) or fills_any(picture, bins - 1))
}

spec fn digit_in(entry: Int) -> Int { entry / (1 << patch_bits) % digit_count }

spec fn is_set(digit: Int, bit: Int) -> Bool {
  0 <= digit < digit_count and has_bit32(u32(digit), bit)
}

spec fn own_bit(picture: Picture, bin: Int, bit: Int) -> Bool {
  fills(picture, bin) and is_set(digit_in(least_in(picture, bin)), bit)
}

// A bit of the first of these bins, from `at` on, that isn't empty.
spec fn lent_bit(picture: Picture, order: [Lender], at: Int, bit: Int) -> Bool {
  decreases max(order.size - at, 0)

  lender = order.get(at) else return false
  if fills(picture, lender) {
    own_bit(picture, lender, bit)
  } else {
    lent_bit(picture, order, at + 1, bit)
  }
}

spec fn digit_bit(picture: Picture, bin: Int, bit: Int) -> Bool {
  if not fills_any(picture, bin_count) { return true }
  if fills(picture, bin) { return own_bit(picture, bin, bit) }
  lent_bit(picture, lenders.get(bin) else [], 0, bit)
}

spec fn key_bit(picture: Picture, band: Int, at: Int) -> Bool {
  digit_bit(picture, band * bins_per_band + at / bits_per_bin, at % bits_per_bin)
}

// The digits of a band's bins.
pub spec fn key_of(picture: Picture, band: Int) -> u32 {
  opaque

  low_bits_of_key(picture, band, 32)
}

spec fn low_bits_of_key(picture: Picture, band: Int, bits: Int) -> u32 {
  require 0 <= bits <= 32

  if bits == 0 { return 0 }
  low_bits_of_key(picture, band, bits - 1)
    | if key_bit(picture, band, bits - 1) { u32(1) << (bits - 1) } else { 0 }
}

proof fn bits_make_key(key: u32, picture: Picture, band: Int) {
  require every at in 0..32 { has_bit32(key, at) == key_bit(picture, band, at) }
  claim key == key_of(picture, band)

  prove every bits in 0..=32 {
    low_bits_of_key(picture, band, bits) == u64(key) & ((u64(1) << bits) - 1)
  }
}

// How many patches in the first few windows go one way in a bin.
spec fn way_count(picture: Picture, windows: Int, bin: Int, way: Int) -> Int {
  claim result >= 0

  if windows <= 0 { return 0 }
  view = view_at(picture, windows - 1)
  way_count(picture, windows - 1, bin, way) + Int(is_in(view, bin) and way_of(view) == way)
}

proof fn ways_make_bit(picture: Picture, windows: Size, pair: Size, place: Size) {
  require place < 5
  claim is_odd(picture, windows, 5 * pair + place)
    == if place < 4 {
      way_count(picture, windows, 2 * pair + place / 2, place % 2) % 2 == 1
    } else {
      way_count(picture, windows, 2 * pair, 2) % 2
        != way_count(picture, windows, 2 * pair + 1, 2) % 2
    }

  if windows > 0 { ways_make_bit(picture, windows - 1, pair, place) }
}

spec fn Bin.is_of(self, pictures: Batch, bin: Int) -> Bool {
  every member in 0..batch_capacity {
    picture = pictures.picture(member)
    has_member(@filled, member) == fills(picture, bin)
      and (every bit in 0..bits_per_bin {
        has_member(@digit[bit], member) == own_bit(picture, bin, bit)
      })
      and every way in 0..3 {
        has_member(@parities[way], member) == (way_count(picture, window_count, bin, way) % 2 == 1)
      }
  }
}

spec fn are_bins_of(bins: [Bin], pictures: Batch) -> Bool {
  every number, bin in bins { bin.is_of(pictures, number) }
}

spec fn patch_in(entry: Int) -> Int { entry % (1 << patch_bits) }

spec fn way_for(digit: Int) -> Int {
  if digit < 7 { 0 } else if digit < 13 { 1 } else { 2 }
}

// The first of these entries that a picture has.
spec fn first_owned(picture: Picture, entries: [Int]) -> Int {
  last = entries.last() else return no_entry
  first = first_owned(picture, entries[..entries.size - 1])
  if first == no_entry and has_patch(picture, patch_in(last)) { last } else { first }
}

spec fn owned_count(picture: Picture, entries: [Int], way: Int) -> Int {
  entries.count(entry => has_patch(picture, patch_in(entry)) and way_for(digit_in(entry)) == way)
}

// What a bin says of a member after these entries.
spec fn Bin.has_taken(self, member: Member, picture: Picture, entries: [Int]) -> Bool {
  first = first_owned(picture, entries)
  has_member(@filled, member) == (first != no_entry)
    and (every bit in 0..bits_per_bin {
      has_member(@digit[bit], member) == (first != no_entry and is_set(digit_in(first), bit))
    })
    and every way in 0..3 {
      has_member(@parities[way], member) == (owned_count(picture, entries, way) % 2 == 1)
    }
}

spec fn Bin.follows(self, before: Bin, member: Member, is_owner: Bool, digit: Int) -> Bool {
  is_keeper = is_owner and not has_member(before.filled, member)
  has_member(@filled, member) == (has_member(before.filled, member) or is_owner)
    and (every bit in 0..bits_per_bin {
      has_member(@digit[bit], member)
        == (has_member(before.digit[bit], member) or (is_keeper and is_set(digit, bit)))
    })
    and every way in 0..3 {
      has_member(@parities[way], member)
        == (has_member(before.parities[way], member) != (is_owner and way_for(digit) == way))
    }
}

proof fn planes_spell_digit(digit: Size) {
  require digit < digit_count

  spec planes = digit_planes[digit]
  claim every bit in 0..bits_per_bin {
    every member in 0..batch_capacity { has_member(planes.bits[bit], member) == is_set(digit, bit) }
  }

  claim every way in 0..3 {
    every member in 0..batch_capacity {
      has_member(planes.ways[way], member) == (way_for(digit) == way)
    }
  }

  prove every bit in 0..bits_per_bin {
    planes.bits[bit] == if is_set(digit, bit) { everybody } else { nobody }
  }
}

proof fn one_more_is_taken(
  before: Bin,
  after: Bin,
  member: Member,
  picture: Picture,
  entries: [Int],
) {
  require entries.size > 0

  spec last = entries[entries.size - 1]

  require last < no_entry, before.has_taken(member, picture, entries[..entries.size - 1])
  require after.follows(before, member, has_patch(picture, patch_in(last)), digit_in(last))

  claim after.has_taken(member, picture, entries)
}

proof fn entries_are_patches(entries: [Int], patches: [Patch], bin: Int) {
  require is_permutation(entries, entries_in(patches, bin)),
    every patch in patches { is_mixed(patch) }
  claim every entry in entries {
    0 <= entry < no_entry and is_in(patch_in(entry), bin) and entry == entry_of(patch_in(entry))
  }

  claim every patch in patches { bin_of(patch) != bin or entries.has(entry_of(patch)) }
}

proof fn first_is_least(picture: Picture, entries: [Int]) {
  require is_ascending(entries), every entry in entries { entry < no_entry }

  spec first = first_owned(picture, entries)
  claim first == no_entry or (entries.has(first) and has_patch(picture, patch_in(first)))
  claim every entry in entries {
    if has_patch(picture, patch_in(entry)) { first <= entry }
  }

  if entries.size > 0 { first_is_least(picture, entries[..entries.size - 1]) }
}

spec fn lists_all(patches: [Patch], picture: Picture) -> Bool {
  patches.all_distinct(patch => patch)
    and (every patch in patches { is_mixed(patch) })
    and every window in 0..window_count { censuses.is_listed(patches, view_at(picture, window)) }
}

proof fn least_is_taken(picture: Picture, entries: [Int], patches: [Patch], bin: Int) {
  require lists_all(patches, picture),
    is_ascending(entries),
    is_permutation(entries, entries_in(patches, bin))
  claim first_owned(picture, entries) == least_in(picture, bin)

  entries_are_patches(entries, patches, bin)
  first_is_least(picture, entries)
  (first, least) = (first_owned(picture, entries), least_entry(picture, window_count, bin))

  prove every window in 0..window_count {
    if is_in(view_at(picture, window), bin) { first <= entry_of(view_at(picture, window)) }
  } by {
    view = view_at(picture, window)
    prove patch_in(entry_of(view)) == view
      and has_patch(picture, view)
      and entries.has(entry_of(view))
  }
}

spec fn listed_count(picture: Picture, patches: [Patch], windows: Int, bin: Int, way: Int) -> Int {
  patches.count(
    patch => patch / 512 < windows
      and has_patch(picture, patch)
      and bin_of(patch) == bin
      and way_of(patch) == way
  )
}

proof fn window_is_counted(picture: Picture, patches: [Patch], window: Size, bin: Int, way: Int) {
  require patches.all_distinct(patch => patch)

  spec view = view_at(picture, window)
  claim listed_count(picture, patches, window + 1, bin, way)
    == listed_count(picture, patches, window, bin, way)
      + Int(is_in(view, bin) and way_of(view) == way and any patch in patches { patch == view })

  if patches.size > 0 {
    window_is_counted(picture, patches[..patches.size - 1], window, bin, way)
  }
}

proof fn windows_are_counted(
  picture: Picture,
  patches: [Patch],
  windows: Size,
  bin: Int,
  way: Int,
) {
  require lists_all(patches, picture), windows <= window_count
  claim listed_count(picture, patches, windows, bin, way) == way_count(picture, windows, bin, way)

  if windows > 0 {
    windows_are_counted(picture, patches, windows - 1, bin, way)
    window_is_counted(picture, patches, windows - 1, bin, way)
  }
}

proof fn entries_are_counted(picture: Picture, patches: [Patch], bin: Int, way: Int) {
  claim owned_count(picture, entries_in(patches, bin), way)
    == listed_count(picture, patches, window_count, bin, way)

  if patches.last() is some(patch) {
    entries_are_counted(picture, patches[..patches.size - 1], bin, way)
    prove patch_in(entry_of(patch)) == patch
      and digit_in(entry_of(patch)) == rank_of(patch) % digit_count
  }
}

proof fn all_are_taken(bin: Bin, entries: [Int], patches: [Patch], pictures: Batch, number: Int) {
  require are_patches_of(patches, pictures),
    is_ascending(entries),
    is_permutation(entries, entries_in(patches, number))
  require every member in 0..batch_capacity {
    bin.has_taken(member, pictures.picture(member), entries)
  }

  claim bin.is_of(pictures, number)

  prove every member in 0..batch_capacity {
    first_owned(pictures.picture(member), entries) == least_in(pictures.picture(member), number)
  } by {
    least_is_taken(pictures.picture(member), entries, patches, number)
  }

  prove every member in 0..batch_capacity {
    every way in 0..3 {
      owned_count(pictures.picture(member), entries, way)
        == way_count(pictures.picture(member), window_count, number, way)
    }
  } by {
    entries_are_counted(pictures.picture(member), patches, number, way)
    windows_are_counted(pictures.picture(member), patches, window_count, number, way)
  }
}

spec fn is_parity_word(column: Column, pictures: Batch, word: Int) -> Bool {
  every member in 0..batch_capacity {
    every at in 0..32 {
      has_bit32(column[member / lane_count][member % lane_count], at)
        == is_odd(pictures.picture(member), window_count, 32 * word + at)
    }
  }
}

spec fn is_gathered(sketch: Sketch, words: [Column], member: Int) -> Bool {
  words.size == lane_count and 0 <= member < batch_capacity and every word in 0..lane_count {
    sketch.words[word] == words[word][member / lane_count][member % lane_count]
  }
}
