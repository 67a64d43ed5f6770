// Each puzzle's bucket in each band, which is all that's kept of its signature. A band has as many
// buckets as there are puzzles, so a puzzle has about one neighbor by chance.
part proofs/homes

import cpu/simd512
import ./batch { Column, Sheet, batch_capacity, sheet_count }
import ./lanes { Lane, Words, lane_count }
import ./ranking

// A bucket's number is stored in no more bits than it needs. A batch's numbers for one band then
// take that many rows of words, and each lane holds its members' numbers end to end.
pub type Width = Int where 1 <= it <= 32

pub fn width_for(count: Size) -> Width { max(count - 1, 1).bit_width() }

// The bucket that a key chooses.
pub spec fn home_for(key: u32, count: u32) -> u32 {
  opaque

  claim result < max(count, 1)

  u32(lanes.scale(ranking.hash(key), count))
}

// Each member's bucket reads back as the one that its key chooses.
pub spec fn are_packed(packed: [Words], keys: Column, count: u32) -> Bool {
  every sheet in 0..sheet_count {
    every k in 0..lane_count { home_in(packed, sheet, k) == home_for(keys[sheet][k], count) }
  }
}

// Packs a batch's buckets for one band after another.
pub fn pack_all(keys_by_band: [Column], count: u32, edit packed: [Words]) {
  require packed.size == keys_by_band.size * width_for(count)
  spec rows = width_for(count)
  claim every band, keys in keys_by_band {
    are_packed(packed[band * rows..(band + 1) * rows], keys, count)
  }

  width = width_for(count)
  for band, keys in keys_by_band { pack(keys, count, edit packed.chunk(band, width)) }
}

simd fn pack(keys: Column, count: u32, edit packed: [Words]) {
  require packed.size == width_for(count)
  claim are_packed(packed, keys, count)

  simd512.enable()
  width: Width = packed.size
  var rows = [[u32(0); lane_count]; 33]
  for sheet in 0..sheet_count {
    invariant every k in 0..lane_count { has_sheets(rows, keys, count, width, sheet, k) }

    homes = lanes.words(k => choose_home(keys[sheet][k], count))
    (row, shift) = (sheet * width / 32, sheet * width % 32)
    spec before = rows
    low = rows[row]
    rows[row] = lanes.words(k => low[k] | (homes[k] <<% shift))
    rows[row + 1] = lanes.words(k => homes[k] >> 1 >> (31 - shift))
    prove every k in 0..lane_count { has_sheets(rows, keys, count, width, sheet + 1, k) } by {
      home_fits(homes[k], count)
      home_is_appended(before, rows, sheet * width, width, homes[k], k)
    }
  }

  packed.copy_from(rows[..width])
  prove are_packed(packed, keys, count) by { sheets_read_back(rows, keys, count, width) }
}

inline fn choose_home(key: u32, count: u32) -> u32 {
  claim result == home_for(key, count)

  u32(lanes.scale(ranking.hash(key), count))
}

// The bucket of the member in that sheet and lane.
pub spec fn home_in(packed: [Words], sheet: Sheet, k: Lane) -> u32 {
  opaque

  width = Width.of(packed.size) else return 0
  (row, shift) = (sheet * width / 32, sheet * width % 32)
  (low, high) = (packed[row][k], packed[min(row + 1, width - 1)][k])
  ((low >> shift) | (high <<% 1 <<% (31 - shift))) & (~u32(0) >> (32 - width))
}

pub inline fn unpack_all(packed: [Words], edit homes: [u32]) {
  require homes.size == batch_capacity
  claim every member, home in homes {
    home == home_in(packed, member / lane_count, member % lane_count)
  }

  for sheet in 0..sheet_count {
    row = unpack(packed, sheet)
    for k in 0..lane_count { homes[sheet * lane_count + k] = row[k] }
  }
}

// The buckets of one sheet of the batch.
inline fn unpack(packed: [Words], sheet: Sheet) -> Words {
  claim every k in 0..lane_count { result[k] == home_in(packed, sheet, k) }

  width: Width = packed.size
  (row, shift) = (sheet * width / 32, sheet * width % 32)
  (low, high) = (packed[row], packed[min(row + 1, width - 1)])
  lanes.words(
    k => ((low[k] >> shift) | (high[k] <<% 1 <<% (31 - shift))) & (~u32(0) >> (32 - width))
  )
}
