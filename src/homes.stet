// Each puzzle's bucket in each band, which is all that's kept of its signature. A band has as many
// buckets as there are puzzles, so a puzzle has about one neighbor by chance.
import cpu/simd512
import ./batch { Column, Sheet, batch_capacity, sheet_count }
import ./lanes { Lane, Words, lane_count }
import ./ranking

// A bucket's number is stored in no more bits than it needs. A batch's numbers for one band then
// take that many rows of words, and each lane holds its members' numbers end to end.
pub type Width = Int where 1 <= it <= 32

pub fn width_for(count: Size) -> Width { max(count - 1, 1).bit_width() }

// Packs a batch's buckets for one band after another.
pub fn pack_all(keys_by_band: [Column], count: Size, edit packed: [Words]) {
  width = width_for(count)
  for band, keys in keys_by_band { pack(keys, count, edit packed.chunk(band, width)) }
}

simd fn pack(keys: Column, count: Size, edit packed: [Words]) {
  require packed.size == width_for(count)

  simd512.enable()
  width = packed.size
  var rows = [[u32(0); lane_count]; 33]
  for sheet in 0..sheet_count {
    homes = lanes.words(k => u32(lanes.scale(ranking.hash(keys[sheet][k]), u32(count))))
    (row, shift) = (sheet * width / 32, sheet * width % 32)
    for k in 0..lane_count { rows[row][k] |= homes[k] <<% shift }
    for k in 0..lane_count { rows[row + 1][k] = homes[k] >> 1 >> (31 - shift) }
  }

  packed.copy_from(rows[..width])
}

// The bucket of the member in that sheet and lane.
pub spec fn home_in(packed: [Words], sheet: Sheet, k: Lane) -> u32 {
  opaque

  width = Width.of(packed.size) else return 0
  (row, shift) = (sheet * width / 32, sheet * width % 32)
  (low, high) = (packed[row][k], packed[min(row + 1, width - 1)][k])
  ((low >> shift) | (high <<% 1 <<% (31 - shift))) & (~u32(0) >> (32 - width))
}

pub inline fn unpack_all(packed: [Words], edit homes: [u32]) {
  require homes.size == batch_capacity
  claim every member, home in homes {
    home == home_in(packed, member / lane_count, member % lane_count)
  }

  for sheet in 0..sheet_count {
    invariant every member in 0..sheet * lane_count {
      homes[member] == home_in(packed, member / lane_count, member % lane_count)
    }

    row = unpack(packed, sheet)
    for k in 0..lane_count { homes[sheet * lane_count + k] = row[k] }
  }
}

// The buckets of one sheet of the batch.
inline fn unpack(packed: [Words], sheet: Sheet) -> Words {
  claim every k in 0..lane_count { result[k] == home_in(packed, sheet, k) }

  width: Width = packed.size
  (row, shift) = (sheet * width / 32, sheet * width % 32)
  (low, high) = (packed[row], packed[min(row + 1, width - 1)])
  lanes.words(
    k => ((low[k] >> shift) | (high[k] <<% 1 <<% (31 - shift))) & (~u32(0) >> (32 - width))
  )
}
