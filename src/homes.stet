// Each puzzle's bucket in each band, which is all that's kept of its signature. A band has as many
// buckets as there are puzzles, so a puzzle has about one neighbor by chance.
import cpu/simd512
import ./batch { Column, sheet_count }
import ./lanes { Words, lane_count }
import ./ranking

// A bucket's number is stored in no more bits than it needs. A batch's numbers for one band then
// take that many rows of words, and each lane holds its members' numbers end to end.
pub type Width = Int where 1 <= it <= 32

pub fn width_for(count: Size) -> Width { max(count - 1, 1).bit_width() }

// Packs a batch's buckets for one band after another.
pub fn pack_all(keys_by_band: [Column], count: Size, edit packed: [Words]) {
  width = width_for(count)
  for band, keys in keys_by_band { pack(keys, count, edit packed.chunk(band, width)) }
}

simd fn pack(keys: Column, count: Size, edit packed: [Words]) {
  require packed.size == width_for(count)

  simd512.enable()
  width = packed.size
  var rows = [[u32(0); lane_count]; 33]
  for sheet in 0..sheet_count {
    homes = lanes.words(k => u32(lanes.scale(ranking.hash(keys[sheet][k]), u32(count))))
    (row, shift) = (sheet * width / 32, sheet * width % 32)
    for k in 0..lane_count { rows[row][k] |= homes[k] <<% shift }
    for k in 0..lane_count { rows[row + 1][k] = homes[k] >> 1 >> (31 - shift) }
  }

  packed.copy_from(rows[..width])
}

// The buckets of one sheet of the batch.
pub inline fn unpack(packed: [Words], sheet: Int) -> Words {
  width: Width = packed.size
  (row, shift) = (sheet * width / 32, sheet * width % 32)
  (low, high) = (packed[row], packed[min(row + 1, width - 1)])
  lanes.words(
    k => ((low[k] >> shift) | (high[k] <<% 1 <<% (31 - shift))) & (~u32(0) >> (32 - width))
  )
}
