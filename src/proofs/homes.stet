// Why a bucket is unpacked as it was packed. Each lane is taken as one long row of bits.
part of homes

spec fn bit_at(rows: [Words], at: Int, k: Lane) -> Bool {
  0 <= at < 32 * rows.size and has_bit32(rows[at / 32][k], at % 32)
}

spec fn has_home(rows: [Words], start: Int, width: Int, home: u32, k: Lane) -> Bool {
  every bit in 0..32 {
    has_bit32(home, bit) == (bit < width and bit_at(rows, start + bit, k))
  }
}

spec fn is_clear_from(rows: [Words], start: Int, k: Lane) -> Bool {
  every at in start..32 * rows.size { not bit_at(rows, at, k) }
}

// The lane has the homes of the first few sheets, and nothing after them.
spec fn has_sheets(
  rows: [Words],
  keys: Column,
  count: u32,
  width: Int,
  sheets: Int,
  k: Lane,
) -> Bool {
  sheets <= sheet_count and is_clear_from(rows, sheets * width, k) and every sheet in 0..sheets {
    sheet * width + width <= sheets * width
      and has_home(rows, sheet * width, width, home_for(keys[sheet][k], count), k)
  }
}

proof fn home_fits(home: u32, count: u32) {
  require home < max(count, 1)
  claim every bit in width_for(count)..32 { not has_bit32(home, bit) }
}

proof fn home_is_appended(
  before: [Words; 33],
  after: [Words; 33],
  start: Size,
  width: Width,
  home: u32,
  k: Lane,
) {
  spec (row, shift) = (start / 32, start % 32)

  require row < 32,
    is_clear_from(before, start, k),
    every bit in width..32 { not has_bit32(home, bit) }
  require after[row][k] == before[row][k] | (home <<% shift),
    after[row + 1][k] == home >> 1 >> (31 - shift)
  require every other in 0..33 {
    other == row or other == row + 1 or after[other] == before[other]
  }

  claim every at in 0..start { bit_at(after, at, k) == bit_at(before, at, k) }
  claim has_home(after, start, width, home, k) and is_clear_from(after, start + width, k)
}

proof fn same_bits_are_equal(a: u32, b: u32) {
  require every bit in 0..32 { has_bit32(a, bit) == has_bit32(b, bit) }
  claim a == b
}

proof fn home_reads_back(rows: [Words], width: Width, sheet: Sheet, home: u32, k: Lane) {
  require rows.size == 33, has_home(rows, sheet * width, width, home, k)
  claim home_in(rows[..width], sheet, k) == home

  prove sheet * width + width <= 32 * width

  same_bits_are_equal(home_in(rows[..width], sheet, k), home)
}

proof fn sheets_read_back(rows: [Words], keys: Column, count: u32, width: Width) {
  require rows.size == 33,
    every k in 0..lane_count { has_sheets(rows, keys, count, width, sheet_count, k) }
  claim are_packed(rows[..width], keys, count)

  prove every sheet in 0..sheet_count {
    every k in 0..lane_count {
      home_in(rows[..width], sheet, k) == home_for(keys[sheet][k], count)
    }
  } by {
    home_reads_back(rows, width, sheet, home_for(keys[sheet][k], count), k)
  }
}
