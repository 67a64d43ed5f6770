test "buckets are unpacked as they were packed, at any width" (keys: Column, most: u32) {
  count = max(most >> each(0, 1, 10, 23, 31), 1)
  var packed = List.filled(width_for(count), [u32(0); lane_count])
  pack(keys, count, edit packed)
  for sheet in 0..sheet_count {
    expect unpack(packed, sheet)
      == lanes.words(k => u32(ranking.hash(keys[sheet][k]).mul_high(u64(count))))
  }
}

test width_for {
  1           => 1
  2           => 1
  3           => 2
  4_194_304   => 22
  4_194_305   => 23
  0xffff_ffff => 32
}
