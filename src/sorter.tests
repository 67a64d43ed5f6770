fn expect_sorted(homes: [u32], bucket_count: Size, part_bits: PartBits) {
  var sorter = Sorter.with_parts(homes.size, bucket_count, part_bits)
  sorter.load((first, count) => homes[first..first + count].reversed())
  sorter.load((first, count) => homes[first..first + count].list())
  var found_in = List.filled(homes.size, List<Int>())
  for number in 0..sorter.part_count() {
    part = sorter.part(number)
    for bucket in 0..part.buckets.count() {
      for place in part.buckets.bucket(bucket) {
        found_in[part.items[place]].push((number << part_bits) + bucket)
      }
    }
  }

  expect found_in == homes.map(home => [Int(home)].list())
  expect sorter.in_order().map(item => homes[item]) == homes.sorted()
  expect sorter.in_order().sorted() == List.filled_by(homes.size, item => u32(item))
}

test "each item is in its home bucket, and no other" (homes: List<u8>, part_bits: PartBits) {
  expect_sorted(homes.map(home => u32(home)), 256, part_bits)
}

test "each item is in its home bucket across several blocks, the last short or full" {
  count = each(2 * block_size, 2 * block_size + 1)
  expect_sorted(List.filled_by(count, at => u32(at * at % 1001)), 1001, 5)
}

test "each item is in its home bucket when a whole block has one home" {
  expect_sorted(List.filled(block_size + 1, 2), 3, each(0, 1))
}

test "an entry has room for the widest part" {
  widest = 1 << (32 - block_bits)
  expect_sorted([u32(widest), u32(widest - 1), 0], widest + 1, 32 - block_bits)
}
