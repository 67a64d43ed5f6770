import ./plain

// Small seeds often repeat, which makes identical puzzles.
test "each puzzle sits in exactly one bucket per band, with all that have its key" (
  seeds: List<u8>,
) {
  index = Index.of(seeds.map(seed => plain.scene(seed)))
  expect index.bands.size == band_count
  for band, buckets in index.bands {
    var found_in = List.filled(seeds.size, List<Int>())
    for number in 0..buckets.count() {
      for id in buckets.bucket(number) { found_in[id].push(number) }
    }

    var home_of_key = Map<Key, Int>()
    for id, numbers in found_in {
      expect numbers == [home_of_key.get_or_insert(index.signatures[id][band], numbers[0])]
    }
  }
}

test "the index takes 288 bytes a puzzle, and unrelated puzzles are spread out" {
  index = Index.of(List.filled_by(500, seed => plain.scene(u64(seed))))
  expect index.size_in_bytes() / 500 == 288
  for buckets in index.bands {
    for number in 0..buckets.count() { expect buckets.bucket(number).size < 10 }
  }
}
