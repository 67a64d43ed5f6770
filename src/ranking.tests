fn expect_plain_order(patches: [Patch]) {
  var ranking = Ranking.new(), expected = List.filled(bin_count, List<(Int, Patch)>())
  for patch in patches {
    expected[Int(hash(patch).mul_high(bin_count))].push((Int(hash(patch) % (1 << 31)), patch))
  }

  ranking.sort(patches)
  for bin in 0..bin_count {
    visited = List.filled_by(ranking.size(bin), at => {
      (patch, hashed) = ranking.patch(bin, at)
      (Int(hashed), patch)
    })

    expect visited == expected[bin].sorted()
  }
}

test "each bin has its patches in order of hash" (patches: List<Patch>) {
  expect_plain_order(patches)
}

test "each bin is in order of hash when the cells are too full for one pass" {
  expect_plain_order(List.filled_by(80_000, at => u32(5 * at)))
}
