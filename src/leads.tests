import ./fixtures

test "a bucket's pairs are all compared unless it's crowded, and then it's set aside" {
  pictures = List.filled_by(7, cell => fixtures.flipped(fixtures.scene(1), [cell]))
  part = Part { items: [0, 1, 2, 3, 4, 5, 6], buckets: Buckets.pack([0, 1, 0, 1, 0, 1, 1], 2) }
  found = Leads.of(part, fixtures.index_of(pictures).sketches, 75, reach: 2)
  expect found.pairs.sorted() == [Pair.of(0, 2), Pair.of(0, 4), Pair.of(2, 4)]
  expect found.comparisons == 3
  expect found.crowds == [[1, 3, 5, 6]]
}
