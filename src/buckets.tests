type Home = u32 where it < 6

test "each bucket holds just the puzzles whose home it is, in order" (homes: List<Home>) {
  buckets = Buckets.pack(homes.map(home => u32(home)), 6)
  ids = List.filled_by(homes.size, id => u32(id))
  expect buckets.count() == 6
  expect buckets.members.sorted() == ids
  for number in 0..6 {
    expect buckets.bucket(number) == ids.filter(id => homes[id] == number)
  }
}

test "the buckets are packed with no gaps" {
  buckets = Buckets.pack([2, 0, 2, 3, 0], 5)
  expect buckets.starts == [0, 2, 2, 4, 5, 5]
  expect buckets.members == [1, 4, 0, 2, 3]
}

test "no puzzles need no buckets" { expect Buckets.pack([], 0).count() == 0 }
