test "a scene is neither nearly blank nor nearly solid" (seed: u64) {
  var rng = random.new(seed)
  inked = random_scene(edit rng).rows.sum(row => row.count_ones())
  expect side * side / 10 < inked < side * side * 4 / 5
}

test "a thousand scenes are all different" {
  var rng = random.new(1), seen = Set<Picture>()
  for _ in 0..1000 { seen.add(random_scene(edit rng)) }
  expect seen.size == 1000
}
