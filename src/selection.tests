import ./fixtures
import ./generator

test "a random sample has each puzzle once at most, and knows its place" (a: u8, b: u8, seed: u64) {
  (size, count) = (min(a, b), max(a, b))
  chosen = Selection.at_random(size, count, seed)
  expect Set.of(chosen.ids).size == size and chosen.ids.all(id => id < count)
  for id in 0..Int(count) {
    expect chosen.place(id) == (chosen.ids.find(u32(id)) else max_puzzles)
  }
}

test "each part of a catalog is drawn about as often" {
  var tenths = [0; 10]
  for seed in 0..100 {
    for id in Selection.at_random(100, 1000, u64(seed)).ids { tenths[id / 100] += 1 }
  }

  expect tenths.all(count => 900 < count < 1100)
}

// A tenth of these puzzles are a copy or its original.
test "the seed that generated a catalog doesn't draw its planted copies more often" {
  recipe = generator.Recipe { count: 2000, copy_percent: 5, max_edits: 0, seed: each(1, 2) }
  planted = fixtures.plants_of(generator.generate(recipe).0)
    .flat_map(plant => [plant.original, plant.altered])
  expect Selection.at_random(100, recipe.count, recipe.seed).ids.count(id => planted.has(id)) < 20
}
