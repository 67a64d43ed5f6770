type SmallCount = Count where it <= 255

fn cells_apart(a: Picture, b: Picture) -> Int {
  List.filled_by(side, y => (a.rows[y] ^ b.rows[y]).count_ones()).sum()
}

test "it plants the share of copies that's asked for, each with its own original" (
  count: SmallCount,
  copy_percent: CopyPercent,
  max_edits: u8,
  seed: u64,
) {
  catalog = generate(Recipe { count, copy_percent, max_edits, seed })
  expect catalog.pictures.size == count
  expect catalog.plants.size == count * copy_percent / 100

  var involved = Set<u32>()
  for plant in catalog.plants {
    involved.extend([plant.original, plant.altered])
    original = catalog.pictures[plant.original]
    expect cells_apart(original, catalog.pictures[plant.altered]) <= max_edits
  }

  expect involved.size == 2 * catalog.plants.size
}

test "the copies range from identical to the most edits allowed" {
  catalog = generate(Recipe { count: 200, copy_percent: 50, max_edits: 3, seed: 1 })
  distances = catalog.plants.map(plant => {
    cells_apart(catalog.pictures[plant.original], catalog.pictures[plant.altered])
  })

  expect Set.of(distances) == Set.of([0, 1, 2, 3])
}

test "the seed decides the catalog" {
  recipe = Recipe { count: 20, copy_percent: 10, max_edits: 5, seed: 1 }
  expect generate(recipe) == generate(recipe)
  expect generate(recipe).pictures != generate(Recipe { ..recipe, seed: 2 }).pictures
}

test "a blank picture can be retouched, though it has no outline" {
  var rng = random.new(1)
  expect cells_apart(Picture.blank(), retouched(Picture.blank(), 1, edit rng)) == 1
}
