import ./fixtures
import ./plain_scenes

type SmallCount = Count where it <= 255

fn cells_apart(a: Picture, b: Picture) -> Int {
  List.filled_by(side, y => (a.rows[y] ^ b.rows[y]).count_ones()).sum()
}

test "the share of copies that's asked for is planted, each with its own original" (
  count: SmallCount,
  copy_percent: CopyPercent,
  max_edits: u8,
  seed: u64,
) {
  (catalog, _) = generate(Recipe { count, copy_percent, max_edits, seed })
  pictures = catalog.all_pictures()
  expect pictures.size == count
  expect fixtures.plants_of(catalog).size == count * copy_percent / 100

  var involved = Set<u32>()
  for plant in fixtures.plants_of(catalog) {
    involved.extend([plant.original, plant.altered])
    original = pictures[plant.original]
    expect cells_apart(original, pictures[plant.altered]) <= max_edits
  }

  expect involved.size == 2 * fixtures.plants_of(catalog).size
}

test "the copies range from identical to the most edits allowed" {
  (catalog, _) = generate(Recipe { count: 200, copy_percent: 50, max_edits: 3, seed: 1 })
  pictures = catalog.all_pictures()
  distances = fixtures.plants_of(catalog).map(plant => {
    cells_apart(pictures[plant.original], pictures[plant.altered])
  })

  expect Set.of(distances) == Set.of([0, 1, 2, 3])
}

test "the seed decides the catalog" {
  recipe = Recipe { count: 20, copy_percent: 10, max_edits: 5, seed: 1 }
  expect generate(recipe) == generate(recipe)
  expect generate(recipe).0.all_pictures()
    != generate(Recipe { ..recipe, seed: 2 }).0.all_pictures()
}

test "a blank picture can be retouched, though it has no outline" {
  var rng = random.new(1)
  expect cells_apart(Picture.blank(), retouched(Picture.blank(), 1, edit rng)) == 1
}

// The plain version stores every picture, and retouches a cell at a time.
fn plain_catalog(recipe: Recipe) -> (List<Picture>, List<Plant>) {
  var pictures = List.filled_by(recipe.count, id => {
    var own_rng = random.stream(recipe.seed, id + 1)
    plain_scenes.random_scene(edit own_rng)
  })

  var rng = random.stream(recipe.seed, 0), ids = List.filled_by(recipe.count, id => u32(id))
  plant_count = recipe.count * recipe.copy_percent / 100
  for at in 0..2 * plant_count { ids.swap(at, rng.between(at, recipe.count - 1)) }
  plants = List.filled_by(plant_count, k => Plant { original: ids[2 * k], altered: ids[2 * k + 1] })
  for plant in plants {
    edits = rng.between(0, recipe.max_edits)
    pictures[plant.altered] = plain_retouched(pictures[plant.original], edits, edit rng)
  }

  (pictures, plants)
}

fn plain_retouched(take picture: Picture, edits: Size, edit rng: Rng) -> Picture {
  var done = 0
  while done < edits {
    x = rng.below(side)
    y = rng.below(side)
    if picture == Picture.blank() or is_on_outline(picture, x, y) {
      picture.flip(x, y)
      done += 1
    }
  }

  picture
}

fn is_on_outline(picture: Picture, x: Int, y: Int) -> Bool {
  neighbors = [(x - 1, y), (x + 1, y), (x, y - 1), (x, y + 1)]
  neighbors.any(((near_x, near_y)) => picture.is_inked(near_x, near_y) != picture.is_inked(x, y))
}

test "the catalog is the plain version's, whether or not its pictures are stored" (
  count: SmallCount,
  copy_percent: CopyPercent,
  max_edits: u8,
  seed: u64,
) {
  recipe = Recipe { count, copy_percent, max_edits: max_edits / 8, seed }
  var (catalog, order) = generate(recipe)
  (pictures, plants) = plain_catalog(recipe)
  expect fixtures.plants_of(catalog) == plants
  expect order.sorted() == List.filled_by(count, id => u32(id))
  expect catalog.pictures(order) == order.map(id => pictures[id])
  catalog.store_pictures()
  expect catalog.pictures(order) == order.map(id => pictures[id])
}

test "any picture is retouched as in the plain version" (any: Picture, edits: u8, seed: u64) {
  start = each(any, Picture.blank(), fixtures.solid())
  var rng = random.new(seed), plain_rng = random.new(seed)
  expect retouched(start, edits, edit rng) == plain_retouched(start, edits, edit plain_rng)
  expect rng.next() == plain_rng.next()
}
