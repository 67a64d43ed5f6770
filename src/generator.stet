// Generates a catalog, and plants lightly altered copies in it. Its puzzles are in random order: no
// place is likelier than another to hold a lookalike.
import parallel
import random { Rng }
import ./catalog { Catalog, Count }
import ./changes { Changes }
import ./lanes { lane_count }
import ./painter { Painter }
import ./picture { Picture, side }
import ./plants { Plant, Plants }
import ./scenes
import ./sorter { Sorter }

// Each copy has an original of its own, so at most half of the puzzles are copies.
pub type CopyPercent = Int where 0 <= it <= 50

pub type Edits = Int where 0 <= it <= side * side

pub data Recipe { count: Count, copy_percent: CopyPercent, max_edits: Edits, seed: u64 }

// A core paints this many originals at a time.
const originals_at_once = 2048

// Also returns the ids in an order that brings similar pictures together.
pub fn generate(recipe: Recipe) -> (Catalog, List<u32>) {
  claim result.0.count == recipe.count

  var rng = random.stream(recipe.seed, 0)
  plants = Plants.of(
    choose_plants(edit rng, recipe.count, recipe.count * recipe.copy_percent / 100),
    recipe.count,
  )

  // Made inside `by_likeness`, this would stay in another core's heap after it was dropped.
  var sorter = Sorter.new(recipe.count, scenes.kind_count)

  // The copies share one stream of random numbers, so only one core can make them.
  (changes, order) = parallel.both_complete(
    () => make_copies(recipe, plants.list, edit rng),
    () => by_likeness(recipe, plants, edit sorter),
  )

  (Catalog.generated(recipe.count, Painter { seed: recipe.seed, plants, changes }), order)
}

// No puzzle is in two plants.
fn choose_plants(edit rng: Rng, count: Count, plant_count: Size) -> List<Plant> {
  require 2 * plant_count <= count

  var ids = List.filled(count, u32(0))
  ids.parallel_chunks(1 << 18, (start, edit chunk) => {
    for at, edit id in chunk { id = u32(start + at) }
  })

  others = List.filled_by(2 * plant_count, at => u32(rng.between(at, count - 1)))
  for at, other in others {
    if at + 16 < others.size { ids.prefetch(others[at + 16]) }
    ids.swap(at, other)
  }

  List.filled_by(plant_count, k => Plant { original: ids[2 * k], altered: ids[2 * k + 1] })
}

fn make_copies(recipe: Recipe, plants: [Plant], edit rng: Rng) -> Changes {
  var originals = List.filled(plants.size, Picture.blank()), changes = Changes.new()
  originals.parallel_chunks(originals_at_once, (start, edit chunk) => {
    ids = plants[start..start + chunk.size].map(plant => plant.original)
    scenes.paint_all(recipe.seed, ids, edit chunk)
  })

  for original in originals {
    changes.push(original, retouched(original, rng.between(0, recipe.max_edits), edit rng))
  }

  changes
}

// Flips that many cells, perhaps the same one twice. Like someone disguising a picture, it works
// along the outlines.
fn retouched(take picture: Picture, edits: Size, edit rng: Rng) -> Picture {
  // A border of paper gives every cell four neighbors.
  var rows = [u32(0); side + 2], inked = 0, done = 0, own_rng = copy rng
  for y in 0..side { rows[y + 1] = picture.rows[y] << 1 }
  for row in rows { inked += row.count_ones() }
  while done < edits {
    x = own_rng.below(side) + 1
    y = own_rng.below(side) + 1
    row = rows[y]
    unlike = (row ^ rows[y - 1]) | (row ^ rows[y + 1]) | (row ^ (row <<% 1)) | (row ^ (row >> 1))

    // Only a blank picture has no outline.
    flips = ((unlike >> x) & 1) | u32(inked == 0)
    rows[y] = row ^ (flips << x)
    inked += rows[y].count_ones() - row.count_ones()
    done += flips
  }

  for y in 0..side { picture.rows[y] = rows[y + 1] >> 1 }
  rng = own_rng
  picture
}

fn by_likeness(recipe: Recipe, plants: Plants, edit sorter: Sorter) -> List<u32> {
  sorter.load((first, count) => {
    var ids = List.filled_by(count, at => u32(first + at)), kinds = List<u32>()
    for (at, number) in plants.copies_among(ids) { ids[at] = plants.list[number].original }
    for at in 0..count by lane_count { kinds.extend(scenes.kinds_of(recipe.seed, ids[at..])) }
    kinds.truncate(count)
    kinds
  })

  sorter.in_order()
}
