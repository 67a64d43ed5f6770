// Generates the puzzles, and plants lightly altered copies among them.
//
// No picture is stored, but only how each copy differs from its original. A picture is painted
// again whenever it's wanted, which takes about as long as a cache miss.
import parallel
import random { Rng }
import ./changes { Changes }
import ./lanes { lane_count }
import ./picture { Picture, side }
import ./plants { Plant, Plants }
import ./scenes { Painting }
import ./sorter { Sorter }

// A puzzle is known by its place in the catalog. The index keeps that in 32 bits.
pub const max_puzzles = 0xffff_ffff

pub type Count = Int where 1 <= it <= max_puzzles

// Each copy has an original of its own, so at most half of the puzzles are copies.
pub type CopyPercent = Int where 0 <= it <= 50

pub type Edits = Int where 0 <= it <= side * side

pub data Recipe { count: Count, copy_percent: CopyPercent, max_edits: Edits, seed: u64 }

// The pictures are in random order: no place is likelier than another to hold a lookalike.
pub type Catalog {
  pub readonly count: Size,
  pub readonly plants: Plants,
  changes: Changes,
  seed: u64,
  // This has every picture, or none.
  kept: List<Picture> = [],
}

// A core paints this many pictures at a time.
const chunk_size = 2048

// Also returns the ids in an order that brings similar pictures together.
pub fn generate(recipe: Recipe) -> (Catalog, List<u32>) {
  var rng = random.stream(recipe.seed, 0)
  plants = Plants.of(
    choose_plants(edit rng, recipe.count, recipe.count * recipe.copy_percent / 100),
    recipe.count,
  )

  // Made inside `by_likeness`, this would stay in another core's heap after it was dropped.
  var sorter = Sorter.new(recipe.count, scenes.kind_count)

  // The copies share one stream of random numbers, so only one core can make them.
  (changes, order) = parallel.both_complete(
    () => make_copies(recipe, plants.list, edit rng),
    () => by_likeness(recipe, plants, edit sorter),
  )

  (Catalog { count: recipe.count, plants, changes, seed: recipe.seed }, order)
}

// A catalog of these pictures, with no plants.
pub fn Catalog.of(take pictures: List<Picture>) -> Catalog {
  plants = Plants.of([], pictures.size)
  Catalog { count: pictures.size, plants, changes: Changes.new(), seed: 0, kept: pictures }
}

// No puzzle is in two plants.
fn choose_plants(edit rng: Rng, count: Count, plant_count: Size) -> List<Plant> {
  require 2 * plant_count <= count

  var ids = List.filled(count, u32(0))
  ids.parallel_chunks(1 << 18, (start, edit chunk) => {
    for at, edit id in chunk { id = u32(start + at) }
  })

  others = List.filled_by(2 * plant_count, at => u32(rng.between(at, count - 1)))
  for at, other in others {
    if at + 16 < others.size { ids.prefetch(others[at + 16]) }
    ids.swap(at, other)
  }

  List.filled_by(plant_count, k => Plant { original: ids[2 * k], altered: ids[2 * k + 1] })
}

fn make_copies(recipe: Recipe, plants: [Plant], edit rng: Rng) -> Changes {
  var originals = List.filled(plants.size, Picture.blank()), changes = Changes.new()
  originals.parallel_chunks(chunk_size, (start, edit chunk) => {
    ids = plants[start..start + chunk.size].map(plant => plant.original)
    scenes.paint_each(recipe.seed, ids, (edit painting) => painting.copy_to(edit chunk))
  })

  for original in originals {
    changes.push(original, retouched(original, rng.between(0, recipe.max_edits), edit rng))
  }

  changes
}

// Flips that many cells, perhaps the same one twice. Like someone disguising a picture, it works
// along the outlines.
fn retouched(take picture: Picture, edits: Size, edit rng: Rng) -> Picture {
  // A border of paper gives every cell four neighbors.
  var rows = [u32(0); side + 2], inked = 0, done = 0, own_rng = copy rng
  for y in 0..side { rows[y + 1] = picture.rows[y] << 1 }
  for row in rows { inked += row.count_ones() }
  while done < edits {
    x = own_rng.below(side) + 1
    y = own_rng.below(side) + 1
    row = rows[y]
    unlike = (row ^ rows[y - 1]) | (row ^ rows[y + 1]) | (row ^ (row <<% 1)) | (row ^ (row >> 1))

    // Only a blank picture has no outline.
    flips = ((unlike >> x) & 1) | u32(inked == 0)
    rows[y] = row ^ (flips << x)
    inked += rows[y].count_ones() - row.count_ones()
    done += flips
  }

  for y in 0..side { picture.rows[y] = rows[y + 1] >> 1 }
  rng = own_rng
  picture
}

fn by_likeness(recipe: Recipe, plants: Plants, edit sorter: Sorter) -> List<u32> {
  sorter.load((first, count) => {
    var ids = List.filled_by(count, at => u32(first + at)), kinds = List<u32>()
    for (at, number) in plants.copies_among(ids) { ids[at] = plants.list[number].original }
    for at in 0..count by lane_count { kinds.extend(scenes.kinds_of(recipe.seed, ids[at..])) }
    kinds.truncate(count)
    kinds
  })

  sorter.in_order()
}

// Visits the pictures with these ids, some at a time, in no set order.
pub inline fn Catalog.each_painting(self, ids: [u32], visit: fn(Painting)) {
  if not @kept.is_empty() {
    for start in 0..ids.size by lane_count {
      var painting = Painting { size: min(lane_count, ids.size - start) }
      for k in 0..painting.size {
        painting.places[k] = u32(start + k)
        painting.canvas.set_picture(k, @kept[ids[start + k]])
      }

      visit(painting)
    }

    return
  }

  var scene_ids = ids.list(), numbers = List.filled(ids.size, u32(0))
  for (at, number) in @plants.copies_among(ids) {
    (scene_ids[at], numbers[at]) = (@plants.list[number].original, number)
    @changes.prefetch(number)
  }

  scenes.paint_each(@seed, scene_ids, (edit painting) => {
    for k in 0..painting.size {
      at = painting.places[k]
      if scene_ids[at] == ids[at] { continue }
      @changes.each_row(numbers[at], (y, cells) => { painting.canvas.rows[y][k] ^= cells })
    }

    visit(painting)
  })
}

pub simd fn Catalog.pictures(self, ids: [u32]) -> List<Picture> {
  if not @kept.is_empty() { return ids.map(id => @kept[id]) }

  var pictures = List.filled(ids.size, Picture.blank())
  @each_painting(ids, painting => painting.copy_to(edit pictures))
  pictures
}

// The pictures of the first few puzzles.
pub fn Catalog.first_pictures(self, count: Size) -> List<Picture> {
  require count <= @count

  var pictures = List.filled(count, Picture.blank())
  pictures.parallel_chunks(chunk_size, (start, edit chunk) => {
    chunk.copy_from(@pictures(List.filled_by(chunk.size, at => u32(start + at))))
  })

  pictures
}

pub fn Catalog.all_pictures(self) -> List<Picture> { @first_pictures(@count) }

// Stores every picture, for when they'll each be wanted many times.
pub fn Catalog.keep_pictures(edit self) {
  if @kept.is_empty() { @kept = @all_pictures() }
}

// Makes a plant's copy from its original.
pub inline fn Catalog.altered(self, plant_number: Size, take picture: Picture) -> Picture {
  @changes.each_row(plant_number, (y, cells) => { picture.rows[y] ^= cells })
  picture
}
