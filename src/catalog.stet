// Generates the puzzles, and plants lightly altered copies among them.
//
// Only the copies' pictures are stored. Any other is painted again whenever it's wanted, which
// takes about as long as a cache miss.
import parallel
import random { Rng }
import ./buckets { Buckets }
import ./lanes { lane_count }
import ./picture { Picture, side }
import ./scenes { Painting }

// A puzzle is known by its place in the catalog. The index keeps that in 32 bits.
pub const max_puzzles = 0xffff_ffff

pub type Count = Int where 1 <= it <= max_puzzles

// Each copy has an original of its own, so at most half of the puzzles are copies.
pub type CopyPercent = Int where 0 <= it <= 50

pub type Edits = Int where 0 <= it <= side * side

pub data Recipe { count: Count, copy_percent: CopyPercent, max_edits: Edits, seed: u64 }

pub data Plant { original: u32, altered: u32 }

// The pictures are in random order: no place is likelier than another to hold a lookalike.
pub type Catalog {
  pub readonly count: Size,
  pub readonly plants: List<Plant>,
  // The altered picture of each plant.
  pub readonly copies: List<Picture>,
  seed: u64,
  plant_numbers: PlantNumbers,
  // This has every picture, or none.
  kept: List<Picture> = [],
}

// A core paints this many pictures at a time.
const chunk_size = 2048

// Also returns the ids in an order that brings similar pictures together.
pub fn generate(recipe: Recipe) -> (Catalog, List<u32>) {
  var rng = random.stream(recipe.seed, 0)
  plants = choose_plants(edit rng, recipe.count, recipe.count * recipe.copy_percent / 100)
  (copies, (order, plant_numbers)) = parallel.both_complete(
    () => make_copies(recipe, plants, edit rng),
    () => (by_likeness(recipe, plants), PlantNumbers.of(plants, recipe.count)),
  )

  (Catalog { count: recipe.count, plants, copies, seed: recipe.seed, plant_numbers }, order)
}

// A catalog of these pictures, with no plants.
pub fn Catalog.of(take pictures: List<Picture>) -> Catalog {
  plant_numbers = PlantNumbers.of([], pictures.size)
  Catalog { count: pictures.size, plants: [], copies: [], seed: 0, plant_numbers, kept: pictures }
}

// No puzzle is in two plants.
fn choose_plants(edit rng: Rng, count: Count, plant_count: Size) -> List<Plant> {
  require 2 * plant_count <= count

  var ids = List.filled_by(count, id => u32(id))
  for at in 0..2 * plant_count { ids.swap(at, rng.between(at, count - 1)) }
  List.filled_by(plant_count, k => Plant { original: ids[2 * k], altered: ids[2 * k + 1] })
}

fn make_copies(recipe: Recipe, plants: [Plant], edit rng: Rng) -> List<Picture> {
  var copies = List.filled(plants.size, Picture.blank())
  copies.parallel_chunks(chunk_size, (start, edit chunk) => {
    originals = plants[start..start + chunk.size].map(plant => plant.original)
    scenes.paint_each(recipe.seed, originals, (edit painting) => painting.copy_to(edit chunk))
  })

  for edit picture in copies {
    retouch(edit picture, rng.between(0, recipe.max_edits), edit rng)
  }

  copies
}

// Flips that many cells, perhaps the same one twice. Like someone disguising a picture, it works
// along the outlines.
fn retouch(edit picture: Picture, edits: Size, edit rng: Rng) {
  // A border of paper gives every cell four neighbors.
  var rows = [u32(0); side + 2], inked = 0, done = 0, own_rng = copy rng
  for y in 0..side { rows[y + 1] = picture.rows[y] << 1 }
  for row in rows { inked += row.count_ones() }
  while done < edits {
    x = own_rng.below(side) + 1
    y = own_rng.below(side) + 1
    row = rows[y]
    unlike = (row ^ rows[y - 1]) | (row ^ rows[y + 1]) | (row ^ (row <<% 1)) | (row ^ (row >> 1))

    // Only a blank picture has no outline.
    flips = ((unlike >> x) & 1) | u32(inked == 0)
    rows[y] = row ^ (flips << x)
    inked += rows[y].count_ones() - row.count_ones()
    done += flips
  }

  for y in 0..side { picture.rows[y] = rows[y + 1] >> 1 }
  rng = own_rng
}

fn by_likeness(recipe: Recipe, plants: [Plant]) -> List<u32> {
  var kinds = List.filled(recipe.count, u32(0))
  kinds.parallel_chunks(8 * chunk_size, (start, edit chunk) => {
    for at in 0..chunk.size by lane_count {
      found = scenes.kinds_of(recipe.seed, lanes.words(k => u32.wrap(start + at + k)))
      size = min(lane_count, chunk.size - at)
      chunk[at..at + size].copy_from(found[..size])
    }
  })

  for plant in plants { kinds[plant.altered] = kinds[plant.original] }
  Buckets.pack(kinds, scenes.kind_count).into_members()
}

// Finds the plant that a puzzle is the copy in.
type PlantNumbers {
  // A bit for each puzzle, and how many are set before each word.
  is_copy: List<u64>,
  copies_before: List<u32>,
  // These are in the order of the copies' ids.
  numbers: List<u32>,
}

fn PlantNumbers.of(plants: [Plant], count: Size) -> PlantNumbers {
  var is_copy = List.filled(count.ceil_div(64), u64(0)), copies_before = List<u32>(), total = 0
  for plant in plants {
    is_copy[plant.altered / 64] |= u64(1) << Int(plant.altered % 64)
  }

  for word in is_copy {
    copies_before.push(u32(total))
    total += word.count_ones()
  }

  var table = PlantNumbers { is_copy, copies_before, numbers: List.filled(plants.size, 0) }
  for number, plant in plants { table.numbers[table.rank(plant.altered)] = u32(number) }
  table
}

inline fn PlantNumbers.rank(self, id: u32) -> Int {
  @copies_before[id / 64] + (@is_copy[id / 64] & ((u64(1) << Int(id % 64)) - 1)).count_ones()
}

inline fn PlantNumbers.number(self, id: u32) -> u32 { @numbers[@rank(id)] }

fn PlantNumbers.places_of_copies(self, ids: [u32]) -> List<u32> {
  var places = List.filled(ids.size, u32(0)), count = 0
  for at, id in ids {
    places[count] = u32(at)
    count += Int((@is_copy[id / 64] >> Int(id % 64)) & 1)
  }

  places.truncate(count)
  places
}

// Visits the pictures with these ids, some at a time, in no set order.
pub inline fn Catalog.each_painting(self, ids: [u32], visit: fn(Painting)) {
  if not @kept.is_empty() {
    for start in 0..ids.size by lane_count {
      var painting = Painting { size: min(lane_count, ids.size - start) }
      for k in 0..painting.size {
        painting.places[k] = u32(start + k)
        painting.canvas.set_picture(k, @kept[ids[start + k]])
      }

      visit(painting)
    }

    return
  }

  // A copy's original is painted first, since that says which way it faces. The copies are looked
  // up in a loop of their own, so that their cache misses overlap.
  var scene_ids = ids.list(), numbers = List.filled(ids.size, u32(0))
  for at in @plant_numbers.places_of_copies(ids) {
    numbers[at] = @plant_numbers.number(ids[at])
    scene_ids[at] = @plants[numbers[at]].original
    @copies.prefetch(numbers[at])
  }

  scenes.paint_each(@seed, scene_ids, (edit painting) => {
    for k in 0..painting.size {
      at = painting.places[k]
      if scene_ids[at] != ids[at] { painting.canvas.set_picture(k, @copies[numbers[at]]) }
    }

    visit(painting)
  })
}

pub simd fn Catalog.pictures(self, ids: [u32]) -> List<Picture> {
  if not @kept.is_empty() { return ids.map(id => @kept[id]) }

  var pictures = List.filled(ids.size, Picture.blank())
  @each_painting(ids, painting => painting.copy_to(edit pictures))
  pictures
}

// The pictures of the first few puzzles.
pub fn Catalog.first_pictures(self, count: Size) -> List<Picture> {
  require count <= @count

  var pictures = List.filled(count, Picture.blank())
  pictures.parallel_chunks(chunk_size, (start, edit chunk) => {
    chunk.copy_from(@pictures(List.filled_by(chunk.size, at => u32(start + at))))
  })

  pictures
}

pub fn Catalog.all_pictures(self) -> List<Picture> { @first_pictures(@count) }

// Stores every picture, for when they'll each be wanted many times.
pub fn Catalog.keep_pictures(edit self) {
  if @kept.is_empty() { @kept = @all_pictures() }
}
