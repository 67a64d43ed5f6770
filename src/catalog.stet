// Generates the puzzles, and plants lightly altered copies among them.
import random { Rng }
import ./picture { Picture, side }
import ./scenes

// A puzzle is known by its place in the catalog. The index keeps that in 32 bits.
pub const max_puzzles = 0xffff_ffff

pub type Count = Int where 1 <= it <= max_puzzles

// Each copy has an original of its own, so at most half of the puzzles are copies.
pub type CopyPercent = Int where 0 <= it <= 50

pub type Edits = Int where 0 <= it <= side * side

pub data Recipe { count: Count, copy_percent: CopyPercent, max_edits: Edits, seed: u64 }

pub data Plant { original: u32, altered: u32 }

// The pictures are in random order: no place is likelier than another to hold a lookalike.
pub data Catalog { pictures: List<Picture>, plants: List<Plant> }

pub fn generate(recipe: Recipe) -> Catalog {
  // Each puzzle has its own stream of random numbers, so the number of cores makes no difference.
  var pictures = List.filled(recipe.count, Picture.blank())
  pictures.parallel_chunks(4096, (start, edit chunk) => {
    ids = List.filled_by(chunk.size, at => u32(start + at))
    scenes.paint_each(recipe.seed, ids, (at, picture, _) => { chunk[at] = picture })
  })

  var rng = random.stream(recipe.seed, 0)
  plants = choose_plants(edit rng, recipe.count, recipe.count * recipe.copy_percent / 100)
  for plant in plants {
    edits = rng.between(0, recipe.max_edits)
    pictures[plant.altered] = retouched(pictures[plant.original], edits, edit rng)
  }

  Catalog { pictures, plants }
}

// No puzzle is in two plants.
fn choose_plants(edit rng: Rng, count: Count, plant_count: Size) -> List<Plant> {
  require 2 * plant_count <= count

  var ids = List.filled_by(count, id => u32(id))
  for at in 0..2 * plant_count { ids.swap(at, rng.between(at, count - 1)) }
  List.filled_by(plant_count, k => Plant { original: ids[2 * k], altered: ids[2 * k + 1] })
}

// Flips that many cells, perhaps the same one twice. Like someone disguising a picture, it works
// along the outlines.
fn retouched(take picture: Picture, edits: Size, edit rng: Rng) -> Picture {
  var done = 0
  while done < edits {
    x = rng.below(side)
    y = rng.below(side)
    if is_blank(picture) or is_on_outline(picture, x, y) {
      picture.flip(x, y)
      done += 1
    }
  }

  picture
}

// Only a blank picture has no outline.
fn is_blank(picture: Picture) -> Bool { picture.rows.all(row => row == 0) }

fn is_on_outline(picture: Picture, x: Int, y: Int) -> Bool {
  neighbors = [(x - 1, y), (x + 1, y), (x, y - 1), (x, y + 1)]
  neighbors.any(((near_x, near_y)) => picture.is_inked(near_x, near_y) != picture.is_inked(x, y))
}
