// What the tests give to the code that they check. These use the fast code freely, so the answers
// to expect belong in plain.tests.
import random
import ./batch { Batch }
import ./canvas { Canvas }
import ./catalog { Catalog }
import ./index { Index }
import ./label { Label }
import ./pairing { Pairing }
import ./pairs { Pair }
import ./picture { Picture, side }
import ./plain
import ./plain_scenes
import ./plants { Plant }
import ./sampler { Sampler }
import ./selection { Selection }

pub fn scene(seed: u64) -> Picture {
  var rng = random.new(seed)
  plain_scenes.random_scene(edit rng)
}

pub fn solid() -> Picture { Picture { rows: [(1 << side) - 1; side] } }

// Flips cells, which are numbered along the rows, and around again after the last.
pub fn flipped(take picture: Picture, cells: [Size]) -> Picture {
  for cell in cells { picture.flip(cell % side, cell / side % side) }
  picture
}

// Lone cells in the top row, which are too far apart to share a patch.
pub fn dotted(dots: Size) -> Picture {
  flipped(Picture.blank(), List.filled_by(dots, at => 4 * at))
}

// A file's catalog, in which each puzzle is named for its place.
pub fn catalog_of(pictures: [Picture]) -> Catalog {
  labels = List.filled_by(pictures.size, id => Label { name: "{id}", width: side, height: side })
  Catalog.of_file(pictures.list(), labels)
}

pub fn plants_of(puzzles: Catalog) -> List<Plant> {
  painter = puzzles.painter() else panic("the catalog was generated")
  painter.plants.list
}

// An index in which each picture's slot is its id.
pub fn index_of(pictures: [Picture]) -> Index {
  indexed(catalog_of(pictures), List.filled_by(pictures.size, id => u32(id)))
}

pub fn indexed(puzzles: Catalog, order: [u32]) -> Index {
  Index.of(puzzles, order.list(), Sampler.of(Selection.first(0), [], 100)).0
}

// A batch of up to 512 pictures, whose ids are their places.
pub fn batch_of(pictures: [Picture]) -> Batch {
  var filling = Batch.new(), filled = Batch.new()
  for id, picture in pictures {
    var canvas = Canvas.blank()
    canvas.set_picture(id % 7, picture)
    filling.add([u32(id); 16], canvas, u32(1) << (id % 7), members => { filled = members })
  }

  filling.flush(members => { filled = members })
  filled
}

// What a search would give if it found just those of these pairs that are of two first twins.
pub fn pairing(pictures: [Picture], found: [Pair]) -> Pairing {
  firsts = plain.first_twins(pictures)
  of_firsts = found.filter(pair => firsts.has(pair.first) and firsts.has(pair.second))
  Pairing.of(catalog_of(pictures), firsts, of_firsts.map(pair => plain.match_of(pictures, pair)))
}
