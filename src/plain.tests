// Slow and obvious versions of the rules, for the tests to compare with. They look at one cell at a
// time, and use nothing of the fast code's.
import random
import ./batch { Batch }
import ./canvas { Canvas }
import ./catalog { Catalog }
import ./index { Index }
import ./matches { Match }
import ./label { Label }
import ./pairing { Pairing }
import ./pairs { Pair }
import ./patches { Overlap }
import ./picture { Picture, side }
import ./plain_scenes
import ./plants { Plant }
import ./sampler { Sampler }
import ./selection { Selection }

pub fn patch_set(picture: Picture) -> Set<u32> {
  var patches = Set<u32>()
  for y in 0..side + 2 {
    for x in 0..side + 2 {
      var pattern = 0
      for cell in 0..9 {
        if picture.is_inked(x - 2 + cell % 3, y - 2 + cell / 3) { pattern += 1 << cell }
      }

      if pattern != 0 and pattern != 511 { patches.add(u32((y * 32 + x) * 512 + pattern)) }
    }
  }

  patches
}

// Returns the sizes of the intersection and the union.
pub fn shared_and_total(a: Set<u32>, b: Set<u32>) -> (Int, Int) {
  (a.intersection(b).size, a.union(b).size)
}

pub fn pairs_where(count: Int, is_wanted: fn(Int, Int) -> Bool) -> List<Pair> {
  var pairs = List<Pair>()
  for a in 0..count {
    for b in a + 1..count {
      if is_wanted(a, b) { pairs.push(Pair { first: u32(a), second: u32(b) }) }
    }
  }

  pairs
}

pub fn close_pairs(pictures: [Picture], threshold: Int) -> List<Pair> {
  sets = pictures.map(picture => patch_set(picture))
  pairs_where(pictures.size, (a, b) => {
    (shared, total) = shared_and_total(sets[a], sets[b])
    100 * shared >= threshold * total
  })
}

pub fn first_twins(pictures: [Picture]) -> List<u32> {
  pictures.map(picture => u32(pictures.find(picture) else panic("it's in the list")))
}

pub fn match_of(pictures: [Picture], pair: Pair) -> Match {
  (shared, total) =
    shared_and_total(patch_set(pictures[pair.first]), patch_set(pictures[pair.second]))
  Match { pair, overlap: Overlap { shared: u32(shared), total: u32(total) } }
}

// What a search would give if it found just those of these pairs that are of two first twins.
pub fn pairing(pictures: [Picture], found: [Pair]) -> Pairing {
  firsts = first_twins(pictures)
  of_firsts = found.filter(pair => firsts.has(pair.first) and firsts.has(pair.second))
  Pairing.of(catalog_of(pictures), firsts, of_firsts.map(pair => match_of(pictures, pair)))
}

pub fn scene(seed: u64) -> Picture {
  var rng = random.new(seed)
  plain_scenes.random_scene(edit rng)
}

pub fn solid() -> Picture { Picture { rows: [(1 << side) - 1; side] } }

// Flips cells, which are numbered along the rows, and around again after the last.
pub fn flipped(take picture: Picture, cells: [Size]) -> Picture {
  for cell in cells { picture.flip(cell % side, cell / side % side) }
  picture
}

// A file's catalog, in which each puzzle is named for its place.
pub fn catalog_of(pictures: [Picture]) -> Catalog {
  labels = List.filled_by(pictures.size, id => Label { name: "{id}", width: side, height: side })
  Catalog.of_file(pictures.list(), labels)
}

pub fn plants_of(puzzles: Catalog) -> List<Plant> {
  painter = puzzles.painter() else panic("the catalog was generated")
  painter.plants.list
}

// An index in which each picture's slot is its id.
pub fn index_of(pictures: [Picture]) -> Index {
  indexed(catalog_of(pictures), List.filled_by(pictures.size, id => u32(id)))
}

pub fn indexed(puzzles: Catalog, order: [u32]) -> Index {
  Index.of(puzzles, order.list(), Sampler.of(Selection.first(0), [], 100)).0
}

// A batch of up to 512 pictures, whose ids are their places.
pub fn batch_of(pictures: [Picture]) -> Batch {
  var filling = Batch.new(), filled = Batch.new()
  for id, picture in pictures {
    var canvas = Canvas.blank()
    canvas.set_picture(id % 7, picture)
    filling.add([u32(id); 16], canvas, u32(1) << (id % 7), members => { filled = members })
  }

  filling.flush(members => { filled = members })
  filled
}
