// Finds the puzzles that have the same picture as an earlier one.
import parallel
import ./catalog { Catalog }
import ./index { Index }
import ./lanes { lane_count }
import ./picture { Picture }
import ./sketch { Sketch }

// Pictures are fetched this many at a time.
const pictures_at_once = 2048

// Gives each puzzle's first copy: the earliest puzzle with its picture, which is usually itself.
pub fn first_copies(puzzles: Catalog, index: Index) -> List<u32> {
  ids = suspects(index)
  var firsts = puzzles.ids(), seen = Map<Picture, u32>()
  for start in 0..ids.size by pictures_at_once {
    some_ids = ids[start..].first_items(pictures_at_once)
    for at, picture in puzzles.pictures(some_ids) {
      firsts[some_ids[at]] = seen.get_or_insert(picture, some_ids[at])
    }
  }

  firsts
}

data Hashed { hash: u32, id: u32 }

// Lists the puzzles whose sketch has the same hash as another's, in order. Few others do but twins.
fn suspects(index: Index) -> List<u32> {
  var all = parallel.filled_by(index.count(), slot => {
    Hashed { hash: hash_of(index.sketches[slot]), id: index.ids[slot] }
  })

  parallel.sort_by_int(edit all, one => one.hash)
  var ids = List<u32>()
  for at, one in all {
    if all.get(at - 1)?.hash == one.hash or all.get(at + 1)?.hash == one.hash { ids.push(one.id) }
  }

  ids.sort_by_int(id => id)
  ids
}

fn hash_of(sketch: Sketch) -> u32 {
  var hash: u64 = 0
  for k in 0..lane_count {
    hash = (hash.rotate_left(23) ^ sketch.words[k]) *% 0x9e37_79b9_7f4a_7c15
  }

  u32(hash >> 32)
}
