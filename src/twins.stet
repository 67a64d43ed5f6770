// Finds the puzzles that have the same picture as an earlier one.
import parallel
import ./buckets { Buckets }
import ./catalog { Catalog }
import ./index { Index }
import ./lanes { lane_count }
import ./pairs { Pair }
import ./picture { Picture }
import ./sketch { Sketch }

// A core looks for twins among about this many puzzles at a time.
const group_size = 4096

pub spec fn is_first(pictures: [Picture], id: Int) -> Bool {
  0 <= id < pictures.size and every other in 0..id { pictures[other] != pictures[id] }
}

// Gives each puzzle's first copy: the earliest puzzle with its picture, which is usually itself.
pub fn first_copies(puzzles: Catalog, index: Index) -> List<u32> {
  // Twins have the same sketch, so they're in the same group.
  hashes = parallel.map(index.sketches, sketch => hash_of(sketch))
  group_count = u32(puzzles.count / group_size + 1)
  groups = Buckets.pack(parallel.map(hashes, hash => hash % group_count), group_count)
  by_group = parallel.filled_by(group_count, number => {
    twins_among(puzzles, suspects(groups.bucket(number), hashes, index.ids))
  })

  var firsts = puzzles.ids()
  for pair in by_group.flatten() { firsts[pair.second] = pair.first }
  firsts
}

// Lists the puzzles in these slots whose hash starts as another's does, in order. Few do but twins.
fn suspects(slots: [u32], hashes: [u32], ids: [u32]) -> List<u32> {
  var tally = List.filled(1 << 16, u32(0))
  for slot in slots { tally[hashes[slot] >> 16] += 1 }
  slots.filter(slot => tally[hashes[slot] >> 16] > 1).map(slot => ids[slot]).sorted()
}

// Pairs each of these puzzles that isn't a first copy with the one that is.
fn twins_among(puzzles: Catalog, ids: [u32]) -> List<Pair> {
  var seen = Map<Picture, u32>(), twins = List<Pair>()
  for at, picture in puzzles.pictures(ids) {
    first = seen.get_or_insert(picture, ids[at])
    if first != ids[at] { twins.push(Pair { first, second: ids[at] }) }
  }

  twins
}

fn hash_of(sketch: Sketch) -> u32 {
  var hash: u64 = 0
  for k in 0..lane_count {
    hash = (hash.rotate_left(23) ^ sketch.words[k]) *% 0x9e37_79b9_7f4a_7c15
  }

  u32(hash >> 32)
}
