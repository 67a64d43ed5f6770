// Finds twins, which are puzzles with identical pictures, however they came about. A copy is
// something else: a puzzle that the generator planted, by altering an original.
part proofs/twins

import parallel
import ./buckets { Buckets }
import ./catalog { Catalog }
import ./index { Index }
import ./lanes { lane_count }
import ./pairs { Pair }
import ./patches
import ./picture { Picture }
import ./sketch { Sketch }

// A core looks for twins among about this many puzzles at a time.
const group_size = 4096

pub spec fn is_first(pictures: [Picture], id: Int) -> Bool {
  0 <= id < pictures.size and every other in 0..id { pictures[other] != pictures[id] }
}

pub spec fn are_firsts(firsts: [u32], pictures: [Picture]) -> Bool {
  firsts.size == pictures.size and every id, first in firsts {
    is_first(pictures, first) and pictures[first] == pictures[id]
  }
}

// Gives each puzzle's first twin: the earliest puzzle with its picture, which is usually itself.
pub fn first_twins(puzzles: Catalog, index: Index) -> List<u32> {
  spec pictures = puzzles.gallery()
  proved require index.covers(pictures)
  claim are_firsts(result, pictures)

  twins = all_twins(puzzles, index)
  var firsts = puzzles.ids()
  for at, pair in twins {
    invariant firsts.size == pictures.size and every id, first in firsts {
      (first == id and every done in 0..at { twins[done].second != id })
        or (is_first(pictures, first) and pictures[first] == pictures[id])
    }

    firsts[pair.second] = pair.first
  }

  firsts
}

// Pairs each puzzle that isn't a first twin with the one that is.
fn all_twins(puzzles: Catalog, index: Index) -> List<Pair> {
  spec pictures = puzzles.gallery()
  proved require index.covers(pictures)
  claim start_at_firsts(result, pictures)
  claim every id in 0..pictures.size { is_covered(result, pictures, id) }

  // Twins have the same sketch, so they're in the same group.
  hashes = parallel.map(index.sketches, sketch => hash_of(sketch))
  group_count = u32(puzzles.count / group_size + 1)
  groups = Buckets.pack(parallel.map(hashes, hash => hash % group_count), group_count)
  proof twins_hash_alike(index, pictures, hashes)
  by_group = parallel.filled_by(group_count, number => {
    twins_in(puzzles, index, hashes, groups.bucket(number))
  })

  twins = by_group.flatten()
  proof groups_are_joined(by_group, pictures)
  prove every slot, id in index.ids { is_covered(twins, pictures, id) } by {
    number = hashes[slot] % group_count
    prove groups.bucket(number).has(u32(slot))
    prove is_covered(by_group[number], pictures, id)
  }

  proof pigeonhole_in_range(index.ids, id => Int(id), 0, pictures.size)
  twins
}

// The same, for one group.
fn twins_in(puzzles: Catalog, index: Index, hashes: [u32], slots: [u32]) -> List<Pair> {
  spec pictures = puzzles.gallery()
  proved require hash_alike(index, pictures, hashes),
    every a in slots {
      a < hashes.size and every b, hash in hashes {
        if hash == hashes[a] { slots.has(u32(b)) }
      }
    }

  claim start_at_firsts(result, pictures)
  claim every slot in slots { is_covered(result, pictures, index.ids[slot]) }

  ids = suspects(slots, hashes, index.ids)
  prove every a in slots {
    every other in 0..pictures.size {
      if other != index.ids[a] and pictures[other] == pictures[index.ids[a]] {
        ids.has(u32(other)) and ids.has(index.ids[a])
      }
    }
  } by {
    pigeonhole_in_range(index.ids, one => Int(one), 0, pictures.size)
  }

  twins_among(puzzles, ids)
}

// Lists the puzzles in these slots whose hash starts as another's does, in order. Few do but twins.
fn suspects(slots: [u32], hashes: [u32], ids: [u32]) -> List<u32> {
  claim result.is_sorted() and every id in result {
    any slot in slots { slot < ids.size and ids[slot] == id }
  }

  claim every a in slots {
    every b in slots {
      if a != b and hashes.get(a) == hashes.get(b) and a < ids.size { result.has(ids[a]) }
    }
  }

  var tally = List.filled(1 << 16, u32(0))
  for at, slot in slots {
    invariant tally.size == 1 << 16 and every i in 0..at {
      slots[i] < hashes.size and tally[hashes[slots[i]] >> 16] > 0 and every j in 0..at {
        if i != j and hashes.get(slots[i]) == hashes.get(slots[j]) {
          tally[hashes[slots[i]] >> 16] > 1
        }
      }
    }

    tally[hashes[slot] >> 16] += 1
  }

  slots.filter(slot => tally[hashes[slot] >> 16] > 1).map(slot => ids[slot]).sorted()
}

fn twins_among(puzzles: Catalog, ids: [u32]) -> List<Pair> {
  proved require ids.is_sorted(), every id in ids { id < puzzles.count }
  claim are_twins_among(result, ids, puzzles.gallery())

  var seen = Map<Picture, u32>(), twins = List<Pair>()
  for at, picture in puzzles.pictures(ids) {
    invariant are_twins_among(twins, ids[..at], puzzles.gallery())
    invariant every known, first in seen {
      ids[..at].has(first) and puzzles.picture(first) == known
    }

    invariant every done in 0..at {
      seen.get(puzzles.picture(ids[done])) is some(first) and first <= ids[done]
    }

    first = seen.get_or_insert(picture, ids[at])
    if first != ids[at] { twins.push(Pair { first, second: ids[at] }) }
  }

  twins
}

fn hash_of(sketch: Sketch) -> u32 {
  var hash: u64 = 0
  for k in 0..lane_count {
    hash = (hash.rotate_left(23) ^ sketch.words[k]) *% 0x9e37_79b9_7f4a_7c15
  }

  u32(hash >> 32)
}
