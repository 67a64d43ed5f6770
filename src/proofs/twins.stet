// Why no twin is overlooked.
part of twins

spec fn start_at_firsts(twins: [Pair], pictures: [Picture]) -> Bool {
  every pair in twins {
    pair.second < pictures.size
      and is_first(pictures, pair.first)
      and pictures[pair.first] == pictures[pair.second]
  }
}

spec fn is_covered(twins: [Pair], pictures: [Picture], id: Int) -> Bool {
  is_first(pictures, id) or any pair in twins { pair.second == id }
}

// Each pair is of a picture's earliest puzzle among these and a later one, and none is left out.
spec fn are_twins_among(twins: [Pair], ids: [u32], pictures: [Picture]) -> Bool {
  (every pair in twins {
    pair.first < pair.second < pictures.size
      and ids.has(pair.first)
      and pictures[pair.first] == pictures[pair.second]
      and every id in ids {
        if pictures.get(id) == pictures[pair.first] { pair.first <= id }
      }
  })
    and every b in ids {
      every a in ids {
        if a < b and pictures.get(a) == pictures.get(b) {
          any pair in twins { pair.second == b }
        }
      }
    }
}

spec fn hash_alike(index: Index, pictures: [Picture], hashes: [u32]) -> Bool {
  hashes.size == index.ids.size == pictures.size and every a, ours in index.ids {
    every b, theirs in index.ids {
      if pictures[ours] == pictures[theirs] { hashes[a] == hashes[b] }
    }
  }
}

proof fn one_sketch(a: Sketch, b: Sketch, picture: Picture) {
  require a.is_of(picture), b.is_of(picture)
  claim a == b

  prove every k in 0..sketch.parity_words { a.words[k] == b.words[k] } by {
    prove every x in 0..32 { has_bit32(a.words[k], x) == has_bit32(b.words[k], x) } by {
      prove has_bit32(a.words[(32 * k + x) / 32], (32 * k + x) % 32)
        == sketch.is_odd(picture, patches.window_count, 32 * k + x)
    }
  }
}

proof fn twins_hash_alike(index: Index, pictures: [Picture], hashes: [u32]) {
  require index.covers(pictures), hashes.size == pictures.size
  require every slot, hash in hashes { hash == hash_of(index.sketches[slot]) }
  claim hash_alike(index, pictures, hashes)

  prove every a, ours in index.ids {
    every b, theirs in index.ids {
      if pictures[ours] == pictures[theirs] { hashes[a] == hashes[b] }
    }
  } by {
    one_sketch(index.sketches[a], index.sketches[b], pictures[ours])
  }
}

proof fn groups_are_joined(by_group: [List<Pair>], pictures: [Picture]) {
  require every twins in by_group { start_at_firsts(twins, pictures) }
  claim start_at_firsts(by_group.flatten(), pictures)
  claim every twins in by_group {
    every id in 0..pictures.size {
      if is_covered(twins, pictures, id) { is_covered(by_group.flatten(), pictures, id) }
    }
  }
}
