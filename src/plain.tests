// Slow and obvious versions of the rules, for the tests to compare with. They look at one cell at a
// time, and use nothing of the fast code's but its types and `Picture.is_inked`.
import ./matches { Match }
import ./pairs { Pair }
import ./patches { Overlap }
import ./picture { Picture, side }

pub fn patch_set(picture: Picture) -> Set<u32> {
  var patches = Set<u32>()
  for y in 0..side + 2 {
    for x in 0..side + 2 {
      var pattern = 0
      for cell in 0..9 {
        if picture.is_inked(x - 2 + cell % 3, y - 2 + cell / 3) { pattern += 1 << cell }
      }

      if pattern != 0 and pattern != 511 { patches.add(u32((y * 32 + x) * 512 + pattern)) }
    }
  }

  patches
}

// Returns the sizes of the intersection and the union.
pub fn shared_and_total(a: Set<u32>, b: Set<u32>) -> (Int, Int) {
  (a.intersection(b).size, a.union(b).size)
}

pub fn pairs_where(count: Int, is_wanted: fn(Int, Int) -> Bool) -> List<Pair> {
  var pairs = List<Pair>()
  for a in 0..count {
    for b in a + 1..count {
      if is_wanted(a, b) { pairs.push(Pair { first: u32(a), second: u32(b) }) }
    }
  }

  pairs
}

pub fn close_pairs(pictures: [Picture], threshold: Int) -> List<Pair> {
  sets = pictures.map(picture => patch_set(picture))
  pairs_where(pictures.size, (a, b) => {
    (shared, total) = shared_and_total(sets[a], sets[b])
    100 * shared >= threshold * total
  })
}

pub fn first_twins(pictures: [Picture]) -> List<u32> {
  pictures.map(picture => u32(pictures.find(picture) else panic("it's in the list")))
}

pub fn match_of(pictures: [Picture], pair: Pair) -> Match {
  (shared, total) =
    shared_and_total(patch_set(pictures[pair.first]), patch_set(pictures[pair.second]))
  Match { pair, overlap: Overlap { shared: u32(shared), total: u32(total) } }
}
