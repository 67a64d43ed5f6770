// Which puzzles are in the sample.
//
// They're in an order of their own, ahead of all the others. A pair is counted for whichever of its
// puzzles is ahead, so each pair that has a sampled puzzle is counted once.
part proofs/selection

import random
import ./catalog { max_puzzles }
import ./matches { Match, are_ascending, reports }
import ./pairs { Pair }

// The place of every puzzle that isn't in the sample.
const unsampled: u32 = max_puzzles

pub type Selection {
  pub readonly ids: List<u32>,
  // Each puzzle's place in `ids`, as far as the last that has one.
  places: List<u32>,
}
  claim @ids.size <= max_puzzles and every place, id in @ids { @places.get(id) == u32(place) }
  claim every id, place in @places {
    place == unsampled or (place < @ids.size and @ids[place] == id)
  }

pub fn Selection.of(take ids: List<u32>) -> Selection {
  require ids.size <= max_puzzles
  proved require ids.all_distinct(id => id)
  claim result.ids == old ids

  var places = List<u32>()
  for place, id in ids {
    places.grow_to(Int(id) + 1, unsampled)
    places[id] = u32(place)
  }

  Selection { ids, places }
}

// This is a fair sample only of a catalog that's in random order.
pub fn Selection.first(size: Size) -> Selection {
  claim result.ids.size == size and result.is_among(size)

  Selection.of(List.filled_by(size, id => u32(id)))
}

// Each of a catalog's puzzles is as likely to be drawn as any other.
pub fn Selection.at_random(size: Size, count: Size, seed: u64) -> Selection {
  require size <= count
  claim result.ids.size == size and result.is_among(count)

  // The file may have been generated from this seed, with any of the streams up to `max_puzzles`.
  var rng = random.stream(seed, max_puzzles + 1)
  Selection.of(rng.sample(List.filled_by(count, id => u32(id)), size))
}

pub spec fn Selection.is_among(self, count: Int) -> Bool {
  every id in @ids { id < count }
}

pub inline fn Selection.place(self, id: Int) -> u32 {
  // A place in the sample is its own puzzle's and no other's, so the rest come after them all.
  claim every place, own in @ids { (result == place) == (id == own) }

  @places.get(id) else unsampled
}

// The place that a pair is counted for.
pub inline fn Selection.place_of_pair(self, pair: Pair) -> u32 {
  min(@place(pair.first), @place(pair.second))
}
