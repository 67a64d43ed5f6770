// Which puzzles are planted copies, and of which originals.

pub data Plant { original: u32, altered: u32 }

pub type Plants {
  pub readonly list: List<Plant>,
  // A bit for each puzzle, and how many are set before each word.
  is_copy: List<u64>,
  copies_before: List<u32>,
  // Each plant's place in the list, in the order of the copies' ids.
  numbers: List<u32>,
}

// No puzzle may be the copy in two plants.
pub fn Plants.of(take list: List<Plant>, puzzle_count: Size) -> Plants {
  var is_copy = List.filled(puzzle_count.ceil_div(64), u64(0))
  var copies_before = List<u32>()
  var total = 0
  for plant in list {
    is_copy[plant.altered / 64] |= u64(1) << Int(plant.altered % 64)
  }

  for word in is_copy {
    copies_before.push(u32(total))
    total += word.count_ones()
  }

  var plants = Plants { numbers: List.filled(list.size, 0), list, is_copy, copies_before }
  for number in 0..plants.list.size {
    plants.numbers[plants.rank(plants.list[number].altered)] = u32(number)
  }

  plants
}

inline fn Plants.has_copy(self, id: u32) -> Bool {
  claim result == (@number_of(id) is not none)

  (@is_copy[id / 64] >> Int(id % 64)) & 1 == 1
}

// How many copies have lower ids.
inline fn Plants.rank(self, id: u32) -> Int {
  @copies_before[id / 64] + (@is_copy[id / 64] & ((u64(1) << Int(id % 64)) - 1)).count_ones()
}

// The place in the list of the plant that a puzzle is the copy in.
pub spec fn Plants.number_of(self, id: u32) -> u32? {
  opaque

  (word, bit) = (@is_copy.get(id / 64) else 0, Int(id % 64))
  if (word >> bit) & 1 != 1 { return none }
  below = (word & ((u64(1) << bit) - 1)).count_ones()
  @numbers.get((@copies_before.get(id / 64) else 0) + below) else 0
}

// Gives each copy's place in `ids`, and its plant's place in the list.
pub fn Plants.copies_among(self, ids: [u32]) -> List<(u32, u32)> {
  claim every found in result { found.0 < ids.size and @number_of(ids[found.0]) == found.1 }
  claim every at, id in ids {
    @number_of(id) is none or any found in result { found.0 == at }
  }

  // With no branches in these loops, their cache misses overlap.
  var places = List.filled(ids.size, u32(0)), count = 0
  for at, id in ids {
    invariant every n in 0..count { places[n] < at and @number_of(ids[places[n]]) is not none }
    invariant every done in 0..at {
      @number_of(ids[done]) is none or any n in 0..count { places[n] == done }
    }

    places[count] = u32(at)
    count += Int(@has_copy(id))
  }

  places[..count].map(at => (at, @number_for(ids[at])))
}

inline fn Plants.number_for(self, id: u32) -> u32 {
  claim @number_of(id) is none or @number_of(id) == result

  @numbers[@rank(id)]
}

test "each copy is found with its own plant" (copies: List<u8>) {
  list = Set.of(copies).keys().map(id => Plant { original: u32(id) + 256, altered: id })
  plants = Plants.of(list, 512)
  ids = List.filled_by(512, id => u32(id)).reversed()
  expect plants.copies_among(ids).map(((at, number)) => (ids[at], list[number]))
    == list.sorted_by(plant => plant.altered).reversed().map(plant => (plant.altered, plant))
}
