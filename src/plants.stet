// Which puzzles are planted copies, and of which originals.

pub data Plant { original: u32, altered: u32 }

pub type Plants {
  pub readonly list: List<Plant>,
  // A bit for each puzzle, and how many are set before each word.
  is_copy: List<u64>,
  copies_before: List<u32>,
  // Each plant's place in the list, in the order of the copies' ids.
  numbers: List<u32>,
}

// No puzzle may be the copy in two plants.
pub fn Plants.of(take list: List<Plant>, puzzle_count: Size) -> Plants {
  var is_copy = List.filled(puzzle_count.ceil_div(64), u64(0))
  var copies_before = List<u32>()
  var total = 0
  for plant in list {
    is_copy[plant.altered / 64] |= u64(1) << Int(plant.altered % 64)
  }

  for word in is_copy {
    copies_before.push(u32(total))
    total += word.count_ones()
  }

  var plants = Plants { numbers: List.filled(list.size, 0), list, is_copy, copies_before }
  for number in 0..plants.list.size {
    plants.numbers[plants.rank(plants.list[number].altered)] = u32(number)
  }

  plants
}

inline fn Plants.has_copy(self, id: u32) -> Bool { (@is_copy[id / 64] >> Int(id % 64)) & 1 == 1 }

// How many copies have lower ids.
inline fn Plants.rank(self, id: u32) -> Int {
  @copies_before[id / 64] + (@is_copy[id / 64] & ((u64(1) << Int(id % 64)) - 1)).count_ones()
}

pub fn Plants.original_of(self, id: u32) -> u32? {
  if @has_copy(id) { @list[@numbers[@rank(id)]].original } else { none }
}

// Gives each copy's place in `ids`, and its plant's place in the list.
pub fn Plants.copies_among(self, ids: [u32]) -> List<(u32, u32)> {
  // With no branches in these loops, their cache misses overlap.
  var places = List.filled(ids.size, u32(0)), count = 0
  for at, id in ids {
    places[count] = u32(at)
    count += Int(@has_copy(id))
  }

  places[..count].map(at => (at, @numbers[@rank(ids[at])]))
}

test "it finds the plant that a puzzle is the copy in" (copies: List<u8>) {
  list = Set.of(copies).keys().map(id => Plant { original: u32(id) + 256, altered: id })
  plants = Plants.of(list, 512)
  ids = List.filled_by(512, id => u32(id)).reversed()
  expect plants.copies_among(ids).map(((at, number)) => (ids[at], list[number]))
    == list.sorted_by(plant => plant.altered).reversed().map(plant => (plant.altered, plant))
  for id in ids {
    expect plants.original_of(id) == list.first_where(plant => plant.altered == id)?.original
  }
}
