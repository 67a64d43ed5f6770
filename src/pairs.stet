// Pairs of puzzles.

pub data Pair { first: u32, second: u32 }

Pair is Ordered

pub fn Pair.of(a: u32, b: u32) -> Pair { Pair { first: min(a, b), second: max(a, b) } }

// A pair is of two different puzzles, so it's never this.
const vacant = Pair { first: 0, second: 0 }

const prefetch_distance = 16

// A hash table with linear probing, which is at most half full. It takes many pairs at a time, so
// that their cache misses overlap.
pub type PairSet { table: List<Pair>, size: Size } where 2 * size < table.size

pub spec fn PairSet.pairs(self) -> [Pair] { @table.filter(pair => pair != vacant) }

pub fn PairSet.with_room(count: Size) -> PairSet {
  claim result.pairs().is_empty()

  PairSet { table: List.filled(2 * count + 1, vacant), size: 0 }
}

pub fn PairSet.add_all(edit self, pairs: [Pair]) {
  proved require not pairs.has(vacant)
  claim every pair in @pairs() { (old self).pairs().has(pair) or pairs.has(pair) }

  if 2 * (@size + pairs.size) >= @table.size {
    held = @table.filter(pair => pair != vacant)
    self = PairSet.with_room(2 * (@size + pairs.size))
    @insert_all(held)
  }

  @insert_all(pairs)
}

fn PairSet.insert_all(edit self, pairs: [Pair]) {
  claim every pair in @table { (old @table).has(pair) or pairs.has(pair) }

  for at, pair in pairs {
    if pairs.get(at + prefetch_distance) is some(soon) { @table.prefetch(@home(soon)) }
    place = @place(pair)
    @size += Int(@table[place] == vacant)
    @table[place] = pair
  }
}

// Returns the pairs that aren't in the set.
pub fn PairSet.others(self, pairs: [Pair]) -> List<Pair> {
  claim every pair in result { pairs.has(pair) }
  claim every pair in pairs { result.has(pair) or @pairs().has(pair) }

  for pair in pairs { @table.prefetch(@home(pair)) }
  var others = List<Pair>()
  for at, pair in pairs {
    invariant every done in 0..at { others.has(pairs[done]) or @pairs().has(pairs[done]) }

    if @table[@place(pair)] == vacant { others.push(pair) }
  }

  others
}

inline fn PairSet.home(self, pair: Pair) -> Int {
  mixed = ((u64(pair.first) << 32) | pair.second) *% 0x9e37_79b9_7f4a_7c15
  Int(((mixed ^ (mixed >> 32)) *% 0xbf58_476d_1ce4_e5b9).mul_high(u64(@table.size)))
}

// Where a pair is, or would go.
inline fn PairSet.place(self, pair: Pair) -> Int {
  claim 0 <= result < @table.size and (@table[result] == pair or @table[result] == vacant)

  var at = @home(pair)
  while @table[at] != pair and @table[at] != vacant {
    at = if at + 1 == @table.size { 0 } else { at + 1 }
  }

  at
}

test "a PairSet holds just the pairs that were added" (lists: List<List<(u8, u8)>>) {
  var set = PairSet.with_room(0), plain = Set<Pair>()
  for list in lists {
    pairs = list.map(((a, b)) => Pair.of(a % 8, u32(b) + 8))
    expect set.others(pairs) == pairs.filter(pair => not plain.has(pair))
    set.add_all(pairs)
    plain.extend(pairs)
    expect set.others(plain.keys()).is_empty() and set.size == plain.size
  }
}
