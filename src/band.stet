// One band's buckets. A counting sort of them all would miss the cache for every puzzle, so it's
// done in two steps. First each block of puzzles is sorted by part, which is a range of buckets.
// Then a part's puzzles are gathered from the blocks, and are counted and packed into its buckets.
import parallel
import cpu/simd512
import ./batch { batch_capacity }
import ./buckets { Buckets }
import ./index { Index }
import ./lanes { lane_count }
import ./signature { band_count }

const block_bits = 13
const block_size = 1 << block_bits

// A part has 2 to the power of this many buckets.
type PartBits = Int where 0 <= it <= 32 - block_bits

pub type Band {
  count: Size,
  part_bits: PartBits,
  pub readonly part_count: Size,
  // Each is a bucket's place in its part, and below that a slot's place in its block.
  entries: List<u32>,
  // For each block, where each part's entries start in it, and where the last part's end.
  starts: List<u16>,
}

// A part's buckets hold places in `slots`.
pub data Part { slots: List<u32>, buckets: Buckets }

// Makes room for any one band of an index of that many puzzles.
pub fn Band.new(count: Size) -> Band {
  Band.with_parts(count, (count.bit_width() - 10).clamp(12, 32 - block_bits))
}

fn Band.with_parts(count: Size, part_bits: PartBits) -> Band {
  part_count = count.ceil_div(1 << part_bits)
  Band {
    count,
    part_bits,
    part_count,
    entries: List.filled(count + lane_count, 0),
    starts: List.filled(count.ceil_div(block_size) * (part_count + 1), 0),
  }
}

pub fn Band.load(edit self, index: Index, number: Int) {
  require index.count() == @count, 0 <= number < band_count
  tested claim @files(index.all_homes(number))

  (part_bits, part_count) = (@part_bits, @part_count)
  edit entries = @entries[..@count]
  edit starts = @starts[..]
  parallel.each_index(entries.size.ceil_div(block_size), block => {
    edit own = entries.chunk_up_to(block, block_size)
    var homes = List.filled(own.size.round_up(batch_capacity), u32(0))
    index.homes(number, block * (block_size / batch_capacity), edit homes)
    sort_by_part(homes[..own.size], part_bits, edit own, edit starts.chunk(block, part_count + 1))
  })
}

simd fn sort_by_part(homes: [u32], part_bits: PartBits, edit entries: [u32], edit starts: [u16]) {
  require homes.size <= block_size

  // Counting in `starts` itself would share cache lines with the cores that have the next blocks.
  var places = List.filled(starts.size, u32(0))
  for start in 0..homes.size by lane_count {
    // Other cores have read these entries since they were last written.
    entries.prefetch(start)
    for home in homes[start..].first_items(lane_count) { places[home >> part_bits] += 1 }
  }

  for part in 1..places.size { places[part] += places[part - 1] }
  for at, home in reverse homes {
    edit place = places[home >> part_bits]
    place -= 1
    entries[place] = ((home & ((u32(1) << part_bits) - 1)) << block_bits) | u32(at)
  }

  for part, place in places { starts[part] = u16(place) }
}

inline fn Band.run(self, block: Size, part: Size) -> (Int, Int) {
  at = block * (@part_count + 1) + part
  (block * block_size + @starts[at], block * block_size + @starts[at + 1])
}

pub simd fn Band.part(self, number: Size) -> Part {
  require number < @part_count

  simd512.enable()
  block_count = @count.ceil_div(block_size)
  var size = 0
  for block in 0..block_count { size += @run(block, number).1 - @run(block, number).0 }

  // Entries are copied a vector at a time, which can run past the end.
  var homes = List.filled(size + lane_count, u32(0))
  var slots = List.filled(size + lane_count, u32(0))
  var filled = 0
  for block in 0..block_count {
    if block + 8 < block_count {
      (soon, soon_end) = @run(block + 8, number)
      for at in soon..soon_end + lane_count by lane_count { @entries.prefetch(at) }
    }

    (start, end) = @run(block, number)
    first = u32(block * block_size)
    for at in 0..end - start by lane_count {
      entries = lanes.first_words(@entries[start + at..start + at + lane_count])
      edit some_homes = homes[filled + at..filled + at + lane_count]
      edit some_slots = slots[filled + at..filled + at + lane_count]
      for k in 0..lane_count { some_homes[k] = entries[k] >> block_bits }
      for k in 0..lane_count { some_slots[k] = first | (entries[k] % block_size) }
    }

    filled += end - start
  }

  slots.truncate(size)
  bucket_count = min(1 << @part_bits, @count - (number << @part_bits))
  Part { slots, buckets: Buckets.pack(homes[..size], bucket_count) }
}

// Each puzzle is in its home bucket, just once, and the buckets hold nothing else.
spec fn Band.files(self, homes: [u32]) -> Bool {
  every number in 0..@part_count { @part(number).files(homes, number, @part_bits) }
}

spec fn Part.files(self, homes: [u32], number: Size, part_bits: PartBits) -> Bool {
  @slots.sorted().map(slot => Int(slot))
      == range_list(0, homes.size).filter(slot => homes[slot] >> part_bits == number)
    and @buckets.files(@slots.map(slot => homes[slot] % (u32(1) << part_bits)))
}
