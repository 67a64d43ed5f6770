// Sorts numbered items into their home buckets. One counting sort would miss the cache for every
// item, so it takes two steps. First each block of items is sorted by part, which is a range of
// buckets. Then a part's items are gathered from the blocks, and are counted and packed.
import parallel
import cpu/simd512
import ./buckets { Buckets }
import ./lanes { lane_count }

const block_bits = 13
pub const block_size = 1 << block_bits

// A part has 2 to the power of this many buckets.
type PartBits = Int where 0 <= it <= 32 - block_bits

pub type Sorter {
  count: Size,
  bucket_count: Size,
  part_bits: PartBits,
  // Each is a bucket's place in its part, and below that an item's place in its block.
  entries: List<u32>,
  // For each block, where each part's entries start in it, and where the last part's end.
  starts: List<u16>,
}

// A part's buckets hold places in `items`.
pub data Part { items: List<u32>, buckets: Buckets }

// Makes room for that many items. A part gets about 4,000 of them, or more if that would take over
// 1,024 parts. Both steps then work in the nearest cache.
pub fn Sorter.new(count: Size, bucket_count: Size) -> Sorter {
  buckets_per_part = max(4096 * bucket_count / max(count, 1), bucket_count / 512)
  Sorter.with_parts(
    count,
    bucket_count,
    (buckets_per_part.bit_width() - 1).clamp(0, 32 - block_bits),
  )
}

fn Sorter.with_parts(count: Size, bucket_count: Size, part_bits: PartBits) -> Sorter {
  Sorter {
    count,
    bucket_count,
    part_bits,
    entries: List.filled(count + lane_count, 0),
    starts: List.filled(
      count.ceil_div(block_size) * (bucket_count.ceil_div(1 << part_bits) + 1),
      0,
    ),
  }
}

pub inline fn Sorter.part_count(self) -> Size { @bucket_count.ceil_div(1 << @part_bits) }

// Takes the first step. `homes_of(first, count)` gives the homes of a block of items.
pub fn Sorter.load(edit self, homes_of: pure fn(Size, Size) -> List<u32>) {
  (part_bits, part_count) = (@part_bits, @part_count())
  edit entries = @entries[..@count]
  edit starts = @starts[..]
  parallel.each_index(entries.size.ceil_div(block_size), block => {
    edit own = entries.chunk_up_to(block, block_size)
    homes = homes_of(block * block_size, own.size)
    sort_by_part(homes, part_bits, edit own, edit starts.chunk(block, part_count + 1))
  })
}

simd fn sort_by_part(homes: [u32], part_bits: PartBits, edit entries: [u32], edit starts: [u16]) {
  require homes.size <= block_size

  // Counting in `starts` itself would share cache lines with the cores that have the next blocks.
  var places = List.filled(starts.size, u32(0))
  for start in 0..homes.size by lane_count {
    // Other cores have read these entries since they were last written.
    entries.prefetch(start)
    for home in homes[start..].first_items(lane_count) { places[home >> part_bits] += 1 }
  }

  for part in 1..places.size { places[part] += places[part - 1] }
  for at, home in reverse homes {
    edit place = places[home >> part_bits]
    place -= 1
    entries[place] = ((home & ((u32(1) << part_bits) - 1)) << block_bits) | u32(at)
  }

  for part, place in places { starts[part] = u16(place) }
}

// Where a block's entries for a part start and end.
inline fn Sorter.run(self, block: Size, part: Size, part_count: Size) -> (Int, Int) {
  at = block * (part_count + 1) + part
  (block * block_size + @starts[at], block * block_size + @starts[at + 1])
}

fn Sorter.part_size(self, number: Size) -> Size {
  var size = 0
  part_count = @part_count()
  for block in 0..@count.ceil_div(block_size) {
    (start, end) = @run(block, number, part_count)
    size += end - start
  }

  size
}

// Takes the second step, for one part.
pub simd fn Sorter.part(self, number: Size) -> Part {
  require number < @part_count()

  simd512.enable()
  (block_count, part_count) = (@count.ceil_div(block_size), @part_count())
  size = @part_size(number)

  // Entries are copied a vector at a time, which can run past the end.
  var homes = List.filled(size + lane_count, u32(0))
  var items = List.filled(size + lane_count, u32(0))
  var filled = 0
  for block in 0..block_count {
    if block + 8 < block_count {
      (soon, soon_end) = @run(block + 8, number, part_count)
      for at in soon..soon_end + lane_count by lane_count { @entries.prefetch(at) }
    }

    (start, end) = @run(block, number, part_count)
    first = u32(block * block_size)
    for at in 0..end - start by lane_count {
      entries = lanes.first_words(@entries[start + at..start + at + lane_count])
      edit some_homes = homes[filled + at..filled + at + lane_count]
      edit some_items = items[filled + at..filled + at + lane_count]
      for k in 0..lane_count { some_homes[k] = entries[k] >> block_bits }
      for k in 0..lane_count { some_items[k] = first | (entries[k] % block_size) }
    }

    filled += end - start
  }

  items.truncate(size)
  bucket_count = min(1 << @part_bits, @bucket_count - (number << @part_bits))
  Part { items, buckets: Buckets.pack(homes[..size], bucket_count) }
}

// Every item, in the order of their buckets.
pub fn Sorter.in_order(self) -> List<u32> {
  var items = List.filled(@count, u32(0)), bounds = [0].list()
  for number in 0..@part_count() { bounds.push(bounds[number] + @part_size(number)) }
  parallel.parts(edit items, bounds, (number, edit own) => {
    part = @part(number)
    for at, place in part.buckets.members { own[at] = part.items[place] }
  })

  items
}

pub spec fn Sorter.is_for(self, count: Size, bucket_count: Size) -> Bool {
  @count == count and @bucket_count == bucket_count
}

// Each item is in its home bucket, just once, and the buckets hold nothing else.
pub spec fn Sorter.files(self, homes: [u32]) -> Bool {
  every number in 0..@part_count() { @part(number).files(homes, number, @part_bits) }
}

spec fn Part.files(self, homes: [u32], number: Size, part_bits: PartBits) -> Bool {
  @items.sorted().map(item => Int(item))
      == range_list(0, homes.size).filter(item => homes[item] >> part_bits == number)
    and @buckets.files(@items.map(item => homes[item] % (u32(1) << part_bits)))
}
