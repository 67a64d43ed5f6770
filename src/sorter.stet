// Sorts numbered items into their home buckets. One counting sort would miss the cache for every
// item, so it takes two steps. First each block of items is sorted by part, which is a range of
// buckets. Then a part's items are gathered from the blocks, and are counted and packed.
part proofs/sorter

import parallel
import cpu/simd512
import ./buckets { Buckets }
import ./counting { size_of, start_of, starts_ascend }
import ./lanes { lane_count }

const block_bits = 13
pub const block_size = 1 << block_bits

// A part has 2 to the power of this many buckets.
type PartBits = Int where 0 <= it <= 32 - block_bits

pub type Sorter {
  count: Size,
  bucket_count: Size,
  part_bits: PartBits,
  // Each is a bucket's place in its part, and below that an item's place in its block.
  entries: List<u32>,
  // For each block, where each part's entries start in it, and where the last part's end.
  starts: List<u16>,
  // Each item's home, as of the last load.
  pub readonly homes: ProofOnly<List<u32>> = proof_only([]),
}

// A part's buckets hold places in `items`.
pub data Part { items: List<u32>, buckets: Buckets }

// These are just the items whose home is that bucket, once each.
pub spec fn is_bucket(items: [u32], homes: [u32], home: Int) -> Bool {
  (every at, item in items {
    item < homes.size and homes[item] == home and every before in 0..at { items[before] < item }
  })
    and every item in 0..homes.size {
      if homes[item] == home {
        any found in items { found == item }
      }
    }
}

pub spec fn Part.bucket(self, number: Int) -> [u32] {
  require 0 <= number < @buckets.count()

  @buckets.bucket(number).map(place => @items.get(place) else 0)
}

pub spec fn Part.has_no_repeats(self) -> Bool {
  every number in 0..@buckets.count() { @bucket(number).all_distinct(item => item) }
}

// The part's buckets are those from `first` on.
pub spec fn Part.files(self, homes: [u32], first: Int) -> Bool {
  every number in 0..@buckets.count() { is_bucket(@bucket(number), homes, first + number) }
}

// Makes room for that many items. A part gets about 4,000 of them, or more if that would take over
// 1,024 parts. Both steps then work in the nearest cache.
pub fn Sorter.new(count: Size, bucket_count: Size) -> Sorter {
  claim result.is_for(count, bucket_count)

  buckets_per_part = max(4096 * bucket_count / max(count, 1), bucket_count / 512)
  Sorter.with_parts(
    count,
    bucket_count,
    (buckets_per_part.bit_width() - 1).clamp(0, 32 - block_bits),
  )
}

fn Sorter.with_parts(count: Size, bucket_count: Size, part_bits: PartBits) -> Sorter {
  Sorter {
    count,
    bucket_count,
    part_bits,
    entries: List.filled(count + lane_count, 0),
    starts: List.filled(
      count.ceil_div(block_size) * (bucket_count.ceil_div(1 << part_bits) + 1),
      0,
    ),
  }
}

pub inline fn Sorter.part_count(self) -> Size { @bucket_count.ceil_div(1 << @part_bits) }

// Takes the first step. `homes_of(first, count)` gives the homes of a block of items.
pub fn Sorter.load(edit self, homes_of: pure fn(Size, Size) -> List<u32>) {
  claim @is_loaded() and @is_for(old @count, old @bucket_count)
  claim every block in 0..@count.ceil_div(block_size) {
    block_of(@homes, block) == homes_of(block * block_size, block_of(@homes, block).size)
  }

  (part_bits, part_count, bucket_count) = (@part_bits, @part_count(), @bucket_count)
  edit entries = @entries[..@count]
  edit starts = @starts[..]
  var given: List<ProofOnly<List<u32>>> =
    List.filled(entries.size.ceil_div(block_size), proof_only([]))
  parallel.each_index(given.size, block => {
    invariant every done in 0..block {
      given[done].size == block_of(entries, done).size
        and given[done] == homes_of(done * block_size, given[done].size)
        and every home in given[done] { home < bucket_count }
    }

    invariant every done in 0..block {
      has_block(entries, starts, given[done], done, part_count, part_bits)
    }

    edit own = entries.chunk_up_to(block, block_size)
    homes = homes_of(block * block_size, own.size)
    if homes.any(home => home >= bucket_count) { panic("an item's home isn't a bucket") }
    sort_by_part(homes, part_bits, edit own, edit starts.chunk(block, part_count + 1))
    given[block] = for_proofs(homes)
  })

  proof blocks_are_joined(given, @count)
  @homes = proof_only(joined(given, @count))
}

pub spec fn block_of(items: [u32], block: Int) -> [u32] {
  require 0 <= block * block_size <= items.size

  items[block * block_size..min((block + 1) * block_size, items.size)]
}

pub spec fn Sorter.is_loaded(self) -> Bool {
  @homes.size == @count <= @entries.size
    and (every home in @homes { home < @bucket_count })
    and every block in 0..@count.ceil_div(block_size) {
      has_block(
        @entries[..@count],
        @starts,
        block_of(@homes, block),
        block,
        @part_count(),
        @part_bits,
      )
    }
}

// The number of a part's first bucket.
pub spec fn Sorter.first_bucket(self, part: Size) -> Int { min(part << @part_bits, @bucket_count) }

// The part that has a bucket.
pub spec fn Sorter.part_of(self, bucket: Size) -> Int {
  claim if bucket < @bucket_count {
    0 <= result < @part_count() and @first_bucket(result) <= bucket < @first_bucket(result + 1)
  }

  bucket >> @part_bits
}

simd fn sort_by_part(homes: [u32], part_bits: PartBits, edit entries: [u32], edit starts: [u16]) {
  require homes.size == entries.size <= block_size
  claim is_sorted_block(entries, starts, homes, part_bits)

  spec parts = homes.map(home => home >> part_bits)
  var places = part_ends(homes, part_bits, entries, starts.size)

  // The proof remembers where each item was put.
  spec var spots = List.filled(homes.size, 0)
  proof starts_ascend(parts)
  for at, home in reverse homes {
    invariant places.size == starts.size and spots.size == homes.size
    invariant every p in 0..places.size {
      places[p] == start_of(parts, p) + size_of(parts[..at], p)
    }

    invariant every p in 0..places.size {
      every spot in places[p]..start_of(parts, p + 1) {
        at <= item_in(entries[spot]) < homes.size
          and parts[item_in(entries[spot])] == p
          and entries[spot] >> block_bits == place_in_part(homes[item_in(entries[spot])], part_bits)
          and every before in places[p]..spot { item_in(entries[before]) < item_in(entries[spot]) }
      }
    }

    invariant every done in at..homes.size {
      parts[done] < places.size
        and places[parts[done]] <= spots[done] < start_of(parts, parts[done] + 1)
        and item_in(entries[spots[done]]) == done
    }

    part = home >> part_bits
    places[part] -= 1
    entries[places[part]] = entry_for(at, home, part_bits)
    spec spots[at] = places[part]
  }

  for part, place in places { starts[part] = u16(place) }
}

// Returns where each part's entries will end. Counting in `starts` itself would share cache lines
// with the cores that have the next blocks.
inline fn part_ends(homes: [u32], part_bits: PartBits, entries: [u32], count: Size) -> List<u32> {
  require homes.size <= block_size
  spec parts = homes.map(home => home >> part_bits)
  claim result.size == count
  claim every p in 0..count { result[p] == start_of(parts, p) + size_of(parts, p) }

  var ends = List.filled(count, u32(0))

  // Other cores have read these entries since they were last written.
  for start in 0..homes.size by lane_count { entries.prefetch(start) }
  for at, home in homes {
    invariant ends.size == count and every p in 0..count { ends[p] == size_of(parts[..at], p) }

    ends[home >> part_bits] += 1
  }

  for part in 1..count {
    invariant ends.size == count and every p in 0..count {
      ends[p] == size_of(parts, p) + if p < part { start_of(parts, p) } else { 0 }
    }

    ends[part] += ends[part - 1]
  }

  ends
}

inline fn entry_for(item: Size, home: u32, part_bits: PartBits) -> u32 {
  require item < block_size
  claim item_in(result) == item and result >> block_bits == place_in_part(home, part_bits)

  ((home & ((u32(1) << part_bits) - 1)) << block_bits) | u32(item)
}

// Where a block's entries for a part start and end.
inline fn Sorter.run(self, block: Size, part: Size, part_count: Size) -> (Int, Int) {
  at = block * (part_count + 1) + part
  (block * block_size + @starts[at], block * block_size + @starts[at + 1])
}

fn Sorter.part_size(self, number: Size) -> Size {
  var size = 0
  part_count = @part_count()
  for block in 0..@count.ceil_div(block_size) {
    (start, end) = @run(block, number, part_count)
    size += end - start
  }

  size
}

// Takes the second step, for one part.
pub simd fn Sorter.part(self, number: Size) -> Part {
  require number < @part_count()
  proved require @is_loaded()
  claim result.buckets.count() == @first_bucket(number + 1) - @first_bucket(number)
  claim result.files(@homes, @first_bucket(number))

  simd512.enable()
  (block_count, part_count) = (@count.ceil_div(block_size), @part_count())
  size = @part_size(number)

  // Entries are copied a vector at a time, which can run past the end.
  var homes = List.filled(size + lane_count, u32(0))
  var items = List.filled(size + lane_count, u32(0))
  var filled = 0
  for block in 0..block_count {
    // What's filled is just this part's items from the earlier blocks.
    invariant 0 <= filled <= items.size
      and homes.size == items.size
      and is_gathered(
        items[..filled],
        homes[..filled],
        @homes,
        block * block_size,
        number,
        @part_bits,
      )

    if block + 8 < block_count {
      (soon, soon_end) = @run(block + 8, number, part_count)
      for at in soon..soon_end + lane_count by lane_count { @entries.prefetch(at) }
    }

    (start, end) = @run(block, number, part_count)
    spec earlier = items[..filled]
    spec earlier_homes = homes[..filled]
    unpack_run(@entries[start..], end - start, block, edit items[filled..], edit homes[filled..])
    filled += end - start
    proof run_is_gathered(
      earlier,
      earlier_homes,
      items[..filled],
      homes[..filled],
      @entries[start..end],
      @homes,
      block,
      number,
      @part_bits,
    )
  }

  items.truncate(filled)
  bucket_count = min(1 << @part_bits, @bucket_count - (number << @part_bits))
  part = Part { items, buckets: Buckets.pack(homes[..filled], bucket_count) }
  proof packing_files(part, homes[..filled], @homes, block_count * block_size, number, @part_bits)
  part
}

// Splits the first `size` entries, which are from that block, into items and their homes.
inline fn unpack_run(
  entries: [u32],
  size: Size,
  block: Size,
  edit items: [u32],
  edit homes: [u32],
) {
  claim size <= entries.size and size <= items.size and size <= homes.size
  claim every at in 0..size {
    items[at] == block * block_size + item_in(entries[at])
      and homes[at] == entries[at] >> block_bits
  }

  first = u32(block * block_size)
  for at in 0..size by lane_count {
    some_entries = lanes.first_words(entries[at..at + lane_count])
    edit some_homes = homes[at..at + lane_count]
    edit some_items = items[at..at + lane_count]
    for k in 0..lane_count { some_homes[k] = some_entries[k] >> block_bits }
    for k in 0..lane_count { some_items[k] = first +% (some_entries[k] % block_size) }
  }
}

// Every item, in the order of their buckets.
pub fn Sorter.in_order(self) -> List<u32> {
  proved require @is_loaded()

  var items = List.filled(@count, u32(0)), bounds = [0].list()
  for number in 0..@part_count() { bounds.push(bounds[number] + @part_size(number)) }
  parallel.parts(edit items, bounds, (number, edit own) => {
    part = @part(number)
    for at, place in part.buckets.members { own[at] = part.items[place] }
  })

  items
}

pub spec fn Sorter.is_for(self, count: Size, bucket_count: Size) -> Bool {
  @count == count and @bucket_count == bucket_count
}
