// The terms and lemmas that the proofs in sorter.stet use.
part of sorter

spec fn item_in(entry: u32) -> Int { entry % block_size }

spec fn place_in_part(home: u32, part_bits: PartBits) -> u32 { home & ((u32(1) << part_bits) - 1) }

// These are the entries of just the items whose homes are in that part, in ascending order.
spec fn is_run(run: [u32], homes: [u32], part: Int, part_bits: PartBits) -> Bool {
  (every at, entry in run {
    item_in(entry) < homes.size
      and homes[item_in(entry)] >> part_bits == part
      and entry >> block_bits == place_in_part(homes[item_in(entry)], part_bits)
      and every before in 0..at { item_in(run[before]) < item_in(entry) }
  })
    and every item, home in homes {
      if home >> part_bits == part {
        any entry in run { item_in(entry) == item }
      }
    }
}

// Each part has a run of the block's entries, from one start to the next.
spec fn is_sorted_block(entries: [u32], starts: [u16], homes: [u32], part_bits: PartBits) -> Bool {
  every part in 0..starts.size - 1 {
    starts[part] <= starts[part + 1] <= entries.size
      and is_run(entries[starts[part]..starts[part + 1]], homes, part, part_bits)
  }
}

spec fn has_block(
  entries: [u32],
  starts: [u16],
  homes: [u32],
  block: Int,
  part_count: Size,
  part_bits: PartBits,
) -> Bool {
  first = block * (part_count + 1)
  0 <= block * block_size <= entries.size
    and 0 <= first
    and first + part_count + 1 <= starts.size
    and is_sorted_block(
      block_of(entries, block),
      starts[first..first + part_count + 1],
      homes,
      part_bits,
    )
}

inline fn for_proofs(_homes: [u32]) -> ProofOnly<List<u32>> { proof_only(_homes) }

spec fn joined(blocks: [List<u32>], count: Size) -> [u32] {
  range_list(0, count)
    .map(item => (blocks.get(item / block_size) else []).get(item % block_size) else 0)
}

proof fn blocks_are_joined(blocks: [List<u32>], count: Size) {
  require blocks.size == count.ceil_div(block_size)
  require every block, items in blocks { items.size == min(block_size, count - block * block_size) }
  claim joined(blocks, count).size == count
  claim every block, items in blocks { block_of(joined(blocks, count), block) == items }
  claim every at, item in joined(blocks, count) { item == blocks[at / block_size][at % block_size] }
}

// These are just the part's items that are below `end`, in order, with their places in the part.
spec fn is_gathered(
  items: [u32],
  places: [u32],
  homes: [u32],
  end: Int,
  part: Int,
  part_bits: PartBits,
) -> Bool {
  places.size == items.size
    and (every at, item in items {
      item < min(end, homes.size)
        and homes[item] >> part_bits == part
        and places[at] == place_in_part(homes[item], part_bits)
        and every before in 0..at { items[before] < item }
    })
    and every item in 0..min(end, homes.size) {
      if homes[item] >> part_bits == part {
        any found in items { found == item }
      }
    }
}

proof fn run_is_gathered(
  earlier: [u32],
  earlier_places: [u32],
  items: [u32],
  places: [u32],
  run: [u32],
  homes: [u32],
  block: Size,
  part: Int,
  part_bits: PartBits,
) {
  require block * block_size <= homes.size
  require is_gathered(earlier, earlier_places, homes, block * block_size, part, part_bits)
  require is_run(run, block_of(homes, block), part, part_bits)
  require items.size == earlier.size + run.size and places.size == items.size
  require every at in 0..earlier.size {
    items[at] == earlier[at] and places[at] == earlier_places[at]
  }

  require every at, entry in run {
    items[earlier.size + at] == block * block_size + item_in(entry)
      and places[earlier.size + at] == entry >> block_bits
  }

  claim is_gathered(items, places, homes, (block + 1) * block_size, part, part_bits)
}

proof fn packing_files(
  part: Part,
  places: [u32],
  homes: [u32],
  end: Int,
  number: Size,
  part_bits: PartBits,
) {
  require end >= homes.size, is_gathered(part.items, places, homes, end, number, part_bits)
  require places.size <= 0xffff_ffff,
    part.buckets.files(places),
    part.buckets.count() <= 1 << part_bits
  claim part.files(homes, number << part_bits)

  prove every bucket in 0..part.buckets.count() {
    is_bucket(part.bucket(bucket), homes, (number << part_bits) + bucket)
  } by {
    prove every at, item in part.items {
      if places[at] == bucket { part.bucket(bucket).has(item) }
    }
  }
}
