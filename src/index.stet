// The index: every puzzle's sketch, and the bucket that its signature chooses in each band.
part proofs/index

import parallel
import ./batch { Batch, Column, batch_capacity }
import ./catalog { Catalog, max_puzzles }
import ./homes { Width, home_for }
import ./lanes { Words, lane_count }
import ./picture { Picture }
import ./sampler {
  CloseCounts, Sampler, batch_is_compared, close_after, comparisons_add_up, count_for, total_for,
}
import ./scenes { Painting }
import ./signature { Signer, are_keys_of, band_count, key_of }
import ./similarity { looks_alike }
import ./sketch { Sketch }
import ./sorter as sorting { Sorter }

pub type Band = Int where 0 <= it < band_count

// A core indexes this many batches at a time. Each block ends with a batch that's less alike, so
// they're only small when there would be too few to share out.
fn batches_per_block(count: Size) -> Size {
  claim result >= 1

  (count / (32 * batch_capacity)).clamp(1, 32)
}

// The puzzles are in an order of the index's own. A place in that order is a slot.
pub type Index {
  pub readonly ids: List<u32>,
  pub readonly sketches: List<Sketch>,
  // For each batch, and then each band.
  packed_homes: List<Words>,
  width: Width,
}
  // Each puzzle has just one slot.
  claim @ids.size == @sketches.size and has_each_id_once(@ids)

// Each slot has its own puzzle's sketch, and the buckets that its picture chooses. So identical
// puzzles have the same buckets.
pub spec fn Index.covers(self, pictures: [Picture]) -> Bool {
  @count() == pictures.size and every slot, id in @ids {
    @sketches[slot].is_of(pictures[id]) and every band in 0..band_count {
      @home(band, slot) == home_of(pictures[id], band, pictures.size)
    }
  }
}

// The bucket that a picture has in a band, in a catalog of that many.
pub spec fn home_of(picture: Picture, band: Int, count: Int) -> u32 {
  home_for(key_of(picture, band), u32(count.clamp(0, max_puzzles)))
}

pub spec fn has_each_id_once(ids: [u32]) -> Bool {
  ids.all_distinct(id => id) and every id in ids { id < ids.size }
}

// An id passes through a sort, a plan and a batch on the way to its slot. Checking that none was
// lost or doubled takes a few milliseconds.
fn check_each_id_once(ids: [u32]) {
  claim has_each_id_once(ids)

  var seen = List.filled(ids.size, false)
  for id in ids {
    if seen[id] { panic("a puzzle has two slots") }
    seen[id] = true
  }
}

// `order` has each id once. Indexing is much faster if similar pictures are near each other in it.
//
// This paints every picture once, so it also compares each batch with the sample. Each block of
// batches has its own counts for that, and those are returned too.
pub fn Index.of(
  puzzles: Catalog,
  take order: List<u32>,
  sample: Sampler,
) -> (Index, List<CloseCounts>) {
  require order.size == puzzles.count <= max_puzzles
  claim result.0.covers(puzzles.gallery())

  // The sample is compared with every puzzle, once.
  claim every place in 0..min(sample.size, puzzles.count) {
    total_for(result.1, u32(place)) == close_after(
      puzzles.gallery(),
      sample.chosen,
      place,
      sample.pictures[place],
      sample.threshold,
    )
  }

  count = puzzles.count
  batches = batches_per_block(count)
  width = homes.width_for(count)
  var ids = order, sketches = List.filled(count, Sketch.blank())
  var packed_homes = List.filled(packed_rows(count), [u32(0); lane_count])
  var counts = List.filled(count.ceil_div(batches * batch_capacity), Map<u32, Int>())
  parallel.each_index(counts.size, block => {
    invariant every place: u32 {
      total_for(counts[..block], place)
        == sample.close_among(puzzles, ids[..min(block * batches * batch_capacity, count)], place)
    }

    spec before = (ids, sketches, packed_homes)
    spec earlier = counts[..block]
    index_block(
      puzzles,
      edit ids.chunk_up_to(block, batches * batch_capacity),
      edit sketches.chunk_up_to(block, batches * batch_capacity),
      edit packed_homes.chunk_up_to(block, batches * band_count * width),
      sample,
      edit counts[block],
    )

    proof block_is_added(puzzles, before, ids, sketches, packed_homes, block * batches, batches)
    spec (start, end) =
      (block * batches * batch_capacity, min((block + 1) * batches * batch_capacity, count))
    proof block_is_compared(
      sample,
      puzzles,
      before.0,
      ids,
      start,
      end,
      earlier,
      counts[..block + 1],
    )
  })

  check_each_id_once(ids)
  proof batches_cover(puzzles, ids, sketches, packed_homes, counts.size * batches)
  proof all_are_compared(sample, puzzles, ids)
  (Index { ids, sketches, packed_homes, width }, counts)
}

// Fills some slots with the puzzles that have these ids, which end up in another order.
inline fn index_block(
  puzzles: Catalog,
  edit ids: [u32],
  edit sketches: [Sketch],
  edit packed_homes: [Words],
  sample: Sampler,
  edit counts: CloseCounts,
) {
  require sketches.size == ids.size
  claim has_batches(puzzles, ids, sketches, packed_homes, ids.size.ceil_div(batch_capacity))
  claim has_compared(counts, sample, puzzles, ids)

  rows_per_batch = band_count * homes.width_for(puzzles.count)
  var signer = Signer.new(), number = 0
  counts.clear()
  each_batch(puzzles, ids.list(), members => {
    invariant number >= 0 and has_batches(puzzles, ids, sketches, packed_homes, number)
    invariant has_compared(counts, sample, puzzles, ids[..min(number * batch_capacity, ids.size)])

    spec (earlier, before) = (ids[..min(number * batch_capacity, ids.size)], counts)
    sample.count_close(members, edit counts)
    index_batch(
      puzzles,
      members,
      edit signer,
      edit ids.chunk_up_to(number, batch_capacity),
      edit sketches.chunk_up_to(number, batch_capacity),
      edit packed_homes.chunk(number, rows_per_batch),
    )

    number += 1
    proof if members.is_from(puzzles) {
      one_more_is_compared(
        sample,
        puzzles,
        members,
        earlier,
        ids[..min(number * batch_capacity, ids.size)],
        before,
        counts,
      )
    }
  })

  if number != ids.size.ceil_div(batch_capacity) { panic("a batch was lost") }
}

fn index_batch(
  puzzles: Catalog,
  members: Batch,
  edit signer: Signer,
  edit ids: [u32],
  edit sketches: [Sketch],
  edit packed_homes: [Words],
) {
  proved require members.is_counted()
  claim ids == members.members()
  claim if members.is_from(puzzles) { is_indexed(puzzles, ids, sketches, packed_homes) }

  ids.copy_from(members.members())
  signer.sign(members, edit sketches)
  homes.pack_all(signer.keys[..band_count], u32(puzzles.count), edit packed_homes)
  proof if members.is_from(puzzles) {
    batch_is_indexed(puzzles, members, signer.keys, sketches, packed_homes)
  }
}

// Visits these puzzles in batches, which are full apart from the last. Mirrored scenes are kept
// apart from the others, as they have different patches.
inline fn each_batch(puzzles: Catalog, ids: [u32], visit: fn(Batch)) {
  var plain = Box.of(Batch.new()), mirrored = Box.of(Batch.new()), painting = Painting {}
  plan = puzzles.plan(ids)
  for number in 0..plan.groups.size {
    invariant plain.is_from(puzzles) and mirrored.is_from(puzzles)

    puzzles.paint(ids, plan, number, edit painting)
    var own_ids = lanes.no_words
    for k in 0..painting.size { own_ids[k] = ids[painting.places[k]] }
    present = (u32(1) << painting.size) - 1
    prove every k in 0..lane_count {
      if has_bit32(present, k) { painting.canvas.lane(k) == puzzles.picture(own_ids[k]) }
    }

    plain.add(own_ids, painting.canvas, present & ~painting.mirrored, visit)
    mirrored.add(own_ids, painting.canvas, present & painting.mirrored, visit)
  }

  for sheet in 0..mirrored.size().ceil_div(lane_count) {
    invariant plain.is_from(puzzles)

    plain.add(mirrored.ids_in(sheet), mirrored.canvas(sheet), mirrored.lanes_in(sheet), visit)
  }

  plain.flush(visit)
}

pub inline fn Index.count(self) -> Size { @sketches.size }

// The bucket that a slot has in a band.
pub spec fn Index.home(self, band: Int, slot: Int) -> u32 {
  home_at(@packed_homes, @width, band, slot)
}

spec fn home_at(packed_homes: [Words], width: Width, band: Int, slot: Int) -> u32 {
  opaque

  start = (slot / batch_capacity * band_count + band) * width
  if slot < 0 or start < 0 or start + width > packed_homes.size { return 0 }
  homes.home_in(
    packed_homes[start..start + width],
    slot % batch_capacity / lane_count,
    slot % lane_count,
  )
}

// Sorts the slots into one band's buckets.
pub fn Index.load_band(self, band: Band, edit sorter: Sorter) {
  proved require sorter.is_for(@count(), @count())

  // Each puzzle has one home, and `Sorter.part` then has it in that bucket alone.
  claim sorter.is_loaded() and sorter.is_for(@count(), @count())
  claim every slot, home in sorter.homes { home == @home(band, slot) }

  sorter.load((first, count) => @homes(band, first, count))
  prove every slot, home in sorter.homes { home == @home(band, slot) } by {
    prove home
      == sorting.block_of(sorter.homes, slot / sorting.block_size)[slot % sorting.block_size]
  }
}

// The buckets of some slots, from the start of a batch on.
pub simd fn Index.homes(self, band: Band, first: Size, count: Size) -> List<u32> {
  require first % batch_capacity == 0
  claim result.size == count
  claim every at, home in result { home == @home(band, first + at) }

  var found = List.filled(count.round_up(batch_capacity), u32(0))
  for number in 0..found.size / batch_capacity {
    at = (first / batch_capacity + number) * band_count + band
    for row in 0..@width { @packed_homes.prefetch((at + 2 * band_count) * @width + row) }
    packed = @packed_homes.chunk(at, @width)
    homes.unpack_all(packed, edit found.chunk(number, batch_capacity))
  }

  found.truncate(count)
  found
}

fn packed_rows(count: Size) -> Size {
  count.ceil_div(batch_capacity) * band_count * homes.width_for(count)
}

fn bytes_for(count: Size) -> Int { 4 * count + 64 * (count + packed_rows(count)) }

pub fn Index.size_in_bytes(self) -> Int { bytes_for(@count()) }

// Asks for a whole index's memory in one piece, and gives it back untouched. If the system refuses,
// the run ends now, and not after it has filled several smaller lists that each fit.
pub fn check_room_for(count: Size) {
  var room = List<u8>()
  room.reserve_exact(bytes_for(count))
}
