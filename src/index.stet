// The index: every puzzle's sketch, and the bucket that its signature chooses in each band.
import parallel
import ./batch { Batch, batch_capacity }
import ./catalog { Catalog, max_puzzles }
import ./homes { Width }
import ./lanes { Words, lane_count }
import ./picture { Picture }
import ./scenes { Painting }
import ./signature { Signer, band_count }
import ./sketch { Sketch }
import ./sorter as sorting { Sorter }

pub type Band = Int where 0 <= it < band_count

// A core indexes this many puzzles at a time. Each block ends with a batch that's less alike, so
// they're only small when there would be too few to share out.
fn block_size_for(count: Size) -> Size {
  (count / (32 * batch_capacity)).clamp(1, 32) * batch_capacity
}

// The puzzles are in an order of the index's own. A place in that order is a slot.
pub type Index {
  pub readonly ids: List<u32>,
  pub readonly sketches: List<Sketch>,
  // For each batch, and then each band.
  packed_homes: List<Words>,
  width: Width,
}
  // Each puzzle has just one slot.
  claim @ids.size == @sketches.size and has_each_id_once(@ids)

// Identical puzzles have the same sketch, and the same buckets.
pub spec fn Index.covers(self, pictures: [Picture]) -> Bool {
  @count() == pictures.size
    and (every a in 0..pictures.size {
      every b in 0..a {
        if pictures[@ids[a]] == pictures[@ids[b]] {
          @sketches[a] == @sketches[b] and @share_homes(a, b)
        }
      }
    })
}

spec fn Index.share_homes(self, a: Size, b: Size) -> Bool {
  every band in 0..band_count { @homes(band, 0, @count())[a] == @homes(band, 0, @count())[b] }
}

pub spec fn has_each_id_once(ids: [u32]) -> Bool {
  ids.all_distinct(id => id) and every id in ids { id < ids.size }
}

// An id passes through a sort, a plan and a batch on the way to its slot. Checking that none was
// lost or doubled takes a few milliseconds.
fn check_each_id_once(ids: [u32]) {
  claim has_each_id_once(ids)

  var seen = List.filled(ids.size, false)
  for at, id in ids {
    invariant seen.size == ids.size and ids[..at].all_distinct(id => id)
    invariant every done in 0..at { ids[done] < ids.size and seen[ids[done]] }

    if seen[id] { panic("a puzzle has two slots") }
    seen[id] = true
  }
}

// `order` has each id once. Indexing is much faster if similar pictures are near each other in it.
//
// This paints every picture once, so it also lets the caller see each batch. Each block of batches
// has its own notes for that, and those are returned too.
pub fn Index.of<T: Owned + Copy>(
  puzzles: Catalog,
  take order: List<u32>,
  blank_notes: T,
  inspect: pure fn(Batch, edit T),
) -> (Index, List<T>) {
  require order.size == puzzles.count <= max_puzzles
  claim result.0.count() == puzzles.count
  tested claim result.0.covers(puzzles.all_pictures())

  count = puzzles.count
  block_size = block_size_for(count)
  width = homes.width_for(count)
  rows_per_batch = band_count * width
  var ids = order, sketches = List.filled(count, Sketch.blank())
  var packed_homes =
    List.filled(count.ceil_div(batch_capacity) * rows_per_batch, [u32(0); lane_count])
  var notes = List.filled(count.ceil_div(block_size), blank_notes)
  parallel.each_index(notes.size, block => {
    edit own_notes = notes[block]
    edit own_ids = ids.chunk_up_to(block, block_size)
    edit own_sketches = sketches.chunk_up_to(block, block_size)
    edit own_homes = packed_homes.chunk_up_to(block, block_size / batch_capacity * rows_per_batch)
    var signer = Signer.new(), number = 0
    each_batch(puzzles, own_ids.list(), members => {
      own_ids.chunk_up_to(number, batch_capacity).copy_from(members.members())
      inspect(members, edit own_notes)
      signer.sign(members, edit own_sketches.chunk_up_to(number, batch_capacity))
      homes.pack_all(signer.keys, count, edit own_homes.chunk(number, rows_per_batch))
      number += 1
    })
  })

  check_each_id_once(ids)
  (Index { ids, sketches, packed_homes, width }, notes)
}

// Visits these puzzles in batches, which are full apart from the last. Mirrored scenes are kept
// apart from the others, as they have different patches.
fn each_batch(puzzles: Catalog, ids: [u32], visit: fn(Batch)) {
  var plain = Box.of(Batch.new()), mirrored = Box.of(Batch.new())
  var painting = Painting {}
  plan = puzzles.plan(ids)
  for number in 0..plan.groups.size {
    puzzles.paint(ids, plan, number, edit painting)
    var own_ids = lanes.no_words
    for k in 0..painting.size { own_ids[k] = ids[painting.places[k]] }
    present = (u32(1) << painting.size) - 1
    plain.add(own_ids, painting.canvas, present & ~painting.mirrored, visit)
    mirrored.add(own_ids, painting.canvas, present & painting.mirrored, visit)
  }

  for sheet in 0..mirrored.size().ceil_div(lane_count) {
    plain.add(mirrored.ids_in(sheet), mirrored.canvas(sheet), mirrored.lanes_in(sheet), visit)
  }

  plain.flush(visit)
}

pub inline fn Index.count(self) -> Size { @sketches.size }

// The bucket that a slot has in a band.
pub spec fn Index.home(self, band: Int, slot: Int) -> u32 {
  home_at(@packed_homes, @width, band, slot)
}

spec fn home_at(packed_homes: [Words], width: Width, band: Int, slot: Int) -> u32 {
  opaque

  start = (slot / batch_capacity * band_count + band) * width
  if slot < 0 or start < 0 or start + width > packed_homes.size { return 0 }
  homes.home_in(
    packed_homes[start..start + width],
    slot % batch_capacity / lane_count,
    slot % lane_count,
  )
}

// Sorts the slots into one band's buckets.
pub fn Index.load_band(self, band: Band, edit sorter: Sorter) {
  proved require sorter.is_for(@count(), @count())

  // Each puzzle has one home, and `Sorter.part` then has it in that bucket alone.
  claim sorter.is_loaded() and sorter.is_for(@count(), @count())
  claim every slot, home in sorter.homes { home == @home(band, slot) }

  sorter.load((first, count) => @homes(band, first, count))
  prove every slot, home in sorter.homes { home == @home(band, slot) } by {
    prove home
      == sorting.block_of(sorter.homes, slot / sorting.block_size)[slot % sorting.block_size]
  }
}

// The buckets of some slots, from the start of a batch on.
pub simd fn Index.homes(self, band: Band, first: Size, count: Size) -> List<u32> {
  require first % batch_capacity == 0
  claim result.size == count
  claim every at, home in result { home == @home(band, first + at) }

  var found = List.filled(count.round_up(batch_capacity), u32(0))
  for number in 0..found.size / batch_capacity {
    invariant every done in 0..number * batch_capacity { found[done] == @home(band, first + done) }

    at = (first / batch_capacity + number) * band_count + band
    for row in 0..@width { @packed_homes.prefetch((at + 2 * band_count) * @width + row) }
    packed = @packed_homes.chunk(at, @width)
    homes.unpack_all(packed, edit found.chunk(number, batch_capacity))
    prove every done in number * batch_capacity..(number + 1) * batch_capacity {
      found[done] == @home(band, first + done)
    } by {
      unfold home_at(@packed_homes, @width, band, first + done)
    }
  }

  found.truncate(count)
  found
}

pub fn Index.size_in_bytes(self) -> Int {
  4 * @ids.size + 64 * (@sketches.size + @packed_homes.size)
}
