// The index: every puzzle's sketch, and the bucket that its signature chooses in each band.
import parallel
import ./batch { Batch, batch_capacity, sheet_count }
import ./catalog { max_puzzles }
import ./homes { Width }
import ./lanes { Words, lane_count }
import ./picture { Picture }
import ./signature { Signer, band_count }
import ./sketch { Sketch }

// A core indexes this many puzzles at a time.
const block_size = 32 * batch_capacity

pub type Index {
  pub readonly sketches: List<Sketch>,
  // For each batch, and then each band.
  packed_homes: List<Words>,
  width: Width,
}

Index is Equal

pub fn Index.of(pictures: [Picture]) -> Index {
  require pictures.size <= max_puzzles

  count = pictures.size
  width = homes.width_for(count)
  rows_per_batch = band_count * width
  var sketches = List.filled(count, Sketch.blank())
  var packed_homes =
    List.filled(count.ceil_div(batch_capacity) * rows_per_batch, [u32(0); lane_count])
  parallel.each_index(count.ceil_div(block_size), block => {
    edit own_sketches = sketches.chunk_up_to(block, block_size)
    edit own_homes = packed_homes.chunk_up_to(block, block_size / batch_capacity * rows_per_batch)
    var signer = Signer.new()
    for number in 0..own_sketches.size.ceil_div(batch_capacity) {
      members =
        Batch.of(pictures.chunk_up_to(block, block_size).chunk_up_to(number, batch_capacity))
      signer.sign(members, edit own_sketches.chunk_up_to(number, batch_capacity))
      for band in 0..band_count {
        homes.pack(
          signer.keys[band],
          count,
          edit own_homes.chunk(number * band_count + band, width),
        )
      }
    }
  })

  Index { sketches, packed_homes, width }
}

pub inline fn Index.count(self) -> Size { @sketches.size }

// Fills `found` with the buckets of the puzzles from the start of a batch on, in whole batches.
pub simd fn Index.homes(self, band: Int, first_batch: Size, edit found: [u32]) {
  for number in 0..found.size / batch_capacity {
    packed = @packed_homes.chunk((first_batch + number) * band_count + band, @width)
    for row in 0..@width {
      @packed_homes.prefetch(((first_batch + number + 2) * band_count + band) * @width + row)
    }

    edit room = found.chunk(number, batch_capacity)
    for sheet in 0..sheet_count {
      row = homes.unpack(packed, sheet)
      for k in 0..lane_count { room[sheet * lane_count + k] = row[k] }
    }
  }
}

pub fn Index.all_homes(self, band: Int) -> List<u32> {
  var found = List.filled(@count().round_up(batch_capacity), u32(0))
  @homes(band, 0, edit found)
  found.truncate(@count())
  found
}

pub fn Index.size_in_bytes(self) -> Int { 64 * (@sketches.size + @packed_homes.size) }
