// Hashes patches into bins, and sorts each bin by hash.
//
// A counting sort on the hash's top bits leaves each bin nearly in order. Eight bins are then
// finished at once, so they're kept side by side, in the columns of a block of rows.
import cpu/simd512
import ./lanes
import ./patches { Patch, patch_bits }

pub const bin_count = 192

pub type Bin = Int where 0 <= it < bin_count

const hash_bits = 31
const columns = 8
const block_count = bin_count / columns

// The counting sort splits each bin into this many cells.
const cell_bits = 5
const cells_per_bin = 1 << cell_bits

// That of bin b's cell c is c * bin_count + b.
type Cell = u32 where it < cells_per_bin * bin_count

// A patch's hash, and below that the patch. The ends of the shorter columns are padded.
type Entry = Int where 0 <= it < 1 << 51
const padding: Entry = 1 << (hash_bits + patch_bits)

pub type Ranking {
  cells: List<Cell>,
  unsorted: List<Entry>,
  sorted: List<Entry>,
  // Where each cell's next entry goes in `sorted`.
  places: [u32; cells_per_bin * bin_count],
  // Each bin's number of entries, times the number of columns.
  lengths: [u32; bin_count],
  block_starts: [Size; block_count + 1],
}

// This is SplitMix64's finalizer. Patches differ in few bits, and a weaker mix would leave their
// hashes related.
pub inline fn hash(value: u32) -> u64 {
  var mixed = (u64(value) + 1) *% 0x9e37_79b9_7f4a_7c15
  mixed = (mixed ^ (mixed >> 30)) *% 0xbf58_476d_1ce4_e5b9
  mixed = (mixed ^ (mixed >> 27)) *% 0x94d0_49bb_1331_11eb
  mixed ^ (mixed >> 31)
}

// A patch's bin.
pub spec fn bin_of(patch: Int) -> Int {
  opaque

  claim 0 <= result < bin_count

  Int(lanes.scale(hash(u32(patch.floor_mod(1 << patch_bits))), bin_count))
}

// The bits of a patch's hash that its bin is sorted by.
pub spec fn rank_of(patch: Int) -> Int {
  opaque

  claim 0 <= result < 1 << hash_bits

  Int(hash(u32(patch.floor_mod(1 << patch_bits))) % (1 << hash_bits))
}

pub fn Ranking.new() -> Ranking {
  Ranking {
    cells: [],
    unsorted: [],
    sorted: [],
    places: [0; cells_per_bin * bin_count],
    lengths: [0; bin_count],
    block_starts: [0; block_count + 1],
  }
}

pub fn Ranking.sort(edit self, patches: [Patch]) {
  @cells.grow_to(patches.size, 0)
  @unsorted.grow_to(patches.size, 0)
  hash_all(patches, edit @cells[..patches.size], edit @unsorted[..patches.size])

  @places.fill(0)
  for cell in @cells[..patches.size] { @places[cell] += columns }
  for block in 0..block_count { @lay_out(block) }

  @sorted.grow_to(@block_starts[block_count], 0)
  edit sorted = @sorted[..@block_starts[block_count]]
  sorted.fill(padding)
  (cells, unsorted) = (@cells[..patches.size], @unsorted[..patches.size])
  for at, cell in cells {
    if at + 8 < cells.size { sorted.prefetch(@places[cells[at + 8]]) }
    sorted[@places[cell]] = unsorted[at]
    @places[cell] += columns
  }

  for block in 0..block_count {
    edit rows = sorted[@block_starts[block]..@block_starts[block + 1]]
    while not sort_nearby(edit rows) {}
  }
}

simd fn hash_all(patches: [Patch], edit cells: [Cell], edit entries: [Entry]) {
  require cells.size == patches.size, entries.size == patches.size

  simd512.enable()
  for at, patch in patches {
    hashed = hash(patch)
    rank = hashed % (1 << hash_bits)
    cells[at] = u32((rank >> (hash_bits - cell_bits)) * bin_count + lanes.scale(hashed, bin_count))
    entries[at] = Int((rank << patch_bits) | patch)
  }
}

type Block = Int where 0 <= it < block_count

// Turns the count of each of a block's cells into the place of its first entry.
simd fn Ranking.lay_out(edit self, block: Block) {
  var first = [u32(0); columns]
  for k in 0..columns { first[k] = u32(@block_starts[block] + k) }
  var next = copy first
  for cell in 0..cells_per_bin {
    at = cell * bin_count + block * columns
    var rows = [u32(0); columns]
    for k in 0..columns { rows[k] = @places[at + k] }
    for k in 0..columns { @places[at + k] = next[k] }
    for k in 0..columns { next[k] += rows[k] }
  }

  var longest = window * columns
  for k in 0..columns {
    @lengths[block * columns + k] = next[k] - first[k]
    longest = max(longest, next[k] - first[k])
  }

  @block_starts[block + 1] = @block_starts[block] + longest
}

const window = 6

// Passes down the rows, holding back the largest few entries of each column. That moves an entry up
// by at most `window` rows. Returns whether the columns are now in order.
simd fn sort_nearby(edit rows: [Entry]) -> Bool {
  require rows.size >= window * columns

  simd512.enable()
  var held: [[Entry; columns]; window] = [[0; columns]; window]
  var last: [Entry; columns] = [0; columns], disorder = [0; columns]
  for at in 0..=rows.size - columns by columns {
    var row: [Entry; columns] = [0; columns]
    for k in 0..columns { row[k] = rows[at + k] }
    for depth in 0..window {
      for k in 0..columns {
        (held[depth][k], row[k]) = (max(held[depth][k], row[k]), min(held[depth][k], row[k]))
      }
    }

    for k in 0..columns { disorder[k] |= row[k] - last[k] }
    last = row
    if at >= window * columns {
      for k in 0..columns { rows[at - window * columns + k] = row[k] }
    }
  }

  for depth in 0..window {
    for k in 0..columns { rows[rows.size - (depth + 1) * columns + k] = held[depth][k] }
  }

  var all = 0
  for k in 0..columns { all |= disorder[k] }
  all >= 0
}

// Visits a bin's patches with their hashes, from the least hash up.
pub inline fn Ranking.for_each(self, bin: Bin, visit: fn(Patch, Int)) {
  start = @block_starts[bin / columns]
  rows = @sorted[start..start + @lengths[bin]]
  for at in bin % columns..rows.size by columns {
    visit(u32(rows[at] % (1 << patch_bits)), rows[at] >> patch_bits)
  }
}
