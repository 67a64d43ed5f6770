// Hashes patches into bins, and sorts each bin by hash.
//
// A counting sort on the hash's top bits leaves each bin nearly in order. Eight bins are then
// finished at once, so they're kept side by side, in the columns of a block of rows.
part proofs/ranking

import cpu/simd512
import ./counting { size_of }
import ./lanes
import ./patches { Patch, patch_bits }

pub const bin_count = 192

pub type Bin = Int where 0 <= it < bin_count

const hash_bits = 31
const columns = 8
const block_count = bin_count / columns

// The counting sort splits each bin into this many cells.
const cell_bits = 5
const cells_per_bin = 1 << cell_bits

// That of bin b's cell c is c * bin_count + b.
type Cell = u32 where it < cells_per_bin * bin_count

// A patch's hash, and below that the patch. The ends of the shorter columns are padded.
pub type Entry = Int where 0 <= it < 1 << 51
const padding: Entry = 1 << (hash_bits + patch_bits)

type Places = [u32; cells_per_bin * bin_count]
type BlockStarts = [Size; block_count + 1]

pub type Ranking {
  cells: List<Cell>,
  unsorted: List<Entry>,
  sorted: List<Entry>,
  // Where each cell's next entry goes in `sorted`.
  places: Places,
  // Each bin's number of entries, times the number of columns.
  lengths: [u32; bin_count],
  block_starts: BlockStarts,
}

// This is SplitMix64's finalizer. Patches differ in few bits, and a weaker mix would leave their
// hashes related.
pub inline fn hash(value: u32) -> u64 {
  var mixed = (u64(value) + 1) *% 0x9e37_79b9_7f4a_7c15
  mixed = (mixed ^ (mixed >> 30)) *% 0xbf58_476d_1ce4_e5b9
  mixed = (mixed ^ (mixed >> 27)) *% 0x94d0_49bb_1331_11eb
  mixed ^ (mixed >> 31)
}

// A patch's bin.
pub spec fn bin_of(patch: Int) -> Int {
  opaque

  claim 0 <= result < bin_count

  Int(lanes.scale(hash(u32(patch.floor_mod(1 << patch_bits))), bin_count))
}

// The bits of a patch's hash that its bin is sorted by.
pub spec fn rank_of(patch: Int) -> Int {
  opaque

  claim 0 <= result < 1 << hash_bits

  Int(hash(u32(patch.floor_mod(1 << patch_bits))) % (1 << hash_bits))
}

pub spec fn entry_of(patch: Int) -> Int {
  rank_of(patch) * (1 << patch_bits) + patch.floor_mod(1 << patch_bits)
}

// The entries of the patches that are in a bin.
pub spec fn entries_in(patches: [Patch], bin: Int) -> [Int] {
  patches.filter(patch => bin_of(patch) == bin).map(patch => entry_of(patch))
}

pub spec fn is_ascending(entries: [Int]) -> Bool {
  every j in 0..entries.size {
    every i in 0..j { entries[i] <= entries[j] }
  }
}

// A bin's entries, from the least hash up.
pub spec fn Ranking.bin(self, bin: Bin) -> [Int] {
  opaque

  column(@sorted, @block_starts, bin).first_items(Int(@lengths[bin]) / columns)
}

// Each bin has just its own patches, in order.
pub spec fn Ranking.is_of(self, patches: [Patch]) -> Bool {
  @is_sorted() and every bin in 0..bin_count {
    is_ascending(@bin(bin)) and is_permutation(@bin(bin), entries_in(patches, bin))
  }
}

pub spec fn Ranking.is_sorted(self) -> Bool {
  is_laid_out(@block_starts, @sorted.size)
    and every bin in 0..bin_count { @lengths[bin] == columns * @bin(bin).size }
}

pub fn Ranking.new() -> Ranking {
  Ranking {
    cells: [],
    unsorted: [],
    sorted: [],
    places: [0; cells_per_bin * bin_count],
    lengths: [0; bin_count],
    block_starts: [0; block_count + 1],
  }
}

pub fn Ranking.sort(edit self, patches: [Patch]) {
  claim @is_of(patches)

  @cells.grow_to(patches.size, 0)
  @unsorted.grow_to(patches.size, 0)
  hash_all(patches, edit @cells[..patches.size], edit @unsorted[..patches.size])
  (cells, unsorted) = (@cells[..patches.size], @unsorted[..patches.size])

  lay_out(cells, edit @places, edit @lengths, edit @block_starts)
  @sorted.grow_to(@block_starts[block_count], 0)
  scatter(cells, unsorted, @block_starts, edit @places, edit @sorted)
  spec scattered = @sorted
  finish(@block_starts, edit @sorted)

  prove every bin in 0..bin_count {
    @lengths[bin] == columns * @bin(bin).size
      and is_ascending(@bin(bin))
      and is_permutation(@bin(bin), entries_in(patches, bin))
  } by {
    placed_are_entries(patches, cells, unsorted, bin)
    padding_sinks(
      column(scattered, @block_starts, bin),
      column(@sorted, @block_starts, bin),
      entries_in(patches, bin),
    )
    unfold @bin(bin)
  }
}

simd fn hash_all(patches: [Patch], edit cells: [Cell], edit entries: [Entry]) {
  require cells.size == patches.size, entries.size == patches.size
  claim every at, patch in patches {
    cells[at] % bin_count == bin_of(patch) and entries[at] == entry_of(patch)
  }

  simd512.enable()
  for at, patch in patches { (cells[at], entries[at]) = hash_one(patch) }
}

inline fn hash_one(patch: Patch) -> (Cell, Entry) {
  claim result.0 % bin_count == bin_of(patch) and result.1 == entry_of(patch)

  hashed = hash(patch)
  rank = hashed % (1 << hash_bits)
  (
    u32((rank >> (hash_bits - cell_bits)) * bin_count + lanes.scale(hashed, bin_count)),
    Int((rank << patch_bits) | patch),
  )
}

type Block = Int where 0 <= it < block_count

// Counts each cell's entries, and works out where its first will go.
inline fn lay_out(
  cells: [Cell],
  edit places: Places,
  edit lengths: [u32; bin_count],
  edit starts: BlockStarts,
) {
  claim is_laid_out(starts, starts[block_count])
  claim every bin in 0..bin_count {
    lengths[bin] == columns * rows_before(cells, bin, cells_per_bin)
      and has_room(cells, places, starts, bin)
  }

  places.fill(0)
  for cell in cells { places[cell] += columns }

  starts[0] = 0
  for block in 0..block_count {
    invariant every b in 0..=block {
      starts[b] % columns == 0 and every a in 0..b { starts[a] <= starts[b] }
    }

    invariant every bin in 0..block * columns {
      lengths[bin] == columns * rows_before(cells, bin, cells_per_bin)
        and has_room(cells, places, starts, bin)
    }

    invariant every cell in 0..places.size {
      cell % bin_count < block * columns or places[cell] == columns * size_of(cells, cell)
    }

    starts[block + 1] =
      starts[block] + lay_out_block(cells, block, starts[block], edit places, edit lengths)
  }
}

// Turns the count of each of a block's cells into the place of its first entry, and returns the
// block's size.
simd fn lay_out_block(
  _cells: [Cell],
  block: Block,
  start: Size,
  edit places: Places,
  edit lengths: [u32; bin_count],
) -> u32 {
  proved require every cell in 0..places.size {
    cell % bin_count / columns != block or places[cell] == columns * size_of(_cells, cell)
  }

  claim result % columns == 0
  claim every bin in 0..bin_count {
    if bin / columns == block {
      lengths[bin] == columns * rows_before(_cells, bin, cells_per_bin) <= result
    } else {
      lengths[bin] == old lengths[bin]
    }
  }

  claim every cell in 0..places.size {
    places[cell]
      == if cell % bin_count / columns == block {
        first_place(_cells, start, cell)
      } else {
        old places[cell]
      }
  }

  var first = [u32(0); columns]
  for k in 0..columns { first[k] = u32(start + k) }
  var next = copy first
  proof rows_add_up(_cells)
  for level in 0..cells_per_bin {
    invariant every k in 0..columns {
      next[k] == start + k + columns * rows_before(_cells, block * columns + k, level)
    }

    invariant every cell in 0..places.size {
      places[cell]
        == if cell % bin_count / columns == block and cell / bin_count < level {
          first_place(_cells, start, cell)
        } else {
          old places[cell]
        }
    }

    at = level * bin_count + block * columns
    var rows = [u32(0); columns]
    rows.copy_from(places[at..at + columns])
    places[at..at + columns].copy_from(next)
    for k in 0..columns { next[k] += rows[k] }
  }

  var longest = window * columns
  for k in 0..columns {
    lengths[block * columns + k] = next[k] - first[k]
    longest = max(longest, next[k] - first[k])
  }

  u32(longest)
}

// Puts each entry in its bin's column, and pads the rest.
inline fn scatter(
  cells: [Cell],
  entries: [Entry],
  starts: BlockStarts,
  edit places: Places,
  edit sorted: [Entry],
) {
  require entries.size == cells.size
  proved require is_laid_out(starts, sorted.size), every entry in entries { entry < padding }
  proved require every bin in 0..bin_count { has_room(cells, places, starts, bin) }
  claim every bin in 0..bin_count {
    holds(column(sorted, starts, bin), placed(cells, entries, cells.size, bin))
  }

  sorted[..starts[block_count]].fill(padding)
  proof nothing_is_scattered(cells, entries, starts, sorted)
  for at, cell in cells {
    invariant every other in 0..places.size {
      places[other]
        == first_place(cells, starts[other % bin_count / columns], other)
          + columns * size_of(cells[..at], other)
    }

    if at + 8 < cells.size { sorted.prefetch(places[cells[at + 8]]) }
    spec before = sorted
    sorted[places[cell]] = entries[at]
    proof one_more_is_scattered(cells, entries, at, starts, before, sorted, places[cell])
    places[cell] += columns
  }
}

inline fn finish(starts: BlockStarts, edit sorted: [Entry]) {
  proved require is_laid_out(starts, sorted.size)
  claim every bin in 0..bin_count {
    is_ascending(column(sorted, starts, bin))
      and is_permutation(column(sorted, starts, bin), column(old sorted, starts, bin))
  }

  for block in 0..block_count {
    invariant every at in starts[block]..sorted.size { sorted[at] == old sorted[at] }
    invariant every bin in 0..block * columns {
      is_ascending(column(sorted, starts, bin))
        and is_permutation(column(sorted, starts, bin), column(old sorted, starts, bin))
    }

    sort_columns(edit sorted[starts[block]..starts[block + 1]])
  }
}

inline fn sort_columns(edit rows: [Entry]) {
  require rows.size % columns == 0
  claim every k in 0..columns {
    is_ascending(lane_of(rows, k)) and is_permutation(lane_of(rows, k), lane_of(old rows, k))
  }

  loop {
    if sort_nearby(edit rows) { return }
  }
}

const window = 6

type Held = [[Entry; columns]; window]

// Passes down the rows, holding back the largest few entries of each column. That moves an entry up
// by at most `window` rows. Returns whether the columns are now in order.
simd fn sort_nearby(edit rows: [Entry]) -> Bool {
  require rows.size >= window * columns, rows.size % columns == 0
  claim every k in 0..columns { is_permutation(lane_of(rows, k), lane_of(old rows, k)) }
  claim if result {
    every k in 0..columns { is_ascending(lane_of(rows, k)) }
  }

  simd512.enable()
  var held: Held = [[0; columns]; window]
  var last: [Entry; columns] = [0; columns], disorder = [0; columns]

  // The proof lists each column's entries as they come out.
  spec var out = List<[Entry; columns]>()
  for number in 0..rows.size / columns {
    invariant out.size == number
    invariant every at in 0..rows.size {
      if at / columns < number - window {
        rows[at] == out[at / columns + window][at % columns]
      } else {
        at / columns < number or rows[at] == old rows[at]
      }
    }

    invariant every k in 0..columns {
      is_passing(lane_of(old rows, k), out, held, last[k], disorder[k] >= 0, k)
    }

    at = number * columns
    var row: [Entry; columns] = [0; columns]
    row.copy_from(rows[at..at + columns])
    spec (was_held, was_last, was_disorder, given) = (held, last, disorder, row)
    sift(edit held, edit row)
    for k in 0..columns { disorder[k] |= row[k] - last[k] }

    last = row
    if at >= window * columns {
      rows[at - window * columns..at - (window - 1) * columns].copy_from(row)
    }

    prove every k in 0..columns {
      is_passing(lane_of(old rows, k), out + [row], held, last[k], disorder[k] >= 0, k)
    } by {
      one_more_passes(
        lane_of(old rows, k),
        out,
        was_held,
        was_last[k],
        was_disorder[k] >= 0,
        held,
        row,
        disorder[k] >= 0,
        k,
      )
    }

    spec out = out + [row]
  }

  spec passed = rows
  for depth in 0..window {
    invariant every at in 0..rows.size {
      rows[at]
        == if at >= rows.size - depth * columns {
          held[(rows.size - 1 - at) / columns][at % columns]
        } else {
          passed[at]
        }
    }

    start = rows.size - (depth + 1) * columns
    rows[start..start + columns].copy_from(held[depth])
  }

  prove every k in 0..columns {
    is_permutation(lane_of(rows, k), lane_of(old rows, k))
      and (disorder[k] < 0 or is_ascending(lane_of(rows, k)))
  } by {
    pass_ends(lane_of(old rows, k), out, held, last[k], disorder[k] >= 0, k, lane_of(rows, k))
  }

  var all = 0
  for k in 0..columns {
    invariant all < 0 or every done in 0..k { disorder[done] >= 0 }

    all |= disorder[k]
  }

  all >= 0
}

// In each column, keeps the largest of the row and what's held, and leaves the least in the row.
inline fn sift(edit held: Held, edit row: [Entry; columns]) {
  claim every k in 0..columns { is_sifted(old held, old row[k], held, row[k], k) }

  for depth in 0..window {
    invariant every k in 0..columns {
      row[k] == least_down_to(old held, old row[k], depth, k) and every d in 0..window {
        held[d][k]
          == if d < depth {
            max(old held[d][k], least_down_to(old held, old row[k], d, k))
          } else {
            old held[d][k]
          }
      }
    }

    (kept, given) = (held[depth], row)
    var larger: [Entry; columns] = [0; columns]
    for k in 0..columns { larger[k] = max(kept[k], given[k]) }
    for k in 0..columns { row[k] = min(kept[k], given[k]) }
    held[depth] = larger
  }
}

pub inline fn Ranking.size(self, bin: Bin) -> Size {
  proved require @is_sorted()
  claim result == @bin(bin).size

  Int(@lengths[bin]) / columns
}

// One of a bin's patches, with its hash.
pub inline fn Ranking.patch(self, bin: Bin, at: Size) -> (Patch, Size) {
  proved require @is_sorted(), at < @bin(bin).size
  claim result.0 == @bin(bin)[at] % (1 << patch_bits)
    and result.1 == @bin(bin)[at] / (1 << patch_bits)

  entry = @sorted[@block_starts[bin / columns] + columns * at + bin % columns]
  (u32(entry % (1 << patch_bits)), entry >> patch_bits)
}
