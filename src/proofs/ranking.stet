// Why a ranking has each bin's patches in order.
part of ranking

spec fn is_laid_out(starts: BlockStarts, size: Int) -> Bool {
  every b in 0..=block_count {
    starts[b] % columns == 0 and starts[b] <= size and every a in 0..b { starts[a] <= starts[b] }
  }
}

// One column of some rows.
spec fn lane_of(rows: [Entry], k: Int) -> [Int] {
  opaque

  require 0 <= k < columns
  claim result.size == rows.size / columns
    and every at, entry in result { entry == rows[columns * at + k] }

  range_list(0, rows.size / columns).map(at => rows[columns * at + k])
}

// A bin's column, with its padding.
spec fn column(sorted: [Entry], starts: BlockStarts, bin: Bin) -> [Int] {
  (start, end) = (starts[bin / columns], starts[bin / columns + 1])
  if start <= end <= sorted.size { lane_of(sorted[start..end], bin % columns) } else { [] }
}

// How many of a bin's entries are in its first few cells.
spec fn rows_before(cells: [Cell], bin: Int, level: Int) -> Int {
  cells.count(cell => cell % bin_count == bin and cell / bin_count < level)
}

proof fn rows_add_up(cells: [Cell]) {
  claim every bin in 0..bin_count { rows_before(cells, bin, 0) == 0 }
  claim every bin in 0..bin_count {
    every level in 0..cells_per_bin {
      rows_before(cells, bin, level + 1)
        == rows_before(cells, bin, level) + size_of(cells, level * bin_count + bin)
    }
  }

  if cells.size > 0 { rows_add_up(cells[..cells.size - 1]) }
}

proof fn rows_ascend(cells: [Cell], bin: Int, low: Int, high: Int) {
  claim if low <= high {
    rows_before(cells, bin, low) <= rows_before(cells, bin, high)
  }
}

spec fn first_place(cells: [Cell], block_start: Int, cell: Int) -> Int {
  block_start + cell % columns + columns * rows_before(cells, cell % bin_count, cell / bin_count)
}

spec fn has_room(cells: [Cell], places: Places, starts: BlockStarts, bin: Bin) -> Bool {
  starts[bin / columns] + columns * rows_before(cells, bin, cells_per_bin)
      <= starts[bin / columns + 1]
    and every cell in 0..places.size {
      cell % bin_count != bin or places[cell] == first_place(cells, starts[bin / columns], cell)
    }
}

// Those of the first few entries that are in a bin.
spec fn placed(cells: [Cell], entries: [Entry], count: Int, bin: Int) -> [Int] {
  require 0 <= count <= cells.size == entries.size

  if count == 0 { return [] }
  before = placed(cells, entries, count - 1, bin)
  if cells[count - 1] % bin_count == bin { before + [entries[count - 1]] } else { before }
}

proof fn placed_are_entries(patches: [Patch], cells: [Cell], entries: [Entry], bin: Int) {
  require patches.size == cells.size == entries.size
  require every at, patch in patches {
    cells[at] % bin_count == bin_of(patch) and entries[at] == entry_of(patch)
  }

  claim placed(cells, entries, cells.size, bin) == entries_in(patches, bin)
  claim entries_in(patches, bin).size == rows_before(cells, bin, cells_per_bin)

  prove every count in 0..=cells.size {
    placed(cells, entries, count, bin) == entries_in(patches[..count], bin)
  }

  prove every count in 0..=cells.size {
    placed(cells, entries, count, bin).size == rows_before(cells[..count], bin, cells_per_bin)
  }
}

// The column has these entries, and otherwise only padding.
spec fn holds(column: [Int], entries: [Int]) -> Bool {
  (every entry in column { entry <= padding })
    and is_permutation(column.filter(entry => entry < padding), entries)
}

// The rows that a cell's later entries will take are still free.
spec fn is_free(cells: [Cell], count: Size, column: [Int], bin: Int, level: Int) -> Bool {
  require count <= cells.size

  taken = rows_before(cells, bin, level) + size_of(cells[..count], level * bin_count + bin)
  rows_before(cells, bin, level + 1) <= column.size
    and every row in taken..rows_before(cells, bin, level + 1) { column[row] == padding }
}

spec fn is_scattered(
  cells: [Cell],
  entries: [Entry],
  count: Size,
  starts: BlockStarts,
  sorted: [Entry],
) -> Bool {
  count <= cells.size == entries.size and every bin in 0..bin_count {
    holds(column(sorted, starts, bin), placed(cells, entries, count, bin))
      and every level in 0..cells_per_bin {
        is_free(cells, count, column(sorted, starts, bin), bin, level)
      }
  }
}

proof fn nothing_is_scattered(
  cells: [Cell],
  entries: [Entry],
  starts: BlockStarts,
  sorted: [Entry],
) {
  require cells.size == entries.size, is_laid_out(starts, sorted.size)
  require every at in 0..starts[block_count] { sorted[at] == padding }
  require every bin in 0..bin_count {
    starts[bin / columns] + columns * rows_before(cells, bin, cells_per_bin)
      <= starts[bin / columns + 1]
  }

  claim is_scattered(cells, entries, 0, starts, sorted)
}

proof fn one_column_is_written(
  before: [Entry],
  after: [Entry],
  starts: BlockStarts,
  bin: Bin,
  row: Size,
  entry: Entry,
) {
  spec place = starts[bin / columns] + columns * row + bin % columns

  require is_laid_out(starts, before.size), row < column(before, starts, bin).size
  require place < before.size, after == before.with_item_at(place, entry)

  claim column(after, starts, bin) == column(before, starts, bin).with_item_at(row, entry)
  claim every other in 0..bin_count {
    other == bin or column(after, starts, other) == column(before, starts, other)
  }
}

proof fn padding_is_replaced(column: [Int], entries: [Int], row: Size, entry: Int) {
  require holds(column, entries), row < column.size, column[row] == padding, entry < padding
  claim holds(column.with_item_at(row, entry), entries + [entry])
}

proof fn one_more_is_scattered(
  cells: [Cell],
  entries: [Entry],
  at: Size,
  starts: BlockStarts,
  before: [Entry],
  after: [Entry],
  place: Size,
) {
  require at < cells.size,
    is_laid_out(starts, before.size),
    is_scattered(cells, entries, at, starts, before)
  require place
    == first_place(cells, starts[cells[at] % bin_count / columns], cells[at])
      + columns * size_of(cells[..at], cells[at])
  require place < before.size,
    entries[at] < padding,
    after == before.with_item_at(place, entries[at])
  claim is_scattered(cells, entries, at + 1, starts, after)

  (bin, level) = (Int(cells[at]) % bin_count, Int(cells[at]) / bin_count)
  row = rows_before(cells, bin, level) + size_of(cells[..at], cells[at])
  prove size_of(cells[..at], cells[at]) < size_of(cells, cells[at])
  prove row < rows_before(cells, bin, level + 1)
    and is_free(cells, at, column(before, starts, bin), bin, level)
  one_column_is_written(before, after, starts, bin, row, entries[at])
  padding_is_replaced(
    column(before, starts, bin),
    placed(cells, entries, at, bin),
    row,
    entries[at],
  )
  prove every other in 0..cells_per_bin {
    is_free(cells, at + 1, column(after, starts, bin), bin, other)
  } by {
    prove is_free(cells, at, column(before, starts, bin), bin, other)
    rows_ascend(cells, bin, other + 1, level)
    rows_ascend(cells, bin, level + 1, other)
  }
}

proof fn padding_is_last(column: [Int]) {
  require is_ascending(column)
  claim column.filter(entry => entry < padding).is_prefix_of(column)

  if column.size > 0 { padding_is_last(column[..column.size - 1]) }
}

proof fn padding_sinks(before: [Int], after: [Int], entries: [Int]) {
  require holds(before, entries), is_permutation(after, before), is_ascending(after)
  claim entries.size <= after.size and is_permutation(after[..entries.size], entries)

  padding_is_last(after)
  permutation_filter(after, before, entry => entry < padding)
}

spec fn least_down_to(held: Held, given: Int, depth: Int, k: Int) -> Int {
  require 0 <= k < columns, 0 <= depth <= window

  if depth == 0 {
    given
  } else {
    min(held[depth - 1][k], least_down_to(held, given, depth - 1, k))
  }
}

spec fn is_sifted(before: Held, given: Int, after: Held, out: Int, k: Int) -> Bool {
  require 0 <= k < columns

  out == least_down_to(before, given, window, k) and every d in 0..window {
    after[d][k] == max(before[d][k], least_down_to(before, given, d, k))
  }
}

// What's held of a column, from the least up.
spec fn stack(held: Held, k: Int) -> [Int] {
  require 0 <= k < columns

  [held[5][k], held[4][k], held[3][k], held[2][k], held[1][k], held[0][k]]
}

spec fn emitted(out: [[Entry; columns]], k: Int) -> [Int] {
  require 0 <= k < columns

  out.map(row => row[k])
}

// What has come out of a column and what's held are what went in, after some zeros.
spec fn is_passing(
  column: [Int],
  out: [[Entry; columns]],
  held: Held,
  last: Int,
  is_in_order: Bool,
  k: Int,
) -> Bool {
  require 0 <= k < columns

  all = emitted(out, k) + stack(held, k)
  out.size <= column.size
    and is_permutation(all, [0, 0, 0, 0, 0, 0] + column[..out.size])
    and (every at in 0..window { all[at] == 0 })
    and is_ascending(stack(held, k))
    and last == (if out.size == 0 { 0 } else { out[out.size - 1][k] })
    and last <= held[window - 1][k]
    and (not is_in_order or is_ascending(emitted(out, k)))
}

proof fn sifting_inserts(before: Held, given: Int, after: Held, out: Int, k: Size) {
  require k < columns,
    given >= 0,
    is_sifted(before, given, after, out, k),
    is_ascending(stack(before, k))
  claim is_permutation([out] + stack(after, k), stack(before, k) + [given])
  claim is_ascending([out] + stack(after, k))
  claim every at in 0..window { ([out] + stack(after, k))[at] <= stack(before, k)[at] }

  unfold least_down_to(before, given, window, k) 7
  prove before[5][k] <= before[4][k] <= before[3][k] <= before[2][k] <= before[1][k] <= before[0][k]
  prove out
    <= after[5][k]
    <= after[4][k]
    <= after[3][k]
    <= after[2][k]
    <= after[1][k]
    <= after[0][k]
  cases given < before[0][k],
    given < before[1][k],
    given < before[2][k],
    given < before[3][k],
    given < before[4][k],
    given < before[5][k]
}

proof fn one_more_passes(
  column: [Int],
  out: [[Entry; columns]],
  before: Held,
  last: Int,
  was_in_order: Bool,
  after: Held,
  row: [Entry; columns],
  is_in_order: Bool,
  k: Size,
) {
  require k < columns, out.size < column.size, column[out.size] >= 0
  require is_passing(column, out, before, last, was_in_order, k)
  require is_sifted(before, column[out.size], after, row[k], k)
  require not is_in_order or (was_in_order and row[k] >= last)
  claim is_passing(column, out + [row], after, row[k], is_in_order, k)

  sifting_inserts(before, column[out.size], after, row[k], k)
  prove emitted(out + [row], k) == emitted(out, k) + [row[k]]
  prove column[..out.size + 1] == column[..out.size] + [column[out.size]]
}

proof fn pass_ends(
  column: [Int],
  out: [[Entry; columns]],
  held: Held,
  last: Int,
  is_in_order: Bool,
  k: Size,
  sorted: [Int],
) {
  require k < columns, window <= out.size, out.size == column.size == sorted.size
  require is_passing(column, out, held, last, is_in_order, k)
  require every at, entry in sorted {
    entry
      == if at < sorted.size - window { out[at + window][k] } else { held[sorted.size - 1 - at][k] }
  }

  claim is_permutation(sorted, column)
  claim if is_in_order { is_ascending(sorted) }

  prove emitted(out, k) + stack(held, k) == [0, 0, 0, 0, 0, 0] + sorted
}
