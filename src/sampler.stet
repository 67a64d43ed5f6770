// Compares a sample of puzzles with every puzzle in a batch, without using the index.
//
// Similar pictures agree on many cells. If a sampled picture differs from all of them in a cell,
// then none of them shares its patches there. That's usually enough to show that no member of a
// batch is close to it, or else no member of most of the batch's groups. The rest are compared
// exactly, so no close pair is passed over.
import cpu/simd512
import ./batch { Batch, PaddedRow, Sheet, padded_side }
import ./lanes { Lane, Words, lane_count, no_words }
import ./patches { Patches, Percent, span, windows_touching }
import ./picture { Picture, side }

// Sixteen sampled puzzles, one in each lane.
data Sampled {
  rows: [Words; padded_side] = [no_words; padded_side],
  outlines: [Words; span] = [no_words; span],
  sizes: Words = no_words,
}

pub type Sampler { sheets: List<Sampled>, size: Size, threshold: Percent }

// A group is two sheets of a batch. Each lane says what holds for all the members of one group.
data Groups {
  some_inked: [Words; padded_side] = [no_words; padded_side],
  all_inked: [Words; padded_side] = [no_words; padded_side],
  least_size: Words = no_words,
}

// The sample is the first puzzles, and these are their pictures.
pub fn Sampler.of(pictures: [Picture], threshold: Percent) -> Sampler {
  var sheets = List.filled(pictures.size.ceil_div(lane_count), Sampled {})
  for id, picture in pictures {
    edit sheet = sheets[id / lane_count]
    found = Patches.of(picture)
    for y in 0..side { sheet.rows[y + 2][id % lane_count] = picture.rows[y] }
    for y in 0..span { sheet.outlines[y][id % lane_count] = found.outline[y] }
    sheet.sizes[id % lane_count] = found.size
  }

  Sampler { sheets, size: pictures.size, threshold }
}

// For some sampled puzzles, how many later puzzles have been found to be close to each.
pub type CloseCounts = Map<u32, Int>

pub simd fn Sampler.count_close(self, members: Batch, edit counts: CloseCounts) {
  simd512.enable()
  if @size == 0 { return }

  groups = Groups.of(members)
  some_inked = groups.some_inked.map(row => across(row, (a, b) => a | b))[..padded_side]
  all_inked = groups.all_inked.map(row => across(row, (a, b) => a & b))[..padded_side]
  least_size = across(groups.least_size, (a, b) => min(a, b))
  for number, sampled in @sheets {
    var near = lanes_near(
      (y, k) => sampled.outlines[y][k],
      (y, k) => unlike(sampled.rows[y][k], some_inked[y], all_inked[y]),
      k => (sampled.sizes[k], least_size),
      @threshold,
    )

    while near != 0 {
      lane = near.trailing_zeros() % lane_count
      near &= near - 1
      id = number * lane_count + lane
      if id >= @size { break }
      count = sampled.count_close(lane, u32(id), members, groups, @threshold)
      if count > 0 { counts.get_or_insert(u32(id), 0) += count }
    }
  }
}

// Counts the members after puzzle `id`, which is in that lane, that are close to it.
simd fn Sampled.count_close(
  self,
  lane: Lane,
  id: u32,
  members: Batch,
  groups: Groups,
  threshold: Percent,
) -> Int {
  var near = lanes_near(
    (y, _) => @outlines[y][lane],
    (y, k) => unlike(@rows[y][lane], groups.some_inked[y][k], groups.all_inked[y][k]),
    k => (@sizes[lane], groups.least_size[k]),
    threshold,
  )

  var count = 0
  while near != 0 {
    group = near.trailing_zeros() % lane_count
    near &= near - 1
    for sheet in 2 * group..2 * group + 2 {
      close = lanes_near(
        (y, _) => @outlines[y][lane],
        (y, k) => @rows[y][lane] ^ members.row(sheet, y)[k],
        k => (@sizes[lane], members.patch_counts[sheet][k]),
        threshold,
      )

      if close == 0 { continue }
      ids = members.ids_in(sheet)
      count += (close & members.lanes_in(sheet) & lanes.lanes_where(k => ids[k] > id)).count_ones()
    }
  }

  count
}

// The cells in which a row differs from that of every picture in a group.
inline fn unlike(row: u32, some_inked: u32, all_inked: u32) -> u32 {
  (row & ~some_inked) | (~row & all_inked)
}

// Windows are counted in this many rows at a time. The middle ones go first, as they differ most.
const rows_at_once = 8
type FirstRow = Int where 0 <= it <= span - rows_at_once
const first_rows: [FirstRow; 4] = [16, 8, 24, 0]

// Finds the lanes in which a sampled puzzle would meet the threshold with another, if they shared
// each patch in its outline that has no differing cell. `sizes` is how many patches each has.
inline fn lanes_near(
  outline: fn(Int, Lane) -> u32,
  differing: fn(PaddedRow, Lane) -> u32,
  sizes: fn(Lane) -> (u32, u32),
  threshold: Percent,
) -> u32 {
  needed = lanes.words(k => u32(threshold) * (sizes(k).0 + sizes(k).1))
  var most_shared = lanes.words(k => sizes(k).0), near: u32 = 0
  for first in first_rows {
    var top = lanes.words(k => differing(first, k))
    var middle = lanes.words(k => differing(first + 1, k))
    var lost = no_words
    for step in 0..rows_at_once {
      bottom = lanes.words(k => differing(first + step + 2, k))
      for k in 0..lane_count {
        spoiled = windows_touching(top[k] | middle[k] | bottom[k])
        lost[k] += u32((outline(first + step, k) & spoiled).count_ones())
      }

      (top, middle) = (middle, bottom)
    }

    for k in 0..lane_count { most_shared[k] -= lost[k] }
    near = lanes.lanes_where(k => u32(100 + threshold) * most_shared[k] >= needed[k])
    if near == 0 { break }
  }

  near
}

simd fn Groups.of(members: Batch) -> Groups {
  var groups = Groups {}
  for y in 2..side + 2 {
    groups.some_inked[y] = by_group(sheet => members.row(sheet, y), (a, b) => a | b)
    groups.all_inked[y] = by_group(sheet => members.row(sheet, y), (a, b) => a & b)
  }

  groups.least_size = by_group(sheet => members.patch_counts[sheet], (a, b) => min(a, b))
  groups
}

inline fn across(numbers: Words, combine: fn(u32, u32) -> u32) -> u32 {
  var row = numbers
  for _ in 0..4 { row = neighbors_combined(row, row, combine) }
  row[0]
}

// Combines the numbers of each group's members, into the group's lane.
inline fn by_group(numbers: fn(Sheet) -> Words, combine: fn(u32, u32) -> u32) -> Words {
  var rows = [no_words; lane_count]
  for group in 0..lane_count {
    (a, b) = (numbers(2 * group), numbers(2 * group + 1))
    rows[group] = lanes.words(k => combine(a[k], b[k]))
  }

  for at in 0..8 {
    rows[at] = neighbors_combined(rows[2 * at], rows[2 * at + 1], combine)
  }

  for at in 0..4 {
    rows[at] = neighbors_combined(rows[2 * at], rows[2 * at + 1], combine)
  }

  for at in 0..2 {
    rows[at] = neighbors_combined(rows[2 * at], rows[2 * at + 1], combine)
  }

  neighbors_combined(rows[0], rows[1], combine)
}

inline fn neighbors_combined(a: Words, b: Words, combine: fn(u32, u32) -> u32) -> Words {
  evens = lanes.words(k => if k < 8 { a[2 * k] } else { b[2 * k - 16] })
  odds = lanes.words(k => if k < 8 { a[2 * k + 1] } else { b[2 * k - 15] })
  lanes.words(k => combine(evens[k], odds[k]))
}
