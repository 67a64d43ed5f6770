// Compares a sample of puzzles with every puzzle in a batch, without using the index.
//
// Similar pictures agree on many cells. If a sampled picture differs from all of them in a cell,
// then none of them shares its patches there. That's usually enough to show that no member of a
// batch is close to it, or else no member of most of the batch's groups. The rest are compared
// exactly, so no close pair is passed over.
import cpu/simd512
import ./batch { Batch, sheet_count }
import ./lanes { Lane, Words, lane_count }
import ./patches { Patches, Percent, windows_touching }
import ./picture { Picture, side }

const span = side + 2

// Sixteen sampled puzzles, one in each lane.
data Sampled { rows: [Words; side], outlines: [Words; span], sizes: Words }

pub type Sampler { sheets: List<Sampled>, size: Size, threshold: Percent }

// What holds for all the pictures in a group, with a group in each lane.
data Groups { some_inked: [Words; side], all_inked: [Words; side], least_size: Words }

const sheets_per_group = sheet_count / lane_count

// The sample is the first puzzles, and these are their pictures.
pub fn Sampler.of(pictures: [Picture], threshold: Percent) -> Sampler {
  blank: Words = [0; lane_count]
  var sheets = List.filled(pictures.size.ceil_div(lane_count), Sampled {
    rows: [blank; side],
    outlines: [blank; span],
    sizes: blank,
  })

  for id, picture in pictures {
    edit sheet = sheets[id / lane_count]
    found = Patches.of(picture)
    for y in 0..side { sheet.rows[y][id % lane_count] = picture.rows[y] }
    for y in 0..span { sheet.outlines[y][id % lane_count] = found.outline[y] }
    sheet.sizes[id % lane_count] = found.size
  }

  Sampler { sheets, size: pictures.size, threshold }
}

// For some sampled puzzles, how many later puzzles have been found to be close to each.
pub type CloseCounts = Map<u32, Int>

pub simd fn Sampler.count_close(self, members: Batch, edit counts: CloseCounts) {
  simd512.enable()
  if @size == 0 { return }

  var sizes = [lanes.words(_ => 0); sheet_count]
  for sheet in 0..sheet_count { sizes[sheet] = members.patch_counts(sheet) }
  groups = Groups.of(members, sizes)
  var some_inked = [u32(0); side], all_inked = [u32(0); side]
  for y in 0..side {
    (some_inked[y], all_inked[y]) = (union(groups.some_inked[y]), intersection(groups.all_inked[y]))
  }

  least_size = least(groups.least_size)
  for number, sampled in @sheets {
    var near = lanes_near(
      (y, k) => sampled.outlines[y][k],
      (y, k) => unlike(sampled.rows[y][k], some_inked[y], all_inked[y]),
      k => sampled.sizes[k] + least_size,
      @threshold,
    )

    while near != 0 {
      lane = near.trailing_zeros() % lane_count
      near &= near - 1
      id = number * lane_count + lane
      if id >= @size { break }
      count = count_in_groups(sampled, lane, id, members, sizes, groups, @threshold)
      if count > 0 { counts.get_or_insert(u32(id), 0) += count }
    }
  }
}

// Counts the members after puzzle `id`, which is in that lane, that are close to it.
inline fn count_in_groups(
  sampled: Sampled,
  lane: Lane,
  id: Size,
  members: Batch,
  sizes: [Words; sheet_count],
  groups: Groups,
  threshold: Percent,
) -> Int {
  var near = lanes_near(
    (y, _) => sampled.outlines[y][lane],
    (y, k) => unlike(sampled.rows[y][lane], groups.some_inked[y][k], groups.all_inked[y][k]),
    k => sampled.sizes[lane] + groups.least_size[k],
    threshold,
  )

  var count = 0
  while near != 0 {
    group = near.trailing_zeros() % lane_count
    near &= near - 1
    for sheet in group * sheets_per_group..(group + 1) * sheets_per_group {
      close = lanes_near(
        (y, _) => sampled.outlines[y][lane],
        (y, k) => sampled.rows[y][lane] ^ members.sheets[sheet][y][k],
        k => sampled.sizes[lane] + sizes[sheet][k],
        threshold,
      )

      if close == 0 { continue }
      first = sheet * lane_count
      counted = lanes.lanes_where(k => (first + k < members.size) & (members.ids[first + k] > id))
      count += (close & counted).count_ones()
    }
  }

  count
}

// The cells in which a row differs from that of every picture in a group.
inline fn unlike(row: u32, some_inked: u32, all_inked: u32) -> u32 {
  (row & ~some_inked) | (~row & all_inked)
}

// Finds the lanes in which a pair would meet the threshold, if it shared each patch in the outline
// that has no differing cell. `sizes` is how many patches the two have, added together.
inline fn lanes_near(
  outline: fn(Int, Lane) -> u32,
  differing: fn(Int, Lane) -> u32,
  sizes: fn(Lane) -> u32,
  threshold: Percent,
) -> u32 {
  var top = lanes.words(_ => 0), middle = lanes.words(_ => 0), shared = lanes.words(_ => 0)
  for y in 0..span {
    bottom = lanes.words(k => if y < side { differing(y, k) } else { 0 })
    for k in 0..lane_count {
      shared[k] += u32(
        (outline(y, k) & ~windows_touching(top[k] | middle[k] | bottom[k])).count_ones()
      )
    }

    (top, middle) = (middle, bottom)
  }

  lanes.lanes_where(k => u32(100 + threshold) * shared[k] >= u32(threshold) * sizes(k))
}

inline fn Groups.of(members: Batch, sizes: [Words; sheet_count]) -> Groups {
  blank: Words = [0; lane_count]
  var groups = Groups { some_inked: [blank; side], all_inked: [blank; side], least_size: blank }
  for group in 0..lane_count {
    (first, second) = (members.sheets[2 * group], members.sheets[2 * group + 1])
    for y in 0..side {
      groups.some_inked[y][group] = union(lanes.words(k => first[y][k] | second[y][k]))
      groups.all_inked[y][group] = intersection(lanes.words(k => first[y][k] & second[y][k]))
    }

    groups.least_size[group] = min(least(sizes[2 * group]), least(sizes[2 * group + 1]))
  }

  groups
}

inline fn union(words: Words) -> u32 {
  var all: u32 = 0
  for k in 0..lane_count { all |= words[k] }
  all
}

inline fn intersection(words: Words) -> u32 { ~union(lanes.words(k => ~words[k])) }

inline fn least(words: Words) -> u32 {
  var found = ~u32(0)
  for k in 0..lane_count { found = min(found, words[k]) }
  found
}
