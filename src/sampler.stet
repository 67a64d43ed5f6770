// Compares a sample of puzzles with every puzzle in a batch, without using the index.
//
// Similar pictures agree on many cells. If a sampled picture differs from all of them in a cell,
// then none of them shares its patches there. That's usually enough to show that no member of a
// batch is close to it, or else no member of most of the batch's groups. The rest are compared
// exactly, so no close pair is passed over.
part proofs/sampler

import cpu/simd512
import ./batch { Batch, Column, PaddedRow, Sheet, batch_capacity, padded_side, sheet_count }
import ./catalog { Catalog }
import ./lanes { Lane, Words, lane_count, no_words }
import ./patches {
  Patches, Percent, WindowRow, difference_at, is_within, outline_at, row_at, span, spoiled_count,
  windows_touching,
}
import ./picture { Picture, side }
import ./selection { Selection }
import ./similarity { looks_alike, patch_count, patches_in_row, shared_count, shared_in_row }

// Sixteen sampled puzzles, one in each lane.
data Sampled {
  rows: [Words; padded_side] = [no_words; padded_side],
  outlines: [Words; span] = [no_words; span],
  sizes: Words = no_words,
}

pub type Sampler {
  sheets: List<Sampled>,
  pub readonly chosen: Selection,
  pub readonly size: Size,
  pub readonly threshold: Percent,
  pub readonly pictures: ProofOnly<List<Picture>>,
}
  claim @pictures.size == @size and @sheets.size == @size.ceil_div(lane_count)
  claim every place, picture in @pictures {
    @sheets[place / lane_count].shows(place % lane_count, picture)
  }

// A group is two sheets of a batch. Each lane says what holds for all the members of one group.
data Groups {
  some_inked: [Words; padded_side] = [no_words; padded_side],
  all_inked: [Words; padded_side] = [no_words; padded_side],
  least_size: Words = no_words,
}

const group_size = 2 * lane_count

// The same, for a whole batch.
data Bounds { some_inked: [u32; padded_side], all_inked: [u32; padded_side], least_size: u32 }

// Each member's place in the sample. They're looked up once, as a member can be in many pairs.
data Places { column: Column, chosen: ProofOnly<Selection> }

fn Places.of(members: Batch, chosen: Selection) -> Places {
  claim result.chosen == chosen and result.are_of(members)

  var column = [no_words; sheet_count]
  for member, id in members.members() {
    column[member / lane_count][member % lane_count] = chosen.place(id)
  }

  Places { column, chosen: proof_only(chosen) }
}

// The pictures are those of the chosen puzzles, in the same order.
pub fn Sampler.of(chosen: Selection, pictures: [Picture], threshold: Percent) -> Sampler {
  require pictures.size == chosen.ids.size
  claim result.chosen == chosen and result.pictures == pictures and result.threshold == threshold

  var sheets = List.filled(pictures.size.ceil_div(lane_count), Sampled {})
  for place, picture in pictures { sheets[place / lane_count].set(place % lane_count, picture) }

  Sampler { sheets, chosen, size: pictures.size, threshold, pictures: proof_only(pictures) }
}

fn Sampled.set(edit self, lane: Lane, picture: Picture) {
  claim @shows(lane, picture)
  claim every k in 0..lane_count {
    every other: Picture {
      if k != lane and (old self).shows(k, other) { @shows(k, other) }
    }
  }

  found = Patches.of(picture)
  for y in 0..padded_side { @rows[y][lane] = picture.rows.get(y - 2) else 0 }
  for y in 0..span { @outlines[y][lane] = found.outline[y] }
  @sizes[lane] = found.size
}

// For some places in the sample, how many puzzles with a later place have been found to be close.
pub type CloseCounts = Map<u32, Int>

pub spec fn count_for(counts: CloseCounts, place: u32) -> Int { counts.get(place) else 0 }

pub spec fn total_for(all: [CloseCounts], place: u32) -> Int {
  all.sum(counts => count_for(counts, place))
}

// What exhaustive comparison finds: how many puzzles have a later place, and are close to this.
pub spec fn close_after(
  pictures: [Picture],
  chosen: Selection,
  place: Int,
  picture: Picture,
  threshold: Int,
) -> Int {
  range_list(0, pictures.size).count(
    other => chosen.place(other) > place and looks_alike(picture, pictures[other], threshold)
  )
}

// The same, among a batch's first few members.
pub spec fn close_members(
  members: Batch,
  chosen: Selection,
  end: Int,
  place: Int,
  picture: Picture,
  threshold: Int,
) -> Int {
  range_list(0, min(end, members.size())).count(member => {
    chosen.place(members.id(member)) > place
      and looks_alike(picture, members.picture(member), threshold)
  })
}

pub spec fn Sampler.close_in(self, members: Batch, place: u32) -> Int {
  if place >= @size { return 0 }
  close_members(members, @chosen, batch_capacity, place, @pictures[place], @threshold)
}

// The same, among the puzzles with these ids.
pub spec fn Sampler.close_among(self, puzzles: Catalog, ids: [u32], place: u32) -> Int {
  opaque

  if place >= @size { return 0 }
  ids.count(
    other => @chosen.place(other) > place
      and looks_alike(@pictures[place], puzzles.picture(other), @threshold)
  )
}

pub simd fn Sampler.count_close(self, members: Batch, edit counts: CloseCounts) {
  proved require members.is_counted()

  // The bounds pass over no close pair, and no other pair is counted.
  claim every place: u32 {
    count_for(counts, place) == count_for(old counts, place) + @close_in(members, place)
  }

  simd512.enable()
  if @size == 0 { return }

  groups = Groups.of(members)
  whole = groups.together()
  places = Places.of(members, @chosen)
  proof groups_bound_the_batch(groups, whole, members)
  for number, sampled in @sheets {
    invariant every place: u32 {
      count_for(counts, place)
        == count_for(old counts, place)
          + if place < number * lane_count { @close_in(members, place) } else { 0 }
    }

    near = sampled.lanes_near(whole, @threshold)
    prove every place: u32 {
      if place / lane_count == number and not has_bit32(near, place % lane_count) {
        @close_in(members, place) == 0
      }
    } by {
      if place < @size { prove sampled.shows(place % lane_count, @pictures[place]) }
    }

    if near == 0 { continue }
    for lane in 0..min(lane_count, @size - number * lane_count) {
      invariant every place: u32 {
        count_for(counts, place)
          == count_for(old counts, place)
            + if place < number * lane_count + lane { @close_in(members, place) } else { 0 }
      }

      if (near >> lane) & 1 == 0 { continue }
      place = u32(number * lane_count + lane)
      count = sampled.count_close(lane, place, @picture(place), members, places, groups, @threshold)
      if count > 0 { counts.get_or_insert(place, 0) += count }
    }
  }
}

inline fn Sampler.picture(self, _place: u32) -> ProofOnly<Picture> {
  proved require _place < @size

  proof_only(@pictures[_place])
}

// Finds the lanes whose puzzles may be close to a picture that's within these bounds.
inline fn Sampled.lanes_near(self, bounds: Bounds, threshold: Percent) -> u32 {
  claim every k in 0..lane_count {
    every a: Picture, b: Picture {
      if @shows(k, a) and bounds.hold_for(b) and looks_alike(a, b, threshold) {
        has_bit32(result, k)
      }
    }
  }

  near = lanes_near(
    (y, k) => @outlines[y][k],
    (y, k) => unlike(@rows[y][k], bounds.some_inked[y], bounds.all_inked[y]),
    k => (@sizes[k], bounds.least_size),
    threshold,
  )

  prove every k in 0..lane_count {
    every a: Picture, b: Picture {
      if @shows(k, a) and bounds.hold_for(b) and looks_alike(a, b, threshold) { has_bit32(near, k) }
    }
  } by {
    prove every y in 0..padded_side {
      is_within(
        unlike(@rows[y][k], bounds.some_inked[y], bounds.all_inked[y]),
        difference_at(a, b, y - 2),
      )
    }
  }

  near
}

// Counts the members that are close to the puzzle in that lane, and have a later place.
simd fn Sampled.count_close(
  self,
  lane: Lane,
  place: u32,
  picture: ProofOnly<Picture>,
  members: Batch,
  places: Places,
  groups: Groups,
  threshold: Percent,
) -> Int {
  proved require @shows(lane, picture),
    members.is_counted(),
    places.are_of(members),
    groups.are_of(members)
  claim result == close_members(members, places.chosen, batch_capacity, place, picture, threshold)

  near = lanes_near(
    (y, _) => @outlines[y][lane],
    (y, k) => unlike(@rows[y][lane], groups.some_inked[y][k], groups.all_inked[y][k]),
    k => (@sizes[lane], groups.least_size[k]),
    threshold,
  )

  prove every member in 0..members.size() {
    if looks_alike(picture, members.picture(member), threshold) {
      has_bit32(near, member / group_size)
    }
  } by {
    prove every y in 0..padded_side {
      is_within(
        unlike(
          @rows[y][lane],
          groups.some_inked[y][member / group_size],
          groups.all_inked[y][member / group_size],
        ),
        difference_at(picture, members.picture(member), y - 2),
      )
    }
  }

  var count = 0
  if near == 0 { return 0 }
  for group in 0..lane_count {
    invariant count
      == close_members(members, places.chosen, group * group_size, place, picture, threshold)

    if (near >> group) & 1 == 0 {
      proof none_is_added(
        members,
        places.chosen,
        group * group_size,
        (group + 1) * group_size,
        place,
        picture,
        threshold,
      )
      continue
    }

    for sheet in 2 * group..2 * group + 2 {
      invariant count
        == close_members(members, places.chosen, sheet * lane_count, place, picture, threshold)

      close = @close_lanes(lane, place, picture, members, places, sheet, threshold)
      proof sheet_is_added(members, places.chosen, sheet, close, place, picture, threshold)
      count += close.count_ones()
    }
  }

  count
}

// Compares the puzzle in that lane exactly with the members in one sheet that have a later place.
inline fn Sampled.close_lanes(
  self,
  lane: Lane,
  place: u32,
  _picture: ProofOnly<Picture>,
  members: Batch,
  places: Places,
  sheet: Sheet,
  threshold: Percent,
) -> u32 {
  proved require @shows(lane, _picture), members.is_counted(), places.are_of(members)
  claim marks_the_close(result, members, places.chosen, sheet, place, _picture, threshold)

  close = lanes_near(
    (y, _) => @outlines[y][lane],
    (y, k) => @rows[y][lane] ^ members.cell_row(sheet, k, y),
    k => (@sizes[lane], members.patch_counts[sheet][k]),
    threshold,
  )

  prove every k in 0..lane_count {
    if lane_count * sheet + k < members.size() {
      has_bit32(close, k)
        == looks_alike(_picture, members.picture(lane_count * sheet + k), threshold)
    }
  }

  if close == 0 { return 0 }
  close & members.lanes_in(sheet) & lanes.lanes_where(k => places.column[sheet][k] > place)
}

// The cells in which a row differs from that of every picture in a group.
inline fn unlike(row: u32, some_inked: u32, all_inked: u32) -> u32 {
  (row & ~some_inked) | (~row & all_inked)
}

// Windows are counted in this many rows at a time. The middle ones go first, as they differ most.
const rows_at_once = 8
type FirstRow = Int where 0 <= it <= span - rows_at_once
const first_rows: [FirstRow; 4] = [16, 8, 24, 0]

// Finds the lanes in which a sampled puzzle would meet the threshold with another, if they shared
// each patch in its outline that has no differing cell. `sizes` is how many patches each has.
inline fn lanes_near(
  outline: fn(WindowRow, Lane) -> u32,
  differing: fn(PaddedRow, Lane) -> u32,
  sizes: fn(Lane) -> (u32, u32),
  threshold: Percent,
) -> u32 {
  // Given only some of the differing cells, or too low a size, it still finds each close pair.
  claim every k in 0..lane_count {
    every a: Picture, b: Picture {
      if is_bound(outline_in(outline, k), differing_in(differing, k), sizes(k), a, b)
          and looks_alike(a, b, threshold) {
        has_bit32(result, k)
      }
    }
  }

  // Given all of them, it finds no other.
  claim every k in 0..lane_count {
    every a: Picture, b: Picture {
      if is_exact(outline_in(outline, k), differing_in(differing, k), sizes(k), a, b) {
        has_bit32(result, k) == looks_alike(a, b, threshold)
      }
    }
  }

  needed = lanes.words(k => u32(threshold) * (sizes(k).0 + sizes(k).1))
  var most_shared = lanes.words(k => sizes(k).0), near: u32 = 0
  for pass, first in first_rows {
    invariant every k in 0..lane_count {
      most_shared[k] == sizes(k).0 - lost_after(losses_in(outline, differing, k), pass)
    }

    invariant pass == 0 or every k in 0..lane_count {
      has_bit32(near, k) == ((100 + threshold) * most_shared[k] >= needed[k])
    }

    var top = lanes.words(k => differing(first, k))
    var middle = lanes.words(k => differing(first + 1, k))
    var lost = no_words
    for step in 0..rows_at_once {
      invariant every k in 0..lane_count {
        top[k] == differing(first + step, k)
          and middle[k] == differing(first + step + 1, k)
          and lost[k] == losses_in(outline, differing, k)[first..first + step].sum()
      }

      bottom = lanes.words(k => differing(first + step + 2, k))

      lost = lanes.words(
        k => lost[k] + count_spoiled(outline(first + step, k), top[k], middle[k], bottom[k])
      )
      (top, middle) = (middle, bottom)
    }

    most_shared = lanes.words(k => most_shared[k] - lost[k])
    near = lanes.lanes_where(k => u32(100 + threshold) * most_shared[k] >= needed[k])
    if near == 0 {
      prove every k in 0..lane_count {
        not is_enough(sizes(k), losses_in(outline, differing, k).sum(), threshold)
      } by {
        losses_only_grow(losses_in(outline, differing, k), pass + 1, sizes(k), threshold)
      }

      break
    }
  }

  prove every k in 0..lane_count {
    has_bit32(near, k) == is_enough(sizes(k), losses_in(outline, differing, k).sum(), threshold)
  } by {
    losses_only_grow(losses_in(outline, differing, k), 4, sizes(k), threshold)
  }

  prove every k in 0..lane_count {
    every a: Picture, b: Picture {
      if is_bound(outline_in(outline, k), differing_in(differing, k), sizes(k), a, b)
          and looks_alike(a, b, threshold) {
        has_bit32(near, k)
      }
    }
  } by {
    bound_is_safe(outline_in(outline, k), differing_in(differing, k), sizes(k), a, b, threshold)
  }

  prove every k in 0..lane_count {
    every a: Picture, b: Picture {
      if is_exact(outline_in(outline, k), differing_in(differing, k), sizes(k), a, b) {
        has_bit32(near, k) == looks_alike(a, b, threshold)
      }
    }
  } by {
    exact_is_right(outline_in(outline, k), differing_in(differing, k), sizes(k), a, b, threshold)
  }

  near
}

inline fn count_spoiled(outline: u32, top: u32, middle: u32, bottom: u32) -> u32 {
  claim result == spoiled_count(outline, top, middle, bottom)

  u32((outline & windows_touching(top | middle | bottom)).count_ones())
}

simd fn Groups.of(members: Batch) -> Groups {
  proved require members.is_counted()
  claim result.are_of(members)

  var groups = Groups {}
  for y in 2..side + 2 {
    invariant every done in 0..padded_side {
      if 2 <= done < y {
        every member in 0..batch_capacity {
          Merge.some_ink.covers(
            groups.some_inked[done][member / group_size],
            row_at(members.picture(member), done - 2),
          )
            and Merge.all_ink.covers(
              groups.all_inked[done][member / group_size],
              row_at(members.picture(member), done - 2),
            )
        }
      } else {
        groups.all_inked[done] == no_words
      }
    }

    groups.some_inked[y] = by_group(sheet => members.row(sheet, y), :some_ink)
    groups.all_inked[y] = by_group(sheet => members.row(sheet, y), :all_ink)
  }

  groups.least_size = by_group(sheet => members.patch_counts[sheet], :least)
  groups
}

inline fn Groups.together(self) -> Bounds {
  claim result.cover(self)

  var whole = Bounds {
    some_inked: [0; padded_side],
    all_inked: [0; padded_side],
    least_size: across(@least_size, :least),
  }

  for y in 0..padded_side {
    whole.some_inked[y] = across(@some_inked[y], :some_ink)
    whole.all_inked[y] = across(@all_inked[y], :all_ink)
  }

  whole
}

// A way to sum up two rows, or two sizes.
type Merge = some_ink | all_ink | least

inline fn Merge.of(self, a: u32, b: u32) -> u32 {
  claim @covers(result, a) and @covers(result, b)

  match self {
    :some_ink => a | b
    :all_ink => a & b
    :least => min(a, b)
  }
}

inline fn across(numbers: Words, merge: Merge) -> u32 {
  claim every k in 0..lane_count { merge.covers(result, numbers[k]) }

  eight = neighbors_merged(numbers, numbers, merge)
  four = neighbors_merged(eight, eight, merge)
  two = neighbors_merged(four, four, merge)
  one = neighbors_merged(two, two, merge)

  // Each halving covers the one before it, so the last covers every number.
  prove every k in 0..lane_count { merge.covers(one[0], numbers[k]) } by {
    covering_chains(merge, four[k / 4], eight[k / 2], numbers[k])
    covering_chains(merge, two[k / 8], four[k / 4], numbers[k])
    covering_chains(merge, one[0], two[k / 8], numbers[k])
  }

  one[0]
}

// Merges the numbers of each group's members, into the group's lane.
inline fn by_group(numbers: fn(Sheet) -> Words, merge: Merge) -> Words {
  claim every member in 0..batch_capacity {
    merge.covers(result[member / group_size], numbers(member / lane_count)[member % lane_count])
  }

  var rows = [no_words; lane_count]
  for group in 0..lane_count {
    invariant every member in 0..group * group_size {
      merge.covers(
        rows[member / group_size][member % lane_count],
        numbers(member / lane_count)[member % lane_count],
      )
    }

    (a, b) = (numbers(2 * group), numbers(2 * group + 1))
    rows[group] = lanes.words(k => merge.of(a[k], b[k]))
  }

  merged = across_each(rows, merge)

  merged
}

// Merges each row's numbers into one lane.
inline fn across_each(rows: [Words; lane_count], merge: Merge) -> Words {
  claim every at in 0..lane_count {
    every k in 0..lane_count { merge.covers(result[at], rows[at][k]) }
  }

  eight = halved<8>(rows, merge)
  four = halved<4>(eight, merge)
  two = halved<2>(four, merge)
  one = halved<1>(two, merge)
  prove every at in 0..lane_count {
    every k in 0..lane_count { merge.covers(one[0][at], rows[at][k]) }
  } by {
    n = lane_count * at + k
    covering_chains(merge, nth(four, n / 4), nth(eight, n / 2), nth(rows, n))
  }

  one[0]
}

inline fn halved<size>(rows: [Words], merge: Merge) -> [Words; size] {
  require rows.size == 2 * size
  claim every n in 0..lane_count * rows.size { merge.covers(nth(result, n / 2), nth(rows, n)) }

  var half = [no_words; size]
  for at in 0..size {
    half[at] = neighbors_merged(rows[2 * at], rows[2 * at + 1], merge)
  }

  half
}

inline fn neighbors_merged(a: Words, b: Words, merge: Merge) -> Words {
  claim every k in 0..lane_count {
    merge.covers(result[k / 2], a[k]) and merge.covers(result[8 + k / 2], b[k])
  }

  evens = lanes.words(k => if k < 8 { a[2 * k] } else { b[2 * k - 16] })
  odds = lanes.words(k => if k < 8 { a[2 * k + 1] } else { b[2 * k - 15] })
  lanes.words(k => merge.of(evens[k], odds[k]))
}
