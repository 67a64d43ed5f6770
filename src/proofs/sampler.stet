// Why the bounds in sampler.stet pass over no close pair.
part of sampler

spec fn Sampled.shows(self, lane: Int, picture: Picture) -> Bool {
  require 0 <= lane < lane_count

  @sizes[lane] == patch_count(picture)
    and (every y in 0..padded_side { @rows[y][lane] == row_at(picture, y - 2) })
    and every y in 0..span { @outlines[y][lane] == outline_at(picture, y) }
}

// What's been merged from some numbers covers each of them.
spec fn Merge.covers(self, merged: u32, number: u32) -> Bool {
  opaque

  match self {
    :some_ink => is_within(number, merged)
    :all_ink => is_within(merged, number)
    :least => merged <= number
  }
}

proof fn covering_chains(merge: Merge, a: u32, b: u32, c: u32) {
  require merge.covers(a, b), merge.covers(b, c)
  claim merge.covers(a, c)
}

spec fn nth(rows: [Words], n: Int) -> u32 {
  require 0 <= n < lane_count * rows.size

  rows[n / lane_count][n % lane_count]
}

spec fn Groups.are_of(self, members: Batch) -> Bool {
  every member in 0..members.size() {
    group = member / group_size
    picture = members.picture(member)
    Merge.least.covers(
      @least_size[group],
      members.patch_counts[member / lane_count][member % lane_count],
    )
      and every y in 0..padded_side {
        Merge.some_ink.covers(@some_inked[y][group], row_at(picture, y - 2))
          and Merge.all_ink.covers(@all_inked[y][group], row_at(picture, y - 2))
      }
  }
}

spec fn Bounds.cover(self, groups: Groups) -> Bool {
  every k in 0..lane_count {
    Merge.least.covers(@least_size, groups.least_size[k]) and every y in 0..padded_side {
      Merge.some_ink.covers(@some_inked[y], groups.some_inked[y][k])
        and Merge.all_ink.covers(@all_inked[y], groups.all_inked[y][k])
    }
  }
}

spec fn Bounds.hold_for(self, picture: Picture) -> Bool {
  @least_size <= patch_count(picture) and every y in 0..padded_side {
    Merge.some_ink.covers(@some_inked[y], row_at(picture, y - 2))
      and Merge.all_ink.covers(@all_inked[y], row_at(picture, y - 2))
  }
}

proof fn groups_bound_the_batch(groups: Groups, whole: Bounds, members: Batch) {
  require groups.are_of(members), whole.cover(groups), members.is_counted()
  claim every member in 0..members.size() { whole.hold_for(members.picture(member)) }

  prove every member in 0..members.size() { whole.hold_for(members.picture(member)) } by {
    (group, picture) = (member / group_size, members.picture(member))
    prove every y in 0..padded_side {
      Merge.some_ink.covers(whole.some_inked[y], row_at(picture, y - 2))
        and Merge.all_ink.covers(whole.all_inked[y], row_at(picture, y - 2))
    }
  }
}

// What these functions give for each row, in one lane.
spec fn outline_in(outline: fn(WindowRow, Lane) -> u32, k: Lane) -> [u32] {
  claim result.size == span and every y in 0..span { result[y] == outline(y, k) }

  range_list(0, span).map(y => outline(y, k))
}

spec fn differing_in(differing: fn(PaddedRow, Lane) -> u32, k: Lane) -> [u32] {
  claim result.size == padded_side and every y in 0..padded_side { result[y] == differing(y, k) }

  range_list(0, padded_side).map(y => differing(y, k))
}

// The outline and the first size are a's, b differs in at least these cells, and it has at least
// the second size.
spec fn is_bound(
  outline: [u32],
  differing: [u32],
  sizes: (u32, u32),
  a: Picture,
  b: Picture,
) -> Bool {
  outline.size == span
    and differing.size == padded_side
    and sizes.0 == patch_count(a)
    and sizes.1 <= patch_count(b)
    and (every y in 0..span { outline[y] == outline_at(a, y) })
    and every y in 0..padded_side { is_within(differing[y], difference_at(a, b, y - 2)) }
}

spec fn is_exact(
  outline: [u32],
  differing: [u32],
  sizes: (u32, u32),
  a: Picture,
  b: Picture,
) -> Bool {
  outline.size == span
    and differing.size == padded_side
    and sizes.0 == patch_count(a)
    and sizes.1 == patch_count(b)
    and (every y in 0..span { outline[y] == outline_at(a, y) })
    and every y in 0..padded_side { differing[y] == difference_at(a, b, y - 2) }
}

spec fn losses_by_row(outline: [u32], differing: [u32]) -> [Int] {
  opaque

  require outline.size == span, differing.size == padded_side
  claim result.size == span
  claim every y, lost in result {
    lost >= 0
      and lost == spoiled_count(outline[y], differing[y], differing[y + 1], differing[y + 2])
  }

  range_list(0, span)
    .map(y => spoiled_count(outline[y], differing[y], differing[y + 1], differing[y + 2]))
}

spec fn losses_in(
  outline: fn(WindowRow, Lane) -> u32,
  differing: fn(PaddedRow, Lane) -> u32,
  k: Lane,
) -> [Int] {
  losses_by_row(outline_in(outline, k), differing_in(differing, k))
}

// What's been lost in the rows that the first few passes count.
spec fn lost_after(losses: [Int], passes: Int) -> Int {
  require losses.size == span

  if passes <= 0 or passes > first_rows.size { return 0 }
  first = first_rows[passes - 1]
  lost_after(losses, passes - 1) + losses[first..first + rows_at_once].sum()
}

spec fn is_enough(sizes: (u32, u32), lost: Int, threshold: Int) -> Bool {
  (100 + threshold) * (sizes.0 - lost) >= threshold * (sizes.0 + sizes.1)
}

proof fn losses_only_grow(losses: [Int], passes: Int, sizes: (u32, u32), threshold: Percent) {
  require losses.size == span, 0 <= passes <= 4, every lost in losses { lost >= 0 }
  claim lost_after(losses, 4) == losses.sum()
  claim if is_enough(sizes, losses.sum(), threshold) {
    is_enough(sizes, lost_after(losses, passes), threshold)
  }

  prove losses.sum()
    == losses[..8].sum() + losses[8..16].sum() + losses[16..24].sum() + losses[24..32].sum()

  prove lost_after(losses, passes) <= losses.sum() by { cases passes }
}

proof fn unshared_add_up(a: Picture, b: Picture) {
  claim range_list(0, span).sum(y => patches_in_row(a, y) - shared_in_row(a, b, y))
    == patch_count(a) - shared_count(a, b)
}

proof fn bound_is_safe(
  outline: [u32],
  differing: [u32],
  sizes: (u32, u32),
  a: Picture,
  b: Picture,
  threshold: Percent,
) {
  require is_bound(outline, differing, sizes, a, b), looks_alike(a, b, threshold)
  claim is_enough(sizes, losses_by_row(outline, differing).sum(), threshold)

  losses = losses_by_row(outline, differing)
  prove every y in 0..span { losses[y] <= patches_in_row(a, y) - shared_in_row(a, b, y) } by {
    patches.differences_spoil_the_unshared(a, b, y)
    patches.fewer_cells_spoil_less(
      outline[y],
      (differing[y], differing[y + 1], differing[y + 2]),
      (difference_at(a, b, y - 2), difference_at(a, b, y - 1), difference_at(a, b, y)),
    )
  }

  prove losses.sum() <= patch_count(a) - shared_count(a, b)
}

proof fn exact_is_right(
  outline: [u32],
  differing: [u32],
  sizes: (u32, u32),
  a: Picture,
  b: Picture,
  threshold: Percent,
) {
  require is_exact(outline, differing, sizes, a, b)
  claim is_enough(sizes, losses_by_row(outline, differing).sum(), threshold)
    == looks_alike(a, b, threshold)

  losses = losses_by_row(outline, differing)
  prove every y in 0..span { losses[y] == patches_in_row(a, y) - shared_in_row(a, b, y) } by {
    patches.differences_spoil_the_unshared(a, b, y)
  }

  unshared_add_up(a, b)
  prove losses.sum() == range_list(0, span).sum(y => losses[y])
}

spec fn Places.are_of(self, members: Batch) -> Bool {
  every member in 0..members.size() {
    @column[member / lane_count][member % lane_count] == @chosen.place(members.id(member))
  }
}

spec fn marks_the_close(
  marks: u32,
  members: Batch,
  chosen: Selection,
  sheet: Sheet,
  place: Int,
  picture: Picture,
  threshold: Int,
) -> Bool {
  marks < 1 << lane_count and every k in 0..lane_count {
    member = lane_count * sheet + k
    has_bit32(marks, k)
      == (member < members.size()
        and chosen.place(members.id(member)) > place
        and looks_alike(picture, members.picture(member), threshold))
  }
}

proof fn none_is_added(
  members: Batch,
  chosen: Selection,
  start: Size,
  end: Size,
  place: Int,
  picture: Picture,
  threshold: Int,
) {
  require start <= end
  require every member in start..min(end, members.size()) {
    not looks_alike(picture, members.picture(member), threshold)
  }

  claim close_members(members, chosen, end, place, picture, threshold)
    == close_members(members, chosen, start, place, picture, threshold)
}

proof fn sheet_is_added(
  members: Batch,
  chosen: Selection,
  sheet: Sheet,
  marks: u32,
  place: Int,
  picture: Picture,
  threshold: Int,
) {
  require marks_the_close(marks, members, chosen, sheet, place, picture, threshold)
  claim close_members(members, chosen, (sheet + 1) * lane_count, place, picture, threshold)
    == close_members(members, chosen, sheet * lane_count, place, picture, threshold)
      + marks.count_ones()

  prove every k in 0..=lane_count {
    close_members(members, chosen, sheet * lane_count + k, place, picture, threshold)
      == close_members(members, chosen, sheet * lane_count, place, picture, threshold)
        + range_list(0, k).count(x => has_bit32(marks, x))
  }

  prove marks.count_ones() == range_list(0, lane_count).count(x => has_bit32(marks, x))
}

pub proof fn batch_is_compared(sample: Sampler, puzzles: Catalog, members: Batch, place: u32) {
  require members.is_from(puzzles)
  claim sample.close_in(members, place) == sample.close_among(puzzles, members.members(), place)

  if place < sample.size {
    prove every end in 0..=members.size() {
      close_members(members, sample.chosen, end, place, sample.pictures[place], sample.threshold)
        == sample.close_among(puzzles, members.members()[..end], place)
    }
  }
}

pub proof fn comparisons_add_up(sample: Sampler, puzzles: Catalog, ids: [u32], at: Size) {
  require at <= ids.size
  claim every place: u32 {
    sample.close_among(puzzles, ids, place)
      == sample.close_among(puzzles, ids[..at], place)
        + sample.close_among(puzzles, ids[at..], place)
  }

  prove ids == ids[..at] + ids[at..]
}
