// Lists the distinct patches in a batch, and says which members have each. A batch of similar
// pictures has only about 20 distinct patches for each member, though each member has about 400.
//
// It goes down the pictures a row of windows at a time. A window's top two rows, its head, are the
// bottom two of the window above it. So only the heads that were seen there need to be tried, with
// each of the 8 bottom rows.
part proofs/census

import masks
import cpu/simd512
import ./batch { Batch, Member, PaddedRow, Plane, batch_capacity, has_member, padded_side }
import ./lanes { Lane, lane_count }
import ./patches {
  Patch, WindowRow, cells_at, has_patch, is_mixed, patch_bits, span, view_at, window_count,
}

const max_heads = 64 * span

type Head = u32 where it < (1 << patch_bits) - 7 * 64

// Entry 8 * (32 * y + x) + p has the members whose three cells in the top row of the window at x
// and y have the pattern p. Two more rows of these cover the rest of the lowest windows.
type Triples = [Plane; 8 * span * padded_side]

// This is large, so keep it in a Box, and use it for one batch after another.
pub type Census {
  triples: Triples,
  // The heads to try in a row of windows. Entry 8 * x + t has a bit for each middle row that goes
  // with the top row t.
  wanted: [u8; 8 * span],
  // Each head that was tried, as a patch with a blank bottom row.
  heads: [Head; max_heads],
  // Entry 8 * h + p isn't zero if some member has heads[h] over the bottom row p.
  seen: [u16; 8 * max_heads + 64],
  // The same, with a bit for each p.
  bottoms: [u8; max_heads + 8],
}

pub inline fn Census.new() -> Box<Census> {
  Box.of(Census {
    triples: [[0; lane_count]; 8 * span * padded_side],
    wanted: [0; 8 * span],
    heads: [0; max_heads],
    bottoms: [0; max_heads + 8],
    seen: [0; 8 * max_heads + 64],
  })
}

// These are just the batch's distinct patches, and perhaps some that no member has.
pub spec fn are_patches_of(listed: [Patch], pictures: Batch) -> Bool {
  listed.all_distinct(patch => patch)
    and (every patch in listed { is_mixed(patch) })
    and every member in 0..batch_capacity {
      every window in 0..window_count {
        is_listed(listed, view_at(pictures.picture(member), window))
      }
    }
}

pub spec fn is_listed(listed: [Patch], view: Int) -> Bool {
  not is_mixed(view) or any patch in listed { patch == view }
}

pub spec fn Census.is_of(self, pictures: Batch) -> Bool {
  are_loaded(@triples, pictures, padded_side)
}

// Puts the batch's distinct patches at the start of `found`, and returns how many there are.
pub fn Census.list(edit self, pictures: Batch, edit found: List<Patch>) -> Size {
  claim result <= found.size and are_patches_of(found[..result], pictures) and @is_of(pictures)

  load_row(pictures, 0, edit @triples)
  load_row(pictures, 1, edit @triples)
  @wanted = [0; 8 * span]
  proof top_heads_are_blank(@wanted, pictures)
  var count = 0
  for y in 0..span {
    invariant 0 <= count <= found.size and are_loaded(@triples, pictures, y + 2)

    // The rows above are listed, and have noted every head that this row needs.
    invariant has_rows(found[..count], pictures, y) and wants_all(@wanted, pictures, y)

    spec earlier = found[..count]
    load_row(pictures, y + 2, edit @triples)
    head_count = @try_heads(y)
    spec (wanted, heads, seen) = (@wanted, @heads[..head_count], @seen)
    proof row_is_seen(@triples, wanted, heads, seen, pictures, y)
    if found.size < count + 8 * head_count { found.grow_to(count + 8 * head_count, 0) }
    added = @list_row(head_count, edit found[count..])
    proof row_is_listed(earlier, found[count..][..added], heads, seen, pictures, y)
    proof next_row_is_wanted(@wanted, heads, seen, pictures, y)
    count += added
  }

  count
}

// The members that have one of the patches that were last listed.
pub inline fn Census.owners(self, patch: Patch) -> Plane {
  claim every member in 0..batch_capacity { has_member(result, member) == @shows(member, patch) }

  at = 8 * Int(patch >> 9)
  top = @triples[at + (patch & 7)]
  middle = @triples[at + 8 * span + ((patch >> 3) & 7)]
  bottom = @triples[at + 16 * span + ((patch >> 6) & 7)]
  lanes.words(k => top[k] & middle[k] & bottom[k])
}

pub spec fn Census.shows(self, member: Member, patch: Patch) -> Bool {
  shows(@triples, member, patch)
}

simd fn load_row(pictures: Batch, y: PaddedRow, edit triples: Triples) {
  proved require are_loaded(triples, pictures, y)
  claim are_loaded(triples, pictures, y + 1)

  var cells: [Plane; 32] = [[0; lane_count]; 32]
  batch.transpose(sheet => pictures.row(sheet, y), edit cells)

  var left: Plane = [0; lane_count], middle: Plane = [0; lane_count]
  for x in 0..span {
    invariant every window in 0..span * y + x { is_loaded(triples, pictures, window) }
    invariant every member in 0..batch_capacity {
      has_member(left, member) == is_inked(pictures, member, x - 2, y)
        and has_member(middle, member) == is_inked(pictures, member, x - 1, y)
    }

    right = cells[x]
    window = span * y + x
    for pattern in 0..8 {
      invariant every done in 0..pattern {
        has_pattern(triples[8 * window + done], pictures, window, done)
      }

      plane = matching(left, middle, right, pattern)
      prove has_pattern(plane, pictures, window, pattern) by {
        planes_make_pattern(plane, (left, middle, right), pictures, x, y, pattern)
      }

      triples[8 * window + pattern] = plane
    }

    (left, middle) = (middle, right)
  }
}

// The members whose three cells have the pattern.
inline fn matching(left: Plane, middle: Plane, right: Plane, pattern: Size) -> Plane {
  require pattern < 8
  claim is_matching(result, (left, middle, right), pattern)

  lanes.words(k => {
    (if pattern & 1 != 0 { left[k] } else { ~left[k] })
      & (if pattern & 2 != 0 { middle[k] } else { ~middle[k] })
      & (if pattern & 4 != 0 { right[k] } else { ~right[k] })
  })
}

type HeadCount = Int where 0 <= it <= max_heads

simd fn Census.try_heads(edit self, y: WindowRow) -> HeadCount {
  claim @triples == old @triples and @wanted == old @wanted
  claim are_tried(@triples, @wanted, @heads[..result], @seen, span * y, span * (y + 1))

  var count: HeadCount = 0
  for x in 0..span {
    invariant are_tried(@triples, @wanted, @heads[..count], @seen, span * y, span * y + x)

    count = @try_window(span * y + x, count)
  }

  @seen[8 * count..8 * count + 64].fill(0)
  count
}

// Tries one window's heads, after the first few of its row. Returns how many there then are.
inline fn Census.try_window(edit self, window: Size, first: HeadCount) -> HeadCount {
  require window < window_count
  claim @triples == old @triples and @wanted == old @wanted and first <= result
  claim every at in 0..first { @heads[at] == old @heads[at] }
  claim every at in 0..8 * first { @seen[at] == old @seen[at] }
  claim every h in first..result {
    is_head_in(@heads[h], window, window + 1)
      and (every before in first..h { @heads[before] != @heads[h] })
      and every p in 0..8 { is_noted(@triples, @heads[h] + 64 * p, @seen[8 * h + p]) }
  }

  claim every pair in 0..64 {
    if is_wanted(@wanted, window % span, pair) {
      any h in first..result { @heads[h] == head_of(window, pair) }
    }
  }

  at = 8 * window
  var bottoms: [Plane; 8] = [[0; lane_count]; 8]
  for p in 0..8 { bottoms[p] = @triples[at + 16 * span + p] }

  var count = first, waiting = pairs_to_try(@wanted, window % span)
  spec var pairs = List<Int>()
  while waiting != 0 {
    invariant @triples == old @triples and @wanted == old @wanted and count == first + pairs.size
    invariant every pair in 0..64 {
      if is_wanted(@wanted, window % span, pair) { has_bit(waiting, pair) or pairs.has(pair) }
    }

    invariant every n, pair in pairs {
      0 <= pair < 64
        and (every before in 0..n { pairs[before] < pair })
        and every other in 0..=pair { not has_bit(waiting, other) }
    }

    invariant every h in first..count {
      @heads[h] == head_of(window, pairs[h - first]) and every p in 0..8 {
        @seen[8 * h + p] != 0 or not is_shown(@triples, @heads[h] + 64 * p)
      }
    }

    pair = lanes.take_lowest(edit waiting)
    (top, middle) = (pair / 8, pair % 8)
    both = lanes.words(k => @triples[at + top][k] & @triples[at + 8 * span + middle][k])
    head = u32(64 * at + 8 * middle + top)
    @heads[count] = head
    for p in 0..8 {
      invariant every done in 0..p {
        @seen[8 * count + done] != 0 or not is_shown(@triples, head + 64 * done)
      }

      lanes_seen = masks.bitmask_x16(k => both[k] & bottoms[p][k] != 0)
      prove lanes_seen != 0 or not is_shown(@triples, head + 64 * p) by {
        if lanes_seen == 0 { no_lane_shows(@triples, window, top, middle, p) }
      }

      @seen[8 * count + p] = lanes_seen
    }

    count += 1
    spec pairs = pairs + [pair]
  }

  // Windows of one color aren't patches. Their heads are first and last.
  prove pairs.has(0) and pairs.has(63)
  prove pairs[0] == 0 and pairs[pairs.size - 1] == 63
  prove every h in first..count {
    every p in 0..8 {
      is_mixed(@heads[h] + 64 * p) == (8 * first < 8 * h + p < 8 * count - 1)
    }
  }

  (@seen[8 * first], @seen[8 * count - 1]) = (0, 0)
  count
}

// Bit 8 * t + m is for the top row t over the middle row m. Windows of one color aren't patches, so
// their heads weren't noted, and are always tried.
inline fn pairs_to_try(wanted: [u8; 8 * span], x: WindowRow) -> u64 {
  claim every pair in 0..64 { has_bit(result, pair) == is_wanted(wanted, x, pair) }

  noted = wanted[..].load_le64(8 * x)
  proof bytes_of_word(wanted[8 * x..8 * x + 8], noted)
  noted | 1 | (1 << 63)
}

// For each set of bottom rows, its members at their place in a patch, and then zeros.
const bottom_lists: List<[Bottom; 8]> = List.filled_by(256, set => {
  var listed: [Bottom; 8] = [0; 8]
  for at, p in [0, 1, 2, 3, 4, 5, 6, 7].filter(p => (set >> p) & 1 == 1) {
    listed[at] = u32(64 * p)
  }

  listed
})

type Bottom = u32 where it <= 7 * 64

// Lists the patches that were seen in a row, and notes which heads to try in the next.
simd fn Census.list_row(edit self, head_count: HeadCount, edit found: [Patch]) -> Size {
  proved require @heads[..head_count].all_distinct(head => head),
    every head in @heads[..head_count] { head % 512 < 64 }
  claim @triples == old @triples
  claim result <= found.size
    and lists_the_seen(found[..result], old @heads[..head_count], old @seen)
  claim wants_the_seen(@wanted, old @heads[..head_count], old @seen)

  simd512.enable()
  pack_seen(@seen, head_count, edit @bottoms)
  @wanted = [0; 8 * span]
  var count: Size = 0
  for at in 0..head_count {
    (head, bottoms) = (@heads[at], @bottoms[at])
    spec earlier = found[..count]
    added = list_head(head, bottoms, edit found[count..count + 8])
    proof head_is_listed(
      earlier,
      found[count..count + 8][..added],
      @heads[..head_count],
      @seen,
      at,
      bottoms,
    )
    count += added
    note(head, bottoms, edit @wanted)
  }

  count
}

inline fn pack_seen(seen: [u16], head_count: HeadCount, edit bottoms: [u8]) {
  require seen.size >= 8 * head_count + 64, bottoms.size >= head_count + 8
  claim every h in 0..head_count {
    every p in 0..8 { has_bit(bottoms[h], p) == (seen[8 * h + p] != 0) }
  }

  for eighth in 0..head_count.ceil_div(8) {
    invariant every h in 0..8 * eighth {
      every p in 0..8 { has_bit(bottoms[h], p) == (seen[8 * h + p] != 0) }
    }

    at = 8 * eighth
    word = masks.bitmask_x64(k => seen[8 * at + k] != 0)
    bottoms.store_le64(at, word)
  }
}

inline fn list_head(head: Head, bottoms: u8, edit room: [Patch]) -> Size {
  require room.size == 8
  claim result <= 8 and lists_head(room[..result], head, bottoms)

  for k in 0..8 { room[k] = head + bottom_lists[bottoms][k] }
  proof bottoms_are_listed(bottoms)
  bottoms.count_ones()
}

// Notes the head's middle row over each of these bottom rows, as heads for the window below.
inline fn note(head: Head, bottoms: u8, edit wanted: [u8; 8 * span]) {
  claim every p in 0..8 {
    if has_bit(bottoms, p) { has_bit(wanted[place_below(head)], p) }
  }

  claim every at in 0..8 * span {
    every p in 0..8 {
      if has_bit(old wanted[at], p) { has_bit(wanted[at], p) }
    }
  }

  at = ((head >> 6) & 0xf8) | ((head >> 3) & 7)
  wanted[at] |= bottoms
}
