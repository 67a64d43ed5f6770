// Lists the distinct patches in a batch, and says which members have each. A batch of similar
// pictures has only about 20 distinct patches for each member, though each member has about 400.
//
// It goes down the pictures a row of windows at a time. A window's top two rows, its head, are the
// bottom two of the window above it. So only the heads that were seen there need to be tried, with
// each of the 8 bottom rows.
import masks
import cpu/simd512
import ./batch { Batch, PaddedRow, Plane, padded_side }
import ./lanes { Lane, lane_count }
import ./patches { Patch, WindowRow, patch_bits, span }

const max_heads = 64 * span

type Head = u32 where it < (1 << patch_bits) - 7 * 64

// Entry 8 * (32 * y + x) + p has the members whose three cells in the top row of the window at x
// and y have the pattern p. Two more rows of these cover the rest of the lowest windows.
type Triples = [Plane; 8 * span * padded_side]

// This is large, so keep it in a Box, and use it for one batch after another.
pub type Census {
  triples: Triples,
  // The heads to try in a row of windows. Entry 8 * x + t has a bit for each middle row that goes
  // with the top row t.
  wanted: [u8; 8 * span],
  // Each head that was tried, as a patch with a blank bottom row.
  heads: [Head; max_heads],
  // Entry 8 * h + p isn't zero if some member has heads[h] over the bottom row p.
  seen: [u16; 8 * max_heads + 64],
  // The same, with a bit for each p.
  bottoms: [u8; max_heads + 8],
}

pub inline fn Census.new() -> Box<Census> {
  Box.of(Census {
    triples: [[0; lane_count]; 8 * span * padded_side],
    wanted: [0; 8 * span],
    heads: [0; max_heads],
    bottoms: [0; max_heads + 8],
    seen: [0; 8 * max_heads + 64],
  })
}

// Puts the batch's distinct patches at the start of `found`, and returns how many there are.
pub fn Census.list(edit self, pictures: Batch, edit found: List<Patch>) -> Size {
  @load_row(pictures, 0)
  @load_row(pictures, 1)
  @wanted = [0; 8 * span]
  var count = 0
  for y in 0..span {
    @load_row(pictures, y + 2)
    head_count = @try_heads(y)
    if found.size < count + 8 * head_count { found.grow_to(count + 8 * head_count, 0) }
    count += @list_row(head_count, edit found[count..])
  }

  count
}

// The members that have one of the patches that were last listed.
pub inline fn Census.owners(self, patch: Patch) -> Plane {
  at = 8 * Int(patch >> 9)
  top = @triples[at + (patch & 7)]
  middle = @triples[at + 8 * span + ((patch >> 3) & 7)]
  bottom = @triples[at + 16 * span + ((patch >> 6) & 7)]
  lanes.words(k => top[k] & middle[k] & bottom[k])
}

simd fn Census.load_row(edit self, pictures: Batch, y: PaddedRow) {
  var cells: [Plane; 32] = [[0; lane_count]; 32]
  batch.transpose(sheet => pictures.row(sheet, y), edit cells)

  var left: Plane = [0; lane_count], middle: Plane = [0; lane_count]
  for x in 0..span {
    right = cells[x]
    for pattern in 0..8 {
      @triples[8 * (span * y + x) + pattern] = lanes.words(k => {
        (if pattern & 1 != 0 { left[k] } else { ~left[k] })
          & (if pattern & 2 != 0 { middle[k] } else { ~middle[k] })
          & (if pattern & 4 != 0 { right[k] } else { ~right[k] })
      })
    }

    (left, middle) = (middle, right)
  }
}

type HeadCount = Int where 0 <= it <= max_heads

simd fn Census.try_heads(edit self, y: WindowRow) -> HeadCount {
  var count = 0
  for x in 0..span {
    at = 8 * (span * y + x)
    var bottoms: [Plane; 8] = [[0; lane_count]; 8]
    for p in 0..8 { bottoms[p] = @triples[at + 16 * span + p] }

    // Windows of one color aren't patches, so their heads weren't noted. They're first and last.
    first = count
    var waiting = @wanted[..].load_le64(8 * x) | 1 | (1 << 63)
    while waiting != 0 {
      head = waiting.trailing_zeros()
      waiting &= waiting - 1
      (top, middle) = (head / 8, head % 8)
      both = lanes.words(k => @triples[at + top][k] & @triples[at + 8 * span + middle][k])
      @heads[count] = u32(64 * at + 8 * middle + top)
      for p in 0..8 {
        @seen[8 * count + p] = masks.bitmask_x16(k => both[k] & bottoms[p][k] != 0)
      }

      count += 1
    }

    (@seen[8 * first], @seen[8 * count - 1]) = (0, 0)
  }

  for at in 0..64 { @seen[8 * count + at] = 0 }
  count
}

// For each set of bottom rows, its members at their place in a patch, and then zeros.
const bottom_lists: List<[Bottom; 8]> = List.filled_by(256, set => {
  var listed: [Bottom; 8] = [0; 8]
  for at, p in [0, 1, 2, 3, 4, 5, 6, 7].filter(p => (set >> p) & 1 == 1) {
    listed[at] = u32(64 * p)
  }

  listed
})

type Bottom = u32 where it <= 7 * 64

// Lists the patches that were seen in a row, and notes which heads to try in the next.
simd fn Census.list_row(edit self, head_count: HeadCount, edit found: [Patch]) -> Size {
  simd512.enable()
  for at in 0..head_count by 8 {
    @bottoms[..].store_le64(at, masks.bitmask_x64(k => @seen[8 * at + k] != 0))
  }

  @wanted = [0; 8 * span]
  var count: Size = 0
  for at in 0..head_count {
    (head, bottoms) = (@heads[at], @bottoms[at])
    edit room = found[count..count + 8]
    for k in 0..8 { room[k] = head + bottom_lists[bottoms][k] }
    count += bottoms.count_ones()
    @wanted[((head >> 6) & 0xf8) | ((head >> 3) & 7)] |= bottoms
  }

  count
}
