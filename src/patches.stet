// A picture as a set of patches, and the exact comparison of two such sets.
//
// A window of 3 by 3 cells slides over the picture, and may hang over its edges. Wherever the
// window has both ink and paper, its position and its pattern make a patch. Windows of one color
// are left out, or any two pictures with a lot of sky would look alike.
import ./picture { Picture, side }
import ./similarity {
  has_ink, is_patch, is_shared, patch_count, patches_in_row, shared_count, shared_in_row,
  total_count,
}

// There are this many windows each way. The one at x and y has that cell at its bottom right, and
// a row of windows fills a u32.
pub const span = side + 2

pub type WindowRow = Int where 0 <= it < span

// From the top bit down: the window's y and x, in five bits each, and then its bottom, middle and
// top rows, in three bits each.
pub const patch_bits = 19
pub type Patch = u32 where it < 1 << patch_bits

// The set is never listed. Bit x of outline[y] says whether that window is a patch, and top[y],
// middle[y] and bottom[y] are the rows of cells that it covers.
pub type Patches {
  top: [u32; span],
  middle: [u32; span],
  bottom: [u32; span],
  pub readonly outline: [u32; span],
  pub readonly size: u32,
}

// How many patches two pictures both have, and how many they have between them. The ratio is their
// Jaccard similarity.
pub data Overlap { shared: u32, total: u32 }

pub type Percent = Int where 1 <= it <= 100

pub inline fn Patches.of(picture: Picture) -> Patches {
  claim result.are_of(picture)

  var top = [u32(0); span], middle = [u32(0); span], bottom = [u32(0); span]
  for y in 0..side { top[y + 2] = picture.rows[y] }
  for y in 0..side { middle[y + 1] = picture.rows[y] }
  for y in 0..side { bottom[y] = picture.rows[y] }

  var outline = [u32(0); span], size: u32 = 0
  for y in 0..span { outline[y] = mixed_windows(top[y], middle[y], bottom[y]) }
  for y in 0..span {
    invariant size == range_list(0, y).sum(row => patches_in_row(picture, row))

    proof outline_counts_patches(picture, y)
    size += u32(outline[y].count_ones())
  }

  Patches { top, middle, bottom, outline, size }
}

// Finds the windows over three rows that have both ink and paper.
pub inline fn mixed_windows(top: u32, middle: u32, bottom: u32) -> u32 {
  solid = top & middle & bottom
  windows_touching(top | middle | bottom) & ~(solid & (solid <<% 1) & (solid <<% 2))
}

pub inline fn windows_touching(columns: u32) -> u32 { columns | (columns <<% 1) | (columns <<% 2) }

// A patch of this picture is also the other's if no cell in its window differs.
pub inline fn Patches.overlap(self, other: Patches) -> Overlap {
  claim every a: Picture, b: Picture {
    if @are_of(a) and other.are_of(b) {
      result.shared == shared_count(a, b) and result.total == total_count(a, b)
    }
  }

  var shared: u32 = 0
  for y in 0..span {
    invariant every a: Picture, b: Picture {
      if @are_of(a) and other.are_of(b) {
        shared == range_list(0, y).sum(row => shared_in_row(a, b, row))
      }
    }

    prove every a: Picture, b: Picture {
      shared_in_row(a, b, y)
        == (outline_at(a, y) & ~windows_touching(differing_at(a, b, y))).count_ones()
    } by {
      mask_counts_shared(a, b, y)
    }

    differing =
      (@top[y] ^ other.top[y]) | (@middle[y] ^ other.middle[y]) | (@bottom[y] ^ other.bottom[y])
    shared += u32((@outline[y] & ~windows_touching(differing)).count_ones())
  }

  Overlap { shared, total: @size + other.size - shared }
}

// There's no rounding here. Two blank pictures have no patches, and meet every threshold.
pub inline fn Overlap.meets(self, threshold: Percent) -> Bool {
  100 * Int(@shared) >= threshold * Int(@total)
}

// Windows are numbered along the rows.
pub const window_count = span * span

// The top three cells of a window, with the leftmost as the low bit.
pub spec fn cells_at(picture: Picture, window: Int) -> Int {
  opaque

  claim 0 <= result < 8

  (row, x) = (row_at(picture, window / span - 2), window % span)
  Int(has_bit32(row, x - 2)) + 2 * Int(has_bit32(row, x - 1)) + 4 * Int(has_bit32(row, x))
}

// What a window shows, in the form of a Patch. It's only a patch if it's mixed.
pub spec fn view_at(picture: Picture, window: Int) -> Int {
  512 * window
    + cells_at(picture, window)
    + 8 * cells_at(picture, window + span)
    + 64 * cells_at(picture, window + 2 * span)
}

pub spec fn is_mixed(view: Int) -> Bool { view % 512 != 0 and view % 512 != 511 }

pub spec fn has_patch(picture: Picture, patch: Int) -> Bool {
  is_mixed(patch) and view_at(picture, patch / 512) == patch
}

// The rest of this file proves that the bit tricks agree with similarity.stet.

pub spec fn Patches.are_of(self, picture: Picture) -> Bool {
  @size == patch_count(picture) and every y in 0..span {
    @top[y] == row_at(picture, y - 2)
      and @middle[y] == row_at(picture, y - 1)
      and @bottom[y] == row_at(picture, y)
      and @outline[y] == outline_at(picture, y)
  }
}

pub spec fn row_at(picture: Picture, y: Int) -> u32 {
  if 0 <= y < side { picture.rows[y] } else { 0 }
}

pub spec fn outline_at(picture: Picture, y: Int) -> u32 {
  mixed_windows(row_at(picture, y - 2), row_at(picture, y - 1), row_at(picture, y))
}

spec fn differing_at(a: Picture, b: Picture, y: Int) -> u32 {
  (row_at(a, y - 2) ^ row_at(b, y - 2))
    | (row_at(a, y - 1) ^ row_at(b, y - 1))
    | (row_at(a, y) ^ row_at(b, y))
}

pub proof fn ones_are_bits(word: u32) {
  claim word.count_ones() == range_list(0, span).count(x => has_bit32(word, x))
}

pub proof fn outline_counts_patches(picture: Picture, y: Int) {
  require 0 <= y < span
  claim outline_at(picture, y).count_ones() == patches_in_row(picture, y)

  prove every x in 0..span {
    has_bit32(outline_at(picture, y), x) == is_patch(picture, x, y)
  }

  ones_are_bits(outline_at(picture, y))
}

proof fn mask_counts_shared(a: Picture, b: Picture, y: Int) {
  require 0 <= y < span
  claim (outline_at(a, y) & ~windows_touching(differing_at(a, b, y))).count_ones()
    == shared_in_row(a, b, y)

  mask = outline_at(a, y) & ~windows_touching(differing_at(a, b, y))
  prove every x in 0..span { has_bit32(mask, x) == is_shared(a, b, x, y) }

  ones_are_bits(mask)
}

// How many of an outline's windows touch a cell that's set in one of these three rows.
pub spec fn spoiled_count(outline: u32, top: u32, middle: u32, bottom: u32) -> Int {
  opaque

  claim result >= 0

  (outline & windows_touching(top | middle | bottom)).count_ones()
}

// All of `part`'s bits are set in `whole`.
pub spec fn is_within(part: u32, whole: u32) -> Bool { part & ~whole == 0 }

pub spec fn difference_at(a: Picture, b: Picture, y: Int) -> u32 { row_at(a, y) ^ row_at(b, y) }

pub proof fn differences_spoil_the_unshared(a: Picture, b: Picture, y: Int) {
  require 0 <= y < span
  claim spoiled_count(
    outline_at(a, y),
    difference_at(a, b, y - 2),
    difference_at(a, b, y - 1),
    difference_at(a, b, y),
  ) == patches_in_row(a, y) - shared_in_row(a, b, y)

  mask_counts_shared(a, b, y)
  outline_counts_patches(a, y)
  ones_split(outline_at(a, y), windows_touching(differing_at(a, b, y)))
}

proof fn ones_split(word: u32, mask: u32) {
  claim (word & mask).count_ones() + (word & ~mask).count_ones() == word.count_ones()
}

pub proof fn fewer_cells_spoil_less(outline: u32, few: (u32, u32, u32), many: (u32, u32, u32)) {
  require is_within(few.0, many.0), is_within(few.1, many.1), is_within(few.2, many.2)
  claim spoiled_count(outline, few.0, few.1, few.2)
    <= spoiled_count(outline, many.0, many.1, many.2)

  less = outline & windows_touching(few.0 | few.1 | few.2)
  more = outline & windows_touching(many.0 | many.1 | many.2)
  prove more & less == less
  ones_split(more, less)
}

pub proof fn views_are_windows(a: Picture, b: Picture, x: WindowRow, y: WindowRow) {
  spec window = span * y + x
  claim is_mixed(view_at(a, window)) == is_patch(a, x, y)
  claim (is_mixed(view_at(a, window)) and view_at(a, window) == view_at(b, window))
    == is_shared(a, b, x, y)

  cells_are_ink(a, x, y)
  cells_are_ink(a, x, y + 1)
  cells_are_ink(a, x, y + 2)
  cells_are_ink(b, x, y)
  cells_are_ink(b, x, y + 1)
  cells_are_ink(b, x, y + 2)
}

proof fn cells_are_ink(picture: Picture, x: WindowRow, y: Size) {
  claim cells_at(picture, span * y + x)
    == Int(has_ink(picture, x - 2, y - 2))
      + 2 * Int(has_ink(picture, x - 1, y - 2))
      + 4 * Int(has_ink(picture, x, y - 2))
}
