// What it means for two pictures to look alike, a cell at a time. This is only for claims to use.
//
// The window at x and y is the 3 by 3 cells that have that cell at their bottom right.
import ./picture { Picture, side }

const windows_across = side + 2

pub spec fn looks_alike(a: Picture, b: Picture, percent: Int) -> Bool {
  100 * shared_count(a, b) >= percent * total_count(a, b)
}

// The size of the union of the two pictures' patches.
pub spec fn total_count(a: Picture, b: Picture) -> Int {
  patch_count(a) + patch_count(b) - shared_count(a, b)
}

pub spec fn shared_count(a: Picture, b: Picture) -> Int {
  range_list(0, windows_across).sum(y => shared_in_row(a, b, y))
}

pub spec fn patch_count(picture: Picture) -> Int {
  range_list(0, windows_across).sum(y => patches_in_row(picture, y))
}

pub spec fn shared_in_row(a: Picture, b: Picture, y: Int) -> Int {
  range_list(0, windows_across).count(x => is_shared(a, b, x, y))
}

pub spec fn patches_in_row(picture: Picture, y: Int) -> Int {
  range_list(0, windows_across).count(x => is_patch(picture, x, y))
}

pub spec fn is_shared(a: Picture, b: Picture, x: Int, y: Int) -> Bool {
  is_patch(a, x, y) and window(a, x, y) == window(b, x, y)
}

// A patch has both ink and paper.
pub spec fn is_patch(picture: Picture, x: Int, y: Int) -> Bool {
  ink = (true, true, true)
  paper = (false, false, false)
  window(picture, x, y) != (ink, ink, ink) and window(picture, x, y) != (paper, paper, paper)
}

type Three = (Bool, Bool, Bool)

spec fn window(picture: Picture, x: Int, y: Int) -> (Three, Three, Three) {
  (three(picture, x, y - 2), three(picture, x, y - 1), three(picture, x, y))
}

spec fn three(picture: Picture, x: Int, y: Int) -> Three {
  (has_ink(picture, x - 2, y), has_ink(picture, x - 1, y), has_ink(picture, x, y))
}

pub spec fn has_ink(picture: Picture, x: Int, y: Int) -> Bool {
  0 <= x < side and 0 <= y < side and has_bit32(picture.rows[y], x)
}

pub proof fn is_symmetric(a: Picture, b: Picture) { claim shared_count(a, b) == shared_count(b, a) }

pub proof fn is_reflexive(picture: Picture, percent: Int) {
  require percent <= 100
  claim looks_alike(picture, picture, percent)

  prove every y in 0..windows_across {
    shared_in_row(picture, picture, y) == patches_in_row(picture, y)
  }
}
