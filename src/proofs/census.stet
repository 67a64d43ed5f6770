// Why a census lists each of a batch's patches once.
part of census

spec fn is_inked(pictures: Batch, member: Member, x: Int, y: Int) -> Bool {
  has_bit32(patches.row_at(pictures.picture(member), y - 2), x)
}

spec fn has_pattern(plane: Plane, pictures: Batch, window: Int, pattern: Int) -> Bool {
  opaque

  every member in 0..batch_capacity {
    has_member(plane, member) == (cells_at(pictures.picture(member), window) == pattern)
  }
}

spec fn is_loaded(triples: Triples, pictures: Batch, window: Int) -> Bool {
  0 <= window < span * padded_side and every pattern in 0..8 {
    has_pattern(triples[8 * window + pattern], pictures, window, pattern)
  }
}

spec fn are_loaded(triples: Triples, pictures: Batch, rows: Int) -> Bool {
  every window in 0..span * rows { is_loaded(triples, pictures, window) }
}

spec fn is_matching(plane: Plane, cells: (Plane, Plane, Plane), pattern: Int) -> Bool {
  every member in 0..batch_capacity {
    has_member(plane, member)
      == (Int(has_member(cells.0, member))
          + 2 * Int(has_member(cells.1, member))
          + 4 * Int(has_member(cells.2, member))
        == pattern)
  }
}

proof fn planes_make_pattern(
  plane: Plane,
  cells: (Plane, Plane, Plane),
  pictures: Batch,
  x: WindowRow,
  y: PaddedRow,
  pattern: Int,
) {
  require is_matching(plane, cells, pattern)
  require every member in 0..batch_capacity {
    has_member(cells.0, member) == is_inked(pictures, member, x - 2, y)
      and has_member(cells.1, member) == is_inked(pictures, member, x - 1, y)
      and has_member(cells.2, member) == is_inked(pictures, member, x, y)
  }

  claim has_pattern(plane, pictures, span * y + x, pattern)
}

// The triples say that a member's window has this view.
spec fn shows(triples: Triples, member: Member, view: Int) -> Bool {
  window = view / 512
  0 <= view < 512 * window_count
    and has_member(triples[8 * window + view % 8], member)
    and has_member(triples[8 * (window + span) + view / 8 % 8], member)
    and has_member(triples[8 * (window + 2 * span) + view / 64 % 8], member)
}

spec fn is_shown(triples: Triples, view: Int) -> Bool {
  opaque

  any member in 0..batch_capacity { shows(triples, member, view) }
}

proof fn shows_its_view(triples: Triples, pictures: Batch, member: Member, view: Int) {
  require 0 <= view < 512 * window_count, are_loaded(triples, pictures, view / 512 / span + 3)
  claim shows(triples, member, view) == (view_at(pictures.picture(member), view / 512) == view)

  (window, picture) = (view / 512, pictures.picture(member))
  prove is_loaded(triples, pictures, window)
    and is_loaded(triples, pictures, window + span)
    and is_loaded(triples, pictures, window + 2 * span)
}

pub proof fn owners_have_it(census: Census, pictures: Batch, member: Member, patch: Patch) {
  require census.is_of(pictures), is_mixed(patch)
  claim census.shows(member, patch) == has_patch(pictures.picture(member), patch)

  shows_its_view(census.triples, pictures, member, patch)
}

proof fn no_lane_shows(triples: Triples, window: Size, top: Size, middle: Size, bottom: Size) {
  require window < window_count, top < 8, middle < 8, bottom < 8
  require every k in 0..lane_count {
    triples[8 * window + top][k]
        & triples[8 * (window + span) + middle][k]
        & triples[8 * (window + 2 * span) + bottom][k]
      == 0
  }

  spec view = 512 * window + top + 8 * middle + 64 * bottom
  claim not is_shown(triples, view)
}

// A pair is a top row t and a middle row m, as 8 * t + m.
spec fn head_of(window: Int, pair: Int) -> Int { 512 * window + 8 * (pair % 8) + pair / 8 }

spec fn pair_at(pictures: Batch, member: Member, window: Int) -> Int {
  8 * cells_at(pictures.picture(member), window) + cells_at(pictures.picture(member), window + span)
}

spec fn is_wanted(wanted: [u8; 8 * span], x: WindowRow, pair: Int) -> Bool {
  pair == 0 or pair == 63 or (0 < pair < 63 and has_bit(wanted[8 * x + pair / 8], pair % 8))
}

// Every head that a member has in a row of windows is to be tried.
spec fn wants_all(wanted: [u8; 8 * span], pictures: Batch, y: Int) -> Bool {
  every member in 0..batch_capacity {
    every x in 0..span {
      is_wanted(wanted, x, pair_at(pictures, member, span * y + x))
    }
  }
}

proof fn top_heads_are_blank(wanted: [u8; 8 * span], pictures: Batch) {
  claim wants_all(wanted, pictures, 0)
}

proof fn bytes_of_word(bytes: [u8], word: u64) {
  require bytes.size == 8, word == little_endian(bytes)
  claim every k in 0..64 { has_bit(word, k) == has_bit(bytes[k / 8], k % 8) }

  prove every at in 0..8 { bytes[at] == (word >> (8 * at)) & 255 }
}

spec fn is_head_in(head: Int, first: Int, end: Int) -> Bool {
  512 * first <= head < 512 * end and head % 512 < 64
}

// A view is marked if it's a patch that a member has, and only if it's a patch.
spec fn is_noted(triples: Triples, view: Int, mark: u16) -> Bool {
  if is_mixed(view) { mark != 0 or not is_shown(triples, view) } else { mark == 0 }
}

// The wanted heads of the windows from `first` up to `end` have each been tried once.
spec fn are_tried(
  triples: Triples,
  wanted: [u8; 8 * span],
  heads: [Head],
  seen: [u16],
  first: Size,
  end: Size,
) -> Bool {
  8 * heads.size <= seen.size
    and heads.all_distinct(head => head)
    and (every h, head in heads {
      is_head_in(head, first, end)
        and every p in 0..8 { is_noted(triples, head + 64 * p, seen[8 * h + p]) }
    })
    and every window in first..end {
      every pair in 0..64 {
        if is_wanted(wanted, window % span, pair) {
          any head in heads { head == head_of(window, pair) }
        }
      }
    }
}

spec fn is_seen(heads: [Head], seen: [u16], view: Int) -> Bool {
  8 * heads.size <= seen.size and any h, head in heads {
    head == view - view / 64 % 8 * 64 and seen[8 * h + view / 64 % 8] != 0
  }
}

// What's marked is a patch in that row, and that includes all that the members have there.
spec fn has_seen_row(heads: [Head], seen: [u16], pictures: Batch, y: Int) -> Bool {
  8 * heads.size <= seen.size
    and (every h, head in heads {
      is_head_in(head, span * y, span * (y + 1))
        and every p in 0..8 { seen[8 * h + p] == 0 or is_mixed(head + 64 * p) }
    })
    and every member in 0..batch_capacity {
      every window in span * y..span * (y + 1) {
        view = view_at(pictures.picture(member), window)
        if is_mixed(view) { is_seen(heads, seen, view) }
      }
    }
}

proof fn row_is_seen(
  triples: Triples,
  wanted: [u8; 8 * span],
  heads: [Head],
  seen: [u16],
  pictures: Batch,
  y: WindowRow,
) {
  require are_loaded(triples, pictures, y + 3), wants_all(wanted, pictures, y)
  require are_tried(triples, wanted, heads, seen, span * y, span * (y + 1))
  claim has_seen_row(heads, seen, pictures, y)

  prove every member in 0..batch_capacity {
    every window in span * y..span * (y + 1) {
      if is_mixed(view_at(pictures.picture(member), window)) {
        is_seen(heads, seen, view_at(pictures.picture(member), window))
      }
    }
  } by {
    (view, pair) = (view_at(pictures.picture(member), window), pair_at(pictures, member, window))
    shows_its_view(triples, pictures, member, view)
    prove is_shown(triples, view)
  }
}

spec fn lists_the_seen(listed: [Patch], heads: [Head], seen: [u16]) -> Bool {
  8 * heads.size <= seen.size
    and listed.all_distinct(patch => patch)
    and (every patch in listed { is_seen(heads, seen, patch) })
    and every h, head in heads {
      every p in 0..8 {
        seen[8 * h + p] == 0 or any patch in listed { patch == head + 64 * p }
      }
    }
}

spec fn lists_head(listed: [Patch], head: Head, bottoms: u8) -> Bool {
  listed.all_distinct(patch => patch)
    and (every patch in listed {
      any p in 0..8 { has_bit(bottoms, p) and patch == head + 64 * p }
    })
    and every p in 0..8 {
      if has_bit(bottoms, p) {
        any patch in listed { patch == head + 64 * p }
      }
    }
}

proof fn bottoms_are_listed(set: u8) {
  spec listed = bottom_lists[set]
  claim every k in 0..set.count_ones() {
    listed[k] % 64 == 0
      and has_bit(set, listed[k] / 64)
      and every before in 0..k { listed[before] < listed[k] }
  }

  claim every p in 0..8 {
    if has_bit(set, p) {
      any k in 0..set.count_ones() { listed[k] == 64 * p }
    }
  }

  prove is_list_of(set, bottom_lists[set])
}

spec fn is_list_of(set: u8, listed: [Bottom; 8]) -> Bool {
  (every k in 0..set.count_ones() {
    listed[k] % 64 == 0
      and (set >> Int(listed[k] / 64)) & 1 == 1
      and every before in 0..k { listed[before] < listed[k] }
  })
    and every p in 0..8 {
      (set >> p) & 1 == 0 or any k in 0..set.count_ones() { listed[k] == 64 * p }
    }
}

proof fn head_is_listed(
  earlier: [Patch],
  added: [Patch],
  heads: [Head],
  seen: [u16],
  at: Size,
  bottoms: u8,
) {
  require at < heads.size, 8 * heads.size <= seen.size
  require heads.all_distinct(head => head), every head in heads { head % 512 < 64 }
  require lists_the_seen(earlier, heads[..at], seen), lists_head(added, heads[at], bottoms)
  require every p in 0..8 { has_bit(bottoms, p) == (seen[8 * at + p] != 0) }
  claim lists_the_seen(earlier + added, heads[..at + 1], seen)
}

spec fn place_below(head: Head) -> Int { 8 * (head / 512 % span) + head / 8 % 8 }

spec fn wants_the_seen(wanted: [u8; 8 * span], heads: [Head], seen: [u16]) -> Bool {
  8 * heads.size <= seen.size and every h, head in heads {
    every p in 0..8 {
      seen[8 * h + p] == 0 or has_bit(wanted[place_below(head)], p)
    }
  }
}

// These are the patches in the first few rows of windows.
spec fn has_rows(listed: [Patch], pictures: Batch, rows: Int) -> Bool {
  listed.all_distinct(patch => patch)
    and (every patch in listed { is_mixed(patch) and patch < 512 * span * rows })
    and every member in 0..batch_capacity {
      every window in 0..span * rows {
        is_listed(listed, view_at(pictures.picture(member), window))
      }
    }
}

proof fn row_is_listed(
  earlier: [Patch],
  added: [Patch],
  heads: [Head],
  seen: [u16],
  pictures: Batch,
  y: WindowRow,
) {
  require has_rows(earlier, pictures, y),
    has_seen_row(heads, seen, pictures, y),
    lists_the_seen(added, heads, seen)
  claim has_rows(earlier + added, pictures, y + 1)

  prove every patch in added {
    is_mixed(patch) and 512 * span * y <= patch < 512 * span * (y + 1)
  }
}

proof fn next_row_is_wanted(
  wanted: [u8; 8 * span],
  heads: [Head],
  seen: [u16],
  pictures: Batch,
  y: WindowRow,
) {
  require has_seen_row(heads, seen, pictures, y), wants_the_seen(wanted, heads, seen)
  claim wants_all(wanted, pictures, y + 1)

  prove every member in 0..batch_capacity {
    every x in 0..span {
      is_wanted(wanted, x, pair_at(pictures, member, span * (y + 1) + x))
    }
  }
}
