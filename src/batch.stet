// Up to 512 pictures that are worked on together.
import ./canvas { Canvas }
import ./catalog { Catalog }
import ./lanes { Lane, Words, lane_count, no_words }
import ./patches { mixed_windows, outline_counts_patches, row_at, span }
import ./picture { Picture, Row, drawn, side }
import ./similarity { patch_count, patches_in_row }

pub const sheet_count = 32
pub const batch_capacity = sheet_count * lane_count

// Member m is in lane m % 16 of sheet m / 16.
pub type Sheet = Int where 0 <= it < sheet_count

// A number for each member.
pub type Column = [Words; sheet_count]

// A bit for each member, which is bit m / 16 of lane m % 16.
pub type Plane = Words

pub type Member = Int where 0 <= it < batch_capacity

pub spec fn has_member(plane: Plane, member: Member) -> Bool {
  has_bit32(plane[member % lane_count], member / lane_count)
}

pub inline fn both(a: Plane, b: Plane) -> Plane {
  claim every member in 0..batch_capacity {
    has_member(result, member) == (has_member(a, member) and has_member(b, member))
  }

  lanes.words(k => a[k] & b[k])
}

pub inline fn either(a: Plane, b: Plane) -> Plane {
  claim every member in 0..batch_capacity {
    has_member(result, member) == (has_member(a, member) or has_member(b, member))
  }

  lanes.words(k => a[k] | b[k])
}

pub inline fn without(a: Plane, b: Plane) -> Plane {
  claim every member in 0..batch_capacity {
    has_member(result, member) == (has_member(a, member) and not has_member(b, member))
  }

  lanes.words(k => a[k] & ~b[k])
}

pub inline fn unlike(a: Plane, b: Plane) -> Plane {
  claim every member in 0..batch_capacity {
    has_member(result, member) == (has_member(a, member) != has_member(b, member))
  }

  lanes.words(k => a[k] ^ b[k])
}

// Rows are counted from two above the picture, to two below it. Those four are blank.
pub const padded_side = side + 4
pub type PaddedRow = Int where 0 <= it < padded_side

// Members are added a vector at a time, which can run past the capacity.
const room = batch_capacity + lane_count

// While a batch is being visited, the lanes after its last member hold blank pictures.
pub type Batch {
  rows: [[Row; room]; padded_side],
  ids: [u32; room],
  pub readonly added: Size where it < room,
  // This is only up to date while the batch is being visited.
  pub readonly patch_counts: Column,
}
  claim every y in 0..padded_side {
    2 <= y < side + 2 or every m in 0..room { @rows[y][m] == 0 }
  }

// A member's picture.
pub spec fn Batch.picture(self, member: Int) -> Picture {
  opaque

  claim if 0 <= member < room {
    every y in 0..side { result.rows[y] == @rows[y + 2][member] }
  }

  drawn(y => @rows[y + 2].get(member) else 0)
}

pub spec fn Batch.id(self, member: Int) -> u32 { @ids.get(member) else 0 }

// Each member has its own puzzle's picture.
pub spec fn Batch.is_from(self, puzzles: Catalog) -> Bool {
  every member in 0..@added { @picture(member) == puzzles.picture(@id(member)) }
}

pub spec fn Batch.is_counted(self) -> Bool {
  every member in 0..@size() {
    @patch_counts[member / lane_count][member % lane_count] == patch_count(@picture(member))
  }
}

pub fn Batch.new() -> Batch {
  claim result.added == 0

  Batch {
    rows: [[0; room]; padded_side],
    ids: [0; room],
    added: 0,
    patch_counts: [no_words; sheet_count],
  }
}

pub inline fn Batch.size(self) -> Size { min(@added, batch_capacity) }

pub inline fn Batch.members(self) -> [u32] {
  claim result.size == @size() and every member, id in result { id == @id(member) }

  @ids[..@size()]
}

// A bit for each of a sheet's lanes that holds a member.
pub inline fn Batch.lanes_in(self, sheet: Sheet) -> u32 {
  claim result < 1 << lane_count
  claim every k in 0..lane_count { has_bit32(result, k) == (lane_count * sheet + k < @size()) }

  (u32(1) << (@added - lane_count * sheet).clamp(0, lane_count)) - 1
}

pub inline fn Batch.ids_in(self, sheet: Sheet) -> Words {
  claim every k in 0..lane_count { result[k] == @id(lane_count * sheet + k) }

  lanes.words(k => @ids[lane_count * sheet + k])
}

pub inline fn Batch.row(self, sheet: Sheet, y: PaddedRow) -> Words {
  claim every k in 0..lane_count { result[k] == row_at(@picture(lane_count * sheet + k), y - 2) }

  lanes.words(k => @rows[y][lane_count * sheet + k])
}

pub inline fn Batch.cell_row(self, sheet: Sheet, k: Lane, y: PaddedRow) -> u32 {
  claim result == row_at(@picture(lane_count * sheet + k), y - 2)

  @rows[y][lane_count * sheet + k]
}

// Adds the pictures whose bits are set in `which`. If that fills the batch, it's flushed.
pub inline fn Batch.add(edit self, ids: Words, pictures: Canvas, which: u32, visit: fn(Batch)) {
  @append(ids, pictures, which)
  if @added >= batch_capacity { @flush(visit) }
}

simd fn Batch.append(edit self, ids: Words, pictures: Canvas, which: u32) {
  require @added < batch_capacity, which < 1 << lane_count
  claim every member in 0..old @added {
    @id(member) == (old self).id(member) and @picture(member) == (old self).picture(member)
  }

  claim every member in old @added..@added {
    any k in 0..lane_count {
      has_bit32(which, k) and @id(member) == ids[k] and @picture(member) == pictures.lane(k)
    }
  }

  picks = set_lanes(which)
  at = @added
  for y in 0..side {
    invariant every row in 0..padded_side {
      every m in 0..room {
        @rows[row][m]
          == if 2 <= row < y + 2 and at <= m < at + lane_count {
            pictures.rows[row - 2][picks[m - at] % lane_count]
          } else {
            old @rows[row][m]
          }
      }
    }

    from = pictures.rows[y]
    var picked: [Row; lane_count] = [0; lane_count]
    for k in 0..lane_count { picked[k] = from[picks[k] % lane_count] }
    @rows[y + 2][at..at + lane_count].copy_from(picked)
    @rows[y + 2].prefetch(at + 2 * lane_count)
  }

  @ids[at..at + lane_count].copy_from(lanes.words(k => ids[picks[k] % lane_count]))
  @added += which.count_ones()
  prove every member in at..@added {
    @id(member) == ids[picks[member - at]] and @picture(member) == pictures.lane(picks[member - at])
  }
}

// Lists the bits that are set among the low sixteen. What follows them means nothing.
inline fn set_lanes(which: u32) -> Words {
  require which < 1 << lane_count
  claim every n in 0..lane_count {
    result[n] < lane_count and (n >= which.count_ones() or has_bit32(which, result[n]))
  }

  var nibbles: u64 = 0
  for k in reverse 0..lane_count {
    nibbles = if (which >> k) & 1 == 1 { (nibbles <<% 4) | u64(k) } else { nibbles }
  }

  prove every n in 0..16 {
    n >= which.count_ones() or (which >> Int((nibbles >> (4 * n)) & 15)) & 1 == 1
  } by bits

  lanes.words(k => u32((nibbles >> (4 * k)) & 15))
}

// Visits the batch if it has members, and then starts the next with any that didn't fit.
pub inline fn Batch.flush(edit self, visit: fn(Batch)) {
  if @added == 0 { return }

  @finish()
  visit(self)
  @start_next()
}

fn Batch.start_next(edit self) {
  claim @added == old @added - (old self).size()
  claim every member in 0..@added {
    @id(member) == (old self).id(batch_capacity + member)
      and @picture(member) == (old self).picture(batch_capacity + member)
  }

  for y in 2..side + 2 { @rows[y].copy_items(batch_capacity, 0, lane_count) }

  @ids.copy_items(batch_capacity, 0, lane_count)
  @added -= @size()
}

simd fn Batch.finish(edit self) {
  claim @is_counted() and @added == old @added
  claim every member in 0..@added {
    @id(member) == (old self).id(member) and @picture(member) == (old self).picture(member)
  }

  if @added < batch_capacity {
    for y in 2..side + 2 { @rows[y][@added..].fill(0) }
  }

  @patch_counts = @count_patches()
}

inline fn Batch.count_patches(self) -> Column {
  claim every member in 0..@size() {
    result[member / lane_count][member % lane_count] == patch_count(@picture(member))
  }

  var column = [no_words; sheet_count]
  for sheet in 0..@size().ceil_div(lane_count) {
    invariant every member in 0..sheet * lane_count {
      column[member / lane_count][member % lane_count] == patch_count(@picture(member))
    }

    var counts = no_words
    for y in 0..span {
      invariant every k in 0..lane_count {
        counts[k]
          == range_list(0, y).sum(row => patches_in_row(@picture(lane_count * sheet + k), row))
      }

      (top, middle, bottom) = (@row(sheet, y), @row(sheet, y + 1), @row(sheet, y + 2))
      prove every k in 0..lane_count {
        mixed_windows(top[k], middle[k], bottom[k]).count_ones()
          == patches_in_row(@picture(lane_count * sheet + k), y)
      } by {
        outline_counts_patches(@picture(lane_count * sheet + k), y)
      }

      counts =
        lanes.words(k => counts[k] + u32(mixed_windows(top[k], middle[k], bottom[k]).count_ones()))
    }

    column[sheet] = counts
  }

  column
}

pub fn Batch.canvas(self, sheet: Sheet) -> Canvas {
  claim every k in 0..lane_count { result.lane(k) == @picture(lane_count * sheet + k) }

  var canvas = Canvas.blank()
  for y in 0..side {
    canvas.rows[y].copy_from(@rows[y + 2].chunk(sheet, lane_count))
  }

  canvas
}

// Turns a number for each member into a plane for each of its 32 bits, or the other way around.
pub inline fn transpose(from: fn(Sheet) -> Words, edit to: [Words; 32]) {
  claim every a in 0..32 {
    every b in 0..32 {
      every k in 0..lane_count { has_bit32(to[a][k], b) == has_bit32(from(b)[k], a) }
    }
  }

  for first in 0..8 {
    invariant every a in 0..32 {
      a % 8 >= first or every b in 0..32 {
        every k in 0..lane_count {
          has_bit32(to[a][k], b) == has_bit32(from(b / 8 * 8 + a % 8)[k], a / 8 * 8 + b % 8)
        }
      }
    }

    rows = bytes_transposed([from(first), from(first + 8), from(first + 16), from(first + 24)])
    for at in 0..4 { to[first + 8 * at] = rows[at] }
  }

  spec halfway = to
  for block in 0..4 {
    invariant every a in 8 * block..32 { to[a] == halfway[a] }
    invariant every a in 0..8 * block {
      every b in 0..32 {
        every k in 0..lane_count {
          has_bit32(to[a][k], b) == has_bit32(halfway[a / 8 * 8 + b % 8][k], b / 8 * 8 + a % 8)
        }
      }
    }

    var rows: [Words; 8] = [no_words; 8]
    for at in 0..8 { rows[at] = to[8 * block + at] }
    rows = bits_transposed(rows)
    for at in 0..8 { to[8 * block + at] = rows[at] }
  }

  prove every a in 0..32 {
    every b in 0..32 {
      every k in 0..lane_count { has_bit32(to[a][k], b) == has_bit32(from(b)[k], a) }
    }
  } by {
    (row, bit) = (a / 8 * 8 + b % 8, b / 8 * 8 + a % 8)
    prove bit / 8 * 8 + row % 8 == b and row / 8 * 8 + bit % 8 == a
    prove has_bit32(halfway[row][k], bit) == has_bit32(from(b)[k], a)
  }
}

// Swaps the place of a row with the place of a byte.
inline fn bytes_transposed(rows: [Words; 4]) -> [Words; 4] {
  claim every a in 0..4 {
    every b in 0..32 {
      every k in 0..lane_count {
        has_bit32(result[a][k], b) == has_bit32(rows[b / 8][k], 8 * a + b % 8)
      }
    }
  }

  exchanged(exchanged(rows, 2, 16), 1, 8)
}

// Swaps the place of a row with the place of a bit in its byte.
inline fn bits_transposed(rows: [Words; 8]) -> [Words; 8] {
  claim every a in 0..8 {
    every b in 0..32 {
      every k in 0..lane_count {
        has_bit32(result[a][k], b) == has_bit32(rows[b % 8][k], b / 8 * 8 + a)
      }
    }
  }

  exchanged(exchanged(exchanged(rows, 4, 4), 2, 2), 1, 1)
}

type Run = Int where it is 1 | 2 | 4 | 8 | 16

// Swaps each row's high runs of bits with the low runs of the row that's a step after it.
inline fn exchanged<n>(rows: [Words; n], step: Run, run: Run) -> [Words; n] {
  require n % (2 * step) == 0
  claim every a in 0..n { is_exchanged(rows, result[a], a, step, run) }

  var mixed = [no_words; n]
  for a in 0..n {
    invariant every done in 0..a { is_exchanged(rows, mixed[done], done, step, run) }

    mixed[a] = if is_low(a, step) {
      lanes.words(k => low_runs(rows[a][k], rows[a + step][k], run))
    } else {
      lanes.words(k => high_runs(rows[a - step][k], rows[a][k], run))
    }
  }

  mixed
}

inline fn is_low(place: Int, run: Run) -> Bool { place & run == 0 }

spec fn is_exchanged(rows: [Words], row: Words, a: Size, step: Run, run: Run) -> Bool {
  (first, shift) = if is_low(a, step) { (a, 0) } else { (a - step, run) }
  0 <= first and first + step < rows.size and every b in 0..32 {
    every k in 0..lane_count {
      has_bit32(row[k], b)
        == if is_low(b, run) {
          has_bit32(rows[first][k], b + shift)
        } else {
          has_bit32(rows[first + step][k], b + shift - run)
        }
    }
  }
}

table low_mask(run: Run) -> u32 {
  1    => 0x5555_5555
  2    => 0x3333_3333
  4    => 0x0f0f_0f0f
  8    => 0x00ff_00ff
  else => 0x0000_ffff
}

inline fn low_runs(first: u32, second: u32, run: Run) -> u32 {
  claim every b in 0..32 {
    has_bit32(result, b)
      == if is_low(b, run) { has_bit32(first, b) } else { has_bit32(second, b - run) }
  }

  (first & low_mask(run)) | ((second <<% run) & ~low_mask(run))
}

inline fn high_runs(first: u32, second: u32, run: Run) -> u32 {
  claim every b in 0..32 {
    has_bit32(result, b)
      == if is_low(b, run) { has_bit32(first, b + run) } else { has_bit32(second, b) }
  }

  ((first >> run) & low_mask(run)) | (second & ~low_mask(run))
}
