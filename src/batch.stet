// Up to 512 pictures that are worked on together.
import ./canvas { Canvas }
import ./lanes { Words, lane_count, no_words }
import ./patches { mixed_windows, span }
import ./picture { side }

pub const sheet_count = 32
pub const batch_capacity = sheet_count * lane_count

// Member m is in lane m % 16 of sheet m / 16.
pub type Sheet = Int where 0 <= it < sheet_count

// A number for each member.
pub type Column = [Words; sheet_count]

// A bit for each member, which is bit m / 16 of lane m % 16.
pub type Plane = Words

// Rows are counted from two above the picture, to two below it. Those four are blank.
pub const padded_side = side + 4
pub type PaddedRow = Int where 0 <= it < padded_side

// Members are added a vector at a time, which can run past the capacity.
const room = batch_capacity + lane_count

// While a batch is being visited, the lanes after its last member hold blank pictures.
pub type Batch {
  rows: [[u32; room]; padded_side],
  ids: [u32; room],
  added: Size where it < room,
  // This is only up to date while the batch is being visited.
  pub readonly patch_counts: Column,
}

pub fn Batch.new() -> Batch {
  Batch {
    rows: [[0; room]; padded_side],
    ids: [0; room],
    added: 0,
    patch_counts: [no_words; sheet_count],
  }
}

pub inline fn Batch.size(self) -> Size { min(@added, batch_capacity) }

pub inline fn Batch.members(self) -> [u32] { @ids[..@size()] }

// A bit for each of a sheet's lanes that holds a member.
pub inline fn Batch.lanes_in(self, sheet: Sheet) -> u32 {
  (u32(1) << (@added - lane_count * sheet).clamp(0, lane_count)) - 1
}

pub inline fn Batch.ids_in(self, sheet: Sheet) -> Words {
  lanes.words(k => @ids[lane_count * sheet + k])
}

pub inline fn Batch.row(self, sheet: Sheet, y: PaddedRow) -> Words {
  lanes.words(k => @rows[y][lane_count * sheet + k])
}

// Adds the pictures whose bits are set in `which`. If that fills the batch, it's flushed.
pub inline fn Batch.add(edit self, ids: Words, pictures: Canvas, which: u32, visit: fn(Batch)) {
  @append(ids, pictures, which)
  if @added >= batch_capacity { @flush(visit) }
}

simd fn Batch.append(edit self, ids: Words, pictures: Canvas, which: u32) {
  require @added < batch_capacity

  picks = set_lanes(which)
  at = @added
  for y in 0..side {
    from = pictures.rows[y]
    picked = lanes.words(k => from[picks[k] % lane_count])
    for k in 0..lane_count { @rows[y + 2][at + k] = picked[k] }
    @rows[y + 2].prefetch(at + 2 * lane_count)
  }

  picked = lanes.words(k => ids[picks[k] % lane_count])
  for k in 0..lane_count { @ids[at + k] = picked[k] }
  @added += which.count_ones()
}

// Lists the bits that are set among the low sixteen. What follows them means nothing.
inline fn set_lanes(which: u32) -> Words {
  var nibbles: u64 = 0
  for k in reverse 0..lane_count {
    nibbles = if (which >> k) & 1 == 1 { (nibbles <<% 4) | u64(k) } else { nibbles }
  }

  lanes.words(k => u32((nibbles >> (4 * k)) & 15))
}

// Visits the batch if it has members, and then starts the next with any that didn't fit.
pub inline fn Batch.flush(edit self, visit: fn(Batch)) {
  if @added == 0 { return }

  @finish()
  visit(self)
  @start_next()
}

fn Batch.start_next(edit self) {
  for edit row in @rows { row.copy_items(batch_capacity, 0, lane_count) }
  @ids.copy_items(batch_capacity, 0, lane_count)
  @added -= @size()
}

simd fn Batch.finish(edit self) {
  if @added < batch_capacity {
    for edit row in @rows { row[@added..].fill(0) }
  }

  @patch_counts.fill(no_words)
  for sheet in 0..@size().ceil_div(lane_count) {
    var counts = no_words
    for y in 0..span {
      (top, middle, bottom) = (@row(sheet, y), @row(sheet, y + 1), @row(sheet, y + 2))
      for k in 0..lane_count {
        counts[k] += u32(mixed_windows(top[k], middle[k], bottom[k]).count_ones())
      }
    }

    @patch_counts[sheet] = counts
  }
}

pub fn Batch.canvas(self, sheet: Sheet) -> Canvas {
  var canvas = Canvas.blank()
  for y in 0..side {
    for k in 0..lane_count { canvas.rows[y][k] = @row(sheet, y + 2)[k] }
  }

  canvas
}

// Turns a number for each member into a plane for each of its 32 bits, or the other way around.
pub inline fn transpose(from: fn(Sheet) -> Words, edit to: [Words; 32]) {
  for first in 0..8 {
    var rows = [from(first), from(first + 8), from(first + 16), from(first + 24)]
    for at in 0..2 { exchange(edit rows, at, at + 2, 16, 0x0000_ffff) }
    for at in 0..2 { exchange(edit rows, 2 * at, 2 * at + 1, 8, 0x00ff_00ff) }
    for at in 0..4 { to[first + 8 * at] = rows[at] }
  }

  for block in 0..4 {
    var rows: [Words; 8] = [[0; lane_count]; 8]
    for at in 0..8 { rows[at] = to[8 * block + at] }
    for at in 0..4 { exchange(edit rows, at, at + 4, 4, 0x0f0f_0f0f) }
    for at in 0..4 {
      exchange(edit rows, at + (at & 2), at + (at & 2) + 2, 2, 0x3333_3333)
    }

    for at in 0..4 { exchange(edit rows, 2 * at, 2 * at + 1, 1, 0x5555_5555) }
    for at in 0..8 { to[8 * block + at] = rows[at] }
  }
}

// Swaps one row's high runs of bits with another's low runs.
inline fn exchange<n>(edit rows: [Words; n], a: Int, b: Int, run: Int, low: u32) {
  for k in 0..lane_count {
    (first, second) = (rows[a][k], rows[b][k])
    rows[a][k] = (first & low) | ((second <<% run) & ~low)
    rows[b][k] = ((first >> run) & low) | (second & ~low)
  }
}
