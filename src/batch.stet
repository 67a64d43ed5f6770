// Up to 512 pictures that are worked on together.
import ./lanes { Words, lane_count }
import ./patches { mixed_windows }
import ./picture { Picture, Row, side }

pub const sheet_count = 32
pub const batch_capacity = sheet_count * lane_count

pub type Member = Int where 0 <= it < batch_capacity

// Member m is in lane m % 16 of sheet m / 16. The lanes after the last member hold pictures that
// mean nothing.
pub type Batch {
  pub readonly sheets: [[[Row; lane_count]; side]; sheet_count],
  pub readonly ids: [u32; batch_capacity],
  pub readonly size: Size where it <= batch_capacity,
}

pub fn Batch.new() -> Batch {
  Batch { sheets: [[[0; lane_count]; side]; sheet_count], ids: [0; batch_capacity], size: 0 }
}

pub inline fn Batch.push(edit self, id: u32, picture: Picture) {
  require @size < batch_capacity

  at: Member = @size
  for y in 0..side {
    @sheets[at / lane_count][y][at % lane_count] = picture.rows[y]
  }

  @ids[at] = id
  @size += 1
}

pub fn Batch.clear(edit self) { @size = 0 }

pub fn Batch.picture(self, at: Member) -> Picture {
  var picture = Picture.blank()
  for y in 0..side {
    picture.rows[y] = @sheets[at / lane_count][y][at % lane_count]
  }

  picture
}

pub fn Batch.of(pictures: [Picture]) -> Batch {
  var batch = Batch.new()
  for id, picture in pictures { batch.push(u32(id), picture) }
  batch
}

// How many patches each of a sheet's members has.
pub inline fn Batch.patch_counts(self, sheet: Int) -> Words {
  var top: Words = [0; lane_count], middle: Words = [0; lane_count], counts: Words = [0; lane_count]
  for y in 0..side + 2 {
    bottom = if y < side { lanes.words(k => @sheets[sheet][y][k]) } else { [0; lane_count] }
    for k in 0..lane_count {
      counts[k] += u32(mixed_windows(top[k], middle[k], bottom[k]).count_ones())
    }

    (top, middle) = (middle, bottom)
  }

  counts
}

// A number for each member.
pub type Column = [Words; sheet_count]

// A bit for each member, which is bit m / 16 of lane m % 16.
pub type Plane = Words

// Turns a number for each member into a plane for each of its 32 bits, or the other way around.
pub inline fn transpose(from: fn(Int) -> Words, edit to: [Words; 32]) {
  for first in 0..8 {
    var rows = [from(first), from(first + 8), from(first + 16), from(first + 24)]
    for at in 0..2 { exchange(edit rows, at, at + 2, 16, 0x0000_ffff) }
    for at in 0..2 { exchange(edit rows, 2 * at, 2 * at + 1, 8, 0x00ff_00ff) }
    for at in 0..4 { to[first + 8 * at] = rows[at] }
  }

  for block in 0..4 {
    var rows: [Words; 8] = [[0; lane_count]; 8]
    for at in 0..8 { rows[at] = to[8 * block + at] }
    for at in 0..4 { exchange(edit rows, at, at + 4, 4, 0x0f0f_0f0f) }
    for at in 0..4 {
      exchange(edit rows, at + (at & 2), at + (at & 2) + 2, 2, 0x3333_3333)
    }

    for at in 0..4 { exchange(edit rows, 2 * at, 2 * at + 1, 1, 0x5555_5555) }
    for at in 0..8 { to[8 * block + at] = rows[at] }
  }
}

// Swaps one row's high runs of bits with another's low runs.
inline fn exchange<n>(edit rows: [Words; n], a: Int, b: Int, run: Int, low: u32) {
  for k in 0..lane_count {
    (first, second) = (rows[a][k], rows[b][k])
    rows[a][k] = (first & low) | ((second <<% run) & ~low)
    rows[b][k] = ((first >> run) & low) | (second & ~low)
  }
}
