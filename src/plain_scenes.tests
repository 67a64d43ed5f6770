// The plain version of the scenes and their shapes, which paints one picture a line at a time.
import random { Rng }
import ./canvas { Paint }
import ./picture { Picture, side }

type Subject = creature | house | tree | mushroom | boat | fish

pub fn random_scene(edit rng: Rng) -> Picture {
  var picture = Picture.blank()
  x = rng.between(9, 17)
  base = rng.between(23, 27)
  match Subject.all[rng.below(Subject.all.size)] {
    :creature => creature(edit picture, edit rng, x, base)
    :house => house(edit picture, edit rng, x, base)
    :tree => tree(edit picture, edit rng, x, base)
    :mushroom => mushroom(edit picture, edit rng, x, base)
    :boat => boat(edit picture, edit rng, x, base)
    :fish => fish(edit picture, edit rng, x, base)
  }

  ground(edit picture, edit rng, base)
  sky(edit picture, edit rng)
  if rng.chance(0.5) { mirror(edit picture) }
  picture
}

// Each subject is centered on column x, and stands on row `base`.

fn creature(edit picture: Picture, edit rng: Rng, x: Int, base: Int) {
  wide = rng.between(5, 9)
  tall = rng.between(4, 7)
  y = base - rng.between(2, 5) - tall
  stance = rng.between(2, wide - 2)
  ear_x = rng.between(2, wide + 1)
  ear_y = y - tall - rng.between(2, 5)
  arm_y = y + rng.between(-2, 2)
  eye = rng.between(2, wide - 3)
  mouth = rng.between(1, wide - 3)

  oval(edit picture, :ink, x, y, wide, tall)
  line(edit picture, :ink, x - wide - 3, x + wide + 3, arm_y)
  for way in [-1, 1] {
    ear_root = x + way * stance
    wedge(edit picture, :ink, x + way * ear_x, ear_y, ear_root - 2, ear_root + 2, y - 2)
    box(edit picture, :ink, x + way * stance + min(way, 0), y, 2, base - y + 1)
    box(edit picture, :ink, x + way * (wide + 3), arm_y - rng.between(0, 3), 1, 4)
  }

  for way in [-1, 1] {
    box(edit picture, :paper, x + way * eye + min(way, 0), y - 2, 2, 2)
  }

  box(edit picture, :paper, x - mouth, y + 2, 2 * mouth + 1, rng.between(1, 2))
}

fn house(edit picture: Picture, edit rng: Rng, x: Int, base: Int) {
  wide = rng.between(5, 9)
  eaves = base - rng.between(9, 15)
  peak = eaves - rng.between(4, 9)
  overhang = wide + rng.between(1, 3)
  pane = rng.between(2, 3)

  box(edit picture, :ink, x - wide, eaves, 2 * wide + 1, base - eaves + 1)
  wedge(edit picture, :ink, x, peak, x - overhang, x + overhang, eaves)
  box(edit picture, :ink, x - rng.between(3, wide), peak + rng.between(0, 2), 2, eaves - peak)
  box(edit picture, :paper, x + rng.between(1 - wide, wide - 3), base - 3, 3, 4)
  for top in eaves + 2..base - 3 - pane by 4 {
    for left in x - wide + rng.between(1, 2)..=x + wide - pane by 4 {
      box(edit picture, :paper, left, top, pane, pane)
    }
  }
}

fn tree(edit picture: Picture, edit rng: Rng, x: Int, base: Int) {
  y = base - rng.between(11, 16)
  trunk = rng.between(2, 4)
  box(edit picture, :ink, x - trunk / 2, y, trunk, base - y + 1)
  for way in [-1, 0, 1] {
    bough_x = x + way * rng.between(3, 6)
    bough_y = y + way.abs() * 3 - rng.between(1, 4)
    oval(edit picture, :ink, bough_x, bough_y, rng.between(4, 6), rng.between(3, 5))
  }

  for _ in 0..rng.between(3, 6) {
    box(edit picture, :paper, x + rng.between(-7, 6), y + rng.between(-4, 1), 2, 2)
  }
}

fn mushroom(edit picture: Picture, edit rng: Rng, x: Int, base: Int) {
  wide = rng.between(7, 12)
  tall = rng.between(7, 11)
  rim = base - rng.between(6, 12)
  stalk = rng.between(2, 3)

  oval(edit picture, :ink, x, rim, wide, tall)
  box(edit picture, :paper, 0, rim + 1, side, tall)
  wedge(edit picture, :ink, x, rim - tall, x - stalk - 1, x + stalk + 1, base)
  for way in [-1, 0, 1] {
    spot_y = rim - rng.between(2, 3) - (1 - way.abs()) * (tall - 6)
    oval(edit picture, :paper, x + way * rng.between(4, wide - 3), spot_y, rng.between(1, 2), 1)
  }
}

fn boat(edit picture: Picture, edit rng: Rng, x: Int, base: Int) {
  wide = rng.between(7, 12)
  draft = rng.between(3, 5)
  deck = base - draft + 1
  masthead = deck - rng.between(11, 18)

  for down in 0..draft {
    line(edit picture, :ink, x - wide + down, x + wide - down, deck + down)
  }

  for hole in x - wide + 4..=x + wide - 4 by 3 { line(edit picture, :paper, hole, hole, deck + 1) }
  box(edit picture, :ink, x, masthead, 1, deck - masthead)
  jib_top = masthead + rng.between(2, 6)
  wedge(
    edit picture,
    :ink,
    x - 2,
    jib_top,
    x - rng.between(5, wide),
    x - 2,
    deck - rng.between(2, 4),
  )
  wedge(edit picture, :ink, x, masthead, x, x + rng.between(6, wide), deck - rng.between(2, 4))
}

fn fish(edit picture: Picture, edit rng: Rng, x: Int, base: Int) {
  long = rng.between(6, 9)
  tall = rng.between(3, 6)
  y = base - tall - rng.between(3, 8)
  fin = x + rng.between(-2, 1)

  oval(edit picture, :ink, x, y, long, tall)
  wedge(edit picture, :ink, fin + 3, y - tall - rng.between(2, 4), fin - 3, fin + 3, y - tall + 1)
  for step in 0..rng.between(4, 6) {
    box(edit picture, :ink, x + long + step, y - step, 1, 2 * step + 1)
  }

  box(edit picture, :paper, x - long + 3, y - 2, 2, 2)
  line(edit picture, :paper, x - long, x - long + rng.between(1, 3), y + 1)
  for stripe in 0..rng.between(1, 3) {
    box(edit picture, :paper, x + 2 * stripe, y - 1, 1, tall - 1)
  }
}

// Uneven ground, which is also the sea or its bed.
fn ground(edit picture: Picture, edit rng: Rng, base: Int) {
  var left = 0
  while left < side {
    width = rng.between(2, 6)
    top = base + rng.between(0, 2)
    box(edit picture, :ink, left, top, width, side - top)
    left += width
  }
}

// A sun or a cloud on the right, where the subject leaves room, and a few stars.
fn sky(edit picture: Picture, edit rng: Rng) {
  tall = rng.between(1, 2)
  oval(edit picture, :ink, rng.between(23, 28), rng.between(1, 5), rng.between(2, tall + 2), tall)
  for _ in 0..rng.between(1, 3) { box(edit picture, :ink, rng.below(side), rng.below(6), 1, 1) }
}

// Paints the cells from left to right inclusive. Like every shape, it's cropped to the grid.
pub fn line(edit picture: Picture, paint: Paint, left: Int, right: Int, y: Int) {
  first = max(left, 0)
  last = min(right, side - 1)
  if first > last or y < 0 or y >= side { return }

  cells = (u32(2) << last) - (u32(1) << first)
  match paint {
    :ink => picture.rows[y] |= cells
    :paper => picture.rows[y] &= ~cells
  }
}

pub fn box(edit picture: Picture, paint: Paint, left: Int, top: Int, width: Int, height: Int) {
  for y in top..top + height { line(edit picture, paint, left, left + width - 1, y) }
}

// Paints an ellipse around the cell at x and y, which reaches that many cells further each way.
pub fn oval(edit picture: Picture, paint: Paint, x: Int, y: Int, reach_x: Size, reach_y: Size) {
  // The extra half cell keeps the ends from being single points.
  radius_x = F64(reach_x) + 0.5
  radius_y = F64(reach_y) + 0.5
  for down in 0..=reach_y {
    height = F64(down) / radius_y
    across = (radius_x * (1.0 - height * height).sqrt()).to_int_clamped(0, reach_x)
    line(edit picture, paint, x - across, x + across, y - down)
    line(edit picture, paint, x - across, x + across, y + down)
  }
}

// Paints a triangle with its tip at x and y, and its base from left to right on row `base`.
pub fn wedge(
  edit picture: Picture,
  paint: Paint,
  x: Int,
  y: Int,
  left: Int,
  right: Int,
  base: Int,
) {
  require base != y

  height = (base - y).abs()
  for step in 0..=height {
    row = y + step * (base - y).sign()
    line(edit picture, paint, x + (left - x) * step / height, x + (right - x) * step / height, row)
  }
}

// Swaps left and right.
pub fn mirror(edit picture: Picture) {
  for edit row in picture.rows { row = row.reverse_bits() >> (32 - side) }
}
