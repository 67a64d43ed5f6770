// Paints random little scenes. Each has a subject, with some ground below it and something in the
// sky. They share enough outlines to make unrelated puzzles collide, as a real catalog's would.
//
// Sixteen scenes of one subject are painted side by side. Each has its own stream of random
// numbers, so it comes out the same whichever others it's painted with.
part proofs/scenes

import ./canvas {
  Canvas, Paint, mirror_image, no_rows_paint_nothing, span, spanned, with_box, with_grid, with_oval,
  with_wedge,
}
import ./dice { Dice, Die }
import ./lanes { Lane, Small, Smalls, Words, any_lane, lane_count, smalls }
import ./picture { Picture, side }

pub type Subject = creature | house | tree | mushroom | boat | fish

// A subject is centered on column x, and stands on row `base`.
data Setting { x: Smalls, base: Smalls, subjects: Smalls }

inline fn Setting.roll(edit dice: Dice) -> Setting {
  claim every k in 0..lane_count {
    (dice.die(k), result.x[k], result.base[k], result.subjects[k]) == setting((old dice).die(k))
  }

  x = dice.between(9, 17)
  base = dice.between(23, 27)
  Setting { x, base, subjects: dice.between(0, i32(Subject.all.size - 1)) }
}

// Up to sixteen pictures, with their places in a list of ids.
pub data Painting {
  canvas: Canvas = Canvas.blank(),
  places: Words = [0; lane_count],
  size: Size where it <= lane_count = 0,
  // This has a bit for each picture that's known to be mirrored.
  mirrored: u32 = 0,
}

pub inline fn Painting.copy_to(self, edit pictures: [Picture]) {
  claim every k in 0..@size { @places[k] < pictures.size }
  claim every place, picture in pictures {
    (any k in 0..@size { @places[k] == place and picture == @canvas.lane(k) })
      or (picture == old pictures[place] and every k in 0..@size { @places[k] != place })
  }

  for k in 0..@size { pictures[@places[k]] = @canvas.picture(k) }
}

// The places, in a list of ids, of up to sixteen scenes that have the same subject.
pub data Group {
  subject: Subject = :creature,
  places: Words = [0; lane_count],
  size: Size where it <= lane_count = 0,
}

pub spec fn Group.has(self, place: Int) -> Bool {
  any k in 0..@size { @places[k] == place }
}

pub spec fn Group.is_among(self, seed: u64, ids: [u32]) -> Bool {
  every k in 0..@size {
    @places[k] < ids.size and subject_of(seed, ids[@places[k]]) == Int(@subject)
  }
}

// Sorts the scenes with these ids into groups that can be painted together.
pub fn groups_of(seed: u64, ids: [u32]) -> List<Group> {
  claim every group in result { group.is_among(seed, ids) }
  claim every place in 0..ids.size {
    any group in result { group.has(place) }
  }

  var groups = List<Group>(), waiting = Subject.all.map(subject => Group { subject })
  var subjects: Smalls = [0; lane_count]
  for place in 0..ids.size {
    invariant every group in groups { group.is_among(seed, ids) }
    invariant every number, group in waiting {
      Int(group.subject) == number and group.is_among(seed, ids)
    }

    invariant every done in 0..place {
      (any group in groups { group.has(done) }) or any group in waiting { group.has(done) }
    }

    invariant place % lane_count == 0
      or every next in place..min(place.round_up(lane_count), ids.size) {
        subjects[next % lane_count] == subject_of(seed, ids[next])
      }

    if place % lane_count == 0 { subjects = subjects_of(seed, ids[place..]) }
    subject = Int(subjects[place % lane_count])
    waiting[subject].add(place)
    if waiting[subject].size == lane_count {
      groups.push(waiting[subject])
      waiting[subject].size = 0
    }
  }

  groups + waiting.filter(group => group.size > 0)
}

inline fn Group.add(edit self, place: Size) {
  claim @subject == old @subject and @size == old @size + 1 and @places[@size - 1] == place
  claim every k in 0..@size - 1 { @places[k] == old @places[k] }
  claim @has(place) and every other: Int {
    if (old self).has(other) { @has(other) }
  }

  @places[@size] = u32(place)
  @size += 1
}

pub fn paint_all(seed: u64, ids: [u32], edit pictures: [Picture]) {
  var painting = Painting {}
  for group in groups_of(seed, ids) {
    paint(seed, ids, group, edit painting)
    painting.copy_to(edit pictures)
  }
}

// The subjects of the first sixteen ids.
simd fn subjects_of(seed: u64, ids: [u32]) -> Smalls {
  claim every k in 0..min(ids.size, lane_count) { result[k] == subject_of(seed, ids[k]) }

  var dice = Dice.of(seed, lanes.first_words(ids))
  Setting.roll(edit dice).subjects
}

// Paints a group's scenes. Each comes out the same whichever others are in its group.
pub simd fn paint(seed: u64, ids: [u32], group: Group, edit painting: Painting) {
  proved require group.is_among(seed, ids)
  claim painting.size == group.size and painting.places == group.places
  claim every k in 0..group.size { painting.canvas.lane(k) == scene(seed, ids[group.places[k]]) }

  (painting.places, painting.size) = (group.places, group.size)
  var dice = Dice.of(seed, lanes.words(k => ids[group.places[k]]))
  edit canvas = painting.canvas
  canvas.clear()
  Setting { x, base, .. } = Setting.roll(edit dice)
  match group.subject {
    :creature => creature(edit canvas, edit dice, x, base)
    :house => house(edit canvas, edit dice, x, base)
    :tree => tree(edit canvas, edit dice, x, base)
    :mushroom => mushroom(edit canvas, edit dice, x, base)
    :boat => boat(edit canvas, edit dice, x, base)
    :fish => fish(edit canvas, edit dice, x, base)
  }

  ground(edit canvas, edit dice, base)
  sky(edit canvas, edit dice)
  mirrored = dice.toss()
  canvas.mirror(mirrored)
  painting.mirrored = mirrored
  prove every k in 0..group.size {
    canvas.lane(k) == scene_of(seed, ids[group.places[k]], group.subject)
  }
}

const ways: [Small; 2] = [-1, 1]
const ways_and_middle: [Small; 3] = [-1, 0, 1]

simd fn creature(edit canvas: Canvas, edit dice: Dice, x: Smalls, base: Smalls) {
  claim every k in 0..lane_count {
    easel(canvas, dice, k) == easel(old canvas, old dice, k).with_creature(x[k], base[k])
  }

  wide = dice.between(5, 9)
  tall = dice.between(4, 7)
  legs = dice.between(2, 5)
  y = smalls(k => base[k] - legs[k] - tall[k])
  stance = dice.up_to(2, k => wide[k] - 2)
  ear_x = dice.up_to(2, k => wide[k] + 1)
  ear = dice.between(2, 5)
  arm = dice.between(-2, 2)
  eye = dice.up_to(2, k => wide[k] - 3)
  mouth = dice.up_to(1, k => wide[k] - 3)

  canvas.oval(:ink, k => (x[k], y[k], wide[k], tall[k]))
  canvas.box(:ink, k => (x[k] - wide[k] - 3, y[k] + arm[k], 2 * wide[k] + 7, 1))
  spec before_limbs = (canvas, dice)
  for done, way in ways {
    invariant every k in 0..lane_count {
      easel(canvas, dice, k) == easel(before_limbs.0, before_limbs.1, k).with_limbs(
        done,
        x[k],
        y[k],
        base[k],
        wide[k],
        tall[k],
        stance[k],
        ear_x[k],
        ear[k],
        arm[k],
      )
    }

    root = smalls(k => x[k] + way * stance[k])
    hand = dice.between(0, 3)
    canvas.wedge(:ink, k => {
      (x[k] + way * ear_x[k], y[k] - tall[k] - ear[k], root[k] - 2, root[k] + 2, y[k] - 2)
    })

    canvas.box(:ink, k => (root[k] + min(way, 0), y[k], 2, base[k] - y[k] + 1))
    canvas.box(:ink, k => (x[k] + way * (wide[k] + 3), y[k] + arm[k] - hand[k], 1, 4))
  }

  spec before_eyes = (canvas, dice)
  for done, way in ways {
    invariant every k in 0..lane_count {
      easel(canvas, dice, k)
        == easel(before_eyes.0, before_eyes.1, k).with_eyes(done, x[k], y[k], eye[k])
    }

    canvas.box(:paper, k => (x[k] + way * eye[k] + min(way, 0), y[k] - 2, 2, 2))
  }

  gape = dice.between(1, 2)
  canvas.box(:paper, k => (x[k] - mouth[k], y[k] + 2, 2 * mouth[k] + 1, gape[k]))
}

simd fn house(edit canvas: Canvas, edit dice: Dice, x: Smalls, base: Smalls) {
  claim every k in 0..lane_count {
    easel(canvas, dice, k) == easel(old canvas, old dice, k).with_house(x[k], base[k])
  }

  wide = dice.between(5, 9)
  wall = dice.between(9, 15)
  roof = dice.between(4, 9)
  overhang = dice.between(1, 3)
  pane = dice.between(2, 3)
  chimney_x = dice.up_to(3, k => wide[k])
  chimney_drop = dice.between(0, 2)
  door = dice.up_to(1, k => 2 * wide[k] - 3)
  eaves = smalls(k => base[k] - wall[k])
  peak = smalls(k => eaves[k] - roof[k])

  canvas.box(:ink, k => (x[k] - wide[k], eaves[k], 2 * wide[k] + 1, wall[k] + 1))
  canvas.wedge(:ink, k => {
    reach = wide[k] + overhang[k]
    (x[k], peak[k], x[k] - reach, x[k] + reach, eaves[k])
  })

  canvas.box(:ink, k => (x[k] - chimney_x[k], peak[k] + chimney_drop[k], 2, roof[k]))
  canvas.box(:paper, k => (x[k] - wide[k] + door[k], base[k] - 3, 3, 4))

  var top = smalls(k => eaves[k] + 2)
  spec (bare, dice_then, first) = (canvas, dice, top)
  loop {
    invariant every k in 0..lane_count {
      easel(canvas, dice, k).with_windows(x[k], wide[k], base[k], pane[k], top[k])
        == easel(bare, dice_then, k).with_windows(x[k], wide[k], base[k], pane[k], first[k])
    }

    height = smalls(k => if top[k] < base[k] - 3 - pane[k] { pane[k] } else { 0 })
    if not any_lane(k => height[k] > 0) { break }
    inset = dice.between_where(k => height[k] > 0, 1, 2)
    windows = repeated(k => x[k] - wide[k] + inset[k], k => x[k] + wide[k] - pane[k], 4, pane)
    prove every k in 0..lane_count {
      with_grid(canvas.lane(k), :paper, (windows[k], spanned(top[k], top[k]))) == canvas.lane(k)
    } by {
      no_rows_paint_nothing(canvas.lane(k), :paper, windows[k], top[k])
    }

    canvas.grid(:paper, k => (windows[k], span(top[k], top[k] + height[k])))
    top = smalls(k => top[k] + 4)
  }
}

// The columns of things of that width, which start a step apart from `first` to `last`.
inline fn repeated(
  first: fn(Lane) -> i32,
  last: fn(Lane) -> i32,
  step: Small,
  width: Smalls,
) -> Words {
  require step > 0
  claim every k in 0..lane_count { result[k] == repeats(0, first(k), last(k), step, width[k]) }

  var columns: Words = [0; lane_count], left = smalls(first)
  while any_lane(k => left[k] <= last(k)) {
    invariant every k in 0..lane_count {
      repeats(columns[k], left[k], last(k), step, width[k])
        == repeats(0, first(k), last(k), step, width[k])
    }

    columns = lanes.words(k => {
      one = span(left[k], left[k] + width[k])
      columns[k] | if left[k] <= last(k) { one } else { 0 }
    })

    left = smalls(k => left[k] + step)
  }

  columns
}

simd fn tree(edit canvas: Canvas, edit dice: Dice, x: Smalls, base: Smalls) {
  claim every k in 0..lane_count {
    easel(canvas, dice, k) == easel(old canvas, old dice, k).with_tree(x[k], base[k])
  }

  tall = dice.between(11, 16)
  trunk = dice.between(2, 4)
  y = smalls(k => base[k] - tall[k])
  canvas.box(:ink, k => (x[k] - trunk[k] / 2, y[k], trunk[k], tall[k] + 1))
  spec before_boughs = (canvas, dice)
  for done, way in ways_and_middle {
    invariant every k in 0..lane_count {
      easel(canvas, dice, k)
        == easel(before_boughs.0, before_boughs.1, k).with_boughs(done, x[k], y[k])
    }

    out = dice.between(3, 6)
    up = dice.between(1, 4)
    reach_x = dice.between(4, 6)
    reach_y = dice.between(3, 5)
    canvas.oval(:ink, k => {
      (x[k] + way * out[k], y[k] + i32(way.abs()) * 3 - up[k], reach_x[k], reach_y[k])
    })
  }

  fruits = dice.between(3, 6)
  spec before_fruit = (canvas, dice)
  for fruit in i32(0)..6 {
    invariant every k in 0..lane_count {
      easel(canvas, dice, k)
        == easel(before_fruit.0, before_fruit.1, k).with_fruit(fruit, x[k], y[k], fruits[k])
    }

    left = dice.between_where(k => fruit < fruits[k], -7, 6)
    top = dice.between_where(k => fruit < fruits[k], -4, 1)
    canvas.box(:paper, k => (x[k] + left[k], y[k] + top[k], 2, 2 * i32(fruit < fruits[k])))
  }
}

simd fn mushroom(edit canvas: Canvas, edit dice: Dice, x: Smalls, base: Smalls) {
  claim every k in 0..lane_count {
    easel(canvas, dice, k) == easel(old canvas, old dice, k).with_mushroom(x[k], base[k])
  }

  wide = dice.between(7, 12)
  tall = dice.between(7, 11)
  stem = dice.between(6, 12)
  stalk = dice.between(2, 3)
  rim = smalls(k => base[k] - stem[k])

  canvas.oval(:ink, k => (x[k], rim[k], wide[k], tall[k]))
  canvas.box(:paper, k => (0, rim[k] + 1, side, tall[k]))
  canvas.wedge(:ink, k => {
    (x[k], rim[k] - tall[k], x[k] - stalk[k] - 1, x[k] + stalk[k] + 1, base[k])
  })

  spec before_spots = (canvas, dice)
  for done, way in ways_and_middle {
    invariant every k in 0..lane_count {
      easel(canvas, dice, k)
        == easel(before_spots.0, before_spots.1, k).with_spots(done, x[k], rim[k], wide[k], tall[k])
    }

    up = dice.between(2, 3)
    out = dice.up_to(4, k => wide[k] - 3)
    reach = dice.between(1, 2)
    canvas.oval(:paper, k => {
      (x[k] + way * out[k], rim[k] - up[k] - if way == 0 { tall[k] - 6 } else { 0 }, reach[k], 1)
    })
  }
}

simd fn boat(edit canvas: Canvas, edit dice: Dice, x: Smalls, base: Smalls) {
  claim every k in 0..lane_count {
    easel(canvas, dice, k) == easel(old canvas, old dice, k).with_boat(x[k], base[k])
  }

  wide = dice.between(7, 12)
  draft = dice.between(3, 5)
  mast = dice.between(11, 18)
  jib_drop = dice.between(2, 6)
  jib = dice.up_to(5, k => wide[k])
  jib_lift = dice.between(2, 4)
  sail = dice.up_to(6, k => wide[k])
  sail_lift = dice.between(2, 4)
  deck = smalls(k => base[k] - draft[k] + 1)
  masthead = smalls(k => deck[k] - mast[k])

  spec before_hull = (canvas, dice)
  for down in i32(0)..5 {
    invariant every k in 0..lane_count {
      easel(canvas, dice, k)
        == easel(before_hull.0, before_hull.1, k).with_hull(down, x[k], deck[k], wide[k], draft[k])
    }

    canvas.box(:ink, k => {
      (x[k] - wide[k] + down, deck[k] + down, 2 * (wide[k] - down) + 1, i32(down < draft[k]))
    })
  }

  holes = repeated(k => x[k] - wide[k] + 4, k => x[k] + wide[k] - 4, 3, smalls(_ => 1))
  canvas.grid(:paper, k => (holes[k], span(deck[k] + 1, deck[k] + 2)))
  canvas.box(:ink, k => (x[k], masthead[k], 1, mast[k]))
  canvas.wedge(:ink, k => {
    (x[k] - 2, masthead[k] + jib_drop[k], x[k] - jib[k], x[k] - 2, deck[k] - jib_lift[k])
  })

  canvas.wedge(:ink, k => (x[k], masthead[k], x[k], x[k] + sail[k], deck[k] - sail_lift[k]))
}

simd fn fish(edit canvas: Canvas, edit dice: Dice, x: Smalls, base: Smalls) {
  claim every k in 0..lane_count {
    easel(canvas, dice, k) == easel(old canvas, old dice, k).with_fish(x[k], base[k])
  }

  long = dice.between(6, 9)
  tall = dice.between(3, 6)
  up = dice.between(3, 8)
  fin_x = dice.between(-2, 1)
  fin_height = dice.between(2, 4)
  tail = dice.between(4, 6)
  mouth = dice.between(1, 3)
  stripes = dice.between(1, 3)
  y = smalls(k => base[k] - tall[k] - up[k])

  canvas.oval(:ink, k => (x[k], y[k], long[k], tall[k]))
  canvas.wedge(:ink, k => {
    fin = x[k] + fin_x[k]
    (fin + 3, y[k] - tall[k] - fin_height[k], fin - 3, fin + 3, y[k] - tall[k] + 1)
  })

  spec before_tail = (canvas, dice)
  for step in i32(0)..6 {
    invariant every k in 0..lane_count {
      easel(canvas, dice, k)
        == easel(before_tail.0, before_tail.1, k).with_tail(step, x[k], y[k], long[k], tail[k])
    }

    canvas.box(:ink, k => (x[k] + long[k] + step, y[k] - step, i32(step < tail[k]), 2 * step + 1))
  }

  canvas.box(:paper, k => (x[k] - long[k] + 3, y[k] - 2, 2, 2))
  canvas.box(:paper, k => (x[k] - long[k], y[k] + 1, mouth[k] + 1, 1))
  striped = repeated(k => x[k], k => x[k] + 2 * (stripes[k] - 1), 2, smalls(_ => 1))
  canvas.grid(:paper, k => (striped[k], span(y[k] - 1, y[k] + tall[k] - 2)))
}

// Uneven ground, which is also the sea or its bed.
simd fn ground(edit canvas: Canvas, edit dice: Dice, base: Smalls) {
  claim every k in 0..lane_count {
    easel(canvas, dice, k) == easel(old canvas, old dice, k).with_ground(base[k])
  }

  var left = smalls(_ => 0), high = lanes.no_words, middle = lanes.no_words, low = lanes.no_words
  while any_lane(k => left[k] < side) {
    invariant every k in 0..lane_count {
      terrain(dice.die(k), left[k], (high[k], middle[k], low[k]))
        == terrain((old dice).die(k), 0, (0, 0, 0))
    }

    width = dice.between_where(k => left[k] < side, 2, 6)
    drop = dice.between_where(k => left[k] < side, 0, 2)
    columns = lanes.words(k => span(left[k], left[k] + width[k]))
    prove every k in 0..lane_count {
      if left[k] >= side { columns[k] == 0 }
    }

    high = lanes.words(k => high[k] | if drop[k] == 0 { columns[k] } else { 0 })
    middle = lanes.words(k => middle[k] | if drop[k] == 1 { columns[k] } else { 0 })
    low = lanes.words(k => low[k] | if drop[k] == 2 { columns[k] } else { 0 })
    left = smalls(k => min(left[k] + width[k], side))
  }

  canvas.grid(:ink, k => (high[k], span(base[k], side)))
  canvas.grid(:ink, k => (middle[k], span(base[k] + 1, side)))
  canvas.grid(:ink, k => (low[k], span(base[k] + 2, side)))
}

// A sun or a cloud on the right, where the subject leaves room, and a few stars.
simd fn sky(edit canvas: Canvas, edit dice: Dice) {
  claim every k in 0..lane_count {
    easel(canvas, dice, k) == easel(old canvas, old dice, k).with_sky()
  }

  tall = dice.between(1, 2)
  x = dice.between(23, 28)
  y = dice.between(1, 5)
  wide = dice.up_to(2, k => tall[k] + 2)
  canvas.oval(:ink, k => (x[k], y[k], wide[k], tall[k]))

  stars = dice.between(1, 3)
  spec before_stars = (canvas, dice)
  for star in i32(0)..3 {
    invariant every k in 0..lane_count {
      easel(canvas, dice, k) == easel(before_stars.0, before_stars.1, k).with_stars(star, stars[k])
    }

    star_x = dice.between_where(k => star < stars[k], 0, side - 1)
    star_y = dice.between_where(k => star < stars[k], 0, 5)
    canvas.box(:ink, k => (star_x[k], star_y[k], 1, i32(star < stars[k])))
  }
}

// How many values the first three sizes that each subject rolls can have. These only group similar
// scenes, so a wrong one would cost time and change no answer.
const size_choices: [[Small; 8]; 3] = [
  [5, 5, 6, 6, 6, 4, 1, 1],
  [4, 7, 3, 5, 3, 4, 1, 1],
  [4, 6, 4, 7, 8, 6, 1, 1],
]

const kinds_per_setting = 2 * 6 * 5 * 7

pub const kind_count = Subject.all.size * 9 * 5 * kinds_per_setting

// Sorts the first sixteen ids' scenes into kinds, without painting them. Those of one kind have the
// same subject, place and main sizes, though some are mirrored. Nearby kinds are alike too.
pub simd fn kinds_of(seed: u64, ids: [u32]) -> Words {
  var dice = Dice.of(seed, lanes.first_words(ids))
  Setting { x, base, subjects } = Setting.roll(edit dice)
  var settings = lanes.words(k => u32(subjects[k]))
  settings = lanes.words(k => with_digit(settings[k], x[k] - 9, 9))
  settings = lanes.words(k => with_digit(settings[k], base[k] - 23, 5))

  var sizes = lanes.words(k => settings[k] % 2)
  for by_subject in size_choices {
    choices = smalls(k => by_subject[Int(subjects[k] & 7)])
    size = dice.up_to(0, k => choices[k] - 1)
    sizes = lanes.words(k => with_digit(sizes[k], size[k], choices[k]))
  }

  lanes.words(k => settings[k] * kinds_per_setting + sizes[k])
}

// Appends a digit to a number. Digits count up and down by turns, so that the next number always
// differs in just one of them.
inline fn with_digit(number: u32, digit: i32, radix: Small) -> u32 {
  number * u32(radix) + u32(if number % 2 == 0 { digit } else { radix - 1 - digit })
}
