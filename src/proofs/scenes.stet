// Each scene, painted by itself. The claims in scenes.stet say that every lane comes out like this,
// so a change to a scene has to be made here too.
part of scenes

// The picture of the scene with that id.
pub spec fn scene(seed: u64, id: u32) -> Picture {
  opaque

  scene_of(seed, id, Subject.all[subject_of(seed, id).clamp(0, Subject.all.size - 1)])
}

spec fn subject_of(seed: u64, id: u32) -> Int { setting(Die.of(seed, id)).3 }

spec fn setting(die: Die) -> (Die, Int, Int, Int) {
  on = Easel { picture: Picture.blank(), die }
  (after_x, x) = on.roll(9, 17)
  (after_base, base) = after_x.roll(23, 27)
  (after_subject, subject) = after_base.roll(0, Subject.all.size - 1)
  (after_subject.die, x, base, subject)
}

spec fn scene_of(seed: u64, id: u32, subject: Subject) -> Picture {
  (die, x, base, _) = setting(Die.of(seed, id))
  blank = Easel { picture: Picture.blank(), die }
  posed = match subject {
    :creature => blank.with_creature(x, base)
    :house => blank.with_house(x, base)
    :tree => blank.with_tree(x, base)
    :mushroom => blank.with_mushroom(x, base)
    :boat => blank.with_boat(x, base)
    :fish => blank.with_fish(x, base)
  }

  done = posed.with_ground(base).with_sky()
  if done.die.wins_toss() { mirror_image(done.picture) } else { done.picture }
}

// One lane of a canvas and of its dice.
spec data Easel { picture: Picture, die: Die }

spec fn easel(canvas: Canvas, dice: Dice, k: Lane) -> Easel {
  Easel { picture: canvas.lane(k), die: dice.die(k) }
}

spec fn Easel.roll(self, low: Int, high: Int) -> (Easel, Int) { @roll_if(true, low, high) }

spec fn Easel.roll_if(self, is_rolling: Bool, low: Int, high: Int) -> (Easel, Int) {
  (die, number) = @die.roll_if(is_rolling, low, high)
  (Easel { ..self, die }, number)
}

spec fn Easel.grid(self, paint: Paint, columns: u32, top: Int, end: Int) -> Easel {
  Easel { ..self, picture: with_grid(@picture, paint, (columns, spanned(top, end))) }
}

spec fn Easel.box(self, paint: Paint, left: Int, top: Int, width: Int, height: Int) -> Easel {
  Easel { ..self, picture: with_box(@picture, paint, (left, top, width, height)) }
}

spec fn Easel.oval(self, paint: Paint, x: Int, y: Int, reach_x: Int, reach_y: Int) -> Easel {
  Easel { ..self, picture: with_oval(@picture, paint, (x, y, reach_x, reach_y)) }
}

spec fn Easel.wedge(self, x: Int, y: Int, left: Int, right: Int, base: Int) -> Easel {
  Easel { ..self, picture: with_wedge(@picture, :ink, (x, y, left, right, base)) }
}

spec fn repeats(columns: u32, left: Int, last: Int, step: Int, width: Int) -> u32 {
  require step > 0
  decreases max(last + 1 - left, 0)

  if left > last { return columns }
  repeats(columns | spanned(left, left + width), left + step, last, step, width)
}

spec fn Easel.with_creature(self, x: Int, base: Int) -> Easel {
  opaque

  (after_wide, wide) = @roll(5, 9)
  (after_tall, tall) = after_wide.roll(4, 7)
  (after_legs, legs) = after_tall.roll(2, 5)
  y = base - legs - tall
  (after_stance, stance) = after_legs.roll(2, wide - 2)
  (after_ear_x, ear_x) = after_stance.roll(2, wide + 1)
  (after_ear, ear) = after_ear_x.roll(2, 5)
  (after_arm, arm) = after_ear.roll(-2, 2)
  (after_eye, eye) = after_arm.roll(2, wide - 3)
  (after_mouth, mouth) = after_eye.roll(1, wide - 3)

  var on = after_mouth.oval(:ink, x, y, wide, tall)
  on = on.box(:ink, x - wide - 3, y + arm, 2 * wide + 7, 1)
  on = on.with_limbs(2, x, y, base, wide, tall, stance, ear_x, ear, arm)

  on = on.with_eyes(2, x, y, eye)
  (after_gape, gape) = on.roll(1, 2)
  after_gape.box(:paper, x - mouth, y + 2, 2 * mouth + 1, gape)
}

spec fn Easel.with_eyes(self, count: Int, x: Int, y: Int, eye: Int) -> Easel {
  if count <= 0 { return self }
  on = @with_eyes(count - 1, x, y, eye)
  way = 2 * count - 3
  on.box(:paper, x + way * eye + min(way, 0), y - 2, 2, 2)
}

spec fn Easel.with_limbs(
  self,
  count: Int,
  x: Int,
  y: Int,
  base: Int,
  wide: Int,
  tall: Int,
  stance: Int,
  ear_x: Int,
  ear: Int,
  arm: Int,
) -> Easel {
  if count <= 0 { return self }
  var on = @with_limbs(count - 1, x, y, base, wide, tall, stance, ear_x, ear, arm)
  way = 2 * count - 3
  root = x + way * stance
  (after_hand, hand) = on.roll(0, 3)
  on = after_hand.wedge(x + way * ear_x, y - tall - ear, root - 2, root + 2, y - 2)
  on = on.box(:ink, root + min(way, 0), y, 2, base - y + 1)
  on.box(:ink, x + way * (wide + 3), y + arm - hand, 1, 4)
}

spec fn Easel.with_house(self, x: Int, base: Int) -> Easel {
  opaque

  (after_wide, wide) = @roll(5, 9)
  (after_wall, wall) = after_wide.roll(9, 15)
  (after_roof, roof) = after_wall.roll(4, 9)
  (after_overhang, overhang) = after_roof.roll(1, 3)
  (after_pane, pane) = after_overhang.roll(2, 3)
  (after_chimney_x, chimney_x) = after_pane.roll(3, wide)
  (after_chimney_drop, chimney_drop) = after_chimney_x.roll(0, 2)
  (after_door, door) = after_chimney_drop.roll(1, 2 * wide - 3)
  eaves = base - wall
  peak = eaves - roof

  var on = after_door.box(:ink, x - wide, eaves, 2 * wide + 1, wall + 1)
  on = on.wedge(x, peak, x - wide - overhang, x + wide + overhang, eaves)
  on = on.box(:ink, x - chimney_x, peak + chimney_drop, 2, roof)
  on = on.box(:paper, x - wide + door, base - 3, 3, 4)
  on.with_windows(x, wide, base, pane, eaves + 2)
}

spec fn Easel.with_windows(self, x: Int, wide: Int, base: Int, pane: Int, top: Int) -> Easel {
  decreases max(base - pane - top + 4, 0)

  if top >= base - 3 - pane { return self }
  (after_inset, inset) = @roll(1, 2)
  on = after_inset.grid(
    :paper,
    repeats(0, x - wide + inset, x + wide - pane, 4, pane),
    top,
    top + pane,
  )
  on.with_windows(x, wide, base, pane, top + 4)
}

spec fn Easel.with_tree(self, x: Int, base: Int) -> Easel {
  opaque

  (after_tall, tall) = @roll(11, 16)
  (after_trunk, trunk) = after_tall.roll(2, 4)
  y = base - tall
  var on = after_trunk.box(:ink, x - trunk / 2, y, trunk, tall + 1)
  on = on.with_boughs(3, x, y)

  (after_fruits, fruits) = on.roll(3, 6)
  after_fruits.with_fruit(6, x, y, fruits)
}

spec fn Easel.with_fruit(self, count: Int, x: Int, y: Int, fruits: Int) -> Easel {
  if count <= 0 { return self }
  on = @with_fruit(count - 1, x, y, fruits)
  fruit = count - 1
  (after_left, left) = on.roll_if(fruit < fruits, -7, 6)
  (after_top, top) = after_left.roll_if(fruit < fruits, -4, 1)
  after_top.box(:paper, x + left, y + top, 2, 2 * Int(fruit < fruits))
}

spec fn Easel.with_boughs(self, count: Int, x: Int, y: Int) -> Easel {
  if count <= 0 { return self }
  on = @with_boughs(count - 1, x, y)
  way = count - 2
  (after_out, out) = on.roll(3, 6)
  (after_up, up) = after_out.roll(1, 4)
  (after_reach_x, reach_x) = after_up.roll(4, 6)
  (after_reach_y, reach_y) = after_reach_x.roll(3, 5)
  after_reach_y.oval(:ink, x + way * out, y + way.abs() * 3 - up, reach_x, reach_y)
}

spec fn Easel.with_mushroom(self, x: Int, base: Int) -> Easel {
  opaque

  (after_wide, wide) = @roll(7, 12)
  (after_tall, tall) = after_wide.roll(7, 11)
  (after_stem, stem) = after_tall.roll(6, 12)
  (after_stalk, stalk) = after_stem.roll(2, 3)
  rim = base - stem

  var on = after_stalk.oval(:ink, x, rim, wide, tall)
  on = on.box(:paper, 0, rim + 1, side, tall)
  on = on.wedge(x, rim - tall, x - stalk - 1, x + stalk + 1, base)
  on.with_spots(3, x, rim, wide, tall)
}

spec fn Easel.with_spots(self, count: Int, x: Int, rim: Int, wide: Int, tall: Int) -> Easel {
  if count <= 0 { return self }
  on = @with_spots(count - 1, x, rim, wide, tall)
  way = count - 2
  (after_up, up) = on.roll(2, 3)
  (after_out, out) = after_up.roll(4, wide - 3)
  (after_reach, reach) = after_out.roll(1, 2)
  after_reach.oval(:paper, x + way * out, rim - up - if way == 0 { tall - 6 } else { 0 }, reach, 1)
}

spec fn Easel.with_boat(self, x: Int, base: Int) -> Easel {
  opaque

  (after_wide, wide) = @roll(7, 12)
  (after_draft, draft) = after_wide.roll(3, 5)
  (after_mast, mast) = after_draft.roll(11, 18)
  (after_jib_drop, jib_drop) = after_mast.roll(2, 6)
  (after_jib, jib) = after_jib_drop.roll(5, wide)
  (after_jib_lift, jib_lift) = after_jib.roll(2, 4)
  (after_sail, sail) = after_jib_lift.roll(6, wide)
  (after_sail_lift, sail_lift) = after_sail.roll(2, 4)
  deck = base - draft + 1
  masthead = deck - mast

  var on = after_sail_lift.with_hull(5, x, deck, wide, draft)

  on = on.grid(:paper, repeats(0, x - wide + 4, x + wide - 4, 3, 1), deck + 1, deck + 2)
  on = on.box(:ink, x, masthead, 1, mast)
  on = on.wedge(x - 2, masthead + jib_drop, x - jib, x - 2, deck - jib_lift)
  on.wedge(x, masthead, x, x + sail, deck - sail_lift)
}

spec fn Easel.with_hull(self, count: Int, x: Int, deck: Int, wide: Int, draft: Int) -> Easel {
  if count <= 0 { return self }
  on = @with_hull(count - 1, x, deck, wide, draft)
  down = count - 1
  on.box(:ink, x - wide + down, deck + down, 2 * (wide - down) + 1, Int(down < draft))
}

spec fn Easel.with_fish(self, x: Int, base: Int) -> Easel {
  opaque

  (after_long, long) = @roll(6, 9)
  (after_tall, tall) = after_long.roll(3, 6)
  (after_up, up) = after_tall.roll(3, 8)
  (after_fin_x, fin_x) = after_up.roll(-2, 1)
  (after_fin_height, fin_height) = after_fin_x.roll(2, 4)
  (after_tail, tail) = after_fin_height.roll(4, 6)
  (after_mouth, mouth) = after_tail.roll(1, 3)
  (after_stripes, stripes) = after_mouth.roll(1, 3)
  y = base - tall - up

  var on = after_stripes.oval(:ink, x, y, long, tall)
  on = on.wedge(x + fin_x + 3, y - tall - fin_height, x + fin_x - 3, x + fin_x + 3, y - tall + 1)
  on = on.with_tail(6, x, y, long, tail)
  on = on.box(:paper, x - long + 3, y - 2, 2, 2)
  on = on.box(:paper, x - long, y + 1, mouth + 1, 1)
  on.grid(:paper, repeats(0, x, x + 2 * (stripes - 1), 2, 1), y - 1, y + tall - 2)
}

spec fn Easel.with_tail(self, count: Int, x: Int, y: Int, long: Int, tail: Int) -> Easel {
  if count <= 0 { return self }
  on = @with_tail(count - 1, x, y, long, tail)
  step = count - 1
  on.box(:ink, x + long + step, y - step, Int(step < tail), 2 * step + 1)
}

spec fn Easel.with_ground(self, base: Int) -> Easel {
  opaque

  (die, (high, middle, low)) = terrain(@die, 0, (0, 0, 0))
  var on = Easel { picture: @picture, die }
  on = on.grid(:ink, high, base, side)
  on = on.grid(:ink, middle, base + 1, side)
  on.grid(:ink, low, base + 2, side)
}

// Adds the columns from `left` on to those of the ground's three levels.
spec fn terrain(die: Die, left: Int, levels: (u32, u32, u32)) -> (Die, (u32, u32, u32)) {
  decreases max(side - left, 0)

  if left >= side { return (die, levels) }
  (next, width) = die.roll(2, 6)
  (last, drop) = next.roll(0, 2)
  columns = spanned(left, left + width)
  terrain(
    last,
    min(left + width, side),
    (
      levels.0 | if drop == 0 { columns } else { 0 },
      levels.1 | if drop == 1 { columns } else { 0 },
      levels.2 | if drop == 2 { columns } else { 0 },
    ),
  )
}

spec fn Easel.with_sky(self) -> Easel {
  opaque

  (after_tall, tall) = @roll(1, 2)
  (after_x, x) = after_tall.roll(23, 28)
  (after_y, y) = after_x.roll(1, 5)
  (after_wide, wide) = after_y.roll(2, tall + 2)
  var on = after_wide.oval(:ink, x, y, wide, tall)

  (after_stars, stars) = on.roll(1, 3)
  after_stars.with_stars(3, stars)
}

spec fn Easel.with_stars(self, count: Int, stars: Int) -> Easel {
  if count <= 0 { return self }
  on = @with_stars(count - 1, stars)
  star = count - 1
  (after_star_x, star_x) = on.roll_if(star < stars, 0, side - 1)
  (after_star_y, star_y) = after_star_x.roll_if(star < stars, 0, 5)
  after_star_y.box(:ink, star_x, star_y, 1, Int(star < stars))
}
