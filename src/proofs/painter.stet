// What a generated puzzle's picture is, and what makes a plan right for painting it.
part of painter

pub spec fn Painter.picture(self, id: u32) -> Picture {
  opaque

  original = @scene_id(id)
  if original == id { return scene(@seed, id) }
  @changes.applied(@plants.number_of(id) else 0, scene(@seed, original))
}

// A copy starts as its original's scene.
spec fn Painter.scene_id(self, id: u32) -> u32 {
  number = @plants.number_of(id) else return id
  @plants.list.get(number)?.original else id
}

spec fn Painter.starts_as(self, id: u32, scene_id: u32, plant_number: u32) -> Bool {
  scene_id == @scene_id(id) and (scene_id == id or @plants.number_of(id) == plant_number)
}

pub spec fn Painter.can_follow(self, plan: Plan, ids: [u32]) -> Bool {
  plan.scene_ids.size == ids.size
    and plan.plant_numbers.size == ids.size
    and (every at, id in ids { @starts_as(id, plan.scene_ids[at], plan.plant_numbers[at]) })
    and every group in plan.groups { group.is_among(@seed, plan.scene_ids) }
}

// Its groups have each place in a list of that many, and no other.
pub spec fn Plan.has_just_the_places(self, count: Int) -> Bool {
  (every group in @groups {
    every k in 0..group.size { group.places[k] < count }
  })
    and every place in 0..count {
      any group in @groups { group.has(place) }
    }
}
