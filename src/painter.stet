// Paints a generated catalog's puzzles.
//
// It holds no picture, but only how each copy differs from its original. A picture is painted again
// whenever it's wanted, which takes about as long as a cache miss.
part proofs/painter

import ./changes { Changes }
import ./picture { Picture }
import ./plants { Plants }
import ./scenes { Group, Painting, scene }

pub data Painter { seed: u64, plants: Plants, changes: Changes }

// How to paint some puzzles, a group at a time. A group has places in the list of their ids.
pub data Plan {
  groups: List<Group>,
  // For each place, the scene that it starts as, and if that's another puzzle's, the plant that
  // alters it. Pictures that are stored need neither.
  scene_ids: List<u32> = [],
  plant_numbers: List<u32> = [],
}

pub fn Painter.plan(self, ids: [u32]) -> Plan {
  claim result.has_just_the_places(ids.size) and @can_follow(result, ids)

  var scene_ids = ids.list(), plant_numbers = List.filled(ids.size, u32(0))
  copies = @plants.copies_among(ids)
  for done, (at, number) in copies {
    // Each place starts as the right scene, unless it has a copy that is still to come.
    invariant every place, id in ids {
      @starts_as(id, scene_ids[place], plant_numbers[place])
        or (scene_ids[place] == id and every n in 0..done { copies[n].0 != place })
    }

    (scene_ids[at], plant_numbers[at]) = (@plants.list[number].original, number)
    @changes.prefetch(number)
  }

  Plan { groups: scenes.groups_of(@seed, scene_ids), scene_ids, plant_numbers }
}

// Paints one of a plan's groups.
pub inline fn Painter.paint(self, ids: [u32], plan: Plan, number: Size, edit painting: Painting) {
  require number < plan.groups.size
  proved require plan.has_just_the_places(ids.size), @can_follow(plan, ids)
  claim painting.size == plan.groups[number].size and painting.places == plan.groups[number].places
  claim every k in 0..painting.size { painting.canvas.lane(k) == @picture(ids[painting.places[k]]) }

  group = plan.groups[number]
  scenes.paint(@seed, plan.scene_ids, group, edit painting)
  for k in 0..group.size {
    invariant every j in k..group.size {
      painting.canvas.lane(j) == scene(@seed, plan.scene_ids[group.places[j]])
    }

    at = group.places[k]
    if plan.scene_ids[at] != ids[at] {
      @changes.apply(plan.plant_numbers[at], edit painting.canvas, k)
    }

    prove painting.canvas.lane(k) == @picture(ids[at])
  }
}

pub simd fn Painter.pictures(self, ids: [u32]) -> List<Picture> {
  claim result.size == ids.size and every at, id in ids { result[at] == @picture(id) }

  var pictures = List.filled(ids.size, Picture.blank()), painting = Painting {}
  plan = @plan(ids)
  for number in 0..plan.groups.size {
    invariant every at, id in ids {
      pictures[at] == @picture(id) or every done in 0..number { not plan.groups[done].has(at) }
    }

    @paint(ids, plan, number, edit painting)
    painting.copy_to(edit pictures)
  }

  pictures
}
