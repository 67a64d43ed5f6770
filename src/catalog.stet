// The puzzles of a run, which were either read from a file or generated.
//
// No generated picture is stored, but only how each copy differs from its original. It's painted
// again whenever it's wanted, which takes about as long as a cache miss.
import ./changes { Changes }
import ./label { Label }
import ./lanes { lane_count }
import ./picture { Picture, side }
import ./plants { Plants }
import ./scenes { Group, Painting, scene }

// A puzzle is known by its place in the catalog. The index keeps that in 32 bits.
pub const max_puzzles = 0xffff_ffff

pub type Count = Int where 1 <= it <= max_puzzles

pub type Catalog {
  pub readonly count: Size where it <= max_puzzles,
  pub readonly plants: Plants,
  changes: Changes,
  seed: u64,
  // This has every picture, or none.
  stored: List<Picture> = [],
  // A file's puzzles each have one, and generated puzzles have none.
  labels: List<Label> = [],
}
  claim @stored.size == 0 or @stored.size == @count

// A puzzle's picture. However and whenever it's painted, it comes out as this.
pub spec fn Catalog.picture(self, id: u32) -> Picture {
  opaque

  if not @stored.is_empty() { return @stored.get(id) else Picture.blank() }
  original = @scene_id(id)
  if original == id { return scene(@seed, id) }
  @changes.applied(@plants.number_of(id) else 0, scene(@seed, original))
}

// Every puzzle's picture.
pub spec fn Catalog.gallery(self) -> [Picture] {
  opaque

  claim result.size == @count and every id, picture in result { picture == @picture(u32(id)) }

  range_list(0, @count).map(id => @picture(u32(id)))
}

// A copy starts as its original's scene.
spec fn Catalog.scene_id(self, id: u32) -> u32 {
  number = @plants.number_of(id) else return id
  @plants.list.get(number)?.original else id
}

// How to paint some puzzles, a group at a time. A group has places in the list of their ids.
pub type Plan { pub readonly groups: List<Group>, scene_ids: List<u32>, plant_numbers: List<u32> }

// A core paints this many pictures at a time.
const chunk_size = 2048

pub fn Catalog.generated(
  count: Count,
  seed: u64,
  take plants: Plants,
  take changes: Changes,
) -> Catalog {
  Catalog { count, plants, changes, seed }
}

// A catalog of these pictures, with no plants.
pub fn Catalog.of(take pictures: List<Picture>, take labels: List<Label> = []) -> Catalog {
  plants = Plants.of([], pictures.size)
  Catalog {
    count: pictures.size,
    plants,
    changes: Changes.new(),
    seed: 0,
    stored: pictures,
    labels,
  }
}

pub fn Catalog.ids(self) -> List<u32> { List.filled_by(@count, id => u32(id)) }

// A generated puzzle's name is its number.
pub fn Catalog.name(self, id: u32) -> Text {
  if @labels.is_empty() { "{id}" } else { @labels[id].name }
}

pub fn Catalog.label(self, id: u32) -> Label {
  if @labels.is_empty() {
    Label { name: @name(id), width: side, height: side }
  } else {
    @labels[id]
  }
}

pub fn Catalog.plan(self, ids: [u32]) -> Plan {
  claim result.is_for(self, ids)
  claim every place in 0..ids.size {
    any group in result.groups { group.has(place) }
  }

  if not @stored.is_empty() {
    return Plan { groups: groups_in_order(ids.size), scene_ids: [], plant_numbers: [] }
  }

  var scene_ids = ids.list(), plant_numbers = List.filled(ids.size, u32(0))
  copies = @plants.copies_among(ids)
  for done, (at, number) in copies {
    invariant every place, id in ids {
      @starts_as(id, scene_ids[place], plant_numbers[place])
        or (scene_ids[place] == id and every n in 0..done { copies[n].0 != place })
    }

    (scene_ids[at], plant_numbers[at]) = (@plants.list[number].original, number)
    @changes.prefetch(number)
  }

  Plan { groups: scenes.groups_of(@seed, scene_ids), scene_ids, plant_numbers }
}

fn groups_in_order(count: Size) -> List<Group> {
  claim every group in result {
    every k in 0..group.size { group.places[k] < count }
  }

  claim every place in 0..count {
    any group in result { group.has(place) }
  }

  var groups = List<Group>()
  for number in 0..count.ceil_div(lane_count) {
    invariant groups.size == number

    invariant every place in 0..min(number * lane_count, count) {
      place % lane_count < groups[place / lane_count].size
        and groups[place / lane_count].places[place % lane_count] == place
    }

    first = number * lane_count
    groups.push(Group {
      places: lanes.words(k => u32(first + k)),
      size: min(lane_count, count - first),
    })
  }

  groups
}

spec fn Catalog.starts_as(self, id: u32, scene_id: u32, plant_number: u32) -> Bool {
  scene_id == @scene_id(id) and (scene_id == id or @plants.number_of(id) == plant_number)
}

pub spec fn Plan.is_for(self, puzzles: Catalog, ids: [u32]) -> Bool {
  (every group in @groups {
    every k in 0..group.size { group.places[k] < ids.size }
  })
    and if puzzles.stored.is_empty() {
      @scene_ids.size == ids.size
        and @plant_numbers.size == ids.size
        and (every at, id in ids { puzzles.starts_as(id, @scene_ids[at], @plant_numbers[at]) })
        and every group in @groups { group.is_among(puzzles.seed, @scene_ids) }
    }
}

// Paints one of a plan's groups.
pub inline fn Catalog.paint(self, ids: [u32], plan: Plan, number: Size, edit painting: Painting) {
  require number < plan.groups.size
  proved require plan.is_for(self, ids)
  claim painting.size == plan.groups[number].size and painting.places == plan.groups[number].places
  claim every k in 0..painting.size { painting.canvas.lane(k) == @picture(ids[painting.places[k]]) }

  group = plan.groups[number]
  if not @stored.is_empty() {
    (painting.places, painting.size, painting.mirrored) = (group.places, group.size, 0)
    for k in 0..group.size {
      painting.canvas.set_picture(k, @stored[ids[group.places[k]]])
    }

    return
  }

  scenes.paint(@seed, plan.scene_ids, group, edit painting)
  for k in 0..group.size {
    invariant every j in k..group.size {
      painting.canvas.lane(j) == scene(@seed, plan.scene_ids[group.places[j]])
    }

    at = group.places[k]
    if plan.scene_ids[at] != ids[at] {
      @changes.apply(plan.plant_numbers[at], edit painting.canvas, k)
    }

    prove painting.canvas.lane(k) == @picture(ids[at])
  }
}

pub simd fn Catalog.pictures(self, ids: [u32]) -> List<Picture> {
  claim result.size == ids.size and every at, id in ids { result[at] == @picture(id) }

  if not @stored.is_empty() { return ids.map(id => @stored[id]) }

  var pictures = List.filled(ids.size, Picture.blank()), painting = Painting {}
  plan = @plan(ids)
  for number in 0..plan.groups.size {
    invariant every at, id in ids {
      pictures[at] == @picture(id) or every done in 0..number { not plan.groups[done].has(at) }
    }

    @paint(ids, plan, number, edit painting)
    painting.copy_to(edit pictures)
  }

  pictures
}

pub fn Catalog.all_pictures(self) -> List<Picture> {
  claim result.size == @count and every id, picture in result { picture == @picture(u32(id)) }

  var pictures = List.filled(@count, Picture.blank())
  pictures.parallel_chunks(chunk_size, (start, edit chunk) => {
    chunk.copy_from(@pictures(List.filled_by(chunk.size, at => u32(start + at))))
  })

  pictures
}

pub fn Catalog.has_stored_pictures(self) -> Bool { not @stored.is_empty() }

// Stores every picture, for when they'll each be wanted many times.
pub fn Catalog.store_pictures(edit self) {
  claim @count == old @count and @gallery() == (old self).gallery()

  if @stored.is_empty() { @stored = @all_pictures() }
}

// Makes a plant's copy from its original.
pub inline fn Catalog.altered(self, plant_number: Size, take picture: Picture) -> Picture {
  @changes.altered(plant_number, picture)
}
