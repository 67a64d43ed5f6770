// The puzzles of a run, which were either read from a file or generated.
part proofs/catalog

import ./label { Label }
import ./lanes { lane_count }
import ./painter { Painter, Plan }
import ./picture { Picture, side }
import ./scenes { Group, Painting }

// A puzzle is known by its place in the catalog. The index keeps that in 32 bits.
pub const max_puzzles = 0xffff_ffff

pub type Count = Int where 1 <= it <= max_puzzles

pub type Catalog { pub readonly count: Size where it <= max_puzzles, source: Source }
  claim @source.has_all(@count)

// A generated catalog's pictures are painted when they're wanted, until they've been stored.
type Source =
  | file(stored: List<Picture>, labels: List<Label>)
  | generated(painter: Painter, stored: List<Picture>?)

// A core paints this many pictures at a time.
const chunk_size = 2048

pub fn Catalog.of_file(take pictures: List<Picture>, take labels: List<Label>) -> Catalog {
  require labels.size == pictures.size

  Catalog { count: pictures.size, source: :file(pictures, labels) }
}

pub fn Catalog.generated(count: Count, take painter: Painter) -> Catalog {
  Catalog { count, source: :generated(painter, none) }
}

// Only a generated catalog has one.
pub fn Catalog.painter(self) -> read Painter? {
  match @source {
    :file(_, _) => none
    :generated(painter, _) => painter
  }
}

pub fn Catalog.ids(self) -> List<u32> { List.filled_by(@count, id => u32(id)) }

pub fn Catalog.name(self, id: u32) -> Text {
  match @source {
    :file(_, labels) => labels[id].name
    :generated(_, _) => "{id}"
  }
}

pub fn Catalog.label(self, id: u32) -> Label {
  match @source {
    :file(_, labels) => labels[id]
    :generated(_, _) => Label { name: @name(id), width: side, height: side }
  }
}

pub fn Catalog.plan(self, ids: [u32]) -> Plan {
  claim @can_follow(result, ids)

  match @source {
    :file(_, _) | :generated(_, some(_)) => Plan { groups: groups_in_order(ids.size) }
    :generated(painter, none) => painter.plan(ids)
  }
}

fn groups_in_order(count: Size) -> List<Group> {
  claim every group in result {
    every k in 0..group.size { group.places[k] < count }
  }

  claim every place in 0..count {
    any group in result { group.has(place) }
  }

  var groups = List<Group>()
  for number in 0..count.ceil_div(lane_count) {
    invariant groups.size == number

    invariant every place in 0..min(number * lane_count, count) {
      place % lane_count < groups[place / lane_count].size
        and groups[place / lane_count].places[place % lane_count] == place
    }

    first = number * lane_count
    groups.push(Group {
      places: lanes.words(k => u32(first + k)),
      size: min(lane_count, count - first),
    })
  }

  groups
}

// Puts the pictures of one of a plan's groups in a painting.
pub inline fn Catalog.paint(self, ids: [u32], plan: Plan, number: Size, edit painting: Painting) {
  require number < plan.groups.size
  proved require @can_follow(plan, ids)
  claim painting.size == plan.groups[number].size and painting.places == plan.groups[number].places
  claim every k in 0..painting.size { painting.canvas.lane(k) == @picture(ids[painting.places[k]]) }

  match @source {
    :file(stored, _) | :generated(_, some(stored)) => {
      group = plan.groups[number]
      (painting.places, painting.size, painting.mirrored) = (group.places, group.size, 0)
      for k in 0..group.size { painting.canvas.set_picture(k, stored[ids[group.places[k]]]) }
    }
    :generated(painter, none) => painter.paint(ids, plan, number, edit painting)
  }
}

pub simd fn Catalog.pictures(self, ids: [u32]) -> List<Picture> {
  claim result.size == ids.size and every at, id in ids { result[at] == @picture(id) }

  match @source {
    :file(stored, _) | :generated(_, some(stored)) => ids.map(id => stored[id])
    :generated(painter, none) => painter.pictures(ids)
  }
}

pub fn Catalog.all_pictures(self) -> List<Picture> {
  claim result.size == @count and every id, picture in result { picture == @picture(u32(id)) }

  var pictures = List.filled(@count, Picture.blank())
  pictures.parallel_chunks(chunk_size, (start, edit chunk) => {
    chunk.copy_from(@pictures(List.filled_by(chunk.size, at => u32(start + at))))
  })

  pictures
}

pub fn Catalog.has_stored_pictures(self) -> Bool { @source is not :generated(_, none) }

// Stores every picture, for when they'll each be wanted many times.
pub fn Catalog.store_pictures(edit self) {
  claim @count == old @count and @gallery() == (old self).gallery()

  if @has_stored_pictures() { return }
  pictures = @all_pictures()
  if edit @source is :generated(_, stored) { stored = pictures }
}
