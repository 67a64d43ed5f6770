import random
import ./plain_scenes

fn painted(seed: u64, ids: [u32]) -> List<Picture> {
  var pictures = List.filled(ids.size, Picture.blank())
  paint_all(seed, ids, edit pictures)
  pictures
}

fn plain_painted(seed: u64, ids: [u32]) -> List<Picture> {
  ids.map(id => {
    var rng = random.stream(seed, Int(id) + 1)
    plain_scenes.random_scene(edit rng)
  })
}

test "the scenes are the plain version's, whichever are painted together" (
  seed: u64,
  ids: List<u32>,
) {
  expect painted(seed, ids) == plain_painted(seed, ids)
}

test "a scene is neither nearly blank nor nearly solid" (seed: u64, id: u32) {
  inked = painted(seed, [id])[0].rows.sum(row => row.count_ones())
  expect side * side / 10 < inked < side * side * 4 / 5
}

test "a thousand scenes are all different, and are the plain version's" {
  ids = List.filled_by(1000, id => u32(id))
  expect Set.of(painted(1, ids)).size == 1000
  expect painted(1, ids) == plain_painted(1, ids)
}

test "scenes of one kind are more alike than others" {
  ids = List.filled_by(8000, id => u32(id))
  kinds = ids.chunks(lane_count).list().flat_map(chunk => kinds_of(1, chunk).list())
  expect kinds.all(kind => kind < kind_count)
  expect differing_cells(ids.sorted_by(id => kinds[id])) < differing_cells(ids) * 3 / 4
}

// How far each scene is from the last one that faces its way.
fn differing_cells(ids: [u32]) -> Int {
  var last = [Picture.blank(); 2], total = 0, painting = Painting {}
  for group in groups_of(1, ids) {
    paint(1, ids, group, edit painting)
    for k in 0..painting.size {
      picture = painting.canvas.picture(k)
      edit other = last[Int((painting.mirrored >> k) & 1)]
      for y in 0..side { total += (picture.rows[y] ^ other.rows[y]).count_ones() }
      other = picture
    }
  }

  total
}
