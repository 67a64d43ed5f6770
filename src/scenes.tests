import random
import ./plain_scenes

fn painted(seed: u64, ids: [u32]) -> List<Picture> {
  var pictures = List.filled(ids.size, Picture.blank())
  paint_each(seed, ids, (at, picture, _) => { pictures[at] = picture })
  pictures
}

fn plain_painted(seed: u64, ids: [u32]) -> List<Picture> {
  ids.map(id => {
    var rng = random.stream(seed, Int(id) + 1)
    plain_scenes.random_scene(edit rng)
  })
}

test "the scenes are the plain version's, whichever are painted together" (
  seed: u64,
  ids: List<u32>,
) {
  expect painted(seed, ids) == plain_painted(seed, ids)
}

test "a scene is neither nearly blank nor nearly solid" (seed: u64, id: u32) {
  inked = painted(seed, [id])[0].rows.sum(row => row.count_ones())
  expect side * side / 10 < inked < side * side * 4 / 5
}

test "a thousand scenes are all different, and are the plain version's" {
  ids = List.filled_by(1000, id => u32(id))
  expect Set.of(painted(1, ids)).size == 1000
  expect painted(1, ids) == plain_painted(1, ids)
}
