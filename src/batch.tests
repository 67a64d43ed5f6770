test "transposing swaps the place of a number with the place of a bit" (numbers: Column) {
  var planes = copy numbers
  transpose(sheet => numbers[sheet], edit planes)
  k = each(0, 7, 15)
  for sheet in 0..32 {
    for bit in 0..32 {
      expect (planes[bit][k] >> sheet) & 1 == (numbers[sheet][k] >> bit) & 1
    }
  }
}

test "the chosen pictures are visited in order, in batches that are full apart from the last" (
  choices: List<u16>,
) {
  var filling = Batch.new()
  var canvas = Canvas.blank()
  var expected = List<u32>()
  var batches = List<List<u32>>()
  for number, which in choices + List.filled(40, 0xfffd) {
    ids = lanes.words(k => u32(16 * number + k))
    for k in 0..lane_count {
      canvas.rows[number % side][k] = ids[k]
      if (which >> k) & 1 == 1 { expected.push(ids[k]) }
    }

    filling.add(ids, canvas, which, members => batches.push(checked_ids(members)))
  }

  filling.flush(members => batches.push(checked_ids(members)))
  expect batches == expected.chunks(batch_capacity).map(chunk => chunk.list())
}

// Each picture has its id on one row.
fn checked_ids(members: Batch) -> List<u32> {
  for at, id in members.members() {
    picture = members.canvas(at / lane_count).picture(at % lane_count)
    expect picture.rows[id / 16 % side] == id
    expect members.patch_counts[at / lane_count][at % lane_count]
      == patches.Patches.of(picture).size
  }

  members.members().list()
}
