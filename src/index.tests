import ./plain
import ./ranking

test "a puzzle's key chooses its bucket in each band" (seeds: List<u8>) {
  pictures = seeds.map(seed => plain.scene(seed)).first_items(batch_capacity).list()
  index = plain.index_of(pictures)
  var signer = Signer.new(), sketches = List.filled(pictures.size, Sketch.blank())
  signer.sign(plain.batch_of(pictures), edit sketches)
  for band in 0..band_count {
    expect index.all_homes(band) == List.filled_by(pictures.size, at => {
      u32(ranking.hash(signer.keys[band][at / 16][at % 16]).mul_high(u64(pictures.size)))
    })
  }
}

test "the index takes 95 bytes a puzzle at this size, and unrelated puzzles are spread out" {
  index = plain.index_of(List.filled_by(500, seed => plain.scene(u64(seed))))
  expect index.size_in_bytes() / 500 == 95
  for band in 0..band_count {
    for _, sharers in index.all_homes(band).group_by(home => home) { expect sharers.size < 10 }
  }
}

test "a generated catalog's slots hold their own puzzles' sketches and buckets" {
  (puzzles, order) = catalog.generate(catalog.Recipe {
    count: each(1, 511, 1300),
    copy_percent: 20,
    max_edits: 9,
    seed: 4,
  })

  index = plain.indexed(puzzles, order)
  in_slot_order = plain.index_of(puzzles.pictures(index.ids))
  expect index.ids.sorted() == List.filled_by(puzzles.count, id => u32(id))
  expect index.sketches == in_slot_order.sketches
  for band in 0..band_count {
    expect index.all_homes(band) == in_slot_order.all_homes(band)
  }
}
