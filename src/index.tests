import ./fixtures
import ./ranking
import ./sorter { block_size }
import ./generator

test "a puzzle's key chooses its bucket in each band" (seeds: List<u8>) {
  pictures = seeds.map(seed => fixtures.scene(seed)).first_items(batch_capacity).list()
  index = fixtures.index_of(pictures)
  var signer = Signer.new(), sketches = List.filled(pictures.size, Sketch.blank())
  signer.sign(fixtures.batch_of(pictures), edit sketches)
  for band in 0..band_count {
    expect index.homes(band, 0, index.count()) == List.filled_by(pictures.size, at => {
      u32(ranking.hash(signer.keys[band][at / 16][at % 16]).mul_high(u64(pictures.size)))
    })
  }
}

test "the index takes 95 bytes a puzzle at this size, and unrelated puzzles are spread out" {
  index = fixtures.index_of(List.filled_by(500, seed => fixtures.scene(u64(seed))))
  expect index.size_in_bytes() / 500 == 95
  for band in 0..band_count {
    for _, sharers in index.homes(band, 0, index.count()).group_by(home => home) {
      expect sharers.size < 10
    }
  }
}

test "a generated catalog's slots hold their own puzzles' sketches and buckets" {
  (puzzles, order) = generator.generate(generator.Recipe {
    count: each(1, 511, 1300),
    copy_percent: 20,
    max_edits: 9,
    seed: 4,
  })

  index = fixtures.indexed(puzzles, order)
  in_slot_order = fixtures.index_of(puzzles.pictures(index.ids))
  expect index.ids.sorted() == List.filled_by(puzzles.count, id => u32(id))
  expect index.sketches == in_slot_order.sketches
  for band in 0..band_count {
    expect index.homes(band, 0, index.count()) == in_slot_order.homes(band, 0, index.count())
  }
}

fn expect_each_in_its_home(pictures: [Picture], bands: [Band]) {
  index = fixtures.index_of(pictures)
  var sorter = Sorter.new(pictures.size, pictures.size)
  for band in bands {
    index.load_band(band, edit sorter)
    var found_in = List.filled(pictures.size, List<Int>()), first_bucket = 0
    for number in 0..sorter.part_count() {
      part = sorter.part(number)
      for bucket in 0..part.buckets.count() {
        for place in part.buckets.bucket(bucket) {
          found_in[part.items[place]].push(first_bucket + bucket)
        }
      }

      first_bucket += part.buckets.count()
    }

    homes = index.homes(band, 0, pictures.size)
    var home_of = Map<Picture, u32>()
    for slot, picture in pictures {
      expect found_in[slot] == [Int(homes[slot])]
      expect homes[slot] == home_of.get_or_insert(picture, homes[slot])
    }
  }
}

// Small seeds often repeat, which makes identical puzzles.
test "each puzzle sits in exactly one bucket per band, with all that are identical" (
  seeds: List<u8>,
) {
  expect_each_in_its_home(
    seeds.map(seed => fixtures.scene(seed)),
    List.filled_by(band_count, band => band),
  )
}

test "each puzzle sits in one bucket per band across several blocks, the last of them short" {
  scenes = List.filled_by(700, seed => fixtures.scene(u64(seed)))
  pictures = List.filled_by(2 * block_size + 700, at => scenes[at / 24 % 700])
  expect_each_in_its_home(pictures, [0, band_count - 1])
}
