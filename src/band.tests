import ./picture { Picture }
import ./plain

fn expect_each_in_its_home(pictures: [Picture], part_bits: PartBits, numbers: [Int]) {
  index = plain.index_of(pictures)
  var band = Band.with_parts(pictures.size, part_bits)
  for number in numbers {
    band.load(index, number)
    var found_in = List.filled(pictures.size, List<Int>())
    for part_number in 0..band.part_count {
      part = band.part(part_number)
      for bucket in 0..part.buckets.count() {
        for place in part.buckets.bucket(bucket) {
          found_in[part.slots[place]].push((part_number << part_bits) + bucket)
        }
      }
    }

    homes = index.all_homes(number)
    var home_of = Map<Picture, u32>()
    for puzzle, picture in pictures {
      expect found_in[puzzle] == [Int(homes[puzzle])]
      expect homes[puzzle] == home_of.get_or_insert(picture, homes[puzzle])
    }
  }
}

// Small seeds often repeat, which makes identical puzzles.
test "each puzzle sits in exactly one bucket per band, with all that are identical" (
  seeds: List<u8>,
  part_bits: PartBits,
) {
  pictures = seeds.map(seed => plain.scene(seed))
  expect_each_in_its_home(pictures, part_bits, List.filled_by(band_count, number => number))
}

test "so it does when there are several blocks, and the last is short" {
  scenes = List.filled_by(700, seed => plain.scene(u64(seed)))
  pictures = List.filled_by(block_size + 700, at => scenes[at / 24 % 700])
  expect_each_in_its_home(pictures, 10, [0, band_count - 1])
}
