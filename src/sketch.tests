import ./fixtures
import ./picture { Picture }
import ./plain
import ./ranking { hash }

fn plain_sketch(picture: Picture) -> Sketch {
  var sketch = Sketch.blank()
  for patch in plain.patch_set(picture) {
    (bin, digit) = (Int(hash(patch).mul_high(192)), hash(patch) % 16)
    bit = bin / 2 * 5 + if digit < 13 { bin % 2 * 2 + Int(digit >= 7) } else { 4 }
    sketch.words[bit / 32] ^= u32(1) << (bit % 32)
    sketch.words[parity_words] += 1
  }

  sketch
}

// Checks the pair at the highest threshold that it meets.
fn expect_kept(a: Picture, b: Picture) {
  sketches = fixtures.index_of([a, b]).sketches
  expect sketches == [plain_sketch(a), plain_sketch(b)]
  (shared, total) = plain.shared_and_total(plain.patch_set(a), plain.patch_set(b))
  threshold = Percent.of(if total == 0 { 100 } else { 100 * shared / total }) else return
  expect sketches[0].may_meet(sketches[1], threshold)
}

test "sketches never rule out a close pair" (a: Picture, b: Picture) { expect_kept(a, b) }

test "sketches never rule out a scene and its close copy" (seed: u64, cells: List<Size>) {
  expect_kept(fixtures.scene(seed), fixtures.flipped(fixtures.scene(seed), cells))
}

test "sketches never rule out a pair that's exactly at the threshold" {
  dots: List<Size> = [40, 50, 400, 500]
  expect_kept(fixtures.flipped(Picture.blank(), dots), fixtures.flipped(Picture.blank(), dots[1..]))
  expect_kept(Picture.blank(), Picture.blank())
}

test "sketches rule out unrelated scenes" {
  sketches = fixtures.index_of(List.filled_by(100, seed => fixtures.scene(u64(seed)))).sketches
  expect sketches[1..].all(other => not sketches[0].may_meet(other, 75))
}
