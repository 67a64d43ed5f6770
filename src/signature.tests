import ./fixtures
import ./patches { Patches }
import ./picture { Picture }
import ./plain
import ./ranking { hash }

// For each picture, one number for each bin.
fn digits_with(edit signer: Signer, pictures: [Picture]) -> List<List<u32>> {
  var sketches = List.filled(pictures.size, Sketch.blank())
  signer.sign(fixtures.batch_of(pictures), edit sketches)
  List.filled_by(pictures.size, at => {
    signer.keys.flat_map(keys => {
      List.filled_by(8, place => (keys[at / 16][at % 16] >> (4 * place)) & 15)
    })
  })
}

fn digits(pictures: [Picture]) -> List<List<u32>> {
  var signer = Signer.new()
  digits_with(edit signer, pictures)
}

fn plain_digits(picture: Picture) -> List<u32> {
  var bins = Map<Int, List<u32>>()
  for patch in plain.patch_set(picture) {
    bin = Int((i128(hash(patch)) * 192) >> 64)
    bins.get_or_insert(bin, []).push(u32(hash(patch) % (1 << 31)))
  }

  if bins.is_empty() { return List.filled(192, 15) }
  List.filled_by(192, bin => {
    choices = [bin] + lenders[bin].map(lender => Int(lender))
    source = choices.first_where(choice => bins.has(choice)) else panic("every bin is a lender")
    bins[source].sorted()[0] % 16
  })
}

fn agreement(a: Picture, b: Picture) -> F64 {
  [ours, theirs] = digits([a, b]) else panic("two pictures")
  F64(List.filled_by(192, bin => Int(ours[bin] == theirs[bin])).sum()) / 192.0
}

test "a scene's signature is the plain version's" (seed: u64) {
  expect digits([fixtures.scene(seed)]) == [plain_digits(fixtures.scene(seed))]
}

test "a signature whose bins mostly borrow is the plain version's" (cells: List<Size>) {
  picture = fixtures.flipped(Picture.blank(), cells.first_items(3))
  expect digits([picture]) == [plain_digits(picture)]
}

test "pictures that are signed together get the plain version's signatures" (
  pictures: List<Picture>,
) {
  few = pictures.first_items(4)
  expect digits(few) == few.map(picture => plain_digits(picture))
}

test "a full batch, and a smaller one after it, get the plain version's signatures" {
  var signer = Signer.new()
  scenes = List.filled_by(510, seed => fixtures.scene(u64(seed)))
  for pictures in [scenes + [Picture.blank(), fixtures.solid()], copy scenes[100..120]] {
    expect digits_with(edit signer, pictures) == pictures.map(picture => plain_digits(picture))
  }
}

test "every bin can borrow from every other" {
  expect lenders.all(order => Set.of(order).size == bin_count)
}

// Four bits also agree by chance, one time in 16. The mean of 100 pairs has a standard error of
// about 0.004.
test "signatures agree as often as their pictures' similarity predicts" {
  edits = each(2, 8, 30)
  var rng = random.new(edits), excess = 0.0
  for seed in 0..100 {
    original = fixtures.scene(u64(seed))
    altered = fixtures.flipped(original, List.filled_by(edits, _ => rng.below(900)))
    overlap = Patches.of(original).overlap(Patches.of(altered))
    similarity = F64(overlap.shared) / F64(overlap.total)
    excess += agreement(original, altered) - (similarity + (1.0 - similarity) / 16.0)
  }

  expect (excess / 100.0).abs() < 0.015
}

// Without borrowing, their empty bins would make them agree in nine bins out of ten.
test "sparse pictures with nothing in common don't agree" {
  dots = List.filled_by(21, k => fixtures.flipped(Picture.blank(), [k * 41]))
  expect List.filled_by(20, k => agreement(dots[k], dots[k + 1])).sum() / 20.0 < 0.1
}
