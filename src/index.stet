// The index: every puzzle's signature, and the buckets that its bands choose.
import parallel
import ./buckets { Buckets }
import ./catalog { max_puzzles }
import ./picture { Picture }
import ./signature { Key, Signature, band_count }

pub type Index { pub readonly signatures: List<Signature>, pub readonly bands: List<Buckets> }

pub fn Index.of(pictures: [Picture]) -> Index {
  require pictures.size <= max_puzzles

  signatures = parallel.map(pictures, picture => signature.of(picture))
  bands = parallel.filled_by(band_count, band => pack_band(signatures, band))
  Index { signatures, bands }
}

// A band has as many buckets as there are puzzles, so a puzzle has about one neighbor by chance.
fn pack_band(signatures: [Signature], band: Int) -> Buckets {
  homes = signatures.map(keys => home(keys[band], signatures.size))
  Buckets.pack(homes, signatures.size)
}

fn home(key: Key, bucket_count: Size) -> u32 {
  u32(signature.hash(key).mul_high(u64(bucket_count)))
}

pub fn Index.size_in_bytes(self) -> Int {
  4 * band_count * @signatures.size + @bands.sum(band => band.size_in_bytes())
}
