// The index: every puzzle's signature, and the buckets that its bands choose.
import parallel
import ./batch { Batch, batch_capacity }
import ./buckets { Buckets }
import ./catalog { max_puzzles }
import ./picture { Picture }
import ./ranking
import ./signature { Key, Signer, band_count }

pub type Signature = [Key; band_count]

pub type Index { pub readonly signatures: List<Signature>, pub readonly bands: List<Buckets> }

// In every band, each puzzle is in just the bucket that its key chooses. Identical puzzles have the
// same keys.
pub spec fn Index.covers(self, pictures: [Picture]) -> Bool {
  pictures.size <= max_puzzles
    and @signatures.size == pictures.size
    and @bands.size == band_count
    and (every band in 0..band_count { @bands[band].files(homes(@signatures, band)) })
    and every a in 0..pictures.size {
      every b in 0..pictures.size {
        if pictures[a] == pictures[b] { @signatures[a] == @signatures[b] }
      }
    }
}

pub fn Index.of(pictures: [Picture]) -> Index {
  require pictures.size <= max_puzzles
  tested claim result.covers(pictures)

  var signatures = List.filled(pictures.size, [u32(0); band_count])
  signatures.parallel_chunks(32 * batch_capacity, (start, edit chunk) => {
    sign_all(pictures[start..start + chunk.size], edit chunk)
  })

  bands = parallel.filled_by(band_count, band => pack_band(signatures, band))
  Index { signatures, bands }
}

fn sign_all(pictures: [Picture], edit signatures: [Signature]) {
  var signer = Signer.new()
  for start in 0..pictures.size by batch_capacity {
    members = Batch.of(pictures[start..].first_items(batch_capacity))
    signer.sign(members)
    for at in 0..members.size {
      for band in 0..band_count {
        signatures[start + at][band] = signer.keys[band][at / 16][at % 16]
      }
    }
  }
}

// A band has as many buckets as there are puzzles, so a puzzle has about one neighbor by chance.
fn pack_band(signatures: [Signature], band: Int) -> Buckets {
  require 0 <= band < band_count, signatures.size <= max_puzzles
  claim result.files(homes(signatures, band))

  Buckets.pack(signatures.map(keys => home(keys[band], signatures.size)), signatures.size)
}

pub spec fn homes(signatures: [Signature], band: Int) -> [u32] {
  if 0 <= band < band_count and signatures.size <= max_puzzles {
    signatures.map(keys => home(keys[band], signatures.size))
  } else {
    []
  }
}

fn home(key: Key, bucket_count: Size) -> u32 { u32(ranking.hash(key).mul_high(u64(bucket_count))) }

pub fn Index.size_in_bytes(self) -> Int {
  4 * band_count * @signatures.size + @bands.sum(band => band.size_in_bytes())
}
