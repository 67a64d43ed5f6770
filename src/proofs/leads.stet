// What it means for no lead to be overlooked.
part of leads

spec fn are_of_two(pairs: [Pair]) -> Bool {
  every pair in pairs { pair.first < pair.second }
}

// These are the sketches of some two pictures that look alike.
spec fn are_alike(ours: Sketch, theirs: Sketch, threshold: Int) -> Bool {
  opaque

  any a: Picture, b: Picture {
    ours.is_of(a)
      and theirs.is_of(b)
      and looks_alike(a, b, threshold)
      and looks_alike(b, a, threshold)
  }
}

// Two slots, in either order, are among the pairs if their puzzles could be close.
pub spec fn has_lead(pairs: [Pair], sketches: [Sketch], a: u32, b: u32, threshold: Int) -> Bool {
  (first, second) = (min(a, b), max(a, b))
  if first < second < sketches.size and are_alike(sketches[first], sketches[second], threshold) {
    pairs.has(Pair { first, second })
  } else {
    true
  }
}

spec fn has_all_leads(pairs: [Pair], sketches: [Sketch], bucket: [u32], threshold: Int) -> Bool {
  every a in bucket {
    every b in bucket { has_lead(pairs, sketches, a, b, threshold) }
  }
}

pub spec fn has_bucket(
  pairs: [Pair],
  sketches: [Sketch],
  bucket: [u32],
  threshold: Int,
  reach: Int,
) -> Bool {
  bucket.size > reach + 1 or has_all_leads(pairs, sketches, bucket, threshold)
}

spec fn appears_from(slots: [u32], start: Int, end: Int, bucket: [u32]) -> Bool {
  0 <= start <= end <= slots.size and slots[start..end] == bucket
}
