// The terms in which a counting sort is proved. This is only for claims to use.

// How many items belong in a bucket, if item i belongs in homes[i].
pub spec fn size_of(homes: [u32], bucket: Int) -> Int { homes.count(home => home == bucket) }

// How many belong in the buckets before it.
pub spec fn start_of(homes: [u32], bucket: Int) -> Int { homes.count(home => home < bucket) }

pub proof fn starts_ascend(homes: [u32]) {
  claim every b: Int {
    start_of(homes, b + 1) == start_of(homes, b) + size_of(homes, b)
  }

  claim every a: Int, b: Int {
    if a < b { start_of(homes, a + 1) <= start_of(homes, b) }
  }

  if homes.size > 0 { starts_ascend(homes[..homes.size - 1]) }
}
