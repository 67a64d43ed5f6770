// One band's buckets, packed end to end in a flat array.
import ./catalog { max_puzzles }

// Bucket b holds members[starts[b]..starts[b + 1]].
pub type Buckets { pub readonly starts: List<u32>, pub readonly members: List<u32> }

// Puts puzzle `id` in bucket homes[id], by a counting sort.
pub fn Buckets.pack(homes: [u32], bucket_count: Size) -> Buckets {
  require homes.size <= max_puzzles, every home in homes { home < bucket_count }

  var starts = List.filled(bucket_count + 1, u32(0))
  for home in homes { starts[home] += 1 }
  for bucket in 0..bucket_count { starts[bucket + 1] += starts[bucket] }

  // Each entry is now where its bucket ends. Filling the bucket from the back moves it to the
  // start.
  var members = List.filled(homes.size, u32(0))
  for id, home in reverse homes {
    starts[home] -= 1
    members[starts[home]] = u32(id)
  }

  Buckets { starts, members }
}

pub fn Buckets.count(self) -> Int { @starts.size - 1 }

pub fn Buckets.bucket(self, number: Int) -> [u32] { @members[@starts[number]..@starts[number + 1]] }

pub fn Buckets.size_in_bytes(self) -> Int { 4 * (@starts.size + @members.size) }
