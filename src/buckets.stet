// Buckets that are packed end to end in a flat array.
import ./catalog { max_puzzles }
import ./counting { size_of, start_of, starts_ascend }

// Bucket b holds members[starts[b]..starts[b + 1]].
pub type Buckets { pub readonly starts: List<u32>, pub readonly members: List<u32> }
  claim @starts.size > 0 and @starts[0] == 0 and @starts[@starts.size - 1] == @members.size
  claim every b in 0..@starts.size - 1 { @starts[b] <= @starts[b + 1] <= @members.size }

// Each puzzle is in its home bucket, just once, and the buckets hold nothing else.
pub spec fn Buckets.files(self, homes: [u32]) -> Bool {
  (every id, home in homes { home < @count() and @bucket(home).has(u32(id)) })
    and every number in 0..@count() { is_ascending_from(@bucket(number), homes, number) }
}

spec fn is_ascending_from(ids: [u32], homes: [u32], number: Int) -> Bool {
  every at, id in ids {
    id < homes.size and homes[id] == number and every before in 0..at { ids[before] < id }
  }
}

// Puts puzzle `id` in bucket homes[id], by a counting sort.
pub fn Buckets.pack(homes: [u32], bucket_count: Size) -> Buckets {
  require homes.size <= max_puzzles, every home in homes { home < bucket_count }
  claim result.count() == bucket_count
  claim result.files(homes)

  var starts = bucket_ends(homes, bucket_count)

  // Filling a bucket from the back moves its entry from the bucket's end to its start.
  var members = List.filled(homes.size, u32(0))

  // The proof remembers where each puzzle was put.
  spec var places = List.filled(homes.size, 0)
  proof starts_ascend(homes)
  for id, home in reverse homes {
    invariant every b in 0..=bucket_count {
      starts[b] == start_of(homes, b) + size_of(homes[..id], b)
    }

    invariant every b in 0..bucket_count {
      every at in starts[b]..start_of(homes, b + 1) {
        id <= members[at] < homes.size
          and homes[members[at]] == b
          and every before in starts[b]..at { members[before] < members[at] }
      }
    }

    invariant every done in id..homes.size {
      starts[homes[done]] <= places[done] < start_of(homes, homes[done] + 1)
        and members[places[done]] == done
    }

    starts[home] -= 1
    members[starts[home]] = u32(id)
    spec places[id] = starts[home]
  }

  Buckets { starts, members }
}

// Returns where each bucket will end, and that of an empty one after the last.
fn bucket_ends(homes: [u32], bucket_count: Size) -> List<u32> {
  require homes.size <= max_puzzles
  claim result.size == bucket_count + 1
  claim every b in 0..=bucket_count { result[b] == start_of(homes, b) + size_of(homes, b) }

  var ends = List.filled(bucket_count + 1, u32(0))
  for home in homes { ends[home] += 1 }

  for bucket in 0..bucket_count {
    invariant every b in 0..=bucket_count {
      ends[b] == size_of(homes, b) + if b <= bucket { start_of(homes, b) } else { 0 }
    }

    ends[bucket + 1] += ends[bucket]
  }

  ends
}

pub fn Buckets.count(self) -> Int { @starts.size - 1 }

pub spec fn Buckets.size_of(self, number: Int) -> u32 {
  require 0 <= number < @count()

  @starts[number + 1] - @starts[number]
}

pub fn Buckets.bucket(self, number: Int) -> [u32] { @members[@starts[number]..@starts[number + 1]] }
