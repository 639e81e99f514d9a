// Narrows a search of some sorted keys to a few of them, with a single lookup.

import ./partitions { distance }

// Keys that are evenly spread fall this many to a bucket, or up to twice as many.
const keys_per_bucket = 2

// Bucket b covers the numbers whose distance from `lowest`, shifted right, is b. `starts[b]` is how
// many keys are in earlier buckets, and there's one more item, for the end of the last bucket.
pub type Directory { lowest: Int, shift: Int, starts: List<Size> } where 0 <= shift < 64

// The keys are `key(0)` up to `key(count - 1)`, and mustn't decrease.
pub fn Directory.new(count: Size, key: fn(Int) -> Int) -> Directory {
  if count == 0 { return Directory { lowest: 0, shift: 0, starts: [0] } }

  lowest = key(0)
  span = distance(lowest, key(count - 1))
  most_buckets = max(count / keys_per_bucket, 2)
  var shift = 0
  while span >> shift >= most_buckets { shift += 1 }

  var starts = List<Size>()
  starts.reserve_exact(Int(span >> shift) + 2)
  for i in 0..count {
    starts.grow_to(Int(distance(lowest, key(i)) >> shift) + 1, i)
  }

  starts.push(count)
  Directory { lowest, shift, starts }
}

pub fn Directory.size_in_bytes(self) -> Int { 8 * @starts.size }

// Returns how many keys are below the target. `key` has to be the function that `new` was given.
pub inline fn Directory.count_below(self, target: Int, key: fn(Int) -> Int) -> Size {
  if target <= @lowest { return 0 }

  bucket = distance(@lowest, target) >> @shift
  if bucket >= @starts.size - 1 { return @starts[@starts.size - 1] }

  var below = @starts[Int(bucket)]
  var left = @starts[Int(bucket) + 1] - below
  while left > 0 {
    decreases left

    is_below = Int(key(below + left / 2) < target)
    below += is_below * (left / 2 + 1)
    left = (left - is_below) / 2
  }

  below
}
