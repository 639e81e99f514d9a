// Narrows a search of some sorted keys to a few of them, with a single lookup.

import ./forms { is_rising }
import ./ints { distance }

// Keys that are evenly spread fall this many to a bucket, or up to twice as many.
const keys_per_bucket = 2

// Bucket b covers the numbers whose distance from `lowest`, shifted right, is b. `starts[b]` is how
// many keys are in earlier buckets, and there's one more item, for the end of the last bucket.
pub type Directory {
  lowest: Int,
  shift: Int,
  starts: List<Size>,
  pub readonly keys: ProofOnly<List<Int>>,
} where 0 <= shift < 64
  claim is_rising(@keys) and @starts.last() == @keys.size
  claim @starts.size <= max(@keys.size / keys_per_bucket, 2) + 1
  claim every key in @keys { @lowest <= key }
  claim every bucket, start in @starts {
    start <= @keys.size
      and every i, key in @keys { (i < start) == (bucket_of(key, @lowest, @shift) < bucket) }
  }

spec fn bucket_of(key: Int, lowest: Int, shift: Int) -> Int {
  require 0 <= shift < 64

  (key - lowest) >> shift
}

pub fn Directory.new(keys: [Int]) -> Directory {
  proved require is_rising(keys)
  claim result.keys == keys
  claim terminates

  if keys.is_empty() {
    return Directory { lowest: 0, shift: 0, starts: [0], keys: proof_only([]) }
  }

  lowest = keys[0]
  span = distance(lowest, keys[keys.size - 1])
  most_buckets = max(keys.size / keys_per_bucket, 2)
  var shift = 0
  while span >> shift >= most_buckets { shift += 1 }

  var starts = List<Size>()
  starts.reserve_exact(Int(span >> shift) + 2)
  for done, key in keys {
    invariant starts.size
      == if done == 0 { 0 } else { bucket_of(keys[done - 1], lowest, shift) + 1 }
    invariant every bucket, start in starts {
      start <= keys.size
        and every i, other in keys { (i < start) == (bucket_of(other, lowest, shift) < bucket) }
    }

    starts.grow_to(Int(distance(lowest, key) >> shift) + 1, done)
  }

  starts.push(keys.size)
  Directory { lowest, shift, starts, keys: proof_only(keys) }
}

pub fn Directory.size_in_bytes(self) -> Int { 8 * @starts.size }

// Returns how many keys are below the target. It doesn't keep them, so it reads them from `items`.
pub inline fn Directory.count_below<T>(self, target: Int, items: [T], key: fn(T) -> Int) -> Size {
  proved require items.size == @keys.size and every i, item in items { key(item) == @keys[i] }
  claim result <= @keys.size and every i in 0..@keys.size { (i < result) == (@keys[i] < target) }
  claim never panics
  claim terminates

  if target <= @lowest { return 0 }

  bucket = distance(@lowest, target) >> @shift
  if bucket >= @starts.size - 1 { return @starts[@starts.size - 1] }

  var below = @starts[Int(bucket)]
  var left = @starts[Int(bucket) + 1] - below
  while left > 0 {
    invariant every i in 0..below { @keys[i] < target }
    invariant every i in below + left..@keys.size { @keys[i] >= target }
    decreases left

    is_below = Int(key(items[below + left / 2]) < target)
    below += is_below * (left / 2 + 1)
    left = (left - is_below) / 2
  }

  below
}
