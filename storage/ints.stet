// Arithmetic that works over the whole range of Int.

// Returns how far one Int is above another, which may be too far for an Int.
pub inline fn distance(low: Int, high: Int) -> u64 {
  claim if low <= high { result == high - low }

  u64.wrap(high) -% u64.wrap(low)
}
