// Finds the nearest value to a target within one partition.

part of partitions

// Whether a rank is that of the first value at or above the target, or is the count if there's
// none.
pub spec fn Partition.is_successor(self, rank: Int, target: Int) -> Bool {
  0 < rank <= @values.size
    and @values[rank - 1] < target
    and (rank == @values.size or @values[rank] >= target)
}

// Whether a search can start from a spot.
pub spec fn Partition.can_seek(self, bits: BitString, below: Spot, target: Int) -> Bool {
  @is_in(bits) and @has_spot(below) and below.rank < @values.size and @values[below.rank] < target
}

// Finds the first value at or above the target, or none if this partition has no such value. The
// search starts from a spot whose value is below the target.
pub inline fn Partition.seek(self, bits: BitString, below: Spot, target: Int) -> Spot? {
  proved require @can_seek(bits, below, target)
  claim @is_successor(result?.rank else @count, target)
  claim if result is some(spot) { @has_spot(spot) }
  claim never panics

  offset = distance(@first, target)
  match @form {
    :run => if offset < @count { Spot { rank: Int(offset), position: Int(offset) } } else { none }
    :bitmap => @seek_in_bitmap(bits, below, offset)
    :elias_fano(_) => @seek_in_elias_fano(bits, below, offset)
  }
}

// Finds the last value at or below the target. The search starts from a spot that has such a value.
pub inline fn Partition.seek_predecessor(self, bits: BitString, from: Spot, target: Int) -> Spot {
  proved require @can_seek(bits, from, target + 1)
  claim @has_spot(result) and @is_successor(result.rank + 1, target + 1)
  claim never panics

  if target < Int.max_value() and @seek(bits, from, target + 1) is some(above) {
    @spot_before(bits, above)
  } else {
    @last_spot(proof_only(bits))
  }
}

inline fn Partition.seek_in_bitmap(self, bits: BitString, below: Spot, offset: u64) -> Spot? {
  proved require @form is :bitmap and @can_seek(bits, below, @first + offset)
  claim @is_successor(result?.rank else @count, @first + offset)
  claim if result is some(spot) { @has_spot(spot) }
  claim never panics

  proof has_a_one_for_each_value(self, bits)
  if offset >= @end_at - @marks_at { return none }

  wanted = Int(offset)
  near = @last_landmark(proof_only(bits), below, spot => spot.position <= wanted)
  proof mark_of_rank(self, bits, near.rank)
  rank = near.rank + bits.count_ones(@marks_at + near.position, @marks_at + wanted)
  proof ones_give_successor(self, bits, wanted)
  at = bits.next_one(@marks_at + wanted)
  proof only_mark_of_rank(self, bits, rank, at)
  Spot { rank, position: at - @marks_at }
}

// The high bits of a value are the number of zeros before its one, so the values that share the
// target's high bits are side by side. It finds them, and then searches their low bits by halves.
inline fn Partition.seek_in_elias_fano(self, bits: BitString, below: Spot, offset: u64) -> Spot? {
  proved require @form is :elias_fano(_) and @can_seek(bits, below, @first + offset)
  claim @is_successor(result?.rank else @count, @first + offset)
  claim if result is some(spot) { @has_spot(spot) }
  claim never panics

  proof has_a_one_for_each_value(self, bits)
  proof halves_compare(self, bits, @count - 1, offset)
  highest = @end_at - @marks_at - @count
  if offset >> @low_width > highest { return none }

  high = Int(offset >> @low_width)
  proof halves_compare(self, bits, below.rank, offset)
  (start, end) = @find_group(bits, below, high)
  proof group_has_its_values(self, bits, start, end, high)
  proof if start > high { halves_compare(self, bits, start - high - 1, offset) }
  proof if end - high < @count { halves_compare(self, bits, end - high, offset) }
  rank = @search_low_bits(bits, start - high, end - start, offset)
  if rank == @count { return none }

  proof group_has_no_zeros(self, bits, start, end, high, rank + high)
  at = bits.next_one(@marks_at + rank + high)
  proof only_mark_of_rank(self, bits, rank, at)
  Spot { rank, position: at - @marks_at }
}

// Returns the positions at which the marks of the values with these high bits start and end. It may
// leave out those before `below`.
inline fn Partition.find_group(self, bits: BitString, below: Spot, high: Int) -> (Int, Int) {
  proved require @is_in(bits) and @form is :elias_fano(_) and @has_spot(below)
  proved require below.position - below.rank <= high <= @mark_count() - @count
  claim @is_group(bits, result.0, result.1, high)
  claim result.0 == below.position and result.0 - high == below.rank
    or result.0 > 0 and not bits.has(@marks_at + result.0 - 1)
  claim never panics

  proof has_a_one_for_each_value(self, bits)
  highest = @end_at - @marks_at - @count
  near = @last_landmark(proof_only(bits), below, spot => spot.position - spot.rank < high)
  proof mark_of_rank(self, bits, near.rank)
  proof positions_rise(self, bits, 0, near.rank)
  proof has_landmarks(self, bits)
  zeros_left = high - (near.position - near.rank)

  // The low bits are probably in another cache line, so ask for them while the marks are searched.
  bits.prefetch(@lows_at + (near.rank + zeros_left * @count / (highest + 1)) * @low_width)

  group_at = if zeros_left == 0 {
    @marks_at + near.position
  } else {
    bits.find_zero(@marks_at + near.position, zeros_left - 1) + 1
  }

  proof count_steps(bits, max(group_at - 1, 0))
  proof counts_rise(bits, @end_at, group_at - 1)

  // No zero follows the last group, so looking for one would run on into the next partition.
  group_end_at = if high == highest { @end_at } else { bits.next_zero(group_at) }
  proof counts_rise(bits, @end_at, group_end_at)
  (group_at - @marks_at, group_end_at - @marks_at)
}

// Returns the first of `count` ranks from `start` whose low bits aren't below the offset's.
inline fn Partition.search_low_bits(
  self,
  bits: BitString,
  start: Int,
  count: Int,
  offset: u64,
) -> Int {
  spec target = @first + offset
  proved require @is_in(bits) and @form is :elias_fano(_) and @values.size == @count
  proved require 0 <= start <= start + count <= @count
  proved require every rank in start..start + count { @high_of(rank) == offset >> @low_width }
  claim start <= result <= start + count
  claim result == start or @values[result - 1] < target
  claim result == start + count or @values[result] >= target
  claim never panics
  claim terminates

  var rank = start, left = count
  low = lowest_bits(offset, @low_width)
  while left > 0 {
    invariant start <= rank <= rank + left <= start + count

    // The values before `rank` are too low, and those from `rank + left` on aren't.
    invariant rank == start or @values[rank - 1] < target
    invariant rank + left == start + count or @values[rank + left] >= target
    decreases left

    proof halves_compare(self, bits, rank + left / 2, offset)
    is_below = @low_bits(bits, rank + left / 2) < low
    rank += Int(is_below) * (left / 2 + 1)
    left = (left - Int(is_below)) / 2
  }

  rank
}

// Returns the last landmark that passes a test, or `earliest` if that's later or none passes.
inline fn Partition.last_landmark(
  self,
  bits: ProofOnly<BitString>,
  earliest: Spot,
  passes: fn(Spot) -> Bool,
) -> Spot {
  proved require @is_in(bits) and @form is not :run and @has_spot(earliest)
  proved require every i in 1..=landmark_count {
    not passes(Spot { rank: i * landmark_spacing, position: no_landmark })
  }

  claim @has_spot(result) and (result == earliest or passes(result))

  var rank = earliest.rank, position = earliest.position
  for i in 0..landmark_count {
    // Ranks and positions rise together, so the two maximums come from the same spot.
    invariant @has_spot(Spot { rank, position })

    spot = Spot { rank: (i + 1) * landmark_spacing, position: @landmarks[i] }
    proof if spot.rank < @count {
      positions_rise(self, bits, rank, spot.rank)
      positions_rise(self, bits, spot.rank, rank)
    }

    is_nearer = Int(passes(spot))
    rank = max(rank, is_nearer * spot.rank)
    position = max(position, is_nearer * spot.position)
  }

  Spot { rank, position }
}
