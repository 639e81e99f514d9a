// Finds a value in one partition by its rank, steps from one to its neighbors, and reads it.

part of partitions

// The ones that haven't been visited yet among the 64 marks from a position. Keeping them saves a
// load for each value that's read in order.
pub data MarksAhead { position: Size = 0, word: u64 = 0 }

pub inline fn Partition.spot_of_rank(self, bits: BitString, rank: Size) -> Spot {
  proved require @is_in(bits) and rank < @count
  claim result.rank == rank and @has_spot(result)
  claim never panics

  if @form is :run { return Spot { rank, position: rank } }

  passed = rank / landmark_spacing
  landmark = if passed == 0 { 0 } else { Int(@landmarks[passed - 1]) }
  proof mark_of_rank(self, bits, passed * landmark_spacing)
  at = bits.find_one(@marks_at + landmark, rank % landmark_spacing)
  proof only_mark_of_rank(self, bits, rank, at)
  Spot { rank, position: at - @marks_at }
}

// Whether `ahead` is empty, or has the ones that come next after a spot.
pub spec fn Partition.is_ahead_of(self, bits: BitString, ahead: MarksAhead, spot: Spot) -> Bool {
  opaque

  ahead.word == 0
    or ahead.position <= spot.position and every k in 0..64 {
      has_bit(ahead.word, k)
        == (ahead.position + k > spot.position and bits.has(@marks_at + ahead.position + k))
    }
}

pub inline fn Partition.spot_after(
  self,
  bits: BitString,
  spot: Spot,
  edit ahead: MarksAhead,
) -> Spot {
  proved require @is_in(bits) and @has_spot(spot) and spot.rank + 1 < @count
  proved require @form is :run or @is_ahead_of(bits, ahead, spot)
  claim result.rank == spot.rank + 1 and @has_spot(result)
  claim @form is :run or @is_ahead_of(bits, ahead, result)
  claim never panics

  rank = spot.rank + 1
  if @form is :run { return Spot { rank, position: rank } }

  proof mark_of_rank(self, bits, spot.rank)
  if ahead.word == 0 {
    at = bits.next_one(@marks_at + spot.position + 1)
    ahead = MarksAhead { position: at - @marks_at, word: bits.window(at) }
    proof window_starts_with_next_mark(self, bits, spot, ahead)
  } else {
    proof next_mark_is_ahead(self, bits, spot, ahead)
  }

  position = ahead.position + ahead.word.trailing_zeros()
  proof clearing_moves_ahead(self, bits, ahead, Spot { rank, position })
  ahead.word = masks.clear_first_set_bit(ahead.word)
  Spot { rank, position }
}

inline fn Partition.spot_before(self, bits: BitString, spot: Spot) -> Spot {
  proved require @is_in(bits) and @has_spot(spot) and spot.rank > 0
  claim result.rank == spot.rank - 1 and @has_spot(result)
  claim never panics

  rank = spot.rank - 1
  if @form is :run { return Spot { rank, position: rank } }

  proof mark_of_rank(self, bits, spot.rank)
  at = bits.previous_one(@marks_at + spot.position)
  proof only_mark_of_rank(self, bits, rank, at)
  Spot { rank, position: at - @marks_at }
}

inline fn Partition.last_spot(self, bits: ProofOnly<BitString>) -> Spot {
  proved require @is_in(bits)
  claim result.rank == @count - 1 and @has_spot(result)
  claim never panics

  rank = @count - 1
  Spot { rank, position: if @form is :run { rank } else { @end_at - @marks_at - 1 } }
}

pub inline fn Partition.value_at(self, bits: BitString, spot: Spot) -> Int {
  proved require @is_in(bits) and @has_spot(spot)
  claim result == @values[spot.rank]
  claim never panics

  proof position_gives_offset(self, bits, spot.rank)
  proof halves_join(@offset_of(spot.rank), @low_width)
  offset = if @form is :elias_fano(_) {
    (u64(spot.position - spot.rank) <<% @low_width) | @low_bits(bits, spot.rank)
  } else {
    u64(spot.position)
  }

  // This undoes `distance`.
  @first +% Int.wrap(offset)
}

inline fn Partition.low_bits(self, bits: BitString, rank: Size) -> u64 {
  proved require @is_in(bits) and @form is :elias_fano(_) and rank < @count
  claim result == lowest_bits(@offset_of(rank), @low_width)
  claim never panics

  proof low_bits_are_stored(self, bits, rank)
  bits.field(@lows_at + rank * @low_width, @low_width)
}
