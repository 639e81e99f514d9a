// Lemmas for reading a partition. They tie the counts of its ones and zeros to its values.

part of partitions

// Whether a spot is where one of the partition's values is.
pub spec fn Partition.has_spot(self, spot: Spot) -> Bool {
  spot.rank < @count and spot.position == @position(spot.rank)
}

spec fn Partition.position(self, rank: Int) -> Int { position_of(@form, @values, rank) }

spec fn Partition.offset_of(self, rank: Int) -> u64 { offset_at(@values, rank) }

spec fn Partition.mark_count(self) -> Int { @end_at - @marks_at }

// How many of the marks before a position are ones.
spec fn Partition.ones_before(self, bits: BitString, position: Int) -> Int {
  bits.ones_before(@marks_at + position) - bits.ones_before(@marks_at)
}

proof fn position_gives_offset(partition: Partition, bits: BitString, rank: Int) {
  spec offset = partition.offset_of(rank)

  require partition.is_in(bits), 0 <= rank < partition.count

  claim offset == partition.values[rank] - partition.first
  claim partition.position(rank)
    == if partition.form is :elias_fano(_) {
      (offset >> partition.low_width) + rank
    } else {
      Int(offset)
    }
}

proof fn positions_rise(partition: Partition, bits: BitString, i: Int, j: Int) {
  require partition.is_in(bits), 0 <= i < partition.count, 0 <= j < partition.count
  claim if i <= j { partition.position(j) - partition.position(i) >= j - i }
}

proof fn has_landmarks(partition: Partition, bits: BitString) {
  spec form = partition.form

  require partition.is_in(bits)

  claim partition.position(0) == 0
  claim if form is :run {
    every rank in 0..partition.count { partition.position(rank) == rank }
  } else {
    are_landmarks(partition.landmarks, form, partition.values, partition.count)
  }
}

pub proof fn starts_at_first_spot(partition: Partition, bits: BitString) {
  require partition.is_in(bits)
  claim partition.has_spot(first_spot) and partition.values.first() == partition.first
}

proof fn low_bits_are_stored(partition: Partition, bits: BitString, rank: Int) {
  spec at = partition.lows_at + rank * partition.low_width

  require partition.is_in(bits), partition.form is not :run, 0 <= rank < partition.count

  claim partition.lows_at <= at <= partition.marks_at
  claim bits.has_field(at, partition.low_width, partition.offset_of(rank))

  Partition { count, form, low_width, lows_at, values, .. } = partition
  unfold has_low_bits(bits, lows_at, low_width, values, rank)
}

proof fn halves_join(offset: u64, width: Width) {
  claim ((offset >> width) <<% width) | lowest_bits(offset, width) == offset by bits
}

proof fn ones_are_marks(partition: Partition, bits: BitString, position: Int) {
  require partition.is_in(bits), partition.form is not :run, 0 <= position < partition.mark_count()
  claim bits.has(partition.marks_at + position)
    == any rank in 0..partition.count { partition.position(rank) == position }
}

// The ones before a position are the marks of that many of the first values.
proof fn ones_count_ranks(partition: Partition, bits: BitString, position: Int) {
  spec ones = partition.ones_before(bits, position)

  require partition.is_in(bits), partition.form is not :run, 0 <= position <= partition.mark_count()

  claim 0 <= ones <= partition.count
  claim every rank in 0..partition.count { (rank < ones) == (partition.position(rank) < position) }

  decreases position

  if position > 0 {
    ones_count_ranks(partition, bits, position - 1)
    ones_are_marks(partition, bits, position - 1)
    next = partition.ones_before(bits, position - 1)
    prove every rank in next + 1..partition.count {
      partition.position(next) < partition.position(rank)
    }
  }
}

proof fn has_a_one_for_each_value(partition: Partition, bits: BitString) {
  require partition.is_in(bits), partition.form is not :run
  claim partition.position(partition.count - 1) + 1 == partition.mark_count() <= 4 * max_count
  claim partition.ones_before(bits, partition.mark_count()) == partition.count
  claim bits.ones_before(partition.end_at) <= bits.ones_before(bits.size)
  claim bits.zeros_before(partition.end_at) <= bits.zeros_before(bits.size)

  marks_fit(partition.form, partition.values, partition.count - 1)
  ones_count_ranks(partition, bits, partition.mark_count())
  counts_rise(bits, partition.end_at, bits.size)
}

proof fn mark_of_rank(partition: Partition, bits: BitString, rank: Int) {
  spec position = partition.position(rank)

  require partition.is_in(bits), partition.form is not :run, 0 <= rank < partition.count

  claim 0 <= position < partition.mark_count() and bits.has(partition.marks_at + position)
  claim partition.ones_before(bits, position) == rank
  claim partition.ones_before(bits, position + 1) == rank + 1
  claim bits.ones_before(partition.marks_at) + partition.count <= bits.ones_before(bits.size)

  has_a_one_for_each_value(partition, bits)
  ones_count_ranks(partition, bits, position)
  if rank > 0 { positions_rise(partition, bits, rank - 1, rank) }
}

// A one that has `rank` of the partition's ones before it is the mark of that rank.
proof fn only_mark_of_rank(partition: Partition, bits: BitString, rank: Int, at: Int) {
  spec mark_at = partition.marks_at + partition.position(rank)

  require partition.is_in(bits), partition.form is not :run, 0 <= rank < partition.count
  require at >= 0, bits.has(at), bits.ones_before(at) == bits.ones_before(partition.marks_at) + rank

  claim at == mark_at and partition.position(rank) >= 0

  mark_of_rank(partition, bits, rank)
  counts_rise(bits, at + 1, mark_at)
}
