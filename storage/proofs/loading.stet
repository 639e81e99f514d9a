// Lemmas for building partitions again from their bits.

part of partitions

// Whether these arguments to `read_values` describe a partition that's really in the bits.
pub spec fn Partition.is_at(
  self,
  bits: BitString,
  at: Int,
  form: Form,
  first: Int,
  count: Int,
) -> Bool {
  @is_in(bits)
    and @values.size == count
    and @lows_at == at
    and @form == form
    and @first == first
    and @count == count
}

spec fn Partition.has_marks_at(self, bits: BitString, at: Int) -> Bool {
  @marks_at == at <= bits.size and bits.ones_before(at) + @count <= bits.ones_before(bits.size)
}

spec fn Partition.has_marks(self, marks: [Int]) -> Bool {
  marks.size == @count > 0
    and marks[@count - 1] + 1 == @end_at
    and every rank, at in marks { at == @marks_at + @position(rank) }
}

proof fn marks_are_there(partition: Partition, bits: BitString) {
  require partition.is_in(bits), partition.form is not :run
  claim partition.has_marks_at(
    bits,
    partition.lows_at + partition.count * low_width_of(partition.form),
  )

  has_sizes(partition, bits)
  mark_of_rank(partition, bits, 0)
}

proof fn first_ones_are_marks(partition: Partition, bits: BitString, ones: [Int]) {
  require partition.is_in(bits), partition.form is not :run
  require ones.size == partition.count, bits.are_first_ones(ones, partition.marks_at)
  claim partition.has_marks(ones)

  has_sizes(partition, bits)
  has_a_one_for_each_value(partition, bits)
  prove every rank, at in ones { at == partition.marks_at + partition.position(rank) } by {
    only_mark_of_rank(partition, bits, rank, at)
  }
}

proof fn mark_gives_offset(partition: Partition, bits: BitString, rank: Int, high: u64) {
  spec width = low_width_of(partition.form)
  spec offset = partition.offset_of(rank)

  require partition.is_in(bits), partition.form is not :run, 0 <= rank < partition.count
  require high == partition.position(rank) - (if partition.form is :bitmap { 0 } else { rank })

  claim bits.has_field(partition.lows_at + rank * width, width, offset)
  claim (high <<% width) | lowest_bits(offset, width) == offset and offset >> width == high
  claim partition.values.get(rank) == partition.first + offset

  has_sizes(partition, bits)
  position_gives_offset(partition, bits, rank)
  low_bits_are_stored(partition, bits, rank)
  halves_join(offset, width)
}
