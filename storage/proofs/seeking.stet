// Lemmas for finding the first value of a partition that's at or above a target.

part of partitions

spec fn Partition.zeros_before(self, bits: BitString, position: Int) -> Int {
  position - @ones_before(bits, position)
}

// The high bits of a value in an Elias-Fano form.
spec fn Partition.high_of(self, rank: Int) -> Int { @position(rank) - rank }

// Whether the marks from `start` are ones that follow `high` zeros, up to a zero or the last mark.
spec fn Partition.is_group(self, bits: BitString, start: Int, end: Int, high: Int) -> Bool {
  0 <= start <= end <= @mark_count()
    and @zeros_before(bits, start) == high
    and @zeros_before(bits, end) == high
    and (end == @mark_count() or not bits.has(@marks_at + end))
}

// In a bitmap, there's a one before an offset for each value that's below it.
proof fn ones_give_successor(partition: Partition, bits: BitString, offset: Int) {
  spec rank = partition.ones_before(bits, offset)

  require partition.is_in(bits), partition.form is :bitmap, 0 < offset < partition.mark_count()

  claim rank < partition.count and partition.is_successor(rank, partition.first + offset)

  ones_count_ranks(partition, bits, offset)
}

proof fn halves_decide(a: u64, b: u64, width: Width) {
  claim (a < b)
    == (a >> width < b >> width
      or a >> width == b >> width and lowest_bits(a, width) < lowest_bits(b, width)) by bits
}

// A value is compared with a target by its high bits, and then by its low ones.
proof fn halves_compare(partition: Partition, bits: BitString, rank: Int, offset: u64) {
  spec width = partition.low_width

  require partition.is_in(bits), partition.form is :elias_fano(_), 0 <= rank < partition.count

  claim rank < partition.values.size and partition.high_of(rank) >= 0
  claim (partition.values[rank] < partition.first + offset)
    == (partition.high_of(rank) < offset >> width
      or partition.high_of(rank) == offset >> width
        and lowest_bits(partition.offset_of(rank), width) < lowest_bits(offset, width))

  halves_decide(partition.offset_of(rank), offset, width)
}

proof fn group_has_no_zeros(
  partition: Partition,
  bits: BitString,
  start: Int,
  end: Int,
  high: Int,
  position: Int,
) {
  require partition.is_group(bits, start, end, high), start <= position <= end
  claim partition.zeros_before(bits, position) == high

  // The count of zeros never falls, so it's at least what it was at the start of the group.
  counts_rise(bits, partition.marks_at + start, partition.marks_at + position)

  // And it's at most what it is at the end.
  counts_rise(bits, partition.marks_at + position, partition.marks_at + end)
}

// A group's values have its high bits. Those beyond a zero on either side have other ones.
proof fn group_has_its_values(
  partition: Partition,
  bits: BitString,
  start: Int,
  end: Int,
  high: Int,
) {
  require partition.is_in(bits),
    partition.form is not :run,
    partition.is_group(bits, start, end, high)
  claim 0 <= start - high and end - high <= partition.count
  claim every rank in start - high..end - high { partition.high_of(rank) == high }
  claim end - high == partition.count or partition.high_of(end - high) > high
  claim if start > high and not bits.has(partition.marks_at + start - 1) {
    partition.high_of(start - high - 1) < high
  }

  ones_count_ranks(partition, bits, start)
  ones_count_ranks(partition, bits, end)
  prove every rank in start - high..end - high { partition.high_of(rank) == high } by {
    mark_of_rank(partition, bits, rank)
    group_has_no_zeros(partition, bits, start, end, high, partition.position(rank))
  }
}

// To find the last value at or below a target, it's enough to search the last partition that starts
// with such a value.
pub proof fn one_partition_has_predecessor(
  partitions: Partitions,
  number: Size,
  rank: Size,
  target: Int,
) {
  spec headers = partitions.headers
  spec index = partitions.opened[number].start + rank

  require number < headers.size, partitions.opened[number].is_successor(rank + 1, target + 1)
  require number + 1 == headers.size or headers[number + 1].first > target

  claim index < partitions.size
  claim every i, value in partitions.values { (value <= target) == (i <= index) }
}
