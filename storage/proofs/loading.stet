// Lemmas for building partitions again from their bits.

part of partitions

// Whether these arguments to `read_values` describe a partition that's really in the bits.
pub spec fn Partition.is_at(
  self,
  bits: BitString,
  at: Int,
  form: Form,
  first: Int,
  count: Int,
) -> Bool {
  @is_in(bits)
    and @values.size == count
    and @lows_at == at
    and @form == form
    and @first == first
    and @count == count
}

spec fn Partition.has_marks_at(self, bits: BitString, at: Int) -> Bool {
  @marks_at == at <= bits.size and bits.ones_before(at) + @count <= bits.ones_before(bits.size)
}

spec fn Partition.has_marks(self, marks: [Int]) -> Bool {
  marks.size == @count > 0
    and marks[@count - 1] + 1 == @end_at
    and every rank, at in marks { at == @marks_at + @position(rank) }
}

proof fn marks_are_there(partition: Partition, bits: BitString) {
  require partition.is_in(bits), partition.form is not :run
  claim partition.has_marks_at(
    bits,
    partition.lows_at + partition.count * low_width_of(partition.form),
  )

  mark_of_rank(partition, bits, 0)
}

proof fn first_ones_are_marks(partition: Partition, bits: BitString, ones: [Int]) {
  require partition.is_in(bits), partition.form is not :run
  require ones.size == partition.count, bits.are_first_ones(ones, partition.marks_at)
  claim partition.has_marks(ones)

  prove every rank, at in ones { at == partition.marks_at + partition.position(rank) } by {
    only_mark_of_rank(partition, bits, rank, at)
  }
}

proof fn mark_gives_offset(partition: Partition, bits: BitString, rank: Int, high: u64) {
  spec width = low_width_of(partition.form)
  spec offset = partition.offset_of(rank)

  require partition.is_in(bits), partition.form is not :run, 0 <= rank < partition.count
  require high == partition.position(rank) - (if partition.form is :bitmap { 0 } else { rank })

  claim bits.has_field(partition.lows_at + rank * width, width, offset)
  claim (high <<% width) | lowest_bits(offset, width) == offset and offset >> width == high
  claim partition.values.get(rank) == partition.first + offset

  stored_is_well_formed(partition, bits)
  low_bits_are_stored(partition, bits, rank)
  halves_join(offset, width)
}

// Whether these are the first `count` partitions of the original, going by their values.
pub spec fn Partitions.starts_like(self, original: Partitions, count: Int) -> Bool {
  @opened.size == count <= original.opened.size
    and every i in 0..count { @opened[i].values == original.opened[i].values }
}

spec fn Partition.is_like(self, other: Partition) -> Bool {
  identical(self, Partition { ..other, landmarks: @landmarks })
}

// All else about the partitions follows from their values.
pub proof fn values_decide_layout(copied: Partitions, original: Partitions, count: Int) {
  require 0 <= count <= copied.opened.size, copied.starts_like(original, copied.opened.size)
  claim every i in 0..count { copied.opened[i].is_like(original.opened[i]) }
  decreases count

  if count > 0 {
    values_decide_layout(copied, original, count - 1)
    (a, b) = (copied.opened[count - 1], original.opened[count - 1])
    stored_is_well_formed(a, copied.bits)
    stored_is_well_formed(b, original.bits)

    // They have the same values, so both are runs or neither is.
    forms.run_is_smallest(a.form, a.values)
    forms.run_is_smallest(b.form, b.values)

    // Two forms can be equally small, but the tie always goes the same way.
    if a.form is not :run { forms.only_one_is_chosen(a.form, b.form, a.values) }
  }
}

proof fn values_decide_low_bits(
  a: Partition,
  a_bits: BitString,
  b: Partition,
  b_bits: BitString,
  count: Int,
) {
  require a.is_in(a_bits), b.is_in(b_bits), a.is_like(b), a.form is not :run, 0 <= count <= a.count
  claim every at in a.lows_at..a.lows_at + count * a.low_width { a_bits.has(at) == b_bits.has(at) }
  decreases count

  if count > 0 {
    values_decide_low_bits(a, a_bits, b, b_bits, count - 1)
    low_bits_are_stored(a, a_bits, count - 1)
    low_bits_are_stored(b, b_bits, count - 1)
  }
}

proof fn values_decide_bits(copied: Partitions, original: Partitions, count: Int) {
  require 0 <= count <= copied.opened.size == original.opened.size
  require every i in 0..count { copied.opened[i].is_like(original.opened[i]) }
  claim every at in 0..(copied.opened.get(count - 1)?.end_at else 0) {
    copied.bits.has(at) == original.bits.has(at)
  }

  decreases count

  if count > 0 {
    values_decide_bits(copied, original, count - 1)
    (a, b) = (copied.opened[count - 1], original.opened[count - 1])
    if a.form is not :run {
      values_decide_low_bits(a, copied.bits, b, original.bits, a.count)
      prove every at in a.marks_at..a.end_at { copied.bits.has(at) == original.bits.has(at) } by {
        ones_are_marks(a, copied.bits, at - a.marks_at)
        ones_are_marks(b, original.bits, at - a.marks_at)
      }
    }
  }
}

// Whether two sets of partitions have the same values, cuts, forms and bits.
pub spec fn Partitions.is_like(self, original: Partitions) -> Bool {
  @values == original.values
    and @opened.size == original.opened.size
    and (every i in 0..@opened.size { @opened[i].is_like(original.opened[i]) })
    and @bits.bytes() == original.bits.bytes()
}

pub proof fn values_decide_everything(copied: Partitions, original: Partitions) {
  require copied.starts_like(original, original.opened.size), copied.values == original.values
  claim copied.is_like(original)

  values_decide_layout(copied, original, copied.opened.size)
  values_decide_bits(copied, original, copied.opened.size)
  bit_string.same_bits_have_same_bytes(copied.bits, original.bits)
}

// Whether a copy has got as far as the partition `done`, whose bits start at `at`.
pub spec fn Partitions.is_copy_up_to(self, original: Partitions, done: Int, at: Int) -> Bool {
  @starts_like(original, done)
    and @size == (original.opened.get(done)?.start else original.size) <= original.size
    and @values == original.values[..@size]
    and at == (original.opened.get(done)?.lows_at else original.bits.size)
}

// Whether the original's next partition passes every test that a load makes, and doesn't join the
// last.
pub spec fn Partitions.fits_next(
  self,
  original: Partitions,
  bits: BitString,
  done: Int,
  at: Int,
) -> Bool {
  next = original.opened.get(done) else return false
  next.count > 0
    and next.is_at(bits, at, next.form, next.first, next.count)
    and @size + next.count <= original.size
    and @values + next.values == original.values[..@size + next.count]
    and next.values[0] == next.first
    and is_rising(next.values)
    and (@values.last() else next.first) <= next.first
    and if next.form is :run {
      next.values == run_values(next.first, next.count)
        and next.first + next.count - 1 <= Int.max_value()
        and next.end_at == at
        and not (@opened.last() is some(last) and last.is_run_up_to(next.first))
    } else {
      next.count <= max_count and not forms.holds_exactly(:run, next.values)
    }
}

pub proof fn next_partition_fits(
  copied: Partitions,
  original: Partitions,
  bits: BitString,
  done: Int,
  at: Int,
) {
  spec next = original.opened[done]

  require 0 <= done < original.opened.size, copied.is_copy_up_to(original, done, at)
  require original.bits.size <= bits.size,
    every i in 0..original.bits.size { bits.has(i) == original.bits.has(i) }

  claim copied.fits_next(original, bits, done, at)

  stored_is_well_formed(next, original.bits)
  later_bits_leave_it_alone(next, original.bits, bits)
  forms.run_is_smallest(next.form, next.values)
  values_decide_layout(copied, original, done)
  prove next.values[next.count - 1] <= Int.max_value()
}
