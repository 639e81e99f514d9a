// Reads a partition's values out of bits that can't be trusted, for a load.

part of partitions

// Undoes `write_values`, and moves `at` past the partition. The bits may be forged, so it returns
// none if they run out or give a value that isn't an Int. It doesn't test the values' order.
pub fn read_values(
  bits: BitString,
  edit at: Size,
  form: Form,
  first: Int,
  count: Count,
) -> List<Int>? {
  proved require form is not :run
  claim if result is some(values) { values.size == count }
  claim every written: Partition {
    if written.is_at(bits, old at, form, first, count) {
      result is some(values) and values == written.values and at == written.end_at
    }
  }

  claim never panics

  low_width = low_width_of(form)
  prove every written: Partition {
    if written.is_at(bits, at, form, first, count) {
      written.has_marks_at(bits, at + count * low_width)
    }
  } by {
    marks_are_there(written, bits)
  }

  marks_at = try Size.of(at + count * low_width)
  var values = try bits.first_ones(marks_at, count)
  end_at = values[count - 1] + 1
  prove every written: Partition {
    if written.is_at(bits, at, form, first, count) { written.has_marks(values) }
  } by {
    first_ones_are_marks(written, bits, values)
  }

  // Each mark is replaced by its value.
  room = distance(first, Int.max_value())
  spec marks = values
  for rank in 0..count {
    invariant values.size == count and every i in rank..count { values[i] == marks[i] }
    invariant every written: Partition {
      if written.is_at(bits, at, form, first, count) { values[..rank] == written.values[..rank] }
    }

    high = u64(values[rank] - marks_at - (if form is :bitmap { 0 } else { rank }))
    offset = (high <<% low_width) | bits.field(at + rank * low_width, low_width)
    prove every written: Partition {
      if written.is_at(bits, at, form, first, count) {
        offset >> low_width == high and first + offset == written.values[rank]
      }
    } by {
      mark_gives_offset(written, bits, rank, high)
    }

    if offset >> low_width != high or offset > room { return none }
    values[rank] = first +% Int.wrap(offset)
  }

  at = end_at
  values
}
