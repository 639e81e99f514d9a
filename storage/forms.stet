// The three forms that a partition can take, and the choice of the smallest.
//
// Each form stores offsets, which are the distances of the values from the partition's first:
//
//   run         nothing, because the offsets are 0, 1, 2 and so on
//   bitmap      one bit for each offset from 0 to the last, which is set if that offset is there
//   Elias-Fano  the low bits of each offset, side by side, and then the high bits as gaps: for each
//               offset, as many zeros as its high bits have risen by, and then a one

part proofs/forms

import ./bit_string { Width }

// The most values that are encoded together. It keeps every search of a partition's bits short.
pub const max_count = 1024

pub type Count = Int where 1 <= it <= max_count

// An Elias-Fano form says how many low bits each value has.
pub type Form = run | bitmap | elias_fano(Width)

// All that the choice of a form depends on. The span is the last value less the first.
pub data Shape { count: Count, span: u64, has_repeats: Bool }

pub data Encoding { form: Form, bits: Size }

pub inline fn smallest_encoding(shape: Shape) -> Encoding {
  claim can_hold(result.form, shape) and result.bits == bits_needed(result.form, shape)
  claim every other: Form {
    if can_hold(other, shape) { result.bits <= bits_needed(other, shape) }
  }

  // However the values fall, they average at most 66 bits, or 3 if they're as dense as a run.
  claim result.bits <= 66 * shape.count
  claim if shape.span <= shape.count { result.bits <= 3 * shape.count }

  Shape { count, span, has_repeats } = shape
  if not has_repeats and span == count - 1 { return Encoding { form: :run, bits: 0 } }

  low_width = best_low_width(count, span)
  bits = count * (low_width + 1) + Int(span >> low_width)
  prove every other: Width { bits <= elias_fano_bits(count, span, other) } by {
    no_width_is_better(count, span, low_width, other)
  }

  if not has_repeats and span < bits { return Encoding { form: :bitmap, bits: Int(span) + 1 } }
  Encoding { form: :elias_fano(low_width), bits }
}

// One more low bit costs a bit for each value, and halves the zeros among the high bits. So it pays
// for as long as there are more than two zeros for each value.
inline fn best_low_width(count: Count, span: u64) -> Width {
  claim span >> result <= 2 * count
  claim result == 0 or span >> (result - 1) > 2 * count

  most_zeros = u64(2 * count)
  estimate = max(span.bit_width() - most_zeros.bit_width(), 0)
  u8(estimate + Int(span >> estimate > most_zeros))
}

// The rest of this file says what "smallest" means. These first terms are about the values
// themselves, however many there are, and those after them are about a Shape.
pub spec fn is_smallest(form: Form, values: [Int]) -> Bool {
  opaque

  holds_exactly(form, values) and every other: Form {
    if holds_exactly(other, values) { bits_for(form, values) <= bits_for(other, values) }
  }
}

// Whether a form is the one that's chosen for some values, where several are as small.
pub spec fn is_chosen(form: Form, values: [Int]) -> Bool {
  opaque

  any shape: Shape {
    is_shape_of(shape, values) and smallest_encoding(shape).form == form
  }
}

pub spec fn holds_exactly(form: Form, values: [Int]) -> Bool {
  match form {
    :run => every i in 0..values.size { values[i] == values[0] + i }
    :bitmap => every i in 1..values.size { values[i - 1] < values[i] }
    :elias_fano(_) => true
  }
}

pub spec fn bits_for(form: Form, values: [Int]) -> Int {
  span = (values.last() else 0) - (values.first() else 0)
  match form {
    :run => 0
    :bitmap => span + 1
    :elias_fano(low_width) => values.size * low_width + values.size + (span >> low_width)
  }
}

pub spec fn is_rising(values: [Int]) -> Bool {
  every j in 0..values.size {
    every i in 0..j { values[i] <= values[j] }
  }
}

pub spec fn is_shape_of(shape: Shape, values: [Int]) -> Bool {
  shape.count == values.size
    and shape.span == values[values.size - 1] - values[0]
    and shape.has_repeats == any i in 1..values.size { values[i] == values[i - 1] }
}

// Whether a form can give back every value of a partition. Only Elias-Fano can hold a repeat.
pub spec fn can_hold(form: Form, shape: Shape) -> Bool {
  match form {
    :run => not shape.has_repeats and shape.span == shape.count - 1
    :bitmap => not shape.has_repeats
    :elias_fano(_) => true
  }
}

pub spec fn bits_needed(form: Form, shape: Shape) -> Int {
  match form {
    :run => 0
    :bitmap => shape.span + 1
    :elias_fano(low_width) => elias_fano_bits(shape.count, shape.span, low_width)
  }
}

spec fn elias_fano_bits(count: Count, span: u64, low_width: Width) -> Int {
  count * low_width + count + (span >> low_width)
}
