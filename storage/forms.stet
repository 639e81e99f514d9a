// The three forms that a partition can take, and the choice of the smallest.
//
// Each form stores offsets, which are the distances of the values from the partition's first:
//
//   run         nothing, because the offsets are 0, 1, 2 and so on
//   bitmap      one bit for each offset from 0 to the last, which is set if that offset is there
//   Elias-Fano  the low bits of each offset, side by side, and then the high bits as gaps: for each
//               offset, as many zeros as its high bits have risen by, and then a one

import ./bit_string { Width }

// The most values that are encoded together. It keeps every search of a partition's bits short.
pub const max_count = 1024

pub type Count = Int where 1 <= it <= max_count

// An Elias-Fano form says how many low bits each value has.
pub type Form = run | bitmap | elias_fano(Width)

// All that the choice of a form depends on. The span is the last value less the first.
pub data Shape { count: Count, span: u64, has_repeats: Bool }

pub data Encoding { form: Form, bits: Size }

pub inline fn smallest_encoding(shape: Shape) -> Encoding {
  claim can_hold(result.form, shape) and result.bits == bits_needed(result.form, shape)
  claim every other: Form {
    if can_hold(other, shape) { result.bits <= bits_needed(other, shape) }
  }

  // However the values fall, they average at most 66 bits, or 3 if they're as dense as a run.
  claim result.bits <= 66 * shape.count
  claim if shape.span <= shape.count { result.bits <= 3 * shape.count }

  Shape { count, span, has_repeats } = shape
  if not has_repeats and span == count - 1 { return Encoding { form: :run, bits: 0 } }

  low_width = best_low_width(count, span)
  bits = count * (low_width + 1) + Int(span >> low_width)
  prove every other: Width { bits <= elias_fano_bits(count, span, other) } by {
    no_width_is_better(count, span, low_width, other)
  }

  if not has_repeats and span < bits { return Encoding { form: :bitmap, bits: Int(span) + 1 } }
  Encoding { form: :elias_fano(low_width), bits }
}

// One more low bit costs a bit for each value, and halves the zeros among the high bits. So it pays
// for as long as there are more than two zeros for each value.
inline fn best_low_width(count: Count, span: u64) -> Width {
  claim span >> result <= 2 * count
  claim result == 0 or span >> (result - 1) > 2 * count

  most_zeros = u64(2 * count)
  estimate = max(span.bit_width() - most_zeros.bit_width(), 0)
  u8(estimate + Int(span >> estimate > most_zeros))
}

// Whether a form can give back every value of a partition. Only Elias-Fano can hold a repeat.
pub spec fn can_hold(form: Form, shape: Shape) -> Bool {
  match form {
    :run => not shape.has_repeats and shape.span == shape.count - 1
    :bitmap => not shape.has_repeats
    :elias_fano(_) => true
  }
}

pub spec fn bits_needed(form: Form, shape: Shape) -> Int {
  match form {
    :run => 0
    :bitmap => shape.span + 1
    :elias_fano(low_width) => elias_fano_bits(shape.count, shape.span, low_width)
  }
}

spec fn elias_fano_bits(count: Count, span: u64, low_width: Width) -> Int {
  count * low_width + count + (span >> low_width)
}

// Each step from another width toward the best one makes the size no larger.
proof fn no_width_is_better(count: Count, span: u64, best: Width, other: Width) {
  require span >> best <= 2 * count
  require best == 0 or span >> (best - 1) > 2 * count
  claim elias_fano_bits(count, span, best) <= elias_fano_bits(count, span, other)
  decreases (Int(other) - best).abs()

  if other < best {
    prove span >> (other + 1) == (span >> other) / 2 by bits
    no_width_is_better(count, span, best, other + 1)
  } else if other > best {
    prove span >> other == (span >> (other - 1)) / 2 by bits
    no_width_is_better(count, span, best, other - 1)
  }
}
