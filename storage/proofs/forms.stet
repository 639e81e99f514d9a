// Lemmas about the sizes of the forms.

part of forms

// Each step from another width toward the best one makes the size no larger.
proof fn no_width_is_better(count: Count, span: u64, best: Width, other: Width) {
  require span >> best <= 2 * count
  require best == 0 or span >> (best - 1) > 2 * count
  claim elias_fano_bits(count, span, best) <= elias_fano_bits(count, span, other)
  decreases (Int(other) - best).abs()

  if other < best {
    prove span >> (other + 1) == (span >> other) / 2 by bits
    no_width_is_better(count, span, best, other + 1)
  } else if other > best {
    prove span >> other == (span >> (other - 1)) / 2 by bits
    no_width_is_better(count, span, best, other - 1)
  }
}

proof fn shape_says_enough(shape: Shape, values: [Int], form: Form) {
  require is_rising(values), is_shape_of(shape, values)
  claim can_hold(form, shape) == holds_exactly(form, values)
  claim bits_needed(form, shape) == bits_for(form, values)

  prove shape.has_repeats != holds_exactly(:bitmap, values)
}

// The form that's chosen from a shape is the smallest for the values that have that shape.
pub proof fn choice_is_smallest(shape: Shape, values: [Int]) {
  spec encoding = smallest_encoding(shape)

  require is_rising(values), is_shape_of(shape, values)

  claim is_smallest(encoding.form, values) and encoding.bits == bits_for(encoding.form, values)
  claim is_chosen(encoding.form, values)

  shape_says_enough(shape, values, encoding.form)
  prove every other: Form {
    if holds_exactly(other, values) { encoding.bits <= bits_for(other, values) }
  }
}

// Apart from its low bits, the smallest form has at most four bits for each value.
pub proof fn smallest_has_few_marks(form: Form, values: [Int]) {
  spec span = values[values.size - 1] - values[0]

  require values.size > 0, 0 <= span <= u64.max_value(), is_smallest(form, values)

  claim holds_exactly(form, values)
  claim if form is :bitmap { span < 4 * values.size }
  claim if form is :elias_fano(width) { span >> width <= 3 * values.size }

  prove bits_for(form, values) <= bits_for(:elias_fano(1), values)
  if form is :elias_fano(width) and width < 63 {
    prove bits_for(form, values) <= bits_for(:elias_fano(width + 1), values)
  }
}

pub proof fn only_one_is_chosen(a: Form, b: Form, values: [Int]) {
  require is_chosen(a, values), is_chosen(b, values)
  claim a == b
}

// A run is the smallest form for any values that it can hold, and no other form is as small.
pub proof fn run_is_smallest(form: Form, values: [Int]) {
  require values.size > 0, is_rising(values), is_smallest(form, values)
  claim (form is :run) == holds_exactly(:run, values)
}
