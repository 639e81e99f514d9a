// Works out the right answers from plain lists. None of this may call the code that it checks.

import rising { Entry, Form, Sequence }

pub fn plain_successor(values: [Int], target: Int) -> Entry? {
  index = values.partition_point(value => value < target)
  Entry { index, value: try values.get(index) }
}

pub fn plain_predecessor(values: [Int], target: Int) -> Entry? {
  index = try Size.of(values.partition_point(value => value <= target) - 1)
  Entry { index, value: values[index] }
}

// Works out a form's size from the values alone, or none if the form can't hold them.
pub fn plain_bits(form: Form, values: [Int]) -> i128? {
  span = i128(values[values.size - 1]) - values[0]
  is_distinct = every i in 1..values.size { values[i - 1] != values[i] }
  match form {
    :run => if is_distinct and span + 1 == values.size { 0 } else { none }
    :bitmap => if is_distinct { span + 1 } else { none }
    :elias_fano(width) => i128(values.size * (Int(width) + 1)) + i128(u64(span) >> width)
  }
}

pub fn expect_layout_is_smallest(sequence: Sequence, values: [Int]) {
  forms = [Form.run, Form.bitmap] + List.filled_by(64, width => Form.elias_fano(u8(width)))
  var start = 0
  for partition in sequence.layout() {
    expect partition.start == start
    held = values[start..start + partition.count]
    expect plain_bits(partition.form, held) == i128(partition.bits)
    expect forms.filter_map(form => plain_bits(form, held)).min() == i128(partition.bits)
    start += partition.count
  }

  expect start == values.size
}
