import rising { Form, PartitionInfo, Sequence }
import ./samples { Stretch, Texture, backoff, every_texture, retry_times, values_of }

// Works out a form's size from the values alone, or none if the form can't hold them.
fn plain_bits(form: Form, values: [Int]) -> i128? {
  span = i128(values[values.size - 1]) - values[0]
  is_distinct = every i in 1..values.size { values[i - 1] != values[i] }
  match form {
    :run => if is_distinct and span + 1 == values.size { 0 } else { none }
    :bitmap => if is_distinct { span + 1 } else { none }
    :elias_fano(width) => i128(values.size * (Int(width) + 1)) + i128(u64(span) >> width)
  }
}

fn expect_smallest_forms(values: [Int]) { expect_layout_is_smallest(Sequence.of(values), values) }

pub fn expect_layout_is_smallest(sequence: Sequence, values: [Int]) {
  forms = [Form.run, Form.bitmap] + List.filled_by(64, width => Form.elias_fano(u8(width)))
  var start = 0
  for partition in sequence.layout() {
    expect partition.start == start
    held = values[start..start + partition.count]
    expect plain_bits(partition.form, held) == i128(partition.bits)
    expect forms.filter_map(form => plain_bits(form, held)).min() == i128(partition.bits)
    start += partition.count
  }

  expect start == values.size
}

test "each partition of any Ints has the smallest form that holds it" (numbers: List<Int>) {
  expect_smallest_forms(numbers.sorted())
}

test "each partition of a long sequence has the smallest form that holds it" {
  expect_smallest_forms(values_of(every_texture()))
}

test "a bitmap wins a tie with Elias-Fano" {
  expect plain_bits(:bitmap, [0, 5]) == plain_bits(:elias_fano(1), [0, 5])
  expect Sequence.of([0, 5]).layout()[0].form is :bitmap
}

test "a run of any length is one partition, and can be read anywhere" {
  sequence = Sequence.of(List.filled_by(100_000, i => i - 7))
  expect sequence.layout() == [PartitionInfo { start: 0, count: 100_000, form: :run, bits: 0 }]
  expect sequence.size_in_bytes() < 100
  expect sequence.get(99_999) == 99_992 and sequence.successor(70_000)?.index == 70_007
  expect sequence.successor(99_993) is none
}

test "runs that overlap or don't touch are kept apart" {
  second = each(2047, 2049)
  values = List.filled_by(4096, i => if i < 2048 { i } else { second + i - 2048 })
  sequence = Sequence.of(values)
  expect sequence.layout().size == 2 and sequence.cursor().list() == values
}

test "dense and sparse stretches take no more room together than apart" {
  first = Stretch { texture: each(Texture.all), length: 1500 }
  second = Stretch { texture: each(Texture.all), length: 1100 }
  values = values_of([first, second])
  apart = Sequence.of(values[..1500]).size_in_bytes() + Sequence.of(values[1500..]).size_in_bytes()
  expect Sequence.of(values).size_in_bytes() <= apart + apart / 50
}

// Elias-Fano's own bound is 2 bits more than the logarithm of the mean gap.
test "a long stretch takes within half a bit of its form's bound, with all its headers" {
  (texture, bound) = each((Texture.dense, 2.0), (Texture.medium, 6.0), (Texture.sparse, 17.6))
  sequence = Sequence.of(values_of(List.filled(30, Stretch { texture, length: 1500 })))
  expect F64(8 * sequence.size_in_bytes()) / F64(sequence.size()) <= bound + 0.5
}

fn bits_with_headers(values: [Int]) -> Int {
  Sequence.of(values).layout().sum(partition => partition.bits + 8 * 32)
}

// Each burst has the same offsets, and starts `spacing` after the start of the one before.
fn expect_bursts_stay_small(offsets: [Int], spacing: Int) {
  count = offsets.size
  values = List.filled_by(200 * count, i => i / count * spacing + offsets[i % count])
  expect bits_with_headers(values) <= 200 * bits_with_headers(offsets)
}

test "bursts in which each value comes twice take no more room together than apart" {
  expect_bursts_stay_small(List.filled_by(100, i => i / 2 * 2), 1 << 40)
}

test "bursts that lack every tenth number take no more room together than apart" {
  expect_bursts_stay_small(List.filled_by(300, i => i + i / 9), 1 << 20)
}

test "short bursts that are very far apart take no more room together than apart" {
  expect_bursts_stay_small(List.filled_by(8, i => i), 1 << 48)
}

test "dense stretches that meet at a repeat take no more room together than apart" {
  offsets = List.filled_by(500, i => i * 3 / 2)
  expect_bursts_stay_small(offsets, offsets[499])
}

// Each limit is 10% above the bits that the best cuts take.
fn expect_retries_stay_small(waits: [Int], count: Int, last: Int, most_bits: Int) {
  values = retry_times(waits)
  expect values.size == count and values.first() == 2 and values.last() == last
  expect bits_with_headers(values) <= most_bits

  sequence = Sequence.of(values)
  for index, value in values { expect sequence.get(index) == value }
}

test "gaps that widen and then narrow gradually stay small" {
  expect_retries_stay_small(backoff + backoff.reversed(), 34_000, 334_180_400, 301_238)
}

test "gaps that widen gradually and then narrow at once stay small" {
  expect_retries_stay_small(backoff, 30_000, 167_116_200, 230_810)
}

test "gaps that double stay small" {
  expect_retries_stay_small(List.filled_by(20, i => 2 << i), 30_000, 419_482_000, 236_094)
}
