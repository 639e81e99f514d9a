import codec
import rising { PartitionInfo, Sequence }
import ./helpers { bits_with_headers }
import ./models { expect_layout_is_smallest, plain_bits }
import ./samples {
  Stretch, Texture, backoff, every_texture, retry_times, running_totals, values_of,
}

fn expect_smallest_forms(values: [Int]) { expect_layout_is_smallest(Sequence.of(values), values) }

test "each partition of any Ints has the smallest form that holds it" (numbers: List<Int>) {
  expect_smallest_forms(numbers.sorted())
}

test "each partition of a long sequence has the smallest form that holds it" {
  expect_smallest_forms(values_of(every_texture()))
}

test "a bitmap wins a tie with Elias-Fano" {
  expect plain_bits(:bitmap, [0, 5]) == plain_bits(:elias_fano(1), [0, 5])
  expect Sequence.of([0, 5]).layout()[0].form is :bitmap
}

test "a run of any length is one partition, and can be read anywhere" {
  sequence = Sequence.of(List.filled_by(100_000, i => i - 7))
  expect sequence.layout() == [PartitionInfo { start: 0, count: 100_000, form: :run, bits: 0 }]
  expect sequence.size_in_bytes() < 100
  expect sequence.get(99_999) == 99_992 and sequence.successor(70_000)?.index == 70_007
  expect sequence.successor(99_993) is none
}

test "runs that overlap or don't touch are kept apart" {
  second = each(2047, 2049)
  values = List.filled_by(4096, i => if i < 2048 { i } else { second + i - 2048 })
  sequence = Sequence.of(values)
  expect sequence.layout().size == 2 and sequence.cursor().list() == values
}

test "dense and sparse stretches take no more room together than apart" {
  first = Stretch { texture: each(Texture.all), length: 1500 }
  second = Stretch { texture: each(Texture.all), length: 1100 }
  values = values_of([first, second])
  apart = Sequence.of(values[..1500]).size_in_bytes() + Sequence.of(values[1500..]).size_in_bytes()
  expect Sequence.of(values).size_in_bytes() <= apart + apart / 50
}

// Elias-Fano's own bound is 2 bits more than the logarithm of the mean gap.
test "a long stretch takes within half a bit of its form's bound, with all its headers" {
  (texture, bound) = each((Texture.dense, 2.0), (Texture.medium, 6.0), (Texture.sparse, 17.6))
  sequence = Sequence.of(values_of(List.filled(30, Stretch { texture, length: 1500 })))
  expect F64(8 * sequence.size_in_bytes()) / F64(sequence.size()) <= bound + 0.5
}

// Each burst has the same offsets, and starts `spacing` after the start of the one before.
fn expect_bursts_stay_small(offsets: [Int], spacing: Int) {
  count = offsets.size
  values = List.filled_by(200 * count, i => i / count * spacing + offsets[i % count])
  expect bits_with_headers(Sequence.of(values)) <= 200 * bits_with_headers(Sequence.of(offsets))
}

test "bursts in which each value comes twice take no more room together than apart" {
  expect_bursts_stay_small(List.filled_by(100, i => i / 2 * 2), 1 << 40)
}

test "bursts that lack every tenth number take no more room together than apart" {
  expect_bursts_stay_small(List.filled_by(300, i => i + i / 9), 1 << 20)
}

test "short bursts that are very far apart take no more room together than apart" {
  expect_bursts_stay_small(List.filled_by(8, i => i), 1 << 48)
}

test "dense stretches that meet at a repeat take no more room together than apart" {
  offsets = List.filled_by(500, i => i * 3 / 2)
  expect_bursts_stay_small(offsets, offsets[499])
}

// Each limit is 10% above the bits that the best cuts take.
fn expect_retries_stay_small(waits: [Int], count: Int, last: Int, most_bits: Int) {
  values = retry_times(waits)
  expect values.size == count and values.first() == 2 and values.last() == last

  sequence = Sequence.of(values)
  expect bits_with_headers(sequence) <= most_bits
  for index, value in values { expect sequence.get(index) == value }
}

test "gaps that widen and then narrow gradually stay small" {
  expect_retries_stay_small(backoff + backoff.reversed(), 34_000, 334_180_400, 301_238)
}

test "gaps that widen gradually and then narrow at once stay small" {
  expect_retries_stay_small(backoff, 30_000, 167_116_200, 230_810)
}

test "gaps that double stay small" {
  expect_retries_stay_small(List.filled_by(20, i => 2 << i), 30_000, 419_482_000, 236_094)
}

// Enough to show that a cut has moved, since the saved bytes end with a checksum of them all.
data Summary { partitions: Int, bits: Int, reported: Int, saved: Int, checksum: Text }

fn summary_of(values: [Int]) -> Summary {
  sequence = Sequence.of(values)
  bytes = sequence.save()
  Summary {
    partitions: sequence.layout().size,
    bits: sequence.layout().sum(partition => partition.bits),
    reported: sequence.size_in_bytes(),
    saved: bytes.size,
    checksum: codec.hex(bytes.last_items(4)),
  }
}

test "stretches of 300 lengths, with jumps between them, get their known cuts" {
  var gaps = List<Int>()
  for k in 1..=300 {
    gaps.grow_by(k, k % 4)
    gaps.push(1 << (k % 40))
  }

  values = running_totals(gaps)
  expect values.size == 45_450 and values.first() == 1 and values.last() == 7_696_583_559_225
  expect summary_of(values) == Summary {
    partitions: 250,
    bits: 73_282,
    reported: 18_808,
    saved: 11_496,
    checksum: "29bbd03b",
  }
}

test "stretches of 100 lengths, with slopes between them, get their known cuts" {
  var gaps = List<Int>()
  for k in 1..=100 {
    gaps.grow_by(10 + k, 2)
    for i in 1..=40 { gaps.push(1 << (i / (1 + k % 3))) }
  }

  values = running_totals(gaps)
  expect values.size == 10_050 and values.first() == 2 and values.last() == 72_567_875_751_448
  expect summary_of(values) == Summary {
    partitions: 202,
    bits: 85_922,
    reported: 18_400,
    saved: 12_564,
    checksum: "f06e3e41",
  }
}
