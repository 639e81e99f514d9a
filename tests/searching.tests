import rising { Builder, Entry, Sequence }
import ./models { plain_predecessor, plain_successor }
import ./samples { Stretch, every_texture, record_offsets, values_of }

// Searches for each value, for the numbers next to it, and for the middle of each gap.
fn expect_searches_agree(values: [Int]) {
  sequence = Sequence.of(values)
  var targets: List<Int> = [Int.min_value(), 0, Int.max_value()]
  for index, value in values {
    if index > 0 and values[index - 1] == value { continue }
    targets.extend([value.saturating_sub(1), value, value.saturating_add(1)])
    if index > 0 { targets.push(values[index - 1] / 2 + value / 2) }
  }

  for target in targets {
    expect sequence.successor(target) == plain_successor(values, target)
    expect sequence.predecessor(target) == plain_predecessor(values, target)
  }
}

test "a search finds the first value at or above its target" {
  sequence = Sequence.of([3, 3, 8, 8, 8, 20])
  expect sequence.successor(-5) == Entry { index: 0, value: 3 }
  expect sequence.successor(4) == Entry { index: 2, value: 8 }
  expect sequence.successor(8) == Entry { index: 2, value: 8 }
  expect sequence.successor(20) == Entry { index: 5, value: 20 }
  expect sequence.successor(21) is none
  expect Sequence.of([]).successor(0) is none
}

test "a value that's repeated through many partitions is found at its first index" {
  sequence = Sequence.of(List.filled_by(5000, i => i.clamp(10, 11) + Int(i == 4999)))
  expect sequence.successor(11) == Entry { index: 11, value: 11 }
  expect sequence.successor(12) == Entry { index: 4999, value: 12 }
}

test "the predecessor is the last value at or below its target" {
  sequence = Sequence.of(record_offsets)
  expect sequence.predecessor(39) == Entry { index: 0, value: 0 }
  expect sequence.predecessor(40) == Entry { index: 2, value: 40 }
  expect sequence.predecessor(94) == Entry { index: 2, value: 40 }
  expect sequence.predecessor(95) == Entry { index: 3, value: 95 }
  expect sequence.predecessor(Int.max_value()) == Entry { index: 4, value: 4096 }
  expect sequence.predecessor(-1) is none
  expect Sequence.of([]).predecessor(0) is none
}

test "the predecessor is found at both ends of Int" {
  (low, high) = (Int.min_value(), Int.max_value())
  sequence = Sequence.of([low, low, -1, high])
  expect sequence.predecessor(low) == Entry { index: 1, value: low }
  expect sequence.predecessor(high - 1) == Entry { index: 2, value: -1 }
  expect sequence.predecessor(high) == Entry { index: 3, value: high }
}

test "a predecessor that's repeated through many partitions is found at its last index" {
  built = Sequence.of([5] + List.filled(3000, 7) + [9])
  for sequence in [built, Sequence.load(built.save())] {
    expect sequence.predecessor(6) == Entry { index: 0, value: 5 }
    expect sequence.predecessor(7) == Entry { index: 3000, value: 7 }
    expect sequence.predecessor(8) == Entry { index: 3000, value: 7 }
    expect sequence.predecessor(9) == Entry { index: 3001, value: 9 }
  }
}

test "the predecessor is found within a long run, and in the gap after it" {
  var builder = Builder.new()
  for value in 0..10_000_000 { builder.push(value) }
  builder.push(20_000_000)
  sequence = builder.finish()
  expect sequence.predecessor(1_234_567) == Entry { index: 1_234_567, value: 1_234_567 }
  expect sequence.predecessor(19_999_999) == Entry { index: 9_999_999, value: 9_999_999 }
}

test "searches of any Ints agree with a plain list" (numbers: List<Int>) {
  expect_searches_agree(numbers.sorted())
}

test "searches of any density agree with a plain list" (stretches: [Stretch; 2], seed: Int) {
  expect_searches_agree(values_of(stretches, seed))
}

test "searches of a long sequence agree with a plain list" {
  expect_searches_agree(values_of(every_texture()))
}

test "searches agree with a plain list at both ends of Int" {
  (low, high) = (Int.min_value(), Int.max_value())
  expect_searches_agree([low, high])
  expect_searches_agree([low, low, low + 1, high - 1, high, high])
  expect_searches_agree([low, low + 1, low + 2])
  expect_searches_agree([high - 3, high - 1, high])
  expect_searches_agree([high - 2, high - 1, high])
  expect_searches_agree(List.filled(3000, low) + List.filled(3000, high))
}
