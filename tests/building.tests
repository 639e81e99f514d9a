import rising { Builder, Decrease, Sequence }
import ./samples { Stretch, every_texture, values_of }

fn expect_holds(sequence: Sequence, values: [Int]) {
  expect sequence.size() == values.size and sequence.is_empty() == values.is_empty()
  for index, value in values { expect sequence.get(index) == value }
  for index in [Int.min_value(), -1, values.size, Int.max_value()] {
    expect sequence.get(index) is none
  }
}

test "repeats keep their indexes" {
  expect_holds(Sequence.of([3, 3, 8, 8, 8, 20]), [3, 3, 8, 8, 8, 20])
}

test "a sequence can be empty" { expect_holds(Sequence.of([]), []) }

test "any Ints come back as they went in" (numbers: List<Int>) {
  values = numbers.sorted()
  expect_holds(Sequence.of(values), values)
}

test "stretches of any density come back as they went in" (stretches: [Stretch; 3], seed: Int) {
  values = values_of(stretches, seed)
  expect_holds(Sequence.of(values), values)
}

test "a long sequence comes back as it went in" {
  values = values_of(every_texture())
  expect_holds(Sequence.of(values), values)
}

test "the first decrease is refused with its position" {
  expect Sequence.of([1, 5, 5, 4, 0]) fails Decrease { position: 3, previous: 5, value: 4 }
  expect Sequence.of([Int.max_value(), Int.min_value()]) fails Decrease { position: 1, .. }
  expect "{Decrease { position: 3, previous: 5, value: 4 }}"
    == "the value at position 3 is 4, which is below the 5 before it"
}

test "a refusal's position counts only the values that were accepted" {
  var builder = Builder.new()
  builder.push(5)
  expect builder.push(3) fails Decrease { position: 1, previous: 5, value: 3 }
  expect builder.push(4) fails Decrease { position: 1, previous: 5, value: 4 }
  builder.push(5)
  expect builder.push(4) fails Decrease { position: 2, previous: 5, value: 4 }
  expect_holds(builder.finish(), [5, 5])
}

test "a decrease is refused anywhere in a stream, and leaves no trace" {
  values = List.filled_by(40_000, i => 3 * i)
  var builder = Builder.new()
  for index, value in values {
    builder.push(value)
    expect builder.push(value - 1) fails Decrease(refusal) and refusal.position == index + 1
  }

  expect_holds(builder.finish(), values)
}
