import random
import rising { Entry, Sequence }
import ./models { plain_predecessor }
import ./samples { Stretch, every_texture, record_offsets, values_of }

test "a cursor reads, skips and stays" {
  sequence = Sequence.of([3, 3, 8, 8, 8, 20])
  var cursor = sequence.cursor()
  expect cursor.next() == 3
  expect cursor.skip_to(3) == Entry { index: 1, value: 3 }
  expect cursor.skip_to(5) == Entry { index: 2, value: 8 }
  expect cursor.next() == 8

  // Neither an earlier value nor an earlier copy of this one takes it back.
  expect cursor.skip_to(0) == Entry { index: 3, value: 8 }
  expect cursor.skip_to(8) == Entry { index: 3, value: 8 }
  expect cursor.skip_to_index(1) == Entry { index: 3, value: 8 }
  expect cursor.skip_to_index(5) == Entry { index: 5, value: 20 }
}

test "a cursor that's past the end stays there" {
  sequence = Sequence.of(List.filled_by(each(0, 1, 3000), i => i * i))
  var cursor = sequence.cursor()
  if each(true, false) {
    expect cursor.skip_to(Int.max_value()) is none
  } else {
    expect cursor.skip_to_index(Int.max_value()) is none
  }

  expect cursor.skip_to(Int.min_value()) is none and cursor.skip_to_index(0) is none
  expect cursor.next() is none and cursor.peek() is none
  expect cursor.is_done() and cursor.index == sequence.size()
}

test "one cursor finds the record of each hit, and reads on from the last" {
  sequence = Sequence.of(record_offsets)
  var cursor = sequence.cursor()
  expect cursor.skip_to_predecessor(10) == Entry { index: 0, value: 0 }
  expect cursor.skip_to_predecessor(50) == Entry { index: 2, value: 40 }
  expect cursor.skip_to_predecessor(60) == Entry { index: 2, value: 40 }
  expect cursor.skip_to_predecessor(95) == Entry { index: 3, value: 95 }
  expect cursor.next() == 95 and cursor.next() == 4096 and cursor.next() is none
}

test "a skip to a predecessor stays if there's none, and never goes past the last value" {
  sequence = Sequence.of(record_offsets)
  var cursor = sequence.cursor()
  expect cursor.skip_to_predecessor(-1) is none and cursor.index == 0
  expect cursor.skip_to_predecessor(each(5000, Int.max_value())) == Entry { index: 4, value: 4096 }
  expect not cursor.is_done()
  expect cursor.next() == 4096 and cursor.is_done()
}

test "an empty sequence has no predecessor to skip to" {
  sequence = Sequence.of([])
  var cursor = sequence.cursor()
  expect cursor.skip_to_predecessor(0) is none and cursor.index == 0
}

test "a skip to a predecessor lands on its last copy, partitions away" {
  sequence = Sequence.of([5] + List.filled(3000, 7) + [9])
  var cursor = sequence.cursor()
  expect cursor.skip_to_predecessor(7) == Entry { index: 3000, value: 7 } and cursor.index == 3000
}

test "a predecessor that the cursor has passed is returned, and doesn't take it back" {
  sequence = Sequence.of(record_offsets)
  var cursor = sequence.cursor()
  expect cursor.skip_to_predecessor(50) == Entry { index: 2, value: 40 } and cursor.next() == 40

  // One hit is in the record that was just read, and the others are out of order.
  expect cursor.skip_to_predecessor(60) == Entry { index: 2, value: 40 } and cursor.index == 3
  expect cursor.skip_to_predecessor(10) == Entry { index: 0, value: 0 }
  expect cursor.skip_to_predecessor(-1) is none
  expect cursor.peek() == Entry { index: 3, value: 95 }

  // Later hits and reads go on from there.
  expect cursor.skip_to_predecessor(100) == Entry { index: 3, value: 95 }
  expect cursor.next() == 95 and cursor.next() == 4096
  expect cursor.skip_to_predecessor(5000) == Entry { index: 4, value: 4096 } and cursor.is_done()
}

test "one cursor finds the predecessors on both sides of every value" {
  values = values_of(every_texture())
  sequence = Sequence.of(values)
  var cursor = sequence.cursor()
  for index in 1..values.size {
    if values[index - 1] == values[index] { continue }
    for target in [values[index] - 1, values[index]] {
      expected = plain_predecessor(values, target)
      expect cursor.skip_to_predecessor(target) == expected and cursor.peek() == expected
    }
  }
}

test "a loop visits every value in order" {
  values = values_of(every_texture())
  sequence = Sequence.of(values)
  var visited = List<Int>()
  for value in sequence.cursor() { visited.push(value) }
  expect visited == values
}

test "cursors on one sequence move independently" {
  values = values_of(every_texture())
  sequence = Sequence.of(values)
  var slow = sequence.cursor(), fast = sequence.cursor()
  for index in 0..values.size / 7 {
    expect fast.skip_to_index(7 * index)?.value == values[7 * index]
    expect slow.next() == values[index]
  }
}

// Most steps are relative to where the cursor is, so that they land near a value that it has.
type Step =
  | next
  | to_target(Int)
  | to_predecessor(Int)
  | to_index(Int)
  | near_value(i16, i8)
  | near_predecessor(i16, i8)
  | by_count(i16)

// The model is an index into a plain list, which moves one value at a time.
fn expect_steps_agree(values: [Int], steps: [Step]) {
  sequence = Sequence.of(values)
  var cursor = sequence.cursor(), at = 0
  for step in steps {
    match made_absolute(step, values, at) {
      :to_target(target) => {
        while at < values.size and values[at] < target { at += 1 }
        expect cursor.skip_to(target) == entry_at(values, at)
      }
      :to_predecessor(target) => {
        while at + 1 < values.size and values[at + 1] <= target { at += 1 }
        expect cursor.skip_to_predecessor(target) == plain_predecessor(values, target)
      }
      :to_index(index) => {
        while at < values.size and at < index { at += 1 }
        expect cursor.skip_to_index(index) == entry_at(values, at)
      }
      else => {
        expect cursor.next() == values.get(at)
        if at < values.size { at += 1 }
      }
    }

    expect cursor.index == at and cursor.peek() == entry_at(values, at)
    expect cursor.is_done() == (at == values.size)
  }
}

fn made_absolute(step: Step, values: [Int], at: Int) -> Step {
  match step {
    :near_value(ahead, miss) => :to_target(target_near(values, at + ahead, miss))
    :near_predecessor(ahead, miss) => :to_predecessor(target_near(values, at + ahead, miss))
    :by_count(ahead) => :to_index(at + ahead)
    else => step
  }
}

fn target_near(values: [Int], index: Int, miss: Int) -> Int {
  (values.get(index) else 0).saturating_add(miss)
}

fn entry_at(values: [Int], index: Int) -> Entry? { Entry { index, value: try values.get(index) } }

test "a cursor over any Ints agrees with a plain list" (numbers: List<Int>, steps: List<Step>) {
  expect_steps_agree(numbers.sorted(), steps)
}

test "a cursor over any density agrees with a plain list" (
  stretches: [Stretch; 3],
  steps: List<Step>,
) {
  expect_steps_agree(values_of(stretches), steps)
}

test "long walks with strides of every scale agree with a plain list" {
  stride = each(2, 20, 300, 3000)
  values = values_of(every_texture())
  var rng = random.new(stride)
  steps = List.filled_by(4 * values.size / stride, _ => {
    ahead = i16(rng.below(stride + 2) - 1)
    match rng.below(6) {
      0 => Step.next
      1 => Step.by_count(ahead)
      2 | 3 => Step.near_predecessor(ahead, i8(rng.below(3) - 1))
      else => Step.near_value(ahead, i8(rng.below(3) - 1))
    }
  })

  expect_steps_agree(values, steps)
}
