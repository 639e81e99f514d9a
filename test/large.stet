// Streams a long sequence through a Builder, and checks every value of it, without ever holding
// them as a list. It's saved, loaded and carried on along the way. An argument, if there is one, is
// the number of values.

import rising { Builder, Entry, PartitionInfo, Sequence }

// Each period has a run, and then dense, repeated and sparse values.
const period = 40_000

fn value_at(index: Int) -> Int {
  (stretch, rank) = (index / (period / 4), index % (period / 4))
  offset = match stretch % 4 {
    0 => rank
    1 => rank * 5 / 2
    2 => rank / 3
    else => rank * 1000 + index % 997
  }

  (stretch << 32) + offset
}

fn check(holds: Bool, what: Str, index: Int) {
  if not holds { panic("{what} is wrong at index {index}") }
}

fn check_long_run() {
  count = 10_000_000
  var builder = Builder.new()
  for value in 0..count { builder.push(value) }
  bytes = builder.finish().save()
  check(bytes.size <= 48, "the saved size of a run", count)

  builder = Sequence.load(bytes).into_builder()
  builder.push(count)
  run = PartitionInfo { start: 0, count: count + 1, form: :run, bits: 0 }
  check(builder.finish().layout() == [run], "a continued run", count)
}

fn main() {
  count = if Env.args().first() is some(arg) {
    arg.to_int() else panic("the argument has to be a number")
  } else {
    20_000_000
  }

  check_long_run()

  var builder = Builder.new()
  for index in 0..count / 2 { builder.push(value_at(index)) }
  builder = Sequence.load(builder.finish().save()).into_builder()
  for index in count / 2..count { builder.push(value_at(index)) }
  bytes = builder.finish().save()
  sequence = Sequence.load(bytes)
  check(bytes.size <= sequence.size_in_bytes(), "the saved size", count)

  // The four stretches need 0, 2.5, 1.33 and 12 bits a value, which is just under 4 on average.
  check(
    sequence.size() == count and 8 * sequence.size_in_bytes() < count * 9 / 2,
    "the size",
    count,
  )

  var reader = sequence.cursor()
  for index in 0..count { check(reader.next() == value_at(index), "next", index) }
  check(reader.is_done(), "the end", count)

  var skipper = sequence.cursor(), finder = sequence.cursor()
  for index in 0..count by 101 {
    value = value_at(index)
    var first = index, last = index
    while first > 0 and value_at(first - 1) == value { first -= 1 }
    while last + 1 < count and value_at(last + 1) == value { last += 1 }

    check(sequence.get(index) == value, "get", index)
    check(sequence.successor(value) == Entry { index: first, value }, "successor", index)
    check(skipper.skip_to(value) == Entry { index: first, value }, "skip_to", index)

    record = Entry { index: last, value }
    check(sequence.predecessor(value) == record, "predecessor", index)
    check(finder.skip_to_predecessor(value) == record, "skip_to_predecessor", index)
    check(finder.index == last, "the cursor's index", index)
  }

  Console.print("{count} values in {sequence.size_in_bytes()} bytes")
}
