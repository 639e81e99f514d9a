// A program that uses the package. It keeps where each record of a log starts, and which records
// match two searches, and then finds the records that match both.

import rising { Builder, Sequence }

const record_count = 1_000_000

// Each cursor skips to the other's value, so a long stretch with no match costs a single skip.
fn in_both(a: Sequence, b: Sequence) -> List<Int> {
  var left = a.cursor(), right = b.cursor(), found = List<Int>()
  while left.peek() is some(wanted) and right.skip_to(wanted.value) is some(other) {
    if other.value == wanted.value {
      found.push(wanted.value)
      _ = left.next()
    } else {
      _ = left.skip_to(other.value)
    }
  }

  found
}

fn records_where(matches: fn(Int) -> Bool) -> Sequence {
  var builder = Builder.new()
  for record in 0..record_count {
    if matches(record) { builder.push(record) }
  }

  builder.finish()
}

fn print_size(name: Str, sequence: Sequence) {
  Console.print("{name}: {sequence.size()} values in {sequence.size_in_bytes()} bytes")
}

fn main() {
  var builder = Builder.new(), offset = 0
  for record in 0..record_count {
    builder.push(offset)
    offset += 40 + record * 7919 % 80
  }

  offsets = builder.finish()
  print_size("offsets", offsets)
  if offsets.successor(50_000_000) is some(entry) {
    Console.print("the first record from byte 50000000 on is {entry.index}, at byte {entry.value}")
  }

  // Errors are rare, apart from one outage.
  errors = records_where(record => record % 1009 == 0 or 600_000 <= record < 700_000)
  logins = records_where(record => record % 40_000 == 0)
  print_size("errors", errors)
  for record in in_both(errors, logins) {
    start = offsets.get(record) else panic("every record has an offset")
    Console.print("record {record}, at byte {start}, is a login with an error")
  }

  _ = Sequence.of([10, 20, 15]) catch refusal {
    Console.print("refused: {refusal}")
    return
  }
}
