// Times many small additions to two long sequences. They have as many partitions as each other, so
// they should take about as long, although one has fourteen times the bytes.

import rising { Builder, Sequence }

const count = 20_000_000
const rounds = 1000
const narrow_gap = 2
const wide_gap = 1_000_000_000

fn evenly_spread(gap: Int) -> Sequence {
  var builder = Builder.new()
  for index in 0..count { builder.push(gap * index) }
  builder.finish()
}

// Adds the next value, and the time that this takes to a total.
fn with_next(take sequence: Sequence, gap: Int, edit total: Duration) -> Sequence {
  start = Clock.monotonic()
  var builder = sequence.into_builder()
  builder.push(gap * builder.size())
  longer = builder.finish()
  total += Clock.monotonic() - start
  longer
}

fn main() {
  var narrow = evenly_spread(narrow_gap), wide = evenly_spread(wide_gap)
  var narrow_time = 0s, wide_time = 0s

  // They take turns, so that a busy machine slows them both.
  for _ in 0..rounds {
    narrow = with_next(narrow, narrow_gap, edit narrow_time)
    wide = with_next(wide, wide_gap, edit wide_time)
  }

  if wide.size() != 20_001_000 or wide.get(20_000_999) != 20_000_999 * wide_gap {
    panic("the last value is wrong")
  }

  for index, value in wide.cursor() {
    if value != wide_gap * index { panic("the value at index {index} has changed") }
  }

  Console.print("A round takes {wide_time / rounds}, or {narrow_time / rounds} with narrow gaps")
  if wide_time > narrow_time * 2 {
    panic("the rounds take longer when the values have more bytes")
  }
}
