// Checks memory against what's really asked of the heap, and not against the package's own sums.

import rising { Builder, Sequence }
import sim
import ./helpers { carried_on }
import ./samples { Stretch, Texture, bursts, every_texture, values_of }

// A copy allocates just what the original holds, with no spare room.
fn heap_bytes<T: Copy + Owned>(original: T) -> Int {
  var copies = List<T>()
  copies.reserve(1)
  sim.bytes_allocated(() => copies.push(copy original))
}

test "a sequence reports the memory that it holds, to the byte" {
  sequence = Sequence.of(values_of(every_texture()))
  expect sequence.size_in_bytes() == heap_bytes(sequence)
}

test "a sequence of any one density reports the memory that it holds" {
  sequence =
    Sequence.of(values_of(List.filled(8, Stretch { texture: each(Texture.all), length: 1500 })))
  expect sequence.size_in_bytes() == heap_bytes(sequence)
}

test "a sequence that's carried on reports its spare room, which is at most 1% and isn't saved" {
  values = values_of(List.filled(40, Stretch { texture: each(Texture.all), length: 1500 }))
  var sequence = Sequence.of(values[..50_000])
  for step in [0, 1, 1, 30, 300, 1, 9000, 0] {
    added = values[sequence.size()..][..step]
    sequence = carried_on(sequence, added)
    expect sequence.size_in_bytes() == heap_bytes(sequence)

    loaded = Sequence.load(sequence.save())
    expect 100 * sequence.size_in_bytes() <= 101 * loaded.size_in_bytes()
    expect loaded.save() == sequence.save()
  }
}

test "carrying on leaves spare room even if nothing is added, and loading leaves none" {
  built = Sequence.of(List.filled_by(100_000, i => 1000 * i))
  carried = carried_on(built, [])
  expect built.size_in_bytes() == 153_328 and carried.size_in_bytes() == 154_488

  bytes = carried.save()
  expect bytes.size == 150_088 and bytes == built.save()
  expect Sequence.load(bytes).size_in_bytes() == 153_328
}

fn cost_of_carrying_on(take sequence: Sequence, values: [Int]) -> Int {
  sim.bytes_allocated(() => {
    _ = carried_on(replace(edit sequence, Sequence.of([])), values)
  })
}

// Growing into room that's already there asks the heap for nothing. So if a sequence had any that
// it didn't report, it would be cheaper to add to than its copy, which has none.
test "a finished sequence keeps no spare room for more headers or bits" {
  values = values_of(every_texture())
  sequence = Sequence.of(values)
  last = values[values.size - 1]
  more = List.filled_by(3000, i => last + 1000 * i)
  cost_for_copy = cost_of_carrying_on(copy sequence, more)
  expect cost_of_carrying_on(sequence, more) == cost_for_copy
}

test "a builder never holds more than 128 KB beyond the sequence so far" {
  gap = each(1, 2, 1000)
  var builder = Builder.new()
  for index in 0..100_000 {
    builder.push(gap * index)
    if index % 4093 == 0 {
      expect heap_bytes(builder) <= heap_bytes((copy builder).finish()) + (128 << 10)
    }
  }
}

// Short bursts are mostly descriptions, and long stretches are mostly bits.
test "saving allocates only the bytes that it returns" (
  numbers: List<Int>,
  stretches: [Stretch; 3],
  seed: Int,
) {
  for values in [numbers.sorted(), values_of(stretches, seed), bursts(1500, seed)] {
    sequence = Sequence.of(values)
    var bytes = List<u8>()
    allocated = sim.bytes_allocated(() => { bytes = sequence.save() })
    expect allocated == bytes.size
  }
}

test "saving ten million values needs little more than the bytes that it returns" {
  set_time_limit(120s)
  var builder = Builder.new(), bytes = List<u8>()
  for index in 0..10_000_000 { builder.push(1000 * index) }
  sequence = builder.finish()
  expect sequence.size_in_bytes() / 100_000 == 153

  // This counts what's freed again too, so it's at least the peak.
  allocated = sim.bytes_allocated(() => { bytes = sequence.save() })
  expect 10 * allocated <= 12 * bytes.size

  loaded = Sequence.load(bytes)
  expect loaded.size() == 10_000_000
  for index, value in loaded.cursor() { expect value == 1000 * index }
}
