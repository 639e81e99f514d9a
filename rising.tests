import sim
import ./tests/samples { every_texture, values_of }

// A full list asks the heap for as much again when it grows. One with spare room asks for nothing.
test "a finished sequence keeps no spare room for more headers or bits" {
  values = values_of(every_texture())
  var sequence = Sequence.of(values)
  header_bytes = partitions.header_bytes * sequence.partitions.headers.size
  bit_bytes = sequence.partitions.bits.size / 8
  last = values[values.size - 1]
  more = List.filled_by(100, i => last + 1000 * i)
  expect sim.bytes_allocated(() => sequence.partitions.add(more)) >= header_bytes + bit_bytes
}
