part of rising

// One of `:bad_offset(offset)`, `:not_a_sequence`, `:unknown_version(version)`, `:cut_short`,
// `:damaged` and `:left_over(count)`.
pub type LoadError = frame.LoadError

// A sequence that was loaded, and the offset just past its last byte.
pub data Loaded { sequence: Sequence, end: Size }

// Returns the sequence as bytes for the caller to store, which are the same on any machine. There
// are never more of them than `size_in_bytes()`. FORMAT.md describes them.
pub fn Sequence.save(self) -> List<u8> {
  claim never panics

  frame.wrap(contents.encode(@partitions))
}

// Loads bytes that hold exactly one saved sequence.
pub fn Sequence.load(bytes: [u8]) -> Sequence fails LoadError {
  claim never panics

  Loaded { sequence, end } = Sequence.load_at(bytes, 0)
  if end < bytes.size { fail :left_over(bytes.size - end) }
  sequence
}

// Loads the saved sequence that starts at an offset. The bytes before and after it aren't read.
pub fn Sequence.load_at(bytes: [u8], offset: Int) -> Loaded fails LoadError {
  claim never panics

  if not (0 <= offset <= bytes.size) { fail :bad_offset(offset) }

  inside = frame.unwrap(bytes[offset..])
  encoded = contents.decode(inside) else fail :damaged
  Loaded { sequence: Sequence.from_partitions(encoded), end: offset + frame.overhead + inside.size }
}
