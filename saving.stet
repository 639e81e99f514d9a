part of rising

// One of `:bad_offset(offset)`, `:not_a_sequence`, `:unknown_version(version)`, `:cut_short`,
// `:damaged` and `:left_over(count)`.
pub type LoadError = frame.LoadError

// A sequence that was loaded, and the offset just past its last byte.
pub data Loaded { sequence: Sequence, end: Size }

spec fn Sequence.is_saved_as(self, bytes: [u8]) -> Bool {
  frame.is_frame(bytes) and frame.contents_of(bytes) == contents.encoding_of(@partitions)
}

// Returns the sequence as bytes for the caller to store, which are the same on any machine. There
// are never more of them than `size_in_bytes()`. FORMAT.md describes them.
pub fn Sequence.save(self) -> List<u8> {
  claim @is_saved_as(result)
  claim result.size <= @size_in_bytes() - @spare_bytes()
  claim never panics

  proof contents.encoding_is_short(@partitions)
  var bytes = frame.start(contents.encoded_size(@partitions))
  contents.encode(@partitions, edit bytes)
  frame.finish(edit bytes)
  bytes
}

// Loads bytes that hold exactly one saved sequence.
pub fn Sequence.load(bytes: [u8]) -> Sequence fails LoadError {
  claim if succeeds { result.spare_bytes() == 0 }
  claim never panics

  Loaded { sequence, end } = Sequence.load_at(bytes, 0)
  if end < bytes.size { fail :left_over(bytes.size - end) }
  sequence
}

// Loads the saved sequence that starts at an offset. The bytes before and after it aren't read.
pub fn Sequence.load_at(bytes: [u8], offset: Int) -> Loaded fails LoadError {
  claim (fails :bad_offset(_)) == not (0 <= offset <= bytes.size)
  claim if succeeds {
    offset < result.end <= bytes.size and result.sequence.is_saved_as(bytes[offset..result.end])
  }

  claim if succeeds { result.sequence.spare_bytes() == 0 }

  claim every original: Sequence {
    every saved: List<u8> {
      if 0 <= offset <= bytes.size
          and original.is_saved_as(saved)
          and saved.is_prefix_of(bytes[offset..]) {
        succeeds
          and result.end == offset + saved.size
          and result.sequence.partitions.is_like(original.partitions)
      }
    }
  }

  claim never panics

  if not (0 <= offset <= bytes.size) { fail :bad_offset(offset) }

  inside = frame.unwrap(bytes[offset..])
  encoded = contents.decode(inside) else fail :damaged
  sequence = Sequence.from_partitions(encoded, keeps_spare_room: false)
  Loaded { sequence, end: offset + frame.overhead + inside.size }
}

// What's saved is what's loaded, whatever is around it.
pub proof fn loads_back_at(sequence: Sequence, bytes: [u8], offset: Int) {
  spec saved = sequence.save()

  require 0 <= offset <= bytes.size <= 1 << 48, saved.is_prefix_of(bytes[offset..])

  claim Sequence.load_at(bytes, offset) returns loaded
    and loaded.end == offset + saved.size
    and loaded.sequence.values() == sequence.values()
    and loaded.sequence.layout() == sequence.layout()
    and loaded.sequence.save() == saved

  if Sequence.load_at(bytes, offset) returns loaded {
    same_layout(loaded.sequence, sequence)

    // Saving it gives the same contents, and so the same frame.
    frame.contents_decide_frame(loaded.sequence.save(), saved)
  }
}

proof fn same_layout(a: Sequence, b: Sequence) {
  require a.partitions.is_like(b.partitions)
  claim a.layout() == b.layout()
}

// It also loads by itself, unless something follows it.
pub proof fn loads_back(sequence: Sequence, bytes: [u8]) {
  spec saved = sequence.save()

  require bytes.size <= 1 << 48, saved.is_prefix_of(bytes)

  claim if bytes.size > saved.size {
    Sequence.load(bytes) fails :left_over(count) and count == bytes.size - saved.size
  } else {
    Sequence.load(bytes) returns loaded
      and loaded.values() == sequence.values()
      and loaded.layout() == sequence.layout()
      and loaded.save() == saved
  }

  loads_back_at(sequence, bytes, 0)
}

// Every proper prefix of a saved sequence is cut short, whatever comes before it.
pub proof fn prefix_is_cut_short(sequence: Sequence, bytes: [u8], offset: Int) {
  spec saved = sequence.save()

  require 0 <= offset <= bytes.size <= 1 << 48
  require bytes[offset..].is_prefix_of(saved), bytes.size - offset < saved.size

  claim Sequence.load_at(bytes, offset) fails :cut_short
  claim offset > 0 or Sequence.load(bytes) fails :cut_short
}

// A saved sequence with any one byte changed is refused, whatever is around it.
pub proof fn changed_byte_is_refused(sequence: Sequence, bytes: [u8], offset: Int, at: Int) {
  spec saved = sequence.save()

  require 0 <= offset <= bytes.size <= 1 << 48, frame.has_one_change(bytes[offset..], saved, at)

  claim Sequence.load_at(bytes, offset) fails _
  claim offset > 0 or Sequence.load(bytes) fails _

  if Sequence.load_at(bytes, offset) returns loaded {
    frame.change_leaves_no_frame(bytes[offset..], saved, at, loaded.end - offset)
  }
}
