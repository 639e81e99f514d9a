// Lemmas about the contents of a saved sequence.

part of contents

proof fn varint_is_short(number: Int, size: Int) {
  require size >= 1, 0 <= number < 1 << (7 * size)
  claim leb128.encoding(number).size <= size
  decreases size

  if number >= 128 { varint_is_short(number / 128, size - 1) }
}

proof fn descriptions_are_short(descriptions: [Description]) {
  claim descriptions.flat_map(description_bytes).size <= 20 * descriptions.size
  decreases descriptions.size

  if descriptions.last() is some(last) {
    descriptions_are_short(descriptions[..descriptions.size - 1])
    varint_is_short(last.count, 9)
    varint_is_short(Int(leb128.zigzag(last.first)), 10)
  }
}

pub proof fn encoding_is_short(stored: Partitions) {
  claim encoding_of(stored).size <= 9 + 20 * stored.headers.size + (stored.bits.size + 7) / 8

  varint_is_short(stored.headers.size, 9)
  descriptions_are_short(descriptions_of(stored))
}

// Whether these are the original's descriptions, and its bits with perhaps some more after them.
spec fn are_parts_of(descriptions: [Description], bits: BitString, original: Partitions) -> Bool {
  descriptions == descriptions_of(original)
    and original.bits.size <= bits.size
    and every at in 0..original.bits.size { bits.has(at) == original.bits.has(at) }
}
