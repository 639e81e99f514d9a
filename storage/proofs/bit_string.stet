// Lemmas about counting the ones and zeros of a bit string.

part of bit_string

// A search flips the words to look for zeros, and then the bits that it's looking for are ones.
spec fn BitString.matches(self, at: Int, flip: u64) -> Bool { @has(at) == (flip == 0) }

spec fn BitString.matches_before(self, at: Int, flip: u64) -> Int {
  if flip == 0 { @ones_before(at) } else { @zeros_before(at) }
}

// Whether a word has a one for each match in the string's word at `index`, from the bit `first` on.
spec fn BitString.are_matches(self, word: u64, index: Int, first: Int, flip: u64) -> Bool {
  every k in 0..64 {
    has_bit(word, k) == (k >= first and @matches(64 * index + k, flip))
  }
}

pub proof fn count_steps(bits: BitString, at: Int) {
  require at >= 0
  claim bits.ones_before(at + 1) == bits.ones_before(at) + Int(bits.has(at))
}

// Neither the ones nor the zeros before a position get fewer as it moves on.
pub proof fn counts_rise(bits: BitString, start: Int, end: Int) {
  require start >= 0
  claim if start <= end {
    0 <= bits.ones_before(end) - bits.ones_before(start) <= end - start
  }

  decreases max(end - start, 0)

  if start < end { counts_rise(bits, start, end - 1) }
}

proof fn no_matches_between(bits: BitString, start: Int, end: Int, flip: u64) {
  require 0 <= start <= end, every at in start..end { not bits.matches(at, flip) }
  claim bits.matches_before(end, flip) == bits.matches_before(start, flip)
  decreases end - start

  if start < end { no_matches_between(bits, start, end - 1, flip) }
}

pub proof fn no_ones_between(bits: BitString, start: Int, end: Int) {
  require 0 <= start <= end, every at in start..end { not bits.has(at) }
  claim bits.ones_before(end) == bits.ones_before(start)
}

proof fn no_match_below_lowest_one(bits: BitString, word: u64, start: Int, flip: u64) {
  spec end = start + word.trailing_zeros()

  require start >= 0, every k in 0..64 { has_bit(word, k) == bits.matches(start + k, flip) }

  claim bits.matches_before(end, flip) == bits.matches_before(start, flip)
  claim if word == 0 { end == start + 64 } else { bits.matches(end, flip) }

  no_matches_between(bits, start, end, flip)
}

proof fn word_counts_matches(
  bits: BitString,
  word: u64,
  index: Int,
  first: Int,
  flip: u64,
  bit: Int,
) {
  require index >= 0, first >= 0, 0 <= bit <= 64, bits.are_matches(word, index, first, flip)
  claim ones_below(word, bit)
    == bits.matches_before(64 * index + max(bit, first), flip)
      - bits.matches_before(64 * index + first, flip)
  decreases bit

  if bit > 0 {
    word_counts_matches(bits, word, index, first, flip, bit - 1)
    ones_below_steps(word, bit - 1)
  }
}

proof fn word_counts_ones(bits: BitString, index: Int, bit: Int) {
  require 0 <= index < bits.words.size, 0 <= bit <= 64
  claim ones_below(bits.words[index], bit)
    == bits.ones_before(64 * index + bit) - bits.ones_before(64 * index)

  word_counts_matches(bits, bits.words[index], index, 0, 0, bit)
}

proof fn bit_is_in_its_byte(bits: BitString, index: Int, bit: Int) {
  require index >= 0, 0 <= bit < 8
  claim bits.has(8 * index + bit) == has_bit(bits.byte_at(index), bit)
}

pub proof fn same_bytes_have_same_bits(original: BitString, loaded: BitString) {
  require every index, byte in original.bytes() { loaded.byte_at(index) == byte }
  claim every at in 0..original.size { loaded.has(at) == original.has(at) } by {
    bit_is_in_its_byte(original, at / 8, at % 8)
    bit_is_in_its_byte(loaded, at / 8, at % 8)
  }
}

pub proof fn same_bits_have_same_bytes(a: BitString, b: BitString) {
  require a.size == b.size, every at in 0..a.size { a.has(at) == b.has(at) }
  claim a.bytes() == b.bytes()

  prove every index in 0..(a.size + 7) / 8 { a.byte_at(index) == b.byte_at(index) } by {
    same_bits_make_same_byte(a.byte_at(index), b.byte_at(index))
  }
}
