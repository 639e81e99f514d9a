// Lemmas about the bits of one or two words.

part of bit_string

proof fn same_lowest_bits(a: u64, b: u64, width: Width) {
  claim if every k in 0..64 { k >= width or has_bit(a, k) == has_bit(b, k) } {
    lowest_bits(a, width) == lowest_bits(b, width)
  } by bits
}

spec fn ones_below(word: u64, bit: Int) -> Int {
  require 0 <= bit <= 64

  if bit == 64 { word.count_ones() } else { lowest_bits(word, u8(bit)).count_ones() }
}

spec fn byte_of(word: u64, k: Int) -> u8 {
  require 0 <= k < 8

  u8.wrap(word >> (8 * k))
}

proof fn ones_below_steps(word: u64, bit: Int) {
  require 0 <= bit < 64
  claim ones_below(word, bit + 1) == ones_below(word, bit) + Int(has_bit(word, bit))
}

proof fn ones_below_in_byte(word: u64, k: Int, bit: Int) {
  require 0 <= k < 8, 0 <= bit <= 8
  claim ones_below(word, 8 * k + bit) == ones_below(word, 8 * k) + ones_below(byte_of(word, k), bit)
  claim bit == 8 or has_bit(word, 8 * k + bit) == has_bit(byte_of(word, k), bit) by bits
  decreases bit

  if bit > 0 {
    ones_below_in_byte(word, k, bit - 1)
    ones_below_steps(word, 8 * k + bit - 1)
    ones_below_steps(byte_of(word, k), bit - 1)
  }
}

// Each byte has a flag in its top bit, and those that are set come first.
proof fn count_of_first_flags(flags: u64) {
  require flags & top_of_each_byte == flags
  require every k in 0..7 { has_bit(flags, 8 * k + 7) or not has_bit(flags, 8 * k + 15) }
  claim every k in 0..8 { (k < flags.count_ones()) == has_bit(flags, 8 * k + 7) } by bits
}

proof fn byte_has_the_one(word: u64, totals: u64, skipped: Int, k: Int) {
  require every i in 0..8 { byte_of(totals, i) == ones_below(word, 8 * i + 8) }
  require 0 <= k < 8, skipped >= 0, every i in 0..8 { (i < k) == (byte_of(totals, i) <= skipped) }
  claim u8.wrap((totals <<% 8) >> (8 * k)) == ones_below(word, 8 * k)
  claim 0 <= skipped - ones_below(word, 8 * k) < byte_of(word, k).count_ones()

  prove u8.wrap((totals <<% 8) >> (8 * k))
    == if k == 0 { 0 } else { byte_of(totals, k - 1) } by bits
  prove ones_below(byte_of(word, k), 8) == byte_of(word, k).count_ones() by bits

  ones_below_in_byte(word, k, 8)
}

proof fn table_finds_one(byte: u8, skipped: Int) {
  spec bit = ones_in_bytes[8 * Int(byte) + skipped]

  require 0 <= skipped < byte.count_ones()

  claim skipped < 8 and bit < 8 and has_bit(byte, bit) and ones_below(byte, bit) == skipped by bits
}

proof fn byte_is_added(word: u64, k: Int, byte: u8) {
  spec sum = word | (u64(byte) <<% (8 * k))

  require 0 <= k < 7, word >> (8 * k) == 0

  claim sum >> (8 * k + 8) == 0 by bits
  claim every i in 0..8 {
    byte_of(sum, i) == if i == k { byte } else { byte_of(word, i) }
  } by bits
}

proof fn load_has_its_bytes(bytes: [u8], at: Int, k: Int) {
  require 0 <= at <= bytes.size - 8, 0 <= k < 8
  claim byte_of(bytes.load_le64(at), k) == bytes[at + k]
}

proof fn same_bits_make_same_byte(a: u8, b: u8) {
  require every bit in 0..8 { has_bit(a, bit) == has_bit(b, bit) }
  claim a == b by bits
}
