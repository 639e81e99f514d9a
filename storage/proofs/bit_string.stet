part of bit_string

// What `write_field` does to each bit of the two words that a field may lie in.
proof fn spread_over_two_words(first: u64, second: u64, shift: Int, width: Width, number: u64) {
  require 0 <= shift < 64

  spec field = lowest_bits(number, width)
  claim every k in 0..64 {
    has_bit(first | (field <<% shift), k)
      == (has_bit(first, k) or k - shift < width and has_bit(number, k - shift))
  }

  claim every k in 0..64 {
    has_bit(second | ((field >> 1) >> (63 - shift)), k)
      == (has_bit(second, k) or k + 64 - shift < width and has_bit(number, k + 64 - shift))
  }
}

// Where each bit of a `window` comes from.
proof fn joined_from_two_words(first: u64, second: u64, shift: Int) {
  require 0 <= shift < 64
  claim every k in 0..64 {
    has_bit((first >> shift) | ((second <<% 1) <<% (63 - shift)), k)
      == if shift + k < 64 { has_bit(first, shift + k) } else { has_bit(second, shift + k - 64) }
  }
}

proof fn same_lowest_bits(a: u64, b: u64, width: Width) {
  claim if every k in 0..64 { k >= width or has_bit(a, k) == has_bit(b, k) } {
    lowest_bits(a, width) == lowest_bits(b, width)
  } by bits
}
