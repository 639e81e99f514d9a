// A growable string of bits, which can be read as packed fields or searched for its ones and zeros.

part proofs/bit_string

// How many bits a field has.
pub type Width = u8 where it < 64

// Bit 0 is the lowest bit of the first word. There's always a spare word after the one that holds
// position `size`, so a field can be read or written as two words with no test for the end.
pub type BitString { words: List<u64>, pub readonly size: Size }
  claim @words.size == @size / 64 + 2
  claim every at in @size..64 * @words.size { not bit_at(@words, at) }

spec fn bit_at(words: [u64], at: Int) -> Bool {
  0 <= at < 64 * words.size and has_bit(words[at / 64], at % 64)
}

// Whether there's a one at a position.
pub spec fn BitString.has(self, at: Int) -> Bool { bit_at(@words, at) }

// Whether a field has the lowest bits of a number.
pub spec fn BitString.has_field(self, at: Int, width: Width, number: u64) -> Bool {
  every i in at..at + width { @has(i) == has_bit(number, i - at) }
}

pub fn BitString.new() -> BitString {
  claim result.size == 0

  BitString { words: [0, 0], size: 0 }
}

pub fn BitString.add_zeros(edit self, count: Size) {
  proved require count <= u32.max_value()
  claim @size == old @size + count
  claim every i in 0..@size { @has(i) == (i < old @size and (old self).has(i)) }

  @size += count
  @words.grow_to(@size / 64 + 2, 0)
}

pub fn BitString.shrink_to_fit(edit self) {
  claim identical(self, old self)

  @words.shrink_to_fit()
}

pub fn BitString.size_in_bytes(self) -> Int {
  claim @size < 8 * result <= @size + 128

  8 * @words.size
}

pub inline fn BitString.prefetch(self, at: Int) { @words.prefetch(at / 64) }

pub inline fn BitString.set(edit self, at: Size) {
  proved require at < @size
  claim @size == old @size
  claim every i in 0..@size { @has(i) == (i == at or (old self).has(i)) }

  @words[at / 64] |= u64(1) << (at % 64)
}

// Writes the lowest bits of a number into a field that's still all zeros.
pub inline fn BitString.write_field(edit self, at: Size, width: Width, number: u64) {
  proved require at + width <= @size
  claim @size == old @size
  claim every i in 0..@size {
    @has(i) == ((old self).has(i) or at <= i < at + width and has_bit(number, i - at))
  }

  field = lowest_bits(number, width)
  proof spread_over_two_words(@words[at / 64], @words[at / 64 + 1], at % 64, width, number)
  @words[at / 64] |= field <<% (at % 64)
  @words[at / 64 + 1] |= (field >> 1) >> (63 - at % 64)
}

pub inline fn BitString.field(self, at: Size, width: Width) -> u64 {
  proved require at <= @size
  claim every number: u64 {
    if @has_field(at, width, number) { result == lowest_bits(number, width) }
  } by {
    same_lowest_bits(@window(at), number, width)
  }

  lowest_bits(@window(at), width)
}

// Returns the 64 bits that start at a position. Those past the end are zeros.
pub inline fn BitString.window(self, at: Size) -> u64 {
  proved require at <= @size
  claim every k in 0..64 { has_bit(result, k) == @has(at + k) }

  proof joined_from_two_words(@words[at / 64], @words[at / 64 + 1], at % 64)

  // The second word is shifted in two steps, because a single shift can't be by 64.
  (@words[at / 64] >> (at % 64)) | ((@words[at / 64 + 1] <<% 1) <<% (63 - at % 64))
}

// Returns the position of a one at or after `start`, after passing over `skipped` of them. That one
// has to exist.
pub inline fn BitString.find_one(self, start: Size, skipped: Size) -> Size {
  @find_bit(start, skipped, 0)
}

// Does the same for zeros.
pub inline fn BitString.find_zero(self, start: Size, skipped: Size) -> Size {
  @find_bit(start, skipped, u64.max_value())
}

inline fn BitString.find_bit(self, start: Size, skipped: Size, flip: u64) -> Size {
  var index = start / 64, left = skipped
  var word = (@words[index] ^ flip) & (u64.max_value() <<% (start % 64))
  while word.count_ones() <= left {
    decreases @words.size - index

    left -= word.count_ones()
    index += 1
    word = @words[index] ^ flip
  }

  64 * index + find_one_in_word(word, left)
}

// These are quicker than `find_one` and `find_zero` with nothing to pass over.
pub inline fn BitString.next_one(self, start: Size) -> Size { @next_bit(start, 0) }
pub inline fn BitString.next_zero(self, start: Size) -> Size { @next_bit(start, u64.max_value()) }

inline fn BitString.next_bit(self, start: Size, flip: u64) -> Size {
  var at = start, word = @window(start) ^ flip
  while word == 0 {
    decreases 64 * @words.size - at

    at += 64
    word = @window(at) ^ flip
  }

  at + word.trailing_zeros()
}

// Counts the ones from `start` up to `end`.
pub inline fn BitString.count_ones(self, start: Size, end: Size) -> Size {
  var count = -lowest_bits(@words[start / 64], u8(start % 64)).count_ones()
  for index in start / 64..end / 64 { count += @words[index].count_ones() }
  count + lowest_bits(@words[end / 64], u8(end % 64)).count_ones()
}

pub inline fn lowest_bits(number: u64, width: Width) -> u64 { number & ((u64(1) << width) - 1) }

const each_byte: u64 = 0x0101_0101_0101_0101
const top_of_each_byte: u64 = 0x8080_8080_8080_8080

// Item 8 * byte + n is the position of the one in that byte that has n ones below it.
const ones_in_bytes: List<u8> = List.filled_by(256 * 8, i => {
  var byte = u64(i / 8)
  for _ in 0..i % 8 { byte &= byte -% 1 }
  u8(byte.trailing_zeros())
})

// Returns the position of the one that has `skipped` ones below it, without a branch. This is
// Vigna's broadword selection: it finds the byte by comparing eight running totals at once.
inline fn find_one_in_word(word: u64, skipped: Size) -> Int {
  pairs = word -% ((word >> 1) & 0x5555_5555_5555_5555)
  nibbles = (pairs & 0x3333_3333_3333_3333) +% ((pairs >> 2) & 0x3333_3333_3333_3333)
  totals = ((nibbles +% (nibbles >> 4)) & 0x0f0f_0f0f_0f0f_0f0f) *% each_byte
  passed = (((u64(skipped) *% each_byte) | top_of_each_byte) -% totals) & top_of_each_byte
  shift = 8 * passed.count_ones()
  in_earlier_bytes = Int(u8.wrap((totals <<% 8) >> shift))
  shift + ones_in_bytes[8 * Int(u8.wrap(word >> shift)) + skipped - in_earlier_bytes]
}
