// A growable string of bits, which can be read as packed fields or searched for its ones and zeros.

part proofs/bit_string, proofs/words

import masks
import ./spare_room

// How many bits a field has.
pub type Width = u8 where it < 64

// Bit 0 is the lowest bit of the first word. There's always another word after the one that holds
// position `size`, so a field can be read or written as two words with no test for the end. Any
// words beyond that are spare room to grow into.
pub type BitString { words: List<u64>, pub readonly size: Size }
  claim @words.size >= fewest_words(@size)
  claim every at in @size..64 * @words.size { not bit_at(@words, at) }

// The claims have the first of these and the code has the second, so that one checks the other.
spec fn fewest_words(size: Int) -> Int { size / 64 + 2 }

inline fn words_for(size: Size) -> Size { size / 64 + 2 }

spec fn bit_at(words: [u64], at: Int) -> Bool {
  0 <= at < 64 * words.size and has_bit(words[at / 64], at % 64)
}

// Whether there's a one at a position.
pub spec fn BitString.has(self, at: Int) -> Bool { bit_at(@words, at) }

// Whether a field has the lowest bits of a number.
pub spec fn BitString.has_field(self, at: Int, width: Width, number: u64) -> Bool {
  every i in at..at + width { @has(i) == has_bit(number, i - at) }
}

pub spec fn BitString.ones_before(self, at: Int) -> Int {
  opaque

  claim 0 <= result <= max(at, 0)

  if at <= 0 { 0 } else { @ones_before(at - 1) + Int(@has(at - 1)) }
}

pub spec fn BitString.zeros_before(self, at: Int) -> Int { at - @ones_before(at) }

pub spec fn BitString.byte_at(self, index: Int) -> u8 {
  if 0 <= index < 8 * @words.size { byte_of(@words[index / 8], index % 8) } else { 0 }
}

// The bytes that hold the bits.
pub spec fn BitString.bytes(self) -> List<u8> {
  claim result.size == (@size + 7) / 8 and every index, byte in result { byte == @byte_at(index) }

  range_list(0, (@size + 7) / 8).map(index => @byte_at(index))
}

pub fn BitString.new() -> BitString {
  claim result.size == 0

  BitString { words: [0, 0], size: 0 }
}

// Returns all the bits of some bytes, in the order that `put_bytes` writes them.
pub fn BitString.from_bytes(bytes: [u8]) -> BitString {
  claim result.size == 8 * bytes.size
  claim every index, byte in bytes { result.byte_at(index) == byte }

  whole = bytes.size / 8
  var words = List.filled(whole + 2, u64(0))
  for index in 0..whole { words[index] = bytes.load_le64(8 * index) }

  var rest: u64 = 0
  for k, byte in bytes[8 * whole..] {
    invariant every i in 0..8 {
      byte_of(rest, i) == if i < k { bytes[8 * whole + i] } else { 0 }
    }

    proof byte_is_added(rest, k, byte)
    rest |= u64(byte) << (8 * k)
  }

  words[whole] = rest
  prove every index in 0..8 * whole { byte_of(words[index / 8], index % 8) == bytes[index] } by {
    load_has_its_bytes(bytes, index / 8 * 8, index % 8)
  }

  BitString { words, size: 8 * bytes.size }
}

pub fn BitString.add_zeros(edit self, count: Size) {
  proved require count <= u32.max_value()
  claim @size == old @size + count
  claim every i in 0..@size { @has(i) == (i < old @size and (old self).has(i)) }

  @size += count
  @words.grow_to(words_for(@size), 0)
}

// Keeps just the first `size` bits. The words that held the rest become spare room.
pub fn BitString.truncate(edit self, size: Size) {
  proved require size <= @size
  claim @size == size and every i in 0..size { @has(i) == (old self).has(i) }

  @words[size / 64] = lowest_bits(@words[size / 64], u8(size % 64))
  @words[size / 64 + 1..@size / 64 + 1].fill(0)
  @size = size
}

pub spec fn BitString.spare_bytes(self) -> Int { 8 * (@words.size - fewest_words(@size)) }

pub spec fn BitString.is_trimmed(self, keeps_spare_room: Bool) -> Bool {
  spare_room.is_within_limit(@spare_bytes(), @size) and (keeps_spare_room or @spare_bytes() == 0)
}

// Gives back the spare room, or all but a little.
pub fn BitString.trim(edit self, keeps_spare_room: Bool) {
  claim @size == old @size and every i in 0..@size { @has(i) == (old self).has(i) }
  claim @is_trimmed(keeps_spare_room)

  // Trimming copies all the words, so it's put off while some room is left, within the limit. Then
  // the list hasn't grown since it was last trimmed, and has no capacity beyond its size.
  needed = words_for(@size)
  if keeps_spare_room and 0 < @words.size - needed <= spare_room.most_words(@size) { return }

  wanted = needed + (if keeps_spare_room { spare_room.new_words(@size) } else { 0 })
  @words.truncate(wanted)
  @words.grow_to(wanted, 0)
  @words.shrink_to_fit()
}

pub fn BitString.size_in_bytes(self) -> Int {
  claim @size + 64 < 8 * (result - @spare_bytes()) <= @size + 128

  8 * @words.size
}

// Appends the bits, eight to a byte and lowest first. The last byte is filled up with zeros.
pub fn BitString.put_bytes(self, edit bytes: List<u8>) {
  claim bytes == old bytes + @bytes()

  for done, word in @words[..@size / 64] {
    invariant bytes.size == old bytes.size + 8 * done and (old bytes).is_prefix_of(bytes)
    invariant every index in 0..8 * done { bytes[old bytes.size + index] == @byte_at(index) }

    bytes.put_le64(word)
  }

  // The list may have no room for the whole of the last word.
  bytes.extend(@words[@size / 64].le_bytes()[..(@size % 64 + 7) / 8])
}

pub inline fn BitString.prefetch(self, at: Int) { @words.prefetch(at / 64) }

pub inline fn BitString.set(edit self, at: Size) {
  proved require at < @size
  claim @size == old @size
  claim every i in 0..@size { @has(i) == (i == at or (old self).has(i)) }

  @words[at / 64] |= u64(1) << (at % 64)
}

// Writes the lowest bits of a number into a field that's still all zeros.
pub inline fn BitString.write_field(edit self, at: Size, width: Width, number: u64) {
  proved require at + width <= @size
  claim @size == old @size
  claim every i in 0..@size {
    @has(i) == ((old self).has(i) or at <= i < at + width and has_bit(number, i - at))
  }

  field = lowest_bits(number, width)
  @words[at / 64] |= field <<% (at % 64)
  @words[at / 64 + 1] |= (field >> 1) >> (63 - at % 64)
}

pub inline fn BitString.field(self, at: Size, width: Width) -> u64 {
  proved require at <= @size
  claim every number: u64 {
    if @has_field(at, width, number) { result == lowest_bits(number, width) }
  } by {
    same_lowest_bits(@window(at), number, width)
  }

  lowest_bits(@window(at), width)
}

// Returns the 64 bits that start at a position. Those past the end are zeros.
pub inline fn BitString.window(self, at: Size) -> u64 {
  proved require at <= @size
  claim every k in 0..64 { has_bit(result, k) == @has(at + k) }

  // The second word is shifted in two steps, because a single shift can't be by 64.
  (@words[at / 64] >> (at % 64)) | ((@words[at / 64 + 1] <<% 1) <<% (63 - at % 64))
}

// Returns the position of a one at or after `start`, after passing over `skipped` of them.
pub inline fn BitString.find_one(self, start: Size, skipped: Size) -> Size {
  proved require start <= @size and @ones_before(start) + skipped < @ones_before(@size)
  claim start <= result < @size and @has(result)
  claim @ones_before(result) == @ones_before(start) + skipped

  @find_bit(start, skipped, 0)
}

// Does the same for zeros.
pub inline fn BitString.find_zero(self, start: Size, skipped: Size) -> Size {
  proved require start <= @size and @zeros_before(start) + skipped < @zeros_before(@size)
  claim start <= result < @size and not @has(result)
  claim @zeros_before(result) == @zeros_before(start) + skipped

  @find_bit(start, skipped, u64.max_value())
}

inline fn BitString.find_bit(self, start: Size, skipped: Size, flip: u64) -> Size {
  spec wanted = @matches_before(start, flip) + skipped
  proved require flip == 0 or flip == u64.max_value()
  proved require start <= @size and wanted < @matches_before(@size, flip)
  claim start <= result < @size and @matches(result, flip)
  claim @matches_before(result, flip) == wanted
  claim never panics
  claim terminates

  var index = start / 64, left = skipped
  var word = (@words[index] ^ flip) & (u64.max_value() <<% (start % 64))
  proof word_counts_matches(self, word, index, start % 64, flip, 64)
  while word.count_ones() <= left {
    invariant @matches_before(max(start, 64 * index), flip) + left == wanted
    invariant @matches_before(64 * index + 64, flip) + left == wanted + word.count_ones()
    decreases @words.size - index

    left -= word.count_ones()
    index += 1
    proof counts_rise(self, @size, 64 * index)
    word = @words[index] ^ flip
    proof word_counts_matches(self, word, index, 0, flip, 64)
  }

  bit = find_one_in_word(word, left)
  proof word_counts_matches(self, word, index, max(start - 64 * index, 0), flip, bit)
  proof counts_rise(self, @size, 64 * index + bit)
  64 * index + bit
}

// These are quicker than `find_one` and `find_zero` with nothing to pass over.
pub inline fn BitString.next_one(self, start: Size) -> Size {
  proved require start <= @size and @ones_before(start) < @ones_before(@size)
  claim start <= result < @size and @has(result)
  claim @ones_before(result) == @ones_before(start)

  @next_bit(start, 0)
}

pub inline fn BitString.next_zero(self, start: Size) -> Size {
  proved require start <= @size and @zeros_before(start) < @zeros_before(@size)
  claim start <= result < @size and not @has(result)
  claim @zeros_before(result) == @zeros_before(start)

  @next_bit(start, u64.max_value())
}

inline fn BitString.next_bit(self, start: Size, flip: u64) -> Size {
  proved require flip == 0 or flip == u64.max_value()
  proved require start <= @size and @matches_before(start, flip) < @matches_before(@size, flip)
  claim start <= result < @size and @matches(result, flip)
  claim @matches_before(result, flip) == @matches_before(start, flip)
  claim never panics
  claim terminates

  var at = start, word = @window(start) ^ flip
  while word == 0 {
    invariant start <= at <= @size and @matches_before(at, flip) == @matches_before(start, flip)
    decreases 64 * @words.size - at

    proof no_match_below_lowest_one(self, word, at, flip)
    at += 64
    proof counts_rise(self, @size, at)
    word = @window(at) ^ flip
  }

  proof no_match_below_lowest_one(self, word, at, flip)
  proof counts_rise(self, @size, at + word.trailing_zeros())
  at + word.trailing_zeros()
}

// Returns the position of the last one before `end`.
pub inline fn BitString.previous_one(self, end: Size) -> Size {
  proved require end <= @size and @ones_before(end) > 0
  claim result < end and @has(result)
  claim @ones_before(result) == @ones_before(end) - 1
  claim never panics
  claim terminates

  var index = end / 64, word = lowest_bits(@words[end / 64], u8(end % 64))
  while word == 0 {
    invariant @ones_before(min(64 * index + 64, end)) == @ones_before(end)
    invariant every k in 0..64 {
      has_bit(word, k) == (64 * index + k < end and @has(64 * index + k))
    }

    decreases index

    proof no_ones_between(self, 64 * index, min(64 * index + 64, end))
    index -= 1
    word = @words[index]
  }

  proof no_ones_between(self, 64 * index + word.bit_width(), min(64 * index + 64, end))
  64 * index + word.bit_width() - 1
}

// Whether these are the positions of the first ones from `start` on.
pub spec fn BitString.are_first_ones(self, found: [Int], start: Int) -> Bool {
  every rank, at in found {
    start + rank <= at < @size and @has(at) and @ones_before(at) == @ones_before(start) + rank
  }
}

// Returns the positions of the first `count` ones from `start` on, or none if there are too few.
pub fn BitString.first_ones(self, start: Size, count: Size) -> List<Int>? {
  claim (result is none) == (@ones_before(max(start, @size)) < @ones_before(start) + count)
  claim if result is some(found) { found.size == count and @are_first_ones(found, start) }
  claim never panics
  claim terminates

  var found = List<Int>(), at: Int = start
  found.reserve_exact(count)
  while found.size < count {
    // It has found every one from `start` up to `at`, unless it has enough.
    invariant found.size <= count and start + found.size <= at and @are_first_ones(found, start)
    invariant found.size == count or @ones_before(at) == @ones_before(start) + found.size
    decreases max(@size + 64 - at, 0)

    if at >= @size { return none }

    var word = @window(at)
    spec var passed = 0
    while word != 0 and found.size < count {
      invariant found.size <= count and @are_first_ones(found, start)
      invariant 0 <= passed <= 64 and start + found.size <= at + passed
      invariant every k in 0..64 { has_bit(word, k) == (k >= passed and @has(at + k)) }
      invariant @ones_before(at + passed) == @ones_before(start) + found.size
      decreases count - found.size

      proof no_ones_between(self, at + passed, at + word.trailing_zeros())
      proof count_steps(self, at + word.trailing_zeros())
      spec passed = word.trailing_zeros() + 1
      found.push(at + word.trailing_zeros())
      word = masks.clear_first_set_bit(word)
    }

    proof if word == 0 { no_ones_between(self, at + passed, at + 64) }
    at += 64
  }

  proof if count > 0 { counts_rise(self, found[count - 1] + 1, @size) }
  found
}

// Counts the ones from `start` up to `end`.
pub inline fn BitString.count_ones(self, start: Size, end: Size) -> Size {
  proved require start <= end <= @size
  claim result == @ones_before(end) - @ones_before(start)
  claim never panics

  proof word_counts_ones(self, start / 64, start % 64)
  var count = -lowest_bits(@words[start / 64], u8(start % 64)).count_ones()
  for index in start / 64..end / 64 {
    invariant count == @ones_before(64 * index) - @ones_before(start)

    proof word_counts_ones(self, index, 64)
    count += @words[index].count_ones()
  }

  proof word_counts_ones(self, end / 64, end % 64)
  proof counts_rise(self, start, end)
  count + lowest_bits(@words[end / 64], u8(end % 64)).count_ones()
}

pub inline fn lowest_bits(number: u64, width: Width) -> u64 { number & ((u64(1) << width) - 1) }

const each_byte: u64 = 0x0101_0101_0101_0101
const top_of_each_byte: u64 = 0x8080_8080_8080_8080

// Item 8 * byte + n is the position of the one in that byte that has n ones below it.
const ones_in_bytes: List<u8> = List.filled_by(256 * 8, i => {
  var byte = u64(i / 8)
  for _ in 0..i % 8 { byte &= byte -% 1 }
  u8(byte.trailing_zeros())
})

// Returns the position of the one that has `skipped` ones below it, without a branch. This is
// Vigna's broadword selection: it finds the byte by comparing eight running totals at once.
inline fn find_one_in_word(word: u64, skipped: Size) -> Int {
  proved require skipped < word.count_ones()
  claim has_bit(word, result) and ones_below(word, result) == skipped
  claim never panics

  totals = running_totals(word)
  shift = 8 * totals_up_to(totals, skipped)
  in_earlier_bytes = Int(u8.wrap((totals <<% 8) >> shift))
  byte = u8.wrap(word >> shift)
  proof byte_has_the_one(word, totals, skipped, shift / 8)
  proof table_finds_one(byte, skipped - in_earlier_bytes)
  bit = ones_in_bytes[8 * Int(byte) + skipped - in_earlier_bytes]
  proof ones_below_in_byte(word, shift / 8, bit)
  shift + bit
}

// Each byte of the result counts the ones in that byte of the word and those below it.
inline fn running_totals(word: u64) -> u64 {
  claim every k in 0..8 { byte_of(result, k) == ones_below(word, 8 * k + 8) }

  pairs = word -% ((word >> 1) & 0x5555_5555_5555_5555)
  nibbles = (pairs & 0x3333_3333_3333_3333) +% ((pairs >> 2) & 0x3333_3333_3333_3333)
  ((nibbles +% (nibbles >> 4)) & 0x0f0f_0f0f_0f0f_0f0f) *% each_byte
}

// Returns how many of eight rising bytes are at or below a limit.
inline fn totals_up_to(totals: u64, limit: Size) -> Int {
  proved require limit < byte_of(totals, 7) <= 64
  proved require every k in 0..7 { byte_of(totals, k) <= byte_of(totals, k + 1) }
  claim 0 <= result < 8
  claim every k in 0..8 { (k < result) == (byte_of(totals, k) <= limit) }

  passed = (((u64(limit) *% each_byte) | top_of_each_byte) -% totals) & top_of_each_byte
  prove every k in 0..8 { byte_of(totals, k) <= 64 }
  prove every k in 0..8 { has_bit(passed, 8 * k + 7) == (byte_of(totals, k) <= limit) } by bits
  proof count_of_first_flags(passed)
  passed.count_ones()
}
