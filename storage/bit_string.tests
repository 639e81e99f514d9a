import sim

test "fields read back as they were written" (fields: List<(Width, u64)>) {
  var bits = BitString.new()
  for (width, number) in fields {
    bits.add_zeros(width)
    bits.write_field(bits.size - width, width, number)
  }

  var at = 0
  for (width, number) in fields {
    expect bits.field(at, width) == number % (u64(1) << width)
    at += width
  }
}

test "a field of ones leaves its neighbors alone, wherever it starts" {
  for at in 0..=64 {
    for width in 0..64 {
      var bits = BitString.new()
      bits.add_zeros(192)
      bits.write_field(at, u8(width), u64.max_value())
      expect bits.count_ones(at, at + width) == width and bits.count_ones(0, 192) == width
    }
  }
}

test "searches and counts agree with a list of Bools" (words: [u64; 3], start: u8) {
  plain = List.filled_by(192, at => (words[at / 64] >> (at % 64)) & 1 == 1)
  var bits = BitString.new()
  bits.add_zeros(plain.size)
  for at, is_one in plain {
    if is_one { bits.set(at) }
  }

  var ones = 0, zeros = 0
  for at in Int(start)..plain.size {
    if plain[at] {
      expect bits.find_one(start, ones) == at
      if ones == 0 { expect bits.next_one(start) == at }
      ones += 1
    } else {
      expect bits.find_zero(start, zeros) == at
      if zeros == 0 { expect bits.next_zero(start) == at }
      zeros += 1
    }

    expect bits.count_ones(start, at + 1) == ones
  }
}

test "the previous one agrees with a plain search" (bytes: List<u8>) {
  bits = BitString.from_bytes(bytes)
  var last: Int? = none
  for at in 0..bits.size {
    if bits.field(at, 1) == 1 { last = at }
    if last is some(one) { expect bits.previous_one(at + 1) == one }
  }
}

test "the previous one is found across words of zeros" {
  one = each(0, 1, 63, 64, 65)
  var bits = BitString.new()
  bits.add_zeros(320)
  bits.set(one)
  for end in one + 1..=320 { expect bits.previous_one(end) == one }
}

test "every one of a full word is found" {
  for skipped in 0..64 { expect find_one_in_word(u64.max_value(), skipped) == skipped }
}

test "bytes come back from their bits" (bytes: List<u8>) {
  bits = BitString.from_bytes(bytes)
  expect bits.size == 8 * bytes.size
  for at, byte in bytes { expect bits.field(8 * at, 8) == byte }

  var written: List<u8> = [7]
  bits.put_bytes(edit written)
  expect written[0] == 7 and written[1..] == bytes
}

test "the first ones agree with a plain search" (bytes: List<u8>, start: u8, count: u8) {
  bits = BitString.from_bytes(bytes)
  ones = List.filled_by(bits.size, at => at).filter(at => at >= start and bits.field(at, 1) == 1)
  expect bits.first_ones(start, ones.size) == ones
  expect bits.first_ones(start, ones.size + 1) is none
  if count <= ones.size { expect bits.first_ones(start, count) == copy ones[..count] }
}

test "truncating leaves only zeros to grow into" {
  for size in 0..=192 {
    var bits = BitString.from_bytes([255; 24])
    bits.truncate(size)
    bits.add_zeros(200)
    expect bits.count_ones(0, size) == size and bits.count_ones(size, size + 200) == 0
  }
}

// A full list asks the heap for as much again when it grows. One with spare room asks for nothing.
test "trimming keeps just the room that it reports" {
  keeps_spare_room = each(false, true)
  var bits = BitString.new()
  for (kept, added) in [(0, 640_000), (640_000, 1), (639_000, 0), (300_000, 64), (1000, 100_000)] {
    bits.truncate(kept)
    bits.add_zeros(added)
    bits.trim(keeps_spare_room)
  }

  spare_words = bits.words.size - (bits.size / 64 + 2)
  expect spare_words == if keeps_spare_room { 12 } else { 0 }
  expect sim.bytes_allocated(() => bits.add_zeros(64 * spare_words)) == 0
  expect sim.bytes_allocated(() => bits.add_zeros(64)) >= bits.size / 8
}
