import rising { Entry, Sequence }
import sim
import ./samples { Stretch, bursts, every_texture, record_offsets, values_of }

type UpToAMillion = Int where 0 <= it <= 1_000_000

test "the bytes are never more than the memory" (
  numbers: List<Int>,
  stretches: [Stretch; 2],
  seed: Int,
) {
  for values in [numbers.sorted(), values_of(stretches, seed), bursts(1500, seed)] {
    sequence = Sequence.of(values)
    expect sequence.save().size <= sequence.size_in_bytes()
  }
}

test "up to three values between 0 and a million take at most 32 bytes" (
  numbers: [UpToAMillion; 3],
) {
  values = numbers.map(number => Int(number)).sorted()
  for count in 0..=3 { expect Sequence.of(values[..count]).save().size <= 32 }
}

fn expect_loads_back(values: [Int]) {
  original = Sequence.of(values)
  bytes = original.save()
  loaded = Sequence.load(bytes)
  expect loaded.cursor().list() == values and loaded.layout() == original.layout()
  expect loaded.size_in_bytes() == original.size_in_bytes() and loaded.save() == bytes
}

test "a loaded sequence can be read and searched" {
  sequence = Sequence.load(Sequence.of(record_offsets).save())
  expect sequence.size() == 5 and sequence.get(3) == 95
  expect sequence.successor(1) == Entry { index: 1, value: 40 } and sequence.successor(4097) is none
  expect_loads_back(record_offsets)
}

test "any Ints load back" (numbers: List<Int>) { expect_loads_back(numbers.sorted()) }

test "any density loads back" (stretches: [Stretch; 3], seed: Int) {
  expect_loads_back(values_of(stretches, seed))
  expect_loads_back(bursts(1500, seed))
}

test "a long sequence loads back" { expect_loads_back(values_of(every_texture())) }

test "runs at both ends of Int load back" {
  expect_loads_back(
    List.filled_by(2000, i => Int.min_value() + i)
      + List.filled_by(2000, i => Int.max_value() - 1999 + i)
  )
}

test "sequences that are end to end load one after another" {
  lists: List<List<Int>> = [
    [],
    [Int.min_value(), Int.min_value(), -1, Int.max_value()],
    [5, 9000, 700_000],
  ]
  bytes = lists.flat_map(values => Sequence.of(values).save())
  expect Sequence.of(lists[2]).save().size <= 32

  var offset = 0
  for values in lists {
    loaded = Sequence.load_at(bytes, offset)
    expect loaded.sequence.cursor().list() == values
    offset = loaded.end
  }

  expect offset == bytes.size
  expect Sequence.load_at(bytes, bytes.size) fails :cut_short
  for outside in [Int.min_value(), -1, bytes.size + 1, Int.max_value()] {
    expect Sequence.load_at(bytes, outside) fails :bad_offset(refused) and refused == outside
  }

  expect Sequence.load(bytes) fails :left_over(count)
    and count == bytes.size - Sequence.of([]).save().size
}

test "the bytes around a sequence don't matter" (
  before: List<u8>,
  numbers: List<Int>,
  after: List<u8>,
) {
  bytes = Sequence.of(numbers.sorted()).save()
  loaded = Sequence.load_at(before + bytes + after, before.size)
  expect loaded.sequence.save() == bytes and loaded.end == before.size + bytes.size
}

test "a load allocates nothing for the bytes around a sequence" {
  bytes =
    List.filled(100_000, u8(1)) + Sequence.of(record_offsets).save() + List.filled(100_000, u8(1))
  expect sim.bytes_allocated(() => { _ = Sequence.load_at(bytes, 100_000) }) < 1000
}

test "every proper prefix is cut short" {
  bytes = Sequence.of(record_offsets).save()
  for size in 0..bytes.size {
    expect Sequence.load(bytes[..size]) fails :cut_short
    expect Sequence.load_at(bytes[..size], 0) fails :cut_short
  }
}

test "a sequence with any one byte changed is refused" {
  bytes = Sequence.of(record_offsets).save()
  for at in 0..bytes.size {
    for flipped in 1..256 {
      var changed = copy bytes
      changed[at] ^= u8(flipped)
      expect Sequence.load(changed) fails _
      expect Sequence.load_at(changed + bytes, 0) fails _
    }
  }
}

test "a load gives the first reason that it finds" {
  bytes = Sequence.of(record_offsets).save() + [0]
  expect bytes.size == 28
  expect Sequence.load(bytes) fails :left_over(1)

  var bad_contents = copy bytes
  bad_contents[15] ^= 1
  expect Sequence.load(bad_contents) fails :damaged
  expect Sequence.load(bad_contents[..20]) fails :cut_short

  var bad_size_check = copy bytes
  bad_size_check[10] ^= 1
  expect Sequence.load(bad_size_check[..11]) fails :damaged
  expect Sequence.load(bad_size_check[..10]) fails :cut_short
}

test "an offset may be at the end of the bytes, but not beyond it" {
  expect Sequence.load_at("hello", 4) fails :not_a_sequence
  expect Sequence.load_at("hello", 5) fails :cut_short
  expect Sequence.load_at("hello", 6) fails :bad_offset(6)
}

test "text isn't a saved sequence" {
  expect Sequence.load("hello, this is not a sequence of any kind") fails :not_a_sequence
  expect Sequence.load("h") fails :not_a_sequence
}

test "a later version is unknown, whatever follows it" {
  expect Sequence.load([0x89, 'R', 'S', 2]) fails :unknown_version(2)
}
