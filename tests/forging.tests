// Loads bytes whose size and checksums are right, but which no sequence was saved as.

import codec
import crc
import leb128
import rising { Decrease, Entry, Sequence }
import runtime
import sim
import tasks
import /storage/frame
import ./helpers { carried_on, wrap }
import ./models { expect_layout_is_smallest }
import ./samples { Stretch, Texture, record_offsets, values_of }

const run: u8 = 0
const bitmap: u8 = 1

fn elias_fano(low_width: u8) -> u8 { 2 + low_width }

// Each partition is its form, its count and its first value. The bits are written as 0s and 1s.
fn forged(partitions: [(u8, Int, Int)], bits: Str = "") -> List<u8> {
  var contents = List<u8>()
  leb128.put(edit contents, u64(partitions.size))
  for (form, count, first) in partitions {
    contents.push(form)
    leb128.put(edit contents, u64(count))
    leb128.put_zigzag(edit contents, first)
  }

  for chunk in bits.bytes.chunks(8) {
    var byte: u8 = 0
    for at, digit in chunk { byte |= (digit - '0') << at }
    contents.push(byte)
  }

  wrap(contents)
}

fn values_in(bytes: [u8]) -> List<Int> { Sequence.load(bytes).cursor().list() }

fn expect_refused_or_sound(bytes: [u8]) {
  sequence = Sequence.load(bytes) catch _ { return }
  expect sequence.save() == bytes

  values = sequence.cursor().list()
  expect values.is_sorted() and values.size == sequence.size()
  expect_layout_is_smallest(sequence, values)

  var cursor = sequence.cursor()
  for index, value in values {
    expect sequence.get(index) == value
    entry = Entry { index, value }
    if values.get(index + 1) != value { expect sequence.predecessor(value) == entry }
    if index > 0 and values[index - 1] == value { continue }

    expect sequence.successor(value) == entry and cursor.skip_to(value) == entry
    if index > 0 { expect sequence.successor(values[index - 1] + 1) == entry }
  }
}

test "any one byte that's changed, with the checksums put right, is refused or sound" {
  bytes = Sequence.of(record_offsets).save()
  for at in 0..bytes.size {
    for byte in 0..256 {
      var changed = copy bytes
      changed[at] = u8(byte)
      changed[10] = changed[4] ^ changed[5] ^ changed[6] ^ changed[7] ^ changed[8] ^ changed[9]
      changed.store_le32(bytes.size - 4, crc.crc32(0, changed[..bytes.size - 4]))
      expect_refused_or_sound(changed)
    }
  }
}

test "any one bit that's changed among several partitions is refused or sound" {
  values = values_of([
    Stretch { texture: :huge_gaps, length: 3 },
    Stretch { texture: each(Texture.run, Texture.dense, Texture.ticks), length: 60 },
    Stretch { texture: :huge_gaps, length: 2 },
  ])

  contents = copy frame.unwrap(Sequence.of(values).save())
  for bit in 0..8 * contents.size {
    var changed = copy contents
    changed[bit / 8] ^= u8(1) << (bit % 8)
    expect_refused_or_sound(wrap(changed))
  }
}

test "any contents are refused or sound" (form: u8, count: u8, first: Int, bits: List<u8>) {
  var contents: List<u8> = [1, form % 8, count % 8]
  leb128.put_zigzag(edit contents, first)
  for size in 0..=bits.size { expect_refused_or_sound(wrap(contents + bits[..size])) }
}

test "cuts that a builder wouldn't choose are kept" {
  bytes = forged([(run, 2, 5), (run, 1, 6), (bitmap, 2, 7)], "101")
  expect values_in(bytes) == [5, 6, 6, 7, 9] and Sequence.load(bytes).save() == bytes
}

test "a decrease is damage" {
  expect Sequence.load(forged([(run, 3, 5), (run, 1, 6)])) fails :damaged
  expect Sequence.load(forged([(bitmap, 2, 5), (run, 1, 6)], "101")) fails :damaged
  expect Sequence.load(forged([(run, 3, 5), (bitmap, 2, 6)], "101")) fails :damaged

  // The last two values have the same high bits, so only their low bits can put them out of order.
  expect values_in(forged([(elias_fano(2), 3, 0)], "00" + "10" + "01" + "1000011")) == [0, 17, 18]
  expect Sequence.load(
    forged([(elias_fano(2), 3, 0)], "00" + "01" + "10" + "1000011")
  ) fails :damaged
}

test "a value outside the integers is damage" {
  top = Int.max_value()
  expect values_in(forged([(run, 2, top - 1)])) == [top - 1, top]
  expect Sequence.load(forged([(run, 3, top - 1)])) fails :damaged
  expect values_in(forged([(bitmap, 2, top - 2)], "101")) == [top - 2, top]
  expect Sequence.load(forged([(bitmap, 2, top - 1)], "101")) fails :damaged
  expect Sequence.load(wrap(concat([[1, run, 1], [u8(255); 9], [2]]))) fails :damaged
}

test "2^56 values load without being walked through, and one more is damage" {
  most = 1 << 56
  bytes = forged([(run, most - 2, 0), (bitmap, 2, most)], "101")
  sequence = Sequence.load(bytes)
  expect sequence.size() == most and sequence.save() == bytes
  expect sequence.get(most - 3) == most - 3 and sequence.get(most - 1) == most + 2
  expect sequence.successor(most - 2) == Entry { index: most - 2, value: most }
  expect sequence.predecessor(most - 1) == Entry { index: most - 3, value: most - 3 }

  expect Sequence.load(forged([(run, most - 1, 0), (bitmap, 2, most)], "101")) fails :damaged
  expect Sequence.load(forged([(run, most, 0), (run, 1, 2 * most)])) fails :damaged
  expect Sequence.load(forged([(run, most + 1, 0)])) fails :damaged
}

test "a run can be carried on to 2^56 values without being walked through" {
  most = 1 << 56
  var builder = Sequence.load(forged([(run, most - 1, 0)])).into_builder()
  expect builder.push(0) fails Decrease { position, .. } and position == most - 1
  builder.push(most - 1)
  expect builder.finish().into_builder().finish().save() == forged([(run, most, 0)])
}

test "carrying on beyond 2^56 values panics" {
  most = 1 << 56
  bytes = forged([(run, most, 0)])
  expect codec.hex(bytes) == "895253010c00000000000c0100808080808080808001004d42e10e"
  full = Sequence.load(bytes)
  expect full.size() == most and full.get(0) == 0 and full.get(most - 1) == most - 1

  sim.allow_panics(1)
  expect tasks.isolated(() => carried_on(full, [most]).size()) fails tasks.StopReport { .. }
  expect runtime.last_stop()?.message
    == `a sequence can't hold {count} values, which is more than 2^56`
}

test "a form that isn't the smallest is damage" {
  expect Sequence.load(forged([(bitmap, 3, 0)], "111")) fails :damaged
  expect Sequence.load(forged([(bitmap, 2, 0)], "1" + "0".repeat(99) + "1")) fails :damaged
  expect Sequence.load(forged([(elias_fano(0), 2, 0)], "1001")) fails :damaged
  expect Sequence.load(forged([(elias_fano(1), 2, 0)], "00" + "11")) fails :damaged
}

test "bytes that saving would write another way are damage" {
  expect Sequence.load(forged([(elias_fano(1), 2, 0)], "01" + "1001")) fails :damaged
  expect Sequence.load(forged([(run, 2, 0), (run, 2, 2)])) fails :damaged
  expect Sequence.load(forged([(bitmap, 2, 0)], "0101")) fails :damaged
  expect Sequence.load(forged([(bitmap, 2, 0)], "101" + "00001")) fails :damaged
  expect Sequence.load(forged([(bitmap, 2, 0)], "101" + "000000")) fails :damaged
  expect Sequence.load(wrap([0x80, 0])) fails :damaged
}

test "a description that makes no sense is damage" {
  expect Sequence.load(wrap("")) fails :damaged
  expect Sequence.load(wrap([2, run, 1, 0])) fails :damaged
  expect Sequence.load(forged([(run, 0, 0)])) fails :damaged
  expect Sequence.load(forged([(66, 2, 0)], "1".repeat(200))) fails :damaged
  expect values_in(forged([(elias_fano(0), 1024, 0)], "1".repeat(1024))).size == 1024
  expect Sequence.load(forged([(elias_fano(0), 1025, 0)], "1".repeat(1025))) fails :damaged
}

test "a forged count doesn't make a load allocate much" {
  var many_partitions = List<u8>()
  leb128.put(edit many_partitions, 1 << 40)
  for bytes in [
    wrap(many_partitions),
    forged([(bitmap, 1 << 40, 0)], "101"),
    forged([(elias_fano(63), 1024, 0)], "101"),
  ] {
    expect sim.bytes_allocated(() => { expect Sequence.load(bytes) fails :damaged }) < 10_000
  }
}

test "the most wasteful cuts of three values up to a million still take at most 32 bytes" {
  bytes = forged([(run, 1, 20_000), (elias_fano(17), 2, 400_000)], "0".repeat(34) + "100001")
  expect values_in(bytes) == [20_000, 400_000, 924_288] and bytes.size <= 32
}
