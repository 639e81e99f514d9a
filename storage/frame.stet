// What goes around the contents of a saved sequence, to say what they are, where they end and
// whether they've been damaged. FORMAT.md describes it.

part proofs/frame

import crc

// No text starts with the first of these bytes.
const magic: [u8; 3] = [0x89, 'R', 'S']

const version: u8 = 1

// Where each part of a frame starts. The checksum follows the contents.
const version_at = 3
const size_at = 4
const size_check_at = 10
const contents_at = 11

const checksum_size = 4

// How many bytes a frame adds to its contents.
pub const overhead = contents_at + checksum_size

// Why a load was refused. `left_over` says how many bytes follow the sequence.
pub type LoadError =
  | bad_offset(Int)
  | not_a_sequence
  | unknown_version(u8)
  | cut_short
  | damaged
  | left_over(Size)

pub LoadError is Shown {
  fn text(self) -> Text {
    match self {
      :bad_offset(offset) => "the offset {offset} is outside the bytes"
      :not_a_sequence => "the bytes aren't a saved sequence"
      :unknown_version(found) => "the saved sequence has the unknown format version {found}"
      :cut_short => "the saved sequence is cut short"
      :damaged => "the saved sequence is damaged"
      :left_over(count) => "the saved sequence has {count.with_noun("byte", "bytes")} left over"
    }
  }
}

// Whether the bytes are one whole frame.
pub spec fn is_frame(bytes: [u8]) -> Bool {
  end = bytes.size - checksum_size
  end >= contents_at
    and bytes[0] == magic[0]
    and bytes[1] == magic[1]
    and bytes[2] == magic[2]
    and bytes[version_at] == version
    and little_endian(bytes[size_at..size_check_at]) == end - contents_at
    and has_size_check(bytes)
    and little_endian(bytes[end..]) == crc.crc32_of(0, bytes[..end])
}

spec fn has_size_check(bytes: [u8]) -> Bool {
  bytes.size >= contents_at
    and bytes[4] ^ bytes[5] ^ bytes[6] ^ bytes[7] ^ bytes[8] ^ bytes[9] == bytes[size_check_at]
}

pub spec fn contents_of(frame: [u8]) -> [u8] {
  if frame.size < overhead { [] } else { frame[contents_at..frame.size - checksum_size] }
}

// Whether the bytes start with those that were saved, apart from the one at `at`.
pub spec fn has_one_change(bytes: [u8], saved: [u8], at: Int) -> Bool {
  0 <= at < saved.size <= bytes.size
    and bytes[at] != saved[at]
    and bytes[..saved.size] == saved.with_item_at(at, bytes[at])
}

// Starts a frame, with room for this many bytes of contents. The caller appends those, so that they
// never have to be copied, and then calls `finish`.
pub fn start(room: Size) -> List<u8> {
  claim result.size == contents_at

  var bytes = List<u8>()
  bytes.reserve_exact(room + overhead)
  bytes.grow_to(contents_at, 0)
  bytes
}

// Fills in what goes before the contents, and appends the checksum.
pub fn finish(edit bytes: List<u8>) {
  proved require bytes.size >= contents_at
  claim is_frame(bytes) and contents_of(bytes) == (old bytes)[contents_at..]
  claim bytes.size == contents_of(bytes).size + overhead

  bytes[..version_at].copy_from(magic)
  bytes[version_at] = version

  // No list has room for 2^48 bytes and a frame, so six bytes are enough.
  size = bytes.size - contents_at
  bytes.store_le32(size_at, u32.wrap(size))
  bytes.store_le16(size_at + 4, u16.wrap(size >> 32))
  bytes[size_check_at] = size_check(bytes)
  bytes.put_le32(crc.crc32(0, bytes))
}

// Returns the contents of the frame at the start of the bytes, and doesn't look beyond it.
pub fn unwrap(bytes: [u8]) -> [u8] fails LoadError {
  claim if succeeds {
    result.size + overhead <= bytes.size
      and is_frame(bytes[..result.size + overhead])
      and result == contents_of(bytes[..result.size + overhead])
  }

  claim every frame: List<u8> {
    if is_frame(frame) and frame.is_prefix_of(bytes) { succeeds and result == contents_of(frame) }
  }

  claim every frame: List<u8> {
    if is_frame(frame) and bytes.is_prefix_of(frame) and bytes.size < frame.size {
      fails :cut_short
    }
  }

  if not magic.starts_with(bytes.first_items(magic.size)) { fail :not_a_sequence }
  found = bytes.get(version_at) else fail :cut_short
  if found != version { fail :unknown_version(found) }

  if bytes.size < contents_at { fail :cut_short }
  if bytes[size_check_at] != size_check(bytes) { fail :damaged }
  end = contents_at + Int(bytes.load_le32(size_at)) + (Int(bytes.load_le16(size_at + 4)) << 32)

  checksum = bytes.le32(end) else fail :cut_short
  if checksum != crc.crc32(0, bytes[..end]) { fail :damaged }
  bytes[contents_at..end]
}

// The size says where the checksum is, so the checksum can't be relied on to show that it changed.
fn size_check(bytes: [u8]) -> u8 {
  require bytes.size >= size_check_at

  size = bytes[size_at..]
  size[0] ^ size[1] ^ size[2] ^ size[3] ^ size[4] ^ size[5]
}
