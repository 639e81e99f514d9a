import codec
import /tests/helpers { wrap }

// The checksum is from zlib.
test "a frame, worked by hand" {
  expect codec.hex(wrap("hi")) == "895253" + "01" + "020000000000" + "02" + "6869" + "4eb96d42"
}

test "contents come back, whatever follows them" (contents: List<u8>, after: List<u8>) {
  expect unwrap(wrap(contents) + after) == contents
}

test "a size can take several bytes" {
  contents = List.filled_by(each(255, 256, 70_000), i => u8.wrap(i))
  expect unwrap(wrap(contents)) == contents
}

test "every proper prefix is cut short" (contents: List<u8>) {
  bytes = wrap(contents)
  for size in 0..bytes.size { expect unwrap(bytes[..size]) fails :cut_short }
}

test "a changed byte is refused, for a reason that depends on where it is" {
  bytes = wrap("hi")
  for at in 0..bytes.size {
    for flipped in 1..256 {
      var changed = bytes + bytes
      changed[at] ^= u8(flipped)
      if at < 3 {
        expect unwrap(changed) fails :not_a_sequence
      } else if at == 3 {
        expect unwrap(changed) fails :unknown_version(found) and found == changed[3]
      } else {
        expect unwrap(changed) fails :damaged
      }
    }
  }
}

test "a changed size is refused, even if it points at a checksum that's right" {
  shorter: List<u8> = [0x89, 'R', 'S', 1, 0, 0, 0, 0, 0, 0, 4]
  var bytes = wrap(crc.crc32(0, shorter).le_bytes())
  bytes[size_at] = 0
  expect bytes.starts_with(shorter)
  expect unwrap(bytes) fails :damaged
}

test "the largest size is only cut short" {
  expect unwrap([0x89, 'R', 'S', 1, 255, 255, 255, 255, 255, 255, 0, 1, 2, 3, 4]) fails :cut_short
}

test "each refusal can be read" {
  expect "{LoadError.bad_offset(-1)}" == "the offset -1 is outside the bytes"
  expect "{LoadError.not_a_sequence}" == "the bytes aren't a saved sequence"
  expect "{LoadError.unknown_version(2)}" == "the saved sequence has the unknown format version 2"
  expect "{LoadError.cut_short}" == "the saved sequence is cut short"
  expect "{LoadError.damaged}" == "the saved sequence is damaged"
  expect "{LoadError.left_over(1)}" == "the saved sequence has 1 byte left over"
}
