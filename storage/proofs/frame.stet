// Lemmas about which bytes are frames.

part of frame

pub proof fn contents_decide_frame(a: [u8], b: [u8]) {
  require is_frame(a), is_frame(b), contents_of(a) == contents_of(b)
  claim a == b

  end = a.size - checksum_size
  little_endian_same(a[size_at..size_check_at], b[size_at..size_check_at])
  prove every i in size_at..size_check_at { a[i] == b[i] }
  prove a[..contents_at] == b[..contents_at]
  prove a[..end] == b[..end]
  little_endian_same(a[end..], b[end..])
}

// After one byte of a frame has changed, no frame of any size starts there.
pub proof fn change_leaves_no_frame(bytes: [u8], frame: [u8], at: Int, size: Int) {
  require is_frame(frame), has_one_change(bytes, frame, at), 0 <= size <= bytes.size
  claim not is_frame(bytes[..size])

  end = frame.size - checksum_size
  prove every i in 0..frame.size { i == at or bytes[i] == frame[i] }
  if at < contents_at {
    if at >= size_at { change_spoils_size_check(bytes, frame, at) }
  } else {
    prove bytes[size_at..size_check_at] == frame[size_at..size_check_at]
    if at < end {
      crc.crc32_shows_change(0, frame[..end], at, bytes[at])
      prove bytes[..end] == frame[..end].with_item_at(at, bytes[at])
      prove bytes[end..frame.size] == frame[end..]
    } else {
      prove bytes[..end] == frame[..end]
      little_endian_same(bytes[end..frame.size], frame[end..])
    }
  }
}

proof fn change_spoils_size_check(bytes: [u8], frame: [u8], at: Int) {
  require has_size_check(frame), bytes.size >= contents_at, size_at <= at < contents_at
  require every i in size_at..contents_at { (bytes[i] == frame[i]) == (i != at) }
  claim not has_size_check(bytes)

  one_of_seven_differs(
    [bytes[4], bytes[5], bytes[6], bytes[7], bytes[8], bytes[9], bytes[10]],
    [frame[4], frame[5], frame[6], frame[7], frame[8], frame[9], frame[10]],
    at - size_at,
  )
}

proof fn one_of_seven_differs(a: [u8; 7], b: [u8; 7], at: Int) {
  require 0 <= at < 7, every i in 0..7 { (a[i] == b[i]) == (i != at) }
  claim a[0] ^ a[1] ^ a[2] ^ a[3] ^ a[4] ^ a[5] != a[6]
    or b[0] ^ b[1] ^ b[2] ^ b[3] ^ b[4] ^ b[5] != b[6] by bits
}
