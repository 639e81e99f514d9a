// Lemmas about which bytes are frames.

part of frame

pub proof fn contents_decide_frame(a: [u8], b: [u8]) {
  require is_frame(a), is_frame(b), contents_of(a) == contents_of(b)
  claim a == b
}

// After one byte of a frame has changed, no frame of any size starts there.
pub proof fn change_leaves_no_frame(bytes: [u8], frame: [u8], at: Int, size: Int) {
  require is_frame(frame), has_one_change(bytes, frame, at), 0 <= size <= bytes.size
  claim not is_frame(bytes[..size])

  end = frame.size - checksum_size
  if size_at <= at < contents_at { change_spoils_size_check(bytes, frame, at) }
  if contents_at <= at < end { crc.crc32_shows_change(0, frame[..end], at, bytes[at]) }
}

proof fn change_spoils_size_check(bytes: [u8], frame: [u8], at: Int) {
  require has_size_check(frame), bytes.size >= contents_at, size_at <= at < contents_at
  require every i in size_at..contents_at { (bytes[i] == frame[i]) == (i != at) }
  claim not has_size_check(bytes)
}
