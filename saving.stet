part of rising

// Returns the sequence as bytes for the caller to store, which are the same on any machine. There
// are never more of them than `size_in_bytes()`. FORMAT.md describes them.
pub fn Sequence.save(self) -> List<u8> { frame.wrap(contents.encode(@partitions)) }
