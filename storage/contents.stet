// Turns a sequence's partitions into the contents of a frame. FORMAT.md describes them.

import leb128
import ./forms { Form }
import ./partitions { Partitions }

pub fn encode(stored: Partitions) -> List<u8> {
  var bytes = List<u8>()
  leb128.put(edit bytes, u64(stored.headers.size))
  for number in 0..stored.headers.size {
    partition = stored.open(number)
    bytes.push(code_of(partition.form))
    leb128.put(edit bytes, u64(partition.count))
    leb128.put_zigzag(edit bytes, partition.first)
  }

  stored.bits.put_bytes(edit bytes)
  bytes
}

table code_of(form: Form) -> u8 {
  :run                   => 0
  :bitmap                => 1
  :elias_fano(low_width) => 2 + low_width
}
