// Steps that the tests in several files take. Their values are in samples.tests, and the plain
// versions that they're compared with are in models.tests.

import rising { Sequence }
import /storage/frame

pub fn carried_on(take sequence: Sequence, values: [Int]) -> Sequence {
  var builder = sequence.into_builder()
  for value in values { builder.push(value) }
  builder.finish()
}

// This is what the cuts are judged by. It leaves out the lookup tables.
pub fn bits_with_headers(sequence: Sequence) -> Int {
  sequence.layout().sum(partition => partition.bits + 8 * 32)
}

// Puts a frame around any contents, with the right size and checksums.
pub fn wrap(contents: [u8]) -> List<u8> {
  var bytes = frame.start(contents.size)
  bytes.extend(contents)
  frame.finish(edit bytes)
  bytes
}
