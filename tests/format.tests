// The bytes in hex were worked out from FORMAT.md by another program. What's saved has to load in
// every later release, so never change them, or those in saved/.

import codec
import rising { Sequence }
import ./helpers { bits_with_headers, carried_on }
import ./samples { backoff, record_offsets, retry_times }

data Sample { values: List<Int>, hex: Text }

fn version_1_samples() -> List<Sample> {
  [
    Sample { values: [], hex: "8952530101000000000001002cef8036" },
    Sample {
      values: record_offsets,
      hex: "895253010c00000000000c010b05000050a0f802e0010218fbc69c",
    },
    Sample {
      values: [Int.min_value(), Int.min_value(), -1, Int.max_value()],
      hex: "895253012d00000000002d013f04ffffffffffffffffff01000000000000000000000000000000fc"
        + "ffffffffffffffffffffffffffff3f4296abc19b",
    },
    // This has a run, a bitmap and an Elias-Fano partition that starts in the middle of a byte.
    Sample {
      values: List.filled_by(300, i => i - 300)
        + List.filled_by(40, i => (1 << 40) + i * 3 / 2)
        + List.filled_by(12, i => (1 << 60) + i / 2 * 1000),
      hex: "89525301310000000000310300ac02d70401288080808080400a0c808080808080808020dbb66ddb"
        + "b66ddb060040478786c6c5050545441cc3300c03ea1377b4",
    },
  ]
}

test "a sequence is saved as FORMAT.md says" {
  for sample in version_1_samples() {
    expect codec.hex(Sequence.of(sample.values).save()) == sample.hex
  }
}

test "what version 1 saved still loads" {
  for sample in version_1_samples() {
    bytes = codec.from_hex(sample.hex) else panic("each sample is in hex")
    expect Sequence.load(bytes).cursor().list() == sample.values
  }
}

// An earlier release saved these, and it chose other cuts.
const saved_backoff: [u8] = embed "saved/backoff.bin"

test "what was saved with other cuts keeps them, and can be carried on" {
  values = retry_times(backoff + backoff.reversed())
  sequence = Sequence.load(saved_backoff)
  expect sequence.cursor().list() == values and sequence.save() == saved_backoff
  expect sequence.layout().size == 418
  expect bits_with_headers(sequence) == 407_587
  expect carried_on(sequence, [334_180_402]).cursor().list() == values + [334_180_402]
}
