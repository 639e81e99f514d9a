import rising { Sequence }
import ./samples { Stretch, bursts, values_of }

type UpToAMillion = Int where 0 <= it <= 1_000_000

test "the bytes are never more than the memory" (
  numbers: List<Int>,
  stretches: [Stretch; 2],
  seed: Int,
) {
  for values in [numbers.sorted(), values_of(stretches, seed), bursts(1500, seed)] {
    sequence = Sequence.of(values)
    expect sequence.save().size <= sequence.size_in_bytes()
  }
}

test "up to three values between 0 and a million take at most 32 bytes" (
  numbers: [UpToAMillion; 3],
) {
  values = numbers.map(number => Int(number)).sorted()
  for count in 0..=3 { expect Sequence.of(values[..count]).save().size <= 32 }
}
