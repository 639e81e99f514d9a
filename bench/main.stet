// Prints the size and speed of sequences of several densities, beside a binary search of a plain
// list. Its argument is how many values each has.

import random
import rising { Sequence }

const query_count = 1_000_000

// How many values apart a cursor's targets are, on average.
const skip_stride = 20

type Pattern = run | dense | sparse | clusters | erratic | repeats

fn next_gap(pattern: Pattern, edit rng: random.Rng) -> Int {
  match pattern {
    :run => 1
    :dense => 1 + rng.below(3)
    :sparse => rng.below(2000)
    :clusters => if rng.below(200) == 0 { rng.below(1 << 24) } else { 1 + rng.below(2) }
    :erratic => rng.below(1 << rng.below(24))
    :repeats => if rng.below(3000) == 0 { rng.below(2000) } else { 0 }
  }
}

// Returns the nanoseconds for each of `count` calls, and the work's checksum.
fn timed<E>(count: Int, work: fn() -> Int fails E) -> (F64, Int) {
  start = Clock.monotonic()
  checksum = work()
  ((Clock.monotonic() - start).float_seconds() * 1e9 / F64(count), checksum)
}

fn measure(pattern: Pattern, count: Int) -> List<F64> {
  var rng = random.new(1), last = 0
  values = List.filled_by(count, _ => {
    last += next_gap(pattern, edit rng)
    last
  })

  indexes = List.filled_by(query_count, _ => rng.below(count))
  targets = indexes.map(index => values[index] - rng.below(2))
  strides =
    List.filled_by(count / skip_stride, i => values[i * skip_stride + rng.below(skip_stride)])

  start = Clock.monotonic()
  sequence = Sequence.of(values)
  build = (Clock.monotonic() - start).float_seconds() * 1e9 / F64(count)

  (get, got) = timed(query_count, () => indexes.sum(index => (sequence.get(index) else 0) & 1))
  (search, found) =
    timed(query_count, () => targets.sum(target => sequence.successor(target)?.index else 0))
  (plain, expected) =
    timed(query_count, () => targets.sum(target => values.partition_point(value => value < target)))
  (predecessor, found_last) =
    timed(query_count, () => targets.sum(target => sequence.predecessor(target)?.index else -1))
  (next, scanned) = timed(count, () => {
    var odd = 0
    for value in sequence.cursor() { odd += value & 1 }
    odd
  })

  (skip, skipped) = timed(strides.size, () => {
    var cursor = sequence.cursor(), odd = 0
    for target in strides { odd += (cursor.skip_to(target)?.value else 0) & 1 }
    odd
  })

  (skip_to_predecessor, skipped_last) = timed(strides.size, () => {
    var cursor = sequence.cursor(), odd = 0
    for target in strides {
      odd += (cursor.skip_to_predecessor(target)?.value else 0) & 1
    }

    odd
  })

  var bytes = List<u8>()
  (save, _) = timed(count, () => {
    bytes = sequence.save()
    bytes.size
  })

  (load, loaded) = timed(count, () => Sequence.load(bytes).size())

  if loaded != count
      or got != indexes.sum(index => values[index] & 1)
      or found != expected
      or scanned != values.sum(value => value & 1)
      or skipped != strides.sum(value => value & 1)
      or found_last != targets.sum(target => values.partition_point(value => value <= target) - 1)
      or skipped_last != skipped {
    panic("the sequence disagrees with the plain list")
  }

  [
    F64(8 * sequence.size_in_bytes()) / F64(count),
    build,
    get,
    search,
    predecessor,
    plain,
    next,
    skip,
    skip_to_predecessor,
    save,
    load,
  ]
}

fn main() -> u8 {
  count = if Env.args().first() is some(arg) { arg.to_int() } else { 10_000_000 }
  if count is some(n) and n >= skip_stride {
    Console.print(
      "Bits for each value, and nanoseconds for each call, with {n.with_commas()} values"
    )
    headings = [
      "bits", "build", "get", "successor", "pred", "plain", "next", "skip_to", "skip_pred", "save",
      "load",
    ]
    Console.print(" ".repeat(10) + headings.map(heading => heading.pad_start(10)).join(""))
    for pattern in Pattern.all {
      cells = measure(pattern, n).map(number => number.to_fixed(2).pad_start(10))
      Console.print(pattern.name.pad_end(10) + cells.join(""))
    }

    return 0
  }

  Log.line("the number of values has to be at least {skip_stride}")
  2
}
