// Prints the size and speed of sequences of several densities, beside a binary search of a plain
// list. Its argument is how many values each has.

import random
import rising { Sequence }

const query_count = 1_000_000

// How many values apart a cursor's targets are, on average.
const skip_stride = 20

type Pattern = run | dense | sparse | clusters | erratic | repeats

// The columns that are printed, in order. `plain` is the binary search, and `pred` is short for
// predecessor.
type Column =
  | bits
  | build
  | get
  | successor
  | pred
  | plain
  | next
  | skip_to
  | skip_pred
  | save
  | load

// Some values, and what's asked about them. The indexes and targets are at random places, and the
// strides are a cursor's targets, in order.
data Workload { values: List<Int>, indexes: List<Int>, targets: List<Int>, strides: List<Int> }

// What some work returned, and the nanoseconds that it took for each value or call.
data Timed<T: Owned> { answer: T, ns: F64 }

fn next_gap(pattern: Pattern, edit rng: random.Rng) -> Int {
  match pattern {
    :run => 1
    :dense => 1 + rng.below(3)
    :sparse => rng.below(2000)
    :clusters => if rng.below(200) == 0 { rng.below(1 << 24) } else { 1 + rng.below(2) }
    :erratic => rng.below(1 << rng.below(24))
    :repeats => if rng.below(3000) == 0 { rng.below(2000) } else { 0 }
  }
}

fn Workload.new(pattern: Pattern, count: Int) -> Workload {
  var rng = random.new(1), last = 0
  values = List.filled_by(count, _ => {
    last += next_gap(pattern, edit rng)
    last
  })

  indexes = List.filled_by(query_count, _ => rng.below(count))
  targets = indexes.map(index => values[index] - rng.below(2))
  strides =
    List.filled_by(count / skip_stride, i => values[i * skip_stride + rng.below(skip_stride)])
  Workload { values, indexes, targets, strides }
}

fn timed<T: Owned, E>(count: Int, work: fn() -> T fails E) -> Timed<T> {
  start = Clock.monotonic()
  answer = work()
  Timed { answer, ns: (Clock.monotonic() - start).float_seconds() * 1e9 / F64(count) }
}

// Times work that returns a checksum, which has to be the one that the plain list gives.
fn Column.checked<E>(self, count: Int, expected: Int, work: fn() -> Int fails E) -> F64 {
  Timed { answer, ns } = timed(count, work)
  if answer != expected {
    panic("the sequence disagrees with the plain list in {@name}")
  }

  ns
}

fn Column.measure(self, workload: Workload, built: Timed<Sequence>) -> F64 {
  Workload { values, indexes, targets, strides } = workload
  sequence = built.answer
  match self {
    :bits => F64(8 * sequence.size_in_bytes()) / F64(values.size)
    :build => built.ns
    :get => @checked(indexes.size, indexes.sum(index => values[index] & 1), () => {
      indexes.sum(index => (sequence.get(index) else 0) & 1)
    })
    :successor => @checked(targets.size, workload.sum_of_successors(), () => {
      targets.sum(target => sequence.successor(target)?.index else 0)
    })
    :pred => @checked(targets.size, workload.sum_of_predecessors(), () => {
      targets.sum(target => sequence.predecessor(target)?.index else -1)
    })
    :plain => timed(targets.size, () => workload.sum_of_successors()).ns
    :next => @checked(values.size, count_odd(values), () => {
      var odd = 0
      for value in sequence.cursor() { odd += value & 1 }
      odd
    })
    :skip_to => @checked(strides.size, count_odd(strides), () => {
      var cursor = sequence.cursor(), odd = 0
      for target in strides { odd += (cursor.skip_to(target)?.value else 0) & 1 }
      odd
    })
    :skip_pred => @checked(strides.size, count_odd(strides), () => {
      var cursor = sequence.cursor(), odd = 0
      for target in strides {
        odd += (cursor.skip_to_predecessor(target)?.value else 0) & 1
      }

      odd
    })
    :save => timed(values.size, () => sequence.save()).ns
    :load => {
      bytes = sequence.save()
      @checked(values.size, values.size, () => Sequence.load(bytes).size())
    }
  }
}

// These add up the indexes that binary searches of the plain list find.
fn Workload.sum_of_successors(self) -> Int {
  @targets.sum(target => @values.partition_point(value => value < target))
}

fn Workload.sum_of_predecessors(self) -> Int {
  @targets.sum(target => @values.partition_point(value => value <= target) - 1)
}

fn count_odd(values: [Int]) -> Int { values.sum(value => value & 1) }

fn print_row(name: Str, cells: [Text]) {
  Console.print(name.pad_end(10) + cells.map(cell => cell.pad_start(10)).join(""))
}

fn main() -> u8 {
  count = if Env.args().first() is some(arg) { arg.to_int() } else { 10_000_000 }
  if count is some(n) and n >= skip_stride {
    Console.print(
      "Bits for each value, and nanoseconds for each call, with {n.with_commas()} values"
    )
    print_row("", Column.all.map(column => "{column.name}"))
    for pattern in Pattern.all {
      workload = Workload.new(pattern, n)
      built = timed(n, () => Sequence.of(workload.values))
      print_row(pattern.name, Column.all.map(column => column.measure(workload, built).to_fixed(2)))
    }

    return 0
  }

  Log.line("the number of values has to be at least {skip_stride}")
  2
}
