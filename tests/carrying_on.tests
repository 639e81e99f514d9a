import random
import rising { Decrease, Entry, PartitionInfo, Sequence }
import sim
import ./helpers { carried_on }
import ./samples { Stretch, Texture, bursts, every_texture, record_offsets, slopes, values_of }

fn reloaded(sequence: Sequence) -> Sequence { Sequence.load(sequence.save()) }

test "a loaded sequence carries on where it ended" {
  var builder = reloaded(Sequence.of(record_offsets)).into_builder()
  expect builder.size() == 5 and builder.last == 4096
  expect builder.push(4095) fails Decrease { position: 5, previous: 4096, value: 4095 }
  builder.push(4096)
  builder.push(5000)

  sequence = builder.finish()
  expect sequence.size() == 7 and sequence.get(6) == 5000
  expect sequence.successor(4096) == Entry { index: 4, value: 4096 }
}

test "a sequence that's used again after carrying on hasn't changed" {
  first = Sequence.of(record_offsets)
  longer = carried_on(first, [5000])
  expect first.size() == 5 and first.successor(4097) is none
  expect longer.size() == 6 and longer.get(5) == 5000
}

test "an empty sequence carries on with any value" {
  expect carried_on(reloaded(Sequence.of([])), [Int.min_value()]).get(0) == Int.min_value()
}

test "a refusal's position counts from the start of a long sequence" {
  gap = each(1, 3)
  var builder = Sequence.of(List.filled_by(30_000, i => gap * i)).into_builder()
  expect builder.push(0) fails Decrease { position: 30_000, previous, .. }
    and previous == gap * 29_999
}

test "any Ints carry on from any point" (numbers: List<Int>) {
  values = numbers.sorted()
  for at in 0..=values.size {
    expect carried_on(Sequence.of(values[..at]), values[at..]).cursor().list() == values
  }
}

test "a long sequence keeps its values through steps of every scale" {
  values = values_of(every_texture())
  var rng = random.new(1), sequence = Sequence.of([])
  while sequence.size() < values.size {
    step = values[sequence.size()..].first_items(rng.below(1 << rng.below(16)))
    sequence = reloaded(carried_on(sequence, step))
    expect sequence.cursor().list() == values[..sequence.size()]
  }
}

test "a run that's continued stays one run" {
  count = each(1, 2, 300, 1023, 1024, 1025, 1026, 2049, 8192, 20_000)
  sequence = carried_on(reloaded(Sequence.of(List.filled_by(count, i => i))), [count])
  expect sequence.layout() == [PartitionInfo { start: 0, count: count + 1, form: :run, bits: 0 }]
}

test "a run takes the values that continue it, even if others follow at once" {
  before = values_of([Stretch { texture: each(Texture.all), length: 700 }])
  count = each(600, 1025, 9000)
  first = 1 << 60
  start = Sequence.of(before + List.filled_by(count, i => first + i))
  layout = carried_on(start, [first + count, first + count + 2, first + count + 4]).layout()
  expect layout[layout.size - 2]
    == PartitionInfo { start: 700, count: count + 1, form: :run, bits: 0 }
}

test "carrying on unpacks only the end of a sequence" {
  gap = each(1, 1000)
  var sequences = [Sequence.of(List.filled_by(200_000, i => gap * i))]
  expect sim.bytes_allocated(() => {
    _ = replace(edit sequences[0], Sequence.of([])).into_builder()
  }) < if gap == 1 { 20_000 } else { 270_000 }
}

// Returns the bytes that are allocated in adding the last values, one in each round. Unlike the
// time, that's the same on any machine.
fn cost_of_rounds(values: [Int], rounds: Int) -> Int {
  var sequence = Sequence.of(values[..values.size - rounds])
  sim.bytes_allocated(() => {
    for value in values.last_items(rounds) {
      sequence = carried_on(replace(edit sequence, Sequence.of([])), [value])
    }
  })
}

type GapWidth = Int where 0 <= it <= 44

test "a round pays for the earlier partitions, and not for their bytes" (
  width: GapWidth,
  texture: Texture,
  seed: Int,
) {
  // These fill whole batches, so that they don't change how many values are cut again.
  var rng = random.new(seed), last = 0
  earlier = List.filled_by(1 << 17, _ => {
    last += rng.below(2 << width)
    last
  })

  later = values_of(List.filled(6, Stretch { texture, length: 1400 }), seed)
    .map(value => last + 1000 + value)
  rounds = 20
  whole = Sequence.of(earlier + later)

  // The first round may have to move everything, to make room for those that follow.
  allowed = rounds * 200 * whole.layout().size + 4 * whole.size_in_bytes()
  expect cost_of_rounds(earlier + later, rounds) <= 2 * cost_of_rounds(later, rounds) + allowed
}

// Loads, carries on, finishes and saves, with `step` more values each time.
fn grown(values: [Int], step: Int) -> Sequence {
  var bytes = Sequence.of([]).save()
  for chunk in values.chunks(step) { bytes = carried_on(Sequence.load(bytes), chunk).save() }
  Sequence.load(bytes)
}

fn expect_stays_small(values: [Int], step: Int, percent: Int) {
  sequence = grown(values, step)
  expect sequence.cursor().list() == values
  expect 100 * sequence.size_in_bytes() <= (100 + percent) * Sequence.of(values).size_in_bytes()
}

test "a sequence that grows by one value at a time stays small" {
  set_time_limit(120s)
  values = List.filled_by(5000, i => 120 * i + i * i % 61)
  expect values[4999] == 599_889
  expect_stays_small(values, 1, 10)
}

test "any one density stays small as it grows through several batches" {
  set_time_limit(120s)
  values = values_of(List.filled(18, Stretch { texture: each(Texture.all), length: 1500 }))
  expect_stays_small(values, 211, 5)
}

test "bursts of any shape stay small as they grow" (seed: Int) {
  // This many of the widest jumps take most of the range of Int.
  expect_stays_small(bursts(12_000, seed, start: Int.min_value()), 1100, 10)
}

test "slopes of any shape stay small as they grow" (seed: Int) {
  expect_stays_small(slopes(12_000, seed), 1100, 10)
}
