import ./partitions { Partitions }
import /tests/samples { Stretch, Texture, bursts, slopes, values_of }

fn partition_bits(values: [Int], start: Int, end: Int, has_repeats: Bool) -> Int {
  span = u64(values[end - 1] - values[start])
  8 * header_bytes + smallest_encoding(Shape { count: end - start, span, has_repeats }).bits
}

fn chosen_bits(values: [Int]) -> Int {
  var encoded = Partitions.new(), start = 0
  for end in choose_cuts(values) + [values.size] {
    encoded.add(values[start..end])
    start = end
  }

  8 * header_bytes * encoded.headers.size + encoded.bits.size
}

// Tries every cut.
fn fewest_bits(values: [Int]) -> Int {
  var fewest = List.filled(values.size + 1, Int.max_value())
  fewest[0] = 0
  for start in 0..values.size {
    var has_repeats = false
    for end in start + 1..=min(start + max_count, values.size) {
      if end - start > 1 and values[end - 1] == values[end - 2] { has_repeats = true }
      fewest[end] =
        min(fewest[end], fewest[start] + partition_bits(values, start, end, has_repeats))
    }
  }

  fewest[values.size]
}

test "the cuts fall exactly where a run meets sparse values" {
  values = values_of([
    Stretch { texture: :huge_gaps, length: 101 },
    Stretch { texture: :run, length: 500 },
    Stretch { texture: :huge_gaps, length: 77 },
  ])

  // The last of the first sparse values is also the start of the run.
  expect choose_cuts(values) == [100, 601]
}

test "values of one density aren't cut more than they have to be" {
  expect choose_cuts(List.filled_by(3 * max_count, i => 1000 * i)).size == 2
}

test "the cuts come within 5% of the best that are possible" {
  stretches = [
    Stretch { texture: each(Texture.all), length: 700 },
    Stretch { texture: each(Texture.all), length: 500 },
  ]

  values = values_of(stretches)
  expect 100 * chosen_bits(values) <= 105 * fewest_bits(values)
}

// A stretch that comes round many times repeats any loss, so this finds those that a pair hides.
test "the cuts between bursts of any shape come within 10% of the best" (seed: Int) {
  values = bursts(1500, seed)
  expect 100 * chosen_bits(values) <= 110 * fewest_bits(values)
}

test "the cuts on slopes of any shape come within 10% of the best" (seed: Int) {
  values = slopes(1500, seed)
  expect 100 * chosen_bits(values) <= 110 * fewest_bits(values)
}

test "the cuts are never worse than cutting at fixed sizes" (stretches: [Stretch; 3], seed: Int) {
  values = values_of(stretches, seed)
  var fixed_bits = 0
  for chunk in values.chunks(max_count) {
    fixed_bits += partition_bits(chunk, 0, chunk.size, Set.of(chunk).size < chunk.size)
  }

  expect chosen_bits(values) <= fixed_bits
}

// Gives the rule for one start, where `next_start` jumps from each to the next.
fn is_tried(start: Kind, end: Kind, back: Int) -> Bool {
  match (start, end) {
    (_, :slope) | (:slope, :grid) => back <= 3
    (:grid, _) => true
    else => back <= 24
  }
}

test "each kind of end tries just its own starts, nearest first" (later: [Kind; 40]) {
  var candidates = List<Candidate>(), grid_before: Size = 0
  for at, kind in [Kind.grid] + later[..] {
    candidates.push(Candidate { at, distinct_from: 0, grid_before, kind })
    if kind is :grid { grid_before = at }
  }

  for end in 1..candidates.size {
    kind = candidates[end].kind
    for last_best in 0..end {
      var tried: Size = end
      for start in reverse 0..end {
        if start == last_best or is_tried(candidates[start].kind, kind, end - start) {
          expect next_start(candidates, end, kind, last_best, tried) == start
          tried = start
        }
      }

      expect next_start(candidates, end, kind, last_best, tried) is none
    }
  }
}
