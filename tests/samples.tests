// Makes rising values for the tests, from stretches of different densities.

import random

// Where five records start, as in the README and FORMAT.md. The second record is empty.
pub const record_offsets: List<Int> = [0, 40, 40, 95, 4096]

pub type Texture =
  | run
  | dense
  | medium
  | sparse
  | huge_gaps
  | constant
  | repeats
  | clusters
  | mixed
  | nearly_run
  | ticks
  | pairs

// The length is enough to fill more than one partition.
pub type Length = Int where 1 <= it <= 1500

pub data Stretch { texture: Texture, length: Length }

pub fn values_of(stretches: [Stretch], seed: Int = 1) -> List<Int> {
  var rng = random.new(seed), values = List<Int>()
  var value = rng.below(2000) - 1000
  for stretch in stretches {
    for rank in 0..stretch.length {
      value += next_gap(stretch.texture, rank, edit rng)
      values.push(value)
    }
  }

  values
}

// Makes at least `count` values, from one burst's stretches over and over. The seed chooses their
// textures, and their lengths and the jump before each burst from every scale.
pub fn bursts(count: Int, seed: Int, start: Int = 0) -> List<Int> {
  var rng = random.new(seed), values = List<Int>(), value = start
  stretches = List.filled_by(1 + rng.below(2), _ => Stretch {
    texture: Texture.all[rng.below(Texture.all.size)],
    length: 1 + rng.below(1 << rng.below(10)),
  })

  jump = if rng.below(8) == 0 { 0 } else { 1 << rng.below(52) }
  while values.size < count {
    value += jump
    values.push(value)
    for stretch in stretches {
      for rank in 0..stretch.length {
        value += next_gap(stretch.texture, rank, edit rng)
        values.push(value)
      }
    }
  }

  values
}

// Makes at least `count` values, from a dense stretch and a slope over and over. The seed chooses
// the stretch, how fast and how far the gaps then widen, and whether they widen, narrow or do both.
pub fn slopes(count: Int, seed: Int) -> List<Int> {
  var rng = random.new(seed)
  textures = [Texture.run, :dense, :medium, :constant, :nearly_run, :ticks, :pairs]
  texture = textures[rng.below(textures.size)]
  scale = [1, 1, 2, 3, 100][rng.below(5)]
  widening = widening_gaps(scale, edit rng)
  slope = match rng.below(4) {
    0 => copy widening
    1 => widening.reversed()
    else => widening + widening.reversed()
  }

  // If the period is a round number, a cut that's badly placed can be so every time.
  period = (8 + rng.below(32 << rng.below(5)) + slope.size).round_up([1, 16, 64][rng.below(3)])
  has_jitter = rng.below(3) == 0
  var values = List<Int>(), value = 0
  for rank in rng.below(64)..count + 64 {
    value += if slope.get(rank % period - (period - slope.size)) is some(gap) {
      if has_jitter { gap / 2 + rng.below(gap + 1) } else { gap }
    } else {
      scale * next_gap(texture, rank, edit rng)
    }

    values.push(value)
  }

  values
}

// The gaps grow by a factor or by a step, up to a limit where they may stay for a while.
fn widening_gaps(first: Int, edit rng: random.Rng) -> List<Int> {
  (factor, step) = if rng.below(4) == 0 {
    (1.0, F64(first * (1 + rng.below(1 << rng.below(8)))))
  } else {
    (1.02 + 1.5 * rng.float() * rng.float(), 0.0)
  }

  limit = F64(first << (3 + rng.below(35)))
  most = 1 + rng.below(32 << rng.below(4))
  var gaps = List<Int>(), gap = F64(first)
  while gap <= limit and gaps.size < most {
    gaps.push(gap.to_int() else panic("the limit is an Int"))
    gap = gap * factor + step
  }

  if rng.below(4) == 0 { gaps.grow_by(rng.below(32), gaps[gaps.size - 1]) }
  gaps
}

pub fn running_totals(gaps: [Int]) -> List<Int> {
  var total = 0
  gaps.map(gap => {
    total += gap
    total
  })
}

// The times of retries: 130 gaps of 2 and then the waits, all 200 times over.
pub fn retry_times(waits: [Int]) -> List<Int> {
  running_totals((List.filled(130, 2) + waits).repeat(200))
}

// These are floor(2 * 1.9^i).
pub const backoff: List<Int> = [
  2, 3, 7, 13, 26, 49, 94, 178, 339, 645, 1226, 2329, 4426, 8410, 15_980, 30_362, 57_688, 109_607,
  208_254, 395_683,
]

fn next_gap(texture: Texture, rank: Int, edit rng: random.Rng) -> Int {
  match texture {
    :run => 1
    :dense => 1 + rng.below(3)
    :medium => 1 + rng.below(30)
    :sparse => rng.below(100_000)
    :huge_gaps => rng.below(1 << 44)
    :constant => 0
    :repeats => if rng.below(5) == 0 { rng.below(1000) } else { 0 }
    :clusters => if rng.below(60) == 0 { rng.below(1 << 24) } else { 1 + rng.below(2) }
    :mixed => rng.below(1 << rng.below(24))
    :nearly_run => 1 + Int(rng.below(8) == 0)
    :ticks => rng.below(3)
    :pairs => rank % 2 * 2
  }
}

// Every texture comes next to every other, at lengths that don't line up with anything.
pub fn every_texture() -> List<Stretch> {
  var stretches = List<Stretch>()
  for i, first in Texture.all {
    for second in Texture.all[i..] {
      for texture in [first, second] {
        stretches.push(Stretch { texture, length: 1 + stretches.size * 389 % 1200 })
      }
    }
  }

  stretches
}
