// Makes rising values for the tests, from stretches of different densities.

import random

pub type Texture = run | dense | medium | sparse | huge_gaps | constant | repeats | clusters | mixed

// The length is enough to fill more than one partition.
pub type Length = Int where 1 <= it <= 1500

pub data Stretch { texture: Texture, length: Length }

pub fn values_of(stretches: [Stretch], seed: Int = 1) -> List<Int> {
  var rng = random.new(seed), values = List<Int>()
  var value = rng.below(2000) - 1000
  for stretch in stretches {
    for _ in 0..stretch.length {
      value += next_gap(stretch.texture, edit rng)
      values.push(value)
    }
  }

  values
}

fn next_gap(texture: Texture, edit rng: random.Rng) -> Int {
  match texture {
    :run => 1
    :dense => 1 + rng.below(3)
    :medium => 1 + rng.below(30)
    :sparse => rng.below(100_000)
    :huge_gaps => rng.below(1 << 44)
    :constant => 0
    :repeats => if rng.below(5) == 0 { rng.below(1000) } else { 0 }
    :clusters => if rng.below(60) == 0 { rng.below(1 << 24) } else { 1 + rng.below(2) }
    :mixed => rng.below(1 << rng.below(24))
  }
}

// Every texture comes next to every other, at lengths that don't line up with anything.
pub fn every_texture() -> List<Stretch> {
  var stretches = List<Stretch>()
  for i, first in Texture.all {
    for second in Texture.all[i..] {
      for texture in [first, second] {
        stretches.push(Stretch { texture, length: 1 + stretches.size * 389 % 1200 })
      }
    }
  }

  stretches
}
