// Draws noisy signals and pictures. It's not a .tests file, since test/ and slow/ use it too.

import random

// Adds normal noise to each level.
pub fn add_noise(edit rng: random.Rng, truth: [F64], deviation: F64 = 1.0) -> List<F64?> {
  var readings = List<F64?>()
  for level in truth { readings.push(level + deviation * rng.normal()) }
  readings
}

// The same, for a test that draws nothing else.
pub fn noisy(truth: [F64], seed: u32 = 3, deviation: F64 = 1.0) -> List<F64?> {
  var rng = random.new(seed)
  add_noise(edit rng, truth, deviation)
}

// A signal of equally wide levels, which start at 0 and rise by 5.
pub fn staircase(node_count: Size, level_count: Size) -> List<F64> {
  List.filled_by(node_count, node => F64(level_count * node / node_count * 5))
}

// A square picture, from the level at each x and y.
pub fn picture(side: Size, level_at: fn(Int, Int) -> F64) -> List<F64> {
  List.filled_by(side * side, node => level_at(node % side, node / side))
}

// Its center is at x and y.
pub data Disc { x: F64, y: F64, radius: F64, level: F64 = 5.0, ground: F64 = 0.0 }

pub fn Disc.picture(self, side: Size) -> List<F64> {
  picture(side, (x, y) => if (F64(x) - @x).hypot(F64(y) - @y) < @radius { @level } else { @ground })
}

// The picture of 1000 × 1000 that README.md's times are for, with a noise of 1.
pub fn large_noisy_disc() -> List<F64?> {
  noisy(Disc { x: 500.0, y: 500.0, radius: 333.0 }.picture(1000))
}

// Replaces the pixels of a square picture that are under the mask.
pub fn masked(
  readings: [F64?],
  is_masked: fn(F64, F64) -> Bool,
  padding: F64? = none,
) -> List<F64?> {
  side = readings.size.isqrt()
  List.filled_by(readings.size, node => {
    if is_masked(F64(node % side), F64(node / side)) { padding } else { readings[node] }
  })
}
