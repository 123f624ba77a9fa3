// Cleans maps of 1000 × 1000 with blocks of unknown nodes, each of which has to take under 30 s on
// four cores. Build it with `stet build slow/masks.stet -o tmp/masks`, and run it alone.

import denoise
import random

data TooSlow { name: Text, elapsed: Duration }

TooSlow is Shown {
  fn text(self) -> Text { "{@name} took {@elapsed}" }
}

const side = 1000
const allowed_time = 30s

// The map is a disc of 5, under noise of 1.
fn try_out(name: Str, is_unknown: fn(F64, F64) -> Bool) {
  var rng = random.new(3), values = List<F64?>()
  for node in 0..side * side {
    (x, y) = (F64(node % side), F64(node / side))
    level = rng.normal() + if (x - 500.0).hypot(y - 500.0) < 333.0 { 5.0 } else { 0.0 }
    values.push(if is_unknown(x, y) { none } else { level })
  }

  links = denoise.grid([side, side])
  for noise in [none, some(1.0)] {
    start = Clock.monotonic()
    _ = denoise.clean(values, links, noise)
    elapsed = Clock.monotonic() - start
    Console.print(
      "{name}, with the noise {if noise is none { "estimated" } else { "given" }}: {elapsed}"
    )
    if elapsed > allowed_time { fail TooSlow { name, elapsed } }
  }
}

fn main() {
  try_out("a sea", (x, _) => x < 400.0)
  try_out(
    "a winding coast",
    (x, y) => x < 400.0 + 100.0 * (y / 111.0).sin() + 30.0 * (y / 16.0).sin(),
  )
  try_out("a strait", (x, _) => 300.0 <= x < 700.0)
  try_out("a lake", (x, y) => (x - 333.0).hypot(y - 500.0) < 250.0)
  try_out("an island", (x, y) => (x - 333.0).hypot(y - 500.0) > 250.0)
  try_out("100 holes", (x, y) => x % 100.0 < 30.0 and y % 100.0 < 30.0)
}
