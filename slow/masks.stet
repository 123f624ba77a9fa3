// Cleans maps of 1000 × 1000 with blocks of unknown nodes, each of which has to take under 30 s on
// four cores. Build it with `stet build slow/masks.stet -o tmp/masks`, and run it alone.

import denoise
import /tests/samples { large_noisy_disc, masked }
import /tests/wrong { Wrong }

const allowed_time = 30s

fn try_out(name: Str, is_unknown: fn(F64, F64) -> Bool) {
  values = masked(large_noisy_disc(), is_unknown)
  links = denoise.grid([1000, 1000])
  for noise in [none, some(1.0)] {
    start = Clock.monotonic()
    _ = denoise.clean(values, links, noise)
    elapsed = Clock.monotonic() - start
    Console.print(
      "{name}, with the noise {if noise is none { "estimated" } else { "given" }}: {elapsed}"
    )
    if elapsed > allowed_time { fail Wrong { name, what: "it took {elapsed}" } }
  }
}

fn main() {
  try_out("a sea", (x, _) => x < 400.0)
  try_out(
    "a winding coast",
    (x, y) => x < 400.0 + 100.0 * (y / 111.0).sin() + 30.0 * (y / 16.0).sin(),
  )
  try_out("a strait", (x, _) => 300.0 <= x < 700.0)
  try_out("a lake", (x, y) => (x - 333.0).hypot(y - 500.0) < 250.0)
  try_out("an island", (x, y) => (x - 333.0).hypot(y - 500.0) > 250.0)
  try_out("100 holes", (x, y) => x % 100.0 < 30.0 and y % 100.0 < 30.0)
}
