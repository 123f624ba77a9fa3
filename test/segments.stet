// Segments inputs of a real size, and says how long each took.

import denoise { Options }
import /tests/samples { large_noisy_disc, noisy, picture }
import /tests/wrong { Wrong }

const side = 1000

// Joining takes a few seconds at most. Ranking all of a crowded segment's pairs after each join
// would take many minutes.
const allowed_time = 60s

fn try_out(
  name: Str,
  values: [F64?],
  noise: F64?,
  least_regions: Size,
  most_segments: Size,
  options: Options = Options {},
) {
  links = denoise.grid([side, side])
  start = Clock.monotonic()
  segmented = denoise.segment(values, links, noise, options)
  elapsed = Clock.monotonic() - start

  (regions, segments) = (segmented.cleaned.regions.size, segmented.segments.size)
  what = "{regions} regions became {segments} segments, in {elapsed}"
  Console.print("{name}: {what}")
  if regions < least_regions or segments > most_segments or elapsed > allowed_time {
    fail Wrong { name, what }
  }
}

// Given the true noise, the segments have to be at these levels, in this order.
fn expect_levels(name: Str, values: [F64?], levels: [F64], allowed_error: F64) {
  segmented = denoise.segment(values, denoise.grid([side, side]), 1.0)
  report = segmented.cleaned.parts[0].report else fail Wrong { name, what: "it has no report" }
  found = segmented.segments.filter_map(segment => segment.value)
  what = "it's {report.outcome}, with segments at {found}"
  Console.print("{name}: {what}")
  is_right = found.size == levels.size
    and every at, level in levels { found[at].is_near(level, allowed_error) }

  if not is_right or (levels.size > 1 and report.outcome != :matched_noise) {
    fail Wrong { name, what }
  }
}

// A square in the middle of a noisy picture.
fn square(width: Int, height: F64) -> List<F64?> {
  (low, high) = ((side - width) / 2, (side + width) / 2)
  noisy(picture(side, (x, y) => if low <= x < high and low <= y < high { height } else { 0.0 }))
}

fn specks(height: F64) -> List<F64> {
  picture(side, (x, y) => if x % 4 == 1 and y % 5 == 1 { height } else { 0.0 })
}

// Specks of one and two pixels, each of which is in reach of the ground only once all the earlier
// ones have been joined to it.
fn chain_of_specks() -> List<F64?> {
  var values = List<F64?>.filled(side * side, 0.0)
  (count, total_weight) = (F64(values.size), F64(2 * side * (side - 1)))
  var ground = count - 75_000.0, ground_sum = 0.0
  for speck in 0..50_000 {
    size = 1 + speck % 2
    bar = 3.0 * count.ln() + 4.0 * count * F64(2 * size + 2) / total_weight
    height = ground_sum / ground + (bar * (1.0 / ground + 1.0 / F64(size))).sqrt() - 1e-7
    start = (1 + speck / 240 * 4) * side + 1 + speck % 240 * 4
    for node in start..start + size { values[node] = height }
    ground += F64(size)
    ground_sum += F64(size) * height
  }

  values
}

fn main() {
  // Each of these adds less than 1% to the picture's spread.
  expect_levels("a faint square of 200 × 200", square(200, 0.6), [0.0, 0.6], 0.05)
  expect_levels("a square of 100 × 100", square(100, 1.3), [0.0, 1.3], 0.05)
  expect_levels("only noise", square(0, 0.0), [0.0], 0.05)
  expect_levels(
    "only noise, which is too much to flatten",
    noisy(List.filled(side * side, 0.0), deviation: 1.005),
    [0.0],
    0.05,
  )

  disc = large_noisy_disc()
  try_out("a disc, with the noise 20% low", disc, 0.8, 200_000, 20)
  try_out("a disc, with the noise estimated", disc, none, 2, 2)

  faint = specks(5.0).map(level => some(level))
  try_out("50,000 equal specks that can all be joined", faint, 1.0, 50_001, 1)

  bright = noisy(specks(12.0))
  try_out("50,000 bright specks on a noisy ground", bright, 1.0, 50_001, 50_001)

  unlimited = Options { change_limit: F64.infinity() }
  try_out(
    "50,000 specks that can only be joined in turn",
    chain_of_specks(),
    1.0,
    50_001,
    1,
    unlimited,
  )
}
