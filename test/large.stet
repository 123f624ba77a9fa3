// Cleans inputs of a real size, and says how long each took.

import denoise { Link }
import random
import /tests/samples { Disc, noisy, picture, staircase }
import /tests/wrong { Wrong }

// Adds noise of 1 to the truth, hides a share of it, and expects most of that noise to be removed.
fn try_out(name: Str, truth: [F64], links: [Link], unknown_share: F64, allowed_error: F64) {
  var rng = random.new(3), values = List<F64?>()
  for level in truth {
    values.push(if rng.chance(unknown_share) { none } else { level + rng.normal() })
  }

  start = Clock.monotonic()
  cleaned = denoise.clean(values, links, 1.0)
  elapsed = Clock.monotonic() - start

  var squares = 0.0
  for node, value in cleaned.values {
    level = value else fail Wrong { name, what: "node {node} has no value" }
    squares += (level - truth[node]).powi(2)
  }

  error = (squares / F64(truth.size)).sqrt()
  Console.print("{name}: {cleaned.regions.size} regions, error {error.to_fixed(3)}, in {elapsed}")
  if not error < allowed_error { fail Wrong { name, what: "the error is {error}" } }
}

fn disc(side: Size) -> List<F64> {
  Disc { x: F64(side / 2), y: F64(side / 2), radius: F64(side) / 3.0 }.picture(side)
}

fn stripes(node_count: Size, width: Size) -> List<F64> {
  List.filled_by(node_count, node => F64(node / width % 2 * 5))
}

// Listing a link twice mustn't lose the shortcut for trees. With an overestimate of the noise,
// these levels make regions that the solver's steps can't cross in time.
fn try_repeated_link() {
  values = noisy(staircase(100_000, 5))
  var links = denoise.grid([values.size])
  links.push(links[0])
  cleaned = denoise.clean(values, links, 1.05, denoise.Options { max_iterations: 200 })
  Console.print("a signal of 100,000 with a repeated link: {cleaned.regions.size} regions")
}

// A ring has no such shortcut, so it has to be finished by cuts.
fn try_ring() {
  values = noisy(staircase(100_000, 5))
  links = denoise.grid([values.size]) + [Link { from: 0, to: values.size - 1 }]
  cleaned = denoise.clean(values, links, 1.05, denoise.Options { max_iterations: 4000 })
  Console.print("a ring of 100,000: {cleaned.regions.size} regions")
}

// With the noise overestimated, only the cap keeps this picture from being flat.
fn try_bright_square() {
  values =
    noisy(picture(1000, (x, y) => if 500 <= x < 510 and 500 <= y < 510 { 12.0 } else { 0.0 }))
  name = "a square of 10 × 10 on a picture of 1000 × 1000"
  options = denoise.Options { max_iterations: 1000 }
  cleaned = denoise.clean(values, denoise.grid([1000, 1000]), 1.05, options)
  height = cleaned.values[505_505] else fail Wrong { name, what: "it has no value" }
  Console.print("{name}: {height.to_fixed(1)} of its 12 is left")
  if not height > 6.0 { fail Wrong { name, what: "its height is {height}" } }
}

fn main() {
  try_out("a picture of 1000 × 1000", disc(1000), denoise.grid([1000, 1000]), 0.0, 0.2)
  try_out("a picture of 256 × 256, 30% unknown", disc(256), denoise.grid([256, 256]), 0.3, 0.3)
  try_out(
    "a volume of 64 × 64 × 64",
    stripes(1 << 18, 1 << 17),
    denoise.grid([64, 64, 64]),
    0.0,
    0.2,
  )
  try_out("a signal of 200,000", stripes(200_000, 1000), denoise.grid([200_000]), 0.0, 0.2)

  chains = denoise.grid([200_000]).filter(link => link.to % 20 != 0)
  try_out("10,000 parts of 20", stripes(200_000, 10), chains, 0.0, 0.8)
  try_repeated_link()
  try_ring()
  try_bright_square()
}
