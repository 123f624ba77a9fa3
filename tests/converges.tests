// Inputs that have an answer must get it, and in good time. The claims say nothing about that: a
// solver that ran out of iterations on every hard input would meet them all.

import denoise { Link, Options }
import random
import ./helpers { report_of, spread_of }
import ./samples { Disc, add_noise, masked, staircase }

// Fails unless the one part matches the noise within the options' limit.
fn iterations_needed(values: [F64?], links: [Link], noise: F64, options: Options) -> Int {
  cleaned = denoise.clean(values, links, noise, options)
  report = report_of(cleaned)
  expect cleaned.parts.size == 1 and report.outcome == :matched_noise
  report.iterations
}

test "a smooth ramp takes the shortcut for trees, even if its links are shuffled" {
  ramp = List.filled_by(20_000, node => some(F64(node) / 2000.0))
  var links = denoise.grid([ramp.size]), rng = random.new(1)
  rng.shuffle(edit links)
  _ = iterations_needed(ramp, links, 1.0, Options { max_iterations: 150 })
}

// The same graph, with its nodes renumbered and its links in another order.
fn shuffled(edit rng: random.Rng, values: [F64?], links: [Link]) -> (List<F64?>, List<Link>) {
  var numbers = List.filled_by(values.size, node => node)
  var moved = List.filled(values.size, values[0])
  rng.shuffle(edit numbers)
  for node, value in values { moved[numbers[node]] = value }
  var renumbered =
    links.map(link => Link { ..link, from: numbers[link.from], to: numbers[link.to] })
  rng.shuffle(edit renumbered)
  (moved, renumbered)
}

// From a sixth to two thirds of a turn of a sine wave, which starts anywhere.
fn drawn_wave(edit rng: random.Rng) -> List<F64?> {
  (phase, turn, bend) = (6.0 * rng.float(), 1.0 + 3.0 * rng.float(), 1.0 + rng.float())
  List.filled_by(20_000, node => {
    some(20.0 * (phase + turn * (F64(node) / 20_000.0).pow(bend)).sin())
  })
}

fn compare_listings(seed: u32) {
  var rng = random.new(seed)
  signal = drawn_wave(edit rng)
  links = denoise.grid([signal.size])
  (moved, renumbered) = shuffled(edit rng, signal, links)

  // A short stretch around a crest varies no more than the noise.
  if spread_of(signal) <= 1.0 {
    expect denoise.clean(signal, links, 1.0).parts[0].report?.outcome == :flat
    expect denoise.clean(moved, renumbered, 1.0).parts[0].report?.outcome == :flat
    return
  }

  usual = iterations_needed(signal, links, 1.0, Options {})
  _ = iterations_needed(moved, renumbered, 1.0, Options { max_iterations: usual + 30 })
}

test "a signal takes about as many iterations, however its nodes and links are listed" (seed: u32) {
  set_time_limit(120s)
  compare_listings(seed)
}

// This draws a sixth of a turn around a crest, which few seeds do.
const crest_seed = 159

test "a signal that varies less than the noise is flat, however it's listed" {
  var rng = random.new(crest_seed)
  expect spread_of(drawn_wave(edit rng)) <= 1.0
  compare_listings(crest_seed)
}

const few_thousand = Options { max_iterations: 4000 }

test "a long ring, a signal with a chord and a narrow strip converge" {
  var rng = random.new(3)
  line = denoise.grid([10_000])
  links = each(line + [Link { from: 0, to: 9999 }], line + [Link { from: 0, to: 2 }], denoise.grid([
    2, 5000,
  ]))

  _ = iterations_needed(add_noise(edit rng, staircase(10_000, 5)), links, 1.05, few_thousand)
}

test "a border finds the weakest link in a long run of unknown nodes" {
  var values = List<F64?>.filled(20_000, none), links = denoise.grid([20_000]), rng = random.new(1)
  (values[0], values[19_999]) = (0.0, 10.0)
  for edit link in links { link.weight = 1.0 + rng.float() }
  links[15_000].weight = 0.5
  cleaned = denoise.clean(values, links, 1.0, few_thousand)
  expect cleaned.regions.map(region => region.nodes.size) == [15_001, 4999]
}

test "one wild reading doesn't hold up a picture that has unknown nodes" {
  var rng = random.new(2)
  var picture = add_noise(edit rng, staircase(60 * 60, 5))
  for edit pixel in picture {
    if rng.chance(0.3) { pixel = none }
  }

  picture[1830] = 1e9
  links = denoise.grid([60, 60])
  _ = iterations_needed(picture, links, 1.0, Options {
    ..few_thousand,
    change_limit: F64.infinity(),
  })

  expect denoise.clean(picture, links, 1.0, few_thousand).parts[0].report?.outcome == :at_limit
}

test "a graph converges whatever its shape, its weights, its gaps and its range" (seed: u32) {
  set_time_limit(120s)
  var rng = random.new(seed)
  (node_count, width) = (3600, [1, 1, 2, 3, 60][rng.below(5)])
  var links = denoise.grid([width, node_count / width])
  for _ in 0..rng.below(4) {
    links.push(Link { from: rng.below(node_count), to: rng.below(node_count) })
  }

  spread = F64(rng.below(3))
  for edit link in links { link.weight = (spread * rng.normal()).exp() }

  // The first and the last nodes stay known, so there's more here than noise.
  var values = add_noise(edit rng, staircase(node_count, 5))
  unknown_share = [0.0, 0.3, 0.9, 1.0][rng.below(4)]
  for node in 1..node_count - 1 {
    if rng.chance(unknown_share) { values[node] = none }
  }

  if rng.chance(0.3) {
    values[rng.between(1, node_count - 2)] = (10.0).pow(8.0 * rng.float())
  }

  (noise, options) = (0.9 + 0.3 * rng.float(), Options { max_iterations: 6000 })
  _ = iterations_needed(values, links, noise, Options { ..options, change_limit: F64.infinity() })
  outcome = denoise.clean(values, links, noise, options).parts[0].report?.outcome
  expect outcome == :matched_noise or outcome == :at_limit
}

test "a small graph meets any noise_tolerance that floats can" (seed: u32) {
  var rng = random.new(seed), values: List<F64?> = [0.0, 9.0], links = denoise.grid([2])
  for node in 2..30 {
    values.push(if rng.chance(0.6) { none } else { rng.normal() + 4.0 * F64(rng.below(3)) })
    links.push(Link { from: node, to: rng.below(node), weight: rng.normal().exp() })
    if rng.chance(0.5) { links.push(Link { from: node, to: rng.below(node) }) }
  }

  noise = (10.0).pow(-3.0 * rng.float())
  for noise_tolerance in [1e-4, 1e-8, 1e-9, 1e-10] {
    _ = iterations_needed(values, links, noise, Options { noise_tolerance })
  }
}

// The readings have a step or a long tail, and noise of any size down to none.
test "an estimated noise is never too fine to converge for" (seed: u32) {
  var rng = random.new(seed), values = List<F64?>()
  scale = [1.0, -1.0][rng.below(2)] * (10.0).pow(180.0 * rng.float() - 90.0)
  (decay, deviation) = (3.0 * rng.float(), (10.0).pow(-20.0 * rng.float()))
  (width, has_tail) = (rng.between(1, 3), rng.chance(0.5))
  for node in 0..40 * width {
    level = if has_tail { (-decay * F64(node / width)).exp() } else { F64(node / width / 25) }
    values.push(scale * (level + deviation * rng.normal()))
  }

  cleaned = denoise.clean(values, denoise.grid([width, 40]), none, few_thousand)
  report = report_of(cleaned)
  expect report.noise > 0.0 or (cleaned.values == values and deviation < 1e-9)
}

test "a signal converges if each link is a tenth as heavy as the last" {
  values = List.filled_by(100, node => some(F64(node % 2 * 10)))
  links = denoise.grid([100]).map(link => Link { ..link, weight: (0.1).powi(link.from) })
  _ = iterations_needed(values, links, 4.9, Options {})
}

test "a picture with only two readings converges, though they're far apart in value" {
  set_time_limit(120s)
  (top, tolerance) = each((1e8, 1e-5), (1e4, 1e-9))
  var picture = List<F64?>.filled(256 * 256, none)
  (first, second) = (64 * 256 + 64, 192 * 256 + 192)
  (picture[first], picture[second]) = (0.0, top)
  cleaned = denoise.clean(picture, denoise.grid([256, 256]), 1.0, Options {
    tolerance,
    max_iterations: 3000,
  })

  expect cleaned.parts[0].report?.outcome == :matched_noise
  expect cleaned.values[first] is some(low) and low.is_near(1.0, 0.02)
  expect cleaned.values[second] is some(high) and high.is_near(top - 1.0, 0.02)
}

// A picture, a strip, a volume, or a picture with so many shortcuts that no node is far from
// another.
fn drawn_shape(edit rng: random.Rng) -> List<Link> {
  var links = match rng.below(3) {
    0 => denoise.grid([4, 576])
    1 => denoise.grid([12, 12, 16])
    else => denoise.grid([48, 48])
  }

  if rng.chance(0.3) {
    for _ in 0..4000 {
      links.push(Link { from: rng.below(2304), to: rng.below(2304) })
    }
  }

  links
}

fn clean_few_readings(seed: u32) {
  var rng = random.new(seed), values = List<F64?>.filled(2304, none)
  var links = drawn_shape(edit rng)
  is_even = rng.chance(0.5)
  if not is_even {
    for edit link in links { link.weight = rng.normal().exp() }
  }

  (noise, tolerance) = (rng.normal().exp(), [1e-5, 1e-7, 1e-9][rng.below(3)])
  span = noise * tolerance * if is_even { 1e15 } else { 1e13 }
  for _ in 0..rng.below(6) {
    values[rng.below(2304)] = span * F64(rng.below(3)) / 2.0 + noise * rng.normal()
  }

  (values[rng.below(1000)], values[1000 + rng.below(1304)]) = (0.0, span)
  _ = iterations_needed(values, links, noise, Options { ..few_thousand, tolerance })
}

test "a few readings converge at the spans that README.md gives, for any tolerance" (seed: u32) {
  set_time_limit(120s)
  clean_few_readings(seed)
}

// This draws the volume with its 4,000 shortcuts, equal weights, six readings and a tolerance of
// 1e-9. Its unknown nodes are a block only because they're so many for each reading.
const shortcuts_seed = 13_172_736

test "a few readings converge where shortcuts leave no node far from them" {
  var rng = random.new(shortcuts_seed)
  expect drawn_shape(edit rng).size == denoise.grid([12, 12, 16]).size + 4000
  clean_few_readings(shortcuts_seed)
}

// Whether a pixel of 64 × 64 is in a sea, a strait, a lake, or the sea around an island.
fn is_masked(kind: Int, size: F64, x: F64, y: F64) -> Bool {
  match kind {
    0 => x < size + 4.0 * (y / 6.0).sin()
    1 => (x - 32.0).abs() < size / 2.0
    2 => (x - 24.0).hypot(y - 32.0) < size / 2.0
    else => (x - 24.0).hypot(y - 32.0) > size / 2.0 + 4.0
  }
}

// Left to the solver's steps, most of these go on until the cuts begin, at iteration 1256.
test "a block of unknown nodes doesn't hold a picture up, whatever its shape" (seed: u32) {
  set_time_limit(120s)
  var rng = random.new(seed)
  (kind, size, center) = (rng.below(4), 24.0 + 12.0 * rng.float(), 20.0 + 24.0 * rng.float())
  disc = add_noise(edit rng, Disc { x: 36.0, y: center, radius: 20.0 }.picture(64))
  picture = masked(disc, (x, y) => is_masked(kind, size, x, y))
  noise = 0.7 + 0.25 * rng.float()
  _ = iterations_needed(picture, denoise.grid([64, 64]), noise, Options { max_iterations: 1250 })
}
