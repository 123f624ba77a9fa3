// Inputs that are too large or too uneven for the exact model, through the public interface.

import denoise { Cleaned, Link, Options }
import random
import ./extremes { Extreme, ExtremeGraph, extremes }
import ./helpers { spread_of }
import ./samples { noisy, staircase }

const side = 24

// A bright square on a dark ground.
fn truth(node: Int) -> F64 {
  if 6 <= node % side < 18 and 6 <= node / side < 18 { 10.0 } else { 0.0 }
}

fn noisy_picture(unknown_share: F64) -> List<F64?> {
  var rng = random.new(7), picture = List<F64?>()
  for node in 0..side * side {
    value = truth(node) + rng.normal()
    picture.push(if rng.chance(unknown_share) { none } else { value })
  }

  picture
}

fn removed(values: [F64?], cleaned: Cleaned, nodes: [Size]) -> F64 {
  changes = nodes.filter_map(node => some((try cleaned.values[node]) - (try values[node])))
  (changes.sum(change => change * change) / F64(changes.size)).sqrt()
}

test "a picture loses most of its noise, and keeps its edge" {
  picture = noisy_picture(each(0.0, 0.3))
  cleaned = denoise.clean(picture, denoise.grid([side, side]), 1.0)
  expect removed(picture, cleaned, cleaned.parts[0].nodes).is_near(1.0, 0.01)
  expect cleaned.regions.size < picture.size / 10

  var errors = List<F64>()
  for node, value in cleaned.values {
    level = value else panic("the picture is connected")
    if picture[node] is not none { errors.push((level - truth(node)).abs()) }
  }

  expect errors.all(error => error < 2.5)
  expect errors.sum() / F64(errors.size) < 0.3
}

test "the units of the values and the weights don't matter" {
  (scale, offset, weight) = each((1e-90, 0.0, 1e90), (1e90, 0.0, 1e-90), (1.0, 1e10, 1.0))
  picture = noisy_picture(0.0)[side * 10..side * 12].map(value => value)
  links = denoise.grid([side, 2])
  usual = denoise.clean(picture, links, 1.0)
  rescaled = denoise.clean(
    picture.map(value => value.map(number => number * scale + offset)),
    links.map(link => Link { ..link, weight }),
    scale,
  )

  expect rescaled.region_of == usual.region_of
  expect rescaled.parts[0].report?.outcome == :matched_noise
}

test "a random graph converges, whatever its weights and gaps" (seed: u32) {
  var rng = random.new(seed), values = List<F64?>(), links = List<Link>()
  node_count = rng.between(2, 30)
  unknown_share = rng.float()
  for node in 0..node_count {
    value = rng.normal() + 4.0 * F64(3 * node / node_count)
    values.push(if rng.chance(unknown_share) { none } else { value })
  }

  spread = [0.0, 1.0, 30.0][rng.below(3)]
  for _ in 0..rng.below(3 * node_count) {
    (from, to) = (rng.below(node_count), rng.below(node_count))
    links.push(Link { from, to, weight: (spread * rng.normal()).exp() })
  }

  noise = (10.0).pow(0.5 - 4.0 * rng.float())
  cleaned = denoise.clean(values, links, noise)
  for part in cleaned.parts {
    report = part.report else continue
    ratio = removed(values, cleaned, part.nodes) / noise
    expect (report.removed / noise).is_near(ratio, 1e-9)
    expect if report.outcome == :flat { ratio <= 1.0 } else { 0.99 <= ratio <= 1.01 }
  }
}

// Whatever varies by more than the noise has something in it besides noise.
test "a part is flattened just if its spread is within the noise, for any noise_tolerance" (
  seed: u32,
) {
  var rng = random.new(seed), values: List<F64?> = [-1.0, 1.0]
  width = rng.between(1, 4)
  for _ in 2..6 * width {
    values.push(if rng.chance(0.2) { none } else { rng.normal() })
  }

  spread = spread_of(values)
  options = Options { noise_tolerance: [1e-6, 0.01, 0.5][rng.below(3)] }
  margin = (10.0).pow(-1.0 - 9.0 * rng.float())
  for noise in [spread * (1.0 - margin), spread * (1.0 + margin)] {
    outcome =
      denoise.clean(values, denoise.grid([width, 6]), noise, options).parts[0].report?.outcome
    expect outcome == if spread <= noise { :flat } else { :matched_noise }
  }
}

test "the most extreme numbers give values in range, and a gap that's a number" (
  graph: ExtremeGraph,
  noise_pick: Extreme,
) {
  (values, links) = (graph.readings(), graph.links())
  noise = if noise_pick == 0 { 0.0 } else { extremes[noise_pick] }

  // The greater max_iterations is enough for a part with a cycle to get as far as the cuts.
  // Four nodes can only meet the cap if change_limit is below 2.
  options = Options { max_iterations: each(500, 1500), change_limit: each(6.0, 1.0) }
  cleaned = denoise.clean_best_effort(values, links, noise, options)
  expect cleaned.gap() >= 0.0
  for part in cleaned.parts {
    observed = part.nodes.filter_map(node => values[node])
    for value in part.nodes.filter_map(node => cleaned.values[node]) {
      expect observed.any(low => low <= value) and observed.any(high => value <= high)
    }
  }
}

test "the most extreme numbers do the same around a block of unknown nodes" (seed: u32) {
  var rng = random.new(seed), values = List<F64?>.filled(60, none), links = denoise.grid([2, 30])
  for node in 0..6 {
    values[node] = extremes[rng.below(7)] * [1.0, -1.0][rng.below(2)]
  }

  values[59] = if rng.chance(0.5) { none } else { extremes[rng.below(7)] }
  weights = [extremes[rng.below(7)], extremes[rng.below(7)], extremes[rng.below(7)]]
  for edit link in links { link.weight = weights[rng.below(3)] }

  noise = extremes[rng.between(1, 6)]
  cleaned = denoise.clean_best_effort(values, links, noise, Options { max_iterations: 1500 })
  expect cleaned.gap() >= 0.0
  observed = values.filter_map(value => value)
  for value in cleaned.values.filter_map(value => value) {
    expect observed.any(low => low <= value) and observed.any(high => value <= high)
  }
}

test "an overestimate of the noise, which needs a great strength, doesn't take long" {
  cleaned = denoise.clean(noisy(staircase(300 * 2, 2)), denoise.grid([2, 300]), 1.1, Options {
    max_iterations: 2000,
  })

  expect cleaned.regions.size < 10
}

test "a long signal converges in far fewer iterations than its regions have nodes" {
  cleaned = denoise.clean(noisy(staircase(4000, 2)), denoise.grid([4000]), 1.1, Options {
    max_iterations: 200,
  })

  expect cleaned.regions.size < 10
}

test "a long signal converges just as soon if a link is listed twice" {
  links = denoise.grid([4000])
  repeat = each(Link { from: 0, to: 1 }, Link { from: 1, to: 0 })
  options = Options { max_iterations: 200 }
  repeated = denoise.clean(noisy(staircase(4000, 2)), links + [repeat], 1.1, options)
  heavier = [Link { from: 0, to: 1, weight: 2.0 }] + links[1..]
  expect repeated == denoise.clean(noisy(staircase(4000, 2)), heavier, 1.1, options)
}

test "nothing changes if links are split or turned around, or idle ones are added" {
  picture = noisy_picture(0.3)
  links = denoise.grid([side, side])
  respelled = links.map(link => Link { from: link.to, to: link.from, weight: 0.25 })
    + links.map(link => Link { ..link, weight: 0.75 })
    + [Link { from: 5, to: 5 }, Link { from: 0, to: 300, weight: 0.0 }]
  expect denoise.clean(picture, respelled, 1.0) == denoise.clean(picture, links, 1.0)
}

// Three graphs take turns at the node numbers: a picture, a signal that's far brighter, and a strip
// that's large enough for batches. With few iterations, the signal converges and the picture
// doesn't.
test "large parts get just what they would alone, whether or not the others converge" {
  options = Options { max_iterations: each(100_000, 100) }
  graphs = [
    (noisy_picture(0.3), denoise.grid([side, side])),
    (noisy(staircase(3000, 2)).map(value => value.map(level => level + 1e6)), denoise.grid([3000])),
    (noisy(staircase(9000, 2)), denoise.grid([30, 300])),
  ]

  var values = List<F64?>.filled(3 * 9000, none), links = List<Link>()
  for turn, (own_values, own_links) in graphs {
    for node, value in own_values { values[3 * node + turn] = value }
    links += own_links.map(link => Link { from: 3 * link.from + turn, to: 3 * link.to + turn })
  }

  // These connect nothing.
  links += [Link { from: 0, to: 1, weight: 0.0 }, Link { from: 1, to: 2, weight: 0.0 }]
  together = denoise.clean_best_effort(values, links, 1.0, options)
  expect together.parts[1].report?.outcome == :matched_noise
  expect together.parts[0].report?.is_converged() == (options.max_iterations > 100)
  for turn, (own_values, own_links) in graphs {
    alone = denoise.clean_best_effort(own_values, own_links, 1.0, options)
    expect together.parts[turn].nodes.map(node => together.values[node]) == alone.values
    expect together.parts[turn].report == alone.parts[0].report
  }
}
