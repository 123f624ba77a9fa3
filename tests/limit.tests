// No reading may be moved by more than `change_limit × noise`, however small a share of its part a
// feature is.

import denoise { Link, Options }
import random
import ./helpers { report_of, spike }
import ./samples { noisy }

fn is_in_spot(node: Int) -> Bool { 149 <= node % 300 <= 151 and 149 <= node / 300 <= 151 }

// A picture of 300 × 300, which is 0 but for a spot of 3 × 3 in its middle.
fn spotted_picture() -> List<F64> {
  List.filled_by(300 * 300, node => if is_in_spot(node) { 10.0 } else { 0.0 })
}

fn spot_of(values: [F64?]) -> List<F64> {
  var spot = List<F64>()
  for node, value in values {
    if is_in_spot(node) { spot.push(value else panic("the picture is connected")) }
  }

  spot
}

test "a spike in a long signal loses no more than the cap" {
  cleaned = denoise.clean(spike(10.0), denoise.grid([101]), 1.0)
  expect cleaned.values[50] is some(peak) and 4.0 <= peak <= 4.06
  expect cleaned.regions.map(region => region.nodes.size) == [50, 1, 50]
  expect [0, 100].all(node => cleaned.values[node] is some(level) and level.is_near(0.06, 0.001))

  report = report_of(cleaned)
  expect report.outcome == :at_limit and 5.94 <= report.largest_change <= 6.0
  expect report.removed.is_near(0.6, 0.01) and report.strength.is_near(3.0, 0.03)
}

test "a spike is flattened only if that keeps to the cap" {
  lower = denoise.clean(spike(6.0), denoise.grid([101]), 1.0)
  expect report_of(lower).outcome == :flat and lower.values == List.filled(101, some(6.0 / 101.0))
  expect report_of(lower).largest_change.is_near(600.0 / 101.0, 1e-12)

  higher = denoise.clean(spike(6.1), denoise.grid([101]), 1.0)
  expect report_of(higher).outcome == :at_limit
  expect higher.values[50] is some(peak) and 0.1 <= peak <= 0.16
}

test "a change of just the cap is allowed, and noise_tolerance allows no more" {
  (noise, outcome) = each((1.0, denoise.Outcome.flat), (1.0 - 1e-12, :at_limit))
  readings = List.filled_by(64, node => some(if node == 9 { 8.0 } else { 0.0 }))
  options = Options { change_limit: 7.875, noise_tolerance: 1e-3 }
  expect report_of(denoise.clean(readings, denoise.grid([64]), noise, options)).outcome == outcome
}

const unlimited = Options { change_limit: F64.infinity() }

test "change_limit sets the cap" {
  links = denoise.grid([101])
  free = denoise.clean(spike(10.0), links, 1.0, unlimited)
  expect report_of(free).outcome == :flat and free.values == List.filled(101, some(10.0 / 101.0))
  expect report_of(free).largest_change.is_near(1000.0 / 101.0, 1e-12)

  held = denoise.clean(spike(10.0), links, 1.0, Options { change_limit: 3.0 })
  expect report_of(held).outcome == :at_limit
  expect held.values[50] is some(peak) and 7.0 <= peak <= 7.03

  options = Options { change_limit: each(0.99, F64.nan()) }
  expect denoise.clean(spike(10.0), links, 1.0, options) fails denoise.InputError.bad_change_limit
}

test "with no noise, change_limit changes nothing" {
  (readings, links) = (spike(10.0) + [none], denoise.grid([102]))
  options = Options { change_limit: each(1.0, F64.infinity()) }
  expect denoise.clean(readings, links, 0.0, options) == denoise.clean(readings, links, 0.0)
}

test "a part that's at the limit doesn't hold back another" {
  links = denoise.grid([101])
  alone = denoise.clean(spike(10.0), links, 1.0)
  both = denoise.clean(spike(10.0) + [0.0, 10.0], links + [Link { from: 101, to: 102 }], 1.0)
  expect both.values[..101] == alone.values and report_of(both) == report_of(alone)
  expect report_of(both, 1).outcome == :matched_noise
  expect report_of(both, 1).largest_change.is_near(1.0, 0.01)
  expect both.values[101] is some(low) and low.is_near(1.0, 0.01)
  expect both.values[102] is some(high) and high.is_near(9.0, 0.01)
}

test "a part that runs out of iterations is returned as it stands, even above the cap" {
  options = Options { change_limit: 1.0, max_iterations: 10 }
  report = report_of(denoise.clean_best_effort(spike(10.0), denoise.grid([101]), 1.0, options))
  expect report.outcome == :out_of_iterations and report.largest_change > 2.0
}

test "a bright spot on an even picture loses no more than the cap" {
  set_time_limit(120s)
  picture = spotted_picture().map(level => some(level))
  cleaned = denoise.clean(picture, denoise.grid([300, 300]), 1.0)
  expect spot_of(cleaned.values).min() is some(lowest) and 4.0 <= lowest <= 4.06
  expect report_of(cleaned).outcome == :at_limit
}

test "a bright spot on a noisy picture still stands out" {
  set_time_limit(120s)
  picture = noisy(spotted_picture(), seed: 1)
  cleaned = denoise.clean(picture, denoise.grid([300, 300]), each(1.0, 1.05))
  expect report_of(cleaned).outcome != :flat and spot_of(cleaned.values).sum() / 9.0 > 3.0
}

// A signal, a strip or a picture, with a few more links. It has noise of 1 or less, and up to three
// small features of either sign.
fn drawn_features(edit rng: random.Rng) -> (List<F64?>, List<Link>) {
  (width, height) = [(1, 2), (1, 7), (1, 240), (2, 120), (15, 16)][rng.below(5)]
  node_count = width * height
  var links = denoise.grid([width, height])
  for _ in 0..rng.below(3) {
    links.push(Link { from: rng.below(node_count), to: rng.below(node_count) })
  }

  spread = [0.0, 0.0, 1.0, 30.0][rng.below(4)]
  for edit link in links { link.weight = (spread * rng.normal()).exp() }

  (deviation, unknown_share) = ([0.0, 0.8, 1.0][rng.below(3)], [0.0, 0.3][rng.below(2)])
  var readings = List<F64?>()
  for _ in 0..node_count {
    readings.push(if rng.chance(unknown_share) { none } else { deviation * rng.normal() })
  }

  for _ in 0..rng.between(1, 3) {
    (start, level) = (rng.below(node_count), 12.0 * rng.normal())
    for node in start..min(start + rng.between(1, 4), node_count) {
      readings[node] = level + deviation * rng.normal()
    }
  }

  (readings, links)
}

test "a scene converges, and none of its readings is moved by more than the cap" (seed: u32) {
  var rng = random.new(seed)
  (readings, links) = drawn_features(edit rng)
  noise = 0.8 + 0.5 * rng.float()
  options = Options {
    change_limit: [1.0, 1.5, 3.0, 6.0][rng.below(4)],
    noise_tolerance: [0.5, 0.01, 0.01, 1e-8][rng.below(4)],
    tolerance: [0.5, 1e-5][rng.below(2)],
  }

  cleaned = denoise.clean(readings, links, noise, options)
  var changes = List<F64>()
  for node, reading in readings {
    if reading is some(observed) and cleaned.values[node] is some(value) {
      changes.push((value - observed).abs())
    }
  }

  cap = options.change_limit * noise
  expect changes.all(change => change <= cap)

  report = report_of(cleaned)
  nearly = 1.0 - options.noise_tolerance
  expect changes.max() == report.largest_change
  if report.outcome == :at_limit {
    expect changes.any(change => change >= nearly * cap) and report.removed < nearly * noise
    expect report.gap <= options.tolerance * F64(changes.size) * noise * noise
  }
}

test "a scene that stays well under the cap gets just the answer that it would with none" (
  seed: u32,
) {
  var rng = random.new(seed)
  (readings, links) = drawn_features(edit rng)
  noise = 0.8 + 0.5 * rng.float()
  free = denoise.clean(readings, links, noise, unlimited)
  options = Options { change_limit: max(1.5 * report_of(free).largest_change / noise, 1.0) }
  expect denoise.clean(readings, links, noise, options) == free
}

test "a tolerance so loose that it misleads the search doesn't keep a picture from converging" {
  picture = noisy(List.filled(400, 0.0), seed: u32(each(0..8)))
  options = Options { tolerance: 0.5, noise_tolerance: 1e-6, change_limit: 1.0 }
  expect report_of(denoise.clean(picture, denoise.grid([20, 20]), 1.0, options)).outcome
    == :at_limit
}
