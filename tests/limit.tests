// No reading may be moved by more than `change_limit × noise`, however small a share of its part a
// feature is.

import denoise { Link, Options }
import random

// A signal of 101 readings, which are 0 but for the middle one.
fn spike(height: F64) -> List<F64?> {
  List.filled_by(101, node => some(if node == 50 { height } else { 0.0 }))
}

fn is_in_spot(node: Int) -> Bool { 149 <= node % 300 <= 151 and 149 <= node / 300 <= 151 }

// A picture of 300 × 300, which is 0 but for a spot of 3 × 3 in its middle.
fn spotted_picture() -> List<F64?> {
  List.filled_by(300 * 300, node => some(if is_in_spot(node) { 10.0 } else { 0.0 }))
}

fn spot_of(values: [F64?]) -> List<F64> {
  var spot = List<F64>()
  for node, value in values {
    if is_in_spot(node) { spot.push(value else panic("the picture is connected")) }
  }

  spot
}

test "a spike in a long signal loses no more than the cap" {
  cleaned = denoise.clean(spike(10.0), denoise.grid([101]), 1.0)
  expect cleaned.values[50] is some(peak) and 4.0 <= peak <= 4.06
}

test "a bright spot on an even picture loses no more than the cap" {
  set_time_limit(120s)
  cleaned = denoise.clean(spotted_picture(), denoise.grid([300, 300]), 1.0)
  expect spot_of(cleaned.values).min() is some(lowest) and 4.0 <= lowest <= 4.06
}

// A signal, a strip or a picture, with a few more links. It has noise of 1 or less, and up to three
// small features of either sign.
fn drawn_scene(edit rng: random.Rng) -> (List<F64?>, List<Link>) {
  (width, height) = [(1, 2), (1, 7), (1, 240), (2, 120), (15, 16)][rng.below(5)]
  node_count = width * height
  var links = denoise.grid([width, height])
  for _ in 0..rng.below(3) {
    links.push(Link { from: rng.below(node_count), to: rng.below(node_count) })
  }

  spread = [0.0, 0.0, 1.0, 30.0][rng.below(4)]
  for edit link in links { link.weight = (spread * rng.normal()).exp() }

  (deviation, unknown_share) = ([0.0, 0.8, 1.0][rng.below(3)], [0.0, 0.3][rng.below(2)])
  var readings = List<F64?>()
  for _ in 0..node_count {
    readings.push(if rng.chance(unknown_share) { none } else { deviation * rng.normal() })
  }

  for _ in 0..rng.between(1, 3) {
    (start, level) = (rng.below(node_count), 12.0 * rng.normal())
    for node in start..min(start + rng.between(1, 4), node_count) {
      readings[node] = level + deviation * rng.normal()
    }
  }

  (readings, links)
}

test "a scene converges, and none of its readings is moved by more than the cap" (seed: u32) {
  var rng = random.new(seed)
  (readings, links) = drawn_scene(edit rng)
  noise = 0.8 + 0.5 * rng.float()
  options = Options {
    change_limit: [1.0, 1.5, 3.0, 6.0][rng.below(4)],
    noise_tolerance: [0.5, 0.01, 0.01, 1e-8][rng.below(4)],
  }

  cleaned = denoise.clean(readings, links, noise, options)
  var changes = List<F64>()
  for node, reading in readings {
    if reading is some(observed) and cleaned.values[node] is some(value) {
      changes.push((value - observed).abs())
    }
  }

  cap = options.change_limit * noise
  expect changes.all(change => change <= cap)
}
