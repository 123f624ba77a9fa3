// Compares answers for pictures and large graphs with the best ones, which minimum cuts find.

import denoise { Link, Options, Report }
import random
import ./cuts
import ./model { Model }

// Cleans a connected model under noise of 1, and checks each number in its report.
fn checked_report(model: Model, options: Options) -> Report {
  links = model.links.map(((from, to, weight)) => Link { from, to, weight })
  cleaned = denoise.clean_best_effort(model.readings, links, 1.0, options)
  report = cleaned.parts[0].report else panic("the model has readings")
  values = cleaned.values.filter_map(value => value)
  best = cuts.best_values(model, report.strength)
  score = model.primal_score(report.strength, values)
  best_score = model.primal_score(report.strength, best)

  rounding = 1e-9 * score
  expect report.primal_score.is_near(score, rounding)
  expect best_score - rounding <= score <= best_score + cleaned.gap() + rounding
  expect report.dual_score() <= best_score + rounding

  var count = 0.0, removed = 0.0, largest_change = 0.0, distance = 0.0
  for node, reading in model.readings {
    observed = reading else continue
    count += 1.0
    removed += (values[node] - observed).powi(2)
    largest_change = max(largest_change, (values[node] - observed).abs())
    distance += (values[node] - best[node]).powi(2)
  }

  expect report.removed.is_near((removed / count).sqrt(), 1e-9)
  expect report.largest_change == largest_change
  expect cleaned.regions.all(region => region.nodes.any(node => model.readings[node] is not none))
  if report.is_converged() { expect distance / count <= 2.0 * options.tolerance }
  report
}

// A disc on a slope, so that the best answer has both a sharp border and many small steps.
fn picture(width: Size, height: Size, unknown_share: F64) -> Model {
  var rng = random.new(5), readings = List<F64?>()
  for node in 0..width * height {
    (x, y) = (F64(node % width) / F64(width), F64(node / width) / F64(height))
    value = 3.0 * x + rng.normal() + if (x - 0.5).hypot(y - 0.5) < 0.3 { 5.0 } else { 0.0 }
    readings.push(if rng.chance(unknown_share) { none } else { value })
  }

  links = denoise.grid([width, height]) catch _ { panic("the picture is small") }
  Model { readings, links: links.map(link => (link.from, link.to, link.weight)) }
}

test "a picture is within its gap of the best" {
  report = checked_report(picture(24, 20, each(0.0, 0.3, 0.8)), Options {})
  expect report.outcome == :matched_noise
}

test "a picture is within its gap of the best, however early the work is cut off" {
  options = Options { max_iterations: each(1, 7, 40) }
  report = checked_report(picture(24, 20, each(0.0, 0.3)), options)
  expect report.outcome == :out_of_iterations and report.iterations == options.max_iterations
}

// The picture's left 14 columns are unknown, and so is a share of the rest.
fn coast(unknown_share: F64) -> Model {
  var model = picture(36, 20, unknown_share)
  for node, edit reading in model.readings {
    if node % 36 < 14 { reading = none }
  }

  model
}

test "a picture with a block of unknown nodes is within its gap of the best" {
  var model = coast(each(0.0, 0.3)), rng = random.new(6)
  spread = each(0.0, 1.0)
  for edit link in model.links { link.2 = (spread * rng.normal()).exp() }
  expect checked_report(model, Options {}).outcome == :matched_noise
  expect checked_report(model, Options { change_limit: 1.0 }).outcome == :at_limit
}

// The block is first solved after 30 iterations, and its flows are then scaled for other strengths.
test "it's within its gap too if it's cut off while the block's flows are held" {
  options = Options { max_iterations: each(31, 45, 70, 120), noise_tolerance: 1e-12 }
  expect checked_report(coast(each(0.0, 0.3)), options).outcome == :out_of_iterations
}

test "a long signal, which takes the shortcut for trees, is within its gap of the best" {
  expect checked_report(picture(2000, 1, each(0.0, 0.3)), Options {}).outcome == :matched_noise
}

// The readings are scaled down, so that the noise is overestimated and the regions are long.
test "a ring and a strip, which are finished by cuts, are within their gaps of the best" {
  var model = picture(3000, 1, each(0.0, 0.3))
  skip = each(2999, 2)
  for node in skip..3000 { model.links.push((node - skip, node, 1.0)) }
  for edit reading in model.readings { reading = reading.map(value => 0.8 * value) }
  report = checked_report(model, Options { max_iterations: 2000 })
  expect report.outcome == :matched_noise and report.iterations > 1200 and report.gap < 1e-6
}

test "a picture that's held back by the cap is within its gap of the best" {
  var model = picture(24, 20, each(0.0, 0.3))
  model.readings[100] = 40.0
  expect checked_report(model, Options { change_limit: each(1.0, 2.0) }).outcome == :at_limit
}

// The solver works in batches of 8192. The weights differ, so that no batch can stand in for
// another.
test "a picture that's split into batches is within its gap of the best" {
  set_time_limit(120s)
  var model = picture(150, 120, 0.1), rng = random.new(6)
  for edit link in model.links { link.2 = 0.5 + rng.float() }
  expect checked_report(model, Options {}).outcome == :matched_noise
}

test "a random graph with loops and repeats is within its gap of the best" (
  seed: u32,
  is_cut_off: Bool,
) {
  var rng = random.new(seed), model = Model { readings: [-9.0, 30.0], links: [(0, 1, 1.0)] }
  node_count = rng.between(6, 60)
  unknown_share = rng.float()
  for node in 2..node_count {
    value = rng.normal() + 4.0 * F64(rng.below(3))
    model.readings.push(if rng.chance(unknown_share) { none } else { value })
    model.links.push((node, rng.below(node), rng.normal().exp()))
  }

  // With no more links it's a tree.
  for _ in 0..rng.below(3) * rng.below(node_count) {
    model.links.push((rng.below(node_count), rng.below(node_count), rng.normal().exp()))
  }

  options = if is_cut_off { Options { max_iterations: rng.between(1, 50) } } else { Options {} }
  report = checked_report(model, options)
  expect is_cut_off or report.outcome == :matched_noise
}
