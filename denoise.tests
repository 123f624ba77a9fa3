import /tests/model { Halves, Model, Sample }

fn links_of(model: Model) -> List<Link> {
  model.links.map(((from, to, weight)) => Link { from, to, weight })
}

test "a noisy step becomes two flat regions, and its unknown node is filled in" {
  cleaned = clean([1.2, 0.8, none, 1.0, 5.1, 4.7, 5.2], grid([7]), 0.25)
  expect cleaned.regions.map(region => region.nodes) == [[0, 1, 2, 3], [4, 5, 6]]
  expect cleaned.region_of == [0, 0, 0, 0, 1, 1, 1]
  expect cleaned.regions.map(region => region.value?.to_fixed(1) else "") == ["1.2", "4.8"]
  expect cleaned.gap() <= 1e-5 * 6.0 * 0.25 * 0.25
}

test "a report has exactly the noise that was given, whatever its outcome" {
  (noise, options, outcome) = each(
    (0.25, Options {}, Outcome.matched_noise),
    (0.0, Options {}, Outcome.matched_noise),
    (-0.0, Options {}, Outcome.matched_noise),
    (1e100, Options {}, Outcome.flat),
    (0.25, Options { change_limit: 1.0 }, Outcome.at_limit),
    (0.25, Options { max_iterations: 1 }, Outcome.out_of_iterations),
  )

  cleaned = clean_best_effort([1.2, 0.8, none, 1.0, 5.1, 4.7, 5.2], grid([7]), noise, options)
  report = cleaned.parts[0].report else panic("the part has readings")
  expect report.outcome == outcome and report.noise.bits() == noise.bits()
}

test "a part is flat only if that removes no more than the noise" {
  level = clean([0.0, 2.0], grid([2]), 1.0)
  expect level.parts[0].report?.outcome == :flat and level.values == [1.0, 1.0]

  step = clean([0.0, 2.01], grid([2]), 1.0)
  expect step.parts[0].report?.outcome == :matched_noise
  expect step.values[0] is some(first) and 0.99 - 1e-12 <= first <= 1.005 + 1e-12
}

test "an empty graph has nothing in it" {
  cleaned = clean([], [], 1.0)
  expect cleaned.values.is_empty() and cleaned.regions.is_empty() and cleaned.gap() == 0.0
}

test "a link of weight 0 connects nothing, and a part with no readings stays unknown" {
  links = [Link { from: 0, to: 1, weight: 0.0 }, Link { from: 1, to: 2 }, Link { from: 3, to: 3 }]
  cleaned = clean([4.0, none, none, 4.0], links, 1.0)
  expect cleaned.values == [4.0, none, none, 4.0]
  expect cleaned.region_of == [0, 1, 1, 2] and cleaned.part_of == [0, 1, 1, 2]
  expect cleaned.parts[1].report is none
}

test "a border in a gap falls on the weakest link" {
  var links = grid([6])
  links[3].weight = 0.5
  expect clean([0.0, none, none, none, none, 9.0], links, 0.5).region_of == [0, 0, 0, 0, 1, 1]
}

test "running out of iterations is never called convergence" {
  values: List<F64?> = List.filled_by(40, node => some(F64(node / 20 * 10 + node % 3)))
  options = Options { max_iterations: 3 }
  expect clean(values, grid([40]), 1.0, options) fails NotConverged { max_iterations: 3, .. }
  cleaned = clean_best_effort(values, grid([40]), 1.0, options)
  expect not cleaned.is_converged() and cleaned.parts[0].report?.iterations == 3
}

// Two copies of a ring, with a node between them that's unknown and unlinked. One step leaves each
// of them far from its best.
fn two_rings() -> (Model, Model) {
  ring = Model {
    readings: [3.0, 5.0, 0.0, 0.0, 0.0],
    links: List.filled_by(5, node => (node, (node + 1) % 5, 1.0)),
  }

  second_links = ring.links.map(((from, to, weight)) => (from + 6, to + 6, weight))
  readings = ring.readings + [none] + ring.readings
  (ring, Model { readings, links: ring.links + second_links })
}

test "the whole gap is the sum of the parts' gaps, and covers what all of them could gain" {
  (ring, both) = two_rings()
  cleaned = clean_best_effort(both.readings, links_of(both), 1.0, Options { max_iterations: 1 })
  report = cleaned.parts[0].report else panic("the ring has readings")
  values = cleaned.values[..5].filter_map(value => value)
  loss = ring.primal_score(report.strength, values) - ring.best_score(report.strength)
  expect loss > 0.1 and cleaned.gap() >= 2.0 * loss
  expect cleaned.gap() == 2.0 * report.gap
}

test "a failure to converge carries the gap that was left, and says it" {
  (_, both) = two_rings()
  options = Options { max_iterations: 1 }
  gap = clean_best_effort(both.readings, links_of(both), 1.0, options).gap()
  _ = clean(both.readings, links_of(both), 1.0, options) catch NotConverged(failure) {
    expect failure == NotConverged { max_iterations: 1, gap }
    return
  }

  panic("one step was enough to converge")
}

expect "{NotConverged { max_iterations: 7, gap: 0.5 }}"
  == "denoising didn't meet its tolerances in max_iterations (7); the gap is 0.5"

test "the defaults are those that README.md gives" {
  expect Options {} == Options {
    tolerance: 1e-5,
    noise_tolerance: 0.01,
    max_iterations: 100_000,
    change_limit: 6.0,
  }

  expect Link { from: 0, to: 1 }.weight == 1.0
}

expect clean([1.0], grid([2]), 1.0) fails InputError.bad_link_end(0)

// The part as a graph of its own.
fn Model.only(self, nodes: [Size]) -> Model {
  Model {
    readings: nodes.map(node => @readings[node]),
    links: @links.filter_map(((from, to, weight)) => {
      some((Int(try nodes.find(from)), Int(try nodes.find(to)), weight))
    }),
  }
}

test "each part is within its gap of the best, and is cleaned just as it would be alone" (
  sample: Sample,
  halves: Halves,
) {
  model = sample.model()
  noise = F64(halves) / 2.0
  cleaned = clean(model.readings, links_of(model), noise)
  for region in cleaned.regions {
    expect region.nodes.any(node => model.readings[node] is not none) == (region.value is not none)
  }

  for part in cleaned.parts {
    alone = model.only(part.nodes)
    values = part.nodes.map(node => cleaned.values[node])
    expect clean(alone.readings, links_of(alone), noise).values == values

    report = part.report else continue
    if report.outcome == :flat { continue }
    score = alone.primal_score(report.strength, values.filter_map(value => value))
    expect score.is_near(report.primal_score, 1e-9)
    expect score - alone.best_score(report.strength) <= report.gap + 1e-9
  }
}

test "what floats can't reach ends as out of iterations" {
  (values, weight, noise, tolerance) = each(
    // The noise is finer than the readings' last digit.
    ([1e17, 3e17, 2e17], 1.0, 1.0, 1e-5),
    // The tolerance is finer than the cleaned values' last digit.
    ([0.1, 7.3, 2.9], 1.0, 0.7, 1e-300),
    // No finite strength moves anything across these links.
    ([0.0, 9.0, 4.0], 5e-324, 1.0, 1e-5),
  )

  links = grid([3]).map(link => Link { ..link, weight })
  options = Options { tolerance, max_iterations: 2000 }
  expect clean(values.map(value => some(value)), links, noise, options) fails NotConverged { .. }
}

test "with no noise, an unknown node doesn't take its value from across a weak link" {
  links = [Link { from: 0, to: 1, weight: 1e-9 }, Link { from: 1, to: 2 }]
  cleaned = clean([0.0, none, 9.0], links, 0.0)
  expect cleaned.values == [0.0, 9.0, 9.0]
  expect cleaned.parts[0].report?.outcome == :matched_noise
  expect cleaned.parts[0].report?.largest_change == 0.0
}

test "with no noise, the lengths along a path add up, and a repeat shortens its link" {
  var links = grid([4])
  links[2].weight = 0.4
  expect clean([0.0, none, none, 9.0], links, 0.0).values == [0.0, 0.0, 0.0, 9.0]
  links.push(Link { from: 3, to: 2, weight: 0.4 })
  expect clean([0.0, none, none, 9.0], links, 0.0).values == [0.0, 0.0, 9.0, 9.0]
}
