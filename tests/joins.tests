// Drawn graphs, whose segments are compared with the plain model's and with each other's.

import denoise { Link, Options }
import random
import ./extremes { Extreme, ExtremeGraph, extremes }
import ./plain_joining { Scene }

// A signal or a picture with some links cut and some added, so that it may have several parts. The
// noise is often understated, which leaves many regions to join.
fn drawn_scene(edit rng: random.Rng) -> Scene {
  (width, height) = [(1, 5), (1, 30), (3, 10), (5, 6)][rng.below(4)]
  node_count = width * height
  var links = denoise.grid([width, height])
  for _ in 0..rng.below(node_count) {
    links.push(Link { from: rng.below(node_count), to: rng.below(node_count) })
  }

  (spread, cut_share) = ([0.0, 1.0, 5.0][rng.below(3)], [0.0, 0.4][rng.below(2)])
  for edit link in links {
    link.weight = if rng.chance(cut_share) { 0.0 } else { (spread * rng.normal()).exp() }
  }

  unknown_share = [0.0, 0.3][rng.below(2)]
  var readings = List<F64?>(), level = 0.0
  for _ in 0..node_count {
    if rng.chance(0.2) { level = 3.0 * rng.normal() }
    readings.push(if rng.chance(unknown_share) { none } else { level + rng.normal() })
  }

  Scene {
    readings,
    links,
    noise: 0.3 + 0.8 * rng.float(),
    options: Options { change_limit: [1.0, 1.5, 3.0, 6.0, F64.infinity()][rng.below(5)] },
    caution: [0.0, 0.3, 1.0, 1.0, 10.0, 1e100][rng.below(6)],
  }
}

test "a small graph is joined just as the plain model joins it" (seed: u32) {
  var rng = random.new(seed)
  scene = drawn_scene(edit rng)
  segmented = scene.segmented()
  expect segmented.cleaned == denoise.clean(scene.readings, scene.links, scene.noise, scene.options)
  expect segmented.segment_of == scene.segments_in_exact_order(segmented.cleaned)
  scene.expect_rules(segmented)
}

// The part that has these nodes, as a graph of its own.
fn Scene.only(self, nodes: [Size]) -> Scene {
  links = @links.filter_map(link => {
    (from, to) = (try nodes.find(link.from), try nodes.find(link.to))
    some(Link { from, to, weight: link.weight })
  })

  Scene { ..self, readings: nodes.map(node => @readings[node]), links }
}

test "each part gets just the segments that it would alone" (seed: u32) {
  var rng = random.new(seed)
  scene = drawn_scene(edit rng)
  together = scene.segmented()
  for part in together.cleaned.parts {
    alone = scene.only(part.nodes)
    expect together.segments.filter(segment => part.nodes.has(segment.nodes[0]))
      == alone.segmented().segments.map(segment => {
        denoise.Segment { ..segment, nodes: segment.nodes.map(node => part.nodes[node]) }
      })
  }
}

test "with no noise given, each part gets just what it would alone for the model's estimate" (
  seed: u32,
) {
  var rng = random.new(seed)
  scene = drawn_scene(edit rng)
  together = scene.segmented_by_estimate()
  for part in together.cleaned.parts {
    alone = Scene { ..scene.only(part.nodes), noise: scene.estimate(part.nodes) }.segmented()
    expect part.report == alone.cleaned.parts[0].report
    expect part.nodes.map(node => together.cleaned.values[node]) == alone.cleaned.values
    expect together.segments.filter(segment => part.nodes.has(segment.nodes[0]))
      == alone.segments.map(segment => {
        denoise.Segment { ..segment, nodes: segment.nodes.map(node => part.nodes[node]) }
      })
  }
}

test "nothing changes if links are turned around, or idle ones are added" (seed: u32) {
  var rng = random.new(seed)
  scene = drawn_scene(edit rng)
  links = scene.links.map(link => Link { from: link.to, to: link.from, weight: link.weight })
    + [Link { from: 1, to: 1, weight: 50.0 }, Link { from: 0, to: 4, weight: 0.0 }]
  expect Scene { ..scene, links }.segmented() == scene.segmented()
}

// A star, whose middle is crowded, or a picture with specks, whose ground is.
fn crowded_scene(edit rng: random.Rng) -> Scene {
  is_star = rng.chance(0.5)
  links = if is_star {
    List.filled_by(399, leaf => Link { from: leaf + 1, to: 0 })
  } else {
    denoise.grid([20, 20])
  }

  (deviation, height) = ([0.0, 1.0][rng.below(2)], 8.0 * rng.float())
  var readings = List<F64?>()
  for _ in 0..400 {
    speck = if rng.chance(0.3) { height + rng.normal() } else { 0.0 }
    readings.push(speck + deviation * rng.normal())
  }

  options = Options { change_limit: [3.0, 6.0, F64.infinity()][rng.below(3)] }
  Scene { readings, links, noise: 0.5 + 0.5 * rng.float(), options, caution: 2.0 * rng.float() }
}

test "the rules hold where the order is approximate" (seed: u32) {
  var rng = random.new(seed)
  scene = crowded_scene(edit rng)
  segmented = scene.segmented()
  scene.expect_rules(segmented)
  expect scene.segmented() == segmented
}

test "the most extreme numbers keep to the rules" (
  graph: ExtremeGraph,
  noise_pick: Extreme,
  caution_pick: Extreme,
) {
  scene = Scene {
    readings: graph.readings(),
    links: graph.links(),
    noise: extremes[max(noise_pick, 1)],
    options: Options { max_iterations: 500, change_limit: each(1.0, 6.0, F64.infinity()) },
    caution: extremes[caution_pick],
  }

  if denoise.clean_best_effort(scene.readings, scene.links, scene.noise, scene.options)
      .is_converged() {
    scene.expect_rules(scene.segmented())
  } else {
    expect scene.segmented() fails denoise.NotConverged { .. }
  }
}

test "the most extreme numbers give the model's estimate, which can be passed back" (
  graph: ExtremeGraph,
) {
  scene = Scene { readings: graph.readings(), links: graph.links() }
  options = each(Options { max_iterations: 500 }, Options { max_iterations: 1, tolerance: 1e-300 })
  estimated = denoise.clean_best_effort(scene.readings, scene.links, none, options)
  for at, part in estimated.parts {
    report = part.report else continue
    expect report.noise == scene.estimate(part.nodes)
    given = denoise.clean_best_effort(scene.readings, scene.links, report.noise, options)
    expect given.parts[at] == part
    expect part.nodes.all(node => given.values[node] == estimated.values[node])
  }

  if estimated.is_converged() {
    expect Scene { ..scene, options }.segmented_by_estimate().cleaned == estimated
  } else {
    expect Scene { ..scene, options }.segmented_by_estimate() fails denoise.NotConverged { .. }
  }
}

test "a mean that's halfway between the smallest floats may round either way" {
  scene = Scene { readings: [5e-324, -5e-324, 5e-324, 5e-324], links: denoise.grid([4]) }
  scene.expect_rules(scene.segmented())
}
