// Drawn graphs, whose segments are compared with the plain model's and with each other's.

import denoise { Link, Options }
import random
import ./extremes { Extreme, ExtremeGraph, extremes }
import ./plain_joining { expect_rules, segments_in_exact_order }
import ./scenes { Scene, drawn_scene, expect_same_segments }

test "a small graph is joined just as the plain model joins it" (seed: u32) {
  var rng = random.new(seed)
  scene = drawn_scene(edit rng)
  segmented = scene.segmented()
  expect segmented.cleaned == denoise.clean(scene.readings, scene.links, scene.noise, scene.options)
  expect segmented.segment_of == segments_in_exact_order(scene, segmented.cleaned)
  expect_rules(scene, segmented)
}

test "each part gets just the segments that it would alone" (seed: u32) {
  var rng = random.new(seed)
  scene = drawn_scene(edit rng)
  together = scene.segmented()
  for part in together.cleaned.parts {
    expect_same_segments(together, part.nodes, scene.only(part.nodes).segmented())
  }
}

test "nothing changes if links are turned around, or idle ones are added" (seed: u32) {
  var rng = random.new(seed)
  scene = drawn_scene(edit rng)
  links = scene.links.map(link => Link { from: link.to, to: link.from, weight: link.weight })
    + [Link { from: 1, to: 1, weight: 50.0 }, Link { from: 0, to: 4, weight: 0.0 }]
  expect Scene { ..scene, links }.segmented() == scene.segmented()
}

// A star, whose middle is crowded, or a picture with specks, whose ground is.
fn crowded_scene(edit rng: random.Rng) -> Scene {
  is_star = rng.chance(0.5)
  links = if is_star {
    List.filled_by(399, leaf => Link { from: leaf + 1, to: 0 })
  } else {
    denoise.grid([20, 20])
  }

  (deviation, height) = ([0.0, 1.0][rng.below(2)], 8.0 * rng.float())
  var readings = List<F64?>()
  for _ in 0..400 {
    speck = if rng.chance(0.3) { height + rng.normal() } else { 0.0 }
    readings.push(speck + deviation * rng.normal())
  }

  options = Options { change_limit: [3.0, 6.0, F64.infinity()][rng.below(3)] }
  Scene { readings, links, noise: 0.5 + 0.5 * rng.float(), options, caution: 2.0 * rng.float() }
}

test "the rules hold where the order is approximate" (seed: u32) {
  var rng = random.new(seed)
  scene = crowded_scene(edit rng)
  segmented = scene.segmented()
  expect_rules(scene, segmented)
  expect scene.segmented() == segmented
}

test "the most extreme numbers keep to the rules" (
  graph: ExtremeGraph,
  noise_pick: Extreme,
  caution_pick: Extreme,
) {
  scene = Scene {
    readings: graph.readings(),
    links: graph.links(),
    noise: extremes[max(noise_pick, 1)],
    options: Options { max_iterations: 500, change_limit: each(1.0, 6.0, F64.infinity()) },
    caution: extremes[caution_pick],
  }

  if denoise.clean_best_effort(scene.readings, scene.links, scene.noise, scene.options)
      .is_converged() {
    expect_rules(scene, scene.segmented())
  } else {
    expect scene.segmented() fails denoise.NotConverged { .. }
  }
}

test "a mean that's halfway between the smallest floats may round either way" {
  scene = Scene { readings: [5e-324, -5e-324, 5e-324, 5e-324], links: denoise.grid([4]) }
  expect_rules(scene, scene.segmented())
}
