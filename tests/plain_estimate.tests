// Compares the estimate of the noise on drawn graphs with a slow, plain model of README.md's words.

import denoise { Options }
import random
import ./extremes { ExtremeGraph }
import ./scenes { Scene, drawn_scene, expect_same_segments }

// The noise that's estimated for the part that has these nodes. It tries every two of them.
fn plain_estimate(scene: Scene, nodes: [Size]) -> F64 {
  var differences = List<F64>()
  for at, a in nodes {
    for b in nodes[..at] {
      is_linked = scene.links.any(link => {
        link.weight > 0.0 and [(a, b), (b, a)].has((link.from, link.to))
      })

      if is_linked and scene.observed([a, b]) is [one, other] {
        differences.push((one - other).abs())
      }
    }
  }

  in_upper_half =
    differences.filter(one => 2 * differences.count(other => other <= one) >= differences.size)
  median = in_upper_half.min() else return 0.0
  greatest = scene.observed(nodes).map(reading => reading.abs()).max() else 0.0
  if median < 1e-100 or median < 1e-12 * greatest {
    0.0
  } else if median > 1e100 {
    1e100
  } else {
    median
  }
}

test "with no noise given, each part gets just what it would alone for the model's estimate" (
  seed: u32,
) {
  var rng = random.new(seed)
  scene = drawn_scene(edit rng)
  together = scene.segmented_by_estimate()
  for part in together.cleaned.parts {
    alone = Scene { ..scene.only(part.nodes), noise: plain_estimate(scene, part.nodes) }.segmented()
    expect part.report == alone.cleaned.parts[0].report
    expect part.nodes.map(node => together.cleaned.values[node]) == alone.cleaned.values
    expect_same_segments(together, part.nodes, alone)
  }
}

test "the most extreme numbers give the model's estimate, which can be passed back" (
  graph: ExtremeGraph,
) {
  scene = Scene { readings: graph.readings(), links: graph.links() }
  options = each(Options { max_iterations: 500 }, Options { max_iterations: 1, tolerance: 1e-300 })
  estimated = denoise.clean_best_effort(scene.readings, scene.links, none, options)
  for at, part in estimated.parts {
    report = part.report else continue
    expect report.noise == plain_estimate(scene, part.nodes)
    given = denoise.clean_best_effort(scene.readings, scene.links, report.noise, options)
    expect given.parts[at] == part
    expect part.nodes.all(node => given.values[node] == estimated.values[node])
  }

  if estimated.is_converged() {
    expect Scene { ..scene, options }.segmented_by_estimate().cleaned == estimated
  } else {
    expect Scene { ..scene, options }.segmented_by_estimate() fails denoise.NotConverged { .. }
  }
}
