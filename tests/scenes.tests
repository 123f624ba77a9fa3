// All the arguments of a call to `segment`, and a way to draw them.

import denoise { Link, Options, Segmented }
import random

pub data Scene {
  readings: List<F64?>,
  links: List<Link>,
  noise: F64 = 1.0,
  options: Options = Options {},
  caution: F64 = 1.0,
}

pub fn Scene.segmented(self) -> Segmented {
  denoise.segment(@readings, @links, @noise, @options, @caution)
}

// Passes `none` in place of the scene's noise.
pub fn Scene.segmented_by_estimate(self) -> Segmented {
  denoise.segment(@readings, @links, none, @options, @caution)
}

pub fn Scene.observed(self, nodes: [Size]) -> List<F64> {
  nodes.filter_map(node => @readings[node])
}

// The part that has these nodes, as a graph of its own.
pub fn Scene.only(self, nodes: [Size]) -> Scene {
  links = @links.filter_map(link => {
    (from, to) = (try nodes.find(link.from), try nodes.find(link.to))
    some(Link { from, to, weight: link.weight })
  })

  Scene { ..self, readings: nodes.map(node => @readings[node]), links }
}

// Expects the part that has these nodes to have just the segments that it has alone.
pub fn expect_same_segments(together: Segmented, nodes: [Size], alone: Segmented) {
  expect together.segments.filter(segment => nodes.has(segment.nodes[0]))
    == alone.segments.map(segment => {
      denoise.Segment { ..segment, nodes: segment.nodes.map(node => nodes[node]) }
    })
}

// A signal or a picture with some links cut and some added, so that it may have several parts. The
// noise is often understated, which leaves many regions to join.
pub fn drawn_scene(edit rng: random.Rng) -> Scene {
  (width, height) = [(1, 5), (1, 30), (3, 10), (5, 6)][rng.below(4)]
  node_count = width * height
  var links = denoise.grid([width, height])
  for _ in 0..rng.below(node_count) {
    links.push(Link { from: rng.below(node_count), to: rng.below(node_count) })
  }

  (spread, cut_share) = ([0.0, 1.0, 5.0][rng.below(3)], [0.0, 0.4][rng.below(2)])
  for edit link in links {
    link.weight = if rng.chance(cut_share) { 0.0 } else { (spread * rng.normal()).exp() }
  }

  unknown_share = [0.0, 0.3][rng.below(2)]
  var readings = List<F64?>(), level = 0.0
  for _ in 0..node_count {
    if rng.chance(0.2) { level = 3.0 * rng.normal() }
    readings.push(if rng.chance(unknown_share) { none } else { level + rng.normal() })
  }

  Scene {
    readings,
    links,
    noise: 0.3 + 0.8 * rng.float(),
    options: Options { change_limit: [1.0, 1.5, 3.0, 6.0, F64.infinity()][rng.below(5)] },
    caution: [0.0, 0.3, 1.0, 1.0, 10.0, 1e100][rng.below(6)],
  }
}
