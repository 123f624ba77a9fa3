// With a noise of 0, each unknown node takes the nearest reading. This compares the package with a
// plain search from each reading in turn.

import denoise { Link }
import random

// The length between each pair of nodes, which is 1 / their total weight.
fn lengths_of(links: [Link]) -> Map<(Int, Int), F64> {
  var totals = Map<(Int, Int), F64>()
  for link in links.filter(link => link.weight > 0.0 and link.from != link.to) {
    totals.get_or_insert((link.from, link.to), 0.0) += link.weight
    totals.get_or_insert((link.to, link.from), 0.0) += link.weight
  }

  Map.of_pairs(totals.map((ends, total) => (ends, 1.0 / total)))
}

// It's none for a node that can't be reached, which isn't the same as one that's infinitely far.
fn distances_from(start: Int, node_count: Size, lengths: Map<(Int, Int), F64>) -> List<F64?> {
  var distances = List<F64?>.filled(node_count, none)
  distances[start] = 0.0
  for _ in 0..node_count {
    for (from, to), length in lengths {
      through = (distances[from] else continue) + length
      distances[to] = min(distances[to] else through, through)
    }
  }

  distances
}

// Weights that are equal, that often tie, that are spread out, and whose lengths are rounded off or
// overflow.
fn drawn_weight(edit rng: random.Rng, kind: Int) -> F64 {
  match kind {
    0 => 0.3
    1 => [0.0, 0.5, 1.0, 2.0][rng.below(4)]
    2 => rng.normal().exp()
    else => [5e-324, 1e-308, 1e-17, 1.0, 1e100][rng.below(5)]
  }
}

test "with no noise, each node gets a reading that no other is nearer than" (seed: u32) {
  var rng = random.new(seed), readings = List<F64?>(), links = List<Link>()
  (node_count, kind) = (rng.between(1, 24), rng.below(4))
  for node in 0..node_count {
    readings.push(if rng.chance(0.25) { F64(node) } else { none })
  }

  for _ in 0..rng.below(3 * node_count) {
    (from, to) = (rng.below(node_count), rng.below(node_count))
    links.push(Link { from, to, weight: drawn_weight(edit rng, kind) })
  }

  lengths = lengths_of(links)
  var sources = List<(F64?, List<F64?>)>()
  for node, reading in readings {
    if reading is not none {
      sources.push((reading, distances_from(node, node_count, lengths)))
    }
  }

  cleaned = denoise.clean(readings, links, 0.0)
  expect cleaned.gap() == 0.0
  for node, value in cleaned.values {
    if sources.filter_map(((_, distances)) => distances[node]).min() is some(least) {
      expect sources.any(((reading, distances)) => reading == value and distances[node] == least)
    } else {
      expect value is none
    }
  }

  for region in cleaned.regions {
    expect region.nodes.any(node => readings[node] is not none) == (region.value is not none)
  }
}

test "with no noise, no value on a map crosses a border of weak links" (seed: u32) {
  // The borders cut a map of 24 × 24 into four fields, each of which has a known corner.
  var rng = random.new(seed), readings = List<F64?>()
  (column, row) = (rng.between(1, 23), rng.between(1, 23))
  truth = List.filled_by(24 * 24, node => {
    some(F64(Int(node % 24 < column) + 2 * Int(node / 24 < row)))
  })

  for node, value in truth {
    readings.push(if [0, 23, 552, 575].has(node) or rng.chance(0.1) { value } else { none })
  }

  links = denoise.grid([24, 24]).map(link => {
    Link { ..link, weight: if truth[link.from] == truth[link.to] { 1.0 } else { 1e-3 } }
  })

  expect denoise.clean(readings, links, 0.0).values == truth
}

test "with no noise, equal weights of any size break ties in the same way" {
  weight = each(1.0, 0.3, 1e100, 1e-308, 5e-324)
  var readings = List<F64?>.filled(25, none)
  (readings[4], readings[6], readings[18], readings[20]) = (1.0, 2.0, 3.0, 4.0)
  links = denoise.grid([5, 5]).map(link => Link { ..link, weight })
  values = denoise.clean(readings, links, 0.0).values.map(value => "{value else F64.nan()}")
  expect values.chunks(5).map(row => row.join("")) == ["22111", "22211", "22231", "42333", "44333"]
}
