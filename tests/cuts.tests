// Finds the best values by minimum cuts, for graphs that are too large to try every ranking. It
// calls nothing in the package. src/cutting.stet splits groups in the same way, but this finds each
// cut with the graph library, and is itself checked against trying every ranking.
//
// The nodes whose best values are above any given level are one side of a minimum cut. So a group
// is cut at the level that it would have if it were flat, and then each side is cut in turn.

import graph { Network }
import ./model { Halves, Model, Sample }

// `outflows` are what each node gives up across the cuts that have been made around the group.
data Group { nodes: List<Int>, outflows: List<F64>, links: List<(Int, Int, F64)> }

// The model has to be connected, and have an observed node.
pub fn best_values(model: Model, strength: F64) -> List<F64> {
  node_count = model.readings.size
  var best = List.filled(node_count, 0.0)
  var groups: List<Group> = [
    Group {
      nodes: List.filled_by(node_count, node => node),
      outflows: List.filled(node_count, 0.0),
      links: model.links.map(((from, to, weight)) => (from, to, strength * weight)),
    },
  ]

  while groups.pop() is some(group) {
    readings = group.nodes.map(node => model.readings[node])
    observed = readings.filter_map(reading => reading)
    level = (observed.sum() - group.outflows.sum()) / F64(observed.size)

    // How fast the score grows as each node rises from that level, apart from the group's links.
    slopes = List.filled_by(readings.size, at => {
      group.outflows[at] + (readings[at].map(reading => level - reading) else 0.0)
    })

    if nodes_to_raise(slopes, group.links) is some(is_raised) {
      groups.push(group.side(is_raised, 1.0))
      groups.push(group.side(is_raised.map(is_up => not is_up), -1.0))
    } else {
      for node in group.nodes { best[node] = level }
    }
  }

  best
}

// The nodes that lower the score fastest by rising together, or none if no nodes lower it.
fn nodes_to_raise(slopes: [F64], links: [(Int, Int, F64)]) -> List<Bool>? {
  (source, sink) = (slopes.size, slopes.size + 1)
  var arcs = links + links.map(((from, to, capacity)) => (to, from, capacity))
  for at, slope in slopes {
    arcs.push(if slope < 0.0 { (source, at, -slope) } else { (at, sink, slope) })
  }

  // The library's capacities are whole numbers, so these are rounded to nine digits.
  unit = (arcs.map(arc => arc.2).max() else 0.0) / 4e9 + 1e-300
  capacities = arcs.map(arc => u32((arc.2 / unit).round().to_int() else panic("it's at most 4e9")))
  network = Network.from_edges(sink + 1, arcs.map(arc => (arc.0, arc.1))) else panic("a bad link")
  is_raised = copy network.max_flow(source, sink, capacities).is_source_side[..slopes.size]

  var rate = links.filter(link => is_raised[link.0] != is_raised[link.1]).sum(link => link.2)
  for at, slope in slopes {
    if is_raised[at] { rate += slope }
  }

  if rate < -1e-8 { is_raised } else { none }
}

// One side of a cut, renumbered. `direction` is 1 for the upper side, and -1 for the lower.
fn Group.side(self, is_kept: [Bool], direction: F64) -> Group {
  var side = Group { nodes: [], outflows: [], links: [] }, positions = List<Int>()
  for at, node in @nodes {
    positions.push(side.nodes.size)
    if is_kept[at] {
      side.nodes.push(node)
      side.outflows.push(@outflows[at])
    }
  }

  for (from, to, capacity) in @links {
    if is_kept[from] and is_kept[to] {
      side.links.push((positions[from], positions[to], capacity))
    } else if is_kept[from] or is_kept[to] {
      side.outflows[positions[if is_kept[from] { from } else { to }]] += direction * capacity
    }
  }

  side
}

test "cuts find the same minimum as trying every ranking" (sample: Sample, halves: Halves) {
  model = sample.connected_model()
  strength = F64(halves) / 2.0
  score = model.primal_score(strength, best_values(model, strength))
  expect score.is_near(model.best_score(strength), 1e-9)
}
