// Turns the regions of each part into segments. A part is taken alone, so none can affect another.

import parallel
import ./link { Link }
import ./partition { Partition }
import ./parts { edges_by_group, positions_in_groups }
import ./problem { Edge }
import ./tally { Tally }

// Each node's label and value. Two nodes of a part have the same label if they're in one segment.
pub data Labeled { labels: List<Size>, values: List<F64?> }

// `levels` are the cleaned values. Each link has to join two different nodes of a part, with a
// positive weight.
pub fn label_each(
  parts: Partition,
  readings: [F64?],
  levels: [F64?],
  links: [Link],
  noise: F64,
  change_limit: F64,
) -> Labeled {
  positions = positions_in_groups(parts)
  edges = edges_by_group(parts, positions, links)
  labeled = parallel.filled_by(parts.groups.size, part => {
    own_readings = parts.groups[part].map(node => readings[node])
    own_levels = parts.groups[part].map(node => levels[node])
    label_part(own_readings, own_levels, edges[part], noise, change_limit)
  })

  Labeled {
    labels: List.filled_by(positions.size, node => {
      labeled[parts.group_of[node]].labels[positions[node]]
    }),
    values: List.filled_by(positions.size, node => {
      labeled[parts.group_of[node]].values[positions[node]]
    }),
  }
}

fn label_part(
  readings: [F64?],
  levels: [F64?],
  edges: [Edge],
  noise: F64,
  change_limit: F64,
) -> Labeled {
  links = edges.map(edge => Link { from: edge.from, to: edge.to, weight: edge.weight })
  regions = Partition.of_equal(levels, links)
  if noise == 0.0 or readings.all(reading => reading is none) {
    return Labeled { labels: regions.group_of, values: levels }
  }

  cap = change_limit * noise
  tallies = regions.groups.map(nodes => {
    Tally.of_nodes(nodes, readings) else panic("a region that has a value has a reading")
  })

  values = List.filled_by(levels.size, node => {
    tally = tallies[regions.group_of[node]]
    if tally.reach() <= cap { some(tally.mean()) } else { levels[node] }
  })

  Labeled { labels: regions.group_of, values }
}
