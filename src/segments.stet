// Joins the regions of each part into segments. A part is taken alone, so none can affect another.

import parallel
import ./joining { join_all }
import ./link { Link }
import ./partition { Partition }
import ./parts { edges_by_group, positions_in_groups }
import ./pools { Pools, borders_between }
import ./problem { Edge }
import ./repeats
import ./rule { Rule, Settings }
import ./tally { Tally }

// Each node's label and value. Two nodes of a part have the same label if they're in one segment.
pub data Labeled { labels: List<Size>, values: List<F64?> }

// `levels` are the cleaned values. Each link has to join two different nodes of a part, with a
// positive weight.
pub fn label_each(
  parts: Partition,
  readings: [F64?],
  levels: [F64?],
  links: [Link],
  settings: Settings,
) -> Labeled {
  positions = positions_in_groups(parts)
  edges = edges_by_group(parts, positions, links)
  labeled = parallel.filled_by(parts.groups.size, part => {
    own_readings = parts.groups[part].map(node => readings[node])
    own_levels = parts.groups[part].map(node => levels[node])
    label_part(own_readings, own_levels, edges[part], settings)
  })

  Labeled {
    labels: List.filled_by(positions.size, node => {
      labeled[parts.group_of[node]].labels[positions[node]]
    }),
    values: List.filled_by(positions.size, node => {
      labeled[parts.group_of[node]].values[positions[node]]
    }),
  }
}

fn label_part(readings: [F64?], levels: [F64?], edges: [Edge], settings: Settings) -> Labeled {
  sums = repeats.merged(edges, readings.size)
  links = sums.map(edge => Link { from: edge.from, to: edge.to, weight: edge.weight })
  regions = Partition.of_equal(levels, links)
  observed_count = readings.count(reading => reading is not none)
  if settings.noise == 0.0 or observed_count == 0 {
    return Labeled { labels: regions.group_of, values: levels }
  }

  tallies = regions.groups.map(nodes => {
    Tally.of_nodes(nodes, readings) else panic("a region that has a value has a reading")
  })

  rule = Rule(settings, observed_count, sums.sum(edge => edge.weight))
  var pools = Pools(rule, tallies)
  join_all(edit pools, borders_between(regions.group_of, sums))

  roots = pools.roots()
  labels = regions.group_of.map(region => roots[region])

  // A join needs a mean that's allowed, so only a region that was never joined can lack one.
  values = List.filled_by(labels.size, node => {
    tally = pools.tallies[labels[node]]
    if rule.allows_mean(tally) { some(tally.mean()) } else { levels[node] }
  })

  Labeled { labels, values }
}
