// Joins the regions of each part into segments. A part is taken alone, so none can affect another.

import parallel
import ./joining { join_all }
import ./link { Link }
import ./options { Options, cap_for }
import ./partition { Partition }
import ./parts {
  Part, edges_by_group, is_within_readings, own_edges, own_items, positions_in_groups,
}
import ./pools { Pools, borders_between }
import ./problem { Edge }
import ./repeats
import ./rule { Rule, Settings, mean_is_within_cap }
import ./tally { Tally }

// Each node's label and value. Two nodes of a part have the same label if they're in one segment.
pub data Labeled { labels: List<Size>, values: List<F64?> }

// A part is joined for the noise that it was cleaned for. With no reading, it has nothing to join.
pub fn settings_for(part: Part, options: Options, caution: F64) -> Settings {
  Settings { noise: part.report?.noise else 0.0, change_limit: options.change_limit, caution }
}

pub spec fn is_within_cap(value: F64?, reading: F64?, settings: Settings) -> Bool {
  observed = reading else return true
  cap = cap_for(settings.noise, settings.change_limit)
  value is some(level) and (level - observed).abs() <= cap
}

// The part's values, and which of its links are inside a group, are what `label_part` makes of its
// own readings, levels and links.
pub spec fn is_labeled_alone(
  nodes: [Size],
  group_of: [Size],
  values: [F64?],
  readings: [F64?],
  levels: [F64?],
  links: [Link],
  settings: Settings,
) -> Bool {
  (own_readings, own_levels) = (own_items(nodes, readings), own_items(nodes, levels))
  edges = own_edges(nodes, links)
  (every level in own_levels { level == level })
    and label_part(own_readings, own_levels, edges, settings) returns _
    and label_part(own_readings, own_levels, edges, settings)
      .is_kept_in(nodes, group_of, values, edges)
}

spec fn Labeled.is_kept_in(
  self,
  nodes: [Size],
  group_of: [Size],
  values: [F64?],
  edges: [Edge],
) -> Bool {
  identical(own_items(nodes, values), @values) and every edge in edges {
    is_inside(edge, nodes, group_of) == (@labels.get(edge.from) == @labels.get(edge.to))
  }
}

// Whether an edge of the part that has these nodes stays within one group.
pub spec fn is_inside(edge: Edge, nodes: [Size], group_of: [Size]) -> Bool {
  nodes.get(edge.from) is some(from)
    and nodes.get(edge.to) is some(to)
    and group_of.get(from) == group_of.get(to)
}

// Only which links are inside a group matters, and not how the groups are numbered.
pub proof fn numbers_are_ignored(nodes: [Size], labels: [Size], group_of: [Size], links: [Link]) {
  require nodes.size <= 1 << 32
  require every link in links {
    (labels.get(link.from) == labels.get(link.to))
        == (group_of.get(link.from) == group_of.get(link.to))
      and if nodes.any(node => node == link.from) { nodes.any(node => node == link.to) }
  }

  claim every edge in own_edges(nodes, links) {
    is_inside(edge, nodes, labels) == is_inside(edge, nodes, group_of)
  }
}

// What `clean` promises of a part that converged, said of one node.
pub proof fn part_bounds_node(
  part: Part,
  node: Size,
  levels: [F64?],
  readings: [F64?],
  options: Options,
  caution: F64,
) {
  require node < levels.size, levels.size == readings.size, part.nodes.has(node)
  require part.keeps_to_cap(levels, readings, options)
  require part.is_justified(readings, none, options)
  require if part.report is some(report) { report.outcome is not :out_of_iterations }
  require is_within_readings(levels[node], own_items(part.nodes, readings))

  claim is_within_cap(levels[node], readings[node], settings_for(part, options, caution))
}

// `levels` are the cleaned values, and `settings` has an item for each part. Each link has to be
// one that counts.
pub fn label_each(
  parts: Partition,
  readings: [F64?],
  levels: [F64?],
  links: [Link],
  settings: [Settings],
) -> Labeled {
  proved require settings.size == parts.groups.size
  proved require readings.size == parts.group_of.size and levels.size == readings.size
  proved require every level in levels { level == level }
  proved require every link in links {
    0 <= link.from < levels.size
      and 0 <= link.to < levels.size
      and parts.group_of[link.from] == parts.group_of[link.to]
  }

  claim result.labels.size == levels.size and result.values.size == levels.size
  claim every value in result.values { value == value }
  claim every link in links {
    if link.weight > 0.0 and levels[link.from] == levels[link.to] {
      result.labels[link.from] == result.labels[link.to]
    }
  }

  claim every link in links {
    if result.labels[link.from] == result.labels[link.to] {
      result.values[link.from] == result.values[link.to]
    }
  }

  claim every node, level in levels {
    own = own_items(parts.groups[parts.group_of[node]], readings)
    if is_within_readings(level, own) { is_within_readings(result.values[node], own) }
  }

  claim every node, level in levels {
    own = settings[parts.group_of[node]]
    if is_within_cap(level, readings[node], own) {
      is_within_cap(result.values[node], readings[node], own)
    }
  }

  claim every node, part in parts.group_of {
    if settings[part].noise == 0.0 { identical(result.values[node], levels[node]) }
  }

  claim every part, nodes in parts.groups {
    is_labeled_alone(nodes, result.labels, result.values, readings, levels, links, settings[part])
  }

  positions = positions_in_groups(parts)
  edges = edges_by_group(parts, positions, links)
  labeled = parallel.filled_by(parts.groups.size, part => {
    own_readings = parts.groups[part].map(node => readings[node])
    own_levels = parts.groups[part].map(node => levels[node])
    label_part(own_readings, own_levels, edges[part], settings[part])
  })

  prove every nodes in parts.groups {
    identical(nodes.map(node => readings[node]), own_items(nodes, readings))
      and identical(nodes.map(node => levels[node]), own_items(nodes, levels))
  }

  prove every part, nodes in parts.groups {
    (own_readings, own_levels) = (own_items(nodes, readings), own_items(nodes, levels))
    label_part(own_readings, own_levels, edges[part], settings[part]) returns _
      and identical(
        labeled[part],
        label_part(own_readings, own_levels, edges[part], settings[part]),
      )
  }

  prove every node, part in parts.group_of { parts.groups[part].get(positions[node]) == some(node) }
  prove every link in links {
    any edge in edges[parts.group_of[link.from]] {
      edge.from == positions[link.from]
        and edge.to == positions[link.to]
        and identical(edge.weight, link.weight)
    }
  }

  whole = Labeled {
    labels: List.filled_by(positions.size, node => {
      labeled[parts.group_of[node]].labels[positions[node]]
    }),
    values: List.filled_by(positions.size, node => {
      labeled[parts.group_of[node]].values[positions[node]]
    }),
  }

  prove every part, nodes in parts.groups {
    identical(own_items(nodes, whole.values), labeled[part].values)
  }

  prove every part, nodes in parts.groups {
    every edge in edges[part] { edge.from < nodes.size and edge.to < nodes.size }
  }

  prove every part, nodes in parts.groups {
    labeled[part].is_kept_in(nodes, whole.labels, whole.values, edges[part])
  }

  whole
}

fn label_part(readings: [F64?], levels: [F64?], edges: [Edge], settings: Settings) -> Labeled {
  require levels.size == readings.size
  require every level in levels { level == level }

  claim result.labels.size == levels.size and result.values.size == levels.size
  claim every a, label in result.labels {
    every b, other in result.labels {
      if label == other { result.values[a] == result.values[b] }
    }
  }

  claim every edge in edges {
    if edge.weight > 0.0 and levels.get(edge.from) == levels.get(edge.to) {
      result.labels.get(edge.from) == result.labels.get(edge.to)
    }
  }

  claim every node, level in levels {
    if is_within_readings(level, readings) { is_within_readings(result.values[node], readings) }
  }

  claim every node, level in levels {
    if is_within_cap(level, readings[node], settings) {
      is_within_cap(result.values[node], readings[node], settings)
    }
  }

  claim if settings.noise == 0.0 { identical(result.values, levels) }

  links = edges.map(edge => Link { from: edge.from, to: edge.to, weight: edge.weight })
  regions = Partition.of_equal(levels, links)
  observed_count = readings.count(reading => reading is not none)
  if settings.noise == 0.0 or observed_count == 0 {
    return Labeled { labels: regions.group_of, values: levels }
  }

  tallies = regions.groups.map(nodes => {
    Tally.of_nodes(nodes, readings) else panic("a region that has a value has a reading")
  })

  // Repeats are added up first, so that they round just as one link of their total weight would.
  sums = repeats.merged(edges, readings.size)
  rule = Rule(settings, observed_count, sums.sum(edge => edge.weight))
  var pools = Pools(rule, tallies)
  join_all(edit pools, borders_between(regions.group_of, sums))

  roots = pools.roots()
  labels = regions.group_of.map(region => roots[region])
  prove every node, reading in readings {
    own = tallies[regions.group_of[node]]
    if reading is some(observed) { own.low <= observed <= own.high }
  }

  prove every node, reading in readings {
    pooled = pools.tallies[labels[node]]
    if rule.allows_mean(pooled) { is_within_cap(pooled.mean(), reading, settings) }
  } by {
    mean_is_within_cap(rule, pools.tallies[labels[node]], reading else 0.0)
  }

  // A join needs a mean that's allowed, so only a region that was never joined can lack one.
  values = List.filled_by(labels.size, node => {
    tally = pools.tallies[labels[node]]
    if rule.allows_mean(tally) { some(tally.mean()) } else { levels[node] }
  })

  Labeled { labels, values }
}
