// Cleans each connected part of a graph as a problem of its own, so that none can affect another.

import parallel
import ./estimate { estimate_noise, is_estimate, is_resolvable }
import ./input { is_valid_noise }
import ./link { Link }
import ./options { Options, cap_for }
import ./partition { Partition, has_connected_groups, lists_each_node_once }
import ./problem { Edge, Problem }
import ./repeats
import ./report { Report }
import ./tuning { Fit }
import ./tuning

// Nodes that are connected to each other, and to no others.
pub data Part {
  nodes: List<Size>,
  // It's none if no node of the part was observed, and then the part has no values.
  report: Report?,
}

// The report has the noise that was given, if one was. Its outcome is borne out by its gap, for
// that noise and the number of nodes that the part has observed.
pub spec fn Part.is_justified(self, readings: [F64?], noise: F64?, options: Options) -> Bool {
  own = own_items(@nodes, readings)
  match @report {
    some(report) => report.is_justified(
      own.count(reading => reading is not none),
      noise else report.noise,
      options,
    )
    none => every reading in own { reading is none }
  }
}

// A node has a value just if its part has a reading, and then it's between two of those readings.
pub spec fn is_within_readings(value: F64?, own: [F64?]) -> Bool {
  opaque

  match value {
    some(level) => (any reading in own { reading is some(low) and low <= level })
      and any reading in own { reading is some(high) and level <= high }
    none => every reading in own { reading is none }
  }
}

// All that a part's answer may depend on: its own readings, and its own links in its own numbering.

pub spec fn own_items(nodes: [Size], items: [F64?]) -> [F64?] {
  nodes.map(node => items.get(node) else none)
}

pub spec fn own_edges(nodes: [Size], links: [Link]) -> [Edge] {
  links.filter(link => nodes.any(node => node == link.from)).map(link => {
    Edge {
      from: position_in(nodes, link.from),
      to: position_in(nodes, link.to),
      weight: link.weight,
    }
  })
}

spec fn position_in(nodes: [Size], node: Int) -> u32 {
  u32.wrap(nodes.find_where(other => other == node) else 0)
}

// The part's report and values are what `fit_part` makes of those alone.
pub spec fn Part.is_cleaned_alone(
  self,
  values: [F64?],
  readings: [F64?],
  links: [Link],
  noise: F64?,
  options: Options,
) -> Bool {
  own = own_items(@nodes, readings)
  edges = own_edges(@nodes, links)
  fit_part(own, edges, noise, options) returns _
    and @holds(fit_part(own, edges, noise, options), values)
}

spec fn Part.holds(self, fit: Fit?, values: [F64?]) -> Bool {
  identical(@report, fit?.report) and every at, node in @nodes {
    match fit {
      some(found) =>
        at < found.values.size and identical(values.get(node) else none, some(found.values[at]))
      none => (values.get(node) else none) is none
    }
  }
}

// The report's numbers are those of the part's values, against its own readings and links.
pub spec fn Part.is_scored(self, values: [F64?], readings: [F64?], links: [Link]) -> Bool {
  @report is none or any fit: Fit {
    @holds(some(fit), values)
      and is_scored_on(fit, own_items(@nodes, readings), own_edges(@nodes, links))
  }
}

spec fn is_scored_on(fit: Fit, readings: [F64?], edges: [Edge]) -> Bool {
  opaque

  any problem: Problem {
    identical(problem.readings, readings)
      and repeats.are_sums_of(problem.edges, edges)
      and fit.is_scored(problem)
  }
}

// The report's noise is the estimate from the part's own readings and links.
pub spec fn Part.has_estimated_noise(self, readings: [F64?], links: [Link]) -> Bool {
  report = @report else return true
  is_valid_noise(report.noise)
    and is_resolvable(report.noise, own_items(@nodes, readings))
    and is_estimate_on(report.noise, own_items(@nodes, readings), own_edges(@nodes, links))
}

// Each pair of linked nodes counts once.
spec fn is_estimate_on(noise: F64, readings: [F64?], edges: [Edge]) -> Bool {
  opaque

  any sums: List<Edge> {
    repeats.are_sums_of(sums, edges) and is_estimate(noise, readings, sums)
  }
}

// No reading of a part that converged was moved by more than the cap, and if it's `:at_limit`, one
// was moved nearly that far. This looks at the values themselves, and not at what the report says
// of them. With a noise of 0, no reading is moved at all.
pub spec fn Part.keeps_to_cap(self, values: [F64?], readings: [F64?], options: Options) -> Bool {
  report = @report else return true
  cap = cap_for(report.noise, options.change_limit)
  nearly = (1.0 - options.noise_tolerance) * cap
  is_within_cap = every node in @nodes {
    if change_at(node, values, readings) is some(change) { change <= cap }
  }

  is_near_cap = any node in @nodes {
    change_at(node, values, readings) is some(change) and change >= nearly
  }

  match report.outcome {
    :matched_noise | :flat => is_within_cap
    :at_limit => is_within_cap and is_near_cap
    :out_of_iterations => true
  }
}

// It's none for an unknown node. A reading that lost its value would have moved infinitely far.
spec fn change_at(node: Int, values: [F64?], readings: [F64?]) -> F64? {
  reading = try (readings.get(node) else none)
  value = (values.get(node) else none) else return F64.infinity()
  (value - reading).abs()
}

// The report keeps to the cap, and its largest change is the values' own.
proof fn reports_bind_values(
  part: Part,
  values: [F64?],
  readings: [F64?],
  links: [Link],
  noise: F64?,
  options: Options,
) {
  require part.is_justified(readings, noise, options), part.is_scored(values, readings, links)

  claim part.keeps_to_cap(values, readings, options)
}

pub data CleanedParts { values: List<F64?>, part_of: List<Size>, parts: List<Part> }

// The input has to be valid, and each link has to be one that counts.
pub fn clean_each(readings: [F64?], links: [Link], noise: F64?, options: Options) -> CleanedParts {
  claim result.values.size == readings.size and result.part_of.size == readings.size
  claim lists_each_node_once(result.part_of, result.parts.map(part => part.nodes))
  claim every link in links { result.part_of[link.from] == result.part_of[link.to] }
  claim has_connected_groups(result.part_of, links)
  claim every part in result.parts { part.is_justified(readings, noise, options) }
  claim every part in result.parts {
    part.is_cleaned_alone(result.values, readings, links, noise, options)
  }

  claim every part in result.parts { part.is_scored(result.values, readings, links) }
  claim every part in result.parts { part.keeps_to_cap(result.values, readings, options) } by {
    reports_bind_values(part, result.values, readings, links, noise, options)
  }

  claim if noise is none {
    every part in result.parts { part.has_estimated_noise(readings, links) }
  }

  claim every node, reading in readings {
    if result.parts[result.part_of[node]].report?.noise == 0.0 {
      reading is none or result.values[node] == reading
    }
  }

  claim every node, value in result.values {
    is_within_readings(value, own_items(result.parts[result.part_of[node]].nodes, readings))
  }

  partition = Partition(readings.size, links)
  positions = positions_in_groups(partition)
  edges = edges_by_group(partition, positions, links)
  fits = parallel.filled_by(partition.groups.size, part => {
    fit_part(partition.groups[part].map(node => readings[node]), edges[part], noise, options)
  })

  prove every nodes in partition.groups {
    identical(nodes.map(node => readings[node]), own_items(nodes, readings))
  }

  prove every part, nodes in partition.groups {
    fit_part(own_items(nodes, readings), own_edges(nodes, links), noise, options) returns _
      and identical(
        fits[part],
        fit_part(own_items(nodes, readings), own_edges(nodes, links), noise, options),
      )
  }

  prove every part, nodes in partition.groups {
    match fits[part] {
      some(fit) => every value in fit.values {
        is_within_readings(some(value), own_items(nodes, readings))
      }
      none => is_within_readings(none, own_items(nodes, readings))
    }
  }

  assemble(partition, positions, fits)
}

// Puts each part's values back at its own nodes.
fn assemble(partition: Partition, positions: [u32], fits: [Fit?]) -> CleanedParts {
  proved require positions.size == partition.group_of.size and fits.size == partition.groups.size
  proved require every nodes in partition.groups {
    every at, node in nodes { positions[node] == at }
  }

  claim result.values.size == positions.size and result.part_of == partition.group_of
  claim result.parts.size == fits.size
  claim every at, part in result.parts {
    part.nodes == partition.groups[at] and part.holds(fits[at], result.values)
  }

  claim every node, value in result.values {
    match fits[partition.group_of[node]] {
      some(fit) => value is some(level) and any item in fit.values { identical(item, level) }
      none => value is none
    }
  }

  values = List.filled_by(positions.size, node => {
    fits[partition.group_of[node]].map(fit => fit.values[positions[node]])
  })

  parts = List.filled_by(fits.size, part => {
    Part { nodes: partition.groups[part], report: fits[part]?.report }
  })

  CleanedParts { values, part_of: partition.group_of, parts }
}

fn fit_part(take readings: List<F64?>, edges: [Edge], noise: F64?, options: Options) -> Fit? {
  claim terminates
  claim if result is some(fit) { is_scored_on(fit, old readings, edges) }
  claim if noise is none and result is some(fit) {
    is_valid_noise(fit.report.noise)
      and is_resolvable(fit.report.noise, old readings)
      and is_estimate_on(fit.report.noise, old readings, edges)
  }

  claim match result {
    some(fit) => every value in fit.values { is_within_readings(some(value), old readings) }
    none => is_within_readings(none, old readings)
  }

  sums = repeats.merged(edges, readings.size)
  problem = try Problem(readings, sums)
  tuning.fit(problem, noise else estimate_noise(problem), options)
}

// Each node's number within its own part.
pub fn positions_in_groups(partition: Partition) -> List<u32> {
  claim result.size == partition.group_of.size
  claim every nodes in partition.groups {
    every at, node in nodes { result[node] == at }
  }

  claim every node, group in partition.group_of {
    result[node] == position_in(partition.groups[group], node)
  }

  var positions = List<u32>.filled(partition.group_of.size, 0)
  for group, nodes in partition.groups {
    invariant every node, own in partition.group_of {
      if own < group { partition.groups[own].get(positions[node]) == some(node) }
    }

    for position, node in nodes {
      invariant every at in 0..position { positions[nodes[at]] == at }

      positions[node] = u32(position)
    }
  }

  positions
}

pub fn edges_by_group(partition: Partition, positions: [u32], links: [Link]) -> List<List<Edge>> {
  proved require positions.size == partition.group_of.size
  proved require every node, group in partition.group_of {
    positions[node] == position_in(partition.groups[group], node)
  }

  proved require every link in links {
    0 <= link.from < positions.size
      and 0 <= link.to < positions.size
      and partition.group_of[link.from] == partition.group_of[link.to]
  }

  claim result.size == partition.groups.size
  claim every group, nodes in partition.groups { identical(result[group], own_edges(nodes, links)) }

  var edges = List.filled(partition.groups.size, List<Edge>())
  for at, link in links {
    invariant edges.size == partition.groups.size
    invariant every group, nodes in partition.groups {
      identical(edges[group], own_edges(nodes, links[..at]))
    }

    edge = Edge { from: positions[link.from], to: positions[link.to], weight: link.weight }
    edges[partition.group_of[link.from]].push(edge)
  }

  edges
}
