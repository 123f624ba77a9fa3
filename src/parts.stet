// Cleans each connected part of a graph as a problem of its own, so that none can affect another.

import parallel
import ./link { Link }
import ./partition { Partition, has_connected_groups, lists_each_node_once }
import ./problem { Edge, Problem }
import ./repeats
import ./tuning { Fit, Options, Report }
import ./tuning

// Nodes that are connected to each other, and to no others.
pub data Part {
  nodes: List<Size>,
  // It's none if no node of the part was observed, and then the part has no values.
  report: Report?,
}

// The report's outcome is borne out by its gap, for the number of nodes that the part has observed.
pub spec fn Part.is_justified(self, readings: [F64?], noise: F64, options: Options) -> Bool {
  own = @nodes.map(node => readings.get(node) else none)
  match @report {
    some(report) => report.is_justified(own.count(reading => reading is not none), noise, options)
    none => every reading in own { reading is none }
  }
}

// A node has a value just if its part has a reading, and then it's between two of those readings.
pub spec fn is_within_readings(value: F64?, nodes: [Size], readings: [F64?]) -> Bool {
  own = nodes.map(node => readings.get(node) else none)
  match value {
    some(level) => (any reading in own { reading is some(low) and low <= level })
      and any reading in own { reading is some(high) and level <= high }
    none => every reading in own { reading is none }
  }
}

pub data CleanedParts { values: List<F64?>, part_of: List<Size>, parts: List<Part> }

// The input has to be valid, and each link has to join two different nodes with a positive weight.
pub fn clean_each(readings: [F64?], links: [Link], noise: F64, options: Options) -> CleanedParts {
  claim result.values.size == readings.size and result.part_of.size == readings.size
  claim lists_each_node_once(result.part_of, result.parts.map(part => part.nodes))
  claim every link in links { result.part_of[link.from] == result.part_of[link.to] }
  claim has_connected_groups(result.part_of, links)
  claim every part in result.parts { part.is_justified(readings, noise, options) }
  claim every node, value in result.values {
    is_within_readings(value, result.parts[result.part_of[node]].nodes, readings)
  }

  partition = Partition(readings.size, links)
  positions = positions_in_groups(partition)
  edges = edges_by_group(partition, positions, links)
  fits = parallel.filled_by(partition.groups.size, part => {
    fit_part(partition.groups[part].map(node => readings[node]), edges[part], noise, options)
  })

  values = List.filled_by(readings.size, node => {
    fits[partition.group_of[node]].map(fit => fit.values[positions[node]])
  })

  parts = List.filled_by(fits.size, part => {
    Part { nodes: partition.groups[part], report: fits[part]?.report }
  })

  CleanedParts { values, part_of: partition.group_of, parts }
}

fn fit_part(take readings: List<F64?>, edges: [Edge], noise: F64, options: Options) -> Fit? {
  tuning.fit(try Problem(readings, repeats.merged(edges)), noise, options)
}

// Each node's number within its own part.
fn positions_in_groups(partition: Partition) -> List<u32> {
  var positions = List<u32>.filled(partition.group_of.size, 0)
  for nodes in partition.groups {
    for position, node in nodes { positions[node] = u32(position) }
  }

  positions
}

fn edges_by_group(partition: Partition, positions: [u32], links: [Link]) -> List<List<Edge>> {
  var edges = List.filled(partition.groups.size, List<Edge>())
  for link in links {
    edge = Edge { from: positions[link.from], to: positions[link.to], weight: link.weight }
    edges[partition.group_of[link.from]].push(edge)
  }

  edges
}
