// The edges that meet at each node of a problem.

import ./problem { Problem }

// Each edge has two ends, and those are numbered in 32 bits.
pub const max_edges = 1 << 31

// One end of an edge. Its number is twice the edge's index, plus 1 if it's the edge's `to`.
pub type End { number: u32 }

// The index of its edge.
pub inline fn End.edge(self) -> u32 { @number >> 1 }

pub inline fn End.opposite(self) -> End { End { number: @number ^ 1 } }

// The sign of a flow that leaves a node by this end.
pub inline fn End.outward(self) -> F64 { [1.0, -1.0][@number & 1] }

// The node that its edge leads to, from the node that it's at.
pub inline fn End.neighbor(self, problem: Problem, node: Size) -> u32 {
  problem.edges[@edge()].other_end(node)
}

pub type Incidence { starts: List<Size>, ends: List<End> }
  claim every at in 1..@starts.size { @starts[at - 1] <= @starts[at] <= @ends.size }
  claim every end in @ends { end.number < @ends.size }

pub spec fn Incidence.has_counts(self, node_count: Int, edge_count: Int) -> Bool {
  @starts.size == node_count + 1 and @ends.size == 2 * edge_count
}

pub fn Incidence.new(problem: Problem) -> Incidence {
  require problem.edges.size <= max_edges

  claim result.has_counts(problem.readings.size, problem.edges.size)

  var starts = List<Size>.filled(problem.node_count() + 1, 0)
  for at, edge in problem.edges {
    invariant starts.sum() == 2 * at

    starts[Int(edge.from) + 1] += 1
    starts[Int(edge.to) + 1] += 1
  }

  for node in 0..problem.node_count() {
    invariant starts[node..].sum() == 2 * problem.edges.size
    invariant every at in 1..node + 1 { starts[at - 1] <= starts[at] <= 2 * problem.edges.size }

    starts[node + 1] += starts[node]
  }

  var next = copy starts, ends = List.filled(2 * problem.edges.size, End { number: 0 })
  for at, edge in problem.edges {
    for side, node in [edge.from, edge.to] {
      ends[next[node]] = End { number: u32(2 * at + side) }
      next[node] += 1
    }
  }

  Incidence { starts, ends }
}

pub inline fn Incidence.ends_at(self, node: Size) -> [End] {
  @ends[@starts[node]..@starts[node + 1]]
}

pub inline fn Incidence.degree(self, node: Size) -> Int { @starts[node + 1] - @starts[node] }

// What flows out of the node, less what flows in.
pub inline fn Incidence.outflow(self, node: Size, flows: [F64]) -> F64 {
  var total = 0.0
  for end in @ends_at(node) { total += flows[end.edge()] * end.outward() }
  total
}
