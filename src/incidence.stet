// The edges that meet at each node of a problem.

import ./problem { Problem }

// Each edge has two ends, and those are numbered in 32 bits.
pub const max_edges = 1 << 31

// An end is twice its edge's index, plus 1 if it's the edge's `to`.
pub type Incidence { starts: List<Size>, ends: List<u32> }

pub fn Incidence.new(problem: Problem) -> Incidence {
  require problem.edges.size <= max_edges

  var starts = List<Size>.filled(problem.node_count() + 1, 0)
  for edge in problem.edges {
    starts[Int(edge.from) + 1] += 1
    starts[Int(edge.to) + 1] += 1
  }

  for node in 0..problem.node_count() { starts[node + 1] += starts[node] }

  var next = copy starts, ends = List<u32>.filled(2 * problem.edges.size, 0)
  for at, edge in problem.edges {
    for side, node in [edge.from, edge.to] {
      ends[next[node]] = u32(2 * at + side)
      next[node] += 1
    }
  }

  Incidence { starts, ends }
}

inline fn Incidence.ends_at(self, node: Size) -> [u32] { @ends[@starts[node]..@starts[node + 1]] }

pub inline fn Incidence.degree(self, node: Size) -> Int { @starts[node + 1] - @starts[node] }

// What flows out of the node, less what flows in.
pub inline fn Incidence.outflow(self, node: Size, flows: [F64]) -> F64 {
  var total = 0.0
  for end in @ends_at(node) { total += flows[end >> 1] * [1.0, -1.0][end & 1] }
  total
}

// Returns the readings, with each unknown node given one that's the fewest links away.
pub fn Incidence.nearest_readings(self, problem: Problem) -> List<F64> {
  var filled = copy problem.readings, queue = Deque<Size>()
  for node, reading in filled {
    if reading is not none { queue.push_back(node) }
  }

  while queue.pop_front() is some(node) {
    for end in @ends_at(node) {
      neighbor = problem.edges[end >> 1].other_end(node)
      if filled[neighbor] is none {
        filled[neighbor] = filled[node]
        queue.push_back(neighbor)
      }
    }
  }

  filled.map(reading => reading else panic("a problem is connected"))
}
